{"current":1,
"unfinished":[[1,[{"word":"fix","x":0,"y":0},{"word":"xylophone","x":0,"y":0},{"word":"equinox","x":0,"y":0},{"word":"zip","x":0,"y":0},{"word":"pat","x":0,"y":0}]]],
"best":[
[1,[{"word":"fix","x":0,"y":0},{"word":"xylophone","x":0,"y":0},{"word":"equinox","x":0,"y":0},{"word":"zip","x":0,"y":0},{"word":"peel","x":-900,"y":300},{"word":"lagoon","x":700,"y":700},{"word":"nanny","x":799,"y":-544}]],
[2,[{"word":"box","x":0,"y":0},{"word":"xylophone","x":0,"y":0},{"word":"equinox","x":0,"y":0},{"word":"milk","x":0,"y":0},{"word":"kazoo","x":-500,"y":700},{"word":"odd","x":-900,"y":-300},{"word":"dapple","x":611,"y":-703},{"word":"err","x":700,"y":500}]],
[3,[{"word":"awkward","x":820,"y":-207},{"word":"doll","x":-454,"y":678},{"word":"luxury","x":-532,"y":-807},{"word":"yield","x":100,"y":-900},{"word":"duly","x":-700,"y":500},{"word":"yew","x":500,"y":-700}]]]}
