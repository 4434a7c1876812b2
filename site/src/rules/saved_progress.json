{"current":21,
"unfinished":[[21,[{"word":"milkshake","x":-310,"y":42},{"word":"banana","x":7,"y":655}]]],
"best":[
[1,[{"word":"gnu","x":700,"y":-300},{"word":"duo","x":500,"y":500},{"word":"bee","x":-900,"y":300}]],
[2,[{"word":"array","x":700,"y":500},{"word":"hip","x":500,"y":-700},{"word":"add","x":-900,"y":-300},{"word":"boo","x":-700,"y":700}]],
[3,[{"word":"axis","x":-14,"y":-831},{"word":"wow","x":820,"y":-207},{"word":"all","x":-454,"y":678},{"word":"lax","x":-447,"y":-842},{"word":"eel","x":-900,"y":300}]],
[4,[{"word":"pass","x":348,"y":-688},{"word":"hunch","x":-500,"y":500},{"word":"queen","x":-900,"y":-100},{"word":"add","x":-300,"y":-900}]],
[5,[{"word":"alibi","x":-300,"y":-100},{"word":"eve","x":-712,"y":-331},{"word":"van","x":-700,"y":500},{"word":"yoyo","x":700,"y":-500},{"word":"or","x":700,"y":700},{"word":"be","x":300,"y":-500},{"word":"be","x":-900,"y":100}]],
[6,[{"word":"tenth","x":-100,"y":900},{"word":"cite","x":-714,"y":-184},{"word":"check","x":-455,"y":-849},{"word":"lag","x":500,"y":500},{"word":"lull","x":-839,"y":280},{"word":"flu","x":900,"y":300},{"word":"be","x":-300,"y":-900}]],
[7,[{"word":"medal","x":300,"y":700},{"word":"purr","x":-100,"y":-900},{"word":"catch","x":-700,"y":-700},{"word":"do","x":-300,"y":700},{"word":"boo","x":391,"y":-845},{"word":"do","x":-111,"y":618},{"word":"do","x":300,"y":-900}]],
[8,[{"word":"bass","x":-337,"y":-675},{"word":"inn","x":-748,"y":-400},{"word":"purr","x":700,"y":-500},{"word":"elm","x":634,"y":539},{"word":"wow","x":100,"y":-900},{"word":"go","x":-900,"y":100},{"word":"hi","x":300,"y":900},{"word":"hi","x":-900,"y":-300}]],
[9,[{"word":"rotor","x":-100,"y":-900},{"word":"navy","x":626,"y":-288},{"word":"cubic","x":-629,"y":-127},{"word":"bus","x":-758,"y":367},{"word":"fuss","x":900,"y":100},{"word":"or","x":-300,"y":-900},{"word":"is","x":-700,"y":500},{"word":"as","x":900,"y":300}]],
[10,[{"word":"otter","x":-700,"y":300},{"word":"ahead","x":500,"y":-700},{"word":"save","x":303,"y":782},{"word":"kiwi","x":-100,"y":-900},{"word":"six","x":300,"y":500}]],
[11,[{"word":"mouth","x":100,"y":-100},{"word":"piggy","x":-900,"y":100},{"word":"sunny","x":-366,"y":-762},{"word":"quill","x":-600,"y":575},{"word":"bass","x":300,"y":-900},{"word":"quid","x":777,"y":520},{"word":"be","x":100,"y":900},{"word":"be","x":887,"y":-3}]],
[12,[{"word":"weary","x":-300,"y":-300},{"word":"hmm","x":-300,"y":700},{"word":"quiz","x":-100,"y":-500},{"word":"do","x":-763,"y":212},{"word":"do","x":534,"y":-578},{"word":"an","x":-100,"y":-900},{"word":"do","x":-551,"y":39},{"word":"do","x":700,"y":-500}]],
[13,[{"word":"began","x":-500,"y":-300},{"word":"ruff","x":-700,"y":700},{"word":"teddy","x":700,"y":-500},{"word":"river","x":300,"y":700},{"word":"quest","x":-80,"y":-854},{"word":"quip","x":300,"y":-100}]],
[14,[{"word":"haiku","x":-100,"y":100},{"word":"class","x":-900,"y":100},{"word":"case","x":-300,"y":900},{"word":"zany","x":700,"y":300},{"word":"fez","x":720,"y":-436},{"word":"zap","x":100,"y":-900},{"word":"as","x":-700,"y":500},{"word":"be","x":-300,"y":900},{"word":"be","x":300,"y":-900}]],
[15,[{"word":"fudge","x":-100,"y":100},{"word":"toxic","x":300,"y":700},{"word":"error","x":700,"y":-700},{"word":"mom","x":300,"y":-900},{"word":"huh","x":-500,"y":-700},{"word":"ah","x":901,"y":38},{"word":"by","x":-900,"y":300},{"word":"ah","x":900,"y":-300}]],
[16,[{"word":"vivid","x":900,"y":-100},{"word":"hatch","x":-32,"y":780},{"word":"elf","x":-500,"y":-700},{"word":"queen","x":-900,"y":-100},{"word":"wacky","x":700,"y":-500},{"word":"wow","x":-100,"y":-900}]],
[17,[{"word":"month","x":-100,"y":-100},{"word":"did","x":-300,"y":-700},{"word":"jug","x":300,"y":700},{"word":"valve","x":-760,"y":306},{"word":"be","x":82,"y":-874},{"word":"or","x":700,"y":-700},{"word":"aqua","x":-843,"y":-99},{"word":"up","x":700,"y":100},{"word":"aqua","x":-900,"y":300}]],
[18,[{"word":"whip","x":100,"y":-300},{"word":"quiet","x":-700,"y":300},{"word":"curry","x":700,"y":500},{"word":"area","x":300,"y":900},{"word":"in","x":-100,"y":-900},{"word":"as","x":-700,"y":-700},{"word":"do","x":744,"y":-362},{"word":"be","x":-900,"y":-100}]],
[19,[{"word":"class","x":-669,"y":-446},{"word":"total","x":734,"y":-438},{"word":"glove","x":339,"y":-748},{"word":"jazz","x":-100,"y":-100},{"word":"dryly","x":-900,"y":-300},{"word":"go","x":-417,"y":719},{"word":"go","x":700,"y":-700}]],
[20,[{"word":"glass","x":300,"y":700},{"word":"magic","x":-100,"y":-300},{"word":"zip","x":-57,"y":-844},{"word":"bed","x":-100,"y":500},{"word":"huh","x":-500,"y":-700}]]
]}
