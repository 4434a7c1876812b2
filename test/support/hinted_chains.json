{"current":1,"unfinished":[],"best":[[1,[{"word":"unplug","x":700,"y":-300},{"word":"greet","x":-900,"y":300},{"word":"to","x":500,"y":500}]],[2,[{"word":"youth","x":-466,"y":615},{"word":"huddle","x":-900,"y":-300},{"word":"earl","x":705,"y":484},{"word":"lap","x":500,"y":-700}]],[3,[{"word":"awkward","x":820,"y":-207},{"word":"doll","x":-454,"y":678},{"word":"luxury","x":-532,"y":-807},{"word":"yield","x":100,"y":-900},{"word":"duly","x":-700,"y":500},{"word":"yew","x":500,"y":-700}]],[4,[{"word":"splash","x":433,"y":-653},{"word":"health","x":-698,"y":41},{"word":"hang","x":-500,"y":500},{"word":"glade","x":-300,"y":-700},{"word":"equinox","x":-900,"y":-300}]],[5,[{"word":"pebble","x":-712,"y":-331},{"word":"ear","x":300,"y":-700},{"word":"rigid","x":592,"y":752},{"word":"diva","x":-700,"y":300},{"word":"always","x":700,"y":-300}]],[6,[{"word":"thrill","x":-900,"y":300},{"word":"long","x":696,"y":500},{"word":"glitter","x":100,"y":900},{"word":"recipe","x":-700,"y":-700},{"word":"each","x":-100,"y":-500},{"word":"hi","x":-900,"y":-300}]],[7,[{"word":"cupcake","x":-700,"y":-700},{"word":"emerald","x":300,"y":700},{"word":"diamond","x":-300,"y":700},{"word":"drawer","x":-63,"y":-897},{"word":"room","x":391,"y":-845},{"word":"magnolia","x":-100,"y":900},{"word":"ado","x":561,"y":-191},{"word":"of","x":-700,"y":300}]],[8,[{"word":"seesaw","x":-337,"y":-675},{"word":"warbler","x":500,"y":-500},{"word":"rumble","x":641,"y":680},{"word":"engine","x":-748,"y":-400},{"word":"eight","x":-760,"y":563},{"word":"trio","x":300,"y":900}]],[9,[{"word":"tomorrow","x":-106,"y":-816},{"word":"wavy","x":626,"y":-288},{"word":"yes","x":900,"y":100},{"word":"scribble","x":-700,"y":-300},{"word":"essence","x":-761,"y":599},{"word":"east","x":900,"y":300},{"word":"tab","x":-300,"y":-900},{"word":"baa","x":-300,"y":-900},{"word":"ash","x":100,"y":-900}]],[10,[{"word":"texture","x":-700,"y":300},{"word":"excess","x":300,"y":700},{"word":"savory","x":500,"y":100},{"word":"yield","x":6,"y":-802},{"word":"doughnut","x":500,"y":-700}]],[11,[{"word":"mouth","x":100,"y":-100},{"word":"hunt","x":-300,"y":-700},{"word":"thanks","x":-7,"y":-846},{"word":"sprig","x":-840,"y":84},{"word":"gorilla","x":-700,"y":700},{"word":"active","x":770,"y":514},{"word":"equal","x":-32,"y":905},{"word":"lie","x":900,"y":-300},{"word":"equip","x":-300,"y":900},{"word":"page","x":-700,"y":-700},{"word":"eh","x":900,"y":-300}]],[12,[{"word":"member","x":-300,"y":700},{"word":"rainy","x":-100,"y":-900},{"word":"yellow","x":500,"y":-500},{"word":"words","x":-896,"y":179},{"word":"squeeze","x":-100,"y":-500},{"word":"enough","x":-500,"y":700},{"word":"hob","x":394,"y":-303},{"word":"boo","x":-700,"y":700}]],[13,[{"word":"rainbow","x":-207,"y":643},{"word":"wiggle","x":513,"y":-17},{"word":"eddy","x":700,"y":-700},{"word":"youth","x":300,"y":-900},{"word":"huff","x":-700,"y":700},{"word":"farm","x":900,"y":-300},{"word":"mosquito","x":-300,"y":-900},{"word":"oink","x":100,"y":300}]],[14,[{"word":"zodiac","x":-100,"y":100},{"word":"crunch","x":700,"y":300},{"word":"hiss","x":-900,"y":100},{"word":"send","x":-300,"y":900},{"word":"dried","x":720,"y":-436},{"word":"daisy","x":-700,"y":500},{"word":"yet","x":57,"y":657},{"word":"tempo","x":300,"y":-900}]],[15,[{"word":"fudge","x":-100,"y":100},{"word":"exotic","x":300,"y":700},{"word":"crumb","x":500,"y":-700},{"word":"bright","x":788,"y":-209},{"word":"than","x":-549,"y":-661},{"word":"nylon","x":-900,"y":300},{"word":"nymph","x":-700,"y":-700}]],[16,[{"word":"vivid","x":900,"y":-100},{"word":"duffel","x":-500,"y":-700},{"word":"lens","x":-900,"y":-100},{"word":"squash","x":-300,"y":-100},{"word":"hefty","x":100,"y":900},{"word":"yew","x":100,"y":-700},{"word":"wacky","x":500,"y":-500},{"word":"yak","x":700,"y":-500}]],[17,[{"word":"midnight","x":-247,"y":-71},{"word":"tiniest","x":-215,"y":-941},{"word":"tuna","x":300,"y":700},{"word":"area","x":700,"y":-700},{"word":"avid","x":-725,"y":391},{"word":"diva","x":-900,"y":-300},{"word":"aqua","x":-843,"y":-99},{"word":"ajar","x":500,"y":-100},{"word":"rum","x":700,"y":100},{"word":"mosquito","x":-900,"y":300}]],[18,[{"word":"thaw","x":246,"y":670},{"word":"willow","x":744,"y":-362},{"word":"weep","x":-700,"y":300},{"word":"pond","x":-100,"y":-900},{"word":"drab","x":709,"y":463},{"word":"bus","x":-700,"y":-700},{"word":"squad","x":-500,"y":-700}]],[19,[{"word":"octave","x":734,"y":-438},{"word":"essay","x":-669,"y":-446},{"word":"yell","x":-700,"y":100},{"word":"light","x":339,"y":-748},{"word":"topaz","x":300,"y":-300},{"word":"zing","x":-417,"y":719},{"word":"gap","x":700,"y":-700},{"word":"pajamas","x":-300,"y":100},{"word":"sag","x":-300,"y":-900},{"word":"gas","x":-130,"y":605},{"word":"sight","x":300,"y":-900}]],[20,[{"word":"classic","x":300,"y":700},{"word":"chimp","x":-459,"y":-721},{"word":"piggy","x":213,"y":-846},{"word":"yield","x":-100,"y":500},{"word":"dizzy","x":-300,"y":-900},{"word":"youth","x":-300,"y":-900}]],[21,[{"word":"seaweed","x":-300,"y":-900},{"word":"dabble","x":700,"y":-700},{"word":"equip","x":-848,"y":-64},{"word":"prove","x":-300,"y":-100},{"word":"enjoy","x":699,"y":388},{"word":"yonder","x":-450,"y":708},{"word":"rinse","x":900,"y":100},{"word":"event","x":-100,"y":900},{"word":"thing","x":900,"y":300}]],[22,[{"word":"turtle","x":364,"y":767},{"word":"effect","x":927,"y":36},{"word":"this","x":100,"y":-900},{"word":"symbol","x":-81,"y":832},{"word":"ledge","x":700,"y":-500},{"word":"eye","x":-500,"y":500}]],[23,[{"word":"poem","x":-100,"y":-300},{"word":"million","x":-785,"y":-31},{"word":"newly","x":-500,"y":300},{"word":"yourself","x":-300,"y":-900},{"word":"fizzle","x":68,"y":681},{"word":"enjoy","x":633,"y":573},{"word":"yam","x":-300,"y":-900},{"word":"major","x":300,"y":300},{"word":"raft","x":-700,"y":500},{"word":"tofu","x":-100,"y":-900},{"word":"unfold","x":222,"y":403},{"word":"defend","x":300,"y":-900}]],[24,[{"word":"squirrel","x":-168,"y":814},{"word":"letters","x":500,"y":700},{"word":"shed","x":-100,"y":-900},{"word":"dig","x":500,"y":-100},{"word":"gym","x":-700,"y":-500},{"word":"mosquito","x":100,"y":100},{"word":"of","x":-300,"y":-900},{"word":"fjord","x":-300,"y":-700}]],[25,[{"word":"bubbles","x":-814,"y":-188},{"word":"squeak","x":-774,"y":203},{"word":"kitten","x":-500,"y":-700},{"word":"norm","x":417,"y":674},{"word":"macaw","x":-500,"y":700},{"word":"wife","x":100,"y":-900}]],[26,[{"word":"jellyfish","x":-100,"y":100},{"word":"hummus","x":-700,"y":-700},{"word":"stew","x":-699,"y":190},{"word":"woe","x":643,"y":-448},{"word":"elder","x":-700,"y":700},{"word":"robin","x":900,"y":300}]],[27,[{"word":"madam","x":-700,"y":-500},{"word":"mandolin","x":-300,"y":500},{"word":"nozzle","x":61,"y":609},{"word":"effect","x":398,"y":720},{"word":"them","x":-700,"y":-700},{"word":"mosquito","x":100,"y":-300},{"word":"omit","x":700,"y":-300}]],[28,[{"word":"wallaby","x":700,"y":-500},{"word":"yours","x":-378,"y":-747},{"word":"snowflake","x":-47,"y":835},{"word":"expert","x":583,"y":231},{"word":"toxic","x":149,"y":-675},{"word":"chef","x":-747,"y":541},{"word":"foxglove","x":-100,"y":-700},{"word":"epic","x":900,"y":100},{"word":"coax","x":-300,"y":-900}]],[29,[{"word":"walnut","x":-100,"y":-300},{"word":"thought","x":-300,"y":700},{"word":"toss","x":-700,"y":500},{"word":"squirm","x":-831,"y":-128},{"word":"mixture","x":-100,"y":-900},{"word":"ever","x":700,"y":700},{"word":"rococo","x":900,"y":300},{"word":"omen","x":-900,"y":100},{"word":"nutmeg","x":300,"y":-900}]],[30,[{"word":"follow","x":444,"y":725},{"word":"waterfall","x":-644,"y":545},{"word":"lamb","x":726,"y":-407},{"word":"bun","x":700,"y":-700},{"word":"network","x":-100,"y":900},{"word":"kumquat","x":700,"y":700},{"word":"tan","x":-900,"y":-300},{"word":"ninja","x":-300,"y":-900},{"word":"aqua","x":700,"y":-300},{"word":"aunt","x":-203,"y":417},{"word":"tuxedo","x":-300,"y":-900}]],[31,[{"word":"firework","x":-375,"y":622},{"word":"knife","x":100,"y":700},{"word":"enable","x":814,"y":-520},{"word":"essay","x":-900,"y":300},{"word":"yuck","x":-273,"y":-542},{"word":"kumquat","x":-300,"y":-500}]],[32,[{"word":"rhubarb","x":-50,"y":-850},{"word":"backpack","x":-700,"y":-300},{"word":"knew","x":-500,"y":500},{"word":"whiff","x":738,"y":416},{"word":"flit","x":700,"y":-300}]],[33,[{"word":"illicit","x":100,"y":-900},{"word":"trickle","x":700,"y":-500},{"word":"egg","x":-354,"y":-632},{"word":"gave","x":-331,"y":768},{"word":"enjoy","x":580,"y":775},{"word":"yolk","x":-700,"y":-700},{"word":"kazoo","x":-700,"y":-300},{"word":"ox","x":-300,"y":-900}]],[34,[{"word":"aardvark","x":-100,"y":-100},{"word":"keg","x":594,"y":559},{"word":"gossip","x":500,"y":-700},{"word":"plow","x":-500,"y":-700},{"word":"web","x":-811,"y":9},{"word":"button","x":900,"y":-300},{"word":"nectar","x":100,"y":900},{"word":"red","x":530,"y":36},{"word":"dead","x":-700,"y":-500}]],[35,[{"word":"lotus","x":100,"y":700},{"word":"shiver","x":-300,"y":-100},{"word":"ray","x":500,"y":-700},{"word":"yarn","x":474,"y":404},{"word":"nugget","x":-700,"y":700},{"word":"tuxedo","x":-900,"y":300},{"word":"oyster","x":-300,"y":-900}]],[36,[{"word":"cucumber","x":500,"y":-700},{"word":"roomy","x":-300,"y":900},{"word":"yield","x":700,"y":300},{"word":"drawer","x":-875,"y":397},{"word":"rant","x":-900,"y":-100},{"word":"tuba","x":-300,"y":-900},{"word":"anvil","x":300,"y":700},{"word":"lap","x":-300,"y":-900},{"word":"pajamas","x":-300,"y":-900}]],[37,[{"word":"splash","x":700,"y":-300},{"word":"habit","x":-847,"y":-46},{"word":"taken","x":700,"y":300},{"word":"nylon","x":100,"y":-900},{"word":"ninja","x":-300,"y":-300},{"word":"amazing","x":100,"y":-300},{"word":"group","x":-700,"y":-700}]],[38,[{"word":"mystic","x":739,"y":-346},{"word":"crunch","x":100,"y":500},{"word":"hello","x":700,"y":300},{"word":"opaque","x":-100,"y":-300},{"word":"eke","x":-900,"y":300},{"word":"ember","x":100,"y":-900},{"word":"razor","x":-300,"y":-900}]],[39,[{"word":"baggage","x":-851,"y":108},{"word":"elves","x":300,"y":-300},{"word":"spooky","x":-300,"y":-900},{"word":"yes","x":-511,"y":-66},{"word":"sunshine","x":700,"y":-700},{"word":"equal","x":-700,"y":-700},{"word":"linen","x":228,"y":938},{"word":"no","x":-100,"y":-900}]],[40,[{"word":"buzzard","x":-381,"y":665},{"word":"dinner","x":222,"y":822},{"word":"roll","x":-656,"y":-332},{"word":"liquid","x":900,"y":-300},{"word":"depth","x":-900,"y":100},{"word":"hubbub","x":-502,"y":-784},{"word":"box","x":100,"y":-700},{"word":"xylophone","x":-700,"y":700},{"word":"equal","x":900,"y":-300},{"word":"lab","x":-900,"y":300}]],[41,[{"word":"mussel","x":-900,"y":-100},{"word":"locket","x":847,"y":-91},{"word":"tabby","x":-531,"y":-617},{"word":"years","x":-700,"y":500},{"word":"sixth","x":-100,"y":100},{"word":"hiccup","x":100,"y":-900}]],[42,[{"word":"canvas","x":547,"y":-458},{"word":"should","x":-479,"y":-618},{"word":"design","x":-145,"y":653},{"word":"nibble","x":900,"y":300},{"word":"eke","x":-100,"y":-900},{"word":"enough","x":100,"y":-500}]],[43,[{"word":"alphabet","x":-300,"y":-300},{"word":"twilight","x":700,"y":500},{"word":"tennis","x":465,"y":-649},{"word":"shove","x":-177,"y":-796},{"word":"enter","x":-629,"y":737},{"word":"roam","x":-938,"y":120},{"word":"mocha","x":-300,"y":-900}]],[44,[{"word":"clever","x":500,"y":100},{"word":"rabbit","x":-100,"y":900},{"word":"thank","x":-491,"y":454},{"word":"kernel","x":-100,"y":500},{"word":"less","x":300,"y":-700},{"word":"soda","x":-700,"y":-700},{"word":"ajar","x":300,"y":-100}]],[45,[{"word":"gourd","x":-300,"y":-100},{"word":"desk","x":29,"y":-847},{"word":"kayak","x":700,"y":500},{"word":"khaki","x":792,"y":-40},{"word":"inky","x":-900,"y":300},{"word":"yucca","x":300,"y":900},{"word":"acorn","x":-575,"y":542},{"word":"nice","x":900,"y":100},{"word":"enjoy","x":-300,"y":-900}]],[46,[{"word":"bubbles","x":827,"y":-37},{"word":"swoop","x":-15,"y":-784},{"word":"prefer","x":-900,"y":-300},{"word":"rhyme","x":-500,"y":700},{"word":"engine","x":900,"y":100},{"word":"enjoy","x":-500,"y":-100}]],[47,[{"word":"awkward","x":500,"y":500},{"word":"duffel","x":-264,"y":-737},{"word":"letters","x":-847,"y":126},{"word":"sync","x":100,"y":-900},{"word":"cheetah","x":-300,"y":900},{"word":"harvest","x":-300,"y":500},{"word":"type","x":-100,"y":-300}]],[48,[{"word":"chocolate","x":500,"y":-300},{"word":"express","x":-862,"y":-156},{"word":"saga","x":-631,"y":-471},{"word":"awkward","x":520,"y":-641},{"word":"dizzy","x":500,"y":500},{"word":"yew","x":-300,"y":-900}]],[49,[{"word":"thanks","x":-300,"y":-300},{"word":"sparrow","x":700,"y":100},{"word":"weed","x":700,"y":-700},{"word":"dryly","x":100,"y":900},{"word":"yummy","x":-700,"y":700},{"word":"yesterday","x":798,"y":-125},{"word":"yelp","x":-478,"y":-838},{"word":"panda","x":700,"y":-300},{"word":"ajar","x":-700,"y":-500}]],[50,[{"word":"impish","x":-855,"y":45},{"word":"homework","x":-96,"y":775},{"word":"ketchup","x":66,"y":-770},{"word":"puzzled","x":-300,"y":-500},{"word":"design","x":-700,"y":-700},{"word":"ninja","x":-100,"y":100},{"word":"ace","x":900,"y":100},{"word":"equal","x":-700,"y":-500},{"word":"lucky","x":-300,"y":-900}]],[51,[{"word":"which","x":-100,"y":-700},{"word":"hummus","x":837,"y":151},{"word":"slyly","x":-100,"y":900},{"word":"yell","x":-696,"y":-661},{"word":"love","x":443,"y":338},{"word":"effect","x":-900,"y":-100},{"word":"turkey","x":-500,"y":100},{"word":"yelp","x":-371,"y":-244},{"word":"played","x":900,"y":100}]],[52,[{"word":"yacht","x":-100,"y":-100},{"word":"tempo","x":-100,"y":900},{"word":"oval","x":-711,"y":-476},{"word":"ladder","x":764,"y":309},{"word":"rival","x":-300,"y":-900},{"word":"ladybird","x":300,"y":-900},{"word":"dam","x":300,"y":900},{"word":"mosquito","x":100,"y":-700},{"word":"odor","x":1,"y":-441},{"word":"redeem","x":100,"y":900}]],[53,[{"word":"vault","x":-100,"y":-300},{"word":"tight","x":-700,"y":100},{"word":"twitch","x":224,"y":727},{"word":"hundred","x":900,"y":-100},{"word":"doze","x":-300,"y":-900},{"word":"enable","x":500,"y":-700},{"word":"equip","x":-500,"y":-100},{"word":"prowl","x":500,"y":300}]],[54,[{"word":"jumbo","x":100,"y":-100},{"word":"oxygen","x":-425,"y":740},{"word":"nice","x":-700,"y":300},{"word":"eggs","x":900,"y":300},{"word":"shelf","x":900,"y":-300},{"word":"fish","x":-100,"y":-900},{"word":"hide","x":-500,"y":-700}]],[55,[{"word":"silver","x":100,"y":-100},{"word":"raccoon","x":-500,"y":-700},{"word":"narwhal","x":-300,"y":-900},{"word":"later","x":-500,"y":700},{"word":"rhythm","x":-900,"y":300},{"word":"major","x":-100,"y":-100},{"word":"rhubarb","x":500,"y":-700}]],[56,[{"word":"tiniest","x":-435,"y":-609},{"word":"team","x":-300,"y":700},{"word":"myrrh","x":-700,"y":500},{"word":"hexagon","x":900,"y":-300},{"word":"nozzle","x":700,"y":500},{"word":"exit","x":100,"y":-300}]],[57,[{"word":"habitat","x":-700,"y":-300},{"word":"theme","x":-830,"y":181},{"word":"eggs","x":-580,"y":552},{"word":"sparkle","x":102,"y":-667},{"word":"event","x":571,"y":781},{"word":"twelve","x":-700,"y":500},{"word":"enjoy","x":900,"y":100}]],[58,[{"word":"fennel","x":-416,"y":-681},{"word":"lick","x":338,"y":725},{"word":"kumquat","x":700,"y":300},{"word":"turkey","x":-308,"y":759},{"word":"years","x":-300,"y":900},{"word":"slab","x":-100,"y":-900},{"word":"brave","x":869,"y":-399},{"word":"exit","x":300,"y":300},{"word":"tar","x":40,"y":430},{"word":"rag","x":300,"y":-900}]],[59,[{"word":"ditch","x":900,"y":-300},{"word":"hollow","x":-700,"y":300},{"word":"waffle","x":-405,"y":418},{"word":"earn","x":-309,"y":759},{"word":"napkin","x":778,"y":331},{"word":"network","x":-300,"y":900}]],[60,[{"word":"absorb","x":727,"y":-67},{"word":"button","x":300,"y":700},{"word":"nerve","x":-691,"y":-426},{"word":"exhale","x":-590,"y":484},{"word":"enjoy","x":-300,"y":-900},{"word":"yucca","x":700,"y":-700},{"word":"awake","x":500,"y":300},{"word":"elder","x":-500,"y":300}]],[61,[{"word":"fabric","x":-100,"y":-100},{"word":"creep","x":-700,"y":-700},{"word":"purr","x":700,"y":-700},{"word":"room","x":700,"y":500},{"word":"monsoon","x":-100,"y":900},{"word":"now","x":-750,"y":-136},{"word":"wax","x":-700,"y":-500}]],[62,[{"word":"which","x":-100,"y":-300},{"word":"huff","x":-409,"y":750},{"word":"fellow","x":100,"y":-900},{"word":"wicked","x":-700,"y":100},{"word":"darn","x":758,"y":-385},{"word":"ninja","x":500,"y":-100},{"word":"am","x":-300,"y":-900},{"word":"mosquito","x":300,"y":-300}]],[63,[{"word":"kumquat","x":-721,"y":-407},{"word":"toxic","x":653,"y":-150},{"word":"coax","x":-100,"y":-300},{"word":"xylophone","x":702,"y":445},{"word":"equip","x":-700,"y":500},{"word":"puffin","x":700,"y":-300},{"word":"no","x":-300,"y":-900},{"word":"opaque","x":-900,"y":-300}]],[64,[{"word":"munch","x":100,"y":-100},{"word":"hew","x":-421,"y":730},{"word":"willow","x":-306,"y":-614},{"word":"wobbly","x":100,"y":-900},{"word":"yak","x":700,"y":-500},{"word":"kettle","x":-900,"y":-100},{"word":"elder","x":300,"y":900},{"word":"realm","x":300,"y":-900}]],[65,[{"word":"football","x":612,"y":-406},{"word":"lower","x":-700,"y":-500},{"word":"racket","x":-856,"y":305},{"word":"toss","x":-360,"y":-745},{"word":"syrup","x":-300,"y":-700},{"word":"pizza","x":300,"y":900},{"word":"alike","x":-500,"y":300}]],[66,[{"word":"judo","x":-700,"y":300},{"word":"ointment","x":-1,"y":852},{"word":"treetop","x":36,"y":-968},{"word":"piggy","x":235,"y":503},{"word":"yeti","x":-700,"y":700},{"word":"ilk","x":-300,"y":-300}]],[67,[{"word":"sleeping","x":-8,"y":-839},{"word":"goof","x":707,"y":403},{"word":"fifty","x":-376,"y":628},{"word":"years","x":-900,"y":-100},{"word":"shoo","x":700,"y":100},{"word":"obelisk","x":-700,"y":-700},{"word":"kumquat","x":-700,"y":-100}]],[68,[{"word":"blunt","x":100,"y":100},{"word":"tummy","x":-900,"y":100},{"word":"yucca","x":-700,"y":700},{"word":"alert","x":761,"y":-295},{"word":"thought","x":-300,"y":-900},{"word":"tuxedo","x":805,"y":397},{"word":"object","x":-900,"y":300}]],[69,[{"word":"mushroom","x":-500,"y":-300},{"word":"mitten","x":-100,"y":900},{"word":"nozzle","x":-54,"y":-849},{"word":"each","x":500,"y":100},{"word":"haze","x":-863,"y":-397},{"word":"egg","x":700,"y":-700},{"word":"gig","x":-700,"y":700},{"word":"go","x":300,"y":-900}]],[70,[{"word":"view","x":377,"y":-749},{"word":"woodwork","x":-700,"y":-500},{"word":"kumquat","x":642,"y":527},{"word":"though","x":-100,"y":900},{"word":"haste","x":-498,"y":201},{"word":"enjoy","x":500,"y":-700},{"word":"yam","x":500,"y":-700},{"word":"major","x":100,"y":-900}]],[71,[{"word":"galaxy","x":100,"y":-100},{"word":"yap","x":-386,"y":-573},{"word":"peel","x":100,"y":-900},{"word":"loss","x":-700,"y":500},{"word":"sad","x":900,"y":-100},{"word":"drum","x":-100,"y":900},{"word":"minimum","x":700,"y":500},{"word":"major","x":700,"y":-700},{"word":"river","x":900,"y":300},{"word":"raven","x":-300,"y":-900}]],[72,[{"word":"cough","x":-656,"y":-550},{"word":"hexagon","x":302,"y":-779},{"word":"news","x":808,"y":-113},{"word":"signal","x":543,"y":152},{"word":"lax","x":-900,"y":300},{"word":"xenon","x":-300,"y":-900},{"word":"nag","x":-300,"y":-900}]],[73,[{"word":"blossom","x":700,"y":-300},{"word":"mandolin","x":-500,"y":700},{"word":"nerve","x":100,"y":-900},{"word":"expect","x":-300,"y":-100},{"word":"things","x":-700,"y":-700},{"word":"swallow","x":300,"y":900},{"word":"web","x":-500,"y":500},{"word":"banjo","x":100,"y":500},{"word":"object","x":300,"y":-100}]],[74,[{"word":"funky","x":451,"y":211},{"word":"yawn","x":-561,"y":-111},{"word":"needle","x":-300,"y":-900},{"word":"exotic","x":453,"y":679},{"word":"carp","x":-100,"y":700},{"word":"paddle","x":700,"y":-700},{"word":"equinox","x":-100,"y":-300},{"word":"xylophone","x":900,"y":-300}]],[75,[{"word":"pajamas","x":-181,"y":783},{"word":"salad","x":-944,"y":-204},{"word":"duffel","x":-300,"y":-900},{"word":"lip","x":-300,"y":700},{"word":"pave","x":-731,"y":-370},{"word":"expand","x":793,"y":123},{"word":"dizzy","x":336,"y":246}]],[76,[{"word":"cost","x":825,"y":144},{"word":"teacup","x":-26,"y":-823},{"word":"pyramid","x":-500,"y":500},{"word":"dawn","x":-100,"y":-300},{"word":"nymph","x":-700,"y":700},{"word":"hammock","x":803,"y":517},{"word":"kumquat","x":-300,"y":-300},{"word":"tomato","x":900,"y":300}]],[77,[{"word":"atlas","x":-300,"y":-300},{"word":"sign","x":305,"y":748},{"word":"ninja","x":-229,"y":805},{"word":"arch","x":300,"y":-700},{"word":"hummus","x":-700,"y":500},{"word":"sizzle","x":500,"y":300},{"word":"enjoy","x":-100,"y":900},{"word":"yap","x":-900,"y":100}]],[78,[{"word":"unzip","x":-100,"y":-500},{"word":"papaya","x":700,"y":700},{"word":"attic","x":-165,"y":723},{"word":"coffee","x":700,"y":-300},{"word":"eye","x":700,"y":-100},{"word":"essence","x":-900,"y":100},{"word":"excel","x":100,"y":-900}]],[79,[{"word":"excess","x":-900,"y":300},{"word":"singer","x":236,"y":819},{"word":"rave","x":-363,"y":-497},{"word":"ebb","x":700,"y":-500},{"word":"bye","x":-700,"y":700},{"word":"event","x":-300,"y":-900},{"word":"topaz","x":-700,"y":-100}]],[80,[{"word":"fizzle","x":-800,"y":-246},{"word":"esteem","x":-479,"y":-683},{"word":"memory","x":378,"y":-705},{"word":"yew","x":-900,"y":-300},{"word":"welcome","x":-700,"y":500},{"word":"ever","x":-300,"y":-900},{"word":"rigid","x":141,"y":867},{"word":"dim","x":-300,"y":-900},{"word":"mid","x":259,"y":328},{"word":"domino","x":-900,"y":-300}]],[81,[{"word":"goodbye","x":491,"y":81},{"word":"exotic","x":-343,"y":622},{"word":"cabbage","x":300,"y":900},{"word":"embers","x":217,"y":-676},{"word":"syzygy","x":-300,"y":-900},{"word":"yummy","x":-300,"y":-900}]],[82,[{"word":"within","x":500,"y":100},{"word":"nylon","x":-409,"y":-699},{"word":"necklace","x":900,"y":-300},{"word":"emerge","x":300,"y":900},{"word":"erupt","x":-900,"y":300},{"word":"typhoon","x":-300,"y":-900},{"word":"nickel","x":500,"y":-700}]],[83,[{"word":"joyful","x":-100,"y":100},{"word":"ladybird","x":700,"y":-500},{"word":"dazzle","x":700,"y":700},{"word":"evening","x":-900,"y":-100},{"word":"goes","x":-456,"y":833},{"word":"skunk","x":-560,"y":-570}]],[84,[{"word":"wallaby","x":-300,"y":100},{"word":"yesterday","x":100,"y":900},{"word":"yield","x":-900,"y":-300},{"word":"dapple","x":900,"y":-300},{"word":"ego","x":700,"y":500},{"word":"object","x":300,"y":-700},{"word":"tang","x":-700,"y":500},{"word":"go","x":700,"y":500}]],[85,[{"word":"universe","x":-300,"y":-100},{"word":"express","x":100,"y":-700},{"word":"sofa","x":350,"y":713},{"word":"acorn","x":-100,"y":900},{"word":"net","x":-344,"y":-726},{"word":"tact","x":900,"y":-100},{"word":"to","x":-551,"y":462},{"word":"oatmeal","x":700,"y":-700},{"word":"let","x":-700,"y":-700},{"word":"tab","x":900,"y":100}]],[86,[{"word":"object","x":311,"y":324},{"word":"tepee","x":-795,"y":-530},{"word":"equip","x":-696,"y":428},{"word":"puny","x":-300,"y":900},{"word":"yoga","x":640,"y":-350},{"word":"aloft","x":300,"y":900}]],[87,[{"word":"paprika","x":193,"y":-794},{"word":"ancient","x":499,"y":555},{"word":"treetop","x":824,"y":-437},{"word":"powder","x":-663,"y":157},{"word":"rally","x":-592,"y":616},{"word":"young","x":-314,"y":447},{"word":"go","x":-700,"y":-500}]],[88,[{"word":"lollipop","x":179,"y":799},{"word":"pretzel","x":-300,"y":900},{"word":"lorry","x":700,"y":500},{"word":"yoga","x":-500,"y":-700},{"word":"address","x":-300,"y":900},{"word":"shrub","x":900,"y":300},{"word":"bouquet","x":-500,"y":-700}]],[89,[{"word":"yucca","x":-300,"y":900},{"word":"anvil","x":300,"y":-700},{"word":"lent","x":700,"y":-500},{"word":"tomorrow","x":-700,"y":500},{"word":"whale","x":842,"y":71},{"word":"enjoy","x":300,"y":-300}]],[90,[{"word":"kumquat","x":-300,"y":100},{"word":"though","x":700,"y":-700},{"word":"haven","x":700,"y":500},{"word":"nosy","x":-700,"y":-300},{"word":"yogurt","x":-353,"y":749},{"word":"the","x":500,"y":-700},{"word":"eh","x":700,"y":700}]],[91,[{"word":"anxious","x":-100,"y":-300},{"word":"save","x":-300,"y":700},{"word":"each","x":-900,"y":-100},{"word":"hippo","x":700,"y":-500},{"word":"orbit","x":-100,"y":-900},{"word":"tilt","x":-700,"y":500},{"word":"tuba","x":-850,"y":-303},{"word":"aqua","x":-100,"y":-900},{"word":"album","x":-700,"y":-700}]],[92,[{"word":"cobweb","x":-638,"y":-78},{"word":"backpack","x":500,"y":700},{"word":"kids","x":900,"y":-300},{"word":"sparrow","x":-300,"y":900},{"word":"whiff","x":100,"y":-900},{"word":"fame","x":300,"y":-900}]],[93,[{"word":"lollipop","x":300,"y":900},{"word":"penguin","x":900,"y":300},{"word":"nickel","x":500,"y":300},{"word":"liquid","x":-801,"y":541},{"word":"diva","x":-300,"y":700},{"word":"atom","x":-900,"y":-100},{"word":"merge","x":-100,"y":-500},{"word":"evening","x":600,"y":-760},{"word":"gait","x":-900,"y":300}]],[94,[{"word":"nineteen","x":814,"y":15},{"word":"narwhal","x":-559,"y":505},{"word":"lack","x":-746,"y":-618},{"word":"keys","x":-526,"y":-810},{"word":"sing","x":500,"y":-700}]],[95,[{"word":"always","x":-100,"y":-900},{"word":"snuggle","x":700,"y":500},{"word":"elect","x":900,"y":-300},{"word":"tomb","x":-700,"y":100},{"word":"bed","x":-100,"y":900},{"word":"diva","x":-900,"y":-100}]],[96,[{"word":"horizon","x":-300,"y":700},{"word":"ninja","x":700,"y":-700},{"word":"absorb","x":-300,"y":-900},{"word":"bigger","x":300,"y":900},{"word":"rival","x":900,"y":-300},{"word":"luxury","x":-100,"y":-100},{"word":"yak","x":-300,"y":-900},{"word":"kumquat","x":-300,"y":-300},{"word":"tab","x":-300,"y":-900}]],[97,[{"word":"juggle","x":-354,"y":-767},{"word":"ember","x":100,"y":900},{"word":"rural","x":-900,"y":-300},{"word":"lucky","x":439,"y":-243},{"word":"yap","x":-300,"y":-900},{"word":"phoenix","x":483,"y":660},{"word":"xylophone","x":500,"y":300}]],[98,[{"word":"comfort","x":-300,"y":-100},{"word":"tunnel","x":-100,"y":900},{"word":"letters","x":478,"y":-796},{"word":"size","x":-300,"y":-900},{"word":"ewe","x":-737,"y":427},{"word":"eke","x":746,"y":124},{"word":"elf","x":-707,"y":-650},{"word":"flavor","x":-100,"y":700},{"word":"realm","x":-300,"y":-900}]],[99,[{"word":"yellow","x":470,"y":-685},{"word":"wizard","x":-300,"y":700},{"word":"dancing","x":-830,"y":-60},{"word":"groove","x":700,"y":700},{"word":"eager","x":-900,"y":-300}]],[100,[{"word":"wound","x":-100,"y":-300},{"word":"daydream","x":-336,"y":743},{"word":"mosquito","x":-700,"y":-700},{"word":"otter","x":900,"y":300},{"word":"rag","x":488,"y":337},{"word":"gallop","x":-900,"y":100}]]]}
