aardvark abacus abbey able about above absorb accept access ace ache acid acorn acre acrobat across
act action active actor adapt add added address admit ado adopt adore adrift adult afloat aft after
again age agent agile ago agree ah ahead aid ail aim air aisle ajar alarm album alchemy ale alert
algae alibi alien alike alive all alley allow ally almond aloe aloft alone along aloud alpaca alpha
alphabet already also alter alto always am amaze amazing amber amble amethyst amid among amount amp
ample amuse an anchor ancient and angel anger angle angry animal ankle annex annoy annual another
answer ant antler anvil anxious any apart ape apex appeal appear apple apply apricot apron apt aqua
arc arcade arch are area arena argue aria arise ark arm army aroma around array arrive arrow art
artist as ash aside ask asleep asp assess asset at ate atlas atom attack attic audio aunt aura auto
autumn avenue avid avocado avoid awake award aware away awe awful awkward ax axe axis axle aye azure

baa babble babe baby back backpack bacon bad badge badger baffle bag bagel baggage bail bait bake
baker balance bald bale ball ballad ballet balloon balm balmy bamboo ban banana band bandana bane
bang banjo bank banner baobab bar barbecue bare barge bark barley barn barrel base bash basic basil
basin bask basket bass bassoon bat batch bath bathe bathroom battle bay bazaar be beach beacon bead
beak beam bean bear beard beast beat beaver because become bed bedroom bee beech beef beehive been
beep beer bees beet beetle before beg began begin behind being belief believe bell belly below belt
bench bend bent berry best bet better between beyond bias bib bicycle bid big bike bill bin bind
bingo birch bird birth birthday biscuit bison bit bite bitter black blade blame bland blank blanket
blast blaze blazer bleak blend bless blimp blind blink blip bliss blitz blizzard blob block bloom
blossom blot blotch blow blown blue bluebell bluff blunt blur blush boa boar board boast boat bob
bobbin bobble body bog boil bold bolt bomb bonbon bond bone bonfire bongo bonnet bonus boo book
bookworm boom boon boost boot booth bop border bore born borrow boss both bottle bottom bounce bound
bouquet bout bow bowl box boxer boy brace brag braid brain brake bran branch brand brass brave bread
break breath breathe breeze brew brick bride bridge brief bright brim brine bring brink brisk broad
broccoli broke bronze brook broom broth brother brow brown brush bubble bubbles bubbly buck bucket
buckle bud buddy buff buffalo buffet bug buggy bugle build built bulb bulk bulky bull bump bumpy bun
bunch bundle bunk bunny buoy burn burp burrow burst bury bus bush bust busy but butter butterfly
button buy buzz buzzard buzzer by bye

cab cabbage cabin cable cacao cactus cafe cage cake calf call calm cam came camel camera camp can
canal canary candle candy cane cannon canoe canopy canvas canyon cap cape captain car caramel
caravan card cardinal care cargo carnival carol carp carpet carrot carry cart carve cascade case
cash cask cast castle cat catch cats cattle cause cave cease cedar celery cell cellar cello cent
cereal chain chair chalk champ chance change channel chant chaos chap chapter charm chart chase chat
cheap check cheddar cheek cheer cheese cheetah chef cherry chess chest chestnut chew chick chicken
chief child chili chill chime chimney chimp chin chip chipmunk chirp chocolate choice choir choose
chop chord chorus chubby chuckle chug chum chunk church churn chutney cider cinema cinnamon circle
circuit circus cite citizen citrus city civic civil clad claim clam clamp clan clang clap clash
clasp class classic claw clay clean clear clerk clever click cliff climate climb cling clink clip
cloak clock clod clog close closet clot cloth cloud cloudy clove clover clown club cluck clue clump
clumsy coach coal coast coat coax cob cobalt cobra cobweb cocoa coconut cocoon cod code coffee cog
coil coin cola cold collar collect colony color colour colt column comb come comedy comet comfort
comic common compass con concert cone coo cook cookie cool coop cop cope copper copy coral cord core
cork corn corner correct cosmic cosmos cost cosy cot cottage cotton couch cough could count country
coup courage court cove cover cow coy cozy crab crack cracker cradle craft cram crane crash crate
crawl crayon crazy creak cream creamy creek creep crest crew crib cricket crimson crisp croak crop
cross crow crowd crown crumb crumble crunch crush crust crux cry crypt crystal cub cube cubic cuckoo
cucumber cud cuddle cue cuff cult cup cupcake curb curd curdle cure curious curl curly current curry
curtain curve cushion cusp custard cut cute cycle cyclone czar

dab dabble dad daddy daffodil daft dahlia daily dairy daisy dam dame damp damsel dance dancer
dancing dandy danger dapple dare dark darn dart dash data date dawn day daydream days daze dazzle
dead deaf deal dear debt decade decide deck decoy deed deem deep deeper deepest deer defend deft
defy degree delay delight delta den dense dent deny depth desert design desk dessert detail dew dial
diamond diary dice did die diet dig digit dill dim dime dimple din dine diner ding dinghy dingo
dinner dinosaur dip dirt disc dish disk ditch ditto diva dive divide dizzy do dock doctor dodge dodo
doe does dog dogs doll dollar dollop dolphin dome domino don done donkey doodle doom door doorbell
dose dot dote double doubt dough doughnut dove down doze dozen drab draft drag dragon drain drama
drank draw drawer dream dreamy drench dress drew dribble dried drift drill drink drip drive drizzle
drone droop drop droplet drove drowsy drum dry dryly dual dub duck duct dud due duel duet duffel dug
dugout duke dull duly dump dumpling dune dunk duo during dusk dust dusty duty dwarf dwell dye

each eager eagle ear earl early earn earth ease easel easily east easy eat eaten ebb ebony echo
eclipse eddy edge edit eel eerie effect effort egg eggs ego eh eight eke elbow elder elect element
elephant eleven elf elite elk elm else elves ember embers emerald emerge emit emperor empire empty
emu enable end enemy energy engine enjoy enough enter entry envelope envy eon epic equal equinox
equip era erase err error erupt escape essay essence esteem eve even evening event ever every evil
ewe exact exam example exceed excel excess excite exhale exile exist exit exotic expand expect
expert explore express extra eye eyes

fable fabric face fact fad fade fail faint fair fairy faith fake falcon fall false fame family
famous fan fancy fang fantasy far fare farm farmer fast fat fate father fault fawn fax fear feast
feat feather fed fee feeble feed feel feet fell fellow felt fen fence fend fennel fern ferret ferry
festival fetch feud fever few fez fib fiddle fidget field fierce fiery fifth fifty fig fight figure
file fill film fin final finch find fine finger finish fir fire firefly firework firm first fish
fishing fist fit five fix fixed fizz fizzle fizzy fjord flag flair flake flame flamingo flannel flap
flash flask flat flavor flaw flax flea fled flee fleece fleet flew flex flick flicker flight fling
flint flip flit float flock flood floor flop floppy flora floss flour flow flower flu fluff fluffy
fluid fluke flurry flush flute flutter flux fly foal foam foamy focus foe fog foggy foghorn foil
fold folk follow folly fond font food fool foot football footstool for force ford forest forever
forge forget fork form fort fortune forty fossil foul found fountain four fowl fox foxglove foxy
frame fray freckle free freedom freeze fresh fret fridge friend frill fringe frog frolic from front
frost frosty froth frothy frown froze frozen fruit fry fudge fuel fulfil full fully fume fun fund
fungi funk funky funnel funny fur furry fury fuse fuss fussy future fuzz fuzzy

gag gain gait gala galaxy gale gallery gallop game gang gap gape garage garden garlic gas gash gasp
gate gather gauge gauze gave gaze gazebo gazelle gear gecko geek geese gel gem general genie gentle
get geyser ghost giant giddy gift gig giggle gild gill gin ginger giraffe girl gist give given
glacier glad glade glance glass glaze gleam glee glen glide glimmer glint glitter globe gloom glory
gloss glossy glove glow glue glum glyph gnat gnaw gnome gnu go goad goal goat goblet goblin goes
going gold golden goldfish golf gondola gone gong goo good goodbye goodness gooey goof goofy goose
gorge gorilla gossip got gourd gown grab grace grade grain gram grammar grand granite grant grape
graph grasp grass gravel gravity gravy gray graze great greed green greet grew grey grid grill grim
grin grind grip grit groan groom groove grotto ground group grove grow growl grown grub gruff grumpy
grunt guard guava guess guest guide guild guitar gulf gull gully gulp gum gummy gun guppy guru gush
gust gusty gut guy gym

ha habit habitat hack had hag haiku hail hair hairy half halibut hall halo halt ham hammer hammock
hamster hand handle handy hang happen happy harbor hard hardy hare harm harmony harp harsh harvest
has hash haste hat hatch hate haul haunt have haven hawk hay haze hazel hazy he head heal health
heap hear heart hearth heat heavy hedge hedgehog heed heel hefty heir held hello helm helmet help
hem hemp hen her herb herd here hermit hero heron hew hex hexagon hey hi hibiscus hiccup hid hidden
hide high hike hill hilly hilt him hind hinge hint hip hippo hire his hiss history hit hitch hive
hmm hoax hob hobby hoe hog hoist hold hole holiday hollow holly holy home homework hone honest honey
honeybee honk hood hoodie hoof hook hoop hooray hoot hop hope horizon horn hornet horse hose host
hot hotel hound hour house hover how howl hub hubbub huddle hue huff hug huge huh hulk hull hum
human humble humid hummus hump hunch hundred hung hungry hunt hurl hurrah hurry hurt hush husk husky
hut hutch hydrant hyena hymn

ibex ibis ice iceberg icicle icing icon icy idea ideal idle idly idol idyll if igloo iguana ilk ill
illicit image imagine imp impish in inch index indigo initial ink inkling inkpot inkwell inky inlet
inn inner input insect inside insist into invent invite ion iota ire iris irk iron is island isle
issue it itch itchy item its ivory ivy

jab jack jackal jacket jackpot jade jaguar jail jam jar jasmine javelin jaw jay jazz jazzy jeans
jeep jeer jelly jellyfish jersey jest jester jet jetty jewel jib jibe jiffy jig jiggle jigsaw jingle
jinx jive job jockey jog join joint joke joker jolly jolt jonquil jostle jot journey joust jovial
joy joyful jubilee judge judo jug juggle juice juicy juju jukebox jumble jumbo jump jumper jumpy
jungle junior juniper junk jury just justice jut

kale kangaroo kayak kazoo kebab keel keen keep keepsake keg kelp kennel kept kernel ketchup kettle
key keyboard khaki kick kid kidney kiln kilo kilt kimono kin kind kindle kindly king kingdom kiosk
kipper kiss kit kitchen kite kitten kitty kiwi knack knead knee kneel knew knife knight knit knob
knock knoll knot know known knuckle koala kumquat

lab label lace lack lad ladder ladle lady ladybird lag lagoon laid lair lake lamb lame lamp lance
land lane lantern lap laptop lard large lark laser lash last latch late later lather latte laugh
launch laundry lava lavender lavish law lawn lax lay layer laze lazily lazy lead leader leaf leafy
league leak lean leap learn least leave led ledge leek left leg legend lemon lemonade lemur lend
lens lent lentil leopard less lesson let letter letters lettuce level lever levy liar library lichen
lick lid lie life lift light like likely lilac lily limb lime limit limp line linen linger link lint
lion lip lips liquid lisp list listen lit little live lively lizard llama load loaf loam loan lob
lobby lobe lobster local lock locket lodge loft lofty log logic logo lollipop lollop lone lonely
long loo look loom loop loose loot lop lord lore lorry lose loss lost lot lotus loud love lovely low
lower loyal luck lucky lug lull lullaby lump lumpy lunar lunch lung lure lurk lush lute luxury lye
lynx lyre lyric

ma macaroni macaw machine mad madam made magenta magic magma magnet magnolia magpie maid mail main
maize major make maker male mall mallet malt mama mammal mammoth man mandolin mane mango mantle many
map maple marble march mare margin marigold marina mark market maroon marry marsh marzipan mash mask
mass mast mat match mate math maw may maybe mayor maze me mead meadow meal mean measure meat medal
medley meek meet meld mellow melody melon melt member memo memory men mend mental menu meow mercy
mere merge mermaid merry mesh mess message messy met metal meteor meter method mew mice mid middle
midnight might mighty mild mildew mile milk milkshake milky mill million mime mimic mince mind mine
minimum mink minnow minor mint minty minus minute miracle mirror mirth miss mist misty mitt mitten
mix mixer mixture moan moat mob mocha mock mode model modern moist mold mole mom moment money monk
monkey monsoon monster month moo mood moody moon moonbeam moonlight moor moose moot mop more morning
mosaic mosquito moss mossy most moth mother motion motor motto mound mount mountain mouse mouth move
movie mow much muck mud muddle muddy muff muffin mug muggy mule mull mum mumble mummy munch mural
murky murmur muscle muse museum mush mushroom mushy music musk mussel must mustard musty mute mutt
muzzle my myrrh myself mystery mystic myth

nab nag nail name nanny nap nape napkin narrow narwhal nation natural nature navy nay near nearby
neat neck necklace nectar need needle neon nephew nerve nest net nettle network never new newly news
newt next nib nibble nice nick nickel nifty night nil nimble nine nineteen ninja ninth nip no noble
nobody nod node noise noisy none nonsense noodle nook noon nor norm normal north nose nosy not notch
note notebook nothing notice nougat noun novel now nowhere nozzle nudge nugget numb number nun nurse
nut nuthatch nutmeg nuts nutty nuzzle nylon nymph

oaf oak oar oasis oat oath oatmeal oats obelisk obey object oboe occur ocean ocelot octave octopus
odd odds ode odor of off offer office oft often ogre oh oil oily oink ointment ok okay okra old
olive omen omit on once one onion online only onto onyx oodles oolong oops ooze opal opaque open
opera opt option or oral orange orb orbit orca orchard orchid order ore organ origami origin osprey
ostrich other otter ouch ought ounce our ours oust out outdoor outer outfit outfox outlook outside
oval oven over ow owe owl own owner ox oxen oxide oxygen oyster ozone

pa pace pack pact pad paddle page paid pail pain paint painter pair pajamas pal palace pale palm pan
pancake panda pane panel pang panic pansy pant panther papa papaya paper paprika par parade parallel
parcel parent park parrot parsley part party pass past pasta paste pastel pastry pat patch path
patio pattern pause pave paw pawn pay pea peace peach peacock peak peal peanut pear pearl peat
pebble pecan peck pedal peek peekaboo peel peep peer peg pelican pellet pelt pen pencil penguin
penny peony people pep pepper pepperoni per perch perfect perfume perk person pest pet petal petite
pew phase phoenix phone photo phrase pi piano piccolo pick pickle picnic picture pie piece pier pig
pigeon piggy piglet pigment pike pile pill pillow pilot pin pinch pine ping pink pint pinwheel pip
pipe pirate pit pitch pitcher pith pity pivot pixel pixie pizza pizzazz place plaid plain plan plane
planet plank plant plastic plate platypus play player plaza plea please plenty plod plop plot plow
ploy pluck plug plum plume plump plunge plus plush ply pocket pod poem poet poetry point poke polar
pole polka poll pollen polo pomp pompom pond pony poodle pool poor pop popcorn poppy porch pore pork
porpoise porridge port pose posh possess post posy pot potato potion pottery pouch pound pour pout
powder power pox pram prank prawn pray prefer present press pretty pretzel prey price pride prim
prime prince print prism prize pro problem prod promise proof prop proud prove prow prowl prune pry
pub public puck pudding puddle puff puffin puffy pug pull pulley pulp pulse puma pump pumpkin pun
punch punk punt puny pup pupil puppet puppy pure puree purple purr purse push put putt putty puzzle
puzzled pyramid

quack quail quaint quake quarry quart quarter quartz quay queen quench query quest question queue
quibble quiche quick quickly quid quiet quietly quill quilt quince quip quirk quirky quit quite
quiver quiz quota quote

rabbit raccoon race rack racket radar radio radish raffle raft rag rage raid rail rain rainbow
raindrop rainy raise raisin rake rally ram ramp ran ranch rang range rank rant rap rapid rare rash
rasp rat rate rattle rave raven raw ray razor reach react read ready real realm reap rear reason
rebel recipe record red redeem redo reed reef reek reel refer referee reflect reflex refuse rein
reindeer relax relay rely remain remedy remember rent repeat reply rescue reset rest result return
rhino rhubarb rhyme rhythm rib ribbon rice rich rid riddle ride rider ridge rife rift rig right
rigid rim rind ring rink rinse riot rip ripe ripen ripple ripples rise risk risky rite rival river
road roam roar roast rob robe robin robot rock rocket rocky rococo rod rode rodeo roe role roll
roller romp roof rook room roomy roost rooster root rope rose rosy rot rotor rough round route rove
row royal rub rubber rubble ruby rudder rude rue ruff ruffle rug rugby ruin rule ruler rum rumble
run rung runner runny runt rural ruse rush russet rust rustle rusty rut rye

sack sad saddle safari safe saffron sag saga sage said sail sailor sake salad sale salmon salsa salt
salty same sand sandal sandwich sandy sane sang sank sap sapphire sardine sash sassy sat satin sauce
saucer sauna sausage save savory saw say scab scale scan scar scarf scarlet scatter scene scent
scheme school science scissors scoff scone scoop scooter scope score scout scrap scrape scream
screen screw scribble scroll scrub sea seagull seahorse seal seam sear search seashell seaside
season seat seaweed second secret see seed seek seem seen seep seesaw seize select self selfless
sell send sense senses sent serve set settle seven sew shade shadow shady shake shall shampoo shape
share shark sharp shawl she shed sheep sheer sheet shelf shell shelter sherbet shield shift shimmer
shin shine shiny ship shirt shiver shock shoe shoo shoot shop shore short shot should shout shove
shovel show shower shown shrimp shrink shrub shrug shuffle shun shush shut shy shyly sick side siege
sieve sift sigh sight sign signal silence silent silk silky sill silly silo silt silver simmer
simple sin since sing singer single sink sip sir siren sister sit site six sixteen sixth sixty size
sizzle skate sketch skew ski skid skiff skill skim skin skip skirt skull skunk sky skylark slab slam
slap slat slate sled sleek sleep sleeping sleepless sleepy sleet sleeve sleigh slice slid slide slight slim
slime sling slip slipper slit slop slope slosh slot sloth slow slowly slug slum slurp slush sly
slyly small smart smash smell smile smog smoke smooth smudge smug snack snag snail snake snap sneak
sneeze sniff snip snob snooze snore snorkel snout snow snowball snowdrop snowflake snowy snub snug
snuggle so soak soap soapy soar sob soccer sock socket sod soda sofa soft softly soggy soil solar
sold sole solid solo solve some son song sonic soon soot soprano sorbet sore sorry sort soul sound
soup sour south sow soy spa space spade span spar spare spark sparkle sparrow spat speak spear
special speck sped speech speed spell spend sphere sphinx spice spicy spider spike spill spin
spinach spine spiral spirit spit splash splendid spoil spoke sponge spooky spoon sport spot spout
sprawl spray spread sprig spring sprinkle sprint sprout spruce spry spud spun spur spy squad square
squash squeak squeeze squelch squid squiggle squirm squirrel squirt stab stable stack staff stag
stage stain stair stalk stall stamp stand star stare starfish starling start state station statue
stay steady steam steel steep steer stem step stern stew stick sticky stiff still sting stir stitch
stock stomach stomp stone stood stool stop store stork storm stormy story stove stow strange strap
straw stray stream street strength stress stretch strict string strip stripe stroll strong strum
stub stuck stud student studio study stuff stump stun sty style sub subtle success such sudden suds
sue sugar suit sulk sum summer summit sun sunbeam sundae sunflower sung sunk sunlit sunny sunrise
sunset sunshine super supper supply sure surf surface surge surprise sushi swab swallow swam swamp
swan swap swarm swat sway sweater sweep sweet swell swept swerve swift swim swing swirl swirling
swish switch swivel swoop sword symbol sync syntax syrup system syzygy

tab tabby table tablet tack taco tact tadpole tag tail take taken tale talent talk tall tally tame
tan tang tangle tango tank tap tape tapir tar target tart task tassel taste tasty tattoo taut tax
taxi tea teach teacher teacup teak teal team teapot tear tease teaspoon teddy tee teem teeth tell
temple tempo tempt ten tend tender tennis tent tenth tepee term tern terrier test text texture than
thank thanks that thaw the their them theme then there these they thick thicket thief thimble thin
thing think third thirst thirty this thistle thorn those though thought thread three threw thrill
throne through throw thrush thud thumb thump thunder thus thyme tiara tick ticket tickle tidal tide
tidy tie tier tiger tight tile till tilt timber time timid tin tiniest tinsel tint tiny tip tiptoe
tire tired tissue title to toad toast today toe toffee tofu toga toil token told toll tomato tomb
tomorrow ton tone tongue tonic tonight too took tool toot tooth top topaz topic topmost topple torch
tore torn tornado tortoise toss tot total tote toucan touch tough tour tow towel tower town toxic
toy trace track tractor trade traffic trail train tram trap travel tray treacle tread treasure treat
treble tree treetop trek trend trial triangle tribe trick trickle tried trill trim trio trip trod
troll trolley troop trophy trot trouble trout truce truck true truffle truly trumpet trunk trust
truth try tub tuba tube tuck tuft tug tugboat tulip tumble tummy tuna tundra tune tunic tunnel turf
turkey turn turnip turtle tusk tutor tutu tuxedo twang tweak tweed tweet twelve twenty twice twig
twilight twin twine twinkle twirl twist twitch twitter two type typhoon

ugly ukulele umbrella uncle under undo unfold unfurl unicorn unify union unique unit unite universe
unlock unplug unruly untie until unusual unwind unzip up uphill upon upper upright upset urban urge
urn us use used useful user usher usual utter

vacuum vague vain vale valid valley value valve van vane vanilla vanish vapor vary vase vast vat
vault veal veer veil vein velvet vent venue verb verse very vessel vest vet veto vex via vial vibe
vice video vie view vigil vile villa village vine vinegar vineyard vinyl viola violet violin viper
visa vision visit visor vital vivid vixen vocal voice void volcano vole volt volume voodoo vortex
vote vow vowel voyage vulture

wacky wad waddle wade wafer waffle waft wag wage wagon wail waist wait wake walk wall wallaby wallet
wallow walnut walrus waltz wand wander wane want war warbler ward warm warmth warn warp wart wary
was wash wasp waste watch water waterfall watt wave wavy wax waxy way we weak wear weary weasel
weather weave web wed wedge wee weed week weekend weekly weep weigh weight weird welcome weld well
went wept were west wet whack whale wharf what wheat wheel wheeze when where whey which whiff while
whim whimsy whip whirl whirlpool whisk whisker whisper whistle white whiz who whole whom whoosh
whose why wick wicked wide widen width wife wig wiggle wild will willow wilt wily win wince winch
wind windmill window windy wine wing wink winner winter wipe wire wisdom wise wish wisp wispy wit
witch with within without witty wizard wobble wobbly woe wok woke wolf woman wombat women won wonder
woo wood wooden woodwork woody woof wool woolly woozy word wore work world worm worn worry worse
worth would wound wove woven wow wrap wreath wreck wren wriggle wring wrist write writer wrong wrote
wry wryly

xylophone

yacht yak yam yank yap yard yarn yawn year yearn yeast yell yellow yelp yes yet yeti yew yield yodel
yoga yogurt yoke yolk yonder you young your yourself youth yoyo yucca yuck yummy

zany zap zeal zebra zen zenith zephyr zero zest zesty zigzag zinc zing zinnia zip zipper zippy
zodiac zone zoo zoom zucchini
