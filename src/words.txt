# The built-in list, in order of digits. Each word has its consonant sounds, as an American says
# them. Among words for the same digits, the earlier ones are suggested first.
saw S
sea S
ice S
house S
zoo Z
hose Z
sauce S S
oasis S S
zeus Z S
seas S Z
size S Z
sauces S S Z
season S Z N
sesame S S M
caesar S Z R
saucer S S R
scissors S Z R Z
sizzle S Z L
sausage S S JH
seasick S S K
suit S T
seat S T
city S T
seed S D
soda S D
cities S T Z
state S T T
steed S T D
stone S T N
satin S T N
sting S T NG
steam S T M
stem S T M
stamp S T M P
star S T R
straw S T R
oyster S T R
cider S D R
astronaut S T R N T
storm S T R M
ostrich S T R CH
stork S T R K
starfish S T R F SH
strawberry S T R B R
stool S T L
saddle S D L
stage S T JH
stitch S T CH
steak S T K
stick S T K
stag S T G
suitcase S T K S
stove S T V
staff S T F
step S T P
staple S T P L
sun S N
swan S N
snow S N
song S NG
swing S NG
sneeze S N Z
sand S N D
saint S N T
snout S N T
sandal S N D L
sandwich S N D CH
snowman S N M N
cinnamon S N M N
singer S NG R
snare S N R
snail S N L
snatch S N CH
snake S N K
sink S NG K
sniff S N F
sunflower S N F L R
snap S N P
snowball S N B L
sumo S M
swim S M
zoom Z M
samosa S M S
summit S M T
smith S M TH
salmon S M N
swimmer S M R
samurai S M R
smile S M L
smash S M SH
smoke S M K
swamp S M P
zombie Z M B
sewer S R
sorrow S R
zero Z R
series S R Z
sword S R D
wizard Z R D
siren S R N
swarm S R M
cereal S R L
search S R CH
circus S R K S
surf S R F
syrup S R P
seal S L
sail S L
slice S L S
salsa S L S
salt S L T
salad S L D
sled S L D
saloon S L N
ceiling S L NG
sling S L NG
slime S L M
salami S L M
sailor S L R
celery S L R
slush S L SH
soldier S L JH R
slug S L G
silk S L K
sleeve S L V
xylophone Z L F N
silver S L V R
sleep S L P
slipper S L P R
sushi S SH
sash S SH
switch S CH
sage S JH
switches S CH Z
session S SH N
sashimi S SH M
seizure S ZH R
satchel S CH L
sock S K
sky S K
ski S K
socks S K S
saxophone S K S F N
skate S K T
scout S K T
squid S K D
scooter S K T R
skin S K N
scone S K N
skunk S K NG K
scum S K M
screw S K R
square S K R
cigar S G R
squirrel S K R L
scarecrow S K R K R
scarf S K R F
skull S K L
school S K L
seagull S G L
skeleton S K L T N
sketch S K CH
squash S K SH
squeak S K K
skiff S K F
scoop S K P
scuba S K B
sofa S F
safe S F
sieve S V
sofas S F Z
seafood S F D
seven S V N
safari S F R
sapphire S F R
souffle S F L
swivel S V L
savage S V JH
soup S P
soap S P
spy S P
subway S B
wasabi S B
zip Z P
spice S P S
space S P S
spade S P D
spit S P T
spider S P D R
spoon S P N
sponge S P N JH
spinach S P N CH
spam S P M
submarine S B M R N
spear S P R
sparrow S P R
zebra Z B R
zipper Z P R
spell S P L
spool S P L
speech S P CH
spike S P K
spaghetti S P G T
spoof S P F
tie T
tea T
toe T
hat T
wood D
hood D
dice D S
daisy D Z
toes T Z
daisies D Z Z
toast T S T
dust D S T
toaster T S T R
dozen D Z N
tweezer T Z R
desert D Z R T
tassel T S L
diesel D Z L
thistle TH S L
dosage D S JH
desk D S K
disco D S K
tusk T S K
toad T D
tide T D
tattoo T T
dodo D D
tooth T TH
toads T D Z
tights T T S
titan T T N
totem T T M
tutor T T R
daughter D T R
theater TH T R
title T T L
doodle D D L
toothbrush T TH B R SH
tadpole T D P L
tuna T N
town T N
dune D N
tongue T NG
tennis T N S
dance D N S
dinosaur D N S R
tent T N T
donut D N T
thunder TH N D R
tannin T N N
denim D N M
dynamo D N M
dinner D N R
tunnel T N L
danish D N SH
tank T NG K
donkey D NG K
tango T NG G
tunic T N K
team T M
dome D M
dime D M
thumb TH M
teams T M Z
tomato T M T
domino D M N
demon D M N
diamond D M N D
timer T M R
tamale T M L
damage D M JH
tomahawk T M K
dump D M P
thimble TH M B L
tree T R
tire T R
tower T R
door D R
deer D R
dress D R S
trees T R Z
dart D R T
tart T R T
trout T R T
thread TH R D
turtle T R T L
train T R N
thorn TH R N
throne TH R N
tornado T R N D
trunk T R NG K
turnip T R N P
drum D R M
tram T R M
watermelon T R M L N
trumpet T R M P T
trombone T R M B N
dryer D R R
terrier T R R
drill D R L
troll T R L
torch T R CH
trash T R SH
treasure T R ZH R
truck T R K
turkey T R K
tractor T R K T R
dragon D R G N
trophy T R F
dwarf D R F
trap T R P
tribe T R B
trapeze T R P Z
turban T R B N
tail T L
towel T L
hotel T L
doll D L
tools T L Z
telescope T L S K P
toilet T L T
athlete TH L T
talon T L N
tailor T L R
dollar D L R
deluge D L JH
talc T L K
twelve T L V
dolphin D L F N
telephone T L F N
tulip T L P
dish D SH
tissue T SH
ditch D CH
dishes D SH Z
duchess D CH S
digit D JH T
tuition T SH N
teacher T CH R
duck D K
deck D K
dog D G
taco T K
twig T G
taxi T K S
ticket T K T
doctor D K T R
toucan T K N
token T K N
dogma D G M
tiger T G R
dagger D G R
daiquiri D K R
tickle T K L
tequila T K L
teacup T K P
dove D V
toffee T F
thief TH F
device D V S
divot D V T
divan D V N
typhoon T F N
diver D V R
devil D V L
duffel D F L
tub T B
tuba T B
tape T P
teepee T P
topaz T P Z
teapot T P T
tiptoe T P T
diaper D P R
tapir T P R
table T B L
teabag T B G
tobacco T B K
tapioca T P K
hen N
wine N
knee N
wing NG
nose N Z
noose N S
noses N Z Z
nest N S T
unison N S N
enzyme N Z M
answer N S R
nozzle N Z L
insect N S K T
net N T
nut N T
knight N T
ant N T
hand N D
wand N D
nuts N T S
hands N D Z
antenna N T N
anatomy N T M
anthem N TH M
windmill N D M L
nutmeg N T M G
hunter N T R
winter N T R
needle N D L
noodle N D L
nettle N T L
antler N T L R
antelope N T L P
antique N T K
native N T V
endive N D V
notebook N T B K
handbag N D B G
nun N N
onion N N
nuns N N Z
onions N N Z
ninety N N T
nunnery N N R
ninja N N JH
gnome N M
gnomes N M Z
nomad N M D
anemone N M N
animal N M L
enamel N M L
winner N R
hanger NG R
nurse N R S
nerd N R D
north N R TH
neuron N R N
narwhal N R L
energy N R JH
nourish N R SH
anorak N R K
nerve N R V
nail N L
nails N L Z
inlet N L T
nylon N L N
inhaler N L R
knowledge N L JH
unlock N L K
notch N CH
nacho N CH
hinge N JH
nachos N CH Z
engine N JH N
nation N SH N
nature N CH R
angel N JH L
anchovy N CH V
neck N K
ink NG K
onyx N K S
nugget N G T
anchor NG K R
unicorn N K R N
nickel N K L
knuckle N K L
ankle NG K L
uncle NG K L
necklace N K L S
kneecap N K P
knife N F
navy N V
knives N V Z
invite N V T
uniform N F R M
anvil N V L
novel N V L
envelope N V L P
knob N B
nap N P
knobs N B Z
neighbor N B R
nibble N B L
nebula N B L
unpack N P K
napkin N P K N
ham M
home M
mouse M S
moose M S
moss M S
maze M Z
masses M S Z
mast M S T
mist M S T
hamster M S T R
mustard M S T R D
mason M S N
museum M Z M
miser M Z R
missile M S L
muscle M S L
muzzle M Z L
message M S JH
mask M S K
music M Z K
mosaic M Z K
mosquito M S K T
massive M S V
mat M T
meat M T
mud M D
maid M D
moth M TH
mats M T S
midas M D S
method M TH D
matador M T D R
mitten M T N
mutton M T N
maiden M D N
madam M D M
modem M D M
meter M T R
motor M T R
meteor M T R
mother M DH R
mattress M T R S
medal M D L
metal M T L
motel M T L
medic M D K
motive M T V
meatball M T B L
moon M N
money M N
moons M N Z
minus M N S
amnesty M N S T
monster M N S T R
mint M N T
mound M N D
mountain M N T N
minion M N N
miner M N R
manor M N R
manhole M N L
munch M N CH
monkey M NG K
monk M NG K
mango M NG G
mummy M M
mime M M
mummies M M Z
mimosa M M S
mammoth M M TH
memory M M R
mammal M M L
mimic M M K
mamba M M B
hammer M R
mayor M R
mars M R Z
mart M R T
marine M R N
mermaid M R M D
mirror M R R
mural M R L
marsh M R SH
march M R CH
marshmallow M R SH M L
maraca M R K
market M R K T
morph M R F
marble M R B L
mule M L
mole M L
mail M L
mules M L Z
mallet M L T
omelet M L T
melody M L D
melon M L N
miller M L R
molar M L R
mulch M L CH
milk M L K
match M CH
matches M CH Z
machete M SH T
machine M SH N
major M JH R
mushroom M SH R M
magic M JH K
mug M G
hammock M K
mix M K S
maggot M G T
magnet M G N T
maker M K R
macaroni M K R N
mogul M G L
macaque M K K
makeup M K P
movie M V
movies M V Z
muffin M F N
mover M V R
muffle M F L
map M P
mop M P
amoeba M B
maps M P S
moped M P D
amber M B R
ember M B R
umpire M P R
empire M P R
umbrella M B R L
maple M P L
ambush M B SH
ear R
oar R
hair R
arrow R
rose R Z
rice R S
horse R S
roses R Z Z
wrist R S T
roast R S T
rooster R S T R
raisin R Z N
razor R Z R
eraser R S R
wrestle R S L
rescue R S K
receive R S V
recipe R S P
rasp R S P
raspberry R Z B R
rat R T
heart R T
road R D
radio R D
rats R T S
artist R T S T
rotate R T T
retina R T N
rhythm R DH M
radar R D R
rudder R D R
writer R T R
rattle R T L
riddle R D L
radish R D SH
artichoke R T CH K
heartache R T K
rain R N
horn R N
iron R N
ring R NG
horns R N Z
harness R N S
hornet R N T
reindeer R N D R
reunion R N N
runner R N R
wrench R N CH
ranch R N CH
orange R N JH
rink R NG K
raincoat R N K T
rainbow R N B
ram R M
arm R M
worm R M
worms R M Z
hermit R M T
remote R M T
armadillo R M D L
ramen R M N
roman R M N
harmonica R M N K
armor R M R
rummage R M JH
armchair R M CH R
remake R M K
remove R M V
ramp R M P
rumba R M B
rower R R
warrior R R
warriors R R Z
rarity R R T
rerun R R N
roarer R R R
rural R R L
rail R L
rails R L Z
roulette R L T
world R L D
herald R L D
airline R L N
heirloom R L M
ruler R L R
roller R L R
relish R L SH
relic R L K
warlock R L K
werewolf R L F
earlobe R L B
roach R CH
arch R CH
ridge R JH
roaches R CH Z
ratchet R CH T
urchin R CH N
regime R ZH M
archer R CH R
airship R SH P
warship R SH P
rock R K
rake R K
rug R G
rocks R K S
rocket R K T
racket R K T
orchid R K D
raccoon R K N
hurricane R K N
organ R G N
origami R G M
rocker R K R
worker R K R
oracle R K L
wreckage R K JH
archive R K V
rugby R G B
roof R F
reef R F
orifice R F S
raft R F T
rivet R V T
raven R V N
orphan R F N
river R V R
referee R F R
rifle R F L
ravioli R V L
refugee R F JH
revive R V V
rope R P
harp R P
robe R B
ruby R B
ropes R P S
rabbit R B T
robot R B T
ribbon R B N
robin R B N
harpoon R P N
robber R B R
harbor R B R
rhubarb R B R B
ripple R P L
rebel R B L
airplane R P L N
rubbish R B SH
aerobic R B K
owl L
wheel L
whale L
hill L
lasso L S
lace L S
laces L S Z
list L S T
lesson L S N
laser L Z R
lizard L Z R D
alaska L S K
lisp L S P
light L T
wallet L T
lady L D
lid L D
lettuce L T S
lotus L T S
loaded L D D
aladdin L D N
ladder L D R
letter L T R
altar L T R
leather L DH R
ladle L D L
ladybug L D B G
lion L N
lung L NG
lens L N Z
lance L N S
island L N D
walnut L N T
lantern L N T R N
linen L N N
liner L N R
lunch L N CH
link L NG K
lamb L M
lime L M
llama L M
lambs L M Z
helmet L M T
lemon L M N
lemonade L M N D
lemur L M R
lamp L M P
limbo L M B
lawyer L R
lyre L R
lawyers L R Z
walrus L R S
lord L R D
lard L R D
learn L R N
alarm L R M
laurel L R L
larch L R CH
lark L R K
larva L R V
lily L L
lilies L L Z
lilac L L K
lullaby L L B
lollipop L L P P
leech L CH
leash L SH
lodge L JH
leeches L CH Z
lotion L SH N
legion L JH N
ledger L JH R
lodger L JH R
logic L JH K
lock L K
lake L K
log L G
leg L G
legs L G Z
locket L K T
liquid L K D
alligator L G T R
lagoon L G N
legume L G M
locker L K R
legal L G L
alcohol L K L
luggage L G JH
alcove L K V
helicopter L K P T R
leaf L F
wolf L F
elf L F
lava L V
olive L V
leaves L V Z
elves L V Z
lift L F T
loft L F T
elevator L V T R
eleven L V N
elephant L F N T
lever L V R
liver L V R
level L V L
alfalfa L F L F
lifeboat L F B T
lip L P
elbow L B
lips L P S
lobster L B S T R
lipstick L P S T K
lipid L P D
laptop L P T P
lupine L P N
album L B M
labor L B R
helper L P R
leopard L P R D
library L B R R
label L B L
lapel L P L
alpaca L P K
shoe SH
ash SH
witch CH
watch CH
jaw JH
hedge JH
cheese CH Z
chess CH S
juice JH S
cheeses CH Z Z
chest CH S T
joust JH S T
chosen CH Z N
juicer JH S R
chisel CH Z L
cheesecake CH Z K K
sheet SH T
jet JH T
cheetah CH T
shed SH D
sheets SH T S
shaded SH D D
shutter SH T R
cheddar CH D R
shuttle SH T L
chain CH N
chin CH N
ocean SH N
genie JH N
jeans JH N Z
giant JH N T
agent JH N T
chant CH N T
genome JH N M
junior JH N R
channel CH N L
change CH N JH
ginger JH N JH R
junk JH NG K
jungle JH NG G L
jam JH M
gem JH M
chime CH M
gems JH M Z
shaman SH M N
chimney CH M N
shimmer SH M R
shamrock SH M R K
shampoo SH M P
chimp CH M P
jump JH M P
chair CH R
cherry CH R
jar JH R
shower SH R
jersey JH R Z
shirt SH R T
chariot CH R T
shrine SH R N
churn CH R N
germ JH R M
charm CH R M
shrimp SH R M P
juror JH R R
church CH R CH
shark SH R K
giraffe JH R F
sheriff SH R F
cherub CH R B
shrub SH R B
shell SH L
jelly JH L
jail JH L
chili CH L
chalice CH L S
shield SH L D
child CH L D
shoulder SH L D R
jeweler JH L R
jailer JH L R
shellac SH L K
shelf SH L F
jellyfish JH L F SH
jalopy JH L P
judge JH JH
judges JH JH Z
judged JH JH D
chalk CH K
chick CH K
jug JH G
chicks CH K S
jacket JH K T
chicken CH K N
joker JH K R
sugar SH G R
jogger JH G R
jackal JH K L
juggle JH G L
chocolate CH K L T
juggler JH G L R
chickpea CH K P
jackpot JH K P T
chef SH F
shave SH V
chives CH V Z
shaft SH F T
chiffon SH F N
chauffeur SH F R
shovel SH V L
ship SH P
sheep SH P
jeep JH P
chips CH P S
shaped SH P T
japan JH P N
chipmunk CH P M NG K
chopper CH P R
shepherd SH P R D
chapel CH P L
jubilee JH B L
key K
cow K
hook K
oak K
egg G
wig G
goose G S
kiss K S
axe K S
ox K S
kisses K S Z
ghost G S T
coast K S T
casino K S N
cousin K Z N
gizmo G Z M
geyser G Z R
castle K S L
axle K S L
gazelle G Z L
cask K S K
kiosk K S K
gossip G S P
gazebo G Z B
cat K T
kite K T
coat K T
goat G T
gate G T
cats K T S
cadet K D T
kitten K T N
cotton K T N
academy K D M
guitar G T R
actor K T R
caterpillar K T R P L R
kettle K T L
cattle K T L
cottage K T JH
gothic G TH K
octave K T V
octopus K T P S
coin K N
queen K N
canoe K N
wagon G N
gown G N
king K NG
coins K N Z
candy K N D
count K N T
candle K N D L
cannon K N N
canyon K N N
economy K N M
canary K N R
canal K N L
kennel K N L
conga K NG G
kangaroo K NG G R
canopy K N P
comb K M
gum G M
games G M Z
comet K M T
kimono K M N
camera K M R
camel K M L
comic K M K
camp K M P
gumbo G M B
compass K M P S
car K R
crow K R
gear G R
grass G R S
cross K R S
carrot K R T
cart K R T
card K R D
guard G R D
garden G R D N
curtain K R T N
crown K R N
corn K R N
acorn K R N
cream K R M
courier K R R
gorilla G R L
girl G R L
coral K R L
garlic G R L K
crutch K R CH
garage G R JH
cork K R K
cricket K R K T
crocodile K R K D L
gravy G R V
grave G R V
grape G R P
crab K R B
carpet K R P T
coal K L
koala K L
eagle G L
glue G L
igloo G L
glass G L S
cloud K L D
gold G L D
quilt K L T
kilt K L T
goldfish G L D F SH
clown K L N
clam K L M
collar K L R
ukulele K L L
clutch K L CH
college K L JH
glacier G L SH R
clock K L K
cloak K L K
glove G L V
cliff K L F
golf G L F
globe G L B
club K L B
cage K JH
couch K CH
cash K SH
cages K JH Z
gadget G JH T
cushion K SH N
kitchen K CH N
cashier K SH R
ketchup K CH P
cake K K
cook K K
cuckoo K K
gecko G K
cakes K K S
cockatoo K K T
cactus K K T S
cocoon K K N
coconut K K N T
cucumber K K M B R
cooker K K R
cougar K G R
giggle G G L
cackle K K L
cave K V
coffee K F
calf K F
caves K V Z
gift G F T
coffin K F N
gopher G F R
caviar K V R
quiver K V R
gavel G V L
cup K P
cape K P
cube K B
cowboy K B
cups K P S
cupid K P D
captain K P T N
cabin K B N
coupon K P N
cobra K B R
copper K P R
keyboard K B R D
cable K B L
goblin G B L N
cabbage K B JH
cubic K B K
cupcake K P K K
kebab K B B
hoof F
wife F
ivy V
hive V
wave V
face F S
vase V S
fuse F Z
faces F S Z
fist F S T
feast F S T
faucet F S T
fasten F S N
visor V Z R
fossil F S L
vessel V S L
fiasco F S K
foot F T
photo F T
vet V T
photos F T Z
faded F D D
futon F T N
fathom F DH M
feather F DH R
father F DH R
fiddle F D L
footage F T JH
vodka V D K
fatigue F T G
football F T B L
fan F N
phone F N
van V N
oven V N
fang F NG
fence F N S
venus V N S
fondue F N D
vent V N T
fountain F N T N
venom V N M
finery F N R
funnel F N L
vanilla V N L
finch F N CH
funk F NG K
finger F NG G R
foam F M
fumes F M Z
famous F M S
vomit V M T
famine F M N
femur F M R
family F M L
vamp V M P
vampire V M P R
fire F R
fairy F R
fur F R
fries F R Z
virus V R S
forest F R S T
fruit F R T
fort F R T
ferret F R T
fern F R N
farm F R M
frame F R M
farmer F R M R
fryer F R R
frill F R L
fridge F R JH
frog F R G
fork F R K
firefly F R F L
frappe F R P
fireplace F R P L S
fly F L
file F L
veil V L
valley V L
fleece F L S
floss F L S
flute F L T
field F L D
violet V L T
vault V L T
violin V L N
villain V L N
flame F L M
film F L M
flamingo F L M NG G
flower F L R
floor F L R
flail F L L
village V L JH
flash F L SH
vulture V L CH R
flag F L G
falcon F L K N
volcano V L K N
fluff F L F
valve V L V
velvet V L V T
flap F L P
flipper F L P R
fish F SH
fudge F JH
fishes F SH Z
fidget F JH T
fashion F SH N
vision V ZH N
voucher V CH R
vigil V JH L
fishhook F SH K
fig F G
fog F G
fox F K S
fact F K T
avocado V K D
viking V K NG
vacuum V K M
vicar V K R
figure F G R
vehicle V K L
fife F F
five F V
fives F V Z
fifty F F T
fever F V R
fob F B
fibs F B Z
fiber F B R
viper V P R
vapor V P R
fable F B L
pie P
ape P
hoop P
bee B
boy B
web B
bus B S
peas P Z
buses B S Z
pasta P S T
post P S T
beast B S T
bison B S N
basin B S N
poison P Z N
possum P S M
buzzer B Z R
bazaar B Z R
puzzle P Z L
passage P S JH
bazooka B Z K
basket B S K T
biscuit B S K T
bicycle B S K L
passive P S V
bat B T
boat B T
boot B T
bed B D
pot P T
bath B TH
pizza P T S
potato P T T
bathtub B TH T B
button B T N
baton B T N
python P TH N
bottom B T M
podium P D M
butter B T R
battery B T R
butterfly B T R F L
bottle B T L
beetle B T L
poodle P D L
paddle P D L
boutique B T K
paddock P D K
bone B N
bunny B N
piano P N
pen P N
pony P N
bones B N Z
pencil P N S L
panda P N D
pond P N D
peanut P N T
paint P N T
panther P N TH R
banana B N N
panama P N M
banner B N R
panel P N L
bench B N CH
banjo B N JH
bank B NG K
bongo B NG G
penguin P NG G N
pancake P N K K
pineapple P N P L
bomb B M
puma P M
pumice P M S
pomade P M D
bowman B M N
bomber B M R
pommel P M L
bamboo B M B
pump P M P
pumpkin P M P K N
bear B R
pear P R
purse P R S
prize P R Z
parrot P R T
pirate P R T
bird B R D
bread B R D
beard B R D
pretzel P R T S L
barn B R N
brain B R N
princess P R N S S
broom B R M
pyramid P R M D
barrier B R R
barrel B R L
pearl P R L
bridge B R JH
brush B R SH
parachute P R SH T
brick B R K
park P R K
burger B R G R
broccoli B R K L
brave B R V
proof P R F
prop P R P
burp B R P
barber B R B R
bell B L
ball B L
apple P L
pillow P L
palace P L S
police P L S
plate P L T
pilot P L T
belt B L T
bullet B L T
balloon B L N
plane P L N
planet P L N T
blanket B L NG K T
plum P L M
pillar P L R
boiler B L R
ballerina B L R N
bleach B L CH
polish P L SH
plug P L G
block B L K
pelican P L K N
bluff B L F
bulb B L B
pulp P L P
blueberry B L B R
beach B CH
peach P CH
bush B SH
badge B JH
peaches P CH Z
budget B JH T
pigeon P JH N
potion P SH N
badger B JH R
butcher B CH R
bushel B SH L
bishop B SH P
book B K
bike B K
pig P G
bag B G
box B K S
bucket B K T
pocket P K T
pagoda P G D
bacon B K N
beacon B K N
baker B K R
beggar B G R
pickle P K L
bagel B G L
bugle B G L
package P K JH
peacock P K K
pickup P K P
backpack B K P K
bagpipe B G P P
beef B F
puff P F
beehive B V
beehives B V Z
pivot P V T
puffin P F N
beaver B V R
buffalo B F L
pipe P P
puppy P P
baby B B
pipes P P S
puppet P P T
baboon B B N
paper P P R
pepper P P R
bubble B B L
pebble P B L
pupil P P L
popcorn P P K R N
