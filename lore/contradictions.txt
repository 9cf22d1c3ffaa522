# A part, without the use that it's for
have teeth: never bite | never eat
have a mouth: never eat | never speak | never smile
have a tongue: never speak | have no mouth
have an eye: never see | never sleep
have ears: never hear
have a nose: never breathe
have lips: never kiss | never speak
have a face: have no eye | never smile
have a head: never think | have no body
have a tail: have no body | have no legs
have a neck: have no head
have shoulders: have no arms
have arms: have no hands
have hands: never clap | have no arms
have fingers: have no bones | am not alive
have legs: never walk
have a foot: have no legs
have a heel: never walk | never dance
have a soul: am not alive
have a spine: have no bones
have ribs: have no lungs | have no bones
have a heart: never bleed
have a belly: never drink | have no mouth
have a waist: never eat
have hips: never dance
have a skin: never bleed | have no bones
have a beard: never shave
have horns: never make music
have gills: never swim
have scales: never swim
have a shell: never swim
have a coat: have no buttons
have a collar: have no buttons
have whiskers: never shave
have veins: never bleed
have a bill: have no money
have arches: have no foot
have a temper: never argue
have a jacket: have no arms | have no buttons
have a cap: have no head
have a crown: never rule
have rings: have no fingers
have a comb: have no hands
have roots: am not alive
have leaves: have no roots
have branches: have no roots
have a trunk: never travel
have a bark: never bite
have a bed: never sleep
have banks: have no money
have a bridge: never bear your weight
have a bow: never shoot arrows
have strings: never tie a knot
have keys: never open a lock
have hammers: have no hands
have a needle: never sew
have a point: never argue
have a blade: never cut
have a lid: have no eye
have steps: never walk | never dance
have words: never speak | never read
have dates: never kiss
have kings: never rule
have cities: have no houses
have seas: never hold water
have waves: never hold water
have pains: never get hurt
have a fly: have no wings
have a bowl: never eat
have gold inside: have no money
have a silver lining: have no money

# A deed, without the means for it or the result of it
run: never walk | have no legs | never move
fly: have no wings
go up: never move | never come down
rise: never sleep | have no legs
fall: never get hurt
fall all winter: never land
grow: am not alive
grow downward: have no roots
die: am not alive
eat: have no mouth | die if I drink
drink: have no mouth
bite: have no teeth | have no mouth
lick: have no mouth
breathe: have no lungs
sleep: have no eye
speak: have no mouth | never hear
answer: have no mouth
tell the time: never speak
tell stories: never make a sound | never speak
tell you the way: never speak
sing: have no lungs
whistle: never breathe
roar: have no lungs
murmur: have no lungs
groan: never get hurt
clap: have no hands
strike: have no arms
weep: have no eye
make you cry: have no eye
dance: have no legs
wave: have no hands
smoke: never cough
write: never read
sew: have no fingers
spin: never sew
burn: am cold
fill a room: never take up space
follow you: never walk | never make a sound
copy you: never think
show you your face: never see
travel: never move | stay in a corner
carry my house: never leave home
leave a trail: have no foot
sweep: have no hands
hang: never misbehave
pass: never let you see me
open a lock: have no hands
get beaten: never misbehave
get struck: never misbehave
get cut: never bleed
get broken: never let you touch me
get kept: never let you touch me
get given away: get kept | never let you see me
get caught: never get thrown
get taken: get left behind
belong to you: get used more by others
let you feel me: never let you see me
let you see me: have no weight
make a sound: never let you see me
dry things: get wetter as I work
bear your weight: never get tired
work standing on my head: have no head
lose my head: never get hurt
grow shorter as I work: never get tired
cross rivers: never swim | never move
drum on the roof: have no hands
hold the mountains upside down: have no hands
get kissed at breakfast: have no arms
run through your hair: have no legs
turn up in the road: have no legs
wear a woolly hat: have no head
am full of leaves: have no roots
come out at night: never sleep
grow when you take from me: am made of nothing
vanish when I am shared: get kept
get broken when you name me: have no body
go on four legs in the morning: go on three legs in the evening
skip: have no legs
jump over the moon: never fly
give you my coat: never sew
leak: never let you touch me
strain: never get tired
come to every meal: never eat
creep up on you: have no legs
get counted in candles: never let you touch me

# A nature or a likeness, without what should come with it
am full of holes: hold water
am made of water: bear your weight | fly
look like a dagger: never cut
look like a blanket: never keep you warm | am cold
look like a snake: never bite
look like a sheep: have no legs
look like a person: never breathe
look like a hand: have no bones
look like a foot: never walk
look like a bridge: never bear your weight
look like an umbrella: never keep off the rain
look like a fern: have no roots
look like a tree: have no roots
look like a window: never let you see through me
look like a ladder: never bear your weight
look like a sickle: never cut
look like a beak: never eat
look like a grin: never smile
look like a river: bear your weight
