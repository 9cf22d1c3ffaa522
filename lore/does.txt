move | am not motionless
  narrower: never stand still | never stay still
  plainly: *animals, *airs, *sky, river, sea, waterfall, glacier, avalanche, shadow, boat, door, clock
  sometimes: *portable, *furniture, *plants, *food, stone, lake, snow, window, time, darkness
  sometimes: thunder, echo, crevasse, cold, rainbow, secret
  no others
run
  plainly: *beasts, person, spider
  sometimes: raven, rain, avalanche, boat, rope, ski, zip, egg, cheese, radio, sea, staircase
  river, waterfall: we say that water runs
  road: a road runs from one village to the next
  clock: it runs as long as you wind it
  hourglass: the sand runs through it
  time: time runs on, and runs out
  candle: the wax runs down the side
  sock: pull one thread, and the knitting runs
  no others
walk
  plainly: *beasts, person, raven, spider, bee
  sometimes: boot, sock, crampon, shadow
  no others
fly
  plainly: raven, bee
  sometimes: person, spider, fish, wind, stone
  time: time flies, especially in good company
  flag: a flag flies from its pole
  cloud, smoke, snow: it's carried through the air on the wind
  no others
swim
  plainly: fish
  sometimes: *beasts, person, snake, snail, spider, boat
  no others
go up
  narrower: climb
  sometimes: *animals, *airs, *sky, *waters, rose, rope, flag, ladder, tent, zip, ski, ice axe
  sometimes: crampon, boot, rucksack, mountain, volcano, tree, bridge, chimney
  plainly: person, goat, cat, spider, raven, smoke
  road, staircase: it takes you higher, so we say that it goes up
  age: it goes up by one each birthday
  umbrella: you put it up when it rains
rise
  narrower: rise in the morning
  sometimes: *animals, *airs, *waters, star, road, staircase, flag, volcano, tree
  plainly: person, smoke
  sun, moon: it comes up over the ridge
  mountain: it rises above the valley
  loaf: the yeast makes the dough rise
come down
  narrower: go down | descend
  sometimes: *solid, *airs, *sky, darkness, silence, shadow
  plainly: person, rain, snow, avalanche, waterfall, river, glacier
  staircase, road: it leads down just as well as up
  no others
fall
  plainly: rain, snow, waterfall, avalanche
  sometimes: *animals, stone, tree, icicle, river, sea, wind, frost, fog, star, frozen waterfall
  darkness: night falls every evening
  silence: a silence falls when the talk stops
  shadow: your shadow falls on the snow
fall all winter
  sometimes: snow, rain, waterfall
  frozen waterfall: it's a fall from first frost to thaw, though it hangs there without stirring
land
  near: reach the ground
  plainly: raven, bee, rain, snow, waterfall, avalanche
  sometimes: *animals, *portable, *food, stone, icicle, boat, lightning, shadow, fog, rainbow
  no others
get hurt
  narrower: am hurt, feel pain
  plainly: *backboned
  sometimes: snail, spider, bee, tree
  no others
get tired | tire | grow tired
  narrower: am tired
  plainly: *animals
  no others
grow | get bigger | grow bigger | get larger
  plainly: *living, icicle, frost, crevasse, frozen waterfall
  sometimes: glacier, cloud, hole, cave, mountain, volcano, river, lake, wind, loaf, age, darkness
  fire: it spreads as you feed it
  shadow: shadows grow long toward evening
  moon: it waxes night by night until it's full
  avalanche: it gathers snow all the way down
grow downward | grow down
  near: grow upside down
  plainly: icicle, frozen waterfall
  sometimes: *plants
grow shorter as I work
  broader: get shorter | grow shorter
  near: am short when I am old, shrink
  plainly: candle, pencil, match, soap
  sometimes: person, icicle, snowman, glacier, shadow, calendar, time, sock, shirt
grow when you take from me
  near: get bigger the more you take, grow the more you take
  plainly: hole
  sometimes: cave
die
  narrower: am killed
  plainly: *living
  sometimes: snowman, icicle, star, radio, lantern, stove, volcano, frost, snow, glacier
  fire, candle: a flame dies when it goes out
  wind: the wind dies at dusk
  echo: an echo dies away
die if I drink | die when I drink
  near: am killed by water, die in water, die if you give me water
  sometimes: candle, match, stove, lantern, radio
  fire: water puts it out
eat
  near: feed, am fed
  plainly: *animals
  sometimes: *plants, mushroom, lake, glacier
  fire, stove: it consumes all the wood that you feed it
  time: time devours all things
  no others
drink
  plainly: *animals
  sometimes: *plants, mushroom
  sponge, towel: it soaks up water
  lantern: it draws oil up the wick
  no others
bite
  plainly: *beasts, snake, spider, person
  sometimes: fish, raven, bee, snail, cheese, onion, scissors
  frost: you've all heard of frostbite
  wind: a cold wind is a biting one
  saw: a sharp saw bites into the wood
  crampon, ice axe: good steel bites into the ice
  no others
sting
  plainly: bee
  sometimes: wind, rain, snow, frost
  onion, smoke, soap: get it near your eyes, and you'll see
lick
  plainly: *beasts
  sometimes: person, sea
  fire: flames lick the logs
breathe
  broader: need air
  plainly: *animals
  sometimes: *plants, mushroom, wind, cave, shirt, tent
  fire, stove, candle, lantern: a flame has to draw air, or it smothers
  no others
sleep
  plainly: *animals
  sometimes: *plants
  volcano: a quiet one is dormant, which means asleep
  no others
see
  broader: am not blind
  plainly: *animals
  no others
hear
  narrower: listen
  broader: am not deaf
  plainly: *backboned
  sometimes: spider, bee, echo
  no others
think
  broader: have a brain
  plainly: *backboned
  sometimes: spider, bee, snail
  no others
speak | talk | say a word
  broader: am not mute
  plainly: person
  sometimes: raven, fiddle, bell, drum
  echo: it says whatever you said
  radio: voices come out of it
  no others
answer | reply
  narrower: answer back
  plainly: person
  echo: call out, and it calls back
ask questions
  broader: ask
  plainly: person
  sometimes: radio, book, echo
  no others
argue
  plainly: person
  no others
tell the time
  sometimes: person, sun, shadow, star, radio, bell
  clock, hourglass: it shows you how the time is going
tell stories | tell tales
  plainly: person
  sometimes: radio
  book: the stories are printed in it
  footprint: a tracker can read in it who passed, and when
tell you the way
  near: show the way
  sometimes: person, road, lantern, sun, footprint, book
  map, compass, star: you can steer by it
sing
  plainly: person
  sometimes: raven, wind, radio, river, piano, saw
  kettle: a kettle sings just before it boils
  fiddle: a good player makes it sing
whistle
  sometimes: person, raven, goat, radio
  kettle: the steam shrieks through the spout
  wind: it whistles round the hut
  chimney: the wind blows a note across it
roar
  near: howl, growl
  sometimes: dog, person, cat, cow, river, chimney, volcano
  wind, waterfall, avalanche, sea, thunder: that's what we call the noise that it makes
  fire, stove: it roars when there's a good draught
murmur
  near: whisper, babble
  plainly: person
  sometimes: sea, echo, radio
  river: water murmurs over the stones
  wind, tree, corn: moving leaves sound like whispering
groan
  near: creak
  plainly: person
  sometimes: tree, boat, chair, bed, rope, lake, snow, bridge, boot
  glacier: the ice groans as it moves
  staircase, door: old wood complains when it's used
make a sound | make a noise | am not silent
  sometimes: *solid, breath, lightning, name, crevasse, cave, cold, promise, secret
  except: book, map, mushroom, potato, snail
  plainly: *backboned, bee, river, sea, waterfall, avalanche, wind, thunder, echo, kettle, clock
  plainly: bell, fiddle, drum, piano, radio, fire, rain, volcano, glacier, zip, hammer, saw
  no others
make music
  narrower: play a tune, play music
  plainly: fiddle, piano, drum, bell, radio
  sometimes: person, raven, clock, comb, saw, spoon, bottle
  sometimes: hammer, wind
  no others
ring
  plainly: bell
  sometimes: clock, coin, hammer, echo, name
clap
  plainly: person
  sometimes: glove
  thunder: a burst of thunder is a clap
  no others
strike
  sometimes: person, snake, avalanche, ice axe
  plainly: hammer
  clock: it strikes the hours
  lightning: lightning strikes the summit
  match: it strikes on the side of the box
weep | shed tears
  broader: cry
  plainly: person
  sometimes: tree, window, cheese, raven, wind, frozen waterfall
  cloud: the rain is its tears
  candle, icicle: drops run down it and fall
make you cry
  plainly: onion, smoke
  sometimes: wind, soap, book, fiddle, person, cold
smile
  plainly: person
  sometimes: snowman, dog, mirror, moon, sun
  no others
kiss
  plainly: person
  sometimes: sun, dog
  no others
dance
  plainly: person
  sometimes: bee, candle, boot
  fire, shadow, snow: it flickers and whirls about
  no others
wave
  plainly: person
  sometimes: sea, tree, glove
  flag, corn: it waves in the wind
smoke
  sometimes: person, candle, match, lantern
  plainly: fire
  chimney, stove, volcano: smoke comes out of it
cough
  plainly: person, dog, cat, sheep, cow, goat
  sometimes: cold
  no others
shave
  sometimes: person, knife
  no others
read
  plainly: person
  no others
write
  plainly: person
  pencil: it's what makes the marks
sew
  plainly: person, needle
  no others
spin
  plainly: spider
  sometimes: person, sun, moon, star, wind, snow
  coin: flip one, and it spins
  compass: the needle swings round on its pin
cut
  plainly: knife, saw, scissors, ice axe
  sometimes: person, stone, ski, crampon, fork, spoon, rope
  wind: a keen wind cuts through any coat
  river, glacier: it carves its own valley
  sometimes: nail, hammer
  no others
burn
  plainly: fire, candle, match, lantern, stove, lightning, volcano
  sometimes: kettle, teapot, tree, book, loaf, star, wind, chimney
  sun: it burns your face, even on the glacier
  frost: the cold sears leaves and skin like a flame
  rope: let it run through your hands, and you'll get a rope burn
shine
  near: give light, glow
  plainly: sun, star, fire, candle, lantern, lightning, match
  sometimes: stove, volcano, rainbow, snow, frost, icicle, lake, knife, spoon, frozen waterfall
  moon: it borrows the sun's light
  mirror, coin: it gleams when it's polished
melt
  near: thaw
  plainly: *ice, candle
  sometimes: cheese, soap, lake, fog, cloud, crevasse
vanish in the light | disappear in the light
  near: die in the light
  plainly: darkness
  sometimes: shadow, fog, frost, snowman, moon
  star: the daylight hides it
come out at night
  near: come at night
  plainly: star, moon, darkness, frost
  sometimes: cat, snail, spider, candle, lantern, mushroom
fill a room
  plainly: smoke
  sometimes: person
  darkness, silence: it reaches every corner
  candle, lantern: its light reaches every corner
take up space | take up room | take space
  plainly: *solid, *sky, cloud, fog, rain
  sometimes: *hollows, smoke, breath, fire, wind
  sometimes: lightning
  no others
have weight | weigh anything | weigh something | am not weightless
  plainly: *solid, *sky, cloud, rain
  sometimes: *airs
  no others
follow you
  narrower: follow you everywhere
  plainly: shadow, footprint
  sometimes: dog, cat, sheep, goat, person, moon, echo, name, rope, rucksack
copy you | mimic you | imitate you
  plainly: mirror, shadow, echo
  sometimes: person, raven, lake, window, spoon
show you your face
  broader: reflect
  plainly: mirror, lake
  sometimes: window, spoon, kettle, knife, river, sea
hold water
  plainly: kettle, teapot, bottle, cup, sponge, lake, sea, river, cloud
  sometimes: *living, *ice, *hollows, spoon, towel, boot, boat, sock, glove, shirt, fog, waterfall, bell
  sometimes: pillow, rope, rucksack, umbrella, cheese, rain, breath
  sometimes: bed, flag, tent
  no others
dry things
  near: dry
  plainly: towel, sun, wind, stove, fire
  sometimes: sponge, person
get wetter as I work
  broader: get wetter
  near: get wet the more I dry, get wetter the more I dry
  plainly: towel, sponge, umbrella, soap
  sometimes: boot, sock, person
keep off the rain
  near: keep you dry
  plainly: umbrella, tent, window, cave
  sometimes: tree, door, bridge, boot, shirt, glove
  no others
keep you warm
  plainly: stove, fire, sun, sock, glove, shirt, boot, bed, tent
  sometimes: dog, cat, sheep, snow, teapot, kettle, candle, cave, cup, person
  sometimes: chimney, pillow, towel, chair, door, window, lantern, match, volcano
  no others
bear your weight
  narrower: carry you
  near: hold you up
  plainly: chair, bed, bridge, road, staircase, ladder, rope, ski, boat, glacier, frozen waterfall
  plainly: mountain, volcano, boot, crampon, ice axe
  sometimes: table, stone, tree, snow, lake, sea, river, cow, person, piano, avalanche, sock, nail, stove
  sometimes: pillow, rucksack
  no others
cross rivers
  broader: cross water
  plainly: bridge, boat, road
  sometimes: *animals, *airs, rainbow, shadow, echo, rope, sun, moon, stamp
travel | go on journeys
  narrower: travel the world, travel around the world, go around the world
  sometimes: *animals, *portable, *airs, river, glacier, avalanche, sun, star, thunder, echo, shadow, cold
  sometimes: name, secret, sea, snow, *food, darkness
  plainly: person, raven, boat, stamp, coin, rucksack, cloud, wind, moon, boot, ski, tent
  road: it goes from town to town
  sometimes: stone
  no others
stay in a corner | stay in one corner
  near: sit in a corner
  plainly: stamp
  sometimes: spider, broom, stove, piano
carry my house
  plainly: snail
  sometimes: person
  rucksack: the tent goes inside it
leave home
  plainly: person, *beasts, raven, bee
  sometimes: *portable, *food, snake, spider, fish, boat
  no others
leave a trail
  near: leave tracks, leave a mark
  plainly: *beasts, person, snail, ski, boot, crampon, pencil, avalanche, boat
  sometimes: raven, snake, spider, glacier, fire, smoke, lightning, time, footprint
open a lock
  narrower: unlock doors
  near: open doors
  plainly: key, person
  sometimes: needle, nail, wind, dog, cat, name
  sometimes: hammer
  no others
open
  near: shut | close
  plainly: door, window, book, umbrella, zip, scissors, rucksack, bottle, tent, piano, rose, crevasse
  sometimes: kettle, teapot, stove, map, knife, compass, road, lantern, hole, key, person, shirt
tie a knot
  plainly: person
  sometimes: rope, spider
  no others
shoot arrows
  broader: shoot
  sometimes: person, star, *plants
  no others
rule
  narrower: rule a country, reign
  sometimes: person, silence, darkness, time
  no others
wash
  narrower: take a bath
  plainly: person, cat, soap, sponge
  sometimes: rain, sea, river, raven, dog, waterfall
sweep
  plainly: broom, person
  avalanche, wind: it carries off whatever's in its way
hang
  plainly: icicle, frozen waterfall, bell, calendar, towel, lantern, mirror, rope, spider, door, flag
  sometimes: clock, map, key, cup, sieve, shirt, sock, person, glacier, saw, bridge, onion, kettle
  fog, cloud, smoke, moon: it rests in the air as if it were on a hook
point north
  plainly: compass
  sometimes: map, star, shadow
work standing on my head
  hourglass: it only starts when you turn it upside down
lose my head
  narrower: lose my head in the morning
  sometimes: person, hammer, nail, snowman
  pillow: the sleeper takes it away each morning
  match: the head burns off when it's struck
pass
  sometimes: *animals, *airs, river, boat, shadow, avalanche, road
  time: it goes by
  cold: it's gone in a week
belong to you
  plainly: name, shadow, age, breath, footprint, secret, promise
  sometimes: *portable, *furniture, dog, cat, cold, time, echo
get used more by others | am used more by others
  broader: am used by others
  plainly: name
let you touch me
  narrower: am touched
  plainly: *solid, rain
  sometimes: *airs, *hollows
  no others
let you see me | am visible | am not invisible
  narrower: am seen
  plainly: *solid, *hollows, *sky, rain, cloud, fog, smoke, fire, lightning, rainbow, shadow
  sometimes: breath, darkness, name, age
  no others
let you feel me
  near: am felt
  plainly: *solid, wind, rain, fire, sun, cold, breath
  sometimes: fog, smoke, age, thunder, lightning
let you see through me
  narrower: am transparent
  near: am clear
  plainly: window, icicle, bottle, hourglass, wind, breath, hole, rainbow
  sometimes: *waters, frozen waterfall, rain, sieve, smoke, fire, lantern, shadow
  sometimes: ladder, comb, bridge, door, chimney, needle
  no others
let you through a wall
  near: let you look through a wall
  plainly: door, window
  sometimes: hole
get broken
  narrower: am broken
  near: break
  sometimes: *made, *ice, stone, loaf, boat, bridge, tree, cloud, thunder
  plainly: egg, window, mirror, cup, teapot, bottle, icicle, hourglass
  promise: it's broken when it isn't kept
  silence: any noise breaks it
  sea: waves break on the shore
get broken before I am used | am broken before I am used
  near: have to be broken before you can use me
  plainly: egg
get broken when you name me
  near: break when you say my name, disappear when you say my name
  silence: say the word, and it's gone
get kept | am kept
  broader: let you keep me
  sometimes: *portable, *beasts, bee, name
  promise: you keep it by doing what you said
  secret: you keep it by telling nobody
  time: a drummer keeps time
get given away
  near: am given, let you give me
  sometimes: *portable, *food, rose, secret, time
  promise: you give your word
  name: it was given to you when you were born
  cold: you can give it to the whole hut, and still have it
vanish when I am shared
  near: am gone if you share me, am lost when shared
  sometimes: *food
  secret: once it's told, it's no secret
get caught | am caught
  broader: let you catch me
  plainly: fish
  sometimes: *animals, *small, stone, rain, snow, sun, wind, boat, rope
  cold: you catch a cold
  breath: you stop to catch your breath
  fire: dry wood catches fire
get thrown | am thrown
  broader: let you throw me
  near: throw
  plainly: stone, rope
  sometimes: *portable, *food, *living, snow, icicle
  shadow: a lamp throws shadows on the wall
  no others
get held | am held
  broader: let you hold me
  plainly: *portable, *food, stone, icicle, snow
  sometimes: *living, door, chair, secret, silence
  breath: you can hold your breath, though not for long
get beaten | am beaten
  plainly: drum
  sometimes: person, pillow, road, mountain, nail
  egg: you beat eggs for an omelette
get struck | am struck | get hit | am hit
  plainly: nail, bell, drum
  sometimes: person, piano, tree, mountain, stone
  match: you strike a match to light it
  coin: coins are struck at the mint
  tent: to take a tent down is to strike it
get cut | am cut
  plainly: loaf, cheese, onion, potato, cabbage, corn, tree, rose, mushroom
  sometimes: rope, stone, soap, shirt, snow, fish, person
  pack of cards: you cut the pack before you deal
  key: a locksmith cuts keys
get left behind | am left behind
  broader: let you leave me behind
  near: leave behind
  plainly: footprint
  sometimes: *portable, name, shadow
get taken | am taken
  broader: let you take me
  sometimes: *portable, *food, staircase, time, name
  footprint: you take a step to make one
  breath: you take a breath
  road: you take the road to the pass
misbehave
  near: deserve it
  sometimes: person, dog, cat, goat, raven
  no others
bleed
  broader: have blood
  plainly: *backboned
  sometimes: snail, spider, bee, tree
  no others
go on four legs in the morning
  narrower: walk on four legs in the morning
  broader: have four legs in the morning
  sometimes: *beasts
  person: a baby crawls, in the morning of its life
go on three legs in the evening
  narrower: walk on three legs in the evening
  person: in the evening of life, you lean on a stick
skip
  sometimes: person, sheep, goat, rope
  stone: throw a flat one, and it skips across the lake
roll
  plainly: stone, coin, egg
  sometimes: onion, potato, pencil, bottle, dog, boat, cheese, avalanche, sea, cloud
  thunder, drum: a long rumble is called a roll
  fog: it rolls in over the col
get dug | am dug
  plainly: hole, potato
  sometimes: snow, cave, onion
get counted in candles
  age: there's one on the cake for each year
turn you grey
  near: turn your hair white
  age, time: wait long enough, and you'll see
creep up on you
  sometimes: cat, person, spider, snake, fog, shadow, time, cold
  age, darkness: it comes on so slowly that you don't notice
stay with you all your life
  plainly: name, shadow, breath
  sometimes: age, secret
get called | am called
  sometimes: person, dog, cat
  name: people call it when they want you
leak
  sometimes: boat, tent, kettle, teapot, boot, bottle, window, umbrella, cup
  plainly: sieve
  secret: it leaks out when someone talks
get whispered | am whispered
  plainly: secret
  sometimes: name, promise
make your nose run
  plainly: cold, onion
  sometimes: wind, frost, smoke
strain
  sometimes: person, rope
  sieve: it strains the soup
come to every meal
  sometimes: person, dog, cat, loaf, knife, table, chair, teapot
  spoon, fork, cup: it's laid at each place
get counted at bedtime
  sheep: people count sheep to fall asleep
give you my coat
  sometimes: person, goat
  sheep: it's shorn, and you wear the wool
turn green into white
  sometimes: snow, frost
  cow, goat, sheep: it eats grass and gives milk
jump over the moon
  cow: it did in the nursery rhyme
drum on the roof
  rain: listen to it on the tin
hold the mountains upside down
  sometimes: spoon
  lake: they're reflected in it on a still day
get kissed at breakfast
  sometimes: person, spoon
  cup: you put your lips to it
run through your hair
  near: part your hair
  sometimes: wind, rain, scissors
  comb: you run a comb through your hair
turn up in the road
  sometimes: stone, hole, nail
  fork: where a road divides, that's a fork
wear a woolly hat
  sometimes: person, snowman, egg
  teapot: what else would you call a tea cosy?
make dust
  narrower: make sawdust
  plainly: saw
  sometimes: stove, time, glacier
spread butter
  plainly: knife, person
  sometimes: spoon
purr
  plainly: cat
  sometimes: stove, kettle
