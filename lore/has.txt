have teeth
  plainly: *beasts, person, snake
  sometimes: fish, snail, clock, wind, mountain, fork
  comb: the prongs of a comb are called its teeth
  saw: the points along a saw's edge are its teeth
  zip: the little hooks that lock together are a zip's teeth
  key: the notches that work the lock are a key's teeth
  crampon: climbers call the spikes teeth
  ice axe: the notches under the pick are its teeth
  no others
have a mouth
  plainly: *animals
  sometimes: crevasse, hole, snowman, cup, chimney, kettle, teapot, stove, rucksack, glacier, tent
  river: a river's mouth is where it meets the sea
  cave: the way into a cave is its mouth
  bottle: the opening of a bottle is its mouth
  volcano: the crater is a volcano's mouth
  bell: the open end of a bell is its mouth
  no others
have a tongue
  plainly: *backboned, bee
  sometimes: fish, snail, avalanche
  boot: the flap under the laces is the tongue
  bell: the clapper is called the bell's tongue
  glacier: the long end that reaches down the valley is a glacier's tongue
  fire: we speak of tongues of flame
have an eye
  plainly: *animals
  sometimes: snowman, ice axe, hammer, cheese, boot, pack of cards, coin, stamp, moon
  needle: the thread goes through the eye of a needle
  potato: the buds on a potato are its eyes
  wind: sailors call the point that it blows from the wind's eye
  no others
have ears
  plainly: *beasts, person, raven
  sometimes: fish, snake, cup, book, needle, loaf
  corn: the grain grows in ears
  no others
have a nose
  narrower: have a snout
  plainly: *beasts, person
  sometimes: fish, snake, raven, ski, boat, mountain
  glacier: the very end of a glacier is its snout
  snowman: it's a carrot, but everyone calls it a nose
have lips
  plainly: *beasts, person
  sometimes: fish, volcano, bottle, cave, hole, kettle, teapot
  crevasse: the edges of a crevasse are its lips
  cup: the rim of a cup is its lip
  waterfall, frozen waterfall: the edge at the top of a fall is its lip
  bell: the rim where the clapper strikes is the lip
have a face
  plainly: *backboned
  sometimes: snail, spider, bee, snowman, sun, glacier, stone, stamp, frozen waterfall
  clock, compass: the dial is called its face
  mountain: a steep side of a mountain is a face, as some of you found out today
  moon: anyone can see the man in the moon
  coin: there's a face stamped on one side
  hammer: the part that hits the nail is the face
  pack of cards: the side that you hide from the others is the face
have a head
  plainly: *animals
  sometimes: snowman, fiddle, corn, rose, onion, lake, glacier, key, stamp, boat, mushroom, cloud
  bed: the pillow goes at the head of the bed
  coin: one side of a coin is heads
  nail: you hit a nail on the head
  hammer, ice axe: the steel at the end of the shaft is the head
  broom: the bristles are set in the broom's head
  match: the end that you strike is the head
  cabbage: a whole one is called a head
  river: a river's source is its head
  table: the host sits at the head of the table
  drum: the skin that you beat is the drumhead
  staircase: the top is the head of the stairs
  sometimes: needle, waterfall, mountain, shadow, pillow, pack of cards, sea, tree, spoon, fork
  no others
have a tail
  plainly: *backboned
  except: person
  sometimes: snail, bee, rope
  coin: the other side from heads is tails
  shirt: the part that you tuck in is the shirt's tail
  ski: the back end of a ski is its tail
have a neck
  plainly: *beasts, person, raven
  sometimes: snake, volcano, onion, snowman, hammer, spoon
  bottle, hourglass: the narrow part is its neck
  fiddle: the left hand holds a fiddle by the neck
  shirt: the collar goes round the shirt's neck
have shoulders
  plainly: *beasts, person, raven
  sometimes: shirt, key, bell, fiddle
  mountain: a broad step in a ridge is a shoulder
  bottle: a bottle widens at its shoulders
  road: the strip along the edge is the shoulder
have arms
  plainly: person
  sometimes: snowman, tree, lake, river, glacier, clock
  chair: the rests of an armchair are its arms
  shirt: the sleeves are its arms
  sea: a long inlet is an arm of the sea
  no others
have hands
  plainly: person
  sometimes: glove, snowman, compass, time
  clock: the pointers are its hands
  pack of cards: the cards that each player is dealt are a hand
  no others
have fingers
  near: have a thumb
  plainly: person
  sometimes: frost, fog
  glove: each part of a glove is named for the finger that goes in it
  no others
# This comes first, or it would be read as another way to say "have legs".
have eight legs
  plainly: spider
have legs
  plainly: *beasts, person, raven, spider, bee
  sometimes: ladder, compass, boot, sock, mushroom, shadow, drum
  table, chair, bed, piano, stove: the posts that it stands on are its legs
  no others
have a foot
  plainly: *beasts, person, raven, spider, bee
  sometimes: table, chair, piano, stove, tree, glacier, volcano, boot, cup, rainbow
  snail: the whole sole that it glides on is called its foot
  mountain, staircase, ladder, waterfall, frozen waterfall: the bottom is called its foot
  bed: the end away from the pillow is the foot of the bed
  sock: the part below the ankle is the sock's foot
  no others
have a heel
  plainly: person
  sometimes: *beasts, ski, knife, saw, crampon
  boot, sock: the back of the foot is called its heel
  loaf: the crusty end of a loaf is the heel
have a soul
  near: have a sole
  sometimes: person, sock, ski, snail, fiddle
  boot: say it aloud, and a sole is as good as a soul
have a back
  plainly: *animals
  sometimes: *made, mountain, cave, boat
  chair: you lean on the back of a chair
  book: the last cover is the back of the book
have a spine | have a backbone
  plainly: *backboned
  sometimes: knife, comb, rose
  book: the title is printed down a book's spine
  mountain: the main ridge is a mountain's spine
have bones
  plainly: *backboned
  no others
have ribs
  plainly: *backboned
  sometimes: mountain, sock, tent
  umbrella: the spokes of an umbrella are its ribs
  boat: the planks are fixed to curved timbers called ribs
  cabbage: the thick veins of the leaves are ribs
  fiddle: the thin sides of a fiddle are its ribs
have a heart
  plainly: *animals
  sometimes: rope, mountain, fire, onion, rose
  cabbage: the tight leaves in the middle are the heart
  tree: the old wood in the middle is the heart
  pack of cards: there are thirteen hearts in a pack
have a belly
  plainly: *animals
  sometimes: teapot, kettle, bottle, boat, cloud, snowman
  stove: ours is a potbellied stove
  fiddle: the front of a fiddle is its belly
have a waist
  plainly: person, bee, spider
  sometimes: shirt, ski, boat, bell
  hourglass, fiddle: it's pinched in at the middle, which is called its waist
have hips
  plainly: *beasts, person, raven
  rose: the red fruits of a rose are hips
have a skin
  narrower: have a peel
  plainly: *backboned
  sometimes: snail, mushroom, cheese, tent, boat
  potato, onion: its peel is called its skin
  drum: you beat a drum on its skin
  ski: you stick skins under skis to go uphill
have a beard
  plainly: goat
  sometimes: person, dog, raven, ice axe
  corn: the bristles on an ear of corn are its beard
have horns
  plainly: goat, cow
  sometimes: sheep, mountain, boat, snake
  snail: the stalks on a snail's head are called its horns
  moon: the tips of the crescent are its horns
have wings
  plainly: raven, bee
  sometimes: chair, time
  no others
have gills
  plainly: fish
  sometimes: snail
  mushroom: the thin blades under the cap are gills
have scales
  plainly: fish, snake
  sometimes: raven, compass, onion
  piano: every beginner plays scales on it
  map: the scale tells you how far an inch is
have a shell
  plainly: egg, snail
  sometimes: drum, sea, tent
have a body
  plainly: *animals
  sometimes: *solid, *sky, cloud, fog
  except: coin, nail, match, cabbage, bed, table, staircase, broom
  no others
have lungs
  plainly: *backboned
  sometimes: fish, snail, spider
  no others
have a coat
  narrower: wear a coat
  sometimes: person, door, table, chair, mountain, boat
  *beasts: its fur or wool is called its coat
have a jacket
  narrower: wear a jacket
  sometimes: person
  potato: a potato is baked in its jacket
  book: the loose paper cover is a book's jacket
have a cap
  narrower: wear a cap
  sometimes: person, snowman, volcano, chimney, sea
  mushroom: the top of a mushroom is its cap
  mountain: a high one wears a cap of snow
  bottle: you screw the cap on a bottle
have a crown
  narrower: wear a crown
  sometimes: person, mountain, road, clock, coin
  tree: the top branches are a tree's crown
  bell: a bell hangs by the loops called its crown
  avalanche: the wall that's left where the slab broke away is the crown
have rings
  narrower: wear rings
  sometimes: person, mushroom, key
  tree: a tree adds a ring to its wood each year
  onion: slice one, and it falls into rings
  stove: the kettle sits on the stove's iron rings
have a comb
  sometimes: person
  bee: bees keep their honey in a comb
have roots
  plainly: *plants
  sometimes: mushroom, person, name, volcano
  mountain: the deep rock that it stands on is called its roots
  no others
have leaves
  plainly: *plants
  sometimes: door, teapot
  book, calendar: each sheet is a leaf
  table: the flaps that make a table longer are leaves
have branches
  plainly: tree, rose
  sometimes: cave, glacier
  river, road: each arm that splits off is a branch
  lightning: a bolt forks into branches
have a trunk
  plainly: tree
have a bark
  near: bark
  plainly: dog
  tree: a tree is covered in bark
have thorns
  plainly: rose
  sometimes: tree
have a crust
  plainly: loaf
  sometimes: cheese, moon
  snow: sun and frost leave a crust on snow
have a bed
  plainly: person
  sometimes: dog, cat, road, cabbage, onion, avalanche, fire, waterfall
  river, sea, lake, glacier: the ground underneath it is its bed
  rose: roses are grown in beds
have banks
  sometimes: person, sea, road
  river, lake: the ground along its edge is its bank
  snow, fog, cloud: when it piles up, we call it a bank
have money
  plainly: person
  sometimes: coin, rucksack
  no others
have a bridge
  sometimes: river, road, boat, person, piano, lake
  fiddle: the strings pass over a slip of wood called the bridge
  crevasse: snow can span it, and we call that a bridge
have a bow
  sometimes: person, sock
  fiddle: a fiddle is played with a bow
  rainbow: it's a bow by name and by shape
  key: the end that you hold is the key's bow
  boot: the laces are tied in a bow
  boat: the front of a boat is its bow, on paper at least
have strings
  plainly: fiddle, piano
  sometimes: tent, rucksack, boot
  promise: it often comes with strings attached
have keys
  sometimes: person, clock, door
  piano: a piano has eighty-eight keys
  map: the key tells you what the symbols mean
have hammers
  sometimes: person, clock, bell
  piano: each key throws a felt hammer at the strings
have a needle
  sometimes: tree, person, radio
  compass: the pointer of a compass is its needle
have a point
  narrower: am pointed
  sometimes: mountain, scissors, saw, umbrella, rose
  needle, nail, pencil, knife, icicle, crampon, ice axe, fork: its sharp end is its point
  compass: north and south are points of the compass
  star: we always draw it with points
have a blade
  plainly: knife, saw, scissors, ice axe
  sometimes: key
  corn: each long leaf is a blade
have a handle
  plainly: kettle, teapot, cup, broom, door, knife, fork, spoon, saw, hammer, umbrella, lantern, sieve
  sometimes: ice axe, scissors, stove, window, bell, rucksack, mirror, comb, radio
have a lid
  plainly: kettle, teapot, piano, rucksack
  sometimes: stove, bottle, cup, compass, *beasts, person
have a spout
  plainly: kettle, teapot
  sometimes: waterfall
have steps
  plainly: staircase, ladder
  sometimes: person, mountain, road, bridge, footprint
have words
  plainly: book, map, calendar, person, promise
  sometimes: coin, stamp, radio, name, secret, echo
have numbers
  plainly: calendar, clock, pack of cards, map, compass, coin, stamp, book
  sometimes: radio, door, age, time, road
have dates
  sometimes: person, tree, book
  calendar: it has one for every day of the year
  coin: the year that it was struck is its date
have kings
  near: have a queen
  sometimes: stamp, coin, book, bee
  pack of cards: there are four of each in a pack
have cities
  near: have towns
  map: they're drawn on it
have forests
  near: have woods
  sometimes: mountain, volcano
  map: they're the green patches
have houses
  sometimes: person, mountain, volcano, road, snail, dog
  no others
have seas
  near: have oceans
  moon: the dark plains on the moon are called seas
  map: they're the blue parts
have waves
  plainly: sea, lake
  sometimes: river, corn
  radio: it's tuned to long waves or short
have a silver lining
  cloud: every cloud has one, they say
have pains
  near: have panes
  sometimes: person, lantern, door
  window: say it aloud, and a pane is as good as a pain
have a fly
  sometimes: spider, fish
  tent: the outer sheet of a tent is its fly
  flag: the end away from the pole is a flag's fly
have a bowl
  sometimes: dog, cat, mountain, volcano
  spoon: the hollow end of a spoon is its bowl
have gold inside
  narrower: have golden treasure inside
  sometimes: mountain, stone, river
  egg: the yolk is its gold
have buttons
  plainly: shirt
  sometimes: person, radio, snowman, mushroom, clock, glove, pillow, chair, boot
  sometimes: rucksack, tent
  no others
have a collar
  narrower: wear a collar
  plainly: dog, shirt
  sometimes: person, cat, boot, cow, goat
have nine lives
  cat: so they say of any beast that always lands on its feet
have kids
  sometimes: person
  goat: a young goat is a kid
have whiskers
  plainly: cat, dog
  sometimes: person, fish, goat, sheep, cow, corn
have veins
  plainly: *backboned
  sometimes: *plants, bee, glacier
  cheese: the blue streaks in a ripe one are its veins
  mountain, stone: a seam of ore or quartz is a vein
have a rind
  plainly: cheese
have a bill
  sometimes: person, ice axe
  raven: its beak is called a bill
have arches
  plainly: bridge
  sometimes: person, boot, cave, rainbow, footprint, door, window
have prongs
  plainly: fork
  sometimes: crampon, comb
have a temper
  sometimes: *beasts, saw, ice axe, scissors, piano, sea
  plainly: person, goat
  knife: the hardness of its steel is called its temper
have a saucer
  plainly: cup
  sometimes: cat, candle
