am alive | live | have life | am living
  broader: am not dead
  plainly: *living
  sometimes: egg, cheese
  no others
am cold
  narrower: am frozen
  plainly: *ice, crevasse
  sometimes: *waters, mountain, stone, cave, wind, rain, fog, cloud, moon, fish, snake, snail, cold
  sometimes: ice axe, crampon, window, key, knife, darkness
am hot
  plainly: fire, sun, star, lightning, volcano
  sometimes: stove, kettle, teapot, candle, match, lantern, chimney, cup, smoke, onion, potato, loaf
am wet
  plainly: *waters, rain, fish, snail, fog, cloud
  sometimes: *ice, towel, sponge, soap, sock, boot, umbrella, boat, cave
am white
  sometimes: *ice, cloud, fog, sheep, goat, egg, moon, star, pillow, candle, soap, waterfall, mushroom
  sometimes: dog, cat, cow, shirt, towel, cup, teapot, smoke, breath, lightning, mountain, rose, loaf
  plainly: snow, frost, snowman, avalanche
am black
  broader: am dark
  plainly: raven, darkness, shadow, cave
  sometimes: *beasts, stove, chimney, kettle, piano, umbrella, boot, smoke, cloud, spider, hole, road
am green
  sometimes: *plants, snake, lake, sea
  plainly: cabbage
am golden
  near: am yellow
  sometimes: fire, star, moon, onion, coin, cheese, bee, bell, key, loaf, sponge
  corn: it turns gold when it's ripe
  sun: it's the colour of gold
have many colours | have many colors
  near: am colourful | am colorful
  plainly: rainbow
  sometimes: map, flag, stamp, rope, pack of cards
am round
  plainly: sun, moon, coin, onion, cabbage, drum, star
  sometimes: egg, potato, cheese, loaf, clock, compass, cup, sieve, hole, stone, table, bell, teapot
am long
  near: am thin
  plainly: rope, snake, river, road, needle, ski, pencil, icicle, ladder
  sometimes: glacier, crevasse, nail, match, candle, broom, shadow, zip, bridge, time, lightning, saw
am tall
  near: am high
  plainly: mountain, volcano, tree, waterfall, frozen waterfall, chimney
  sometimes: *sky, cloud, ladder, candle, person, rainbow, staircase, corn, door, bridge
am deep
  plainly: sea, crevasse
  sometimes: lake, river, cave, hole, snow, glacier, silence, darkness, secret, breath
am soft
  plainly: pillow, sponge, towel, sock, bed, sheep, cat
  sometimes: snow, shirt, glove, loaf, cheese, mushroom, cloud, dog, chair, rain, snail, flag
am sharp
  plainly: knife, needle, saw, scissors, ice axe, crampon, nail, icicle
  sometimes: pencil, fork, stone, rose, cheese, onion, wind, fiddle, piano, ski
  frost: a hard frost is a sharp one
am salty
  plainly: sea
  sometimes: cheese
am older than the hills
  broader: am very old, am ancient
  plainly: *sky, sea, time, darkness, wind
  sometimes: mountain, volcano, stone, river, glacier, cave, silence, rain, fire
am full of holes
  broader: have holes
  plainly: sponge, sieve
  sometimes: cheese, loaf, sock, road, boot, moon, glacier, shirt, fiddle
am made of water
  narrower: am water
  near: am made of ice
  plainly: *waters, *ice, rain, cloud, fog
  sometimes: rainbow, crevasse, breath
am made of wood | am wooden
  plainly: table, chair, tree, pencil, match, fiddle, door, broom
  sometimes: bed, piano, staircase, ladder, boat, bridge, ski, spoon, drum, hammer, clock, comb, window
am made of metal
  narrower: am made of iron, am made of steel
  plainly: stove, kettle, key, coin, nail, needle, bell, knife, fork, saw, scissors, crampon, ice axe
  sometimes: spoon, hammer, sieve, zip, lantern, ladder, bridge, compass, clock, cup, boat, bed, comb
am made of glass
  plainly: window, mirror, hourglass
  sometimes: bottle, lantern, cup
am made of paper
  plainly: book, map, stamp, calendar, pack of cards
am made of cloth
  near: am woven, am knitted
  plainly: towel, shirt, sock, tent, flag, rucksack
  sometimes: glove, pillow, umbrella, rope
am made of stone | am made of rock
  plainly: mountain, volcano, stone, moon, cave
  sometimes: chimney, bridge, road, staircase
am made of nothing
  near: am nothing
  sometimes: *bodiless, *hollows
  plainly: hole, silence, darkness, shadow
am made by people | am man-made
  plainly: *made, loaf, cheese, snowman, road, bridge, boat, promise, name
  sometimes: footprint, hole, fire, secret, smoke, echo, shadow, lake
am good to eat
  broader: let you eat me, am edible
  near: am eaten | get eaten
  plainly: *food, potato, onion, cabbage, corn
  sometimes: mushroom, fish, sheep, cow, goat, snail, snow
fit in your pocket
  broader: am small
  sometimes: stone, egg, potato, onion, mushroom, snail, spider, bee, candle, book, mirror, clock, radio
  plainly: *small
live in this hut
  near: live in a house
  sometimes: *portable, *food, person, dog, cat, spider, fire
  plainly: *fixtures, *furniture, kettle, teapot, cup, spoon, fork, sieve, broom, pillow, calendar, clock
live in the sky
  broader: am in the sky
  plainly: *sky, cloud, rainbow, lightning, thunder
  sometimes: raven, wind, rain, snow, smoke
live in the mountains
  sometimes: *ice, *waters, *living, *airs, stone, cave
  plainly: goat, glacier, crevasse, avalanche, frozen waterfall, echo
live in the ground | live underground
  plainly: potato, onion, cave
  sometimes: hole, stone, snake, mushroom
come in pairs
  plainly: boot, sock, glove, ski, crampon
  sometimes: ice axe, footprint, rope
  scissors: even one is called a pair
come climbing with you
  broader: go climbing
  plainly: rope, boot, rucksack, ice axe, crampon, glove, sock, compass, map, zip
  sometimes: person, tent, ski, shirt, bottle, knife, dog, hammer, shadow, ladder
come after a flash
  narrower: follow lightning
  plainly: thunder
come after the rain
  plainly: rainbow, mushroom
  sometimes: snail, sun
come with winter
  plainly: snow, frost, icicle, snowman, frozen waterfall, avalanche, cold
  sometimes: darkness, ski, fog
get worn | am worn
  broader: let you wear me
  plainly: boot, sock, glove, shirt, crampon, rucksack, ski
  sometimes: zip, clock, rope, comb
  staircase, road, stone, coin, soap: long use wears it down
look like a dagger
  plainly: icicle
  sometimes: knife, needle, nail
look like a curtain
  plainly: frozen waterfall, waterfall
  sometimes: rain, fog, flag, towel
look like a blanket
  plainly: snow, fog
  sometimes: cloud, towel, darkness, frost
look like a snake
  plainly: rope, river
  sometimes: snake, road, zip, glacier
look like a sheep
  near: look like wool
  plainly: cloud
  sometimes: sheep, goat, fog, snow, smoke
look like a person
  narrower: look like a man
  plainly: snowman, shadow
  sometimes: person, mirror, shirt
look like a ghost
  plainly: breath, smoke, fog
look like a hand
  plainly: glove
  sometimes: fork
look like a foot
  plainly: footprint, sock
  sometimes: boot
look like a bridge
  near: look like an arch
  plainly: rainbow
  sometimes: bridge, ladder
look like an umbrella
  plainly: mushroom
  sometimes: umbrella, tree, tent
look like a fern
  plainly: frost
look like a tree
  plainly: lightning
  sometimes: tree, river, mushroom
look like a diamond
  plainly: star
  sometimes: frost, snow
look like a window
  plainly: mirror
  sometimes: window
look like a ladder
  plainly: zip
  sometimes: ladder, staircase
look like a stone
  plainly: potato, egg
  sometimes: stone, soap, loaf, snail
look like a sickle
  sometimes: ice axe
  moon: it does when it's new
look like a beak
  plainly: scissors, ice axe
look like a grin
  plainly: crevasse
  sometimes: zip, moon, piano, comb, saw
look like a house
  plainly: tent
look like a river
  plainly: glacier
  sometimes: river, road, avalanche
look like a rose
  plainly: cabbage
  sometimes: rose
  compass: the star on its dial is called the compass rose
look like a little mirror
  plainly: spoon
  sometimes: mirror, coin, lake
am full of leaves
  sometimes: tree, book, cabbage, cup
  teapot: they're tea leaves
am made of milk | am made from milk
  plainly: cheese
