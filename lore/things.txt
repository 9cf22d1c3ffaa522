[all, solid, living, animals, backboned, beasts]
a dog ~ hound, puppy
a cat ~ kitten
a goat ~ ibex, chamois, mountain goat
a sheep ~ lamb, ram
a cow ~ cattle, bull, ox

[all, solid, living, animals, backboned]
a person: human, people, human being ~ man, woman, climber
a raven ~ crow, chough, bird
a fish ~ trout
a snake ~ adder, viper

[all, solid, living, animals]
a snail
a spider
a bee ~ honeybee

[all, solid, living, plants]
a tree ~ oak, larch
a potato: spud
an onion
a cabbage ~ lettuce
corn ~ wheat, maize, barley, cornfield
a rose ~ rose bush

[all, solid, living]
a mushroom ~ toadstool

[all, solid, food]
an egg
a loaf: loaf of bread ~ bread
cheese

[all, solid, waters]
a river ~ stream, brook, creek
a lake ~ tarn, pond
the sea ~ ocean
a waterfall ~ cascade

[all, solid, ice]
a frozen waterfall ~ icefall, ice fall
a glacier
an icicle
snow ~ snowflake, snowdrift, snowfall
an avalanche
frost ~ hoarfrost, rime
a snowman

[all, solid, land]
a mountain ~ hill, peak, alp
a volcano
a road ~ path, track, trail, street
a bridge

[all, solid]
a stone ~ rock, boulder, pebble
a boat ~ ship

[all, hollows]
a cave ~ cavern
a crevasse
a hole ~ pit
a footprint ~ footstep

[all, airs]
rain ~ raindrop
a cloud
fog ~ mist
the wind ~ gale, breeze
breath
smoke
fire ~ flame
lightning

[all, sky]
the sun
the moon
a star

[all, bodiless]
a rainbow
thunder
a shadow
an echo
silence
darkness: dark ~ night
time
age: your age ~ old age
a name: your name
a promise ~ oath, vow, your word
a secret
a cold: common cold

[all, solid, made, fixtures]
a stove ~ oven
a chimney
a door
a window
a staircase: stairs, stairway

[all, solid, made, furniture]
a table
a chair ~ armchair
a bed ~ bunk
a piano

[all, solid, made, portable]
a candle
a lantern ~ lamp
a kettle
a teapot
a bottle ~ flask
a cup ~ mug
a sieve ~ colander, strainer
a towel
a broom
a pillow
a mirror: looking glass
a clock ~ watch
an hourglass ~ egg timer
a calendar
a bell
a book
a saw ~ handsaw
a hammer
a fiddle: violin
a drum
a radio: wireless
a rope ~ climbing rope
a boot ~ shoe
a shirt
a rucksack: backpack
a tent
an ice axe: ice ax ~ axe, ax
a crampon
a ski
a ladder
an umbrella
a flag

[all, solid, made, portable, small]
a match ~ matchstick
a spoon
a fork
a knife ~ penknife
a sponge
soap ~ bar of soap
a key
a map ~ atlas
a pencil
a stamp: postage stamp
a coin ~ penny
a comb
a needle
a pair of scissors: scissors
a nail
a pack of cards: deck of cards ~ cards, playing cards
a glove
a sock
a zip: zipper
a compass
