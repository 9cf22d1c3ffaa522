import random
import ./lore
import ./stock { Stock }

pub fn first_guess(stock: Stock, riddle: Str) -> Text? {
  understood = understand(stock.vocabulary, reading.read(stock.vocabulary, riddle))
  best_guess(stock, understood.clues, [])?.name
}

const old_riddles: List<(Text, Text)> = [
  ("What falls all winter and never lands?", "a frozen waterfall"),
  ("What has keys but can't open locks?", "a piano"),
  ("What has hands but can't clap?", "a clock"),
  ("What gets wetter the more it dries?", "a towel"),
  ("What has a neck but no head?", "a bottle"),
  ("What has many teeth but cannot bite?", "a comb"),
  ("What has one eye but can't see?", "a needle"),
  ("What has a head and a tail, but no body?", "a coin"),
  ("What is full of holes but still holds water?", "a sponge"),
  ("What has to be broken before you can use it?", "an egg"),
  ("What goes up but never comes down?", "age"),
  ("What can you catch, but not throw?", "a cold"),
  ("What has a thumb and four fingers, but is not alive?", "a glove"),
  ("What can travel around the world while staying in a corner?", "a stamp"),
  ("What belongs to you, but is used more by others?", "a name"),
  ("What has 13 hearts, but no other organs?", "a pack of cards"),
  (
    "What runs but never walks, has a mouth but never talks, has a bed but never sleeps?",
    "a river",
  ),
  ("I have cities, but no houses. I have forests, but no trees. What am I?", "a map"),
  ("I speak without a mouth and hear without ears. I have no body. What am I?", "an echo"),
  ("I'm tall when I'm young, and I'm short when I'm old. What am I?", "a candle"),
  ("I am not alive, but I grow; I don't have lungs, but I need air. What am I?", "fire"),
  ("The more you take, the more you leave behind. What am I?", "a footprint"),
  ("What goes on four legs in the morning, two at noon, and three in the evening?", "a person"),
]

test "she solves the old riddles" {
  stock = lore.starting_stock()
  missed = old_riddles.filter_map(((riddle, answer)) => {
    guess = first_guess(stock, riddle) else "nothing"
    if guess == answer { none } else { "{riddle} {guess}" }
  })

  expect missed == []
}

test "where several things fit, she comes to the usual answer after the others" {
  (riddle, answer) = each([
    ("What has a face and two hands, but no arms or legs?", "a clock"),
    ("What has words, but never speaks?", "a book"),
    ("What can fill a room but takes up no space?", "silence"),
  ])
  stock = lore.starting_stock()
  clues = reading.read(stock.vocabulary, riddle).clues()
  var refused = List<Text>()
  while not refused.has(answer) {
    guess = best_guess(stock, clues, refused) else panic("she ran out of guesses")
    expect fits_all(guess, clues)
    refused.push(guess.name)
  }
}

test "she solves each of her own riddles from its words" {
  stock = lore.starting_stock()
  var rng = random.new(11)
  for at, thing in stock.things {
    riddle = riddles.compose(stock, at, edit rng) else panic("no riddle")
    expect first_guess(stock, riddle.verse().join(" ")) == thing.name
  }
}

expect first_guess(lore.starting_stock(), "What has a carburettor?") is none

test "she finds a thing by its own words, in whatever order she learned their spellings" {
  spellings = each([
    "have a tine|have tines|have tine",
    "hoard a nut|hoard nuts|hoard any nuts",
    "look like a pebble|look like pebbles",
    "am fond of a nap|am fond of naps",
  ])
    .split('|')
    .list()
  (first, second) = (each(spellings), each(spellings))
  var known = Stock.new()

  // Each lesson is read by an evening that hasn't seen the other.
  for (name, said) in [("a spike", "I {first}"), ("a hoe", "I {second}. I am rusty")] {
    facts = reading.read(Vocabulary.new(), said).statements.map(statement => statement.fact())
    _ = known.learn(stock.Lesson { name, facts })
  }

  clues =
    understand(known.vocabulary, reading.read(known.vocabulary, "I {second}. I am rusty")).clues
  expect nearly_fits(known.things[1], leads_from(known.vocabulary, clues))
  expect best_guess(known, clues, [])?.name == "a hoe"
}
