import ./keeper { Player, could_say, senses, talk, well_read }
import ./lesson_helpers { with_listed_properties }
import ./room { Room }

with Room = Player {}

test "she doesn't make verbs of words that aren't" {
  var host = well_read()
  reply = talk(
    edit host,
    "teach a mole|it was born blind|it goes up and down|it usually digs|done|about a mole",
  )
  expect not ["wass", "downs", "usuallies", "I down."].any(garbled => reply.contains(garbled))
  expect reply.contains(`I can't follow "it was born blind".`)
  expect reply.contains("So it goes up.\nI can't follow \"down\".")
  expect could_say(host, "mole") == ["go up"]
}

// Sound English that doesn't start with a verb in the present tense.
const not_verbs: List<Text> = [
  "was born blind", "were born blind", "had a tail", "did tricks", "may bite", "must eat",
  "would swim", "slowly crawls", "almost swims", "once swam", "crawled", "came from an egg",
]

// What may follow a verb and its object, without being a verb.
const more_objects: List<Text> = [
  "down", "out", "around", "under stones", "at night", "beetles", "cabbage", "dry grass",
  "small insects", "very slowly", "quietly", "with its paws",
]

test "a part that doesn't start with a verb is never learned as something that a thing does" {
  subject = each("it", "I")
  starts: List<(Text, Text)> = if subject == "it" {
    [("eats worms", "eat worms"), ("can eat worms", "eat worms"), ("goes up", "go up")]
  } else {
    [("eat worms", "eat worms"), ("go up", "go up")]
  }

  for words in not_verbs {
    var host = with_listed_properties()
    _ = talk(edit host, "teach a mole|{subject} {words}")
    expect senses(host, "mole") == [] and Room.heard.contains("I can't follow")
  }

  for (start, learned) in starts {
    for words in not_verbs + more_objects {
      for link in [" and ", ", ", " but "] {
        var host = with_listed_properties()
        _ = talk(edit host, "teach a mole|{subject} {start}{link}{words} (so they say)")
        expect senses(host, "mole") == [(learned, Sense.plainly)]
        expect Room.heard.contains(`I can't follow "` + words)
      }
    }
  }
}

test "what she does follow, she says back as it was said" {
  first = each("has a tail", "is soft", "digs", "eats worms", "looks like a twig")
  for second in ["crawls", "swims", "hunts beetles", "has legs", "is hot", "flies"] {
    var host = with_listed_properties()
    expect talk(edit host, "teach a mole|it {first} and {second}")
      .ends_with("So it {first} and {second}.\n")
  }
}

test "a part that she can't follow isn't made into something that a thing has or is" {
  var host = with_listed_properties()
  (start, learned) = each([("has fur", "have fur"), ("is soft", "am soft")])
  _ = talk(
    edit host,
    "teach a mole|it {start} and {each("was born white", "may be hot")} and sharp",
  )
  expect could_say(host, "mole") == [learned]
}

test "what a thing does isn't learned as something that it has" {
  var host = well_read()
  reply = talk(
    edit host,
    "teach a tractor|it has wheels and pulls a plough|it has a hose and sucks up dust|"
      + "it has a lamp and warns ships|it has jaws and sharp teeth|it has keys and pedals",
  )
  expect reply.contains("So it has wheels and pulls a plough.\n")
  expect reply.contains("So it has a hose.\nI can't follow \"sucks up dust\".")
  expect reply.contains("So it has a lamp and warns ships.\n")
  expect reply.contains("So it has jaws and has sharp teeth.\nSo it has keys and has pedals.\n")
  expect talk(edit host, "never mind|What has a spout and pours tea?")
    .contains(`I can make nothing of "I pour tea".`)
}

// A verb that's new to her, what follows it, and whether that settles that it's a verb when it has
// its -s, and when it doesn't.
const deeds: List<(Text, Text, Bool, Bool)> = [
  ("pull", "a plough", true, true),
  ("mow", "the lawn", true, true),
  ("wake", "you up", true, true),
  ("toast", "your bread", true, true),
  ("pour", "tea", true, false),
  ("warn", "ships", true, false),
  ("grind", "coffee beans", true, false),
  ("tow", "broken cars", true, false),
  ("suck", "up dust", false, false),
  ("perch", "on branches", false, false),
  ("whirr", "loudly", false, false),
  ("reek", "of fish", false, false),
]

test "after what a thing has or is, what it does is learned as that, or not at all" {
  (verb, rest, is_plain_after_it, is_plain_after_i) = each(deeds)
  third = english.third_person(verb)
  for link in [" and ", ", ", " and also "] {
    for (start, form, is_plain) in [
      ("it has a lid", third, is_plain_after_it),
      ("it's got legs", third, is_plain_after_it),
      ("it is red", third, true),
      ("I have a lid", verb, is_plain_after_i),
      ("they have lids", verb, is_plain_after_i),
      ("they are red", verb, is_plain_after_i),
    ] {
      var host = with_listed_properties()
      _ = talk(edit host, "teach a gadget|{start}{link}{form} {rest}")
      expect could_say(host, "gadget")[1..].join("|") == if is_plain { "{verb} {rest}" } else { "" }
      expect Room.heard.contains("I can't follow") == not is_plain
    }
  }
}

test "a further thing that it has is learned as that, or not at all" {
  (part, is_plain) = each([
    ("sharp teeth", true),
    ("a long handle", true),
    ("two brass bells", true),
    ("lots of gears", true),
    ("webbed feet", true),
    ("enormous ears", true),
    ("curly horns", true),
    ("canvas sails", true),
    ("its own bed", false),
    ("legs of steel", true),
    ("claws that pinch", true),
    ("eyes on stalks", false),
    ("wings made of wax", false),
    ("tusks a yard long", false),
    ("claws like hooks", false),
    ("stripes everywhere", false),
    ("pockets full of sand", false),
    ("ears bigger than plates", false),
  ])
  for start in ["it has a lid", "they have lids"] {
    var host = with_listed_properties()
    _ = talk(edit host, "teach a gadget|{start} and {part}")
    learned = could_say(host, "gadget")[1..].join("|")
    expect learned == "have {part.replace("its ", "my ")}"
      or (not is_plain and learned == "" and Room.heard.contains("I can't follow"))
  }
}

test "a lone verb isn't taken for a noun that's spelled like it" {
  (line, echo) = each([
    ("it has wings and flies", "has wings and flies"),
    ("they have wings and fly", "has wings and flies"),
    ("it has a tail and barks", "has a tail and barks"),
    ("they have leaves and bark", "has leaves and has a bark"),
    ("it has a trunk and rings", "has a trunk and has rings"),
  ])
  var host = well_read()
  expect talk(edit host, "teach a gadget|{line}").ends_with("So it {echo}.\n")
}
