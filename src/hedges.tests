import ./keeper { Player, between_riddles, could_say, hedge_words, senses, talk, well_read }
import ./lesson_helpers { echo_of, with_listed_properties }
import ./room { Room }
import ./things { Sense }

with Room = Player {}

test "what's only sometimes so is marked, and makes no clue" {
  var host = well_read()
  reply = talk(
    edit host,
    "teach a mole|it has a velvet coat|it sometimes swims|it rarely sees the sun|"
      + "it is black, brown or grey|it usually digs|done",
  )
  expect reply.contains("So it swims (sometimes).\nSo it sees the sun (sometimes).\n")
  expect reply.contains(
    "So it is black (sometimes), is brown (sometimes) and is grey (sometimes).\n"
  )
  expect reply.contains("So it digs (sometimes).\n")
  expect could_say(host, "mole") == ["have a velvet coat"]
}

// A line with HEDGE in it, and the properties that it's about.
const hedged_lines: List<(Text, Text)> = [
  ("it HEDGE swims", "swim"),
  ("it HEDGE yodels", "yodel"),
  ("it can HEDGE swim", "swim"),
  ("HEDGE it swims", "swim"),
  ("HEDGE, it swims", "swim"),
  ("it swims HEDGE", "swim"),
  ("it swims, HEDGE", "swim"),
  ("it swims (HEDGE)", "swim"),
  ("it swims (HEDGE, in floods)", "swim"),
  ("it swims (HEDGE) in floods", "swim in floods"),
  ("it swims, but only HEDGE", "swim"),
  ("it very HEDGE swims", "swim"),
  ("it doesn't HEDGE swim", "swim"),
  ("it HEDGE swims (in floods)", "swim"),
  ("it is HEDGE hot", "hot"),
  ("it is not HEDGE hot", "hot"),
  ("it HEDGE has a tail", "a tail"),
  ("it HEDGE has no tail", "a tail"),
  ("it has a tail HEDGE", "a tail"),
  ("it HEDGE looks like a twig", "a twig"),
  ("it HEDGE swims and sings", "swim|sing"),
  ("it swims and sings, HEDGE", "swim|sing"),
  ("it HEDGE swims without legs", "swim|legs"),
  ("it is HEDGE hot, white and furry", "hot|white|furry"),
  ("it doesn't HEDGE walk, sing or swim", "walk|sing|swim"),
  ("it is hot or white", "hot|white"),
  ("it is either hot, furry, or white", "hot|furry|white"),
  ("it is hot, it is furry or it is white", "hot|furry|white"),
  ("it has legs, fins or a tail", "legs|fins|a tail"),
  ("it has legs or no legs", "legs"),
  ("it walks, swims or yodels", "walk|swim|yodel"),
  ("it can walk, swim or yodel", "walk|swim|yodel"),
  ("it swims or has legs", "swim|legs"),
  ("it eats meat, fish or eggs", "eat meat|eat fish|eat eggs"),
  ("it digs in the soil or under stones", "dig in the soil|dig under stones"),
  ("it is not always hot", "hot"),
  ("it almost never swims", "swim"),
]

test "a hedge or a choice is learned as only sometimes so, and what's beside it as plain" {
  (pattern, properties) = each(hedged_lines)
  hedged = properties.split('|').map(words => (Text(words), Sense.sometimes))
  for hedge in hedge_words {
    line = pattern.replace("HEDGE", hedge)
    var host = with_listed_properties()
    _ = talk(edit host, "teach a mole|{line}")
    expect senses(host, "mole") == hedged and could_say(host, "mole") == []
    expect Room.heard.count(" (sometimes)") >= hedged.size

    _ = talk(edit host, "teach a vole|it is wet. {line}, and is dull")
    expect could_say(host, "vole") == ["am wet", "am dull"]
  }
}

test "what a thing can be is only sometimes so" {
  var host = between_riddles()
  _ = talk(edit host, "teach a rake|it can be red|it bites, now and then")
  expect senses(host, "rake") == [("red", Sense.sometimes), ("bite", Sense.sometimes)]
}

test "a hedge of several words, or a doubt, does what sometimes does" {
  (pattern, _) = each(hedged_lines)
  expected = echo_of("a mole", pattern.replace("HEDGE", "sometimes"))
  for hedge in [
    "at times",
    "now and then",
    "now and again",
    "every now and then",
    "from time to time",
    "once in a while",
    "on occasion",
    "maybe",
    "perhaps",
    "possibly",
    "probably",
  ] {
    expect echo_of("a mole", pattern.replace("HEDGE", hedge)) == expected
  }
}

test "can is a hedge of what a thing is or has, but not of what it does, nor in a denial" {
  (line, same) = each([
    ("it can be hot", "it is sometimes hot"),
    ("it could be hot, white and furry", "it is sometimes hot, white and furry"),
    ("they can also be hot", "it is sometimes hot"),
    ("it has legs and can be hot", "it has legs and is sometimes hot"),
    ("it can have a tail", "it sometimes has a tail"),
    ("it can look like a twig", "it sometimes looks like a twig"),
    ("it can be hot but swims", "it is sometimes hot but swims"),
    ("it can swim", "it swims"),
    ("it can look up", "it looks up"),
    ("it can't be hot", "it isn't hot"),
    ("it can never have a tail", "it has no tail"),
  ])
  expect echo_of("a mole", line) == echo_of("a mole", same)
}

test "a hedge in a riddle points her to things that do it" {
  var host = between_riddles()
  expect talk(edit host, "What {each("sometimes", "often", "usually")} cuts?")
    == "I know something that cuts. Is it a saw?\n"
}
