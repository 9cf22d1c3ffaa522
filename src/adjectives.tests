import ./keeper { Player, between_riddles, could_say, talk }
import ./lesson_helpers { expect_same_as, with_listed_properties }
import ./room { Room }

with Room = Player {}

test "a zebra doesn't have black" {
  var host = between_riddles()
  _ = talk(edit host, "teach a zebra|it has black and white stripes|it has a long, bushy tail")
  expect could_say(host, "zebra") == ["have black and white stripes", "have a long bushy tail"]
}

test "describing words stay with their noun" {
  (pattern, kept) = each([
    ("it has WORDS spots", "have WORDS spots"),
    ("it has no WORDS spots", "have no WORDS spots"),
    ("it has two WORDS spots and swims", "have two WORDS spots|swim"),
    ("it has legs and a WORDS tail", "have legs|have a WORDS tail"),
    ("it has legs, WORDS spots and a tail", "have legs|have WORDS spots|have a tail"),
    ("it has WORDS spots sometimes", ""),
    ("it is a WORDS animal", "am a WORDS animal"),
    ("it looks like a WORDS twig", "look like a WORDS twig"),
    ("it digs a WORDS hole", "dig a WORDS hole"),
  ])
  for words in ["big, curly", "black and white", "red or green", "red, white and blue"] {
    var host = with_listed_properties()
    _ = talk(edit host, "teach a mole|{pattern.replace("WORDS", words)}")
    expect could_say(host, "mole").join("|") == kept.replace("WORDS", words.replace(",", ""))
  }
}

test "a describing word that's complete stays apart from what follows it" {
  (line, sentences) = each([
    ("it is black and white", "it is black|it is white"),
    ("it has legs and is small, soft and hot", "it has legs|it is small|it is soft|it is hot"),
    ("it has an orange and a tail", "it has an orange|it has a tail"),
    ("it has a cold and eats worms", "it has a cold|it eats worms"),
    ("it has a cold and no legs", "it has a cold|it has no legs"),
  ])
  expect_same_as(line, sentences)
}
