with Room = Player {}

const clock_riddle = "What has hands but can't clap?"

test "no, try again is a no, and no thing" {
  var plain = well_read(), host = well_read()
  expected = plain.talk("{clock_riddle}|no")
  expect expected.contains("Is it a clock?")

  retort = each("no, try again", "no, you're wrong", "no, it isn't a clock")
  expect host.talk("{clock_riddle}|{retort}") == expected
  expect host.talk("things").starts_with("I know 127 things")
}

test "she checks that nice try or mud is the answer, but not a slug" {
  var host = well_read()
  expect host.talk("What has no legs?|nice try").ends_with(`Is "nice try" your answer?` + "\n")
  expect host.talk("What has no legs?|nice try|no|mud|yes").contains("I have the mud in my stock")
  expect host.lessons.map(lesson => lesson.name) == ["the mud"]

  reply = host.talk("What has no legs?|no, it's a slug")
  expect reply.contains("A slug! That's one to you.") and not reply.contains("your answer?")
}

const ways_to_say_no: List<Text> = [
  "no", "nope", "try again", "you're wrong", "sorry", "not quite", "guess again", "that's not it",
  "it isn't a clock", "not a clock", "it's not the clock", "I'm not a clock", "it is not",
]

test "any run of ways to say no gets what no gets, before or after she has heard one" (
  picks: FewPicks,
) {
  before = each("", "|no")
  var plain = well_read()
  var host = copy plain
  retort = picked(ways_to_say_no, picks).join(", ")
  expect host.talk("{clock_riddle}{before}|{retort}") == plain.talk("{clock_riddle}{before}|no")
}

test "a no that says more than that her guess is wrong is a further line" {
  var host = well_read(), plain = well_read()
  expected = plain.talk("I pass|no")
  expect expected.contains("Is it a cold?") and host.talk("I pass|no, it isn't a cold") == expected

  line = each("no, it isn't cold", "no, it isn't a clock", "no, it isn't a cold and it has legs")
  expect host.talk("I pass|{line}").count("Is it ") == 2
}

const stray_words: List<Text> = [
  "nice", "try", "absolutely", "warmer", "keep", "going", "but", "mud", "have a go", "so", "watch",
]

test "a new name with no article is only kept after a yes" (picks: FewPicks) {
  said = each("", "no, ", "it's ") + picked(stray_words, picks).join(" ")
  start = between_riddles()
  if replies.retort_in(start.stock, said) is not some(:answer(_)) { return }

  for refusal in ["", "|no", "|never mind", "|sometimes|no idea", "|yes, but no", "|things"] {
    var host = copy start
    _ = host.talk("What never bites?|{said}{refusal}")
    expect host.stock == start.stock and host.lessons.is_empty()
  }

  var host = copy start
  _ = host.talk("What never bites?|{said}|yes")
  expect host.stock.things.size == start.stock.things.size + 1
}

test "a name that she knows, or that has an article, is taken at once" {
  var host = between_riddles()
  reply = host.talk("What is flat?|{each("saw", "it's hounds", "an oar", "no, the mud")}")
  expect reply.contains("Is that plainly so?") and not reply.contains("your answer?")
}

test "an empty line ends a riddle of several lines, and hers is as it was" {
  var host = after_first_riddle(clock_seed)
  expect host.talk("my turn|I have a neck|I have no head||yes").contains("Is it a bottle?\n")
  expect recited_in(host.talk("again"))
    == ["I have hands, but I never clap.", "I tell the time, and yet I never speak.", "I strike."]
}
