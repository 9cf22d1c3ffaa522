import ./lesson_helpers { with_listed_properties }

with Room = Player {}

test "she solves a riddle of one line or several, and her own stays open" {
  var host = asking_about_comb()
  expect host.talk("What runs but never bites?|yes")
    .starts_with("I know something that runs (water runs) and never bites. Is it a river?\n")
  expect host.talk("my turn|I have teeth|and I run|What am I?|a dog").contains("Is it a dog?\n")
  expect not Room.heard.contains("one to you") and host.round is not none
}

test "she claims a further line for a fair guess, and uses it" {
  var host = between_riddles()
  reply = host.talk("What has teeth and bites?|no|it runs|yes")
  expect reply.contains("Is it a saw?\nIt fits every line") and reply.contains("Is it a dog?")
}

test "a riddle that beats her teaches her its answer" {
  var host = between_riddles()
  riddle = "What has a tongue but never talks?"
  reply = host.talk("{riddle}|It's a boot|the flap under the laces")
  expect reply.starts_with(`I can make nothing of "I have a tongue" or "I never talk".`)
  expect reply.contains("A boot! That's one to you.")
  expect reply.ends_with("  I have a tongue, but I never talk.\n")
  expect host.talk("{riddle}|yes")
    .contains("(the flap under the laces) and never talks. Is it a boot?")
}

test "she objects to a riddle that's false of its answer" {
  var host = between_riddles()
  reply = host.talk("What runs but never bites?|no, it's a dog")
  expect reply.contains("I know that a dog bites.") and reply.contains("don't count myself beaten")
}

test "well done is no answer to a riddle" {
  var host = between_riddles()
  _ = host.talk("What never bites?|well done")
  expect host.stock.things.size == 4
}

test "an everyday verdict on her guess does what a plain one does" {
  (plain, others) = each([
    ("yes", "That's right!|that's it|that's correct|exactly|yup|you got it|Well done|spot on"),
    ("no", "nah|no, sorry|Sorry, no|not quite|close|afraid not|I'm afraid not|that's wrong"),
  ])
  var expected = between_riddles()
  reply = expected.talk("What never bites?|{plain}")
  for other in others.split('|') {
    var host = between_riddles()
    expect host.talk("What never bites?|{other}") == reply
  }
}

test "a further line may open with its denial" {
  host = with_listed_properties()
  (line, expected) = each([
    ("no legs, arms or tail", "have no legs; have no arms; have no tail"),
    ("No legs", "have no legs"),
    ("no fins and legs", "have no fins"),
    ("neither hot, white nor sharp", "am not hot; am not white; am not sharp"),
    ("no it has legs", "have legs"),
    ("No, not hot, white or sharp", "am not hot; am not white; am not sharp"),
  ])
  some(:further_line(text)) = replies.retort_in(host.stock, line) else panic("no further line")
  expect reading.read(host.stock.vocabulary, text).clues().map(clue => clue.after_i()).join("; ")
    == expected
}

const clock_riddle = "What has hands but can't clap?"

test "no, try again is a no, and no thing" {
  var plain = well_read(), host = well_read()
  expected = plain.talk("{clock_riddle}|no")
  expect expected.contains("Is it a clock?")

  retort = each("no, try again", "no, you're wrong", "no, it isn't a clock")
  expect host.talk("{clock_riddle}|{retort}") == expected
  expect host.talk("things").starts_with("I know 127 things")
}

test "she checks that nice try or mud is the answer, but not a slug" {
  var host = well_read()
  expect host.talk("What has no legs?|nice try").ends_with(`Is "nice try" your answer?` + "\n")
  expect host.talk("What has no legs?|nice try|no|mud|yes").contains("I have the mud in my stock")
  expect host.lessons.map(lesson => lesson.name) == ["the mud"]

  reply = host.talk("What has no legs?|no, it's a slug")
  expect reply.contains("A slug! That's one to you.") and not reply.contains("your answer?")
}

const ways_to_say_no: List<Text> = [
  "no", "nope", "try again", "you're wrong", "sorry", "not quite", "guess again", "that's not it",
  "it isn't a clock", "not a clock", "it's not the clock", "I'm not a clock", "it is not",
]

test "any run of ways to say no gets what no gets, before or after she has heard one" (
  picks: FewPicks,
) {
  before = each("", "|no")
  var plain = well_read()
  var host = copy plain
  retort = picked(ways_to_say_no, picks).join(", ")
  expect host.talk("{clock_riddle}{before}|{retort}") == plain.talk("{clock_riddle}{before}|no")
}

test "a no that says more than that her guess is wrong is a further line" {
  var host = well_read(), plain = well_read()
  expected = plain.talk("I pass|no")
  expect expected.contains("Is it a cold?") and host.talk("I pass|no, it isn't a cold") == expected

  line = each("no, it isn't cold", "no, it isn't a clock", "no, it isn't a cold and it has legs")
  expect host.talk("I pass|{line}").count("Is it ") == 2
}

const stray_words: List<Text> = [
  "nice", "try", "absolutely", "warmer", "keep", "going", "but", "mud", "have a go", "so", "watch",
]

test "a new name with no article is only kept after a yes" (picks: FewPicks) {
  said = each("", "no, ", "it's ") + picked(stray_words, picks).join(" ")
  start = between_riddles()
  if replies.retort_in(start.stock, said) is not some(:answer(_)) { return }

  for refusal in ["", "|no", "|never mind", "|sometimes|no idea", "|yes, but no", "|things"] {
    var host = copy start
    _ = host.talk("What never bites?|{said}{refusal}")
    expect host.stock == start.stock and host.lessons.is_empty()
  }

  var host = copy start
  _ = host.talk("What never bites?|{said}|yes")
  expect host.stock.things.size == start.stock.things.size + 1
}

test "a name that she knows, or that has an article, is taken at once" {
  var host = between_riddles()
  reply = host.talk("What is flat?|{each("saw", "it's hounds", "an oar", "no, the mud")}")
  expect reply.contains("Is that plainly so?") and not reply.contains("your answer?")
}

test "an empty line ends a riddle of several lines, and hers is as it was" {
  var host = after_first_riddle(clock_seed)
  expect host.talk("my turn|I have a neck|I have no head||yes").contains("Is it a bottle?\n")
  expect recited_in(host.talk("again"))
    == ["I have hands, but I never clap.", "I tell the time, and yet I never speak.", "I strike."]
}
