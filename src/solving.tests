with Room = Player {}

const clock_riddle = "What has hands but can't clap?"

test "no, try again is a no, and no thing" {
  var plain = well_read(), host = well_read()
  expected = plain.talk("{clock_riddle}|no")
  expect expected.contains("Is it a clock?")

  retort = each("no, try again", "no, you're wrong", "no, it isn't a clock")
  expect host.talk("{clock_riddle}|{retort}") == expected
  expect host.talk("things").starts_with("I know 127 things")
}

test "she checks that nice try or mud is the answer, but not a slug" {
  var host = well_read()
  expect host.talk("What has no legs?|nice try").ends_with(`Is "nice try" your answer?` + "\n")
  expect host.talk("What has no legs?|nice try|no|mud|yes").contains("I have the mud in my stock.")
  expect host.lessons.map(lesson => lesson.name) == ["the mud"]

  reply = host.talk("What has no legs?|no, it's a slug")
  expect reply.contains("A slug! That's one to you.") and not reply.contains("your answer?")
}
