with Room = Player {}

const list_of_answers = `Say "yes", "no", "sometimes", "in a way", "no idea" or "never mind".`

test "an explained yes is a double meaning, and a sundial wins by it" {
  var host = after_first_riddle(clock_seed)
  reply = host.talk(
    "a sundial|yes (its pointer is called a hand)|no|yes|no|"
      + "yes, because the shadow strikes each mark"
  )
  expect reply.contains("a sundial fits every line that you had, so you win") and host.solved == 1
  expect recited_in(host.talk("about a sundial"))[..3] == [
    "It has hands (its pointer is called a hand).",
    "It tells the time.",
    "It strikes (the shadow strikes each mark).",
  ]
}

test "a sentence is only an answer once she has asked in what way" {
  var host = after_first_riddle(clock_seed)
  expect host.talk("a sundial|it has a pointer|in a way|it has a pointer").lines()[1..] == [
    "Does it have hands?",
    list_of_answers,
    "In what way? I have to be able to explain it.",
    "Does it clap?",
  ]
}

test "she says what a reply lacks, until she has an explanation or a doubt" {
  var host = after_first_riddle(clock_seed)
  expect host.talk("a sundial|in a way|yes, but no|it just does|not at all|no idea").lines()[3..]
    == [
      list_of_answers,
      "In what way? I have to be able to explain it.",
      `That's no explanation. Say "no", or tell me in what way it's so.`,
      "Does it clap?",
    ]
}
