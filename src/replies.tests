import ./keeper {
  FewPicks, Player, between_riddles, could_say, flatness_after, picked, questions_on_flatness,
  recited_in, talk, well_read,
}
import ./room { Room }

with Room = Player {}

const newt_lesson = "teach a newt|it has gills|it has a crest|done"

test "a newt that doesn't swim in winter may still swim" {
  var host = well_read()
  expect talk(edit host, newt_lesson).ends_with("Does it swim?\n")

  host = well_read()
  reply =
    talk(edit host, "{newt_lesson}|no, not in winter|no, not very well|yes, some do|sometimes")
  expect reply.count(`Say "yes", "no", "sometimes"`) == 3
  expect recited_in(reply).sorted() == ["I have a crest.", "I have gills."]

  host = well_read()
  expect talk(edit host, "{newt_lesson}|{each("no, never", "no, it doesn't")}")
    .contains("I never swim")
}

// A yes or a no that stands alone or repeats itself, and the sense that it gives.
pub const plain_answers: List<(Text, Sense)> = [
  ("yes", :plainly),
  ("Yeah, of course", :plainly),
  ("yes, it is", :plainly),
  ("yes, yes, it's flat", :plainly),
  ("yep", :plainly),
  ("sure, they are", :plainly),
  ("no", :surely_not),
  ("no, never", :surely_not),
  ("No, it isn't", :surely_not),
  ("nope, not at all", :surely_not),
  ("no, it is not flat", :surely_not),
  ("never", :surely_not),
  ("of course not", :surely_not),
]

// Any one of these says more than a yes or a no does.
const further_words: List<Text> = [
  "in winter", "not when wet", "some are", "the males", "very", "much", "all", "it's bumpy",
  "half of it", "like a sheet", "yet", "mostly", "on top", "I hope", "but", "(not in winter)",
]

test "she asks again whatever else follows a yes or a no, and keeps only the next answer" (
  picks: FewPicks,
  has_comma: Bool,
) {
  conversation = each(questions_on_flatness)
  rest = picked(further_words, picks).join(" ")
  for (answer, _) in plain_answers {
    reply = "{answer}{if has_comma { "," } else { "" }} {rest}"
    expect flatness_after(conversation, reply) == []
    expect flatness_after(conversation, "{reply}|sometimes") == [:sometimes]
  }
}

test "a plain yes or no is taken, and so is one with a hedge or an explanation" {
  (answer, sense) = each(plain_answers)
  explained: Sense = if sense == :plainly { :figuratively("its note is off") } else { sense }
  for (rest, expected) in [
    ("", sense),
    (", usually", Sense.sometimes),
    (" (usually)", Sense.sometimes),
    (" (its note is off)", explained),
    (", because its note is off", explained),
    (". Because its note is off.", explained),
  ] {
    expect flatness_after("What is flat?|a plank|{answer}{rest}") == [expected]
  }
}

test "no doubt is not a no" {
  var host = between_riddles()
  _ = talk(edit host, "teach a rake|it has teeth|done|{each("no doubt", "no clue")}")
  expect could_say(host, "rake") == ["have teeth"]
}

test "a yes or a no that's taken back or qualified gives her no line" {
  conversation = each(questions_on_flatness + ["a river|but|its rocks are teeth|REPLY|never mind"])
  opening = each("yes", "yeah", "no", "nope")
  opposite = if opening.starts_with("y") { "it isn't" } else { "it is" }
  for rest in [
    opposite,
    "and yes and no",
    "but not really",
    "but only figuratively",
    "in a manner of speaking",
    "except when it's bent",
    "unless it's bent",
    "it sometimes lies flat",
  ] {
    expect flatness_after(conversation, "{opening}, {rest}").all(sense => sense == :sometimes)
  }

  for reply in ["no doubt", "no clue", "no one knows", "no question about it"] {
    expect not flatness_after(conversation, reply).has(:surely_not)
  }
}

test "a yes or a no is taken if it only repeats itself, and not if it's added to" {
  conversation = "What is flat and cuts?|a saw|REPLY"
  for reply in ["yes", "yes it is", "Yeah, of course"] {
    expect flatness_after(conversation, reply) == [:plainly]
  }

  for reply in ["no way", "no it isn't", "no, never", "no, because it's bumpy", "nope"] {
    expect flatness_after(conversation, reply) == [:surely_not]
  }

  for reply in ["yes, like a sheet", "no, it's bumpy", "no it has bumps", "no (in winter)"] {
    expect flatness_after(conversation, reply) == [] and Room.heard.ends_with(`mind".` + "\n")
  }
}

test "maybe is no answer, and wins no point" {
  reply = each("maybe", "perhaps", "possibly", "probably") + each("", " not")
  expect flatness_after("{each("a saw|but", "a plank|yes|no")}|{reply}") == []
}

test "a denial that's given as an answer isn't taken for a double meaning" {
  var host = between_riddles()
  _ = talk(
    edit host,
    "What has a tongue?|a boot|{each("it has no tongue", "It doesn't have a tongue")}",
  )
  expect could_say(host, "boot") == ["have no tongue"]
}
