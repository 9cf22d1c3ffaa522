with Room = Player {}

const newt_lesson = "teach a newt|it has gills|it has a crest|done"

test "a newt that doesn't swim in winter may still swim" {
  var host = well_read()
  expect host.talk(newt_lesson).ends_with("Does it swim?\n")

  host = well_read()
  reply = host.talk("{newt_lesson}|no, not in winter|no, not very well|yes, some do|sometimes")
  expect reply.count(`Say "yes", "no", "sometimes"`) == 3
  expect recited_in(reply).sorted() == ["I have a crest.", "I have gills."]

  host = well_read()
  expect host.talk("{newt_lesson}|{each("no, never", "no, it doesn't")}").contains("I never swim")
}

// Each way of reaching a question of hers on whether a thing is flat, outside an argument.
const questions_on_flatness: List<Text> = ["a plank|yes|no|REPLY", "What is flat?|a plank|REPLY"]

// A yes or a no that stands alone or repeats itself, and the sense that it gives.
const plain_answers: List<(Text, Sense)> = [
  ("yes", :plainly),
  ("Yeah, of course", :plainly),
  ("yes, it is", :plainly),
  ("yes, yes, it's flat", :plainly),
  ("yep", :plainly),
  ("sure, they are", :plainly),
  ("no", :surely_not),
  ("no, never", :surely_not),
  ("No, it isn't", :surely_not),
  ("nope, not at all", :surely_not),
  ("no, it is not flat", :surely_not),
  ("never", :surely_not),
  ("of course not", :surely_not),
]

// Any one of these says more than a yes or a no does.
const further_words: List<Text> = [
  "in winter", "not when wet", "some are", "the males", "very", "much", "all", "it's bumpy",
  "half of it", "like a sheet", "yet", "mostly", "on top", "I hope", "but", "(not in winter)",
]

test "she asks again whatever else follows a yes or a no, and keeps only the next answer" (
  picks: FewPicks,
  has_comma: Bool,
) {
  conversation = each(questions_on_flatness)
  rest = picked(further_words, picks).join(" ")
  for (answer, _) in plain_answers {
    reply = "{answer}{if has_comma { "," } else { "" }} {rest}"
    expect flatness_after(conversation.replace("REPLY", reply)) == []
    expect flatness_after(conversation.replace("REPLY", "{reply}|sometimes")) == [:sometimes]
  }
}

test "a plain yes or no is taken, and so is one with a hedge or an explanation" {
  (answer, sense) = each(plain_answers)
  explained: Sense = if sense == :plainly { :figuratively("its note is off") } else { sense }
  for (rest, expected) in [
    ("", sense),
    (", usually", Sense.sometimes),
    (" (usually)", Sense.sometimes),
    (" (its note is off)", explained),
    (", because its note is off", explained),
    (". Because its note is off.", explained),
  ] {
    expect flatness_after("What is flat?|a plank|{answer}{rest}") == [expected]
  }
}

test "a fox isn't green for having green eyes" {
  var host = well_read()
  reply = host.talk(
    "teach a fox|it has eyes that are round and green|it lives in places that are cold and wet|"
      + "it makes you cold and wet|its seeds have wings and fly|people sit on it and eat"
  )
  expect host.could_say("fox")
    == ["have eyes that are round", "live in places that are cold", "make you cold"]
  expect ["green", "wet", "fly", "eat"].all(word => reply.contains(`I can't follow "` + word + `"`))

  expect host.talk("teach a frog|it is cold and wet|it has legs and is green")
    .ends_with("So it is cold and is wet.\nSo it has legs and is green.\n")
}
