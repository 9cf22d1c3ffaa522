with Room = Player {}

const newt_lesson = "teach a newt|it has gills|it has a crest|done"

test "a newt that doesn't swim in winter may still swim" {
  var host = well_read()
  expect host.talk(newt_lesson).ends_with("Does it swim?\n")

  host = well_read()
  reply = host.talk("{newt_lesson}|no, not in winter|no, not very well|yes, some do|sometimes")
  expect reply.count(`Say "yes", "no", "sometimes"`) == 3
  expect recited_in(reply).sorted() == ["I have a crest.", "I have gills."]

  host = well_read()
  expect host.talk("{newt_lesson}|{each("no, never", "no, it doesn't")}").contains("I never swim")
}

// A yes or a no that stands alone or repeats itself, and the sense that it gives.
const plain_answers: List<(Text, Sense)> = [
  ("yes", :plainly),
  ("Yeah, of course", :plainly),
  ("yes, it is", :plainly),
  ("yes, yes, it's flat", :plainly),
  ("yep", :plainly),
  ("sure, they are", :plainly),
  ("no", :surely_not),
  ("no, never", :surely_not),
  ("No, it isn't", :surely_not),
  ("nope, not at all", :surely_not),
  ("no, it is not flat", :surely_not),
  ("never", :surely_not),
  ("of course not", :surely_not),
]

// Any one of these says more than a yes or a no does.
const further_words: List<Text> = [
  "in winter", "not when wet", "some are", "the males", "very", "much", "all", "it's bumpy",
  "half of it", "like a sheet", "yet", "mostly", "on top", "I hope", "but", "(not in winter)",
]

test "she asks again whatever else follows a yes or a no, and keeps only the next answer" (
  picks: FewPicks,
  has_comma: Bool,
) {
  conversation = each(questions_on_flatness)
  rest = picked(further_words, picks).join(" ")
  for (answer, _) in plain_answers {
    reply = "{answer}{if has_comma { "," } else { "" }} {rest}"
    expect flatness_after(conversation, reply) == []
    expect flatness_after(conversation, "{reply}|sometimes") == [:sometimes]
  }
}

test "a plain yes or no is taken, and so is one with a hedge or an explanation" {
  (answer, sense) = each(plain_answers)
  explained: Sense = if sense == :plainly { :figuratively("its note is off") } else { sense }
  for (rest, expected) in [
    ("", sense),
    (", usually", Sense.sometimes),
    (" (usually)", Sense.sometimes),
    (" (its note is off)", explained),
    (", because its note is off", explained),
    (". Because its note is off.", explained),
  ] {
    expect flatness_after("What is flat?|a plank|{answer}{rest}") == [expected]
  }
}

test "a fox isn't green for having green eyes" {
  var host = well_read()
  reply = host.talk(
    "teach a fox|it has eyes that are round and green|it lives in places that are cold and wet|"
      + "it makes you cold and wet|its seeds have wings and fly|people sit on it and eat"
  )
  expect host.could_say("fox")
    == ["have eyes that are round", "live in places that are cold", "make you cold"]
  expect ["green", "wet", "fly", "eat"].all(word => reply.contains(`I can't follow "` + word + `"`))

  expect host.talk("teach a frog|it is cold and wet|it has legs and is green")
    .ends_with("So it is cold and is wet.\nSo it has legs and is green.\n")
}

// The start of a line that turns to something else, and some ways to go on about that.
const turns_to_others: List<(Text, Text)> = [
  (
    "it has eyes that are round",
    "green|very sharp|not white|are wet|never swim|can swim|they swim",
  ),
  ("it has a tail that is long", "green|furry|is wet|never swims|can swim|hoards nuts"),
  ("it has a tail, that is long", "green|is wet|swims"),
  ("it has a lid that opens", "swims|creaks|can swim|never swims|squirts water"),
  ("it has eyes that have lids", "lashes|a tail|no legs|green spots"),
  ("it has a tail with spots", "stripes|a horn|no legs"),
  ("it has eyes, round", "green|not white"),
  ("it lives in places that are cold", "wet|not hot|have trees|never swim"),
  ("it is made of wood that is hard", "brown|not white|furry|never swims"),
  ("it is a plant that makes you cold", "wet|not hot"),
  ("it eats birds whose wings are red", "green|have spots"),
  ("it hides when the sun is hot", "white|swims"),
  ("it makes you cold", "wet|not hot"),
  ("it makes you sleepy", "wet|not hot"),
  ("it turns things black", "soft|not white"),
  ("it can make you laugh", "swim|sing"),
  ("you can make it cold", "wet|not hot"),
  ("it has flippers instead of arms", "legs|a tail"),
  ("it has flippers in place of arms", "legs|a tail"),
  ("they keep you warm", "dry|wet"),
  ("fox cubs are small", "green|swim|have spots"),
  ("its seeds have wings", "fly|are green|green|a tail|have legs|never swim|they fly|no legs"),
  ("its tail is long", "green|is wet|has spots|never swims|can swim"),
  ("the males have antlers", "swim|are green|have legs|can't swim"),
  ("young ones are brown", "white|swim|have spots"),
  ("leaves are green", "fall|have spots"),
  ("people sit on it", "eat|are wet|never swim|have legs"),
  ("farmers groom it", "eat|never swim"),
  ("in winter people skate on it", "fall|are wet"),
  ("children ride it", "sing|have legs|can't swim"),
  ("a baby is called a foal", "swims|is wet|has spots"),
]

test "however a line goes on about something else, she learns no more than from its start" (
  picks: FewPicks,
  links: [u8; 3],
  is_second: Bool,
) {
  set_time_limit(120s)
  start = well_read()
  before = if is_second { "It has a mane. " } else { "" }
  joints: List<Text> = [" and ", ", ", " but ", " or ", ", and also "]
  for (opening, endings) in turns_to_others {
    var rest = ""
    for at, ending in picked(endings.split('|').map(ending => Text(ending)), picks) {
      rest.add(joints[Int(links[at]) % joints.size] + ending)
    }

    var short = copy start, long = copy start
    _ = short.talk("teach a fox|{before}{opening}")
    reply = long.talk("teach a fox|{before}{opening}{rest}")
    known = short.senses("fox").map(fact => fact.0)
    gained = long.senses("fox").map(fact => fact.0).filter(words => not known.has(words))

    // "Makes you cold or wet" does say that it may make you wet.
    strays = gained.filter(words => {
      not (words.has(' ') and known.last()?.cut_last(' ').0 == words.cut_last(' ').0)
    })

    expect (opening + rest, strays) == (opening + rest, [])
    expect reply.contains("I can't follow") or not gained.is_empty()
  }
}

test "a plant that makes you cold or wet isn't sometimes wet" {
  expect echo_of("a fern", "it is a plant that makes you cold or wet")
    .starts_with("So it is a plant that makes you cold (sometimes).\nI can't follow")
}

test "nor is a fox round for its eyes, nor does it fly for its seeds" {
  line = each("it has eyes, round or not white", "its seeds have wings, and also they fly")
  var host = well_read()
  _ = host.talk("teach a fox|{line}")
  expect host.senses("fox").all(fact => fact.0 == "an eye")
}

test "a part with a subject of its own teaches nothing, wherever it stands" {
  other = each([
    "children ride it",
    "farmers groom it",
    "birds nest in it",
    "a baby is called a foal",
    "the foal gallops",
    "its tail is long",
    "people eat apples",
    "those are green",
    "they are green",
    "that is long",
  ])
  for joint in [". ", "; ", ", ", " and ", " but "] {
    var host = well_read()
    reply = host.talk("teach a pony|It has ears{joint}{other}. It is small")
    expect host.could_say("pony") == ["have ears", "am small"] and reply.contains("I can't follow")
  }
}

test "what a part or something else lacks isn't what the thing lacks" {
  said = each("it has a tail", "it eats birds", "its seeds fly", "people ride it")
  var host = well_read()
  reply = host.talk("teach a rat|{said} {each("without", "with no")} fur")
  expect not host.could_say("rat").has("have no fur") and reply.contains("I can't follow")
}

test "she learns nothing of a part from a riddle that beats her" {
  var host = between_riddles()
  riddle = each("I have eyes that are round and not flat", "My seeds have wings and never run")
  _ = host.talk("{riddle}. What am I?|a fox|yes")
  expect not host.could_say("fox").any(line => line is "am not flat" | "never run")
}

test "what can only be the thing's own is still learned" {
  (line, sentences) = each([
    ("it has eyes that are round and is green", "it has eyes that are round|it is green"),
    ("it has eyes that are round and swims", "it has eyes that are round|it swims"),
    ("it makes you cold and is wet and hot", "it makes you cold|it is wet|it is hot"),
    ("it is a bird that is small and white", "it is a bird that is small|it is white"),
    ("it is made of wood and hot", "it is made of wood|it is hot"),
    ("it feels cold and hot", "it feels cold|it is hot"),
    ("it is hot when young and white when old", "it is hot when young|it is white when old"),
    ("it has eyes that are round and a tail", "it has eyes that are round|it has a tail"),
    ("it doesn't make you cold or hot", "it doesn't make you cold|it doesn't make you hot"),
    ("they make you cry and have legs", "it makes you cry|it has legs"),
    ("it has a mane. A long tail", "it has a mane|it has a long tail"),
    ("it has claws. Ghosts swim", "it has claws|it swims"),
    ("they have claws and they swim", "it has claws|it swims"),
    ("it swims in the sea without legs", "it swims in the sea|it has no legs"),
    ("its tail is long and it swims and sings", "it swims|it sings"),
    ("its tail is long. Has legs and swims", "it has legs|it swims"),
  ])
  expect taken_from(line).senses == taken_from(sentences).senses
}

test "talk in a lesson isn't learned" {
  var host = well_read()
  reply = host.talk(
    "teach a fox|it has a bushy tail|that's right|yes|it has wings|that's not true|it has horns|"
      + "thats wrong|I'm done"
  )
  expect host.senses("fox") == [("a bushy tail", Sense.plainly)]
  expect reply.ends_with("to the next party:\n  I have a bushy tail.\n")
}

test "no talk changes what a lesson teaches, or which line is taken back" (picks: Picks, at: u8) {
  statement = lesson_lines[3..][Int(at) % (lesson_lines.size - 3)].trim_prefix("it ")
  talk = plain_answers.map(answer => answer.0).filter(answer => not answer.ends_with(" flat"))
    + ["right", "ok", "thanks", "I don't know", "it does", "yes, it does"]
    + ["that's ", "thats ", "That is ", "that's right, it "].map(opening => opening + statement)
  lesson = lesson_from("a rake", picks)
  expected = stock_after(between_riddles(), lesson)
  for line in talk {
    expect (line, stock_after(between_riddles(), lesson.flat_map(said => [said, line])) == expected)
      == (line, true)
  }
}

test "a yes in front of a statement is no part of it" {
  var host = between_riddles()
  _ = host.talk(
    "teach a rake|{each("yes, it cuts", "yes it cuts", "it cuts, yes", "it has teeth, yes")}"
  )
  expect not host.senses("rake").any(fact => fact.0.contains("ye"))
}

test "talk is no name for the thing to be taught" {
  var host = between_riddles()
  _ = host.talk("teach|{each("yes", "no thanks", "ok")}|a rake|it cuts")
  expect host.lessons.map(lesson => lesson.name) == ["a rake"]
}

test "each way to say done ends a lesson as done does" {
  line = each("I'm done", "I am done", "I'm finished", "im done", "I’m done!", "thats all")
  expect between_riddles().talk("teach a rake|it has teeth|{line}|no")
    == between_riddles().talk("teach a rake|it has teeth|done|no")
}
