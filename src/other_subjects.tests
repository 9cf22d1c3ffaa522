import ./keeper { FewPicks, Player, between_riddles, could_say, picked, senses, talk, well_read }
import ./lesson_helpers { echo_of, taken_from, with_listed_properties }
import ./room { Room }

with Room = Player {}

test "a fox isn't green for having green eyes" {
  var host = well_read()
  reply = talk(
    edit host,
    "teach a fox|it has eyes that are round and green|it lives in places that are cold and wet|"
      + "it makes you cold and wet|its seeds have wings and fly|people sit on it and eat",
  )
  expect could_say(host, "fox")
    == ["have eyes that are round", "live in places that are cold", "make you cold"]
  expect ["green", "wet", "fly", "eat"].all(word => reply.contains(`I can't follow "` + word + `"`))

  expect talk(edit host, "teach a frog|it is cold and wet|it has legs and is green")
    .ends_with("So it is cold and is wet.\nSo it has legs and is green.\n")
}

// The start of a line that turns to something else, and some ways to go on about that.
const turns_to_others: List<(Text, Text)> = [
  (
    "it has eyes that are round",
    "green|very sharp|not white|are wet|never swim|can swim|they swim",
  ),
  ("it has a tail that is long", "green|furry|is wet|never swims|can swim|hoards nuts"),
  ("it has a tail, that is long", "green|is wet|swims"),
  ("it has a lid that opens", "swims|creaks|can swim|never swims|squirts water"),
  ("it has eyes that have lids", "lashes|a tail|no legs|green spots"),
  ("it has a tail with spots", "stripes|a horn|no legs"),
  ("it has eyes, round", "green|not white"),
  ("it lives in places that are cold", "wet|not hot|have trees|never swim"),
  ("it is made of wood that is hard", "brown|not white|furry|never swims"),
  ("it is a plant that makes you cold", "wet|not hot"),
  ("it eats birds whose wings are red", "green|have spots"),
  ("it hides when the sun is hot", "white|swims"),
  ("it makes you cold", "wet|not hot"),
  ("it makes you sleepy", "wet|not hot"),
  ("it turns things black", "soft|not white"),
  ("it can make you laugh", "swim|sing"),
  ("you can make it cold", "wet|not hot"),
  ("it has flippers instead of arms", "legs|a tail"),
  ("it has flippers in place of arms", "legs|a tail"),
  ("they keep you warm", "dry|wet"),
  ("fox cubs are small", "green|swim|have spots"),
  ("its seeds have wings", "fly|are green|green|a tail|have legs|never swim|they fly|no legs"),
  ("its tail is long", "green|is wet|has spots|never swims|can swim"),
  ("the males have antlers", "swim|are green|have legs|can't swim"),
  ("young ones are brown", "white|swim|have spots"),
  ("leaves are green", "fall|have spots"),
  ("people sit on it", "eat|are wet|never swim|have legs"),
  ("farmers groom it", "eat|never swim"),
  ("in winter people skate on it", "fall|are wet"),
  ("children ride it", "sing|have legs|can't swim"),
  ("a baby is called a foal", "swims|is wet|has spots"),
]

test "however a line goes on about something else, she learns no more than from its start" (
  picks: FewPicks,
  links: [u8; 3],
  is_second: Bool,
) {
  set_time_limit(120s)
  start = well_read()
  before = if is_second { "It has a mane. " } else { "" }
  joints: List<Text> = [" and ", ", ", " but ", " or ", ", and also "]
  for (opening, endings) in turns_to_others {
    var rest = ""
    for at, ending in picked(endings.split('|').map(ending => Text(ending)), picks) {
      rest.add(joints[Int(links[at]) % joints.size] + ending)
    }

    var short = copy start, long = copy start
    _ = talk(edit short, "teach a fox|{before}{opening}")
    reply = talk(edit long, "teach a fox|{before}{opening}{rest}")
    known = senses(short, "fox").map(fact => fact.0)
    gained = senses(long, "fox").map(fact => fact.0).filter(words => not known.has(words))

    // "Makes you cold or wet" does say that it may make you wet.
    strays = gained.filter(words => {
      not (words.has(' ') and known.last()?.cut_last(' ').0 == words.cut_last(' ').0)
    })

    expect (opening + rest, strays) == (opening + rest, [])
    expect reply.contains("I can't follow") or not gained.is_empty()
  }
}

test "a plant that makes you cold or wet isn't sometimes wet" {
  expect echo_of("a fern", "it is a plant that makes you cold or wet")
    .starts_with("So it is a plant that makes you cold (sometimes).\nI can't follow")
}

test "nor is a fox round for its eyes, nor does it fly for its seeds" {
  line = each("it has eyes, round or not white", "its seeds have wings, and also they fly")
  var host = well_read()
  _ = talk(edit host, "teach a fox|{line}")
  expect senses(host, "fox").all(fact => fact.0 == "an eye")
}

test "a part with a subject of its own teaches nothing, wherever it stands" {
  other = each([
    "children ride it",
    "farmers groom it",
    "birds nest in it",
    "a baby is called a foal",
    "the foal gallops",
    "its tail is long",
    "people eat apples",
    "those are green",
    "they are green",
    "that is long",
  ])
  for joint in [". ", "; ", ", ", " and ", " but "] {
    var host = well_read()
    reply = talk(edit host, "teach a pony|It has ears{joint}{other}. It is small")
    expect could_say(host, "pony") == ["have ears", "am small"] and reply.contains("I can't follow")
  }
}

test "what a part or something else lacks isn't what the thing lacks" {
  said = each("it has a tail", "it eats birds", "its seeds fly", "people ride it")
  var host = well_read()
  reply = talk(edit host, "teach a rat|{said} {each("without", "with no")} fur")
  expect not could_say(host, "rat").has("have no fur") and reply.contains("I can't follow")
}

test "she learns nothing of a part from a riddle that beats her" {
  var host = between_riddles()
  riddle = each("I have eyes that are round and not flat", "My seeds have wings and never run")
  _ = talk(edit host, "{riddle}. What am I?|a fox|yes")
  expect not could_say(host, "fox").any(line => line is "am not flat" | "never run")
}

test "what can only be the thing's own is still learned" {
  (line, sentences) = each([
    ("it has eyes that are round and is green", "it has eyes that are round|it is green"),
    ("it has eyes that are round and swims", "it has eyes that are round|it swims"),
    ("it makes you cold and is wet and hot", "it makes you cold|it is wet|it is hot"),
    ("it is a bird that is small and white", "it is a bird that is small|it is white"),
    ("it is made of wood and hot", "it is made of wood|it is hot"),
    ("it feels cold and hot", "it feels cold|it is hot"),
    ("it is hot when young and white when old", "it is hot when young|it is white when old"),
    ("it has eyes that are round and a tail", "it has eyes that are round|it has a tail"),
    ("it doesn't make you cold or hot", "it doesn't make you cold|it doesn't make you hot"),
    ("they make you cry and have legs", "it makes you cry|it has legs"),
    ("it has a mane. A long tail", "it has a mane|it has a long tail"),
    ("it has claws. Ghosts swim", "it has claws|it swims"),
    ("they have claws and they swim", "it has claws|it swims"),
    ("it swims in the sea without legs", "it swims in the sea|it has no legs"),
    ("its tail is long and it swims and sings", "it swims|it sings"),
    ("its tail is long. Has legs and swims", "it has legs|it swims"),
  ])
  expect taken_from(line).senses == taken_from(sentences).senses
}

test "what eats birds, which fly, doesn't fly" {
  var host = between_riddles()
  _ = talk(edit host, "teach a cat|it eats birds, which fly")
  expect could_say(host, "cat") == ["eat birds"]
}

test "a verb that may belong to something else gives her no line" {
  (pattern, kept) = each([
    ("it eats birds, which DO", "eat birds"),
    ("it eats birds, which hop and DO", "eat birds"),
    ("it follows people, who DO", "follow people"),
    ("it has a lid, which DOES", "have a lid"),
    ("it has a lid that opens and DOES", "have a lid that opens"),
    ("it eats mice that have fur and DO", "eat mice that have fur"),
    ("it looks like a bird that flies and DOES", "look like a bird that flies"),
    ("it is able to hop and DO", "am able to hop"),
    ("it never hops while it eats or DOES", "never hop while I eat"),
    ("no one can DO", ""),
    ("no birds can DO", ""),
  ])
  for (plain, third) in [
    ("swim", "swims"),
    ("have legs", "has legs"),
    ("never sing", "never sings"),
  ] {
    var host = with_listed_properties()
    reply = talk(edit host, "teach a cat|{pattern.replace("DOES", third).replace("DO", plain)}")
    expect could_say(host, "cat").join("|") == kept and reply.contains("I can't follow")
  }
}

test "a verb that can only be the thing's is learned" {
  (line, sentences) = each([
    ("it has claws that pinch and swims", "it has claws that pinch|it swims"),
    ("it has a lid that opens and it swims", "it has a lid that opens|it swims"),
    ("it has a lid that opens and a tail", "it has a lid that opens|it has a tail"),
    ("it is a bird that hops and swims", "it is a bird that hops|it swims"),
    ("it likes to hop and swims", "it likes to hop|it swims"),
    ("I belong to you and swim", "I belong to you|I swim"),
  ])
  expect taken_from(line) == taken_from(sentences)
}
