import system { FakeDisk }
import ./lore

with Room = Player {}

test "an argument is judged by the lines that came before the guess" {
  var host = asking_about_comb()
  _ = host.talk("a saw")
  reply = host.talk("but it is flat!|it's cut from a sheet of steel")
  expect reply.starts_with("Convince me that it is flat.")
    and reply.contains("a saw fits every line")

  // A saw now fits all that she can say of a comb, so she has no fair riddle about one.
  expect riddles.compose(host.stock, 0, edit host.rng) is none
}

test "an objection may bring its own reason" {
  var host = asking_about_comb()
  expect host.talk("a saw|but it's flat because it's a sheet").contains("so you win")
  expect host.stock.things[1].facts.values().has(:figuratively("it's a sheet"))
}

test "a reason for some other clue doesn't win the point" {
  var host = asking_about_comb()
  _ = host.talk("a saw")
  expect host.talk("but it has teeth because it cuts").starts_with("Convince me that it is flat.")
}

test "every failed clue has to be won, and a lost argument teaches her nothing" {
  var host = asking_about_comb()
  before = copy host.stock.things
  reply = host.talk("a river|but|its rocks are like teeth|no")
  expect reply.contains("You have 2 points") and reply.ends_with("Then my ruling stands.\n")
  expect host.stock.things == before and host.solved == 0
}

test "she stands firm on plain fact" {
  var host = asking_about_comb()
  expect host.talk("but").starts_with("Make a guess first")
  expect host.talk("a dog|but mine doesn't")
    .ends_with("I said that I never bite, and a dog bites, in the plainest sense.\n")
  expect host.talk("a yew|but").contains("I told you: You'll find the letter")
}

test "a bare contradiction is no argument" {
  var host = asking_about_comb()
  reply = host.talk("a plate|no|but|it just does|{each("yes", "It has teeth!")}")
  expect reply.contains("I have to be able to explain it.\nNot literally")
  expect host.solved == 0
}

test "a hedge or a denial counts when it comes before because" {
  expect flatness_after("a saw|but {each("sometimes", "it often is")} because it's a sheet")
    == [:sometimes]
  expect flatness_after("a saw|but {each("it isn't", "it was never flat")} because it's bent") == []
}

// Ann's glove has been turned down for "I tell the time, but I never speak", and it's Bo's turn.
fn glove_turned_down(notebook_path: Path? = none) -> Keeper {
  var host = Keeper.new(lore.starting_stock(), 63, notebook_path)
  _ = host.talk("riddle|contest Ann and Bo|a glove")
  host
}

test "giving in wins no argument, and the next climber's answer is his own"
    with Fs, Disk, FileInfo, FileControl = FakeDisk.new() {
  var host = glove_turned_down("book")
  reply = host.talk("but why?|I give in|fair enough|sorry|a clock")
  expect reply.count("Convince me that it tells the time.") == 4 and reply.count(`"because"`) == 3
  expect reply.contains("Bo scores 7 points.\n") and reply.contains("Scores: Bo 7, Ann 0.\n")
  expect host.stock == host.lore and notebook.read("book") == []
}

test "a reason wins an argument, with or without because" {
  var host = glove_turned_down()
  expect host.talk("but why?|{each("because ", "")}it has a watch sewn on")
    .ends_with("Ann scores 2 points.\nIt's Bo's turn, for 7 points.\n")
  expect senses(host, "glove").has(("tell the time", :figuratively("it has a watch sewn on")))
}

// None of these opens a reason, is a command, or names a thing that she knows.
const remarks: List<Text> = [
  "I give in",
  "fair enough",
  "sorry",
  "you win",
  "my mistake",
  "pigs might fly",
  "definitely",
  "well",
  "in a way",
  "but",
  "a goose",
  "people wear watches",
  "oh all right",
  "gloved hands do",
]

test "whatever doesn't open as a reason does, she asks again, and nothing changes" (
  picks: FewPicks,
) {
  start = glove_turned_down()
  parts = picked(remarks, picks)
  remark = parts.join(", ")
  for pattern in ["REMARK", "yes, REMARK", "usually REMARK", "REMARK because it has a watch"] {
    // "Yes, definitely" is still a bare yes, and "usually but" a bare hedge. They're tried below.
    if parts.all(
      part => (pattern[..], part[..]) is ("yes, REMARK", "definitely") | ("usually REMARK", "but")
    ) {
      continue
    }

    var host = copy start
    reply = host.talk("but|{pattern.replace("REMARK", remark)}")
    expect reply.count("Convince me") == 2 and reply.contains(`Start with "because"`)
    expect host.stock == start.stock and host.lessons.is_empty() and host.contest == start.contest
  }
}

test "each thing that she knows, named in an argument, is just the next guess" {
  set_time_limit(120s)
  pattern = each("NAME", "Is it NAME?", "it's NAME", "maybe NAME")
  start = glove_turned_down()
  for name in start.stock.things.map(thing => thing.name) + ["a spud", "clocks"] {
    var arguer = copy start, guesser = copy start
    line = pattern.replace("NAME", name)
    expect arguer.talk("but|{line}").cut('\n').1 == guesser.talk(line)
    expect arguer.stock == guesser.stock and arguer.contest == guesser.contest
  }
}

// Returns what Ann has scored by an argument, and the senses in which a glove then tells the time.
fn argued(script: Str) -> (Int, List<Sense>) {
  var host = glove_turned_down()
  _ = host.talk(script)
  senses = host.lessons.flat_map(lesson => lesson.facts).map(fact => fact.sense)
  (host.contest?.climbers[0].points else panic("no contest"), senses)
}

test "a sentence with any of the right openings is a reason, and a mere opening is not" {
  for reason in [
    "Its cuff has a watch",
    "it's fitted with a watch",
    "it is cold",
    "they have watches",
    "they're sold with watches",
    "their cuffs have watches",
    "a glove has a watch",
    "The glove's cuff has a watch",
    "gloves have watches",
  ] {
    expect argued("but|{reason}") == (2, [:figuratively(reason)])
  }

  for opening in ["because", "it", "its", "they", "its fine", "their cuffs", "the glove's"] {
    expect argued("but|{opening}").1 == []
  }
}

test "a bare yes, no or hedge needs no opening" {
  for reply in ["yes", "yes, it does", "yes, definitely", "it tells the time"] {
    expect argued("but|{reply}") == (2, [:plainly])
  }

  for reply in ["sometimes", "yes, usually", "usually but", "only now and then", "some do"] {
    expect argued("but|{reply}") == (2, [:sometimes])
  }

  for reply in ["no", "no, it doesn't", "maybe", "no idea"] {
    expect glove_turned_down().talk("but|{reply}").contains("Then my ruling stands.")
  }
}

test "an argument that calls the guess by its name goes as one that calls it it" {
  script = each([
    "but|IT can't tell the time",
    "but|because IT doesn't tell the time",
    "but|IT sometimes tells the time",
    "but because IT never tells the time",
    "but IT has fingers because it is shaped like a hand",
    "but IT tells the time because it has a watch",
  ])
  (points, senses) = argued(script.replace("IT", "it"))
  for name in ["a glove", "the glove"] {
    expect argued(script.replace("IT", name)) == (points, senses)
  }
}
