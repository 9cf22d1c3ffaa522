import ./lore

with Room = Player {}

// With these seeds, her first riddle is the one that's named.
const fish = 2    // a tail but no legs; a face but never smiles; bones; gills
const clock = 53  // hands but never claps; tells the time but never speaks; strikes
const bed = 9     // legs but never walks; a head but never thinks; a foot; soft

fn in_contest(names: Str, seed: Int) -> Keeper {
  var host = Keeper.new(lore.starting_stock(), seed)
  _ = host.talk("contest {names}")
  host
}

test "she gives the rules, the first line alone, and whose turn it is" {
  _ = in_contest("Ann, Bo and Cy", fish)
  expect Room.heard.starts_with("A contest of 6 riddles, then, for Ann, Bo and Cy.")
  expect Room.heard.contains("\nRiddle 1 of 6.\n")
  expect Room.heard.ends_with(
    "  I have a tail, but I have no legs.\nWhat am I?\nIt's Ann's turn, for 8 points.\n"
  )
  expect recited_in(Room.heard).size == 1
}

test "a pass or a hint takes a turn and brings the next line, and again brings none" {
  var host = in_contest("Ann, Bo", fish)
  expect host.talk(each("pass", "hint"))
    == "  I have a face, and yet I never smile.\nIt's Bo's turn, for 7 points.\n"
  expect host.talk("again")
    == "  I have a tail, but I have no legs.\n  I have a face, and yet I never smile.\n"
      + "It's Bo's turn, for 7 points.\n"
  expect host.talk("score")
    == "Scores: Ann 0, Bo 0.\nThis is riddle 1 of 4.\nIt's Bo's turn, for 7 points.\n"
}

test "a pass takes a turn even if she has nothing left to tell" {
  var host = Keeper.new(lore.parse("a comb", ["am flat\n  plainly: comb"], ""), 1)
  expect host.talk("contest Ann, Bo|pass")
    .ends_with(`worth telling. Guess, or say "give up".` + "\nIt's Bo's turn, for 7 points.\n")
}

test "a riddle that's given up or passed over is played, and she explains just what she told" {
  var host = in_contest("Ann, Bo", clock)
  reply = host.talk(each("give up|yes", "give up|pass|a clock|riddle", "riddle"))
  expect reply.contains(
    " was a clock.\n  I have hands: the pointers are its hands.\nThe rest is plain fact.\n"
      + "Scores: Ann 0, Bo 0.\n"
  )
  expect reply.contains("\nRiddle 2 of 4.\n") and reply.ends_with("It's Bo's turn, for 8 points.\n")
  expect host.talk("give up|score").ends_with("Scores: Ann 0, Bo 0.\nThat was riddle 2 of 4.\n")
}

test "a new riddle in place of the last ends the contest, and is told whole" {
  var host = in_contest("Ann", fish)
  after = host.talk("riddle|riddle").cut_text("The contest is over. Ann wins, with 0 points.\n").1
  expect recited_in(after else "").size >= 3 and host.contest is none
}

test "a contest that can't start changes nothing, and one that can gives her riddle away" {
  var host = asking_about("a clock")
  before = copy host.round
  for (line, reason) in [
    ("contest", "who's playing"),
    ("contest Ann, ann", "alike"),
    ("contest Ann Lee, Bo", "one word"),
    ("contest A, B, C, D, E, F, G", "room for six"),
  ] {
    expect host.talk(line).contains(reason) and host.round == before and host.contest is none
  }

  expect host.talk("contest Ann, Bo").starts_with("That one was a clock.\nA contest of 4 riddles")
  begun = copy host
  expect host.talk("contest Cy")
    == `There's a contest on already. To stop it, say "end contest".`
      + "\nIt's Ann's turn, for 8 points.\n"
  expect host.round == begun.round and host.contest == begun.contest
}

test "a contest may end early, with or without a riddle open" {
  var host = in_contest("Ann, Bo", clock)
  reply = host.talk(each("end contest", "give up|end contest"))
  expect reply.count("It was a clock.\n  I have hands: ") == 1
  expect reply.ends_with(
    "Scores: Ann 0, Bo 0.\nThe contest is over. Ann and Bo tie, and win with 0 points each.\n"
  )
  expect host.round is none and host.contest is none
  expect not host.talk("explain").contains("the time")
}

test "with no contest on, its commands only get a word on how to start one" {
  var host = asking_about_comb()
  expect host.talk(each("score", "pass", "end contest"))
    == `There's no contest on. To start one, name the climbers: "contest Ann, Bo and Cy".` + "\n"
  expect host.round == asking_about_comb().round
}

test "a contest waits while she has no riddle" {
  var host = Keeper.new(lore.parse("a comb", [], ""), 1)
  expect host.talk("contest Ann|score").ends_with("Riddle 1 of 2 is still to come.\n")
  expect host.talk("teach a comb|it is flat|done|yes").ends_with("It's Ann's turn, for 8 points.\n")
}

test "her help and her greeting tell of contests" {
  var host = well_read()
  help = host.talk("help")
  expect ["contest Ann", "pass:", "score:", "end contest:"].all(entry => help.contains(entry))
  Room.prepare([])
  host.keep_evening()
  expect Room.heard.contains(`say "contest"`)
}

test "a snake scores 2 and brings the gills, and a fish then wins 6" {
  var host = in_contest("Ann, Bo and Cy", fish)
  expect host.talk("a snake")
    .ends_with("  I have gills.\nAnn scores 2 points.\nIt's Bo's turn, for 7 points.\n")
  expect not Room.heard.contains("fish")
  expect host.talk("pass")
    == "  I have a face, though I never smile.\nIt's Cy's turn, for 6 points.\n"
  expect recited_in(host.talk("again")) == [
    "I have a tail, but I have no legs.",
    "I have gills.",
    "I have a face, though I never smile.",
  ]
  expect host.talk("a fish").contains(
    ": a fish.\nCy scores 6 points.\nEvery word was plain fact.\nScores: Cy 6, Ann 2, Bo 0.\n"
  )
  expect host.talk("yes").starts_with("Riddle 2 of 6.\n")
  expect Room.heard.ends_with("It's Bo's turn, for 8 points.\n") and host.solved == 1
}

test "a glove only scores once, and a watch wins for a clock" {
  var host = in_contest("Ann and Bo", clock)
  expect host.talk("a glove").contains("  I tell the time, and yet I never speak.\nAnn scores 2 ")
  reply = host.talk("a glove")
  expect reply.contains("You've earned another line:\n  I strike.\n")
    and not reply.contains("scores")
  expect host.talk("a watch").contains("Ann scores 6 points.\n")
  expect Room.heard.contains("Scores: Ann 8, Bo 0.\n") and host.stock.find("a watch") is none
}

test "she only asks a statue about the line that she has told, and a dropped guess is no turn" {
  var host = in_contest("Ann and Bo", clock)
  expect host.talk("a statue|never mind")
    .ends_with("Does it have hands?\nWe'll let it drop.\nIt's Ann's turn, for 8 points.\n")
  expect host.talk("a statue|no idea|no")
    .ends_with("the riddle stands.\nIt's Ann's turn, for 8 points.\n")

  reply = host.talk("a statue|yes|no")
  expect reply.lines().filter(line => line.ends_with("?"))
    == ["Does it have hands?", "Does it clap?"]
  expect reply.ends_with("Ann scores 2 points.\nIt's Bo's turn, for 7 points.\n")
  statue = host.stock.things[host.stock.find("a statue") else panic("it wasn't kept")]
  [line] = recited_in(reply) else panic("one line is told")
  expect not passes(statue, line, host.stock.vocabulary)
}

test "an armchair scores as a chair, a lesson takes no turn, and a bed is still worth 3" {
  var host = in_contest("Ann", bed)
  expect host.talk("an armchair").contains("  I have a head, and yet I never think.\nAnn scores 2 ")
  expect host.stock.find("an armchair") is none
  expect host.talk("score|teach a wasp|it stings|done")
    .ends_with("It's Ann's turn, for 7 points.\n")
  expect recited_in(host.talk("pass|pass|pass|pass|pass|pass"))[..2]
    == ["I have a foot.", "I am soft."]
  expect host.talk("a bed").contains("Ann scores 3 points.\n")
  expect Room.heard.contains("Scores: Ann 5.\n")
}

fn Keeper.answer(self) -> Name { @round?.riddle.answer.name else panic("no riddle") }

test "two climbers tie after four riddles, and her next is told whole" {
  var host = in_contest("Ann, Bo", fish)
  for opener in ["Bo", "Ann"] {
    expect host.talk("{host.answer()}|yes").ends_with("It's {opener}'s turn, for 8 points.\n")
  }

  expect host.talk("give up|yes").ends_with("It's Bo's turn, for 8 points.\n")
  expect host.talk("give up").contains(
    "Scores: Ann 8, Bo 8.\nThe contest is over. Ann and Bo tie, and win with 8 points each.\n"
  )
  expect recited_in(host.talk("riddle")).size >= 3 and Room.heard.ends_with("What am I?\n")
  expect host.talk("score").starts_with("There's no contest on. To start one")
}

test "the last riddle's points count toward the winner" {
  var host = in_contest("Ann, Bo", fish)
  _ = host.talk("riddle|riddle|riddle")
  expect host.talk(host.answer()).contains("The contest is over. Bo wins by 8 to 0.\n")
}

test "a lesson's second answer only makes a riddle grow once all of its lines are told" {
  var host = Keeper.new(few_things_lore(), 1)
  _ = host.talk("contest Ann|give up")
  host.begin_round(asking_about_comb().round?.riddle else panic("no riddle"))
  host.teach_rake_like_a_comb()
  expect recited_in(host.talk("again")) == ["I have teeth, but I never bite."]
  expect host.talk(each("pass", "a saw")).contains("so it has grown.\n")
  told = copy host.round?.riddle.lines else panic("no riddle")
  expect host.stock.things.filter(thing => lines.all_fit(told, thing)).map(thing => thing.name)
    == ["a comb"]
}

const tree_argument = "but it has hands because its leaves spread like them"

test "an argument scores once, for the climber who was turned down, and adds no line" {
  var host = in_contest("Ann and Bo", clock)
  reply = host.talk("a tree")
  expect reply.contains("A tree has no hands")
    and reply.ends_with("It's Bo's turn, for 7 points.\n")
  expect recited_in(reply) == ["I tell the time, and yet I never speak."]

  won = host.talk(tree_argument)
  expect won.ends_with("Ann scores 2 points.\nIt's Bo's turn, for 7 points.\n")
  expect not ["?", "time", "clock"].any(part => won.contains(part)) and recited_in(won) == []
  expect host.could_say("tree").has("have hands")
  expect host.talk(tree_argument)
    == "It's too late to argue for that guess.\nIt's Bo's turn, for 7 points.\n"
  expect host.talk("score").starts_with("Scores: Ann 2, Bo 0.\n")
}

test "an argument is too late once a turn is taken, or the riddle is over" {
  var host = in_contest("Ann and Bo", clock)
  _ = host.talk("a tree|{each("pass", "hint", "a watch", "give up", "riddle", "a watch|yes")}")
  before = copy host.contest
  _ = host.talk(tree_argument)
  expect host.contest == before and host.lessons.is_empty()
}

test "an argument is still in time after whatever takes no turn" {
  var host = in_contest("Ann and Bo", clock)
  between = each(
    "again",
    "score",
    "but|no",
    "but|never mind",
    "a statue|never mind",
    "a statue|no idea|no|no idea|no",
    "teach a wasp|it stings|done",
    "What has teeth?|yes",
    "contest Cy",
  )
  expect host.talk("a tree|{between}|{tree_argument}")
    .ends_with("Ann scores 2 points.\nIt's Bo's turn, for 7 points.\n")
}

test "an argument is for the latest guess, and for whoever made it" {
  var host = in_contest("Ann, Bo, Cy", fish)
  expect host.talk("a comb|a kettle|but").contains("Convince me that it has a tail.")
  expect host.talk("give up|end contest").contains("Scores: Ann 0, Bo 0, Cy 0.")

  host = in_contest("Ann, Bo, Cy", clock)
  reply = host.talk("a river|a tree|but|its leaves spread like them|its rings count the years")
  expect reply.contains("You have 2 clues to win for a tree, then.")
  expect reply.ends_with("Bo scores 2 points.\nIt's Cy's turn, for 6 points.\n")
}
