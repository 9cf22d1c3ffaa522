import ./lore

with Room = Player {}

// With these seeds, her first riddle is the one that's named.
const fish = 2    // a tail but no legs; a face but never smiles; bones; gills
const clock = 53  // hands but never claps; tells the time but never speaks; strikes
const bed = 9     // legs but never walks; a head but never thinks; a foot; soft

fn in_contest(names: Str, seed: Int) -> Keeper {
  var host = Keeper.new(lore.starting_stock(), seed)
  _ = host.talk("contest {names}")
  host
}

test "she gives the rules, the first line alone, and whose turn it is" {
  _ = in_contest("Ann, Bo and Cy", fish)
  expect Room.heard.starts_with("A contest of 6 riddles, then, for Ann, Bo and Cy.")
  expect Room.heard.contains("\nRiddle 1 of 6.\n")
  expect Room.heard.ends_with(
    "  I have a tail, but I have no legs.\nWhat am I?\nIt's Ann's turn, for 8 points.\n"
  )
  expect recited_in(Room.heard).size == 1
}

test "a pass or a hint takes a turn and brings the next line, and again brings none" {
  var host = in_contest("Ann, Bo", fish)
  expect host.talk(each("pass", "hint"))
    == "  I have a face, and yet I never smile.\nIt's Bo's turn, for 7 points.\n"
  expect host.talk("again")
    == "  I have a tail, but I have no legs.\n  I have a face, and yet I never smile.\n"
      + "It's Bo's turn, for 7 points.\n"
  expect host.talk("score")
    == "Scores: Ann 0, Bo 0.\nThis is riddle 1 of 4.\nIt's Bo's turn, for 7 points.\n"
}

test "a pass takes a turn even if she has nothing left to tell" {
  var host = Keeper.new(lore.parse("a comb", ["am flat\n  plainly: comb"], ""), 1)
  expect host.talk("contest Ann, Bo|pass")
    .ends_with(`worth telling. Guess, or say "give up".` + "\nIt's Bo's turn, for 7 points.\n")
}

test "a riddle that's given up or passed over is played, and she explains just what she told" {
  var host = in_contest("Ann, Bo", clock)
  reply = host.talk(each("give up|yes", "give up|pass|a clock|riddle", "riddle"))
  expect reply.contains(
    " was a clock.\n  I have hands: the pointers are its hands.\nThe rest is plain fact.\n"
      + "Scores: Ann 0, Bo 0.\n"
  )
  expect reply.contains("\nRiddle 2 of 4.\n") and reply.ends_with("It's Bo's turn, for 8 points.\n")
  expect host.talk("give up|score").ends_with("Scores: Ann 0, Bo 0.\nThat was riddle 2 of 4.\n")
}

test "a new riddle in place of the last ends the contest, and is told whole" {
  var host = in_contest("Ann", fish)
  after = host.talk("riddle|riddle").cut_text("The contest is over. Ann wins, with 0 points.\n").1
  expect recited_in(after else "").size >= 3 and host.contest is none
}

test "a contest that can't start changes nothing, and one that can gives her riddle away" {
  var host = asking_about("a clock")
  before = copy host.round
  for (line, reason) in [
    ("contest", "who's playing"),
    ("contest Ann, ann", "alike"),
    ("contest Ann Lee, Bo", "one word"),
    ("contest A, B, C, D, E, F, G", "room for six"),
  ] {
    expect host.talk(line).contains(reason) and host.round == before and host.contest is none
  }

  expect host.talk("contest Ann, Bo").starts_with("That one was a clock.\nA contest of 4 riddles")
  begun = copy host
  expect host.talk("contest Cy")
    == `There's a contest on already. To stop it, say "end contest".`
      + "\nIt's Ann's turn, for 8 points.\n"
  expect host.round == begun.round and host.contest == begun.contest
}

test "a contest may end early, with or without a riddle open" {
  var host = in_contest("Ann, Bo", clock)
  reply = host.talk(each("end contest", "give up|end contest"))
  expect reply.count("It was a clock.\n  I have hands: ") == 1
  expect reply.ends_with(
    "Scores: Ann 0, Bo 0.\nThe contest is over. Ann and Bo tie, and win with 0 points each.\n"
  )
  expect host.round is none and host.contest is none
  expect not host.talk("explain").contains("the time")
}

test "with no contest on, its commands only get a word on how to start one" {
  var host = asking_about_comb()
  expect host.talk(each("score", "pass", "end contest"))
    == `There's no contest on. To start one, name the climbers: "contest Ann, Bo and Cy".` + "\n"
  expect host.round == asking_about_comb().round
}

test "a contest waits while she has no riddle" {
  var host = Keeper.new(lore.parse("a comb", [], ""), 1)
  expect host.talk("contest Ann|score").ends_with("Riddle 1 of 2 is still to come.\n")
  expect host.talk("teach a comb|it is flat|done|yes").ends_with("It's Ann's turn, for 8 points.\n")
}

test "her help and her greeting tell of contests" {
  var host = well_read()
  help = host.talk("help")
  expect ["contest Ann", "pass:", "score:", "end contest:"].all(entry => help.contains(entry))
  Room.prepare([])
  host.keep_evening()
  expect Room.heard.contains(`say "contest"`)
}
