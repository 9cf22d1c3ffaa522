import system { FakeDisk }
import ./lore

with Room = Player {}

// Ann's glove has been turned down for "I tell the time, but I never speak", and it's Bo's turn.
fn glove_turned_down(notebook_path: Path? = none) -> Keeper {
  var host = Keeper.new(lore.starting_stock(), 63, notebook_path)
  _ = host.talk("riddle|contest Ann and Bo|a glove")
  host
}

test "giving in wins no argument, and the next climber's answer is his own"
    with Fs, Disk, FileInfo, FileControl = FakeDisk.new() {
  var host = glove_turned_down("book")
  reply = host.talk("but why?|I give in|fair enough|sorry|a clock")
  expect reply.count("Convince me that it tells the time.") == 4 and reply.count(`"because"`) == 3
  expect reply.contains("Bo scores 7 points.\n") and reply.contains("Scores: Bo 7, Ann 0.\n")
  expect host.stock == host.lore and notebook.read("book") == []
}

test "a reason wins an argument, with or without because" {
  var host = glove_turned_down()
  expect host.talk("but why?|{each("because ", "")}it has a watch sewn on")
    .ends_with("Ann scores 2 points.\nIt's Bo's turn, for 7 points.\n")
  expect host.senses("glove").has(("tell the time", :figuratively("it has a watch sewn on")))
}
