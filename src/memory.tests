import system { FakeDisk }

with Room = Player {}

test "she forgets what she was taught, but not mid-riddle, and not what she knew" {
  var host = asking_about_comb()
  before = copy host.stock.things
  _ = host.talk("teach a rake|it gathers hay|done|teach a hound|it barks|done")
  expect host.talk("forget the rake").starts_with("Not in the middle of a riddle")
  _ = host.talk("give up|forget the rake|forget hounds")
  expect host.stock.things == before
  expect host.talk("forget the dog").contains("what I know I keep")
}

test "whatever is said, she knows the next evening just what she knew at bedtime" (
  evening: Exchanges,
) with Fs, Disk, FileInfo, FileControl = FakeDisk.new() {
  var host = Keeper.new(few_things_lore(), 1, "book")
  for exchange in evening {
    _ = host.talk(exchange.text())
    next = Keeper.new(few_things_lore(), 1, "book")
    expect next.stock == host.stock and not host.has_lost_notes
  }
}

test "forgetting a thing leaves all that she knows of the others" (evening: Exchanges) {
  var taught = asking_about_comb()
  for exchange in evening { _ = taught.talk(exchange.text()) }
  for name in few_names {
    var host = copy taught
    _ = host.talk("give up|forget {name}")
    others =
      taught.stock.things.filter(thing => taught.stock.find(thing.name) != taught.stock.find(name))
    expect host.stock.things.filter(thing => host.stock.find(thing.name) != host.stock.find(name))
      == others
  }
}
