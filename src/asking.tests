import ./lore

with Room = Player {}

test "the right guess ends the riddle, and she explains it" {
  var host = asking_about_comb()
  expect host.talk("again") == "  I have teeth, but I never bite.\n  I am flat.\n"
  expect not host.talk("explain").contains("prongs")
  expect host.talk("Is it combs?").contains(": a comb.\n  I have teeth: its prongs are teeth.\n")
  expect host.round is none and host.solved == 1
  expect host.talk("explain").starts_with("It was a comb.\n  I have teeth: its prongs")
}

test "giving up or moving on lets the answer out" {
  var host = asking_about_comb()
  expect host.talk(each("give up", "another")).contains(" was a comb.\n")
  expect host.solved == 0
}

test "she goes through her whole stock before she repeats an answer" {
  var host = Keeper.new(lore.starting_stock(), 1)
  for _ in 0..host.stock.things.size { _ = host.talk("riddle") }
  expect host.asked.size == host.stock.things.size
  expect host.talk("riddle").contains("What am I?")
}

test "a taught thing's riddle rules out what she can, and doesn't rest on what she never asked" {
  var host = Keeper.new(lore.starting_stock(), each(0..8))
  lesson = "it grunts, hauls salt, wears tassels and butts strangers. It has teeth. It never flies"
  reply = host.talk("teach a yak|{lesson}|done" + "|no idea".repeat(max_follow_ups))
  verse = reply.cut_text("next party:").1 else panic("no riddle")
  heard = reading.read(host.stock.vocabulary, verse).clues()
  left = host.stock.things.filter(thing => heard.all(clue => thing.standing(clue) != :ruled_out))
  expect not left.any(thing => thing.name is "a stone" | "a raven")

  // She has no way to tell whether a cow does all that, so she asks if one is guessed.
  expect left.any(thing => thing.name == "a cow")
}

test "a lesson about something else makes her own riddles no longer" {
  var fresh = well_read(), taught = well_read()
  _ = taught.talk("teach a yak|it has legs")
  for at in 0..fresh.stock.things.size {
    expect taught.riddle_about(at)?.lines == fresh.riddle_about(at)?.lines
  }
}

test "if a lesson gives her open riddle a second answer, it grows when she next tells any of it" {
  var host = asking_about_comb()
  host.teach_rake_like_a_comb()
  reply = host.talk(each("again", "a dog"))
  told = copy host.round?.riddle.lines else panic("no riddle")
  expect host.stock.things.filter(thing => lines.all_fit(told, thing)).map(thing => thing.name)
    == ["a comb"]
  expect reply.contains("  {told[told.size - 1].text(told.size - 1)}\n")
  expect host.talk("a rake").contains("You've earned another line")
}

test "she says why the riddle has grown, and only when it has" {
  var host = asking_about_comb()
  host.teach_rake_like_a_comb()
  expect host.talk("again").ends_with("so it has grown.\n")
  expect not host.talk("again").contains("grown") and host.round?.riddle.lines.size == 3
}

test "until the player has heard a further line, the second answer wins" {
  var host = asking_about_comb()
  host.teach_rake_like_a_comb()
  expect host.talk("a rake").contains("a rake fits every line that you had, so you win")
}

test "a hint leaves her riddle with one answer too" {
  var host = well_read()
  _ = host.talk("riddle")
  answer = copy host.round?.riddle.answer else panic("no riddle")
  var twin = Thing.new("a twin")
  for property, sense in answer.facts { _ = twin.learn(Fact { property, sense }) }
  host.remember(twin)
  expect host.talk("hint").ends_with("so it has grown.\n")
  expect host.talk("a twin").contains("You've earned another line")
}

test "a riddle that's passed over isn't explained, and an open one is only once it's given up" {
  var host = after_first_riddle(clock_seed)
  expect host.talk("riddle").starts_with("That one was a clock.\nHere's one.\n  I drink, but ")
  expect host.talk("explain").starts_with("Not until the answer's out.")

  explanation = "It was a lantern.\n  I drink: it draws oil up the wick.\n"
    + "  I breathe: a flame has to draw air, or it smothers.\n"
    + "  I fill a room: its light reaches every corner.\nThe rest is plain fact.\n"
  expect host.talk("give up").starts_with(explanation) and host.talk("explain") == explanation
}
