// Her riddles, from the first line to the answer.
part of keeper

type Round { riddle: Riddle, rejection: Rejection? = none }

fn recite(riddle: Riddle, from: Size = 0) {
  for line in riddle.verse()[from..] { Room.recite(line) }
}

fn Keeper.riddle_about(edit self, at: Size) -> Riddle? {
  require at < @stock.things.size

  riddles.compose(@stock, at, edit @rng, lore_size: @lore.things.size)
}

// Composes a riddle about something that she hasn't used yet, if there's any such thing.
fn Keeper.fresh_riddle(edit self) -> Riddle? {
  var order = List.filled_by(@stock.things.size, at => at)
  @rng.shuffle(edit order)

  // What she's been taught would seldom come up among so much else, so it often goes first.
  favors_taught = @rng.below(3) == 0
  order.sort_by(
    at => (@asked.has(@stock.things[at].name), favors_taught and at < @lore.things.size)
  )
  for at in order {
    if @riddle_about(at) is some(riddle) { return riddle }
  }

  none
}

fn Keeper.begin_round(edit self, take riddle: Riddle) {
  @asked.add(riddle.answer.name)
  recite(riddle)
  Room.say("What am I?")
  @round = Round { riddle }
}

fn Keeper.ask_new_riddle(edit self) {
  if @round.take() is some(round) {
    Room.say("That one was {round.riddle.answer.name}.")
    @last_riddle = round.riddle
  }

  riddle = @fresh_riddle() else return Room.say("I can't tell one thing from another any more.")
  Room.say(@one_of(["Try this one.", "Here's one.", "Listen, now.", "She thinks a moment."]))
  @begin_round(riddle)
}

// Tells her open riddle from one of its lines on. A lesson may have given it a second answer, which
// is a fair guess until the player has heard the line that rules it out.
fn retell(edit riddle: Riddle, from: Size, stock: Stock, edit rng: Rng) {
  size = riddle.lines.size
  riddle.narrow(stock, edit rng)
  recite(riddle, from)
  if riddle.lines.size > size {
    Room.say("Something that you've taught me fitted it too, so it has grown.")
  }
}

fn Keeper.repeat_riddle(edit self) {
  edit round = @round else return @nudge()
  retell(edit round.riddle, 0, @stock, edit @rng)
}

fn Keeper.give_hint(edit self) {
  edit round = @round else return @nudge()
  told = round.riddle.lines.size
  if round.riddle.add_hint(@stock, edit @rng) {
    retell(edit round.riddle, told, @stock, edit @rng)
  } else {
    Room.say(`I've told you all that's worth telling. Guess, or say "give up".`)
  }
}

fn explain(riddle: Riddle) {
  meanings = riddles.double_meanings(lines.clues_of(riddle.lines), riddle.answer)
  for meaning in meanings { Room.recite("I {meaning.clue.after_i()}: {meaning.reason}.") }
  Room.say(
    if meanings.is_empty() { "Every word was plain fact." } else { "The rest is plain fact." }
  )
}

fn Keeper.explain_last_riddle(self) {
  if @round is not none {
    return Room.say(`Not until the answer's out. To hear it now, say "give up".`)
  }

  riddle = @last_riddle else return @nudge()
  Room.say("It was {riddle.answer.name}.")
  explain(riddle)
}

fn Keeper.end_round(edit self) {
  round = @round.take() else panic("only an open round is ended")
  explain(round.riddle)
  @last_riddle = round.riddle
  Room.say(@one_of(["Another?", "Shall I make another?", "The night's young. Another?"]))
}

fn Keeper.give_answer(edit self) {
  round = @round else return @nudge()
  Room.say("It was {round.riddle.answer.name}.")
  @end_round()
}
