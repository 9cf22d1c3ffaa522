// Her riddles, from the first line to the answer.
part of keeper

type Round { riddle: Riddle, rejection: Rejection? = none }

fn recite(riddle: Riddle, from: Size = 0) {
  require from <= riddle.lines.size
  claim Room.recite.calls.size == riddle.lines.size - from
  claim every at, call in Room.recite.calls {
    call.args.line == riddle.lines[from + at].text(from + at)
  }

  for line in riddle.verse()[from..] { Room.recite(line) }
}

// Whether she has just recited all of a riddle, or all that it has gained since an earlier round.
spec fn was_told(riddle: Riddle, earlier: Round?) -> Bool {
  last recite(told, from) returned _
    and identical(told, riddle)
    and (from == 0
      or (earlier is some(round)
        and riddle.grew_from(round.riddle)
        and from == round.riddle.lines.size))
}

// Whether her open riddle is as it was and she has told none, or else she has just told what's new
// in it, and it has one answer if it's finished. So its lines are always the ones that the player
// has heard.
spec fn Keeper.has_told_fairly(self, earlier: Round?) -> Bool {
  if @round is some(round) {
    (recite never called and identical(round.riddle, earlier?.riddle))
      or (was_told(round.riddle, earlier) and round.riddle.is_fair_in(@stock))
  }
}

fn Keeper.riddle_about(edit self, at: Size) -> Riddle? {
  require at < @stock.things.size
  claim if result is some(riddle) { riddle.is_fresh() and riddle.has_one_answer_in(@stock) }
  claim if riddles.stands_out(@stock, at) { result is not none }
  claim identical(self, Keeper { ..old self, rng: @rng })

  riddles.compose(@stock, at, edit @rng, lore_size: @lore.things.size)
}

// Whether there's no thing that she can tell from the rest.
spec fn Keeper.has_no_riddle(self) -> Bool {
  every at in 0..@stock.things.size { not riddles.stands_out(@stock, at) }
}

// Composes a riddle about something that she hasn't used yet, if there's any such thing.
fn Keeper.fresh_riddle(edit self) -> Riddle? {
  claim if result is some(riddle) { riddle.is_fresh() and riddle.has_one_answer_in(@stock) }

  claim if result is none { @has_no_riddle() }

  var order = List.filled_by(@stock.things.size, at => at)
  @rng.shuffle(edit order)

  // What she's been taught would seldom come up among so much else, so it often goes first.
  favors_taught = @rng.below(3) == 0
  order.sort_by(
    at => (@asked.has(@stock.things[at].name), favors_taught and at < @lore.things.size)
  )
  for tried, at in order {
    invariant every passed in order[..tried] { not riddles.stands_out(@stock, passed) }

    if @riddle_about(at) is some(riddle) { return riddle }
  }

  none
}

fn Keeper.begin_round(edit self, take riddle: Riddle) {
  proved require riddle.is_fresh() and riddle.has_one_answer_in(@stock)
  claim @round is some(round) and (@contest is none or round.riddle.lines.size == 1)
  claim @has_told_fairly(none)

  @asked.add(riddle.answer.name)
  if @contest is not none { riddle.hold_back() }
  recite(riddle)
  Room.say("What am I?")
  @round = Round { riddle }
}

// Puts her open riddle away once its answer has been said, where "explain" can find it.
fn Keeper.close_round(edit self, is_explained: Bool = true) {
  round = @round.take() else panic("only an open round is closed")
  if is_explained { explain(round.riddle) }
  @last_riddle = round.riddle
}

// Lets out the answer of any open riddle, to make way for another.
fn Keeper.give_away(edit self) {
  claim @round is none and @keeps_scores_of(old @contest)
  claim if old @round is none or old @contest is none { @contest == old @contest }

  round = @round else return
  Room.say("That one was {round.riddle.answer.name}.")
  @close_round(is_explained: @contest is not none)
  @count_riddle()
}

fn Keeper.ask_new_riddle(edit self) {
  claim @round is not none or @has_no_riddle()
  claim @keeps_scores_of(old @contest)
  claim if old @round is none or old @contest is none { @contest == old @contest }
  claim @has_told_fairly(old @round)

  @give_away()
  riddle = @fresh_riddle() else return Room.say("I can't tell one thing from another any more.")
  if @contest is some(contest) {
    Room.say("Riddle {contest.played + 1} of {contest.riddle_count()}.")
  }

  Room.say(@one_of(["Try this one.", "Here's one.", "Listen, now.", "She thinks a moment."]))
  @begin_round(riddle)
}

// Tells her open riddle from one of its lines on. A lesson may have given it a second answer, which
// is a fair guess until the player has heard the line that rules it out. One that isn't finished
// may well have several.
fn retell(edit riddle: Riddle, from: Size, stock: Stock, edit rng: Rng) {
  proved require riddle.is_true_in(stock)
  claim riddle.goes_on_from(old riddle) and riddle.is_fair_in(stock)
  claim if not (old riddle).is_finished() { identical(riddle, old riddle) }
  claim last recite(told, start) returned _ and identical(told, riddle) and start == from

  size = riddle.lines.size
  if riddle.is_finished() { riddle.narrow(stock, edit rng) }
  recite(riddle, from)
  if riddle.lines.size > size {
    Room.say("Something that you've taught me fitted it too, so it has grown.")
  }
}

fn Keeper.repeat_riddle(edit self) {
  claim @has_told_fairly(old @round)

  // This gives away no untold line.
  claim if old @round is some(was) and not was.riddle.is_finished() {
    identical(@round, old @round)
  }

  edit round = @round else return @nudge()
  retell(edit round.riddle, 0, @stock, edit @rng)
}

fn Keeper.give_hint(edit self) {
  claim @has_told_fairly(old @round)
  claim if old @round is none {
    @contest == old @contest
  } else {
    @has_counted(:pass, old @contest)
  }

  edit round = @round else return @nudge()
  told = round.riddle.lines.size
  if round.riddle.add_hint(@stock, edit @rng) {
    retell(edit round.riddle, told, @stock, edit @rng)
  } else {
    Room.say(`I've told you all that's worth telling. Guess, or say "give up".`)
  }

  @count_turn(:pass)
}

fn explain(riddle: Riddle) {
  meanings = riddles.double_meanings(lines.clues_of(riddle.lines), riddle.answer)
  for meaning in meanings { Room.recite("I {meaning.clue.after_i()}: {meaning.reason}.") }
  Room.say(
    if meanings.is_empty() { "Every word was plain fact." } else { "The rest is plain fact." }
  )
}

fn Keeper.explain_last_riddle(self) {
  if @round is not none {
    return Room.say(`Not until the answer's out. To hear it now, say "give up".`)
  }

  riddle = @last_riddle else return @nudge()
  Room.say("It was {riddle.answer.name}.")
  explain(riddle)
}

fn Keeper.end_round(edit self) {
  claim @round is none and @solved == old @solved

  @close_round()
  @count_riddle()
  Room.say(@one_of(["Another?", "Shall I make another?", "The night's young. Another?"]))
}

fn Keeper.give_answer(edit self) {
  claim @round is none and @keeps_scores_of(old @contest)

  round = @round else return @nudge()
  Room.say("It was {round.riddle.answer.name}.")
  @end_round()
}
