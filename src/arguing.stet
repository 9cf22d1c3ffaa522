// The player may dispute a guess that she has turned down.
part of keeper

// A guess is argued against the lines that had been told when it was made. The line that it earned
// was chosen to rule it out, so it would be unfair to count that.
type Rejection { guess: Thing, lines_heard: Size }

spec fn Round.lines_before(self, rejection: Rejection) -> [Line] {
  @riddle.lines.first_items(rejection.lines_heard)
}

// Returns why no double meaning could save the guess, if that's so.
fn beyond_argument(guess: Thing, told: [Line]) -> Text? {
  // That's when a line denies a plain fact about it, or is about the answer's name.
  claim (result is not none) == any line in told {
    (line.clues().is_empty() and line.rules_out(guess))
      or any clue in line.clues() { clue.is_denial and guess.sense(clue.property) == :plainly }
  }

  for line in told {
    if line.clues().is_empty() and line.rules_out(guess) { return "I told you: {line.text(0)}" }
    for clue in line.clues() {
      if clue.is_denial and guess.standing(clue) == :ruled_out {
        return "I said that I {clue.after_i()}, and {guess.name} {clue.opposite().after_it()}, "
          + "in the plainest sense."
      }
    }
  }

  none
}

// Returns the sense that's argued for in a line such as "it has teeth because its cogs do", unless
// the line denies the clue or is about some other one.
fn Keeper.sense_argued(self, guess: Name, line: Str, clue: Clue) -> Sense? {
  (point, explanation) = line.cut_text("because ")
  reason = try replies.reason_in(try explanation)
  argued = reading.read(@stock.vocabulary, subjects.with_pronouns([guess], point)).statements
  if argued.is_empty() {
    said = hedges.take_out(english.words(point))
    if said.had_hedge { return :sometimes }
    if english.has_denial(said.words) { return none }
  } else if (try argued.first_where(statement => statement.clue == clue)).is_hedged {
    return :sometimes
  }

  replies.sense_for_guess(@stock, guess, reason, clue.property)
}

// Hears the player out on one clue that the guess fails. Returns whether she's persuaded.
fn concede(stock: Stock, edit guess: Thing, clue: Clue, offered: Sense?) -> Bool {
  proved require not clue.is_denial  // or the player's "yes" would be taken the wrong way
  claim guess.grew_from(old guess)
  claim if succeeds and result { guess.fits(clue) }

  // If the objection brought no reason, it takes a reply that she could take as one.
  claim if succeeds and result and offered is none { prompts.convince_me returned some(_) }

  // She always gives way to a double meaning.
  claim if offered is some(:figuratively(_)) { succeeds and result }
  claim if succeeds and offered is none and prompts.convince_me returned some(:figuratively(_)) {
    result
  }

  sense = offered else prompts.convince_me(stock, guess.name, clue.property) else return false
  uptake = take_fact(stock.vocabulary, edit guess, Fact { property: clue.property, sense })
  if uptake == :clashed { return false }
  if uptake == :unmoved and sense != :surely_not {
    Room.say("Not literally, I'm sure of that. It would take a double meaning.")
  }

  guess.fits(clue)
}

// Whether an argument has just won the riddle or, in a contest, has scored and left it as it was.
spec fn Keeper.has_given_way(self, earlier: Keeper) -> Bool {
  match earlier.contest {
    some(was) => @contest is some(now)
      and now.is_after_argument(was)
      and identical(@round, earlier.round)
      and @solved == earlier.solved
    none => @has_accepted(earlier)
  }
}

// Whether a contest has had a further turn, or a won argument, since a guess was turned down.
fn Keeper.is_too_late_to_argue(self) -> Bool {
  @contest is some(contest) and contest.arguer is none
}

// In a contest the riddle goes on, and the line that the guess earned already rules it out.
fn Keeper.give_way(edit self, guess: Thing) {
  proved require @stock.has_all_of(guess) and not @is_too_late_to_argue()
  claim @has_given_way(old self)

  edit contest = @contest else return @accept(guess)
  Room.say("Fair's fair: {guess.name} fits every line that you had, though it isn't my answer.")
  announce(contest.win_argument())
}

fn Keeper.hear_objection(edit self, objection: Str) {
  // Either the player wins, or her ruling stands and she has learned nothing.
  claim @has_given_way(old self)
    or (identical(@round, old @round)
      and identical(@stock, old @stock)
      and @solved == old @solved
      and @contest == old @contest)

  // They only win with the guess that she turned down, if it now fits each line that came before
  // it.
  claim before Keeper.give_way(_, guess) {
    old @round is some(round)
      and round.rejection is some(rejection)
      and guess.grew_from((old @stock).latest(rejection.guess))
      and every line in round.lines_before(rejection) { line.fits(guess) }
  }

  // In time, they only lose on one of those lines: if it's beyond argument, if they fail to win one
  // of its clues, or if the guess still doesn't fit it.
  claim if succeeds and old @round is some(round) and round.rejection is some(rejection) {
    heard = round.lines_before(rejection)
    @has_given_way(old self)
      or (old self).is_too_late_to_argue()
      or beyond_argument(_, heard) returned some(_)
      or (last concede(_, _, clue, _) returned false and lines.clues_of(heard).has(clue))
      or (last weigh(_, guess, _) returned _ and any line in heard { not line.fits(guess) })
  }

  round = @round else return @nudge()
  rejection = round.rejection else return Room.say("Make a guess first, and then we can argue.")
  if @is_too_late_to_argue() { return Room.say("It's too late to argue for that guess.") }

  told = copy round.riddle.lines[..rejection.lines_heard]

  // She may have been taught more about it since.
  var guess = @stock.latest(rejection.guess)
  spec disputed = guess
  if beyond_argument(guess, told) is some(reason) {
    return Room.say("I can't give you that one. {reason}")
  }

  failed = lines.clues_of(told).filter(clue => guess.standing(clue) == :ruled_out)

  // This step makes the proof much quicker.
  prove every clue in failed {
    any line in told { line.clues().has(clue) } and not clue.is_denial
  }

  if failed.size > 1 {
    what = if @contest is none { "points" } else { "clues" }  // Points would sound like a score.
    Room.say("You have {failed.size} {what} to win for {guess.name}, then.")
  }

  for clue in failed {
    invariant @stock.is_behind(guess) and guess.grew_from(disputed)

    offered = if failed.size == 1 { @sense_argued(guess.name, objection, clue) } else { none }
    if not concede(@stock, edit guess, clue, offered) { return Room.say("Then my ruling stands.") }

    Room.say(@one_of(["I'll allow that.", "Hm. That's fair.", "I hadn't thought of that."]))
  }

  if weigh(@stock.vocabulary, edit guess, told) != :fits {
    return Room.say("Then my ruling stands.")
  }

  @remember(guess)
  @give_way(guess)
}
