// How she judges a guess at one of her riddles.
part of keeper

// Whether the player has just won the riddle that was open.
spec fn Keeper.has_accepted(self, earlier: Keeper) -> Bool {
  @round is none and @solved == earlier.solved + 1 and @has_paid_for_answer(earlier.contest)
}

// Whether the riddle is still open, and its next line after those that the player had heard rules
// the guess out, and the spelling of what they `called` it.
spec fn Keeper.has_ruled_out(self, guess: Thing, called: Name, earlier: Keeper) -> Bool {
  @round is some(round)
    and earlier.round is some(was)
    and round.riddle.goes_on_from(was.riddle)
    and round.riddle.lines.get(was.riddle.lines.size) is some(earned)
    and earned.rules_out(guess)
    and not earned.fits_spelling_of(called)
    and @solved == earlier.solved
}

// Whether a guess has won the riddle or, if it's not her answer in a contest, has scored.
spec fn Keeper.has_allowed(self, guess: Thing, called: Name, earlier: Keeper) -> Bool {
  earlier.round is some(was)
    and if earlier.contest is none or guess.name == was.riddle.answer.name {
      @has_accepted(earlier)
    } else {
      @has_ruled_out(guess, called, earlier) and @has_counted(:other_answer, earlier.contest)
    }
}

// Whether she has turned a guess down. An argument would be about the lines that had been heard.
spec fn Keeper.has_rejected(self, guess: Thing, called: Name, earlier: Keeper) -> Bool {
  @has_ruled_out(guess, called, earlier)
    and @round?.rejection is some(rejection)
    and identical(rejection.guess, guess)
    and rejection.lines_heard == earlier.round?.riddle.lines.size
    and @has_counted(:wrong_guess, earlier.contest)
}

// Whether she has acted as the lines that the player had heard say that she should.
spec fn Keeper.has_judged(self, guess: Thing, called: Name, earlier: Keeper) -> Bool {
  earlier.round is some(round)
    and if every line in round.riddle.lines { line.fits(guess) } {
      @has_allowed(guess, called, earlier)
    } else if any line in round.riddle.lines { line.rules_out(guess) } {
      @has_rejected(guess, called, earlier)
    } else {
      identical(@round, earlier.round) and @solved == earlier.solved and @contest == earlier.contest
    }
}

fn Keeper.accept(edit self, guess: Thing) {
  proved require @stock.has_all_of(guess)  // She says that she'll remember it.
  claim @has_accepted(old self) and identical(@stock, old @stock)

  round = @round else panic("only a guess at an open riddle is accepted")
  if guess.name == round.riddle.answer.name {
    praise = @one_of(["That's it", "You have it", "Well found", "Just so"])
    Room.say("{praise}: {guess.name}.")
  } else {
    Room.say(
      "Fair's fair: {guess.name} fits every line that you had, so you win, and I'll remember it. "
        + "I had {round.riddle.answer.name} in mind."
    )
  }

  @solved += 1
  @count_turn(:own_answer)
  @end_round()
}

// In a contest, only her own answer ends the riddle. Another that fits scores, and is ruled out.
fn Keeper.take_fit(edit self, guess: Thing, called: Name) {
  proved require @stock.has_all_of(guess)
  claim @has_allowed(guess, called, old self) and @has_told_fairly(old @round)
  claim identical(@stock, old @stock) and @lessons == old @lessons

  edit round = @round else panic("only a guess at an open riddle is accepted")
  if @contest is none or guess.name == round.riddle.answer.name { return @accept(guess) }

  Room.say("Fair's fair: {guess.name} fits every line so far, though it isn't my answer.")
  told = round.riddle.lines.size
  round.riddle.rule_out(guess, called, @stock, edit @rng)
  Room.say("Here's a line to rule it out:")
  retell(edit round.riddle, told, @stock, edit @rng)
  @count_turn(:other_answer)
}

// Says what a thing is like instead, given a clue that rules it out.
fn why_not(thing: Thing, clue: Clue) -> Text {
  hedge = if thing.sense(clue.property) == :presumably_not { ", so far as I know" } else { "" }
  "{clue.opposite().after_it()}{hedge}"
}

// Says why a line rules out a guess, after granting it something that does fit.
fn objection_to(guess: Thing, told: [Line], line: Line) -> Text {
  name = english.capitalized(guess.name)
  wrong = line.clues().first_where(clue => guess.standing(clue) == :ruled_out)
    else return "{name} won't do for this line: {line.text(0)}"
  right = lines.clues_of(told)
      .first_where(clue => not clue.is_denial and guess.standing(clue) == :certain)
    else return "{name} {why_not(guess, wrong)}."
  "{name} {right.after_it()}, I grant you, but it {why_not(guess, wrong)}."
}

fn Keeper.reject(edit self, guess: Thing, called: Name, position: Size) {
  proved require @round is some(open)
    and guess.name != open.riddle.answer.name
    and open.riddle.lines.get(position) is some(line)
    and line.rules_out(guess)
  claim @has_rejected(guess, called, old self) and @has_told_fairly(old @round)

  opener = @one_of(["No.", "Not that.", "No, not this time."])
  edit round = @round else panic("only a guess at an open riddle is rejected")
  told = round.riddle.lines.size
  objection = objection_to(guess, round.riddle.lines, round.riddle.lines[position])
  Room.say("{opener} {objection} You've earned another line:")
  round.riddle.rule_out(guess, called, @stock, edit @rng)
  retell(edit round.riddle, told, @stock, edit @rng)
  round.rejection = Rejection { guess, lines_heard: told }
  if not @has_offered_argument {
    Room.say(`If you think I've wronged a guess, say "but" and argue.`)
  }

  @has_offered_argument = true
  @count_turn(:wrong_guess)
}

// Asks the player whatever she needs to know about a guess. She stays unsure only if they are too.
fn weigh(vocabulary: Vocabulary, edit guess: Thing, told: [Line]) -> Verdict {
  claim guess.grew_from(old guess)
  claim if succeeds { result == lines.verdict(told, guess) }

  // She asks nothing if she can already judge.
  claim if lines.verdict(told, old guess) != :unsure { succeeds and identical(guess, old guess) }

  // She asks about nothing but these lines.
  claim before prompts.whether(_, property) {
    any clue in lines.clues_of(told) { clue.property == property }
  }

  // She's only left unsure of a clue that she has asked about.
  claim if succeeds and result == :unsure {
    every clue in lines.clues_of(told) {
      guess.facts.has(clue.property) or prompts.whether(_, clue.property) called
    }
  }

  for clue in lines.clues_of(told) {
    if lines.verdict(told, guess) != :unsure { break }
    if guess.standing(clue) == :unknown
        and prompts.whether(vocabulary, clue.property) is some(sense) {
      _ = take_fact(vocabulary, edit guess, Fact { property: clue.property, sense })
    }
  }

  lines.verdict(told, guess)
}

// Returns what she knows of the thing that the player means, which is nothing if it's new to her.
fn Keeper.identify(self, name: Name) -> Thing {
  claim if succeeds { @stock.is_behind(result) and @stock.has_all_of(result) }
  claim if succeeds {
    every known in @stock.things { known.name != result.name or identical(known, result) }
  }

  claim if @stock.find(name) is some(at) { succeeds and identical(result, @stock.things[at]) }

  // A name that's only close to one of hers is never taken for any of them.
  claim if @stock.find(name) is none and @stock.find_close(name) is not none {
    succeeds and result.name == name and result.facts.is_empty()
  }

  if @stock.find(name) is some(at) { return @stock.things[at] }
  if @stock.find_similar(name) is some(at)
      and prompts.yes_or_no("Do you mean {@stock.things[at].name}?") {
    return @stock.things[at]
  }

  Thing.new(name)
}

fn Keeper.knows(self, thing: Thing) -> Bool { @stock.find(thing.name) is not none }

// Whether a name is new to her, but close to a thing that fits her open riddle.
spec fn Keeper.is_close_enough(self, name: Name) -> Bool {
  @round is some(round)
    and @stock.find(name) is none
    and @stock.find_close(name) is some(at)
    and @stock.things.get(at) is some(close)
    and every line in round.riddle.lines { line.fits(close) }
}

fn Keeper.take_guess(edit self, name: Name) {
  // A guess that's close enough counts as the thing that it's close to, and she learns nothing.
  claim if (old self).is_close_enough(name) {
    succeeds
      and old @stock.find_close(name) is some(at)
      and @has_allowed(old @stock.things[at], name, old self)
      and identical(@stock, old @stock)
      and @lessons == old @lessons
  }

  // Otherwise she judges the thing that was named, with whatever the player then tells her of it.
  claim if succeeds and old @round is not none and not (old self).is_close_enough(name) {
    last Keeper.identify(_, name) returned named
      and last weigh(_, guess, _) returned _
      and guess.grew_from(named)
      and @has_judged(guess, name, old self)
  }

  // If what she knows of it settles the matter, she does so without a question.
  claim if old @round is some(round)
      and old @stock.find(name) is some(at)
      and lines.verdict(round.riddle.lines, old @stock.things[at]) != :unsure {
    succeeds and @has_judged(old @stock.things[at], name, old self)
  }

  // She never turns down the answer that she had in mind.
  claim if old @round is some(round)
      and old @stock.find(name) is some(at)
      and old @stock.things[at].name == round.riddle.answer.name {
    succeeds and @has_accepted(old self)
  }

  // A guess that's dropped, or made with no riddle open, takes no turn.
  claim if fails or old @round is none { @contest == old @contest }

  // She asks about the lines that she has told, and no others.
  claim before weigh(_, _, asked_about) {
    old @round is some(round) and asked_about == round.riddle.lines
  }

  claim @has_told_fairly(old @round)

  told = copy @round?.riddle.lines else return @nudge()
  if @stock.find(name) is none
      and @stock.find_close(name) is some(at)
      and lines.all_fit(told, @stock.things[at]) {
    Room.say("That's close enough to {@stock.things[at].name}.")
    return @take_fit(@stock.things[at], name)
  }

  var guess = @identify(name)
  if lines.verdict(told, guess) == :unsure {
    Room.say(
      "I don't know enough about {guess.name} to judge, so you'll have to tell me. "
        + `(Yes, no, sometimes, or "in a way".)`
    )
  }

  verdict = weigh(@stock.vocabulary, edit guess, told)
  prove if @round is some(round) and guess.name == round.riddle.answer.name {
    guess.grew_from(round.riddle.answer) and verdict == :fits
  }

  // A stranger that doesn't fit may only be a slip of the tongue, so it isn't kept.
  if verdict == :fits or @knows(guess) { @remember(guess) }
  match verdict {
    :fits => @take_fit(guess, name)
    :ruled_out_by(position) => @reject(guess, name, position)
    :unsure => Room.say("Then neither of us can say, and the riddle stands.")
  }
}
