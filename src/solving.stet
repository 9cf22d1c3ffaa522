// The player poses a riddle, and she tries to solve it.
part of keeper

// A player's riddle so far, and the answers that they've turned down.
type Puzzle { heard: Reading = Reading {}, refused: List<Text> = [] }

// Returns the lines of a riddle, up to its question or an empty line.
fn hear_verse() -> Text {
  Room.say(`Go on, then. Take as many lines as you like, and end with "What am I?"`)
  var verse = ""
  loop {
    line = room.listen()
    request = requests.parse(line)
    if request == :command(:quit) { fail Ending.goodnight }
    if request == :never_mind { fail Interruption { request: none } }
    verse.add("{line}. ")
    if line.is_blank() or line.trim().ends_with("?") or clauses.asks_what_it_is(line) {
      return verse
    }
  }
}

fn Keeper.hear_retort(self, guess: Name?) -> replies.Retort {
  // She takes a name that's new to her, and has no article, only after a yes.
  claim if succeeds and result is :answer(name) {
    last replies.is_plainly_named(_, _, name) returned true or last prompts.yes_or_no returned true
  }

  loop {
    line = prompts.reply()
    if replies.retort_in(@stock, line, guess) is some(retort) {
      :answer(name) = retort else return retort
      question = `Is "` + english.without_article(name) + `" your answer?`
      if replies.is_plainly_named(@stock, line, name) or prompts.yes_or_no(question) {
        return retort
      }

      Room.say("Then your riddle still stands.")
    }

    Room.say(`Say yes or no, give me another line, or name the answer. Or say "never mind".`)
  }
}

fn Keeper.add_lines(self, edit puzzle: Puzzle, verse: Str) {
  heard = reading.read(@stock.vocabulary, verse)
  baffling = solver.understand(@stock.vocabulary, heard).baffling.map(words => `"` + words + `"`)
  if not baffling.is_empty() {
    Room.say("I can make nothing of {english.listed(baffling, "or")}.")
  }

  puzzle.heard.statements.append(heard.statements)
  puzzle.heard.unread.append(heard.unread)
}

fn offer(guess: Thing, leads: [solver.Lead]) {
  fitting =
    solver.nearest(guess, leads).filter(clue => guess.fits(clue)).map(clue => guess.after_it(clue))
  doubt = if solver.nearly_fits(guess, leads) { "" } else { "This doesn't meet every line, mind. " }
  Room.say("{doubt}I know something that {english.listed(fitting)}. Is it {guess.name}?")
}

// Learns one clue of the player's answer. Returns false if she thinks that it was a false one.
fn learn_clue(vocabulary: Vocabulary, edit answer: Thing, statement: Statement) -> Bool {
  claim answer.grew_from(old answer)

  // She doesn't ask about a denial or a hedge, so no reply can turn one into something affirmed.
  claim if statement.clue.is_denial or statement.is_hedged {
    every clue: Clue {
      if answer.standing(clue) == :certain {
        (old answer).standing(clue) == :certain
          or (clue == statement.clue and not statement.is_hedged)
      }
    }
  }

  clue = statement.clue
  if answer.fits(clue) { return true }
  if clue.is_denial or statement.is_hedged {
    return believe(vocabulary, edit answer, statement, none)
  }

  sense = prompts.in_what_way(
    vocabulary,
    `You said "I ` + clue.after_i() + `". Is that plainly so? Say "yes", or tell me in what way.`,
    clue.property,
  ) else return true
  _ = take_fact(vocabulary, edit answer, Fact { property: clue.property, sense })
  answer.fits(clue)
}

// Checks the player's answer against their own riddle, and learns from it.
fn Keeper.learn_answer(edit self, name: Name, puzzle: Puzzle) {
  // She goes through each of its statements and no other, and keeps all that she takes from them.
  claim before learn_clue(_, _, statement) { puzzle.heard.statements.has(statement) }
  claim if succeeds {
    every statement in puzzle.heard.statements { learn_clue(statement: statement) called }
  }

  claim if succeeds {
    puzzle.heard.statements.is_empty()
      or (last learn_clue(_, answer, _) returned _ and @stock.has_all_of(answer))
  }

  var answer = @identify(name)
  is_new = not @knows(answer)
  var is_fair = true
  for at, statement in puzzle.heard.statements {
    invariant @stock.is_behind(answer)
    invariant at == 0 or (last learn_clue(_, learned, _) returned _ and identical(learned, answer))

    if not learn_clue(@stock.vocabulary, edit answer, statement) { is_fair = false }
  }

  contradictions = contradictions_in(puzzle.heard.statements).filter(pair => answer.shows(pair))
  @remember(answer, contradictions)

  if not is_fair {
    Room.say("Then your riddle wasn't true of {answer.name}, and I don't count myself beaten.")
  } else if answer.facts.is_empty() and is_new {
    Room.say(
      `You win, though I'm none the wiser. Say "teach ` + answer.name + `", and I'll learn it.`
    )
  } else {
    Room.say("{english.capitalized(answer.name)}! That's one to you.")
  }

  if is_new and @knows(answer) { @try_out(answer) }
}

fn Keeper.solve(edit self, verse: Str) {
  // She searches her whole stock by the clues that she understood, leaving out only what she has
  // already offered, and she offers what she finds before she listens again.
  claim before solver.best_guess(stock, clues, refused) {
    identical(stock, old @stock)
      and last solver.understand returned understood
      and understood.clues == clues
      and every name in refused {
        any offer(guess, _) returned _ { guess.name == name }
      }
  }

  claim before Keeper.hear_retort(_, _) {
    last solver.best_guess returned found
      and (found is none or (last offer(guess, _) returned _ and identical(found, guess)))
  }

  claim before Keeper.learn_answer(_, name, _) { last Keeper.hear_retort returned :answer(name) }

  // Her own riddle stays open, and she tells no other meanwhile.
  claim identical(@round, old @round) and (@round is none or recite never called)

  var puzzle = Puzzle {}
  @add_lines(edit puzzle, verse)
  loop {
    invariant every name in puzzle.refused {
      any offer(guess, _) returned _ { guess.name == name }
    }

    clues = solver.understand(@stock.vocabulary, puzzle.heard).clues
    guess = solver.best_guess(@stock, clues, puzzle.refused)
    if guess is some(thing) {
      offer(thing, solver.leads_from(@stock.vocabulary, clues))
    } else {
      Room.say("You have me there. Give me another line, or tell me the answer.")
    }

    var retort = @hear_retort(guess?.name)
    if guess is some(thing) {
      if retort == :yes
          or (retort is :answer(name) and @stock.find(name) == @stock.find(thing.name)) {
        return Room.say(@one_of([
          "Ha! One to me.",
          "I've had long winters to practise.",
          "I thought so.",
        ]))
      }

      if retort == :no {
        puzzle.refused.push(thing.name)
        owed = if puzzle.heard.unread.is_empty() and solver.fits_all(thing, puzzle.heard.clues()) {
          "It fits every line, and I'd have allowed it from you. You owe me a line that rules it out"
        } else {
          "Then give me another line"
        }

        Room.say(owed + `, or tell me the answer, or say "try again".`)
        retort = @hear_retort(guess?.name)
      }
    }

    match retort {
      :further_line(line) => @add_lines(edit puzzle, line)
      :answer(name) => return @learn_answer(name, puzzle)
      :yes | :no => {}
    }
  }
}
