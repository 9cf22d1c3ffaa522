// How she takes in what she's told of a thing, whether in a lesson, an answer, an argument or a
// riddle that beats her.
part of keeper

// Returns the pairs that the player has set against each other with "but" or "without".
fn contradictions_in(statements: [Statement]) -> List<Contradiction> {
  var found = List<Contradiction>()
  for at in 1..statements.size {
    (first, second) = (statements[at - 1].clue, statements[at].clue)
    if statements[at].is_contrast and not first.is_denial and first.property != second.property {
      found.push(Contradiction { first, second })
    }
  }

  found
}

fn refuse(thing: Thing, known: Clue) {
  Room.say("That can't be so, for I know that {thing.name} {known.after_it()}.")
}

// Refuses a fact, and returns true, if it goes against what she's sure of in other words.
fn refuse_clash(vocabulary: Vocabulary, thing: Thing, fact: Fact) -> Bool {
  claim if result { fact.sense is :plainly | :surely_not }
  claim if result {
    any said: Clue {
      fact.says(said) and any consequence in vocabulary.consequences_of(said) {
        thing.standing(consequence.opposite()) == :certain
      }
    }
  }

  if fact.sense is not :plainly | :surely_not { return false }
  clue = Clue { property: fact.property, is_denial: fact.sense == :surely_not }
  clash = vocabulary.consequences_of(clue).first_where(consequence => {
    not thing.fits(consequence) and thing.standing(consequence.opposite()) == :certain
  }) else return false

  refuse(thing, clash.opposite())
  true
}

// `clashed` is for a fact that goes against one in other words, which she has told the player.
type Uptake = learned | clashed | unmoved

// Whatever the player tells her of a thing comes through here.
fn take_fact(vocabulary: Vocabulary, edit thing: Thing, fact: Fact) -> Uptake {
  // She gains no line for a riddle but one that says what the fact does. So a denial never has her
  // affirm anything, and what's only sometimes so gives her no line at all.
  claim every clue: Clue {
    if thing.standing(clue) == :certain {
      (old thing).standing(clue) == :certain or fact.says(clue)
    }
  }

  // She takes any fact that doesn't go against her beliefs.
  claim (result == :learned) == ((old thing).is_open_to(fact) and refuse_clash returned false)
  claim if result == :learned { thing.holds(fact) } else { identical(thing, old thing) }
  claim thing.grew_from(old thing)

  if refuse_clash(vocabulary, thing, fact) { return :clashed }
  if thing.learn(fact) { :learned } else { :unmoved }
}

// Takes a statement's fact, and returns whether she believes it. If she doesn't, she says so.
fn believe(
  vocabulary: Vocabulary,
  edit thing: Thing,
  statement: Statement,
  reason: Reason?,
) -> Bool {
  // What's only sometimes so gives her nothing new to say in a riddle.
  claim if statement.is_hedged {
    every clue: Clue {
      if is_true(clue, thing) { is_true(clue, old thing) }
    }
  }

  // A denial never has her say that a thing has, is or does anything.
  claim if statement.clue.is_denial {
    every clue: Clue {
      if not clue.is_denial and is_true(clue, thing) { is_true(clue, old thing) }
    }
  }

  // A refused statement leaves no trace, and one on something new is only refused for a clash.
  claim thing.grew_from(old thing) and (result or identical(thing, old thing))
  claim if (old thing).is_open_to(statement.fact(reason)) and refuse_clash returned false {
    result and thing.holds(statement.fact(reason))
  }

  clue = statement.clue
  match take_fact(vocabulary, edit thing, statement.fact(reason)) {
    :learned => return true
    :clashed => return false
    :unmoved => {}
  }

  held = thing.sense(clue.property)
  if statement.is_hedged and held != :sometimes {
    known = Clue { property: clue.property, is_denial: held == :surely_not }
    Room.say("There's no sometimes about it, for I know that {thing.name} {known.after_it()}.")
    return false
  }

  if thing.fits(clue) { return true }
  refuse(thing, clue.opposite())
  false
}

// Shows the riddle that she could now make, or says why she can't.
fn Keeper.try_out(edit self, thing: Thing) {
  claim if @round is none
      and @stock.find(thing.name) is some(at)
      and riddles.stands_out(@stock, at) {
    recite called
  }

  // Her open riddle's answer mustn't slip out, nor be singled out by her silence.
  if @round is not none {
    return Room.say("I have {thing.name} in my stock. My riddle still stands.")
  }

  at = @stock.find(thing.name) else panic("a thing is remembered before it's tried out")
  if @riddle_about(at) is some(riddle) {
    Room.say("I have {thing.name} in my stock. Here's how I might put it to the next party:")
    return recite(riddle)
  }

  twin = riddles.twin_of(@stock, thing)
  fits = if twin is some(other) and not solver.fits_all(other, thing.clues()) {
    "might fit"
  } else {
    "fits"
  }

  Room.say(
    "I have {thing.name} in my stock, but all that I could say of it {fits} "
      + "{twin?.name else "anything"} too. Teach me more, and I'll make a riddle of it."
  )
}
