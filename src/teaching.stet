// The player teaches her about a thing, or asks what she knows.
part of keeper

// She'd be tiresome if she asked more than this after a lesson.
const max_follow_ups = 4

// Returns the pairs that the player has set against each other with "but" or "without".
fn contradictions_in(statements: [Statement]) -> List<Contradiction> {
  var found = List<Contradiction>()
  for at in 1..statements.size {
    (first, second) = (statements[at - 1].clue, statements[at].clue)
    if statements[at].is_contrast and not first.is_denial and first.property != second.property {
      found.push(Contradiction { first, second })
    }
  }

  found
}

fn refuse(thing: Thing, known: Clue) {
  Room.say("That can't be so, for I know that {thing.name} {known.after_it()}.")
}

// Refuses a fact, and returns true, if it goes against what she's sure of in other words.
fn refuse_clash(vocabulary: Vocabulary, thing: Thing, fact: Fact) -> Bool {
  claim if result { fact.sense is :plainly | :surely_not }
  claim if result {
    any said: Clue {
      fact.says(said) and any consequence in vocabulary.consequences_of(said) {
        thing.standing(consequence.opposite()) == :certain
      }
    }
  }

  if fact.sense is not :plainly | :surely_not { return false }
  clue = Clue { property: fact.property, is_denial: fact.sense == :surely_not }
  clash = vocabulary.consequences_of(clue).first_where(consequence => {
    not thing.fits(consequence) and thing.standing(consequence.opposite()) == :certain
  }) else return false

  refuse(thing, clash.opposite())
  true
}

// `clashed` is for a fact that goes against one in other words, which she has told the player.
type Uptake = learned | clashed | unmoved

// Whatever the player tells her of a thing comes through here.
fn take_fact(vocabulary: Vocabulary, edit thing: Thing, fact: Fact) -> Uptake {
  // She gains no line for a riddle but one that says what the fact does. So a denial never has her
  // affirm anything, and what's only sometimes so gives her no line at all.
  claim every clue: Clue {
    if thing.standing(clue) == :certain {
      (old thing).standing(clue) == :certain or fact.says(clue)
    }
  }

  // She takes any fact that doesn't go against her beliefs.
  claim (result == :learned) == ((old thing).is_open_to(fact) and refuse_clash returned false)
  claim if result == :learned { thing.holds(fact) } else { identical(thing, old thing) }
  claim thing.grew_from(old thing)

  if refuse_clash(vocabulary, thing, fact) { return :clashed }
  if thing.learn(fact) { :learned } else { :unmoved }
}

// Takes in one statement, and says so if she doesn't believe it.
fn take_in(
  vocabulary: Vocabulary,
  edit thing: Thing,
  statement: Statement,
  reason: Reason?,
) -> Bool {
  // What's only sometimes so gives her nothing new to say in a riddle.
  claim if statement.is_hedged {
    every clue: Clue {
      if is_true(clue, thing) { is_true(clue, old thing) }
    }
  }

  // A denial never has her say that a thing has, is or does anything.
  claim if statement.clue.is_denial {
    every clue: Clue {
      if not clue.is_denial and is_true(clue, thing) { is_true(clue, old thing) }
    }
  }

  // A refused statement leaves no trace, and one on something new is only refused for a clash.
  claim thing.grew_from(old thing) and (result or identical(thing, old thing))
  claim if (old thing).is_open_to(statement.fact(reason)) and refuse_clash returned false {
    result and thing.holds(statement.fact(reason))
  }

  clue = statement.clue
  match take_fact(vocabulary, edit thing, statement.fact(reason)) {
    :learned => return true
    :clashed => return false
    :unmoved => {}
  }

  held = thing.sense(clue.property)
  if statement.is_hedged and held != :sometimes {
    known = Clue { property: clue.property, is_denial: held == :surely_not }
    Room.say("There's no sometimes about it, for I know that {thing.name} {known.after_it()}.")
    return false
  }

  if thing.fits(clue) { return true }
  refuse(thing, clue.opposite())
  false
}

// What a line says, and the explanation that follows each statement, by its position.
type Explained { heard: Reading, reasons: Map<Int, Reason> }

fn unfollowed(line: Str) -> Explained {
  unread = reading.Unread { words: line.trim(), may_be_denied: true }
  Explained { heard: Reading { unread: [unread] }, reasons: Map() }
}

// Reads a line such as "it has keys (the black and white kind) but never opens a lock".
fn Keeper.read_explained(self, names: [Name], line: Str) -> Explained {
  if line.count("?") > if clauses.asks_what_it_is(line) { 1 } else { 0 } { return unfollowed(line) }

  bracketed = line.replace(" because ", " (")
  var said = "", reasons = Map<Int, Reason>(), asides = List<Text>()
  for at, part in bracketed.split_text("(") {
    if at == 0 {
      said = part
      continue
    }

    (aside, rest) = part.cut(')')
    asides.push(aside)
    if replies.is_hedged(aside) {
      said.add(" sometimes")
    } else if replies.reason_in(aside) is some(reason) {
      so_far = reading.read(@stock.vocabulary, subjects.with_pronouns(names, said))
      reasons[so_far.statements.size + so_far.unread.size - 1] = reason
    }

    said.add(" {rest else ""}")
  }

  var heard = reading.read(@stock.vocabulary, subjects.with_pronouns(names, said), is_lesson: true)
  asides.extend(heard.unread.map(unread => unread.words))
  has_bare_denial = asides.any(aside => replies.is_bare_denial(aside))
  for edit statement in heard.statements {
    given = reasons.get(statement.position)
    if statement.clue.is_denial {
      if clauses.is_condition(english.words(given else "")) { statement.is_hedged = true }
      continue
    }

    // She can't tell how much of the line a "not really" takes back.
    if has_bare_denial { return unfollowed(line) }
    reason = given else continue
    sense = replies.sense_explained(@stock.vocabulary, reason, statement.clue.property)
      else return unfollowed(line)
    if sense == :sometimes { statement.is_hedged = true }
  }

  Explained { heard, reasons }
}

fn echo(kept: [Fact]) {
  if kept.is_empty() { return }
  Room.say("So it {english.listed(kept.map(fact => fact.after_it()))}.")
}

// `called` is the player's name for the thing, which may not be hers.
fn Keeper.learn_line(edit self, edit thing: Thing, called: Name, line: Str) {
  proved require @stock.is_behind(thing) and @stock.has_all_of(thing)
  claim @stock.is_behind(thing) and @stock.has_all_of(thing) and thing.grew_from(old thing)

  claim @adds_to_lessons_of(old self)

  // She's given each statement that she has read in the line, and no other.
  claim any Keeper.read_explained(_, _, read) returned explained {
    read == line
      and every statement in explained.heard.statements { take_in(statement: statement) called }
  }

  claim before take_in(_, _, statement, _) {
    last Keeper.read_explained returned explained and explained.heard.statements.has(statement)
  }

  // Whatever she echoes was in the line, and is in her stock just as it's echoed.
  claim before echo(kept) {
    every fact in kept { Statement.fact returned fact }
  }

  claim every echo(kept) returned _ {
    every fact in kept { @stock.holds(thing.name, fact) }
  }

  Explained { heard, reasons } = @read_explained([thing.name, called], line)
  var believed = List<Fact>()
  for at, statement in heard.statements {
    invariant thing.grew_from(old thing) and (believed.size > 0 or identical(thing, old thing))
    invariant every fact in believed { Statement.fact returned fact }
    invariant every done in heard.statements[..at] { take_in(statement: done) called }

    reason = reasons.get(statement.position)
    if take_in(@stock.vocabulary, edit thing, statement, reason) {
      believed.push(statement.fact(reason))
    }
  }

  if not believed.is_empty() {
    contradictions = contradictions_in(heard.statements).filter(pair => thing.shows(pair))
    @remember(thing, contradictions)
  }

  echo(believed.filter(fact => thing.holds(fact)))

  // She can believe that a clock has no hands, and still keep the double meaning in its place.
  for fact in believed.filter(fact => not thing.holds(fact)) {
    known = described(thing, Clue { property: fact.property })
    Room.say("I'll keep to what I knew, that {thing.name} {known}.")
  }

  for unread in heard.unread {
    Room.say(
      `I can't follow "` + unread.words + `". Try "it has", "it is" or "it" and what it does.`
    )
  }
}

// Returns a contradiction whose first half she has been told, if she has yet to hear the second.
fn Keeper.curiosity(self, thing: Thing, asked: [Property]) -> Contradiction? {
  @stock.contradictions.first_where(pair => {
    thing.standing(pair.first) == :certain
      and thing.standing(pair.second) == :unknown
      and not asked.has(pair.second.property)
      and not @stock.contradictions.any(other => other.first == pair.first and thing.shows(other))
  })
}

fn Keeper.follow_up(edit self, edit thing: Thing) {
  proved require @stock.is_behind(thing) and @stock.has_all_of(thing)
  claim @stock.has_all_of(thing) and @adds_to_lessons_of(old self)

  var asked = List<Property>()
  while asked.size < max_follow_ups and @curiosity(thing, asked) is some(pair) {
    invariant @stock.is_behind(thing) and @stock.has_all_of(thing)

    property = pair.second.property
    asked.push(property)
    Room.say("You say that it {pair.first.after_it()}.")
    sense = prompts.whether(@stock.vocabulary, property) else continue
    _ = take_fact(@stock.vocabulary, edit thing, Fact { property, sense })
    @remember(thing)
  }
}

// Shows the riddle that she could now make, or says why she can't.
fn Keeper.try_out(edit self, thing: Thing) {
  claim if @round is none
      and @stock.find(thing.name) is some(at)
      and riddles.stands_out(@stock, at) {
    recite called
  }

  // Her open riddle's answer mustn't slip out, nor be singled out by her silence.
  if @round is not none {
    return Room.say("I have {thing.name} in my stock. My riddle still stands.")
  }

  at = @stock.find(thing.name) else panic("a thing is remembered before it's tried out")
  if @riddle_about(at) is some(riddle) {
    Room.say("I have {thing.name} in my stock. Here's how I might put it to the next party:")
    return recite(riddle)
  }

  twin = riddles.twin_of(@stock, thing)
  fits = if twin is some(other) and not solver.fits_all(other, thing.clues()) {
    "might fit"
  } else {
    "fits"
  }

  Room.say(
    "I have {thing.name} in my stock, but all that I could say of it {fits} "
      + "{twin?.name else "anything"} too. Teach me more, and I'll make a riddle of it."
  )
}

const nothing_to_take_back = "There's nothing in this lesson to take back."

fn ask_name(question: Str) -> Name {
  Room.say(question)
  loop {
    line = prompts.reply()
    if replies.is_correction(line) {
      Room.say(nothing_to_take_back)
    } else if not replies.is_talk(line) and requests.name_in(line) is some(name) {
      return name
    }

    Room.say(`Just its name, such as "a wheelbarrow". Or say "never mind".`)
  }
}

fn Keeper.take_lesson(edit self, named: Name?) {
  // Her own riddle stays open, and she tells no other meanwhile.
  claim identical(@round, old @round) and (@round is none or recite never called)

  // However much is taken back, she keeps each lesson that she had before this one.
  claim @adds_to_lessons_of(old self)

  // A correction is never read as a statement, and nor is talk.
  claim before Keeper.learn_line(_, _, _, line) {
    not replies.is_correction(line) and last replies.is_talk(line) returned false
  }

  called = named else ask_name("Gladly. What's the thing?")
  var thing = @identify(called)
  Room.say(
    "Tell me what {thing.name} has, does, is or looks like, a line at a time, and then say "
      + `"done". Explain a double meaning in brackets, as in: it has keys (the black and white `
      + `kind) but never opens a lock. If I get a line wrong, say "undo" to take it back.`
  )

  var taught = List<Size>()  // for each line that taught her anything, its place in her lessons
  loop {
    invariant @stock.is_behind(thing) and @stock.has_all_of(thing)
    invariant @adds_to_lessons_of(old self) and identical(@round, old @round)
    invariant taught.is_sorted()
    invariant every at in taught { at >= (old @lessons).size and @can_go_back_to(at) }

    line = prompts.reply()
    if replies.ends_lesson(line) { break }
    if not replies.is_correction(line) {
      if replies.is_talk(line) {
        Room.say(`That tells me nothing about it. Go on, or say "undo" or "done".`)
        continue
      }

      (at, pair_count) = (@lessons.size, @stock.contradictions.size)
      @learn_line(edit thing, called, line)
      lesson = @lessons.get(at) else continue
      if not lesson.facts.is_empty() or @stock.contradictions.size > pair_count { taught.push(at) }
    } else if taught.pop() is some(at) {
      @take_back(at)
      thing = @stock.latest(Thing.new(thing.name))
    } else {
      Room.say(nothing_to_take_back)
    }
  }

  if not @knows(thing) {
    return Room.say("A bare name is no use to me, so we'll let it drop.")
  }

  @follow_up(edit thing)
  @try_out(thing)
}

// Words a clue that fits the thing, with the sense in which it does.
fn described(thing: Thing, clue: Clue) -> Text {
  match thing.sense(clue.property) {
    some(:figuratively(reason)) if not clue.is_denial => "{clue.after_it()} ({reason})"
    some(:sometimes) => "{clue.after_it()} (sometimes)"
    else => clue.after_it()
  }
}

fn Keeper.describe(self, name: Name) {
  at = @stock.find(name) else return Room.say(`That's new to me. Say "teach ` + name + `".`)
  thing = @stock.things[at]
  Room.say("Here's what I'd say of {thing.name}.")

  // What a thing lacks is only worth saying if it's odd, or sets it apart from one that it's close
  // to.
  twists = @stock.contradictions.filter(pair => thing.shows(pair)).map(pair => pair.second)
  close = @stock.find_close(name)
  for clue in thing.clues().sorted_by(clue => clue.is_denial) {
    sets_apart = close is some(other) and @stock.things[other].standing(clue.opposite()) == :certain
    if not clue.is_denial or twists.has(clue) or sets_apart {
      Room.recite("It {described(thing, clue)}.")
    }
  }
}

fn Keeper.list_things(self) {
  nouns = @stock.things.map(thing => Text(thing.noun())).sorted()
  Room.say("I know {nouns.size.with_noun("thing", "things")}: {english.listed(nouns)}.")
}
