// The player teaches her about a thing, a line at a time.
part of keeper

// She'd be tiresome if she asked more than this after a lesson.
const max_follow_ups = 4

fn echo(kept: [Fact]) {
  if kept.is_empty() { return }
  Room.say("So it {english.listed(kept.map(fact => fact.after_it()))}.")
}

// `called` is the player's name for the thing, which may not be hers.
fn Keeper.learn_line(edit self, edit thing: Thing, called: Name, line: Str) {
  proved require @stock.is_behind(thing) and @stock.has_all_of(thing)
  claim @stock.is_behind(thing) and @stock.has_all_of(thing) and thing.grew_from(old thing)

  claim @adds_to_lessons_of(old self)

  // She's given each statement that she has read in the line, and no other.
  claim any brackets.read(_, _, read) returned explained {
    read == line
      and every statement in explained.heard.statements { believe(statement: statement) called }
  }

  claim before believe(_, _, statement, _) {
    last brackets.read returned explained and explained.heard.statements.has(statement)
  }

  // Whatever she echoes was in the line, and is in her stock just as it's echoed.
  claim before echo(kept) {
    every fact in kept { Statement.fact returned fact }
  }

  claim every echo(kept) returned _ {
    every fact in kept { @stock.holds(thing.name, fact) }
  }

  brackets.Explained { heard, reasons } =
    brackets.read(@stock.vocabulary, [thing.name, called], line)
  var believed = List<Fact>()
  for at, statement in heard.statements {
    invariant thing.grew_from(old thing) and (believed.size > 0 or identical(thing, old thing))
    invariant every fact in believed { Statement.fact returned fact }
    invariant every done in heard.statements[..at] { believe(statement: done) called }

    reason = reasons.get(statement.position)
    if believe(@stock.vocabulary, edit thing, statement, reason) {
      believed.push(statement.fact(reason))
    }
  }

  if not believed.is_empty() {
    contradictions = contradictions_in(heard.statements).filter(pair => thing.shows(pair))
    @remember(thing, contradictions)
  }

  echo(believed.filter(fact => thing.holds(fact)))

  // She can believe that a clock has no hands, and still keep the double meaning in its place.
  for fact in believed.filter(fact => not thing.holds(fact)) {
    known = thing.after_it(Clue { property: fact.property })
    Room.say("I'll keep to what I knew, that {thing.name} {known}.")
  }

  for unread in heard.unread {
    Room.say(
      `I can't follow "` + unread.words + `". Try "it has", "it is" or "it" and what it does.`
    )
  }
}

// Returns a contradiction whose first half she has been told, if she has yet to hear the second.
fn Keeper.curiosity(self, thing: Thing, asked: [Property]) -> Contradiction? {
  @stock.contradictions.first_where(pair => {
    thing.standing(pair.first) == :certain
      and thing.standing(pair.second) == :unknown
      and not asked.has(pair.second.property)
      and not @stock.contradictions.any(other => other.first == pair.first and thing.shows(other))
  })
}

fn Keeper.follow_up(edit self, edit thing: Thing) {
  proved require @stock.is_behind(thing) and @stock.has_all_of(thing)
  claim @stock.has_all_of(thing) and @adds_to_lessons_of(old self)

  var asked = List<Property>()
  while asked.size < max_follow_ups and @curiosity(thing, asked) is some(pair) {
    invariant @stock.is_behind(thing) and @stock.has_all_of(thing)

    property = pair.second.property
    asked.push(property)
    Room.say("You say that it {pair.first.after_it()}.")
    sense = prompts.whether(@stock.vocabulary, property) else continue
    _ = take_fact(@stock.vocabulary, edit thing, Fact { property, sense })
    @remember(thing)
  }
}

const nothing_to_take_back = "There's nothing in this lesson to take back."

fn ask_name(question: Str) -> Name {
  Room.say(question)
  loop {
    line = prompts.reply()
    if replies.is_correction(line) {
      Room.say(nothing_to_take_back)
    } else if not replies.is_talk(line) and requests.name_in(line) is some(name) {
      return name
    }

    Room.say(`Just its name, such as "a wheelbarrow". Or say "never mind".`)
  }
}

fn Keeper.take_lesson(edit self, named: Name?) {
  // Her own riddle stays open, and she tells no other meanwhile.
  claim identical(@round, old @round) and (@round is none or recite never called)

  // However much is taken back, she keeps each lesson that she had before this one.
  claim @adds_to_lessons_of(old self)

  // A correction is never read as a statement, and nor is talk.
  claim before Keeper.learn_line(_, _, _, line) {
    not replies.is_correction(line) and last replies.is_talk(line) returned false
  }

  called = named else ask_name("Gladly. What's the thing?")
  var thing = @identify(called)
  Room.say(
    "Tell me what {thing.name} has, does, is or looks like, a line at a time, and then say "
      + `"done". Explain a double meaning in brackets, as in: it has keys (the black and white `
      + `kind) but never opens a lock. If I get a line wrong, say "undo" to take it back.`
  )

  var taught = List<Size>()  // for each line that taught her anything, its place in her lessons
  loop {
    invariant @stock.is_behind(thing) and @stock.has_all_of(thing)
    invariant @adds_to_lessons_of(old self) and identical(@round, old @round)
    invariant taught.is_sorted()
    invariant every at in taught { at >= (old @lessons).size and @can_go_back_to(at) }

    line = prompts.reply()
    if replies.ends_lesson(line) { break }

    // A correction comes first, since "that's wrong" would pass for talk too.
    if replies.is_correction(line) {
      if taught.pop() is some(at) {
        @take_back(at)
        thing = @stock.all_known_of(thing.name)  // The copy here still has what was taken back.
      } else {
        Room.say(nothing_to_take_back)
      }
    } else if replies.is_talk(line) {
      Room.say(`That tells me nothing about it. Go on, or say "undo" or "done".`)
    } else {
      (at, pair_count) = (@lessons.size, @stock.contradictions.size)
      @learn_line(edit thing, called, line)
      lesson = @lessons.get(at) else continue
      if not lesson.facts.is_empty() or @stock.contradictions.size > pair_count { taught.push(at) }
    }
  }

  if not @knows(thing) {
    return Room.say("A bare name is no use to me, so we'll let it drop.")
  }

  @follow_up(edit thing)
  @try_out(thing)
}
