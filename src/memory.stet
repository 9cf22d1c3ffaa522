// What she has been taught, and how she keeps or forgets it.
part of keeper

// Whether she has the same lore and lessons as she had earlier, and perhaps further lessons.
spec fn Keeper.adds_to_lessons_of(self, earlier: Keeper) -> Bool {
  identical(@lore, earlier.lore)
    and @lessons.size >= earlier.lessons.size
    and @lessons[..earlier.lessons.size] == earlier.lessons
}

// Keeps whatever is new in what she has heard of a thing. She does that even if it can't be written
// down, and says so.
fn Keeper.remember(edit self, thing: Thing, contradictions: List<Contradiction> = []) {
  proved require @stock.is_behind(thing)

  // She then holds each of its facts, and has gained no others.
  claim @stock.is_behind(thing) and @stock.has_all_of(thing)

  claim every at, known in @stock.things {
    every property, sense in known.facts {
      (old @stock).things.get(at)?.facts.get(property) == sense
        or (@stock.find(thing.name) == at and thing.facts.get(property) == sense)
    }
  }

  claim @stock.grew_from(old @stock) and identical(@round, old @round) and @solved == old @solved

  claim @adds_to_lessons_of(old self)

  // The notebook gets the very lesson that she does, or else the evening ends with an error.
  claim before notebook.add(_, lesson) {
    last Stock.learn(_, learned) returned _ and learned == lesson
  }

  claim @lessons == old @lessons
    or @notebook_path is none
    or @has_lost_notes
    or notebook.add returned _

  lesson = Lesson { ..@stock.news_of(thing), contradictions }
  if lesson.facts.is_empty() and lesson.contradictions.is_empty() { return }
  taught = @stock.learn(lesson)

  // These steps make the proof much quicker.
  prove @stock.things[taught].name == thing.name
  prove every property, sense in thing.facts { @stock.things[taught].facts.get(property) == sense }

  @lessons.push(lesson)

  path = @notebook_path else return
  notebook.add(path, lesson) catch e {
    Room.say("I can't write that in my notebook, so it'll only last the evening: {e.message}")
    @has_lost_notes = true
  }
}

fn with_lesson(take stock: Stock, lesson: Lesson) -> Stock? {
  _ = stock.learn(lesson)
  stock
}

// What she'd know after learning these lessons in turn.
spec fn replayed(lore: Stock, lessons: [Lesson]) -> Stock? {
  last = lessons.last() else return lore
  with_lesson(try replayed(lore, lessons[..lessons.size - 1]), last)
}

fn with_lessons(lore: Stock, lessons: [Lesson]) -> Stock {
  claim replayed(lore, lessons) is some(expected) and identical(result, expected)

  // A thing that no lesson is about is as her lore has it, or is unknown to her.
  claim every name: Text {
    if every lesson in lessons { not lesson.is_about(name, lore) } { result.agrees_on(name, lore) }
  }

  var stock = copy lore
  for at, lesson in lessons {
    invariant replayed(lore, lessons[..at]) is some(expected) and identical(stock, expected)
    invariant stock.things.size >= lore.things.size
    invariant every key, position in lore.positions { stock.positions.get(key) == position }
    invariant every key, position in stock.positions {
      lore.positions.has(key) or position >= lore.things.size
    }

    invariant every name: Text {
      if every done in lessons[..at] { not done.is_about(name, lore) } {
        stock.agrees_on(name, lore)
      }
    }

    _ = stock.learn(lesson)
  }

  stock
}

// Words what a lesson added to what she knew.
fn gain_from(lesson: Lesson) -> Text {
  if not lesson.facts.is_empty() {
    return "that it {english.listed(lesson.facts.map(fact => fact.after_it()))}"
  }

  pairs = lesson.contradictions.map(pair => "{pair.first.after_it()} but {pair.second.after_it()}")
  `just the "but" in "it ` + english.listed(pairs) + `"`
}

// Whether her open riddle would still be true if she had only had her first few lessons.
spec fn Keeper.can_go_back_to(self, count: Size) -> Bool {
  count <= @lessons.size
    and if @round is some(round) {
      replayed(@lore, @lessons[..count]) is some(earlier) and round.riddle.is_true_in(earlier)
    }
}

// Some of her lessons: those from one on, or those about one thing.
type Selection = from(at: Size) | about(Name)

// Her stock can't unlearn anything, so she builds it afresh from the lessons that are left.
fn Keeper.drop_lessons(edit self, selection: Selection) {
  proved require match selection {
    :from(at) => @can_go_back_to(at)
    :about(_) => @round is none
  }

  match selection {
    :from(at) => @lessons.truncate(at)
    :about(name) => {
      @lessons.retain(lesson => not lesson.is_about(name, @lore))
      prove every lesson in @lessons { not lesson.is_about(name, @lore) }
    }
  }

  @stock = with_lessons(@lore, @lessons)
}

fn Keeper.report_unstruck(edit self, failure: notebook.Failure) {
  Room.say("But I can't strike it out of my notebook: {failure.message}")
  @has_lost_notes = true
}

// Drops one of her lessons. Any that came after it only repeated what she knew, and go with it.
fn Keeper.take_back(edit self, at: Size) {
  require at < @lessons.size
  proved require @can_go_back_to(at)

  // She's left with just the lessons before it, and so knows just what she knew then.
  claim @lessons == (old @lessons)[..at] and identical(@lore, old @lore)
  claim identical(@round, old @round) and @solved == old @solved

  // The notebook loses those lessons and no other, or else the evening ends with an error.
  claim before notebook.take_back(_, lesson) { (old @lessons)[at..].has(lesson) }
  claim @notebook_path is none
    or @has_lost_notes
    or every lesson in (old @lessons)[at..] { notebook.take_back(_, lesson) returned _ }

  dropped = copy @lessons[at..]
  @drop_lessons(:from(at))
  Room.say("I've dropped {gain_from(dropped[0])}. Go on.")

  path = @notebook_path else return
  for lesson in reverse dropped {
    notebook.take_back(path, lesson) catch e { return @report_unstruck(e) }
  }
}

// This is how a player takes back an older mistake, since she won't be told the opposite of a fact.
fn Keeper.forget(edit self, name: Name) {
  // Nothing is forgotten while a riddle is open.
  claim if old @round is not none { identical(self, old self) }
  claim identical(@round, old @round)

  // Otherwise just the lessons about this thing go, and it's as her lore has it, or unknown.
  claim if old @round is none and old @stock.find(name) is not none {
    @lessons == (old @lessons).filter(lesson => not lesson.is_about(name, @lore))
  }

  claim if @lessons != old @lessons { @stock.agrees_on(name, @lore) }

  // They're struck out of the notebook too, or else the evening ends with an error.
  claim before notebook.strike_out(_, struck, lore) {
    struck == name and identical(lore, old @lore)
  }

  claim @lessons == old @lessons
    or @notebook_path is none
    or @has_lost_notes
    or notebook.strike_out returned _

  if @round is not none {
    return Room.say(
      `Not in the middle of a riddle, or it might stop being true. Guess or "give up".`
    )
  }

  at = @stock.find(name) else return Room.say("I never knew {name}.")
  known_as = copy @stock.things[at].name
  if not @lessons.any(lesson => lesson.is_about(name, @lore)) {
    return Room.say("Nobody has taught me anything about {known_as}, and what I know I keep.")
  }

  @drop_lessons(:about(name))
  Room.say("I've forgotten all that I was taught about {known_as}.")

  path = @notebook_path else return
  notebook.strike_out(path, name, @lore) catch e { @report_unstruck(e) }
}
