// What she has been taught, and how she keeps or forgets it.
part of keeper

// Keeps whatever is new in what she has heard of a thing. She does that even if it can't be written
// down, and says so.
fn Keeper.remember(edit self, thing: Thing, contradictions: List<Contradiction> = []) {
  // She then holds each of its facts, and has gained no others.
  claim if old @stock.is_behind(thing) {
    @stock.is_behind(thing)
      and every property, sense in thing.facts { @stock.sense(thing.name, property) == sense }
  }

  claim every at, known in @stock.things {
    every property, sense in known.facts {
      (old @stock).things.get(at)?.facts.get(property) == sense
        or (@stock.find(thing.name) == at and thing.facts.get(property) == sense)
    }
  }

  claim @stock.grew_from(old @stock) and identical(@round, old @round) and @solved == old @solved

  // The notebook gets the very lesson that she does, or else the evening ends with an error.
  claim before notebook.add(_, lesson) {
    last Stock.learn(_, learned) returned _ and learned == lesson
  }

  claim @lessons == old @lessons
    or @notebook_path is none
    or @has_lost_notes
    or notebook.add returned _

  lesson = Lesson { ..@stock.news_of(thing), contradictions }
  if lesson.facts.is_empty() and lesson.contradictions.is_empty() { return }
  _ = @stock.learn(lesson)
  @lessons.push(lesson)

  path = @notebook_path else return
  notebook.add(path, lesson) catch e {
    Room.say("I can't write that in my notebook, so it'll only last the evening: {e.message}")
    @has_lost_notes = true
  }
}

fn with_lesson(take stock: Stock, lesson: Lesson) -> Stock? {
  _ = stock.learn(lesson)
  stock
}

// What she'd know after learning these lessons in turn.
spec fn replayed(lore: Stock, lessons: [Lesson]) -> Stock? {
  last = lessons.last() else return lore
  with_lesson(try replayed(lore, lessons[..lessons.size - 1]), last)
}

fn with_lessons(lore: Stock, lessons: [Lesson]) -> Stock {
  claim replayed(lore, lessons) is some(expected) and identical(result, expected)

  var stock = copy lore
  for at, lesson in lessons {
    invariant replayed(lore, lessons[..at]) is some(expected) and identical(stock, expected)

    _ = stock.learn(lesson)
  }

  stock
}

// This is how a player takes back a mistake, since she won't be told the opposite of a fact.
fn Keeper.forget(edit self, name: Name) {
  if @round is not none {
    return Room.say(
      `Not in the middle of a riddle, or it might stop being true. Guess or "give up".`
    )
  }

  at = @stock.find(name) else return Room.say("I never knew {name}.")
  known_as = copy @stock.things[at].name
  if not @lessons.any(lesson => notebook.is_about(lesson, known_as)) {
    return Room.say("Nobody has taught me anything about {known_as}, and what I know I keep.")
  }

  @lessons.retain(lesson => not notebook.is_about(lesson, known_as))
  @stock = with_lessons(@lore, @lessons)
  Room.say("I've forgotten all that I was taught about {known_as}.")

  path = @notebook_path else return
  notebook.strike_out(path, known_as) catch e {
    Room.say("But I can't strike it out of my notebook: {e.message}")
    @has_lost_notes = true
  }
}
