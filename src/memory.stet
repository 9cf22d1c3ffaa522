// What she has been taught, and how she keeps or forgets it.
part of keeper

// She learns the lesson even if it can't be written down, and says so.
fn Keeper.remember(edit self, lesson: Lesson) {
  if lesson.facts.is_empty() and lesson.contradictions.is_empty() { return }
  _ = @stock.learn(lesson)
  @lessons.push(lesson)

  path = @notebook_path else return
  notebook.add(path, lesson) catch e {
    Room.say("I can't write that in my notebook, so it'll only last the evening: {e.message}")
    @has_lost_notes = true
  }
}

fn with_lessons(take stock: Stock, lessons: [Lesson]) -> Stock {
  for lesson in lessons { _ = stock.learn(lesson) }
  stock
}

// This is how a player takes back a mistake, since she won't be told the opposite of a fact.
fn Keeper.forget(edit self, name: Name) {
  if @round is not none {
    return Room.say(
      `Not in the middle of a riddle, or it might stop being true. Guess or "give up".`
    )
  }

  at = @stock.find(name) else return Room.say("I never knew {name}.")
  known_as = copy @stock.things[at].name
  if not @lessons.any(lesson => notebook.is_about(lesson, known_as)) {
    return Room.say("Nobody has taught me anything about {known_as}, and what I know I keep.")
  }

  @lessons.retain(lesson => not notebook.is_about(lesson, known_as))
  @stock = with_lessons(@lore, @lessons)
  Room.say("I've forgotten all that I was taught about {known_as}.")

  path = @notebook_path else return
  notebook.strike_out(path, known_as) catch e {
    Room.say("But I can't strike it out of my notebook: {e.message}")
    @has_lost_notes = true
  }
}
