// How she answers a question about her open riddle.
part of keeper

fn say_yes_or_no(is_yes: Bool, is_old_news: Bool) {
  word = if is_yes { "Yes" } else { "No" }
  Room.say(if is_old_news { "{word}, as I've told you." } else { "{word}." })
}

const cannot_follow =
  `I can't follow that question. Ask one thing at a time, and leave out words like "not" and "or".`

const cannot_answer = "I can't say for certain, so I won't say."

fn Keeper.answer_question(edit self, statement: Str) {
  edit round = @round else return @nudge()
  query = queries.read(@stock.vocabulary, statement) else return Room.say(cannot_follow)
  known = @stock.latest(round.riddle.answer)
  clue = round.riddle.clue_about(query.clue.property, known) else return Room.say(cannot_answer)
  if not query.is_settled_by(clue) { return Room.say(cannot_answer) }

  is_old_news = round.riddle.has_told(clue)
  say_yes_or_no(clue == query.clue, is_old_news)
  if is_old_news { return }

  told = round.riddle.lines.size
  round.riddle.add_clue(clue, known)
  retell(edit round.riddle, told, @stock, edit @rng)
  @count_turn(:question)
}
