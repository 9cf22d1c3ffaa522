// How she answers a question about her open riddle.
part of keeper

fn say_yes_or_no(is_yes: Bool, is_old_news: Bool) {
  word = if is_yes { "Yes" } else { "No" }
  Room.say(if is_old_news { "{word}, as I've told you." } else { "{word}." })
}

const cannot_follow =
  `I can't follow that question. Ask one thing at a time, and leave out words like "not" and "or".`

const cannot_answer = "I can't say for certain, so I won't say."

// Whether her open riddle's next line, after those that the player had heard, is this clue.
spec fn Keeper.has_added(self, clue: Clue, earlier: Round?) -> Bool {
  @round is some(round)
    and earlier is some(was)
    and round.riddle.grew_from(was.riddle)
    and round.riddle.lines.get(was.riddle.lines.size) == :single(clue)
}

fn Keeper.answer_question(edit self, statement: Str) {
  // A question never ends a riddle, scores or teaches her anything.
  claim (@round is none) == (old @round is none) and @solved == old @solved
  claim (@contest is none) == (old @contest is none) and @keeps_scores_of(old @contest)
  claim identical(@stock, old @stock) and @lessons == old @lessons
  claim never uses files

  // A new yes or no gains the line that says so, and takes a turn. Otherwise nothing changes.
  claim say_yes_or_no.calls.size <= 1
  claim every say_yes_or_no(is_yes, is_old_news) returned _ {
    is_old_news
      or (queries.read((old @stock).vocabulary, statement) is some(query)
        and @has_added(query.clue.denied_if(not is_yes), old @round)
        and @has_counted(:question, old @contest))
  }

  claim say_yes_or_no(is_old_news: false) called or identical(self, old self)

  // She never lies about her answer, and it's old news just if a told line says it.
  claim before say_yes_or_no(is_yes, is_old_news) {
    last queries.read(_, statement) returned some(query)
      and old @round is some(was)
      and is_true(query.clue.denied_if(not is_yes), (old @stock).latest(was.riddle.answer))
      and is_old_news == was.riddle.has_told(query.clue.denied_if(not is_yes))
  }

  // She answers whatever she can follow and is sure of.
  claim if old @round is some(was)
      and queries.read((old @stock).vocabulary, statement) is some(query)
      and not query.asks_more
      and (old @stock).latest(was.riddle.answer).sense(query.clue.property)
        is some(:plainly | :figuratively(_) | :surely_not) {
    say_yes_or_no called
  }

  claim @has_told_fairly(old @round)

  edit round = @round else return @nudge()
  query = queries.read(@stock.vocabulary, statement) else return Room.say(cannot_follow)
  known = @stock.latest(round.riddle.answer)
  clue = round.riddle.clue_about(query.clue.property, known) else return Room.say(cannot_answer)
  if not query.is_settled_by(clue) { return Room.say(cannot_answer) }

  is_old_news = round.riddle.has_told(clue)
  say_yes_or_no(clue == query.clue, is_old_news)
  if is_old_news { return }

  told = round.riddle.lines.size
  round.riddle.add_clue(clue, known)
  retell(edit round.riddle, told, @stock, edit @rng)
  @count_turn(:question)
}
