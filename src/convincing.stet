// What she takes for a reason, when she asks to be convinced of a guess.
part of questions

// Whether a line is a yes, a no, a hedge or a doubt, and nothing else.
fn is_bare_answer(line: Str, topic: Str) -> Bool {
  bare_sense(line, topic) is not none
    or hedges.take_out(english.words(line)).is_bare()
    or requests.is_any(
      requests.plain_words(line),
      "{reply_words.doubts}|{reply_words.partial_yeses}",
    )
}

// Whether a line opens as a reason has to, and goes on far enough to be a sentence.
fn opens_as_reason(stock: Stock, guess: Name, line: Str) -> Bool {
  words = english.words(line)
  if queries.after_name(stock, guess, words.join(" ")) is some(rest) { return not rest.is_empty() }
  match (words.first() else "").cut('\'').0 {
    "because" | "it" | "they" => words.size > 1
    "its" | "their" => words.size > 2
    else => false
  }
}

// As `sense_explained`, for a reason that may call the guess by its name. "A glove can't" explains
// no more than "it can't" does.
pub fn sense_for_guess(stock: Stock, guess: Name, reason: Reason, property: Property) -> Sense? {
  claim if result is some(sense) { last sense_explained(_, _, property) returned some(sense) }

  if queries.after_name(stock, guess, requests.plain_words(reason)) is some(rest) {
    sense = sense_explained(stock.vocabulary, "it {rest}", property)
    if sense is not some(:figuratively(_)) { return sense }
  }

  sense_explained(stock.vocabulary, reason, property)
}

// Returns the sense in which the player argues that a guess has a property, or none if they can't
// say. If they name something else, that's the next guess.
pub fn convince_me(stock: Stock, guess: Name, property: Property) -> Sense? {
  claim if succeeds and result is some(sense) { is_how_reply_was_read(sense, property) }

  // Nothing counts but a bare answer, or a sentence that opens as a reason.
  claim if succeeds and result is not none {
    last reply returned line
      and (last is_bare_answer(line, _) returned true
        or last opens_as_reason(_, guess, line) returned true)
  }

  clue = Clue { property }
  (demand, topic) = ("Convince me that it {clue.after_it()}.", clue.after_i())
  Room.say("{demand} In what way?")
  loop {
    line = reply()
    if queries.known_name_in(stock, line) is some(name) {
      fail Interruption { request: :guess(name) }
    }

    if is_bare_answer(line, topic) or opens_as_reason(stock, guess, line) {
      if restated(stock.vocabulary, line, property) is some(sense) { return sense }
      match answer_in(line, topic) {
        :sense(sense) => return sense
        :doubt => return none
        :other(some(reason)) => {
          if sense_for_guess(stock, guess, reason, property) is some(sense) { return sense }
        }
        else => {}
      }
    }

    Room.say(demand + ` Start with "because", or say "no". I have to be able to explain it.`)
  }
}
