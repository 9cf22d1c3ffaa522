// The questions that she puts to the player, again and again until she has a reply that she can
// take. replies.stet reads each one.
import ./clues { Clue, Property }
import ./replies
import ./requests { Request }
import ./room { Room }
import ./stock { Stock }
import ./things { Name, Sense }
import ./vocabulary { Vocabulary }

// The player has dropped the subject, perhaps to ask for something else.
pub data Interruption { request: Request? }

// Returns the player's next line, unless it changes the subject.
pub fn reply() -> Text {
  line = room.listen()
  match requests.parse(line) {
    :never_mind => fail Interruption { request: none }
    :command(command) => fail Interruption { request: :command(command) }
    else => line
  }
}

pub fn yes_or_no(question: Str) -> Bool {
  Room.say(question)
  loop {
    match replies.answer_in(reply()) {
      :sense(:plainly) | :explained_yes(_) => return true
      :sense(:surely_not) => return false
      else => Room.say(`Yes or no? Or say "never mind".`)
    }
  }
}

// Whether the player's last reply gives the property this sense.
spec fn is_how_reply_was_read(sense: Sense, property: Property) -> Bool {
  last reply returned line
    and (last replies.restated(_, line, property) returned some(sense)
      or last replies.answer_in(line, _) returned :sense(sense)
      or last replies.sense_explained(_, _, property) returned some(sense))
}

const ask_for_reason = "In what way? I have to be able to explain it."
const ask_for_one_answer = `Say "yes", "no", "sometimes", "in a way", "no idea" or "never mind".`
const ask_again = `That's no explanation. Say "no", or tell me in what way it's so.`

// Returns the sense that the player gives, which is a double meaning if they explain one, or none
// if they can't say.
//
// A sentence such as "it has a pointer" only counts once she has asked in what way. Until then it
// could be meant as a yes or as a no.
fn hear_sense(vocabulary: Vocabulary, property: Property, has_asked_how: Bool) -> Sense? {
  claim if succeeds and result is some(sense) { is_how_reply_was_read(sense, property) }

  var takes_sentence = has_asked_how
  loop {
    line = reply()
    if takes_sentence and replies.restated(vocabulary, line, property) is some(sense) {
      return sense
    }

    match replies.answer_in(line, Clue { property }.after_i()) {
      :sense(sense) => return sense
      :doubt => return none
      :mixed => Room.say(ask_for_one_answer)
      :other(_) if not takes_sentence => Room.say(ask_for_one_answer)
      :explained_yes(reason) | :in_a_way(some(reason)) | :other(some(reason)) => {
        if replies.sense_explained(vocabulary, reason, property) is some(sense) { return sense }
        Room.say(ask_again)
        takes_sentence = true
      }
      :in_a_way(none) | :other(none) => {
        Room.say(ask_for_reason)
        takes_sentence = true
      }
    }
  }
}

// Asks whether the thing under discussion has a property. Returns none if the player can't say.
pub fn whether(vocabulary: Vocabulary, property: Property) -> Sense? {
  claim if succeeds and result is some(sense) { is_how_reply_was_read(sense, property) }

  Room.say(property.question())
  hear_sense(vocabulary, property, has_asked_how: false)
}

// The same, with a question that invites an explanation from the start.
pub fn in_what_way(vocabulary: Vocabulary, question: Str, property: Property) -> Sense? {
  claim if succeeds and result is some(sense) { is_how_reply_was_read(sense, property) }

  Room.say(question)
  hear_sense(vocabulary, property, has_asked_how: true)
}

// Returns the sense in which the player argues that a guess has a property, or none if they can't
// say. This differs from `hear_sense` in three ways:
// - The player may have given up the argument, so a thing's name is the next guess.
// - A remark such as "fair enough" mustn't win, so a reason has to open as one. That leaves out
//   "yes, because" and "in a way". Her one way of asking again says how to open.
// - The guess is under dispute, so a reason may call it by its name.
pub fn convince_me(stock: Stock, guess: Name, property: Property) -> Sense? {
  claim if succeeds and result is some(sense) { is_how_reply_was_read(sense, property) }

  // Nothing counts but a bare answer, or a sentence that opens as a reason.
  claim if succeeds and result is not none {
    last reply returned line
      and (last replies.is_bare_answer(line, _) returned true
        or last replies.opens_as_reason(_, guess, line) returned true)
  }

  clue = Clue { property }
  (demand, topic) = ("Convince me that it {clue.after_it()}.", clue.after_i())
  Room.say("{demand} In what way?")
  loop {
    line = reply()
    if replies.known_name_in(stock, line) is some(name) {
      fail Interruption { request: :guess(name) }
    }

    if replies.is_bare_answer(line, topic) or replies.opens_as_reason(stock, guess, line) {
      if replies.restated(stock.vocabulary, line, property) is some(sense) { return sense }
      match replies.answer_in(line, topic) {
        :sense(sense) => return sense
        :doubt => return none
        :other(some(reason)) => {
          if replies.sense_for_guess(stock, guess, reason, property) is some(sense) { return sense }
        }
        else => {}
      }
    }

    Room.say(demand + ` Start with "because", or say "no". I have to be able to explain it.`)
  }
}
