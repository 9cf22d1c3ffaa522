// The questions that she puts to the player, and how she takes the replies.
part convincing

import ./clues { Clue, Property }
import ./english
import ./hedges
import ./queries
import ./reading
import ./reply_words
import ./requests { Request, after_any }
import ./room { Room }
import ./stock { Stock }
import ./things { Name, Reason, Sense }
import ./vocabulary { Vocabulary }

// The player has dropped the subject, perhaps to ask for something else.
pub data Interruption { request: Request? }

// Says which commands there are, at whatever depth she's asking a question.
pub port Occasion {
  is_contest() -> Bool
}

pub data Evening { has_contest: Bool }

pub Evening is Occasion {
  fn is_contest(self) -> Bool { @has_contest }
}

pub fn allow_never_mind(line: Str) {
  if requests.parse(line) == :never_mind { fail Interruption { request: none } }
}

// Returns the player's next line, unless it changes the subject.
pub fn reply() -> Text {
  line = room.listen()
  allow_never_mind(line)
  if requests.parse(line, Occasion.is_contest()) is :command(command) {
    fail Interruption { request: :command(command) }
  }

  line
}

type Answer =
  | sense(Sense)
  | explained_yes(Reason)
  | in_a_way(Reason?)
  | doubt
  | mixed  // It opens with a yes or a no, but doesn't keep to it.
  | other(Reason?)

// Returns a player's explanation without the words and marks around it, if it explains anything.
pub fn reason_in(text: Str) -> Reason? {
  marks = ascii_set(" \t,.:;!()-")
  reason = text.trim_chars(marks).trim_prefix("because ").trim_prefix("Because ").trim()
  said = requests.plain_words(reason)
  if said.is_empty() or requests.is_any(said, reply_words.non_reasons) {
    none
  } else {
    Reason.of(reason)
  }
}

// Whether an answer or an aside is a hedge, opens with one or with an exception, or is a yes with a
// hedge in it.
pub fn is_hedged(line: Str) -> Bool {
  said = requests.plain_words(line)
  whole = hedges.take_out(english.words(said))
  rest = english.words(said.trim_prefix("not ").trim_prefix("only "))
  opening = hedges.shortened(rest).first_items(1)
  whole.is_bare()
    or hedges.take_out(opening).had_hedge
    or after_any(said, "only if|only when|unless|except|apart from") is not none
    or (whole.had_hedge and after_any(said, "yes|yeah|not always") is not none)
}

// Returns whether a text opens with a yes, and its other words, if it opens with a yes or a no.
fn opening_answer(text: Str) -> (Bool, List<Text>)? {
  said = requests.plain_words(text)
  if said.starts_with("it ") { return none }  // "It has cogs" is no yes.
  if after_any(said, "of course not|{reply_words.noes}") is some(rest) {
    return (false, english.words(rest.replace("at all", "")))
  }

  (true, english.words(try after_any(said, reply_words.yeses)))
}

// Returns the sense of a yes or a no that stands alone or repeats itself, perhaps with a hedge. It
// may repeat the `topic` that she asked about, as "yes, it swims" does.
fn bare_sense(text: Str, topic: Str) -> Sense? {
  (is_yes, rest) = try opening_answer(text)
  (said, own) = (hedges.take_out(rest), stems_in(topic))
  more = said.words.filter(word => {
    not requests.is_any(word, if is_yes { reply_words.yes_padding } else { reply_words.no_padding })
  })

  if not more.all(
    word => requests.is_any(word, reply_words.padding) or own.has(english.stem(word))
  ) {
    return none
  }

  if said.had_hedge { return :sometimes }
  if is_yes { return :plainly }

  // "No, it is" takes the no back, and so does "no, no, it is".
  subject = said.words.find_where(word => word is "it" | "they" | "i") else 0
  is_kept =
    english.has_denial(said.words[subject..]) or more.all(word => word is "thanks" | "because")
  if is_kept { :surely_not } else { none }
}

// Splits a line around its explanation, if it ends with one in brackets or after "because".
fn around_explanation(line: Str) -> (Str, Reason)? {
  (before, bracketed) = line.cut('(')
  if before.lower_ascii().bytes.find_bytes("because") is some(at) {
    return (line[..at], try reason_in(line[at + "because".size..]))
  }

  (aside, after) = (try bracketed).cut(')')
  if english.words(after else "").is_empty() { (before, try reason_in(aside)) } else { none }
}

// Reads a line that opens with a yes or a no. Returns none if other words may take some of it back.
fn yes_or_no_in(line: Str, topic: Str) -> Answer? {
  if bare_sense(line, topic) is some(sense) { return :sense(sense) }
  (answer, reason) = try around_explanation(line)
  sense = try bare_sense(answer, topic)
  words = english.words(reason)
  if sense == :sometimes or hedges.take_out(words).had_hedge { return :sense(:sometimes) }

  // "Not in winter" and "if it must" explain nothing, even in brackets.
  first = try words.first()
  if first is "not" | "only" | "but" | "some" or english.opens_condition(first) { return none }
  if sense == :plainly { return :explained_yes(reason) }
  if english.is_preposition(first) or explains_nothing(reason) { none } else { :sense(sense) }
}

fn answer_in(line: Str, topic: Str = "") -> Answer {
  said = requests.plain_words(line)
  for hedge in ["in a way", "in a sense", "sort of", "kind of", "figuratively"] {
    if after_any(said.trim_prefix("yes ").trim_prefix("only "), hedge) is not none {
      at = line.lower_ascii().bytes.find_bytes(hedge) else return :in_a_way(none)
      return :in_a_way(reason_in(line[at + hedge.size..]))
    }
  }

  if after_any(said, reply_words.doubts) is not none { return :doubt }
  if said.trim_suffix(" not") is "maybe" | "perhaps" | "possibly" | "probably" { return :doubt }
  if is_hedged(line) or after_any(said, reply_words.partial_yeses) is not none {
    return :sense(:sometimes)
  }

  if requests.is_any(said, reply_words.noes) { return :sense(:surely_not) }
  if requests.is_any(said, reply_words.yeses) { return :sense(:plainly) }
  if opening_answer(line) is not none { return yes_or_no_in(line, topic) else :mixed }
  :other(reason_in(line))
}

// Whether a line of a lesson is only said to her, as "yes" and "that's right" are.
pub fn is_talk(line: Str) -> Bool {
  requests.parse(line) is :yes | :no | :stuck | :small_talk
    or bare_sense(line, "") is not none
    or english.words(line) is ["that", "is", ..]
}

pub fn yes_or_no(question: Str) -> Bool {
  Room.say(question)
  loop {
    match answer_in(reply()) {
      :sense(:plainly) | :explained_yes(_) => return true
      :sense(:surely_not) => return false
      else => Room.say(`Yes or no? Or say "never mind".`)
    }
  }
}

// Returns the sense of a line that only affirms, hedges or denies the property, and so explains
// nothing.
fn restated(vocabulary: Vocabulary, line: Str, property: Property) -> Sense? {
  if requests.plain_words(line) == "it {Clue { property }.after_it()}" { return :plainly }
  heard = reading.read(vocabulary, line)
  [statement] = heard.statements else return none
  expected = Clue { property, is_denial: statement.clue.is_denial }
  if heard.unread.is_empty() and statement.clue.after_it() == expected.after_it() {
    statement.sense()
  } else {
    none
  }
}

fn stems_in(words: Str) -> List<Text> { english.words(words).map(word => english.stem(word)) }

// Whether a clue has the property somewhere in it, as "am flat on top" has "am flat".
fn is_about(vocabulary: Vocabulary, clue: Clue, property: Property) -> Bool {
  said = stems_in(clue.property.words)
  vocabulary.gist_of(clue)?.property == property
    or stems_in(english.without_article(property.words)).all(stem => said.has(stem))
}

fn is_filler(word: Str) -> Bool {
  english.is_denial(word)
    or english.is_helping_verb(word)
    or requests.is_any(word, reply_words.fillers)
}

// Whether a text says no and nothing else, as "certainly not" does, and as "it was never flat" does
// if the topic is "flat".
pub fn is_bare_denial(text: Str, topic: Str = "") -> Bool {
  (words, own) = (english.words(text), stems_in(topic))
  english.has_denial(words)
    and words.all(word => is_filler(word) or english.is_adverb(word) or own.has(english.stem(word)))
}

// Whether a text is a question, or has no word that could explain anything.
fn explains_nothing(text: Str) -> Bool {
  text.ends_with("?")
    or requests.is_any(requests.plain_words(text), reply_words.brush_offs)
    or english.words(text)
      .all(word => is_filler(word) or requests.is_any(word, reply_words.opinions))
}

// Returns the sense in which an explanation gives a thing the property. That's a double meaning,
// unless it hedges the property. It's none if all that it does is deny it, or it explains nothing.
pub fn sense_explained(vocabulary: Vocabulary, reason: Reason, property: Property) -> Sense? {
  claim result is none | some(:sometimes) or result == :figuratively(reason)
  claim if is_hedged(reason) { result == :sometimes }
  claim if is_bare_denial(reason, property.words) or explains_nothing(reason) {
    result is none | some(:sometimes)
  }

  heard = reading.read(vocabulary, reason)
  relevant = heard.statements.filter(statement => is_about(vocabulary, statement.clue, property))
  if is_hedged(reason) or relevant.any(statement => statement.is_hedged) { return :sometimes }

  if explains_nothing(reason) { return none }
  affirms_nothing = heard.statements.all(statement => statement.clue.is_denial)
    and heard.unread.all(unread => unread.may_be_denied)
  if is_bare_denial(reason, property.words) or (affirms_nothing and not relevant.is_empty()) {
    return none
  }

  :figuratively(reason)
}

// Whether the player's last reply gives the property this sense.
spec fn is_how_reply_was_read(sense: Sense, property: Property) -> Bool {
  last reply returned line
    and (last restated(_, line, property) returned some(sense)
      or last answer_in(line, _) returned :sense(sense)
      or last sense_explained(_, _, property) returned some(sense))
}

const ask_for_reason = "In what way? I have to be able to explain it."
const ask_for_one_answer = `Say "yes", "no", "sometimes", "in a way", "no idea" or "never mind".`
const ask_again = `That's no explanation. Say "no", or tell me in what way it's so.`

// Returns the sense that the player gives, which is a double meaning if they explain one, or none
// if they can't say.
pub fn in_what_way(vocabulary: Vocabulary, question: Str, property: Property) -> Sense? {
  claim if succeeds and result is some(sense) { is_how_reply_was_read(sense, property) }

  Room.say(question)
  loop {
    line = reply()
    if restated(vocabulary, line, property) is some(sense) { return sense }
    match answer_in(line, Clue { property }.after_i()) {
      :sense(sense) => return sense
      :doubt => return none
      :explained_yes(reason) | :in_a_way(some(reason)) | :other(some(reason)) => {
        if sense_explained(vocabulary, reason, property) is some(sense) { return sense }
        Room.say(ask_again)
      }
      :in_a_way(none) | :other(none) => Room.say(ask_for_reason)
      :mixed => Room.say(ask_for_one_answer)
    }
  }
}

// Asks whether the thing under discussion has a property. Returns none if the player can't say.
pub fn whether(vocabulary: Vocabulary, property: Property) -> Sense? {
  claim if succeeds and result is some(sense) { is_how_reply_was_read(sense, property) }

  Room.say(property.question())
  loop {
    match answer_in(reply(), Clue { property }.after_i()) {
      :sense(sense) => return sense
      :doubt => return none
      :explained_yes(reason) | :in_a_way(some(reason)) => {
        return sense_explained(vocabulary, reason, property)
          else in_what_way(vocabulary, ask_again, property)
      }
      :in_a_way(none) => return in_what_way(vocabulary, ask_for_reason, property)
      :mixed | :other(_) => Room.say(ask_for_one_answer)
    }
  }
}

expect answer_in("Yes, it does") == :sense(:plainly) and answer_in("no way") == :sense(:surely_not)
expect answer_in("no, no, it does") == :mixed and answer_in("no, no") == :sense(:surely_not)
expect answer_in("No idea") == :doubt and answer_in("sort of") == :in_a_way(none)
expect answer_in("In a way: because its tines are Teeth.") == :in_a_way("its tines are Teeth")
expect answer_in("it has cogs") == :other("it has cogs") and answer_in(" ... ") == :other(none)
