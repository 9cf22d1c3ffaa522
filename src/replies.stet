// Reads what the player says back when she's waiting for something. This file has answers to her
// questions, and what may be said to her in a lesson. prompts.stet does the asking.
part explanations, retorts

import ./clauses
import ./clues { Clue, Property }
import ./english
import ./hedges
import ./queries
import ./reading
import ./reply_words
import ./requests { after_any }
import ./stock { Stock }
import ./things { Name, Reason, Sense }
import ./vocabulary { Vocabulary }

pub type Answer =
  | sense(Sense)
  | explained_yes(Reason)
  | in_a_way(Reason?)
  | doubt
  | mixed  // It opens with a yes or a no, but doesn't keep to it.
  | other(Reason?)

fn stems_in(words: Str) -> List<Text> { english.words(words).map(word => english.stem(word)) }

// Whether an answer or an aside is a hedge, opens with one or with an exception, or is a yes with a
// hedge in it.
pub fn is_hedged(line: Str) -> Bool {
  said = requests.plain_words(line)
  whole = hedges.take_out(english.words(said))
  rest = english.words(said.trim_prefix("not ").trim_prefix("only "))
  opening = hedges.shortened(rest).first_items(1)
  whole.is_bare()
    or hedges.take_out(opening).had_hedge
    or after_any(said, "only if|only when|unless|except|apart from") is not none
    or (whole.had_hedge and after_any(said, "yes|yeah|not always") is not none)
}

// Returns whether a text opens with a yes, and its other words, if it opens with a yes or a no.
fn opening_answer(text: Str) -> (Bool, List<Text>)? {
  said = requests.plain_words(text)
  if said.starts_with("it ") { return none }  // "It has cogs" is no yes.
  if after_any(said, "of course not|{reply_words.noes}") is some(rest) {
    return (false, english.words(rest.replace("at all", "")))
  }

  (true, english.words(try after_any(said, reply_words.yeses)))
}

// Returns the sense of a yes or a no that stands alone or repeats itself, perhaps with a hedge. It
// may repeat the `topic` that she asked about, as "yes, it swims" does.
fn bare_sense(text: Str, topic: Str) -> Sense? {
  (is_yes, rest) = try opening_answer(text)
  (said, own) = (hedges.take_out(rest), stems_in(topic))
  more = said.words.filter(word => {
    not requests.is_any(word, if is_yes { reply_words.yes_padding } else { reply_words.no_padding })
  })

  if not more.all(
    word => requests.is_any(word, reply_words.padding) or own.has(english.stem(word))
  ) {
    return none
  }

  if said.had_hedge { return :sometimes }
  if is_yes { return :plainly }

  // "No, it is" takes the no back, and so does "no, no, it is".
  subject = said.words.find_where(word => word is "it" | "they" | "i") else 0
  is_kept =
    english.has_denial(said.words[subject..]) or more.all(word => word is "thanks" | "because")
  if is_kept { :surely_not } else { none }
}

// Splits a line around its explanation, if it ends with one in brackets or after "because".
fn around_explanation(line: Str) -> (Str, Reason)? {
  (before, bracketed) = line.cut('(')
  if before.lower_ascii().bytes.find_bytes("because") is some(at) {
    return (line[..at], try reason_in(line[at + "because".size..]))
  }

  (aside, after) = (try bracketed).cut(')')
  if english.words(after else "").is_empty() { (before, try reason_in(aside)) } else { none }
}

// Reads a line that opens with a yes or a no. Returns none if other words may take some of it back.
fn yes_or_no_in(line: Str, topic: Str) -> Answer? {
  if bare_sense(line, topic) is some(sense) { return :sense(sense) }
  (answer, reason) = try around_explanation(line)
  sense = try bare_sense(answer, topic)
  words = english.words(reason)
  if sense == :sometimes or hedges.take_out(words).had_hedge { return :sense(:sometimes) }

  // "Not in winter" and "if it must" explain nothing, even in brackets.
  first = try words.first()
  if first is "not" | "only" | "but" | "some" or english.opens_condition(first) { return none }
  if sense == :plainly { return :explained_yes(reason) }
  if english.is_preposition(first) or explains_nothing(reason) { none } else { :sense(sense) }
}

pub fn answer_in(line: Str, topic: Str = "") -> Answer {
  said = requests.plain_words(line)
  for hedge in ["in a way", "in a sense", "sort of", "kind of", "figuratively"] {
    if after_any(said.trim_prefix("yes ").trim_prefix("only "), hedge) is not none {
      at = line.lower_ascii().bytes.find_bytes(hedge) else return :in_a_way(none)
      return :in_a_way(reason_in(line[at + hedge.size..]))
    }
  }

  if after_any(said, reply_words.doubts) is not none { return :doubt }
  if said.trim_suffix(" not") is "maybe" | "perhaps" | "possibly" | "probably" { return :doubt }
  if is_hedged(line) or after_any(said, reply_words.partial_yeses) is not none {
    return :sense(:sometimes)
  }

  if requests.is_any(said, reply_words.noes) { return :sense(:surely_not) }
  if requests.is_any(said, reply_words.yeses) { return :sense(:plainly) }
  if opening_answer(line) is not none { return yes_or_no_in(line, topic) else :mixed }
  :other(reason_in(line))
}

// Whether a line is a yes, a no, a hedge or a doubt, and nothing else.
pub fn is_bare_answer(line: Str, topic: Str) -> Bool {
  bare_sense(line, topic) is not none
    or hedges.take_out(english.words(line)).is_bare()
    or requests.is_any(
      requests.plain_words(line),
      "{reply_words.doubts}|{reply_words.partial_yeses}",
    )
}

// Returns the sense of a line that only affirms, hedges or denies the property, and so explains
// nothing.
pub fn restated(vocabulary: Vocabulary, line: Str, property: Property) -> Sense? {
  if requests.plain_words(line) == "it {Clue { property }.after_it()}" { return :plainly }
  heard = reading.read(vocabulary, line)
  [statement] = heard.statements else return none
  expected = Clue { property, is_denial: statement.clue.is_denial }
  if heard.unread.is_empty() and statement.clue.after_it() == expected.after_it() {
    statement.sense()
  } else {
    none
  }
}

// Returns the name in a line that only names a thing that she knows. "It is cold" names no cold.
pub fn known_name_in(stock: Stock, line: Str) -> Name? {
  :guess(name) = queries.request_in(stock, line) else return none
  is_description =
    english.words(line) is ["it", "is", ..] and queries.describes(stock, english.words(line)[2..])
  if stock.find(name) is none or is_description { none } else { name }
}

// Returns what follows a thing's name, if these plain words open with it in any of its forms.
fn after_name(stock: Stock, name: Name, said: Str) -> Str? {
  var rest = said, found: Str? = none
  for _ in 0..=requests.max_name_words {
    rest = rest.cut(' ').1 else ""
    opening = said[..said.size - rest.size].trim()
    if stock.is_same_name(opening.trim_suffix("'s"), name) { found = rest }
  }

  found
}

// Whether a line of a lesson takes an earlier one back.
pub fn is_correction(line: Str) -> Bool {
  requests.is_any(requests.plain_words(line).trim_prefix("no "), reply_words.corrections)
}

pub fn ends_lesson(line: Str) -> Bool {
  requests.is_any(requests.plain_words(line), reply_words.lesson_endings)
}

// Whether a line of a lesson is only said to her, as "yes" and "that's right" are.
pub fn is_talk(line: Str) -> Bool {
  requests.parse(line) is :yes | :no | :stuck | :small_talk
    or bare_sense(line, "") is not none
    or english.words(line) is ["that", "is", ..]
}

expect answer_in("Yes, it does") == :sense(:plainly) and answer_in("no way") == :sense(:surely_not)
expect answer_in("no, no, it does") == :mixed and answer_in("no, no") == :sense(:surely_not)
expect answer_in("No idea") == :doubt and answer_in("sort of") == :in_a_way(none)
expect answer_in("In a way: because its tines are Teeth.") == :in_a_way("its tines are Teeth")
expect answer_in("it has cogs") == :other("it has cogs") and answer_in(" ... ") == :other(none)
