// Reads an explanation of a double meaning, and a reason that's given in an argument.
part of replies

// Returns a player's explanation without the words and marks around it, if it explains anything.
pub fn reason_in(text: Str) -> Reason? {
  marks = ascii_set(" \t,.:;!()-")
  reason = text.trim_chars(marks).trim_prefix("because ").trim_prefix("Because ").trim()
  said = requests.plain_words(reason)
  if said.is_empty() or requests.is_any(said, reply_words.non_reasons) {
    none
  } else {
    Reason.of(reason)
  }
}

// Whether a clue has the property somewhere in it, as "am flat on top" has "am flat".
fn is_about(vocabulary: Vocabulary, clue: Clue, property: Property) -> Bool {
  said = stems_in(clue.property.words)
  vocabulary.gist_of(clue)?.property == property
    or stems_in(english.without_article(property.words)).all(stem => said.has(stem))
}

fn is_filler(word: Str) -> Bool {
  english.is_denial(word)
    or english.is_helping_verb(word)
    or requests.is_any(word, reply_words.fillers)
}

// Whether a text says no and nothing else, as "certainly not" does, and as "it was never flat" does
// if the topic is "flat".
pub fn is_bare_denial(text: Str, topic: Str = "") -> Bool {
  (words, own) = (english.words(text), stems_in(topic))
  english.has_denial(words)
    and words.all(word => is_filler(word) or english.is_adverb(word) or own.has(english.stem(word)))
}

// Whether a text is a question, or has no word that could explain anything.
fn explains_nothing(text: Str) -> Bool {
  text.ends_with("?")
    or requests.is_any(requests.plain_words(text), reply_words.brush_offs)
    or english.words(text)
      .all(word => is_filler(word) or requests.is_any(word, reply_words.opinions))
}

// Returns the sense in which an explanation gives a thing the property. That's a double meaning,
// unless it hedges the property. It's none if all that it does is deny it, or it explains nothing.
pub fn sense_explained(vocabulary: Vocabulary, reason: Reason, property: Property) -> Sense? {
  claim result is none | some(:sometimes) or result == :figuratively(reason)
  claim if is_hedged(reason) { result == :sometimes }
  claim if is_bare_denial(reason, property.words) or explains_nothing(reason) {
    result is none | some(:sometimes)
  }

  heard = reading.read(vocabulary, reason)
  relevant = heard.statements.filter(statement => is_about(vocabulary, statement.clue, property))
  if is_hedged(reason) or relevant.any(statement => statement.is_hedged) { return :sometimes }

  if explains_nothing(reason) { return none }
  affirms_nothing = heard.statements.all(statement => statement.clue.is_denial)
    and heard.unread.all(unread => unread.may_be_denied)
  if is_bare_denial(reason, property.words) or (affirms_nothing and not relevant.is_empty()) {
    return none
  }

  :figuratively(reason)
}

// Whether a line opens as a reason has to, and goes on far enough to be a sentence.
pub fn opens_as_reason(stock: Stock, guess: Name, line: Str) -> Bool {
  words = english.words(line)
  if after_name(stock, guess, words.join(" ")) is some(rest) { return not rest.is_empty() }
  match (words.first() else "").cut('\'').0 {
    "because" | "it" | "they" => words.size > 1
    "its" | "their" => words.size > 2
    else => false
  }
}

// As `sense_explained`, for a reason that may call the guess by its name. "A glove can't" explains
// no more than "it can't" does.
pub fn sense_for_guess(stock: Stock, guess: Name, reason: Reason, property: Property) -> Sense? {
  claim if result is some(sense) { last sense_explained(_, _, property) returned some(sense) }

  if after_name(stock, guess, requests.plain_words(reason)) is some(rest) {
    sense = sense_explained(stock.vocabulary, "it {rest}", property)
    if sense is not some(:figuratively(_)) { return sense }
  }

  sense_explained(stock.vocabulary, reason, property)
}
