// Reads what the player says to her guess at their riddle.
part of replies

// What the player says after a guess of hers, or after she has given up.
pub type Retort = yes | no | further_line(Text) | answer(Name)

// Returns what follows a denial of her guess. "It isn't cold" is no denial of a cold.
fn after_denial_of(stock: Stock, guess: Name, said: Str) -> Str? {
  rest = try after_any(said, reply_words.denial_openers)
  after = try after_name(stock, guess, rest)
  name = english.words(rest[..rest.size - after.size])
  if queries.describes(stock, name) { none } else { after }
}

// Whether these plain words only say no, however often, as "no it is not a clock try again" does.
fn only_says_no(stock: Stock, said: Str, guess: Name?) -> Bool {
  var rest = said
  loop {
    denied = if guess is some(name) { after_denial_of(stock, name, rest) } else { none }
    rest = denied
      else after_any(rest, reply_words.noes_to_her_guess)
      else after_any(rest, reply_words.noes)
      else return false
    if rest.is_empty() { return true }
  }
}

// `guess` is what she has just offered, if anything.
pub fn retort_in(stock: Stock, line: Str, guess: Name? = none) -> Retort? {
  said = requests.plain_words(line)
  if requests.is_any(said, reply_words.yeses_to_her_guess) { return :yes }
  if requests.is_any(said, reply_words.yeses) or after_any(said, "yes") is not none { return :yes }

  if only_says_no(stock, said, guess) { return :no }

  // "No legs" is a denial, and not a no with something after it.
  if opens_with_denial(stock.vocabulary, line) { return :further_line(line) }

  // "It's cold" is a further line, and "it's a cold" is the answer.
  rest = after_any(said, "no|nope|wrong") else said[..]
  typed = requests.as_typed(line, rest)
  clues = reading.read(stock.vocabulary, typed).clues()
  is_description = clues.any(clue => stock.vocabulary.recognizes(clue))
    and after_any(rest, "it is a|it is an|it is the") is none
    and after_any(rest, "it") is not none
  if not is_description and requests.name_in(rest) is some(name) { return :answer(name) }
  if clues.is_empty() { none } else { :further_line(typed) }
}

// Whether a line such as "no legs" or "no fins or gills" says what the answer lacks.
fn opens_with_denial(vocabulary: Vocabulary, line: Str) -> Bool {
  if not line.trim().lower_ascii().starts_with("no ") { return false }
  rest = copy english.words(line)[1..]
  first = rest.first() else return false
  said = clauses.predicate(rest)
  if said.words.size < rest.size or said.has_linking_verb() or english.is_article(first) {
    return false
  }

  clauses.split(vocabulary, line).size > 1
    or reading.read(vocabulary, line).clues().any(clue => vocabulary.recognizes(clue))
}

// Whether a line can only have been meant as this name. "Nice try" would pass for one.
pub fn is_plainly_named(stock: Stock, line: Str, name: Name) -> Bool {
  // A name that was typed with no article has been given a "the".
  stock.find(name) is not none or requests.plain_words(line).ends_with(name)
}
