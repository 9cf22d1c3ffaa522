// Keeps a condition or an exception from being cut off from what it limits.
part of clauses

// "Dies without water" tells what a thing needs, where "speaks without a mouth" tells what it
// lacks.
fn is_failing(word: Str) -> Bool {
  english.first_person(word) is "die" | "starve" | "wilt" | "wither" | "suffocate" | "fail" | "stop"
    | "useless" | "lost"
}

// Whether a "without" or a "while" starts a condition, and not a statement of its own. `is_denied`
// says whether there has been a denial since the sentence began, or turned with "but".
fn starts_condition(word: Str, before: Clause, is_denied: Bool, sentence: [Text]) -> Bool {
  if word is not "without" | "while" { return false }
  if before.words.is_empty() and before.link == :stop {
    rest = sentence[..sentence.find_where(later => link_of(later) == :contrast) else sentence.size]
    return word == "while" or rest.any(later => english.is_denial(later) or is_failing(later))
  }

  english.has_denial(before.words)
    or (is_denied and (before.words.is_empty() or before.link is :alternative | :nor))
    or (word == "without" and before.words.any(earlier => is_failing(earlier)))
}

// Whether a word is the "but" of "nothing but grass", and not of "weighs nothing but fills a room".
fn starts_exception(vocabulary: Vocabulary, word: Str, before: Clause, after: [Text]) -> Bool {
  if word != "but"
      or before.words.last() is not some("nothing" | "anything" | "everything" | "all") {
    return false
  }

  said = predicate(after)
  not said.starts_with_verb
    and (predicate(before.words).has_linking_verb() or not said.has_known_verb(vocabulary))
    and not said.has_linking_verb()
}

// Whether the words open as "unless provoked" and "only when it's wet" do.
pub fn is_condition(words: [Text]) -> Bool {
  rest = if words.first() is some("only" | "not") { words[1..] } else { words }
  rest is ["apart", "from", ..] | ["other", "than", ..]
    or (rest.first() is some(word) and english.opens_condition(word))
}

// What's so on a condition is only sometimes so. One that comes first covers the rest of its
// sentence, up to a "but". One that comes later also reaches back, as a hedge there would.
fn mark_conditions(edit found: [Clause]) {
  var is_conditional = false
  for at in 0..found.size {
    (link, words) = (found[at].link, copy found[at].words)
    if link is :stop | :contrast { is_conditional = false }
    is_setting = link == :stop
      and words.first() is some(first)
      and english.is_preposition(first)
      and found.get(at + 1)?.link == :comma
    if is_setting or is_condition(words) {
      is_conditional = true
      found[at].is_unclear = true
      reaches_back = link == :comma or (link == :contrast and words[0] is "only" | "not")
      if reaches_back and at > 0 { found[at - 1].hedge = found[at - 1].hedge else :trailing }
    } else if link is :alternative | :nor and words.any(word => english.opens_condition(word)) {
      // It may cover the whole list, as in "never bites or scratches unless provoked".
      found[at].hedge = found[at].hedge else :trailing
    }

    found[at].is_conditional = is_conditional
  }
}
