// Puts "has black and white stripes" and "has a long, bushy tail" back together.
part of clauses

// Whether a clause ends in describing words that have yet to get their noun. `is_had` says whether
// it tells what a thing has, since "black" is complete in "is small and black".
fn awaits_noun(words: [Text], is_had: Bool) -> Bool {
  if not (words.last() is some(last) and english.is_everyday_adjective(last)) { return false }
  at = words.find_last_where(word => {
    not english.is_everyday_adjective(word) and word is not "very" | "and" | "or"
  }) else return is_had

  word = words[at]
  english.is_article(word)
    or (is_had and (word is "has" | "have" | "got" | "no" or english.is_quantity(word)))
}

// Whether a clause could be a further describing word, with or without the noun.
fn may_describe_on(vocabulary: Vocabulary, clause: Clause) -> Bool {
  first = clause.words.first() else return false
  if clause.link is not :comma | :addition | :alternative or clause.is_unclear { return false }
  if english.is_everyday_adjective(first) { return true }

  said = predicate(clause.words)
  starts_afresh = said.words.size < clause.words.size
    or said.has_known_verb(vocabulary)
    or english.is_third_person(first)
    or english.opens_object(first)
    or english.is_quantity(first)
    or first == "no"
  clause.words.size > 1 and not starts_afresh
}

fn with_nouns(vocabulary: Vocabulary, take parts: List<Clause>) -> List<Clause> {
  var found = List<Clause>(), is_had = false
  for clause in take parts {
    if edit found.last() is some(previous)
        and awaits_noun(previous.words, is_had)
        and may_describe_on(vocabulary, clause) {
      if clause.link == :addition { previous.words.push("and") }
      if clause.link == :alternative { previous.words.push("or") }
      previous.words.extend(clause.words)
      previous.hedge = previous.hedge else clause.hedge
      continue
    }

    said = predicate(clause.words)
    if clause.link == :stop or said.starts_with_verb or said.has_known_verb(vocabulary) {
      is_had = said.words is ["has" | "have", ..]
    }

    found.push(clause)
  }

  found
}
