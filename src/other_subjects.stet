// Finds the verbs that may not be the thing's own, as "fly" isn't in "it eats birds, which fly".
part of clauses

// Returns the verb of a clause inside this one, such as "opens" in "has a lid that opens".
fn inner_verb(vocabulary: Vocabulary, clause: Clause) -> Text? {
  if clause.link != :stop and clause.words is ["which" | "who", ..] {
    return try predicate(clause.words).words.first()
  }

  // In "is a bird that sings", it's the thing itself that does.
  words = predicate(clause.words).words
  if words is ["is" | "am" | "are", "a" | "an" | "the" | "it" | "something", ..] { return none }
  for at, word in words {
    if word is not "that" | "which" | "who" | "to" { continue }
    inner = predicate(words[at + 1..])
    if word != "to" or inner.may_have_verb(vocabulary) { return try inner.words.first() }
  }

  none
}

// Whether a clause starts with a verb, and has no subject for it.
fn lacks_subject(vocabulary: Vocabulary, said: Predicate) -> Bool {
  said.is_third_person is none
    and not said.is_about_you
    and (said.starts_with_verb or said.may_have_verb(vocabulary))
}

fn mark_other_subjects(vocabulary: Vocabulary, edit found: [Clause]) {
  var inner: Text? = none  // a verb that the next clause may go on from
  var follows_condition = false
  for edit clause in found {
    said = predicate(copy clause.words)
    if clause.link is :stop | :contrast or said.is_third_person is not none { inner = none }
    has_own = (clause.link != :stop and clause.words is ["which" | "who", ..])
      or clause.words is ["no", "one", _, ..]
        | ["no", _, "can" | "has" | "have" | "is" | "are", _, ..]
    goes_on = inner is some(verb)
      and said.words.first() is some(next)
      and english.is_third_person(verb) == english.is_third_person(next)
    is_other_condition = follows_condition and clause.link == :alternative
    if has_own or (lacks_subject(vocabulary, said) and (goes_on or is_other_condition)) {
      clause.is_unclear = true
    }

    inner = inner_verb(vocabulary, clause) else inner
    follows_condition = clause.words.any(word => english.opens_condition(word))
  }
}

// Where a lesson calls the thing "it" or "they", "I" is the player, who is "you" in her lines.
fn mark_player(edit found: [Clause]) {
  var is_about_it = false
  for edit clause in found {
    if clause.link == :stop { is_about_it = clause.words is ["it" | "they", ..] }
    is_opinion = predicate(clause.words).words
      is ["think" | "believe" | "guess" | "suppose" | "doubt", "it" | "they", ..]
    if clause.words is ["i", ..] and (is_about_it or is_opinion) {
      clause.is_unclear = true
    } else if is_about_it {
      clause.words = english.of_you(clause.words)
    }
  }
}
