// What a clause about the thing leaves open, for a part with no subject to go on from. In "it has a
// lid that opens and closes", it may be the lid that closes. other_subjects.stet gives the plan.
part of clauses

type LooseEnds {
  verb: Text? = none,  // something else's, as "opens" is in "has a lid that opens"
  ending: ClauseEnd = :closed,
  has_doer: Bool = false,    // as after "make you laugh"
  has_object: Bool = false,  // one that "without" may be about
}

// Returns what a clause says of the thing, from its verb on. In "is a bird that sings", it's the
// thing itself that sings.
fn own_words(words: [Text]) -> [Text] {
  said = predicate(words).words
  if said is ["is" | "am" | "are", "a" | "an" | "the" | "it" | "something", ..]
      and said.find_where(word => word is "that" | "which" | "who") is some(at)
      and not english.is_plural(said[at - 1]) {
    return predicate(said[at + 1..]).words
  }

  said
}

// Returns the verb of a clause inside these words, such as "opens" in "has a lid that opens".
fn inner_verb(vocabulary: Vocabulary, words: [Text]) -> Text? {
  for at, word in words {
    if word != "to" and not opens_inner_clause(word) { continue }
    inner = predicate(words[at + 1..])
    if word is "that" | "which" | "who" or (word == "to" and inner.has_known_verb(vocabulary)) {
      return try inner.words.first()
    }

    // "When it is wet" has the thing for its subject, and "when the sun is hot" hasn't.
    if word == "to" or inner.is_third_person is not none { continue }
    rest = inner.words[min(if inner.is_about_you { 0 } else { 1 }, inner.words.size)..]
    return rest.first_where(later => is_auxiliary(later) or vocabulary.has_verb(later))
  }

  none
}

// What a clause ends in, which settles what a further part with no verb might be about.
type ClauseEnd =
  | closed       // "swims", "is small"
  | object       // "makes you cold", after which a quality may be the object's
  | description  // "has eyes that are round", after which only a noun is the thing's
  | list         // "has eyes that have lids", "has a tail with spots"

fn ending_of(vocabulary: Vocabulary, words: [Text]) -> ClauseEnd {
  for at, word in reverse words {
    if words[at..] is ["instead", "of", ..] | ["rather", "than", ..] | ["in", "place", "of", ..] {
      return :list
    }

    if word == "with" and words[0] is "has" | "have" { return :list }
    if word != "to" and not opens_inner_clause(word) { continue }

    inner = predicate(words[at + 1..])
    if inner.words.size > 1 and (word != "to" or inner.has_known_verb(vocabulary)) {
      has_be = inner.words.any(later => later is "is" | "are" | "am")
      return if has_be { :description } else { :list }
    }
  }

  [verb, next, ..] = words else return :closed
  match english.first_person(verb) {
    "am" | "are" | "be" => if words.last_items(2) is ["you" | "them" | "things", _] {
      :object
    } else {
      :closed
    }
    "feel" | "look" | "seem" | "get" | "become" | "stay" | "turn" | "grow" | "go" | "smell"
        | "taste" | "sound" if words.size == 2 or next == "very" => :closed
    else => :object
  }
}

// Whether a thing's verb has an object, and the two aren't a phrase of hers such as "tell the
// time".
fn has_loose_object(vocabulary: Vocabulary, words: [Text]) -> Bool {
  [verb, next, ..] = words else return false
  phrase = "{english.first_person(verb)} {english.of_me(words[1..])}"
  not (english.is_preposition(next)
    or english.is_adverb(next)
    or vocabulary.has_wording(Property { kind: :does, words: phrase }))
}

fn is_quality(vocabulary: Vocabulary, words: [Text]) -> Bool {
  phrase = words.join(" ")
  words.all(word => english.is_everyday_adjective(word) or word is "very" | "and" | "or")
    or (vocabulary.recognizes(Clue { property: Property { kind: :is_so, words: phrase } })
      and not vocabulary.has_noun(phrase))
}

// Whether a clause starts with what could be a further verb after one that isn't the thing's. "Can"
// and "will" follow any subject.
fn goes_on_from(vocabulary: Vocabulary, verb: Str, clause: Clause) -> Bool {
  said = predicate(clause.words)
  first = said.words.first() else return false
  is_new_word = said.words.size == 1 and may_be_noun(first) and not vocabulary.has_noun(first)
  is_in_step = if said.has_helper {
    english.is_third_person(verb) or not clause.words.has("does")
  } else {
    english.is_third_person(verb) == english.is_third_person(first)
  }

  is_in_step and (is_new_word or said.has_possible_verb(vocabulary))
}

// Whether a clause with no subject may go on from one of these.
fn LooseEnds.may_lead_to(self, vocabulary: Vocabulary, clause: Clause) -> Bool {
  said = predicate(clause.words)
  first = said.words.first() else return false
  if clause.link == :lack {
    return @ending is :description | :list or (@has_object and english.gerund_root(first) is none)
  }

  if @verb is some(verb) and goes_on_from(vocabulary, verb, clause) { return true }
  if said.starts_with_verb or said.has_linking_verb() { return false }

  is_verb = said.has_possible_verb(vocabulary)
  if @has_doer and is_verb and not english.is_third_person(first) { return true }

  // "Tall when young and short when old" are two of a kind.
  if said.words.any(word => english.opens_condition(word)) { return false }
  last = said.words[said.words.size - 1]
  is_noun = is_determiner(first) or english.is_plural(last) or vocabulary.has_noun(last)

  // In "cuts wood, metal or glass", each word stands in for the one before it.
  is_other_item = clause.is_listed
    and said.words.size == 1
    and not (clause.link == :comma and english.is_everyday_adjective(first))
  match @ending {
    :closed => false
    :object => is_quality(vocabulary, said.words) and not is_other_item
    :description => is_quality(vocabulary, said.words) or not (is_verb or is_noun)
    :list => is_quality(vocabulary, said.words) or not is_verb
  }
}

// Notes what a clause about the thing leaves open.
fn LooseEnds.follow(edit self, vocabulary: Vocabulary, clause: Clause, is_lesson: Bool) {
  words = own_words(clause.words)
  ending = ending_of(vocabulary, words)
  @verb = inner_verb(vocabulary, words) else @verb

  if predicate(clause.words).has_possible_verb(vocabulary) {
    // In "is a plant that makes you cold or wet", she'd take the "wet" to go on from the "is".
    is_under_be = predicate(clause.words).words is ["is" | "am" | "are" | "be", ..]
    @ending = if ending == :object and is_under_be { :description } else { ending }
    @has_doer = words is [verb, "you" | "them" | "people" | "things", _, ..]
      and english.first_person(verb) is "make" | "let" | "help" | "keep" | "leave"
    @has_object = is_lesson and @ending == :object and has_loose_object(vocabulary, words)
  } else if ending is :description | :list {
    @ending = ending
  }
}

// After a riddle's "but", only a quality may still be something else's.
fn LooseEnds.turn_away(edit self) {
  @verb = none
  @has_doer = false
  if @ending != :closed { @ending = :object }
}
