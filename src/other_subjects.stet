// Finds the words that may not be about the thing, as "fly" isn't in "it eats birds, which fly".
part of clauses

fn opens_inner_clause(word: Str) -> Bool {
  word is "that" | "which" | "who" | "whose" | "where"
    or (english.opens_condition(word) and word is not "without" | "except")
}

fn is_auxiliary(word: Str) -> Bool {
  word is "is" | "are" | "has" | "have" | "can" | "do" | "does" | "will"
    or english.is_helping_verb(word)
}

// Whether these words are a noun and its verb, and then the rest of a clause. "Rings" is no verb in
// "it has legs and brass rings", so she needs a plainer one in the middle of a sentence.
fn is_subject_and_verb(vocabulary: Vocabulary, words: [Text], is_start: Bool) -> Bool {
  [noun, verb, ..] = words else return false
  rest = words[2..]
  if is_auxiliary(verb) { return not rest.is_empty() and not english.is_article(noun) }
  if not may_be_noun(noun) or not may_be_noun(verb) { return false }

  // It wouldn't be "it" if the thing were the subject: "birds nest in it".
  is_done_to_it = english.is_plural(noun)
    and not english.is_third_person(verb)
    and rest is [word, "it", ..]
    and english.is_preposition(word)
  if vocabulary.has_verb(noun) { return is_start and (is_done_to_it or rest is ["it"]) }
  if is_done_to_it or verb == "never" or rest is ["it" | "them" | "me", ..] { return true }

  is_plain_verb = english.is_everyday_verb(verb)
    or (vocabulary.has_verb(verb) and (is_start or rest is not [] | ["of", ..]))
  (is_plain_verb and english.is_plural(noun) != english.is_third_person(verb))
    or (is_start and not english.is_third_person(noun))
}

// Whether a clause has a subject that's not the thing, as "people sit on it" has.
fn has_own_subject(vocabulary: Vocabulary, clause: Clause) -> Bool {
  match clause.words {
    ["no", "one", _, ..] | ["no", _, "can" | "has" | "have" | "is" | "are", _, ..] => return true
    ["no", ..] => return false
    ["it", noun, "are" | "have", _, ..] => return english.is_plural(noun)  // "Fox cubs are small"
    else => {}
  }

  said = predicate(clause.words)
  if said.starts_with_verb or said.has_linking_verb() or clause.is_about_you { return false }
  first = said.words.first() else return false
  is_start = clause.link == :stop
  is_pointer = first is "the" | "its" | "their" | "my" | "your" | "this" | "these" | "those"
  if is_pointer and is_start { return true }

  may_open_with_verb =
    vocabulary.has_verb(first) or (english.is_third_person(first) and not is_pointer)
  for at, word in said.words {
    if word is "it" | "i" | "they" | "you" or opens_inner_clause(word) { break }
    if is_subject_and_verb(vocabulary, said.words[at..], is_start) { return true }
    if may_open_with_verb { break }
  }

  false
}

// Returns what a clause says of the thing, from its verb on. In "is a bird that sings", it's the
// thing itself that sings.
fn own_words(words: [Text]) -> [Text] {
  said = predicate(words).words
  if said is ["is" | "am" | "are", "a" | "an" | "the" | "it" | "something", ..]
      and said.find_where(word => word is "that" | "which" | "who") is some(at)
      and not english.is_plural(said[at - 1]) {
    return predicate(said[at + 1..]).words
  }

  said
}

// Returns the verb of a clause inside these words, such as "opens" in "has a lid that opens".
fn inner_verb(vocabulary: Vocabulary, words: [Text]) -> Text? {
  for at, word in words {
    if word != "to" and not opens_inner_clause(word) { continue }
    inner = predicate(words[at + 1..])
    if word is "that" | "which" | "who" or (word == "to" and inner.has_known_verb(vocabulary)) {
      return try inner.words.first()
    }

    // "When it is wet" has the thing for its subject, and "when the sun is hot" hasn't.
    if word == "to" or inner.is_third_person is not none { continue }
    rest = inner.words[min(if inner.is_about_you { 0 } else { 1 }, inner.words.size)..]
    return rest.first_where(later => is_auxiliary(later) or vocabulary.has_verb(later))
  }

  none
}

// What a clause ends in, which settles what a further part with no verb might be about.
type Ending =
  | closed       // "swims", "is small"
  | object       // "makes you cold", after which a quality may be the object's
  | description  // "has eyes that are round", after which only a noun is the thing's
  | list         // "has eyes that have lids", "has a tail with spots"

fn ending_of(vocabulary: Vocabulary, words: [Text]) -> Ending {
  for at, word in reverse words {
    if words[at..] is ["instead", "of", ..] | ["rather", "than", ..] | ["in", "place", "of", ..] {
      return :list
    }

    if word == "with" and words[0] is "has" | "have" { return :list }
    if word != "to" and not opens_inner_clause(word) { continue }

    inner = predicate(words[at + 1..])
    if inner.words.size > 1 and (word != "to" or inner.has_known_verb(vocabulary)) {
      has_be = inner.words.any(later => later is "is" | "are" | "am")
      return if has_be { :description } else { :list }
    }
  }

  [verb, next, ..] = words else return :closed
  match english.first_person(verb) {
    "am" | "are" | "be" => if words.last_items(2) is ["you" | "them" | "things", _] {
      :object
    } else {
      :closed
    }
    "feel" | "look" | "seem" | "get" | "become" | "stay" | "turn" | "grow" | "go" | "smell"
        | "taste" | "sound" if words.size == 2 or next == "very" => :closed
    else => :object
  }
}

// Whether a thing's verb has an object, and the two aren't a phrase of hers such as "tell the
// time".
fn has_loose_object(vocabulary: Vocabulary, words: [Text]) -> Bool {
  [verb, next, ..] = words else return false
  phrase = "{english.first_person(verb)} {english.of_me(words[1..])}"
  not (english.is_preposition(next)
    or english.is_adverb(next)
    or vocabulary.has_wording(Property { kind: :does, words: phrase }))
}

fn is_quality(vocabulary: Vocabulary, words: [Text]) -> Bool {
  phrase = words.join(" ")
  words.all(word => english.is_everyday_adjective(word) or word is "very" | "and" | "or")
    or (vocabulary.recognizes(Clue { property: Property { kind: :is_so, words: phrase } })
      and not vocabulary.has_noun(phrase))
}

// What the clauses since the thing was last the subject have brought in, besides the thing.
type Others {
  antecedents: Antecedents = Antecedents {},
  has_subject: Bool = false,  // as after "its seeds have wings"
  verb: Text? = none,         // one of theirs, that a further verb may go on from
  ending: Ending = :closed,
  has_doer: Bool = false,    // as after "make you laugh"
  has_object: Bool = false,  // one that "without" may be about
}

// Whether a clause starts with what could be a further verb after one that isn't the thing's. "Can"
// and "will" follow any subject.
fn goes_on_from(vocabulary: Vocabulary, verb: Str, clause: Clause) -> Bool {
  said = predicate(clause.words)
  first = said.words.first() else return false
  is_new_word = said.words.size == 1 and may_be_noun(first) and not vocabulary.has_noun(first)
  is_in_step = if said.has_helper {
    english.is_third_person(verb) or not clause.words.has("does")
  } else {
    english.is_third_person(verb) == english.is_third_person(first)
  }

  is_in_step and (is_new_word or said.has_possible_verb(vocabulary))
}

// Whether a clause with no subject may be about one of the others.
fn Others.may_own(self, vocabulary: Vocabulary, clause: Clause) -> Bool {
  said = predicate(clause.words)
  first = said.words.first() else return false
  if @has_subject { return true }
  if clause.link == :lack {
    return @ending is :description | :list or (@has_object and english.gerund_root(first) is none)
  }

  if @verb is some(verb) and goes_on_from(vocabulary, verb, clause) { return true }
  if said.starts_with_verb or said.has_linking_verb() { return false }

  is_verb = said.has_possible_verb(vocabulary)
  if @has_doer and is_verb and not english.is_third_person(first) { return true }

  // "Tall when young and short when old" are two of a kind.
  if said.words.any(word => english.opens_condition(word)) { return false }
  last = said.words[said.words.size - 1]
  is_noun = is_determiner(first) or english.is_plural(last) or vocabulary.has_noun(last)

  // In "cuts wood, metal or glass", each word stands in for the one before it.
  is_other_item = clause.is_listed
    and said.words.size == 1
    and not (clause.link == :comma and english.is_everyday_adjective(first))
  match @ending {
    :closed => false
    :object => is_quality(vocabulary, said.words) and not is_other_item
    :description => is_quality(vocabulary, said.words) or not (is_verb or is_noun)
    :list => is_quality(vocabulary, said.words) or not is_verb
  }
}

// Notes what a clause about the thing brings in.
fn Others.follow(edit self, vocabulary: Vocabulary, clause: Clause, is_lesson: Bool) {
  words = own_words(clause.words)
  ending = ending_of(vocabulary, words)
  @verb = inner_verb(vocabulary, words) else @verb
  if is_lesson { @antecedents.note(clause.words) }

  if predicate(clause.words).has_possible_verb(vocabulary) {
    // In "is a plant that makes you cold or wet", she'd take the "wet" to go on from the "is".
    is_under_be = predicate(clause.words).words is ["is" | "am" | "are" | "be", ..]
    @ending = if ending == :object and is_under_be { :description } else { ending }
    @has_doer = words is [verb, "you" | "them" | "people" | "things", _, ..]
      and english.first_person(verb) is "make" | "let" | "help" | "keep" | "leave"
    @has_object = is_lesson and @ending == :object and has_loose_object(vocabulary, words)
  } else if ending is :description | :list {
    @ending = ending
  }
}

fn opens_with_they(clause: Clause) -> Bool {
  lead = clause.words.first_items(clause.words.size - predicate(clause.words).words.size + 1)
  lead.any(word => word.cut('\'').0 == "they")
}

// Notes a subject that isn't the thing, and returns true, if the clause has one.
fn Others.take_subject(edit self, vocabulary: Vocabulary, clause: Clause, is_lesson: Bool) -> Bool {
  is_relative = match clause.words {
    ["which" | "who", ..] => is_lesson or clause.link != :stop
    ["that", ..] => is_lesson
    else => false
  }

  if is_relative {
    @verb = copy predicate(clause.words).words.first()
    return true
  }

  is_other = has_own_subject(vocabulary, clause)
    or (opens_with_they(clause)
      and clause.link != :stop
      and (@has_subject or @antecedents.has_other_plural))
  if is_other { @has_subject = true }
  is_other
}

// Drops the others that a clause can't be about. A riddle sets its answer's traits against each
// other, and may come in scraps, so there a "but" or a full stop drops more than in a lesson.
fn Others.leave_for(edit self, vocabulary: Vocabulary, clause: Clause, is_lesson: Bool) {
  said = predicate(clause.words)
  if said.has_pronoun()
      or (clause.link == :stop and (not is_lesson or said.has_possible_verb(vocabulary))) {
    self = Others { antecedents: Antecedents { is_thing_plural: opens_with_they(clause) } }
  } else if clause.link == :contrast and not is_lesson {
    @verb = none
    @has_doer = false
    if @ending != :closed { @ending = :object }
  }
}

fn mark_other_subjects(vocabulary: Vocabulary, edit found: [Clause], is_lesson: Bool) {
  var others = Others {}, follows_condition = false
  for edit clause in found {
    var is_other = others.take_subject(vocabulary, clause, is_lesson)
    if not is_other {
      others.leave_for(vocabulary, clause, is_lesson)
      said = predicate(clause.words)
      is_other_condition = follows_condition
        and clause.link == :alternative
        and said.has_possible_verb(vocabulary)
        and not said.has_pronoun()
      is_other =
        is_other_condition or (not clause.is_about_you and others.may_own(vocabulary, clause))
    }

    if is_other {
      clause.is_unclear = true
      others.ending = :list
    } else {
      others.follow(vocabulary, clause, is_lesson)
    }

    follows_condition = clause.words.any(word => english.opens_condition(word))
  }
}
