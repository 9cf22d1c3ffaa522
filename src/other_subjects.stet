// Finds the words that may not be about the thing, as "fly" isn't in "it eats birds, which fly".
//
// She goes through the clauses in order, and keeps track of the others that they have brought in.
// For each clause:
// 1. If it has another subject, she notes that (`take_subject`).
// 2. If not, she drops the others that it has left behind, as "it" does all of them (`leave_for`),
//    and asks whether it may be about one that remains (`may_own`).
// 3. One that may be another's is marked unclear, and isn't read. One that's the thing's may bring
//    in more others (`follow`).
//
// She'd tell a misread lesson as a false line. A riddle sets its answer's traits against each
// other, and may come in scraps. So `is_lesson` makes her warier, in just these ways:
//
//                                         in a lesson                in a riddle
//   an opening "that"                     another subject            the thing
//   "which" or "who" after a full stop    another subject            the thing
//   a full stop drops the others          before a verb or pronoun   always
//   "but" drops the others' verbs         no                         yes
//   "they" after a plural object          may be that plural         the thing
//   "without" after an object             may be about the object    about the thing
//
// A player's question is read as a lesson is, and an explanation as a riddle is.
part of clauses

fn opens_inner_clause(word: Str) -> Bool {
  word is "that" | "which" | "who" | "whose" | "where"
    or (english.opens_condition(word) and word is not "without" | "except")
}

fn is_auxiliary(word: Str) -> Bool {
  word is "is" | "are" | "has" | "have" | "can" | "do" | "does" | "will"
    or english.is_helping_verb(word)
}

// Whether these words are a noun and its verb, and then the rest of a clause. "Rings" is no verb in
// "it has legs and brass rings", so she needs a plainer one in the middle of a sentence.
fn is_subject_and_verb(vocabulary: Vocabulary, words: [Text], is_start: Bool) -> Bool {
  [noun, verb, ..] = words else return false
  rest = words[2..]
  if is_auxiliary(verb) { return not rest.is_empty() and not english.is_article(noun) }
  if not may_be_noun(noun) or not may_be_noun(verb) { return false }

  // It wouldn't be "it" if the thing were the subject: "birds nest in it".
  is_done_to_it = english.is_plural(noun)
    and not english.is_third_person(verb)
    and rest is [word, "it", ..]
    and english.is_preposition(word)
  if vocabulary.has_verb(noun) { return is_start and (is_done_to_it or rest is ["it"]) }
  if is_done_to_it or verb == "never" or rest is ["it" | "them" | "me", ..] { return true }

  is_plain_verb = english.is_everyday_verb(verb)
    or (vocabulary.has_verb(verb) and (is_start or rest is not [] | ["of", ..]))
  (is_plain_verb and english.is_plural(noun) != english.is_third_person(verb))
    or (is_start and not english.is_third_person(noun))
}

// Whether a clause has a subject that's not the thing, as "people sit on it" has.
fn has_own_subject(vocabulary: Vocabulary, clause: Clause) -> Bool {
  match clause.words {
    ["no", "one", _, ..] | ["no", _, "can" | "has" | "have" | "is" | "are", _, ..] => return true
    ["no", ..] => return false
    ["it", noun, "are" | "have", _, ..] => return english.is_plural(noun)  // "Fox cubs are small"
    else => {}
  }

  said = predicate(clause.words)
  if said.starts_with_verb or said.has_linking_verb() or clause.is_about_you { return false }
  first = said.words.first() else return false
  is_start = clause.link == :stop
  is_pointer = first is "the" | "its" | "their" | "my" | "your" | "this" | "these" | "those"
  if is_pointer and is_start { return true }

  may_open_with_verb =
    vocabulary.has_verb(first) or (english.is_third_person(first) and not is_pointer)
  for at, word in said.words {
    if word is "it" | "i" | "they" | "you" or opens_inner_clause(word) { break }
    if is_subject_and_verb(vocabulary, said.words[at..], is_start) { return true }
    if may_open_with_verb { break }
  }

  false
}

// What the clauses since the thing was last the subject have brought in, besides the thing.
type Others {
  has_subject: Bool = false,  // as after "its seeds have wings"
  antecedents: Antecedents = Antecedents {},
  loose_ends: LooseEnds = LooseEnds {},
}

fn opens_with_they(clause: Clause) -> Bool {
  lead = clause.words.first_items(clause.words.size - predicate(clause.words).words.size + 1)
  lead.any(word => word.cut('\'').0 == "they")
}

// Notes a subject that isn't the thing, and returns true, if the clause has one.
fn Others.take_subject(edit self, vocabulary: Vocabulary, clause: Clause, is_lesson: Bool) -> Bool {
  is_relative = match clause.words {
    ["which" | "who", ..] => is_lesson or clause.link != :stop
    ["that", ..] => is_lesson
    else => false
  }

  if is_relative {
    @loose_ends.verb = copy predicate(clause.words).words.first()
    return true
  }

  is_other = has_own_subject(vocabulary, clause)
    or (opens_with_they(clause)
      and clause.link != :stop
      and (@has_subject or @antecedents.has_other_plural))
  if is_other { @has_subject = true }
  is_other
}

// Drops the others that a clause can't be about.
fn Others.leave_for(edit self, vocabulary: Vocabulary, clause: Clause, is_lesson: Bool) {
  said = predicate(clause.words)
  if said.has_pronoun()
      or (clause.link == :stop and (not is_lesson or said.has_possible_verb(vocabulary))) {
    self = Others { antecedents: Antecedents { is_thing_plural: opens_with_they(clause) } }
  } else if clause.link == :contrast and not is_lesson {
    @loose_ends.turn_away()
  }
}

// Whether a clause with no subject may be about one of the others.
fn Others.may_own(self, vocabulary: Vocabulary, clause: Clause) -> Bool {
  if @has_subject { return not predicate(clause.words).words.is_empty() }
  @loose_ends.may_lead_to(vocabulary, clause)
}

// Notes what a clause about the thing brings in.
fn Others.follow(edit self, vocabulary: Vocabulary, clause: Clause, is_lesson: Bool) {
  if is_lesson { @antecedents.note(clause.words) }
  @loose_ends.follow(vocabulary, clause, is_lesson)
}

fn mark_other_subjects(vocabulary: Vocabulary, edit found: [Clause], is_lesson: Bool) {
  var others = Others {}, follows_condition = false
  for edit clause in found {
    var is_other = others.take_subject(vocabulary, clause, is_lesson)
    if not is_other {
      others.leave_for(vocabulary, clause, is_lesson)
      said = predicate(clause.words)

      // In "never hops while it eats or swims", the "swims" may be a second condition.
      is_other_condition = follows_condition
        and clause.link == :alternative
        and said.has_possible_verb(vocabulary)
        and not said.has_pronoun()
      is_other =
        is_other_condition or (not clause.is_about_you and others.may_own(vocabulary, clause))
    }

    if is_other {
      clause.is_unclear = true
      others.loose_ends.ending = :list  // Whatever has no verb may go on with this clause.
    } else {
      others.follow(vocabulary, clause, is_lesson)
    }

    follows_condition = clause.words.any(word => english.opens_condition(word))
  }
}
