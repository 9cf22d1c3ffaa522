// Gives each verb in "you can't see, hear or touch it" the subject and the object that they share.
part of clauses

fn is_pronoun(word: Str) -> Bool { word is "it" | "me" | "them" }

fn is_particle(word: Str) -> Bool { word is "up" | "down" | "off" | "out" | "away" }

// Whether the words after a verb speak of the thing.
fn mentions_thing(words: [Text]) -> Bool {
  words.any(word => is_pronoun(word) or word is "its" | "my" | "their")
}

// Whether a verb has yet to get its object, as "see" and "pick up" have.
fn Predicate.is_bare(self) -> Bool {
  @words.size == 1
    or (@words.size == 2 and (english.is_preposition(@words[1]) or is_particle(@words[1])))
}

// In "what can you see", the object has come first.
fn Predicate.has_object_first(self) -> Bool { @is_third_person is not none }

// Whether a clause has no subject, and starts with what could be a further verb after "you".
fn may_go_on(head: Predicate, clause: Clause) -> Bool {
  said = predicate(clause.words)
  verb = said.words.first() else return false
  if clause.link is :stop | :lack or said.is_about_you or said.is_third_person is not none {
    return false
  }

  // These may be about the thing: "what can you see but can't walk", "you see me but have no body".
  is_either = verb == "have" or (head.has_object_first() and said.has_helper)
  english.has_verb_form(verb)
    and not (english.is_third_person(verb)
      or english.opens_object(verb)
      or verb is "am" | "are" | "no")
    and (not is_either or said.words.last() is some("it" | "me" | "them" | "have"))
}

// Returns the words of a bare verb with an object from later in its list, if they surely go
// together.
fn with_object(
  vocabulary: Vocabulary,
  verb: [Text],
  object: [Text],
  is_denied: Bool,
) -> List<Text>? {
  first = try object.first()
  is_place = english.is_preposition(first)
  if verb[0] is "sit" | "stand" | "lie" | "sleep" | "live" | "come" | "go"
      and not (verb.size == 2 and not is_particle(verb[1])) {
    return if is_place { verb + object } else { copy verb }
  }

  if not mentions_thing(object) { return none }
  var rest = object
  if is_place {
    // You can't "see or sit on it", but you can "write or draw on it".
    letting = Clue { property: Property { kind: :does, words: "let you {verb[0]} me" } }
    if verb.size == 1 and not vocabulary.recognizes(letting) { return none }
    rest = object[1..]
  } else if is_pronoun(first) {
    // More words may go with the last verb alone. She takes whichever reading says less.
    if not is_denied or (object.size == 2 and is_particle(object[1])) { rest = object[..1] }
  }

  if verb.size == 2 and is_particle(verb[1]) and is_pronoun(try rest.first()) {
    verb[..1] + rest[..1] + verb[1..] + rest[1..]
  } else {
    verb + rest
  }
}

// Takes a clause about "you", and those after it that may go on with it.
fn share_within(vocabulary: Vocabulary, edit run: [Clause]) {
  require run.size > 0

  head = predicate(copy run[0].words)
  last_mention = run.find_last_where(clause => mentions_thing(predicate(clause.words).words)) else 0
  var denials = List<Bool>(), follows_bare = false
  for at, edit clause in run {
    said = predicate(copy clause.words)
    is_carried = denials.last() == true and clause.link != :contrast and not said.has_helper
    denials.push(said.is_denial or is_carried or clause.link == :nor)

    // "Tail" is no verb in "you can't see its head or tail".
    is_known = said.words.first() is some(verb) and vocabulary.has_verb(verb)
    clause.is_about_you = at > 0 and (at <= last_mention or follows_bare or is_known)
    follows_bare = (at == 0 or clause.is_about_you) and said.is_bare()

    // What you can ride or drive, you can ride. That's no choice.
    if clause.is_about_you and clause.link == :alternative and head.has_helper and not denials[at] {
      clause.link = :addition
    }
  }

  var object: List<Text> = if head.has_object_first() { ["it"] } else { [] }
  for at in reverse 0..run.size {
    if at > 0 and not run[at].is_about_you { continue }
    said = predicate(copy run[at].words)
    if not said.is_bare() {
      if said.words.size > 1 { object = copy said.words[1..] }
    } else if not object.is_empty() {
      edit clause = run[at]
      if with_object(vocabulary, said.words, object, denials[at]) is some(whole) {
        clause.words.truncate(clause.words.size - said.words.size)
        clause.words.append(whole)
      } else {
        clause.is_unclear = true
      }
    }
  }
}

fn share_your_verbs(vocabulary: Vocabulary, edit found: [Clause]) {
  var start = 0
  while start < found.size {
    head = predicate(found[start].words)
    var end = start + 1
    if head.is_about_you {
      while end < found.size and may_go_on(head, found[end]) { end += 1 }
      share_within(vocabulary, edit found[start..end])
    }

    start = end
  }
}
