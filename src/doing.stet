// Whether a part that follows what a thing has or is tells what it does.
part of reading

type Role =
  | doing      // "has wheels and pulls a plough"
  | as_before  // "has jaws and sharp teeth"
  | unsettled  // "has a hose and sucks up dust", or "has a shell and eyes on stalks"

// Whether what follows the first word can only be its object, if that word is a verb.
fn has_plain_object(words: [Text]) -> Bool {
  next = words.get(1) else return false

  // "Tusks a yard long" and "ears bigger than plates" only give a measure.
  if words.last() is some("long" | "high" | "tall" | "wide" | "thick") or words.has("than") {
    return false
  }

  if english.opens_object(next) { return true }

  // Without the ending, "pour tea" is built like "velvet fur".
  if not english.is_third_person(words[0]) { return false }

  // "Tows broken cars" has an object, but "wings made of wax" and "claws like hooks" don't.
  noun = words[1..].first_where(word => not english.may_describe(word)) else return false
  not english.is_preposition(noun) and not english.is_adverb(noun) and noun != "like"
}

// Returns none unless the part has several words, and might be taken either way.
fn role_of(vocabulary: Vocabulary, said: Predicate, context: Context) -> Role? {
  [first, next, ..] = said.words else return none
  kind = try context.previous?.property.kind
  is_third_person = english.is_third_person(first)
  if kind == :does or (kind != :has and is_third_person) { return none }

  if not english.has_verb_form(first) or not context.is_in_step(first) { return :as_before }
  is_noun = vocabulary.has_noun(first)
  if next is "that" | "which" | "than" or (is_noun and next == "of") { return :as_before }
  if vocabulary.has_verb(first) { return :doing }
  if english.may_describe(first) or english.is_quantity(first) or first is "no" | "any" | "like" {
    return :as_before
  }

  if has_plain_object(said.words) and not is_noun { return :doing }

  // No verb could go on with the list in "has no legs or eyes on stalks".
  if context.denial is not none and not context.governs_verbs { :as_before } else { :unsettled }
}

// Whether one word that she knows both ways is the verb, as it is in "has wings and flies", where
// her noun is "a fly". "Has leaves and bark" comes to much the same either way.
fn is_verb_after_all(vocabulary: Vocabulary, word: Str, as_noun: Clue, as_verb: Clue) -> Bool {
  vocabulary.recognizes(as_verb)
    and vocabulary.reworded(as_noun).property.words != word
    and (english.is_third_person(word)
      or vocabulary.pointer(as_noun) != vocabulary.pointer(as_verb))
}
