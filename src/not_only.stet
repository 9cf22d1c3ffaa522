// Turns "it not only moans but rattles" into "it moans and it rattles".
part of clauses

// A clause that had "not only" in it, as the words before that and after it.
type FirstHalf { lead: List<Text>, rest: List<Text> }

fn first_half(words: [Text]) -> FirstHalf? {
  for at in 2..words.size {
    if words[at - 2] == "not" and words[at - 1] is "only" | "just" | "merely" {
      // Such a word is the verb, even in "it has a tail and not only moans but rattles".
      needs_subject =
        at == 2 and english.is_third_person(words[at]) and not predicate(words[at..]).has_helper
      return FirstHalf {
        lead: if needs_subject { ["it"] } else { copy words[..at - 2] },
        rest: copy words[at..],
      }
    }
  }

  none
}

// Whether the second half starts with a verb, given that the first does.
fn FirstHalf.is_matched_by(self, vocabulary: Vocabulary, second: [Text]) -> Bool {
  first = predicate(@rest).words
  (some(verb), some(word)) = (first.first(), second.first()) else return false
  if verb is "am" | "are" | "be" or not english.has_verb_form(word) or vocabulary.has_noun(word) {
    return false
  }

  if not english.is_third_person(word) { return not english.is_third_person(verb) }
  english.is_third_person(verb) or @lead.has("does")
}

// People say both "it not only has chains but rattles" and "it not only has keys but pedals".
fn FirstHalf.leaves_in_doubt(self, vocabulary: Vocabulary, second: [Text]) -> Bool {
  [word] = second else return false
  [verb, .., object] = predicate(@rest).words else return false
  (verb == "has" or english.is_third_person(object))
    and english.is_third_person(word)
    and not vocabulary.has_verb(word)
    and @is_matched_by(vocabulary, second)
    and predicate(hedges.take_out(@lead).words).words.is_empty()
}

// Returns the words that the second half shares with the first, unless it does without them.
fn FirstHalf.shared_with(self, vocabulary: Vocabulary, second: [Text]) -> List<Text> {
  (lead, said) = (predicate(hedges.take_out(@lead).words), predicate(second))
  word = said.words.first() else return []
  if said.starts_with_verb or said.has_linking_verb() { return [] }
  if lead.words.is_empty() {
    if lead.is_about_you or not @is_matched_by(vocabulary, said.words) { return [] }
    return @lead.filter(shared => shared != "does" or not english.is_third_person(word))
  }

  // After "has" or "is", she reads it as she would after "and", since it may have a verb of its
  // own.
  is_alone = (lead.has_linking_verb() and word != "like") or said.has_sure_verb(vocabulary)
  if is_alone { [] } else { @lead }
}

fn affirm_both_halves(vocabulary: Vocabulary, edit found: [Clause]) {
  var waiting: FirstHalf? = none
  for edit clause in found {
    if clause.link == :stop { waiting = none }
    if clause.link == :contrast and waiting.take() is some(half) {
      said = clause.words.join(" ").trim_prefix("also ").trim_suffix(" too").trim_suffix(" as well")
      second = english.words(said)
      clause.link = :addition
      clause.is_unclear = half.leaves_in_doubt(vocabulary, second)
      clause.words = if clause.is_unclear {
        second
      } else {
        half.shared_with(vocabulary, second) + second
      }
    }

    if first_half(clause.words) is some(half) {
      clause.words = half.lead + half.rest
      waiting = half
    }
  }
}
