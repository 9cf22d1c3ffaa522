// Splits a sentence into clauses, and marks how each one goes with the others.
part adjectives
part conditions
part loose_ends
part not_only
part other_subjects
part player_words
part predicates
part your_verbs

import ./antecedents { Antecedents }
import ./clues { Clue, Property }
import ./english
import ./hedges
import ./vocabulary { Vocabulary }

// How a clause is joined to the one before it.
pub type Link = stop | comma | addition | alternative | nor | contrast | lack

// A hedge such as "sometimes" reaches the clauses that go with its own: those after it if it's
// `leading`, and those before it if it's `trailing`.
pub type Hedge = leading | trailing

// The words leave out the hedge. A list here is one that closes with "or" or "nor".
pub data Clause {
  link: Link,
  words: List<Text>,
  hedge: Hedge? = none,
  is_listed: Bool = false,     // it follows the clause before it in a list
  closing_link: Link? = none,  // that of the last item, if the next clause follows it in a list
  // it goes on from "you", as "eat it" does in "you can cook and eat it"
  is_about_you: Bool = false,
  is_conditional: Bool = false,  // it follows a condition such as "when it is wet"
  is_unclear: Bool = false,      // she can't tell what it shares with the clauses beside it
}

table link_of(word: Str) -> Link? {
  "and" or "while"                         => :addition
  "or"                                     => :alternative
  "nor"                                    => :nor
  "but" or "yet" or "though" or "although" => :contrast
  "without"                                => :lack
  else                                     => none
}

pub fn sentences(text: Str) -> List<Str> { english.split_at(text, c => c is ';' | '.' | '?' | '!') }

fn add_clauses(vocabulary: Vocabulary, sentence: Str, edit found: List<Clause>) {
  all_words = english.words(sentence)
  var is_denied = false
  for part_at, part in english.split_at(sentence, c => c is ',' | ':' | '—' | '/') {
    var clause = Clause { link: if part_at == 0 { :stop } else { :comma }, words: [] }
    words = hedges.shortened(english.words(part))
    for at, word in words {
      after = words[at + 1..]
      joint = if at > 0 and word == "with" and after is ["no", _, ..] {
        "without"
      } else {
        word[..]
      }

      if starts_exception(vocabulary, joint, clause, after) {
        clause.is_unclear = true
      } else if link_of(joint) is some(link)
          and not starts_condition(joint, clause, is_denied, all_words) {
        found.push(replace(edit clause, Clause { link, words: [] }))
        if link == :contrast { is_denied = false }
        continue
      }

      clause.words.push(word)
      if english.is_denial(word) { is_denied = true }
    }

    found.push(clause)
  }
}

pub fn split(vocabulary: Vocabulary, text: Str, is_lesson: Bool = false) -> List<Clause> {
  var found = List<Clause>()
  for sentence in sentences(text) { add_clauses(vocabulary, sentence, edit found) }
  found.retain(clause => not clause.words.is_empty() and not is_closing_question(clause.words))
  affirm_both_halves(vocabulary, edit found)
  var hedged = with_nouns(vocabulary, with_hedges(found))
  if is_lesson { mark_player(edit hedged) }
  mark_conditions(edit hedged)
  share_your_verbs(vocabulary, edit hedged)
  mark_lists(vocabulary, edit hedged)
  mark_other_subjects(vocabulary, edit hedged, is_lesson)
  hedged
}

// What can swim does swim, but what can be red needn't be.
fn is_only_possible(words: [Text]) -> Bool {
  said = predicate(words)
  lead = words[..words.size - said.words.size]
  (lead.has("can") or lead.has("could"))
    and not (said.is_denial or said.is_about_you)
    and said.words is ["be" | "have" | "resemble", _, ..] | ["look", "like", ..]
}

// Takes the hedges out of the words. One that stands alone goes to the clauses beside it, as in
// "sometimes, it swims" and "it swims, but rarely".
fn with_hedges(plain: [Clause]) -> List<Clause> {
  var found = List<Clause>(), is_introduced = false
  for at, clause in plain {
    said = hedges.take_out(clause.words)
    if said.is_bare() {
      is_introduced = plain.get(at + 1)?.link == :comma
      is_opening = is_introduced and clause.link is :stop | :addition
      if not is_opening and found.size > 0 {
        edit previous = found[found.size - 1]
        previous.hedge = previous.hedge else :trailing
      }

      continue
    }

    is_opened = (said.had_hedge and not said.is_at_end) or is_only_possible(said.words)
    hedge: Hedge? = if is_introduced or is_opened {
      :leading
    } else if said.had_hedge {
      :trailing
    } else {
      none
    }

    found.push(Clause { ..clause, words: said.words, hedge })
    is_introduced = false
  }

  found
}

// Works back from each "or" to the first item of its list.
fn mark_lists(vocabulary: Vocabulary, edit found: [Clause]) {
  var last_item: Size? = none
  for at in reverse 0..found.size {
    if last_item is some(last) { found[at].closing_link = found[last].link }
    if found[at].link is :alternative | :nor {
      last_item = at
    } else if last_item is some(last) and not is_middle_item(vocabulary, found[at], found[last]) {
      last_item = none
    }

    found[at].is_listed = last_item is not none
  }
}

// The items of a list are alike. So in "has no legs, is black or brown", where the last item has no
// verb, the list can't have started before "is black".
fn is_middle_item(vocabulary: Vocabulary, clause: Clause, last: Clause) -> Bool {
  if clause.link is not :comma | :stop or english.has_denial(clause.words) { return false }
  (item, closing) = (predicate(clause.words), predicate(last.words))
  if not item.starts_with_verb and not item.has_sure_verb(vocabulary) { return true }
  if clause.link == :stop { return false }
  closing.starts_with_verb or (not item.starts_with_verb and closing.has_known_verb(vocabulary))
}

fn is_closing_question(words: [Text]) -> Bool {
  words.join(" ") is "what am i" | "who am i" | "what is it" | "what are they"
}

// Whether the text ends as a riddle does.
pub fn asks_what_it_is(text: Str) -> Bool { is_closing_question(english.words(text).last_items(3)) }
