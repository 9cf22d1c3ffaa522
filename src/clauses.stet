// Splits a sentence into clauses, and finds where the verb of each one starts.
import unicode
import ./english

// How a clause is joined to the one before it.
pub type Link = pause | addition | alternative | contrast | lack

pub data Clause { link: Link, words: List<Text> }

table link_of(word: Str) -> Link? {
  "and" or "while"                         => :addition
  "or" or "nor"                            => :alternative
  "but" or "yet" or "though" or "although" => :contrast
  "without"                                => :lack
  else                                     => none
}

pub fn split(text: Str) -> List<Clause> {
  var found = List<Clause>()
  for part in unicode.split_where(text, c => c is ',' | ';' | ':' | '.' | '?' | '!' | '—' | '/') {
    found.push(Clause { link: :pause, words: [] })
    for word in english.words(part).join(" ").replace(" with no ", " without ").words() {
      if link_of(word) is some(link) {
        found.push(Clause { link, words: [] })
      } else {
        found[found.size - 1].words.push(word)
      }
    }
  }

  found.filter(clause => not clause.words.is_empty() and not is_closing_question(clause.words))
}

fn is_closing_question(words: [Text]) -> Bool {
  words.join(" ") is "what am i" | "who am i" | "what is it" | "what are they"
}

// Whether the text ends as a riddle does.
pub fn asks_what_it_is(text: Str) -> Bool { is_closing_question(english.words(text).last_items(3)) }

// A clause without the words that come before its verb.
pub data Predicate { words: [Text], is_denial: Bool, starts_with_verb: Bool }

pub fn predicate(words: [Text]) -> Predicate {
  var rest = words, is_denial = false, starts_with_verb = false
  while rest.first() is some(word) {
    match word {
      "i" | "it" | "what" | "who" | "that" | "which" | "they" => starts_with_verb = true
      "can" | "could" | "do" | "does" | "will" => starts_with_verb = true
      "not" | "neither" => is_denial = true
      "never" => {
        is_denial = true
        starts_with_verb = true
      }
      "also" | "still" | "always" | "often" | "sometimes" | "just" | "only" | "even" | "ever" => {}
      else => break
    }

    rest = rest[1..]
  }

  Predicate { words: rest, is_denial, starts_with_verb }
}
