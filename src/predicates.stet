// Finds where the verb of a clause starts, and says how sure she is that it has one.
//
// `starts_with_verb` is settled by the words in front, such as "it" or "can". Without those she has
// only the first word to go by. There are three tests of it, and each passes all that the one
// before it does:
//
//   has_sure_verb      "eats lettuce"   it could hardly be anything but a verb
//   has_known_verb     "leaves"         she knows it as a verb, though it may be a noun too
//   has_possible_verb  "hoards nuts"    it's built like a verb, though it may be new to her
//
// `english.has_verb_form` goes by one word's spelling alone. `Context.reads_as_verb` is what she
// decides, given the clauses before.
part of clauses

// A clause without the words that come before its verb.
pub data Predicate {
  words: [Text],
  is_denial: Bool = false,
  starts_with_verb: Bool = false,
  has_helper: Bool = false,       // such as "can", after which a verb has no ending
  is_third_person: Bool? = none,  // of its subject, if it has one
  is_emphatic: Bool = false,      // as "only a foot" is
  is_about_you: Bool = false,
}

pub fn predicate(words: [Text]) -> Predicate {
  var said = Predicate { words }
  while said.words.first() is some(word) {
    match word {
      "i" | "it" | "what" | "who" | "they" => {
        said.starts_with_verb = true
        said.is_third_person = word is not "i" | "they"
      }
      "you" => {
        said.starts_with_verb = true
        said.is_about_you = true
      }
      "that" | "which" => said.starts_with_verb = true
      "can" | "could" | "do" | "does" | "will" => {
        said.starts_with_verb = true
        said.has_helper = true
      }
      "not" | "neither" => said.is_denial = true
      "never" => {
        said.is_denial = true
        said.starts_with_verb = true
      }
      "still" | "always" | "just" | "only" => said.is_emphatic = true
      "also" | "either" | "even" | "ever" | "then" | "yes" => {}
      else => {
        if english.is_helping_verb(word) { said.starts_with_verb = true }
        break
      }
    }

    said.words = said.words[1..]
  }

  said
}

// Whether it says what a thing has, is or looks like.
pub fn Predicate.has_linking_verb(self) -> Bool {
  @words.first() is some(word)
    and english.first_person(word) is "have" | "am" | "are" | "be" | "look" | "resemble"
}

fn Predicate.has_pronoun(self) -> Bool { @is_third_person is not none or @is_about_you }

pub fn Predicate.has_sure_verb(self, vocabulary: Vocabulary) -> Bool {
  @has_linking_verb()
    or (@words.size > 1 and vocabulary.has_verb(@words[0]) and english.is_third_person(@words[0]))
}

fn Predicate.has_known_verb(self, vocabulary: Vocabulary) -> Bool {
  @has_linking_verb() or (@words.first() is some(word) and vocabulary.has_verb(word))
}

fn Predicate.has_possible_verb(self, vocabulary: Vocabulary) -> Bool {
  @starts_with_verb
    or @has_known_verb(vocabulary)
    or (@words is [first, _, ..]
      and english.is_third_person(first)
      and may_be_noun(first)
      and not vocabulary.has_noun(first))
}

fn is_determiner(word: Str) -> Bool {
  english.opens_object(word) or english.is_quantity(word) or word is "no" | "any"
}

fn may_be_noun(word: Str) -> Bool {
  not (is_determiner(word)
    or english.may_describe(word)
    or english.is_preposition(word)
    or english.is_adverb(word)
    or word is "like" | "and" | "or")
}
