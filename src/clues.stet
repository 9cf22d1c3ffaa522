// What a thing may have, be, do or resemble, and how she words it.
import ./english

pub type Kind = has | is_so | does | resembles

// The words are in lower case and the first person, as in "teeth", "cold", "bite my tail" or
// "a dagger".
pub data Property { kind: Kind, words: Text }

// Says that a thing has a property or, if it's a denial, that it lacks it.
pub data Clue { property: Property, is_denial: Bool = false }

// Two clues that seem as if they couldn't both be true.
pub data Contradiction { first: Clue, second: Clue }

pub fn Clue.opposite(self) -> Clue { Clue { property: @property, is_denial: not @is_denial } }

pub fn Clue.denied_if(self, is_denied: Bool) -> Clue {
  if is_denied { @opposite() } else { self }
}

// Splits being "shaped like a pear" into "shaped like" and "a pear".
pub fn Property.likeness(self) -> (Text, Text)? {
  if @kind != :is_so { return none }
  for start in ["like", "shaped like"] {
    if @words.strip_prefix("{start} ") is some(image) { return (start, image) }
  }

  none
}

// Returns the clue as its subject would say it, without the "I".
pub fn Clue.after_i(self) -> Text {
  words = english.with_capital_i(@property.words)
  match (@property.kind, @is_denial) {
    (:has, false) => "have {words}"
    (:has, true) => "have no {english.without_article(words)}"
    (:is_so, false) => "am {words}"
    (:is_so, true) => "am not {words}"
    (:does, false) => words
    (:does, true) => "never {words}"
    (:resembles, false) => "look like {words}"
    (:resembles, true) => "look nothing like {words}"
  }
}

// Returns the clue as it's said of something else, without the "it".
pub fn Clue.after_it(self) -> Text {
  phrase = english.of_it(@after_i().replace(" I ", " i "))
  is_never = @is_denial and @property.kind == :does
  (verb, rest) = (if is_never { phrase.trim_prefix("never ") } else { phrase[..] }).cut(' ')
  start = "{if is_never { "never " } else { "" }}{english.third_person(verb)}"
  if rest is some(more) { "{start} {more}" } else { start }
}

pub fn Property.question(self) -> Text {
  words = english.of_it(@words)
  match @kind {
    :has => "Does it have {words}?"
    :is_so => "Is it {words}?"
    :does => "Does it {words}?"
    :resembles => "Does it look like {words}?"
  }
}

test "each kind of property is worded for me, for it and as a question" {
  (kind, words, expected) = each([
    (
      Kind.has,
      "a mouth",
      "have a mouth|have no mouth|has a mouth|has no mouth|Does it have a mouth?",
    ),
    (Kind.is_so, "cold", "am cold|am not cold|is cold|is not cold|Is it cold?"),
    (Kind.does, "fly", "fly|never fly|flies|never flies|Does it fly?"),
    (
      Kind.does,
      "sing as i work",
      "sing as I work|never sing as I work|sings as it works|never sings as it works|"
        + "Does it sing as it works?",
    ),
    (
      Kind.resembles,
      "a bell",
      "look like a bell|look nothing like a bell|looks like a bell|looks nothing like a bell|"
        + "Does it look like a bell?",
    ),
  ])
  clue = Clue { property: Property { kind, words } }
  denial = clue.opposite()
  wordings: List<Text> = [
    clue.after_i(),
    denial.after_i(),
    clue.after_it(),
    denial.after_it(),
    clue.property.question(),
  ]
  expect wordings.join("|") == expected
}
