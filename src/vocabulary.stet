// The phrases that she recognizes, so that "talks" and "can speak" mean the same property.
import ./clues { Clue, Kind, Property }
import ./english

// A property's words with their endings and small words removed.
data Phrase { kind: Kind, stems: List<Text> }

pub type Vocabulary { meanings: Map<Phrase, Clue>, verbs: Set<Text> }

pub fn Vocabulary.new() -> Vocabulary { Vocabulary { meanings: Map(), verbs: Set() } }

fn is_small_word(word: Str) -> Bool {
  english.is_article(word)
    or word is "i" | "me" | "my" | "it" | "its" | "am" | "is" | "are" | "any" | "ever" | "can"
}

fn stems_of(words: Str) -> List<Text> {
  words.words().filter(word => not is_small_word(word)).map(word => english.stem(word))
}

fn phrase_of(property: Property) -> Phrase {
  Phrase { kind: property.kind, stems: stems_of(property.words) }
}

// Has `wording` stand for `meaning`, unless it already stands for something.
pub fn Vocabulary.add(edit self, wording: Property, meaning: Clue) {
  _ = @meanings.get_or_insert(phrase_of(wording), meaning)
  if wording.kind == :does { @verbs.add(english.stem(wording.words.cut(' ').0)) }
}

pub fn Vocabulary.has_verb(self, word: Str) -> Bool {
  // An old notebook may have had her take "down" for one.
  english.is_everyday_verb(word) or (@verbs.has(english.stem(word)) and english.may_be_verb(word))
}

// Returns her own way to say the same thing, if she has one.
pub fn Vocabulary.meaning(self, clue: Clue) -> Clue? {
  if @meanings.get(phrase_of(clue.property)) is some(known) {
    return if clue.is_denial { known.opposite() } else { known }
  }

  // Whatever has 88 keys has keys, but what lacks four legs may still have three.
  if clue.is_denial or clue.property.kind != :has { return none }
  words = clue.property.words.words().filter(word => not english.is_quantity(word)).join(" ")
  @meanings.get(phrase_of(Property { kind: :has, words }))
}

// Returns the meaning of the longest phrase that's somewhere in these words, so that "open locks"
// may be taken as "open". That's good enough to guess by, but not to learn from. It stops at a
// denial, so that "have a face that never smiles" can't be taken as "smile".
pub fn Vocabulary.gist(self, words: Str, kind: Kind?) -> Clue? {
  all = words.words().list()
  end = all.find_where(word => english.is_denial(word)) else all.size
  stems = Set.of(stems_of(all[..end].join(" ")))
  var best: Clue? = none, best_size = 0
  for phrase, meaning in @meanings {
    if phrase.stems.size > best_size
        and (kind is none or kind == phrase.kind)
        and phrase.stems.all(stem => stems.has(stem)) {
      best = meaning
      best_size = phrase.stems.size
    }
  }

  best
}
