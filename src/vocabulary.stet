// The phrases that she recognizes. "Talks" and "can speak" mean the same property. "Howls" only
// points to "roars", which is good enough to guess by, but not to learn from.
import ./clues { Clue, Kind, Property }
import ./english

// A property's words without their endings.
data Phrase { kind: Kind, stems: List<Text> }

pub type Vocabulary {
  meanings: Map<Phrase, Clue> = Map(),  // by exact phrase
  pointers: Map<Phrase, Clue> = Map(),  // by rough phrase

  // The clues in other words that point to each property being so.
  near_clues: Map<Property, List<Clue>> = Map(),
  consequences: Map<Clue, List<Clue>> = Map(),
  verbs: Set<Text> = Set(),
}

pub fn Vocabulary.new() -> Vocabulary { Vocabulary {} }

// Leaving out one of these changes no more than the number.
fn is_idle_word(word: Str) -> Bool { word is "a" | "an" | "any" | "ever" }

fn is_small_word(word: Str) -> Bool {
  is_idle_word(word)
    or word is "the" | "i" | "me" | "my" | "it" | "its" | "am" | "is" | "are" | "can"
}

fn exact_phrase(property: Property) -> Phrase {
  var stems = List<Text>()
  for word in property.words.words() {
    if property.kind == :is_so and stems.is_empty() {
      stems.push(word)  // To be a cold isn't to be cold.
    } else if not is_idle_word(word) {
      stems.push(english.stem(word))
    }
  }

  Phrase { kind: property.kind, stems }
}

fn stems_of(words: Str) -> List<Text> {
  words.words().filter(word => not is_small_word(word)).map(word => english.stem(word))
}

// To be like a dagger is roughly to look like one.
fn rough_property(property: Property) -> Property {
  (_, words) = property.likeness() else return property
  Property { kind: :resembles, words }
}

fn rough_phrase(property: Property) -> Phrase {
  rough = rough_property(property)
  Phrase { kind: rough.kind, stems: stems_of(rough.words) }
}

// Has `wording` stand for `meaning`. If it already stands for something, as "tines" does once she
// has "a tine", the two become near words.
pub fn Vocabulary.add(edit self, wording: Property, meaning: Clue) {
  _ = @meanings.get_or_insert(exact_phrase(wording), meaning)
  if wording.kind == :does { @verbs.add(english.stem(wording.words.cut(' ').0)) }

  pointer = @pointers.get_or_insert(rough_phrase(wording), meaning)
  if pointer.property != meaning.property {
    @near_clues.get_or_insert(pointer.property, [])
      .push_unique(meaning.denied_if(pointer.is_denial))
  }
}

// Has `wording` point to a property in a riddle. Call this before its meaning is added.
pub fn Vocabulary.add_pointer(edit self, wording: Property, pointer: Clue) {
  _ = @pointers.get_or_insert(rough_phrase(wording), pointer)
}

// Notes that `consequence` follows from `clue`, and so that denying it denies `clue`.
pub fn Vocabulary.add_consequence(edit self, clue: Clue, consequence: Clue) {
  @consequences.get_or_insert(clue, []).push(consequence)
  @consequences.get_or_insert(consequence.opposite(), []).push(clue.opposite())
}

pub fn Vocabulary.consequences_of(self, clue: Clue) -> List<Clue> {
  @consequences.get(clue) else []
}

pub fn Vocabulary.has_wording(self, property: Property) -> Bool {
  @meanings.has(exact_phrase(property))
}

pub fn Vocabulary.has_verb(self, word: Str) -> Bool {
  // An old notebook may have had her take "down" for one.
  english.is_everyday_verb(word) or (@verbs.has(english.stem(word)) and english.has_verb_form(word))
}

pub fn Vocabulary.has_noun(self, word: Str) -> Bool {
  @recognizes(Clue { property: Property { kind: :has, words: word } })
}

// Whatever has 88 keys has keys, but what lacks four legs may still have three.
fn without_quantity(clue: Clue) -> Property? {
  if clue.is_denial or clue.property.kind != :has { return none }
  words = clue.property.words.words().filter(word => word == "0" or not english.is_quantity(word))
  Property { kind: :has, words: words.join(" ") }
}

// Returns the clue in her own words if they follow from it, and otherwise as it is.
pub fn Vocabulary.reworded(self, clue: Clue) -> Clue {
  if @meanings.get(exact_phrase(clue.property)) is some(known) {
    return known.denied_if(clue.is_denial)
  }

  @meanings.get(exact_phrase(without_quantity(clue) else return clue)) else clue
}

// Returns what the clue points to, if she recognizes it. That may mean something else.
pub fn Vocabulary.pointer(self, clue: Clue) -> Clue? {
  if @pointers.get(rough_phrase(clue.property)) is some(known) {
    return known.denied_if(clue.is_denial)
  }

  @pointers.get(rough_phrase(try without_quantity(clue)))
}

pub fn Vocabulary.recognizes(self, clue: Clue) -> Bool { @pointer(clue) is not none }

// Returns the other clues that point the same way as this one.
pub fn Vocabulary.near(self, clue: Clue) -> List<Clue> {
  pointer = @pointer(clue) else return []
  others = @near_clues.get(pointer.property) else []
  ([pointer] + others.map(other => other.denied_if(pointer.is_denial))).filter(near => near != clue)
}

// Returns what's pointed to by the longest phrase that's somewhere in these words, so that "open
// locks" may be taken as "open". It stops at a denial, so that "have a face that never smiles"
// can't be taken as "smile".
pub fn Vocabulary.gist(self, words: Str, kind: Kind?) -> Clue? {
  all = words.words().list()
  end = all.find_where(word => english.may_deny(word)) else all.size
  stems = Set.of(stems_of(all[..end].join(" ")))
  var best: Clue? = none, best_size = 0
  for phrase, pointer in @pointers {
    if phrase.stems.size > best_size
        and (kind is none or kind == phrase.kind)
        and phrase.stems.all(stem => stems.has(stem)) {
      best = pointer
      best_size = phrase.stems.size
    }
  }

  best
}

pub fn Vocabulary.gist_of(self, clue: Clue) -> Clue? {
  // What never flies without wind does fly.
  is_limited =
    clue.property.words.words().any(word => english.opens_condition(word) or word == "no")
  if clue.is_denial and is_limited { return none }

  rough = rough_property(clue.property)
  @gist(rough.words, rough.kind)?.denied_if(clue.is_denial)
}
