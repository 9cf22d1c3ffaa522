// Everything that she knows: things, their names, and the contradictions that riddles are made of.
import ./clues { Clue, Contradiction, Property }
import ./english
import ./things { Fact, Name, Thing, is_true }
import ./vocabulary { Vocabulary }

// What she's told about one thing, which may be new to her.
pub data Lesson { name: Name, facts: List<Fact> = [], contradictions: List<Contradiction> = [] }

// Things are only ever added, so a position in `things` always means the same one.
pub type Stock {
  pub readonly things: List<Thing> = [],
  pub readonly contradictions: List<Contradiction> = [],
  pub readonly vocabulary: Vocabulary = Vocabulary.new(),
  pub readonly positions: Map<Text, Size> = Map(),  // by the key of each name
}
  claim every _, at in @positions { at < @things.size }

pub fn Stock.new() -> Stock { Stock {} }

// Returns what "a boot", "Boots" and "the boot" have in common.
pub fn name_key(name: Str) -> Text {
  words = english.words(name).join(" ")
  english.without_article(words).words().map(word => english.stem(word)).join(" ")
}

pub fn Stock.find(self, name: Str) -> Size? { @positions.get(name_key(name)) }

// Shorter names are too often one letter from a different word.
const min_misspelled_size = 5

// Returns the thing that an unknown name may mean, as "an old boot" and "a candel" do.
pub fn Stock.find_similar(self, name: Str) -> Size? {
  key = name_key(name)
  if key.cut_last(' ').1 is some(last) and @positions.get(last) is some(at) { return at }
  for known, at in @positions {
    if known.size >= min_misspelled_size and english.is_one_slip_apart(known, key) { return at }
  }

  none
}

// Returns a lesson with all that's known of `thing` and isn't in the stock yet.
pub fn Stock.news_of(self, thing: Thing) -> Lesson {
  known = @find(thing.name)
  facts = thing.facts
    .map((property, sense) => Fact { property, sense })
    .filter(fact => not (known is some(at) and @things[at].sense(fact.property) == fact.sense))
  Lesson { name: thing.name, facts }
}

// Returns the position of the thing with this name, adding it if it's new.
pub fn Stock.admit(edit self, name: Name) -> Size {
  key = name_key(name)
  if @positions.get(key) is some(at) { return at }
  at = @things.size
  @things.push(Thing.new(name))
  @positions[key] = at
  at
}

// Returns false if the name is taken.
pub fn Stock.add_name(edit self, at: Size, name: Str) -> Bool {
  require at < @things.size

  key = name_key(name)
  if @positions.has(key) { return false }
  @positions[key] = at
  true
}

pub fn Stock.add_wording(edit self, wording: Property, meaning: Clue) {
  @vocabulary.add(wording, meaning)
}

pub fn Stock.add_pointer(edit self, wording: Property, pointer: Clue) {
  @vocabulary.add_pointer(wording, pointer)
}

pub fn Stock.add_consequence(edit self, clue: Clue, consequence: Clue) {
  @vocabulary.add_consequence(clue, consequence)
}

pub fn Stock.add_fact(edit self, at: Size, fact: Fact) {
  require at < @things.size

  _ = @things[at].learn(fact)
}

pub fn Stock.add_contradiction(edit self, contradiction: Contradiction) {
  @contradictions.push_unique(contradiction)
}

// Takes in a lesson, apart from any fact that goes against what she's sure of. Returns the
// position of its thing.
pub fn Stock.learn(edit self, lesson: Lesson) -> Size {
  // The thing can be found by its name, and she has a view on each property in the lesson.
  claim result < @things.size and @find(lesson.name) == result
  claim every fact in lesson.facts { @things[result].facts.has(fact.property) }

  // No thing is lost, and no clue that was true of one stops being true.
  claim @things.size >= old @things.size
  claim every at, thing in old @things {
    @things[at].name == thing.name and every clue: Clue {
      if is_true(clue, thing) { is_true(clue, @things[at]) }
    }
  }

  at = @admit(lesson.name)
  for fact in lesson.facts {
    @add_fact(at, fact)
    @add_wording(fact.property, Clue { property: fact.property })
  }

  for contradiction in lesson.contradictions { @add_contradiction(contradiction) }
  at
}

test "a lesson adds a thing once, however its name is put" {
  var stock = Stock.new()
  heel = Property { kind: :has, words: "a heel" }
  expect stock.learn(Lesson { name: "a boot" }) == 0
  expect stock.learn(Lesson { name: "boots", facts: [Fact { property: heel, sense: :plainly }] })
    == 0
  expect stock.things.size == 1 and stock.things[0].fits(Clue { property: heel })
  expect stock.find("The BOOT") == 0 and stock.find("boat") is none
}
