// Everything that she knows: things, their names, and the contradictions that riddles are made of.
import ./clues { Clue, Contradiction, Property }
import ./english
import ./things { Fact, Name, Sense, Thing, is_true }
import ./vocabulary { Vocabulary }

// What she's told about one thing, which may be new to her.
pub data Lesson { name: Name, facts: List<Fact> = [], contradictions: List<Contradiction> = [] }

// Things are only ever added, so a position in `things` always means the same one.
pub type Stock {
  pub readonly things: List<Thing> = [],
  pub readonly contradictions: List<Contradiction> = [],
  pub readonly vocabulary: Vocabulary = Vocabulary.new(),
  pub readonly positions: Map<Text, Size> = Map(),  // by the key of each name

  // The thing that a name is close to, as "a watch" is to a clock. It's no name for that thing.
  pub readonly close_positions: Map<Text, Size> = Map(),
}
  claim every _, at in @positions { at < @things.size }
  claim every _, at in @close_positions { at < @things.size }

  // Each thing answers to its own name, so no two have the same one.
  claim every at, thing in @things {
    if @find(thing.name) returns found { found == at }
  }

  claim every at, thing in @things {
    every earlier in 0..at { @things[earlier].name != thing.name }
  }

pub fn Stock.new() -> Stock { Stock {} }

// Returns what "a boot", "Boots" and "the boot" have in common.
pub fn name_key(name: Str) -> Text {
  words = english.words(name).join(" ")
  english.without_article(words).words().map(word => english.stem(word)).join(" ")
}

pub fn Stock.find(self, name: Str) -> Size? { @positions.get(name_key(name)) }

// Returns the thing that a name is close to, whether or not it has since become a thing itself.
pub fn Stock.find_close(self, name: Str) -> Size? { @close_positions.get(name_key(name)) }

// Whether two names come down to one thing of hers, as "a raven", "a crow" and "a bird" do.
pub fn Stock.are_close(self, name: Str, other: Str) -> Bool {
  at = @find_close(name) else @find(name) else return false
  (@find_close(other) else @find(other)) == at
}

// Whether two names mean just the same thing, whether or not she knows it.
pub fn Stock.is_same_name(self, name: Str, other: Str) -> Bool {
  name_key(name) == name_key(other) or (@find(other) is some(at) and @find(name) == at)
}

// Whether a name is a thing's, or is close to one.
pub fn Stock.has_name(self, name: Str) -> Bool {
  @find(name) is not none or @find_close(name) is not none
}

// Returns the thing as she now knows it, if she does.
pub fn Stock.latest(self, thing: Thing) -> Thing {
  if @find(thing.name) is some(at) { @things[at] } else { thing }
}

// Returns the thing with this name, which has no facts if it's new to her.
pub fn Stock.all_known_of(self, name: Name) -> Thing {
  if @find(name) is some(at) { @things[at] } else { Thing.new(name) }
}

// Only her lore gives a thing more than one name.
pub fn Lesson.is_about(self, name: Str, lore: Stock) -> Bool { lore.is_same_name(@name, name) }

// Whether two stocks know the same of the thing with this name, or neither knows it.
pub spec fn Stock.agrees_on(self, name: Str, other: Stock) -> Bool {
  @find(name) == other.find(name)
    and if @find(name) is some(at) { identical(@things.get(at), other.things.get(at)) }
}

// Returns the sense in which the thing with this name has a property.
pub spec fn Stock.sense(self, name: Str, property: Property) -> Sense? {
  (try @things.get(try @find(name))).facts.get(property)
}

// Whether this has each thing of the earlier stock, in its place and with all that was true of it.
pub spec fn Stock.grew_from(self, earlier: Stock) -> Bool {
  @things.size >= earlier.things.size
    and (every at, thing in earlier.things { @things[at].grew_from(thing) })
    and every key, at in earlier.positions { @positions.get(key) == at }
}

// Whether a thing is new to her, or is one of hers with whatever she has heard of it since.
pub spec fn Stock.is_behind(self, thing: Thing) -> Bool {
  at = @find(thing.name) else return true
  @things.get(at) is some(known) and thing.grew_from(known)
}

pub spec fn Stock.holds(self, name: Str, fact: Fact) -> Bool {
  any known in @things { known.name == name and known.holds(fact) }
}

pub spec fn Stock.has_all_of(self, thing: Thing) -> Bool {
  every property, sense in thing.facts { @holds(thing.name, Fact { property, sense }) }
}

// Shorter names are too often one letter from a different word.
const min_misspelled_size = 5

// Returns the thing that an unknown name may mean, as "an old boot" and "a candel" do.
pub fn Stock.find_similar(self, name: Str) -> Size? {
  if @find_close(name) is not none { return none }  // "A mountain goat" means what it says.

  key = name_key(name)
  if key.cut_last(' ').1 is some(last) and @positions.get(last) is some(at) { return at }
  for known, at in @positions {
    if known.size >= min_misspelled_size and english.is_one_slip_apart(known, key) { return at }
  }

  none
}

// Returns a lesson with all that's known of `thing` and isn't in the stock yet.
pub fn Stock.news_of(self, thing: Thing) -> Lesson {
  claim result.name == thing.name and result.contradictions.is_empty()
  claim every fact in result.facts { thing.holds(fact) }
  claim every property, sense in thing.facts {
    @sense(thing.name, property) == sense or result.facts.has(Fact { property, sense })
  }

  known = @find(thing.name)
  facts = thing.facts
    .map((property, sense) => Fact { property, sense })
    .filter(fact => not (known is some(at) and @things[at].sense(fact.property) == fact.sense))
  Lesson { name: thing.name, facts }
}

// Returns the position of the thing with this name, adding it if it's new.
pub fn Stock.admit(edit self, name: Name) -> Size {
  key = name_key(name)
  if @positions.get(key) is some(at) { return at }
  at = @things.size
  @things.push(Thing.new(name))
  @positions[key] = at
  at
}

// Returns false if the name is taken.
pub fn Stock.add_name(edit self, at: Size, name: Str) -> Bool {
  require at < @things.size

  if @has_name(name) { return false }
  @positions[name_key(name)] = at
  true
}

// Returns false if the name is taken.
pub fn Stock.add_close_name(edit self, at: Size, name: Str) -> Bool {
  require at < @things.size

  if @has_name(name) { return false }
  @close_positions[name_key(name)] = at
  true
}

pub fn Stock.add_wording(edit self, wording: Property, meaning: Clue) {
  @vocabulary.add(wording, meaning)
}

pub fn Stock.add_pointer(edit self, wording: Property, pointer: Clue) {
  @vocabulary.add_pointer(wording, pointer)
}

pub fn Stock.add_consequence(edit self, clue: Clue, consequence: Clue) {
  @vocabulary.add_consequence(clue, consequence)
}

pub fn Stock.add_fact(edit self, at: Size, fact: Fact) {
  require at < @things.size

  _ = @things[at].learn(fact)
}

pub fn Stock.add_contradiction(edit self, contradiction: Contradiction) {
  @contradictions.push_unique(contradiction)
}

// Takes in a lesson, apart from any fact that goes against what she's sure of. Returns the
// position of its thing.
pub fn Stock.learn(edit self, lesson: Lesson) -> Size {
  // The thing can be found by its name, and she has a view on each property in the lesson.
  claim result < @things.size and @find(lesson.name) == result
  claim every fact in lesson.facts { @things[result].facts.has(fact.property) }

  // No thing is lost, none but this one is gained, and no clue that was true of one stops being
  // true.
  claim @things.size == max(old @things.size, result + 1)
  claim every at, thing in old @things {
    @things[at].name == thing.name and every clue: Clue {
      if is_true(clue, thing) { is_true(clue, @things[at]) }
    }
  }

  claim @grew_from(old self)

  // No other thing or name changes.
  claim (old self).find(lesson.name) == result
    or ((old self).find(lesson.name) is none
      and result == old @things.size
      and @things[result].name == lesson.name)
  claim every at, thing in old @things { at == result or identical(@things[at], thing) }
  claim every key: Text {
    @positions.get(key)
      == if key == name_key(lesson.name) { result } else { (old @positions).get(key) }
  }

  // The thing gains nothing but the lesson's facts.
  claim every property, sense in @things[result].facts {
    (old self).sense(lesson.name, property) == sense or lesson.facts.has(Fact { property, sense })
  }

  // It gains each one that she's open to, unless the lesson gives that property two senses.
  claim every fact in lesson.facts {
    if (result == old @things.size or (old @things)[result].is_open_to(fact))
        and every other in lesson.facts { other.property != fact.property or other == fact } {
      @things[result].holds(fact)
    }
  }

  at = @admit(lesson.name)
  spec start = self
  for done, fact in lesson.facts {
    invariant identical(@positions, start.positions) and @things.size == start.things.size
    invariant every other, thing in start.things { other == at or identical(@things[other], thing) }
    invariant @things[at].grew_from(start.things[at])
    invariant every earlier in lesson.facts[..done] { @things[at].facts.has(earlier.property) }
    invariant every property, sense in @things[at].facts {
      start.things[at].facts.get(property) == sense
        or lesson.facts[..done].has(Fact { property, sense })
    }

    invariant every earlier in lesson.facts[..done] {
      if start.things[at].is_open_to(earlier) and every other in lesson.facts {
        other.property != earlier.property or other == earlier
      } {
        @things[at].holds(earlier)
      }
    }

    @add_fact(at, fact)
    @add_wording(fact.property, Clue { property: fact.property })
  }

  for contradiction in lesson.contradictions { @add_contradiction(contradiction) }
  at
}

test "a lesson adds a thing once, however its name is put" {
  var stock = Stock.new()
  heel = Property { kind: :has, words: "a heel" }
  expect stock.learn(Lesson { name: "a boot" }) == 0
  expect stock.learn(Lesson { name: "boots", facts: [Fact { property: heel, sense: :plainly }] })
    == 0
  expect stock.things.size == 1 and stock.things[0].fits(Clue { property: heel })
  expect stock.find("The BOOT") == 0 and stock.find("boat") is none
}
