// One thing that she knows, and how a clue stands with it.
import ./clues { Clue, Contradiction, Property }
import ./english

// How a double meaning works, as in "the row of prongs on a comb is called its teeth".
pub type Reason = Text where it.size > 0

// The sense in which a thing has a property. A property that she hasn't heard about has none.
pub type Sense =
  | plainly
  | figuratively(Reason)  // but not literally
  | sometimes             // some of its kind have it, and some don't
  | surely_not
  | presumably_not  // she'd be surprised, but wouldn't put it in a riddle

pub data Fact { property: Property, sense: Sense }

// Whether a clue says just what the fact does. What's only sometimes so makes no clue.
pub spec fn Fact.says(self, clue: Clue) -> Bool {
  clue.property == @property and match @sense {
    :plainly | :figuratively(_) => not clue.is_denial
    :surely_not => clue.is_denial
    :sometimes | :presumably_not => false
  }
}

// Words a clue as it's said of a thing, without the "it", and marks a sense that isn't the plain
// one.
fn marked(clue: Clue, sense: Sense?) -> Text {
  match sense {
    some(:figuratively(reason)) if not clue.is_denial => "{clue.after_it()} ({reason})"
    some(:sometimes) => "{clue.after_it()} (sometimes)"
    else => clue.after_it()
  }
}

// Returns the fact as it's said of a thing, without the "it".
pub fn Fact.after_it(self) -> Text {
  marked(Clue { property: @property, is_denial: @sense is :surely_not | :presumably_not }, @sense)
}

// A name as it's used in a sentence, such as "a comb", "the moon" or "snow".
pub type Name = Text where it.size > 0

pub type Thing { pub readonly name: Name, pub readonly facts: Map<Property, Sense> }
  claim every method { @grew_from(old self) }

pub fn Thing.new(name: Name) -> Thing { Thing { name, facts: Map() } }

// Returns the name without its article.
pub fn Thing.noun(self) -> Str { english.without_article(@name) }

pub fn Thing.sense(self, property: Property) -> Sense? { @facts.get(property) }

// Words a clue that fits the thing, with the sense in which it does.
pub fn Thing.after_it(self, clue: Clue) -> Text { marked(clue, @sense(clue.property)) }

pub fn Thing.holds(self, fact: Fact) -> Bool { @facts.get(fact.property) == fact.sense }

// Whether a clue is true of a thing, literally or through a double meaning. What only has a
// property in a manner of speaking does literally lack it.
pub spec fn is_true(clue: Clue, thing: Thing) -> Bool {
  match thing.facts.get(clue.property) {
    some(:plainly) => not clue.is_denial
    some(:surely_not) => clue.is_denial
    some(:figuratively(_)) => true
    else => false
  }
}

// What a sense means for a clue that affirms the property, or denies it.
//
// She's strict with herself and generous with a guess. She only says what's `certain`, while a
// guess also passes on what's `arguable`.
pub type Standing = certain | arguable | ruled_out | unknown

table standing_of(sense: Sense, is_denial: Bool) -> Standing {
  :plainly         | false => :certain
  :plainly         | true  => :ruled_out
  :figuratively(_) | false => :certain
  :figuratively(_) | true  => :arguable
  :sometimes       | _     => :arguable
  :surely_not      | false => :ruled_out
  :surely_not      | true  => :certain
  :presumably_not  | false => :ruled_out
  :presumably_not  | true  => :arguable
}

pub fn Thing.standing(self, clue: Clue) -> Standing {
  // She's only certain of a clue that's literally true, or whose double meaning she can explain.
  claim (result == :certain)
    == if clue.is_denial {
      @facts.get(clue.property) is some(:surely_not)
    } else {
      @facts.get(clue.property) is some(:plainly | :figuratively(_))
    }

  // A clue only rules a thing out if it's false of it in every sense that she knows.
  claim (result == :ruled_out)
    == if clue.is_denial {
      @facts.get(clue.property) is some(:plainly)
    } else {
      @facts.get(clue.property) is some(:surely_not | :presumably_not)
    }

  // What she'd say is true, and what's true is never held against a guess.
  claim if result == :certain { is_true(clue, self) }
  claim if is_true(clue, self) { result is :certain | :arguable }
  claim (result == :unknown) == not @facts.has(clue.property)

  sense = @facts.get(clue.property) else return :unknown
  standing_of(sense, clue.is_denial)
}

pub fn Thing.fits(self, clue: Clue) -> Bool {
  claim result == (@facts.has(clue.property) and @standing(clue) != :ruled_out)

  @standing(clue) is :certain | :arguable
}

// Whether she'd give up one belief for another. What's literally so is never overturned, but
// there's always room for a double meaning.
table gives_way(held: Sense, offered: Sense) -> Bool {
  :presumably_not | _                => true
  :surely_not     | :figuratively(_) => true
  _               | _                => false
}

// Whether this is the same thing, with every belief kept but those that give way.
pub spec fn Thing.grew_from(self, earlier: Thing) -> Bool {
  @name == earlier.name and every property, held in earlier.facts {
    @facts.get(property) is some(now) and (now == held or gives_way(held, now))
  }
}

// Whether she has no belief that stands in the way of a fact.
pub spec fn Thing.is_open_to(self, fact: Fact) -> Bool {
  held = @facts.get(fact.property) else return true
  gives_way(held, fact.sense)
}

// Takes in a fact, unless she already holds a belief that doesn't give way to it.
pub fn Thing.learn(edit self, fact: Fact) -> Bool {
  // No lesson makes a true clue false.
  claim every clue: Clue {
    if is_true(clue, old self) { is_true(clue, self) }
  }

  // She takes in just the facts that she's open to, and no other fact changes.
  claim result == (old self).is_open_to(fact)
  claim if result { @facts.get(fact.property) == fact.sense } else { identical(self, old self) }
  claim every other: Property {
    other == fact.property or @facts.get(other) == (old @facts).get(other)
  }

  claim @name == old @name

  if @facts.get(fact.property) is some(held) and not gives_way(held, fact.sense) { return false }
  @facts[fact.property] = fact.sense
  true
}

// Brings one property of an earlier copy of a thing up to date.
pub fn Thing.catch_up(edit self, later: Thing, property: Property) {
  proved require later.grew_from(self)

  // The copy gains nothing that she doesn't know already.
  claim later.grew_from(self) and @facts.get(property) == later.facts.get(property)
  claim every other: Property {
    other == property or @facts.get(other) == (old @facts).get(other)
  }

  if later.facts.get(property) is some(sense) { @facts[property] = sense }
}

// Returns each clue that she could say of this thing.
pub fn Thing.clues(self) -> List<Clue> {
  claim every clue: Clue { result.has(clue) == (@standing(clue) == :certain) }

  @facts
    .map((property, sense) => Clue { property, is_denial: sense == :surely_not })
    .filter(clue => @standing(clue) == :certain)
}

pub fn Thing.shows(self, contradiction: Contradiction) -> Bool {
  @standing(contradiction.first) == :certain and @standing(contradiction.second) == :certain
}
