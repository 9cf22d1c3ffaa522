// Looks through her stock for the answer to a player's riddle.
import ./clues { Clue }
import ./reading { Reading }
import ./riddles
import ./stock { Stock }
import ./things { Thing }
import ./vocabulary { Vocabulary }

// What she makes of a riddle: clues that she recognizes, and the parts that meant nothing to her.
pub data Understanding { clues: List<Clue> = [], baffling: List<Text> = [] }

pub fn understand(vocabulary: Vocabulary, heard: Reading) -> Understanding {
  // A clue that she recognizes is gone by as it was read, so a denial stays a denial.
  claim every statement in heard.statements {
    if vocabulary.recognizes(statement.clue) { result.clues.has(statement.clue) }
  }

  var found = Understanding {}
  for clue in heard.clues() {
    if vocabulary.recognizes(clue) {
      found.clues.push_unique(clue)
    } else if vocabulary.gist_of(clue) is some(gist) {
      found.clues.push_unique(gist)
    } else {
      found.baffling.push("I {clue.after_i()}")
    }
  }

  for unread in heard.unread {
    if not unread.may_be_denied and vocabulary.gist(unread.words, none) is some(gist) {
      found.clues.push_unique(gist)
    } else {
      found.baffling.push(unread.words)
    }
  }

  found
}

pub fn fits_all(thing: Thing, clues: [Clue]) -> Bool { clues.all(clue => thing.fits(clue)) }

fn points_for(thing: Thing, clues: [Clue]) -> Int {
  clues.count(clue => not clue.is_denial and thing.standing(clue) == :certain)
}

// A riddler means what's surely so, and likes it best when it's so in an odd way. After that, the
// less else there is to say of a thing, the better it's known for these clues.
fn likelihood(thing: Thing, clues: [Clue]) -> (Int, Int, Int, Int) {
  (
    points_for(thing, clues),
    clues.count(clue => thing.standing(clue) == :certain),
    riddles.double_meanings(clues, thing).size,
    -thing.clues().count(clue => not clue.is_denial),
  )
}

// Whether there's enough for a thing, and little enough against it, to risk a guess.
fn is_worth_a_try(thing: Thing, clues: [Clue]) -> Bool {
  against = clues.count(clue => thing.standing(clue) == :ruled_out)
  against <= 1 and points_for(thing, clues) > against
}

// A clue, and those in other words that may stand in for it.
pub data Lead { clue: Clue, near: List<Clue> }

pub fn leads_from(vocabulary: Vocabulary, clues: [Clue]) -> List<Lead> {
  clues.map(clue => Lead { clue, near: vocabulary.near(clue) })
}

// Returns the clue by which she judges a thing, if she has a view on any. A near word only stands
// in where she hasn't been told about the player's own.
fn Lead.nearest(self, thing: Thing) -> Clue? {
  sense = thing.sense(@clue.property)
  if sense is not none and sense != :presumably_not { return @clue }
  if @near.first_where(clue => thing.standing(clue) == :certain) is some(sure) { return sure }
  if thing.fits(@clue) { return @clue }
  if @near.first_where(clue => thing.fits(clue)) is some(passable) { return passable }
  if sense is not none { return @clue }
  @near.first_where(clue => thing.standing(clue) != :unknown)
}

// Returns a riddle's clues in the words in which she knows a thing.
pub fn nearest(thing: Thing, leads: [Lead]) -> List<Clue> {
  Set.of(leads.filter_map(lead => lead.nearest(thing))).keys()
}

// Whether a thing fits every clue, if near words may stand in for some.
pub fn nearly_fits(thing: Thing, leads: [Lead]) -> Bool {
  leads.all(lead => lead.nearest(thing) is some(clue) and thing.fits(clue))
}

// Returns her best guess, leaving out the names that the player has refused.
pub fn best_guess(stock: Stock, clues: [Clue], refused: [Text]) -> Thing? {
  claim if result is some(guess) { not refused.has(guess.name) }

  // If anything that's left fits every clue, she makes a guess that does.
  claim if clues.size > 0
      and stock.things.any(thing => not refused.has(thing.name) and fits_all(thing, clues)) {
    result is some(guess) and every clue in clues { guess.fits(clue) }
  }

  // The same goes if it takes near words to fit them.
  claim if clues.size > 0 and stock.things.any(thing => {
    not refused.has(thing.name) and nearly_fits(thing, leads_from(stock.vocabulary, clues))
  }) {
    result is some(guess)
      and (fits_all(guess, clues) or nearly_fits(guess, leads_from(stock.vocabulary, clues)))
  }

  if clues.is_empty() { return none }
  fitting = stock.things.filter(thing => not refused.has(thing.name) and fits_all(thing, clues))
  if fitting.max_by(thing => likelihood(thing, clues)) is some(best) { return best }

  leads = leads_from(stock.vocabulary, clues)
  close = stock.things.filter(thing => not refused.has(thing.name) and nearly_fits(thing, leads))
  if close.max_by(thing => likelihood(thing, nearest(thing, leads))) is some(best) { return best }

  stock.things
    .filter(thing => not refused.has(thing.name) and is_worth_a_try(thing, nearest(thing, leads)))
    .max_by(thing => {
      near = nearest(thing, leads)
      (near.count(clue => thing.fits(clue)), likelihood(thing, near))
    })
}
