// Looks through her stock for the answer to a player's riddle.
import ./clues { Clue }
import ./reading { Reading }
import ./riddles
import ./things { Thing }
import ./vocabulary { Vocabulary }

// What she makes of a riddle: clues in her own words, and the parts that meant nothing to her.
pub data Understanding { clues: List<Clue> = [], baffling: List<Text> = [] }

pub fn understand(vocabulary: Vocabulary, heard: Reading) -> Understanding {
  var found = Understanding {}
  for clue in heard.clues() {
    if vocabulary.meaning(clue) is some(known) {
      found.clues.push_unique(known)
    } else if vocabulary.gist(clue.property.words, clue.property.kind) is some(gist) {
      found.clues.push_unique(if clue.is_denial { gist.opposite() } else { gist })
    } else {
      found.baffling.push("I {clue.after_i()}")
    }
  }

  for unread in heard.unread {
    if not unread.may_be_denied and vocabulary.gist(unread.words, none) is some(gist) {
      found.clues.push_unique(gist)
    } else {
      found.baffling.push(unread.words)
    }
  }

  found
}

pub fn fits_all(thing: Thing, clues: [Clue]) -> Bool { clues.all(clue => thing.fits(clue)) }

fn points_for(thing: Thing, clues: [Clue]) -> Int {
  clues.count(clue => not clue.is_denial and thing.standing(clue) == :certain)
}

// A riddler means what's surely so, and likes it best when it's so in an odd way. After that, the
// less else there is to say of a thing, the better it's known for these clues.
fn likelihood(thing: Thing, clues: [Clue]) -> (Int, Int, Int, Int) {
  (
    points_for(thing, clues),
    clues.count(clue => thing.standing(clue) == :certain),
    riddles.double_meanings(clues, thing).size,
    -thing.clues().count(clue => not clue.is_denial),
  )
}

// Whether there's enough for a thing, and little enough against it, to risk a guess.
fn is_worth_a_try(thing: Thing, clues: [Clue]) -> Bool {
  against = clues.count(clue => thing.standing(clue) == :ruled_out)
  against <= 1 and points_for(thing, clues) > against
}

// Returns her best guess, leaving out the names that the player has refused.
pub fn best_guess(things: [Thing], clues: [Clue], refused: [Text]) -> Thing? {
  claim if result is some(guess) { not refused.has(guess.name) }

  // If anything that's left fits every clue, she makes a guess that does.
  claim if clues.size > 0
      and things.any(thing => not refused.has(thing.name) and fits_all(thing, clues)) {
    result is some(guess) and every clue in clues { guess.fits(clue) }
  }

  if clues.is_empty() { return none }
  fitting = things.filter(thing => not refused.has(thing.name) and fits_all(thing, clues))
  if fitting.max_by(thing => likelihood(thing, clues)) is some(best) { return best }

  things
    .filter(thing => not refused.has(thing.name) and is_worth_a_try(thing, clues))
    .max_by(thing => (clues.count(clue => thing.fits(clue)), likelihood(thing, clues)))
}
