// One line of a riddle, and what it says about a thing.
import unicode
import ./clues { Clue, Contradiction }
import ./english
import ./things { Name, Thing, is_true }

// The last two are for ruling out a guess that she knows too little about.
pub type Line =
  | single(Clue)
  | contradiction(Contradiction)
  | letter(Char, is_in_name: Bool)
  | not_called(Name, wording: Text)  // her name for a thing, and how she puts it

pub fn Line.clues(self) -> List<Clue> {
  match self {
    :single(clue) => [clue]
    :contradiction(pair) => [pair.first, pair.second]
    :letter(_, _) | :not_called(_, _) => []
  }
}

fn has_letter(thing: Thing, letter: Char) -> Bool { thing.noun().char_list().has(letter) }

// Whether she could say this line of the thing.
pub fn Line.is_true_of(self, thing: Thing) -> Bool {
  claim if result {
    every clue in @clues() { is_true(clue, thing) }
  }

  claim if @clues().size > 0 {
    result == every clue in @clues() { thing.standing(clue) == :certain }
  }

  match self {
    :single(clue) => thing.standing(clue) == :certain
    :contradiction(pair) => thing.shows(pair)
    :letter(letter, is_in_name) => has_letter(thing, letter) == is_in_name
    :not_called(name, _) => thing.name != name
  }
}

// Whether the thing would pass as an answer to this line.
pub fn Line.fits(self, thing: Thing) -> Bool {
  claim if @is_true_of(thing) { result }
  claim if @clues().size > 0 {
    result == every clue in @clues() { thing.fits(clue) }
  }

  match self {
    :single(clue) => thing.fits(clue)
    :contradiction(pair) => thing.fits(pair.first) and thing.fits(pair.second)
    :letter(_, _) | :not_called(_, _) => @is_true_of(thing)
  }
}

// A line may neither fit a thing nor rule it out, if she doesn't know enough about the thing.
pub fn Line.rules_out(self, thing: Thing) -> Bool {
  claim if result { not @fits(thing) }
  claim if @clues().size > 0 {
    result == any clue in @clues() { thing.standing(clue) == :ruled_out }
  }

  match self {
    :single(clue) => thing.standing(clue) == :ruled_out
    :contradiction(pair) => {
      thing.standing(pair.first) == :ruled_out or thing.standing(pair.second) == :ruled_out
    }
    :letter(_, _) | :not_called(_, _) => not @is_true_of(thing)
  }
}

// Whether this is a line about a letter that's true of a name, leaving out its article.
pub spec fn Line.fits_spelling_of(self, name: Name) -> Bool {
  self is :letter(letter, is_in_name)
    and english.without_article(name).char_list().has(letter) == is_in_name
}

pub fn all_fit(lines: [Line], thing: Thing) -> Bool { lines.all(line => line.fits(thing)) }

// Gives each clue once, though a question may bring out half of a line that's told later.
pub fn clues_of(lines: [Line]) -> List<Clue> {
  claim every clue: Clue {
    result.has(clue) == any line in lines { line.clues().has(clue) }
  }

  Set.of(lines.flat_map(line => line.clues())).keys()
}

// How a guess stands with the lines that have been told.
pub type Verdict = fits | ruled_out_by(position: Size) | unsure

pub fn verdict(lines: [Line], guess: Thing) -> Verdict {
  // A guess passes exactly when it fits every line. The answer that she had in mind plays no part.
  claim (result == :fits) == every line in lines { line.fits(guess) }

  // It's only turned down for a line that's false of it.
  claim if result is :ruled_out_by(at) { at < lines.size and lines[at].rules_out(guess) }
  claim if result == :unsure {
    every line in lines { not line.rules_out(guess) }
  }

  if lines.find_where(line => line.rules_out(guess)) is some(at) { return :ruled_out_by(at) }
  if all_fit(lines, guess) { :fits } else { :unsure }
}

// `position` is the line's place in its riddle, so that lines in a row are worded differently.
pub fn Line.text(self, position: Size) -> Text {
  match self {
    :single(clue) => "I {clue.after_i()}."
    :contradiction(pair) => {
      turn = ["but I", "and yet I", "though I"][position % 3]
      "I {pair.first.after_i()}, {turn} {pair.second.after_i()}."
    }
    :letter(letter, true) => "You'll find the letter {unicode.upper_char(letter)} in my name."
    :letter(letter, false) => "You'll find no letter {unicode.upper_char(letter)} in my name."
    :not_called(_, wording) => "Whatever I am, I am not {wording}."
  }
}
