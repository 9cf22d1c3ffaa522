// What the tests of her English share. They give her a lesson, and look at what she took from it.
import ./clues { Clue }
import ./keeper { Keeper, clues_in, few_things, senses, talk }
import ./lore
import ./things { Sense }

// She knows some of the words that those tests use, and not others.
const listed_properties = """
  have legs
  have arms
  have a tail
  have a shell
  am hot
  am white
  am sharp
  walk
  sing
  swim
  move
  eat
  """

pub fn with_listed_properties() -> Keeper {
  Keeper.new(lore.parse("a comb", [listed_properties], ""), 1)
}

// What she takes from some lines in a lesson, and then from the same lines as a riddle.
pub data Taken { senses: List<(Text, Sense)>, is_followed: Bool, clues: List<Clue> }

pub fn taken_from(text: Str) -> Taken {
  var host = with_listed_properties()
  is_followed = not talk(edit host, "teach a ghost|{text}").contains("I can't follow")
  Taken {
    senses: senses(host, "ghost"),
    is_followed,
    clues: clues_in(host, text.replace("|", ". ")),
  }
}

pub fn expect_same_as(line: Str, sentences: Str) {
  (expected, count) = (taken_from(sentences), sentences.count("|") + 1)
  expect expected.is_followed and expected.senses.size == count and expected.clues.size == count
  expect taken_from(line) == expected
}

// Returns all that she says to one line of a lesson.
pub fn echo_of(name: Str, line: Str) -> Text {
  var host = Keeper.new(lore.parse(few_things, [listed_properties], ""), 1)
  talk(edit host, "teach {name}|{line}").cut('\n').1 else ""
}

pub fn rotated(items: Str, by: Size) -> List<Text> {
  all = items.split('|').list()
  List.filled_by(all.size, at => Text(all[(at + by) % all.size]))
}
