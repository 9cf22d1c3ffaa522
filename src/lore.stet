// Reads what she knows to begin with. lore/README.md describes the files.
import ./clues { Clue, Contradiction }
import ./reading
import ./stock { Stock }
import ./things { Fact, Name, Reason, Sense }

pub data Mistake { line: Text, problem: Text }

// The positions of the things under each heading.
type Groups = Map<Text, List<Size>>

// A property and the indented lines below it.
data Entry { heading: Str, lines: List<Str> }

fn content_lines(text: Str) -> List<Str> {
  text.lines().filter(line => not line.is_blank() and not line.starts_with("#"))
}

fn items(list: Str, separator: Str) -> List<Str> {
  list.split_text(separator).map(item => item.trim()).filter(item => not item.is_empty())
}

fn add_things(edit stock: Stock, text: Str) -> Groups {
  var groups: Groups = Map(), headings = List<Str>()
  for line in content_lines(text) {
    if line.strip_prefix("[") is some(inside) {
      headings = items(inside.trim_suffix("]"), ",")
      continue
    }

    (same, close) = line.cut('~')
    (first, others) = same.cut(':')
    name = Name.of(first.trim()) else fail Mistake { line, problem: "no name" }
    if stock.has_name(name) { fail Mistake { line, problem: "the name is taken" } }
    at = stock.admit(name)
    for other in items(others else "", ",") {
      if not stock.add_name(at, other) { fail Mistake { line, problem: "{other} is taken" } }
    }

    for other in items(close else "", ",") {
      if not stock.add_close_name(at, other) { fail Mistake { line, problem: "{other} is taken" } }
    }

    for heading in headings { groups.get_or_insert(heading, []).push(at) }
  }

  groups
}

fn entries(text: Str) -> List<Entry> {
  var found = List<Entry>()
  for line in content_lines(text) {
    if line.starts_with(" ") and found.size > 0 {
      found[found.size - 1].lines.push(line.trim())
    } else {
      found.push(Entry { heading: line, lines: [] })
    }
  }

  found
}

fn read_clue(stock: Stock, phrase: Str) -> Clue {
  [clue] = reading.read(stock.vocabulary, "I {phrase}").clues()
    else fail Mistake { line: phrase, problem: "not one clue" }
  clue
}

// Adds wordings that mean just the same, and returns the clue that they stand for.
fn add_wordings(edit stock: Stock, wordings: Str, points_to: Clue? = none) -> Clue {
  var first: Clue? = none
  for phrase in items(wordings, "|") {
    wording = read_clue(stock, phrase)
    if stock.vocabulary.recognizes(wording) {
      fail Mistake { line: wordings, problem: "she already knows {phrase}" }
    }

    if points_to is some(clue) {
      stock.add_pointer(wording.property, clue.denied_if(wording.is_denial))
    }

    meaning = first else wording
    stock.add_wording(wording.property, meaning.denied_if(wording.is_denial))
    first = meaning
  }

  first else fail Mistake { line: wordings, problem: "no property" }
}

// How other words stand to a heading that they point to.
type Nearness = narrower | broader | near

fn add_near_wordings(edit stock: Stock, heading: Clue, nearness: Nearness, list: Str) {
  for wordings in items(list, ",") {
    clue = add_wordings(edit stock, wordings, points_to: heading)
    match nearness {
      :narrower => stock.add_consequence(clue, heading)
      :broader => stock.add_consequence(heading, clue)
      :near => {}
    }
  }
}

fn named(stock: Stock, groups: Groups, list: Str) -> List<Size> {
  var found = List<Size>()
  for name in items(list, ",") {
    unknown = Mistake { line: list, problem: "{name} is unknown" }
    if name.strip_prefix("*") is some(heading) {
      found.extend(groups.get(heading) else fail unknown)
    } else {
      found.push(stock.find(name) else fail unknown)
    }
  }

  found
}

fn add_property(edit stock: Stock, groups: Groups, entry: Entry) {
  heading = add_wordings(edit stock, entry.heading)
  unlisted: Sense = if entry.lines.has("no others") { :surely_not } else { :presumably_not }
  var senses = List.filled(stock.things.size, unlisted)
  for line in entry.lines.filter(line => line != "no others") {
    (label, some(rest)) = line.cut(':') else fail Mistake { line, problem: "no colon" }
    if Nearness.from_name(label) is some(nearness) {
      add_near_wordings(edit stock, heading, nearness, rest)
      continue
    }

    (list, sense): (Str, Sense) = match label {
      "plainly" => (rest, :plainly)
      "sometimes" => (rest, :sometimes)
      "except" => (rest, unlisted)
      else => {
        reason = Reason.of(rest.trim()) else fail Mistake { line, problem: "no reason" }
        (label, :figuratively(reason))
      }
    }

    for at in named(stock, groups, list) { senses[at] = sense }
  }

  for at, sense in senses {
    stock.add_fact(at, Fact { property: heading.property, sense })
  }
}

fn add_contradictions(edit stock: Stock, text: Str) {
  for line in content_lines(text) {
    (start, some(twists)) = line.cut(':') else fail Mistake { line, problem: "no colon" }
    first = read_clue(stock, start)
    for twist in items(twists, "|") {
      stock.add_contradiction(Contradiction { first, second: read_clue(stock, twist) })
    }
  }
}

pub fn parse(things: Str, properties: [Str], contradictions: Str) -> Stock {
  var stock = Stock.new()
  groups = add_things(edit stock, things)
  for text in properties {
    for entry in entries(text) { add_property(edit stock, groups, entry) }
  }

  add_contradictions(edit stock, contradictions)
  stock
}

const thing_names: Str = embed "../lore/things.txt"
const what_things_have: Str = embed "../lore/has.txt"
const what_things_do: Str = embed "../lore/does.txt"
const what_things_are: Str = embed "../lore/is.txt"
const seeming_contradictions: Str = embed "../lore/contradictions.txt"

pub fn starting_stock() -> Stock {
  parse(
    thing_names,
    [what_things_have, what_things_do, what_things_are],
    seeming_contradictions,
  ) catch mistake {
    panic("the built-in lore has a mistake: {mistake.problem}, in {mistake.line}")
  }
}
