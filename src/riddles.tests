import ./lore
import ./reading
import ./solver

fn riddle_about(stock: Stock, name: Str, seed: Int) -> Riddle? {
  var rng = random.new(seed)
  compose(stock, stock.find(name) else panic("no such thing"), edit rng)
}

test "every thing that she starts with has a short riddle that opens with a contradiction" {
  stock = lore.starting_stock()
  var rng = random.new(each(0..3))
  for at, thing in stock.things {
    riddle = compose(stock, at, edit rng) else panic("no riddle for {thing.name}")
    expect riddle.lines[0] is :contradiction(_) and 3 <= riddle.lines.size <= 6
    expect not riddle.lines.any(line => gives_away(line, thing))

    // This goes through the words that the player sees, and back.
    heard = reading.read(stock.vocabulary, riddle.verse().join(" ")).clues()
    fitting = stock.things.filter(other => heard.all(clue => other.fits(clue)))
    expect fitting.map(other => other.name) == [thing.name]
  }
}

test "the frozen waterfall falls all winter and never lands" {
  stock = lore.starting_stock()
  expect List.filled_by(10, seed => seed).any(seed => {
    riddle_about(stock, "frozen waterfall", seed)?.verse().first()
      == "I fall all winter, but I never land."
  })
}

const look_alikes = "a comb\na saw\na zip"
const teeth = "have teeth\n  comb, saw, zip: so they say\nbite\n  no others"

test "she adds lines until the look-alikes are ruled out" {
  stock = lore.parse(
    look_alikes,
    [teeth, "cut\n  plainly: saw, zip\n  no others"],
    "have teeth: never bite",
  )
  expect riddle_about(stock, "comb", 1)?.verse()
    == ["I have teeth, but I never bite.", "I never cut."]
  expect riddle_about(stock, "saw", 1) is none
}

expect riddle_about(lore.parse("a comb", [], ""), "comb", 1) is none

test "each wrong guess at each riddle is turned down, and earns a new line" {
  set_time_limit(120s)
  stock = lore.starting_stock()
  var rng = random.new(7)
  for at, _ in stock.things {
    riddle = compose(stock, at, edit rng) else panic("no riddle")
    for other, guess in stock.things {
      expect (lines.verdict(riddle.lines, guess) == :fits) == (other == at)
      if other == at { continue }
      var longer = copy riddle
      longer.rule_out(guess, guess.name, stock, edit rng)
      expect longer.lines.last() is some(:single(_) | :contradiction(_) | :letter(_, _))
    }
  }
}

test "a guess that she knows nothing about is ruled out by spelling, and at last by name" {
  stock = lore.starting_stock()
  var rng = random.new(1)
  var riddle = riddle_about(stock, "saw", 1) else panic("no riddle")
  told = riddle.lines.size
  for guess in ["a was", "a wasp", "a wasp", "a sat"] {
    riddle.rule_out(Thing.new(guess), guess, stock, edit rng)
  }

  expect riddle.verse()[told..] == [
    "Whatever I am, I am not a was.",
    "You'll find no letter P in my name.",
    "Whatever I am, I am not a wasp.",
    "You'll find the letter W in my name.",
  ]
}

test "hints run out, and each double meaning comes with its reason" {
  stock = lore.parse("a comb", ["have teeth\n  comb: its prongs\nam small\n  plainly: comb"], "")
  var rng = random.new(1)
  var riddle = riddle_about(stock, "comb", 1) else panic("no riddle")
  expect not riddle.add_hint(stock, edit rng)
  meanings = double_meanings(lines.clues_of(riddle.lines), riddle.answer)
  expect meanings.map(meaning => (meaning.clue.after_i(), meaning.reason))
    == [("have teeth", "its prongs")]
}

test "her solver finds no second answer to a riddle that rests on a near word" {
  starting = lore.starting_stock()
  widget = Clue { property: clues.Property { kind: :has, words: "a widget" } }
  var tried = 0
  for property, _ in starting.things[0].facts {
    heading = Clue { property }
    group = [heading] + starting.vocabulary.near(heading)
    if group.size == 1 { continue }

    // Each thing is taught one word of the group.
    var stock = copy starting
    for at, clue in group {
      sense: things.Sense = if clue.is_denial { :surely_not } else { :plainly }
      _ = stock.learn(stock.Lesson {
        name: "a gadget{at}",
        facts: [
          things.Fact { property: widget.property, sense: :plainly },
          things.Fact { property: clue.property, sense },
        ],
      })
    }

    for at in 0..group.size {
      tried += 1
      told = riddle_about(stock, "gadget{at}", 1)?.lines else []
      leads = solver.leads_from(stock.vocabulary, lines.clues_of(told))
      answers = stock.things.filter(thing => solver.nearly_fits(thing, leads))
      expect told.is_empty() or answers.map(thing => thing.name) == ["a gadget{at}"]
    }
  }

  expect tried > 100
}

test "she tries each letter once, however long the names" (answer: Text, guess: Text) {
  var rng = random.new(1)
  tried = spelling_lines(Thing.new("a {answer}{answer}"), Thing.new("a {guess}{guess}"), edit rng)
  expect Set.of(tried).size == tried.size
}

test "hints bring the lines that she held back, in order, before any that she makes up" {
  stock = lore.starting_stock()
  var rng = random.new(1)
  whole = riddle_about(stock, each("fish", "clock", "bed"), 1) else panic("no riddle")
  var riddle = copy whole
  riddle.hold_back()
  for told in 1..whole.lines.size {
    expect riddle.lines == whole.lines[..told] and not riddle.is_finished()
    expect riddle.add_hint(stock, edit rng)
  }

  expect riddle == whole and riddle.is_finished()
  expect riddle.add_hint(stock, edit rng) and riddle.lines.size == whole.lines.size + 1
}

test "a guess earns the first untold line that's false of it, or else one that repeats none" {
  set_time_limit(120s)
  stock = lore.starting_stock()
  var rng = random.new(7), made_up = 0
  for at, answer in stock.things {
    var riddle = compose(stock, at, edit rng) else panic("no riddle")
    riddle.hold_back()
    for guess in stock.things.filter(thing => thing.name != answer.name) {
      var longer = copy riddle
      longer.rule_out(guess, guess.name, stock, edit rng)
      [first, earned] = longer.lines else panic("one line is earned")
      expect first == riddle.lines[0] and earned.rules_out(guess)
      expect longer.untold == riddle.untold.filter(line => line != earned)
      if riddle.untold.filter(line => line.rules_out(guess)).first() is some(expected) {
        expect earned == expected
      } else {
        made_up += 1
        expect not earned.clues().any(clue => lines.clues_of(riddle.untold).has(clue))
      }
    }
  }

  expect made_up > 100
}
