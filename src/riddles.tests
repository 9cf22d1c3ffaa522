import ./lore
import ./reading

fn riddle_about(stock: Stock, name: Str, seed: Int) -> Riddle? {
  var rng = random.new(seed)
  compose(stock, stock.find(name) else panic("no such thing"), edit rng)
}

test "every thing that she starts with has a short riddle that opens with a contradiction" {
  stock = lore.starting_stock()
  var rng = random.new(each(0..3))
  for at, thing in stock.things {
    riddle = compose(stock, at, edit rng) else panic("no riddle for {thing.name}")
    expect riddle.lines[0] is :contradiction(_) and 3 <= riddle.lines.size <= 6
    expect not riddle.lines.any(line => gives_away(line, thing))

    // This goes through the words that the player sees, and back.
    heard = reading.read(stock.vocabulary, riddle.verse().join(" ")).clues()
    fitting = stock.things.filter(other => heard.all(clue => other.fits(clue)))
    expect fitting.map(other => other.name) == [thing.name]
  }
}

test "the frozen waterfall falls all winter and never lands" {
  stock = lore.starting_stock()
  expect List.filled_by(10, seed => seed).any(seed => {
    riddle_about(stock, "frozen waterfall", seed)?.verse().first()
      == "I fall all winter, but I never land."
  })
}

const look_alikes = "a comb\na saw\na zip"
const teeth = "have teeth\n  comb, saw, zip: so they say\nbite\n  no others"

test "she adds lines until the look-alikes are ruled out" {
  stock = lore.parse(
    look_alikes,
    [teeth, "cut\n  plainly: saw, zip\n  no others"],
    "have teeth: never bite",
  )
  expect riddle_about(stock, "comb", 1)?.verse()
    == ["I have teeth, but I never bite.", "I never cut."]
  expect riddle_about(stock, "saw", 1) is none
}

expect riddle_about(lore.parse("a comb", [], ""), "comb", 1) is none
