const some_things = "[pets]\na dog: hound\na fish\n[tools]\na comb\n"

const some_properties = """
  have teeth | am not toothless
    plainly: *pets
    sometimes: fish
    comb: its prongs are called teeth
  bite
    plainly: *pets
    except: fish
    no others
  """

test "each thing gets a sense of each property, and a later line overrules an earlier one" {
  stock = parse(some_things, [some_properties], "have teeth: never bite")
  expect stock.things.map(thing => thing.facts.values()) == [
    [:plainly, :plainly],
    [:sometimes, :surely_not],
    [:figuratively("its prongs are called teeth"), :surely_not],
  ]
  expect stock.find("hounds") == 0
  expect read_clue(stock, "am toothless").after_i() == "have no teeth"
  expect stock.contradictions.map(pair => pair.second.after_i()) == ["never bite"]
}

expect parse("a dog\na puppy: dogs", [], "") fails Mistake { problem: "dogs is taken", .. }

expect parse(some_things, ["bite\n  plainly: cat"], "") fails Mistake {
  problem: "cat is unknown",
  ..,
}

expect parse(some_things, ["bite\nbites"], "") fails Mistake {
  problem: "she already knows bites",
  ..,
}

fn sense_of(stock: Stock, name: Str, phrase: Str) -> Sense? {
  stock.things[try stock.find(name)].sense(read_clue(stock, phrase).property)
}

test "she knows what things have, and in what sense" {
  stock = starting_stock()
  expect sense_of(stock, "dog", "have teeth") == :plainly
  expect sense_of(stock, "river", "have a mouth") is some(:figuratively(_))
  expect sense_of(stock, "river", "have legs") == :surely_not
}

test "she knows what things do" {
  stock = starting_stock()
  expect sense_of(stock, "frozen waterfall", "fall all winter") is some(:figuratively(_))
  expect sense_of(stock, "frozen waterfall", "land") == :surely_not
  expect sense_of(stock, "waterfall", "land") == :plainly
  expect sense_of(stock, "person", "talk") == :plainly
}

test "every contradiction is true of something" {
  stock = starting_stock()
  idle = stock.contradictions.filter(pair => not stock.things.any(thing => thing.shows(pair)))
  expect idle.map(pair => "{pair.first.after_i()}: {pair.second.after_i()}") == []
}

test "every thing has a contradiction, and several properties to make lines of" {
  stock = starting_stock()
  dull = stock.things.filter(thing => {
    not stock.contradictions.any(pair => thing.shows(pair))
      or thing.clues().count(clue => not clue.is_denial) < 5
  })

  expect dull.map(thing => thing.name) == []
}
