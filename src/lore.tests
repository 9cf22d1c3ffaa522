const some_things = "[pets]\na dog: hound\na fish\n[tools]\na comb\n"

const some_properties = """
  have teeth | am not toothless
    plainly: *pets
    sometimes: fish
    comb: its prongs are called teeth
  bite
    plainly: *pets
    except: fish
    no others
  """

test "each thing gets a sense of each property, and a later line overrules an earlier one" {
  stock = parse(some_things, [some_properties], "have teeth: never bite")
  expect stock.things.map(thing => thing.facts.values()) == [
    [:plainly, :plainly],
    [:sometimes, :surely_not],
    [:figuratively("its prongs are called teeth"), :surely_not],
  ]
  expect stock.find("hounds") == 0
  expect read_clue(stock, "am toothless").after_i() == "have no teeth"
  expect stock.contradictions.map(pair => pair.second.after_i()) == ["never bite"]
}

expect parse("a dog\na puppy: dogs", [], "") fails Mistake { problem: "dogs is taken", .. }

expect parse(some_things, ["bite\n  plainly: cat"], "") fails Mistake {
  problem: "cat is unknown",
  ..,
}

expect parse(some_things, ["bite\nbites"], "") fails Mistake {
  problem: "she already knows bites",
  ..,
}

fn sense_of(stock: Stock, name: Str, phrase: Str) -> Sense? {
  stock.things[try stock.find(name)].sense(read_clue(stock, phrase).property)
}

test "she knows what things have, and in what sense" {
  stock = starting_stock()
  expect sense_of(stock, "dog", "have teeth") == :plainly
  expect sense_of(stock, "river", "have a mouth") is some(:figuratively(_))
  expect sense_of(stock, "river", "have legs") == :surely_not
}

test "she knows what things do" {
  stock = starting_stock()
  expect sense_of(stock, "frozen waterfall", "fall all winter") is some(:figuratively(_))
  expect sense_of(stock, "frozen waterfall", "land") == :surely_not
  expect sense_of(stock, "waterfall", "land") == :plainly
  expect sense_of(stock, "person", "talk") == :plainly
}
