import ./solver
import ./vocabulary { Vocabulary }

const some_things = "[pets]\na dog: hound\na fish\n[tools]\na comb\n"

const some_properties = """
  have teeth | am not toothless
    plainly: *pets
    sometimes: fish
    comb: its prongs are called teeth
  bite
    plainly: *pets
    except: fish
    no others
  """

test "each thing gets a sense of each property, and a later line overrules an earlier one" {
  stock = parse(some_things, [some_properties], "have teeth: never bite")
  expect stock.things.map(thing => thing.facts.values()) == [
    [:plainly, :plainly],
    [:sometimes, :surely_not],
    [:figuratively("its prongs are called teeth"), :surely_not],
  ]
  expect stock.find("hounds") == 0
  expect read_clue(stock, "am toothless").after_i() == "have no teeth"
  expect stock.contradictions.map(pair => pair.second.after_i()) == ["never bite"]
}

expect parse("a dog\na puppy: dogs", [], "") fails Mistake { problem: "dogs is taken", .. }

test "a name can't be close to one thing and also stand for another, or be close to two" {
  text = each(
    "a dog\na wolf ~ dog",
    "a wolf ~ dog\na dog",
    "a dog ~ cub\na wolf: cub",
    "a dog ~ cub\na wolf ~ cub",
  )
  expect parse(text, [], "") fails Mistake { .. }
}

expect parse(some_things, ["bite\n  plainly: cat"], "") fails Mistake {
  problem: "cat is unknown",
  ..,
}

expect parse(some_things, ["bite\nbites"], "") fails Mistake {
  problem: "she already knows bites",
  ..,
}

fn sense_of(stock: Stock, name: Str, phrase: Str) -> Sense? {
  stock.things[try stock.find(name)].sense(read_clue(stock, phrase).property)
}

test "she knows what things have, and in what sense" {
  stock = starting_stock()
  expect sense_of(stock, "dog", "have teeth") == :plainly
  expect sense_of(stock, "river", "have a mouth") is some(:figuratively(_))
  expect sense_of(stock, "river", "have legs") == :surely_not
}

test "she knows what things do" {
  stock = starting_stock()
  expect sense_of(stock, "frozen waterfall", "fall all winter") is some(:figuratively(_))
  expect sense_of(stock, "frozen waterfall", "land") == :surely_not
  expect sense_of(stock, "waterfall", "land") == :plainly
  expect sense_of(stock, "person", "talk") == :plainly
}

test "every contradiction is true of something" {
  stock = starting_stock()
  idle = stock.contradictions.filter(pair => not stock.things.any(thing => thing.shows(pair)))
  expect idle.map(pair => "{pair.first.after_i()}: {pair.second.after_i()}") == []
}

test "every thing has a contradiction, and several properties to make lines of" {
  stock = starting_stock()
  dull = stock.things.filter(thing => {
    not stock.contradictions.any(pair => thing.shows(pair))
      or thing.clues().count(clue => not clue.is_denial) < 5
  })

  expect dull.map(thing => thing.name) == []
}

// Returns each wording in her lore, and the first wording of its entry.
fn all_wordings() -> List<(Text, Text)> {
  var found = List<(Text, Text)>()
  for text in [what_things_have, what_things_do, what_things_are] {
    for entry in entries(text) {
      first = items(entry.heading, "|")[0]
      var wordings = Text(entry.heading)
      for line in entry.lines {
        if line.cut(':') is (label, some(list)) and Nearness.from_name(label) is not none {
          wordings.add("|{list.replace(",", "|")}")
        }
      }

      for phrase in items(wordings, "|") { found.push((phrase, first)) }
    }
  }

  found
}

fn clue_in(vocabulary: Vocabulary, phrase: Str) -> Clue {
  [clue] = reading.read(vocabulary, "I {phrase}").clues() else panic("not one clue: {phrase}")
  clue
}

// What she may say in place of the player's words. Each pair has been read both affirmed and
// denied, and with other things in mind than those in her lore.
const same_meanings = """
  am not motionless = move; tire = get tired; grow tired = get tired; get bigger = grow
  grow bigger = grow; get larger = grow; grow down = grow downward; talk = speak
  die when I drink = die if I drink; say a word = speak; reply = answer; tell tales = tell stories
  make a noise = make a sound; am not silent = make a sound; shed tears = weep
  disappear in the light = vanish in the light; take up room = take up space
  take space = take up space; weigh anything = have weight; weigh something = have weight
  am not weightless = have weight; mimic you = copy you; imitate you = copy you
  grow shorter = get shorter; go on journeys = travel; stay in one corner = stay in a corner
  close = shut; am used more by others = get used more by others; am visible = let you see me
  am not invisible = let you see me; am broken before I am used = get broken before I am used
  am kept = get kept; am caught = get caught; am thrown = get thrown; am held = get held
  am beaten = get beaten; am struck = get struck; get hit = get struck; am hit = get struck
  am cut = get cut; am left behind = get left behind; am taken = get taken; am dug = get dug
  am called = get called; am whispered = get whispered; am worn = get worn; get eaten = am eaten
  live = am alive; have life = am alive; am living = am alive; am wooden = am made of wood
  have many colors = have many colours; am colorful = am colourful; descend = go down
  am made of rock = am made of stone; am man-made = am made by people
  live underground = live in the ground; am made from milk = am made of milk
  have a backbone = have a spine; never stay still = never stand still
  """

test "she reads each wording in her lore as it was said, or as one that means just the same" {
  stock = starting_stock()
  pairs = content_lines(same_meanings).flat_map(line => items(line, ";"))
  var swaps = List<Text>()
  for (wording, _) in all_wordings() {
    same = pairs.filter_map(pair => pair.strip_prefix("{wording} = ")).first() else wording[..]
    (said, meant) = (clue_in(Vocabulary.new(), wording), clue_in(Vocabulary.new(), same))
    for (given, allowed) in [(said, meant), (said.opposite(), meant.opposite())] {
      heard = clue_in(stock.vocabulary, given.after_i())
      if heard != given and heard != allowed { swaps.push("{given.after_i()}: {heard.after_i()}") }
    }
  }

  expect swaps == []
}

test "in a riddle, each wording leads her to the same guess as the first of its entry" {
  stock = starting_stock()
  for (wording, first) in all_wordings() {
    if wording == first { continue }
    guess = solver.first_guess(stock, "I {wording}")
    expect guess is not none and guess == solver.first_guess(stock, "I {first}")
  }
}
