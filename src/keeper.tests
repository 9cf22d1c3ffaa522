// The helpers that tests of several subjects share, and then the tests of a whole evening. Every
// other test is beside the code of its subject.
import ./lore

// Says its lines in turn, and then leaves.
pub shared type Player { pub script: Deque<Text> = Deque(), pub heard: Text = "" }

pub Player is Room {
  fn say(edit self, text: Str) { @heard.add("{text}\n") }

  fn recite(edit self, line: Str) { @heard.add("  {line}\n") }

  fn hear(edit self) -> Room.hear {
    if @script.pop_front() is some(line) { :line(line) } else { :nobody_left }
  }
}

fn Player.prepare(edit self, script: [Str]) {
  @heard = ""
  @script = Deque()
  for line in script { @script.push_back(line) }
}

with Room = Player {}

// Returns all that she says in reply to these lines, which have a | between them.
pub fn talk(edit host: Keeper, script: Str) -> Text {
  Room.prepare(script.split('|').list())
  host.converse() catch Ending.goodnight {}
  Room.heard
}

// Tests in this module can call it as a method, which other modules' tests can't see.
fn Keeper.talk(edit self, script: Str) -> Text { talk(edit self, script) }

// With these seeds, her first riddle is the one that's named.
const fish_seed = 2    // a tail but no legs; a face but never smiles; bones; gills
const bed_seed = 9     // legs but never walks; a head but never thinks; a foot; soft
const clock_seed = 53  // hands but never claps; tells the time but never speaks; strikes

fn after_first_riddle(seed: Int) -> Keeper {
  var host = Keeper.new(lore.starting_stock(), seed)
  _ = host.talk("riddle")
  host
}

pub const few_things = "a comb ~ brush\na saw\na dog: hound\na river"

const few_properties = """
  have teeth
    plainly: dog
    comb: its prongs are teeth
    saw: its points are teeth
  bite
    plainly: dog
    saw: it bites into wood
    no others
  am flat | am level
    plainly: comb
  run
    plainly: dog
    river: water runs
  cut
    plainly: saw
  """

fn few_things_lore() -> Stock {
  lore.parse(few_things, [few_properties], "have teeth: never bite")
}

// Her riddle is "I have teeth, but I never bite. I am flat."
fn asking_about_comb() -> Keeper {
  var host = Keeper.new(few_things_lore(), 1)
  riddle = riddles.compose(host.stock, 0, edit host.rng) else panic("a comb has a riddle")
  host.begin_round(riddle)
  host
}

pub fn between_riddles() -> Keeper {
  var host = asking_about_comb()
  _ = host.talk("give up")
  host
}

fn Keeper.teach_rake_like_a_comb(edit self) {
  _ = @talk("teach a rake|it has teeth (its tines) but never bites|it is flat|done")
}

// She has all of her lore, and no riddle is open.
pub fn well_read() -> Keeper { Keeper.new(lore.starting_stock(), 1) }

// She has all of her lore, and has just told a riddle with this answer.
fn asking_about(name: Str) -> Keeper {
  var host = well_read()
  at = host.stock.find(name) else panic("no such thing")
  host.begin_round(host.riddle_about(at) else panic("no riddle"))
  host
}

pub fn stock_of(host: Keeper) -> read Stock { host.stock }

// Returns every clue that she could put in a riddle about a thing.
pub fn could_say(host: Keeper, name: Str) -> List<Text> {
  at = host.stock.find(name) else return []
  host.stock.things[at].clues().map(clue => clue.after_i())
}

// Returns the words of each property that she has for a thing, with its sense.
pub fn senses(host: Keeper, name: Str) -> List<(Text, Sense)> {
  at = host.stock.find(name) else return []
  host.stock.things[at].facts.map((property, sense) => (property.words, sense))
}

// Returns the clues by which she'd solve a riddle.
pub fn clues_in(host: Keeper, riddle: Str) -> List<Clue> {
  solver.understand(host.stock.vocabulary, reading.read(host.stock.vocabulary, riddle)).clues
}

pub fn recited_in(reply: Str) -> List<Text> {
  reply.lines().filter_map(line => Text(try line.strip_prefix("  ")))
}

// Whether a thing passes a line as the player would read it, going by its words alone.
fn passes(thing: Thing, line: Str, vocabulary: Vocabulary) -> Bool {
  letters = thing.noun().upper_ascii()
  if line.strip_prefix("You'll find the letter ") is some(rest) {
    return letters.contains(rest[..1])
  }

  if line.strip_prefix("You'll find no letter ") is some(rest) {
    return not letters.contains(rest[..1])
  }

  if line.strip_prefix("Whatever I am, I am not ") is some(rest) { return rest != "{thing.name}." }
  heard = reading.read(vocabulary, line)
  expect heard.unread.is_empty() and not heard.statements.is_empty()
  solver.fits_all(thing, heard.clues())
}

pub const hedge_words: List<Text> = [
  "sometimes", "often", "usually", "rarely", "seldom", "hardly ever",
]

// Each way of reaching a question of hers on whether a thing is flat, outside an argument.
pub const questions_on_flatness: List<Text> = [
  "a plank|yes|no|REPLY",
  "What is flat?|a plank|REPLY",
  "What is flat and cuts?|a saw|REPLY",
]

// Returns the senses in which she has been taught that anything is flat. `reply` takes the place of
// REPLY in the conversation.
pub fn flatness_after(conversation: Str, reply: Str = "") -> List<Sense> {
  var host = asking_about_comb()
  _ = host.talk(conversation.replace("REPLY", reply))
  host.lessons
    .flat_map(lesson => lesson.facts)
    .filter_map(fact => if fact.property.words == "flat" { fact.sense } else { none })
}

// The other names that mean just the same thing. Whatever is true by one name is true by the other.
const same_names = """
  a human = a person; a human being = a person; people = a person; a spud = a potato
  a loaf of bread = a loaf; the dark = darkness; your age = age; your name = a name
  a common cold = a cold; stairs = a staircase; a stairway = a staircase
  a looking glass = a mirror; a violin = a fiddle; a wireless = a radio; a backpack = a rucksack
  an ice ax = an ice axe; a postage stamp = a stamp; scissors = a pair of scissors
  a deck of cards = a pack of cards; a zipper = a zip
  """

const listed_things: Str = embed "../lore/things.txt"

// Another name in her lore, and the thing on whose line it is.
type OtherName { name: Text, beside: Text, is_same: Bool }

fn other_names() -> List<OtherName> {
  pairs = same_names.split_in(ascii_set(";\n")).filter_map(pair => {
    (name, some(thing)) = pair.trim().cut_text(" = ") else return none
    (stock.name_key(name), Text(thing))
  })

  listed_things.lines().filter(line => not line.starts_with("[")).flat_map(line => {
    names = line.split_in(ascii_set(":,~")).map(name => name.trim())
    names.last_items(max(names.size - 1, 0)).map(name => OtherName {
      name: "the {name}",
      beside: names[0],
      is_same: pairs.has((stock.name_key(name), Text(names[0]))),
    })
  })
}

type Picks = List<u8> where it.size <= 12
pub type FewPicks = List<u8> where 1 <= it.size <= 3

pub fn picked(from: [Text], picks: FewPicks) -> List<Text> {
  picks.map(pick => from[Int(pick) % from.size])
}

// A whole exchange, with her questions answered. THING stands for a name.
const exchanges: List<Text> = [
  "teach THING|it has teeth (its tines) but never bites|it is flat|done",
  "teach THING|it has teeth|it bites|done",
  "teach THING|it sometimes bites|it isn't flat|done",
  "teach THING|it bites (at tangles)|it has no teeth|done",
  "teach THING|it runs but never cuts|it gathers hay|done",
  "teach THING|it has teeth|done|sometimes",
  "teach THING|it cuts|it never gathers hay|never mind",
  "What is flat and often runs?|no|THING|yes",
  "What gathers hay but never bites?|no|THING|it's so shaped",
  "THING|yes|no|yes",
  "THING|sometimes|in a way, it nips|no idea",
  "THING|no|no|no",
  "but|it's so shaped|it's so shaped|yes",
  "but|sometimes|not at all|no",
  "does it bite?|does it gather hay?",
  "is it flat?|does it have teeth?|can it run?|do you cut?",
  "again",
  "hint",
  "riddle",
  "give up|forget THING",
]

const few_names: List<Text> = [
  "a rake", "rakes", "a plank", "a comb", "a saw", "a hound", "a brush",
]

type Exchange { script: u8, name: u8 }
type Exchanges = List<Exchange> where it.size <= 24

fn Exchange.text(self) -> Text {
  name = few_names[Int(@name) % few_names.size]
  exchanges[Int(@script) % exchanges.size].replace("THING", name)
}

test "the player can break off her questions" {
  var host = asking_about_comb()
  expect host.talk("a rake|never mind").ends_with("We'll let it drop.\n")
  expect host.talk("a rake|yes|give up").contains("It was a comb.")
  expect host.stock.find("rake") is none
}

test "never mind is no guess" {
  var host = asking_about_comb()
  riddle = host.talk("again")
  for phrase in ["never mind", "cancel"] {
    expect host.talk(phrase).starts_with("My riddle still stands.")
  }

  expect host.talk("again") == riddle
  _ = host.talk("give up")
  expect host.talk("never mind").starts_with(`Say "riddle"`)
}

test "whatever drops a question only reminds the player how things stand, if there's none" {
  phrase = each("never mind", "nevermind", "cancel", "stop", "forget it")
  line = each("{phrase}", "{english.capitalized(phrase)}!", " {phrase}. ", "{phrase}, please")
  var questioner = asking_about_comb()
  expect questioner.talk("a rake|{line}").ends_with("We'll let it drop.\n")

  for before in ["", "a dog", "hint", "give up", "a comb", "teach a rake|it gathers hay|done"] {
    var host = asking_about_comb(), untouched = asking_about_comb()
    _ = host.talk(before)
    _ = untouched.talk(before)

    reminder = untouched.talk("no idea")
    expect host.talk(line) == reminder
    after = "again|but|never mind|hint|things|riddle"
    expect host.talk(after) == untouched.talk(after)
  }
}

const chatter: List<Text> = [
  "a comb",
  "a saw",
  "dog",
  "a rake",
  "rakes",
  "rivre",
  "yes",
  "no",
  "sometimes",
  "in a way",
  "no idea",
  "never mind",
  "but",
  "but because it's so shaped",
  "its edge is like that",
  "hint",
  "again",
  "give up",
  "riddle",
  "explain",
  "teach a comb",
  "teach a rake",
  "teach",
  "it bites",
  "it bites (at tangles)",
  "it has teeth but never runs",
  "it isn't flat",
  "it cuts",
  "done",
  "",
  "What has teeth but never cuts?",
  "my turn",
  "What am I?",
  "try again",
  "forget the rake",
  "forget the comb",
  "about a rake",
  "things",
]

test "whatever is said, her open riddle stays true, and its answer is accepted" (
  talks: List<List<u8>>,
  noise: Text,
) {
  var host = asking_about_comb()
  for talk in talks {
    // The noise may have a | in it, so this doesn't go through `talk`.
    Room.prepare(talk.map(pick => chatter.get(Int(pick) % (chatter.size + 1)) else noise[..]))
    host.converse() catch Ending.goodnight {}

    round = host.round else continue
    answer = host.stock.things[host.stock.find(round.riddle.answer.name) else panic("it's gone")]
    expect lines.all_fit(round.riddle.lines, answer)
  }

  answer = copy host.round?.riddle.answer.name else return
  solved = host.solved
  _ = host.talk(answer)
  expect host.solved == solved + 1
}

test "whatever is said, the words that she recites fit one thing, and each guess gets its due" (
  evening: Exchanges,
) {
  var host = asking_about_comb()
  for exchange in evening {
    _ = host.talk(exchange.text())
    var teller = copy host
    verse = recited_in(teller.talk("again"))
    if verse.is_empty() { continue }

    vocabulary = teller.stock.vocabulary
    var winners = 0
    for thing in teller.stock.things {
      var judge = copy teller
      reply = judge.talk(thing.name)
      if verse.all(line => passes(thing, line, vocabulary)) {
        expect judge.solved == teller.solved + 1
        winners += 1
      } else if not reply.starts_with("I don't know enough") {
        expect not passes(thing, recited_in(reply)[0], vocabulary) and judge.solved == teller.solved
      }
    }

    expect winners == 1
  }
}
