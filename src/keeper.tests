import system { FakeDisk }
import ./lore

// Says its lines in turn, and then leaves.
shared type Player { script: Deque<Text> = Deque(), heard: Text = "" }

Player is Room {
  fn say(edit self, text: Str) { @heard.add("{text}\n") }

  fn recite(edit self, line: Str) { @heard.add("  {line}\n") }

  fn hear(edit self) -> Room.hear {
    if @script.pop_front() is some(line) { :line(line) } else { :nobody_left }
  }
}

fn Player.prepare(edit self, script: [Str]) {
  @heard = ""
  @script = Deque()
  for line in script { @script.push_back(line) }
}

with Room = Player {}

// Returns all that she says in reply to these lines, which have a | between them.
fn Keeper.talk(edit self, script: Str) -> Text {
  Room.prepare(script.split('|').list())
  @converse() catch Ending.goodnight {}
  Room.heard
}

// With these seeds, her first riddle is the one that's named.
const fish_seed = 2    // a tail but no legs; a face but never smiles; bones; gills
const bed_seed = 9     // legs but never walks; a head but never thinks; a foot; soft
const clock_seed = 53  // hands but never claps; tells the time but never speaks; strikes

fn after_first_riddle(seed: Int) -> Keeper {
  var host = Keeper.new(lore.starting_stock(), seed)
  _ = host.talk("riddle")
  host
}

const few_things = "a comb ~ brush\na saw\na dog: hound\na river"

const few_properties = """
  have teeth
    plainly: dog
    comb: its prongs are teeth
    saw: its points are teeth
  bite
    plainly: dog
    saw: it bites into wood
    no others
  am flat | am level
    plainly: comb
  run
    plainly: dog
    river: water runs
  cut
    plainly: saw
  """

fn few_things_lore() -> Stock {
  lore.parse(few_things, [few_properties], "have teeth: never bite")
}

// Her riddle is "I have teeth, but I never bite. I am flat."
fn asking_about_comb() -> Keeper {
  var host = Keeper.new(few_things_lore(), 1)
  riddle = riddles.compose(host.stock, 0, edit host.rng) else panic("a comb has a riddle")
  host.begin_round(riddle)
  host
}

test "the right guess ends the riddle, and she explains it" {
  var host = asking_about_comb()
  expect host.talk("again") == "  I have teeth, but I never bite.\n  I am flat.\n"
  expect not host.talk("explain").contains("prongs")
  expect host.talk("Is it combs?").contains(": a comb.\n  I have teeth: its prongs are teeth.\n")
  expect host.round is none and host.solved == 1
  expect host.talk("explain").starts_with("It was a comb.\n  I have teeth: its prongs")
}

test "a wrong guess is told why, and earns a line" {
  var host = asking_about_comb()
  reply = host.talk("hound")
  expect reply.contains("A dog has teeth, I grant you, but it bites. You've earned another line:")
  expect reply.contains("  You'll find the letter ")
  expect host.talk("river").contains("A river has no teeth, so far as I know.")
  expect host.round?.riddle.lines.size == 4 and host.solved == 0
}

test "giving up or moving on lets the answer out" {
  var host = asking_about_comb()
  expect host.talk(each("give up", "another")).contains(" was a comb.\n")
  expect host.solved == 0
}

test "she goes through her whole stock before she repeats an answer" {
  var host = Keeper.new(lore.starting_stock(), 1)
  for _ in 0..host.stock.things.size { _ = host.talk("riddle") }
  expect host.asked.size == host.stock.things.size
  expect host.talk("riddle").contains("What am I?")
}

test "a new thing that fits every line wins, and joins her stock" {
  var host = asking_about_comb()
  reply = host.talk("a rake|in a way|its tines are teeth|no|what?|sometimes")
  expect reply.contains("Does it have teeth?\nIn what way?")
  expect reply.contains("Does it bite?\nIs it flat?\nSay \"yes\"")
  expect reply.contains("a rake fits every line") and reply.contains("I had a comb in mind.")
  expect host.solved == 1 and host.stock.find("rakes") == 4
  expect host.stock.things[4].facts.values()
    == [:figuratively("its tines are teeth"), :surely_not, :sometimes]
}

test "a new thing that fails a line is ruled out, and isn't kept" {
  var host = asking_about_comb()
  reply = host.talk("a shark|yes|yes")
  expect reply.contains("A shark has teeth, I grant you, but it bites. You've earned another line:")
  expect host.round?.riddle.lines.last()?.rules_out(Thing.new("a shark")) == true
  expect host.stock.find("shark") is none
}

test "she gives no verdict that neither of them is sure of" {
  var host = asking_about_comb()
  expect host.talk("a rake|yes|no idea|yes").ends_with("the riddle stands.\n")
  expect host.round?.riddle.lines.size == 2 and host.solved == 0
}

test "she checks a name that's near one of hers" {
  var host = asking_about_comb()
  expect host.talk("rivre|yes").starts_with("Do you mean a river?\n")
  expect host.talk("a pocket comb|yes").contains(": a comb.")
}

test "the player can break off her questions" {
  var host = asking_about_comb()
  expect host.talk("a rake|never mind").ends_with("We'll let it drop.\n")
  expect host.talk("a rake|yes|give up").contains("It was a comb.")
  expect host.stock.find("rake") is none
}

test "an argument is judged by the lines that came before the guess" {
  var host = asking_about_comb()
  _ = host.talk("a saw")
  reply = host.talk("but it is flat!|it's cut from a sheet of steel")
  expect reply.starts_with("Convince me that it is flat.")
    and reply.contains("a saw fits every line")

  // A saw now fits all that she can say of a comb, so she has no fair riddle about one.
  expect riddles.compose(host.stock, 0, edit host.rng) is none
}

test "an objection may bring its own reason" {
  var host = asking_about_comb()
  expect host.talk("a saw|but it's flat because it's a sheet").contains("so you win")
  expect host.stock.things[1].facts.values().has(:figuratively("it's a sheet"))
}

test "a reason for some other clue doesn't win the point" {
  var host = asking_about_comb()
  _ = host.talk("a saw")
  expect host.talk("but it has teeth because it cuts").starts_with("Convince me that it is flat.")
}

test "every failed clue has to be won, and a lost argument teaches her nothing" {
  var host = asking_about_comb()
  before = copy host.stock.things
  reply = host.talk("a river|but|its rocks are like teeth|no")
  expect reply.contains("You have 2 points") and reply.ends_with("Then my ruling stands.\n")
  expect host.stock.things == before and host.solved == 0
}

test "she stands firm on plain fact" {
  var host = asking_about_comb()
  expect host.talk("but").starts_with("Make a guess first")
  expect host.talk("a dog|but mine doesn't")
    .ends_with("I said that I never bite, and a dog bites, in the plainest sense.\n")
  expect host.talk("a yew|but").contains("I told you: You'll find the letter")
}

test "a bare contradiction is no argument" {
  var host = asking_about_comb()
  reply = host.talk("a plate|no|but|it just does|{each("yes", "It has teeth!")}")
  expect reply.contains("I have to be able to explain it.\nNot literally")
  expect host.solved == 0
}

fn between_riddles() -> Keeper {
  var host = asking_about_comb()
  _ = host.talk("give up")
  host
}

test "a thing that she's taught joins her stock, and she makes a riddle of it" {
  var host = between_riddles()
  reply = host.talk(
    "teach|a piano|A piano has keys (the black and white kind) but never opens a lock|the lid|done"
  )
  expect reply.contains("So it has keys (the black and white kind) and never opens a lock.\n")
  expect reply.contains(`I can't follow "the lid"`)
  expect reply.ends_with("  I have keys, but I never open a lock.\n")
  expect host.talk("things") == "I know 5 things: comb, dog, piano, river and saw.\n"
  expect host.talk("about pianos")
    .ends_with("  It has keys (the black and white kind).\n  It never opens a lock.\n")
  expect host.talk("riddle|riddle|riddle|riddle").contains("I have keys")
}

test "she asks after the other half of a contradiction, and says if she can't tell things apart" {
  var host = between_riddles()
  reply = host.talk("teach a rake|it has teeth||no")
  expect reply.contains("You say that it has teeth.\nDoes it bite?\n")
  expect reply.contains("fits a comb too")
  expect host.talk("teach a rake|it gathers hay|done").contains("  I gather hay.\n")
}

test "she won't be taught what would make her riddle a lie" {
  var host = asking_about_comb()
  reply = host.talk("teach a comb|it bites and is not flat|done|comb")
  expect reply.contains("I know that a comb never bites.") and reply.contains("a comb is flat.")
  expect host.solved == 1
}

test "a name with nothing to it isn't kept" {
  var host = between_riddles()
  _ = host.talk("teach a thingummy|done")
  expect host.stock.things.size == 4
}

test "she solves a riddle of one line or several, and her own stays open" {
  var host = asking_about_comb()
  expect host.talk("What runs but never bites?|yes")
    .starts_with("I know something that runs (water runs) and never bites. Is it a river?\n")
  expect host.talk("my turn|I have teeth|and I run|What am I?|a dog").contains("Is it a dog?\n")
  expect not Room.heard.contains("one to you") and host.round is not none
}

test "she claims a further line for a fair guess, and uses it" {
  var host = between_riddles()
  reply = host.talk("What has teeth and bites?|no|it runs|yes")
  expect reply.contains("Is it a saw?\nIt fits every line") and reply.contains("Is it a dog?")
}

test "a riddle that beats her teaches her its answer" {
  var host = between_riddles()
  riddle = "What has a tongue but never talks?"
  reply = host.talk("{riddle}|It's a boot|the flap under the laces")
  expect reply.starts_with(`I can make nothing of "I have a tongue" or "I never talk".`)
  expect reply.contains("A boot! That's one to you.")
  expect reply.ends_with("  I have a tongue, but I never talk.\n")
  expect host.talk("{riddle}|yes")
    .contains("(the flap under the laces) and never talks. Is it a boot?")
}

test "she objects to a riddle that's false of its answer" {
  var host = between_riddles()
  reply = host.talk("What runs but never bites?|no, it's a dog")
  expect reply.contains("I know that a dog bites.") and reply.contains("don't count myself beaten")
}

test "she forgets what she was taught, but not mid-riddle, and not what she knew" {
  var host = asking_about_comb()
  before = copy host.stock.things
  _ = host.talk("teach a rake|it gathers hay|done|teach a hound|it barks|done")
  expect host.talk("forget the rake").starts_with("Not in the middle of a riddle")
  _ = host.talk("give up|forget the rake|forget hounds")
  expect host.stock.things == before
  expect host.talk("forget the dog").contains("what I know I keep")
}

const chatter: List<Text> = [
  "a comb",
  "a saw",
  "dog",
  "a rake",
  "rakes",
  "rivre",
  "yes",
  "no",
  "sometimes",
  "in a way",
  "no idea",
  "never mind",
  "but",
  "but because it's so shaped",
  "its edge is like that",
  "hint",
  "again",
  "give up",
  "riddle",
  "explain",
  "teach a comb",
  "teach a rake",
  "teach",
  "it bites",
  "it bites (at tangles)",
  "it has teeth but never runs",
  "it isn't flat",
  "it cuts",
  "done",
  "",
  "What has teeth but never cuts?",
  "my turn",
  "What am I?",
  "try again",
  "forget the rake",
  "forget the comb",
  "about a rake",
  "things",
]

test "whatever is said, her open riddle stays true, and its answer is accepted" (
  talks: List<List<u8>>,
  noise: Text,
) {
  var host = asking_about_comb()
  for talk in talks {
    // The noise may have a | in it, so this doesn't go through `talk`.
    Room.prepare(talk.map(pick => chatter.get(Int(pick) % (chatter.size + 1)) else noise[..]))
    host.converse() catch Ending.goodnight {}

    round = host.round else continue
    answer = host.stock.things[host.stock.find(round.riddle.answer.name) else panic("it's gone")]
    expect lines.all_fit(round.riddle.lines, answer)
  }

  answer = copy host.round?.riddle.answer.name else return
  solved = host.solved
  _ = host.talk(answer)
  expect host.solved == solved + 1
}

test "each of her riddles turns down a wrong name with a line, and then takes the right one" {
  var host = Keeper.new(lore.starting_stock(), 2)
  for _ in 0..host.stock.things.size {
    _ = host.talk("riddle")
    riddle = copy host.round?.riddle else panic("no riddle")
    others = host.stock.things.map(thing => thing.name).filter(name => name != riddle.answer.name)
    expect host.talk(others[host.rng.below(others.size)]).contains("You've earned another line")
    expect host.round?.riddle.lines.size == riddle.lines.size + 1
    expect host.talk(riddle.answer.noun()).contains(": {riddle.answer.name}.\n")
  }
}

// She has all of her lore, and no riddle is open.
fn well_read() -> Keeper { Keeper.new(lore.starting_stock(), 1) }

// Returns every clue that she could put in a riddle about a thing.
fn Keeper.could_say(self, name: Str) -> List<Text> {
  at = @stock.find(name) else return []
  @stock.things[at].clues().map(clue => clue.after_i())
}

test "a denied list is denied in a lesson" {
  var host = well_read()
  expect host.talk("teach a worm|it has no legs, arms or eyes|it lives in the soil|done")
    .contains("So it has no legs, has no arms and has no eye.\n")
  expect host.could_say("worm")
    == ["have no legs", "have no arms", "have no eye", "live in the soil"]
  expect host.talk("about a worm").ends_with("a worm.\n  It lives in the soil.\n")

  reply = host.talk("teach a slug|it doesn't walk, fly, or swim|it is not hot, white or sharp")
  expect reply.contains("So it never walks, never flies and never swims.\n")
  expect reply.contains("So it is not hot, is not white and is not sharp.\n")
}

test "a denied list is denied in a riddle" {
  var host = well_read()
  expect host.talk("What has a neck but no head, arms or legs?").starts_with(
    "I know something that has a neck (the narrow part is its neck), has no head, has no "
      + "arms and has no legs. Is it "
  )
  expect host.talk("What has a face but can't walk, talk or see?")
    .starts_with("I know something that has a face (")
  expect Room.heard.contains("), never walks, never speaks and never sees. Is it ")
}

test "a clause that starts afresh is affirmed, and one that a denial may reach is not" {
  var host = well_read()
  reply = host.talk(
    "teach a slug|it has no bones, eats lettuce and leaves a trail|"
      + "it has no legs and a soft body|it has no arms and hands"
  )
  expect reply.contains("So it has no bones, eats lettuce and leaves a trail.\n")
  expect reply.contains("So it has no legs and has a soft body.\n")
  expect reply.contains("So it has no arms.\nI can't follow \"hands\".")
  expect not host.could_say("slug").has("have hands")
}

// She knows some of the words in the lists below, and not others.
const listed_properties = """
  have legs
  have arms
  have a tail
  have a shell
  am hot
  am white
  am sharp
  walk
  sing
  swim
  move
  eat
  """

fn with_listed_properties() -> Keeper {
  Keeper.new(lore.parse("a comb", [listed_properties], ""), 1)
}

// Returns the clues by which she'd solve a riddle.
fn Keeper.clues_in(self, riddle: Str) -> List<Clue> {
  solver.understand(@stock.vocabulary, reading.read(@stock.vocabulary, riddle)).clues
}

// What she takes from some lines in a lesson, and then from the same lines as a riddle.
data Taken { senses: List<(Text, Sense)>, is_followed: Bool, clues: List<Clue> }

fn taken_from(text: Str) -> Taken {
  var host = with_listed_properties()
  is_followed = not host.talk("teach a ghost|{text}").contains("I can't follow")
  Taken { senses: host.senses("ghost"), is_followed, clues: host.clues_in(text.replace("|", ". ")) }
}

// A way to open a denial, three items that may follow it, and how she'd deny each of them.
const denied_lists: List<(Text, Text, Text)> = [
  ("has no", "legs|fins|arms", "have no legs|have no fins|have no arms"),
  ("has no", "tail|lining|shell", "have no tail|have no lining|have no shell"),
  ("has neither", "legs|fins|arms", "have no legs|have no fins|have no arms"),
  ("doesn't have", "a tail|a fin|a shell", "have no tail|have no fin|have no shell"),
  ("hasn't got", "legs|any fins|a shell", "have no legs|have no fins|have no shell"),
  ("is not", "hot|boring|sharp", "am not hot|am not boring|am not sharp"),
  ("is neither", "hot|furry|white", "am not hot|am not furry|am not white"),
  ("is never", "hot|furry|white", "am not hot|am not furry|am not white"),
  ("doesn't", "walk|sing|yodel", "never walk|never sing|never yodel"),
  ("can't", "walk|swim|yodel", "never walk|never swim|never yodel"),
  ("never", "walks|sings|yodels", "never walk|never sing|never yodel"),
  ("neither", "walks|sings|has legs", "never walk|never sing|have no legs"),
  ("doesn't", "walk|have legs|eat meat", "never walk|have no legs|never eat meat"),
  ("doesn't eat", "meat|fish|eggs", "never eat meat|never eat fish|never eat eggs"),
  ("eats no", "meat|fish|eggs", "never eat meat|never eat fish|never eat eggs"),
  ("doesn't make", "a sound|a mess|a web", "never make a sound|never make a mess|never make a web"),
  (
    "never digs",
    "in sand|under trees|at night",
    "never dig in sand|never dig under trees|never dig at night",
  ),
  ("goes without", "legs|fins|a tail", "have no legs|have no fins|have no tail"),
  ("goes without", "moving|walking|legs", "never move|never walk|have no legs"),
  ("goes with no", "legs|fins|arms", "have no legs|have no fins|have no arms"),
]

// Returns the lines that she has of a predicate, in each place where a player may say it: a lesson,
// a riddle and a further line.
fn lines_in_each_place(predicate: Str) -> List<List<Text>> {
  var host = with_listed_properties()
  _ = host.talk("teach a worm|it {predicate}")

  // She now has the lesson's words, so none of them baffles her.
  :own_riddle(verse) = requests.parse("Riddle me this, what {predicate}?") else panic("no riddle")
  some(:further_line(line)) =
    replies.retort_in(host.stock, "No, it {predicate}") else panic("no further line")
  solved_by = [verse, line].map(text => host.clues_in(text).map(clue => clue.after_i()))
  ([host.could_say("worm")] + solved_by).map(clues => clues.filter(clue => clue != "go").sorted())
}

fn rotated(items: Str, by: Size) -> List<Text> {
  all = items.split('|').list()
  List.filled_by(all.size, at => Text(all[(at + by) % all.size]))
}

test "a denial reaches each item of a list that closes with or, and nothing that starts afresh" {
  (opener, items, denials) = each(denied_lists)
  for turn in 0..3 {
    [a, b, c] = rotated(items, turn) else panic("three items")
    for list in ["{a}, {b} or {c}", "{a}, {b}, or {c}", "{a}, {b} nor {c}", "{a} or {b} or {c}"] {
      denied = rotated(denials, 0).sorted()
      expect lines_in_each_place("{opener} {list}") == List.filled(3, denied)
      expect lines_in_each_place("is wet, {opener} {list}, and is dull")
        == List.filled(3, (denied + ["am wet", "am dull"]).sorted())
    }
  }
}

test "however a list goes on after a denial, she affirms none of it" {
  (opener, items, denials) = each(denied_lists)
  for turn in 0..3 {
    [a, b, c] = rotated(items, turn) else panic("three items")
    if c == "has legs" or b == "has legs" { continue }  // That starts afresh, unless "or" follows.
    for list in ["{a} and {b}", "{a}, {b}", "{a}, {b} and {c}", "{a} and {b} or {c}", "{a}/{b}"] {
      for clues in lines_in_each_place("{opener} {list}") {
        expect clues.has(rotated(denials, turn)[0])
        expect clues.filter(clue => not rotated(denials, 0).has(clue)) == []
      }
    }
  }
}

test "she affirms nothing that follows a denial that she can't place" {
  host = with_listed_properties()
  start = each("is a thing that can't", "was never able to", "is unable to", "would not")
  clues = host.clues_in("it {start} walk, {each("sing or", "sing and")} swim")
  expect clues.filter(clue => not clue.is_denial) == []
}

test "a further line may open with its denial" {
  host = with_listed_properties()
  (line, expected) = each([
    ("no legs, arms or tail", "have no legs; have no arms; have no tail"),
    ("No legs", "have no legs"),
    ("no fins and legs", "have no fins"),
    ("neither hot, white nor sharp", "am not hot; am not white; am not sharp"),
    ("no it has legs", "have legs"),
    ("No, not hot, white or sharp", "am not hot; am not white; am not sharp"),
  ])
  some(:further_line(text)) = replies.retort_in(host.stock, line) else panic("no further line")
  expect reading.read(host.stock.vocabulary, text).clues().map(clue => clue.after_i()).join("; ")
    == expected
}

test "a denial that's given as an answer isn't taken for a double meaning" {
  var host = between_riddles()
  _ = host.talk("What has a tongue?|a boot|{each("it has no tongue", "It doesn't have a tongue")}")
  expect host.could_say("boot") == ["have no tongue"]
}

test "what's only sometimes so is marked, and makes no clue" {
  var host = well_read()
  reply = host.talk(
    "teach a mole|it has a velvet coat|it sometimes swims|it rarely sees the sun|"
      + "it is black, brown or grey|it usually digs|done"
  )
  expect reply.contains("So it swims (sometimes).\nSo it sees the sun (sometimes).\n")
  expect reply.contains(
    "So it is black (sometimes), is brown (sometimes) and is grey (sometimes).\n"
  )
  expect reply.contains("So it digs (sometimes).\n")
  expect host.could_say("mole") == ["have a velvet coat"]
}

// Returns the words of each property that she has for a thing, with its sense.
fn Keeper.senses(self, name: Str) -> List<(Text, Sense)> {
  at = @stock.find(name) else return []
  @stock.things[at].facts.map((property, sense) => (property.words, sense))
}

const hedge_words: List<Text> = ["sometimes", "often", "usually", "rarely", "seldom", "hardly ever"]

// A line with HEDGE in it, and the properties that it's about.
const hedged_lines: List<(Text, Text)> = [
  ("it HEDGE swims", "swim"),
  ("it HEDGE yodels", "yodel"),
  ("it can HEDGE swim", "swim"),
  ("HEDGE it swims", "swim"),
  ("HEDGE, it swims", "swim"),
  ("it swims HEDGE", "swim"),
  ("it swims, HEDGE", "swim"),
  ("it swims (HEDGE)", "swim"),
  ("it swims (HEDGE, in floods)", "swim"),
  ("it swims (HEDGE) in floods", "swim in floods"),
  ("it swims, but only HEDGE", "swim"),
  ("it very HEDGE swims", "swim"),
  ("it doesn't HEDGE swim", "swim"),
  ("it HEDGE swims (in floods)", "swim"),
  ("it is HEDGE hot", "hot"),
  ("it is not HEDGE hot", "hot"),
  ("it HEDGE has a tail", "a tail"),
  ("it HEDGE has no tail", "a tail"),
  ("it has a tail HEDGE", "a tail"),
  ("it HEDGE looks like a twig", "a twig"),
  ("it HEDGE swims and sings", "swim|sing"),
  ("it swims and sings, HEDGE", "swim|sing"),
  ("it HEDGE swims without legs", "swim|legs"),
  ("it is HEDGE hot, white and furry", "hot|white|furry"),
  ("it doesn't HEDGE walk, sing or swim", "walk|sing|swim"),
  ("it is hot or white", "hot|white"),
  ("it is either hot, furry, or white", "hot|furry|white"),
  ("it is hot, it is furry or it is white", "hot|furry|white"),
  ("it has legs, fins or a tail", "legs|fins|a tail"),
  ("it has legs or no legs", "legs"),
  ("it walks, swims or yodels", "walk|swim|yodel"),
  ("it can walk, swim or yodel", "walk|swim|yodel"),
  ("it swims or has legs", "swim|legs"),
  ("it eats meat, fish or eggs", "eat meat|eat fish|eat eggs"),
  ("it digs in the soil or under stones", "dig in the soil|dig under stones"),
  ("it is not always hot", "hot"),
  ("it almost never swims", "swim"),
]

test "a hedge or a choice is learned as only sometimes so, and what's beside it as plain" {
  (pattern, properties) = each(hedged_lines)
  hedged = properties.split('|').map(words => (Text(words), Sense.sometimes))
  for hedge in hedge_words {
    line = pattern.replace("HEDGE", hedge)
    var host = with_listed_properties()
    _ = host.talk("teach a mole|{line}")
    expect host.senses("mole") == hedged and host.could_say("mole") == []
    expect Room.heard.count(" (sometimes)") >= hedged.size

    _ = host.talk("teach a vole|it is wet. {line}, and is dull")
    expect host.could_say("vole") == ["am wet", "am dull"]
  }
}

test "a hedge is kept in a riddle that beats her, in an answer and in an argument" {
  hedge = each(hedge_words)
  conversation = each([
    "What HEDGE has a tongue?|a boot|yes",
    "What has a tongue?|a boot|HEDGE",
    "What has a tongue?|a boot|it HEDGE has a tongue",
    "a boot|HEDGE|no|yes",
    "a boot|yes, HEDGE|no|yes",
    "a boot|it HEDGE does|no|yes",
    "a saw|but|only HEDGE",
    "a saw|but it's HEDGE flat because it's a sheet",
  ])
  var host = asking_about_comb()
  _ = host.talk(conversation.replace("HEDGE", hedge))
  expect host.lessons.first()?.facts[0].sense == :sometimes
}

test "a hedge in a riddle points her to things that do it" {
  var host = between_riddles()
  expect host.talk("What {each("sometimes", "often", "usually")} cuts?")
    == "I know something that cuts. Is it a saw?\n"
}

test "a hedge doesn't unsettle what she's sure of, and she says so" {
  var host = asking_about_comb()
  reply = host.talk("teach a comb|it is sometimes flat|it often bites")
  expect reply.contains("for I know that a comb is flat.\n")
  expect reply.contains("for I know that a comb never bites.\n") and host.lessons.is_empty()
}

test "she doesn't make verbs of words that aren't" {
  var host = well_read()
  reply = host.talk(
    "teach a mole|it was born blind|it goes up and down|it usually digs|done|about a mole"
  )
  expect not ["wass", "downs", "usuallies", "I down."].any(garbled => reply.contains(garbled))
  expect reply.contains(`I can't follow "it was born blind".`)
  expect reply.contains("So it goes up.\nI can't follow \"down\".")
  expect host.could_say("mole") == ["go up"]
}

// Sound English that doesn't start with a verb in the present tense.
const not_verbs: List<Text> = [
  "was born blind", "were born blind", "had a tail", "did tricks", "may bite", "must eat",
  "would swim", "slowly crawls", "almost swims", "once swam", "crawled", "came from an egg",
]

// What may follow a verb and its object, without being a verb.
const more_objects: List<Text> = [
  "down", "out", "around", "under stones", "at night", "beetles", "cabbage", "dry grass",
  "small insects", "very slowly", "quietly", "with its paws",
]

test "a part that doesn't start with a verb is never learned as something that a thing does" {
  subject = each("it", "I")
  starts: List<(Text, Text)> = if subject == "it" {
    [("eats worms", "eat worms"), ("can eat worms", "eat worms"), ("goes up", "go up")]
  } else {
    [("eat worms", "eat worms"), ("go up", "go up")]
  }

  for words in not_verbs {
    var host = with_listed_properties()
    _ = host.talk("teach a mole|{subject} {words}")
    expect host.senses("mole") == [] and Room.heard.contains("I can't follow")
  }

  for (start, learned) in starts {
    for words in not_verbs + more_objects {
      for link in [" and ", ", ", " but "] {
        var host = with_listed_properties()
        _ = host.talk("teach a mole|{subject} {start}{link}{words} (so they say)")
        expect host.senses("mole") == [(learned, Sense.plainly)]
        expect Room.heard.contains(`I can't follow "` + words)
      }
    }
  }
}

test "what she does follow, she says back as it was said" {
  first = each("has a tail", "is soft", "digs", "eats worms", "looks like a twig")
  for second in ["crawls", "swims", "hunts beetles", "has legs", "is hot", "flies"] {
    var host = with_listed_properties()
    expect host.talk("teach a mole|it {first} and {second}")
      .ends_with("So it {first} and {second}.\n")
  }
}

test "a part that she can't follow isn't made into something that a thing has or is" {
  var host = with_listed_properties()
  (start, learned) = each([("has fur", "have fur"), ("is soft", "am soft")])
  _ = host.talk("teach a mole|it {start} and {each("was born white", "may be hot")} and sharp")
  expect host.could_say("mole") == [learned]
}

test "never mind is no guess" {
  var host = asking_about_comb()
  riddle = host.talk("again")
  for phrase in ["never mind", "cancel"] {
    expect host.talk(phrase).starts_with("My riddle still stands.")
  }

  expect host.talk("again") == riddle
  _ = host.talk("give up")
  expect host.talk("never mind").starts_with(`Say "riddle"`)
}

test "whatever drops a question only reminds the player how things stand, if there's none" {
  phrase = each("never mind", "nevermind", "cancel", "stop", "forget it")
  line = each("{phrase}", "{english.capitalized(phrase)}!", " {phrase}. ", "{phrase}, please")
  var questioner = asking_about_comb()
  expect questioner.talk("a rake|{line}").ends_with("We'll let it drop.\n")

  for before in ["", "a dog", "hint", "give up", "a comb", "teach a rake|it gathers hay|done"] {
    var host = asking_about_comb(), untouched = asking_about_comb()
    _ = host.talk(before)
    _ = untouched.talk(before)

    reminder = untouched.talk("no idea")
    expect host.talk(line) == reminder
    after = "again|but|never mind|hint|things|riddle"
    expect host.talk(after) == untouched.talk(after)
  }
}

test "a pony doesn't fit in your pocket" {
  (name, said, swapped) = each([
    ("a pony", "is small", "pocket"),
    ("a pancake", "is thin", "long"),
    ("a catapult", "throws", "thrown"),
    ("a beehive", "has a queen", "kings"),
    ("a wolf", "howls", "roar"),
    ("a slipper", "has a sole", "soul"),
    ("a trap", "shuts", "it opens"),
    ("a mouse", "lives in a house", "hut"),
  ])
  var host = well_read()
  reply = host.talk("teach {name}|it {said}|it has a mane|done|about {name}")
  expect reply.contains("So it {said}.\n") and reply.contains("  It {said}.\n  It has a mane.\n")
  expect reply.contains("  I have a mane.\n") and not reply.contains(swapped)
}

test "what isn't made of iron may be made of metal, and what talks speaks" {
  var host = well_read()
  expect host.talk("teach a saucepan|it is not made of iron|it is made of metal")
    .ends_with("So it is not made of iron.\nSo it is made of metal.\n")
  expect host.talk("teach a parrot|it talks").ends_with("So it speaks.\n")
}

test "a near word still points her to an answer" {
  var host = well_read()
  expect host.talk("What has a sole but no soul?").ends_with("Is it a boot?\n")
  expect host.talk("What has a thumb and four fingers but is not alive?")
    .ends_with("Is it a glove?\n")
}

test "a phrase that's only spelled like one of hers is said back as it was said" {
  var changed = List<Text>()
  for said in [
    "is a cold",
    "opens a can",
    "never opens a can",
    "never bites it",
    "lets you see",
    "carries a house",
    "loses a head",
    "never opens the lock",
    "has 0 legs",
    "is like a dagger",
    "is shaped like a snake",
  ] {
    var host = well_read()
    if not host.talk("teach a gadget|it {said}").ends_with("So it {said}.\n") {
      changed.push(Room.heard.lines().last() else "")
    }
  }

  expect changed == []
}

test "she keeps the player's word wherever she learns" {
  (conversation, learned) = each([
    ("teach a wolf|it sometimes howls", ""),
    ("teach a wolf|it howls (at the moon)", "howl"),
    ("teach a wolf|it hunts without howling", "hunt|never howl"),
    ("teach a wolf|it hunts without seeking", "hunt|never do any seeking"),
    ("teach a wolf|it is not small, thin or dark", "am not small|am not thin|am not dark"),
    ("What howls and is not small?|a wolf|yes", "howl|am not small"),
  ])
  var host = well_read()
  _ = host.talk(conversation)
  expect host.could_say("wolf").join("|") == learned
  expect not host.senses("wolf").any(((words, _)) => words == "roar")
}

test "a thing that she's taught is found by a near word, and described in its own" {
  (taught, asked) = each([
    ("howls", "howls"),
    ("howls", "roars"),
    ("howls", "growls"),
    ("roars", "howls"),
    ("is blind", "never sees"),
    ("never sees", "is blind"),
    ("is like a dagger", "looks like a dagger"),
    ("carries a house", "carries its house"),
  ])
  var host = well_read()
  _ = host.talk("teach a beast|it {taught}|it has fangs|done")
  expect host.talk("What {asked} and has fangs?")
    == "I know something that {taught} and has fangs. Is it a beast?\n"
}

test "she makes no riddle that she'd answer with something else" {
  var host = well_read()
  lesson = each("it is small and round", "it howls", "it has a sole", "it is not made of iron")
  expect host.talk("teach a gadget|{lesson}|done").contains("Teach me more")
}

test "she won't be told in other words the opposite of what she's sure of" {
  (first, second) = each([
    ("is not made of metal", "is made of iron"),
    ("is made of steel", "is not made of metal"),
    ("is blind", "sees"),
    ("is alive", "is dead"),
    ("fits in your pocket", "is not small"),
    ("has no blood", "bleeds"),
  ])
  var host = well_read()
  expect host.talk("teach a gadget|it {first}|it {second}")
    .ends_with("That can't be so, for I know that a gadget {first}.\n")
  expect host.senses("gadget").size == 1
}

test "nor will she take it as the answer to a question" {
  var host = well_read()
  reply = host.talk("What is dead and has fangs?|a dog|yes|yes")
  expect reply.contains("That can't be so, for I know that a dog is alive.\n")
  expect reply.contains("I don't count myself beaten") and not host.could_say("dog").has("am dead")
}

test "what a thing does isn't learned as something that it has" {
  var host = well_read()
  reply = host.talk(
    "teach a tractor|it has wheels and pulls a plough|it has a hose and sucks up dust|"
      + "it has a lamp and warns ships|it has jaws and sharp teeth|it has keys and pedals"
  )
  expect reply.contains("So it has wheels and pulls a plough.\n")
  expect reply.contains("So it has a hose.\nI can't follow \"sucks up dust\".")
  expect reply.contains("So it has a lamp and warns ships.\n")
  expect reply.contains("So it has jaws and has sharp teeth.\nSo it has keys and has pedals.\n")
  expect host.talk("never mind|What has a spout and pours tea?")
    .contains(`I can make nothing of "I pour tea".`)
}

// A verb that's new to her, what follows it, and whether that settles that it's a verb when it has
// its -s, and when it doesn't.
const deeds: List<(Text, Text, Bool, Bool)> = [
  ("pull", "a plough", true, true),
  ("mow", "the lawn", true, true),
  ("wake", "you up", true, true),
  ("toast", "your bread", true, true),
  ("pour", "tea", true, false),
  ("warn", "ships", true, false),
  ("grind", "coffee beans", true, false),
  ("tow", "broken cars", true, false),
  ("suck", "up dust", false, false),
  ("perch", "on branches", false, false),
  ("whirr", "loudly", false, false),
  ("reek", "of fish", false, false),
]

test "after what a thing has or is, what it does is learned as that, or not at all" {
  (verb, rest, is_plain_after_it, is_plain_after_i) = each(deeds)
  third = english.third_person(verb)
  for link in [" and ", ", ", " and also "] {
    for (start, form, is_plain) in [
      ("it has a lid", third, is_plain_after_it),
      ("it's got legs", third, is_plain_after_it),
      ("it is red", third, true),
      ("I have a lid", verb, is_plain_after_i),
      ("they have lids", verb, is_plain_after_i),
      ("they are red", verb, is_plain_after_i),
    ] {
      var host = with_listed_properties()
      _ = host.talk("teach a gadget|{start}{link}{form} {rest}")
      expect host.could_say("gadget")[1..].join("|") == if is_plain { "{verb} {rest}" } else { "" }
      expect Room.heard.contains("I can't follow") == not is_plain
    }
  }
}

test "a further thing that it has is learned as that, or not at all" {
  (part, is_plain) = each([
    ("sharp teeth", true),
    ("a long handle", true),
    ("two brass bells", true),
    ("lots of gears", true),
    ("webbed feet", true),
    ("enormous ears", true),
    ("curly horns", true),
    ("canvas sails", true),
    ("its own bed", false),
    ("legs of steel", true),
    ("claws that pinch", true),
    ("eyes on stalks", false),
    ("wings made of wax", false),
    ("tusks a yard long", false),
    ("claws like hooks", false),
    ("stripes everywhere", false),
    ("pockets full of sand", false),
    ("ears bigger than plates", false),
  ])
  for start in ["it has a lid", "they have lids"] {
    var host = with_listed_properties()
    _ = host.talk("teach a gadget|{start} and {part}")
    learned = host.could_say("gadget")[1..].join("|")
    expect learned == "have {part.replace("its ", "my ")}"
      or (not is_plain and learned == "" and Room.heard.contains("I can't follow"))
  }
}

test "a lone verb isn't taken for a noun that's spelled like it" {
  (line, echo) = each([
    ("it has wings and flies", "has wings and flies"),
    ("they have wings and fly", "has wings and flies"),
    ("it has a tail and barks", "has a tail and barks"),
    ("they have leaves and bark", "has leaves and has a bark"),
    ("it has a trunk and rings", "has a trunk and has rings"),
  ])
  var host = well_read()
  expect host.talk("teach a gadget|{line}").ends_with("So it {echo}.\n")
}

test "the thing's name in the plural is no verb" {
  (name, line, echo) = each([
    ("a mole", "moles dig tunnels", "digs tunnels"),
    ("a mole", "moles don't fly or sing", "never flies and never sings"),
    ("a pony", "ponies have manes", "has manes"),
    ("a lighthouse", "lighthouses are tall", "is tall"),
  ])
  var host = well_read()
  expect host.talk("teach {name}|{line}").ends_with("So it {echo}.\n")
}

// Returns all that she says to one line of a lesson.
fn echo_of(name: Str, line: Str) -> Text {
  var host = Keeper.new(lore.parse(few_things, [listed_properties], ""), 1)
  host.talk("teach {name}|{line}").cut('\n').1 else ""
}

test "a regular plural of the thing's name means they, at the start of any sentence" {
  (name, plural) = each([
    ("a mole", "moles"),
    ("mole", "moles"),
    ("moles", "moles"),
    ("a pony", "ponies"),
    ("a donkey", "donkeys"),
    ("a fox", "foxes"),
    ("a bus", "buses"),
    ("a tomato", "tomatoes"),
    ("a wolf", "wolves"),
    ("a fly", "flies"),
    ("an ice pick", "ice picks"),
    ("a box of matches", "boxes of matches"),
    ("a hound", "hounds"),
    ("a hound", "dogs"),
  ])
  for pattern in [
    "THEY hoard nuts",
    "THEY don't yodel, hop or dig",
    "THEY have wheels and pull a plough",
    "THEY are furry. THEY never yodel; THEY can dig!",
    "THEY have keys (of a kind). THEY yodel (so they say)",
    "Usually THEY yodel",
    "But THEY, sometimes, are furry",
  ] {
    expected = echo_of(name, pattern.replace("THEY", "they"))
    expect expected.starts_with("So it ")
    for subject in [Text(plural), english.capitalized(plural), "the {plural}"] {
      expect echo_of(name, pattern.replace("THEY", subject)) == expected
    }
  }
}

test "no other subject is taken for a verb" {
  line = each([
    "geese honk",
    "geese have wings",
    "ducks have wings",
    "ducks don't sing",
    "ducks walk",
    "goslings are furry",
    "ganders' necks are long",
    "gander's necks are long",
  ])
  expect echo_of("a gander", line).starts_with("I can't follow")
  expect echo_of("a gander", "it has legs and ducks can swim")
    .starts_with("So it has legs.\nI can't")
}

test "what's said of several is learned of one" {
  (line, echo) = each([
    ("cats wash themselves and swish their tails", "So it washes itself.\nI can't follow"),
    ("cats swish their tails", "So it swishes its tails.\n"),
    ("cats eat mice and flies", "So it eats mice.\nI can't follow"),
    ("cats eat mice and birds from the garden", "So it eats mice.\nI can't follow"),
  ])
  expect echo_of("a cat", line).starts_with(echo)
}

test "you can't see, hear or touch a ghost, which not only moans but rattles" {
  var host = well_read(), other = well_read()
  reply =
    host.talk("teach a ghost|you can't see, hear or touch it|it not only moans but also rattles")
  _ = other.talk(
    "teach a ghost|you can't see it|you can't hear it|you can't touch it|it moans and rattles"
  )
  expect host.senses("ghost") == other.senses("ghost") and host.senses("ghost").size == 5
  expect reply.ends_with("So it moans and rattles.\n")
}

test "both turns of phrase are followed in a riddle" {
  var host = well_read()
  one_by_one = host.talk("You can't see me. You can't hold me. You can't touch me. What am I?")
  expect host.talk("You can't see, hold or touch me. What am I?") == one_by_one
  expect one_by_one.starts_with("I know something that never lets you see it")
  expect host.talk("I not only run but roar. What am I?")
    .starts_with("I know something that runs (we say that water runs) and roars (")
}

fn expect_same_as(line: Str, sentences: Str) {
  (expected, count) = (taken_from(sentences), sentences.count("|") + 1)
  expect expected.is_followed and expected.senses.size == count and expected.clues.size == count
  expect taken_from(line) == expected
}

test "each verb that you can or can't do to a thing is taken as in a sentence of its own" {
  (you, object) =
    (each("you can't", "you cannot", "you can never", "you can"), each("it", "me", "its tail"))
  for turn in 0..3 {
    [a, b, c] = rotated("see|tickle|eat", turn) else panic("three verbs")
    sentences = "{you} {a} {object}|{you} {b} {object}|{you} {c} {object}"
    var lists: List<Text> = [
      "{a}, {b} or {c}",
      "{a}, {b}, or {c}",
      "{a} or {b} or {c}",
      "{a} {object}, {b} {object} or {c} {object}",
    ]
    lists.push(if you == "you can" { "{a}, {b} and {c}" } else { "{a}, {b} nor {c}" })
    for list in lists {
      line = "{you} {list.trim_suffix(" {object}")} {object}"
      expect_same_as(line, sentences)
      expect_same_as("it has no legs. {line}, and it sings", "it has no legs|{sentences}|it sings")
    }
  }
}

test "what you do to a thing is never learned as what it does" {
  (line, sentences) = each([
    ("you can see but not touch it", "you can see it|you can't touch it"),
    ("you can see it but can't eat it", "you can see it|you can't eat it"),
    ("you can't see it but can eat it", "you can't see it|you can eat it"),
    ("you can't see it and you can eat it", "you can't see it|you can eat it"),
    ("you can neither see nor eat it", "you can't see it|you can't eat it"),
    ("you can't see or eat it and has legs", "you can't see it|you can't eat it|it has legs"),
    ("you can't often see or eat it", "you can't often see it|you can't often eat it"),
    ("you can't pick up or throw it", "you can't pick it up|you can't throw it"),
    ("you can't eat or throw it away", "you can't eat it|you can't throw it away"),
    ("you can't see or eat it by day", "you can't see it by day|you can't eat it by day"),
    ("you can eat or throw it at people", "you can eat it|you can throw it at people"),
    ("you can't sit or stand on it", "you can't sit on it|you can't stand on it"),
    ("you can sit on it and sing", "you can sit on it|you can sing"),
    ("you can't see its head or tail", "you can't see its head|you can't see its tail"),
    ("what can't you see or eat", "you can't see it|you can't eat it"),
    ("what can you catch, but not throw", "you can catch it|you can't throw it"),
  ])
  expect_same_as(line, sentences)
}

test "she doesn't guess at the object of one verb in a list, nor affirm what may be denied" {
  expect echo_of("a wall", "you can climb or look at it")
    .starts_with("So it lets you look at it.\nI can't follow \"you can climb\".")
  expect echo_of("a ghost", "you can't see and eat it")
    .starts_with("So it never lets you see it.\nI can't follow \"eat it\".")
}

test "not only one but the other affirms both" {
  (line, sentences) = each([
    ("it NOT moans BUT rattles", "it moans|it rattles"),
    ("I NOT moan BUT rattle", "it moans|it rattles"),
    ("it NOT moans and sings, BUT rattles too", "it moans|it sings|it rattles"),
    ("it does NOT moan BUT rattles", "it moans|it rattles"),
    ("NOT does it moan, BUT it rattles", "it moans|it rattles"),
    ("it NOT moans, it rattles", "it moans|it rattles"),
    ("it can NOT swim BUT yodel", "it swims|it yodels"),
    ("it NOT pulls a plough BUT rumbles", "it pulls a plough|it rumbles"),
    ("it NOT has a lid BUT sucks up dust", "it has a lid|it sucks up dust"),
    ("it NOT has a tail BUT legs", "it has a tail|it has legs"),
    ("it NOT sings BUT has legs", "it sings|it has legs"),
    ("it NOT never sings BUT rattles", "it never sings|it rattles"),
    ("it NOT moans BUT never sings", "it moans|it never sings"),
    ("it has NOT legs BUT fins", "it has legs|it has fins"),
    ("it is NOT hot BUT furry", "it is hot|it is furry"),
    ("NOT is it hot BUT furry", "it is hot|it is furry"),
    ("it is NOT hot BUT rattles", "it is hot|it rattles"),
    ("it eats NOT worms BUT beetles", "it eats worms|it eats beetles"),
    ("it digs NOT in sand BUT under trees", "it digs in sand|it digs under trees"),
    ("it looks NOT like a twig BUT like a leaf", "it looks like a twig|it looks like a leaf"),
    ("it often NOT moans BUT rattles", "it often moans|it often rattles"),
    ("you can NOT see BUT eat it", "you can see it|you can eat it"),
    ("it has no legs and NOT moans BUT rattles", "it has no legs|it moans|it rattles"),
    ("it NOT moans BUT rattles but never sings", "it moans|it rattles|it never sings"),
  ])
  for opener in ["not only", "not just"] {
    for link in ["but", "but also"] {
      expect_same_as(line.replace("NOT", opener).replace("BUT", link), sentences)
    }
  }
}

test "not only one but the other is no contradiction, and makes no verb of a second object" {
  var host = with_listed_properties()
  _ = host.talk("teach a ghost|it not only moans but rattles")
  expect host.stock.contradictions == []
  expect echo_of("a mole", "it not only eats worms but beetles")
    .starts_with("So it eats worms.\nI can't follow \"beetles\".")
  expect echo_of("a ghost", "it not only has chains but rattles")
    .starts_with("So it has chains.\nI can't follow \"rattles\".")
  expect echo_of("a pony", "it not only has a mane but also hooves")
    .starts_with("So it has a mane.\nI can't follow \"hooves\".")
}

test "she doesn't echo what she hasn't kept" {
  var host = well_read()
  expect host.talk("teach a clock|it has no hands|it is made of wood").ends_with(
    "I'll keep to what I knew, that a clock has hands (the pointers are its hands).\n"
      + "I'll keep to what I knew, that a clock is made of wood (sometimes).\n"
  )
  expect not Room.heard.contains("So it") and host.lessons.is_empty()
}

// A way to tell her about teeth, and the sense that it gives them.
const ways_with_teeth: List<(Text, Sense)> = [
  ("has teeth", :plainly),
  ("has teeth (its tines)", :figuratively("its tines")),
  ("has teeth (its spikes)", :figuratively("its spikes")),
  ("has teeth (sometimes)", :sometimes),
  ("has no teeth", :surely_not),
]

test "whatever she knew before, she echoes a statement just when she holds it as it was said" {
  (said, sense) = each(ways_with_teeth)
  for name in ["a rake", "a dog", "a comb", "a river"] {
    for before in ["gathers hay"] + ways_with_teeth.map(way => way.0) {
      var host = between_riddles()
      _ = host.talk("teach {name}|it {before}")
      reply = host.talk("teach {name}|it {said}").cut('\n').1 else ""
      if host.senses(name).has(("teeth", sense)) {
        expect reply == "So it {said}.\n"
      } else {
        expect not reply.contains("So it") and reply.contains(" that {name} has ")
      }
    }
  }
}

// Each way of reaching the point where the player may explain how a saw is flat. REPLY is what
// they say then.
const chances_to_explain: List<Text> = [
  "a saw|but|REPLY",
  "a saw|but|because REPLY",
  "a saw|but because REPLY",
  "a saw|but it's flat because REPLY",
  "What is flat and cuts?|a saw|REPLY",
  "What is flat and cuts?|a saw|in a way, REPLY",
  "a plank|yes|no|in a way|REPLY",
  "a plank|yes|no|sort of: REPLY",
]

// Each way of reaching a question of hers on whether a thing is flat, outside an argument.
const questions_on_flatness: List<Text> = [
  "a plank|yes|no|REPLY",
  "What is flat?|a plank|REPLY",
  "What is flat and cuts?|a saw|REPLY",
]

// Returns the senses in which she has been taught that anything is flat. `reply` takes the place of
// REPLY in the conversation.
fn flatness_after(conversation: Str, reply: Str = "") -> List<Sense> {
  var host = asking_about_comb()
  _ = host.talk(conversation.replace("REPLY", reply))
  host.lessons
    .flat_map(lesson => lesson.facts)
    .filter_map(fact => if fact.property.words == "flat" { fact.sense } else { none })
}

test "however it's put, a denial isn't taken for a double meaning" {
  conversation = each(chances_to_explain)
  for denial in [
    "no",
    "not at all",
    "certainly not",
    "it never is",
    "it can't be",
    "I don't think so",
    "it isn't flat",
    "it isn't flat at all",
    "it was never flat",
    "it isn't level",
    "it is not level on top",
  ] {
    senses = flatness_after(conversation, denial)
    expect senses.filter(sense => sense != :surely_not) == []
  }
}

test "however it's put, a hedge isn't taken for a double meaning" {
  (conversation, hedge) = (each(chances_to_explain), each(hedge_words))
  for reply in ["HEDGE", "it HEDGE is", "it is HEDGE level", "it is HEDGE flat on top"] {
    expect flatness_after(conversation, reply.replace("HEDGE", hedge)) == [:sometimes]
  }
}

test "a hedge or a denial counts when it comes before because" {
  expect flatness_after("a saw|but {each("sometimes", "it often is")} because it's a sheet")
    == [:sometimes]
  expect flatness_after("a saw|but {each("it isn't", "it was never flat")} because it's bent") == []
}

test "a real explanation may have a denial or a hedge in it" {
  conversation = each(chances_to_explain)
  for reason in ["it has no bumps", "it isn't flat but its note is", "its note is often flat"] {
    expect flatness_after(conversation, reason) == [:figuratively(reason)]
  }
}

fn Keeper.teach_rake_like_a_comb(edit self) {
  _ = @talk("teach a rake|it has teeth (its tines) but never bites|it is flat|done")
}

test "if a lesson gives her open riddle a second answer, it grows when she next tells any of it" {
  var host = asking_about_comb()
  host.teach_rake_like_a_comb()
  reply = host.talk(each("again", "a dog"))
  told = copy host.round?.riddle.lines else panic("no riddle")
  expect host.stock.things.filter(thing => lines.all_fit(told, thing)).map(thing => thing.name)
    == ["a comb"]
  expect reply.contains("  {told[told.size - 1].text(told.size - 1)}\n")
  expect host.talk("a rake").contains("You've earned another line")
}

test "she says why the riddle has grown, and only when it has" {
  var host = asking_about_comb()
  host.teach_rake_like_a_comb()
  expect host.talk("again").ends_with("so it has grown.\n")
  expect not host.talk("again").contains("grown") and host.round?.riddle.lines.size == 3
}

test "until the player has heard a further line, the second answer wins" {
  var host = asking_about_comb()
  host.teach_rake_like_a_comb()
  expect host.talk("a rake").contains("a rake fits every line that you had, so you win")
}

test "a hint leaves her riddle with one answer too" {
  var host = well_read()
  _ = host.talk("riddle")
  answer = copy host.round?.riddle.answer else panic("no riddle")
  var twin = Thing.new("a twin")
  for property, sense in answer.facts { _ = twin.learn(Fact { property, sense }) }
  host.remember(twin)
  expect host.talk("hint").ends_with("so it has grown.\n")
  expect host.talk("a twin").contains("You've earned another line")
}

test "a taught thing's riddle rules out what she can, and doesn't rest on what she never asked" {
  var host = Keeper.new(lore.starting_stock(), each(0..8))
  lesson = "it grunts, hauls salt, wears tassels and butts strangers. It has teeth. It never flies"
  reply = host.talk("teach a yak|{lesson}|done" + "|no idea".repeat(max_follow_ups))
  verse = reply.cut_text("next party:").1 else panic("no riddle")
  heard = reading.read(host.stock.vocabulary, verse).clues()
  left = host.stock.things.filter(thing => heard.all(clue => thing.standing(clue) != :ruled_out))
  expect not left.any(thing => thing.name is "a stone" | "a raven")

  // She has no way to tell whether a cow does all that, so she asks if one is guessed.
  expect left.any(thing => thing.name == "a cow")
}

test "a lesson about something else makes her own riddles no longer" {
  var fresh = well_read(), taught = well_read()
  _ = taught.talk("teach a yak|it has legs")
  for at in 0..fresh.stock.things.size {
    expect taught.riddle_about(at)?.lines == fresh.riddle_about(at)?.lines
  }
}

// A whole exchange, with her questions answered. THING stands for a name.
const exchanges: List<Text> = [
  "teach THING|it has teeth (its tines) but never bites|it is flat|done",
  "teach THING|it has teeth|it bites|done",
  "teach THING|it sometimes bites|it isn't flat|done",
  "teach THING|it bites (at tangles)|it has no teeth|done",
  "teach THING|it runs but never cuts|it gathers hay|done",
  "teach THING|it has teeth|done|sometimes",
  "teach THING|it cuts|it never gathers hay|never mind",
  "What is flat and often runs?|no|THING|yes",
  "What gathers hay but never bites?|no|THING|it's so shaped",
  "THING|yes|no|yes",
  "THING|sometimes|in a way, it nips|no idea",
  "THING|no|no|no",
  "but|it's so shaped|it's so shaped|yes",
  "but|sometimes|not at all|no",
  "does it bite?|does it gather hay?",
  "is it flat?|does it have teeth?|can it run?|do you cut?",
  "again",
  "hint",
  "riddle",
  "give up|forget THING",
]

const few_names: List<Text> = [
  "a rake", "rakes", "a plank", "a comb", "a saw", "a hound", "a brush",
]

type Exchange { script: u8, name: u8 }
type Exchanges = List<Exchange> where it.size <= 24

fn Exchange.text(self) -> Text {
  name = few_names[Int(@name) % few_names.size]
  exchanges[Int(@script) % exchanges.size].replace("THING", name)
}

test "whatever is said, she knows the next evening just what she knew at bedtime" (
  evening: Exchanges,
) with Fs, Disk, FileInfo, FileControl = FakeDisk.new() {
  var host = Keeper.new(few_things_lore(), 1, "book")
  for exchange in evening {
    _ = host.talk(exchange.text())
    next = Keeper.new(few_things_lore(), 1, "book")
    expect next.stock == host.stock and not host.has_lost_notes
  }
}

test "forgetting a thing leaves all that she knows of the others" (evening: Exchanges) {
  var taught = asking_about_comb()
  for exchange in evening { _ = taught.talk(exchange.text()) }
  for name in few_names {
    var host = copy taught
    _ = host.talk("give up|forget {name}")
    others =
      taught.stock.things.filter(thing => taught.stock.find(thing.name) != taught.stock.find(name))
    expect host.stock.things.filter(thing => host.stock.find(thing.name) != host.stock.find(name))
      == others
  }
}

// Whether a thing passes a line as the player would read it, going by its words alone.
fn passes(thing: Thing, line: Str, vocabulary: Vocabulary) -> Bool {
  letters = thing.noun().upper_ascii()
  if line.strip_prefix("You'll find the letter ") is some(rest) {
    return letters.contains(rest[..1])
  }

  if line.strip_prefix("You'll find no letter ") is some(rest) {
    return not letters.contains(rest[..1])
  }

  if line.strip_prefix("Whatever I am, I am not ") is some(rest) { return rest != "{thing.name}." }
  heard = reading.read(vocabulary, line)
  expect heard.unread.is_empty() and not heard.statements.is_empty()
  solver.fits_all(thing, heard.clues())
}

fn recited_in(reply: Str) -> List<Text> {
  reply.lines().filter_map(line => Text(try line.strip_prefix("  ")))
}

test "whatever is said, the words that she recites fit one thing, and each guess gets its due" (
  evening: Exchanges,
) {
  var host = asking_about_comb()
  for exchange in evening {
    _ = host.talk(exchange.text())
    var teller = copy host
    verse = recited_in(teller.talk("again"))
    if verse.is_empty() { continue }

    vocabulary = teller.stock.vocabulary
    var winners = 0
    for thing in teller.stock.things {
      var judge = copy teller
      reply = judge.talk(thing.name)
      if verse.all(line => passes(thing, line, vocabulary)) {
        expect judge.solved == teller.solved + 1
        winners += 1
      } else if not reply.starts_with("I don't know enough") {
        expect not passes(thing, recited_in(reply)[0], vocabulary) and judge.solved == teller.solved
      }
    }

    expect winners == 1
  }
}

test "a denial in a lesson's brackets is no double meaning" {
  var host = between_riddles()
  reply = host.talk("teach a rake|it bites (not really)")
  expect host.could_say("rake") == []
  expect reply.contains(`I can't follow "it bites (not really)".`)
}

// Each place for an aside in a lesson that says that a rake is flat.
const places_for_asides: List<Text> = [
  "it is flat (ASIDE)",
  "it is (ASIDE) flat",
  "(ASIDE) it is flat",
  "it cuts and (ASIDE) is flat",
  "it is flat (ASIDE) and cuts",
  "it is flat and cuts (ASIDE)",
  "it is flat (ASIDE) (its note is)",
  "it is flat because ASIDE",
  "it is flat, but ASIDE",
  "it is flat. ASIDE",
]

test "wherever an aside takes a statement back, she learns nothing from it, and says so" {
  line = each(places_for_asides)
  for denial in ["not", "never", "not really", "not at all", "it isn't", "certainly not"] {
    var host = between_riddles()
    reply = host.talk("teach a rake|{line.replace("ASIDE", denial)}")
    expect host.senses("rake") == [] and reply.contains("I can't follow")
  }
}

test "an aside gives the same sense in a lesson as in an answer" {
  for aside in [
    "it isn't flat at all",
    "it is not level on top",
    "it is usually level",
    "it is seldom flat on top",
    "it has no bumps",
    "it isn't flat but its note is",
    "its note is often flat",
  ] {
    expect flatness_after("teach a rake|it is flat ({aside})")
      == flatness_after("What is flat?|a rake|in a way, {aside}")
  }
}

test "as if is no double meaning" { expect flatness_after("a saw|but|as if") == [] }

test "a reply that explains nothing is no double meaning, wherever it's given" {
  conversation = each(chances_to_explain + ["teach a rake|it is flat (REPLY)"])
  for reply in [
    "as if",
    "nah",
    "false",
    "I doubt it",
    "I was wrong",
    "you wish",
    "fat chance",
    "it is untrue",
    "you're right, it isn't",
    "I have no idea",
    "who knows",
    "I can't say",
    "what?",
    "what do you mean?",
    "ok",
    "thanks",
    "I think so",
    "a bit",
  ] {
    senses = flatness_after(conversation, reply)
    expect senses.filter(sense => sense != :surely_not) == []
  }
}

test "no doubt is not a no" {
  var host = between_riddles()
  _ = host.talk("teach a rake|it has teeth|done|{each("no doubt", "no clue")}")
  expect host.could_say("rake") == ["have teeth"]
}

test "a yes or a no that's taken back or qualified gives her no line" {
  conversation = each(questions_on_flatness + ["a river|but|its rocks are teeth|REPLY|never mind"])
  opening = each("yes", "yeah", "no", "nope")
  opposite = if opening.starts_with("y") { "it isn't" } else { "it is" }
  for rest in [
    opposite,
    "and yes and no",
    "but not really",
    "but only figuratively",
    "in a manner of speaking",
    "except when it's bent",
    "unless it's bent",
    "it sometimes lies flat",
  ] {
    expect flatness_after(conversation, "{opening}, {rest}").all(sense => sense == :sometimes)
  }

  for reply in ["no doubt", "no clue", "no one knows", "no question about it"] {
    expect not flatness_after(conversation, reply).has(:surely_not)
  }
}

test "a yes or a no is taken if it only repeats itself, and not if it's added to" {
  conversation = "What is flat and cuts?|a saw|REPLY"
  for reply in ["yes", "yes it is", "Yeah, of course"] {
    expect flatness_after(conversation, reply) == [:plainly]
  }

  for reply in ["no way", "no it isn't", "no, never", "no, because it's bumpy", "nope"] {
    expect flatness_after(conversation, reply) == [:surely_not]
  }

  for reply in ["yes, like a sheet", "no, it's bumpy", "no it has bumps", "no (in winter)"] {
    expect flatness_after(conversation, reply) == [] and Room.heard.ends_with(`mind".` + "\n")
  }
}

test "well done is no answer to a riddle" {
  var host = between_riddles()
  _ = host.talk("What never bites?|well done")
  expect host.stock.things.size == 4
}

test "an everyday verdict on her guess does what a plain one does" {
  (plain, others) = each([
    ("yes", "That's right!|that's it|that's correct|exactly|yup|you got it|Well done|spot on"),
    ("no", "nah|no, sorry|Sorry, no|not quite|close|afraid not|I'm afraid not|that's wrong"),
  ])
  var expected = between_riddles()
  reply = expected.talk("What never bites?|{plain}")
  for other in others.split('|') {
    var host = between_riddles()
    expect host.talk("What never bites?|{other}") == reply
  }
}

test "what a thing can be is only sometimes so" {
  var host = between_riddles()
  _ = host.talk("teach a rake|it can be red|it bites, now and then")
  expect host.senses("rake") == [("red", Sense.sometimes), ("bite", Sense.sometimes)]
}

test "a hedge of several words, or a doubt, does what sometimes does" {
  (pattern, _) = each(hedged_lines)
  expected = echo_of("a mole", pattern.replace("HEDGE", "sometimes"))
  for hedge in [
    "at times",
    "now and then",
    "now and again",
    "every now and then",
    "from time to time",
    "once in a while",
    "on occasion",
    "maybe",
    "perhaps",
    "possibly",
    "probably",
  ] {
    expect echo_of("a mole", pattern.replace("HEDGE", hedge)) == expected
  }
}

test "can is a hedge of what a thing is or has, but not of what it does, nor in a denial" {
  (line, same) = each([
    ("it can be hot", "it is sometimes hot"),
    ("it could be hot, white and furry", "it is sometimes hot, white and furry"),
    ("they can also be hot", "it is sometimes hot"),
    ("it has legs and can be hot", "it has legs and is sometimes hot"),
    ("it can have a tail", "it sometimes has a tail"),
    ("it can look like a twig", "it sometimes looks like a twig"),
    ("it can be hot but swims", "it is sometimes hot but swims"),
    ("it can swim", "it swims"),
    ("it can look up", "it looks up"),
    ("it can't be hot", "it isn't hot"),
    ("it can never have a tail", "it has no tail"),
  ])
  expect echo_of("a mole", line) == echo_of("a mole", same)
}

test "maybe is no answer, and wins no point" {
  reply = each("maybe", "perhaps", "possibly", "probably") + each("", " not")
  expect flatness_after("{each("a saw|but", "a plank|yes|no")}|{reply}") == []
}

test "what's far from hot isn't hot" {
  var host = well_read()
  reply = host.talk(each("What is far from hot?", "Riddle me this: it isnt hot"))
  expect not reply.contains("something that is hot")
}

test "however a denial is spelled, she takes the same from it" {
  line = each([
    "it isn't hot",
    "they aren't hot",
    "it hasn't got legs",
    "they haven't got legs",
    "it doesn't swim",
    "it can't swim",
    "it won't swim",
    "it couldn't swim",
    "it wouldn't swim",
    "it didn't swim",
    "it wasn't hot",
    "it ain't hot",
    "it mustn't swim",
  ])
  expected = taken_from(line)
  expect expected.clues.all(clue => clue.is_denial)
  for mark in ["", "’", "‘", "`", "´", "ʼ"] {
    expect taken_from(line.replace("'", mark)) == expected
  }
}

test "however a denial is implied, she doesn't go by its opposite" {
  (pattern, items) = each([
    ("it is far from ITEM", "hot|white"),
    ("it is the opposite of ITEM", "hot|white"),
    ("it is too dull to be ITEM", "hot|white"),
    ("it refuses to ITEM", "swim|sing"),
    ("it fails to ITEM", "swim|sing"),
    ("nobody saw it ITEM", "swim|sing"),
    ("nowhere does it ITEM", "swim|sing"),
    ("it has fins instead of ITEM", "legs|arms"),
    ("it has everything except ITEM", "legs|arms"),
  ])
  host = with_listed_properties()
  for item in items.split('|') {
    expect host.clues_in(pattern.replace("ITEM", item)).filter(clue => not clue.is_denial) == []
  }
}

test "what can't live without water isn't dead" {
  var host = well_read()
  _ = host.talk("teach a newt|it can't live without water|it never bites, unless provoked")
  expect host.could_say("newt") == ["never live without water"]
}

test "a condition is never cut off from what it limits" {
  pattern = each([
    "SAID, unless it is wet",
    "SAID, except when it is wet",
    "SAID, if it is wet",
    "SAID, but only when it is wet",
    "SAID, apart from the young",
    "SAID (unless it is wet)",
    "SAID (only when it is wet)",
    "When it is wet, SAID",
    "If it is wet and dull, SAID",
    "While it is wet, SAID",
    "Until it is wet, SAID",
    "In winter, SAID",
  ])
  for said in [
    "it swims",
    "it never swims",
    "it has no legs",
    "it is hot",
    "it can't walk or swim",
  ] {
    var host = with_listed_properties()
    _ = host.talk("teach a mole|It sings. {pattern.replace("SAID", said)}. It has a tail.")
    expect host.could_say("mole") == ["sing", "have a tail"]
  }
}

test "a condition on a denial stays in its line, and isn't solved by as if it weren't there" {
  (line, kept) = each([
    ("it can't swim without legs", "never swim without legs"),
    ("it can't swim with no legs", "never swim with no legs"),
    ("it never swims without legs or arms", "never swim without legs|never swim without arms"),
    ("it never sings while it swims", "never sing while I swim"),
    ("it is never without a shell", "am not without a shell"),
    ("it starves without legs", "starve without legs"),
    ("it can't walk or swim without legs", ""),
    ("it can't walk or swim unless it is wet", ""),
    ("it can't swim, without legs", ""),
    ("without legs, it can't swim", ""),
    ("without legs, it starves", ""),
    ("it never swims (when it is wet)", ""),
    ("it eats nothing but grass", ""),
    ("it eats everything but meat or fish", ""),
    ("it has nothing but legs", ""),
    ("it is anything but hot", ""),
  ])
  var host = with_listed_properties()
  _ = host.talk("teach a mole|{line}")
  expect host.could_say("mole").join("|") == kept
  if kept.is_empty() and not line.contains(" but ") { return }

  expect with_listed_properties().clues_in(line).all(clue => clue.after_i() == "eat")
}

test "a part that's no condition still stands by itself" {
  (line, sentences) = each([
    ("it swims without legs", "it swims|it has no legs"),
    ("without legs, it swims but never sings", "it has no legs|it swims|it never sings"),
    ("it never sings but swims without legs", "it never sings|it swims|it has no legs"),
    ("it has no arms and swims without legs", "it has no arms|it swims|it has no legs"),
    ("it sings while it swims", "it sings|it swims"),
    ("it eats nothing but swims", "it eats nothing|it swims"),
    ("it eats everything but has no legs", "it eats everything|it has no legs"),
  ])
  expect_same_as(line, sentences)
}

test "what eats birds, which fly, doesn't fly" {
  var host = between_riddles()
  _ = host.talk("teach a cat|it eats birds, which fly")
  expect host.could_say("cat") == ["eat birds"]
}

test "a verb that may belong to something else gives her no line" {
  (pattern, kept) = each([
    ("it eats birds, which DO", "eat birds"),
    ("it eats birds, which hop and DO", "eat birds"),
    ("it follows people, who DO", "follow people"),
    ("it has a lid, which DOES", "have a lid"),
    ("it has a lid that opens and DOES", "have a lid that opens"),
    ("it eats mice that have fur and DO", "eat mice that have fur"),
    ("it looks like a bird that flies and DOES", "look like a bird that flies"),
    ("it is able to hop and DO", "am able to hop"),
    ("it never hops while it eats or DOES", "never hop while I eat"),
    ("no one can DO", ""),
    ("no birds can DO", ""),
  ])
  for (plain, third) in [
    ("swim", "swims"),
    ("have legs", "has legs"),
    ("never sing", "never sings"),
  ] {
    var host = with_listed_properties()
    reply = host.talk("teach a cat|{pattern.replace("DOES", third).replace("DO", plain)}")
    expect host.could_say("cat").join("|") == kept and reply.contains("I can't follow")
  }
}

test "a verb that can only be the thing's is learned" {
  (line, sentences) = each([
    ("it has claws that pinch and swims", "it has claws that pinch|it swims"),
    ("it has a lid that opens and it swims", "it has a lid that opens|it swims"),
    ("it has a lid that opens and a tail", "it has a lid that opens|it has a tail"),
    ("it is a bird that hops and swims", "it is a bird that hops|it swims"),
    ("it likes to hop and swims", "it likes to hop|it swims"),
    ("I belong to you and swim", "I belong to you|I swim"),
  ])
  expect taken_from(line) == taken_from(sentences)
}

test "a millipede's numbers stay whole" {
  var host = between_riddles()
  _ = host.talk("teach a millipede|it has 1,000 legs|it weighs 2.5 grams")
  expect host.could_say("millipede") == ["have 1,000 legs", "weigh 2.5 grams"]
}

test "any number is said back as it was typed" (whole: u16, part: u16) {
  number = "{whole}{each(".", ",", ":", "/", "-")}{part}"
  expect echo_of("a mole", "it digs {number} holes") == "So it digs {number} holes.\n"
  expect echo_of("a mole", "it weighs {number}. It swims") == "So it weighs {number} and swims.\n"
  expect echo_of("a mole", "it weighs {number}, is hot") == "So it weighs {number} and is hot.\n"
}

test "a zebra doesn't have black" {
  var host = between_riddles()
  _ = host.talk("teach a zebra|it has black and white stripes|it has a long, bushy tail")
  expect host.could_say("zebra") == ["have black and white stripes", "have a long bushy tail"]
}

test "describing words stay with their noun" {
  (pattern, kept) = each([
    ("it has WORDS spots", "have WORDS spots"),
    ("it has no WORDS spots", "have no WORDS spots"),
    ("it has two WORDS spots and swims", "have two WORDS spots|swim"),
    ("it has legs and a WORDS tail", "have legs|have a WORDS tail"),
    ("it has legs, WORDS spots and a tail", "have legs|have WORDS spots|have a tail"),
    ("it has WORDS spots sometimes", ""),
    ("it is a WORDS animal", "am a WORDS animal"),
    ("it looks like a WORDS twig", "look like a WORDS twig"),
    ("it digs a WORDS hole", "dig a WORDS hole"),
  ])
  for words in ["big, curly", "black and white", "red or green", "red, white and blue"] {
    var host = with_listed_properties()
    _ = host.talk("teach a mole|{pattern.replace("WORDS", words)}")
    expect host.could_say("mole").join("|") == kept.replace("WORDS", words.replace(",", ""))
  }
}

test "a describing word that's complete stays apart from what follows it" {
  (line, sentences) = each([
    ("it is black and white", "it is black|it is white"),
    ("it has legs and is small, soft and hot", "it has legs|it is small|it is soft|it is hot"),
    ("it has an orange and a tail", "it has an orange|it has a tail"),
    ("it has a cold and eats worms", "it has a cold|it eats worms"),
    ("it has a cold and no legs", "it has a cold|it has no legs"),
  ])
  expect_same_as(line, sentences)
}

test "a parasol is neither the weather nor the player" {
  var host = between_riddles()
  _ = host.talk("teach a parasol|it opens when it rains|it keeps me dry")
  expect host.could_say("parasol") == ["open when it rains", "keep you dry"]
}

test "just the pronouns that mean the thing become I" {
  (line, kept) = each([
    ("DOES when it rains", "DO when it rains"),
    ("DOES if it doesn't snow", "DO if it does not snow"),
    ("DOES until it is dark", "DO until it is dark"),
    ("DOES when it gets windy", "DO when it gets windy"),
    ("DOES when it is hungry", "DO when I am hungry"),
    ("DOES if it can", "DO if I can"),
    ("DOES with its tail", "DO with my tail"),
    ("DOES with me", "DO with you"),
    ("DOES in my bath", "DO in your bath"),
    ("DOES when I am near it", "DO when you are near me"),
    ("DOES, I think", "DO"),
    ("DOES, and I have legs", "DO"),
  ])
  for (start, verb, said) in [
    ("it", "swims", "swim"),
    ("a mole", "swims", "swim"),
    ("moles", "swim", "swim"),
    ("it can", "sing", "sing"),
  ] {
    var host = with_listed_properties()
    _ = host.talk("teach a mole|{start} {line.replace("DOES", verb)}")
    expect host.could_say("mole") == [kept.replace("DO", said)]
  }
}

test "I and me are the thing where it speaks for itself, and not where the player does" {
  (line, kept) = each([
    ("I swim with my tail", "swim with my tail"),
    ("I open when it rains", "open when it rains"),
    ("you can't see me", "never let you see me"),
    ("it is hot. I swim with my tail", "am hot|swim with my tail"),
    ("I think it swims", ""),
    ("I don't think it swims", ""),
    ("I doubt they swim", ""),
  ])
  var host = with_listed_properties()
  _ = host.talk("teach a mole|{line}")
  expect host.could_say("mole").join("|") == kept
}

test "in a riddle, I is the answer whoever else is spoken of" {
  var host = between_riddles()
  expect host.talk("They pull me about, but I never bite. I am flat. What am I?")
    .ends_with("I know something that never bites and is flat. Is it a comb?\n")
}

test "a question in a lesson is no fact" {
  var host = between_riddles()
  _ = host.talk("teach a rake|does it bite?")
  expect host.senses("rake") == []
}

test "nothing that's put as a question is learned" {
  said = each(ways_with_teeth.map(way => way.0) + ["is flat", "never bites", "runs and cuts"])
  for line in ["it {said}?", "what {said}?", "it {said}, doesn't it?", "it {said}? I forget."] {
    var host = between_riddles()
    expect host.talk("teach a rake|{line}").contains("I can't follow") and host.lessons.is_empty()
  }
}

test "the question that closes a riddle spoils no lesson" {
  var host = between_riddles()
  _ = host.talk("teach a rake|I gather hay. What am I?")
  expect host.could_say("rake") == ["gather hay"]
}

test "iron is metal, so it's no way to tell two things apart" {
  var host = well_read()
  _ = host.talk("teach a gadget|it has a widget and is made of iron|done")
  expect host.talk("teach a gizmo|it has a widget and is made of metal|done")
    .contains("might fit a gadget too")
}

test "she takes her own name for a thing of five words" {
  var host = between_riddles()
  _ = host.talk("teach pair of old leather boots|it gathers hay|done")
  host.begin_round(host.riddle_about(4) else panic("no riddle"))
  expect host.talk("the pair of old leather boots").contains(": the pair of old leather boots.\n")
}

// She has all of her lore, and has just told a riddle with this answer.
fn asking_about(name: Str) -> Keeper {
  var host = well_read()
  at = host.stock.find(name) else panic("no such thing")
  host.begin_round(host.riddle_about(at) else panic("no riddle"))
  host
}

test "a lamp is not a lantern, nor a bird a raven, but a spud is a potato" {
  var host = well_read()
  lantern = host.talk("about a lantern")
  reply = host.talk("teach a lamp|it has a bulb|it never burns|done")
  expect reply.starts_with("Tell me what a lamp has")
  expect reply.contains("So it has a bulb.\nSo it never burns.\n")
  expect host.talk("about a lantern") == lantern
  expect host.senses("lamp") == [("a bulb", Sense.plainly), ("burn", Sense.surely_not)]

  expect host.talk("teach a bird|it is not black").ends_with("So it is not black.\n")
  expect host.could_say("raven").has("am black")
  expect host.talk("teach a spud|it makes chips").starts_with("Tell me what a potato has")
  expect host.could_say("potato").has("make chips")
}

test "a watch wins a riddle for a clock, but only while it's new to her" {
  var host = Keeper.new(lore.starting_stock(), 53)
  expect recited_in(host.talk("riddle"))
    == ["I have hands, but I never clap.", "I tell the time, and yet I never speak.", "I strike."]

  var untaught = copy host
  expect untaught.talk("a watch|about a watch").contains("That's new to me.")
  expect untaught.solved == 1

  expect host.talk("teach a watch|it has a strap|it never strikes|done|a watch")
    .contains("A watch never strikes. You've earned another line")
  expect host.solved == 0 and host.talk("a clock").contains(": a clock.\n") and host.solved == 1

  _ = host.talk("forget the watch")
  host.begin_round(untaught.last_riddle else panic("no riddle"))
  expect host.talk("a watch").contains(": a clock.\n") and host.solved == 2
}

test "she asks about a bird as she does about a goose, and judges a spud at once" {
  var host = asking_about("a name")
  goose = host.talk("is it a goose?")
  expect goose.ends_with("Does it belong to you?\n")
  expect host.talk("is it a bird?") == goose.replace("goose", "bird")
  expect host.talk("is it a spud?").contains(" A potato ") and Room.heard.contains("You've earned")
}

test "a watch that answers the player's riddle gives a clock no strap" {
  var host = well_read()
  clock = host.senses("clock")
  reply = host.talk("What has a strap and tells the time?|no|a watch|yes|yes")
  expect reply.contains("Is it a clock?") and reply.contains("A watch! That's one to you.")
  expect host.could_say("watch") == ["have a strap", "tell the time"]
  expect host.senses("clock") == clock
}

// The other names that mean just the same thing. Whatever is true by one name is true by the other.
const same_names = """
  a human = a person; a human being = a person; people = a person; a spud = a potato
  a loaf of bread = a loaf; the dark = darkness; your age = age; your name = a name
  a common cold = a cold; stairs = a staircase; a stairway = a staircase
  a looking glass = a mirror; a violin = a fiddle; a wireless = a radio; a backpack = a rucksack
  an ice ax = an ice axe; a postage stamp = a stamp; scissors = a pair of scissors
  a deck of cards = a pack of cards; a zipper = a zip
  """

const listed_things: Str = embed "../lore/things.txt"

// Another name in her lore, and the thing on whose line it is.
type OtherName { name: Text, beside: Text, is_same: Bool }

fn other_names() -> List<OtherName> {
  pairs = same_names.split_in(ascii_set(";\n")).filter_map(pair => {
    (name, some(thing)) = pair.trim().cut_text(" = ") else return none
    (stock.name_key(name), Text(thing))
  })

  listed_things.lines().filter(line => not line.starts_with("[")).flat_map(line => {
    names = line.split_in(ascii_set(":,~")).map(name => name.trim())
    names.last_items(max(names.size - 1, 0)).map(name => OtherName {
      name: "the {name}",
      beside: names[0],
      is_same: pairs.has((stock.name_key(name), Text(names[0]))),
    })
  })
}

test "by whatever name she's told of a thing, she learns it of that thing alone" {
  conversation = each("teach NAME|it has a widget|done", "What has a widget?|NAME|yes", "NAME|yes")

  // Her open riddle is "I have a widget."
  var start = well_read()
  _ = start.talk("teach a gadget|it has a widget|done")
  start.begin_round(start.riddle_about(start.lore.things.size) else panic("no riddle"))

  expect other_names().size > 100
  for other in other_names() {
    var host = copy start
    reply = host.talk(conversation.replace("NAME", other.name))
    changed = host.stock.things.filter(thing => not start.stock.things.has(thing))
    expect changed.map(thing => thing.name)
      == [if other.is_same { other.beside } else { other.name }]
    expect not reply.contains("Do you mean")
  }
}

test "any name but a same one is new to her, except that it wins for the thing that it's close to" {
  start = well_read()
  for other in other_names() {
    var host = copy start
    expect host.talk("about {other.name}").starts_with("That's new to me.") == not other.is_same
    expect host.talk("forget {other.name}").starts_with("I never knew") == not other.is_same

    at = host.stock.find(other.beside) else panic("no such thing")
    host.begin_round(host.riddle_about(at) else panic("no riddle"))
    var taught = copy host
    expect host.talk(other.name).contains(": {other.beside}.\n") and host.solved == 1
    expect host.lessons.is_empty()

    // She has yet to hear whether the thing that she was taught fits the lines.
    _ = taught.talk("teach {other.name}|it has a widget|done|{other.name}")
    expect taught.solved == if other.is_same { 1 } else { 0 }
  }
}

test "she says what a thing lacks if the one that it's close to has it" {
  var host = well_read()
  _ = host.talk("teach a lamp|it has a bulb|it never burns|it never swims|done")
  expect host.talk("about a lamp").ends_with("of a lamp.\n  It has a bulb.\n  It never burns.\n")
}

test "a correction takes a line back, and her riddle still stands" {
  var host = asking_about("a clock")
  riddle = host.talk("again")
  reply = host.talk(
    "teach a wasp|it stings|ducks quack|no, that's wrong|it has wings and buzzes|oops|"
      + "it has no wings|done"
  )
  expect reply.contains("So it ducks quack.\nI've dropped that it ducks quack. Go on.\n")
  expect reply.contains("I've dropped that it has wings and buzzes. Go on.\nSo it has no wings.\n")
  expect host.senses("wasp") == [("sting", Sense.plainly), ("wings", Sense.surely_not)]
  expect host.talk("again") == riddle
}

test "she only takes back what this lesson taught her" {
  var host = well_read()
  expect host.talk("teach a wasp|it stings|undo|undo|done")
    .contains("I've dropped that it stings. Go on.\nThere's nothing in this lesson to take back.\n")
  expect host.talk("about a wasp").starts_with("That's new to me.")

  _ = host.talk("teach a wasp|it stings|done")
  expect host.talk("teach a wasp|undo").ends_with("nothing in this lesson to take back.\n")
  expect host.could_say("wasp") == ["sting"]

  cat = host.talk("about a cat")
  expect host.talk("teach a cat|it purrs and hunts voles|undo|done")
    .contains("I've dropped that it hunts voles.")
  expect host.talk("about a cat") == cat and cat.contains("It purrs.")
}

const corrections: List<Text> = [
  "that's wrong",
  "that is wrong",
  "wrong",
  "that's not right",
  "that's not true",
  "that's not what I meant",
  "take that back",
  "undo",
  "oops",
]

test "each correction takes a line back, with or without a no, and is never learned" {
  phrase = each(corrections).replace("'", each("'", ""))
  for line in [phrase, "no {phrase}", "No, {phrase}!", "{english.capitalized(phrase)}."] {
    var host = between_riddles()
    reply = host.talk("teach|{line}|a rake|{line}|it cuts|it gathers hay|{line}")
    expect reply.count("There's nothing in this lesson to take back.") == 2
    expect reply.ends_with("I've dropped that it gathers hay. Go on.\n")
    expect host.could_say("rake") == ["cut"] and host.stock.things.size == 5
  }
}

test "a line that's more than a correction is still a statement" {
  said = each("is wrong", "is not right", "takes that back", "has no undo")
  expect echo_of("a rake", "it {said}") == "So it {said}.\n"
}

const lesson_lines: List<Text> = [
  "undo",
  "no, that's wrong",
  "oops",
  "it has teeth",
  "it has teeth (its tines) but never bites",
  "it bites",
  "it bites (at tangles)",
  "it never bites",
  "it sometimes runs",
  "it runs but never cuts",
  "it runs and never cuts",
  "it has tines and gathers hay",
  "it has a tine",
  "it is flat but gathers hay",
  "it isn't flat",
  "ducks quack",
  "it was born blind",
]

type Picks = List<u8> where it.size <= 12
type FewPicks = List<u8> where 1 <= it.size <= 3

fn picked(from: [Text], picks: FewPicks) -> List<Text> {
  picks.map(pick => from[Int(pick) % from.size])
}

fn lesson_from(name: Str, picks: Picks) -> List<Text> {
  ["teach {name}"] + picks.map(pick => lesson_lines[Int(pick) % lesson_lines.size])
}

// Returns what she'd know after a lesson.
fn stock_after(start: Keeper, lesson: [Text]) -> Stock {
  var host = Keeper { ..start, notebook_path: none }
  _ = host.talk(lesson.join("|"))
  host.stock
}

// Returns a lesson without its corrections. Each one cuts it short before the latest line that
// taught her anything.
fn fair_copy(start: Keeper, lesson: [Text]) -> Text {
  var kept = copy lesson[..1]
  for line in lesson[1..] {
    if not lesson_lines[..3].has(line) {
      kept.push(line)
      continue
    }

    known = stock_after(start, kept)
    for size in reverse 1..kept.size {
      if stock_after(start, kept[..size]) == known { continue }
      kept.truncate(size)
      break
    }
  }

  kept.join("|")
}

// Returns an evening with this notebook, which has had a lesson and may have a riddle open.
fn after_lesson(notebook_path: Path, lesson: [Text], has_riddle: Bool) -> Keeper {
  var host = Keeper.new(few_things_lore(), 1, notebook_path)
  _ = host.talk(lesson.join("|"))
  if has_riddle { _ = host.talk("riddle") }
  host
}

test "whatever is taken back, it's as if it had never been typed" (
  earlier: Picks,
  picks: Picks,
  name_pick: u8,
  has_riddle: Bool,
) with Fs, Disk, FileInfo, FileControl = FakeDisk.new() {
  name = few_names[Int(name_pick) % few_names.size]
  var host = after_lesson("book", lesson_from(name, earlier), has_riddle)
  var fair = after_lesson("fair", lesson_from(name, earlier), has_riddle)
  lesson = lesson_from(name, picks)

  // Her reply to "the end" marks where her questions start.
  ending = "|the end|done|no|yes|no|yes|again"
  expected = fair.talk(fair_copy(fair, lesson) + ending).cut_text("the end").1
  expect host.talk(lesson.join("|") + ending).cut_text("the end").1 == expected
  expect expected is not none and host.stock == fair.stock and host.round == fair.round
  expect notebook.read("book") == notebook.read("fair") and not host.has_lost_notes
}

test "she passes over a line that taught her nothing, and says if one only added a contradiction" {
  var host = between_riddles()
  lesson =
    "teach a saw|it gathers hay|it cuts but gathers hay|it cuts but gathers hay|it never cuts"
  expect host.talk("{lesson}|undo|undo").ends_with(
    `I've dropped just the "but" in "it cuts but gathers hay". Go on.`
      + "\nI've dropped that it gathers hay. Go on.\n"
  )
  expect host.stock == host.lore and host.lessons.is_empty()
}

test "she says how to take a line back, in her help and at the start of a lesson" {
  var host = between_riddles()
  expect host.talk(each("help", "teach a rake")).contains("undo")
}

test "a violin has an O, and a fiddle has a D" {
  var host = Keeper.new(lore.starting_stock(), 43)
  _ = host.talk("riddle")
  expect host.round?.riddle.answer.name == "a radio"
  earned = recited_in(host.talk(List.filled(20, "is it a violin?").join("|")))
  expect earned.filter(line => line.contains(" letter ")).sorted() == [
    "You'll find no letter L in my name.",
    "You'll find the letter A in my name.",
    "You'll find the letter R in my name.",
  ]
  expect earned.last() == "Whatever I am, I am not a violin."
}

// Guesses a name until she has run out of other lines, and returns those that it earns.
fn Keeper.earn_all(edit self, guess: Str) -> List<Text> {
  var earned = List<Text>()
  while earned.last()?.starts_with("Whatever I am") != true {
    reply = @talk(guess)
    expect reply.contains("You've earned another line")
    earned.push(recited_in(reply)[0])
  }

  earned
}

test "however a guess is put, a line about a letter rules out both that name and hers" {
  start = asking_about(each("a radio", "snow", "a sieve"))
  var guesses: List<(Text, Text, Text)> = [
    ("dogs", "", "a dog"),
    ("knives", "", "a knife"),
    ("a pocket comb", "|yes", "a comb"),
    ("a candel", "|yes", "a candle"),
    ("a kettel", "|yes", "a kettle"),
    ("a hummer", "|yes", "a hammer"),
  ]
  for other in other_names().filter(other => other.is_same and other.beside != "a radio") {
    guesses.push((other.name, "", other.beside))
  }

  answer = start.round?.riddle.answer else panic("no riddle")
  for (name, answers, own) in guesses {
    var host = copy start
    for line in host.earn_all(name + answers).filter(line => line.contains(" letter ")) {
      expect passes(answer, line, host.stock.vocabulary)
      expect not passes(Thing.new(name), line, host.stock.vocabulary)
      expect not passes(Thing.new(own), line, host.stock.vocabulary)
    }
  }
}

test "her last resort denies a same name as it was guessed" {
  start = asking_about("snow")
  for other in other_names().filter(other => other.is_same) {
    var host = copy start
    expect host.earn_all(other.name).last() == "Whatever I am, I am not {other.name}."
  }

  var host = copy start
  expect host.earn_all(each("dogs", "dog", "an old dog|yes")).last()
    == "Whatever I am, I am not a dog."
}

test "she never says that a raven is not a bird, nor so of any two things that are close" {
  close = other_names().filter(other => not other.is_same)
  var pairs: List<(Text, Text)> = [("the crow", "the bird")]
  for other in close {
    pairs.extend([(other.beside, other.name), (other.name, other.beside)])
  }

  lore = lore.starting_stock()
  for (answer, guess) in pairs {
    var host = Keeper.new(lore, 1)
    _ = host.talk("teach {answer}|it has a widget|never mind|teach {guess}|it has no widget")
    host.begin_round(
      host.riddle_about(host.stock.find(answer) else panic("untaught")) else panic("no riddle")
    )
    _ = host.talk("{guess}|no")  // She may have to ask about it the first time.
    expect host.earn_all(guess).last()
      == `Whatever I am, I am not named "` + english.without_article(guess) + `".`
  }
}
