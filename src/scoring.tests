import ./lore

with Room = Player {}

fn in_contest(names: Str, seed: Int) -> Keeper {
  var host = Keeper.new(lore.starting_stock(), seed)
  _ = host.talk("contest {names}")
  host
}

test "she gives the rules, the first line alone, and whose turn it is" {
  _ = in_contest("Ann, Bo and Cy", fish_seed)
  expect Room.heard.starts_with("A contest of 6 riddles, then, for Ann, Bo and Cy.")
  expect Room.heard.contains(
    "wins 8, less one for each turn taken, but never under 3. Anything else that fits scores 2,"
  )
  expect Room.heard.contains("\nRiddle 1 of 6.\n")
  expect Room.heard.ends_with(
    "  I have a tail, but I have no legs.\nWhat am I?\nIt's Ann's turn, for 8 points.\n"
  )
  expect recited_in(Room.heard).size == 1
}

test "a pass or a hint takes a turn and brings the next line, and again brings none" {
  var host = in_contest("Ann, Bo", fish_seed)
  expect host.talk(each("pass", "hint"))
    == "  I have a face, and yet I never smile.\nIt's Bo's turn, for 7 points.\n"
  expect host.talk("again")
    == "  I have a tail, but I have no legs.\n  I have a face, and yet I never smile.\n"
      + "It's Bo's turn, for 7 points.\n"
  expect host.talk("score")
    == "Scores: Ann 0, Bo 0.\nThis is riddle 1 of 4.\nIt's Bo's turn, for 7 points.\n"
}

test "a pass takes a turn even if she has nothing left to tell" {
  var host = Keeper.new(lore.parse("a comb", ["am flat\n  plainly: comb"], ""), 1)
  expect host.talk("contest Ann, Bo|pass")
    .ends_with(`worth telling. Guess, or say "give up".` + "\nIt's Bo's turn, for 7 points.\n")
}

test "a riddle that's given up or passed over is played, and she explains just what she told" {
  var host = in_contest("Ann, Bo", clock_seed)
  reply = host.talk(each("give up|yes", "give up|pass|a clock|riddle", "riddle"))
  expect reply.contains(
    " was a clock.\n  I have hands: the pointers are its hands.\nThe rest is plain fact.\n"
      + "Scores: Ann 0, Bo 0.\n"
  )
  expect reply.contains("\nRiddle 2 of 4.\n") and reply.ends_with("It's Bo's turn, for 8 points.\n")
  expect host.talk("give up|score").ends_with("Scores: Ann 0, Bo 0.\nThat was riddle 2 of 4.\n")
}

test "a new riddle in place of the last ends the contest, and is told whole" {
  var host = in_contest("Ann", fish_seed)
  after = host.talk("riddle|riddle").cut_text("The contest is over. Ann wins, with 0 points.\n").1
  expect recited_in(after else "").size >= 3 and host.contest is none
}

test "a contest that can't start changes nothing, and one that can gives her riddle away" {
  var host = asking_about("a clock")
  before = copy host.round
  for (line, reason) in [
    ("contest", "who's playing"),
    ("contest Ann, ann", "alike"),
    ("contest Ann Lee, Bo", "one word"),
    ("contest A, B, C, D, E, F, G", "room for six"),
  ] {
    expect host.talk(line).contains(reason) and host.round == before and host.contest is none
  }

  expect host.talk("contest Ann, Bo").starts_with("That one was a clock.\nA contest of 4 riddles")
  begun = copy host
  expect host.talk("contest Cy")
    == `There's a contest on already. To stop it, say "end contest".`
      + "\nIt's Ann's turn, for 8 points.\n"
  expect host.round == begun.round and host.contest == begun.contest
}

test "a contest may end early, with or without a riddle open" {
  var host = in_contest("Ann, Bo", clock_seed)
  reply = host.talk(each("end contest", "give up|end contest"))
  expect reply.count("It was a clock.\n  I have hands: ") == 1
  expect reply.ends_with(
    "Scores: Ann 0, Bo 0.\nThe contest is over. Ann and Bo tie, and win with 0 points each.\n"
  )
  expect host.round is none and host.contest is none
  expect not host.talk("explain").contains("the time")
}

test "a contest that's ended explains just the line that was told, then and later" {
  var host = after_first_riddle(clock_seed)
  explanation = "It was a lantern.\n  I drink: it draws oil up the wick.\nThe rest is plain fact.\n"
  expect host.talk("contest Ann|end contest").contains("{explanation}Scores: Ann 0.\nThe contest")
  expect host.talk("explain") == explanation
}

test "with no contest on, its commands only get a word on how to start one" {
  var host = asking_about_comb()
  expect host.talk(each("score", "pass", "end contest"))
    == `There's no contest on. To start one, name the climbers: "contest Ann, Bo and Cy".` + "\n"
  expect host.round == asking_about_comb().round
}

test "a contest waits while she has no riddle" {
  var host = Keeper.new(lore.parse("a comb", [], ""), 1)
  expect host.talk("contest Ann|score").ends_with("Riddle 1 of 2 is still to come.\n")
  expect host.talk("teach a comb|it is flat|done|yes").ends_with("It's Ann's turn, for 8 points.\n")
}

test "her help and her greeting tell of contests" {
  var host = well_read()
  help = host.talk("help")
  expect ["contest Ann", "pass:", "score:", "end contest:"].all(entry => help.contains(entry))
  Room.prepare([])
  host.keep_evening()
  expect Room.heard.contains(`say "contest"`)
}

test "a snake scores 2 and brings the gills, and a fish then wins 6" {
  var host = in_contest("Ann, Bo and Cy", fish_seed)
  expect host.talk("a snake")
    .ends_with("  I have gills.\nAnn scores 2 points.\nIt's Bo's turn, for 7 points.\n")
  expect not Room.heard.contains("fish")
  expect host.talk("pass")
    == "  I have a face, though I never smile.\nIt's Cy's turn, for 6 points.\n"
  expect recited_in(host.talk("again")) == [
    "I have a tail, but I have no legs.",
    "I have gills.",
    "I have a face, though I never smile.",
  ]
  expect host.talk("a fish").contains(
    ": a fish.\nCy scores 6 points.\nEvery word was plain fact.\nScores: Cy 6, Ann 2, Bo 0.\n"
  )
  expect host.talk("yes").starts_with("Riddle 2 of 6.\n")
  expect Room.heard.ends_with("It's Bo's turn, for 8 points.\n") and host.solved == 1
}

test "a glove only scores once, and a watch wins for a clock" {
  var host = in_contest("Ann and Bo", clock_seed)
  expect host.talk("a glove").contains("  I tell the time, and yet I never speak.\nAnn scores 2 ")
  reply = host.talk("a glove")
  expect reply.contains("You've earned another line:\n  I strike.\n")
    and not reply.contains("scores")
  expect host.talk("a watch").contains("Ann scores 6 points.\n")
  expect Room.heard.contains("Scores: Ann 8, Bo 0.\n") and host.stock.find("a watch") is none
}

test "she only asks a statue about the line that she has told, and a dropped guess is no turn" {
  var host = in_contest("Ann and Bo", clock_seed)
  expect host.talk("a statue|never mind")
    .ends_with("Does it have hands?\nWe'll let it drop.\nIt's Ann's turn, for 8 points.\n")
  expect host.talk("a statue|no idea|no")
    .ends_with("the riddle stands.\nIt's Ann's turn, for 8 points.\n")

  reply = host.talk("a statue|yes|no")
  expect reply.lines().filter(line => line.ends_with("?"))
    == ["Does it have hands?", "Does it clap?"]
  expect reply.ends_with("Ann scores 2 points.\nIt's Bo's turn, for 7 points.\n")
  statue = host.stock.things[host.stock.find("a statue") else panic("it wasn't kept")]
  [line] = recited_in(reply) else panic("one line is told")
  expect not passes(statue, line, host.stock.vocabulary)
}

test "an armchair scores as a chair, a lesson takes no turn, and a bed is still worth 3" {
  var host = in_contest("Ann", bed_seed)
  expect host.talk("an armchair").contains("  I have a head, and yet I never think.\nAnn scores 2 ")
  expect host.stock.find("an armchair") is none
  expect host.talk("score|teach a wasp|it stings|done")
    .ends_with("It's Ann's turn, for 7 points.\n")
  expect recited_in(host.talk("pass|pass|pass|pass|pass|pass"))[..2]
    == ["I have a foot.", "I am soft."]
  expect host.talk("a bed").contains("Ann scores 3 points.\n")
  expect Room.heard.contains("Scores: Ann 5.\n")
}

fn Keeper.answer(self) -> Name { @round?.riddle.answer.name else panic("no riddle") }

test "two climbers tie after four riddles, and her next is told whole" {
  var host = in_contest("Ann, Bo", fish_seed)
  for opener in ["Bo", "Ann"] {
    expect host.talk("{host.answer()}|yes").ends_with("It's {opener}'s turn, for 8 points.\n")
  }

  expect host.talk("give up|yes").ends_with("It's Bo's turn, for 8 points.\n")
  expect host.talk("give up").contains(
    "Scores: Ann 8, Bo 8.\nThe contest is over. Ann and Bo tie, and win with 8 points each.\n"
  )
  expect recited_in(host.talk("riddle")).size >= 3 and Room.heard.ends_with("What am I?\n")
  expect host.talk("score").starts_with("There's no contest on. To start one")
}

test "the last riddle's points count toward the winner" {
  var host = in_contest("Ann, Bo", fish_seed)
  _ = host.talk("riddle|riddle|riddle")
  expect host.talk(host.answer()).contains("The contest is over. Bo wins by 8 to 0.\n")
}

test "a lesson's second answer only makes a riddle grow once all of its lines are told" {
  var host = Keeper.new(few_things_lore(), 1)
  _ = host.talk("contest Ann|give up")
  host.begin_round(asking_about_comb().round?.riddle else panic("no riddle"))
  host.teach_rake_like_a_comb()
  expect recited_in(host.talk("again")) == ["I have teeth, but I never bite."]
  expect host.talk(each("pass", "a saw")).contains("so it has grown.\n")
  told = copy host.round?.riddle.lines else panic("no riddle")
  expect host.stock.things.filter(thing => lines.all_fit(told, thing)).map(thing => thing.name)
    == ["a comb"]
}

const tree_argument = "but it has hands because its leaves spread like them"

test "an argument scores once, for the climber who was turned down, and adds no line" {
  var host = in_contest("Ann and Bo", clock_seed)
  reply = host.talk("a tree")
  expect reply.contains("A tree has no hands")
    and reply.ends_with("It's Bo's turn, for 7 points.\n")
  expect recited_in(reply) == ["I tell the time, and yet I never speak."]

  won = host.talk(tree_argument)
  expect won.ends_with("Ann scores 2 points.\nIt's Bo's turn, for 7 points.\n")
  expect not ["?", "time", "clock"].any(part => won.contains(part)) and recited_in(won) == []
  expect could_say(host, "tree").has("have hands")
  expect host.talk(tree_argument)
    == "It's too late to argue for that guess.\nIt's Bo's turn, for 7 points.\n"
  expect host.talk("score").starts_with("Scores: Ann 2, Bo 0.\n")
}

test "an argument is too late once a turn is taken, or the riddle is over" {
  var host = in_contest("Ann and Bo", clock_seed)
  between = each("pass", "hint", "is it alive?", "a watch", "give up", "riddle", "a watch|yes")
  _ = host.talk("a tree|{between}")
  before = copy host.contest
  _ = host.talk(tree_argument)
  expect host.contest == before and host.lessons.is_empty()
}

test "an argument is still in time after whatever takes no turn" {
  var host = in_contest("Ann and Bo", clock_seed)
  between = each(
    "again",
    "score",
    "but|no",
    "but|never mind",
    "a statue|never mind",
    "a statue|no idea|no|no idea|no",
    "teach a wasp|it stings|done",
    "What has teeth?|yes",
    "contest Cy",
    "does it clap?",
    "does it tick?",
    "doesn't it fly?",
  )
  expect host.talk("a tree|{between}|{tree_argument}")
    .ends_with("Ann scores 2 points.\nIt's Bo's turn, for 7 points.\n")
}

test "an argument is for the latest guess, and for whoever made it" {
  var host = in_contest("Ann, Bo, Cy", fish_seed)
  expect host.talk("a comb|a kettle|but").contains("Convince me that it has a tail.")
  expect host.talk("give up|end contest").contains("Scores: Ann 0, Bo 0, Cy 0.")

  host = in_contest("Ann, Bo, Cy", clock_seed)
  reply = host.talk("a river|a tree|but|its leaves spread like them|its rings count the years")
  expect reply.contains("You have 2 clues to win for a tree, then.")
  expect reply.ends_with("Bo scores 2 points.\nIt's Cy's turn, for 6 points.\n")
}

test "a question takes a turn if it gains a line, and that line isn't told again" {
  var host = in_contest("Ann and Bo", clock_seed)
  expect host.talk("does it have numbers?")
    == "Yes.\n  I have numbers.\nIt's Bo's turn, for 7 points.\n"
  expect host.talk("a glove").contains("A glove has no numbers")
  expect recited_in(Room.heard) == ["I tell the time, though I never speak."]
  expect host.talk("does it have hands?")
    == "Yes, as I've told you.\nIt's Ann's turn, for 6 points.\n"
  expect host.talk("does it strike?") == "Yes.\n  I strike.\nIt's Bo's turn, for 5 points.\n"
  [hint] = recited_in(host.talk("pass")) else panic("a pass brings one line")
  expect not hint.contains("strike")
  expect host.talk("a clock").contains("Ann scores 4 points.\n")
  expect Room.heard.contains("Scores: Ann 4, Bo 0.\n")
}

test "an untold line is dropped only when both of its halves have been told" {
  var host = in_contest("Ann and Bo", clock_seed)
  _ = host.talk("does it talk?")
  var other = copy host
  expect recited_in(other.talk("pass")) == ["I tell the time, though I never speak."]
  expect recited_in(host.talk("does it tell the time?|pass")) == ["I tell the time.", "I strike."]
}

test "a clue that's told twice is asked about, argued and explained once" {
  var host = in_contest("Ann and Bo", clock_seed)
  expect host.talk("does it tell the time?|pass").count("I tell the time") == 2
  expect host.talk("a statue|yes|no|no idea|no").count("Does it tell the time?") == 1
  expect Room.heard.contains("the riddle stands.")
  expect host.talk("a glove|but|its fingers count the hours").count("Convince me") == 1
  expect Room.heard.contains("Ann scores 2 points.") and not Room.heard.contains("clues to win")
  expect host.talk("give up").count("I tell the time: ") == 1
}

test "she keeps to a line that she's holding back, whatever she's taught" {
  var host = in_contest("Ann and Bo", clock_seed)
  _ = host.talk("teach a clock|it speaks (it ticks out loud)|done")
  expect host.talk("does it speak?|pass").starts_with("No.\n  I never speak.\n")
  expect recited_in(Room.heard) == ["I never speak.", "I tell the time, though I never speak."]
}

type Move =
  | guess(u8)
  | fitting_guess(u8)
  | question(u16)
  | lucky_question(u8)  // on a clue that she has told or is holding back
  | answer
  | pass
  | argue
  | again
  | give_up
  | riddle

type Moves = List<Move> where it.size <= 40

// Keeps score by the ticket's words, from the lines that the climbers hear.
type Referee {
  points: List<Int>,
  riddle: Int = 0,
  opener: Int = 0,
  player: Int = 0,
  worth: Int = 8,
  wronged: Int? = none,
  heard: List<Text> = [],
}

fn Referee.next_turn(edit self, points: Int, is_wrong: Bool = false) {
  @points[@player] += points
  @wronged = if is_wrong { @player } else { none }
  @player = if @player + 1 == @points.size { 0 } else { @player + 1 }
  if @worth > 3 { @worth -= 1 }
}

fn Referee.next_riddle(edit self) {
  opener = if @opener + 1 == @points.size { 0 } else { @opener + 1 }
  self = Referee { points: @points, riddle: @riddle + 1, opener, player: opener }
}

fn Referee.scores(self) -> Text {
  var listed = List<Text>()
  for best in reverse 0..=@points.sum() {
    for at, points in @points {
      if points == best { listed.push("C{at} {points}") }
    }
  }

  "Scores: {listed.join(", ")}.\n"
}

fn Referee.allows(self, thing: Thing, vocabulary: Vocabulary) -> Bool {
  @heard.all(line => passes(thing, line, vocabulary))
}

// Plays a guess that isn't her answer, which has to bring one line that rules it out.
fn Referee.hear_guess(edit self, edit host: Keeper, guess: Thing) {
  does_fit = @allows(guess, host.stock.vocabulary)
  reply = host.talk(guess.name)
  expect reply.contains("fits every line") == does_fit and not reply.contains("?")
  expect not passes(guess, recited_in(reply)[0], host.stock.vocabulary)
  @heard.append(recited_in(reply))
  @next_turn(if does_fit { 2 } else { 0 }, is_wrong: not does_fit)
}

fn Referee.clues_heard(self, vocabulary: Vocabulary) -> List<Clue> {
  @heard.flat_map(line => reading.read(vocabulary, line).clues())
}

// Plays a question, which takes a turn just if she's sure of the answer and has yet to say it.
fn Referee.hear_question(edit self, edit host: Keeper, property: Property) {
  answer = host.stock.latest(Thing.new(host.answer()))
  is_told = @clues_heard(host.stock.vocabulary).any(clue => clue.property == property)
  is_sure = answer.sense(property) is some(:plainly | :figuratively(_) | :surely_not)
  gained = recited_in(host.talk(property.question()))
  expect gained.size == if is_sure and not is_told { 1 } else { 0 }
  if gained.size > 0 { @next_turn(0) }
  @heard.append(gained)
}

// Returns false if the move ends the riddle.
fn Referee.play(edit self, edit host: Keeper, move: Move) -> Bool {
  others = host.stock.things.filter(thing => thing.name != host.answer())
  match move {
    :guess(pick) => @hear_guess(edit host, others[Int(pick) % others.size])
    :fitting_guess(pick) => {
      fitting = others.filter(thing => @allows(thing, host.stock.vocabulary))
      if fitting.size > 0 { @hear_guess(edit host, fitting[Int(pick) % fitting.size]) }
    }
    :question(pick) => {
      properties = host.stock.things[0].facts.keys()
      @hear_question(edit host, properties[Int(pick) % properties.size])
    }
    :lucky_question(pick) => {
      riddle = copy host.round?.riddle else panic("no riddle")
      clues = lines.clues_of(riddle.untold + riddle.lines)
      @hear_question(edit host, clues[Int(pick) % clues.size].property)
    }
    :pass => {
      before = @clues_heard(host.stock.vocabulary)
      gained = recited_in(host.talk("pass"))
      @heard.append(gained)
      expect gained.is_empty()
        or @clues_heard(host.stock.vocabulary).any(clue => not before.has(clue))
      @next_turn(0)
    }
    :argue => {
      reply = host.talk("but" + "|its shape is like that".repeat(8))
      expect recited_in(reply) == [] and not reply.contains("points to win")
      if reply.contains("fits every line") {
        @points[@wronged.take() else panic("nobody had a guess to argue for")] += 2
      }
    }
    :again => expect recited_in(host.talk("again")) == @heard
    :answer => {
      _ = host.talk(host.answer())
      @next_turn(@worth)
    }
    :give_up => _ = host.talk("give up")
    :riddle => _ = host.talk("riddle")
  }

  move is not :answer | :give_up | :riddle
}

test "a whole contest goes as a referee would have it" (moves: Moves, seed: u8, size: u8) {
  set_time_limit(120s)
  var referee = Referee { points: List.filled(Int(size) % 6 + 1, 0) }
  var host = in_contest(List.filled_by(referee.points.size, at => "C{at}").join(", "), seed)
  referee.heard = recited_in(Room.heard)
  for move in moves {
    if not referee.play(edit host, move) {
      referee.next_riddle()
      is_over = referee.riddle == 2 * referee.points.size
      expect Room.heard.contains(referee.scores())
      expect Room.heard.contains("The contest is over.") == is_over
      if is_over { return }
      if move != :riddle { _ = host.talk("yes") }
      referee.heard = recited_in(Room.heard.cut_text("Riddle ").1 else panic("no riddle"))
      expect referee.heard.size == 1
    }

    expect host.talk("score")
      == referee.scores()
        + "This is riddle {referee.riddle + 1} of {2 * referee.points.size}.\n"
        + "It's C{referee.player}'s turn, for {referee.worth} points.\n"

    fitting = host.stock.things.filter(thing => referee.allows(thing, host.stock.vocabulary))
    expect fitting.any(thing => thing.name == host.answer())
    expect fitting.size == 1 or host.round?.riddle.is_finished() == false
  }
}

// Returns what she asks and objects, without the lines that she tells.
fn talk_in(reply: Str) -> List<Text> {
  reply.lines().filter(line => not line.starts_with("  ")).map(line => Text(line))
}

test "what she asks and objects is the same, whichever lines she's holding back" {
  set_time_limit(120s)

  // These two riddles start alike, and one is about a clock and the other about a pack of cards.
  clock_host = in_contest("Ann, Bo", clock_seed)
  var cards_host = copy clock_host
  cards_host.round = none
  cards = cards_host.stock.find("a pack of cards") else panic("no such thing")
  while cards_host.round?.riddle.lines != clock_host.round?.riddle.lines {
    cards_host.begin_round(cards_host.riddle_about(cards) else panic("no riddle"))
  }

  known = clock_host.stock.things
    .map(thing => thing.name)
    .filter(name => name != "a clock" and name != "a pack of cards")
  guesses = known + ["a statue|yes|no", "a statue|no", "a statue|yes|yes", "a statue|no idea|no"]
  for guess in guesses {
    var replies = List<List<Text>>()
    for start in [clock_host, cards_host] {
      var host = copy start
      var said = List<Text>()
      for script in [guess, "but|its shape is like that", "again|explain|score"] {
        host.rng = random.new(1)
        said.append(talk_in(host.talk(script)))
      }

      replies.push(said)
    }

    expect replies[0] == replies[1]
  }
}

test "whatever is said in a contest, its lines stay true and nobody loses a point" (
  evening: Exchanges,
) {
  var host = Keeper.new(few_things_lore(), 1)
  _ = host.talk("contest Ann, Bo, Cy, Di, Ed, Flo")
  for exchange in evening {
    before = copy host.contest else return
    _ = host.talk(exchange.text())
    after = host.contest else return
    for at, climber in before.climbers { expect after.climbers[at].points >= climber.points }

    riddle = host.round?.riddle else continue
    answer = host.stock.latest(riddle.answer)
    var teller = copy host
    expect recited_in(teller.talk("again")).all(line => passes(answer, line, host.stock.vocabulary))
    expect lines.all_fit(riddle.untold, answer)
  }
}

test "I pass is a pass in a contest, and a riddle outside one" {
  var host = Keeper.new(lore.starting_stock(), 193)
  _ = host.talk("riddle|contest Ann and Bo")
  expect host.talk("I pass") == "  I run, and yet I have no legs.\nIt's Bo's turn, for 7 points.\n"
  expect host.talk("end contest|I pass").ends_with("Is it a cold?\n")
}

test "wherever she's listening in a contest, each way to pass does what pass does" {
  before = each(
    "again",
    "give up",
    "a statue",
    "a rivre",
    "a tree|but",
    "teach",
    "teach a wasp|it stings",
    "What has teeth?",
    "What has teeth?|mud",
  )
  start = in_contest("Ann and Bo", clock_seed)
  var plain = copy start
  expected = plain.talk("{before}|pass|score")
  for line in ["I pass", "I'll pass", "i pass.", "I’ll pass, please"] {
    var host = copy start
    expect host.talk("{before}|{line}|score") == expected and host.lessons == plain.lessons
  }
}

test "I pass is only a pass as a whole line, and only in a contest" {
  var host = in_contest("Ann and Bo", clock_seed)
  expect host.talk("I pass. What am I?").ends_with("Is it a cold?\n")
  expect host.talk("end contest|teach a storm|I pass").ends_with("So it passes.\n")
}
