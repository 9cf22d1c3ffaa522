// The hut keeper, who takes each thing that the player says in turn.
part asking, answering, judging, arguing, teaching, solving, learning, memory, describing, scoring

import random { Rng }
import ./brackets
import ./clauses
import ./clues { Clue, Contradiction, Property }
import ./contests { Contest, Turn }
import ./english
import ./hedges
import ./lines { Line, Verdict }
import ./notebook
import ./prompts { Interruption }
import ./queries
import ./reading { Reading, Statement }
import ./replies
import ./requests { Command, ContestFlag, Occasion, Request }
import ./riddles { Riddle }
import ./room { Ending, Room }
import ./solver
import ./stock { Lesson, Stock }
import ./subjects
import ./things { Fact, Name, Reason, Sense, Thing, is_true }
import ./vocabulary { Vocabulary }

pub type Keeper {
  lore: Stock,  // what she knew before any lesson
  lessons: List<Lesson>,
  stock: Stock,  // the two together
  notebook_path: Path?,
  pub readonly has_lost_notes: Bool = false,
  rng: Rng,
  round: Round? = none,         // her riddle that's waiting for an answer
  last_riddle: Riddle? = none,  // the last one whose answer is out
  asked: Set<Text> = Set(),     // the answers that she has used
  contest: Contest? = none,
  solved: Size = 0,
  has_offered_argument: Bool = false,
}
  // She knows just what she'd know if she started afresh with the same lessons in her notebook.
  claim replayed(@lore, @lessons) is some(expected) and identical(@stock, expected)

  // Nothing that she learns or forgets makes her open riddle untrue.
  claim if @round is some(round) { round.riddle.is_true_in(@stock) }

  // She only holds lines back in a contest.
  claim if @round is some(round) and @contest is none { round.riddle.is_finished() }

// Fails if there's a notebook that can't be read, since going on might overwrite it.
pub fn Keeper.new(take lore: Stock, seed: Int, take notebook_path: Path? = none) -> Keeper {
  claim if succeeds {
    identical(result.lore, lore) and match notebook_path {
      some(_) => notebook.read returned result.lessons
      none => result.lessons.is_empty()
    }
  }

  lessons = if notebook_path is some(path) { notebook.read(path) } else { [] }
  Keeper { stock: with_lessons(lore, lessons), lore, lessons, notebook_path, rng: random.new(seed) }
}

const help_lines: List<Text> = [
  "a river: guess, in any words you like",
  "does it swim? is it alive?: ask one thing about my answer",
  "but ...: argue for the guess that I've just turned down",
  "hint: hear another line",
  "again: hear the riddle again",
  "give up: hear the answer",
  "explain: hear the last riddle's double meanings",
  "riddle: have a new riddle",
  "contest Ann, Bo and Cy: take turns for points, a line at a time",
  "pass: give up your turn in a contest, and hear another line",
  "score: hear how the contest stands",
  "end contest: stop it early",
  "What has ...?: ask me a riddle",
  "my turn: ask me one of several lines",
  "teach an oar: tell me about a thing",
  "undo: take back a line while you're teaching me",
  "about a clock: hear what I know of a thing",
  "forget the oar: take back what I was taught of it",
  "things: hear what's in my stock",
  "goodnight: go to bed",
]

fn Keeper.one_of(edit self, phrases: [Str]) -> Text { phrases[@rng.below(phrases.size)] }

fn show_help() {
  Room.say("Here's what you can say to me.")
  for line in help_lines { Room.recite(line) }
}

fn Keeper.nudge(self) {
  Room.say(
    if @round is none {
      `Say "riddle" for one of mine, or "help" for what else we can do.`
    } else {
      `My riddle still stands. Have a guess, or say "hint", "again", "give up" or "help".`
    }
  )
}

fn Keeper.obey(edit self, command: Command) {
  claim @has_told_fairly(old @round)
  claim @keeps_scores_of(old @contest)

  // A pass takes a turn, and nothing else does but what ends a riddle.
  claim match command {
    :pass | :hint if old @round is not none => @has_counted(:pass, old @contest)
    :riddle | :give_up | :end_contest => true
    else => old @contest is none or @contest == old @contest
  }

  match command {
    :riddle => @ask_new_riddle()
    :hint => @give_hint()
    :repeat => @repeat_riddle()
    :give_up => @give_answer()
    :explain => @explain_last_riddle()
    :help => show_help()
    :quit => fail Ending.goodnight
    :teach(name) => @take_lesson(name)
    :describe(name) => @describe(name)
    :list => @list_things()
    :pose => @solve(hear_verse())
    :forget(name) => @forget(name)
    :contest(names) => @start_contest(names)
    :pass => if @contest is none { say_how_to_start() } else { @give_hint() }
    :score => @tell_score()
    :end_contest => @end_contest()
  }
}

fn Keeper.respond(edit self, request: Request) {
  claim if request is :guess(name) { Keeper.take_guess(_, name) called }
  claim if request is :objection(text) { Keeper.hear_objection(_, text) called }
  claim if request is :question(statement) { Keeper.answer_question(_, statement) called }

  // Nothing else wins a riddle.
  claim request is :guess(_) | :objection(_) or @solved == old @solved
  claim @has_told_fairly(old @round)

  // Nor does anything else score. Only a command or a question, besides, can take a turn.
  claim match request {
    :guess(_) | :objection(_) => true
    :command(_) | :question(_) => @keeps_scores_of(old @contest)
    else => @contest == old @contest
  }

  match request {
    :command(command) => @obey(command)
    :guess(name) => @take_guess(name)
    :question(statement) => @answer_question(statement)
    :yes => if @round is none { @ask_new_riddle() } else { @nudge() }
    :objection(text) => @hear_objection(text)
    :own_riddle(verse) => @solve(verse)
    :no | :stuck | :never_mind => @nudge()
    :small_talk => Room.say(@one_of(["She nods, and feeds the stove.", "She tops up your mug."]))
    :unclear => {
      Room.say("The wind took that one.")
      @nudge()
    }
  }
}

// Returns what the player asks for in their next line that isn't blank.
fn hear_request(stock: Stock) -> Request {
  loop {
    line = room.listen()
    if not line.is_blank() { return queries.request_in(stock, line) }
  }
}

fn Keeper.converse(edit self) {
  var waiting: Request? = none  // what the player broke off a question to ask for
  loop {
    with Occasion = ContestFlag { is_on: @contest is not none } {
      request = waiting.take() else hear_request(@stock)
      @respond(request) catch Interruption(interruption) {
        waiting = interruption.request
        if waiting is none { Room.say("We'll let it drop.") }
      }
    }

    if waiting is none { @call_turn() }
  }
}

fn Keeper.say_goodnight(edit self) {
  if @contest is not none { @end_contest() }
  if @round is some(round) {
    Room.say("I won't have you lie awake over it. It was {round.riddle.answer.name}.")
  }

  if @solved > 0 {
    Room.say("That's {@solved.with_noun("riddle", "riddles")} of mine solved tonight.")
  }

  if @notebook_path is none and not @lessons.is_empty() {
    Room.say("(She'll have forgotten your lessons by morning. To keep them, use --notebook FILE.)")
  }

  Room.say("She banks the stove and takes the lantern. Goodnight.")
}

// Talks until the player leaves. Fails if their input can't be read.
pub fn Keeper.keep_evening(edit self) {
  // She learns nothing but what she has just been told: a statement, an answer or an argument.
  claim before take_fact(_, _, fact) {
    last Statement.fact returned fact
      or last prompts.whether(_, fact.property) returned some(fact.sense)
      or last prompts.in_what_way(_, _, fact.property) returned some(fact.sense)
      or last prompts.convince_me(_, _, fact.property) returned some(fact.sense)
      or (last Keeper.sense_argued(_, _, _, clue) returned some(fact.sense)
        and clue.property == fact.property)
  }

  claim never uses Thing.learn except [take_fact, Stock.learn]
  claim never uses Stock.learn except [Keeper.remember, with_lessons]

  Room.say(
    "Snow is up to the shutters, and nobody is going anywhere. The keeper puts another log in the "
      + "stove and pulls up her chair."
  )
  Room.say(`Riddles, then. Guess as often as you like, and say "help" if you're lost.`)
  Room.say(`To take turns and keep score, say "contest" and your names.`)
  @ask_new_riddle()
  @converse() catch Ending.goodnight { @say_goodnight() }
}
