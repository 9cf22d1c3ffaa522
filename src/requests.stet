// Works out what the player wants from a line that they've typed.
import ./clauses
import ./english
import ./reply_words
import ./things { Name }

// What the player may ask for at any time, even when she's waiting for a yes or a no.
pub type Command =
  | riddle
  | hint
  | repeat
  | give_up
  | explain
  | pose
  | teach(Name?)
  | describe(Name)
  | list
  | forget(Name)
  | contest(names: Text)
  | pass
  | score
  | end_contest
  | help
  | quit

pub type Request =
  | command(Command)
  | guess(Name)
  | question(statement: Text)  // put as a lesson would have it, such as "it does swim"
  | objection(Text)
  | own_riddle(Text)
  | yes
  | no
  | stuck
  | never_mind
  | small_talk
  | unclear

// "I pass" is a command only in a contest, and may come at any depth of her questions. This port
// saves each of them from passing that down.
pub port Occasion {
  is_contest() -> Bool
}

pub data ContestFlag { is_on: Bool }

pub ContestFlag is Occasion {
  fn is_contest(self) -> Bool { @is_on }
}

// Anything longer, not counting its article, is taken for a sentence.
pub const max_name_words = 5

// Returns what follows the first of these phrases that `text` starts with.
pub fn after_any(text: Str, phrases: Str) -> Str? {
  for phrase in phrases.split('|') {
    if text.strip_prefix(phrase) is some(rest) and (rest.is_empty() or rest.starts_with(" ")) {
      return rest.trim()
    }
  }

  none
}

pub fn is_any(text: Str, phrases: Str) -> Bool { phrases.split('|').has(text) }

pub fn plain_words(line: Str) -> Text { english.words(line).join(" ") }

// Returns the end of a line that has these plain words, with the commas that hold its lists
// together.
pub fn as_typed(line: Str, rest: Str) -> Text {
  var typed = line
  loop {
    said = plain_words(typed)
    if said.starts_with(rest) { return typed }
    if said.size < rest.size { return rest }
    typed = typed.cut(' ').1 else return rest
  }
}

const guess_openers =
  "is it|it is|it was|are you|you are|you're|maybe|perhaps|probably|i think|i guess|"
    + "guess|how about|what about|the answer is|the answer was|could it be|it must be|my guess is|no"

// Finds the name in a line such as "Is it a river?". A bare noun gets "the", which suits any noun.
pub fn name_in(line: Str) -> Name? {
  said = plain_words(line)
  var rest = said[..]
  while after_any(rest, guess_openers) is some(shorter) { rest = shorter }

  words = rest.words().list()
  first = try words.first()
  size = english.without_article(rest).words().count()
  if size > max_name_words or words.has("or") or words.has("nor") { return none }
  if words.any(word => word is "i" | "it" | "you" | "is" | "has" | "what" | "not") { return none }
  if not english.is_article(first) { return Name.of("the {rest}") }
  if words.size == 1 { none } else { Name.of(rest) }
}

fn command_in(said: Str) -> Command? {
  if is_any(said, "riddle|a riddle|another|another one|another riddle|next|new riddle|ask me one") {
    return :riddle
  }

  if is_any(said, "hint|a hint|give me a hint|clue|more|another line") { return :hint }
  if is_any(said, "again|repeat|say it again|say again") { return :repeat }
  if is_any(said, "give up|i give up|we give up|tell me|answer|what is it") { return :give_up }
  if is_any(said, "explain|why|how so") { return :explain }
  if is_any(said, "my turn|my riddle|pose|i have a riddle|i have one|i have got one") {
    return :pose
  }

  if is_any(said, "things|list|stock|what do you know") { return :list }
  if said == "pass" { return :pass }
  if said == "score" { return :score }
  if said == "end contest" { return :end_contest }
  if is_any(said, "help|rules") { return :help }
  if is_any(said, "quit|exit|bye|goodbye|goodnight|good night") { return :quit }
  if after_any(said, "teach you about|teach you|teach|learn") is some(rest) {
    return :teach(name_in(rest))
  }

  if after_any(said, "about|tell me about|describe") is some(rest) {
    return :describe(try name_in(rest))
  }

  :forget(try name_in(try after_any(said, "forget about|forget")))
}

// Returns what follows "contest" as it was typed, since the names need their capitals and commas.
fn climbers_in(line: Str) -> Text {
  at = line.lower_ascii().bytes.find_bytes("contest") else return ""
  names = line[at + "contest".size..].trim_chars(ascii_set(" \t:.!?"))
  (before, some(last)) = names.cut_last(' ') else return names
  if plain_words(last) == "please" { before.trim().trim_suffix(",") } else { names }
}

pub fn without_please(line: Str) -> Text {
  plain_words(line).trim_prefix("please ").trim_suffix(" please")
}

// This finds no questions, since it takes her stock to tell one from a guess.
pub fn parse(line: Str) -> Request {
  said = without_please(line)
  if said.is_empty() {
    return if line.trim() == "?" { :command(:help) } else { :unclear }
  }

  if is_any(said, "never mind|nevermind|cancel|stop|forget it") { return :never_mind }
  if is_any(said, "i pass|i'll pass") and Occasion.is_contest() { return :command(:pass) }
  if command_in(said) is some(command) { return :command(command) }
  if after_any(said, "contest") is some(rest) {
    return :command(:contest(if rest.is_empty() { "" } else { climbers_in(line) }))
  }

  if is_any(said, reply_words.yeses) or is_any(said, "ok|okay|go on") { return :yes }
  if is_any(said, reply_words.noes) or said == "no thanks" { return :no }
  if is_any(said, reply_words.doubts) { return :stuck }
  if is_any(said, "hello|hi|thanks|thank you|hm|hmm|oh|ah|ha|nice|good one") { return :small_talk }
  if after_any(said, "but|argue|objection|i object|unfair|that fits|it fits") is not none {
    return :objection(line.trim())
  }

  if after_any(said, "my riddle|my turn|pose|riddle me this") is some(rest) {
    return :own_riddle(
      if line.cut(':').1 is some(verse) { Text(verse) } else { as_typed(line, rest) }
    )
  }

  if clauses.asks_what_it_is(line) { return :own_riddle(line) }
  if name_in(line) is some(name) { return :guess(name) }
  if after_any(said, "what|i|it has|it is|the more|you can") is not none
      and after_any(said, "i think|i guess|what about") is none {
    return :own_riddle(line)
  }

  :unclear
}

test "a guess may be put in many ways" {
  line =
    each("a river", "Is it a RIVER?", "it's a river!", "I think it is a river", "maybe a river")
  expect parse(line) == :guess("a river")
}

expect parse("I think it's probably a river") == :guess("a river")
expect parse("river") == :guess("the river") and parse("a river or a road") == :unclear
expect parse("I give up.") == :command(:give_up) and parse("Hint, please") == :command(:hint)
expect parse("teach an oar") == :command(:teach("an oar"))
expect parse("teach") == :command(:teach(none)) and parse("teacher") == :guess("the teacher")
expect parse("butter") == :guess("the butter") and parse("But it has!") == :objection("But it has!")
expect parse("What has teeth?") == :own_riddle("What has teeth?")
expect parse("I run") == :own_riddle("I run") and parse("I don't know") == :stuck

expect parse(each("contest Ann, Bo", "Please, CONTEST: Ann, Bo!", "contest Ann, Bo, please."))
  == :command(:contest("Ann, Bo"))

expect parse(each("contest", "Contest, please")) == :command(:contest(""))
expect parse("a pass") == :guess("a pass") and parse("contestant") == :guess("the contestant")
expect parse("") == :unclear and parse("the") == :unclear

test "each name that she gives a thing can be guessed" (picks: [u8; 7]) {
  words: List<Str> = ["a", "the", "pair", "of", "old", "boots", "maybe", "guess", "2.5", "cat's"]
  said = picks.first_items(each(1..=7)).map(pick => words[Int(pick) % words.size]).join(" ")
  name = name_in(said) else return
  expect parse(name) == :guess(name) and parse("Is it {name}?") == :guess(name)
}
