// Reads a question that the player asks about her answer, such as "Does it have legs?"
import ./clues { Clue }
import ./english
import ./reading
import ./requests { Request }
import ./vocabulary { Vocabulary }

// Turns "does it swim" into "it does swim", and "don't you swim" into "i do not swim".
fn as_statement(words: [Text]) -> Text? {
  verb = try words.first()
  denial = if words.get(1) == "not" { words[1..2] } else { words[..0] }
  subject = try words.get(1 + denial.size)
  rest = denial + words[2 + denial.size..]

  // "Doesnt" is spelled out as "do not".
  if subject == "it" and (verb is "does" | "can" or (verb == "do" and denial.size > 0)) {
    return "it {verb} {rest.join(" ")}"
  }

  if subject == "you" and verb == "do" { return "i do {english.as_answered(rest).join(" ")}" }
  none
}

// Works out what the player wants, when she isn't waiting for a lesson or an answer.
pub fn request_in(line: Str) -> Request {
  request = requests.parse(line)
  if request is :guess(_) | :unclear
      and as_statement(english.words(requests.without_please(line))) is some(statement) {
    return :question(statement)
  }

  request
}

// What a question asks. The clue is a denial if it's put as "Is it silent?" is.
pub data Query {
  clue: Clue,
  asks_more: Bool,  // than that the thing has the property, such as how many it has or how seldom
}

// Whether a clue is a yes or a no to the question. "I have no legs" is a no to "Does it have six
// legs?", but "I have legs" is neither.
pub fn Query.is_settled_by(self, clue: Clue) -> Bool {
  clue.property == @clue.property and (clue.is_denial or not @asks_more)
}

// Returns none unless the statement is of one thing, in words that leave a yes or a no plain.
pub fn read(vocabulary: Vocabulary, statement: Str) -> Query? {
  words = english.words(statement)
  if words.any(word => word is "not" | "no" | "never" | "or") { return none }

  heard = reading.read(vocabulary, statement, is_lesson: true)
  [asked] = heard.statements else return none
  if not heard.unread.is_empty() { return none }

  kept = english.words(asked.clue.property.words)
  has_lost_count =
    words.has("have") and words.any(word => english.is_quantity(word) and not kept.has(word))

  // What moves may still be motionless at times.
  is_of_degree = (asked.is_hedged and asked.clue.is_denial)
    or words.any(word => word is "rarely" | "seldom" | "hardly")
  Query { clue: asked.clue, asks_more: has_lost_count or is_of_degree }
}
