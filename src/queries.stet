// Reads a question that the player asks about her answer, such as "Does it have legs?"
import ./clues { Clue, Property }
import ./english
import ./reading
import ./requests { Request }
import ./stock { Stock }
import ./vocabulary { Vocabulary }

// Whether she knows things to be so. She has "water" as a way to say "made of water", but a name or
// a material only counts once she knows of a thing that is so.
fn is_known_quality(stock: Stock, words: Str) -> Bool {
  property = Property { kind: :is_so, words }
  if property.likeness() is not none { return stock.vocabulary.recognizes(Clue { property }) }
  if not stock.vocabulary.has_wording(property) { return false }

  is_noun = stock.has_name(words)
    or stock.vocabulary.has_wording(Property { kind: :is_so, words: "made of {words}" })
  not is_noun or stock.things.any(thing => thing.fits(Clue { property }))
}

// Whether what follows "is it" describes a thing, and doesn't name one as "old age" does.
pub fn describes(stock: Stock, phrase: [Text]) -> Bool {
  rest = if phrase is ["not" | "no" | "never", ..] { phrase[1..] } else { phrase }
  if rest is ["made", "of", ..] { return true }
  if rest.is_empty() or english.is_article(rest[0]) { return false }

  words = rest[..rest.find_where(word => word is "and" | "or" | "nor" | "but") else rest.size]
  if is_known_quality(stock, english.of_me(words)) { return true }

  end = words.find_where(word => {
    not english.is_everyday_adjective(word) and not is_known_quality(stock, word)
  }) else return not words.is_empty()

  end > 0 and (english.is_preposition(words[end]) or english.is_adverb(words[end]))
}

// Turns "does it swim" into "it does swim", and "aren't you cold" into "i am not cold". Returns
// none if the words are no question.
fn as_statement(stock: Stock, words: [Text]) -> Text? {
  verb = try words.first()
  denial = if words.get(1) == "not" { words[1..2] } else { words[..0] }
  subject = try words.get(1 + denial.size)
  asked = denial + words[2 + denial.size..]
  rest = if subject == "you" { english.as_answered(asked) } else { asked }
  opening = match (verb[..], subject[..]) {
    ("does" | "can", "it") => "it {verb}"
    ("do", "it") if denial.size > 0 => "it does"  // "Doesnt" is spelled out as "do not".
    ("do", "you") => "i do"
    ("is", "it") if describes(stock, rest) => "it is"
    ("are", "you") if describes(stock, rest) => "i am"
    else => return none
  }

  "{opening} {rest.join(" ")}"
}

// Works out what the player wants, when she isn't waiting for a lesson or an answer.
pub fn request_in(stock: Stock, line: Str) -> Request {
  request = requests.parse(line)
  if request is :guess(_) | :unclear
      and as_statement(stock, english.words(requests.without_please(line))) is some(statement) {
    return :question(statement)
  }

  request
}

// What a question asks. The clue is a denial if it's put as "Is it silent?" is.
pub data Query {
  clue: Clue,
  asks_more: Bool,  // than that the thing has the property, such as how many it has or how seldom
}

// Whether a clue is a yes or a no to the question. "I have no legs" is a no to "Does it have six
// legs?", but "I have legs" is neither.
pub fn Query.is_settled_by(self, clue: Clue) -> Bool {
  clue.property == @clue.property and (clue.is_denial or not @asks_more)
}

// Returns none unless the statement is of one thing, in words that leave a yes or a no plain.
pub fn read(vocabulary: Vocabulary, statement: Str) -> Query? {
  words = english.words(statement)
  if words.any(word => word is "not" | "no" | "never" | "or") { return none }

  heard = reading.read(vocabulary, statement, is_lesson: true)
  [asked] = heard.statements else return none
  if not heard.unread.is_empty() { return none }

  kept = english.words(asked.clue.property.words)
  has_lost_count =
    words.has("have") and words.any(word => english.is_quantity(word) and not kept.has(word))

  // What moves may still be motionless at times.
  is_of_degree = (asked.is_hedged and asked.clue.is_denial)
    or words.any(word => word is "rarely" | "seldom" | "hardly")
  Query { clue: asked.clue, asks_more: has_lost_count or is_of_degree }
}
