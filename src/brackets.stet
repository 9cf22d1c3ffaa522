// Reads a line of a lesson, with the explanations that it gives in brackets or after "because".
import ./clauses
import ./english
import ./reading { Reading }
import ./replies
import ./subjects
import ./things { Name, Reason }
import ./vocabulary { Vocabulary }

// What a line says, and the explanation that follows each statement, by its position.
pub data Explained { heard: Reading, reasons: Map<Int, Reason> }

fn unfollowed(line: Str) -> Explained {
  unread = reading.Unread { words: line.trim(), may_be_denied: true }
  Explained { heard: Reading { unread: [unread] }, reasons: Map() }
}

// Reads a line such as "it has keys (the black and white kind) but never opens a lock".
pub fn read(vocabulary: Vocabulary, names: [Name], line: Str) -> Explained {
  if line.count("?") > if clauses.asks_what_it_is(line) { 1 } else { 0 } { return unfollowed(line) }

  bracketed = line.replace(" because ", " (")
  var said = "", reasons = Map<Int, Reason>(), asides = List<Text>()
  for at, part in bracketed.split_text("(") {
    if at == 0 {
      said = part
      continue
    }

    (aside, rest) = part.cut(')')
    asides.push(aside)
    if replies.is_hedged(aside) {
      said.add(" sometimes")
    } else if replies.reason_in(aside) is some(reason) {
      so_far = reading.read(vocabulary, subjects.with_pronouns(names, said))
      reasons[so_far.statements.size + so_far.unread.size - 1] = reason
    }

    said.add(" {rest else ""}")
  }

  var heard = reading.read(vocabulary, subjects.with_pronouns(names, said), is_lesson: true)
  asides.extend(heard.unread.map(unread => unread.words))
  has_bare_denial = asides.any(aside => replies.is_bare_denial(aside))
  for edit statement in heard.statements {
    given = reasons.get(statement.position)
    if statement.clue.is_denial {
      if clauses.is_condition(english.words(given else "")) { statement.is_hedged = true }
      continue
    }

    // She can't tell how much of the line a "not really" takes back.
    if has_bare_denial { return unfollowed(line) }
    reason = given else continue
    sense = replies.sense_explained(vocabulary, reason, statement.clue.property)
      else return unfollowed(line)
    if sense == :sometimes { statement.is_hedged = true }
  }

  Explained { heard, reasons }
}
