// Reads clues out of sentences such as "What has hands but can't clap?"
import ./clauses { Clause, Link, Predicate, predicate }
import ./clues { Clue, Kind, Property }
import ./english
import ./vocabulary { Vocabulary }

// A clue, in her own words if she knows it. `is_contrast` says that "but" or the like led up to it.
pub data Statement { clue: Clue, is_contrast: Bool }

// `unread` has the clauses that she couldn't make a clue of.
pub data Reading { statements: List<Statement> = [], unread: List<Text> = [] }

pub fn Reading.clues(self) -> List<Clue> { @statements.map(statement => statement.clue) }

// Makes a clue of the words that follow "have", "am" or "look like".
fn complement(kind: Kind, words: [Text], is_denial: Bool) -> Clue? {
  var rest = words, is_denied = is_denial
  while rest.first() is some(word) {
    match word {
      "no" | "not" | "never" | "neither" => is_denied = true
      "got" | "any" | "always" | "still" | "also" => {}
      else => break
    }

    rest = rest[1..]
  }

  if rest.is_empty() { return none }
  Clue { property: Property { kind, words: english.of_me(rest) }, is_denial: is_denied }
}

// Makes a clue of words that begin with a verb. "Takes up no space" denies "take up space", and
// "weighs nothing" denies "weigh anything".
fn action(words: [Text], is_denial: Bool) -> Clue {
  require words.size > 0

  var rest = copy words[1..]
  negation = rest.first_items(2).find_where(word => word is "no" | "nothing")
  if negation is some(at) {
    if rest[at] == "no" { _ = rest.remove(at) } else { rest[at] = "anything" }
  }

  phrase = "{english.first_person(words[0])} {english.of_me(rest)}"
  Clue {
    property: Property { kind: :does, words: phrase.trim() },
    is_denial: is_denial or negation is not none,
  }
}

// Reads "staying in a corner" as "stay in a corner", if she knows that.
fn known_gerund(vocabulary: Vocabulary, words: [Text]) -> Clue? {
  root = try (try words.first()).strip_suffix("ing")

  // "Moving" has lost an e, and "running" has doubled its last letter.
  for verb in [root, "{root}e", root.first_bytes(max(root.size - 1, 0))] {
    if vocabulary.meaning(action([Text(verb)] + words[1..], false)) is some(known) { return known }
  }

  none
}

// Reads what follows "without".
fn lacking(vocabulary: Vocabulary, words: [Text]) -> Clue? {
  root = (try words.first()).strip_suffix("ing") else return complement(:has, words, true)
  if not root.bytes.any(c => c is 'a' | 'e' | 'i' | 'o' | 'u' | 'y') {
    return complement(:has, words, true)  // It's a noun, such as "wing" or "string".
  }

  if known_gerund(vocabulary, words) is some(known) { return known.opposite() }
  action([Text("do"), Text("any")] + words, true)
}

// Reads a clause that may lean on the one before it, as "a tail" does in "I have a head and a
// tail".
fn continuation(vocabulary: Vocabulary, link: Link, said: Predicate, previous: Kind?) -> Clue? {
  first = try said.words.first()
  as_action = action(said.words, said.is_denial)
  as_before = if previous is some(kind) and kind != :does {
    complement(kind, said.words, said.is_denial)
  } else {
    none
  }

  if first == "no" { return complement(:has, said.words, true) }
  if english.is_article(first) { return as_before }

  for reading in [as_before, as_action, complement(:is_so, said.words, said.is_denial)] {
    if reading is some(clue) and vocabulary.meaning(clue) is not none { return clue }
  }

  if known_gerund(vocabulary, said.words) is some(known) {
    return if said.is_denial { known.opposite() } else { known }
  }

  is_third_person = english.first_person(first) != first
  is_verb = vocabulary.has_verb(first) or match previous {
    some(:has) => link == :contrast
    some(:does) => true
    else => is_third_person
  }

  if is_verb { as_action } else { as_before }
}

fn read_clause(vocabulary: Vocabulary, clause: Clause, previous: Clue?) -> Clue? {
  carries_denial = clause.link == :alternative and previous is some(before) and before.is_denial
  if clause.link == :lack or (carries_denial and clause.words[0].ends_with("ing")) {
    return lacking(vocabulary, clause.words)
  }

  var said = predicate(clause.words)
  if carries_denial { said.is_denial = true }

  words = said.words
  match words {
    [] => none
    ["have" | "has", ..] => complement(:has, words[1..], said.is_denial)
    ["look" | "looks" | "am" | "is", "like", ..] =>
      complement(:resembles, words[2..], said.is_denial)
    ["look" | "looks", "nothing", "like", ..] => complement(:resembles, words[3..], true)
    ["am" | "is", "shaped", "like", ..] => complement(:resembles, words[3..], said.is_denial)
    ["resemble" | "resembles", ..] => complement(:resembles, words[1..], said.is_denial)
    ["am" | "is" | "are" | "be", ..] => complement(:is_so, words[1..], said.is_denial)
    ["you", ..] => {
      inner = predicate(words[1..])
      if inner.words.is_empty() { return none }
      action([Text("let"), Text("you")] + inner.words, inner.is_denial)
    }
    ["my" | "its" | "if" | "when" | "where" | "how" | "why" | "in" | "on" | "by" | "for", ..] =>
      none
    _ if said.starts_with_verb => {
      if english.is_article(words[0]) { none } else { action(words, said.is_denial) }
    }
    else => continuation(vocabulary, clause.link, said, previous?.property.kind)
  }
}

pub fn read(vocabulary: Vocabulary, text: Str) -> Reading {
  var reading = Reading {}, previous: Clue? = none
  for clause in clauses.split(text) {
    previous = read_clause(vocabulary, clause, previous)
    if previous is some(clue) {
      is_contrast = clause.link is :contrast | :lack
      reading.statements.push(Statement { clue: vocabulary.meaning(clue) else clue, is_contrast })
    } else {
      reading.unread.push(clause.words.join(" "))
    }
  }

  reading
}
