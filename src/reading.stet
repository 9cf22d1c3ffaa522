// Reads clues out of sentences such as "What has hands but can't clap?"
part reach, doing

import ./clauses { Clause, Link, Predicate, predicate }
import ./clues { Clue, Kind, Property }
import ./english
import ./things { Fact, Reason, Sense }
import ./vocabulary { Vocabulary }

// A clue, in her own words if she has some that follow from it.
pub data Statement {
  clue: Clue,
  position: Size,     // of its clause, counting those that she couldn't read
  is_contrast: Bool,  // "but" or the like led up to it
  is_hedged: Bool,    // it's only sometimes so
}

// Returns the sense in which the statement gives a thing its property.
pub fn Statement.sense(self, reason: Reason? = none) -> Sense {
  if @is_hedged { return :sometimes }
  if @clue.is_denial { return :surely_not }
  if reason is some(given) { :figuratively(given) } else { :plainly }
}

pub fn Statement.fact(self, reason: Reason? = none) -> Fact {
  // It gives her a line just if it isn't hedged, and that line is the statement's own clue.
  claim every clue: Clue { result.says(clue) == (clue == @clue and not @is_hedged) }

  Fact { property: @clue.property, sense: @sense(reason) }
}

// A clause that she couldn't make a clue of.
pub data Unread { words: Text, may_be_denied: Bool }

pub data Reading { statements: List<Statement> = [], unread: List<Unread> = [] }

pub fn Reading.clues(self) -> List<Clue> { @statements.map(statement => statement.clue) }

// Makes a clue of the words that follow "have", "am" or "look like".
fn complement(kind: Kind, words: [Text], is_denial: Bool) -> Clue? {
  var rest = words, is_denied = is_denial
  while rest.first() is some(word) {
    match word {
      "no" | "not" | "never" | "neither" => is_denied = true
      "i" | "it" | "they" | "got" | "any" | "always" | "still" | "also" | "either" => {}
      else => break
    }

    rest = rest[1..]
  }

  // There's no property in "is not really" or "is certainly not".
  if rest.all(word => word is "really" | "actually" | "literally" | "quite" | "at" | "all")
      or rest.last() is some("not" | "never") {
    return none
  }

  Clue { property: Property { kind, words: english.of_me(rest) }, is_denial: is_denied }
}

// Makes a clue of words that begin with a verb. "Takes up no space" denies "take up space", and
// "weighs nothing" denies "weigh anything".
fn action(words: [Text], is_denial: Bool) -> Clue {
  require words.size > 0

  var rest = copy words[1..]
  opening = rest.first_items(if rest is ["with", "no", ..] { 1 } else { 2 })
  negation = opening.find_where(word => word is "no" | "nothing")
  if negation is some(at) {
    if rest[at] == "no" { _ = rest.remove(at) } else { rest[at] = "anything" }
  }

  phrase = "{english.first_person(words[0])} {english.of_me(rest)}"
  Clue {
    property: Property { kind: :does, words: phrase.trim() },
    is_denial: is_denial or negation is not none,
  }
}

// Reads "staying in a corner" as "stay in a corner", if she knows that.
fn known_gerund(vocabulary: Vocabulary, words: [Text]) -> Clue? {
  root = try (try words.first()).strip_suffix("ing")

  // "Moving" has lost an e, and "running" has doubled its last letter.
  last = root.last_bytes(1)
  undoubled = if root.ends_with(last.repeat(2)) { root.trim_suffix(last) } else { root }
  for verb in [root, "{root}e", undoubled] {
    clue = action([Text(verb)] + words[1..], false)
    if vocabulary.recognizes(clue) { return clue }
  }

  none
}

// Reads what follows "without".
fn lacking(vocabulary: Vocabulary, words: [Text]) -> Clue? {
  if english.gerund_root(try words.first()) is none { return complement(:has, words, true) }
  if known_gerund(vocabulary, words) is some(known) { return known.opposite() }
  action([Text("do"), Text("any")] + words, true)
}

// Whether a clause starts with a verb that she can put into words. If she doesn't know the word, it
// has to have the right ending, and stand where little else could.
fn is_action(vocabulary: Vocabulary, link: Link, said: Predicate, context: Context) -> Bool {
  first = said.words.first() else return false
  if not english.has_verb_form(first) { return false }
  is_third_person = english.is_third_person(first)
  is_known = vocabulary.has_verb(first)
  if said.has_helper { return is_known or not is_third_person }
  if said.is_third_person is some(subject) { return is_known or is_third_person == subject }

  is_in_step = context.is_in_step(first)
  if said.starts_with_verb { return is_known or is_in_step }
  if not is_in_step { return false }
  if context.lists_verbs { return true }
  if role_of(vocabulary, said, context) is some(role) {
    if role != :unsettled or link != :contrast { return role == :doing }
  }

  if is_known { return true }
  has_object = said.words.size > 1
  previous =
    context.previous else return is_third_person and (link == :stop or has_plain_object(said.words))
  if previous.property.kind == :has {
    return link == :contrast
      and not said.is_denial
      and is_third_person == context.subject_is_third_person
      and (has_object or not previous.is_denial)
  }

  // After "eats worms", a word such as "beetles" may be a second object.
  if previous.property.words.has(' ') { return is_third_person and has_object }
  is_third_person or previous.property.kind == :does
}

// Reads a clause that may lean on the one before it, as "a tail" does in "I have a head and a
// tail".
fn continuation(vocabulary: Vocabulary, link: Link, said: Predicate, context: Context) -> Clue? {
  first = try said.words.first()
  if first == "no" { return complement(:has, said.words, true) }

  // "Slowly crawls" is nothing that a thing has or is.
  if english.is_adverb(first)
      and said.words.get(1) is some(next)
      and english.is_third_person(next)
      and (vocabulary.has_verb(next) or has_plain_object(said.words[1..])) {
    return none
  }

  as_before = match context.previous?.property.kind {
    some(:has) if not english.is_preposition(first) => complement(:has, said.words, said.is_denial)
    some(kind) if kind is :is_so | :resembles and not english.is_third_person(first) =>
      complement(kind, said.words, said.is_denial)
    else => none
  }

  if english.is_article(first) { return as_before }

  as_action = if is_action(vocabulary, link, said, context) {
    action(said.words, said.is_denial)
  } else {
    none
  }

  if said.words.size == 1
      and as_before is some(noun)
      and noun.property.kind == :has
      and as_action is some(verb)
      and is_verb_after_all(vocabulary, first, noun, verb) {
    return verb
  }

  // What leans on a clause that she couldn't read is lost with it, as in "was born blind and deaf".
  is_lost = context.previous is none and link != :stop
  as_quality = if is_lost { none } else { complement(:is_so, said.words, said.is_denial) }
  for reading in [as_before, as_action, as_quality] {
    if reading is some(clue) and vocabulary.recognizes(clue) { return clue }
  }

  if known_gerund(vocabulary, said.words) is some(known) { return known.denied_if(said.is_denial) }

  if role_of(vocabulary, said, context) == :unsettled {
    as_action
  } else {
    as_action else as_before
  }
}

// Reads "in trees" as being in place of "in the sea" in "never lives in the sea or in trees", and
// likewise for a phrase that starts with an article.
fn other_phrase(previous: Property, said: Predicate) -> Clue? {
  first = try said.words.first()
  words = english.words(previous.words)
  at = try words.find_last_where(word => {
    (english.is_article(word) and english.is_article(first))
      or (english.is_preposition(word) and english.is_preposition(first))
  })

  if at == 0 or said.starts_with_verb {
    none
  } else {
    action(words[..at] + said.words, said.is_denial)
  }
}

// Reads one word of a list as being in place of the word before it, as "fish" is in "never eats
// meat or fish". Returns none if it may be a verb.
fn other_item(vocabulary: Vocabulary, said: Predicate, context: Context) -> Clue? {
  word = try said.words.first()
  previous = (try context.previous).property
  if previous.kind == :does and said.words.size > 1 { return other_phrase(previous, said) }
  if said.words.size > 1 { return none }

  is_further_verb = (vocabulary.has_verb(word) or context.lists_verbs)
    and english.is_third_person(word) == context.verb_is_third_person
    and (context.denial is none or context.governs_verbs or previous.kind == :does)
  if is_further_verb or said.starts_with_verb { return none }
  if previous.kind == :does {
    (start, some(_)) = previous.words.cut_last(' ') else return none
    return action(english.words("{start} {word}"), said.is_denial)
  }

  is_gerund = previous.kind == :is_so and known_gerund(vocabulary, said.words) is not none
  if context.denial is none or is_gerund { return none }
  complement(previous.kind, said.words, said.is_denial)
}

// Reads "a donkey" as "like a donkey" in "is like a horse or a donkey".
fn other_image(said: Predicate, context: Context) -> Clue? {
  (start, _) = try (try context.previous).property.likeness()
  if said.starts_with_verb or not english.is_article(try said.words.first()) { return none }
  complement(:is_so, english.words(start) + said.words, said.is_denial)
}

fn read_clause(vocabulary: Vocabulary, clause: Clause, said: Predicate, context: Context) -> Clue? {
  if clause.is_unclear { return none }
  if clause.link == :lack { return lacking(vocabulary, clause.words) }
  if said.is_about_you or clause.is_about_you {
    if not english.has_verb_form(try said.words.first()) { return none }
    return action([Text("let"), Text("you")] + said.words, said.is_denial)
  }

  if other_image(said, context) is some(clue) { return clue }
  if clause.is_listed {
    if context.denial == :without and not said.starts_with_verb {
      return lacking(vocabulary, said.words)
    }

    if other_item(vocabulary, said, context) is some(clue) { return clue }
  }

  words = said.words
  match words {
    [] => none
    ["have" | "has", ..] | ["is", "got", ..] => complement(:has, words[1..], said.is_denial)
    ["look" | "looks", "like", ..] => complement(:resembles, words[2..], said.is_denial)
    ["look" | "looks", "nothing", "like", ..] => complement(:resembles, words[3..], true)
    ["resemble" | "resembles", ..] => complement(:resembles, words[1..], said.is_denial)
    ["am" | "is" | "are" | "be", ..] => complement(:is_so, words[1..], said.is_denial)
    ["my" | "its" | "if" | "when" | "where" | "how" | "why" | "in" | "on" | "by" | "for", ..] =>
      none
    _ if said.starts_with_verb => {
      if is_action(vocabulary, clause.link, said, context) {
        action(words, said.is_denial)
      } else {
        none
      }
    }
    else => continuation(vocabulary, clause.link, said, context)
  }
}

pub fn read(vocabulary: Vocabulary, text: Str, is_lesson: Bool = false) -> Reading {
  var reading = Reading {}, context = Context {}
  var first_in_reach = 0  // of the statements that a trailing hedge would cover
  for position, clause in clauses.split(vocabulary, text, is_lesson) {
    is_attached = context.attach(vocabulary, clause)
    if not is_attached { first_in_reach = reading.statements.size }
    if context.read(vocabulary, clause) is some(clue) {
      reading.statements.push(Statement {
        clue: vocabulary.reworded(clue),
        position,
        is_contrast: clause.link is :contrast | :lack,
        is_hedged: context.is_hedged or context.is_choice or clause.is_conditional,
      })
    } else {
      may_be_denied = context.denial is not none
      reading.unread.push(Unread { words: clause.words.join(" "), may_be_denied })
    }

    if clause.hedge == :trailing {
      for edit statement in reading.statements[first_in_reach..] { statement.is_hedged = true }
      first_in_reach = reading.statements.size
    }
  }

  reading
}
