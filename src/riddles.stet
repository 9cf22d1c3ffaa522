// Composes riddles. Taste only decides the order in which lines are tried, and the rules decide
// which of them are used.
import random { Rng }
import unicode
import ./clues { Clue, Property }
import ./english
import ./lines { Line, all_fit }
import ./stock { Stock, name_key }
import ./things { Name, Thing, is_true }
import ./vocabulary { Vocabulary }

const opening_contradictions = 2
const opening_lines = 3

pub type Riddle {
  pub readonly answer: Thing,
  pub readonly lines: List<Line>,        // in the order told, and all that a guess is judged by
  pub readonly untold: List<Line> = [],  // those that she's holding back in a contest
}
  // She never lies in a riddle.
  claim every line in @lines { line.is_true_of(@answer) }
  claim every line in @untold { line.is_true_of(@answer) and line.clues().size > 0 }

pub fn Riddle.is_finished(self) -> Bool { @untold.is_empty() }

// Whether this is as she composes a riddle: whole, and with a clue in every line.
pub spec fn Riddle.is_fresh(self) -> Bool {
  @is_finished() and @lines.size > 0 and every line in @lines { line.clues().size > 0 }
}

// Holds back all but the first line.
pub fn Riddle.hold_back(edit self) {
  proved require @is_fresh()
  claim identical(@answer, old @answer) and @lines.size == 1 and @lines + @untold == old @lines

  @untold = @lines.split_off(1)
}

fn Riddle.tell_untold(edit self, at: Size) {
  require at < @untold.size

  @lines.push(@untold.remove(at))
}

// Whether this is the earlier riddle, perhaps with further lines, and with more that she has since
// learned of its answer. A finished one stays finished.
pub spec fn Riddle.grew_from(self, earlier: Riddle) -> Bool {
  @answer.grew_from(earlier.answer)
    and @lines.size >= earlier.lines.size
    and @untold.size <= earlier.untold.size
    and every at, line in earlier.lines { @lines[at] == line }
}

// The same, with its answer just as it was.
pub spec fn Riddle.goes_on_from(self, earlier: Riddle) -> Bool {
  identical(@answer, earlier.answer) and @grew_from(earlier)
}

// Whether the stock has the answer, with all that was true of it when the riddle was composed.
pub spec fn Riddle.is_true_in(self, stock: Stock) -> Bool {
  any thing in stock.things { thing.grew_from(@answer) }
}

pub spec fn Riddle.has_one_answer_in(self, stock: Stock) -> Bool {
  @is_true_in(stock)
    and every thing in stock.things { all_fit(@lines, thing) == (thing.name == @answer.name) }
}

// Whether she may tell the riddle as it stands. Until it's finished, other things may fit it too.
pub spec fn Riddle.is_fair_in(self, stock: Stock) -> Bool {
  if @is_finished() { @has_one_answer_in(stock) } else { @is_true_in(stock) }
}

// Whatever she goes on to learn of the answer, each line stays true of it, and it fits them all.
pub proof fn stays_true(riddle: Riddle, later: Thing) {
  require later.grew_from(riddle.answer)
  claim every line in riddle.lines {
    line.fits(later) and every clue in line.clues() { is_true(clue, later) }
  }
}

pub fn Riddle.verse(self) -> List<Text> { List.filled_by(@lines.size, at => @lines[at].text(at)) }

fn last_word(clue: Clue) -> Text { english.stem(clue.property.words.words().last() else "") }

// Whether the line would sound like one that's been told, as "I fly" does after "I have a fly".
fn repeats(line: Line, told: [Line]) -> Bool {
  line.clues().any(clue => {
    told.any(earlier => earlier.clues().any(other => last_word(other) == last_word(clue)))
  })
}

fn gives_away(line: Line, answer: Thing) -> Bool {
  name = english.words(answer.noun()).filter(word => word != "of").map(word => english.stem(word))
  line.clues().any(clue => clue.property.words.words().any(word => name.has(english.stem(word))))
}

// Lower is duller: a denial is dull alone, and so is what half of her stock could say.
fn interest(stock: Stock, answer: Thing, clue: Clue) -> Int {
  if clue.is_denial { return -100 }
  sharers = stock.things.count(thing => thing.fits(clue))
  is_image =
    clue.property.kind == :resembles or answer.sense(clue.property) is some(:figuratively(_))
  (if is_image { 10 } else { 0 }) - min(sharers, 80) / 2
}

// Returns every line that she could say of the answer, with the best first, give or take chance.
fn possible_lines(stock: Stock, answer: Thing, edit rng: Rng) -> List<Line> {
  claim every line in result { line.is_true_of(answer) and line.clues().size > 0 }
  claim every clue: Clue {
    if answer.standing(clue) == :certain { result.has(:single(clue)) }
  }

  var scored = List<(Int, Line)>()
  for pair in stock.contradictions.filter(pair => answer.shows(pair)) {
    scored.push((100 + interest(stock, answer, pair.first) + rng.below(20), :contradiction(pair)))
  }

  clues = answer.clues()
  for clue in clues {
    scored.push((interest(stock, answer, clue) + rng.below(20), :single(clue)))
  }

  scored.sort_by(((score, line)) => (gives_away(line, answer), -score))
  prove every clue in clues {
    any entry in scored { entry.1 == :single(clue) }
  }

  scored.map(((_, line)) => line)
}

// Picks a contradiction or two and an image, without repeating herself.
fn opening(possible: [Line], answer: Thing) -> List<Line> {
  claim every line in result { possible.has(line) }
  claim if possible.size > 0 and possible[0].clues().size > 0 { result.size > 0 }

  var lines = List<Line>()
  for line in possible {
    is_wanted = match line {
      :contradiction(_) => lines.size < opening_contradictions
      :single(clue) => lines.size < opening_lines and (lines.is_empty() or not clue.is_denial)
      else => false
    }

    is_discreet = lines.is_empty() or not gives_away(line, answer)
    if is_wanted and is_discreet and not repeats(line, lines) { lines.push(line) }
  }

  lines
}

// The other words for some clues, as "I am small" is for "I fit in your pocket", and the reverse.
type NearClues = Map<Clue, List<Clue>>

fn near_clues_of(stock: Stock, answer: Thing) -> NearClues {
  claim every clue, near in result { stock.vocabulary.near(clue) == near }

  Map.of_pairs(answer.clues().filter_map(clue => {
    near = stock.vocabulary.near(clue)
    if near.is_empty() { none } else { (clue, near) }
  }))
}

// Whether she has no view of a clue, or none but a presumption.
fn has_no_view(thing: Thing, clue: Clue) -> Bool {
  thing.sense(clue.property) is none | some(:presumably_not)
}

fn might_fit_clue(clue: Clue, rival: Thing, near_clues: NearClues) -> Bool {
  rival.fits(clue)
    or (has_no_view(rival, clue)
      and near_clues.get(clue) is some(near)
      and near.any(other => rival.fits(other)))
}

// She hasn't been told that a coin is small, but she wouldn't count on that line to rule it out.
fn might_fit(line: Line, rival: Thing, near_clues: NearClues) -> Bool {
  claim if line.fits(rival) { result }
  claim if result and line is :single(clue) { might_fit_clue(clue, rival, near_clues) }

  match line {
    :single(_) | :contradiction(_) => {
      line.clues().all(clue => might_fit_clue(clue, rival, near_clues))
    }
    :letter(_, _) | :not_called(_, _) => line.fits(rival)
  }
}

// Returns another thing that might fit all that she could say of this one.
pub fn twin_of(stock: Stock, thing: Thing) -> Thing? {
  (clues, near_clues) = (thing.clues(), near_clues_of(stock, thing))
  stock.things.first_where(other => {
    other.name != thing.name and clues.all(clue => might_fit(:single(clue), other, near_clues))
  })
}

spec fn is_ruled_out_if_possible(
  told: [Line],
  rival: Thing,
  answer: Thing,
  possible: [Line],
) -> Bool {
  (any line in told { line.rules_out(rival) }) or every line in possible {
    not (line is :single(_) and line.is_true_of(answer) and line.rules_out(rival))
  }
}

// Adds lines from `possible` until no thing but the one at `answer_at` fits them all. Returns none
// if some other thing might fit everything that can be said. A thing also fails a line on which she
// has no view, but for the first `close_rivals` things she only counts on that as a last resort.
fn single_out(
  things: [Thing],
  answer_at: Size,
  start: [Line],
  possible: [Line],
  near_clues: NearClues,
  close_rivals: Size,
) -> Riddle? {
  require answer_at < things.size
  claim if result is some(riddle) {
    identical(riddle.answer, things[answer_at])
      and every at, thing in things { all_fit(riddle.lines, thing) == (at == answer_at) }
  }

  claim if result is some(riddle) {
    riddle.is_finished() and every line in riddle.lines { start.has(line) or possible.has(line) }
  }

  claim if result is some(riddle) {
    every line in start {
      not line.is_true_of(things[answer_at]) or riddle.lines.has(line)
    }
  }

  claim if result is some(riddle) {
    every at, rival in things {
      at == answer_at
        or at >= close_rivals
        or is_ruled_out_if_possible(riddle.lines, rival, things[answer_at], possible)
    }
  }

  claim if result is none {
    any at, rival in things {
      at != answer_at and every line in possible {
        if line is :single(_) and line.is_true_of(things[answer_at]) {
          might_fit(line, rival, near_clues)
        }
      }
    }
  }

  answer = things[answer_at]
  var lines = start.filter(line => line.is_true_of(answer))
  for at, rival in things {
    invariant every line in lines { line.is_true_of(answer) }

    // A further line can only narrow the field, so a rival that's out stays out.
    invariant every done in 0..at { done == answer_at or not all_fit(lines, things[done]) }

    // A close rival is also ruled out by a line, if any line could do that.
    invariant every done in 0..at {
      done == answer_at
        or done >= close_rivals
        or is_ruled_out_if_possible(lines, things[done], answer, possible)
    }

    if at == answer_at { continue }
    if at < close_rivals
        and not lines.any(line => line.rules_out(rival))
        and possible.first_where(line => {
          line is :single(_) and line.is_true_of(answer) and line.rules_out(rival)
        }) is some(line) {
      lines.push(line)
    }

    if not lines.all(line => might_fit(line, rival, near_clues)) { continue }
    lines.push(try possible.first_where(line => {
      line is :single(_) and line.is_true_of(answer) and not might_fit(line, rival, near_clues)
    }))
  }

  Riddle { answer, lines }
}

// Whether a clue tells the answer from a rival: she could say it of the answer, and the rival fits
// neither it nor, if she hasn't been told either way, any of its near words.
pub spec fn tells_apart(clue: Clue, answer: Thing, rival: Thing, vocabulary: Vocabulary) -> Bool {
  answer.standing(clue) == :certain
    and not rival.fits(clue)
    and (rival.facts.get(clue.property) is some(:plainly | :surely_not)
      or every near in vocabulary.near(clue) { not rival.fits(near) })
}

// Whether she has something to say of a thing, and can tell it from each of the rest.
pub spec fn stands_out(stock: Stock, answer_at: Size) -> Bool {
  stock.things.get(answer_at) is some(answer)
    and (any clue: Clue { answer.standing(clue) == :certain })
    and every at, rival in stock.things {
      at == answer_at or any clue: Clue { tells_apart(clue, answer, rival, stock.vocabulary) }
    }
}

// Returns none if she can't tell this thing from another that she knows, or has nothing to say.
// `lore_size` is the number of things that she started with.
pub fn compose(stock: Stock, answer_at: Size, edit rng: Rng, lore_size: Size = 0) -> Riddle? {
  require answer_at < stock.things.size

  // A finished riddle fits its answer, and nothing else that she knows.
  claim if result is some(riddle) {
    identical(riddle.answer, stock.things[answer_at])
      and every at, thing in stock.things { all_fit(riddle.lines, thing) == (at == answer_at) }
  }

  claim if result is some(riddle) { riddle.is_fresh() }

  // She has a riddle for whatever she can tell from the rest.
  claim if stands_out(stock, answer_at) { result is not none }

  // If anything that she could say would rule another thing out, then one of the lines does. That
  // leaves out a taught thing, in a riddle about one that she started with.
  claim if result is some(riddle) {
    every at, rival in stock.things {
      at == answer_at
        or answer_at < lore_size <= at
        or (any line in riddle.lines { line.rules_out(rival) })
        or every clue: Clue {
          riddle.answer.standing(clue) != :certain or rival.standing(clue) != :ruled_out
        }
    }
  }

  answer = stock.things[answer_at]
  possible = possible_lines(stock, answer, edit rng)
  if possible.is_empty() { return none }

  // She knows little of a taught thing, and each would add a dull line to all her old riddles.
  close_rivals = if answer_at < lore_size { lore_size } else { stock.things.size }
  single_out(
    stock.things,
    answer_at,
    opening(possible, answer),
    possible,
    near_clues_of(stock, answer),
    close_rivals,
  )
}

// Returns lines about the answer's name, for when no property will rule out the guess.
fn spelling_lines(answer: Thing, guess: Thing, edit rng: Rng) -> List<Line> {
  var present = answer.noun().char_list().filter(c => unicode.is_letter(c))
  rng.shuffle(edit present)
  absent = guess.noun().char_list().filter(c => unicode.is_letter(c))
  Set.of(present).map(c => Line.letter(c, true)) + Set.of(absent).map(c => Line.letter(c, false))
}

// Returns what follows "I am not" when nothing else will rule out the guess. That's the player's
// name for it if it's another of hers, and not just a plural or a near miss.
fn denial_of(guess: Thing, called: Name, answer: Thing, stock: Stock) -> Text {
  is_other_name = stock.find(called) is not none and name_key(called) != name_key(guess.name)
  name = if is_other_name { called } else { guess.name }

  // A raven is a bird, so she can only deny that that's its name.
  if stock.are_close(name, answer.name) {
    `named "` + english.without_article(name) + `"`
  } else {
    name
  }
}

// Adds a line that rules out a guess: the first untold one that does, or else one that she makes
// up. `called` is the player's name for the guess.
pub fn Riddle.rule_out(edit self, guess: Thing, called: Name, stock: Stock, edit rng: Rng) {
  require guess.name != @answer.name

  // The riddle gains one line, and the guess can't fit that line.
  claim identical(@answer, old @answer)
  claim @lines.size == old @lines.size + 1 and @lines[..@lines.size - 1] == old @lines
  claim @lines[@lines.size - 1].rules_out(guess) and not all_fit(@lines, guess)

  // If it's about a letter, it rules out the player's name too.
  claim not @lines[@lines.size - 1].fits_spelling_of(called)

  // It's the first untold line that rules the guess out, and the others stay untold.
  claim match (old @untold).find_where(line => line.rules_out(guess)) {
    some(at) => @lines[@lines.size - 1] == (old @untold)[at]
      and @untold == (old @untold)[..at] + (old @untold)[at + 1..]
    none => @untold == old @untold
  }

  // One that she makes up is new, unless she has already had to rule this guess out by name.
  claim not (old @lines).has(@lines[@lines.size - 1])
    or @untold.size < old @untold.size
    or (@lines[@lines.size - 1] is :not_called(name, _) and name == guess.name)

  if @untold.find_where(line => line.rules_out(guess)) is some(at) { return @tell_untold(at) }

  fresh = possible_lines(stock, @answer, edit rng)
    .filter(line => not repeats(line, @lines) and not repeats(line, @untold))
  as_called = Thing.new(called)
  spellings = spelling_lines(@answer, guess, edit rng).filter(line => line.rules_out(as_called))
  candidates = fresh + spellings
  found = candidates.first_where(line => {
    line.is_true_of(@answer) and line.rules_out(guess) and not @lines.has(line)
  })

  @lines.push(found else :not_called(guess.name, denial_of(guess, called, @answer, stock)))
}

// Adds a line for each other thing that has come to fit since the riddle was composed.
pub fn Riddle.narrow(edit self, stock: Stock, edit rng: Rng) {
  claim @goes_on_from(old self)
  claim every thing in stock.things { thing.name == @answer.name or not all_fit(@lines, thing) }

  // A riddle that still has one answer is left alone.
  claim if stock.things.all(thing => thing.name == @answer.name or not all_fit(old @lines, thing)) {
    @lines == old @lines
  }

  for rival in stock.things {
    if rival.name != @answer.name and all_fit(@lines, rival) {
      @rule_out(rival, rival.name, stock, edit rng)
    }
  }
}

// Adds a line that the player has asked for, which is the next untold one if there's any. Returns
// false if she has nothing left to say.
pub fn Riddle.add_hint(edit self, stock: Stock, edit rng: Rng) -> Bool {
  claim @goes_on_from(old self) and @lines.size == old @lines.size + if result { 1 } else { 0 }
  claim if not (old self).is_finished() {
    result and [@lines[@lines.size - 1]] + @untold == old @untold
  }

  if not @is_finished() {
    @tell_untold(0)
    return true
  }

  possible = possible_lines(stock, @answer, edit rng)
  hint = possible.first_where(line => {
    line.is_true_of(@answer)
      and not repeats(line, @lines)
      and line.clues().any(clue => not clue.is_denial)
  }) else return false

  @lines.push(hint)
  true
}

pub fn Riddle.has_told(self, clue: Clue) -> Bool {
  claim result == any line in @lines { line.clues().has(clue) }

  @lines.any(line => line.clues().has(clue))
}

// Returns what she could say of her answer on one property. `known` is the answer as she knows it
// now. A lesson may have given it a double meaning for what a line denies, and she keeps to the
// line.
pub fn Riddle.clue_about(self, property: Property, known: Thing) -> Clue? {
  claim if result is some(clue) {
    clue.property == property
      and (@answer.standing(clue) == :certain or known.standing(clue) == :certain)
  }

  claim if result is none {
    known.sense(property) is not some(:plainly | :figuratively(_) | :surely_not)
  }

  // It never goes against a line, told or untold.
  claim every line in @lines + @untold {
    every clue in line.clues() { clue.property != property or result == clue }
  }

  for clue in [Clue { property }, Clue { property, is_denial: true }] {
    if @has_told(clue) or @untold.any(line => line.clues().has(clue)) { return clue }
  }

  clue = Clue { property, is_denial: known.sense(property) == :surely_not }
  if known.standing(clue) == :certain { clue } else { none }
}

// Adds the line that a question has gained, and drops any untold one that would say nothing new.
pub fn Riddle.add_clue(edit self, clue: Clue, known: Thing) {
  proved require known.grew_from(@answer) and @clue_about(clue.property, known) == clue
  claim @lines == old @lines + [:single(clue)] and @grew_from(old self) and known.grew_from(@answer)

  // An untold line stays just if some of it has yet to be told.
  claim every line: Line {
    @untold.has(line)
      == ((old @untold).has(line) and any held in line.clues() { not @has_told(held) })
  }

  if @answer.standing(clue) != :certain { @answer.catch_up(known, clue.property) }
  @lines.push(:single(clue))
  @untold = @untold.filter(line => line.clues().any(held => not @has_told(held)))
}

// A clue that's only true in a manner of speaking, and why it's true.
pub data DoubleMeaning { clue: Clue, reason: Text }

pub fn double_meanings(clues: [Clue], thing: Thing) -> List<DoubleMeaning> {
  // Each clue that's only true in a manner of speaking comes with her reason, and no other does.
  claim every clue in clues {
    if not clue.is_denial and thing.sense(clue.property) is some(:figuratively(reason)) {
      result.has(DoubleMeaning { clue, reason })
    }
  }

  claim every meaning in result {
    clues.has(meaning.clue) and thing.sense(meaning.clue.property) == :figuratively(meaning.reason)
  }

  clues.filter_map(clue => {
    :figuratively(reason) = try thing.sense(clue.property) else return none
    if clue.is_denial { none } else { DoubleMeaning { clue, reason } }
  })
}
