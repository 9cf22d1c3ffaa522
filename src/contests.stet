// A contest's climbers, their turns and their points.
import unicode
import ./english

const max_climbers = 6
const riddles_each = 2
pub const first_worth = 8
pub const least_worth = 3
pub const points_for_fit = 2  // for a guess that fits, but isn't her own answer

pub data Climber { name: Text, points: Size = 0 }

pub type Contest {
  pub readonly climbers: List<Climber>,  // in the order named
  pub readonly played: Size = 0,         // the riddles whose answers are out
  pub readonly turns: Size = 0,          // taken on the riddle after those
  pub readonly arguer: Size? = none,     // the climber whose guess has just been turned down
}
  claim 1 <= @climbers.size <= max_climbers
  claim if @arguer is some(at) { at < @climbers.size }

  // Nobody joins, leaves or loses a point.
  claim every method {
    @climbers.size == old @climbers.size and every at, was in old @climbers {
      @climbers[at].name == was.name and @climbers[at].points >= was.points
    }
  }

pub table Refusal | reason: Str {
  no_names        | "I need to know who's playing"
  too_many        | "There's only room for six at the stove"
  not_one_word    | `Each name has to be one word, with a comma or "and" between names`
  alike           | "No two names can be alike, or I'd muddle the scores"
}

fn is_one_word(name: Str) -> Bool {
  not english.words(name).is_empty() and name.char_list().all(c => {
    not (c.is_space() or unicode.is_punctuation_or_symbol(c)) or c is '-' | '\'' | '’' | '.' | '_'
  })
}

// Returns what stands between each comma or "and" in a list such as "Ann, Bo, and Cy."
fn items_in(list: Str) -> List<Text> {
  var items: List<List<Text>> = [[]], is_after_comma = false
  for word in unicode.words(list.replace(",", " , ")) {
    is_and = word.equals_no_case_ascii("and")
    if word == "," or (is_and and not is_after_comma) {
      items.push([])
    } else if not is_and {
      items[items.size - 1].push(word)
    }

    is_after_comma = word == ","
  }

  items.map(words => Text(words.join(" ").trim_chars(ascii_set(" .!?"))))
}

// Fails with a Refusal unless the list is of one to six names, each of one word, and no two alike.
pub fn Contest.new(list: Str) -> Contest {
  claim if succeeds {
    result.played == 0
      and result.turns == 0
      and result.arguer is none
      and every climber in result.climbers { climber.points == 0 }
  }

  names = items_in(list)
  if names.all(name => name.is_empty()) { fail Refusal.no_names }
  if not names.all(name => is_one_word(name)) { fail Refusal.not_one_word }
  if names.size > max_climbers { fail Refusal.too_many }
  if Set.of(names.map(name => unicode.name_key(name))).size < names.size { fail Refusal.alike }
  Contest { climbers: names.map(name => Climber { name }) }
}

pub fn Contest.riddle_count(self) -> Int { riddles_each * @climbers.size }

pub fn Contest.is_over(self) -> Bool { @played >= @riddle_count() }

// Returns the position of the climber whose turn it is.
pub fn Contest.player(self) -> Size { (@played + @turns) % @climbers.size }

// Returns what her own answer would win on this turn.
pub fn Contest.worth(self) -> Size {
  claim result == if @turns <= 5 { 8 - @turns } else { 3 }

  max(first_worth - @turns, least_worth)
}

pub type Turn = pass | question | wrong_guess | other_answer | own_answer

// Says who has just scored, and how much.
pub data Award { name: Text, points: Size }

// Whether one climber has gained these points, and nobody else has gained or lost any.
pub spec fn Contest.has_awarded(self, scorer: Size, points: Size, earlier: Contest) -> Bool {
  @climbers.size == earlier.climbers.size and every at, was in earlier.climbers {
    @climbers[at].name == was.name
      and @climbers[at].points == was.points + if at == scorer { points } else { 0 }
  }
}

// Whether the climber whose turn it was has taken it, and scored by it.
pub spec fn Contest.is_after_turn(self, turn: Turn, earlier: Contest) -> Bool {
  points = if turn == :own_answer { earlier.worth() } else if turn == :other_answer { 2 } else { 0 }
  @has_awarded(earlier.player(), points, earlier)
    and @played == earlier.played
    and @turns == earlier.turns + 1
    and if turn == :wrong_guess { @arguer == earlier.player() } else { @arguer is none }
}

// Whether the climber who was turned down has scored, can't do so again, and has taken no turn.
pub spec fn Contest.is_after_argument(self, earlier: Contest) -> Bool {
  earlier.arguer is some(arguer)
    and @has_awarded(arguer, 2, earlier)
    and @arguer is none
    and @played == earlier.played
    and @turns == earlier.turns
}

fn Contest.award(edit self, at: Size, points: Size) -> Award {
  require at < @climbers.size

  @climbers[at].points += points
  Award { name: @climbers[at].name, points }
}

pub fn Contest.take_turn(edit self, turn: Turn) -> Award {
  claim @is_after_turn(turn, old self)

  (at, worth) = (@player(), @worth())
  @turns += 1
  @arguer = if turn == :wrong_guess { at } else { none }
  @award(at, match turn {
    :pass | :question | :wrong_guess => 0
    :other_answer => points_for_fit
    :own_answer => worth
  })
}

// An argument takes no turn, and can only be won once.
pub fn Contest.win_argument(edit self) -> Award {
  proved require @arguer is not none
  claim @is_after_argument(old self)

  at = @arguer.take() else panic("only a guess that has just been turned down is argued")
  @award(at, points_for_fit)
}

pub fn Contest.end_riddle(edit self) {
  @played += 1
  @turns = 0
  @arguer = none
}

// Returns the climbers with the highest first, and with ties in the order named.
pub fn Contest.ranking(self) -> List<Climber> { @climbers.sorted_by(climber => -climber.points) }

pub fn Contest.winners(self) -> List<Climber> {
  claim every climber: Climber {
    result.has(climber)
      == (@climbers.has(climber) and not any other in @climbers { other.points > climber.points })
  }

  @climbers.filter(climber => @climbers.all(other => other.points <= climber.points))
}
