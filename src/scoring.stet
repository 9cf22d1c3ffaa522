// How she runs a contest: its start, the turns, the scores and the winner.
part of keeper

// Whether a contest that was on, and still is, has the same scores.
spec fn Keeper.keeps_scores_of(self, earlier: Contest?) -> Bool {
  if earlier is some(was) and @contest is some(now) { now.climbers == was.climbers }
}

// Whether one turn has been taken, if there's a contest on.
spec fn Keeper.has_counted(self, turn: Turn, earlier: Contest?) -> Bool {
  was = earlier else return @contest is none
  @contest is some(now) and now.is_after_turn(turn, was)
}

// Whether, if there was a contest on, she has given scores in which the climber whose turn it was
// has won the riddle's worth. The contest goes on with those, unless it's over.
spec fn Keeper.has_paid_for_answer(self, earlier: Contest?) -> Bool {
  match earlier {
    some(was) => last say_scores(told) returned _
      and told.has_awarded(was.player(), was.worth(), was)
      and told.played == was.played + 1
      and if told.is_over() { @contest is none } else { @contest == told }
    none => @contest is none
  }
}

fn with_points(points: Size) -> Text { points.with_noun("point", "points") }

fn say_how_to_start() {
  Room.say(`There's no contest on. To start one, name the climbers: "contest Ann, Bo and Cy".`)
}

fn say_rules(contest: Contest) {
  Room.say(
    "A contest of {contest.riddle_count()} riddles, then, for "
      + "{english.listed(contest.climbers.map(climber => climber.name))}. I tell each a line at a "
      + `time, and on your turn you guess or say "pass". My own answer wins `
      + "{contests.first_worth}, less one for each turn taken, but never under "
      + "{contests.least_worth}. Anything else that fits scores {contests.points_for_fit}, and the "
      + `riddle goes on. You can say "score" or "end contest" at any time.`
  )
}

fn Keeper.start_contest(edit self, names: Str) {
  claim @has_told_fairly(old @round)

  // A refusal changes nothing.
  claim if old @contest is not none or @contest is none { identical(self, old self) }

  if @contest is not none {
    return Room.say(`There's a contest on already. To stop it, say "end contest".`)
  }

  contest = Contest.new(names) catch refusal {
    return Room.say(refusal.reason + `. Try "contest Ann, Bo and Cy".`)
  }

  @give_away()
  say_rules(contest)
  @contest = contest
  @ask_new_riddle()
}

fn Keeper.call_turn(self) {
  if @round is not none and @contest is some(contest) {
    name = contest.climbers[contest.player()].name
    Room.say("It's {name}'s turn, for {with_points(contest.worth())}.")
  }
}

fn announce(award: contests.Award) {
  if award.points > 0 { Room.say("{award.name} scores {with_points(award.points)}.") }
}

// Does nothing unless there's a contest on.
fn Keeper.count_turn(edit self, turn: Turn) {
  claim @has_counted(turn, old @contest)

  edit contest = @contest else return
  announce(contest.take_turn(turn))
}

fn say_scores(contest: Contest) {
  scores = contest.ranking().map(climber => "{climber.name} {climber.points}")
  Room.say("Scores: {scores.join(", ")}.")
}

fn Keeper.tell_score(self) {
  contest = @contest else return say_how_to_start()
  say_scores(contest)
  count = contest.riddle_count()
  Room.say(
    if @round is not none {
      "This is riddle {contest.played + 1} of {count}."
    } else if contest.played > 0 {
      "That was riddle {contest.played} of {count}."
    } else {
      "Riddle 1 of {count} is still to come."
    }
  )
}

fn outcome_of(contest: Contest) -> Text {
  winners = contest.winners()
  (names, best) = (english.listed(winners.map(winner => winner.name)), winners[0].points)
  if winners.size > 1 { return "{names} tie, and win with {with_points(best)} each." }
  runner_up = contest.ranking().get(1) else return "{names} wins, with {with_points(best)}."
  "{names} wins by {best} to {runner_up.points}."
}

fn Keeper.name_winners(edit self) {
  proved require @round is none

  contest = @contest.take() else panic("only a contest that's on is ended")
  say_scores(contest)
  Room.say("The contest is over. {outcome_of(contest)}")
}

// Counts a riddle whose answer is out as played, if there's a contest on.
fn Keeper.count_riddle(edit self) {
  proved require @round is none

  edit contest = @contest else return
  contest.end_riddle()
  if contest.is_over() { @name_winners() } else { say_scores(contest) }
}

fn Keeper.end_contest(edit self) {
  if @contest is none { return say_how_to_start() }
  if @round is some(round) {
    Room.say("It was {round.riddle.answer.name}.")
    @close_round()
  }

  @name_winners()
}
