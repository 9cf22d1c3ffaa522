fn names_in(list: Str) -> List<Text> { Contest.new(list).climbers.map(climber => climber.name) }

test "names are parted by commas or and" {
  list = each(
    "Ann, Bo and Cy",
    "Ann,Bo,Cy",
    " Ann and Bo AND Cy! ",
    "Ann, Bo, and Cy.",
    "Ann ,\tBo , Cy ?",
  )
  expect names_in(list) == ["Ann", "Bo", "Cy"]
}

test "a name is kept as it was typed" {
  name = each("Andy", "Roland", "Zoë", "O'Brien", "Anne-Marie", "Im", "A", "7", "अर्जुन", "pass")
  expect names_in(name) == [name]
}

expect names_in("A, B, C, D, E, F").size == 6
expect names_in("A, B, C, D, E, F, G") fails Refusal.too_many
expect names_in(each("", " ", ",", "and", "?")) fails Refusal.no_names
expect names_in(each("Ann, ann", "Bo, Cy and BO.", "Zoë, ZOË")) fails Refusal.alike

expect names_in(
  each("Ann Lee, Bo", "Ann & Bo", "Ann/Bo", "Ann and", "Ann,, Bo", "Ann, -")
) fails Refusal.not_one_word

test "each climber opens two riddles, and turns go round from the opener" {
  var contest = Contest.new("Ann, Bo, Cy"), players = ""
  while not contest.is_over() {
    for _ in 0..4 { players.add(contest.take_turn(:pass).name[..1]) }
    contest.end_riddle()
    players.add(" ")
  }

  expect players == "ABCA BCAB CABC ABCA BCAB CABC "
}

test "a riddle is worth 8, less one for each turn, and never under 3" {
  var contest = Contest.new("Ann"), worths = List<Int>()
  for _ in 0..8 {
    worths.push(contest.worth())
    _ = contest.take_turn(each(Turn.pass, Turn.wrong_guess, Turn.other_answer))
  }

  expect worths == [8, 7, 6, 5, 4, 3, 3, 3]
  contest.end_riddle()
  expect contest.worth() == 8
}

test "an argument scores for whoever was just turned down, and takes no turn" {
  var contest = Contest.new("Ann, Bo")
  expect contest.take_turn(:wrong_guess).points == 0 and contest.arguer == 0
  expect contest.win_argument() == Award { name: "Ann", points: 2 }
  expect contest.arguer is none and contest.player() == 1 and contest.worth() == 7
}

test "the highest come first, ties stay in the order named, and all who tie for first win" {
  var contest = Contest.new("Di, Bo, Cy, Al")
  expect contest.winners().size == 4
  for turn in [Turn.pass, Turn.other_answer, Turn.wrong_guess, Turn.other_answer] {
    _ = contest.take_turn(turn)
  }

  expect contest.ranking().map(climber => climber.name) == ["Bo", "Al", "Di", "Cy"]
  expect contest.winners().map(climber => climber.name) == ["Bo", "Al"]
  expect contest.take_turn(:own_answer) == Award { name: "Di", points: 4 }
  expect contest.winners() == [Climber { name: "Di", points: 4 }]
}
