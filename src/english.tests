import ./keeper { Player, between_riddles, could_say, talk }
import ./lesson_helpers { echo_of }
import ./room { Room }

with Room = Player {}

test "a millipede's numbers stay whole" {
  var host = between_riddles()
  _ = talk(edit host, "teach a millipede|it has 1,000 legs|it weighs 2.5 grams")
  expect could_say(host, "millipede") == ["have 1,000 legs", "weigh 2.5 grams"]
}

test "any number is said back as it was typed" (whole: u16, part: u16) {
  number = "{whole}{each(".", ",", ":", "/", "-")}{part}"
  expect echo_of("a mole", "it digs {number} holes") == "So it digs {number} holes.\n"
  expect echo_of("a mole", "it weighs {number}. It swims") == "So it weighs {number} and swims.\n"
  expect echo_of("a mole", "it weighs {number}, is hot") == "So it weighs {number} and is hot.\n"
}
