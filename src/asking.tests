with Room = Player {}

test "a riddle that's passed over isn't explained, and an open one is only once it's given up" {
  var host = after_first_riddle(clock_seed)
  expect host.talk("riddle").starts_with("That one was a clock.\nHere's one.\n  I drink, but ")
  expect host.talk("explain").starts_with("Not until the answer's out.")

  explanation = "It was a lantern.\n  I drink: it draws oil up the wick.\n"
    + "  I breathe: a flame has to draw air, or it smothers.\n"
    + "  I fill a room: its light reaches every corner.\nThe rest is plain fact.\n"
  expect host.talk("give up").starts_with(explanation) and host.talk("explain") == explanation
}
