import ./keeper { Player, between_riddles, could_say, talk }
import ./lesson_helpers { with_listed_properties }
import ./room { Room }

with Room = Player {}

test "a parasol is neither the weather nor the player" {
  var host = between_riddles()
  _ = talk(edit host, "teach a parasol|it opens when it rains|it keeps me dry")
  expect could_say(host, "parasol") == ["open when it rains", "keep you dry"]
}

test "just the pronouns that mean the thing become I" {
  (line, kept) = each([
    ("DOES when it rains", "DO when it rains"),
    ("DOES if it doesn't snow", "DO if it does not snow"),
    ("DOES until it is dark", "DO until it is dark"),
    ("DOES when it gets windy", "DO when it gets windy"),
    ("DOES when it is hungry", "DO when I am hungry"),
    ("DOES if it can", "DO if I can"),
    ("DOES with its tail", "DO with my tail"),
    ("DOES with me", "DO with you"),
    ("DOES in my bath", "DO in your bath"),
    ("DOES when I am near it", "DO when you are near me"),
    ("DOES, I think", "DO"),
    ("DOES, and I have legs", "DO"),
  ])
  for (start, verb, said) in [
    ("it", "swims", "swim"),
    ("a mole", "swims", "swim"),
    ("moles", "swim", "swim"),
    ("it can", "sing", "sing"),
  ] {
    var host = with_listed_properties()
    _ = talk(edit host, "teach a mole|{start} {line.replace("DOES", verb)}")
    expect could_say(host, "mole") == [kept.replace("DO", said)]
  }
}

test "I and me are the thing where it speaks for itself, and not where the player does" {
  (line, kept) = each([
    ("I swim with my tail", "swim with my tail"),
    ("I open when it rains", "open when it rains"),
    ("you can't see me", "never let you see me"),
    ("it is hot. I swim with my tail", "am hot|swim with my tail"),
    ("I think it swims", ""),
    ("I don't think it swims", ""),
    ("I doubt they swim", ""),
  ])
  var host = with_listed_properties()
  _ = talk(edit host, "teach a mole|{line}")
  expect could_say(host, "mole").join("|") == kept
}

test "in a riddle, I is the answer whoever else is spoken of" {
  var host = between_riddles()
  expect talk(edit host, "They pull me about, but I never bite. I am flat. What am I?")
    .ends_with("I know something that never bites and is flat. Is it a comb?\n")
}
