import ./keeper { Player, clues_in, could_say, talk, well_read }
import ./lesson_helpers { expect_same_as, with_listed_properties }
import ./room { Room }

with Room = Player {}

test "what can't live without water isn't dead" {
  var host = well_read()
  _ = talk(edit host, "teach a newt|it can't live without water|it never bites, unless provoked")
  expect could_say(host, "newt") == ["never live without water"]
}

test "a condition is never cut off from what it limits" {
  pattern = each([
    "SAID, unless it is wet",
    "SAID, except when it is wet",
    "SAID, if it is wet",
    "SAID, but only when it is wet",
    "SAID, apart from the young",
    "SAID (unless it is wet)",
    "SAID (only when it is wet)",
    "When it is wet, SAID",
    "If it is wet and dull, SAID",
    "While it is wet, SAID",
    "Until it is wet, SAID",
    "In winter, SAID",
  ])
  for said in [
    "it swims",
    "it never swims",
    "it has no legs",
    "it is hot",
    "it can't walk or swim",
  ] {
    var host = with_listed_properties()
    _ = talk(edit host, "teach a mole|It sings. {pattern.replace("SAID", said)}. It has a tail.")
    expect could_say(host, "mole") == ["sing", "have a tail"]
  }
}

test "a condition on a denial stays in its line, and isn't solved by as if it weren't there" {
  (line, kept) = each([
    ("it can't swim without legs", "never swim without legs"),
    ("it can't swim with no legs", "never swim with no legs"),
    ("it never swims without legs or arms", "never swim without legs|never swim without arms"),
    ("it never sings while it swims", "never sing while I swim"),
    ("it is never without a shell", "am not without a shell"),
    ("it starves without legs", "starve without legs"),
    ("it can't walk or swim without legs", ""),
    ("it can't walk or swim unless it is wet", ""),
    ("it can't swim, without legs", ""),
    ("without legs, it can't swim", ""),
    ("without legs, it starves", ""),
    ("it never swims (when it is wet)", ""),
    ("it eats nothing but grass", ""),
    ("it eats everything but meat or fish", ""),
    ("it has nothing but legs", ""),
    ("it is anything but hot", ""),
  ])
  var host = with_listed_properties()
  _ = talk(edit host, "teach a mole|{line}")
  expect could_say(host, "mole").join("|") == kept
  if kept.is_empty() and not line.contains(" but ") { return }

  expect clues_in(with_listed_properties(), line).all(clue => clue.after_i() == "eat")
}

test "a part that's no condition still stands by itself" {
  (line, sentences) = each([
    ("it swims without legs", "it swims|it has no legs"),
    ("without legs, it swims but never sings", "it has no legs|it swims|it never sings"),
    ("it never sings but swims without legs", "it never sings|it swims|it has no legs"),
    ("it has no arms and swims without legs", "it has no arms|it swims|it has no legs"),
    ("it sings while it swims", "it sings|it swims"),
    ("it eats nothing but swims", "it eats nothing|it swims"),
    ("it eats everything but has no legs", "it eats everything|it has no legs"),
  ])
  expect_same_as(line, sentences)
}
