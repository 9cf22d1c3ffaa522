import ./keeper { Player, talk, well_read }
import ./lesson_helpers { echo_of }
import ./room { Room }

with Room = Player {}

test "the thing's name in the plural is no verb" {
  (name, line, echo) = each([
    ("a mole", "moles dig tunnels", "digs tunnels"),
    ("a mole", "moles don't fly or sing", "never flies and never sings"),
    ("a pony", "ponies have manes", "has manes"),
    ("a lighthouse", "lighthouses are tall", "is tall"),
  ])
  var host = well_read()
  expect talk(edit host, "teach {name}|{line}").ends_with("So it {echo}.\n")
}

test "a regular plural of the thing's name means they, at the start of any sentence" {
  (name, plural) = each([
    ("a mole", "moles"),
    ("mole", "moles"),
    ("moles", "moles"),
    ("a pony", "ponies"),
    ("a donkey", "donkeys"),
    ("a fox", "foxes"),
    ("a bus", "buses"),
    ("a tomato", "tomatoes"),
    ("a wolf", "wolves"),
    ("a fly", "flies"),
    ("an ice pick", "ice picks"),
    ("a box of matches", "boxes of matches"),
    ("a hound", "hounds"),
    ("a hound", "dogs"),
  ])
  for pattern in [
    "THEY hoard nuts",
    "THEY don't yodel, hop or dig",
    "THEY have wheels and pull a plough",
    "THEY are furry. THEY never yodel; THEY can dig!",
    "THEY have keys (of a kind). THEY yodel (so they say)",
    "Usually THEY yodel",
    "But THEY, sometimes, are furry",
  ] {
    expected = echo_of(name, pattern.replace("THEY", "they"))
    expect expected.starts_with("So it ")
    for subject in [Text(plural), english.capitalized(plural), "the {plural}"] {
      expect echo_of(name, pattern.replace("THEY", subject)) == expected
    }
  }
}

test "no other subject is taken for a verb" {
  line = each([
    "geese honk",
    "geese have wings",
    "ducks have wings",
    "ducks don't sing",
    "ducks walk",
    "goslings are furry",
    "ganders' necks are long",
    "gander's necks are long",
  ])
  expect echo_of("a gander", line).starts_with("I can't follow")
  expect echo_of("a gander", "it has legs and ducks can swim")
    .starts_with("So it has legs.\nI can't")
}

test "what's said of several is learned of one" {
  (line, echo) = each([
    ("cats wash themselves and swish their tails", "So it washes itself.\nI can't follow"),
    ("cats swish their tails", "So it swishes its tails.\n"),
    ("cats eat mice and flies", "So it eats mice.\nI can't follow"),
    ("cats eat mice and birds from the garden", "So it eats mice.\nI can't follow"),
  ])
  expect echo_of("a cat", line).starts_with(echo)
}
