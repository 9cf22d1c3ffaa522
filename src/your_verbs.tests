import ./keeper { Player, senses, talk, well_read }
import ./lesson_helpers { echo_of, expect_same_as, rotated }
import ./room { Room }

with Room = Player {}

test "you can't see, hear or touch a ghost, which not only moans but rattles" {
  var host = well_read(), other = well_read()
  reply = talk(
    edit host,
    "teach a ghost|you can't see, hear or touch it|it not only moans but also rattles",
  )
  _ = talk(
    edit other,
    "teach a ghost|you can't see it|you can't hear it|you can't touch it|it moans and rattles",
  )
  expect senses(host, "ghost") == senses(other, "ghost") and senses(host, "ghost").size == 5
  expect reply.ends_with("So it moans and rattles.\n")
}

test "both turns of phrase are followed in a riddle" {
  var host = well_read()
  one_by_one =
    talk(edit host, "You can't see me. You can't hold me. You can't touch me. What am I?")
  expect talk(edit host, "You can't see, hold or touch me. What am I?") == one_by_one
  expect one_by_one.starts_with("I know something that never lets you see it")
  expect talk(edit host, "I not only run but roar. What am I?")
    .starts_with("I know something that runs (we say that water runs) and roars (")
}

test "each verb that you can or can't do to a thing is taken as in a sentence of its own" {
  (you, object) =
    (each("you can't", "you cannot", "you can never", "you can"), each("it", "me", "its tail"))
  for turn in 0..3 {
    [a, b, c] = rotated("see|tickle|eat", turn) else panic("three verbs")
    sentences = "{you} {a} {object}|{you} {b} {object}|{you} {c} {object}"
    var lists: List<Text> = [
      "{a}, {b} or {c}",
      "{a}, {b}, or {c}",
      "{a} or {b} or {c}",
      "{a} {object}, {b} {object} or {c} {object}",
    ]
    lists.push(if you == "you can" { "{a}, {b} and {c}" } else { "{a}, {b} nor {c}" })
    for list in lists {
      line = "{you} {list.trim_suffix(" {object}")} {object}"
      expect_same_as(line, sentences)
      expect_same_as("it has no legs. {line}, and it sings", "it has no legs|{sentences}|it sings")
    }
  }
}

test "what you do to a thing is never learned as what it does" {
  (line, sentences) = each([
    ("you can see but not touch it", "you can see it|you can't touch it"),
    ("you can see it but can't eat it", "you can see it|you can't eat it"),
    ("you can't see it but can eat it", "you can't see it|you can eat it"),
    ("you can't see it and you can eat it", "you can't see it|you can eat it"),
    ("you can neither see nor eat it", "you can't see it|you can't eat it"),
    ("you can't see or eat it and has legs", "you can't see it|you can't eat it|it has legs"),
    ("you can't often see or eat it", "you can't often see it|you can't often eat it"),
    ("you can't pick up or throw it", "you can't pick it up|you can't throw it"),
    ("you can't eat or throw it away", "you can't eat it|you can't throw it away"),
    ("you can't see or eat it by day", "you can't see it by day|you can't eat it by day"),
    ("you can eat or throw it at people", "you can eat it|you can throw it at people"),
    ("you can't sit or stand on it", "you can't sit on it|you can't stand on it"),
    ("you can sit on it and sing", "you can sit on it|you can sing"),
    ("you can't see its head or tail", "you can't see its head|you can't see its tail"),
    ("what can't you see or eat", "you can't see it|you can't eat it"),
    ("what can you catch, but not throw", "you can catch it|you can't throw it"),
  ])
  expect_same_as(line, sentences)
}

test "she doesn't guess at the object of one verb in a list, nor affirm what may be denied" {
  expect echo_of("a wall", "you can climb or look at it")
    .starts_with("So it lets you look at it.\nI can't follow \"you can climb\".")
  expect echo_of("a ghost", "you can't see and eat it")
    .starts_with("So it never lets you see it.\nI can't follow \"eat it\".")
}
