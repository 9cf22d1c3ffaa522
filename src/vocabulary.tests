import ./keeper { Player, could_say, senses, talk, well_read }
import ./room { Room }

with Room = Player {}

test "a pony doesn't fit in your pocket" {
  (name, said, swapped) = each([
    ("a pony", "is small", "pocket"),
    ("a pancake", "is thin", "long"),
    ("a catapult", "throws", "thrown"),
    ("a beehive", "has a queen", "kings"),
    ("a wolf", "howls", "roar"),
    ("a slipper", "has a sole", "soul"),
    ("a trap", "shuts", "it opens"),
    ("a mouse", "lives in a house", "hut"),
  ])
  var host = well_read()
  reply = talk(edit host, "teach {name}|it {said}|it has a mane|done|about {name}")
  expect reply.contains("So it {said}.\n") and reply.contains("  It {said}.\n  It has a mane.\n")
  expect reply.contains("  I have a mane.\n") and not reply.contains(swapped)
}

test "what isn't made of iron may be made of metal, and what talks speaks" {
  var host = well_read()
  expect talk(edit host, "teach a saucepan|it is not made of iron|it is made of metal")
    .ends_with("So it is not made of iron.\nSo it is made of metal.\n")
  expect talk(edit host, "teach a parrot|it talks").ends_with("So it speaks.\n")
}

test "a near word still points her to an answer" {
  var host = well_read()
  expect talk(edit host, "What has a sole but no soul?").ends_with("Is it a boot?\n")
  expect talk(edit host, "What has a thumb and four fingers but is not alive?")
    .ends_with("Is it a glove?\n")
}

test "a phrase that's only spelled like one of hers is said back as it was said" {
  var changed = List<Text>()
  for said in [
    "is a cold",
    "opens a can",
    "never opens a can",
    "never bites it",
    "lets you see",
    "carries a house",
    "loses a head",
    "never opens the lock",
    "has 0 legs",
    "is like a dagger",
    "is shaped like a snake",
  ] {
    var host = well_read()
    if not talk(edit host, "teach a gadget|it {said}").ends_with("So it {said}.\n") {
      changed.push(Room.heard.lines().last() else "")
    }
  }

  expect changed == []
}

test "she keeps the player's word wherever she learns" {
  (conversation, learned) = each([
    ("teach a wolf|it sometimes howls", ""),
    ("teach a wolf|it howls (at the moon)", "howl"),
    ("teach a wolf|it hunts without howling", "hunt|never howl"),
    ("teach a wolf|it hunts without seeking", "hunt|never do any seeking"),
    ("teach a wolf|it is not small, thin or dark", "am not small|am not thin|am not dark"),
    ("What howls and is not small?|a wolf|yes", "howl|am not small"),
  ])
  var host = well_read()
  _ = talk(edit host, conversation)
  expect could_say(host, "wolf").join("|") == learned
  expect not senses(host, "wolf").any(((words, _)) => words == "roar")
}

test "a thing that she's taught is found by a near word, and described in its own" {
  (taught, asked) = each([
    ("howls", "howls"),
    ("howls", "roars"),
    ("howls", "growls"),
    ("roars", "howls"),
    ("is blind", "never sees"),
    ("never sees", "is blind"),
    ("is like a dagger", "looks like a dagger"),
    ("carries a house", "carries its house"),
  ])
  var host = well_read()
  _ = talk(edit host, "teach a beast|it {taught}|it has fangs|done")
  expect talk(edit host, "What {asked} and has fangs?")
    == "I know something that {taught} and has fangs. Is it a beast?\n"
}

test "she makes no riddle that she'd answer with something else" {
  var host = well_read()
  lesson = each("it is small and round", "it howls", "it has a sole", "it is not made of iron")
  expect talk(edit host, "teach a gadget|{lesson}|done").contains("Teach me more")
}

test "iron is metal, so it's no way to tell two things apart" {
  var host = well_read()
  _ = talk(edit host, "teach a gadget|it has a widget and is made of iron|done")
  expect talk(edit host, "teach a gizmo|it has a widget and is made of metal|done")
    .contains("might fit a gadget too")
}
