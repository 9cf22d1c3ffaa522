with Room = Player {}

test "she won't be taught what would make her riddle a lie" {
  var host = asking_about_comb()
  reply = host.talk("teach a comb|it bites and is not flat|done|comb")
  expect reply.contains("I know that a comb never bites.") and reply.contains("a comb is flat.")
  expect host.solved == 1
}

test "a hedge doesn't unsettle what she's sure of, and she says so" {
  var host = asking_about_comb()
  reply = host.talk("teach a comb|it is sometimes flat|it often bites")
  expect reply.contains("for I know that a comb is flat.\n")
  expect reply.contains("for I know that a comb never bites.\n") and host.lessons.is_empty()
}

test "she won't be told in other words the opposite of what she's sure of" {
  (first, second) = each([
    ("is not made of metal", "is made of iron"),
    ("is made of steel", "is not made of metal"),
    ("is blind", "sees"),
    ("is alive", "is dead"),
    ("fits in your pocket", "is not small"),
    ("has no blood", "bleeds"),
  ])
  var host = well_read()
  expect host.talk("teach a gadget|it {first}|it {second}")
    .ends_with("That can't be so, for I know that a gadget {first}.\n")
  expect senses(host, "gadget").size == 1
}

test "nor will she take it as the answer to a question" {
  var host = well_read()
  reply = host.talk("What is dead and has fangs?|a dog|yes|yes")
  expect reply.contains("That can't be so, for I know that a dog is alive.\n")
  expect reply.contains("I don't count myself beaten") and not could_say(host, "dog").has("am dead")
}

test "a hedge is kept in a riddle that beats her, in an answer and in an argument" {
  hedge = each(hedge_words)
  conversation = each([
    "What HEDGE has a tongue?|a boot|yes",
    "What has a tongue?|a boot|HEDGE",
    "What has a tongue?|a boot|it HEDGE has a tongue",
    "a boot|HEDGE|no|yes",
    "a boot|yes, HEDGE|no|yes",
    "a boot|it HEDGE does|no|yes",
    "a saw|but|only HEDGE",
    "a saw|but it's HEDGE flat because it's a sheet",
  ])
  var host = asking_about_comb()
  _ = host.talk(conversation.replace("HEDGE", hedge))
  expect host.lessons.first()?.facts[0].sense == :sometimes
}

test "a lamp is not a lantern, nor a bird a raven, but a spud is a potato" {
  var host = well_read()
  lantern = host.talk("about a lantern")
  reply = host.talk("teach a lamp|it has a bulb|it never burns|done")
  expect reply.starts_with("Tell me what a lamp has")
  expect reply.contains("So it has a bulb.\nSo it never burns.\n")
  expect host.talk("about a lantern") == lantern
  expect senses(host, "lamp") == [("a bulb", Sense.plainly), ("burn", Sense.surely_not)]

  expect host.talk("teach a bird|it is not black").ends_with("So it is not black.\n")
  expect could_say(host, "raven").has("am black")
  expect host.talk("teach a spud|it makes chips").starts_with("Tell me what a potato has")
  expect could_say(host, "potato").has("make chips")
}

test "a watch that answers the player's riddle gives a clock no strap" {
  var host = well_read()
  clock = senses(host, "clock")
  reply = host.talk("What has a strap and tells the time?|no|a watch|yes|yes")
  expect reply.contains("Is it a clock?") and reply.contains("A watch! That's one to you.")
  expect could_say(host, "watch") == ["have a strap", "tell the time"]
  expect senses(host, "clock") == clock
}

test "by whatever name she's told of a thing, she learns it of that thing alone" {
  conversation = each("teach NAME|it has a widget|done", "What has a widget?|NAME|yes", "NAME|yes")

  // Her open riddle is "I have a widget."
  var start = well_read()
  _ = start.talk("teach a gadget|it has a widget|done")
  start.begin_round(start.riddle_about(start.lore.things.size) else panic("no riddle"))

  expect other_names().size > 100
  for other in other_names() {
    var host = copy start
    reply = host.talk(conversation.replace("NAME", other.name))
    changed = host.stock.things.filter(thing => not start.stock.things.has(thing))
    expect changed.map(thing => thing.name)
      == [if other.is_same { other.beside } else { other.name }]
    expect not reply.contains("Do you mean")
  }
}
