with Room = Player {}

test "she says what a thing lacks if the one that it's close to has it" {
  var host = well_read()
  _ = host.talk("teach a lamp|it has a bulb|it never burns|it never swims|done")
  expect host.talk("about a lamp").ends_with("of a lamp.\n  It has a bulb.\n  It never burns.\n")
}
