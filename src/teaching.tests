with Room = Player {}

const newt_lesson = "teach a newt|it has gills|it has a crest|done"

test "a newt that doesn't swim in winter may still swim" {
  var host = well_read()
  expect host.talk(newt_lesson).ends_with("Does it swim?\n")

  host = well_read()
  reply = host.talk("{newt_lesson}|no, not in winter|no, not very well|yes, some do|sometimes")
  expect reply.count(`Say "yes", "no", "sometimes"`) == 3
  expect recited_in(reply).sorted() == ["I have a crest.", "I have gills."]

  host = well_read()
  expect host.talk("{newt_lesson}|{each("no, never", "no, it doesn't")}").contains("I never swim")
}
