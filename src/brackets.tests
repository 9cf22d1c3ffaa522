import ./keeper { Player, between_riddles, could_say, flatness_after, senses, talk }
import ./room { Room }

with Room = Player {}

test "a denial in a lesson's brackets is no double meaning" {
  var host = between_riddles()
  reply = talk(edit host, "teach a rake|it bites (not really)")
  expect could_say(host, "rake") == []
  expect reply.contains(`I can't follow "it bites (not really)".`)
}

// Each place for an aside in a lesson that says that a rake is flat.
const places_for_asides: List<Text> = [
  "it is flat (ASIDE)",
  "it is (ASIDE) flat",
  "(ASIDE) it is flat",
  "it cuts and (ASIDE) is flat",
  "it is flat (ASIDE) and cuts",
  "it is flat and cuts (ASIDE)",
  "it is flat (ASIDE) (its note is)",
  "it is flat because ASIDE",
  "it is flat, but ASIDE",
  "it is flat. ASIDE",
]

test "wherever an aside takes a statement back, she learns nothing from it, and says so" {
  line = each(places_for_asides)
  for denial in ["not", "never", "not really", "not at all", "it isn't", "certainly not"] {
    var host = between_riddles()
    reply = talk(edit host, "teach a rake|{line.replace("ASIDE", denial)}")
    expect senses(host, "rake") == [] and reply.contains("I can't follow")
  }
}

test "an aside gives the same sense in a lesson as in an answer" {
  for aside in [
    "it isn't flat at all",
    "it is not level on top",
    "it is usually level",
    "it is seldom flat on top",
    "it has no bumps",
    "it isn't flat but its note is",
    "its note is often flat",
  ] {
    expect flatness_after("teach a rake|it is flat ({aside})")
      == flatness_after("What is flat?|a rake|in a way, {aside}")
  }
}
