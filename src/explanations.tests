import ./keeper { Player, flatness_after, hedge_words, senses }
import ./room { Room }

with Room = Player {}

// Each way of reaching the point where the player may explain how a saw is flat. REPLY is what
// they say then.
const chances_to_explain: List<Text> = [
  "a saw|but|REPLY",
  "a saw|but|because REPLY",
  "a saw|but because REPLY",
  "a saw|but it's flat because REPLY",
  "What is flat and cuts?|a saw|REPLY",
  "What is flat and cuts?|a saw|in a way, REPLY",
  "a plank|yes|no|in a way|REPLY",
  "a plank|yes|no|sort of: REPLY",
]

test "however it's put, a denial isn't taken for a double meaning" {
  conversation = each(chances_to_explain)
  for denial in [
    "no",
    "not at all",
    "certainly not",
    "it never is",
    "it can't be",
    "I don't think so",
    "it isn't flat",
    "it isn't flat at all",
    "it was never flat",
    "it isn't level",
    "it is not level on top",
  ] {
    senses = flatness_after(conversation, denial)
    expect senses.filter(sense => sense != :surely_not) == []
  }
}

test "however it's put, a hedge isn't taken for a double meaning" {
  (conversation, hedge) = (each(chances_to_explain), each(hedge_words))
  for reply in ["HEDGE", "it HEDGE is", "it is HEDGE level", "it is HEDGE flat on top"] {
    expect flatness_after(conversation, reply.replace("HEDGE", hedge)) == [:sometimes]
  }
}

test "a real explanation may have a denial or a hedge in it" {
  conversation = each(chances_to_explain)
  for reason in ["it has no bumps", "it isn't flat but its note is", "its note is often flat"] {
    expect flatness_after(conversation, reason) == [:figuratively(reason)]
  }
}

test "as if is no double meaning" { expect flatness_after("a saw|but|as if") == [] }

test "a reply that explains nothing is no double meaning, wherever it's given" {
  conversation = each(chances_to_explain + ["teach a rake|it is flat (REPLY)"])
  for reply in [
    "as if",
    "nah",
    "false",
    "I doubt it",
    "I was wrong",
    "you wish",
    "fat chance",
    "it is untrue",
    "you're right, it isn't",
    "I have no idea",
    "who knows",
    "I can't say",
    "what?",
    "what do you mean?",
    "ok",
    "thanks",
    "I think so",
    "a bit",
  ] {
    senses = flatness_after(conversation, reply)
    expect senses.filter(sense => sense != :surely_not) == []
  }
}
