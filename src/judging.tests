import ./lore

with Room = Player {}

test "a wrong guess is told why, and earns a line" {
  var host = asking_about_comb()
  reply = host.talk("hound")
  expect reply.contains("A dog has teeth, I grant you, but it bites. You've earned another line:")
  expect reply.contains("  You'll find the letter ")
  expect host.talk("river").contains("A river has no teeth, so far as I know.")
  expect host.round?.riddle.lines.size == 4 and host.solved == 0
}

test "each of her riddles turns down a wrong name with a line, and then takes the right one" {
  var host = Keeper.new(lore.starting_stock(), 2)
  for _ in 0..host.stock.things.size {
    _ = host.talk("riddle")
    riddle = copy host.round?.riddle else panic("no riddle")
    others = host.stock.things.map(thing => thing.name).filter(name => name != riddle.answer.name)
    expect host.talk(others[host.rng.below(others.size)]).contains("You've earned another line")
    expect host.round?.riddle.lines.size == riddle.lines.size + 1
    expect host.talk(riddle.answer.noun()).contains(": {riddle.answer.name}.\n")
  }
}

test "a new thing that fits every line wins, and joins her stock" {
  var host = asking_about_comb()
  reply = host.talk("a rake|in a way|its tines are teeth|no|what?|sometimes")
  expect reply.contains("Does it have teeth?\nIn what way?")
  expect reply.contains("Does it bite?\nIs it flat?\nSay \"yes\"")
  expect reply.contains("a rake fits every line") and reply.contains("I had a comb in mind.")
  expect host.solved == 1 and host.stock.find("rakes") == 4
  expect host.stock.things[4].facts.values()
    == [:figuratively("its tines are teeth"), :surely_not, :sometimes]
}

test "a new thing that fails a line is ruled out, and isn't kept" {
  var host = asking_about_comb()
  reply = host.talk("a shark|yes|yes")
  expect reply.contains("A shark has teeth, I grant you, but it bites. You've earned another line:")
  expect host.round?.riddle.lines.last()?.rules_out(Thing.new("a shark")) == true
  expect host.stock.find("shark") is none
}

test "she gives no verdict that neither of them is sure of" {
  var host = asking_about_comb()
  expect host.talk("a rake|yes|no idea|yes").ends_with("the riddle stands.\n")
  expect host.round?.riddle.lines.size == 2 and host.solved == 0
}

test "she checks a name that's near one of hers" {
  var host = asking_about_comb()
  expect host.talk("rivre|yes").starts_with("Do you mean a river?\n")
  expect host.talk("a pocket comb|yes").contains(": a comb.")
}

test "she takes her own name for a thing of five words" {
  var host = between_riddles()
  _ = host.talk("teach pair of old leather boots|it gathers hay|done")
  host.begin_round(host.riddle_about(4) else panic("no riddle"))
  expect host.talk("the pair of old leather boots").contains(": the pair of old leather boots.\n")
}

test "a watch wins a riddle for a clock, but only while it's new to her" {
  var host = Keeper.new(lore.starting_stock(), 53)
  expect recited_in(host.talk("riddle"))
    == ["I have hands, but I never clap.", "I tell the time, and yet I never speak.", "I strike."]

  var untaught = copy host
  expect untaught.talk("a watch|about a watch").contains("That's new to me.")
  expect untaught.solved == 1

  expect host.talk("teach a watch|it has a strap|it never strikes|done|a watch")
    .contains("A watch never strikes. You've earned another line")
  expect host.solved == 0 and host.talk("a clock").contains(": a clock.\n") and host.solved == 1

  _ = host.talk("forget the watch")
  host.begin_round(untaught.last_riddle else panic("no riddle"))
  expect host.talk("a watch").contains(": a clock.\n") and host.solved == 2
}

test "she asks about a bird as she does about a goose, and judges a spud at once" {
  var host = asking_about("a name")
  goose = host.talk("is it a goose?")
  expect goose.ends_with("Does it belong to you?\n")
  expect host.talk("is it a bird?") == goose.replace("goose", "bird")
  expect host.talk("is it a spud?").contains(" A potato ") and Room.heard.contains("You've earned")
}

test "any name but a same one is new to her, except that it wins for the thing that it's close to" {
  start = well_read()
  for other in other_names() {
    var host = copy start
    expect host.talk("about {other.name}").starts_with("That's new to me.") == not other.is_same
    expect host.talk("forget {other.name}").starts_with("I never knew") == not other.is_same

    at = host.stock.find(other.beside) else panic("no such thing")
    host.begin_round(host.riddle_about(at) else panic("no riddle"))
    var taught = copy host
    expect host.talk(other.name).contains(": {other.beside}.\n") and host.solved == 1
    expect host.lessons.is_empty()

    // She has yet to hear whether the thing that she was taught fits the lines.
    _ = taught.talk("teach {other.name}|it has a widget|done|{other.name}")
    expect taught.solved == if other.is_same { 1 } else { 0 }
  }
}

test "a violin has an O, and a fiddle has a D" {
  var host = Keeper.new(lore.starting_stock(), 43)
  _ = host.talk("riddle")
  expect host.round?.riddle.answer.name == "a radio"
  earned = recited_in(host.talk(List.filled(20, "is it a violin?").join("|")))
  expect earned.filter(line => line.contains(" letter ")).sorted() == [
    "You'll find no letter L in my name.",
    "You'll find the letter A in my name.",
    "You'll find the letter R in my name.",
  ]
  expect earned.last() == "Whatever I am, I am not a violin."
}

// Guesses a name until she has run out of other lines, and returns those that it earns.
fn Keeper.earn_all(edit self, guess: Str) -> List<Text> {
  var earned = List<Text>()
  while earned.last()?.starts_with("Whatever I am") != true {
    reply = @talk(guess)
    expect reply.contains("You've earned another line")
    earned.push(recited_in(reply)[0])
  }

  earned
}

test "however a guess is put, a line about a letter rules out both that name and hers" {
  start = asking_about(each("a radio", "snow", "a sieve"))
  var guesses: List<(Text, Text, Text)> = [
    ("dogs", "", "a dog"),
    ("knives", "", "a knife"),
    ("a pocket comb", "|yes", "a comb"),
    ("a candel", "|yes", "a candle"),
    ("a kettel", "|yes", "a kettle"),
    ("a hummer", "|yes", "a hammer"),
  ]
  for other in other_names().filter(other => other.is_same and other.beside != "a radio") {
    guesses.push((other.name, "", other.beside))
  }

  answer = start.round?.riddle.answer else panic("no riddle")
  for (name, answers, own) in guesses {
    var host = copy start
    for line in host.earn_all(name + answers).filter(line => line.contains(" letter ")) {
      expect passes(answer, line, host.stock.vocabulary)
      expect not passes(Thing.new(name), line, host.stock.vocabulary)
      expect not passes(Thing.new(own), line, host.stock.vocabulary)
    }
  }
}

test "her last resort denies a same name as it was guessed" {
  start = asking_about("snow")
  for other in other_names().filter(other => other.is_same) {
    var host = copy start
    expect host.earn_all(other.name).last() == "Whatever I am, I am not {other.name}."
  }

  var host = copy start
  expect host.earn_all(each("dogs", "dog", "an old dog|yes")).last()
    == "Whatever I am, I am not a dog."
}

test "she never says that a raven is not a bird, nor so of any two things that are close" {
  close = other_names().filter(other => not other.is_same)
  var pairs: List<(Text, Text)> = [("the crow", "the bird")]
  for other in close {
    pairs.extend([(other.beside, other.name), (other.name, other.beside)])
  }

  lore = lore.starting_stock()
  for (answer, guess) in pairs {
    var host = Keeper.new(lore, 1)
    _ = host.talk("teach {answer}|it has a widget|never mind|teach {guess}|it has no widget")
    host.begin_round(
      host.riddle_about(host.stock.find(answer) else panic("untaught")) else panic("no riddle")
    )
    _ = host.talk("{guess}|no")  // She may have to ask about it the first time.
    expect host.earn_all(guess).last()
      == `Whatever I am, I am not named "` + english.without_article(guess) + `".`
  }
}

const list_of_answers = `Say "yes", "no", "sometimes", "in a way", "no idea" or "never mind".`

test "an explained yes is a double meaning, and a sundial wins by it" {
  var host = after_first_riddle(clock_seed)
  reply = host.talk(
    "a sundial|yes (its pointer is called a hand)|no|yes|no|"
      + "yes, because the shadow strikes each mark"
  )
  expect reply.contains("a sundial fits every line that you had, so you win") and host.solved == 1
  expect recited_in(host.talk("about a sundial"))[..3] == [
    "It has hands (its pointer is called a hand).",
    "It tells the time.",
    "It strikes (the shadow strikes each mark).",
  ]
}

test "a sentence is only an answer once she has asked in what way" {
  var host = after_first_riddle(clock_seed)
  expect host.talk("a sundial|it has a pointer|in a way|it has a pointer").lines()[1..] == [
    "Does it have hands?",
    list_of_answers,
    "In what way? I have to be able to explain it.",
    "Does it clap?",
  ]
}

test "she says what a reply lacks, until she has an explanation or a doubt" {
  var host = after_first_riddle(clock_seed)
  expect host.talk("a sundial|in a way|yes, but no|it just does|not at all|no idea").lines()[3..]
    == [
      list_of_answers,
      "In what way? I have to be able to explain it.",
      `That's no explanation. Say "no", or tell me in what way it's so.`,
      "Does it clap?",
    ]
}
