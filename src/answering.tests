import system { FakeDisk }
import ./lore

with Room = Player {}

// Expects this reply, and that nothing about her changes.
fn Keeper.expect_only(self, question: Str, reply: Str) {
  var host = copy self
  expect host.talk(question) == "{reply}\n"
  expect host.round == @round and host.contest == @contest and host.lessons == @lessons
}

test "a yes or a no is a further line, which she repeats in the order told" {
  var host = after_first_riddle(clock_seed)
  expect host.talk("is it alive?") == "No.\n  I am not alive.\n"
  expect host.talk("Can it fly?") == "No.\n  I never fly.\n"
  expect host.talk("does it have numbers") == "Yes.\n  I have numbers.\n"
  expect recited_in(host.talk("again")) == [
    "I have hands, but I never clap.",
    "I tell the time, and yet I never speak.",
    "I strike.",
    "I am not alive.",
    "I never fly.",
    "I have numbers.",
  ]
  expect host.talk("a clock").contains(": a clock.\n") and host.solved == 1
}

test "a double meaning is a yes, and is explained with the rest once the answer is out" {
  var host = after_first_riddle(clock_seed)
  expect host.talk("does it run?") == "Yes.\n  I run.\n"
  host.expect_only("does it talk?", "No, as I've told you.")
  host.expect_only("do you have hands?", "Yes, as I've told you.")
  host.expect_only("can it run?", "Yes, as I've told you.")
  expect recited_in(host.talk("give up")) == [
    "I have hands: the pointers are its hands.",
    "I tell the time: it shows you how the time is going.",
    "I strike: it strikes the hours.",
    "I run: it runs as long as you wind it.",
  ]
}

test "she doesn't follow a denial, a choice, or more or less than one thing" {
  host = after_first_riddle(fish_seed)
  for question in [
    "doesn't it swim?",
    "doesnt it swim",
    "Can't it swim?",
    "don't you swim?",
    "does it not swim?",
    "does it have no wings?",
    "does it never walk?",
    "does it swim or walk?",
    "does it swim and breathe?",
    "does it swim without legs?",
    "does it swim but slowly?",
    "does it?",
    "do you",
    "can it swimming?",
  ] {
    host.expect_only(question, cannot_follow)
  }
}

test "she doesn't answer by what she presumes, what's only sometimes so, or a near word" {
  host = after_first_riddle(clock_seed)
  for question in [
    "does it have a tail?",
    "does it have teeth?",
    "does it tick?",
    "can it climb?",
  ] {
    host.expect_only(question, cannot_answer)
  }

  asking_about("the wind").expect_only("does it howl?", cannot_answer)
}

test "a count or a rarely can get a no, but never a yes" {
  var host = after_first_riddle(clock_seed)
  for question in ["does it have 9 hands?", "does it hardly ever run?", "can it be silent?"] {
    host.expect_only(question, cannot_answer)
  }

  expect host.talk("does it have four legs?|does it seldom fly?|does it sometimes run?")
    == "No.\n  I have no legs.\nNo.\n  I never fly.\nYes.\n  I run.\n"

  host = asking_about("a spider")
  host.expect_only("does it have six legs?", cannot_answer)
  expect host.talk("does it have eight legs?").starts_with("Yes")
}

test "she knows who's meant by you and me" {
  (name, question, line) = each([
    ("a key", "does it fit in my pocket?", "I fit in your pocket."),
    ("a key", "do you fit in my pocket?", "I fit in your pocket."),
    ("a key", "Please, does it fit in your pocket?", "I fit in your pocket."),
    ("a key", "do you let me touch you, please?", "I let you touch me."),
    ("a key", "can it be held?", "I get held."),
    ("a snail", "do you carry your house?", "I carry my house."),
    ("a snail", "does it carry its house?", "I carry my house."),
    ("soap", "do you get wetter as you work?", "I get wetter as I work."),
    ("an egg", "do you get broken before you are used?", "I get broken before I am used."),
  ])
  var host = asking_about(name)
  expect host.talk(question).starts_with("Yes")
  expect host.talk("again").contains(line.trim_suffix("."))
}

test "she answers by a lesson that came after the riddle, but keeps to a line that she has told" {
  var host = after_first_riddle(clock_seed)
  _ = host.talk("teach a clock|it ticks|it sings (the cuckoo does)|it flies (with time)|done")
  _ = host.talk("teach a clock|it claps (its hands meet at noon)|done")
  host.expect_only("does it clap?", "No, as I've told you.")
  expect host.talk("does it tick?|does it sing?|does it fly?")
    == "Yes.\n  I tick.\nYes.\n  I sing.\nYes.\n  I fly.\n"
  expect host.talk("teach a clock|it chimes|undo|undo|done|does it chime?")
    .ends_with("{cannot_answer}\n")
  expect host.talk("a clock").contains("  I sing: the cuckoo does.\n  I fly: with time.\n")
}

test "a question's line makes the riddle grow if a lesson has given it a second answer" {
  var host = asking_about_comb()
  _ = host.talk("teach a comb|it tidies hair|done")
  _ = host.talk("teach a rake|it has teeth but never bites|it is flat and tidies hair|done")
  host.expect_only("does it bite?", "No, as I've told you.")
  reply = host.talk("does it tidy hair?")
  expect reply.starts_with("Yes.\n  I tidy hair.\n") and reply.ends_with("so it has grown.\n")
}

test "with no riddle open, she only offers one" {
  between_riddles().expect_only(
    each("does it bite?", "doesn't it bite?", "is it flat?"),
    `Say "riddle" for one of mine, or "help" for what else we can do.`,
  )
}

test "a question isn't answered in a lesson, or while she waits for an answer" {
  var host = after_first_riddle(clock_seed)
  before = copy host.round
  expect host.talk("teach a wasp|does it fly?").contains(`I can't follow "does it fly?". Try`)
  expect host.talk("a robot|does it fly?").contains("Does it have hands?\nSay \"yes\"")
  expect host.talk("What has teeth?|does it fly?|never mind").ends_with("We'll let it drop.\n")
  expect host.talk("teach|is it alive?").contains("Tell me what the alive has")
  expect host.round == before and host.lessons.is_empty()
}

test "her help tells of questions" {
  var host = well_read()
  expect host.talk("help").contains("does it swim? is it alive?: ask")
}

test "a fish is alive, and what she can't follow adds nothing" {
  var host = after_first_riddle(fish_seed)
  expect host.talk("are you alive?") == "Yes.\n  I am alive.\n"
  for question in [
    "doesn't it swim?",
    "does it have no wings?",
    "does it swim or walk?",
    "isn't it wet?",
    "aren't you wet?",
    "is it not wet?",
    "is it never wet?",
    "is it alive or dead?",
    "is it cold and wet?",
    "is it made of wood or glass?",
  ] {
    host.expect_only(question, cannot_follow)
  }

  expect recited_in(host.talk("again")).size == 5
  expect host.talk("a fish").contains(": a fish.\n")
  expect host.talk("does it swim?").starts_with(`Say "riddle" for one of mine`)
  expect host.round is none
}

test "an icicle is cold, but a cold, snow and an animal are guesses" {
  var host = asking_about("an icicle")
  expect host.talk("is it cold?") == "Yes.\n  I am cold.\n"
  expect host.talk("is it made of water?") == "Yes.\n  I am made of water.\n"
  for guess in ["is it a cold?", "is it snow?"] {
    expect host.talk(guess).contains("You've earned another line:")
    expect recited_in(Room.heard).size == 1
  }

  expect host.talk("is it an animal?").starts_with("I don't know enough about an animal")
}

test "is it starts a question before what describes a thing" {
  host = well_read()
  for rest in [
    "made of cheese", "big", "bright red", "full of water", "cold to the touch", "big enough",
    "dark", "salty", "frozen", "dead", "invisible", "good to eat", "in the sky", "like a dagger",
  ] {
    expect queries.request_in(host.stock, "Is it {rest}?") == :question("it is {rest}")
    expect queries.request_in(host.stock, "Are you {rest}?") == :question("i am {rest}")
  }
}

test "is it starts a guess before anything else" {
  host = well_read()
  for rest in [
    "a cold", "the cold", "colds", "an old boot", "old age", "black ice", "water", "nothing",
    "metal", "very cold", "poisonous", "not a clock", "snow or rain", "and", "",
  ] {
    for line in ["Is it {rest}?", "Are you {rest}?", "Isn't it {rest}?"] {
      expect queries.request_in(host.stock, line) == requests.parse(line)
    }
  }
}

test "each of her things can still be guessed without its article, but for a cold and the dark" {
  host = well_read()
  names = host.stock.things.map(thing => thing.name) + other_names().map(other => other.name)
  nouns = names.map(name => Text(english.without_article(name)))
  expect nouns.filter(noun => queries.request_in(host.stock, "is it {noun}?") is not :guess(_))
    == ["cold", "dark"]
}

test "a lesson gives her more that things may be, but never takes a guess with an article" {
  var host = asking_about("a snake")
  _ = host.talk("teach a snake|it is poisonous|it is a reptile|it is not snow|done")
  expect host.talk("is it poisonous?") == "Yes.\n  I am poisonous.\n"
  expect host.talk("is it snow?").contains("You've earned another line:")
  expect host.talk("is it a reptile?").starts_with("I don't know enough about a reptile")
}

test "her yes or no goes with the line when the question has the opposite word" {
  (name, question, reply) = each([
    ("a fish", "is it silent?", "No.\n  I make a sound.\n"),
    ("a fish", "is it invisible?", "No.\n  I let you see me.\n"),
    ("a fish", "does it weigh nothing?", "No.\n  I have weight.\n"),
    ("a fish", "is it dead?", "{cannot_answer}\n"),
    ("a potato", "are you silent?", "Yes.\n  I never make a sound.\n"),
  ])
  var host = asking_about(name)
  expect host.talk(question) == reply
}

test "a guess is judged by a question's line, and the notebook gains nothing"
    with Fs, Disk, FileInfo, FileControl = FakeDisk.new() {
  var host = Keeper.new(lore.starting_stock(), clock_seed, "book")
  _ = host.talk("riddle|is it alive?")
  reply = host.talk("a robot|yes|no|yes|no|yes|yes")
  expect reply.contains("Does it strike?\nIs it alive?\n")
  expect reply.contains("I grant you, but it is alive. You've earned another line:")
  expect host.solved == 0 and host.lessons.is_empty() and not Fs.files.has("book")
}

test "each question that she'd ask herself gets the answer in her lore, and teaches her nothing" {
  set_time_limit(120s)
  start = asking_about(each("a clock", "a person", "a river", "a secret"))
  answer = start.round?.riddle.answer else panic("no riddle")
  var host = copy start
  for property, sense in answer.facts {
    reply = host.talk(property.question())
    if sense is :sometimes | :presumably_not {
      expect reply == "{cannot_answer}\n"
      continue
    }

    clue = Clue { property, is_denial: sense == :surely_not }
    word = if clue.is_denial { "No" } else { "Yes" }
    is_told = lines.clues_of(start.round?.riddle.lines else []).has(clue)
    expect reply
      == if is_told { "{word}, as I've told you.\n" } else { "{word}.\n  I {clue.after_i()}.\n" }
  }

  expect host.stock == start.stock and host.lessons.is_empty() and host.solved == 0
  expect host.talk(answer.name).contains(": {answer.name}.\n")
}

const question_words: List<Text> = [
  "have", "be", "a", "legs", "two", "alive", "cold", "silent", "swim", "walk", "you", "me", "it",
  "and", "but", "without", "nothing", "sometimes", "if", "made of", "look like", ",", "(", "?",
]

test "whatever is asked, the riddle stays open and gains at most a true line" (
  picks: Picks,
  noise: Text,
) {
  set_time_limit(120s)
  start = after_first_riddle(fish_seed)
  answer = start.round?.riddle.answer else panic("no riddle")
  words = picks.map(pick => question_words.get(Int(pick) % (question_words.size + 1)) else noise)
  for opening in ["does it", "can it", "do you", "is it", "are you"] {
    for size in 0..=words.size {
      line = "{opening} {words[..size].join(" ")}"
      if queries.request_in(start.stock, line) is not :question(_) { continue }
      var host = copy start
      gained = recited_in(host.talk(line))
      expect gained.size == if Room.heard.lines()[0] is "Yes." | "No." { 1 } else { 0 }
      expect gained.all(told => passes(answer, told, host.stock.vocabulary))
      expect host.round?.riddle.answer == answer and host.lessons.is_empty() and host.solved == 0
    }
  }
}
