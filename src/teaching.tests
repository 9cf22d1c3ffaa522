import system { FakeDisk }
import ./lesson_helpers { echo_of }

with Room = Player {}

test "a thing that she's taught joins her stock, and she makes a riddle of it" {
  var host = between_riddles()
  reply = host.talk(
    "teach|a piano|A piano has keys (the black and white kind) but never opens a lock|the lid|done"
  )
  expect reply.contains("So it has keys (the black and white kind) and never opens a lock.\n")
  expect reply.contains(`I can't follow "the lid"`)
  expect reply.ends_with("  I have keys, but I never open a lock.\n")
  expect host.talk("things") == "I know 5 things: comb, dog, piano, river and saw.\n"
  expect host.talk("about pianos")
    .ends_with("  It has keys (the black and white kind).\n  It never opens a lock.\n")
  expect host.talk("riddle|riddle|riddle|riddle").contains("I have keys")
}

test "she asks after the other half of a contradiction, and says if she can't tell things apart" {
  var host = between_riddles()
  reply = host.talk("teach a rake|it has teeth||no")
  expect reply.contains("You say that it has teeth.\nDoes it bite?\n")
  expect reply.contains("fits a comb too")
  expect host.talk("teach a rake|it gathers hay|done").contains("  I gather hay.\n")
}

test "a name with nothing to it isn't kept" {
  var host = between_riddles()
  _ = host.talk("teach a thingummy|done")
  expect host.stock.things.size == 4
}

test "she doesn't echo what she hasn't kept" {
  var host = well_read()
  expect host.talk("teach a clock|it has no hands|it is made of wood").ends_with(
    "I'll keep to what I knew, that a clock has hands (the pointers are its hands).\n"
      + "I'll keep to what I knew, that a clock is made of wood (sometimes).\n"
  )
  expect not Room.heard.contains("So it") and host.lessons.is_empty()
}

// A way to tell her about teeth, and the sense that it gives them.
const ways_with_teeth: List<(Text, Sense)> = [
  ("has teeth", :plainly),
  ("has teeth (its tines)", :figuratively("its tines")),
  ("has teeth (its spikes)", :figuratively("its spikes")),
  ("has teeth (sometimes)", :sometimes),
  ("has no teeth", :surely_not),
]

test "whatever she knew before, she echoes a statement just when she holds it as it was said" {
  (said, sense) = each(ways_with_teeth)
  for name in ["a rake", "a dog", "a comb", "a river"] {
    for before in ["gathers hay"] + ways_with_teeth.map(way => way.0) {
      var host = between_riddles()
      _ = host.talk("teach {name}|it {before}")
      reply = host.talk("teach {name}|it {said}").cut('\n').1 else ""
      if senses(host, name).has(("teeth", sense)) {
        expect reply == "So it {said}.\n"
      } else {
        expect not reply.contains("So it") and reply.contains(" that {name} has ")
      }
    }
  }
}

test "a question in a lesson is no fact" {
  var host = between_riddles()
  _ = host.talk("teach a rake|does it bite?")
  expect senses(host, "rake") == []
}

test "nothing that's put as a question is learned" {
  said = each(ways_with_teeth.map(way => way.0) + ["is flat", "never bites", "runs and cuts"])
  for line in ["it {said}?", "what {said}?", "it {said}, doesn't it?", "it {said}? I forget."] {
    var host = between_riddles()
    expect host.talk("teach a rake|{line}").contains("I can't follow") and host.lessons.is_empty()
  }
}

test "the question that closes a riddle spoils no lesson" {
  var host = between_riddles()
  _ = host.talk("teach a rake|I gather hay. What am I?")
  expect could_say(host, "rake") == ["gather hay"]
}

test "she says how to take a line back, in her help and at the start of a lesson" {
  var host = between_riddles()
  expect host.talk(each("help", "teach a rake")).contains("undo")
}

test "a correction takes a line back, and her riddle still stands" {
  var host = asking_about("a clock")
  riddle = host.talk("again")
  reply = host.talk(
    "teach a wasp|it stings|ducks quack|no, that's wrong|it has wings and buzzes|oops|"
      + "it has no wings|done"
  )
  expect reply.contains("So it ducks quack.\nI've dropped that it ducks quack. Go on.\n")
  expect reply.contains("I've dropped that it has wings and buzzes. Go on.\nSo it has no wings.\n")
  expect senses(host, "wasp") == [("sting", Sense.plainly), ("wings", Sense.surely_not)]
  expect host.talk("again") == riddle
}

test "she only takes back what this lesson taught her" {
  var host = well_read()
  expect host.talk("teach a wasp|it stings|undo|undo|done")
    .contains("I've dropped that it stings. Go on.\nThere's nothing in this lesson to take back.\n")
  expect host.talk("about a wasp").starts_with("That's new to me.")

  _ = host.talk("teach a wasp|it stings|done")
  expect host.talk("teach a wasp|undo").ends_with("nothing in this lesson to take back.\n")
  expect could_say(host, "wasp") == ["sting"]

  cat = host.talk("about a cat")
  expect host.talk("teach a cat|it purrs and hunts voles|undo|done")
    .contains("I've dropped that it hunts voles.")
  expect host.talk("about a cat") == cat and cat.contains("It purrs.")
}

const corrections: List<Text> = [
  "that's wrong",
  "that is wrong",
  "wrong",
  "that's not right",
  "that's not true",
  "that's not what I meant",
  "take that back",
  "undo",
  "oops",
]

test "each correction takes a line back, with or without a no, and is never learned" {
  phrase = each(corrections).replace("'", each("'", ""))
  for line in [phrase, "no {phrase}", "No, {phrase}!", "{english.capitalized(phrase)}."] {
    var host = between_riddles()
    reply = host.talk("teach|{line}|a rake|{line}|it cuts|it gathers hay|{line}")
    expect reply.count("There's nothing in this lesson to take back.") == 2
    expect reply.ends_with("I've dropped that it gathers hay. Go on.\n")
    expect could_say(host, "rake") == ["cut"] and host.stock.things.size == 5
  }
}

test "a line that's more than a correction is still a statement" {
  said = each("is wrong", "is not right", "takes that back", "has no undo")
  expect echo_of("a rake", "it {said}") == "So it {said}.\n"
}

const lesson_lines: List<Text> = [
  "undo",
  "no, that's wrong",
  "oops",
  "it has teeth",
  "it has teeth (its tines) but never bites",
  "it bites",
  "it bites (at tangles)",
  "it never bites",
  "it sometimes runs",
  "it runs but never cuts",
  "it runs and never cuts",
  "it has tines and gathers hay",
  "it has a tine",
  "it is flat but gathers hay",
  "it isn't flat",
  "ducks quack",
  "it was born blind",
]

fn lesson_from(name: Str, picks: Picks) -> List<Text> {
  ["teach {name}"] + picks.map(pick => lesson_lines[Int(pick) % lesson_lines.size])
}

// Returns what she'd know after a lesson.
fn stock_after(start: Keeper, lesson: [Text]) -> Stock {
  var host = Keeper { ..start, notebook_path: none }
  _ = host.talk(lesson.join("|"))
  host.stock
}

// Returns a lesson without its corrections. Each one cuts it short before the latest line that
// taught her anything.
fn fair_copy(start: Keeper, lesson: [Text]) -> Text {
  var kept = copy lesson[..1]
  for line in lesson[1..] {
    if not lesson_lines[..3].has(line) {
      kept.push(line)
      continue
    }

    known = stock_after(start, kept)
    for size in reverse 1..kept.size {
      if stock_after(start, kept[..size]) == known { continue }
      kept.truncate(size)
      break
    }
  }

  kept.join("|")
}

// Returns an evening with this notebook, which has had a lesson and may have a riddle open.
fn after_lesson(notebook_path: Path, lesson: [Text], has_riddle: Bool) -> Keeper {
  var host = Keeper.new(few_things_lore(), 1, notebook_path)
  _ = host.talk(lesson.join("|"))
  if has_riddle { _ = host.talk("riddle") }
  host
}

test "whatever is taken back, it's as if it had never been typed" (
  earlier: Picks,
  picks: Picks,
  name_pick: u8,
  has_riddle: Bool,
) with Fs, Disk, FileInfo, FileControl = FakeDisk.new() {
  name = few_names[Int(name_pick) % few_names.size]
  var host = after_lesson("book", lesson_from(name, earlier), has_riddle)
  var fair = after_lesson("fair", lesson_from(name, earlier), has_riddle)
  lesson = lesson_from(name, picks)

  // Her reply to "the end" marks where her questions start.
  ending = "|the end|done|no|yes|no|yes|again"
  expected = fair.talk(fair_copy(fair, lesson) + ending).cut_text("the end").1
  expect host.talk(lesson.join("|") + ending).cut_text("the end").1 == expected
  expect expected is not none and host.stock == fair.stock and host.round == fair.round
  expect notebook.read("book") == notebook.read("fair") and not host.has_lost_notes
}

test "she passes over a line that taught her nothing, and says if one only added a contradiction" {
  var host = between_riddles()
  lesson =
    "teach a saw|it gathers hay|it cuts but gathers hay|it cuts but gathers hay|it never cuts"
  expect host.talk("{lesson}|undo|undo").ends_with(
    `I've dropped just the "but" in "it cuts but gathers hay". Go on.`
      + "\nI've dropped that it gathers hay. Go on.\n"
  )
  expect host.stock == host.lore and host.lessons.is_empty()
}

test "talk in a lesson isn't learned" {
  var host = well_read()
  reply = host.talk(
    "teach a fox|it has a bushy tail|that's right|yes|it has wings|that's not true|it has horns|"
      + "thats wrong|I'm done"
  )
  expect senses(host, "fox") == [("a bushy tail", Sense.plainly)]
  expect reply.ends_with("to the next party:\n  I have a bushy tail.\n")
}

test "no talk changes what a lesson teaches, or which line is taken back" (picks: Picks, at: u8) {
  statement = lesson_lines[3..][Int(at) % (lesson_lines.size - 3)].trim_prefix("it ")
  talk = replies.plain_answers
      .map(answer => answer.0)
      .filter(answer => not answer.ends_with(" flat"))
    + ["right", "ok", "thanks", "I don't know", "it does", "yes, it does"]
    + ["that's ", "thats ", "That is ", "that's right, it "].map(opening => opening + statement)
  lesson = lesson_from("a rake", picks)
  expected = stock_after(between_riddles(), lesson)
  for line in talk {
    expect (line, stock_after(between_riddles(), lesson.flat_map(said => [said, line])) == expected)
      == (line, true)
  }
}

test "a yes in front of a statement is no part of it" {
  var host = between_riddles()
  _ = host.talk(
    "teach a rake|{each("yes, it cuts", "yes it cuts", "it cuts, yes", "it has teeth, yes")}"
  )
  expect not senses(host, "rake").any(fact => fact.0.contains("ye"))
}

test "talk is no name for the thing to be taught" {
  var host = between_riddles()
  _ = host.talk("teach|{each("yes", "no thanks", "ok")}|a rake|it cuts")
  expect host.lessons.map(lesson => lesson.name) == ["a rake"]
}

test "each way to say done ends a lesson as done does" {
  line = each("I'm done", "I am done", "I'm finished", "im done", "I’m done!", "thats all")
  expect between_riddles().talk("teach a rake|it has teeth|{line}|no")
    == between_riddles().talk("teach a rake|it has teeth|done|no")
}
