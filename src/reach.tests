import ./keeper { Player, clues_in, could_say, stock_of, talk, well_read }
import ./lesson_helpers { rotated, taken_from, with_listed_properties }
import ./replies
import ./requests
import ./room { Room }

with Room = Player {}

test "a denied list is denied in a lesson" {
  var host = well_read()
  expect talk(edit host, "teach a worm|it has no legs, arms or eyes|it lives in the soil|done")
    .contains("So it has no legs, has no arms and has no eye.\n")
  expect could_say(host, "worm")
    == ["have no legs", "have no arms", "have no eye", "live in the soil"]
  expect talk(edit host, "about a worm").ends_with("a worm.\n  It lives in the soil.\n")

  reply =
    talk(edit host, "teach a slug|it doesn't walk, fly, or swim|it is not hot, white or sharp")
  expect reply.contains("So it never walks, never flies and never swims.\n")
  expect reply.contains("So it is not hot, is not white and is not sharp.\n")
}

test "a denied list is denied in a riddle" {
  var host = well_read()
  expect talk(edit host, "What has a neck but no head, arms or legs?").starts_with(
    "I know something that has a neck (the narrow part is its neck), has no head, has no "
      + "arms and has no legs. Is it "
  )
  expect talk(edit host, "What has a face but can't walk, talk or see?")
    .starts_with("I know something that has a face (")
  expect Room.heard.contains("), never walks, never speaks and never sees. Is it ")
}

test "a clause that starts afresh is affirmed, and one that a denial may reach is not" {
  var host = well_read()
  reply = talk(
    edit host,
    "teach a slug|it has no bones, eats lettuce and leaves a trail|"
      + "it has no legs and a soft body|it has no arms and hands",
  )
  expect reply.contains("So it has no bones, eats lettuce and leaves a trail.\n")
  expect reply.contains("So it has no legs and has a soft body.\n")
  expect reply.contains("So it has no arms.\nI can't follow \"hands\".")
  expect not could_say(host, "slug").has("have hands")
}

// A way to open a denial, three items that may follow it, and how she'd deny each of them.
const denied_lists: List<(Text, Text, Text)> = [
  ("has no", "legs|fins|arms", "have no legs|have no fins|have no arms"),
  ("has no", "tail|lining|shell", "have no tail|have no lining|have no shell"),
  ("has neither", "legs|fins|arms", "have no legs|have no fins|have no arms"),
  ("doesn't have", "a tail|a fin|a shell", "have no tail|have no fin|have no shell"),
  ("hasn't got", "legs|any fins|a shell", "have no legs|have no fins|have no shell"),
  ("is not", "hot|boring|sharp", "am not hot|am not boring|am not sharp"),
  ("is neither", "hot|furry|white", "am not hot|am not furry|am not white"),
  ("is never", "hot|furry|white", "am not hot|am not furry|am not white"),
  ("doesn't", "walk|sing|yodel", "never walk|never sing|never yodel"),
  ("can't", "walk|swim|yodel", "never walk|never swim|never yodel"),
  ("never", "walks|sings|yodels", "never walk|never sing|never yodel"),
  ("neither", "walks|sings|has legs", "never walk|never sing|have no legs"),
  ("doesn't", "walk|have legs|eat meat", "never walk|have no legs|never eat meat"),
  ("doesn't eat", "meat|fish|eggs", "never eat meat|never eat fish|never eat eggs"),
  ("eats no", "meat|fish|eggs", "never eat meat|never eat fish|never eat eggs"),
  ("doesn't make", "a sound|a mess|a web", "never make a sound|never make a mess|never make a web"),
  (
    "never digs",
    "in sand|under trees|at night",
    "never dig in sand|never dig under trees|never dig at night",
  ),
  ("goes without", "legs|fins|a tail", "have no legs|have no fins|have no tail"),
  ("goes without", "moving|walking|legs", "never move|never walk|have no legs"),
  ("goes with no", "legs|fins|arms", "have no legs|have no fins|have no arms"),
]

// Returns the lines that she has of a predicate, in each place where a player may say it: a lesson,
// a riddle and a further line.
fn lines_in_each_place(predicate: Str) -> List<List<Text>> {
  var host = with_listed_properties()
  _ = talk(edit host, "teach a worm|it {predicate}")

  // She now has the lesson's words, so none of them baffles her.
  :own_riddle(verse) = requests.parse("Riddle me this, what {predicate}?") else panic("no riddle")
  some(:further_line(line)) =
    replies.retort_in(stock_of(host), "No, it {predicate}") else panic("no further line")
  solved_by = [verse, line].map(text => clues_in(host, text).map(clue => clue.after_i()))
  ([could_say(host, "worm")] + solved_by).map(clues => clues.filter(clue => clue != "go").sorted())
}

test "a denial reaches each item of a list that closes with or, and nothing that starts afresh" {
  (opener, items, denials) = each(denied_lists)
  for turn in 0..3 {
    [a, b, c] = rotated(items, turn) else panic("three items")
    for list in ["{a}, {b} or {c}", "{a}, {b}, or {c}", "{a}, {b} nor {c}", "{a} or {b} or {c}"] {
      denied = rotated(denials, 0).sorted()
      expect lines_in_each_place("{opener} {list}") == List.filled(3, denied)
      expect lines_in_each_place("is wet, {opener} {list}, and is dull")
        == List.filled(3, (denied + ["am wet", "am dull"]).sorted())
    }
  }
}

test "however a list goes on after a denial, she affirms none of it" {
  (opener, items, denials) = each(denied_lists)
  for turn in 0..3 {
    [a, b, c] = rotated(items, turn) else panic("three items")
    if c == "has legs" or b == "has legs" { continue }  // That starts afresh, unless "or" follows.
    for list in ["{a} and {b}", "{a}, {b}", "{a}, {b} and {c}", "{a} and {b} or {c}", "{a}/{b}"] {
      for clues in lines_in_each_place("{opener} {list}") {
        expect clues.has(rotated(denials, turn)[0])
        expect clues.filter(clue => not rotated(denials, 0).has(clue)) == []
      }
    }
  }
}

test "she affirms nothing that follows a denial that she can't place" {
  host = with_listed_properties()
  start = each("is a thing that can't", "was never able to", "is unable to", "would not")
  clues = clues_in(host, "it {start} walk, {each("sing or", "sing and")} swim")
  expect clues.filter(clue => not clue.is_denial) == []
}

test "what's far from hot isn't hot" {
  var host = well_read()
  reply = talk(edit host, each("What is far from hot?", "Riddle me this: it isnt hot"))
  expect not reply.contains("something that is hot")
}

test "however a denial is spelled, she takes the same from it" {
  line = each([
    "it isn't hot",
    "they aren't hot",
    "it hasn't got legs",
    "they haven't got legs",
    "it doesn't swim",
    "it can't swim",
    "it won't swim",
    "it couldn't swim",
    "it wouldn't swim",
    "it didn't swim",
    "it wasn't hot",
    "it ain't hot",
    "it mustn't swim",
  ])
  expected = taken_from(line)
  expect expected.clues.all(clue => clue.is_denial)
  for mark in ["", "’", "‘", "`", "´", "ʼ"] {
    expect taken_from(line.replace("'", mark)) == expected
  }
}

test "however a denial is implied, she doesn't go by its opposite" {
  (pattern, items) = each([
    ("it is far from ITEM", "hot|white"),
    ("it is the opposite of ITEM", "hot|white"),
    ("it is too dull to be ITEM", "hot|white"),
    ("it refuses to ITEM", "swim|sing"),
    ("it fails to ITEM", "swim|sing"),
    ("nobody saw it ITEM", "swim|sing"),
    ("nowhere does it ITEM", "swim|sing"),
    ("it has fins instead of ITEM", "legs|arms"),
    ("it has everything except ITEM", "legs|arms"),
  ])
  host = with_listed_properties()
  for item in items.split('|') {
    expect clues_in(host, pattern.replace("ITEM", item)).filter(clue => not clue.is_denial) == []
  }
}
