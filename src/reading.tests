fn small_vocabulary() -> Vocabulary {
  var known = Vocabulary.new()
  for (kind, words) in [
    (Kind.has, "keys"),
    (Kind.has, "leaves"),
    (Kind.has, "legs"),
    (Kind.is_so, "alive"),
    (Kind.does, "speak"),
    (Kind.does, "run"),
    (Kind.does, "move"),
    (Kind.does, "leave tracks"),
  ] {
    property = Property { kind, words }
    known.add(property, Clue { property })
  }

  speak = Clue { property: Property { kind: :does, words: "speak" } }
  known.add(Property { kind: :does, words: "talk" }, speak)
  known.add(Property { kind: :is_so, words: "mute" }, speak.opposite())
  known
}

// A hedged clue has ~ after it, and an unread clause has ? before it.
fn understood(text: Str) -> Text {
  reading = read(small_vocabulary(), text)
  clues =
    reading.statements.map(said => said.clue.after_i() + if said.is_hedged { "~" } else { "" })
  (clues + reading.unread.map(unread => "?{unread.words}")).join("; ")
}

expect understood("What has hands but can't clap?") == "have hands; never clap"

expect understood("I have a head and a tail, but no body. What am I?")
  == "have a head; have a tail; have no body"

expect understood("It has branches and leaves and runs") == "have branches; have leaves; run"
expect understood("it has keys and pedals") == "have keys; have pedals"
expect understood("has 88 keys but opens no locks") == "have keys; never open locks"
expect understood("I don't have four legs") == "have no four legs"
expect understood("I talk without a mouth") == "speak; have no mouth"
expect understood("I am mute, yet not alive") == "never speak; am not alive"
expect understood("it is not mute") == "speak"
expect understood("I travel without moving or running") == "travel; never move; never run"
expect understood("I speak while running") == "speak; run"

expect understood("It takes up no room and weighs nothing")
  == "never take up room; never weigh anything"

expect understood("I never eat or drink") == "never eat; never drink"

expect understood("It's black and shiny and looks like a coffin")
  == "am black; am shiny; look like a coffin"

expect understood("What gets wetter the more it dries?") == "get wetter the more I dry"
expect understood("you can't eat it") == "never let you eat me"
expect understood("The more you take") == "?the more you take"
expect understood("it has") == "?it has" and understood(" , but and ") == ""

// These say where a denial ends.
test understood {
  "it has no legs and two keys"               => "have no legs; have keys"
  "it has no legs, only keys"                 => "have no legs; have keys"
  "it has no legs and runs"                   => "have no legs; run"
  "it doesn't speak and runs"                 => "never speak; run"
  "it never speaks and runs"                  => "never speak; ?runs"
  "it never speaks and leaves tracks"         => "never speak; leave tracks"
  "it never cuts and rows a boat"             => "never cut; row a boat"
  "it doesn't cut wood and rows a boat"       => "never cut wood; row a boat"
  "it is not alive and glistens"              => "am not alive; ?glistens"
  "it doesn't eat meat and seeds of any kind" => "never eat meat; ?seeds of any kind"
  "it never runs far and leaves tracks"       => "never run far; ?leaves tracks"
  "it never speaks, leaves tracks or yodels"  => "never speak; ?leaves tracks; ?yodels"
  "I never speak, have legs but never run"    => "never speak; have legs; never run"
  "it has no keys and leaves"                 => "have no keys; ?leaves"
  "it doesn't have a head and a tail"         => "have no head; ?a tail"
  "it runs with no legs and a tail"           => "run; have no legs; have a tail"
  "it has no legs, a tail, is black or brown" => "have no legs; have a tail; am black~; am brown~"
  "it is not alive or moving"                 => "am not alive; never move"
  "it makes no sound or moves"                => "never make sound; never move"
  "I have no legs,. keys or leaves."          => "have no legs; have no keys; have no leaves"
  "it has no legs, nor does it speak"         => "have no legs; never speak"
}

// These say where a hedge or a choice starts and ends.
test understood {
  "it runs and sometimes speaks"             => "run; speak~"
  "it often runs and has legs"               => "run~; have legs"
  "it often runs but speaks"                 => "run~; speak"
  "it often runs and always speaks"          => "run~; speak"
  "it is usually black and leaves tracks"    => "am black~; leave tracks"
  "it runs sometimes and speaks"             => "run~; speak"
  "it never runs and sometimes speaks"       => "never run; speak~"
  "it runs. Sometimes, it speaks"            => "run; speak~"
  "it is small and black or brown"           => "am small; am black~; am brown~"
  "it has legs, is black or brown, and runs" => "have legs; am black~; am brown~; run"
  "I have legs. I run or I speak."           => "have legs; run~; speak~"
  "it has legs, no keys or leaves"           => "have legs; have no keys; have no leaves"
  "it has legs, nor does it speak"           => "have legs; never speak"
}

// These say what she takes for a verb.
test understood {
  "it yodels and juggles"                  => "yodel; juggle"
  "it eats worms and hoards nuts"          => "eat worms; hoard nuts"
  "it eats worms and yodels"               => "eat worms; ?yodels"
  "it goes up or down"                     => "go up~; go down~"
  "it can't speak, leave tracks or juggle" => "never speak; never leave tracks; never juggle"
  "it has fur and slowly crawls"           => "have fur; ?slowly crawls"
  "it digs and then hides"                 => "dig; hide"
  "it has no legs but fins"                => "have no legs; have fins"
  "it has legs but not fins"               => "have legs; have no fins"
  "it has no legs but soft fur"            => "have no legs; have soft fur"
  "it is made of wood and nails"           => "am made of wood; ?nails"
  "it was born blind and runs"             => "run; ?it was born blind"
  "it is not like a horse or a mule"       => "am not like a horse; am not like a mule"
  "it's got no legs, nor is it alive"      => "have no legs; am not alive"
}

// These say whether a part is something that a thing has or does.
test understood {
  "it has legs and slowly pulls a plough"        => "have legs; ?slowly pulls a plough"
  "it has legs and leaves of gold"               => "have legs; have leaves of gold"
  "it has no legs and pours tea"                 => "have no legs; pour tea"
  "it has legs, eyes on stalks and spots on top" => "have legs; ?eyes on stalks; ?spots on top"
  "I have no legs or tail feathers"              => "have no legs; have no tail feathers"
  "I don't have legs or any fins"                => "have no legs; have no fins"
  "I am small but bigger than a flea"            => "am small; am bigger than a flea"
  "I have no legs but soft fur"                  => "have no legs; have soft fur"
  "I am small and afraid of cats"                => "am small; am afraid of cats"
}

test "only what follows a contrast is marked as one" {
  reading = read(small_vocabulary(), "I run and speak, but have no legs")
  expect reading.statements.map(statement => statement.is_contrast) == [false, false, true]
}

test "the gist of a clause is the longest phrase of the same kind in it" {
  expect small_vocabulary().gist("run all day", :does)?.property.words == "run"
  expect small_vocabulary().gist("run all day", :has) is none
}

const tricky_words: List<Text> = [
  "i", "it", "has", "is", "no", "not", "never", "but", "and", "or", "without", "you", "like",
  "looks", "a", "ing", "s", "keys", "running", ",", "é", "'", "nor", "sometimes", "very", "ever",
  ".", "with", "only", "also", "too", "can", "what", "see", "up", "on", "its", "they",
]

test "any jumble of words is read, and no clue is left without words" (
  picks: List<u8>,
  noise: Text,
) {
  text = picks.map(pick => tricky_words[Int(pick) % tricky_words.size]).join(" ") + " " + noise
  for clue in read(small_vocabulary(), text).clues() {
    expect not clue.property.words.is_blank() and not clue.after_it().is_blank()
  }
}
