// The words by which a player says that something is only sometimes so.

fn is_hedge(word: Str) -> Bool {
  word is "sometimes" | "often" | "usually" | "rarely" | "seldom" | "hardly"
    or word is "occasionally" | "frequently" | "generally" | "normally"
    or word is "maybe" | "perhaps" | "possibly" | "probably"
}

const hedge_phrases: List<Text> = [
  "at times", "every now and then", "now and then", "now and again", "from time to time",
  "once in a while", "on occasion",
]

// Returns the words with "sometimes" in place of each hedge that takes several.
pub fn shortened(phrase: [Text]) -> List<Text> {
  var text = " {phrase.join(" ")} "
  for hedge in hedge_phrases { text = text.replace(" {hedge} ", " sometimes ") }
  text.words().map(word => Text(word))
}

fn is_degree(word: Str) -> Bool {
  word is "very" | "quite" | "only" | "so" | "too" | "most" | "almost" | "nearly"
}

// A phrase with its hedges taken out. `is_at_end` is for one such as "swims sometimes".
pub data Unhedged { words: List<Text> = [], had_hedge: Bool = false, is_at_end: Bool = false }

pub fn take_out(phrase: [Text]) -> Unhedged {
  var found = Unhedged {}
  for word in shortened(phrase) {
    if word == "ever" and found.is_at_end { continue }
    before = found.words.last() else ""
    found.is_at_end = is_hedge(word)
      or (word is "always" | "never" and before is "almost" | "nearly")
      or (word == "always" and before == "not")
    if not found.is_at_end {
      found.words.push(word)
      continue
    }

    found.had_hedge = true
    while found.words.last() is some(last) and is_degree(last) { _ = found.words.pop() }
  }

  found
}

// Whether the hedge is all that was said, as in "not often" or "yes, it sometimes does".
pub fn Unhedged.is_bare(self) -> Bool {
  @had_hedge and @words.all(word => {
    word is "yes" | "no" | "not" | "but" | "just" | "it" | "i" | "do" | "does" | "is" | "has"
      | "can"
  })
}
