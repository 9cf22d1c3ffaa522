// The little English grammar that she needs, both to read what's typed and to word her own lines.
import unicode

pub fn is_article(word: Str) -> Bool { word is "a" | "an" | "the" }

pub fn is_quantity(word: Str) -> Bool {
  word.to_int() is not none
    or word is "one" | "two" | "three" | "four" | "five" | "six" | "seven" | "eight" | "nine"
    or word is "ten" | "many" | "several" | "some" | "single" | "lot" | "lots" | "of"
}

pub fn is_denial(word: Str) -> Bool {
  word is "no" | "not" | "never" | "neither" | "none" | "nothing" | "unable" | "lack" | "lacks"
}

pub fn opens_condition(word: Str) -> Bool {
  word is "if" | "when" | "whenever" | "while" | "until" | "unless" | "except" | "without"
}

// Whether what follows a word may be untrue of the thing, as in "far from hot" or "refuses to fly".
pub fn may_deny(word: Str) -> Bool {
  is_denial(word)
    or word is "nobody" | "nowhere" | "far" | "opposite" | "too" | "instead" | "except" | "unlike"
    or word is "but" | "without" | "unless"
    or first_person(word) is "refuse" | "fail"
}

pub fn has_denial(phrase: [Text]) -> Bool { phrase.any(word => is_denial(word)) }

pub fn without_article(phrase: Str) -> Str {
  if phrase.cut(' ') is (first, some(rest)) and is_article(first) { rest } else { phrase }
}

pub fn capitalized(text: Str) -> Text {
  first = text.first_chars(1)
  unicode.upper(first) + text[first.size..]
}

// Joins items as in "a, b and c".
pub fn listed(items: [Text], conjunction: Str = "and") -> Text {
  last = items.last() else return ""
  if items.size == 1 { return last }
  "{items[..items.size - 1].join(", ")} {conjunction} {last}"
}

fn is_word_part(c: Char) -> Bool { unicode.is_letter(c) or c.is_digit() or c is '\'' | '-' }

// Splits a text at each mark, apart from one inside a number such as "1,000" or "2.5".
pub fn split_at(text: Str, is_mark: fn(Char) -> Bool) -> List<Str> {
  var parts = List<Str>(), start = 0
  for (at, c) in unicode.char_indices(text) {
    is_in_number = c is '.' | ',' | ':' | '/'
      and text.get(at - 1)?.is_digit() == true
      and text.get(at + 1)?.is_digit() == true
    if is_in_number or not is_mark(c) { continue }
    parts.push(text[start..at])
    start = at + c.utf8_size()
  }

  parts.push(text[start..])
  parts
}

fn spelled_out(word: Str) -> Text {
  match word {
    "can't" | "cant" | "cannot" => "can not"
    "won't" | "wont" => "will not"
    "dont" | "doesnt" => "do not"
    "isnt" | "arent" | "wasnt" | "werent" | "aint" | "hasnt" | "havent" | "hadnt" | "didnt"
      | "couldnt" | "wouldnt" | "shouldnt" | "mustnt" => "{word.trim_suffix("nt")} not"
    "i'm" | "im" => "i am"
    "i've" => "i have"
    "thats" => "that is"
    "it's" | "that's" | "what's" => "{word.trim_suffix("'s")} is"
    else => if word.strip_suffix("n't") is some(verb) { "{verb} not" } else { word }
  }
}

// Returns the words in lower case, without punctuation, and with contractions spelled out.
pub fn words(text: Str) -> List<Text> {
  edges = ascii_set("'-")
  var lower = unicode.lower(unicode.nfc(text))
  for mark in ["’", "‘", "`", "´", "ʼ"] { lower = lower.replace(mark, "'") }
  var found = List<Text>()
  for run in split_at(lower, c => not is_word_part(c)) {
    for word in spelled_out(run.trim_chars(edges)).words() { found.push(word) }
  }

  found
}

fn word_set(list: Str) -> Set<Text> {
  Set.of(list.split_in(ascii_set(" \n")).map(word => Text(word)))
}

const helping_verbs = word_set("was were been had did may might must shall should would ought")

const past_tenses = word_set("""
  ate became began came drank fell flew gave got grew held kept knew left lost made ran sang sat
  slept stood swam took went wore
  """)

const prepositions = word_set("""
  about above across after against along among around as at before behind below beneath beside
  besides between by down during for from in inside into near of off on onto out outside over past
  since through to toward towards under until up upon with within
  """)

const adverbs = word_set("""
  again all almost away because back enough everywhere forth here more most much no now once
  perhaps quite rather so there this too very well
  """)

// With these she can tell "eats worms and crawls" from "eats worms and beetles". Few of them could
// be something that a thing has.
const everyday_verbs = word_set("""
  bark bend bounce build burrow buzz carry catch chase chew climb crawl creep dig dive eat feel
  float flutter fly gallop glide graze hatch hibernate hide hiss hop hum hunt jump kick kill lay
  leap look lose sit slither smell squeak stink swim taste wag weigh wriggle
  """)

// With these she can tell "have jaws and sharp teeth" from "have a spout and pour tea". Few of them
// could be something that a thing does.
const everyday_adjectives = word_set("""
  able afraid bad big bitter black blue bright broad broken brown bushy cold dark deep easy fat
  flat fluffy fond full furry golden good great green grey gray hairy half hard heavy high hollow
  hot huge large little long loud low made narrow new old orange other pale pink purple red rough
  round sharp shiny short silver small soft sticky stiff strong such sweet tall thick thin tiny
  tough twice wet white wide wooden worth yellow young
  """)

pub fn is_everyday_adjective(word: Str) -> Bool { everyday_adjectives.has(word) }

// Whether a word is more likely to describe a thing than to be a verb in the present tense.
pub fn may_describe(word: Str) -> Bool {
  has_ending = ["ous", "less", "ful", "able", "ible", "est"].any(ending => word.ends_with(ending))
  everyday_adjectives.has(word)
    or (has_ending and word.size > 6)
    or is_past(word)
    or gerund_root(word) is not none
}

pub fn opens_object(word: Str) -> Bool {
  is_article(word) or word is "you" | "your" | "me" | "my" | "it" | "its" | "them" | "their"
}

pub fn is_helping_verb(word: Str) -> Bool { helping_verbs.has(word) }

pub fn is_preposition(word: Str) -> Bool { prepositions.has(word) }

pub fn is_adverb(word: Str) -> Bool {
  is_verb = word is "apply" | "fly" | "multiply" | "rely" | "reply" | "supply"
  adverbs.has(word) or (word.ends_with("ly") and not is_verb)
}

pub fn is_everyday_verb(word: Str) -> Bool { everyday_verbs.has(first_person(word)) }

// Returns "mov" for "moving", but none for "wing" or "string".
pub fn gerund_root(word: Str) -> Str? {
  root = try word.strip_suffix("ing")
  if root.bytes.any(c => c is 'a' | 'e' | 'i' | 'o' | 'u' | 'y') { root } else { none }
}

fn is_past(word: Str) -> Bool {
  word.ends_with("ed") and not word.ends_with("eed") and word != "shed"
}

// Whether a word could be a verb in the present tense, which is all that she can put into words.
pub fn has_verb_form(word: Str) -> Bool {
  is_other_form = is_past(word) or past_tenses.has(word) or gerund_root(word) is not none
  is_small = is_helping_verb(word) or is_preposition(word) or is_article(word)
  is_noun = word.has('\'') or word is "brass" | "canvas" | "gas" | "glass" | "lens" | "sports"
  not (is_other_form or is_small or is_noun or is_adverb(word))
}

fn takes_es(word: Str) -> Bool {
  ["ss", "x", "zz", "ch", "sh"].any(ending => word.ends_with(ending)) or word is "go" | "do"
}

// Turns "fly" into "flies".
pub fn third_person(verb: Str) -> Text {
  if verb == "am" { return "is" }
  if verb == "have" { return "has" }
  if verb is "can" | "will" | "must" | "never" | "only" { return verb }
  if takes_es(verb) { return "{verb}es" }
  if verb.strip_suffix("y") is some(start)
      and not ["a", "e", "o", "u"].any(v => start.ends_with(v)) {
    return "{start}ies"
  }

  "{verb}s"
}

// Returns each way in which a regular plural of a name might be spelled.
pub fn plurals(name: Str) -> List<Text> {
  (noun, more) = name.cut_text(" of ")
  var forms: List<Text> = ["{noun}s", "{noun}es"]
  if noun.strip_suffix("y") is some(start) { forms.push("{start}ies") }
  if noun.trim_suffix("e").strip_suffix("f") is some(start) { forms.push("{start}ves") }
  if noun.ends_with("z") { forms.push("{noun}zes") }
  forms.map(form => if more is some(rest) { "{form} of {rest}" } else { form })
}

// Turns "flies" into "fly". A verb that's already in the first person is left alone.
pub fn first_person(verb: Str) -> Text {
  if verb == "is" { return "am" }
  if verb == "has" { return "have" }
  if verb.strip_suffix("ies") is some(start) and start.size > 1 { return "{start}y" }
  if verb.strip_suffix("es") is some(start) and takes_es(start) { return start }
  if ["ss", "us", "was"].any(ending => verb.ends_with(ending)) or verb == "s" { return verb }
  verb.trim_suffix("s")
}

// Whether the word has the ending of a verb that follows "it", which most plurals have too.
pub fn is_third_person(word: Str) -> Bool { first_person(word) != word }

// Whether a word could be a plural noun.
pub fn is_plural(word: Str) -> Bool {
  word is "people" | "children" | "men" | "women" | "mice" | "geese" | "teeth" | "feet"
    or word is "these" | "those"
    or (is_third_person(word) and word is not "is" | "has" | "does" | "its" | "this" | "as")
}

// Returns a spelling that a word shares with its plural or its third person. It's only for
// comparing words, and may not be a word itself.
pub fn stem(word: Str) -> Text {
  singular = match word {
    "teeth" => "tooth"
    "feet" => "foot"
    "knives" => "knife"
    "loaves" => "loaf"
    "leaves" | "leave" => "leaf"
    else => first_person(word)
  }

  // A plural doesn't show whether these endings have an e: "echoes", "shoes", "avalanches".
  if singular.size > 3 and ["oe", "che", "sse"].any(ending => singular.ends_with(ending)) {
    return singular.trim_suffix("e")
  }

  if singular.size > 3 and singular.strip_suffix("ie") is some(start) { return "{start}y" }
  singular
}

// Whether one letter was added, dropped or changed, or two were swapped.
pub fn is_one_slip_apart(a: Str, b: Str) -> Bool {
  same = a.common_prefix(b).size
  tail = a[same..].common_suffix(b[same..]).size
  left = a[same..a.size - tail].char_list()
  right = b[same..b.size - tail].char_list()
  (left.size <= 1 and right.size <= 1) or (left.size == 2 and left == right.reversed())
}

// Turns "eat my own tail" into "eat its own tail", leaving the first verb alone.
pub fn of_it(phrase: Str) -> Text {
  var turned = List<Text>()
  var follows_subject = false
  for word in phrase.words() {
    turned.push(match word {
      "i" | "me" => "it"
      "my" => "its"
      "myself" => "itself"
      else => if follows_subject { third_person(word) } else { word }
    })

    follows_subject = word == "i"
  }

  turned.join(" ")
}

const weather = word_set("""
  rain rains raining snow snows snowing hail hails thunder thunders dark night daytime winter summer
  cloudy foggy rainy stormy sunny windy
  """)

// Whether an "it" is nothing at all, going by what follows it in "when it is not raining".
fn is_about_weather(after: [Text]) -> Bool {
  after.first_where(word => word is not "is" | "does" | "gets" | "will" | "not") is some(word)
    and weather.has(word)
}

// Turns "wetter the more it dries" into "wetter the more i dry".
pub fn of_me(phrase: [Text]) -> Text {
  var turned = List<Text>()
  var follows_subject = false
  for at, word in phrase {
    is_subject = word == "it"
      and phrase.get(at + 1) is some(next)
      and next != "as"
      and (is_third_person(next) or next is "can" | "will")
    if is_subject and is_about_weather(phrase[at + 1..]) {
      turned.push(word)
      continue
    }

    turned.push(match word {
      "it" => if is_subject { "i" } else { "me" }
      "its" => "my"
      "itself" => "myself"
      else => if follows_subject { first_person(word) } else { word }
    })

    follows_subject = is_subject
  }

  turned.join(" ")
}

// Turns "rings when i press my thumb on it" into "rings when you press your thumb on it".
pub fn of_you(phrase: [Text]) -> List<Text> {
  phrase.map(word => match word {
    "i" | "me" => "you"
    "am" => "are"
    "my" => "your"
    "myself" => "yourself"
    else => word
  })
}

// Turns "keep me dry as you work" into "keep you dry as i work".
pub fn as_answered(phrase: [Text]) -> List<Text> {
  var turned = List<Text>()
  for at, word in phrase {
    before = turned.last() else ""
    is_subject = at + 1 < phrase.size
      and (opens_condition(before) or before is "as" | "before" | "after" | "more")
    turned.push(match word {
      "you" => if is_subject { "i" } else { "me" }
      "are" if before == "i" => "am"
      "your" => "my"
      "yourself" => "myself"
      else => of_you([word])[0]
    })
  }

  turned
}

pub fn with_capital_i(phrase: Str) -> Text {
  phrase.words().map(word => if word == "i" { "I" } else { word }).join(" ")
}

expect words("What’s WET, but can't -- 'swim'?")
  == ["what", "is", "wet", "but", "can", "not", "swim"]

expect words("\u{1b}[2J …").join(" ") == "2j"
expect capitalized("écho") == "Écho" and capitalized("") == ""
expect listed(["a", "b", "c"], "or") == "a, b or c" and listed(["a"]) == "a"
expect stem("teeth") == stem("tooth") and stem("potatoes") == stem("potato")
expect stem("avalanches") == stem("avalanche") and stem("fir") != stem("fire")
expect is_one_slip_apart("rivr", "river") and is_one_slip_apart("candel", "candle")
expect not is_one_slip_apart("rover", "rivet")
expect of_it("get wetter the more i dry my hair") == "get wetter the more it dries its hair"
expect of_me(words("wetter the more it dries")) == "wetter the more i dry"
expect of_me(words("let you eat it")) == "let you eat me"

test "a verb goes into the third person and back" {
  (first, third) = each([
    ("run", "runs"),
    ("fly", "flies"),
    ("die", "dies"),
    ("stay", "stays"),
    ("go", "goes"),
    ("pass", "passes"),
    ("freeze", "freezes"),
    ("have", "has"),
  ])
  expect third_person(first) == third and first_person(third) == first
  expect first_person(first) == first
}
