// The set words and phrases of a reply, sorted by where they count. Each list has plain words, with
// a | between its entries.
//
// Some entries are in two lists, since a reply means different things in different places. "Nah"
// turns down her guess at a riddle. Given as an explanation it explains nothing, and it's no answer
// to "Does it swim?".

// These three count in an answer to her question and when she isn't waiting for one, and in a
// lesson they're talk.
pub const yeses = "yes|y|yeah|yep|aye|right|correct|sure|of course|it does|it is|it has|plainly"
pub const noes = "no|n|nope|never|wrong|it does not|it do not|it is not|it has not|not really"
pub const doubts = "i do not know|do not know|dunno|no idea|not sure|i am not sure|skip"

// In an answer to her question, these mean "sometimes".
pub const partial_yeses = "some do|some are|it depends"

// These say nothing of a thing, in an answer or in an explanation.
const small_words = "i|it|they|that|do|does|is|are|has|have|got|can|will|a|an|any|of|course|ever"

// A yes or a no to her question is still plain with padding after it, as in "yes, it does".
pub const padding =
  "{small_words}|am|really|certainly|definitely|absolutely|indeed|please|thanks|because"

// These only pad an answer of their own kind, as in "no, never".
pub const yes_padding = "{yeses}|always"
pub const no_padding = "{noes}|not|none|way"

// As the whole of an explanation, one of these counts as none at all, so she asks for one.
pub const non_reasons = "because|just because|it just does|it just is|it just has|i say so|"
  + "trust me|obviously|somehow"

// As the whole of an explanation, one of these counts as a bad one, and she says so.
pub const brush_offs = "you wish|fat chance|no chance|dream on|in your dreams|just kidding|"
  + "just joking|i can not say|i can not tell"

// An explanation is also bad if it has no words but these two kinds. With a denial and fillers
// alone, as in "not in the least", it takes back what it was meant to explain.
pub const fillers = "{small_words}|be|could|one|at|in|the|even|just|but|think|least|bit|way"

pub const opinions = "yes|ok|okay|thanks|right|true|sure|so|as|if|nah|nope|false|untrue|wrong|"
  + "doubt|am|you|you're|who|what|know|knows|idea|clue|guess|suppose|mean"

// After her guess at the player's riddle, these count as well as `yeses` and `noes`. They would
// otherwise pass for the name of the answer, or for a further line.
pub const yeses_to_her_guess = "that is right|that is correct|that is it|exactly|indeed|yup|"
  + "you got it|got it|you have it|well done|spot on|good guess|bravo"

pub const noes_to_her_guess = "try again|guess again|nah|sorry|no sorry|sorry no|not quite|close|"
  + "nearly|almost|afraid not|i am afraid not|that is wrong|that is not it|incorrect|you're wrong|"
  + "youre wrong|you are wrong"

// So does one of these with the name that she guessed.
pub const denial_openers = "it is not|it was not|i am not|that is not|the answer is not|not"

// In a lesson, these take a line back.
pub const corrections =
  "that is wrong|wrong|that is not right|that is not true|that is not what i meant|"
    + "take that back|undo|oops"

// These end a lesson. The first is an empty line.
pub const lesson_endings = "|done|i am done|i am finished|that is all|that is it|no more"
