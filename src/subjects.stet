// Puts "it" or "they" in place of a thing's name where it starts a sentence of a lesson.
import unicode
import ./antecedents { Antecedents }
import ./clauses
import ./english
import ./hedges
import ./things { Name }

// Splits a sentence around its subject, if only words such as "the" or "often" come before it.
fn around(sentence: Str, subject: Str) -> (Text, Text)? {
  (before, some(after)) = sentence.cut_text(subject) else return none
  opening = english.words(before).filter(word => not english.is_article(word))
  is_first = hedges.take_out(opening).words.all(word => word is "and" | "but")
  starts_word = before.is_empty() or not before[before.size - 1].is_letter()
  ends_word = after.is_empty() or after[0] is ' ' | ',' | ':' | '\''
  if is_first and starts_word and ends_word { (opening.join(" "), after) } else { none }
}

// She tells a riddle of one thing, so "swish their tails" has to become "swish my tails".
fn about_several(opening: Str, rest: Str) -> Text {
  if rest.strip_prefix("' ") is some(owned) { return "{opening} its {owned}" }
  "{opening} they{rest.replace(" their ", " its ").replace(" themselves", " itself")}"
}

// Whether a name such as "the trousers" is plural already, going by the verb that follows it.
fn is_plural(name: Name, rest: Str) -> Bool {
  said = hedges.take_out(english.words(rest)).words
  name.starts_with("the ")
    and english.is_third_person(name)
    and clauses.predicate(said).words.first() is some(verb)
    and not english.is_third_person(verb)
}

fn with_pronoun(names: [Name], sentence: Str) -> Text {
  if around(sentence, "they") is some((opening, rest)) { return about_several(opening, rest) }
  for name in names {
    noun = english.without_article(name)
    for plural in english.plurals(noun) {
      if around(sentence, plural) is some((opening, rest)) { return about_several(opening, rest) }
    }

    if around(sentence, noun) is some((opening, rest)) {
      if is_plural(name, rest) { return about_several(opening, rest) }
      if rest.starts_with(" ") { return "{opening} it{rest}" }
    }
  }

  sentence
}

// Turns "A piano has keys" into "it has keys", and "Moles dig" into "they dig". In "It has eyes.
// They are green", the "they" may not be the thing. It becomes "those", which she reads as another
// subject, since by then a "they" that starts a sentence is always the thing.
pub fn with_pronouns(names: [Name], text: Str) -> Text {
  lower = unicode.lower(text).replace("’", "'")
  var turned = List<Text>(), antecedents = Antecedents {}
  for sentence in clauses.sentences(lower) {
    if antecedents.has_other_plural and around(sentence, "they") is some((opening, rest)) {
      turned.push("{opening} those{rest}")
      continue
    }

    said = with_pronoun(names, sentence)
    antecedents = Antecedents { is_thing_plural: around(said, "they") is not none }
    if not antecedents.is_thing_plural { antecedents.note(english.words(said)) }
    turned.push(said)
  }

  turned.join(".")
}
