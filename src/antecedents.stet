// What a "they" would mean: the thing, or some plural that was said of it, as in "it has eyes and
// they are green".
//
// She follows this twice over. subjects.stet goes from sentence to sentence, before a name such as
// "moles" has become a "they" too, and other_subjects.stet goes from clause to clause within one.
import ./english

pub data Antecedents {
  is_thing_plural: Bool = false,   // whether the subject is "they", which any later one then means
  has_other_plural: Bool = false,  // whether a "they" may be something else
}

// Notes any plural in what's said of the thing.
pub fn Antecedents.note(edit self, words: [Text]) {
  if not @is_thing_plural and has_plural_object(words) { @has_other_plural = true }
}

// The verb after "it" is no plural.
fn has_plural_object(phrase: [Text]) -> Bool {
  rest = if phrase is ["it", _, ..] { phrase[2..] } else { phrase }
  rest.any(word => english.is_plural(word))
}
