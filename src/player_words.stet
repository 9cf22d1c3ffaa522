// Tells the player's "I" from the thing's, in a lesson.
part of clauses

// Where a lesson calls the thing "it" or "they", "I" is the player, who is "you" in her lines.
fn mark_player(edit found: [Clause]) {
  var is_about_it = false
  for edit clause in found {
    if clause.link == :stop { is_about_it = clause.words is ["it" | "they", ..] }
    is_opinion = predicate(clause.words).words
      is ["think" | "believe" | "guess" | "suppose" | "doubt", "it" | "they", ..]
    if clause.words is ["i", ..] and (is_about_it or is_opinion) {
      clause.is_unclear = true
    } else if is_about_it {
      clause.words = english.of_you(clause.words)
    }
  }
}
