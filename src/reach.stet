// How far a denial or a hedge reaches into the clauses that follow it.
part of reading

type Denial =
  | no       // "has no legs", after which "and a tail" is plainly affirmed
  | without  // "without legs" or "without moving"
  | other
  | unclear  // She can't tell what it denies, so she reads nothing that it may reach.

// What the clauses so far mean for the next one.
type Context {
  previous: Clue? = none,
  subject_is_third_person: Bool = true,
  verb_is_third_person: Bool = false,  // as the last one is in "never walks", but not "can't walk"
  denial: Denial? = none,
  governs_verbs: Bool = false,  // whether the list may go on with verbs, as after "can't walk"
  lists_verbs: Bool = false,    // whether the list has done so already
  is_hedged: Bool = false,
  is_choice: Bool = false,  // whether the last clause is in an affirmed list that closes with "or"
}

fn denial_in(clause: Clause, clue: Clue?) -> Denial? {
  if clause.link == :lack and clause.words[0] != "no" { return :without }
  if clause.link != :nor and not english.has_denial(clause.words) { return none }
  if clue?.is_denial != true { return :unclear }
  if clue?.property.kind == :has and clause.words.has("no") { :no } else { :other }
}

// Whether a clause plainly stands by itself, and so is out of the reach of what came before it.
fn Context.is_left_by(self, vocabulary: Vocabulary, clause: Clause, said: Predicate) -> Bool {
  if clause.link is :contrast | :lack { return true }
  if clause.link is :alternative | :nor { return false }
  is_marked = said.is_emphatic or clause.hedge == :leading
  if said.starts_with_verb or (is_marked and not clause.is_listed) { return true }
  if clause.is_about_you or not @reads_as_verb(vocabulary, clause, said) { return false }

  // "It never walks and swims" may deny both, but "it doesn't walk and swims" can't.
  is_third_person = english.is_third_person(said.words[0])
  if is_third_person != @subject_is_third_person { return false }
  if not @governs_verbs or is_third_person != @verb_is_third_person { return true }
  if clause.is_listed { return false }

  // Nor is "eats lettuce" like "walks", as two things that are denied together would be.
  is_unlike = is_third_person and said.words.size > 1 and @follows_one_word()
  said.has_linking_verb() or (is_unlike and clause.closing_link is none)
}

// Whether a word has the ending for a further verb. "Dry" hasn't in "it eats nuts and dry grass",
// nor has "flies" in "they eat mice and flies".
fn Context.is_in_step(self, word: Str) -> Bool {
  if not english.is_third_person(word) { return not @verb_is_third_person }
  @verb_is_third_person or @subject_is_third_person
}

fn Context.follows_one_word(self) -> Bool { @previous?.property.words.has(' ') == false }

// Whether she takes a clause with no subject to bring a verb of its own, and not a further object.
fn Context.reads_as_verb(self, vocabulary: Vocabulary, clause: Clause, said: Predicate) -> Bool {
  if said.has_linking_verb() { return true }
  if clause.is_listed and not said.has_sure_verb(vocabulary) { return false }
  if not is_action(vocabulary, clause.link, said, self) { return false }

  // A verb that's new to her is only plain if it couldn't be a second object.
  if not vocabulary.has_verb(said.words[0]) {
    return said.words.get(1) is some(next) and (english.is_article(next) or @follows_one_word())
  }

  // "Leaves" is a noun in "it has no roots and leaves".
  kind = @previous?.property.kind else return true
  if kind == :does { return true }
  complement(kind, said.words, false) is some(clue) and not vocabulary.recognizes(clue)
}

// Ends whatever doesn't reach the next clause. Returns whether it goes with the one before it.
fn Context.attach(edit self, vocabulary: Vocabulary, clause: Clause) -> Bool {
  said = predicate(clause.words)
  is_fresh = @is_left_by(vocabulary, clause, said)
  is_counted =
    said.words.first() is some(word) and (english.is_article(word) or english.is_quantity(word))
  if is_fresh or (@denial == :no and is_counted and not clause.is_listed) { @denial = none }

  if not clause.is_listed { @lists_verbs = false }
  is_attached = not is_fresh or clause.link == :lack
  @is_hedged = (@is_hedged and is_attached) or clause.hedge == :leading
  is_attached
}

// Reads the clause that was last attached. A denial reaches every item of a list that closes with
// "or" or "nor". She doesn't read any other clause that it may reach, since she might learn the
// opposite of what's meant.
fn Context.read(edit self, vocabulary: Vocabulary, clause: Clause) -> Clue? {
  var said = predicate(clause.words)
  is_denied = clause.is_listed and @denial is some(:no | :without | :other)
  if is_denied or clause.link == :nor { said.is_denial = true }
  clue = read_clause(vocabulary, clause, said, self)
  if @denial is not none and not is_denied and clue?.is_denial != true {
    @denial = :unclear
    return none
  }

  @follow(clause, said, clue)
  is_other_choice = clause.link == :alternative and @denial is none
  if not is_denied {
    @denial = denial_in(clause, clue)
    is_doing = clue is some(read) and read.property.kind == :does and not read.is_denial
    @governs_verbs = said.is_denial or is_doing or @denial == :unclear
  }

  @is_choice = is_other_choice or (clause.closing_link == :alternative and @denial is none)

  clue
}

// Notes what the next clause may lean on.
fn Context.follow(edit self, clause: Clause, said: Predicate, clue: Clue?) {
  if clue is not none or not clause.is_listed { @previous = clue }
  @subject_is_third_person = said.is_third_person else @subject_is_third_person
  verb = said.words.first() else return
  is_doing = clue is some(read)
    and read.property.words.cut(' ').0 == english.first_person(verb)
    and read.property.kind == :does
  if said.starts_with_verb or said.has_linking_verb() or is_doing {
    @verb_is_third_person = english.is_third_person(verb)
  }

  if is_doing and clause.is_listed { @lists_verbs = true }
}
