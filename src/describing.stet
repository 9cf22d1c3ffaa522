// The player asks what she knows.
part of keeper

fn Keeper.describe(self, name: Name) {
  at = @stock.find(name) else return Room.say(`That's new to me. Say "teach ` + name + `".`)
  thing = @stock.things[at]
  Room.say("Here's what I'd say of {thing.name}.")

  // What a thing lacks is only worth saying if it's odd, or sets it apart from one that it's close
  // to.
  twists = @stock.contradictions.filter(pair => thing.shows(pair)).map(pair => pair.second)
  close = @stock.find_close(name)
  for clue in thing.clues().sorted_by(clue => clue.is_denial) {
    sets_apart = close is some(other) and @stock.things[other].standing(clue.opposite()) == :certain
    if not clue.is_denial or twists.has(clue) or sets_apart {
      Room.recite("It {thing.after_it(clue)}.")
    }
  }
}

fn Keeper.list_things(self) {
  nouns = @stock.things.map(thing => Text(thing.noun())).sorted()
  Room.say("I know {nouns.size.with_noun("thing", "things")}: {english.listed(nouns)}.")
}
