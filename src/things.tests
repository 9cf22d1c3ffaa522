const bite = Property { kind: :does, words: "bite" }

fn comb_that_bites(sense: Sense) -> Thing {
  var comb = Thing.new("a comb")
  expect comb.learn(Fact { property: bite, sense })
  comb
}

test "a double meaning fits a clue and its denial, but she'd only say the clue" {
  comb = comb_that_bites(:figuratively("it snags"))
  expect comb.fits(Clue { property: bite }) and comb.fits(Clue { property: bite, is_denial: true })
  expect comb.clues() == [Clue { property: bite }]
}

test "she makes no clue of what's only sometimes so, or only presumed" {
  expect comb_that_bites(each(Sense.sometimes, Sense.presumably_not)).clues().is_empty()
}

test "what she hasn't heard about fits neither way" {
  expect not Thing.new("a comb").fits(Clue { property: bite, is_denial: each(true, false) })
}

test "a sure denial gives way to a double meaning, but not to a flat contradiction" {
  var comb = comb_that_bites(:surely_not)
  expect not comb.learn(Fact { property: bite, sense: :plainly })
  expect comb.learn(Fact { property: bite, sense: :figuratively("it snags") })
  expect not comb.learn(Fact { property: bite, sense: :plainly })
}
