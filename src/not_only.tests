import ./keeper { Player, stock_of, talk }
import ./lesson_helpers { echo_of, expect_same_as, with_listed_properties }
import ./room { Room }

with Room = Player {}

test "not only one but the other affirms both" {
  (line, sentences) = each([
    ("it NOT moans BUT rattles", "it moans|it rattles"),
    ("I NOT moan BUT rattle", "it moans|it rattles"),
    ("it NOT moans and sings, BUT rattles too", "it moans|it sings|it rattles"),
    ("it does NOT moan BUT rattles", "it moans|it rattles"),
    ("NOT does it moan, BUT it rattles", "it moans|it rattles"),
    ("it NOT moans, it rattles", "it moans|it rattles"),
    ("it can NOT swim BUT yodel", "it swims|it yodels"),
    ("it NOT pulls a plough BUT rumbles", "it pulls a plough|it rumbles"),
    ("it NOT has a lid BUT sucks up dust", "it has a lid|it sucks up dust"),
    ("it NOT has a tail BUT legs", "it has a tail|it has legs"),
    ("it NOT sings BUT has legs", "it sings|it has legs"),
    ("it NOT never sings BUT rattles", "it never sings|it rattles"),
    ("it NOT moans BUT never sings", "it moans|it never sings"),
    ("it has NOT legs BUT fins", "it has legs|it has fins"),
    ("it is NOT hot BUT furry", "it is hot|it is furry"),
    ("NOT is it hot BUT furry", "it is hot|it is furry"),
    ("it is NOT hot BUT rattles", "it is hot|it rattles"),
    ("it eats NOT worms BUT beetles", "it eats worms|it eats beetles"),
    ("it digs NOT in sand BUT under trees", "it digs in sand|it digs under trees"),
    ("it looks NOT like a twig BUT like a leaf", "it looks like a twig|it looks like a leaf"),
    ("it often NOT moans BUT rattles", "it often moans|it often rattles"),
    ("you can NOT see BUT eat it", "you can see it|you can eat it"),
    ("it has no legs and NOT moans BUT rattles", "it has no legs|it moans|it rattles"),
    ("it NOT moans BUT rattles but never sings", "it moans|it rattles|it never sings"),
  ])
  for opener in ["not only", "not just"] {
    for link in ["but", "but also"] {
      expect_same_as(line.replace("NOT", opener).replace("BUT", link), sentences)
    }
  }
}

test "not only one but the other is no contradiction, and makes no verb of a second object" {
  var host = with_listed_properties()
  _ = talk(edit host, "teach a ghost|it not only moans but rattles")
  expect stock_of(host).contradictions == []
  expect echo_of("a mole", "it not only eats worms but beetles")
    .starts_with("So it eats worms.\nI can't follow \"beetles\".")
  expect echo_of("a ghost", "it not only has chains but rattles")
    .starts_with("So it has chains.\nI can't follow \"rattles\".")
  expect echo_of("a pony", "it not only has a mane but also hooves")
    .starts_with("So it has a mane.\nI can't follow \"hooves\".")
}
