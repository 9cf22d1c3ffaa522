// These tests run the real main on a simulated machine.
import server/scenarios {
  becomes_true, check_all_or_nothing, check_concurrent, read_file, run_command, start_command,
  write_file,
}

fn with_tool(scene: fn()) { scenarios.run(main, autostart: false, scene) }

test "a seed repeats an evening, and the end of the input is a goodnight" with scenarios {
  with_tool(() => {
    evening = run_command("--seed 1", input: "hint\ngive up\nyes\n")
    expect evening.exit_code == 0 and evening.stdout.ends_with("Goodnight.\n")
    expect evening.stdout.count("What am I?") == 2
    expect evening == run_command("--seed 1", input: "hint\ngive up\nyes\n")
    expect evening != run_command("--seed 2", input: "hint\ngive up\nyes\n")
    expect run_command("--seed x").exit_code == 2
  })
}

const readme: Str = embed "../README.md"

test "the evening in README.md runs as shown" with scenarios {
  shown = (readme.cut_text("```text\n").1 else panic("no example")).cut_text("```").0.lines()
  typed = shown.filter_map(line => line.strip_prefix("> "))
  said = shown.filter(line => not line.starts_with("> "))
  expect readme.contains("`tmp/main --seed 53`") and typed.size > 0
  with_tool(() => {
    expect run_command("--seed 53", input: typed.join("\n") + "\n").stdout == said.join("\n") + "\n"
  })
}

test "she answers each line as it comes" with scenarios {
  with_tool(() => {
    process = start_command("")
    expect becomes_true(1s, () => process.stdout().contains("What am I?"))
    process.type_text("give up\n")
    expect becomes_true(1s, () => process.stdout().contains("It was "))
    process.type_text("goodnight\n")
    expect process.wait_for_exit(1s) == 0
  })
}

test "at goodnight she gives her answer away, counts what's solved and warns of lost lessons"
    with scenarios {
  with_tool(() => {
    input = "teach a yak\nit grunts\ndone\na clock\nriddle\nmy turn\nI have a neck\ngoodnight\n"
    evening = run_command("--seed 53", input: input)
    expect evening.exit_code == 0
      and evening.stdout.contains(
        "I won't have you lie awake over it. It was a secret.\n"
          + "That's 1 riddle of mine solved tonight.\n"
          + "(She'll have forgotten your lessons by morning."
      )
  })
}

const oar_lesson = "teach an oar\nit has a blade (the flat end) but never cuts\ndone\n"

test "a lesson lasts from one evening to the next, until it's taken back" with scenarios {
  with_tool(() => {
    expect run_command("--notebook book", input: oar_lesson).exit_code == 0
    expect run_command("--notebook book", input: "about an oar\n").stdout
      .contains("It has a blade (the flat end).\n    It never cuts.")
    expect run_command("", input: "about an oar\n").stdout.contains("That's new to me.")
    _ = run_command("--notebook book", input: "give up\nforget the oar\n")
    expect run_command("--notebook book", input: "about an oar\n").stdout.contains("new to me.")
  })
}

test "a damaged notebook is reported, and left alone" with scenarios {
  with_tool(() => {
    write_file("book", "shopping list")
    evening = run_command("--notebook book", input: oar_lesson)
    expect evening.exit_code == 1 and evening.stderr.contains("isn't a notebook")
    expect read_file("book") == "shopping list"
  })
}

test "a lesson that can't be written down is reported, and lasts the evening" with scenarios {
  with_tool(() => {
    evening = run_command("--notebook nowhere/book", input: oar_lesson + "about an oar\n")
    expect evening.exit_code == 1 and evening.stdout.contains("I can't write that")
    expect evening.stdout.contains("It never cuts.")
  })
}

test "two evenings can share a notebook" with scenarios {
  with_tool(
    () => check_concurrent(
      "--seed 1 --notebook book",
      "--seed 1 --notebook book",
      first_input: oar_lesson,
      second_input: "teach a yak\nit grunts\ndone\n",
    )
  )
}

test "whatever fails, a lesson is saved whole or not at all" with scenarios {
  with_tool(() => {
    _ = run_command("--notebook book", input: "teach a yak\nit grunts\ndone\n")
    check_all_or_nothing("--seed 1 --notebook book", input: oar_lesson)
  })
}

test "what's only sometimes so is still only that the next evening" with scenarios {
  with_tool(() => {
    lesson = "teach a mole\nit has a velvet coat\nit sometimes swims\nit rarely sees the sun\n"
      + "it is black, brown or grey\ndone\n"
    expect run_command("--notebook book", input: lesson).exit_code == 0
    input = "give up\nteach a mole\ndone\nWhat has a velvet coat and often swims?\n"
    expect run_command("--notebook book", input: input).stdout
      .replace("\n", " ")
      .contains(
        "party:     I have a velvet coat.  I know something that has a velvet coat and swims "
          + "(sometimes). Is it a mole?"
      )
  })
}

// She wrote this when she took any word for a verb.
const old_notebook = `{"lessons":[{"name":"a mole","facts":[`
  + `{"property":{"kind":"does","words":"go up"},"sense":"plainly"},`
  + `{"property":{"kind":"does","words":"down"},"sense":"plainly"}],"contradictions":[]}]}`

test "an old notebook opens with its lessons as they are, and doesn't garble new ones"
    with scenarios {
  with_tool(() => {
    write_file("book", old_notebook)
    expect run_command("--notebook book", input: "about a mole\n").stdout
      .contains("It goes up.\n    It downs.\n")
    expect read_file("book") == old_notebook
    expect run_command("--notebook book", input: "teach a lift\nit can go up and down\n").stdout
      .contains("So it goes up.\nI can't follow")
  })
}

test "she still has the player's own word the next evening" with scenarios {
  with_tool(() => {
    _ = run_command("--notebook book", input: "teach a pony\nit is small\nit has a mane\ndone\n")
    expect run_command("--notebook book", input: "about a pony\n").stdout
      .contains("a pony.\n    It is small.\n    It has a mane.\n")
  })
}

// She wrote this when she took "small" for "fits in your pocket", and "pulls" for a noun.
const pony_notebook = `{"lessons":[{"name":"a pony","facts":[`
  + `{"property":{"kind":"does","words":"fit in your pocket"},"sense":"plainly"},`
  + `{"property":{"kind":"has","words":"pulls a cart"},"sense":"plainly"},`
  + `{"property":{"kind":"has","words":"a mane"},"sense":"plainly"}],"contradictions":[]}]}`

test "a word that she once swapped stays in her notebook, and still solves a riddle"
    with scenarios {
  with_tool(() => {
    write_file("book", pony_notebook)
    evening = run_command("--notebook book", input: "about a pony\nWhat is small and has a mane?\n")
    expect evening.stdout.contains("It fits in your pocket.\n    It has pulls a cart.\n")
    expect evening.stdout.contains("Is it a pony?") and read_file("book") == pony_notebook
  })
}

test "a lesson that's written under another of a thing's names can be forgotten" with scenarios {
  with_tool(() => {
    write_file("book", old_notebook.replace("a mole", "a spud"))
    input = "give up\nforget the potato\nabout a potato\n"
    for _ in 0..2 {
      expect not run_command("--notebook book", input: input).stdout.contains("It downs.")
    }

    expect read_file("book") == `{"lessons":[]}`
  })
}

const tines_notebook = `{"lessons":[`
  + `{"name":"a spike","facts":[{"property":{"kind":"has","words":"a tine"},"sense":"plainly"}]},`
  + `{"name":"a hoe","facts":[{"property":{"kind":"has","words":"tines"},"sense":"plainly"},`
  + `{"property":{"kind":"is_so","words":"rusty"},"sense":"plainly"}]}]}`

test "two evenings may spell a word differently" with scenarios {
  with_tool(() => {
    write_file("book", tines_notebook)
    expect run_command("--notebook book", input: "What has tines and is rusty?\n").stdout
      .contains("\nI know something that has tines and is rusty. Is it a hoe?")
  })
}

test "a lamp is still no lantern the next evening" with scenarios {
  with_tool(() => {
    lantern = run_command("--seed 2", input: "about a lantern\n").stdout
    lesson = "teach a lamp\nit has a bulb\nit never burns\ndone\n"
    expect run_command("--notebook book", input: lesson).exit_code == 0
    expect described_in(run_command("--notebook book", input: "about a lamp\n").stdout)
      == "a lamp.\n    It has a bulb.\n    It never burns."
    expect described_in(run_command("--notebook book", input: "about a lantern\n").stdout)
      == described_in(lantern)
  })
}

// Returns her first answer to "about".
fn described_in(evening: Str) -> Text {
  rest = evening.cut_text("Here's what I'd say of ").1 else panic("nothing was described")
  rest.cut_text("\n\n").0
}

// She wrote this after "teach a watch", when she took a watch for a clock.
const strap_notebook = `{"lessons":[{"name":"a clock","facts":[`
  + `{"property":{"kind":"has","words":"a strap"},"sense":"plainly"}],"contradictions":[]}]}`

test "an old lesson stays under the name that she gave it" with scenarios {
  with_tool(() => {
    write_file("book", strap_notebook)
    evening = run_command("--notebook book", input: "about a clock\nabout a watch\n").stdout
    expect described_in(evening).contains("It has a strap.") and evening.contains("new to me.")
    evening_after =
      run_command("--notebook book", input: "give up\nforget the clock\nabout a clock\n")
    expect not described_in(evening_after.stdout).contains("strap")
  })
}

test "a line that was taken back isn't there the next evening" with scenarios {
  with_tool(() => {
    corrected = "teach a wasp\nit stings\nducks quack\nno, that's wrong\nit has wings and buzzes\n"
      + "oops\nit has no wings\ndone\n"
    expect run_command("--notebook book", input: corrected).exit_code == 0
    _ = run_command("--notebook fair", input: "teach a wasp\nit stings\nit has no wings\ndone\n")
    expect read_file("book") == read_file("fair") and read_file("book") is not none
  })
}

test "a line that one evening takes back stays if another taught it too" with scenarios {
  with_tool(() => {
    evenings = [start_command("--notebook book"), start_command("--notebook book")]
    for evening in evenings {
      expect becomes_true(1s, () => evening.stdout().contains("What am I?"))
    }

    for evening in evenings {
      evening.type_text("teach a wasp\nit stings\n")
      expect becomes_true(1s, () => evening.stdout().contains("So it stings."))
    }

    first = each(0, 1)
    for (at, is_kept) in [(first, true), (1 - first, false)] {
      evenings[at].type_text("undo\ngoodnight\n")
      expect evenings[at].wait_for_exit(1s) == 0
      expect run_command("--notebook book", input: "about a wasp\n").stdout.contains("It stings.")
        == is_kept
    }
  })
}

test "one evening can take a line back while another writes" with scenarios {
  set_time_limit(120s)
  with_tool(
    () => check_concurrent(
      "--seed 1 --notebook book",
      "--seed 1 --notebook book",
      first_input: "teach an oar\nducks quack\nundo\nit rows a boat\ndone\n",
      second_input: "teach a yak\nit grunts\ndone\n",
    )
  )
}

test "a line that can't be struck out is reported, and is gone for the evening" with scenarios {
  with_tool(() => {
    evening = start_command("--notebook book")
    evening.type_text("teach a wasp\nit stings\n")
    expect becomes_true(1s, () => evening.stdout().contains("So it stings."))
    write_file("book", "shopping list")
    evening.type_text("undo\ndone\nabout a wasp\ngoodnight\n")
    expect evening.wait_for_exit(1s) == 1 and read_file("book") == "shopping list"
    expect evening.stdout().contains("can't strike it out")
      and evening.stdout().contains("new to me")
  })
}

test "a thing that can't be struck out is reported, and is gone for the evening" with scenarios {
  with_tool(() => {
    evening = start_command("--seed 53 --notebook book")
    evening.type_text("give up\nteach a yak\nit grunts\ndone\n")
    expect becomes_true(1s, () => evening.stdout().contains("I have a yak in my stock"))
    write_file("book", "shopping list")
    evening.type_text("forget the yak\nabout a yak\ngoodnight\n")
    expect evening.wait_for_exit(1s) == 1 and read_file("book") == "shopping list"
    expect evening.stdout().contains(
      "I've forgotten all that I was taught about a yak.\nBut I can't strike it out of my notebook"
    )
    expect evening.stdout().contains("That's new to me.")
  })
}

test "a contest ends when the climbers leave, and only its lessons are kept" with scenarios {
  with_tool(() => {
    guesses = "contest Ann and Bo\na statue\nnever mind\na statue\nyes\nno\n"
    ending = each("end contest\n", "goodnight\n", "", "a gargoyle\n")
    evening = run_command("--seed 1936 --notebook book", input: guesses + ending)
    expect evening.exit_code == 0 and evening.stdout.count("It was a clock.\n") == 1
    expect evening.stdout.contains(
      "Scores: Ann 2, Bo 0.\nThe contest is over. Ann wins by 2 to 0.\n"
    )
    expect read_file("book")?.contains("Ann") == false

    next = run_command("--notebook book", input: "about a statue\nscore\n").stdout
    expect next.contains("It has hands.") and next.contains("There's no contest on.")
  })
}
