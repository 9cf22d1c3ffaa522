// These tests run the real main on a simulated machine.
import server/scenarios { becomes_true, run_command, start_command }

fn with_tool(scene: fn()) { scenarios.run(main, autostart: false, scene) }

test "a seed repeats an evening, and the end of the input is a goodnight" with scenarios {
  with_tool(() => {
    evening = run_command("--seed 1", input: "hint\ngive up\nyes\n")
    expect evening.exit_code == 0 and evening.stdout.ends_with("Goodnight.\n")
    expect evening.stdout.count("What am I?") == 2
    expect evening == run_command("--seed 1", input: "hint\ngive up\nyes\n")
    expect evening != run_command("--seed 2", input: "hint\ngive up\nyes\n")
    expect run_command("--seed x").exit_code == 2
  })
}

test "she answers each line as it comes" with scenarios {
  with_tool(() => {
    process = start_command("")
    expect becomes_true(1s, () => process.stdout().contains("What am I?"))
    process.type_text("give up\n")
    expect becomes_true(1s, () => process.stdout().contains("It was "))
    process.type_text("goodnight\n")
    expect process.wait_for_exit(1s) == 0
  })
}
