// These tests run the real main on a simulated machine.
import server/scenarios { becomes_true, run_command, start_command }

fn with_program(scene: fn()) { scenarios.run(main, autostart: false, scene) }

test "each line is answered before the next is typed" with scenarios {
  with_program(() => {
    process = start_command("")
    expect becomes_true(1s, () => process.stdout().contains("Letter 3 of 10"))
    process.type_text("add I keep moths\n")
    expect becomes_true(1s, () => process.stdout().contains("7. I keep moths.\n"))
    process.type_text("quit\n")
    expect process.wait_for_exit(1s) == 0
  })
}

test "the end of the input ends the game quietly" with scenarios {
  with_program(() => {
    run = run_command("", input: "send")
    expect run.exit_code == 0 and run.stderr == ""
    expect run.stdout.contains("Letter 4 of 10")
  })
}

test "the story can be chosen by its number" with scenarios {
  with_program(() => {
    expect run_command("--story 7").stdout.starts_with("THE AUNTS WRITE BOTH SIDES (story 7)\n")
    expect run_command("--story seven").exit_code == 2
    expect run_command("--help").stdout.contains("usage")
  })
}

test "a story that isn't a number is refused, and no game begins" with scenarios {
  with_program(() => {
    run = run_command("--story seven", input: "send\n")
    expect run.exit_code == 2 and run.stdout == "" and run.stderr.contains("integer")
  })
}
