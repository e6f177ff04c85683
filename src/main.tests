// These tests run the real main on a simulated machine.
import server/scenarios { becomes_true, run_command, start_command }

fn with_game(scene: fn()) { scenarios.run(main, autostart: false, scene) }

test "the game stops at quit, or at the end of the input" with scenarios {
  with_game(() => {
    quitting = run_command("--seed 1", input: "roster\nquit\nsongs\n")
    expect quitting.exit_code == 0 and quitting.stdout.ends_with("You put down the baton.\n\n")
    ending = run_command("--seed 1", input: "roster\nsongs")
    expect ending.exit_code == 0 and ending.stdout.contains("Letter from the Millpond")
  })
}

test "each line is answered before the next is read" with scenarios {
  with_game(() => {
    process = start_command("--seed 1")
    expect becomes_true(1s, () => process.stdout().contains("Year 1, autumn"))
    process.type_text("singer luca\n")
    expect becomes_true(1s, () => process.stdout().contains("Luca is 12"))
    process.close_input()
    expect process.wait_for_exit(1s) == 0
  })
}

test "a seed has to be a number, and is made up if there's none" with scenarios {
  with_game(() => {
    refused = run_command("--seed x", input: "status\n")
    expect refused.exit_code == 2 and refused.stdout == "" and refused.stderr.contains("seed")
    expect run_command("").stdout.starts_with("THE CHANGING VOICES (seed ")
  })
}
