// These tests run the real main on a simulated machine.
import server/scenarios { run_command }

test "two people can play to the end" with scenarios {
  scenarios.run(main, autostart: false, () => {
    played = run_command("--seed 1 --play both", input: "build a1 b1\r\n" + "done\n".repeat(25))
    expect played.exit_code == 0 and played.stderr == ""
    expect played.stdout.starts_with("Canal Over Turnpike, seed 1\n")
    expect played.stdout.count("Accounts for round") == 10
    expect played.stdout.contains("\nThe Road company wins by £")
  })
}

test "the end of the input is the same as quit" with scenarios {
  scenarios.run(main, autostart: false, () => {
    quit = run_command("--seed 1", input: "\nquit\ndone\n")
    expect quit.stdout.ends_with("The duel is left unfinished.\n")
    expect run_command("--seed 1", input: "") == quit
  })
}

test "a bad option is refused" with scenarios {
  scenarios.run(main, autostart: false, () => {
    expect run_command("--seed -1").exit_code == 2
    refused = run_command("--play rail")
    expect refused.exit_code == 2 and refused.stderr.contains("--play")
  })
}
