// These run the real main as a command, since --help ends the program.
import server/scenarios { run_command }
import ./main

test "--help prints the usage" with scenarios {
  scenarios.run(main.main, autostart: false, () => {
    ended = run_command("--help")
    expect ended.exit_code == 0 and ended.stderr == ""
    expect ended.stdout.starts_with("usage: flattering") and ended.stdout.contains("--seed N")
  })
}

test "a seed without --seed is refused" with scenarios {
  scenarios.run(main.main, autostart: false, () => {
    ended = run_command("5")
    expect ended.exit_code == 2 and ended.stdout == ""
    expect ended.stderr.contains("it doesn't take any operands")
  })
}
