// These tests run the real main on a fake terminal. Time is simulated, so waiting takes no time.
import sockets { FakeSignals }
import system { FakeEnv, FakeLog, FakeStdin, FakeStdout }
import unix { FakeTerminal }

with Env = FakeEnv.new(),
  Log = FakeLog.new(),
  Signals = FakeSignals.new(),
  Stdin = FakeStdin { input: [], stays_open: true },
  Stdout, Console = FakeStdout.new(),
  Terminal = FakeTerminal.new()

// What the program wrote once it had left the game's screen.
fn printed_afterward() -> Text {
  Stdout.out.utf8_lossy().cut_text("\x1b[?1049l").1 else panic("it never left the screen")
}

test "q quits, and the terminal is put back" {
  // If the q were lost, the program would rightly keep running.
  run_as_written()
  Stdin.after(2s, "q")
  expect main() == 0 and Terminal.mode is :normal
  expect Stdout.out.contains("Round 1 of 5")
}

test "q and y say how to play the same rounds again" {
  run_as_written()
  Env.arguments = ["--seed", "5"]
  Stdin.after(1s, "\r\x1b[B\x1b[C\x1b[C\x1b[Cbsq\rqy")
  expect main() == 0 and Terminal.mode is :normal
  expect printed_afterward() == "To play these rounds again, add --seed 5\n"
}

test "Ctrl-C isn't a success" {
  run_as_written()
  Stdin.after(1s, "\x03")
  expect main() == 130
}

test "the terminal is put back after SIGTERM" {
  run_as_written()  // If the signal were lost, the program would rightly keep running.
  Signals.after(1s, :term)
  _ = main()
  expect Terminal.mode is :normal and Signals.exit_signal == :term
}

test "it says so if there's no terminal" {
  Terminal.attached = false
  expect main() == 1 and Log.lines.any(line => line.contains("can't use the terminal"))
}

test "--seed chooses the game" {
  run_as_written()
  Env.arguments = ["--seed", "5"]
  Stdin.after(1s, "q")
  expect main() == 0 and Stdout.out.contains("Cold Comfort")
}

test "a seed has to be a number" {
  Env.arguments = ["--seed", "lucky"]
  Stdin.after(1s, "q")
  expect main() == 2
}
