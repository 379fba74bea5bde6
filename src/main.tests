// These tests run the real main on a fake terminal. Time is simulated, so waiting takes no time.
import sockets { FakeSignals }
import system { FakeEnv, FakeLog, FakeStdin, FakeStdout }
import unix { FakeTerminal }
import ../test/keys { bookmark_crumley, ctrl_c, deny_every_round }

with Env = FakeEnv.new(),
  Log = FakeLog.new(),
  Signals = FakeSignals.new(),
  Stdin = FakeStdin { input: [], stays_open: true },
  Stdout, Console = FakeStdout.new(),
  Terminal = FakeTerminal.new()

// What the program wrote once it had left the game's screen.
fn printed_afterward() -> Text {
  Stdout.out.utf8_lossy().cut_text("\x1b[?1049l").1 else panic("it never left the screen")
}

test "q and y quit, and the terminal is put back" {
  // If a key were lost, the program would rightly keep running.
  run_as_written()
  Stdin.after(2s, "qy")
  expect main() == 0 and Terminal.mode is :normal
  expect Stdout.out.contains("Round 1 of 5")
}

test "q and y say how to play the same rounds again" {
  run_as_written()
  Env.arguments = ["--seed", "5"]
  Stdin.after(1s, "{bookmark_crumley}sq\rqy")
  expect main() == 0 and Terminal.mode is :normal
  expect printed_afterward() == "To play these rounds again, add --seed 5\n"
}

test "the seed that's printed is that of the game that was given up" {
  run_as_written()
  (arguments, typed, seed) =
    each(("", "", 42), ("--seed -3", "", -3), ("--seed 5", "{deny_every_round}p", 42))

  Env.arguments = arguments.words().map(word => Text(word))
  if seed == 42 { Random.below.answer_next(42) }
  Stdin.after(1s, "{typed}qy")
  expect main() == 0
  expect printed_afterward() == "To play these rounds again, add --seed {seed}\n"
}

test "q asks first even if it's typed before anything is drawn" {
  run_as_written()
  Stdin.input = copy "qy".bytes
  expect main() == 0 and printed_afterward().starts_with("To play these rounds again")
}

test "q on the career screen quits at once, and prints nothing" {
  run_as_written()
  Env.arguments = ["--seed", each("10", "14")]
  Stdin.after(1s, "{each("", "qn")}{deny_every_round}q")
  expect main() == 0 and printed_afterward() == ""
}

test "q in a window that's too small quits at once, and prints nothing" {
  run_as_written()
  Stdin.after(1s, each("\r", "q"))
  Terminal.after(2s, 79, 24)
  Signals.after(2s, :winch)
  Stdin.after(3s, "q")
  expect main() == 0 and printed_afterward() == ""
}

test "Ctrl-C quits at once, prints nothing, and isn't a success" {
  run_as_written()
  Stdin.after(1s, "{each("", "q", "\rt", deny_every_round)}{ctrl_c}")
  expect main() == 130 and printed_afterward() == ""
}

test "the terminal is put back after SIGTERM" {
  run_as_written()  // If the signal were lost, the program would rightly keep running.
  Signals.after(1s, :term)
  _ = main()
  expect Terminal.mode is :normal and Signals.exit_signal == :term
}

test "it says so if there's no terminal" {
  Terminal.attached = false
  expect main() == 1 and Log.lines.any(line => line.contains("can't use the terminal"))
}

test "--seed chooses the game" {
  run_as_written()
  Env.arguments = ["--seed", "5"]
  Stdin.after(1s, "qy")
  expect main() == 0 and Stdout.out.contains("Cold Comfort")
}

test "a seed has to be a number" {
  Env.arguments = ["--seed", "lucky"]
  Stdin.after(1s, "q")
  expect main() == 2
}
