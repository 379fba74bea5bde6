// Types into the built program, PROGRAM, on a terminal of its own, and watches what it draws.
import exec
import tasks
import extra/tui

// `screen` is a terminal emulator, which plays the program's output.
pub type Player { child: exec.Child, screen: tui.Pane }

pub fn Player.start(seed: Size? = none) -> Player {
  program = Env.get("PROGRAM") else panic("PROGRAM isn't set")
  options = exec.Start {
    input: :terminal,
    output: :terminal,
    rows: 24,
    columns: 80,
    input_permit: exec.any_input(),
  }

  command: exec.Command = if seed is some(number) {
    "{program} --seed {number}"
  } else {
    "{program}"
  }

  :started(child) = exec.start(command, options) else panic("it didn't start")
  var player = Player { child, screen: tui.Pane.new(80, 24, 0) }
  player.press("", until: "Round 1 of 5")
  player
}

// Types the keys, and waits for the screen to show `until`.
pub fn Player.press(edit self, keys: Str, until: Str) {
  terminal = Exec.stream(@child, :input) else panic("it has no terminal")
  terminal.add(keys.bytes)
  while not @screen.frame(0).text().contains(until) {
    output = tasks.limit_waits(30s, () => terminal.next()) catch _ { none }
    _ = @screen.push(output else panic("it didn't show {until}, but {@screen.frame(0).text()}"))
  }
}

// Types the keys, and returns what's left on the terminal once the program has ended.
pub fn Player.quit(edit self, keys: Str) -> Text {
  terminal = Exec.stream(@child, :input) else panic("it has no terminal")
  terminal.add(keys.bytes)

  // Read to the end, since it can't end while the terminal's buffer is full.
  while tasks.limit_waits(10s, () => terminal.next()) is some(output) { _ = @screen.push(output) }
  if not exec.wait_for_end(@child) is :exited(0) { panic("it didn't end cleanly") }
  @screen.frame(0).text().trim()
}
