// Keys pressed with Alt. These run the real main, since it decides how a terminal's bytes are read.
import tasks
import extra/tui { Frame, Pane }
import server/scenarios { HostProcess, start_command }
import ../test/keys { alt, bookmark_crumley, ctrl_c, deny_every_round, escape }
import ./main
import ./player { every_key, places }

// The running game, and a terminal emulator that has played `played` bytes of its output.
data TerminalPlayer { process: HostProcess, screen: Pane, played: Size = 0 }

fn start() -> TerminalPlayer {
  var player = TerminalPlayer {
    process: start_command("--seed 5", has_terminal: true),
    screen: Pane.new(80, 24, 0),
  }

  expect player.press("").contains("You write the grants")
  player
}

// The keys arrive together, and then there's a pause. Returns the screen after that.
fn TerminalPlayer.frame_after(edit self, keys: Str) -> Frame {
  @process.type_text(keys)
  _ = tasks.sleep(100ms)
  output = @process.terminal_output()
  _ = @screen.push(output.bytes[@played..])
  @played = output.size
  @screen.frame(0)
}

fn TerminalPlayer.press(edit self, keys: Str) -> Text { @frame_after(keys).text() }

test "Alt and a key leaves my claim as it is" with scenarios {
  scenarios.run(main.main, autostart: false, () => {
    var player = start()
    before = player.press(bookmark_crumley)
    expect before.contains("Happier: Crumley")
    for key in ["b", "c", "u", "1", "s", "q"] { expect player.press(alt(key)) == before }
  })
}

test "Alt-b stays on the table, but Esc, a pause and b drop the claim" with scenarios {
  scenarios.run(main.main, autostart: false, () => {
    var player = start()
    people = player.press("{bookmark_crumley}t")
    expect people.contains("Crumley: 397 people") and player.press(alt("b")) == people
    expect player.press(escape).contains("Happier: Crumley")
    expect player.press("b").count("(empty)") == 3
  })
}

test "Alt-y doesn't quit, and Alt-Enter doesn't send" with scenarios {
  scenarios.run(main.main, autostart: false, () => {
    var player = start()
    before = player.press("\rb")
    expect player.press("q").contains("Quit this game?") and player.press(alt("y")) == before

    question = player.press("s")
    expect question.contains("Send the proposal?") and player.press(alt("\r")) == question
    expect player.press(escape) == before
  })
}

// Alt with every key, Ctrl-C included. Some terminals mark an arrow instead of sending Esc first.
fn alt_keys() -> List<Text> {
  (every_key + [ctrl_c, "é"]).map(key => alt(key))
    + "ABCD".char_list().map(arrow => "\x1b[1;3{arrow}")
}

test "no key does anything with Alt, on any screen" with scenarios {
  place = each(places + [deny_every_round])
  scenarios.run(main.main, autostart: false, () => {
    var player = start()
    before = player.frame_after(place).runs()
    for key in alt_keys() {
      expect (key, player.frame_after(key).runs()) == (key, before)
    }
  })
}

test "after q, any key with Alt goes back to the same screen, and does nothing else"
    with scenarios {
  place = each(places)
  scenarios.run(main.main, autostart: false, () => {
    var player = start()
    before = player.frame_after(place).runs()
    for key in alt_keys() {
      expect player.press("q").contains("Quit this game?")
      expect (key, player.frame_after(key).runs()) == (key, before)
    }
  })
}

test "Alt-q doesn't quit in a window that's too small" with scenarios {
  scenarios.run(main.main, autostart: false, () => {
    var player = start()
    player.process.resize(79, 24)
    expect player.press("").contains("Please make this window")
    _ = player.press(alt("q"))
    expect player.process.exit_code() is none
  })
}
