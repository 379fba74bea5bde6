// Keys pressed with Alt. These run the real main, since it decides how a terminal's bytes are read.
import tasks
import extra/tui { Pane }
import server/scenarios { HostProcess, start_command }
import ./main
import ./player { down, escape, right }

// The keys arrive together, and then there's a pause. Returns the screen after that.
fn press(game: HostProcess, keys: Str) -> Text {
  game.type_text(keys)
  _ = tasks.sleep(100ms)
  var pane = Pane.new(80, 24, 0)
  _ = pane.push(game.terminal_output().bytes)
  pane.frame(0).text()
}

fn alt(key: Str) -> Text { "{escape}{key}" }

fn start() -> HostProcess {
  game = start_command("--seed 5", has_terminal: true)
  expect press(game, "").contains("You write the grants")
  game
}

const bookmark_crumley = "\r{down}{right.repeat(3)}b"

test "Alt and a key leaves my claim as it is" with scenarios {
  scenarios.run(main.main, autostart: false, () => {
    game = start()
    before = press(game, bookmark_crumley)
    expect before.contains("Happier: Crumley")
    for key in ["b", "c", "u", "1", "s", "q"] { expect press(game, alt(key)) == before }
  })
}

test "Alt-b stays on the table, but Esc, a pause and b drop the claim" with scenarios {
  scenarios.run(main.main, autostart: false, () => {
    game = start()
    people = press(game, "{bookmark_crumley}t")
    expect people.contains("Crumley: 397 people") and press(game, alt("b")) == people
    expect press(game, escape).contains("Happier: Crumley")
    expect press(game, "b").count("(empty)") == 3
  })
}

test "Alt-y doesn't quit, and Alt-Enter doesn't send" with scenarios {
  scenarios.run(main.main, autostart: false, () => {
    game = start()
    before = press(game, "\rb")
    expect press(game, "q").contains("Quit this game?") and press(game, alt("y")) == before

    question = press(game, "s")
    expect question.contains("Send the proposal?") and press(game, alt("\r")) == question
    expect press(game, escape) == before
  })
}
