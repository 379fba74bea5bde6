// flattering [--seed N]
//
// Runs the game on the terminal until the player quits.
import cli
import io
import screen_io { ScreenIo }
import terminal
import extra/term_ui as ui
import ./app { App, random_seed }
import ./shared_keys { AltEscape, ui_options }
import ./view

// Find a Flattering Number: slice a charity's results until something looks impressive, and then
// see whether it holds next year.
data Options is cli.Cli {
  seed: Int?,  // play the game that has this number, instead of a random one
}

// How long the program has to finish after a signal such as SIGTERM.
const time_to_stop = 5s

// Takes over the terminal, runs the view until it ends, and then puts the terminal back.
fn run_on_screen(edit app: App) -> ui.Ending {
  (ending, received) = terminal.full_screen(time_to_stop, screen => with ScreenIo = screen.io() {
    with ScreenIo = AltEscape {} {
      ui.run(edit app, ui_options, (edit draft, edit provider) => with ui.View = edit provider {
        view.show(edit draft)
      })
    }
  })

  // If a signal stopped the program, it exits by that signal once main has returned.
  if received is some(signal) { Signals.exit_with_signal(signal) }
  ending
}

fn main() -> u8 {
  options = cli.read<Options>("flattering") catch e { return cli.report(e) }
  var app = App.new(options.seed else random_seed())
  ending = run_on_screen(edit app) catch e {
    return io.report(1, "flattering: can't use the terminal: {e}")
  }

  if app.quitting is :confirmed {
    Console.print("To play these rounds again, add --seed {app.game.seed}")
  }

  match ending {
    :quit => 0
    :interrupted => 130  // as a shell reports Ctrl-C
  }
}
