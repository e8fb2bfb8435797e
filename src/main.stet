// mailtrail LOG
//
// Reads a mail server's log, and shows it on the terminal until the user quits.
import cli
import io
import screen_io { ScreenIo }
import terminal
import extra/term_ui as ui
import ./view

// Shows what happened to each message in a mail server's logs.
data Options { file: cli.File }

Options is cli.Cli { file as "LOG" }

// How long the program has to finish after a signal such as SIGTERM.
const time_to_stop = 5s

// Takes over the terminal, runs the view until it ends, and then puts the terminal back.
fn run_on_screen(edit lines: List<Text>) -> ui.Ending {
  (ending, received) = terminal.full_screen(time_to_stop, screen => with ScreenIo = screen.io() {
    ui.run(edit lines, (edit draft, edit provider) => with ui.View = edit provider {
      view.show(draft)
    })
  })

  // If a signal stopped the program, it exits by that signal once main has returned.
  if received is some(signal) { Signals.exit_with_signal(signal) }
  ending
}

fn main() -> u8 {
  options = cli.read<Options>("mailtrail") catch e { return cli.report(e) }
  contents = io.read(options.file.path()) catch e { return io.report(1, "mailtrail: {e}") }
  var lines = contents.utf8_lossy().lines().map(line => Text(line))
  ending = run_on_screen(edit lines) catch e {
    return io.report(1, "mailtrail: can't use the terminal: {e}")
  }

  match ending {
    :quit => 0
    :interrupted => 130  // as a shell reports Ctrl-C
  }
}
