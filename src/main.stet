// mailtrail LOG...
//
// Reads a mail server's logs, and shows them on the terminal until the user quits.
import cli
import io
import screen_io { ScreenIo }
import system
import terminal
import extra/term_ui as ui
import ./app { App }
import ./compression
import ./logs { Logs }
import ./merging
import ./originals { File, Originals }
import ./view

// Shows what happened to each message in a mail server's logs.
data Options { files: Files }

type Files = List<cli.File> where it.size > 0

Options is cli.Cli { files as "LOG" }

type Compressed { name: Text, tool: Text }

Compressed is Shown {
  fn text(self) -> LogLine {
    "{system.unquoted_line(@name)} is compressed, so unpack it with {@tool} first"
  }
}

// How long the program has to finish after a signal such as SIGTERM.
const time_to_stop = 5s

fn load(files: [cli.File]) -> Logs {
  // Each file is read, unless it's the same as one that was named before it.
  claim if succeeds {
    every index, file in files {
      (any io.read(path, _) returned _ { path == file.path() })
        or any io.is_same_file(first, second) returned true {
          second == file.path() and files[..index].any(earlier => earlier.path() == first)
        }
    }
  }

  // What was read is split into lines, or else a file that begins with all of it is.
  claim if succeeds {
    after io.read(_, _) returned bytes {
      any logs.read_file(_, whole, _) returned _ { whole.starts_with(bytes) }
    }
  }

  // No copy is split into lines: of two files that are, neither begins with the other.
  claim before logs.read_file(_, bytes, _) {
    every logs.read_file(_, earlier, _) returned _ {
      not bytes.starts_with(earlier) and not earlier.starts_with(bytes)
    }
  }

  // Each of those lines is in the result.
  claim if succeeds {
    every logs.read_file(_, _, _) returned one { merging.has_all_of(result, one) }
  }

  var found = Originals()
  for index, file in files {
    invariant every io.read(_, _) returned bytes { found.covers(bytes) }

    // A pipe that's named twice can't be read twice.
    if files[..index].any(earlier => io.is_same_file(earlier.path(), file.path())) { continue }
    contents = io.read(file.path())
    if compression.tool_to_unpack(contents) is some(tool) {
      fail Compressed { name: file.text(), tool }
    }

    found.add(File { name: file.text(), contents })
  }

  now = Clock.now()  // It's read once, so that every file gets the same year.
  var loaded = List<Logs>()
  for at, file in found.files {
    invariant every logs.read_file(_, _, _) returned one { loaded.has(one) }
    invariant after io.read(_, _) returned _ {
      every done in found.files[..at] { logs.read_file(_, done.contents, _) returned _ }
    }

    loaded.push(logs.read_file(file.name, file.contents, now))
  }

  merging.merge(loaded)
}

// Takes over the terminal, runs the view until it ends, and then puts the terminal back.
fn run_on_screen(edit app: App) -> ui.Ending {
  (ending, received) = terminal.full_screen(time_to_stop, screen => with ScreenIo = screen.io() {
    ui.run(edit app, (edit draft, edit provider) => with ui.View = edit provider {
      view.show(edit draft)
    })
  })

  // If a signal stopped the program, it exits by that signal once main has returned.
  if received is some(signal) { Signals.exit_with_signal(signal) }
  ending
}

fn main() -> u8 {
  claim never uses files except [files.read]

  options = cli.read<Options>("mailtrail") catch e { return cli.report(e) }
  loaded = load(options.files) catch e { return io.report(1, "mailtrail: {e}") }
  var app = App(loaded)
  ending = run_on_screen(edit app) catch e {
    return io.report(1, "mailtrail: can't use the terminal: {e}")
  }

  match ending {
    :quit => 0
    :interrupted => 130  // as a shell reports Ctrl-C
  }
}
