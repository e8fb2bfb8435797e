// These tests run the real main on a fake terminal. Time is simulated, so waiting takes no time.
import clock { FakeClock }
import codec
import sockets { FakeSignals }
import system { FakeDisk, FakeEnv, FakeLog, FakeStdin, FakeStdout }
import unix { FakeTerminal }
import extra/tui
import ./samples { january_8, today }

const one_message = """
  2027-01-05T09:00:00Z A1 received from=may@far.example to=ann@home.example
  2027-01-05T09:00:01Z A1 delivered to=ann@home.example
  """

fn disk_with_log() -> FakeDisk {
  var disk = FakeDisk.new()
  disk.files["mail.log"] = copy one_message.bytes
  disk
}

with Env = FakeEnv { vars: Map(), arguments: ["mail.log"] },
  Fs, Disk, FileInfo = disk_with_log(),
  Log = FakeLog.new(),
  Signals = FakeSignals.new(),
  Stdin = FakeStdin { input: [], stays_open: true },
  Stdout, Console = FakeStdout.new(),
  Terminal = FakeTerminal.new()

test "q quits, and the terminal is put back" {
  run_as_written()  // If the q were lost, the program would rightly keep running.
  Stdin.after(1s, "q")
  expect main() == 0 and Terminal.mode is :normal
  expect Stdout.out.contains("may@far.example")
}

test "Ctrl-C isn't a success" {
  run_as_written()
  Stdin.after(1s, "\x03")
  expect main() == 130
}

test "the terminal is put back after SIGTERM" {
  run_as_written()  // If the signal were lost, the program would rightly keep running.
  Signals.after(1s, :term)
  _ = main()
  expect Terminal.mode is :normal and Signals.exit_signal == :term
}

test "it says so if there's no terminal" {
  Terminal.attached = false
  expect main() == 1 and Log.lines.any(line => line.contains("can't use the terminal"))
}

test "it names a log that it can't read" {
  run_as_written()
  Env.arguments = ["gone.log"]
  expect main() == 1 and Log.lines == [`mailtrail: "gone.log": no such file or folder`]
}

test "a compressed log is refused, and not shown as thousands of bad lines" {
  run_as_written()
  Fs.files["mail.log.2.gz"] = [0x1f, 0x8b, 8, 0]
  Env.arguments = ["mail.log", "mail.log.2.gz"]
  expect main() == 1
  expect Log.lines == ["mailtrail: mail.log.2.gz is compressed, so unpack it with gunzip first"]
}

test "a log that's compressed with xz is refused too" {
  run_as_written()
  Fs.files["mail.2"] = [0xfd, '7', 'z', 'X', 'Z', 0, 0, 4]
  Env.arguments = ["mail.log", "mail.2"]
  Stdin.after(1s, "q")
  expect main() == 1
  expect Log.lines == ["mailtrail: mail.2 is compressed, so unpack it with unxz first"]
}

test "each compressor's output is refused with the name of its tool, wherever it's named" (
  rest: List<u8>,
) {
  run_as_written()

  // These are the first bytes that the real tools write.
  (start, tool) = each(
    ("1f8b0800", "gunzip"),
    ("fd377a585a000004", "unxz"),
    ("425a6839314159265359", "bunzip2"),
    ("425a6831314159265359", "bunzip2"),  // by bzip2 -1
    ("425a6839177245385090", "bunzip2"),  // of an empty log
    ("28b52ffd0458", "unzstd"),
    ("502a4d1804000000", "unzstd"),  // by pzstd
  )
  Fs.files["old"] = (codec.from_hex(start) else panic("it's hex")) + rest
  Env.arguments = each<List<Text>>(["old", "mail.log"], ["mail.log", "old"])
  Stdin.after(1s, "q")
  expect main() == 1
  expect Log.lines is [line] and line.ends_with(" is compressed, so unpack it with {tool} first")
}

test "a log whose first line only looks like a signature is still read" {
  run_as_written()
  Fs.files["mail.log"] = copy "{each("BZh", "BZh91 removed", "P*M", "7zXZ")}\n{one_message}".bytes
  loaded = load(cli.read<Options>("mailtrail").files)
  expect loaded.lines.size == 2 and loaded.unreadable.size == 1
}

test "a plain log is read, even if it's named like a compressed one" {
  run_as_written()
  name = each("mail.gz", "mail.xz", "mail.bz2", "mail.zst")
  Fs.files[name] = copy one_message.bytes
  Env.arguments = [name]
  expect load(cli.read<Options>("mailtrail").files).lines.size == 2
}

test "a log with gzip's signature in the middle is still read" {
  run_as_written()
  Fs.files["mail.log"] = concat([one_message.bytes, "\n", [0x1f, 0x8b]])
  loaded = load(cli.read<Options>("mailtrail").files)
  expect loaded.lines.size == 2 and loaded.unreadable.size == 1
}

test "a traditional time gets its year from the computer's clock" {
  run_as_written()
  (days, year) = each((0, 2027), (366, 2028))
  Fs.files["mail.log"] = copy "Sep  4 09:14:02 mail postfix/qmgr[700]: A1: removed".bytes
  Stdin.after(1s, "q")
  with Clock = FakeClock { ms: (today + 24h * days).ms() } { expect main() == 0 }
  expect Stdout.out.contains("{year}-09-04 09:14:02")
}

test "the whole program goes by the computer's clock, to the day" {
  run_as_written()
  log = """
    Jan  9 11:00:00 mail postfix/qmgr[700]: A1: removed
    Jan  9 13:00:00 mail postfix/qmgr[700]: B2: removed
    """
  Fs.files["mail.log"] = copy log.bytes
  Stdin.after(1s, "q")
  with Clock = FakeClock { ms: january_8.ms() } { expect main() == 0 }

  // This plays the output on a terminal emulator, up to where the screen is put back.
  var pane = tui.Pane.new(80, 24, 0)
  _ = pane.push(Stdout.out.cut_bytes("\x1b[?1049l").0)
  shown = pane.frame(0).text()
  expect shown.contains(" 2 messages")
  expect shown.contains("2027-01-09 11:00:00") and shown.contains("2026-01-09 13:00:00")
}

test "it needs at least one log" {
  run_as_written()
  Env.arguments = []
  expect main() == 2
}

test "a file that's named twice is read once" {
  run_as_written()
  Env.arguments = ["mail.log", "./mail.log"]
  expect load(cli.read<Options>("mailtrail").files).lines.size == 2
}

// Writes this many logs. Each has a message of its own, and then a line that can't be read.
fn write_logs(count: Int) -> List<Text> {
  names = List.filled_by(count, index => "mail.log.{index}")
  for index, name in names {
    at = Moment.from_seconds(1_799_139_600 + index)
    Fs.files[name] = copy "{at} A received from=sender{index} to=ann\noops {index}\n".bytes
  }

  names
}

test "every line of every log is loaded once, however many are named, and however often" {
  run_as_written()
  names = write_logs(each(1, 2, 3, 40))
  again = names.map(name => "./{name}")
  Env.arguments = each(names, names.reversed(), names + again, names.flat_map(name => [name, name]))
  loaded = load(cli.read<Options>("mailtrail").files)
  expect loaded.lines.map(line => line.source.location()) == names.map(name => "{name}:1")
  expect loaded.unreadable.map(line => line.source.location()) == names.map(name => "{name}:2")
}

test "of two copies of a log, the one that's named first is read" {
  run_as_written()
  Fs.files["copy.log"] = copy one_message.bytes
  (first, second) = each(("mail.log", "copy.log"), ("copy.log", "mail.log"))
  Env.arguments = [first, second]
  expect load(cli.read<Options>("mailtrail").files).lines.map(line => line.source.location())
    == ["{first}:1", "{first}:2"]
}

test "a backup of a log, whole or cut short, adds nothing to it" {
  run_as_written()
  log = """
    2027-01-04T09:00:00Z A received from=may@aunt.example to=ann@home.example subject=Photos
    2027-01-04T09:00:01Z A deferred to=ann@home.example
    2027-01-04T09:00:01Z A deferred to=ann@home.example
    2027-01-04T09:00:02Z A delivered to=ann@home.example
    2027-01-04T09:00:03Z A removed

    """
  Fs.files["mail.log"] = copy log.bytes
  Fs.files["same.log"] = copy log.bytes
  Fs.files["early.log"] = copy log.cut_text("vered").0.bytes
  Env.arguments = ["early.log", "mail.log", "same.log"]
  loaded = load(cli.read<Options>("mailtrail").files)
  expect loaded.lines.map(line => line.source.location())
    == ["mail.log:1", "mail.log:2", "mail.log:3", "mail.log:4", "mail.log:5"]
  expect loaded.unreadable.is_empty() and not loaded.has_overlap
  expect App(loaded).archive.messages is [photos]
    and photos.outcome() == :delivered
    and photos.recipients.map((_, recipient) => recipient.attempts.size) == [3]
}

// Files that are made of so few pieces often begin alike, and may end partway through a line.
table Piece | text: Str {
  line      | "2027-01-05T09:00:00Z A removed\n"
  later     | "2027-01-05T09:00:01Z A removed\n"
  cut_off   | "2027-01-05T09:00:00Z A rem"
}

test "of any files, just those that no other makes needless are loaded, each of them whole" (
  drawn: List<List<Piece>>,
) {
  run_as_written()
  texts = drawn.first_items(5).map(pieces => pieces.first_items(3).map(one => one.text).join(""))
  if texts.is_empty() { return }
  var names = List<Text>(), wanted = List<Logs>()
  for index, text in texts {
    names.push("{index}.log")
    Fs.files["{index}.log"] = copy text.bytes
    is_repeat = texts[..index].has(text)
    is_beginning = texts.any(other => other.size > text.size and other[..text.size] == text)
    if not is_repeat and not is_beginning {
      wanted.push(logs.read_file("{index}.log", text, today))
    }
  }

  Env.arguments = names
  expect load(cli.read<Options>("mailtrail").files) == merging.merge(wanted)
}

test "the screen has every log's messages and bad lines, and the logs are left as they were" {
  run_as_written()
  Env.arguments = write_logs(5)
  before = copy Fs.files
  Stdin.after(1s, "q")
  expect main() == 0 and Fs.files == before
  for index in 0..5 { expect Stdout.out.contains("sender{index}") }
  expect Stdout.out.contains("5 lines couldn't be read")
}

test "a log that can't be read stops the program, wherever it's named" {
  run_as_written()
  var names = write_logs(3)
  names.insert(each(0..=3), "gone.log")
  Env.arguments = names
  expect main() == 1 and Log.lines == [`mailtrail: "gone.log": no such file or folder`]
}
