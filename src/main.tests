// These tests run the real main on a fake terminal. Time is simulated, so waiting takes no time.
import sockets { FakeSignals }
import system { FakeDisk, FakeEnv, FakeLog, FakeStdin, FakeStdout }
import unix { FakeTerminal }

const one_message = """
  2027-01-05T09:00:00Z A1 received from=may@far.example to=ann@home.example
  2027-01-05T09:00:01Z A1 delivered to=ann@home.example
  """

fn disk_with_log() -> FakeDisk {
  var disk = FakeDisk.new()
  disk.files["mail.log"] = copy one_message.bytes
  disk
}

with Env = FakeEnv { vars: Map(), arguments: ["mail.log"] },
  Fs, Disk, FileInfo = disk_with_log(),
  Log = FakeLog.new(),
  Signals = FakeSignals.new(),
  Stdin = FakeStdin { input: [], stays_open: true },
  Stdout, Console = FakeStdout.new(),
  Terminal = FakeTerminal.new()

test "q quits, and the terminal is put back" {
  run_as_written()  // If the q were lost, the program would rightly keep running.
  Stdin.after(1s, "q")
  expect main() == 0 and Terminal.mode is :normal
  expect Stdout.out.contains("may@far.example")
}

test "Ctrl-C isn't a success" {
  run_as_written()
  Stdin.after(1s, "\x03")
  expect main() == 130
}

test "the terminal is put back after SIGTERM" {
  run_as_written()  // If the signal were lost, the program would rightly keep running.
  Signals.after(1s, :term)
  _ = main()
  expect Terminal.mode is :normal and Signals.exit_signal == :term
}

test "it says so if there's no terminal" {
  Terminal.attached = false
  expect main() == 1 and Log.lines.any(line => line.contains("can't use the terminal"))
}

test "it names a log that it can't read" {
  run_as_written()
  Env.arguments = ["gone.log"]
  expect main() == 1 and Log.lines == [`mailtrail: "gone.log": no such file or folder`]
}

test "a compressed log is refused, and not shown as thousands of bad lines" {
  run_as_written()
  Fs.files["mail.log.2.gz"] = [0x1f, 0x8b, 8, 0]
  Env.arguments = ["mail.log", "mail.log.2.gz"]
  expect main() == 1
  expect Log.lines == [`mailtrail: "mail.log.2.gz" is compressed, so unpack it with gunzip first`]
}

test "it needs at least one log" {
  run_as_written()
  Env.arguments = []
  expect main() == 2
}

test "a file that's named twice is read once" {
  run_as_written()
  Env.arguments = ["mail.log", "./mail.log"]
  expect load(cli.read<Options>("mailtrail").files).lines.size == 2
}
