// Types into the built program, PROGRAM, on a terminal of its own, and checks what it draws.
//
// It finds one bounced message among a million log lines, with two backups of them named too, and
// then among a million of Postfix's, with each kind of time. Whole screens are tested in src/.
import exec
import io
import net
import settings
import tasks
import time
import extra/tui

// Plays the program's output on `screen`, which is a terminal emulator, until that shows `text`.
fn wait_for(terminal: net.Conn, edit screen: tui.Pane, text: Str) {
  while not screen.frame(0).text().contains(text) {
    output = tasks.limit_waits(60s, () => terminal.next()) catch _ { none }
    _ = screen.push(output else panic("it didn't show {text}, but {screen.frame(0).text()}"))
  }
}

const bounced = """
  2027-01-05T09:00:00Z A1 received from=may@far.example to=grandpa@old.example subject=Photos
  2027-01-05T09:00:01Z A1 filtered to=grandpa@old.example as=B1
  2027-01-05T09:00:01Z A1 removed
  2027-01-05T09:00:02Z B1 failed to=grandpa@old.example reply="mailbox is full"
  2027-01-05T09:00:02Z B1 bounce as=C1 to=may@far.example
  2027-01-05T09:00:02Z B1 removed
  """

// Later mail, which reuses the bounced message's numbers thousands of times.
fn busy_log() -> Text {
  var log = ""
  for index in 0..200_000 {
    at = Moment.from_seconds(1_800_000_000 + index)
    (first, second) = ("A{index % 97}", "B{index % 89}")
    log.add("{at} {first} received from=shop{index}@far.example to=ann@home.example\n")
    log.add("{at} {first} filtered to=ann@home.example as={second}\n{at} {first} removed\n")
    log.add("{at} {second} delivered to=ann@home.example\n{at} {second} removed\n")
  }

  log
}

const bounced_by_postfix = """
  2027-01-05T09:00:00Z mail postfix/qmgr[700]: A1: from=<may@far.example>, size=900, nrcpt=2
  2027-01-05T09:00:01Z mail postfix/smtp[817]: A1: to=<grandpa@old.example>, relay=mx, status=bounced (mailbox is full)
  2027-01-05T09:00:02Z mail postfix/qmgr[700]: A1: removed

  """

fn traditional(at: Moment) -> Text {
  date = time.date(at)
  day = "{date.day}".pad_start(2)
  "{time.month_names[date.month - 1][..3]} {day} {time.format(at)[11..19]}"
}

// Each message's copy is delivered before the filter's line names it.
fn busy_postfix_log(write_time: fn(Moment) -> Text) -> Text {
  var log = Text(bounced_by_postfix)
  for index in 0..100_000 {
    start = "{write_time(Moment.from_seconds(1_800_000_000 + index))} mail postfix/smtp[817]:"
    (first, second) = ("{start} A{index % 97}:", "{start} B{index % 89}:")
    count = "from=<shop{index}@far.example>, size=900, nrcpt=1 (queue active)"
    log.add("{start} connect from far.example\n{first} client=far.example[192.0.2.7]\n")
    log.add("{first} message-id=<{index}@far.example>\n{first} {count}\n")
    log.add("{second} client=localhost[::1]\n{second} {count}\n")
    log.add("{second} to=<ann@home.example>, relay=local, status=sent (delivered to mailbox)\n")
    log.add("{second} removed\n{first} to=<ann@home.example>, relay=localhost[::1]:10024, ")
    log.add("status=sent (250 Ok: queued as B{index % 89})\n{first} removed\n")
  }

  log
}

fn on_terminal() -> exec.Start {
  exec.Start {
    input: :terminal,
    output: :terminal,
    rows: 24,
    columns: 80,
    input_permit: exec.any_input(),
  }
}

fn main() {
  find_among_own_lines()
  find_among_postfix_lines(busy_postfix_log(at => "{at}"))
  find_among_postfix_lines(busy_postfix_log(traditional))
}

fn find_among_own_lines() {
  program = settings.program("PROGRAM") else panic("PROGRAM isn't set")
  log = busy_log()
  io.save("mail.log", log)
  io.save("same.log", log)
  io.save("early.log", log.first_bytes(log.size - 100))
  io.save("mail.log.1", bounced)
  :started(child) = exec.start("{program} early.log mail.log same.log mail.log.1", on_terminal())
    else panic("it didn't start")
  terminal = Exec.stream(child, :input) else panic("it has no terminal")
  var screen = tui.Pane.new(80, 24, 0)
  wait_for(terminal, edit screen, "200,002 messages")
  if screen.frame(0).text().contains("overlap") { panic("a backup caused a warning") }
  terminal.add("ooo".bytes)
  wait_for(terminal, edit screen, "200,000 of 200,002 messages")
  terminal.add("oo".bytes)
  wait_for(terminal, edit screen, "1 of 200,002 messages")
  terminal.add("\r".bytes)
  wait_for(terminal, edit screen, "mailbox is full")
  wait_for(terminal, edit screen, "Bounce notice to may@far.example  ? unknown")
  terminal.add("q".bytes)

  // Read to the end, since it can't end while the terminal's buffer is full.
  while tasks.limit_waits(60s, () => terminal.next()) is not none {}
  if not exec.wait_for_end(child) is :exited(0) { panic("it didn't end cleanly") }
}

fn find_among_postfix_lines(log: Str) {
  program = settings.program("PROGRAM") else panic("PROGRAM isn't set")
  io.save("postfix.log", log)
  :started(child) = exec.start("{program} postfix.log", on_terminal()) else panic("it didn't start")
  terminal = Exec.stream(child, :input) else panic("it has no terminal")
  var screen = tui.Pane.new(80, 24, 0)
  wait_for(terminal, edit screen, "100,001 messages")
  terminal.add("ooo".bytes)
  wait_for(terminal, edit screen, "100,000 of 100,001 messages")
  terminal.add("oo\r".bytes)
  wait_for(terminal, edit screen, "mailbox is full")
  wait_for(terminal, edit screen, "1 more, not named in these logs")
  terminal.add("x".bytes)
  wait_for(terminal, edit screen, "connect from far.example")
  terminal.add("q".bytes)
  while tasks.limit_waits(60s, () => terminal.next()) is not none {}
  if not exec.wait_for_end(child) is :exited(0) { panic("it didn't end cleanly") }
}
