import ./postfix_model
import ./samples { locations, postfix_example, readings, today }

test "a line that can't be read is kept with its place, and the rest are still read" {
  logs =
    read_file("a", "oops\r\n \r\n2027-01-05T12:00:00Z A1 removed\r\n2027-01-05T12:00:01Z A", today)
  expect locations(logs) == ["a:3"]
  expect logs.unreadable.map(line => (line.source.location(), line.problem))
    == [("a:1", :bad_time), ("a:4", :unknown_event)]
}

test "a byte-order mark or a byte that isn't UTF-8 loses no line" {
  start = "\u{feff}2027-01-05T12:00:00Z A1 received from=a to=b subject=caf"
  expect read_file("a", concat([start.bytes, [0xe9]]), today).lines is [line]
    and line.entry.event is :received(envelope)
    and envelope.subject == "caf\u{fffd}"
}

test "no kind of odd line is skipped, or hides or renumbers the lines after it" {
  odd = each(
    "# a comment",
    "\x00\x00\x00",
    "\x1a",
    "one\rtwo",
    "\u{feff}oops",
    "long ".repeat(20_000),
  )
  logs = read_file("a", "\n \u{feff}\n{odd}\n2027-01-05T12:00:00Z A1 removed", today)
  expect logs.unreadable.map(line => (line.source.location(), line.source.text)) == [("a:3", odd)]
  expect locations(logs) == ["a:4"]
}

test "a time with no year is unreadable in the program's own layout" {
  logs = read_file("a", "Jan  4 09:00:00 A1 removed", today)
  expect logs.lines.is_empty() and logs.others.is_empty()
  expect logs.unreadable is [line] and line.problem is :bad_time
}

test "whichever way each line's time is written, the log is read the same" (
  drawn: List<(postfix_model.Step, Bool)>,
  noise: Text,
) {
  var with_years = "", mixed = ""
  for at, (step, is_traditional) in drawn.first_items(30) {
    clock = "09:00:{at.zero_pad(2)}"
    odd = noise.replace("\n", " ")
    for rest in [
      "mail postfix/smtp[812]: {step.text()}",
      "Jan\tpostfix:  {step.text()}{odd}",
      "09:00:00 dovecot: {odd}",
    ] {
      with_years.add("2027-09-04T{clock}Z {rest}\n")
      mixed.add(
        if is_traditional { "Sep  4 {clock} {rest}\n" } else { "2027-09-04T{clock}Z {rest}\n" }
      )
    }
  }

  expect readings(read_file("a", mixed, today)) == readings(read_file("a", with_years, today))
}

test "a log whose times all have a year is read the same on any day" (now: Moment) {
  log = concat([postfix_example, "2027-12-31T09:00:00Z A removed\n2028-02-29T09:00:00Z a b: c\n"])
  expect read_file("a", log, now) == read_file("a", log, today)
}
