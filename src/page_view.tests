import ./logs { Logs }
import ./samples { example, log_of }
import ./screens {
  down, escape, open_photos, render, rows_after, rows_at_width, rows_while_scrolling,
  selection_after,
}

// Returns the words that can be seen after `keys`, by one letter or none, and then holding Down.
fn words_within_reach(log: Logs, keys: Str) -> Set<Text> {
  var app = App(log), session = ui.Session.new((80, 24)), words = Set<Text>()
  session.send_keys(keys)
  _ = render(edit session, edit app)
  var letters: List<Text> = [""]
  for event in session.active_events() {
    if event is :key(:char(letter), _) { letters.push("{letter}") }
  }

  for letter in letters {
    for row in rows_while_scrolling(log, "{keys}{letter}", 60) {
      for word in row.words() { words.add(word) }
    }
  }

  words
}

// ---- Recipients and attempts ----

test "an opened message shows each recipient's attempts" {
  expect rows_after(example(), [open_photos]).join("\n").starts_with("""
    ✗ failed     Photos from the lake
      1 of 2     2027-01-04 09:14:02  from may@aunt.example
    ✓ delivered  ann@home.example
        2027-01-04 09:14:04  4F2A1  passed the spam filter → 7B3C9
                                    clean, score 0.4
        2027-01-04 09:14:05  7B3C9  delivered via mailbox
    ✗ failed     grandpa@oldisp.example  the server gave up
        2027-01-04 09:14:04  4F2A1  passed the spam filter → 7B3C9
                                    clean, score 0.4
        2027-01-04 09:14:35  7B3C9  deferred via mx.oldisp.example
                                    connection timed out
        2027-01-04 09:44:40  7B3C9  deferred via mx.oldisp.example
                                    451 4.7.1 greylisted, try again later
        2027-01-04 10:49:41  7B3C9  failed via mx.oldisp.example
                                    552 5.2.2 mailbox is full
    → Bounce notice to may@aunt.example  ✓ delivered
    → Queued as 4F2A1  3 lines, left the queue
    → Renumbered by the spam filter as 7B3C9  7 lines, left the queue
    """)
}

test "an attempt is shown with the answer that its line gives" {
  (event, expected) = each(
    ("delivered", "delivered via mx"),
    ("deferred", "deferred via mx"),
    ("failed", "failed via mx"),
    ("blocked", "blocked as spam via mx"),
    ("filtered as=B", "passed the spam filter via mx → B"),
  )
  expect rows_after(log_of(["A received from=may to=ann", "A {event} to=ann via=mx"]), ["\r"])[3]
    == "    2027-01-05 09:00:01  A  {expected}"
}

test "a recipient who wasn't reached has the reason beside them" {
  (last_line, expected) = each(
    ("A deferred to=ann", "? unknown    ann  the logs end before an outcome"),
    ("A blocked to=ann", "✗ failed     ann  stopped by the spam filter"),
    ("A removed", "? unknown    ann  it left the queue with no outcome logged"),
  )
  expect rows_after(log_of(["A received from=may to=ann", last_line]), ["\r"]).has(expected)
}

test "a recipient who is refused has failed, and one who is dropped is unknown" {
  start = [
    "A received from=may@aunt.example to=ann@home.example,bob@home.example,leo@home.example subject=Photos",
    "A delivered to=ann@home.example",
    "A deferred to=bob@home.example",
  ]
  (unknown, failed) = ("? unknown    ", "✗ failed     ")
  (dropped, waiting) =
    ("it left the queue with no outcome logged", "the logs end before an outcome")
  refusal = "A failed to=leo@home.example"
  (ending, badge, for_bob, for_leo) = each<([Str], Str, Str, Str)>(
    ([refusal, "A removed"], failed, dropped, "the server gave up"),
    (["A removed"], unknown, dropped, dropped),
    ([], unknown, waiting, waiting),
  )
  rows = rows_after(log_of(start + ending), ["\r"])
  expect rows[0] == "{badge}Photos" and rows[1].starts_with("  1 of 3 ")
  expect rows.has("✓ delivered  ann@home.example")
  expect rows.has("{unknown}bob@home.example  {for_bob}")
  expect rows.has("{badge}leo@home.example  {for_leo}")
}

test "only a recipient whose last attempt succeeded counts as reached" {
  last_line = each(
    "A deferred to=bob",
    "A failed to=bob",
    "A blocked to=bob",
    "A filtered to=bob as=B",
    "A removed",
  )
  log = log_of(["A received from=may to=ann,bob", "A delivered to=ann", last_line])
  expect rows_after(log, [])[3].starts_with("  1 of 2 ")
  expect rows_after(log, ["\r"])[1].starts_with("  1 of 2 ")
}

test "a message whose arrival is missing says why it isn't known to be delivered" {
  rows = rows_after(log_of([each("A delivered to=ann", "A removed")]), ["\r"])
  expect rows[0].starts_with("? unknown") and rows[2].contains("don't list its recipients")
}

test "Enter hides a recipient's attempts, and shows them again" {
  rows = rows_after(example(), [open_photos, "\r"])
  expect rows[2].ends_with("(2 attempts hidden)") and rows[3].contains("grandpa")
  expect rows_after(example(), [open_photos, "\r\r"]) == rows_after(example(), [open_photos])
}

test "each recipient is folded separately" {
  log = log_of(["A received from=may to=ann,bob", "A delivered to=ann,bob"])
  attempt = "    2027-01-05 09:00:01  A  delivered"
  (ann, bob, hidden) = ("✓ delivered  ann", "✓ delivered  bob", "   (1 attempt hidden)")
  expect rows_after(log, ["\r\r"])[2..5] == [ann + hidden, bob, attempt]
  expect rows_after(log, ["\r\r", down, "\r\r"])[2..5] == [ann + hidden, bob, attempt]
}

// ---- Narrow screens and long rows ----

test "at 40 columns, an attempt's text is on the rows under its time and queue number" {
  expect rows_at_width(example(), open_photos, 40)[3..6] == [
    "    2027-01-04 09:14:04  4F2A1",
    "    passed the spam filter → 7B3C9",
    "    clean, score 0.4",
  ]
}

test "at any width, an attempt is beside its time from 60 columns up, and else under it" {
  columns = each(40..=64)
  (event, what) = each(
    ("deferred", "deferred"),
    ("blocked", "blocked as spam"),
    ("failed via=mx", "failed via mx"),
  )

  // Neither a scroll bar nor showing the row alone may move the limit.
  (count, keys) = each((1, "\r"), (40, "\r"), (1, "\r{down}v"))
  attempt = "A {event} to=ann reply=\"try again later\""
  log = log_of(["A received from=may to=ann"] + List.filled(count, attempt[..]))
  start = "    2027-01-05 09:00:01  A"
  expected: List<Text> = if columns < 60 {
    [start, "    {what}", "    try again later"]
  } else {
    ["{start}  {what}", "{" ".repeat(start.size)}  try again later"]
  }

  rows = rows_at_width(log, keys, columns)
  top = rows.find_where(row => row.starts_with(start)) else panic("it shows the attempt")
  expect rows[top..top + expected.size] == expected
}

test "a narrow screen shows all of a long queue number" {
  log = log_of(["4Xk9Tq2Lm7zB1cD received from=may to=ann", "4Xk9Tq2Lm7zB1cD failed to=ann"])
  expect rows_at_width(log, "\r{down}v", 40).any(row => row.ends_with(" 4Xk9Tq2Lm7zB1cD"))
}

test "scrolling reaches every recipient of a message, and every one of its lines" {
  names = List.filled_by(40, index => "cousin{index}")
  lines = ["A received from=may to={names.join(",")}"] + names.map(name => "A delivered to={name}")
  log = log_of(lines.map(line => line[..]))
  on_message = rows_while_scrolling(log, "\r", 80)
  for name in names { expect on_message.has("✓ delivered  {name}") }
  on_stay = rows_while_scrolling(log, "\r{down.repeat(80)}\r", 40)
  for number in 1..=41 { expect on_stay.has("mail.log:{number}") }
}

test "a log line that's wider than the screen is shown whole, whether or not it could be read" {
  (event, keys) = each(("received", "\r{down}\r"), ("garbled", "u"))
  line = "A {event} from=may to=ann subject=\"{"so long ".repeat(30)}\""
  shown = rows_after(log_of([line]), [keys]).join(" ")
  expect shown.words().list().join("").contains(line.words().list().join(""))
}

test "the middle of a log line that's taller than the screen can be read" {
  words = List.filled_by(400, index => "word{index}")
  log = log_of(["A received from=may to=ann subject=\" {words.join(" ")} \"", "A removed"])
  expect words_within_reach(log, "\r{down}\r").has("word200")
}

test "every word can be read, on each kind of row that shows text from the logs" {
  (line, keys) = each(
    ("A received from=may to=LONG", "\r"),
    ("A failed to=ann reply=LONG", "\r{down}"),
    ("A failed to=ann via=LONG", "\r{down}"),
    ("A bounce as=N to=LONG", "{down}\r"),
    ("A filtered as=B to=ann reply=LONG", "\r{down}{down}\r"),
    ("A garbled LONG", "u"),
  )
  words = List.filled_by(each(20, 300), index => "word{index}")
  log = log_of([line.replace("LONG", "\"( {words.join(" ")} )\""), "A removed"])
  seen = words_within_reach(log, keys)
  expect words.first_where(word => not seen.has(word)) is none
}

test "v shows the selected row alone, and Escape or Left goes back to it" {
  on_refusal = "{open_photos}{down.repeat(7)}"
  expect rows_after(example(), [on_refusal, "v"])[2..5].map(row => row.trim()) == [
    "2027-01-04 10:49:41  7B3C9  failed via mx.oldisp.example",
    "552 5.2.2 mailbox is full",
    "1 line couldn't be read, so a history may be incomplete.",
  ]
  and_back = [on_refusal[..], "v", each(escape, "\x1b[D"), down]
  expect selection_after(example(), and_back) == selection_after(example(), [on_refusal, down])
}

// ---- Links, and going back ----

test "Right and Left do what Enter and Escape do" {
  (right, left) = ("\x1b[C", "\x1b[D")
  keys = each("", "\r{down}")
  expect rows_after(example(), [keys, right]) == rows_after(example(), [keys, "\r"])
  expect rows_after(example(), [keys, each("\r", "u"), left]) == rows_after(example(), [keys])
}

test "Escape goes back to the list as it was" {
  (before, after) = (["o", down], ["o", down, "\r", escape])
  expect rows_after(example(), after) == rows_after(example(), before)
  expect selection_after(example(), after) == selection_after(example(), before)
}

test "Enter does nothing when the list is empty" {
  expect rows_after(example(), ["/nobody\r\r"]).has("No message matches.")
}

test "an attempt opens at its own log line" {
  keys = [open_photos, down.repeat(7), "\r"]
  expect rows_after(example(), keys)[2] == "Queue number 7B3C9: 7 lines, left the queue"
  expect selection_after(example(), keys).starts_with("mail.log:17")
}

test "a queue number's page leaves out the message that reused it" {
  rows = rows_after(example(), [open_photos, down.repeat(9), "\r"])
  expect rows.filter(row => row.starts_with("mail.log"))
    == ["mail.log:3", "mail.log:5", "mail.log:6"]
}

test "a stay's row says how it got its number, and whether it was seen leaving" {
  log = log_of([
    "A received from=may to=ann",
    "A filtered to=ann as=B",
    "B filtered to=ann as=C",
    "B removed",
  ])
  expect rows_after(log, ["\r"])[5..8] == [
    "→ Queued as A  2 lines, not seen leaving",
    "→ Renumbered by the spam filter as B  3 lines, left the queue",
    "→ Renumbered by the spam filter as C  1 line, not seen leaving",
  ]
}

test "the help says where Enter leads" {
  (keys, expected) = each(
    (down.repeat(8), "enter bounce notice"),
    (down.repeat(9), "enter log lines for 4F2A1"),
    (down.repeat(10), "enter log lines for 7B3C9"),
    ("{down.repeat(8)}\r{down.repeat(2)}", "enter original message"),
  )
  expect rows_after(example(), [open_photos, keys]).last() is some(help)
    and help.starts_with(expected)
}

test "log lines lead through the spam filter and on to the bounce notice" {
  through_filter = "{open_photos}{down.repeat(9)}\r{down}\r"
  expect rows_after(example(), [through_filter])[2].starts_with("Queue number 7B3C9")
  expect rows_after(example(), [through_filter, down.repeat(5), "\r"])[0]
    == "✓ delivered  Bounce notice"
}

test "the line that began a page doesn't open it again" {
  expect rows_after(example(), [open_photos, down, "\r\r", escape])[2].contains("ann@home.example")
}

test "a message and its bounce notice lead to each other, and Escape retraces the way" {
  to_notice = "{open_photos}{down.repeat(8)}\r"
  expect rows_after(example(), [to_notice]).has("→ It's about: Photos from the lake  ✗ failed")
  expect rows_after(example(), [to_notice, down, down, "\r"])
    == rows_after(example(), [open_photos])
  expect selection_after(example(), [to_notice, escape]).starts_with("→ Bounce notice to may")
}

test "two bounce notices with one number each have their own link" {
  log = log_of([
    "A received from=may to=ann",
    "A bounce as=N to=first",
    "N removed",
    "A bounce as=N to=second",
  ])
  (line, expected) = each((1, "first"), (2, "second"))
  rows = rows_after(log, ["/ann\r\r", down.repeat(3), "\r", down.repeat(line), "\r"])
  expect rows[2].contains(expected)
}

test "each bounce row names its own notice, and opens that one" {
  log = log_of([
    "A received from=may to=ann",
    "A bounce as=N to=first",
    "N failed to=first",
    "N removed",
    "A bounce as=N to=second",
    "N delivered to=second",
  ])
  expect rows_after(log, ["/ann\r\r"])[3..5]
    == ["→ Bounce notice to first  ✗ failed", "→ Bounce notice to second  ✓ delivered"]

  (row, expected) = each((1, "✗ failed     first  the server gave up"), (2, "✓ delivered  second"))
  expect rows_after(log, ["/ann\r\r", down.repeat(row), "\r"])[2] == expected
}
