import ./logs { Logs }
import ./model { Step }
import ./postfix_model
import ./samples { example, log_of, postfix_example, postfix_log, today }
import ./screens {
  down, escape, frame_after, open_photos, opened, render, rows_after, rows_at_width,
  rows_while_scrolling, selection_after,
}

test "the list has each message once, newest first, with its outcome" {
  expect rows_after(example(), []).join("\n").contains("""
    ? unknown    bob@home.example → may@aunt.example, leo@cousin.example
      1 of 2     2027-01-05 21:05:51  Dinner on Sunday?
    ✓ delivered  ann@home.example → may@aunt.example
      1 of 1     2027-01-05 08:02:19  Re: Photos from the lake
    ✓ delivered  (this server) → may@aunt.example
      1 of 1     2027-01-04 10:49:41  Bounce notice
    ✗ failed     prizes@winner.example → ann@home.example
      0 of 1     2027-01-04 09:31:12  You have WON
    ✓ delivered  school@town.example → bob@home.example
      1 of 1     2027-01-04 09:14:03  Term dates
    ✗ failed     may@aunt.example → ann@home.example, grandpa@oldisp.example
      1 of 2     2027-01-04 09:14:02  Photos from the lake
    ? unknown    (sender not logged) → ann@home.example
      1 of ?     2027-01-04 07:58:10  (its arrival isn't in these logs)
    """)
}

test "Down moves the selection" {
  expect selection_after(example(), [down]).contains("Re: Photos")
}

test "scrolling reaches every message" {
  lines = List.filled_by(50, index => "A received from=sender{index} to=ann")
  seen = rows_while_scrolling(log_of(lines.map(line => line[..])), "", 50)
  for index in 0..50 { expect seen.has("? unknown    sender{index} → ann") }
}

test "a message's row names and counts all of its recipients" {
  log = log_of(["A received from=may to=a,b,c,d,e", "A delivered to=a,b,d,e"])
  expect rows_after(log, [])[2..4]
    == ["? unknown    may → a, b, c, d, e", "  4 of 5     2027-01-05 09:00:00  (no subject)"]
}

test "only a delivery is green, and only a failure is red" {
  expect wording.badge(:delivered).style.color == :green
  expect wording.badge(:failed).style.color == :red
  expect wording.badge(:unknown).style.color == :yellow
}

test "empty logs say so" {
  expect rows_after(log_of([]), []).has("There are no messages in these logs.")
}

test "a subject can't send commands to the terminal" {
  log = log_of(["A received from=may to=ann subject=\x1b[2Jhi"])
  expect frame_after(log, []).text().contains("?[2Jhi")
}

fn heading_after(groups: [Str]) -> Text {
  rows_after(example(), groups)[..2].join(" ").words().list().join(" ")
}

test "the list narrows as an address is typed" {
  expect heading_after(["/grand"]).ends_with("1 of 7 messages Address: grand Outcome: any")
  expect selection_after(example(), ["/grand\r"]).contains("Photos from the lake")
}

test "letters that are shortcuts elsewhere are just letters in the address" {
  rows = rows_after(example(), ["/qo/uQ"])
  expect rows[1].starts_with("Address: qo/uQ ") and rows[2] == "No message matches."
}

test "o goes through the outcomes" {
  expect heading_after(["o"]).ends_with("2 of 7 messages Address: any Outcome: failed")
  expect heading_after(["oo"]).ends_with("2 of 7 messages Address: any Outcome: unknown")
  expect heading_after(["ooo"]).ends_with("3 of 7 messages Address: any Outcome: delivered")
  expect heading_after(["oooo"]) == heading_after([])
}

test "o keeps the address that was typed" {
  expect heading_after(["/may\r"]).ends_with("4 of 7 messages Address: may Outcome: any")
  expect heading_after(["/may\ro"]).ends_with("1 of 7 messages Address: may Outcome: failed")
  expect heading_after(["/may\roo"]).ends_with("1 of 7 messages Address: may Outcome: unknown")
  expect heading_after(["/may\rooo"]).ends_with("2 of 7 messages Address: may Outcome: delivered")
  expect heading_after(["/may\roooo"]) == heading_after(["/may\r"])
}

test "a filtered list shows just the messages that match, and opens the one that's selected" {
  keys = "/may\rooo"
  expect rows_after(example(), [keys])[2..7] == [
    "✓ delivered  ann@home.example → may@aunt.example",
    "  1 of 1     2027-01-05 08:02:19  Re: Photos from the lake",
    "✓ delivered  (this server) → may@aunt.example",
    "  1 of 1     2027-01-04 10:49:41  Bounce notice",
    "1 line couldn't be read, so a history may be incomplete.",
  ]
  expect rows_after(example(), [keys, "\r"])[0].ends_with("Re: Photos from the lake")
  expect rows_after(example(), [keys, down, "\r"])[0].ends_with("Bounce notice")
}

test "Escape drops the address that's being typed, and then the whole filter" {
  expect heading_after(["o/may\r"]).ends_with("1 of 7 messages Address: may Outcome: failed")
  expect heading_after(["o/may", escape]) == heading_after(["o"])
  expect heading_after(["o/may\r", escape]) == heading_after([])
}

test "a message stays selected when the filter changes" {
  expect selection_after(example(), ["o", down, escape]).contains("may@aunt.example → ann")
}

test "an opened message shows each recipient's attempts" {
  expect rows_after(example(), [open_photos]).join("\n").starts_with("""
    ✗ failed     Photos from the lake
      1 of 2     2027-01-04 09:14:02  from may@aunt.example
    ✓ delivered  ann@home.example
        2027-01-04 09:14:04  4F2A1  passed the spam filter → 7B3C9
                                    clean, score 0.4
        2027-01-04 09:14:05  7B3C9  delivered via mailbox
    ✗ failed     grandpa@oldisp.example  the server gave up
        2027-01-04 09:14:04  4F2A1  passed the spam filter → 7B3C9
                                    clean, score 0.4
        2027-01-04 09:14:35  7B3C9  deferred via mx.oldisp.example
                                    connection timed out
        2027-01-04 09:44:40  7B3C9  deferred via mx.oldisp.example
                                    451 4.7.1 greylisted, try again later
        2027-01-04 10:49:41  7B3C9  failed via mx.oldisp.example
                                    552 5.2.2 mailbox is full
    → Bounce notice to may@aunt.example  ✓ delivered
    → Queued as 4F2A1  3 lines, left the queue
    → Renumbered by the spam filter as 7B3C9  7 lines, left the queue
    """)
}

test "at 40 columns, an attempt's text is on the rows under its time and queue number" {
  expect rows_at_width(example(), open_photos, 40)[3..6] == [
    "    2027-01-04 09:14:04  4F2A1",
    "    passed the spam filter → 7B3C9",
    "    clean, score 0.4",
  ]
}

test "at any width, an attempt is beside its time from 60 columns up, and else under it" {
  columns = each(40..=64)
  (event, what) = each(
    ("deferred", "deferred"),
    ("blocked", "blocked as spam"),
    ("failed via=mx", "failed via mx"),
  )

  // Neither a scroll bar nor showing the row alone may move the limit.
  (count, keys) = each((1, "\r"), (40, "\r"), (1, "\r{down}v"))
  attempt = "A {event} to=ann reply=\"try again later\""
  log = log_of(["A received from=may to=ann"] + List.filled(count, attempt[..]))
  start = "    2027-01-05 09:00:01  A"
  expected: List<Text> = if columns < 60 {
    [start, "    {what}", "    try again later"]
  } else {
    ["{start}  {what}", "{" ".repeat(start.size)}  try again later"]
  }

  rows = rows_at_width(log, keys, columns)
  top = rows.find_where(row => row.starts_with(start)) else panic("it shows the attempt")
  expect rows[top..top + expected.size] == expected
}

test "a narrow screen shows all of a long queue number" {
  log = log_of(["4Xk9Tq2Lm7zB1cD received from=may to=ann", "4Xk9Tq2Lm7zB1cD failed to=ann"])
  expect rows_at_width(log, "\r{down}v", 40).any(row => row.ends_with(" 4Xk9Tq2Lm7zB1cD"))
}

test "an attempt is shown with the answer that its line gives" {
  (event, expected) = each(
    ("delivered", "delivered via mx"),
    ("deferred", "deferred via mx"),
    ("failed", "failed via mx"),
    ("blocked", "blocked as spam via mx"),
    ("filtered as=B", "passed the spam filter via mx → B"),
  )
  expect rows_after(log_of(["A received from=may to=ann", "A {event} to=ann via=mx"]), ["\r"])[3]
    == "    2027-01-05 09:00:01  A  {expected}"
}

test "scrolling reaches every recipient of a message, and every one of its lines" {
  names = List.filled_by(40, index => "cousin{index}")
  lines = ["A received from=may to={names.join(",")}"] + names.map(name => "A delivered to={name}")
  log = log_of(lines.map(line => line[..]))
  on_message = rows_while_scrolling(log, "\r", 80)
  for name in names { expect on_message.has("✓ delivered  {name}") }
  on_stay = rows_while_scrolling(log, "\r{down.repeat(80)}\r", 40)
  for number in 1..=41 { expect on_stay.has("mail.log:{number}") }
}

test "a recipient who wasn't reached has the reason beside them" {
  (last_line, expected) = each(
    ("A deferred to=ann", "? unknown    ann  the logs end before an outcome"),
    ("A blocked to=ann", "✗ failed     ann  stopped by the spam filter"),
    ("A removed", "? unknown    ann  it left the queue with no outcome logged"),
  )
  expect rows_after(log_of(["A received from=may to=ann", last_line]), ["\r"]).has(expected)
}

test "a message whose delivery can't be read is unknown, and not failed" {
  log = log_of([
    "A received from=may@aunt.example to=ann@home.example subject=Photos",
    "A delivered to=ann@home.example reply=250 ok",
    "A removed",
  ])
  expect rows_after(log, [each("", "oo")])[2..5] == [
    "? unknown    may@aunt.example → ann@home.example",
    "  0 of 1     2027-01-05 09:00:00  Photos",
    "1 line couldn't be read, so a history may be incomplete.",
  ]
  expect rows_after(log, ["o"])[2] == "No message matches."
  expect rows_after(log, ["\r"])[2]
    == "? unknown    ann@home.example  it left the queue with no outcome logged"
}

test "a recipient who is refused has failed, and one who is dropped is unknown" {
  start = [
    "A received from=may@aunt.example to=ann@home.example,bob@home.example,leo@home.example subject=Photos",
    "A delivered to=ann@home.example",
    "A deferred to=bob@home.example",
  ]
  (unknown, failed) = ("? unknown    ", "✗ failed     ")
  (dropped, waiting) =
    ("it left the queue with no outcome logged", "the logs end before an outcome")
  refusal = "A failed to=leo@home.example"
  (ending, badge, for_bob, for_leo) = each<([Str], Str, Str, Str)>(
    ([refusal, "A removed"], failed, dropped, "the server gave up"),
    (["A removed"], unknown, dropped, dropped),
    ([], unknown, waiting, waiting),
  )
  rows = rows_after(log_of(start + ending), ["\r"])
  expect rows[0] == "{badge}Photos" and rows[1].starts_with("  1 of 3 ")
  expect rows.has("✓ delivered  ann@home.example")
  expect rows.has("{unknown}bob@home.example  {for_bob}")
  expect rows.has("{badge}leo@home.example  {for_leo}")
}

test "only a recipient whose last attempt succeeded counts as reached" {
  last_line = each(
    "A deferred to=bob",
    "A failed to=bob",
    "A blocked to=bob",
    "A filtered to=bob as=B",
    "A removed",
  )
  log = log_of(["A received from=may to=ann,bob", "A delivered to=ann", last_line])
  expect rows_after(log, [])[3].starts_with("  1 of 2 ")
  expect rows_after(log, ["\r"])[1].starts_with("  1 of 2 ")
}

table badge_for(outcome: model.Outcome) -> Str {
  :delivered => "✓ delivered  "
  :failed    => "✗ failed     "
  :unknown   => "? unknown    "
}

table row_for(fate: model.Fate, person: Str) -> Text {
  :delivered | _ => "✓ delivered  {person}"
  :refused   | _ => "✗ failed     {person}  the server gave up"
  :blocked   | _ => "✗ failed     {person}  stopped by the spam filter"
  :dropped   | _ => "? unknown    {person}  it left the queue with no outcome logged"
  :waiting   | _ => "? unknown    {person}  the logs end before an outcome"
}

test "in any log, the screens show the model's outcomes and counts" (drawn: List<Step>) {
  // Four steps make at most eight messages, which all fit on the screen.
  steps = model.readable(drawn).first_items(4)
  listed = rows_after(model.log(steps), [])
  for row, story in model.stories(steps).reversed() {
    reached = story.recipients.count(recipient => recipient.fate is :delivered)
    total = if story.is_start_logged { "{story.recipients.size}" } else { "?" }
    opened = rows_after(model.log(steps), [down.repeat(row), "\r"])
    for heading in [listed[2 + 2 * row..], opened[..]] {
      expect heading[0].starts_with(badge_for(story.outcome))
      expect heading[1].starts_with("  {reached} of {total} ")
    }

    for recipient in story.recipients {
      expect opened.has(row_for(recipient.fate, recipient.person))
    }
  }
}

test "a message whose arrival is missing says why it isn't known to be delivered" {
  rows = rows_after(log_of([each("A delivered to=ann", "A removed")]), ["\r"])
  expect rows[0].starts_with("? unknown") and rows[2].contains("don't list its recipients")
}

test "Enter hides a recipient's attempts, and shows them again" {
  rows = rows_after(example(), [open_photos, "\r"])
  expect rows[2].ends_with("(2 attempts hidden)") and rows[3].contains("grandpa")
  expect rows_after(example(), [open_photos, "\r\r"]) == rows_after(example(), [open_photos])
}

test "each recipient is folded separately" {
  log = log_of(["A received from=may to=ann,bob", "A delivered to=ann,bob"])
  attempt = "    2027-01-05 09:00:01  A  delivered"
  (ann, bob, hidden) = ("✓ delivered  ann", "✓ delivered  bob", "   (1 attempt hidden)")
  expect rows_after(log, ["\r\r"])[2..5] == [ann + hidden, bob, attempt]
  expect rows_after(log, ["\r\r", down, "\r\r"])[2..5] == [ann + hidden, bob, attempt]
}

test "Right and Left do what Enter and Escape do" {
  (right, left) = ("\x1b[C", "\x1b[D")
  keys = each("", "\r{down}")
  expect rows_after(example(), [keys, right]) == rows_after(example(), [keys, "\r"])
  expect rows_after(example(), [keys, each("\r", "u"), left]) == rows_after(example(), [keys])
}

test "Escape goes back to the list as it was" {
  (before, after) = (["o", down], ["o", down, "\r", escape])
  expect rows_after(example(), after) == rows_after(example(), before)
  expect selection_after(example(), after) == selection_after(example(), before)
}

test "Enter does nothing when the list is empty" {
  expect rows_after(example(), ["/nobody\r\r"]).has("No message matches.")
}

test "an attempt opens at its own log line" {
  keys = [open_photos, down.repeat(7), "\r"]
  expect rows_after(example(), keys)[2] == "Queue number 7B3C9: 7 lines, left the queue"
  expect selection_after(example(), keys).starts_with("mail.log:17")
}

test "a queue number's page leaves out the message that reused it" {
  rows = rows_after(example(), [open_photos, down.repeat(9), "\r"])
  expect rows.filter(row => row.starts_with("mail.log"))
    == ["mail.log:3", "mail.log:5", "mail.log:6"]
}

test "a stay's row says how it got its number, and whether it was seen leaving" {
  log = log_of([
    "A received from=may to=ann",
    "A filtered to=ann as=B",
    "B filtered to=ann as=C",
    "B removed",
  ])
  expect rows_after(log, ["\r"])[5..8] == [
    "→ Queued as A  2 lines, not seen leaving",
    "→ Renumbered by the spam filter as B  3 lines, left the queue",
    "→ Renumbered by the spam filter as C  1 line, not seen leaving",
  ]
}

test "the help says where Enter leads" {
  (keys, expected) = each(
    (down.repeat(8), "enter bounce notice"),
    (down.repeat(9), "enter log lines for 4F2A1"),
    (down.repeat(10), "enter log lines for 7B3C9"),
    ("{down.repeat(8)}\r{down.repeat(2)}", "enter original message"),
  )
  expect rows_after(example(), [open_photos, keys]).last() is some(help)
    and help.starts_with(expected)
}

test "a log line that's wider than the screen is shown whole, whether or not it could be read" {
  (event, keys) = each(("received", "\r{down}\r"), ("garbled", "u"))
  line = "A {event} from=may to=ann subject=\"{"so long ".repeat(30)}\""
  shown = rows_after(log_of([line]), [keys]).join(" ")
  expect shown.words().list().join("").contains(line.words().list().join(""))
}

// Returns the words that can be seen after `keys`, by one letter or none, and then holding Down.
fn words_within_reach(log: Logs, keys: Str) -> Set<Text> {
  var app = App(log), session = ui.Session.new((80, 24)), words = Set<Text>()
  session.send_keys(keys)
  _ = render(edit session, edit app)
  var letters: List<Text> = [""]
  for event in session.active_events() {
    if event is :key(:char(letter), _) { letters.push("{letter}") }
  }

  for letter in letters {
    for row in rows_while_scrolling(log, "{keys}{letter}", 60) {
      for word in row.words() { words.add(word) }
    }
  }

  words
}

test "the middle of a log line that's taller than the screen can be read" {
  words = List.filled_by(400, index => "word{index}")
  log = log_of(["A received from=may to=ann subject=\" {words.join(" ")} \"", "A removed"])
  expect words_within_reach(log, "\r{down}\r").has("word200")
}

test "every word can be read, on each kind of row that shows text from the logs" {
  (line, keys) = each(
    ("A received from=may to=LONG", "\r"),
    ("A failed to=ann reply=LONG", "\r{down}"),
    ("A failed to=ann via=LONG", "\r{down}"),
    ("A bounce as=N to=LONG", "{down}\r"),
    ("A filtered as=B to=ann reply=LONG", "\r{down}{down}\r"),
    ("A garbled LONG", "u"),
  )
  words = List.filled_by(each(20, 300), index => "word{index}")
  log = log_of([line.replace("LONG", "\"( {words.join(" ")} )\""), "A removed"])
  seen = words_within_reach(log, keys)
  expect words.first_where(word => not seen.has(word)) is none
}

test "v shows the selected row alone, and Escape or Left goes back to it" {
  on_refusal = "{open_photos}{down.repeat(7)}"
  expect rows_after(example(), [on_refusal, "v"])[2..5].map(row => row.trim()) == [
    "2027-01-04 10:49:41  7B3C9  failed via mx.oldisp.example",
    "552 5.2.2 mailbox is full",
    "1 line couldn't be read, so a history may be incomplete.",
  ]
  and_back = [on_refusal[..], "v", each(escape, "\x1b[D"), down]
  expect selection_after(example(), and_back) == selection_after(example(), [on_refusal, down])
}

test "log lines lead through the spam filter and on to the bounce notice" {
  through_filter = "{open_photos}{down.repeat(9)}\r{down}\r"
  expect rows_after(example(), [through_filter])[2].starts_with("Queue number 7B3C9")
  expect rows_after(example(), [through_filter, down.repeat(5), "\r"])[0]
    == "✓ delivered  Bounce notice"
}

test "the line that began a page doesn't open it again" {
  expect rows_after(example(), [open_photos, down, "\r\r", escape])[2].contains("ann@home.example")
}

test "a message and its bounce notice lead to each other, and Escape retraces the way" {
  to_notice = "{open_photos}{down.repeat(8)}\r"
  expect rows_after(example(), [to_notice]).has("→ It's about: Photos from the lake  ✗ failed")
  expect rows_after(example(), [to_notice, down, down, "\r"])
    == rows_after(example(), [open_photos])
  expect selection_after(example(), [to_notice, escape]).starts_with("→ Bounce notice to may")
}

test "two bounce notices with one number each have their own link" {
  log = log_of([
    "A received from=may to=ann",
    "A bounce as=N to=first",
    "N removed",
    "A bounce as=N to=second",
  ])
  (line, expected) = each((1, "first"), (2, "second"))
  rows = rows_after(log, ["/ann\r\r", down.repeat(3), "\r", down.repeat(line), "\r"])
  expect rows[2].contains(expected)
}

test "each bounce row names its own notice, and opens that one" {
  log = log_of([
    "A received from=may to=ann",
    "A bounce as=N to=first",
    "N failed to=first",
    "N removed",
    "A bounce as=N to=second",
    "N delivered to=second",
  ])
  expect rows_after(log, ["/ann\r\r"])[3..5]
    == ["→ Bounce notice to first  ✗ failed", "→ Bounce notice to second  ✓ delivered"]

  (row, expected) = each((1, "✗ failed     first  the server gave up"), (2, "✓ delivered  second"))
  expect rows_after(log, ["/ann\r\r", down.repeat(row), "\r"])[2] == expected
}

test "a line that couldn't be read is mentioned below every history, and u shows it" {
  keys = each("", open_photos)
  expect rows_after(example(), [keys])
    .has("1 line couldn't be read, so a history may be incomplete.")
  expect rows_after(example(), [keys, "u"])[1..3] == [
    "mail.log:26: its event isn't one that the layout has",
    "  2027-01-05T18:40:00+01:00 mail server reloaded its settings",
  ]
  expect rows_after(example(), [keys, "u", escape]) == rows_after(example(), [keys])
}

test "each unreadable line has its own row, with its file, its number and its reason" {
  noon = "2027-01-05T12:00:00Z"
  first = logs.read_file(
    "a.log",
    "oops\n{noon} A-1 removed\n\n{noon} A lost\n{noon} A removed now",
    today,
  )
  second = logs.read_file(
    "b.log",
    """
      {noon} A failed to=ann to=bob
      {noon} A failed via=mx
      {noon} A failed to=ann,
      {noon} A bounce to=may as=A
      """,
    today,
  )
  log = logs.merge([first, second])
  expect rows_after(log, []).has("8 lines couldn't be read, so a history may be incomplete.")
  expect rows_after(log, ["u"])[1..17] == [
    "a.log:1: it doesn't begin with a time such as 2027-01-05T09:14:02Z",
    "  oops",
    "a.log:2: a queue number has to be letters and digits",
    "  {noon} A-1 removed",
    "a.log:4: its event isn't one that the layout has",
    "  {noon} A lost",
    `a.log:5: a field has to be name=value or name="some words"`,
    "  {noon} A removed now",
    "b.log:1: it has to= twice",
    "  {noon} A failed to=ann to=bob",
    "b.log:2: it needs a value for to=",
    "  {noon} A failed via=mx",
    "b.log:3: its to= has an empty address",
    "  {noon} A failed to=ann,",
    "b.log:4: its as= has to be a new queue number",
    "  {noon} A bounce to=may as=A",
  ]
}

test "scrolling reaches every unreadable line" {
  texts = List.filled_by(50, index => "oops {index}")
  seen = rows_while_scrolling(logs.read_file("a.log", texts.join("\n"), today), "u", 100)
  for text in texts { expect seen.has(text) }
}

test "there's no warning if every line was read" {
  expect not frame_after(log_of(["A removed"]), ["u"]).text().contains("read")
}

test "x lists the other lines, from the list or a history, and they cause no warning" {
  log = postfix_log("09:00:00 smtpd connect from far\n09:00:01 qmgr A1: removed")
  keys = each("", "\r")
  expect rows_after(log, [keys]).last() is some(help) and help.contains("x other lines")
  expect not frame_after(log, [keys]).text().contains("couldn't be read")
  expect rows_after(log, [keys, "x"])[1..3]
    == ["mail.log:1", "  2027-01-04T09:00:00Z mail postfix/smtpd[812]: connect from far"]
  expect rows_after(log, [keys, "x", each(escape, "\x1b[D")]) == rows_after(log, [keys])
  expect rows_after(log, ["/x"])[1].starts_with("Address: x ")
}

test "x isn't offered if there are no other lines" {
  expect not frame_after(example(), []).text().contains("other lines")
  expect rows_after(example(), ["x"]) == rows_after(example(), [])
}

test "scrolling reaches every one of the other lines" {
  log = postfix_log("09:00:00 anvil statistics: none\n".repeat(50))
  seen = rows_while_scrolling(log, "x", 100)
  for number in 1..=50 { expect seen.has("mail.log:{number}") }
}

test "x lists the Postfix example's other lines" {
  rows = opened(logs.read_file("mail.log", postfix_example, today), "x")
  expect rows.filter(row => row.starts_with("mail.log"))
    == ["mail.log:1", "mail.log:8", "mail.log:14", "mail.log:15"]
}

test "no keys or clicks break a screen of any size" (
  choices: List<u8>,
  columns: u8,
  rows: u8,
  drawn: List<Step>,
  drawn_for_postfix: List<postfix_model.Step>,
) {
  log = match each(0..4) {
    0 => example()
    1 => model.log(model.readable(drawn))
    2 => logs.read_file("mail.log", postfix_example, today)
    else => postfix_model.log(postfix_model.readable(drawn_for_postfix))
  }

  var app = App(log), session = ui.Session.new((Int(columns), Int(rows % 50)))
  _ = render(edit session, edit app)
  for choice in choices.first_items(40) {
    events = session.active_events().filter(event => event is not :key(:char('q'), _))
    session.send_event(events[choice % events.size])
    _ = render(edit session, edit app)
    expect app.selected < max(app.listed.size, 1)
    expect not app.is_typing or (app.pages.is_empty() and app.aside is none)
  }
}
