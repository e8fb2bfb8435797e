import ./merging
import ./model { Step }
import ./postfix_model
import ./samples { example, log_of, postfix_example, postfix_log, today }
import ./screens {
  down, escape, frame_after, open_photos, opened, render, rows_after, rows_while_scrolling,
}

// ---- Lines that couldn't be read ----

test "a line that couldn't be read is mentioned below every history, and u shows it" {
  keys = each("", open_photos)
  expect rows_after(example(), [keys])
    .has("1 line couldn't be read, so a history may be incomplete.")
  expect rows_after(example(), [keys, "u"])[1..3] == [
    "mail.log:26: its event isn't one that the layout has",
    "  2027-01-05T18:40:00+01:00 mail server reloaded its settings",
  ]
  expect rows_after(example(), [keys, "u", escape]) == rows_after(example(), [keys])
}

test "each unreadable line has its own row, with its file, its number and its reason" {
  noon = "2027-01-05T12:00:00Z"
  first = logs.read_file(
    "a.log",
    "oops\n{noon} A-1 removed\n\n{noon} A lost\n{noon} A removed now",
    today,
  )
  second = logs.read_file(
    "b.log",
    """
      {noon} A failed to=ann to=bob
      {noon} A failed via=mx
      {noon} A failed to=ann,
      {noon} A bounce to=may as=A
      """,
    today,
  )
  log = merging.merge([first, second])
  expect rows_after(log, []).has("8 lines couldn't be read, so a history may be incomplete.")
  expect rows_after(log, ["u"])[1..17] == [
    "a.log:1: it doesn't begin with a time such as 2027-01-05T09:14:02Z",
    "  oops",
    "a.log:2: a queue number has to be letters and digits",
    "  {noon} A-1 removed",
    "a.log:4: its event isn't one that the layout has",
    "  {noon} A lost",
    `a.log:5: a field has to be name=value or name="some words"`,
    "  {noon} A removed now",
    "b.log:1: it has to= twice",
    "  {noon} A failed to=ann to=bob",
    "b.log:2: it needs a value for to=",
    "  {noon} A failed via=mx",
    "b.log:3: its to= has an empty address",
    "  {noon} A failed to=ann,",
    "b.log:4: its as= has to be a new queue number",
    "  {noon} A bounce to=may as=A",
  ]
}

test "scrolling reaches every unreadable line" {
  texts = List.filled_by(50, index => "oops {index}")
  seen = rows_while_scrolling(logs.read_file("a.log", texts.join("\n"), today), "u", 100)
  for text in texts { expect seen.has(text) }
}

test "there's no warning if every line was read" {
  expect not frame_after(log_of(["A removed"]), ["u"]).text().contains("read")
}

test "a message whose delivery can't be read is unknown, and not failed" {
  log = log_of([
    "A received from=may@aunt.example to=ann@home.example subject=Photos",
    "A delivered to=ann@home.example reply=250 ok",
    "A removed",
  ])
  expect rows_after(log, [each("", "oo")])[2..5] == [
    "? unknown    may@aunt.example → ann@home.example",
    "  0 of 1     2027-01-05 09:00:00  Photos",
    "1 line couldn't be read, so a history may be incomplete.",
  ]
  expect rows_after(log, ["o"])[2] == "No message matches."
  expect rows_after(log, ["\r"])[2]
    == "? unknown    ann@home.example  it left the queue with no outcome logged"
}

// ---- Lines that are about no message ----

test "x lists the other lines, from the list or a history, and they cause no warning" {
  log = postfix_log("09:00:00 smtpd connect from far\n09:00:01 qmgr A1: removed")
  keys = each("", "\r")
  expect rows_after(log, [keys]).last() is some(help) and help.contains("x other lines")
  expect not frame_after(log, [keys]).text().contains("couldn't be read")
  expect rows_after(log, [keys, "x"])[1..3]
    == ["mail.log:1", "  2027-01-04T09:00:00Z mail postfix/smtpd[812]: connect from far"]
  expect rows_after(log, [keys, "x", each(escape, "\x1b[D")]) == rows_after(log, [keys])
  expect rows_after(log, ["/x"])[1].starts_with("Address: x ")
}

test "x isn't offered if there are no other lines" {
  expect not frame_after(example(), []).text().contains("other lines")
  expect rows_after(example(), ["x"]) == rows_after(example(), [])
}

test "scrolling reaches every one of the other lines" {
  log = postfix_log("09:00:00 anvil statistics: none\n".repeat(50))
  seen = rows_while_scrolling(log, "x", 100)
  for number in 1..=50 { expect seen.has("mail.log:{number}") }
}

test "x lists the Postfix example's other lines" {
  rows = opened(logs.read_file("mail.log", postfix_example, today), "x")
  expect rows.filter(row => row.starts_with("mail.log"))
    == ["mail.log:1", "mail.log:8", "mail.log:14", "mail.log:15"]
}

// ---- Generated logs ----

table badge_for(outcome: model.Outcome) -> Str {
  :delivered => "✓ delivered  "
  :failed    => "✗ failed     "
  :unknown   => "? unknown    "
}

table row_for(fate: model.Fate, person: Str) -> Text {
  :delivered | _ => "✓ delivered  {person}"
  :given_up  | _ => "✗ failed     {person}  the server gave up"
  :blocked   | _ => "✗ failed     {person}  stopped by the spam filter"
  :dropped   | _ => "? unknown    {person}  it left the queue with no outcome logged"
  :waiting   | _ => "? unknown    {person}  the logs end before an outcome"
}

test "in any log, the screens show the model's outcomes and counts" (drawn: List<Step>) {
  // Four steps make at most eight messages, which all fit on the screen.
  steps = model.readable(drawn).first_items(4)
  listed = rows_after(model.log(steps), [])
  for row, story in model.stories(steps).reversed() {
    reached = story.recipients.count(recipient => recipient.fate is :delivered)
    total = if story.is_start_logged { "{story.recipients.size}" } else { "?" }
    opened = rows_after(model.log(steps), [down.repeat(row), "\r"])
    for heading in [listed[2 + 2 * row..], opened[..]] {
      expect heading[0].starts_with(badge_for(story.outcome))
      expect heading[1].starts_with("  {reached} of {total} ")
    }

    for recipient in story.recipients {
      expect opened.has(row_for(recipient.fate, recipient.person))
    }
  }
}

test "no keys or clicks break a screen of any size" (
  choices: List<u8>,
  columns: u8,
  rows: u8,
  drawn: List<Step>,
  drawn_for_postfix: List<postfix_model.Step>,
) {
  log = match each(0..4) {
    0 => example()
    1 => model.log(model.readable(drawn))
    2 => logs.read_file("mail.log", postfix_example, today)
    else => postfix_model.log(postfix_model.readable(drawn_for_postfix))
  }

  var app = App(log), session = ui.Session.new((Int(columns), Int(rows % 50)))
  _ = render(edit session, edit app)
  for choice in choices.first_items(40) {
    events = session.active_events().filter(event => event is not :key(:char('q'), _))
    session.send_event(events[choice % events.size])
    _ = render(edit session, edit app)
    expect app.selected < max(app.listed.size, 1)
    expect not app.is_typing or (app.pages.is_empty() and app.aside is none)
  }
}
