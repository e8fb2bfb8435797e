import ./samples { example, log_of }
import ./screens { down, escape, frame_after, rows_after, rows_while_scrolling, selection_after }

fn heading_after(groups: [Str]) -> Text {
  rows_after(example(), groups)[..2].join(" ").words().list().join(" ")
}

// ---- The list ----

test "the list has each message once, newest first, with its outcome" {
  expect rows_after(example(), []).join("\n").contains("""
    ? unknown    bob@home.example → may@aunt.example, leo@cousin.example
      1 of 2     2027-01-05 21:05:51  Dinner on Sunday?
    ✓ delivered  ann@home.example → may@aunt.example
      1 of 1     2027-01-05 08:02:19  Re: Photos from the lake
    ✓ delivered  (this server) → may@aunt.example
      1 of 1     2027-01-04 10:49:41  Bounce notice
    ✗ failed     prizes@winner.example → ann@home.example
      0 of 1     2027-01-04 09:31:12  You have WON
    ✓ delivered  school@town.example → bob@home.example
      1 of 1     2027-01-04 09:14:03  Term dates
    ✗ failed     may@aunt.example → ann@home.example, grandpa@oldisp.example
      1 of 2     2027-01-04 09:14:02  Photos from the lake
    ? unknown    (sender not logged) → ann@home.example
      1 of ?     2027-01-04 07:58:10  (its arrival isn't in these logs)
    """)
}

test "Down moves the selection" {
  expect selection_after(example(), [down]).contains("Re: Photos")
}

test "scrolling reaches every message" {
  lines = List.filled_by(50, index => "A received from=sender{index} to=ann")
  seen = rows_while_scrolling(log_of(lines.map(line => line[..])), "", 50)
  for index in 0..50 { expect seen.has("? unknown    sender{index} → ann") }
}

test "a message's row names and counts all of its recipients" {
  log = log_of(["A received from=may to=a,b,c,d,e", "A delivered to=a,b,d,e"])
  expect rows_after(log, [])[2..4]
    == ["? unknown    may → a, b, c, d, e", "  4 of 5     2027-01-05 09:00:00  (no subject)"]
}

test "only a delivery is green, and only a failure is red" {
  expect wording.badge(:delivered).style.color == :green
  expect wording.badge(:failed).style.color == :red
  expect wording.badge(:unknown).style.color == :yellow
}

test "empty logs say so" {
  expect rows_after(log_of([]), []).has("There are no messages in these logs.")
}

test "a subject can't send commands to the terminal" {
  log = log_of(["A received from=may to=ann subject=\x1b[2Jhi"])
  expect frame_after(log, []).text().contains("?[2Jhi")
}

// ---- Filters ----

test "the list narrows as an address is typed" {
  expect heading_after(["/grand"]).ends_with("1 of 7 messages Address: grand Outcome: any")
  expect selection_after(example(), ["/grand\r"]).contains("Photos from the lake")
}

test "letters that are shortcuts elsewhere are just letters in the address" {
  rows = rows_after(example(), ["/qo/uQ"])
  expect rows[1].starts_with("Address: qo/uQ ") and rows[2] == "No message matches."
}

test "o goes through the outcomes" {
  expect heading_after(["o"]).ends_with("2 of 7 messages Address: any Outcome: failed")
  expect heading_after(["oo"]).ends_with("2 of 7 messages Address: any Outcome: unknown")
  expect heading_after(["ooo"]).ends_with("3 of 7 messages Address: any Outcome: delivered")
  expect heading_after(["oooo"]) == heading_after([])
}

test "o keeps the address that was typed" {
  expect heading_after(["/may\r"]).ends_with("4 of 7 messages Address: may Outcome: any")
  expect heading_after(["/may\ro"]).ends_with("1 of 7 messages Address: may Outcome: failed")
  expect heading_after(["/may\roo"]).ends_with("1 of 7 messages Address: may Outcome: unknown")
  expect heading_after(["/may\rooo"]).ends_with("2 of 7 messages Address: may Outcome: delivered")
  expect heading_after(["/may\roooo"]) == heading_after(["/may\r"])
}

test "a filtered list shows just the messages that match, and opens the one that's selected" {
  keys = "/may\rooo"
  expect rows_after(example(), [keys])[2..7] == [
    "✓ delivered  ann@home.example → may@aunt.example",
    "  1 of 1     2027-01-05 08:02:19  Re: Photos from the lake",
    "✓ delivered  (this server) → may@aunt.example",
    "  1 of 1     2027-01-04 10:49:41  Bounce notice",
    "1 line couldn't be read, so a history may be incomplete.",
  ]
  expect rows_after(example(), [keys, "\r"])[0].ends_with("Re: Photos from the lake")
  expect rows_after(example(), [keys, down, "\r"])[0].ends_with("Bounce notice")
}

test "Escape drops the address that's being typed, and then the whole filter" {
  expect heading_after(["o/may\r"]).ends_with("1 of 7 messages Address: may Outcome: failed")
  expect heading_after(["o/may", escape]) == heading_after(["o"])
  expect heading_after(["o/may\r", escape]) == heading_after([])
}

test "a message stays selected when the filter changes" {
  expect selection_after(example(), ["o", down, escape]).contains("may@aunt.example → ann")
}
