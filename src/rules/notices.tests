// Bounce notices.
import ../assembled { fates, lines_of, messages_in, outcomes }
import ../samples { log_of }
import ../screens { down, rows_after }

test "a bounce notice is a message of its own, and its delivery isn't the original's" {
  messages = messages_in([
    "C received from=joe to=bob",
    "C removed",
    "A received from=may to=ann",
    "A failed to=ann",
    "A bounce as=C to=may",
    "A removed",
    "C delivered to=may",
  ])
  expect outcomes(messages) == [:unknown, :failed, :delivered]
  expect messages[1].notices == [2] and messages[2].origin == :notice(1)
}

test "a bounce notice is delivered only when it has reached all of its own recipients" {
  lines = ["A received from=may to=ann", "A bounce as=N to=may,root", "N delivered to=may"]
  expect outcomes(messages_in(lines)) == [:unknown, :unknown]
  expect outcomes(messages_in(lines + ["N removed"])) == [:unknown, :unknown]
  expect outcomes(messages_in(lines + ["N failed to=root"])) == [:unknown, :failed]
  expect outcomes(messages_in(lines + ["N delivered to=root"])) == [:unknown, :delivered]
}

test "a later bounce line adds its new recipients to the notice, and keeps the attempts" {
  messages = messages_in([
    "A received from=may to=ann,bob",
    "A bounce as=N to=may",
    "N delivered to=may",
    "A filtered as=B to=bob",
    "B bounce as=N to=may,root",
  ])
  expect messages.map(lines_of) == [[[0, 1, 3], [3, 4]], [[1, 2, 4]]]
  expect fates(messages[1]) == [:delivered, :waiting] and messages[1].outcome() == :unknown
}

test "someone who is added to a renumbered notice waits under its new number" {
  lines = [
    "A bounce as=N to=may",
    "N filtered as=M to=may",
    "N removed",
    "A bounce as=M to=root",
    "M delivered to=may",
  ]
  expect fates(messages_in(lines)[1]) == [:delivered, :waiting]
  expect fates(messages_in(lines + ["M removed"])[1]) == [:delivered, :dropped]
}

test "a bounce line begins a new notice if its number has left, or anything else holds it" {
  before = ["A received from=may to=ann", "A bounce as=N to=may"] + each<[Str]>(
    ["N removed"],
    ["N filtered as=M to=may", "N removed"],
    ["N received from=joe to=may"],
    ["B bounce as=N to=may"],
    ["A filtered as=N to=ann"],
    ["A removed"],
  )
  messages = messages_in(before + ["A bounce as=N to=root"])
  expect lines_of(messages[messages.size - 1]) == [[before.size]]
  expect messages[1] == messages_in(before)[1]
}

test "bounce lines that give one number make one notice, until it leaves the queue" {
  log = log_of([
    "A received from=may@aunt.example to=ann@home.example,bob@home.example,leo@home.example subject=Photos",
    "A failed to=ann@home.example",
    "A bounce to=may@aunt.example as=N",
    "A failed to=bob@home.example",
    "A bounce to=may@aunt.example,postmaster@home.example as=N",
    "N delivered to=may@aunt.example,postmaster@home.example",
    "N removed",
    "A failed to=leo@home.example",
    "A bounce to=may@aunt.example as=N",
  ])
  listed = rows_after(log, [])
  expect listed[2..listed.size - 1] == [
    "? unknown    (this server) → may@aunt.example",
    "  0 of 1     2027-01-05 09:00:08  Bounce notice",
    "✓ delivered  (this server) → may@aunt.example, postmaster@home.example",
    "  2 of 2     2027-01-05 09:00:02  Bounce notice",
    "✗ failed     may@aunt.example → ann@home.example, bob@home.example, leo@home.e…",
    "  0 of 3     2027-01-05 09:00:00  Photos",
  ]

  end = "\x1b[F"
  expect rows_after(log, [down, "\r", end, "\r"]).filter(row => row.starts_with("mail.log"))
    == ["mail.log:3", "mail.log:5", "mail.log:6", "mail.log:7"]
  expect rows_after(log, [end, "\r"]).filter(row => row.starts_with("→ Bounce")) == [
    "→ Bounce notice to may@aunt.example, postmaster@home.example  ✓ delivered",
    "→ Bounce notice to may@aunt.example  ? unknown",
  ]

  (line, badge) = each((2, "✓ delivered  "), (4, "✓ delivered  "), (6, "? unknown    "))
  expect rows_after(log, [end, "\r", end, "\r", down.repeat(line), "\r"])[0]
    == "{badge}Bounce notice"
}
