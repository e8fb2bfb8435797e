// Which lines belong to one use of a queue number, and which use a new number means.
import ../assembled { fates, lines_of, messages_in, outcomes, postfix_messages }
import ../entry { Address }
import ../message { LineId }
import ../samples { postfix_log }
import ../screens { down, listed, opened, without_replies }
import ../statuses { passed }

// ---- Numbers that are reused ----

test "interleaved lines are joined by queue number" {
  messages = messages_in([
    "A received from=may to=ann,bob",
    "B received from=joe to=ann",
    "A delivered to=ann",
    "B deferred to=ann",
    "A delivered to=bob",
  ])
  expect messages.map(lines_of) == [[[0, 2, 4]], [[1, 3]]]
  expect outcomes(messages) == [:delivered, :unknown]
}

test "a number that's reused after its message has left starts a new history" {
  messages = messages_in([
    "A received from=may to=ann",
    "A failed to=ann",
    "A removed",
    "A received from=joe to=ann",
    "A delivered to=ann",
    "A removed",
    "A delivered to=ann",
  ])
  expect messages.map(lines_of) == [[[0, 1, 2]], [[3, 4, 5]], [[6]]]
  expect outcomes(messages) == [:failed, :delivered, :unknown]
}

test "if the removed line is missing, the earlier message gets no credit from the later one" {
  messages = messages_in([
    "A received from=may to=ann",
    "A deferred to=ann",
    "A received from=joe to=ann",
    "A delivered to=ann",
    "A removed",
  ])
  expect outcomes(messages) == [:unknown, :delivered]
}

test "Postfix's lines are joined by number, from an arrival to a removal" {
  messages = postfix_messages("""
    09:00:00 smtpd A1: client=mx[192.0.2.7]
    09:00:00 cleanup B2: warning: header X
    09:00:01 cleanup A1: warning: header X
    09:00:02 pickup A1: uid=1000 from=<ann>
    09:00:03 qmgr A1: removed
    09:00:04 cleanup A1: warning: header X
    """)
  expect messages.map(lines_of) == [[[0, 2]], [[1]], [[3, 4]], [[5]]]
}

// ---- Postfix's new numbers ----

const copy_first = """
  09:00:00 smtpd A1: client=mx.aunt.example[192.0.2.7]
  09:00:00 qmgr A1: from=<may@aunt.example>, size=900, nrcpt=1 (queue active)
  09:00:01 smtpd B2: client=localhost[::1]
  09:00:01 qmgr B2: from=<may@aunt.example>, size=990, nrcpt=1 (queue active)
  09:00:01 local B2: to=<ann@home.example>, relay=local, dsn=2.0.0, status=sent (delivered to mailbox)
  09:00:01 qmgr B2: removed
  09:01:01 smtp A1: to=<ann@home.example>, relay=localhost[::1]:10024, dsn=2.0.0, status=sent (250 2.0.0 Ok: queued as B2)
  09:01:01 qmgr A1: removed
  """

test "the filter's copy may finish up to a minute before the line that names it" {
  log = postfix_log(copy_first)
  expect listed(log) == [
    "✓ delivered  may@aunt.example → ann@home.example",
    "  1 of 1     2027-01-04 09:00:00  (no subject)",
  ]
  expect without_replies(opened(log))[3..5] == [
    "    2027-01-04 09:01:01  A1  passed the spam filter via localhost[::1]:10024 → B2",
    "    2027-01-04 09:00:01  B2  delivered via local",
  ]
}

test "a copy that's named any later is a message of its own" {
  log = postfix_log(copy_first.replace("09:01:01", "09:01:02"))
  expect listed(log) == [
    "✓ delivered  may@aunt.example → ann@home.example",
    "  1 of 1     2027-01-04 09:00:01  (no subject)",
    "? unknown    may@aunt.example → ann@home.example",
    "  0 of 1     2027-01-04 09:00:00  (no subject)",
  ]
  expect opened(log, "{down}\r{down.repeat(3)}\r")[2..4]
    == ["Queue number B2: 1 line, not seen leaving", "mail.log:7"]
}

test "a new number is a stranger's if it began first, or too long ago, or another use named it" {
  (before, time, expected) = each<(Str, Str, List<List<List<LineId>>>)>(
    ("", "09:01:00", [[[0, 2], [1, 2]]]),
    ("", "08:00:00", [[[0, 2], [1, 2]]]),
    ("", "09:01:00.000001", [[[0, 2], [2]], [[1]]]),
    ("09:00:00 smtpd A1: client=mx\n", "09:00:00", [[[0]], [[1]], [[2, 3], [3]]]),
    ("09:00:00 smtpd B2: client=mx\n", "09:00:00", [[[0, 3], [2, 3]], [[1]]]),
  )
  start = "09:00:00 smtpd A1: client=mx\n09:00:00 smtpd B2: client=localhost\n"
  expect postfix_messages("{start}{before}{time} smtp A1: {passed("ann", "B2")}").map(lines_of)
    == expected
}

test "a use belongs to the first to name it, and the next begins one of its own" {
  messages = postfix_messages("""
    09:00:00 smtpd A1: client=mx
    09:00:00 smtpd C3: client=mx
    09:00:00 smtpd B2: client=localhost
    09:00:00 smtp C3: {passed("ann", "B2")}
    09:00:00 smtp A1: {passed("ann", "B2")}
    09:00:00 qmgr B2: removed
    """)
  expect messages.map(lines_of) == [[[0, 4], [4, 5]], [[1, 3], [2, 3]]]
}

test "a use that's named brings along its own new numbers and notices" {
  messages = postfix_messages("""
    09:00:00 smtpd A1: client=mx
    09:00:01 smtpd B2: client=localhost
    09:00:01 cleanup C3: message-id=<lake>
    09:00:01 smtp C3: to=<ann>, relay=mx, status=bounced (550 no)
    09:00:01 cleanup N4: message-id=<notice>
    09:00:01 bounce C3: sender non-delivery notification: N4
    09:00:01 local B2: to=<ann>, relay=local, status=sent (forwarded as C3)
    09:00:02 smtp A1: {passed("ann", "B2")}
    """)
  expect messages.map(lines_of) == [[[0, 7], [1, 6, 7], [2, 3, 5, 6]], [[4, 5]]]
  expect messages[0].notices == [1] and messages[1].origin == :notice(0)
  expect messages[0].recipients[Address("ann")].attempts.map(attempt => attempt.line) == [7, 6, 3]
}

test "a recipient's attempts under a new number follow their own line, however late that is" {
  messages = postfix_messages("""
    09:00:00 smtpd A1: client=mx
    09:05:00 smtp A1: {passed("ann", "B2")}
    09:05:01 local B2: to=<bob>, relay=local, status=sent (delivered to mailbox)
    09:10:00 smtp A1: {passed("bob", "B2")}
    """)
  expect messages is [only] and fates(only) == [:waiting, :delivered]
}
