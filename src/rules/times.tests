// Logs with traditional times, which give no year and no zone.
import ../app { App }
import ../samples { january_8, merged, today }
import ../screens { down, listed, opened, rows_after, selection_after, without_replies }

const traditional = """
  Sep  4 09:14:02 mail postfix/smtpd[812]: connect from mx.aunt.example[192.0.2.7]
  Sep  4 09:14:02 mail postfix/smtpd[812]: A1: client=mx.aunt.example[192.0.2.7]
  Sep  4 09:14:02 mail postfix/qmgr[700]: A1: from=<may@aunt.example>, size=900, nrcpt=1 (queue active)
  Sep  4 09:14:03 mail postfix/local[822]: A1: to=<ann@home.example>, relay=local, dsn=2.0.0, status=sent (delivered to mailbox)
  Sep  4 09:14:03 mail postfix/qmgr[700]: A1: removed
  """

test "a log with traditional times is read, and its lines are shown as they were written" {
  day = each("Sep  4", "Sep 04", "Sep 4")
  text = traditional.replace("Sep  4", day).replace(" mail ", each(" mail ", ".310876 mail "))
  log = merged([text])
  expect listed(log) == [
    "✓ delivered  may@aunt.example → ann@home.example",
    "  1 of 1     2027-09-04 09:14:02  (no subject)",
  ]
  expect opened(log, "x")[1..] == ["0.log:1", "  {text.lines()[0]}"]
  expect opened(log)[3] == "    2027-09-04 09:14:03  A1  delivered via local"
  expect selection_after(log, ["\r{down}\r"]).contains("0.log:4")
  expect opened(log, "\r{down}\r").has("  {text.lines()[3]}")
}

const september = """
  Sep 30 23:50:00 mail postfix/qmgr[700]: A1: from=<may@aunt.example>, size=900, nrcpt=1 (queue active)
  Sep 30 23:50:30 mail postfix/smtp[823]: A1: to=<grandpa@oldisp.example>, relay=none, dsn=4.4.1, status=deferred (Connection timed out)
  """

const october = """
  Oct  1 00:20:00 mail postfix/smtp[840]: A1: to=<grandpa@oldisp.example>, relay=mx.oldisp.example[198.51.100.4]:25, dsn=2.0.0, status=sent (250 ok)
  Oct  1 00:20:00 mail postfix/qmgr[700]: A1: removed
  """

test "rotated logs are joined, whichever kind of time each has" {
  later = october.replace("Oct  1 00:20:00", each("Oct  1 00:20:00", "2027-10-01T00:20:00-04:00"))
  log = merged(each<List<Str>>([september, later], [later, september], ["{september}\n{later}"]))
  expect listed(log) == [
    "✓ delivered  may@aunt.example → grandpa@oldisp.example",
    "  1 of 1     2027-09-30 23:50:00  (no subject)",
  ]
  expect without_replies(opened(log))[3..5] == [
    "    2027-09-30 23:50:30  A1  deferred via none",
    "    2027-10-01 00:20:00  A1  delivered via mx.oldisp.example[198.51.100.4]:25",
  ]
}

const over_midnight = """
  Sep 30 23:59:29 mail postfix/qmgr[700]: A1: from=<may@aunt.example>, size=900, nrcpt=1 (queue active)
  Sep 30 23:59:30 mail postfix/qmgr[700]: B2: from=<may@aunt.example>, size=990, nrcpt=1 (queue active)
  Sep 30 23:59:31 mail postfix/local[822]: B2: to=<ann@home.example>, relay=local, dsn=2.0.0, status=sent (delivered to mailbox)
  Sep 30 23:59:31 mail postfix/qmgr[700]: B2: removed
  Oct  1 00:00:30 mail postfix/smtp[817]: A1: to=<ann@home.example>, relay=127.0.0.1[127.0.0.1]:10024, dsn=2.0.0, status=sent (250 2.0.0 Ok: queued as B2)
  Oct  1 00:00:31 mail postfix/qmgr[700]: A1: removed
  """

test "a new number's 60 seconds are counted between traditional times, to the fraction" {
  expect listed(merged([over_midnight])) == [
    "✓ delivered  may@aunt.example → ann@home.example",
    "  1 of 1     2027-09-30 23:59:29  (no subject)",
  ]
  expect listed(merged([over_midnight.replace("00:00:30", "00:00:30.5")])) == [
    "✓ delivered  may@aunt.example → ann@home.example",
    "  1 of 1     2027-09-30 23:59:30  (no subject)",
    "? unknown    may@aunt.example → ann@home.example",
    "  0 of 1     2027-09-30 23:59:29  (no subject)",
  ]
}

const bad_times = """
  Sep 31 09:00:00 mail postfix/qmgr[700]: A1: removed
  Sep  0 09:00:00 mail postfix/qmgr[700]: A1: removed
  Sep  4 25:00:00 mail postfix/qmgr[700]: A1: removed
  Sep  4 09:00 mail postfix/qmgr[700]: A1: removed
  Mai  4 09:00:00 mail postfix/qmgr[700]: A1: removed
  Sep  4 09:00:00 A1 received from=may@aunt.example to=ann@home.example
  """

test "a traditional time that doesn't exist, or is in the program's own layout, is unreadable" {
  log = merged([bad_times])
  expect rows_after(log, []).has("There are no messages in these logs.")
  expect opened(log, "u").filter(row => row.starts_with("  "))
    == bad_times.lines().map(line => "  {line}")
}

// ---- Over New Year ----

const next_january = today + 24h * 98  // 8 January 2028

const december = """
  Dec 30 09:00:00 mail postfix/qmgr[700]: A1: from=<may@aunt.example>, size=900, nrcpt=1 (queue active)
  Dec 30 09:00:01 mail postfix/local[822]: A1: to=<ann@home.example>, relay=local, status=sent (delivered to mailbox)
  Dec 30 09:00:01 mail postfix/qmgr[700]: A1: removed
  """

const january = """
  Jan  4 09:00:00 mail postfix/qmgr[700]: A1: from=<joe@town.example>, size=900, nrcpt=1 (queue active)
  Jan  4 09:00:01 mail postfix/local[822]: A1: to=<ann@home.example>, relay=local, status=deferred (disk full)
  """

test "January's mail doesn't get December's delivery" {
  log = merged(each<List<Str>>([december, january], [january, december]), next_january)
  expect listed(log) == [
    "? unknown    joe@town.example → ann@home.example",
    "  0 of 1     2028-01-04 09:00:00  (no subject)",
    "✓ delivered  may@aunt.example → ann@home.example",
    "  1 of 1     2027-12-30 09:00:00  (no subject)",
  ]
}

test "a new number's 60 seconds are counted over New Year, so no link leads to a stranger" {
  (named_at, count) = each(("00:00:30", 1), ("00:00:30.5", 2), ("09:00:00", 2))
  text = over_midnight
    .replace("Sep 30", "Dec 31")
    .replace("Oct  1", "Jan  1")
    .replace("00:00:30", named_at)
  expect App(merged([text], next_january)).archive.messages.size == count
}

const over_new_year = """
  Dec 31 23:50:00 mail postfix/qmgr[1]: A1: from=<may@aunt.example>, size=900, nrcpt=1 (queue active)
  Dec 31 23:50:01 mail postfix/smtp[2]: A1: to=<grandpa@oldisp.example>, relay=none, status=deferred (Connection timed out)
  Jan  1 00:20:00 mail postfix/smtp[2]: A1: to=<grandpa@oldisp.example>, relay=mx.oldisp.example[198.51.100.4]:25, status=sent (250 ok)
  Jan  1 00:20:00 mail postfix/qmgr[1]: A1: removed
  """

test "December's lines are shown in the year before January's" {
  new_years_eve = january_8 - 24h * 7 - 12h - 30m
  log = merged([over_new_year], each(january_8, new_years_eve))
  expect listed(log) == [
    "✓ delivered  may@aunt.example → grandpa@oldisp.example",
    "  1 of 1     2026-12-31 23:50:00  (no subject)",
  ]
  expect without_replies(opened(log))[3..5] == [
    "    2026-12-31 23:50:01  A1  deferred via none",
    "    2027-01-01 00:20:00  A1  delivered via mx.oldisp.example[198.51.100.4]:25",
  ]
}
