// What makes a recipient delivered or failed, and what doesn't.
import ../assembled { fates, messages_in, outcomes, postfix_messages }
import ../samples { discarded_and_expired, postfix_log }
import ../screens { down, listed, one_unnamed, opened, without_replies }

test "a delivery counts when its line has the domain in another case, even outside ASCII" {
  lines = ["A received from=may to=ann@MÜLLER.example", "A delivered to=ann@müller.example"]
  expect outcomes(messages_in(lines + ["A removed"])) == [:delivered]
}

const other_servers = """
  09:00:00 pickup A1: uid=1000 from=<ann>
  09:00:00 qmgr A1: from=<ann@home.example>, size=900, nrcpt=2 (queue active)
  09:00:01 smtpd B2: client=mx.town.example[192.0.2.9]
  09:00:01 qmgr B2: from=<joe@town.example>, size=700, nrcpt=1 (queue active)
  09:00:02 smtp A1: to=<may@aunt.example>, relay=mx.aunt.example[192.0.2.7]:25, dsn=2.0.0, status=sent (250 relay=localhost[127.0.0.1] Ok: queued as B2)
  09:00:03 smtp A1: to=<leo@cousin.example>, relay=mx.cousin.example[192.0.2.8]:25, dsn=4.0.0, status=deferred (host said: 451 to=<bob@home.example>, status=sent (ok))
  """

test "what other servers say changes no outcome, and makes no link" {
  log = postfix_log(other_servers)
  expect listed(log) == [
    "? unknown    joe@town.example → (recipients not logged)",
    "  0 of 1     2027-01-04 09:00:01  (no subject)",
    "? unknown    ann@home.example → may@aunt.example, leo@cousin.example",
    "  1 of 2     2027-01-04 09:00:00  (no subject)",
  ]
  expect opened(log)[2..] == [one_unnamed, "→ Queued as B2  2 lines, not seen leaving"]
  expect opened(log, "{down}\r").filter(row => not row.starts_with(" "))[1..] == [
    "✓ delivered  may@aunt.example",
    "? unknown    leo@cousin.example  the logs end before an outcome",
    "→ Queued as A1  4 lines, not seen leaving",
  ]
  expect listed(log, "/bob\r") == ["No message matches."]
  expect listed(log, "/joe\r") == listed(log)[..2]
}

// ---- Mail that expires ----

test "mail that's discarded or expires has failed" {
  log = postfix_log(discarded_and_expired)
  expect listed(log) == [
    "✗ failed     ann@home.example → bob@home.example, leo@cousin.example",
    "  1 of 2     2027-01-04 10:00:00  (no subject)",
    "✗ failed     prizes@winner.example → ann@home.example",
    "  0 of 1     2027-01-04 09:00:00  (no subject)",
  ]
  expect without_replies(opened(log))[2..7] == [
    "✓ delivered  bob@home.example",
    "    2027-01-04 10:00:01  A1  delivered via 127.0.0.1[127.0.0.1]:24",
    "✗ failed     leo@cousin.example  the server gave up",
    "    2027-01-04 10:00:30  A1  deferred via none",
    "    2027-01-04 23:00:00  A1  failed: it waited too long, and expired",
  ]
  expect opened(log, "{down}\r")[3].contains("blocked as spam")
}

test "a message expires for those whose last status under that number is deferred" {
  messages = postfix_messages("""
    09:00:00 smtpd A1: reject: RCPT from mx[192.0.2.7]: 450 Wait; from=<may> to=<zoe> proto=ESMTP
    09:00:01 smtp A1: to=<ann>, relay=none, status=deferred (no answer)
    09:00:01 smtp A1: to=<bob>, relay=none, status=deferred (no answer)
    09:00:01 smtp A1: to=<leo>, relay=none, status=deferred (no answer)
    09:10:00 smtp A1: to=<ann>, relay=mx, status=sent (250 ok)
    09:10:00 smtp A1: to=<bob>, relay=none, status=deferred (no answer)
    23:00:00 qmgr A1: from=<may>, status=expired, returned to sender
    23:10:00 qmgr A1: from=<may>, status=expired, returned to sender
    """)
  expect fates(messages[0]) == [:put_off, :delivered, :given_up, :given_up]
  expect messages[0].recipients.map((_, one) => one.attempts.map(attempt => attempt.line))
    == [[0], [1, 4], [2, 5, 6], [3, 6]]
}
