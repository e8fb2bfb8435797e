// Mail that passes the spam filter, or is stopped by it.
import ../assembled { fates, lines_of, messages_in, outcomes }
import ../samples { merged, postfix_example, postfix_log }
import ../screens { down, listed, opened, recipient_rows, verdict, without_replies }

// ---- In the program's own layout ----

test "a history goes on through the spam filter, while its first number is used again" {
  messages = messages_in([
    "A received from=may to=ann",
    "A filtered to=ann as=B",
    "A removed",
    "A received from=joe to=ann",
    "B delivered to=ann",
  ])
  expect messages.map(lines_of) == [[[0, 1, 2], [1, 4]], [[3]]]
  expect outcomes(messages) == [:delivered, :unknown]
}

test "passing the spam filter isn't delivery" {
  messages = messages_in(["A received from=may to=ann", "A filtered to=ann as=B", "A removed"])
  expect outcomes(messages) == [:unknown]
}

test "the filter may split a message, and give it a number that it had before" {
  messages = messages_in([
    "A received from=may to=ann,bob",
    "A filtered to=ann as=B",
    "A filtered to=bob as=C",
    "A removed",
    "B delivered to=ann",
    "C filtered to=bob as=A",
    "C removed",
    "A delivered to=bob",
  ])
  expect messages.map(lines_of) == [[[0, 1, 2, 3], [1, 4], [2, 5, 6], [5, 7]]]
  expect outcomes(messages) == [:delivered]
}

test "the filter may log a line for each recipient, with one new number for them all" {
  messages = messages_in([
    "A received from=may to=ann,bob",
    "A filtered to=ann as=B",
    "A filtered to=bob as=B",
    "A removed",
    "B delivered to=bob",
    "B removed",
  ])
  expect fates(messages[0]) == [:dropped, :delivered]
  expect messages.map(lines_of) == [[[0, 1, 2, 3], [1, 2, 4, 5]]]
}

// ---- In Postfix's ----

test "a Postfix message goes through the filter and bounces, however its log is split" {
  lines = postfix_example.utf8_lossy().lines().map(line => Text(line))
  at = each(0..lines.size)
  (early, late) = (lines[..at].join("\n"), lines[at..].join("\n"))
  log = merged(each([early[..], late[..]], [late[..], early[..]]))
  expect listed(log) == [
    "✓ delivered  (this server) → may@aunt.example",
    "  1 of 1     2027-01-04 09:44:41  Bounce notice",
    "✗ failed     may@aunt.example → ann@home.example, grandpa@oldisp.example",
    "  1 of 2     2027-01-04 09:14:02  <lake@aunt.example>",
  ]
  expect without_replies(opened(log, "{down}\r"))[2..] == [
    "✓ delivered  ann@home.example",
    "    2027-01-04 09:14:04  4F2A1  passed the spam filter via 127.0.0.1[127.0.0.1]:10024 → 7B3C9",
    "    2027-01-04 09:14:04  7B3C9  delivered via local",
    "✗ failed     grandpa@oldisp.example  the server gave up",
    "    2027-01-04 09:14:04  4F2A1  passed the spam filter via 127.0.0.1[127.0.0.1]:10024 → 7B3C9",
    "    2027-01-04 09:14:35  7B3C9  deferred via none",
    "    2027-01-04 09:44:41  7B3C9  failed via mx.oldisp.example[198.51.100.4]:25",
    "→ Bounce notice to may@aunt.example  ✓ delivered",
    "→ Queued as 4F2A1  6 lines, left the queue",
    "→ Renumbered by the spam filter as 7B3C9  11 lines, left the queue",
  ]
  expect opened(log, "{down}\r{down.repeat(7)}\r") == opened(log)
  expect opened(log, "\r{down}{down}\r") == opened(log, "{down}\r")
}

const partly_discarded = """
  09:00:00 qmgr A1: from=<may@aunt.example>, size=900, nrcpt=2 (queue active)
  09:00:01 qmgr B2: from=<may@aunt.example>, size=990, nrcpt=1 (queue active)
  09:00:01 smtp A1: to=<ann@home.example>, relay=127.0.0.1[127.0.0.1]:10024, status=sent (250 2.0.0 Ok: queued as B2, but 1 DISCARD)
  09:00:01 smtp A1: to=<bob@home.example>, relay=127.0.0.1[127.0.0.1]:10024, status=sent (250 2.0.0 Ok: queued as B2, but 1 DISCARD)
  09:00:01 qmgr A1: removed
  09:00:02 local B2: to=<ann@home.example>, relay=local, status=sent (delivered to mailbox)
  09:00:02 qmgr B2: removed
  """

test "mail has passed the filter even if more words follow its new number" {
  passed = "    2027-01-04 09:00:01  A1  passed the spam filter via 127.0.0.1[127.0.0.1]:10024 → B2"
  expect verdict(partly_discarded) == "unknown, 1 of 2"
  expect without_replies(opened(postfix_log(partly_discarded)))[2..] == [
    "✓ delivered  ann@home.example",
    passed,
    "    2027-01-04 09:00:02  B2  delivered via local",
    "? unknown    bob@home.example  it left the queue with no outcome logged",
    passed,
    "→ Queued as A1  4 lines, left the queue",
    "→ Renumbered by the spam filter as B2  5 lines, left the queue",
  ]
}

const bounced_by_filter = """
  09:00:00 qmgr A1: from=<may@aunt.example>, size=900, nrcpt=1 (queue active)
  09:00:01 smtp A1: to=<ann@home.example>, relay=127.0.0.1[127.0.0.1]:10024, status=sent (250 2.5.0 Ok, id=00900-01, BOUNCE)
  09:00:01 qmgr A1: removed
  """

test "mail that the filter bounces is blocked" {
  expect verdict(bounced_by_filter) == "failed, 0 of 1"
  expect recipient_rows(bounced_by_filter)[0]
    == "✗ failed     ann@home.example  stopped by the spam filter"
}
