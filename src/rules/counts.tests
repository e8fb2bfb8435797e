// How Postfix's nrcpt is compared with the recipients that it names.
import ../assembled { postfix_messages }
import ../samples { postfix_log }
import ../screens { down, listed, one_unnamed, opened, recipient_rows, verdict }
import ../statuses { forwarded }

// ---- Recipients who aren't named ----

const family = """
  09:00:00 qmgr A1: from=<may@aunt.example>, size=900, nrcpt=3 (queue active)
  09:00:01 local A1: to=<ann@home.example>, orig_to=<family@home.example>, relay=local, dsn=2.0.0, status=sent (delivered to mailbox)
  09:00:01 local A1: to=<bob@home.example>, orig_to=<family@home.example>, relay=local, dsn=2.0.0, status=sent (delivered to mailbox)
  09:05:00 postsuper A1: removed
  09:05:00 postsuper Deleted: 1 message
  """

test "a Postfix message is delivered only once it has left, with a count that it has met" {
  (count, first, last, badge, reach) = each(
    (3, 0, 5, "? unknown  ", "2 of 3"),
    (2, 0, 5, "✓ delivered", "2 of 2"),
    (2, 0, 3, "? unknown  ", "2 of 2"),
    (3, 1, 5, "? unknown  ", "2 of ?"),
  )
  log = postfix_log(family.replace("nrcpt=3", "nrcpt={count}").lines()[first..last].join("\n"))
  expect listed(log) is [top, below] and top.starts_with(badge) and below.starts_with("  {reach} ")
  expect listed(log, "/family\r") == listed(log)
  expect opened(log).has(one_unnamed) == (reach == "2 of 3")
  expect opened(log)[2].contains("Postfix is done") == (last == 3)
}

test "a retry doesn't count the recipients again, and a message-id stands in for the subject" {
  log = postfix_log("""
    09:00:00 cleanup A1: message-id=<lake@aunt.example>
    09:00:00 qmgr A1: from=<>, size=900, nrcpt=3 (queue active)
    09:00:01 smtp A1: to=<leo@far>, relay=none, status=deferred (Connection refused)
    09:10:00 qmgr A1: from=<>, size=900, nrcpt=3 (queue active)
    09:10:01 smtp A1: to=<leo@far>, relay=mx[192.0.2.8]:25, status=sent (250 ok)
    """)
  expect opened(log) == [
    "? unknown    <lake@aunt.example>",
    "  1 of 3     2027-01-04 09:00:00  from <>",
    "✓ delivered  leo@far",
    "    2027-01-04 09:00:01  A1  deferred via none",
    "                             Connection refused",
    "    2027-01-04 09:10:01  A1  delivered via mx[192.0.2.8]:25",
    "                             250 ok",
    "? unknown    2 more, not named in these logs",
    "→ Queued as A1  5 lines, not seen leaving",
  ]
  expect opened(log, "\r{down.repeat(3)}\r") == opened(log)
}

const several_of_each = """
  09:00:00 smtpd A1: client=mx.aunt.example[192.0.2.7]
  09:00:00 cleanup B2: message-id=<second@home.example>
  09:00:00 qmgr B2: from=<list@home.example>, size=990, nrcpt=1 (queue active)
  09:00:01 cleanup A1: message-id=<first@aunt.example>
  09:00:01 qmgr A1: from=<may@aunt.example>, size=900, nrcpt=3 (queue active)
  09:00:01 qmgr A1: from=<joe@town.example>, size=900, nrcpt=2 (queue active)
  09:00:02 local A1: to=<ann@home.example>, relay=local, status=sent (forwarded as B2)
  09:00:02 smtp A1: to=<bob@home.example>, relay=localhost[::1]:10024, status=sent (250 Ok: queued as B2)
  """

test "the largest count is used, and the first sender, message-id and line to name a number" {
  (is_swapped, link) = each((false, "Forwarded"), (true, "Renumbered by the spam filter"))
  var lines = several_of_each.lines()
  if is_swapped { lines.swap(6, 7) }
  expect verdict(lines.join("\n")) == "unknown, 0 of 3"
  rows = opened(postfix_log(lines.join("\n")))
  expect rows[..2] == [
    "? unknown    <first@aunt.example>",
    "  0 of 3     2027-01-04 09:00:00  from may@aunt.example",
  ]
  for name in ["ann", "bob"] {
    expect rows.has("? unknown    {name}@home.example  the logs end before an outcome")
  }

  expect rows.has(one_unnamed) and rows.last() == "→ {link} as B2  4 lines, not seen leaving"
}

// ---- Someone who is addressed twice ----

const addressed_twice = """
  09:00:00 qmgr A1: from=<may@aunt.example>, size=900, nrcpt=3 (queue active)
  09:00:01 local A1: to=<ann@home.example>, relay=local, dsn=2.0.0, status=sent (delivered to mailbox)
  09:00:01 local A1: to=<ann@home.example>, orig_to=<family@home.example>, relay=local, dsn=2.0.0, status=sent (delivered to mailbox)
  09:00:01 local A1: to=<bob@home.example>, orig_to=<family@home.example>, relay=local, dsn=2.0.0, status=sent (delivered to mailbox)
  09:00:01 qmgr A1: removed
  """

test "someone who is addressed twice has one row, and nobody is missing" {
  delivered = "    2027-01-04 09:00:01  A1  delivered via local"
  rows: List<Text> = [
    "✓ delivered  ann@home.example",
    delivered,
    delivered,
    "✓ delivered  bob@home.example",
    delivered,
  ]
  expect verdict(addressed_twice) == "delivered, 2 of 2"
  expect recipient_rows(addressed_twice) == rows

  ann = "to=<ann@home.example>"
  retried = addressed_twice.replace("{ann}, relay", "{ann}, orig_to=<family@home.example>, relay")
  expect verdict(retried) == "unknown, 2 of 3"
  expect recipient_rows(retried) == rows + [one_unnamed]
}

const filtered_twice = """
  09:00:00 qmgr A1: from=<may@aunt.example>, size=900, nrcpt=2 (queue active)
  09:00:01 qmgr B2: from=<may@aunt.example>, size=990, nrcpt=2 (queue active)
  09:00:01 smtp A1: to=<ann@home.example>, orig_to=<annie@home.example>, relay=127.0.0.1[127.0.0.1]:10024, dsn=2.0.0, status=sent (250 2.0.0 Ok: queued as B2)
  09:00:01 smtp A1: to=<ann@home.example>, orig_to=<family@home.example>, relay=127.0.0.1[127.0.0.1]:10024, dsn=2.0.0, status=sent (250 2.0.0 Ok: queued as B2)
  09:00:01 qmgr A1: removed
  09:00:02 local B2: to=<ann@home.example>, relay=local, dsn=2.0.0, status=sent (delivered to mailbox)
  09:00:02 local B2: to=<ann@home.example>, relay=local, dsn=2.0.0, status=sent (delivered to mailbox)
  09:00:02 qmgr B2: removed
  """

test "someone who passed the filter twice counts twice under the new number" {
  passed = "    2027-01-04 09:00:01  A1  passed the spam filter via 127.0.0.1[127.0.0.1]:10024 → B2"
  delivered = "    2027-01-04 09:00:02  B2  delivered via local"
  rows: List<Text> = ["✓ delivered  ann@home.example", passed, passed, delivered, delivered]
  expect verdict(filtered_twice) == "delivered, 1 of 1"
  expect recipient_rows(filtered_twice) == rows

  for_three = filtered_twice.replace("990, nrcpt=2", "990, nrcpt=3")
  expect verdict(for_three) == "unknown, 1 of 2"
  expect recipient_rows(for_three) == rows + [one_unnamed]
}

test "an address counts by its statuses or by the lines that sent it, whichever gives more" {
  (statuses, named) = each<(List<Str>, Int)>(
    ([], 2),
    (["to=<ann>, orig_to=<kids>"], 2),
    (["to=<ann>", "to=<ann>, orig_to=<ann>", "to=<ann>"], 2),
    (["to=<ann>", "to=<ann>, orig_to=<all>", "to=<ann>, orig_to=<kids>"], 3),
    (["to=<bob>"], 3),
    (["to=<bob>, orig_to=<all>"], 1),
    (["to=<bob>, orig_to=<all>", "to=<ann>"], 2),
  )
  start = """
    09:00:00 local A1: {forwarded("ann", "annie", "B2")}
    09:00:00 local A1: {forwarded("ann", "all", "B2")}
    09:00:00 qmgr B2: from=<may>, size=900, nrcpt=9
    """
  tried = statuses.map(fields => "\n09:00:01 smtp B2: {fields}, relay=mx, status=sent (250 ok)")
  expect postfix_messages(start + tried.join(""))[0].unnamed_count() == 9 - named
}
