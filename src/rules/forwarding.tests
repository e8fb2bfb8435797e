// Who takes the place of someone who is sent on. Mail that's copied is in copies.tests.
import ../assembled { attempts_in, fates, postfix_messages }
import ../entry { Address }
import ../histories
import ../postfix_model { Person }
import ../samples { log_of, postfix_log }
import ../screens { down, listed, one_unnamed, opened, recipient_rows, verdict, without_replies }
import ../statuses { Response, forwarded, forwarded_as, passed, queued_as }
import ./handling { Forwards, Handling, messages_after }

// ---- An orig_to that was itself sent on ----

const cousins = """
  09:00:00 qmgr A1: from=<may@aunt.example>, size=900, nrcpt=1 (queue active)
  09:00:01 cleanup B2: message-id=<lake@aunt.example>
  09:00:01 local A1: to=<cousins@home.example>, relay=local, dsn=2.0.0, status=sent (forwarded as B2)
  09:00:01 qmgr B2: from=<may@aunt.example>, size=990, nrcpt=2 (queue active)
  09:00:01 qmgr A1: removed
  09:00:02 smtp B2: to=<leo@cousin.example>, orig_to=<cousins@home.example>, relay=mx.cousin.example[192.0.2.8]:25, dsn=5.1.1, status=bounced (550 no such user)
  09:00:03 smtp B2: to=<zoe@far.example>, orig_to=<cousins@home.example>, relay=mx.far.example[192.0.2.5]:25, dsn=2.0.0, status=sent (250 ok)
  09:00:03 qmgr B2: removed
  """

test "the members of a forwarded alias take its place" {
  log = postfix_log(cousins)
  expect listed(log, each("", "/cousins\r")) == [
    "✗ failed     may@aunt.example → leo@cousin.example, zoe@far.example",
    "  1 of 2     2027-01-04 09:00:00  <lake@aunt.example>",
  ]
  expect without_replies(opened(log))[2..] == [
    "✗ failed     leo@cousin.example  the server gave up",
    "    2027-01-04 09:00:01  A1  forwarded via local → B2",
    "    2027-01-04 09:00:02  B2  failed via mx.cousin.example[192.0.2.8]:25",
    "✓ delivered  zoe@far.example",
    "    2027-01-04 09:00:01  A1  forwarded via local → B2",
    "    2027-01-04 09:00:03  B2  delivered via mx.far.example[192.0.2.5]:25",
    "→ Queued as A1  3 lines, left the queue",
    "→ Forwarded as B2  6 lines, left the queue",
  ]
  expect opened(log, "\r{down.repeat(6)}\r{down}\r")[2].starts_with("Queue number B2")
}

test "an alias stands for one of its members until another takes its place" {
  (count, badge, row) = each(
    (5, "? unknown", "? unknown    cousins@home.example  the logs end before an outcome"),
    (6, "✗ failed", "✗ failed     leo@cousin.example  the server gave up"),
  )
  rows = opened(postfix_log(cousins.lines()[..count].join("\n")))
  expect rows[0].starts_with(badge) and rows[1].starts_with("  0 of 2 ")
  expect rows[2..].filter(text => not text.starts_with(" "))[..2] == [row, one_unnamed]
}

test "members inherit an alias's attempts once, even if they're tried before it's logged" {
  messages = postfix_messages("""
    09:00:00 smtp A1: to=<all>, relay=none, status=deferred (no answer)
    09:00:01 smtp B2: to=<leo>, orig_to=<all>, relay=none, status=deferred (no answer)
    09:00:01 smtp A1: {passed("all", "B2")}
    09:00:02 smtp B2: to=<leo>, orig_to=<all>, relay=mx, status=sent (250 ok)
    09:00:02 local B2: to=<kids>, orig_to=<all>, relay=local, status=sent (forwarded as C3)
    09:00:03 smtp C3: to=<zoe>, orig_to=<kids>, relay=mx, status=sent (250 ok)
    """)
  expect attempts_in(messages[0]) == [("leo", [0, 2, 1, 3]), ("zoe", [0, 2, 4, 5])]
}

test "an alias that's one of its own members keeps its row, and its failure is its own" {
  own = "09:00:01 local B2: to=<ann>, relay=local, status=bounced (disk full)"
  member = "09:00:01 smtp B2: to=<bob>, orig_to=<ann>, relay=mx, status=sent (250 ok)"
  (first, second) = each((own, member), (member, own))
  messages = postfix_messages("09:00:00 smtp A1: {passed("ann", "B2")}\n{first}\n{second}")
  expect fates(messages[0]) == [:given_up, :delivered]
  expect attempts_in(messages[0]).map(((_, lines)) => lines.size) == [2, 2]
}

test "an orig_to that was sent on to another number, or to none, replaces nobody" {
  messages = postfix_messages("""
    09:00:00 smtp A1: {passed("all", "B2")}
    09:00:00 smtp A1: {passed("ann", "C3")}
    09:00:01 smtp {each("A1", "C3")}: to=<leo>, orig_to=<all>, relay=mx, status=sent (250 ok)
    """)
  expect attempts_in(messages[0]) == [("all", [0]), ("ann", [1]), ("leo", [2])]
}

test "a member isn't sent on just by inheriting, so nobody takes their place" {
  messages = postfix_messages("""
    09:00:00 smtp A1: {passed("bob", "B2")}
    09:00:01 smtp B2: to=<leo>, orig_to=<bob>, relay=mx, status=bounced (550 no)
    09:00:01 smtp B2: to=<ann>, orig_to=<leo>, relay=mx, status=sent (250 ok)
    """)
  expect attempts_in(messages[0]) == [("leo", [0, 1]), ("ann", [2])]
}

// ---- An orig_to that repeats the forwarding line's ----

const nightly_report = """
  09:00:00 pickup A1: uid=0 from=<root>
  09:00:00 qmgr A1: from=<root@home.example>, size=900, nrcpt=1 (queue active)
  09:00:01 cleanup B2: message-id=<cron@home.example>
  09:00:01 local A1: to=<root@home.example>, orig_to=<root>, relay=local, dsn=2.0.0, status=sent (forwarded as B2)
  09:00:01 qmgr B2: from=<root@home.example>, size=990, nrcpt=1 (queue active)
  09:00:01 qmgr A1: removed
  09:00:02 smtp B2: to=<ann@far.example>, orig_to=<root>, relay=mx.far.example[192.0.2.5]:25, dsn=2.0.0, status=sent (250 ok)
  09:00:02 qmgr B2: removed
  """

test "whoever gets root's forwarded mail takes root's place" {
  expect verdict(nightly_report) == "delivered, 1 of 1"
  expect recipient_rows(nightly_report) == [
    "✓ delivered  ann@far.example",
    "    2027-01-04 09:00:01  A1  forwarded via local → B2",
    "    2027-01-04 09:00:02  B2  delivered via mx.far.example[192.0.2.5]:25",
  ]

  for_two = nightly_report.replace("990, nrcpt=1", "990, nrcpt=2")
  expect verdict(for_two) == "unknown, 1 of 2"
  expect recipient_rows(for_two) == recipient_rows(nightly_report) + [one_unnamed]
}

const both_forwarded = """
  09:00:00 qmgr A1: from=<may@aunt.example>, size=900, nrcpt=2 (queue active)
  09:00:01 local A1: to=<ann@home.example>, orig_to=<family@home.example>, relay=local, dsn=2.0.0, status=sent (forwarded as B2)
  09:00:01 local A1: to=<bob@home.example>, orig_to=<family@home.example>, relay=local, dsn=2.0.0, status=sent (forwarded as C3)
  09:00:01 qmgr A1: removed
  09:00:01 qmgr B2: from=<may@aunt.example>, size=990, nrcpt=1 (queue active)
  09:00:02 smtp B2: to=<ann@far.example>, orig_to=<family@home.example>, relay=mx.far.example[192.0.2.5]:25, dsn=2.0.0, status=sent (250 ok)
  09:00:02 qmgr B2: removed
  """

test "a member takes the place of the one who was forwarded to their own number" {
  expect verdict(both_forwarded) == "unknown, 1 of 2"
  expect recipient_rows(both_forwarded) == [
    "? unknown    bob@home.example  the logs end before an outcome",
    "    2027-01-04 09:00:01  A1  forwarded via local → C3",
    "✓ delivered  ann@far.example",
    "    2027-01-04 09:00:01  A1  forwarded via local → B2",
    "    2027-01-04 09:00:02  B2  delivered via mx.far.example[192.0.2.5]:25",
  ]
}

test "a message is still found by the address of someone whose place was taken" {
  log = postfix_log(both_forwarded)
  expect listed(log, each("/ann@home\r", "/ann@far\r", "/family\r")) == listed(log)
}

test "if several were forwarded to one number with the same orig_to, nobody's place is taken" {
  together = both_forwarded.replace("as C3", "as B2")
  expect verdict(together) == "unknown, 1 of 3"
  expect recipient_rows(together) == [
    "? unknown    ann@home.example  it left the queue with no outcome logged",
    "    2027-01-04 09:00:01  A1  forwarded via local → B2",
    "? unknown    bob@home.example  it left the queue with no outcome logged",
    "    2027-01-04 09:00:01  A1  forwarded via local → B2",
    "✓ delivered  ann@far.example",
    "    2027-01-04 09:00:02  B2  delivered via mx.far.example[192.0.2.5]:25",
  ]
}

const filtered_member = """
  09:00:00 qmgr A1: from=<may@aunt.example>, size=900, nrcpt=1 (queue active)
  09:00:01 qmgr B2: from=<may@aunt.example>, size=990, nrcpt=1 (queue active)
  09:00:01 smtp A1: to=<bob@home.example>, orig_to=<family@home.example>, relay=127.0.0.1[127.0.0.1]:10024, dsn=2.0.0, status=sent (250 2.0.0 Ok: queued as B2)
  09:00:01 qmgr A1: removed
  09:00:02 local B2: to=<ann@home.example>, orig_to=<family@home.example>, relay=local, dsn=2.0.0, status=sent (delivered to mailbox)
  09:00:02 qmgr B2: removed
  """

test "a repeated orig_to takes the place of nobody who passed the spam filter" {
  expect verdict(filtered_member) == "unknown, 1 of 2"
  expect recipient_rows(filtered_member) == [
    "? unknown    bob@home.example  it left the queue with no outcome logged",
    "    2027-01-04 09:00:01  A1  passed the spam filter via 127.0.0.1[127.0.0.1]:10024 → B2",
    "✓ delivered  ann@home.example",
    "    2027-01-04 09:00:02  B2  delivered via local",
  ]
}

test "an orig_to that was itself sent on is replaced, and not someone who was forwarded with it" {
  messages = postfix_messages("""
    09:00:00 local A1: {forwarded("kids", "all", "B2")}
    09:00:00 smtp A1: {passed("all", "B2")}
    09:00:01 smtp B2: to=<leo>, orig_to=<all>, relay=mx, status=sent (250 ok)
    """)
  expect attempts_in(messages[0]) == [("kids", [0]), ("leo", [1, 2])]
}

test "a repeated orig_to under the number's next use replaces nobody" {
  messages = postfix_messages("""
    09:00:00 local A1: {forwarded("ann", "all", "B2")}
    09:00:00 postsuper B2: removed
    09:05:00 local A1: {forwarded("bob", "all", "B2")}
    09:05:01 smtp B2: to=<leo>, orig_to=<all>, relay=mx, status=sent (250 ok)
    """)
  expect attempts_in(messages[0]) == [("ann", [0]), ("leo", [2, 3])]
}

// ---- Someone who is sent back ----

const sent_back = """
  09:00:00 qmgr A1: from=<may@aunt.example>, size=900, nrcpt=2 (queue active)
  09:00:01 local A1: to=<ann@home.example>, orig_to=<bob@home.example>, relay=local, dsn=2.0.0, status=sent (delivered to mailbox)
  09:00:01 local A1: to=<bob@home.example>, relay=local, dsn=2.0.0, status=sent (forwarded as B2)
  09:00:01 qmgr B2: from=<may@aunt.example>, size=900, nrcpt=1 (queue active)
  09:00:02 local B2: to=<bob@home.example>, relay=local, dsn=2.0.0, status=sent (forwarded as A1)
  09:00:02 qmgr B2: removed
  09:00:02 qmgr A1: removed
  """

test "someone who is sent back to a number keeps their row until a later line takes it" {
  expect verdict(sent_back) == "unknown, 1 of 2"
  expect recipient_rows(sent_back) == [
    "✓ delivered  ann@home.example",
    "    2027-01-04 09:00:01  A1  delivered via local",
    "? unknown    bob@home.example  it left the queue with no outcome logged",
    "    2027-01-04 09:00:01  A1  forwarded via local → B2",
    "    2027-01-04 09:00:02  B2  forwarded via local → A1",
  ]

  var lines = sent_back.lines().map(line => Text(line))
  lines.insert(6, lines[1].replace("09:00:01", "09:00:02"))
  taken = lines.join("\n")
  expect verdict(taken) == "delivered, 1 of 1"
  expect recipient_rows(taken).filter(row => not row.starts_with(" "))
    == ["✓ delivered  ann@home.example"]
}

test "someone who is forwarded in a circle keeps their row until a later line takes it" {
  circle = """
    09:00:00 local A1: {forwarded("ann", "all", "B2")}
    09:00:01 local B2: {forwarded("bob", "all", "A1")}
    """
  later = "09:00:02 smtp A1: to=<leo>, orig_to=<all>, relay=mx, status=sent (250 ok)"
  expect attempts_in(postfix_messages(circle)[0]) == [("bob", [0, 1])]
  expect attempts_in(postfix_messages("{circle}\n{later}")[0]) == [("leo", [0, 1, 2])]
}

test "someone who takes their own place keeps their row when they're sent back" {
  messages = postfix_messages("""
    09:00:00 local A1: {forwarded("bob", "bob", "B2")}
    09:00:01 local B2: {forwarded("bob", "bob", "A1")}
    """)
  expect attempts_in(messages[0]) == [("bob", [0, 1])]
}

test "an earlier line takes nobody's row, even if its recipient is sent back along with them" {
  log = log_of([
    "A1 filtered to=ann,bob as=B2",
    "mail postfix/local: A1: to=<ann>, orig_to=<bob>, relay=local, status=sent (ok)",
    "B2 filtered to=ann,bob as=A1",
  ])
  expect attempts_in(histories.assemble(log.lines)[0]) == [("ann", [0, 1, 2]), ("bob", [0, 2])]
}

// ---- Generated mail that's forwarded, filtered and addressed twice ----

type People = Set<Person> where not it.is_empty()

// One address that the message was sent to: how often it was forwarded, and who got it in the end.
data Route { forwards: Forwards, people: People }

type Routes = List<Route> where 1 <= it.size <= 4

// Postfix repeats the address that the sender wrote as the orig_to, however often it's forwarded.
fn handlings(routes: Routes) -> List<Handling> {
  var all = List<Handling>()
  for at, route in routes {
    orig_to = "alias{at}"
    var number = "A1"
    for hop in 0..route.forwards {
      next = "F{at}x{hop}"
      all.push(Handling { number, to: "inner{at}x{hop}", orig_to, response: forwarded_as(next) })
      number = next
    }

    for person in route.people {
      response = Response { relay: "local", reply: "delivered to mailbox" }
      all.push(Handling { number, to: person.name, orig_to, response })
    }
  }

  all
}

type SpamFilter = absent | keeps_orig_to | drops_orig_to

// Has the message pass the filter, with its aliases expanded, before the rest happens to it.
fn behind(filter: SpamFilter, take all: List<Handling>) -> List<Handling> {
  if filter is :absent { return all }
  response = queued_as("A1")
  passes =
    all.filter(one => one.number == "A1").map(one => Handling { ..one, number: "A0", response })
  if filter is :drops_orig_to {
    // What came out of the filter is then the original address.
    for edit one in all {
      first = passes.first_where(pass => pass.orig_to == one.orig_to)
      one.orig_to = if one.number == "A1" { none } else { first?.to }
    }
  }

  passes + all
}

test "mail that reached everyone is delivered, with a row for just those who got it" (
  routes: Routes,
  filter: SpamFilter,
) {
  reached = Set.of(routes.flat_map(route => route.people.map(person => Address(person.name))))
  [found] = messages_after(behind(filter, handlings(routes))) else panic("it's one message")
  expect Set.of(found.recipients.keys()) == reached
  expect found.outcome() == :delivered and found.total() == reached.size
}

test "that mail is unknown if any one of its statuses isn't logged" (routes: Routes, pick: Size) {
  all = handlings(routes)
  expect messages_after(all, lost: pick % all.size)[0].outcome() == :unknown
}
