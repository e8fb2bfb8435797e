// Forwarding that makes several copies of one recipient's mail.
import ../assembled { attempts_in, fates, postfix_messages }
import ../entry { Address }
import ../message { Message }
import ../samples { postfix_log }
import ../screens { one_unnamed, opened, recipient_rows, verdict }
import ../statuses { Response, forwarded, forwarded_as, passed, queued_as }
import ./handling { Forwards, Handling, messages_after }

// The rows of someone at far.example who got the copy that A1 forwarded under this number.
fn reached_under(number: Str, name: Str) -> List<Text> {
  [
    "✓ delivered  {name}@far.example",
    "    2027-01-04 09:00:01  A1  forwarded via local → {number}",
    "    2027-01-04 09:00:02  {number}  delivered via mx.far.example[198.51.100.9]:25",
  ]
}

// ---- Someone who is sent on to several numbers ----

const forwarded_twice = """
  09:00:00 qmgr A1: from=<may@aunt.example>, size=900, nrcpt=1 (queue active)
  09:00:01 qmgr B2: from=<may@aunt.example>, size=990, nrcpt=1 (queue active)
  09:00:01 local A1: to=<family@home.example>, relay=local, status=sent (forwarded as B2)
  09:00:01 qmgr C3: from=<may@aunt.example>, size=990, nrcpt=1 (queue active)
  09:00:01 local A1: to=<family@home.example>, relay=local, status=sent (forwarded as C3)
  09:00:01 qmgr A1: removed
  09:00:02 smtp C3: to=<carl@far.example>, orig_to=<family@home.example>, relay=mx.far.example[198.51.100.9]:25, status=sent (250 ok)
  09:00:02 qmgr C3: removed
  09:00:20 postsuper B2: removed
  """

test "an address that's forwarded under two numbers keeps its row while one is untried" {
  expect verdict(forwarded_twice) == "unknown, 1 of 2"
  expect recipient_rows(forwarded_twice)[..3] == [
    "? unknown    family@home.example  it left the queue with no outcome logged",
    "    2027-01-04 09:00:01  A1  forwarded via local → B2",
    "    2027-01-04 09:00:01  A1  forwarded via local → C3",
  ]
  expect recipient_rows(forwarded_twice)[3..] == reached_under("C3", "carl")
}

test "once both are tried, it loses its row, and each member has just their own copy's lines" {
  var lines = forwarded_twice.lines().map(line => Text(line))
  lines.insert(8, lines[6].replace("C3", "B2").replace("carl", "dora"))
  both = lines.join("\n")
  expect verdict(both) == "delivered, 2 of 2"
  expect recipient_rows(both) == reached_under("C3", "carl") + reached_under("B2", "dora")
}

test "an alias keeps its row until each of its numbers has a status for it or a member" {
  (under_first, has_row) = each(
    ("from=<may>, size=900, nrcpt=1", true),
    ("reject: RCPT from mx[::2]: 450 No; from=<may> to=<all>", true),
    ("to=<zoe>, relay=mx, status=sent (250 ok)", true),
    ("to=<zoe>, orig_to=<all>, relay=none, status=deferred (no answer)", false),
    ("to=<all>, relay=mx, status=sent (250 ok)", false),
  )
  messages = postfix_messages("""
    09:00:00 smtp A1: {each(passed("all", "B2"), forwarded("all", "all", "B2"))}
    09:00:01 smtp B2: {under_first}
    09:00:02 smtp A1: {each(passed("all", "C3"), forwarded("all", "all", "C3"))}
    09:00:03 smtp C3: to=<leo>, orig_to=<all>, relay=mx, status=sent (250 ok)
    """)
  expect messages[0].recipients.has(Address("all")) == has_row
}

test "two uses of one number are two copies" {
  messages = postfix_messages("""
    09:00:00 local A1: {forwarded("ann", "all", "B2")}
    09:00:00 postsuper B2: removed
    09:05:00 local A1: {forwarded("ann", "all", "B2")}
    09:05:01 smtp B2: to=<leo>, orig_to=<all>, relay=mx, status=sent (250 ok)
    """)
  expect attempts_in(messages[0]) == [("ann", [0, 2]), ("leo", [2, 3])]
}

const one_of_two_copies = """
  09:00:00 qmgr A1: from=<may@aunt.example>, size=900, nrcpt=1 (queue active)
  09:00:01 qmgr B2: from=<may@aunt.example>, size=990, nrcpt=1 (queue active)
  09:00:01 local A1: to=<ann@home.example>, relay=local, status=sent (forwarded as B2)
  09:00:01 qmgr C3: from=<may@aunt.example>, size=990, nrcpt=1 (queue active)
  09:00:01 local A1: to=<ann@home.example>, relay=local, status=sent (forwarded as C3)
  09:00:01 qmgr A1: removed
  09:00:02 local C3: to=<ann@home.example>, relay=local, status=sent (delivered to mailbox)
  09:00:02 qmgr C3: removed
  09:00:20 postsuper B2: removed
  """

// README.md gives this as a limit.
test "a delivery of their own under one number is enough, once the other has left" {
  expect verdict(one_of_two_copies) == "delivered, 1 of 1"
  expect attempts_in(postfix_messages(one_of_two_copies)[0]) == [("ann@home.example", [2, 4, 6])]

  still_queued = one_of_two_copies.lines()[..8].join("\n")
  expect verdict(still_queued) == "unknown, 1 of 1"
  expect opened(postfix_log(still_queued))[2]
    == "The logs don't show that Postfix is done with it, so there may be others."
}

// ---- A forward that keeps a copy ----

const kept_copy = """
  09:00:00 qmgr A1: from=<may@aunt.example>, size=900, nrcpt=1 (queue active)
  09:00:01 local A1: to=<ann@home.example>, relay=local, status=bounced (mailbox is full)
  09:00:01 qmgr B2: from=<may@aunt.example>, size=990, nrcpt=1 (queue active)
  09:00:01 local A1: to=<ann@home.example>, relay=local, status=sent (forwarded as B2)
  09:00:01 qmgr A1: removed
  09:00:02 smtp B2: to=<carl@far.example>, orig_to=<ann@home.example>, relay=mx.far.example[198.51.100.9]:25, status=sent (250 ok)
  09:00:02 qmgr B2: removed
  """

test "someone who is forwarded and keeps a copy has a row with its outcome, in either order" {
  var lines = kept_copy.lines()
  if each(false, true) { lines.swap(1, 3) }
  log = lines.join("\n")
  expect verdict(log) == "failed, 1 of 2"
  expect recipient_rows(log)[..2] == [
    "✗ failed     ann@home.example  the server gave up",
    "    2027-01-04 09:00:01  A1  failed via local",
  ]
  expect recipient_rows(log)[2..] == reached_under("B2", "carl")
}

test "a copy that's kept doesn't stand for the one that's forwarded" {
  log = kept_copy.replace("bounced (mailbox is full)", "sent (delivered to mailbox)")
  ann: List<Text> = [
    "✓ delivered  ann@home.example",
    "    2027-01-04 09:00:01  A1  delivered via local",
  ]
  expect verdict(log) == "delivered, 2 of 2"
  expect recipient_rows(log) == ann + reached_under("B2", "carl")

  cut_short = log.lines()[..5].join("\n")
  expect verdict(cut_short) == "unknown, 1 of 2"
  expect recipient_rows(cut_short) == ann + [one_unnamed]
}

test "someone who is only deferred before they're forwarded keeps no copy" {
  log = kept_copy.replace("bounced (mailbox is full)", "deferred (try later)")
  var rows = reached_under("B2", "carl")
  rows.insert(1, "    2027-01-04 09:00:01  A1  deferred via local")
  expect verdict(log) == "delivered, 1 of 1"
  expect recipient_rows(log) == rows
}

test "someone who is forwarded and then expires kept no copy" {
  log = """
    09:00:00 qmgr A1: from=<may@aunt.example>, size=900, nrcpt=1 (queue active)
    09:00:01 local A1: to=<ann@home.example>, relay=local, status=sent (forwarded as B2)
    09:00:01 local A1: to=<ann@home.example>, relay=local, status=deferred (mailbox is locked)
    23:00:00 qmgr A1: from=<may@aunt.example>, status=expired, returned to sender
    """
  expect verdict(log) == "failed, 0 of 1"
  expect recipient_rows(log) == [
    "✗ failed     ann@home.example  the server gave up",
    "    2027-01-04 09:00:01  A1  forwarded via local → B2",
    "    2027-01-04 09:00:01  A1  deferred via local",
    "    2027-01-04 23:00:00  A1  failed: it waited too long, and expired",
  ]
}

test "a kept copy gives the outcome, though its keeper inherits more with the forwarding line" {
  own = "09:00:01 local B2: to=<ann>, relay=local, status=bounced (disk full)"
  onward = "09:00:01 local B2: {forwarded("ann", "all", "C3")}"
  (lines, kept, sent) = each(("{own}\n{onward}", 1, 2), ("{onward}\n{own}", 2, 1))
  messages = postfix_messages("""
    09:00:00 smtp A1: {passed("all", "B2")}
    {lines}
    09:00:02 smtp C3: to=<leo>, orig_to=<all>, relay=mx, status=sent (250 ok)
    """)
  expect attempts_in(messages[0]) == [("ann", [0, kept]), ("leo", [0, sent, 3])]
  expect fates(messages[0]) == [:given_up, :delivered]
}

test "someone who keeps a copy still has the line that forwarded it to them" {
  messages = postfix_messages("""
    09:00:00 local A1: to=<ann>, relay=local, status=sent (delivered to mailbox)
    09:00:00 local A1: {forwarded("ann", "all", "B2")}
    09:00:01 local B2: to=<bob>, orig_to=<all>, relay=local, status=sent (delivered to mailbox)
    09:00:01 local B2: {forwarded("bob", "all", "C3")}
    09:00:02 smtp C3: to=<leo>, orig_to=<all>, relay=mx, status=sent (250 ok)
    """)
  expect attempts_in(messages[0]) == [("ann", [0]), ("bob", [1, 2]), ("leo", [1, 3, 4])]
}

// ---- Generated copies ----

table Ending | response: Response {
  delivered  | Response { relay: "mx" }
  bounced    | Response { relay: "mx", word: "bounced", reply: "550 no" }
}

// One of the copies that Ann's mail is forwarded as, each to someone different. It may be forwarded
// again on its way. It has no ending if it's never tried, and a slow one is tried after the rest.
data Branch { forwards: Forwards, ending: Ending?, is_slow: Bool }

type Branches = List<Branch> where 1 <= it.size <= 4

fn for_ann(number: Str, response: Response) -> Handling {
  Handling { number, to: "ann", orig_to: none, response }
}

fn arrival(is_filtered: Bool) -> List<Handling> {
  if not is_filtered { return [] }
  [for_ann("A0", queued_as("A1"))]
}

// Returns all that happens to the copy at this position.
fn Branch.handlings(self, at: Size) -> List<Handling> {
  var all = List<Handling>(), number = "A1"
  for hop in 0..=@forwards {
    next = "F{at}x{hop}"
    all.push(for_ann(number, forwarded_as(next)))
    number = next
  }

  if @ending is some(ending) {
    all.push(Handling { number, to: "member{at}", orig_to: "ann", response: ending.response })
  }

  all
}

fn branching(branches: Branches) -> List<Handling> {
  var early = List<Handling>(), late = List<Handling>()
  for at, branch in branches {
    var own = branch.handlings(at)
    if branch.is_slow { late.append(own.split_off(1)) }
    early.append(own)
  }

  early + late
}

// Returns the lines in someone's row, if they have one. The log begins with each number's count.
fn row_of(found: Message, all: [Handling], name: Str) -> List<Handling>? {
  counts = Set.of(all.map(one => one.number)).size
  (try found.recipients.get(Address(name))).attempts.map(attempt => all[attempt.line - counts])
}

fn expect_members(found: Message, all: [Handling], branches: Branches, is_filtered: Bool) {
  for at, branch in branches {
    expect row_of(found, all, "member{at}")
      == branch.ending.map(_ => arrival(is_filtered) + branch.handlings(at))
  }
}

test "each forwarded copy is shown with its own lines, or as unknown if it's never tried" (
  branches: Branches,
  is_filtered: Bool,
) {
  all = arrival(is_filtered) + branching(branches)
  [found] = messages_after(all) else panic("it's one message")
  expect found.recipients.get(Address("ann")).map(ann => found.fate(ann).outcome)
    == if branches.any(branch => branch.ending is none) { some(:unknown) } else { none }
  expect_members(found, all, branches, is_filtered)
}

test "a copy that's kept is shown apart from those that are forwarded, whenever it's logged" (
  branches: Branches,
  is_filtered: Bool,
  ending: Ending,
  pick: Size,
) {
  locked = Response { relay: "local", word: "deferred", reply: "locked" }
  own = [for_ann("A1", locked), for_ann("A1", ending.response)]
  var rest = branching(branches)
  rest.insert(pick % (rest.size + 1), own[1])
  all = arrival(is_filtered) + [own[0]] + rest
  [found] = messages_after(all) else panic("it's one message")
  expect_members(found, all, branches, is_filtered)

  // If she's forwarded again under a later number, she keeps no copy there.
  again = rest.filter(one => one.to == "ann" and one.number != "A1")
  row = row_of(found, all, "ann") else panic("she has no row")
  expect row.filter(one => not again.has(one)) == arrival(is_filtered) + own
  if ending is :bounced { expect found.outcome() != :delivered }
}
