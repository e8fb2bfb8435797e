// Mail that this server rejects.
import ../assembled { lines_of, outcomes, postfix_messages }
import ../histories
import ../message { Outcome }
import ../postfix_model { Number, Person }
import ../samples { january_8, log_of, merged, postfix_log }
import ../screens { down, listed, one_unnamed, opened, verdict }
import ../statuses { passed }

// ---- How it's shown ----

const refusals = """
  09:00:00 smtpd NOQUEUE: reject: RCPT from mx.aunt.example[192.0.2.7]: 550 5.1.1 <granpa@home.example>: Recipient address rejected: User unknown; from=<may@aunt.example> to=<granpa@home.example> proto=ESMTP helo=<mx.aunt.example>
  09:01:00 smtpd NOQUEUE: reject: RCPT from mx.aunt.example[192.0.2.7]: 450 4.2.0 <ann@home.example>: Recipient address rejected: Greylisted; from=<may@aunt.example> to=<ann@home.example> proto=ESMTP helo=<mx.aunt.example>
  09:02:00 smtpd A1: client=mx.aunt.example[192.0.2.7]
  09:02:01 cleanup A1: milter-reject: END-OF-MESSAGE from mx.aunt.example[192.0.2.7]: 5.7.1 Spam message rejected; from=<may@aunt.example> to=<bob@home.example> proto=ESMTP helo=<mx.aunt.example>
  09:03:00 smtpd A1: client=mx.town.example[192.0.2.9]
  09:03:00 smtpd A1: reject: RCPT from mx.town.example[192.0.2.9]: 550 5.1.1 <anne@home.example>: Recipient address rejected: User unknown; from=<joe@town.example> to=<anne@home.example> proto=ESMTP helo=<mx.town.example>
  09:03:01 qmgr A1: from=<joe@town.example>, size=700, nrcpt=2 (queue active)
  09:03:02 local A1: to=<bob@home.example>, relay=local, dsn=2.0.0, status=sent (delivered to mailbox)
  """

test "mail that's refused at the door is listed" {
  log = postfix_log(refusals)
  expect listed(log) == [
    "✗ failed     joe@town.example → anne@home.example, bob@home.example",
    "  1 of 3     2027-01-04 09:03:00  (no subject)",
    "✗ failed     may@aunt.example → bob@home.example",
    "  0 of ?     2027-01-04 09:02:00  (no subject)",
    "? unknown    may@aunt.example → ann@home.example",
    "  0 of 1     2027-01-04 09:01:00  (no subject)",
    "✗ failed     may@aunt.example → granpa@home.example",
    "  0 of 1     2027-01-04 09:00:00  (no subject)",
  ]
  expect listed(log, "/may\r") == listed(log)[2..]
  expect opened(log).filter(row => not row.starts_with(" "))[1..4] == [
    "✗ failed     anne@home.example  this server refused it",
    "✓ delivered  bob@home.example",
    one_unnamed,
  ]
  expect opened(log, "{down.repeat(2)}\r")[2]
    == "? unknown    ann@home.example  the sender was told to try again"
  expect opened(log, "{down.repeat(3)}\r")[2..] == [
    "✗ failed     granpa@home.example  this server refused it",
    "    2027-01-04 09:00:00  NOQUEUE  failed: this server refused it",
    "                                  550 5.1.1 <granpa@home.example>: Recipient address rejected: User unknown",
    "→ Logged as NOQUEUE  1 line, never queued",
  ]
}

test "each refused message's log lines can be opened" {
  (row, numbers) = each<(Int, [Int])>((0, [5, 6, 7, 8]), (1, [3, 4]), (2, [2]), (3, [1]))
  rows = opened(postfix_log(refusals), "{down.repeat(row)}\r{down}\r")
  expect rows.filter(text => text.starts_with("mail.log")) == numbers.map(n => "mail.log:{n}")
}

const postscreen = """
  09:00:00 postscreen NOQUEUE: reject: RCPT from [192.0.2.7]:4123: 550 5.7.1 Service unavailable; client [192.0.2.7] blocked using list.example; from=<may@aunt.example>, to=<ann@home.example>, proto=ESMTP, helo=<mx.aunt.example>
  09:01:00 postscreen NOQUEUE: reject: RCPT from [2001:db8::9]:5123: 450 4.3.2 Service currently unavailable; from=<joe@town.example>, to=<bob@home.example>, proto=ESMTP, helo=<mx.town.example>
  09:01:01 postscreen DISCONNECT [2001:db8::9]:5123
  """

test "mail that postscreen turns away is listed, and found by its sender" {
  log = postfix_log(postscreen)
  expect listed(log) == [
    "? unknown    joe@town.example → bob@home.example",
    "  0 of 1     2027-01-04 09:01:00  (no subject)",
    "✗ failed     may@aunt.example → ann@home.example",
    "  0 of 1     2027-01-04 09:00:00  (no subject)",
  ]
  expect listed(log, "/may\r") == listed(log)[2..]
  expect opened(log)[2] == "? unknown    bob@home.example  the sender was told to try again"
  refused = opened(log, "{down}\r")
  expect refused[2] == "✗ failed     ann@home.example  this server refused it"
  expect refused[4].ends_with("blocked using list.example")
  expect opened(log, "x").filter(row => row.starts_with("mail.log")) == ["mail.log:3"]
}

test "a message that's turned away leaves the number NOQUEUE to the program's own layout" {
  log = log_of([
    "NOQUEUE received from=may to=ann",
    "mail postfix/smtpd: NOQUEUE: reject: RCPT from mx[192.0.2.7]: 550 No; from=<joe> to=<ann>",
    "NOQUEUE delivered to=ann",
  ])
  expect outcomes(histories.assemble(log.lines)) == [:delivered, :failed]
}

// ---- When its number lapses ----

const rejected_and_reused = """
  Jan  4 09:00:00 mail postfix/smtpd[1]: B2: client=mx.aunt.example[192.0.2.7]
  Jan  4 09:00:01 mail postfix/cleanup[2]: B2: milter-reject: END-OF-MESSAGE from mx.aunt.example[192.0.2.7]: 4.7.1 Try again later; from=<may@aunt.example> to=<ann@home.example> proto=ESMTP helo=<mx>
  Jan  6 10:00:00 mail postfix/qmgr[3]: A1: from=<ann@home.example>, size=900, nrcpt=1 (queue active)
  Jan  6 10:00:01 mail postfix/smtp[4]: A1: to=<grandpa@oldisp.example>, relay=none, status=deferred (Host not found)
  Jan  6 10:00:01 mail postfix/cleanup[2]: B2: message-id=<notice@home.example>
  Jan  6 10:00:01 mail postfix/qmgr[3]: B2: from=<>, size=2900, nrcpt=1 (queue active)
  Jan  6 10:00:01 mail postfix/bounce[5]: A1: sender delay notification: B2
  Jan  6 10:00:02 mail postfix/local[6]: B2: to=<ann@home.example>, relay=local, status=sent (delivered to mailbox)
  Jan  6 10:00:02 mail postfix/qmgr[3]: B2: removed
  """

test "a rejected message doesn't get the lines of a notice that reuses its number days later" {
  (status, kind, badge, sender, title) = each(
    ("deferred", "delay", "? unknown", "<>", "<notice@home.example>"),
    ("bounced", "non-delivery", "✗ failed ", "(this server)", "Bounce notice"),
  )
  log = merged([rejected_and_reused.replace("deferred", status).replace("delay", kind)], january_8)
  expect listed(log) == [
    "✓ delivered  {sender} → ann@home.example",
    "  1 of 1     2027-01-06 10:00:01  {title}",
    "{badge}    ann@home.example → grandpa@oldisp.example",
    "  0 of 1     2027-01-06 10:00:00  (no subject)",
    "? unknown    may@aunt.example → ann@home.example",
    "  0 of ?     2027-01-04 09:00:00  (no subject)",
  ]
  expect opened(log, "{down}{down}\r").last() == "→ Queued as B2  2 lines, not seen leaving"
  expect opened(log, "{down}\r").has("→ Bounce notice to ann@home.example  ✓ delivered")
    == (status == "bounced")
}

const accepted_late = """
  09:00:00 smtpd A1: client=mx.aunt.example[192.0.2.7]
  09:00:01 smtpd A1: reject: RCPT from mx.aunt.example[192.0.2.7]: 550 5.1.1 User unknown; from=<may@aunt.example> to=<bbo@home.example> proto=ESMTP helo=<mx>
  10:00:01 qmgr A1: from=<may@aunt.example>, size=900, nrcpt=1 (queue active)
  15:00:00 smtp A1: to=<carl@far.example>, relay=mx.far.example[198.51.100.9]:25, status=sent (250 mx postfix/smtpd[9]: C3: queued as C3, BOUNCE)
  15:00:00 qmgr A1: removed
  """

test "a message that's counted within an hour of its rejection keeps its number" {
  expect verdict(accepted_late) == "failed, 1 of 2"
  expect opened(postfix_log(accepted_late)).filter(row => not row.starts_with(" "))[1..] == [
    "✗ failed     bbo@home.example  this server refused it",
    "✓ delivered  carl@far.example",
    "→ Queued as A1  5 lines, left the queue",
  ]
  expect listed(postfix_log(accepted_late.replace("10:00:01", "10:00:02"))) == [
    "✓ delivered  may@aunt.example → carl@far.example",
    "  1 of 1     2027-01-04 10:00:02  (no subject)",
    "✗ failed     may@aunt.example → bbo@home.example",
    "  0 of ?     2027-01-04 09:00:00  (no subject)",
  ]
}

test "a number only lapses if its use has a rejection, and no count or other attempt" {
  rejection = "B2: reject: RCPT from mx[::2]: 550 No; from=<may>{each("", " to=<bob>")}"
  (second, third, is_joined) = each<(Text, Text, Bool)>(
    (rejection, "B2: message-id=<lake>", false),
    (rejection, "B2: from=<may>, size=900, nrcpt=1", true),
    ("B2: from=<may>, size=900, nrcpt=1", rejection, true),
    ("B2: to=<ann>, relay=none, status=deferred (no answer)", rejection, true),
    (rejection, "A1: {passed("ann", "B2")}", true),
    ("B2: client=mx", "B2: message-id=<lake>", true),
  )
  messages = postfix_messages("""
    09:00:00 smtpd A1: client=mx
    09:00:00 smtpd {second}
    09:00:00 smtpd {third}
    23:00:00 qmgr B2: removed
    """)
  expect messages.flat_map(lines_of).has([1, 2, 3]) == is_joined
}

test "the hour after a rejection is counted from the use's last line, whatever that says" {
  (last, next, count) = each(
    ("09:50:00", "10:50:00", 1),
    ("09:50:00", "10:50:00.000001", 2),
    ("09:50:00", "01:00:00", 1),
    ("07:00:00", "09:00:00", 2),
  )
  messages = postfix_messages("""
    09:00:00 smtpd A1: reject: RCPT from mx[::2]: 550 No; from=<may> to=<bob>
    {last} cleanup A1: warning: header X
    {next} qmgr A1: from=<may>, size=900, nrcpt=1
    """)
  expect messages.size == count
}

// Each message's outcome, and its lines as they were written.
fn summaries(short: [Text]) -> List<(Outcome, List<Text>)> {
  lines = postfix_log(short.join("\n")).lines
  histories.assemble(lines).map(found => {
    (found.outcome(), found.stays.flat_map(stay => stay.lines.map(id => lines[id].source.text)))
  })
}

test "a rejected message and the mail that's logged over an hour later don't affect each other" (
  rejections: List<(Number, Person, Bool)>,
  drawn: List<postfix_model.Step>,
) {
  earlier = rejections.map(((number, to, is_final)) => {
    "09:00:00 smtpd {postfix_model.Step { wait: :no_time, number, act: :reject(to, is_final) }.text()}"
  })

  later = postfix_model.readable(drawn).map(step => "10:00:00.000001 smtp {step.text()}")
  expect summaries(earlier + later) == summaries(earlier) + summaries(later)
}
