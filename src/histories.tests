import ./entry { Address }
import ./message { LineId, Outcome }
import ./model { Step, Story }
import ./samples { log_of, postfix_log }

fn messages_in(lines: [Str]) -> List<Message> {
  log = log_of(lines)
  expect log.unreadable.is_empty()
  assemble(log.lines)
}

fn outcomes(messages: [Message]) -> List<Outcome> { messages.map(each_one => each_one.outcome()) }

fn fates(found: Message) -> List<message.Fate> {
  found.recipients.map((_, recipient) => found.fate(recipient))
}

// The lines of each of a message's stays.
fn lines_of(found: Message) -> List<List<LineId>> { found.stays.map(stay => stay.lines) }

test "interleaved lines are joined by queue number" {
  messages = messages_in([
    "A received from=may to=ann,bob",
    "B received from=joe to=ann",
    "A delivered to=ann",
    "B deferred to=ann",
    "A delivered to=bob",
  ])
  expect messages.map(lines_of) == [[[0, 2, 4]], [[1, 3]]]
  expect outcomes(messages) == [:delivered, :unknown]
}

test "a number that's reused after its message has left starts a new history" {
  messages = messages_in([
    "A received from=may to=ann",
    "A failed to=ann",
    "A removed",
    "A received from=joe to=ann",
    "A delivered to=ann",
    "A removed",
    "A delivered to=ann",
  ])
  expect messages.map(lines_of) == [[[0, 1, 2]], [[3, 4, 5]], [[6]]]
  expect outcomes(messages) == [:failed, :delivered, :unknown]
}

test "if the removed line is missing, the earlier message gets no credit from the later one" {
  messages = messages_in([
    "A received from=may to=ann",
    "A deferred to=ann",
    "A received from=joe to=ann",
    "A delivered to=ann",
    "A removed",
  ])
  expect outcomes(messages) == [:unknown, :delivered]
}

test "a history goes on through the spam filter, while its first number is used again" {
  messages = messages_in([
    "A received from=may to=ann",
    "A filtered to=ann as=B",
    "A removed",
    "A received from=joe to=ann",
    "B delivered to=ann",
  ])
  expect messages.map(lines_of) == [[[0, 1, 2], [1, 4]], [[3]]]
  expect outcomes(messages) == [:delivered, :unknown]
}

test "passing the spam filter isn't delivery" {
  messages = messages_in(["A received from=may to=ann", "A filtered to=ann as=B", "A removed"])
  expect outcomes(messages) == [:unknown]
}

test "the filter may split a message, and give it a number that it had before" {
  messages = messages_in([
    "A received from=may to=ann,bob",
    "A filtered to=ann as=B",
    "A filtered to=bob as=C",
    "A removed",
    "B delivered to=ann",
    "C filtered to=bob as=A",
    "C removed",
    "A delivered to=bob",
  ])
  expect messages.map(lines_of) == [[[0, 1, 2, 3], [1, 4], [2, 5, 6], [5, 7]]]
  expect outcomes(messages) == [:delivered]
}

test "the filter may log a line for each recipient, with one new number for them all" {
  messages = messages_in([
    "A received from=may to=ann,bob",
    "A filtered to=ann as=B",
    "A filtered to=bob as=B",
    "A removed",
    "B delivered to=bob",
    "B removed",
  ])
  expect fates(messages[0]) == [:dropped, :delivered]
  expect messages.map(lines_of) == [[[0, 1, 2, 3], [1, 2, 4, 5]]]
}

test "a bounce notice is a message of its own, and its delivery isn't the original's" {
  messages = messages_in([
    "C received from=joe to=bob",
    "C removed",
    "A received from=may to=ann",
    "A failed to=ann",
    "A bounce as=C to=may",
    "A removed",
    "C delivered to=may",
  ])
  expect outcomes(messages) == [:unknown, :failed, :delivered]
  expect messages[1].notices == [2] and messages[2].origin == :notice(1)
}

test "a bounce notice is delivered only when it has reached all of its own recipients" {
  lines = ["A received from=may to=ann", "A bounce as=N to=may,root", "N delivered to=may"]
  expect outcomes(messages_in(lines)) == [:unknown, :unknown]
  expect outcomes(messages_in(lines + ["N removed"])) == [:unknown, :unknown]
  expect outcomes(messages_in(lines + ["N failed to=root"])) == [:unknown, :failed]
  expect outcomes(messages_in(lines + ["N delivered to=root"])) == [:unknown, :delivered]
}

test "a later bounce line adds its new recipients to the notice, and keeps the attempts" {
  messages = messages_in([
    "A received from=may to=ann,bob",
    "A bounce as=N to=may",
    "N delivered to=may",
    "A filtered as=B to=bob",
    "B bounce as=N to=may,root",
  ])
  expect messages.map(lines_of) == [[[0, 1, 3], [3, 4]], [[1, 2, 4]]]
  expect fates(messages[1]) == [:delivered, :waiting] and messages[1].outcome() == :unknown
}

test "someone who is added to a renumbered notice waits under its new number" {
  lines = [
    "A bounce as=N to=may",
    "N filtered as=M to=may",
    "N removed",
    "A bounce as=M to=root",
    "M delivered to=may",
  ]
  expect fates(messages_in(lines)[1]) == [:delivered, :waiting]
  expect fates(messages_in(lines + ["M removed"])[1]) == [:delivered, :dropped]
}

test "a bounce line begins a new notice if its number has left, or anything else holds it" {
  before = ["A received from=may to=ann", "A bounce as=N to=may"] + each<[Str]>(
    ["N removed"],
    ["N filtered as=M to=may", "N removed"],
    ["N received from=joe to=may"],
    ["B bounce as=N to=may"],
    ["A filtered as=N to=ann"],
    ["A removed"],
  )
  messages = messages_in(before + ["A bounce as=N to=root"])
  expect lines_of(messages[messages.size - 1]) == [[before.size]]
  expect messages[1] == messages_in(before)[1]
}

test "a delivery counts when its line has the domain in another case, even outside ASCII" {
  lines = ["A received from=may to=ann@MÜLLER.example", "A delivered to=ann@müller.example"]
  expect outcomes(messages_in(lines + ["A removed"])) == [:delivered]
}

test "a delivery counts when its line repeats a field that the layout doesn't have" {
  log = log_of(["A received from=may to=ann", "A delivered to=ann tag=a tag=b", "A removed"])
  expect outcomes(assemble(log.lines)) == [:delivered]
}

fn postfix_messages(short: Str) -> List<Message> {
  log = postfix_log(short)
  expect log.unreadable.is_empty()
  assemble(log.lines)
}

test "Postfix's lines are joined by number, from an arrival to a removal" {
  messages = postfix_messages("""
    09:00:00 smtpd A1: client=mx[192.0.2.7]
    09:00:00 cleanup B2: warning: header X
    09:00:01 cleanup A1: warning: header X
    09:00:02 pickup A1: uid=1000 from=<ann>
    09:00:03 qmgr A1: removed
    09:00:04 cleanup A1: warning: header X
    """)
  expect messages.map(lines_of) == [[[0, 2]], [[1]], [[3, 4]], [[5]]]
}

test "a message expires for those whose last status under that number is deferred" {
  messages = postfix_messages("""
    09:00:00 smtpd A1: reject: RCPT from mx[192.0.2.7]: 450 Wait; from=<may> to=<zoe> proto=ESMTP
    09:00:01 smtp A1: to=<ann>, relay=none, status=deferred (no answer)
    09:00:01 smtp A1: to=<bob>, relay=none, status=deferred (no answer)
    09:00:01 smtp A1: to=<leo>, relay=none, status=deferred (no answer)
    09:10:00 smtp A1: to=<ann>, relay=mx, status=sent (250 ok)
    09:10:00 smtp A1: to=<bob>, relay=none, status=deferred (no answer)
    23:00:00 qmgr A1: from=<may>, status=expired, returned to sender
    23:10:00 qmgr A1: from=<may>, status=expired, returned to sender
    """)
  expect fates(messages[0]) == [:put_off, :delivered, :refused, :refused]
  expect messages[0].recipients.map((_, one) => one.attempts.map(attempt => attempt.line))
    == [[0], [1, 4], [2, 5, 6], [3, 6]]
}

test "a message that's turned away leaves the number NOQUEUE to the program's own layout" {
  log = log_of([
    "NOQUEUE received from=may to=ann",
    "mail postfix/smtpd: NOQUEUE: reject: RCPT from mx[192.0.2.7]: 550 No; from=<joe> to=<ann>",
    "NOQUEUE delivered to=ann",
  ])
  expect outcomes(assemble(log.lines)) == [:delivered, :failed]
}

fn expect_same(found: Message, story: Story) {
  expect found.outcome().name == story.outcome.name
  expect found.stays.map(stay => ("{stay.number}", stay.lines, stay.has_left))
    == story.stays.map(stay => (Text(stay.number.name), stay.steps, stay.has_left))

  expect found.recipients.size == story.recipients.size
  for recipient in story.recipients {
    recorded = found.recipients[Address(recipient.person)]
    expect recorded.attempts.map(attempt => attempt.line) == recipient.attempts
    expect found.fate(recorded).name == recipient.fate.name
  }

  expect found.notices == story.notices
  expect (if found.origin is :notice(about) { some(about) } else { none }) == story.original
  expect (found.origin is :not_logged) == not story.is_start_logged
}

test "any log gives the model's histories and outcomes" (drawn: List<Step>) {
  steps = model.readable(drawn)
  (messages, stories) = (assemble(model.log(steps).lines), model.stories(steps))
  expect messages.size == stories.size
  for id, story in stories { expect_same(messages[id], story) }
}
