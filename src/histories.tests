import ./assembled { attempts_in, fates, lines_of, messages_in, outcomes, postfix_messages }
import ./entry { Address }
import ./message { LineId, Outcome }
import ./model { Step, Story }
import ./postfix_model { Number, Person, Status }
import ./samples { log_of, postfix_log }
import ./statuses { passed }

test "interleaved lines are joined by queue number" {
  messages = messages_in([
    "A received from=may to=ann,bob",
    "B received from=joe to=ann",
    "A delivered to=ann",
    "B deferred to=ann",
    "A delivered to=bob",
  ])
  expect messages.map(lines_of) == [[[0, 2, 4]], [[1, 3]]]
  expect outcomes(messages) == [:delivered, :unknown]
}

test "a number that's reused after its message has left starts a new history" {
  messages = messages_in([
    "A received from=may to=ann",
    "A failed to=ann",
    "A removed",
    "A received from=joe to=ann",
    "A delivered to=ann",
    "A removed",
    "A delivered to=ann",
  ])
  expect messages.map(lines_of) == [[[0, 1, 2]], [[3, 4, 5]], [[6]]]
  expect outcomes(messages) == [:failed, :delivered, :unknown]
}

test "if the removed line is missing, the earlier message gets no credit from the later one" {
  messages = messages_in([
    "A received from=may to=ann",
    "A deferred to=ann",
    "A received from=joe to=ann",
    "A delivered to=ann",
    "A removed",
  ])
  expect outcomes(messages) == [:unknown, :delivered]
}

test "a history goes on through the spam filter, while its first number is used again" {
  messages = messages_in([
    "A received from=may to=ann",
    "A filtered to=ann as=B",
    "A removed",
    "A received from=joe to=ann",
    "B delivered to=ann",
  ])
  expect messages.map(lines_of) == [[[0, 1, 2], [1, 4]], [[3]]]
  expect outcomes(messages) == [:delivered, :unknown]
}

test "passing the spam filter isn't delivery" {
  messages = messages_in(["A received from=may to=ann", "A filtered to=ann as=B", "A removed"])
  expect outcomes(messages) == [:unknown]
}

test "the filter may split a message, and give it a number that it had before" {
  messages = messages_in([
    "A received from=may to=ann,bob",
    "A filtered to=ann as=B",
    "A filtered to=bob as=C",
    "A removed",
    "B delivered to=ann",
    "C filtered to=bob as=A",
    "C removed",
    "A delivered to=bob",
  ])
  expect messages.map(lines_of) == [[[0, 1, 2, 3], [1, 4], [2, 5, 6], [5, 7]]]
  expect outcomes(messages) == [:delivered]
}

test "the filter may log a line for each recipient, with one new number for them all" {
  messages = messages_in([
    "A received from=may to=ann,bob",
    "A filtered to=ann as=B",
    "A filtered to=bob as=B",
    "A removed",
    "B delivered to=bob",
    "B removed",
  ])
  expect fates(messages[0]) == [:dropped, :delivered]
  expect messages.map(lines_of) == [[[0, 1, 2, 3], [1, 2, 4, 5]]]
}

test "a bounce notice is a message of its own, and its delivery isn't the original's" {
  messages = messages_in([
    "C received from=joe to=bob",
    "C removed",
    "A received from=may to=ann",
    "A failed to=ann",
    "A bounce as=C to=may",
    "A removed",
    "C delivered to=may",
  ])
  expect outcomes(messages) == [:unknown, :failed, :delivered]
  expect messages[1].notices == [2] and messages[2].origin == :notice(1)
}

test "a bounce notice is delivered only when it has reached all of its own recipients" {
  lines = ["A received from=may to=ann", "A bounce as=N to=may,root", "N delivered to=may"]
  expect outcomes(messages_in(lines)) == [:unknown, :unknown]
  expect outcomes(messages_in(lines + ["N removed"])) == [:unknown, :unknown]
  expect outcomes(messages_in(lines + ["N failed to=root"])) == [:unknown, :failed]
  expect outcomes(messages_in(lines + ["N delivered to=root"])) == [:unknown, :delivered]
}

test "a later bounce line adds its new recipients to the notice, and keeps the attempts" {
  messages = messages_in([
    "A received from=may to=ann,bob",
    "A bounce as=N to=may",
    "N delivered to=may",
    "A filtered as=B to=bob",
    "B bounce as=N to=may,root",
  ])
  expect messages.map(lines_of) == [[[0, 1, 3], [3, 4]], [[1, 2, 4]]]
  expect fates(messages[1]) == [:delivered, :waiting] and messages[1].outcome() == :unknown
}

test "someone who is added to a renumbered notice waits under its new number" {
  lines = [
    "A bounce as=N to=may",
    "N filtered as=M to=may",
    "N removed",
    "A bounce as=M to=root",
    "M delivered to=may",
  ]
  expect fates(messages_in(lines)[1]) == [:delivered, :waiting]
  expect fates(messages_in(lines + ["M removed"])[1]) == [:delivered, :dropped]
}

test "a bounce line begins a new notice if its number has left, or anything else holds it" {
  before = ["A received from=may to=ann", "A bounce as=N to=may"] + each<[Str]>(
    ["N removed"],
    ["N filtered as=M to=may", "N removed"],
    ["N received from=joe to=may"],
    ["B bounce as=N to=may"],
    ["A filtered as=N to=ann"],
    ["A removed"],
  )
  messages = messages_in(before + ["A bounce as=N to=root"])
  expect lines_of(messages[messages.size - 1]) == [[before.size]]
  expect messages[1] == messages_in(before)[1]
}

test "a delivery counts when its line has the domain in another case, even outside ASCII" {
  lines = ["A received from=may to=ann@MÜLLER.example", "A delivered to=ann@müller.example"]
  expect outcomes(messages_in(lines + ["A removed"])) == [:delivered]
}

test "a delivery counts when its line repeats a field that the layout doesn't have" {
  log = log_of(["A received from=may to=ann", "A delivered to=ann tag=a tag=b", "A removed"])
  expect outcomes(assemble(log.lines)) == [:delivered]
}

test "Postfix's lines are joined by number, from an arrival to a removal" {
  messages = postfix_messages("""
    09:00:00 smtpd A1: client=mx[192.0.2.7]
    09:00:00 cleanup B2: warning: header X
    09:00:01 cleanup A1: warning: header X
    09:00:02 pickup A1: uid=1000 from=<ann>
    09:00:03 qmgr A1: removed
    09:00:04 cleanup A1: warning: header X
    """)
  expect messages.map(lines_of) == [[[0, 2]], [[1]], [[3, 4]], [[5]]]
}

test "a message expires for those whose last status under that number is deferred" {
  messages = postfix_messages("""
    09:00:00 smtpd A1: reject: RCPT from mx[192.0.2.7]: 450 Wait; from=<may> to=<zoe> proto=ESMTP
    09:00:01 smtp A1: to=<ann>, relay=none, status=deferred (no answer)
    09:00:01 smtp A1: to=<bob>, relay=none, status=deferred (no answer)
    09:00:01 smtp A1: to=<leo>, relay=none, status=deferred (no answer)
    09:10:00 smtp A1: to=<ann>, relay=mx, status=sent (250 ok)
    09:10:00 smtp A1: to=<bob>, relay=none, status=deferred (no answer)
    23:00:00 qmgr A1: from=<may>, status=expired, returned to sender
    23:10:00 qmgr A1: from=<may>, status=expired, returned to sender
    """)
  expect fates(messages[0]) == [:put_off, :delivered, :refused, :refused]
  expect messages[0].recipients.map((_, one) => one.attempts.map(attempt => attempt.line))
    == [[0], [1, 4], [2, 5, 6], [3, 6]]
}

test "a message that's turned away leaves the number NOQUEUE to the program's own layout" {
  log = log_of([
    "NOQUEUE received from=may to=ann",
    "mail postfix/smtpd: NOQUEUE: reject: RCPT from mx[192.0.2.7]: 550 No; from=<joe> to=<ann>",
    "NOQUEUE delivered to=ann",
  ])
  expect outcomes(assemble(log.lines)) == [:delivered, :failed]
}

test "a number only expires if its use has a rejection, and no count or other attempt" {
  rejection = "B2: reject: RCPT from mx[::2]: 550 No; from=<may>{each("", " to=<bob>")}"
  (second, third, is_joined) = each<(Text, Text, Bool)>(
    (rejection, "B2: message-id=<lake>", false),
    (rejection, "B2: from=<may>, size=900, nrcpt=1", true),
    ("B2: from=<may>, size=900, nrcpt=1", rejection, true),
    ("B2: to=<ann>, relay=none, status=deferred (no answer)", rejection, true),
    (rejection, "A1: {passed("ann", "B2")}", true),
    ("B2: client=mx", "B2: message-id=<lake>", true),
  )
  messages = postfix_messages("""
    09:00:00 smtpd A1: client=mx
    09:00:00 smtpd {second}
    09:00:00 smtpd {third}
    23:00:00 qmgr B2: removed
    """)
  expect messages.flat_map(lines_of).has([1, 2, 3]) == is_joined
}

test "the hour after a rejection is counted from the use's last line, whatever that says" {
  (last, next, count) = each(
    ("09:50:00", "10:50:00", 1),
    ("09:50:00", "10:50:00.000001", 2),
    ("09:50:00", "01:00:00", 1),
    ("07:00:00", "09:00:00", 2),
  )
  messages = postfix_messages("""
    09:00:00 smtpd A1: reject: RCPT from mx[::2]: 550 No; from=<may> to=<bob>
    {last} cleanup A1: warning: header X
    {next} qmgr A1: from=<may>, size=900, nrcpt=1
    """)
  expect messages.size == count
}

test "a new number is a stranger's if it began first, or too long ago, or another use named it" {
  (before, time, expected) = each<(Str, Str, List<List<List<LineId>>>)>(
    ("", "09:01:00", [[[0, 2], [1, 2]]]),
    ("", "08:00:00", [[[0, 2], [1, 2]]]),
    ("", "09:01:00.000001", [[[0, 2], [2]], [[1]]]),
    ("09:00:00 smtpd A1: client=mx\n", "09:00:00", [[[0]], [[1]], [[2, 3], [3]]]),
    ("09:00:00 smtpd B2: client=mx\n", "09:00:00", [[[0, 3], [2, 3]], [[1]]]),
  )
  start = "09:00:00 smtpd A1: client=mx\n09:00:00 smtpd B2: client=localhost\n"
  expect postfix_messages("{start}{before}{time} smtp A1: {passed("ann", "B2")}").map(lines_of)
    == expected
}

test "a use belongs to the first to name it, and the next begins one of its own" {
  messages = postfix_messages("""
    09:00:00 smtpd A1: client=mx
    09:00:00 smtpd C3: client=mx
    09:00:00 smtpd B2: client=localhost
    09:00:00 smtp C3: {passed("ann", "B2")}
    09:00:00 smtp A1: {passed("ann", "B2")}
    09:00:00 qmgr B2: removed
    """)
  expect messages.map(lines_of) == [[[0, 4], [4, 5]], [[1, 3], [2, 3]]]
}

test "a use that's named brings along its own new numbers and notices" {
  messages = postfix_messages("""
    09:00:00 smtpd A1: client=mx
    09:00:01 smtpd B2: client=localhost
    09:00:01 cleanup C3: message-id=<lake>
    09:00:01 smtp C3: to=<ann>, relay=mx, status=bounced (550 no)
    09:00:01 cleanup N4: message-id=<notice>
    09:00:01 bounce C3: sender non-delivery notification: N4
    09:00:01 local B2: to=<ann>, relay=local, status=sent (forwarded as C3)
    09:00:02 smtp A1: {passed("ann", "B2")}
    """)
  expect messages.map(lines_of) == [[[0, 7], [1, 6, 7], [2, 3, 5, 6]], [[4, 5]]]
  expect messages[0].notices == [1] and messages[1].origin == :notice(0)
  expect messages[0].recipients[Address("ann")].attempts.map(attempt => attempt.line) == [7, 6, 3]
}

test "a recipient's attempts under a new number follow their own line, however late that is" {
  messages = postfix_messages("""
    09:00:00 smtpd A1: client=mx
    09:05:00 smtp A1: {passed("ann", "B2")}
    09:05:01 local B2: to=<bob>, relay=local, status=sent (delivered to mailbox)
    09:10:00 smtp A1: {passed("bob", "B2")}
    """)
  expect messages is [only] and fates(only) == [:waiting, :delivered]
}

fn expect_same(found: Message, story: Story) {
  expect found.outcome().name == story.outcome.name
  expect found.stays.map(stay => ("{stay.number}", stay.lines, stay.has_left))
    == story.stays.map(stay => (Text(stay.number.name), stay.steps, stay.has_left))

  expect found.recipients.size == story.recipients.size
  for recipient in story.recipients {
    recorded = found.recipients[Address(recipient.person)]
    expect recorded.attempts.map(attempt => attempt.line) == recipient.attempts
    expect found.fate(recorded).name == recipient.fate.name
  }

  expect found.notices == story.notices
  expect (if found.origin is :notice(about) { some(about) } else { none }) == story.original
  expect (found.origin is :not_logged) == not story.is_start_logged
}

test "any log gives the model's histories and outcomes" (drawn: List<Step>) {
  steps = model.readable(drawn)
  (messages, stories) = (assemble(model.log(steps).lines), model.stories(steps))
  expect messages.size == stories.size
  for id, story in stories { expect_same(messages[id], story) }
}

// Whatever the model says, no status goes missing along with someone's row, except for a forward
// that a member may not inherit, or whose recipient kept a copy.
fn expect_no_status_is_lost(found: Message, steps: [postfix_model.Step]) {
  shown = attempts_in(found).flat_map(((_, lines)) => lines)
  is_anyone_sent_to_several = Person.all.any(person => {
    1 < found.stays.count(stay => stay.lines.any(line => {
      steps[line].number.name != "{stay.number}"
        and steps[line].act is :try_to(to, _, _)
        and to == person
    }))
  })

  for stay in found.stays {
    own = stay.lines.filter(line => steps[line].number.name == "{stay.number}")
    for line in own {
      :try_to(to, _, status) = steps[line].act else continue
      kept_copy = own.any(
        other => steps[other].act is :try_to(same, _, :ends(:delivered | :bounced)) and same == to
      )
      expect shown.has(line)
        or (status is :forwards(_) and (is_anyone_sent_to_several or kept_copy))
    }
  }
}

fn expect_postfix_stories(steps: [postfix_model.Step]) {
  (messages, stories) = (assemble(postfix_model.log(steps).lines), postfix_model.stories(steps))
  expect messages.size == stories.size
  for id, story in stories {
    found = messages[id]
    expect found.stays.map(stay => (stay.lines, stay.has_left)) == story.stays
    expect Map.of_pairs(attempts_in(found)) == story.attempts
    expect_no_status_is_lost(found, steps)
    expect found.outcome().name == story.outcome
    expect found.total() == story.total and found.unnamed_count() == story.unnamed
    expect (if found.origin is :notice(about) { some(about) } else { none }) == story.original
    expect found.notices
      == List.filled_by(stories.size, at => Size(at)).filter(at => stories[at].original == id)
  }
}

test "any Postfix log gives the model's histories and outcomes" (drawn: List<postfix_model.Step>) {
  expect_postfix_stories(postfix_model.readable(drawn))
}

// Few of those logs send several people on to one use of a number.
test "so do any attempts under three numbers that stay in the queue" (
  drawn: List<(Number, Person, Person?, Status)>,
) {
  counts = Number.all.map(number => postfix_model.Step { wait: :no_time, number, act: :count(3) })
  attempts = drawn.map(((number, to, orig_to, status)) => {
    postfix_model.Step { wait: :no_time, number, act: :try_to(to, orig_to, status) }
  })

  expect_postfix_stories(postfix_model.readable(counts + attempts))
}

test "a rejected message and the mail that's logged over an hour later don't affect each other" (
  rejections: List<(Number, Person, Bool)>,
  drawn: List<postfix_model.Step>,
) {
  earlier = rejections.map(((number, to, is_final)) => {
    "09:00:00 smtpd {postfix_model.Step { wait: :no_time, number, act: :reject(to, is_final) }.text()}"
  })

  later = postfix_model.readable(drawn).map(step => "10:00:00.000001 smtp {step.text()}")
  expect summaries(earlier + later) == summaries(earlier) + summaries(later)
}

// Each message's outcome, and its lines as they were written.
fn summaries(short: [Text]) -> List<(Outcome, List<Text>)> {
  lines = postfix_log(short.join("\n")).lines
  assemble(lines).map(found => {
    (found.outcome(), found.stays.flat_map(stay => stay.lines.map(id => lines[id].source.text)))
  })
}
