// Works out a message's recipients and their attempts, once all of its lines are known.
import ./entry { Address, Entry }
import ./evidence
import ./logs { Line }
import ./message { Attempt, AttemptResult, LineId, Message, Recipient, Stay, StayId }
import ./tally/copies { Copies }
import ./tally/details
import ./tally/headcount
import ./tally/ordering { Step, are_in_order, are_steps, is_step, names_at }
import ./tally/rows { Handovers }
import ./tally/succession { Succession }

part proofs/tally

pub fn fill_in(edit found: Message, lines: [Line]) {
  proved require is_ready(lines, found)
  claim has_same_outline(old found, found) and is_true(lines, found)

  steps = ordering.steps_of(found, lines)
  copies = Copies(lines, found.stays)
  successions = found.stays.map(stay => Succession(lines, stay))
  replay(edit found, lines, copies, successions, steps)
  if found.stays.any(stay => stay.lines.any(line => lines[line].entry.is_postfix)) {
    drop_forwards(edit found, lines, copies, last_tries(found.stays, lines, copies, steps))
    spec replayed = found
    handovers = Handovers(lines, found.stays, steps, copies, successions)
    found.set_recipients(found.recipients.filter((address, recipient) => {
      not (recipient.attempts.last() is some(last) and handovers.loses_row(address, last))
    }))

    predecessors = handovers.predecessors()
    found.set_details(details.collect(lines, found.stays, copies, successions, predecessors))
    proof attempts_stay_true(lines, replayed, found)
  }
}

// Someone who kept a copy gets the lines that forwarded them too, for their successors to inherit.
fn replay(
  edit found: Message,
  lines: [Line],
  copies: Copies,
  successions: [Succession],
  steps: [Step],
) {
  proved require succession.are_true(lines, found.stays, successions)
  proved require copies.is_true(lines, found.stays)
  proved require is_ready(lines, found) and are_steps(lines, found.stays, steps)
  proved require are_in_order(steps, evidence.has_postfix_line(lines, found))
  claim has_same_outline(old found, found) and found.details is none
  claim has_true_attempts(lines, found) and has_everyone_tried(lines, found)

  for at, step in steps {
    spec before = found.recipients
    predecessor = successions[step.stay].predecessors.get(step.line)
    record(edit found, lines, copies, step, predecessor)
    proof one_more_is_taken(lines, found.stays, steps, at, predecessor, before, found.recipients)
  }

  proof taken_steps_are_true(lines, found, steps)
}

fn drop_forwards(
  edit found: Message,
  lines: [Line],
  copies: Copies,
  last_lines: Map<Address, LineId>,
) {
  proved require evidence.has_postfix_line(lines, found)
  proved require has_true_attempts(lines, found) and has_everyone_tried(lines, found)
  proved require every address, last in last_lines {
    evidence.is_last_under_number(lines, found.stays, address, last)
  }

  claim has_same_outline(old found, found) and found.details == old found.details
  claim has_true_attempts(lines, found) and has_everyone_tried(lines, found)

  for address, last in last_lines {
    invariant has_true_attempts(lines, found) and has_everyone_tried(lines, found)

    found.drop_forwards(address, copies.keepers_forwards, last)
  }
}

// Returns the last line to try each of those who kept a copy, apart from those that forward them.
fn last_tries(stays: [Stay], lines: [Line], copies: Copies, steps: [Step]) -> Map<Address, LineId> {
  proved require copies.is_true(lines, stays)
    and are_steps(lines, stays, steps)
    and are_in_order(steps, is_postfix: true)
  claim every address, line in result { evidence.is_last_under_number(lines, stays, address, line) }

  keepers = copies.keepers()
  var last = Map<Address, LineId>()
  if keepers.is_empty() { return last }
  for at, step in reverse steps {
    invariant every address, line in last {
      evidence.is_last_under_number(lines, stays, address, line)
    }

    invariant every address in keepers {
      last.has(address) or is_untried_from(lines, stays, steps, at, address)
    }

    spec before = last
    tried = tried_by(lines, stays[step.stay], step.line)
    for index, address in tried {
      invariant every had, _ in before { last.has(had) }
      invariant every done in tried[..index] {
        last.has(done)
          or not keepers.has(done)
          or evidence.forwards_keeper(lines, stays, step.line, done)
      }

      if keepers.has(address)
          and not last.has(address)
          and not copies.keepers_forwards.has((address, step.line)) {
        last[address] = step.line
      }
    }
  }

  last
}

// Returns those whom this line tries under this number.
fn tried_by(lines: [Line], stay: Stay, line: LineId) -> List<Address> {
  claim every address in result {
    evidence.is_own(lines, stay, line) and evidence.may_try(lines[line].entry, address)
  }

  claim every address: Address {
    if evidence.is_tried_under(lines, stay, line, address) { result.has(address) }
  }

  if stay.kind_of(lines[line].entry) is :naming { return [] }
  match lines[line].entry.event {
    :status(status) => status.recipients
    :expired => still_deferred(lines, stay, line)
    :rejected(rejection) | :turned_away(rejection) if rejection.recipient is some(address) => [
      address,
    ]
    else => []
  }
}

// `predecessor` is the recipient whose place the line's `to` takes.
fn record(
  edit found: Message,
  lines: [Line],
  copies: Copies,
  step: Step,
  predecessor: read Address?,
) {
  proved require is_step(lines, found.stays, step)
  proved require copies.is_true(lines, found.stays)
  proved require evidence.shares_no_kept_copy(lines, found.stays, found.recipients)
  claim evidence.shares_no_kept_copy(lines, found.stays, found.recipients)
  claim has_same_outline(old found, found) and found.details == old found.details
  claim is_recorded(
    lines,
    found.stays[step.stay],
    step,
    predecessor,
    old found.recipients,
    found.recipients,
  )

  logged = lines[step.line].entry
  is_own = found.stays[step.stay].kind_of(logged) is :own
  match logged.event {
    :received(envelope) => found.add_recipients(envelope.recipients, step.stay)
    :bounce(_, addresses) => if not is_own { found.add_recipients(addresses, step.stay) }
    :status(status) => if is_own {
      if predecessor is some(replaced) {
        hand_down(edit found, lines, copies, replaced, status.recipients, step.stay)
      }

      recorded = Attempt { line: step.line, result: result_of(status.answer), stay: step.onward }
      found.add_attempt_for_all(status.recipients, recorded)
    }
    :expired => {
      deferred = still_deferred(lines, found.stays[step.stay], step.line)
      found.add_attempt_for_all(deferred, Attempt {
        line: step.line,
        result: :failed,
        stay: step.stay,
      })
    }
    :rejected(rejection) | :turned_away(rejection) => if rejection.recipient is some(address) {
      answer: AttemptResult = if rejection.is_final { :failed } else { :deferred }
      recorded = Attempt { line: step.line, result: answer, stay: step.stay, is_rejection: true }
      found.add_attempt(address, recorded)
    }
    :removed | :arrived | :identified(_) | :counted(_, _) | :remark => {}
  }
}

spec fn is_recorded(
  lines: [Line],
  stay: Stay,
  step: Step,
  predecessor: Address?,
  before: Map<Address, Recipient>,
  after: Map<Address, Recipient>,
) -> Bool {
  logged = lines.get(step.line)?.entry else return false
  is_own = evidence.is_own(lines, stay, step.line)
  match logged.event {
    // A received line, or a notice's bounce line, adds just the recipients that the message didn't
    // have. They wait under that number, and haven't been tried yet.
    :received(envelope) => message.has_added(before, after, envelope.recipients, step.stay)
    :bounce(_, addresses) if not is_own => message.has_added(before, after, addresses, step.stay)

    // An attempt becomes the last one for each of its recipients. No line takes a recipient away,
    // or changes one that it doesn't try.
    else => every address: Address {
      (is_own
          and evidence.may_try(logged, address)
          and is_tried(logged, step, predecessor, address, before, after))
        or (not (is_own and evidence.names(logged, address))
          and after.get(address) == before.get(address))
    }
  }
}

// Their last attempt has the result that the line gives, and they have no others but those that
// they or their predecessor had.
spec fn is_tried(
  logged: Entry,
  step: Step,
  predecessor: Address?,
  address: Address,
  before: Map<Address, Recipient>,
  after: Map<Address, Recipient>,
) -> Bool {
  after.get(address) is some(recipient)
    and recipient.attempts.last() is some(last)
    and last.line == step.line
    and last.stay == (if logged.event.new_number() is none { step.stay } else { step.onward })
    and evidence.has_result(logged, last.result)
    and every attempt in recipient.attempts {
      attempt == last
        or message.has_attempt(before, address, attempt)
        or (predecessor is some(replaced) and message.has_attempt(before, replaced, attempt))
    }
}

// Gives the successors who take a predecessor's place in this stay the attempts that they inherit.
fn hand_down(
  edit found: Message,
  lines: [Line],
  copies: Copies,
  predecessor: Address,
  successors: [Address],
  stay: StayId,
) {
  proved require copies.is_true(lines, found.stays)
  proved require evidence.shares_no_kept_copy(lines, found.stays, found.recipients)
  claim evidence.shares_no_kept_copy(lines, found.stays, found.recipients)
  claim has_same_outline(old found, found) and found.details == old found.details
  claim is_handed_down(predecessor, successors, old found.recipients, found.recipients)

  sent = sent_on(found, lines, predecessor, stay) else return
  attempts = copy found.recipients[predecessor].attempts[..=sent]
  for successor in successors {
    invariant is_handed_down(predecessor, successors, old found.recipients, found.recipients)

    // A successor who is tried again has them already.
    if found.recipients.get(successor)?.attempts.has(attempts[sent]) == true { continue }
    found.inherit(successor, copies.inherited(predecessor, attempts, stay))
  }
}

// Only the successors change, and they get no attempts but the predecessor's.
spec fn is_handed_down(
  predecessor: Address,
  successors: [Address],
  before: Map<Address, Recipient>,
  after: Map<Address, Recipient>,
) -> Bool {
  (every other: Address {
    successors.has(other) or after.get(other) == before.get(other)
  })
    and every address, recipient in after {
      every had in recipient.attempts {
        message.has_attempt(before, address, had) or message.has_attempt(before, predecessor, had)
      }
    }
}

// Returns the position of the attempt that sent this address on to this stay. One that it only
// inherited doesn't count.
fn sent_on(found: Message, lines: [Line], address: Address, stay: StayId) -> Size? {
  (try found.recipients.get(address)).attempts.find_last_where(attempt => {
    attempt.stay == stay
      and attempt.sends_on()
      and lines[attempt.line].entry.event is :status(status)
      and status.recipients.has(address)
  })
}

// Returns those whose last status under this number, before this line, is `deferred`.
fn still_deferred(lines: [Line], stay: Stay, line: LineId) -> List<Address> {
  var seen = Set<Address>(), deferred = List<Address>()
  for id in reverse stay.lines[..stay.lines.partition_point(earlier => earlier < line)] {
    logged = lines[id].entry
    if logged.event is :expired { break }
    :status(status) = logged.event else continue
    if stay.kind_of(logged) is :naming { continue }
    for address in status.recipients {
      if status.answer is :deferred and not seen.has(address) { deferred.push(address) }
      seen.add(address)
    }
  }

  deferred
}

table result_of(answer: entry.Answer) -> AttemptResult {
  :delivered    => :delivered
  :deferred     => :deferred
  :failed       => :failed
  :blocked      => :blocked
  :filtered(_)  => :filtered
  :forwarded(_) => :forwarded
}
