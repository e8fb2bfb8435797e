// Replays a message's lines, to find the trail of each address: every attempt on the way that its
// mail took. Successors inherit from a trail, and a recipient's row shows the part that's about
// their own copy.
import ../entry { Address }
import ../evidence
import ../logs { Line }
import ../message { Attempt, AttemptResult, LineId, Stay, StayId }
import ./copies { Copies }
import ./ordering { Step, are_steps, is_step, names_at }
import ./succession { Succession }

part proofs/trails

pub data Trail {
  first_stay: StayId = 0,  // the one that their copy is in until it's tried
  attempts: List<Attempt> = [],
  // Their last attempt that's neither inherited nor a keeper's forward, which gives their outcome.
  deciding: Attempt? = none,
}

pub type Trails = Map<Address, Trail>

pub fn replay(
  lines: [Line],
  stays: [Stay],
  steps: [Step],
  copies: Copies,
  successions: [Succession],
) -> Trails {
  proved require are_steps(lines, stays, steps)
  proved require copies.is_true(lines, stays) and succession.are_true(lines, stays, successions)
  claim has_taken(lines, stays, steps, steps.size, result)
  claim share_no_kept_copy(lines, stays, result)

  var trails = Trails()
  for at, step in steps {
    // The trails are true to the steps so far.
    invariant has_taken(lines, stays, steps, at, trails)

    spec before = trails
    predecessor = successions[step.stay].predecessors.get(step.line)
    record(edit trails, lines, stays, copies, step, predecessor)
    proof one_more_is_taken(lines, stays, steps, at, predecessor, before, trails)
  }

  trails
}

// `predecessor` is the recipient whose place the line's `to` takes.
fn record(
  edit trails: Trails,
  lines: [Line],
  stays: [Stay],
  copies: Copies,
  step: Step,
  predecessor: read Address?,
) {
  proved require is_step(lines, stays, step) and copies.is_true(lines, stays)
  proved require share_no_kept_copy(lines, stays, trails)
  claim share_no_kept_copy(lines, stays, trails)
  claim is_recorded(lines, stays, step, predecessor, old trails, trails)

  logged = lines[step.line].entry
  kind = stays[step.stay].kind_of(logged)
  match logged.event {
    :received(envelope) => begin(edit trails, envelope.recipients, step.stay)
    :bounce(_, addresses) => if kind is :naming { begin(edit trails, addresses, step.stay) }
    :status(status) => if kind is :own {
      if predecessor is some(address) {
        hand_down(edit trails, lines, copies, address, status.recipients, step.stay)
        prove share_no_kept_copy(lines, stays, trails)
      }

      attempt = Attempt { line: step.line, result: result_of(status.answer), stay: step.onward }
      prove every address: Address {
        copies.is_keepers_forward(address, attempt)
          == evidence.forwards_keeper(lines, stays, step.line, address)
      }

      add_for_all(edit trails, copies, status.recipients, attempt)
      prove every address in status.recipients {
        is_tried(lines, stays, step, predecessor, address, old trails, trails)
      }
    }
    :expired => {
      attempt = Attempt { line: step.line, result: :failed, stay: step.stay }
      add_for_all(edit trails, copies, still_deferred(lines, stays[step.stay], step.line), attempt)
    }
    :rejected(rejection) | :turned_away(rejection) => if rejection.recipient is some(address) {
      answer: AttemptResult = if rejection.is_final { :failed } else { :deferred }
      attempt = Attempt { line: step.line, result: answer, stay: step.stay, is_rejection: true }
      add(edit trails, copies, address, attempt)
    }
    :removed | :arrived | :identified(_) | :counted(_, _) | :remark => {}
  }
}

// Gives a trail to those who have none yet.
fn begin(edit trails: Trails, addresses: [Address], first_stay: StayId) {
  claim has_begun(old trails, trails, addresses, first_stay)

  for address in addresses { _ = trails.get_or_insert(address, Trail { first_stay }) }
}

// An address that wasn't on the envelope gets a trail too.
fn add(edit trails: Trails, copies: Copies, address: Address, attempt: Attempt) {
  claim trails.get(address) is some(trail)
    and trail.attempts == ((old trails).get(address)?.attempts else []) + [attempt]
  claim is_added(old trails, trails, address, attempt, copies.is_keepers_forward(address, attempt))
  claim every other: Address {
    other == address or trails.get(other) == (old trails).get(other)
  }

  edit trail = trails.get_or_insert(address, Trail {})
  trail.attempts.push(attempt)
  if not copies.is_keepers_forward(address, attempt) { trail.deciding = attempt }
}

fn add_for_all(edit trails: Trails, copies: Copies, addresses: [Address], attempt: Attempt) {
  claim every address in addresses {
    is_added(old trails, trails, address, attempt, copies.is_keepers_forward(address, attempt))
  }

  claim every other: Address {
    addresses.has(other) or trails.get(other) == (old trails).get(other)
  }

  for at, address in addresses {
    invariant every other: Address {
      if addresses[..at].has(other) {
        is_added(old trails, trails, other, attempt, copies.is_keepers_forward(other, attempt))
      } else {
        trails.get(other) == (old trails).get(other)
      }
    }

    add(edit trails, copies, address, attempt)
  }
}

// Gives those who take a predecessor's place in this stay the attempts that they inherit.
fn hand_down(
  edit trails: Trails,
  lines: [Line],
  copies: Copies,
  predecessor: Address,
  successors: [Address],
  stay: StayId,
) {
  claim is_handed_down(copies, predecessor, successors, old trails, trails)

  sent = sent_on(trails, lines, predecessor, stay) else return
  attempts = copy trails[predecessor].attempts[..=sent]
  for successor in successors {
    invariant is_handed_down(copies, predecessor, successors, old trails, trails)

    // A successor who is tried again has them already.
    if trails.get(successor)?.attempts.has(attempts[sent]) == true { continue }
    inherit(edit trails, successor, copies.inherited(predecessor, attempts, stay))
  }
}

// Gives a successor any of these attempts that they don't have yet.
fn inherit(edit trails: Trails, successor: Address, attempts: [Attempt]) {
  claim every other: Address {
    other == successor or trails.get(other) == (old trails).get(other)
  }

  claim deciding_for(trails, successor) == deciding_for(old trails, successor)
  claim first_stay_for(trails, successor) == first_stay_for(old trails, successor)

  // The successor gets no others.
  claim if trails.get(successor) is some(trail) {
    every attempt in trail.attempts {
      has_attempt(old trails, successor, attempt) or attempts.has(attempt)
    }
  }

  edit trail = trails.get_or_insert(successor, Trail {})
  for attempt in attempts { trail.attempts.push_unique(attempt) }
}

// Returns the position of the attempt that sent this address on to this stay. One that it only
// inherited doesn't count.
fn sent_on(trails: Trails, lines: [Line], address: Address, stay: StayId) -> Size? {
  (try trails.get(address)).attempts.find_last_where(attempt => {
    attempt.stay == stay
      and attempt.sends_on()
      and lines[attempt.line].entry.event is :status(status)
      and status.recipients.has(address)
  })
}

// Returns those whose last status under this number, before this line, is `deferred`.
fn still_deferred(lines: [Line], stay: Stay, line: LineId) -> List<Address> {
  var seen = Set<Address>(), deferred = List<Address>()
  for id in reverse stay.lines[..stay.lines.partition_point(earlier => earlier < line)] {
    logged = lines[id].entry
    if logged.event is :expired { break }
    :status(status) = logged.event else continue
    if stay.kind_of(logged) is :naming { continue }
    for address in status.recipients {
      if status.answer is :deferred and not seen.has(address) { deferred.push(address) }
      seen.add(address)
    }
  }

  deferred
}

table result_of(answer: entry.Answer) -> AttemptResult {
  :delivered    => :delivered
  :deferred     => :deferred
  :failed       => :failed
  :blocked      => :blocked
  :filtered(_)  => :filtered
  :forwarded(_) => :forwarded
}
