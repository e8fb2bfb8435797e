// Decides which recipients have a row, and what it shows. `loses_row` and `row_of` are the rules.
import ../entry { Address }
import ../evidence
import ../logs { Line }
import ../message { Attempt, Recipient, Stay, StayId }
import ./copies { Copies }
import ./ordering { Step, are_steps, names_at }
import ./succession { Succession }
import ./trails { Trail, Trails }

part proofs/rows

// What became of those who were sent on.
pub type Handovers {
  taken_over: Set<(Address, StayId)> = Set(),  // Since they got to that stay, someone took over.
  untried: Set<Address> = Set(),               // One of their copies was never tried.
  keepers: Set<Address> = Set(),               // They kept a copy.
}

// `last` is this person's deciding attempt.
fn Handovers.loses_row(self, address: Address, last: Attempt) -> Bool {
  // No outcome is lost, since whoever loses their row was last seen being sent on.
  claim if result {
    last.result is :filtered | :forwarded and @taken_over.has((address, last.stay))
  }

  last.sends_on()
    and @taken_over.has((address, last.stay))
    and not @untried.has(address)
    and not @keepers.has(address)
}

// A keeper's forward is about another copy than theirs. They may have inherited more attempts along
// with it, so the deciding one has to be put last.
fn row_of(address: Address, take trail: Trail, copies: Copies) -> Recipient {
  claim is_row_of(trail, result)

  // It leaves out a keeper's forwards, and nothing else.
  claim if trail.deciding is some(deciding) {
    every attempt in trail.attempts {
      result.attempts.has(attempt)
        == (attempt == deciding or not copies.is_keepers_forward(address, attempt))
    }
  }

  last = trail.deciding else return Recipient { first_stay: trail.first_stay }
  trail.attempts.retain(
    attempt => attempt != last and not copies.is_keepers_forward(address, attempt)
  )
  trail.attempts.push(last)
  Recipient { first_stay: trail.first_stay, attempts: take trail.attempts }
}

pub fn from_trails(
  take all: Trails,
  copies: Copies,
  handovers: Handovers,
) -> Map<Address, Recipient> {
  claim every address, row in result { all.get(address) is some(trail) and is_row_of(trail, row) }
  claim every address, trail in all {
    result.has(address) or (trail.deciding is some(last) and handovers.loses_row(address, last))
  }

  var rows = Map<Address, Recipient>()
  for (address, trail) in take all.into_list() {
    if trail.deciding is some(last) and handovers.loses_row(address, last) { continue }
    row = row_of(address, trail, copies)
    rows.put(address, row)
  }

  rows
}

// ---- Finding the handovers ----

pub fn Handovers.new(
  lines: [Line],
  stays: [Stay],
  steps: [Step],
  copies: Copies,
  successions: [Succession],
) -> Handovers {
  proved require are_steps(lines, stays, steps)
  proved require copies.is_true(lines, stays) and succession.are_true(lines, stays, successions)
  claim result.is_true(lines, stays)

  // This is usual, and much quicker.
  if successions.all(one => one.predecessors.is_empty()) { return Handovers {} }

  taken = taken_over(lines, stays, steps, successions)
  var untried = Set<Address>()
  for at, stay in stays {
    invariant every address: Address {
      untried.has(address)
        or every done in 0..at { not evidence.is_untried(lines, stays[done], address) }
    }

    untried.add_all(untried_in(lines, stay, successions[at]))
  }

  Handovers { taken_over: taken, untried, keepers: copies.keepers() }
}

// Returns those whom someone took over from, whether or not they lose their row.
pub fn Handovers.predecessors(self) -> List<Address> { @taken_over.map(((address, _)) => address) }

// Returns those whose place someone else took since they were last sent to a stay, with that stay.
fn taken_over(
  lines: [Line],
  stays: [Stay],
  steps: [Step],
  successions: [Succession],
) -> Set<(Address, StayId)> {
  proved require succession.are_true(lines, stays, successions)
  proved require are_steps(lines, stays, steps)
  claim every pair in result { evidence.is_predecessor(lines, stays, pair.0) }

  // It was taken after the last time that they were sent there.
  claim every pair in result { is_taken_since_sent(lines, stays, steps, steps.size, pair) }

  var taken = Set<(Address, StayId)>()
  for at, step in steps {
    invariant every pair in taken { is_taken_since_sent(lines, stays, steps, at, pair) }

    logged = lines[step.line].entry
    :status(status) = logged.event else continue
    if stays[step.stay].kind_of(logged) is :naming { continue }
    if successions[step.stay].predecessors.get(step.line) is some(predecessor)
        and not status.recipients.has(predecessor) {
      taken.add((predecessor, step.stay))
    }

    // If they're sent back to a number, nobody has carried on from there yet, whatever came before.
    if step.onward != step.stay {
      spec before = taken
      for index, address in status.recipients {
        invariant every pair in taken {
          before.has(pair)
            and not (pair.1 == step.onward and status.recipients[..index].has(pair.0))
        }

        taken.swap_remove((address, step.onward))
      }
    }
  }

  taken
}

// Returns those who were sent on to this number, and have no status under it, nor has anyone who
// takes their place.
fn untried_in(lines: [Line], stay: Stay, succession: Succession) -> Set<Address> {
  proved require succession.is_true(lines, stay)
  claim every address: Address {
    result.has(address) == evidence.is_untried(lines, stay, address)
  }

  var sent = Set<Address>(), tried = Set<Address>()
  for at, id in stay.lines {
    invariant every address: Address {
      sent.has(address)
        == any done in 0..at { evidence.sends_here(lines, stay, stay.lines[done], address) }
    }

    invariant every address: Address {
      tried.has(address)
        == any done in 0..at { evidence.carries_on(lines, stay, stay.lines[done], address) }
    }

    :status(status) = lines[id].entry.event else continue
    match stay.kind_of(lines[id].entry) {
      :own => tried.extend(status.recipients)
      :naming => sent.extend(status.recipients)
    }

    if succession.predecessors.get(id) is some(predecessor) { tried.add(predecessor) }
  }

  sent.difference(tried)
}
