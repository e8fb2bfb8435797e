// Decides who loses their row to a successor. `loses_row` has the whole rule.
import ../entry { Address }
import ../evidence
import ../logs { Line }
import ../message { Attempt, Stay, StayId }
import ./copies { Copies }
import ./ordering { Step, are_steps, names_at }
import ./succession { Succession }

// What became of those who were sent on.
pub type Handovers {
  taken_over: Set<(Address, StayId)> = Set(),  // Since they got to that stay, someone took over.
  untried: Set<Address> = Set(),               // One of their copies was never tried.
  keepers: Set<Address> = Set(),               // They kept a copy.
}

// `last` is this person's last attempt.
pub fn Handovers.loses_row(self, address: Address, last: Attempt) -> Bool {
  // No outcome is lost, since whoever loses their row was last seen being sent on.
  claim if result {
    last.result is :filtered | :forwarded and @taken_over.has((address, last.stay))
  }

  last.sends_on()
    and @taken_over.has((address, last.stay))
    and not @untried.has(address)
    and not @keepers.has(address)
}

pub spec fn may_lose_row(lines: [Line], stays: [Stay], address: Address) -> Bool {
  evidence.is_predecessor(lines, stays, address) and every stay in stays {
    not evidence.is_untried(lines, stay, address) and not evidence.kept_copy(lines, stay, address)
  }
}

pub spec fn Handovers.is_true(self, lines: [Line], stays: [Stay]) -> Bool {
  every pair in @taken_over {
    @untried.has(pair.0) or @keepers.has(pair.0) or may_lose_row(lines, stays, pair.0)
  }
}

pub fn Handovers.new(
  lines: [Line],
  stays: [Stay],
  steps: [Step],
  copies: Copies,
  successions: [Succession],
) -> Handovers {
  proved require are_steps(lines, stays, steps)
  proved require copies.is_true(lines, stays) and succession.are_true(lines, stays, successions)
  claim result.is_true(lines, stays)

  taken = taken_over(lines, stays, steps, successions)
  if taken.is_empty() { return Handovers {} }
  var untried = Set<Address>()
  for at, stay in stays {
    invariant every address: Address {
      untried.has(address)
        or every done in 0..at { not evidence.is_untried(lines, stays[done], address) }
    }

    untried.add_all(untried_in(lines, stay, successions[at]))
  }

  Handovers { taken_over: taken, untried, keepers: copies.keepers() }
}

// Returns those whom someone took over from, whether or not they lose their row.
pub fn Handovers.predecessors(self) -> List<Address> { @taken_over.map(((address, _)) => address) }

// Returns those whose place someone else took, each with the stay that it was taken in.
fn taken_over(
  lines: [Line],
  stays: [Stay],
  steps: [Step],
  successions: [Succession],
) -> Set<(Address, StayId)> {
  proved require succession.are_true(lines, stays, successions)
  proved require are_steps(lines, stays, steps)
  claim every pair in result { evidence.is_predecessor(lines, stays, pair.0) }

  // It was taken after the last time that they were sent there.
  claim every pair in result { is_taken_since_sent(lines, stays, steps, steps.size, pair) }

  var taken = Set<(Address, StayId)>()
  if successions.all(one => one.predecessors.is_empty()) { return taken }  // This is usual.
  for at, step in steps {
    invariant every pair in taken { is_taken_since_sent(lines, stays, steps, at, pair) }

    logged = lines[step.line].entry
    :status(status) = logged.event else continue
    if stays[step.stay].kind_of(logged) is :naming { continue }
    if successions[step.stay].predecessors.get(step.line) is some(predecessor)
        and not status.recipients.has(predecessor) {
      taken.add((predecessor, step.stay))
    }

    // If they're sent back to a number, nobody has carried on from there yet, whatever came before.
    if step.onward != step.stay {
      spec before = taken
      for index, address in status.recipients {
        invariant every pair in taken {
          before.has(pair)
            and not (pair.1 == step.onward and status.recipients[..index].has(pair.0))
        }

        taken.swap_remove((address, step.onward))
      }
    }
  }

  taken
}

// At one of the steps before `done`, someone else takes this address's place in this stay, and none
// of the rest so far sends it there from another.
spec fn is_taken_since_sent(
  lines: [Line],
  stays: [Stay],
  steps: [Step],
  done: Int,
  pair: (Address, StayId),
) -> Bool {
  any at, step in steps {
    at < done
      and step.stay == pair.1
      and stays.get(step.stay) is some(stay)
      and evidence.takes_place(lines, stay, step.line, pair.0)
      and not evidence.is_status_for(lines, step.line, pair.0)
      and every other, later in steps {
        other <= at or other >= done or not sends_to(lines, stays, later, pair)
      }
  }
}

spec fn sends_to(lines: [Line], stays: [Stay], step: Step, pair: (Address, StayId)) -> Bool {
  step.onward == pair.1
    and step.stay != pair.1
    and evidence.is_status_for(lines, step.line, pair.0)
    and names_at(lines, stays, step, pair.0)
}

// Returns those who were sent on to this number, and have no status under it, nor has anyone who
// takes their place.
fn untried_in(lines: [Line], stay: Stay, succession: Succession) -> Set<Address> {
  proved require succession.is_true(lines, stay)
  claim every address: Address {
    result.has(address) == evidence.is_untried(lines, stay, address)
  }

  var sent = Set<Address>(), tried = Set<Address>()
  for at, id in stay.lines {
    invariant every address: Address {
      sent.has(address)
        == any done in 0..at { evidence.sends_here(lines, stay, stay.lines[done], address) }
    }

    invariant every address: Address {
      tried.has(address)
        == any done in 0..at { evidence.carries_on(lines, stay, stay.lines[done], address) }
    }

    :status(status) = lines[id].entry.event else continue
    match stay.kind_of(lines[id].entry) {
      :own => tried.extend(status.recipients)
      :naming => sent.extend(status.recipients)
    }

    if succession.predecessors.get(id) is some(predecessor) { tried.add(predecessor) }
  }

  sent.difference(tried)
}
