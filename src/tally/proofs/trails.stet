// The terms and lemmas behind the claims on `replay`.
part of trails

spec fn has_attempt(trails: Trails, address: Address, attempt: Attempt) -> Bool {
  trails.get(address) is some(trail) and trail.attempts.has(attempt)
}

spec fn deciding_for(trails: Trails, address: Address) -> Attempt? {
  (try trails.get(address)).deciding
}

spec fn first_stay_for(trails: Trails, address: Address) -> Int {
  trails.get(address)?.first_stay else 0
}

pub spec fn share_no_kept_copy(lines: [Line], stays: [Stay], trails: Trails) -> Bool {
  every address, trail in trails {
    every attempt in trail.attempts { evidence.may_have(lines, stays, address, attempt) }
  }
}

// ---- What one step does ----

spec fn has_begun(before: Trails, after: Trails, addresses: [Address], first_stay: StayId) -> Bool {
  every address: Address {
    is_new = addresses.has(address) and not before.has(address)
    after.get(address) == if is_new { some(Trail { first_stay }) } else { before.get(address) }
  }
}

// Their trail now ends with this attempt, and has no other new one.
spec fn is_added(
  before: Trails,
  after: Trails,
  address: Address,
  attempt: Attempt,
  is_keepers_forward: Bool,
) -> Bool {
  after.get(address) is some(trail)
    and trail.first_stay == first_stay_for(before, address)
    and trail.attempts.last() == attempt
    and trail.deciding
      == (if is_keepers_forward { deciding_for(before, address) } else { some(attempt) })
    and every had in trail.attempts { had == attempt or has_attempt(before, address, had) }
}

// Only the successors change. They get no attempts but the predecessor's, and no kept copy's.
spec fn is_handed_down(
  copies: Copies,
  predecessor: Address,
  successors: [Address],
  before: Trails,
  after: Trails,
) -> Bool {
  (every other: Address {
    successors.has(other) or after.get(other) == before.get(other)
  })
    and (every address: Address {
      deciding_for(after, address) == deciding_for(before, address)
    })
    and (every address: Address {
      first_stay_for(after, address) == first_stay_for(before, address)
    })
    and every address, trail in after {
      every had in trail.attempts {
        has_attempt(before, address, had)
          or (has_attempt(before, predecessor, had)
            and (had.result is :filtered | :forwarded
              or not copies.kept.has((predecessor, had.stay))))
      }
    }
}

// Their last attempt has the result that the line gives, and decides their outcome unless it's a
// keeper's forward. They have no others but those that they or their predecessor had.
spec fn is_tried(
  lines: [Line],
  stays: [Stay],
  step: Step,
  predecessor: Address?,
  address: Address,
  before: Trails,
  after: Trails,
) -> Bool {
  logged = lines.get(step.line)?.entry else return false
  is_keepers_forward = evidence.forwards_keeper(lines, stays, step.line, address)
  after.get(address) is some(trail)
    and trail.first_stay == first_stay_for(before, address)
    and trail.attempts.last() is some(last)
    and last.line == step.line
    and last.stay == (if logged.event.new_number() is none { step.stay } else { step.onward })
    and evidence.has_result(logged, last.result)
    and trail.deciding
      == (if is_keepers_forward { deciding_for(before, address) } else { some(last) })
    and every attempt in trail.attempts {
      attempt == last
        or has_attempt(before, address, attempt)
        or (predecessor is some(other) and has_attempt(before, other, attempt))
    }
}

spec fn is_recorded(
  lines: [Line],
  stays: [Stay],
  step: Step,
  predecessor: Address?,
  before: Trails,
  after: Trails,
) -> Bool {
  logged = lines.get(step.line)?.entry else return false
  stay = stays.get(step.stay) else return false
  is_own = evidence.is_own(lines, stay, step.line)
  match logged.event {
    // A received line, or a notice's bounce line, adds just the recipients that the message didn't
    // have. They wait under that number, and haven't been tried yet.
    :received(envelope) => has_begun(before, after, envelope.recipients, step.stay)
    :bounce(_, addresses) if not is_own => has_begun(before, after, addresses, step.stay)

    // An attempt becomes the last one for each of its recipients. No line takes a recipient away,
    // or changes one that it doesn't try.
    else => every address: Address {
      (is_own
          and evidence.may_try(logged, address)
          and is_tried(lines, stays, step, predecessor, address, before, after))
        or (not (is_own and evidence.names(logged, address))
          and after.get(address) == before.get(address))
    }
  }
}

// ---- What the steps so far have done ----

// The step at `at` gave them this attempt, and none of the rest so far names them, unless it's a
// keeper's forward.
spec fn is_last_step(
  lines: [Line],
  stays: [Stay],
  steps: [Step],
  done: Int,
  address: Address,
  last: Attempt,
  at: Int,
) -> Bool {
  steps.get(at) is some(step)
    and at < done
    and step.line == last.line
    and stays.get(step.stay) is some(stay)
    and evidence.is_own(lines, stay, step.line)
    and evidence.may_try(lines[step.line].entry, address)
    and every other, later in steps {
      other <= at
        or other >= done
        or not names_at(lines, stays, later, address)
        or evidence.forwards_keeper(lines, stays, later.line, address)
    }
}

spec fn is_taken_for(
  lines: [Line],
  stays: [Stay],
  step: Step,
  address: Address,
  trails: Trails,
) -> Bool {
  if names_at(lines, stays, step, address) {
    trails.get(address) is some(trail)
      and (trail.deciding is not none or evidence.forwards_keeper(lines, stays, step.line, address))
  } else if stays.get(step.stay) is some(stay)
      and evidence.is_addressed(lines, step.line, stay.number, address) {
    trails.has(address)
  } else {
    true
  }
}

// The trails are true to the steps before `done`.
pub spec fn has_taken(
  lines: [Line],
  stays: [Stay],
  steps: [Step],
  done: Int,
  trails: Trails,
) -> Bool {
  opaque
  (every address, trail in trails {
    every attempt in trail.attempts { evidence.is_logged_attempt(lines, stays, address, attempt) }
  })
    and (every _, trail in trails { trail.first_stay < stays.size })
    and (every address, trail in trails {
      if trail.deciding is some(last) {
        evidence.is_logged_attempt(lines, stays, address, last)
          and any at in 0..done { is_last_step(lines, stays, steps, done, address, last, at) }
      }
    })
    and every at, step in steps {
      every address: Address {
        at >= done or is_taken_for(lines, stays, step, address, trails)
      }
    }
}

proof fn one_more_is_taken(
  lines: [Line],
  stays: [Stay],
  steps: [Step],
  at: Size,
  predecessor: Address?,
  before: Trails,
  after: Trails,
) {
  require at < steps.size and is_step(lines, stays, steps[at])
  require has_taken(lines, stays, steps, at, before)
  require is_recorded(lines, stays, steps[at], predecessor, before, after)
  require predecessor is none
    or (lines[steps[at].line].entry.event is :status(status) and status.orig_to is not none)
  claim has_taken(lines, stays, steps, at + 1, after)

  prove every address, trail in after {
    every attempt in trail.attempts { evidence.is_logged_attempt(lines, stays, address, attempt) }
  }
}
