// The terms and lemmas behind the claims on `fill_in`.
part of tally

// It has its stays, and nothing else yet.
pub spec fn is_ready(lines: [Line], found: Message) -> Bool {
  found.recipients.is_empty() and found.details is none and ordering.has_onward_stays(lines, found)
}

pub spec fn has_same_outline(before: Message, after: Message) -> Bool {
  after.origin == before.origin and after.stays == before.stays and after.notices == before.notices
}

spec fn has_true_attempts(lines: [Line], found: Message) -> Bool {
  evidence.misses_no_addressee(lines, found)
    and evidence.has_only_logged_attempts(lines, found)
    and evidence.misses_no_last_attempt(lines, found)
    and evidence.has_true_last_attempts(lines, found)
    and evidence.shares_no_kept_copy(lines, found.stays, found.recipients)
}

spec fn has_everyone_tried(lines: [Line], found: Message) -> Bool {
  every stay in found.stays {
    every id in stay.lines {
      every address: Address {
        if evidence.is_tried_under(lines, stay, id, address) { found.recipients.has(address) }
      }
    }
  }
}

pub spec fn has_true_details(lines: [Line], found: Message) -> Bool {
  if found.details is some(details) {
    details.shortfalls.size == found.stays.size and every at, stay in found.stays {
      headcount.is_shortfall(lines, found.stays, stay, details.shortfalls[at])
    }
  } else {
    not evidence.has_postfix_line(lines, found)
  }
}

pub spec fn is_true(lines: [Line], found: Message) -> Bool {
  has_true_attempts(lines, found)
    and has_true_details(lines, found)
    and evidence.shows_untried_copies(lines, found)
    and evidence.shows_kept_copies(lines, found)
}

// No step from `first` on names them, except to forward them while they keep a copy.
spec fn is_untried_from(
  lines: [Line],
  stays: [Stay],
  steps: [Step],
  first: Int,
  address: Address,
) -> Bool {
  every at, step in steps {
    at < first
      or not names_at(lines, stays, step, address)
      or evidence.forwards_keeper(lines, stays, step.line, address)
  }
}

// The step at `at` gave them this attempt, and none of the rest so far names them.
spec fn is_last_step(
  lines: [Line],
  stays: [Stay],
  steps: [Step],
  done: Int,
  address: Address,
  last: Attempt,
  at: Int,
) -> Bool {
  steps.get(at) is some(step)
    and at < done
    and step.line == last.line
    and stays.get(step.stay) is some(stay)
    and evidence.is_own(lines, stay, step.line)
    and evidence.may_try(lines[step.line].entry, address)
    and every other, later in steps {
      other <= at or other >= done or not names_at(lines, stays, later, address)
    }
}

// The recipients are true to the steps before `done`.
spec fn has_taken(
  lines: [Line],
  stays: [Stay],
  steps: [Step],
  done: Int,
  recipients: Map<Address, Recipient>,
) -> Bool {
  opaque
  (every address, recipient in recipients {
    every attempt in recipient.attempts {
      evidence.is_logged_attempt(lines, stays, address, attempt)
    }
  })
    and (every address, recipient in recipients {
      if recipient.attempts.last() is some(last) {
        any at in 0..done { is_last_step(lines, stays, steps, done, address, last, at) }
      }
    })
    and every at, step in steps {
      every address: Address {
        at >= done or is_taken_for(lines, stays, step, address, recipients)
      }
    }
}

spec fn is_taken_for(
  lines: [Line],
  stays: [Stay],
  step: Step,
  address: Address,
  recipients: Map<Address, Recipient>,
) -> Bool {
  if names_at(lines, stays, step, address) {
    recipients.get(address) is some(recipient) and not recipient.attempts.is_empty()
  } else if stays.get(step.stay) is some(stay)
      and evidence.is_addressed(lines, step.line, stay.number, address) {
    recipients.has(address)
  } else {
    true
  }
}

proof fn one_more_is_taken(
  lines: [Line],
  stays: [Stay],
  steps: [Step],
  at: Size,
  predecessor: Address?,
  before: Map<Address, Recipient>,
  after: Map<Address, Recipient>,
) {
  require at < steps.size and is_step(lines, stays, steps[at])
  require has_taken(lines, stays, steps, at, before)
  require is_recorded(lines, stays[steps[at].stay], steps[at], predecessor, before, after)
  require predecessor is none
    or (lines[steps[at].line].entry.event is :status(status) and status.orig_to is not none)
  claim has_taken(lines, stays, steps, at + 1, after)

  prove every address, recipient in after {
    every attempt in recipient.attempts {
      evidence.is_logged_attempt(lines, stays, address, attempt)
    }
  }
}

proof fn taken_steps_are_true(lines: [Line], found: Message, steps: [Step]) {
  require are_steps(lines, found.stays, steps)
    and are_in_order(steps, evidence.has_postfix_line(lines, found))
  require has_taken(lines, found.stays, steps, steps.size, found.recipients)
  require evidence.shares_no_kept_copy(lines, found.stays, found.recipients)
  claim has_true_attempts(lines, found) and has_everyone_tried(lines, found)
}

proof fn attempts_stay_true(lines: [Line], before: Message, after: Message) {
  require has_true_attempts(lines, before) and has_everyone_tried(lines, before)
  require after.stays == before.stays
  require every address, recipient in after.recipients {
    before.recipients.get(address) == recipient
  }

  require every address, _ in before.recipients {
    after.recipients.has(address) or rows.may_lose_row(lines, after.stays, address)
  }

  claim has_true_attempts(lines, after) and evidence.shows_untried_copies(lines, after)
  claim evidence.shows_kept_copies(lines, after)
}
