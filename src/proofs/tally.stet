// The terms and lemmas behind the claims on `fill_in`.
part of tally

// It has its stays, and nothing else yet.
pub spec fn is_ready(lines: [Line], found: Message) -> Bool {
  found.recipients.is_empty() and found.details is none and ordering.has_onward_stays(lines, found)
}

pub spec fn has_same_outline(before: Message, after: Message) -> Bool {
  after.origin == before.origin and after.stays == before.stays and after.notices == before.notices
}

spec fn has_true_attempts(lines: [Line], found: Message) -> Bool {
  evidence.misses_no_addressee(lines, found)
    and evidence.has_only_logged_attempts(lines, found)
    and evidence.misses_no_last_attempt(lines, found)
    and evidence.has_true_last_attempts(lines, found)
    and evidence.shares_no_kept_copy(lines, found.stays, found.recipients)
}

pub spec fn has_true_details(lines: [Line], found: Message) -> Bool {
  if found.details is some(details) {
    details.shortfalls.size == found.stays.size and every at, stay in found.stays {
      headcount.is_shortfall(lines, found.stays, stay, details.shortfalls[at])
    }
  } else {
    not evidence.has_postfix_line(lines, found)
  }
}

pub spec fn is_true(lines: [Line], found: Message) -> Bool {
  has_true_attempts(lines, found)
    and has_true_details(lines, found)
    and evidence.shows_untried_copies(lines, found)
    and evidence.shows_kept_copies(lines, found)
}

// Whoever is tried has a deciding attempt, since a keeper has another status besides the forward.
proof fn everyone_tried_is_decided(lines: [Line], stays: [Stay], steps: [Step], all: Trails) {
  require ordering.are_steps(lines, stays, steps)
  require trails.has_taken(lines, stays, steps, steps.size, all)
  claim every stay in stays {
    every id in stay.lines {
      every address: Address {
        if evidence.is_tried_under(lines, stay, id, address) {
          all.get(address) is some(trail) and trail.deciding is not none
        }
      }
    }
  }
}

proof fn rows_are_true(lines: [Line], found: Message, steps: [Step], all: Trails) {
  require ordering.are_steps(lines, found.stays, steps)
  require ordering.are_in_order(steps, evidence.has_postfix_line(lines, found))
  require trails.has_taken(lines, found.stays, steps, steps.size, all)
  require trails.share_no_kept_copy(lines, found.stays, all)
  require rows.are_rows_of(lines, found.stays, all, found.recipients)
  claim has_true_attempts(lines, found)
  claim evidence.shows_untried_copies(lines, found) and evidence.shows_kept_copies(lines, found)

  everyone_tried_is_decided(lines, found.stays, steps, all)
}
