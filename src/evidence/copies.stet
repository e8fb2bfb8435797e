// Who has to keep their row, because of a copy that's untried or kept. This is rule 6 in NOTES.md.
part of evidence

// ---- Terms ----

// This is a status under the stay's number for the address, or for someone who takes its place.
pub spec fn carries_on(lines: [Line], stay: Stay, id: Int, address: Address) -> Bool {
  (is_own(lines, stay, id) and is_status_for(lines, id, address))
    or takes_place(lines, stay, id, address)
}

pub spec fn is_untried(lines: [Line], stay: Stay, address: Address) -> Bool {
  opaque
  was_sent_here(lines, stay, address)
    and every id in stay.lines { not carries_on(lines, stay, id, address) }
}

// This is a status for the address under the stay's number, with this result.
pub spec fn is_status_with(
  lines: [Line],
  stay: Stay,
  id: Int,
  address: Address,
  recorded: AttemptResult,
) -> Bool {
  is_own(lines, stay, id)
    and is_status_for(lines, id, address)
    and has_result(lines[id].entry, recorded)
}

pub spec fn ends_copy(lines: [Line], stay: Stay, id: Int, address: Address) -> Bool {
  is_status_with(lines, stay, id, address, :delivered)
    or is_status_with(lines, stay, id, address, :failed)
}

// Under this use of a number, they were forwarded, and were also delivered to or bounced.
pub spec fn kept_copy(lines: [Line], stay: Stay, address: Address) -> Bool {
  opaque
  (any id in stay.lines { is_status_with(lines, stay, id, address, :forwarded) })
    and any id in stay.lines { ends_copy(lines, stay, id, address) }
}

// This line forwards them from a number under which they kept a copy.
pub spec fn forwards_keeper_from(lines: [Line], stay: Stay, id: Int, address: Address) -> Bool {
  stay.lines.has(id)
    and is_status_with(lines, stay, id, address, :forwarded)
    and kept_copy(lines, stay, address)
}

pub spec fn forwards_keeper(lines: [Line], stays: [Stay], id: Int, address: Address) -> Bool {
  opaque
  any stay in stays { forwards_keeper_from(lines, stay, id, address) }
}

// An attempt that sends nobody on is only inherited from someone who kept no copy under its number.
pub spec fn may_have(lines: [Line], stays: [Stay], address: Address, attempt: Attempt) -> Bool {
  logged = lines.get(attempt.line)?.entry else return false
  stay = stays.get(attempt.stay) else return false
  attempt.result is :filtered | :forwarded or may_try(logged, address) or any predecessor: Address {
    may_try(logged, predecessor) and not kept_copy(lines, stay, predecessor)
  }
}

pub spec fn shares_no_kept_copy(
  lines: [Line],
  stays: [Stay],
  recipients: Map<Address, Recipient>,
) -> Bool {
  every address, recipient in recipients {
    every attempt in recipient.attempts { may_have(lines, stays, address, attempt) }
  }
}

// ---- What `assemble` claims ----

// Nobody loses their row while a number that they were sent on to hasn't tried their copy.
pub spec fn shows_untried_copies(lines: [Line], found: Message) -> Bool {
  every stay in found.stays {
    every id in stay.lines {
      every address: Address {
        if is_tried_under(lines, stay, id, address) and not found.recipients.has(address) {
          every onward in found.stays { not is_untried(lines, onward, address) }
        }
      }
    }
  }
}

// Whoever kept a copy has a row, and nobody else inherits that copy's delivery or bounce.
pub spec fn shows_kept_copies(lines: [Line], found: Message) -> Bool {
  shares_no_kept_copy(lines, found.stays, found.recipients) and every stay in found.stays {
    every address: Address {
      if kept_copy(lines, stay, address) { found.recipients.has(address) }
    }
  }
}

// ---- A weaker statement ----

// Whoever is tried has a row, or else was sent on to a number under which someone has a status.
// This follows from `misses_no_last_attempt`, which says that a status there takes their place.
pub spec fn loses_rows_only_to_the_logged(lines: [Line], found: Message) -> Bool {
  every stay in found.stays {
    every id in stay.lines {
      every address: Address {
        if is_tried_under(lines, stay, id, address) and not found.recipients.has(address) {
          any onward in found.stays {
            was_sent_here(lines, onward, address)
              and any status in onward.lines { is_status(lines, onward, status) }
          }
        }
      }
    }
  }
}
