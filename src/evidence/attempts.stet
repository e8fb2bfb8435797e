// A message's origin, recipients and attempts are what its lines say. Its outcome rests on these.
part of evidence

// ---- Terms ----

pub spec fn first_line(found: Message) -> Int { found.stays[0].lines.first() else -1 }

// This is a received line for them, or a bounce line that addresses a notice with this number to
// them.
pub spec fn is_addressed(lines: [Line], id: Int, number: QueueNumber, address: Address) -> Bool {
  match lines.get(id)?.entry.event {
    some(:received(envelope)) => envelope.recipients.has(address)
    some(:bounce(given, addresses)) => given == number and addresses.has(address)
    else => false
  }
}

// One of these lines tries it with an orig_to, so it may have inherited attempts.
pub spec fn may_inherit(lines: [Line], stays: [Stay], address: Address) -> Bool {
  any stay in stays {
    any id in stay.lines {
      lines.get(id) is some(line)
        and line.entry.event is :status(status)
        and status.recipients.has(address)
        and status.orig_to is not none
    }
  }
}

// The line is one of the message's, tries the recipient or else a predecessor of theirs, and has
// the attempt's result. Their copy is then under the line's number, or the new one that it gave
// out.
pub spec fn is_logged_attempt(
  lines: [Line],
  stays: [Stay],
  address: Address,
  attempt: Attempt,
) -> Bool {
  lines.get(attempt.line)?.entry is some(logged)
    and has_result(logged, attempt.result)
    and (may_try(logged, address) or may_inherit(lines, stays, address))
    and stays.get(attempt.stay) is some(stay)
    and stay.lines.has(attempt.line)
    and stay.number == (logged.event.new_number() else logged.queue)
}

// The line may be for this address, and no later one under its number is, unless that forwards them
// and they kept a copy.
pub spec fn is_last_under_number(lines: [Line], stays: [Stay], address: Address, id: Int) -> Bool {
  any stay in stays {
    stay.lines.has(id)
      and is_own(lines, stay, id)
      and may_try(lines[id].entry, address)
      and every later in stay.lines {
        later <= id
          or not is_tried_under(lines, stay, later, address)
          or forwards_keeper(lines, stays, later, address)
      }
  }
}

// ---- What `assemble` claims ----

// The origin is what the first line says. `has_only_logged_notices` says when it's a notice.
pub spec fn has_logged_origin(lines: [Line], found: Message) -> Bool {
  first = lines.get(first_line(found))?.entry else return false
  if found.origin is :notice(_) {
    is_bounced_as(first, found.stays[0].number) or has_postfix_line(lines, found)
  } else if first.is_postfix {
    first.queue == found.stays[0].number and found.origin is :postfix
  } else if first.event is :received(envelope) {
    found.origin == :received(envelope.sender, envelope.subject)
  } else {
    first.queue == found.stays[0].number and found.origin is :not_logged
  }
}

// Everyone on the message's received line, or on any of a notice's bounce lines, is a recipient.
pub spec fn misses_no_addressee(lines: [Line], found: Message) -> Bool {
  every stay in found.stays {
    every id in stay.lines {
      every address: Address {
        if is_addressed(lines, id, stay.number, address) {
          found.recipients.has(address) or is_predecessor(lines, found.stays, address)
        }
      }
    }
  }
}

pub spec fn has_only_logged_attempts(lines: [Line], found: Message) -> Bool {
  every address, recipient in found.recipients {
    every attempt in recipient.attempts { is_logged_attempt(lines, found.stays, address, attempt) }
  }
}

// A recipient's last attempt is their own, and their last under that number.
pub spec fn has_true_last_attempts(lines: [Line], found: Message) -> Bool {
  every address, recipient in found.recipients {
    if recipient.attempts.last() is some(last) {
      is_last_under_number(lines, found.stays, address, last.line)
    }
  }
}

// Whoever is tried has an attempt, unless they're a predecessor. With no Postfix lines, whose order
// may be changed, none of the message's lines tries a recipient later than their last attempt.
pub spec fn misses_no_last_attempt(lines: [Line], found: Message) -> Bool {
  every stay in found.stays {
    every id in stay.lines {
      every address: Address {
        if is_tried_under(lines, stay, id, address)
            and not is_predecessor(lines, found.stays, address) {
          found.recipients.get(address) is some(recipient)
            and recipient.attempts.last() is some(last)
            and (last.line >= id or has_postfix_line(lines, found))
        }
      }
    }
  }
}
