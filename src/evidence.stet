// What it means for a history to be true to the logs. These terms are only for claims. They speak
// of the log lines alone, and not of the queue that's kept while the histories are assembled.
//
// This file has the terms that every subject uses. Each subject has a part in evidence/, which uses
// only those listed before it, and ends with any terms that `histories.assemble` claims.
import ./entry { Address, Answer, Entry, QueueNumber }
import ./logs { Line }
import ./message { Attempt, AttemptResult, LineId, Message, Recipient, Stay }

part evidence/numbers
part evidence/places
part evidence/copies
part evidence/attempts
part evidence/counts
part evidence/outcomes
part evidence/links

// ---- What one line says ----

pub spec fn is_same_result(recorded: AttemptResult, answer: Answer) -> Bool {
  match answer {
    :delivered => recorded is :delivered
    :deferred => recorded is :deferred
    :failed => recorded is :failed
    :blocked => recorded is :blocked
    :filtered(_) => recorded is :filtered
    :forwarded(_) => recorded is :forwarded
  }
}

// The line gives this result to those whom it tries.
pub spec fn has_result(logged: Entry, recorded: AttemptResult) -> Bool {
  match logged.event {
    :status(status) => is_same_result(recorded, status.answer)
    :expired => recorded is :failed
    :rejected(rejection) | :turned_away(rejection) => if rejection.is_final {
      recorded is :failed
    } else {
      recorded is :deferred
    }
    else => false
  }
}

// The line is a status or a rejection for this address.
pub spec fn names(logged: Entry, address: Address) -> Bool {
  match logged.event {
    :status(status) => status.recipients.has(address)
    :rejected(rejection) | :turned_away(rejection) => rejection.recipient == address
    else => false
  }
}

// An expiry doesn't say whom it's for.
pub spec fn may_try(logged: Entry, address: Address) -> Bool {
  logged.event is :expired or names(logged, address)
}

pub spec fn is_status_for(lines: [Line], id: Int, address: Address) -> Bool {
  lines.get(id) is some(line)
    and line.entry.event is :status(status)
    and status.recipients.has(address)
}

spec fn is_sent_on_as(logged: Entry, number: QueueNumber) -> Bool {
  logged.event is :status(status)
    and status.answer is :filtered(given) | :forwarded(given)
    and given == number
}

spec fn is_bounced_as(logged: Entry, number: QueueNumber) -> Bool {
  logged.event is :bounce(given, _) and given == number
}

// ---- The lines of a stay or a message ----

// The line was logged under the stay's number, and didn't just give that out.
pub spec fn is_own(lines: [Line], stay: Stay, id: Int) -> Bool {
  lines.get(id) is some(line) and line.entry.queue == stay.number
}

// The line is a status that was logged under the stay's number.
spec fn is_status(lines: [Line], stay: Stay, id: Int) -> Bool {
  is_own(lines, stay, id) and lines[id].entry.event is :status(_)
}

// The line was logged under the stay's number, and is a status or a rejection for this address.
pub spec fn is_tried_under(lines: [Line], stay: Stay, id: Int, address: Address) -> Bool {
  is_own(lines, stay, id) and names(lines[id].entry, address)
}

pub spec fn has_postfix_line(lines: [Line], found: Message) -> Bool {
  any stay in found.stays {
    any id in stay.lines { lines.get(id) is some(line) and line.entry.is_postfix }
  }
}
