// What it means for a history to be true to the logs. These terms are only for claims. They speak
// of the log lines alone, and not of the queue that's kept while the histories are assembled.
import ./entry { Address, Answer, Entry, QueueNumber }
import ./logs { Line }
import ./message { Attempt, AttemptResult, LineId, Message, Recipient, Stay }

pub spec fn mentions(logged: Entry, number: QueueNumber) -> Bool {
  (logged.queue == number and logged.event is not :turned_away(_))
    or logged.event.new_number() == number
}

// Postfix may name a new number at any point in its use, even after it has left the queue.
spec fn is_named_by_postfix(logged: Entry, number: QueueNumber) -> Bool {
  logged.is_postfix and logged.event.new_number() == number
}

// No line between these two mentions the number.
pub spec fn is_quiet(lines: [Line], number: QueueNumber, after: Int, before: Int) -> Bool {
  every id in after + 1..before {
    lines.get(id) is some(line) and not mentions(line.entry, number)
  }
}

// The last line before this one to mention the number, if there is one, says `removed`. A line
// in which Postfix names it doesn't count.
pub spec fn is_free(lines: [Line], number: QueueNumber, before: Int) -> Bool {
  if before <= 0 or before > lines.size { return true }
  previous = lines[before - 1].entry
  if mentions(previous, number) and not is_named_by_postfix(previous, number) {
    previous.event is :removed
  } else {
    is_free(lines, number, before - 1)
  }
}

pub spec fn is_arrival(logged: Entry) -> Bool {
  logged.event is :received(_) | :arrived | :turned_away(_)
}

// These lines have a rejection, but no count and no status.
pub spec fn are_only_rejected(lines: [Line], ids: [LineId]) -> Bool {
  (any id in ids { lines.get(id)?.entry.event is some(:rejected(_)) })
    and not show_acceptance(lines, ids)
}

pub spec fn show_acceptance(lines: [Line], ids: [LineId]) -> Bool {
  any id in ids {
    lines.get(id)?.entry.event is some(:counted(_, _) | :status(_))
  }
}

// A use with these lines has given up its number by the time of the line `next`.
pub spec fn has_lapsed(lines: [Line], ids: [LineId], next: Int) -> Bool {
  are_only_rejected(lines, ids)
    and lines.get(ids.last() else -1) is some(last)
    and lines.get(next) is some(line)
    and line.entry.at.moment > last.entry.at.moment + 1h
}

// None of the stay's own lines comes after it has lapsed.
pub spec fn ends_if_lapsed(lines: [Line], stay: Stay) -> Bool {
  opaque
  every at, id in stay.lines {
    not (is_own(lines, stay, id) and has_lapsed(lines, stay.lines[..at], id))
  }
}

// The stay has the number's last lines before this one, and has lapsed.
pub spec fn lapses_before(lines: [Line], stay: Stay, number: QueueNumber, id: Int) -> Bool {
  opaque
  stay.number == number
    and is_unbroken(lines, stay)
    and is_quiet(lines, number, stay.lines.last() else -1, id)
    and has_lapsed(lines, stay.lines, id)
}

spec fn begins_use(lines: [Line], number: QueueNumber, id: Int) -> Bool {
  lines.get(id) is some(line)
    and (line.entry.event.new_number() == number
      or (line.entry.queue == number
        and (is_arrival(line.entry)
          or is_free(lines, number, id)
          or any earlier: Stay { lapses_before(lines, earlier, number, id) })))
}

spec fn is_sent_on_as(logged: Entry, number: QueueNumber) -> Bool {
  logged.event is :status(status)
    and status.answer is :filtered(given) | :forwarded(given)
    and given == number
}

spec fn is_bounced_as(logged: Entry, number: QueueNumber) -> Bool {
  logged.event is :bounce(given, _) and given == number
}

// If the line gives out the number, `has_no_strangers_line` says whose it has to be.
spec fn continues_use(lines: [Line], number: QueueNumber, previous: Int, next: Int) -> Bool {
  0 <= previous < next < lines.size
    and lines[previous].entry.event is not :turned_away(_)
    and is_quiet(lines, number, previous, next)
    and mentions(lines[next].entry, number)
    and not is_arrival(lines[next].entry)
}

spec fn is_unbroken(lines: [Line], stay: Stay) -> Bool {
  (every at in 1..stay.lines.size {
    continues_use(lines, stay.number, stay.lines[at - 1], stay.lines[at])
  })
    and (every id in stay.lines {
      lines.get(id) is some(line)
        and (line.entry.queue == stay.number or line.entry.event.new_number() == stay.number)
    })
}

// The stay begins where its number is taken, skips no line, and doesn't run on into the number's
// next use. It has left the queue just if one of its lines says so.
pub spec fn is_one_use(lines: [Line], stay: Stay) -> Bool {
  stay.lines.size > 0
    and begins_use(lines, stay.number, stay.lines[0])
    and ends_if_lapsed(lines, stay)
    and is_unbroken(lines, stay)
    and stay.has_left == stay.lines.any(id => is_removal(lines, id))
    and every removal in stay.lines {
      every id in stay.lines {
        if is_removal(lines, removal) and id > removal {
          lines.get(id) is some(line) and is_named_by_postfix(line.entry, stay.number)
        }
      }
    }
}

spec fn is_removal(lines: [Line], id: Int) -> Bool {
  lines.get(id) is some(line) and line.entry.event is :removed
}

pub spec fn is_same_result(recorded: AttemptResult, answer: Answer) -> Bool {
  match answer {
    :delivered => recorded is :delivered
    :deferred => recorded is :deferred
    :failed => recorded is :failed
    :blocked => recorded is :blocked
    :filtered(_) => recorded is :filtered
    :forwarded(_) => recorded is :forwarded
  }
}

// The line gives this result to those whom it tries.
pub spec fn has_result(logged: Entry, recorded: AttemptResult) -> Bool {
  match logged.event {
    :status(status) => is_same_result(recorded, status.answer)
    :expired => recorded is :failed
    :rejected(rejection) | :turned_away(rejection) => if rejection.is_final {
      recorded is :failed
    } else {
      recorded is :deferred
    }
    else => false
  }
}

// The line is a status or a rejection for this address.
pub spec fn names(logged: Entry, address: Address) -> Bool {
  match logged.event {
    :status(status) => status.recipients.has(address)
    :rejected(rejection) | :turned_away(rejection) => rejection.recipient == address
    else => false
  }
}

// An expiry doesn't say whom it's for.
pub spec fn may_try(logged: Entry, address: Address) -> Bool {
  logged.event is :expired or names(logged, address)
}

pub spec fn first_line(found: Message) -> Int { found.stays[0].lines.first() else -1 }

// The addresses on the message's `received` line, or for a notice, on its `bounce` line.
pub spec fn addressed_to(lines: [Line], found: Message) -> [Address]? {
  match (try lines.get(first_line(found))).entry.event {
    :received(envelope) => envelope.recipients
    :bounce(number, addresses) if number == found.stays[0].number => addresses
    else => none
  }
}

// The origin is what the first line says. `has_only_logged_notices` says when it's a notice.
pub spec fn has_logged_origin(lines: [Line], found: Message) -> Bool {
  first = lines.get(first_line(found))?.entry else return false
  if found.origin is :notice(_) {
    is_bounced_as(first, found.stays[0].number) or has_postfix_line(lines, found)
  } else if first.is_postfix {
    first.queue == found.stays[0].number and found.origin is :postfix
  } else if first.event is :received(envelope) {
    found.origin == :received(envelope.sender, envelope.subject)
  } else {
    first.queue == found.stays[0].number and found.origin is :not_logged
  }
}

pub spec fn has_postfix_line(lines: [Line], found: Message) -> Bool {
  any stay in found.stays {
    any id in stay.lines { lines.get(id) is some(line) and line.entry.is_postfix }
  }
}

pub spec fn is_orig_to(lines: [Line], id: Int, address: Address) -> Bool {
  lines.get(id) is some(line)
    and line.entry.event is :status(status)
    and status.orig_to?.value == address
}

// The line is a status that was logged under the stay's number.
spec fn is_status(lines: [Line], stay: Stay, id: Int) -> Bool {
  is_own(lines, stay, id) and lines[id].entry.event is :status(_)
}

// This line of the stay's sent the address on to it.
pub spec fn sends_here(lines: [Line], stay: Stay, id: Int, address: Address) -> Bool {
  is_status_for(lines, id, address) and not is_own(lines, stay, id)
}

pub spec fn was_sent_here(lines: [Line], stay: Stay, address: Address) -> Bool {
  any id in stay.lines { sends_here(lines, stay, id, address) }
}

pub spec fn forwards_here(
  lines: [Line],
  stay: Stay,
  id: Int,
  address: Address,
  orig_to: Address,
) -> Bool {
  sends_here(lines, stay, id, address)
    and has_result(lines[id].entry, :forwarded)
    and is_orig_to(lines, id, orig_to)
}

pub spec fn was_forwarded_here(
  lines: [Line],
  stay: Stay,
  address: Address,
  orig_to: Address,
) -> Bool {
  any id in stay.lines { forwards_here(lines, stay, id, address, orig_to) }
}

// Under this number, an orig_to stands for itself if it was sent on, and otherwise for the only
// recipient who was forwarded with it.
pub spec fn stands_for(lines: [Line], stay: Stay, orig_to: Address, address: Address) -> Bool {
  opaque
  if was_sent_here(lines, stay, orig_to) { return address == orig_to }
  was_forwarded_here(lines, stay, address, orig_to) and every other: Address {
    other == address or not was_forwarded_here(lines, stay, other, orig_to)
  }
}

// This is a status under the stay's number, and its `to` takes the address's place.
pub spec fn takes_place(lines: [Line], stay: Stay, id: Int, address: Address) -> Bool {
  is_own(lines, stay, id)
    and lines[id].entry.event is :status(status)
    and status.orig_to is some(orig_to)
    and stands_for(lines, stay, orig_to.value, address)
}

// A line under one of these numbers takes its place.
pub spec fn is_predecessor(lines: [Line], stays: [Stay], address: Address) -> Bool {
  any stay in stays {
    any id in stay.lines { takes_place(lines, stay, id, address) }
  }
}

// Whoever is tried has a row, or else was sent on to a number under which someone has a status.
pub spec fn loses_rows_only_to_the_logged(lines: [Line], found: Message) -> Bool {
  every stay in found.stays {
    every id in stay.lines {
      every address: Address {
        if is_tried_under(lines, stay, id, address) and not found.recipients.has(address) {
          any onward in found.stays {
            was_sent_here(lines, onward, address)
              and any status in onward.lines { is_status(lines, onward, status) }
          }
        }
      }
    }
  }
}

// This is a status under the stay's number for the address, or for someone who takes its place.
pub spec fn carries_on(lines: [Line], stay: Stay, id: Int, address: Address) -> Bool {
  (is_own(lines, stay, id) and is_status_for(lines, id, address))
    or takes_place(lines, stay, id, address)
}

pub spec fn is_untried(lines: [Line], stay: Stay, address: Address) -> Bool {
  opaque
  was_sent_here(lines, stay, address)
    and every id in stay.lines { not carries_on(lines, stay, id, address) }
}

pub spec fn shows_untried_copies(lines: [Line], found: Message) -> Bool {
  every stay in found.stays {
    every id in stay.lines {
      every address: Address {
        if is_tried_under(lines, stay, id, address) and not found.recipients.has(address) {
          every onward in found.stays { not is_untried(lines, onward, address) }
        }
      }
    }
  }
}

// This is a status for the address under the stay's number, with this result.
pub spec fn is_status_with(
  lines: [Line],
  stay: Stay,
  id: Int,
  address: Address,
  recorded: AttemptResult,
) -> Bool {
  is_own(lines, stay, id)
    and is_status_for(lines, id, address)
    and has_result(lines[id].entry, recorded)
}

pub spec fn ends_copy(lines: [Line], stay: Stay, id: Int, address: Address) -> Bool {
  is_status_with(lines, stay, id, address, :delivered)
    or is_status_with(lines, stay, id, address, :failed)
}

// Under this use of a number, they were forwarded, and were also delivered to or bounced.
pub spec fn kept_copy(lines: [Line], stay: Stay, address: Address) -> Bool {
  opaque
  (any id in stay.lines { is_status_with(lines, stay, id, address, :forwarded) })
    and any id in stay.lines { ends_copy(lines, stay, id, address) }
}

// This line forwards them from a number under which they kept a copy.
pub spec fn forwards_keeper_from(lines: [Line], stay: Stay, id: Int, address: Address) -> Bool {
  stay.lines.has(id)
    and is_status_with(lines, stay, id, address, :forwarded)
    and kept_copy(lines, stay, address)
}

pub spec fn forwards_keeper(lines: [Line], stays: [Stay], id: Int, address: Address) -> Bool {
  opaque
  any stay in stays { forwards_keeper_from(lines, stay, id, address) }
}

pub spec fn shows_kept_copies(lines: [Line], found: Message) -> Bool {
  shares_no_kept_copy(lines, found.stays, found.recipients) and every stay in found.stays {
    every address: Address {
      if kept_copy(lines, stay, address) { found.recipients.has(address) }
    }
  }
}

pub spec fn shares_no_kept_copy(
  lines: [Line],
  stays: [Stay],
  recipients: Map<Address, Recipient>,
) -> Bool {
  every address, recipient in recipients {
    every attempt in recipient.attempts { may_have(lines, stays, address, attempt) }
  }
}

// An attempt that sends nobody on is only inherited from someone who kept no copy under its number.
pub spec fn may_have(lines: [Line], stays: [Stay], address: Address, attempt: Attempt) -> Bool {
  logged = lines.get(attempt.line)?.entry else return false
  stay = stays.get(attempt.stay) else return false
  attempt.result is :filtered | :forwarded or may_try(logged, address) or any predecessor: Address {
    may_try(logged, predecessor) and not kept_copy(lines, stay, predecessor)
  }
}

// One of these lines tries it with an orig_to, so it may have inherited attempts.
pub spec fn may_inherit(lines: [Line], stays: [Stay], address: Address) -> Bool {
  any stay in stays {
    any id in stay.lines {
      lines.get(id) is some(line)
        and line.entry.event is :status(status)
        and status.recipients.has(address)
        and status.orig_to is not none
    }
  }
}

// This is a received line for them, or a bounce line that addresses a notice with this number to
// them.
pub spec fn is_addressed(lines: [Line], id: Int, number: QueueNumber, address: Address) -> Bool {
  match lines.get(id)?.entry.event {
    some(:received(envelope)) => envelope.recipients.has(address)
    some(:bounce(given, addresses)) => given == number and addresses.has(address)
    else => false
  }
}

// Everyone on the message's received line, or on any of a notice's bounce lines, is a recipient.
pub spec fn misses_no_addressee(lines: [Line], found: Message) -> Bool {
  every stay in found.stays {
    every id in stay.lines {
      every address: Address {
        if is_addressed(lines, id, stay.number, address) {
          found.recipients.has(address) or is_predecessor(lines, found.stays, address)
        }
      }
    }
  }
}

// The line is one of the message's, tries the recipient or else a predecessor of theirs, and has
// the attempt's result. Their copy is then under the line's number, or the new one that it gave
// out.
pub spec fn is_logged_attempt(
  lines: [Line],
  stays: [Stay],
  address: Address,
  attempt: Attempt,
) -> Bool {
  lines.get(attempt.line)?.entry is some(logged)
    and has_result(logged, attempt.result)
    and (may_try(logged, address) or may_inherit(lines, stays, address))
    and stays.get(attempt.stay) is some(stay)
    and stay.lines.has(attempt.line)
    and stay.number == (logged.event.new_number() else logged.queue)
}

pub spec fn has_only_logged_attempts(lines: [Line], found: Message) -> Bool {
  every address, recipient in found.recipients {
    every attempt in recipient.attempts { is_logged_attempt(lines, found.stays, address, attempt) }
  }
}

// The line was logged under the stay's number, and is a status or a rejection for this address.
pub spec fn is_tried_under(lines: [Line], stay: Stay, id: Int, address: Address) -> Bool {
  is_own(lines, stay, id) and names(lines[id].entry, address)
}

// The line may be for this address, and no later one under its number is, unless that forwards them
// and they kept a copy.
pub spec fn is_last_under_number(lines: [Line], stays: [Stay], address: Address, id: Int) -> Bool {
  any stay in stays {
    stay.lines.has(id)
      and is_own(lines, stay, id)
      and may_try(lines[id].entry, address)
      and every later in stay.lines {
        later <= id
          or not is_tried_under(lines, stay, later, address)
          or forwards_keeper(lines, stays, later, address)
      }
  }
}

// A recipient's last attempt is their own, and their last under that number.
pub spec fn has_true_last_attempts(lines: [Line], found: Message) -> Bool {
  every address, recipient in found.recipients {
    if recipient.attempts.last() is some(last) {
      is_last_under_number(lines, found.stays, address, last.line)
    }
  }
}

// Whoever is tried has an attempt, unless they're a predecessor. With no Postfix lines, whose order
// may be changed, none of the message's lines tries a recipient later than their last attempt.
pub spec fn misses_no_last_attempt(lines: [Line], found: Message) -> Bool {
  every stay in found.stays {
    every id in stay.lines {
      every address: Address {
        if is_tried_under(lines, stay, id, address)
            and not is_predecessor(lines, found.stays, address) {
          found.recipients.get(address) is some(recipient)
            and recipient.attempts.last() is some(last)
            and (last.line >= id or has_postfix_line(lines, found))
        }
      }
    }
  }
}

pub spec fn is_status_for(lines: [Line], id: Int, address: Address) -> Bool {
  lines.get(id) is some(line)
    and line.entry.event is :status(status)
    and status.recipients.has(address)
}

// The last of the message's lines to try this address gives this answer.
pub spec fn ends_in(lines: [Line], found: Message, address: Address, answer: Answer) -> Bool {
  any stay in found.stays {
    any id in stay.lines {
      is_status_for(lines, id, address)
        and lines[id].entry.event is :status(status)
        and status.answer == answer
        and every other in found.stays {
          every later in other.lines { later <= id or not is_status_for(lines, later, address) }
        }
    }
  }
}

pub spec fn failed_for_someone(lines: [Line], found: Message) -> Bool {
  any address: Address {
    ends_in(lines, found, address, :failed) or ends_in(lines, found, address, :blocked)
  }
}

pub spec fn reached_everyone(lines: [Line], found: Message) -> Bool {
  addressed_to(lines, found) is some(addresses)
    and (every address in addresses { ends_in(lines, found, address, :delivered) })
    and every stay in found.stays {
      every id in stay.lines {
        every address: Address {
          if is_addressed(lines, id, stay.number, address) {
            ends_in(lines, found, address, :delivered)
          }
        }
      }
    }
}

pub spec fn has_failure_line(lines: [Line], found: Message) -> Bool {
  any stay in found.stays {
    any id in stay.lines {
      lines.get(id) is some(line)
        and (has_result(line.entry, :failed) or has_result(line.entry, :blocked))
    }
  }
}

// Whoever is tried is a predecessor, or else was delivered to by their last line under some number.
pub spec fn reached_everyone_named(lines: [Line], found: Message) -> Bool {
  every stay in found.stays {
    every id in stay.lines {
      every address: Address {
        if is_tried_under(lines, stay, id, address)
            and not is_predecessor(lines, found.stays, address) {
          any last in 0..lines.size {
            has_result(lines[last].entry, :delivered)
              and is_last_under_number(lines, found.stays, address, last)
          }
        }
      }
    }
  }
}

pub spec fn count_on(lines: [Line], id: Int) -> Int? {
  if lines.get(id)?.entry.event is some(:counted(_, count)) { count } else { none }
}

pub spec fn has_count(lines: [Line], stay: Stay) -> Bool {
  any id in stay.lines { count_on(lines, id) is not none }
}

// The line is a status with this `to` and orig_to. One with no orig_to counts as having its `to`.
spec fn has_pair(lines: [Line], id: Int, pair: (Address, Address)) -> Bool {
  lines.get(id) is some(line)
    and line.entry.event is :status(status)
    and status.recipients.has(pair.0)
    and pair.1 == (status.orig_to?.value else pair.0)
}

pub spec fn is_tried_pair(lines: [Line], stay: Stay, pair: (Address, Address)) -> Bool {
  any id in stay.lines { is_own(lines, stay, id) and has_pair(lines, id, pair) }
}

pub spec fn is_sent_pair(
  lines: [Line],
  stays: [Stay],
  stay: Stay,
  pair: (Address, Address),
) -> Bool {
  not is_counted_by_successor(lines, stay, pair.0) and any id in stay.lines {
    not is_own(lines, stay, id)
      and has_pair(lines, id, pair)
      and not forwards_keeper(lines, stays, id, pair.0)
  }
}

// Someone else takes its place under this number.
pub spec fn is_counted_by_successor(lines: [Line], stay: Stay, address: Address) -> Bool {
  opaque
  any id in stay.lines {
    takes_place(lines, stay, id, address) and not is_status_for(lines, id, address)
  }
}

// An address's pairs are all on its statuses, or all on the lines that sent it here.
pub spec fn are_named(
  lines: [Line],
  stays: [Stay],
  stay: Stay,
  named: Set<(Address, Address)>,
) -> Bool {
  every pair in named {
    is_tried_pair(lines, stay, pair)
      or every other in named { other.0 != pair.0 or is_sent_pair(lines, stays, stay, other) }
  }
}

// The stay names these, and none of its counts is larger than theirs by more than `unnamed`.
pub spec fn meet_counts(
  lines: [Line],
  stays: [Stay],
  stay: Stay,
  named: Set<(Address, Address)>,
  unnamed: Int,
) -> Bool {
  are_named(lines, stays, stay, named)
    and every id in stay.lines { (count_on(lines, id) else 0) <= named.size + unnamed }
}

// Under each number, the logs name all but this many of the recipients that they count.
pub spec fn names_all_but(lines: [Line], found: Message, unnamed: Int) -> Bool {
  every stay in found.stays {
    any named: Set<(Address, Address)> { meet_counts(lines, found.stays, stay, named, unnamed) }
  }
}

// The line was logged under the stay's number, and didn't just give that out.
pub spec fn is_own(lines: [Line], stay: Stay, id: Int) -> Bool {
  lines.get(id) is some(line) and line.entry.queue == stay.number
}

// The message has this line under the line's own number, and not just under one that it gave out.
pub spec fn has_own_line(lines: [Line], found: Message, id: Int) -> Bool {
  lines.get(id) is some(line)
    and any stay in found.stays { stay.number == line.entry.queue and stay.lines.has(id) }
}

// This line gave the stay its number. Only Postfix does so after the stay's first line.
pub spec fn gives_number(lines: [Line], id: Int, stay: Stay) -> Bool {
  lines.get(id) is some(line)
    and line.entry.event.new_number() == stay.number
    and stay.lines.has(id)
    and (stay.lines.first() == id or line.entry.is_postfix)
}

// This line gave out the stay's number, and is one of its lines.
pub spec fn enters_stay(lines: [Line], id: Int, stay: Stay) -> Bool {
  lines.get(id) is some(line) and is_sent_on_as(line.entry, stay.number) and stay.lines.has(id)
}

// This is a bounce line, and the notice lists it under the number that it gave out.
pub spec fn enters_notice(lines: [Line], id: Int, notice: Message) -> Bool {
  lines.get(id) is some(line) and any stay in notice.stays {
    is_bounced_as(line.entry, stay.number) and stay.lines.has(id)
  }
}

// The message and its notices point to each other, and each notice got its number from a bounce
// line of its original's.
pub spec fn has_only_logged_notices(lines: [Line], messages: [Message], id: Int) -> Bool {
  found = messages.get(id) else return false
  (every notice in found.notices {
    messages.get(notice) is some(other) and other.origin is :notice(about) and about == id
  })
    and if found.origin is :notice(about) {
      messages.get(about) is some(original)
        and original.notices.has(id)
        and any line in found.stays[0].lines {
          gives_number(lines, line, found.stays[0])
            and lines[line].entry.event is :bounce(_, _)
            and has_own_line(lines, original, line)
        }
    }
}

pub spec fn is_logged_stay(lines: [Line], found: Message, stay: Stay) -> Bool {
  any id in stay.lines {
    gives_number(lines, id, stay)
      and lines[id].entry.event is :status(_)
      and has_own_line(lines, found, id)
  }
}

// Each stay but the first got its number from one of the message's own attempts.
pub spec fn has_only_logged_stays(lines: [Line], found: Message) -> Bool {
  every at in 1..found.stays.size { is_logged_stay(lines, found, found.stays[at]) }
}

pub spec fn is_no_strangers_line(
  lines: [Line],
  messages: [Message],
  found: Message,
  stay: Stay,
  id: Int,
) -> Bool {
  if lines.get(id) is some(line) and is_bounced_as(line.entry, stay.number) {
    found.origin is :notice(about)
      and messages.get(about) is some(original)
      and has_own_line(lines, original, id)
  } else {
    has_own_line(lines, found, id)
  }
}

// A stay has only the message's own lines, and bounce lines from its original.
pub spec fn has_no_strangers_line(lines: [Line], messages: [Message], found: Message) -> Bool {
  every stay in found.stays {
    every id in stay.lines { is_no_strangers_line(lines, messages, found, stay, id) }
  }
}

// If this line gives out a number, the message has the notice or the stay that it leads to.
pub spec fn leads_on(lines: [Line], messages: [Message], found: Message, id: Int) -> Bool {
  line = lines.get(id) else return false
  event = line.entry.event
  if event is :bounce(_, _) {
    any notice in found.notices {
      messages.get(notice) is some(other) and enters_notice(lines, id, other)
    }
  } else {
    event.new_number() is none or any stay in found.stays { enters_stay(lines, id, stay) }
  }
}

pub spec fn misses_no_link(lines: [Line], messages: [Message], found: Message) -> Bool {
  every stay in found.stays {
    every id in stay.lines {
      if is_own(lines, stay, id) { leads_on(lines, messages, found, id) }
    }
  }
}

pub spec fn has_logged_links(lines: [Line], messages: [Message], id: Int) -> Bool {
  has_only_logged_notices(lines, messages, id)
    and has_only_logged_stays(lines, messages[id])
    and has_no_strangers_line(lines, messages, messages[id])
    and misses_no_link(lines, messages, messages[id])
}
