// The lemmas behind the claims on `assemble`. Most say that adding a line keeps one of them true.
part of histories

spec fn is_listed(messages: [Message], place: Place, number: QueueNumber, line: Int) -> Bool {
  place.message < messages.size
    and messages[place.message].stays.get(place.stay) is some(stay)
    and stay.number == number
    and stay.lines.has(line)
}

// Each stay is one use of its number, and the queue is as the lines before `done` leave it.
spec fn has_true_stays(lines: [Line], histories: Histories, done: Int) -> Bool {
  opaque
  (every found in histories.messages {
    every stay in found.stays { evidence.is_one_use(lines, stay) }
  })
    and (every number, holder in histories.in_queue {
      histories.messages[holder.message].stays[holder.stay].lines.last() is some(last)
        and last < done
        and evidence.is_quiet(lines, number, last, done)
    })
    and every number: QueueNumber {
      histories.in_queue.has(number) or evidence.is_free(lines, number, done)
    }
}

proof fn stays_are_kept_true(
  lines: [Line],
  line: Size,
  before: Histories,
  after: Histories,
  place: Place,
) {
  require line < lines.size
  require has_true_stays(lines, before, line)
  require files_line(before.messages, after.messages, line, lines[line].entry, place)
  require changes_only_holders(before, after.messages)
  require if lines[line].entry.event is not :received(_)
      and before.in_queue.get(lines[line].entry.queue) is some(holder) {
    place == holder
  } else {
    place.message == before.messages.size
  }

  require after.in_queue.get(lines[line].entry.queue)
    == if lines[line].entry.event is :removed { none } else { place }
  require if lines[line].entry.event.new_number() is some(number) {
    after.in_queue.get(number) is some(next)
      and after.messages[next.message].stays[next.stay].lines.last() == line
  }

  require every other: QueueNumber {
    evidence.mentions(lines[line].entry, other)
      or after.in_queue.get(other) == before.in_queue.get(other)
  }

  claim has_true_stays(lines, after, line + 1)
}

spec fn has_true_links(lines: [Line], messages: [Message]) -> Bool {
  opaque
  every id in 0..messages.size { evidence.has_logged_links(lines, messages, id) }
}

proof fn links_are_kept_true(
  lines: [Line],
  line: Size,
  before: [Message],
  after: [Message],
  place: Place,
) {
  require line < lines.size
  require has_true_links(lines, before)
  require every found in before {
    every stay in found.stays { stay.lines.size > 0 }
  }

  require files_line(before, after, line, lines[line].entry, place)
  require makes_links(before, after, line, lines[line].entry, place.message)
  require every id, was in before { after[id].origin == was.origin }
  require place.stay == 0
    or (before.get(place.message) is some(was) and place.stay < was.stays.size)
  claim has_true_links(lines, after)

  prove every id, was in before {
    every listed: Size {
      if evidence.has_own_line(lines, was, listed) {
        evidence.has_own_line(lines, after[id], listed)
      }
    }
  }

  prove is_listed(after, place, lines[line].entry.queue, line)
  prove evidence.has_own_line(lines, after[place.message], line)
  prove every id in 0..after.size { evidence.has_only_logged_notices(lines, after, id) }
  prove every found in after { evidence.has_only_logged_stays(lines, found) }
  prove every id, was in before {
    every listed: Size {
      if evidence.leads_on(lines, before, was, listed) {
        evidence.leads_on(lines, after, after[id], listed)
      }
    }
  }

  prove evidence.leads_on(lines, after, after[place.message], line)
  prove every found in after { evidence.misses_no_link(lines, after, found) }
}

proof fn delivery_is_logged(lines: [Line], found: Message) {
  require evidence.has_logged_origin(lines, found)
  require evidence.misses_no_addressee(lines, found)
  require evidence.has_only_logged_attempts(lines, found)
  require evidence.misses_no_last_attempt(lines, found)
  claim if found.outcome() is :delivered { evidence.reached_everyone(lines, found) }

  prove every address, recipient in found.recipients {
    if recipient.attempts.last() is some(last) and last.result is :delivered {
      evidence.ends_in(lines, found, address, :delivered)
    }
  }
}

proof fn failure_is_logged(lines: [Line], found: Message) {
  require evidence.has_only_logged_attempts(lines, found)
  require evidence.misses_no_last_attempt(lines, found)
  claim (found.outcome() is :failed) == evidence.was_refused(lines, found)

  prove every address, recipient in found.recipients {
    (recipient.attempts.last()?.result == :failed)
        == evidence.ends_in(lines, found, address, :failed)
      and (recipient.attempts.last()?.result == :blocked)
        == evidence.ends_in(lines, found, address, :blocked)
  }
}
