// The lemmas behind the claims on `assemble`.
part of histories

// The use is the stay at this place, in the message or the notice that its tie calls for.
spec fn is_placed(
  lines: [Line],
  use: Use,
  place: Place,
  places: [Place],
  messages: [Message],
) -> Bool {
  found = messages.get(place.message) else return false
  found.stays.get(place.stay) == use.stay and match use.tie {
    none => place.stay == 0
      and use.stay.lines.first() is some(id)
      and lines.get(id) is some(first)
      and found.origin == origin_at(first.entry)
    some(:notice_about(original)) => place.stay == 0
      and places.get(original) is some(other)
      and found.origin == :notice(other.message)
      and messages.get(other.message) is some(about)
      and about.notices.has(place.message)
    some(:part_of(earlier)) => place.stay > 0 and places.get(earlier)?.message == place.message
  }
}

// The first uses are at these places, and the messages have no other stays or notices.
spec fn is_gathered(lines: [Line], all: [Use], places: [Place], messages: [Message]) -> Bool {
  opaque
  places.size <= all.size
    and (every at, place in places { is_placed(lines, all[at], place, places, messages) })
    and (every id, found in messages {
      every at, _ in found.stays { places.has(Place { message: id, stay: at }) }
    })
    and every id, found in messages {
      every notice in found.notices { messages.get(notice)?.origin == :notice(id) }
    }
}

proof fn one_more_is_gathered(
  lines: [Line],
  all: [Use],
  places: [Place],
  before: [Message],
  place: Place,
  after: [Message],
) {
  require places.size < all.size and is_gathered(lines, all, places, before)
  require is_placed(lines, all[places.size], place, places + [place], after)
  require after.size == max(before.size, place.message + 1) and place.message <= before.size
  require every id, was in before {
    after[id].origin == was.origin
      and after[id].stays
        == (if id == place.message { was.stays + [all[places.size].stay] } else { was.stays })
      and after[id].notices
        == if place.message == before.size and after[place.message].origin == :notice(id) {
          was.notices + [place.message]
        } else {
          was.notices
        }
  }

  require after[place.message].stays.size == place.stay + 1
  require place.message < before.size
    or (place.stay == 0 and after[place.message].notices.is_empty())
  claim is_gathered(lines, all, places + [place], after)
}

// All that `assemble` claims of messages, apart from their recipients.
spec fn are_true_outlines(lines: [Line], messages: [Message]) -> Bool {
  (every id in 0..lines.size {
    any found in messages { evidence.has_own_line(lines, found, id) }
  })
    and (every found in messages {
      every stay in found.stays { evidence.is_one_use(lines, stay) }
    })
    and (every found in messages { evidence.has_logged_origin(lines, found) })
    and every id in 0..messages.size { evidence.has_logged_links(lines, messages, id) }
}

proof fn root_is_in_same_message(
  lines: [Line],
  all: [Use],
  places: [Place],
  messages: [Message],
  id: Int,
) {
  require places.size == all.size and is_gathered(lines, all, places, messages)
  require uses.are_tied_backward(all) and 0 <= id < all.size
  claim 0 <= uses.root(all, id) <= id and places[uses.root(all, id)].message == places[id].message
  decreases id

  if all[id].tie is some(:part_of(earlier)) {
    root_is_in_same_message(lines, all, places, messages, earlier)
  }
}

// The line is the first message's own, and is listed under the number that it names in the second.
spec fn leads_to(lines: [Line], messages: [Message], id: Int, own: Place, named: Place) -> Bool {
  messages.get(own.message) is some(owner)
    and messages.get(named.message) is some(other)
    and other.stays.get(named.stay) is some(stay)
    and evidence.has_own_line(lines, owner, id)
    and lines[id].entry.event.new_number() == stay.number
    and stay.lines.has(id)
    and if lines[id].entry.event is :bounce(_, _) {
      other.origin == :notice(own.message) and owner.notices.has(named.message)
    } else {
      named.message == own.message
    }
}

proof fn join_leads_on(
  lines: [Line],
  all: [Use],
  places: [Place],
  messages: [Message],
  id: Int,
  own: Int,
  named: Int,
) {
  require places.size == all.size and is_gathered(lines, all, places, messages)
  require uses.are_tied_backward(all) and uses.joins(lines, all, id, own, named)
  claim leads_to(lines, messages, id, places[own], places[named])

  root_is_in_same_message(lines, all, places, messages, own)
  root_is_in_same_message(lines, all, places, messages, named)
  if all[uses.root(all, named)].tie is some(:notice_about(original)) {
    root_is_in_same_message(lines, all, places, messages, original)
  }
}

spec fn is_true_line(
  lines: [Line],
  messages: [Message],
  found: Message,
  stay: Stay,
  id: Int,
) -> Bool {
  evidence.is_no_strangers_line(lines, messages, found, stay, id)
    and (not evidence.is_own(lines, stay, id) or evidence.leads_on(lines, messages, found, id))
}

proof fn line_is_true(
  lines: [Line],
  all: [Use],
  places: [Place],
  messages: [Message],
  at: Int,
  id: Size,
) {
  require places.size == all.size and is_gathered(lines, all, places, messages)
  require uses.are_tied_backward(all) and uses.has_true_ties(lines, all)
  require 0 <= at < all.size
    and all[at].stay.lines.has(id)
    and evidence.is_one_use(lines, all[at].stay)
  claim places[at].message < messages.size
    and is_true_line(lines, messages, messages[places[at].message], all[at].stay, id)

  prove uses.is_joined_by(lines, all, at, id)
  prove is_placed(lines, all[at], places[at], places, messages)
  prove every other in 0..all.size {
    if uses.joins(lines, all, id, other, at) {
      leads_to(lines, messages, id, places[other], places[at])
    }
  } by {
    join_leads_on(lines, all, places, messages, id, other, at)
  }

  prove every other in 0..all.size {
    if uses.joins(lines, all, id, at, other) {
      leads_to(lines, messages, id, places[at], places[other])
    }
  } by {
    join_leads_on(lines, all, places, messages, id, at, other)
  }
}

spec fn is_true_stay(lines: [Line], messages: [Message], id: Int, at: Int) -> Bool {
  found = messages.get(id) else return false
  stay = found.stays.get(at) else return false
  evidence.is_one_use(lines, stay)
    and (every line in stay.lines { is_true_line(lines, messages, found, stay, line) })
    and if at == 0 {
      evidence.has_logged_origin(lines, found)
        and evidence.has_only_logged_notices(lines, messages, id)
    } else {
      evidence.is_logged_stay(lines, found, stay)
    }
}

proof fn stay_is_true(lines: [Line], all: [Use], places: [Place], messages: [Message], at: Int) {
  require places.size == all.size and is_gathered(lines, all, places, messages)
  require uses.are_tied_backward(all) and uses.has_true_ties(lines, all)
  require 0 <= at < all.size and evidence.is_one_use(lines, all[at].stay)
  claim is_true_stay(lines, messages, places[at].message, places[at].stay)

  prove uses.has_logged_tie(lines, all[at])

  spec found = messages[places[at].message]
  prove every id in all[at].stay.lines {
    is_true_line(lines, messages, found, all[at].stay, id)
  } by {
    line_is_true(lines, all, places, messages, at, id)
  }
}

proof fn gathered_uses_are_true(lines: [Line], all: [Use], places: [Place], messages: [Message]) {
  require places.size == all.size and is_gathered(lines, all, places, messages)
  require uses.are_tied_backward(all) and uses.has_true_ties(lines, all)
  require uses.lists_each_line(lines, all, lines.size)
  require every use in all { evidence.is_one_use(lines, use.stay) }
  claim are_true_outlines(lines, messages)

  prove every at, place in places { is_true_stay(lines, messages, place.message, place.stay) } by {
    stay_is_true(lines, all, places, messages, at)
  }

  prove every id, found in messages {
    every at, _ in found.stays { is_true_stay(lines, messages, id, at) }
  }

  prove every id in 0..messages.size { is_true_stay(lines, messages, id, 0) }
  prove every at, use in all {
    every id: Size {
      if uses.owns(lines, use, id) {
        messages.get(places[at].message) is some(found) and evidence.has_own_line(lines, found, id)
      }
    }
  }
}

spec fn is_filled_in(lines: [Line], outline: Message, found: Message) -> Bool {
  tally.has_same_outline(outline, found) and tally.is_true(lines, found)
}

proof fn outlines_are_kept(lines: [Line], before: [Message], after: [Message]) {
  require are_true_outlines(lines, before) and after.size == before.size
  require every id, outline in before { tally.has_same_outline(outline, after[id]) }
  claim are_true_outlines(lines, after)

  prove every id, outline in before {
    every line: Size {
      evidence.has_own_line(lines, outline, line) == evidence.has_own_line(lines, after[id], line)
        and evidence.enters_notice(lines, line, outline)
          == evidence.enters_notice(lines, line, after[id])
    }
  }

  prove every id in 0..after.size { evidence.has_only_logged_notices(lines, after, id) }
  prove every found in after { evidence.has_only_logged_stays(lines, found) }
  prove every found in after { evidence.has_no_strangers_line(lines, after, found) }
}

// All that `assemble` claims of a message's outcome.
spec fn has_logged_outcome(lines: [Line], found: Message) -> Bool {
  is_postfix = evidence.has_postfix_line(lines, found)
  (is_postfix or (found.outcome() is :failed) == evidence.failed_for_someone(lines, found))
    and (found.outcome() is not :failed or evidence.has_failure_line(lines, found))
    and evidence.names_all_but(lines, found, found.unnamed_count())
    and if found.outcome() is :delivered {
      evidence.names_all_but(lines, found, 0)
        and evidence.reached_everyone_named(lines, found)
        and if is_postfix {
          every stay in found.stays { stay.has_left and evidence.has_count(lines, stay) }
        } else {
          evidence.reached_everyone(lines, found)
        }
    }
}

proof fn outcome_is_logged(lines: [Line], messages: [Message], found: Message) {
  require evidence.has_logged_origin(lines, found) and tally.is_true(lines, found)
  require evidence.has_no_strangers_line(lines, messages, found)
  require every stay in found.stays { evidence.is_one_use(lines, stay) }
  claim has_logged_outcome(lines, found)

  if not evidence.has_postfix_line(lines, found) {
    last_attempts_are_logged(lines, messages, found)
    delivery_is_logged(lines, found)
    failure_is_logged(lines, found)
  }

  counts_are_met(lines, found)
  named_are_reached(lines, found)
  prove found.outcome() is not :failed or evidence.has_failure_line(lines, found)
}

// Everyone who is tried is a recipient, whose last attempt is the last line to try them.
spec fn ends_as_logged(lines: [Line], found: Message) -> Bool {
  (every stay in found.stays {
    every id in stay.lines {
      every address: Address {
        if evidence.is_status_for(lines, id, address) {
          found.recipients.get(address) is some(recipient)
            and recipient.attempts.last() is some(last)
            and last.line >= id
        }
      }
    }
  })
    and (every address, recipient in found.recipients {
      if recipient.attempts.last() is some(last) {
        evidence.is_status_for(lines, last.line, address)
          and evidence.has_result(lines[last.line].entry, last.result)
          and found.stays[last.stay].lines.has(last.line)
      }
    })
    and every address: Address { not evidence.is_predecessor(lines, found.stays, address) }
}

proof fn last_attempts_are_logged(lines: [Line], messages: [Message], found: Message) {
  require not evidence.has_postfix_line(lines, found)
  require evidence.has_no_strangers_line(lines, messages, found)
  require evidence.has_only_logged_attempts(lines, found)
  require evidence.misses_no_last_attempt(lines, found)
  claim ends_as_logged(lines, found)
}

proof fn delivery_is_logged(lines: [Line], found: Message) {
  require not evidence.has_postfix_line(lines, found) and ends_as_logged(lines, found)
  require evidence.has_logged_origin(lines, found)
  require evidence.misses_no_addressee(lines, found)
  claim if found.outcome() is :delivered { evidence.reached_everyone(lines, found) }

  prove every address, recipient in found.recipients {
    if recipient.attempts.last() is some(last) and last.result is :delivered {
      evidence.ends_in(lines, found, address, :delivered)
    }
  }
}

proof fn failure_is_logged(lines: [Line], found: Message) {
  require ends_as_logged(lines, found)
  claim (found.outcome() is :failed) == evidence.failed_for_someone(lines, found)

  prove every address, recipient in found.recipients {
    (recipient.attempts.last()?.result == :failed)
        == evidence.ends_in(lines, found, address, :failed)
      and (recipient.attempts.last()?.result == :blocked)
        == evidence.ends_in(lines, found, address, :blocked)
  }
}

proof fn lost_rows_are_taken(lines: [Line], found: Message) {
  require evidence.misses_no_last_attempt(lines, found)
  claim evidence.loses_rows_only_to_the_logged(lines, found)
}

proof fn named_are_reached(lines: [Line], found: Message) {
  require evidence.has_only_logged_attempts(lines, found)
  require evidence.misses_no_last_attempt(lines, found)
    and evidence.has_true_last_attempts(lines, found)
  claim if found.outcome() is :delivered { evidence.reached_everyone_named(lines, found) }
}

proof fn counts_are_met(lines: [Line], found: Message) {
  require tally.has_true_details(lines, found)
  require every stay in found.stays { evidence.is_one_use(lines, stay) }
  claim evidence.names_all_but(lines, found, found.unnamed_count())
  claim if found.outcome() is :delivered {
    evidence.names_all_but(lines, found, 0)
      and if evidence.has_postfix_line(lines, found) {
        every stay in found.stays { stay.has_left and evidence.has_count(lines, stay) }
      }
  }

  prove every at, stay in found.stays {
    any named: Set<(Address, Address)> {
      evidence.meet_counts(lines, found.stays, stay, named, found.unnamed_count())
    }
  } by {
    count_is_met(
      lines,
      found.stays,
      stay,
      if found.details is some(details) { details.shortfalls[at] } else { none },
      found.unnamed_count(),
    )
  }
}

proof fn count_is_met(lines: [Line], stays: [Stay], stay: Stay, shortfall: Size?, unnamed: Size) {
  require headcount.is_shortfall(lines, stays, stay, shortfall) and (shortfall else 0) <= unnamed
  claim any named: Set<(Address, Address)> {
    evidence.meet_counts(lines, stays, stay, named, unnamed)
  }

  prove evidence.has_count(lines, stay) or evidence.meet_counts(lines, stays, stay, Set(), unnamed)
}
