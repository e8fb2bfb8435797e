// Joins log lines by queue number into one history for each message.
import ./entry { Entry, QueueNumber }
import ./evidence
import ./logs { Line }
import ./message { LineId, Message, MessageId, Origin, Stay, StayId }
import ./tally

part proofs/histories

pub data Place { message: MessageId, stay: StayId }

// `in_queue` says who holds each queue number, as of the latest line.
pub type Histories {
  pub readonly messages: List<Message> = [],
  in_queue: Map<QueueNumber, Place> = Map(),
}
  // A number only ever leads to a stay that has that number, and that hasn't left.
  claim every number, place in @in_queue { is_queued_as(@messages, place, number) }
  // A notice comes after the message that it's about.
  claim every id, found in @messages {
    if found.origin is :notice(about) { about < id }
  }

spec fn is_queued_as(messages: [Message], place: Place, number: QueueNumber) -> Bool {
  place.message < messages.size
    and messages[place.message].stays.get(place.stay) is some(stay)
    and stay.number == number
    and not stay.has_left
}

// Returns the messages in the order in which they first appear.
pub fn assemble(lines: [Line]) -> List<Message> {
  // No line disappears. Each is in a history, under its own queue number.
  claim every id, line in lines {
    any found in result {
      any stay in found.stays { stay.number == line.entry.queue and stay.lines.has(id) }
    }
  }

  // A stay has the lines of one use of its number, and none of a stranger's.
  claim every found in result {
    every stay in found.stays { evidence.is_one_use(lines, stay) }
  }

  // Its sender, its recipients and their attempts are what its own lines say.
  claim every found in result { evidence.has_logged_origin(lines, found) }
  claim every found in result { evidence.misses_no_addressee(lines, found) }
  claim every found in result { evidence.has_only_logged_attempts(lines, found) }
  claim every found in result { evidence.misses_no_last_attempt(lines, found) }

  // Nobody is told that a message was delivered unless the logs say who it was for, and the last
  // of its lines to name each of them says `delivered`.
  claim every found in result {
    if found.outcome() is :delivered { evidence.reached_everyone(lines, found) }
  }

  // A message has failed exactly when the last of its lines to try someone says `failed` or
  // `blocked`.
  claim every found in result {
    (found.outcome() is :failed) == evidence.was_refused(lines, found)
  }

  // A message is linked to just the notices and new numbers that its own lines gave out.
  claim every id in 0..result.size { evidence.has_logged_links(lines, result, id) }

  var histories = Histories {}
  spec var places = List<Place>()
  for id, line in lines {
    invariant places.size == id

    // Each line so far is still where it was put.
    invariant every earlier in 0..id {
      is_listed(histories.messages, places[earlier], lines[earlier].entry.queue, earlier)
    }

    // The histories are true to the lines so far. A lemma below keeps each part of that.
    invariant has_true_stays(lines, histories, id) and has_true_links(lines, histories.messages)

    spec before = histories
    place = histories.add(id, line.entry)
    proof stays_are_kept_true(lines, id, before, histories, place)
    proof links_are_kept_true(lines, id, before.messages, histories.messages, place)
    spec places = places + [place]
  }

  var messages = take histories.messages
  for edit found in messages { tally.fill_in(edit found, lines) }

  prove every found in messages {
    if found.outcome() is :delivered { evidence.reached_everyone(lines, found) }
  } by {
    delivery_is_logged(lines, found)
  }

  prove every found in messages {
    (found.outcome() is :failed) == evidence.was_refused(lines, found)
  } by {
    failure_is_logged(lines, found)
  }

  messages
}

// Adds a line to the history that it belongs to, and returns where it went.
pub fn Histories.add(edit self, line: LineId, logged: Entry) -> Place {
  // A line continues the message that holds its number. If none does, or the line says that a
  // message was received, it starts a new history.
  claim if logged.event is not :received(_) and (old @in_queue).get(logged.queue) is some(holder) {
    result == holder
  } else {
    result.message == (old @messages).size
  }

  // The line is recorded there, and no other history changes but a notice that it joins.
  claim @messages[result.message].stays[result.stay].lines.last() == line
  claim every id in 0..(old @messages).size {
    id == result.message
      or (joined_notice(old self, logged, result) is some(notice) and id == notice.message)
      or identical(@messages[id], (old @messages)[id])
  }

  claim files_line(old @messages, @messages, line, logged, result)
  claim changes_only_holders(old self, @messages)

  // A message's origin never changes.
  claim every id, before in old @messages { @messages[id].origin == before.origin }

  // A number is free again after `removed`, and not before.
  claim @in_queue.get(logged.queue) == if logged.event is :removed { none } else { result }
  claim @messages[result.message].stays[result.stay].has_left == (logged.event is :removed)

  // The spam filter's new number continues this same history.
  claim if logged.event is :attempt(attempt) and attempt.answer is :filtered(number) {
    @in_queue.get(number) is some(next) and next.message == result.message
  }

  // If a notice about this message holds a bounce's new number, it keeps the number.
  claim if logged.event is :bounce(number, _)
      and joined_notice(old self, logged, result) is some(notice) {
    @in_queue.get(number) == notice and @messages.size == (old @messages).size
  }

  // Otherwise that number starts a history for the notice, and each links to the other.
  claim if logged.event is :bounce(number, _) and joined_notice(old self, logged, result) is none {
    @in_queue.get(number) is some(notice)
      and notice.message >= (old @messages).size
      and @messages[notice.message].origin == :notice(result.message)
      and @messages[result.message].notices.last() == notice.message
  }

  // Either new number leads to a stay that has this line too.
  claim if logged.event.new_number() is some(number) {
    @in_queue.get(number) is some(next)
      and @messages[next.message].stays[next.stay].lines.last() == line
  }

  // No other link is made, and none is lost.
  claim makes_links(old @messages, @messages, line, logged, result.message)

  // No other number changes hands.
  claim every other: QueueNumber {
    other == logged.queue
      or logged.event.new_number() == other
      or @in_queue.get(other) == (old @in_queue).get(other)
  }

  // For as long as a message holds a number, its lines under that number stay together.
  claim every number, before in old @in_queue {
    if @in_queue.get(number) is some(after) and after.message == before.message { after == before }
  }

  // Whatever is logged later, a message that has left the queue keeps its history.
  claim every id, before in old @messages {
    if before.stays.all(stay => stay.has_left) { identical(@messages[id], before) }
  }

  place = @place_line(line, logged)
  match logged.event {
    :received(_) => {}
    :attempt(attempt) => if attempt.answer is :filtered(number) {
      @renumber(place.message, number, line)
    }
    :bounce(number, _) => @add_bounce(place.message, number, line)
    :removed => {
      _ = @in_queue.swap_remove(logged.queue)
      @messages[place.message].leave_queue(place.stay)
    }
  }

  place
}

// If this is a bounce line of the message at `place`, and a notice about that message holds its new
// number, returns where.
spec fn joined_notice(before: Histories, logged: Entry, place: Place) -> Place? {
  :bounce(number, _) = logged.event else return none
  holder = try before.in_queue.get(number)
  if before.messages.get(holder.message)?.origin == :notice(place.message) { holder } else { none }
}

// The line goes at the end of the stay at `place`, which has left the queue if it says `removed`.
// If it gives out a number, it also begins a stay under that, or joins the one that the message
// or its notice has. Every other stay is as it was.
spec fn files_line(
  before: [Message],
  after: [Message],
  line: Int,
  logged: Entry,
  place: Place,
) -> Bool {
  before.size <= after.size
    and (every id, was in before { was.stays.size <= after[id].stays.size })
    and after.get(place.message) is some(joined)
    and place.stay < joined.stays.size
    and every id, found in after {
      every at, stay in found.stays {
        had = before.get(id)?.stays.get(at)
        if id == place.message and at == place.stay {
          stay.number == logged.queue
            and stay.has_left == (logged.event is :removed)
            and if had is some(earlier) {
              earlier.number == stay.number and stay.lines == earlier.lines + [line]
            } else {
              stay.lines == [line]
            }
        } else if had is some(earlier) {
          stay == earlier
            or ((id == place.message) == (logged.event is :attempt(_))
              and (id == place.message or found.origin == :notice(place.message))
              and logged.event.new_number() == stay.number
              and earlier.number == stay.number
              and stay.lines == earlier.lines + [line]
              and not stay.has_left)
        } else {
          logged.event.new_number() == stay.number
            and (id == place.message) == (logged.event is :attempt(_))
            and (id == place.message or id >= before.size)
            and stay.lines == [line]
            and not stay.has_left
        }
      }
    }
}

// A stay that has lost its number gets no more lines.
spec fn changes_only_holders(before: Histories, after: [Message]) -> Bool {
  every id, was in before.messages {
    every at, stay in was.stays {
      after.get(id)?.stays.get(at) == stay
        or before.in_queue.get(stay.number) == Place { message: id, stay: at }
    }
  }
}

// A bounce line adds its notice as the last message, or leads to one that the message has. A
// `filtered` line leads to a stay.
spec fn makes_links(
  before: [Message],
  after: [Message],
  line: Int,
  logged: Entry,
  joined: Int,
) -> Bool {
  adds_notice = logged.event is :bounce(_, _) and after.size > max(before.size, joined + 1)
  newest = after.size - 1
  0 <= joined < after.size
    and joined <= before.size
    and after.size == max(before.size, joined + 1) + (if adds_notice { 1 } else { 0 })
    and (every id, found in after {
      had = if before.get(id) is some(was) { was.notices[..] } else { [] }
      found.notices == if adds_notice and id == joined { had + [newest] } else { had }
    })
    and (joined < before.size or after[joined].origin is not :notice(_))
    and if adds_notice and logged.event is :bounce(number, _) {
      after[newest].origin is :notice(about)
        and about == joined
        and after[newest].stays.size == 1
        and after[newest].stays[0].number == number
    } else if logged.event is :bounce(number, _) {
      any id in 0..before.size {
        after[id].origin is :notice(about)
          and about == joined
          and any stay in after[id].stays { stay.number == number and stay.lines.last() == line }
      }
    } else if logged.event.new_number() is some(number) {
      any stay in after[joined].stays { stay.number == number and stay.lines.last() == line }
    } else {
      true
    }
}

fn Histories.place_line(edit self, line: LineId, logged: Entry) -> Place {
  if logged.event is :received(envelope) {
    origin = Origin.received(envelope.sender, envelope.subject)
    return @start(origin, logged.queue, line)
  }

  holder = @in_queue.get(logged.queue) else return @start(:not_logged, logged.queue, line)
  @messages[holder.message].add_line(holder.stay, line)
  holder
}

// If the number seems to be in use, its last holder's `removed` line is missing. That message gets
// no more lines under it, and isn't marked as having left, since the logs don't say how it ended.
fn Histories.start(edit self, take origin: Origin, number: QueueNumber, line: LineId) -> Place {
  proved require if origin is :notice(about) { about < @messages.size }

  place = Place { message: @messages.size, stay: 0 }
  @messages.push(Message(origin, Stay { number, lines: [line] }))
  @in_queue[number] = place
  place
}

// The message may hold the number already, as when the filter logs a line for each recipient.
fn Histories.renumber(edit self, id: MessageId, number: QueueNumber, line: LineId) {
  if @in_queue.get(number) is some(holder) and holder.message == id {
    @messages[id].add_line(holder.stay, line)
    return
  }

  stay = @messages[id].add_stay(Stay { number, lines: [line] })
  @in_queue[number] = Place { message: id, stay }
}

// A notice about the message may hold the number already, as when each failure gets a bounce line.
fn Histories.add_bounce(edit self, id: MessageId, number: QueueNumber, line: LineId) {
  proved require id < @messages.size

  if @in_queue.get(number) is some(holder) and @messages[holder.message].origin == :notice(id) {
    @messages[holder.message].add_line(holder.stay, line)
    return
  }

  notice = @start(:notice(id), number, line)
  @messages[id].add_notice(notice.message)
}
