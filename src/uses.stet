// Sorts log lines into the uses of each queue number, and ties a new number's use to the message
// that named it.
import ./entry { Entry, Event, QueueNumber }
import ./logs { Line }
import ./message { LineId, Stay }

pub type UseId = Size  // a position among all the uses, which are in the order in which they began

// How a use belongs to the message that an earlier one is part of.
pub type Tie = part_of(UseId) | notice_about(UseId)

// A use with no tie begins a message.
pub data Use { stay: Stay, tie: Tie? = none }

pub type Uses { pub readonly all: List<Use> = [], latest: Map<QueueNumber, UseId> = Map() }
  // A number only ever leads to a use of that number.
  claim every number, id in @latest { id < @all.size and @all[id].stay.number == number }
  // A use comes after the one that it's tied to.
  claim are_tied_backward(@all)

pub spec fn are_tied_backward(all: [Use]) -> Bool {
  every id, use in all {
    if use.tie is some(:part_of(other) | :notice_about(other)) { other < id }
  }
}

pub fn find(lines: [Line]) -> List<Use> {
  var uses = Uses {}
  for id, line in lines { _ = uses.add(id, line.entry) }
  uses.all
}

// Adds a line to the use that it belongs to, and returns that.
fn Uses.add(edit self, line: LineId, logged: Entry) -> UseId {
  // A line continues the use that holds its number. If none does, or the line says that a message
  // was received or turned away, it begins a new one.
  claim if logged.event is not :received(_) | :arrived | :turned_away(_)
      and (old self).holder(logged.queue) is some(holder) {
    result == holder
  } else {
    result == (old @all).size and @all[result].tie is none
  }

  // A number is free again after `removed`, and not before. A message that's turned away takes
  // none.
  claim @holder(logged.queue) == match logged.event {
    :removed => none
    :turned_away(_) => (old self).holder(logged.queue)
    else => some(result)
  }

  // A new number stays with a holder that fits the line, and otherwise begins a use that does.
  claim if logged.event.new_number() is some(number) {
    @holder(number) is some(named)
      and fits(@all, named, result, logged.event)
      and named
        == if (old self).holder(number) is some(held) and fits(@all, held, result, logged.event) {
          held
        } else {
          max((old @all).size, result + 1)
        }
  }

  // No other number changes hands.
  claim every other: QueueNumber {
    other == logged.queue
      or logged.event.new_number() == other
      or @holder(other) == (old self).holder(other)
  }

  // Whatever is logged later, a use that has left the queue or lost its number stays as it is.
  claim every id, before in old @all {
    (old self).holder(before.stay.number) == id or @all[id] == before
  }

  own = @place_line(line, logged)
  if logged.event is :removed { @all[own].stay.has_left = true }
  if logged.event.new_number() is some(number) { @name(number, own, line, logged) }
  own
}

fn Uses.holder(self, number: QueueNumber) -> UseId? {
  id = try @latest.get(number)
  if @all[id].stay.has_left { none } else { id }
}

fn Uses.place_line(edit self, line: LineId, logged: Entry) -> UseId {
  if logged.event is :turned_away(_) {
    @all.push(Use { stay: Stay { number: logged.queue, lines: [line] } })
    return @all.size - 1
  }

  if logged.event is :received(_) | :arrived { return @start(logged.queue, line, none) }
  holder = @holder(logged.queue) else return @start(logged.queue, line, none)
  @all[holder].stay.lines.push(line)
  holder
}

// If the number seems to be in use, its last holder's `removed` line is missing. That use gets no
// more lines, and isn't marked as having left, since the logs don't say how it ended.
fn Uses.start(edit self, number: QueueNumber, line: LineId, tie: Tie?) -> UseId {
  proved require if tie is some(:part_of(other) | :notice_about(other)) { other < @all.size }

  id = @all.size
  @all.push(Use { stay: Stay { number, lines: [line] }, tie })
  @latest[number] = id
  id
}

// Lists a line under the new number that it names. The message or its notice may hold that already,
// as when there's a line for each recipient.
fn Uses.name(edit self, number: QueueNumber, own: UseId, line: LineId, logged: Entry) {
  proved require own < @all.size

  if @holder(number) is some(held) and fits(@all, held, own, logged.event) {
    return @all[held].stay.lines.push(line)
  }

  first = first_use(@all, own)
  tie: Tie = if logged.event is :bounce(_, _) { :notice_about(first) } else { :part_of(first) }
  _ = @start(number, line, tie)
}

// Returns whether `named` is part of `own`'s message, or for a bounce line, of a notice about it.
fn fits(all: [Use], named: UseId, own: UseId, event: Event) -> Bool {
  first = first_use(all, named)
  if event is not :bounce(_, _) { return first == first_use(all, own) }
  all[first].tie is some(:notice_about(original))
    and first_use(all, original) == first_use(all, own)
}

// Returns the use that began this one's message.
fn first_use(all: [Use], id: UseId) -> UseId {
  var first = id
  while all[first].tie is some(:part_of(earlier)) { first = earlier }
  first
}
