// Sorts log lines into the uses of each queue number, and ties a new number's use to the message
// that named it.
import ./entry { Entry, Event, QueueNumber }
import ./logs { Line }
import ./message { LineId, Stay }

pub type UseId = Size  // a position among all the uses, which are in the order in which they began

// How a use belongs to the message that an earlier one is part of.
pub type Tie = part_of(UseId) | notice_about(UseId)

// The uses whose lines have named this one as their new number.
pub type Namers = nobody | only(UseId) | several

// A use with no tie begins a message.
pub data Use { stay: Stay, began: Moment, tie: Tie? = none, namers: Namers = :nobody }

// Postfix logs a new number's first lines before the line that names it, by up to this long.
const head_start = 60s

pub type Uses { pub readonly all: List<Use> = [], latest: Map<QueueNumber, UseId> = Map() }
  // A number only ever leads to a use of that number.
  claim every number, id in @latest { id < @all.size and @all[id].stay.number == number }
  // A use comes after the one that it's tied to.
  claim are_tied_backward(@all)

pub spec fn are_tied_backward(all: [Use]) -> Bool {
  every id, use in all {
    if use.tie is some(:part_of(other) | :notice_about(other)) { other < id }
  }
}

pub fn find(lines: [Line]) -> List<Use> {
  var uses = Uses {}
  for id, line in lines { _ = uses.add(id, line.entry) }
  uses.all
}

// Adds a line to the use that it belongs to, and returns that.
fn Uses.add(edit self, line: LineId, logged: Entry) -> UseId {
  // A line continues the use that holds its number. If none does, or the line says that a message
  // was received or turned away, it begins a new one.
  claim if logged.event is not :received(_) | :arrived | :turned_away(_)
      and (old self).holder(logged.queue) is some(holder) {
    result == holder
  } else {
    result == (old @all).size and @all[result].tie is none
  }

  // A number is free again after `removed`, and not before. A message that's turned away takes
  // none.
  claim @holder(logged.queue) == match logged.event {
    :removed => none
    :turned_away(_) => (old self).holder(logged.queue)
    else => some(result)
  }

  // A new number means its latest use, if Postfix may have just begun that for this line, or if it
  // fits the line and still holds the number. Otherwise the line begins a use.
  claim if logged.event.new_number() is some(number) {
    @latest.get(number) is some(named)
      and fits(@all, named, result, logged.event)
      and named
        == if (old @latest).get(number) is some(id) and is_meant(old @all, id, result, logged) {
          id
        } else {
          max((old @all).size, result + 1)
        }
  }

  // No other number changes hands.
  claim every other: QueueNumber {
    other == logged.queue
      or logged.event.new_number() == other
      or @holder(other) == (old self).holder(other)
  }

  // Whatever is logged later, a use that has left the queue or lost its number stays as it is,
  // unless Postfix names it within a minute of its beginning.
  claim every id, before in old @all {
    (old self).holder(before.stay.number) == id
      or @all[id] == before
      or (logged.event.new_number() == before.stay.number and is_recent(before, id, result, logged))
  }

  own = @place_line(line, logged)
  if logged.event is :removed { @all[own].stay.has_left = true }
  if logged.event.new_number() is some(number) { @name(number, own, line, logged) }
  own
}

spec fn is_recent(use: Use, id: UseId, own: UseId, logged: Entry) -> Bool {
  logged.is_postfix
    and own < id
    and logged.at.moment <= use.began + 60s
    and (use.namers is :nobody or use.namers == :only(own))
}

spec fn is_meant(all: [Use], id: UseId, own: UseId, logged: Entry) -> Bool {
  use = all[id]
  own < all.size
    and if is_recent(use, id, own, logged) {
      use.namers is :nobody or fits(all, id, own, logged.event)
    } else {
      not use.stay.has_left and fits(all, id, own, logged.event)
    }
}

fn Uses.holder(self, number: QueueNumber) -> UseId? {
  id = try @latest.get(number)
  if @all[id].stay.has_left { none } else { id }
}

fn Uses.place_line(edit self, line: LineId, logged: Entry) -> UseId {
  if logged.event is :turned_away(_) {
    @all.push(Use { stay: Stay { number: logged.queue, lines: [line] }, began: logged.at.moment })
    return @all.size - 1
  }

  if logged.event is :received(_) | :arrived { return @start(logged.queue, line, logged.at.moment) }
  holder = @holder(logged.queue) else return @start(logged.queue, line, logged.at.moment)
  @all[holder].stay.lines.push(line)
  holder
}

// If the number seems to be in use, its last holder's `removed` line is missing. That use gets no
// more lines, and isn't marked as having left, since the logs don't say how it ended.
fn Uses.start(edit self, number: QueueNumber, line: LineId, began: Moment) -> UseId {
  id = @all.size
  @all.push(Use { stay: Stay { number, lines: [line] }, began })
  @latest[number] = id
  id
}

// Lists a line under the new number that it names, and ties that use to the line's message.
fn Uses.name(edit self, number: QueueNumber, own: UseId, line: LineId, logged: Entry) {
  proved require own < @all.size

  var named = @all.size
  if @latest.get(number) is some(id) and can_name(@all, id, own, logged) {
    named = id
    @all[id].stay.lines.push(line)
  } else {
    _ = @start(number, line, logged.at.moment)
  }

  first = first_use(@all, own)
  edit use = @all[named]
  if use.namers is :nobody and named > own {
    use.tie = if logged.event is :bounce(_, _) { :notice_about(first) } else { :part_of(first) }
  }

  use.namers = if use.namers is :nobody or use.namers == :only(own) { :only(own) } else { :several }
}

// Returns whether a line of `own` that names this use's number means this use. The message or its
// notice may have it already, as when there's a line for each recipient.
fn can_name(all: [Use], id: UseId, own: UseId, logged: Entry) -> Bool {
  use = all[id]
  if logged.is_postfix and id > own and logged.at.moment - use.began <= head_start {
    if use.namers is :nobody { return true }
    if use.namers == :only(own) { return fits(all, id, own, logged.event) }
  }

  not use.stay.has_left and fits(all, id, own, logged.event)
}

// Returns whether `named` is part of `own`'s message, or for a bounce line, of a notice about it.
fn fits(all: [Use], named: UseId, own: UseId, event: Event) -> Bool {
  first = first_use(all, named)
  if event is not :bounce(_, _) { return first == first_use(all, own) }
  all[first].tie is some(:notice_about(original))
    and first_use(all, original) == first_use(all, own)
}

// Returns the use that began this one's message.
fn first_use(all: [Use], id: UseId) -> UseId {
  var first = id
  while all[first].tie is some(:part_of(earlier)) { first = earlier }
  first
}
