// Sorts log lines into the uses of each queue number, and ties a new number's use to the message
// that named it.
import ./entry { Entry, Event, QueueNumber }
import ./evidence
import ./logs { Line }
import ./message { LineId, Stay }

part proofs/uses

pub type UseId = Size  // a position among all the uses, which are in the order in which they began

// How a use belongs to the message that an earlier one is part of.
pub type Tie = part_of(UseId) | notice_about(UseId)

// The uses whose lines have named this one as their new number.
pub type Namers = nobody | only(UseId) | several

pub type Standing =
  | unsettled
  | rejected(last_line: Moment)  // It has a rejection, and nothing to show that it was accepted.
  | accepted                     // It has a count or a status.

fn Standing.after(self, logged: Entry) -> Standing {
  if self is :accepted or logged.event is :counted(_, _) | :status(_) { return :accepted }
  if self is :rejected(_) or logged.event is :rejected(_) {
    :rejected(logged.at.moment)
  } else {
    :unsettled
  }
}

// A use with no tie begins a message.
pub data Use {
  stay: Stay,
  began: Moment,
  standing: Standing,
  tie: Tie? = none,
  namers: Namers = :nobody,
}

fn Use.new(number: QueueNumber, line: LineId, logged: Entry) -> Use {
  standing = Standing.unsettled.after(logged)
  Use { stay: Stay { number, lines: [line] }, began: logged.at.moment, standing }
}

fn Use.add_line(edit self, line: LineId, logged: Entry) {
  @stay.lines.push(line)
  @standing = @standing.after(logged)
}

// Postfix logs a new number's first lines before the line that names it, by up to this long.
const head_start = 60s

// Postfix logs no `removed` for mail that it rejects, so that use of a number lapses this long
// after its last line.
const time_to_lapse = 1h

pub type Uses { pub readonly all: List<Use> = [], latest: Map<QueueNumber, UseId> = Map() }
  // A number only ever leads to a use of that number.
  claim every number, id in @latest { id < @all.size and @all[id].stay.number == number }
  // A use comes after the one that it's tied to.
  claim are_tied_backward(@all)
  // It only has a tie if it has been named.
  claim every use in @all { use.tie is none or use.namers is not :nobody }

pub spec fn are_tied_backward(all: [Use]) -> Bool {
  every id, use in all {
    if use.tie is some(:part_of(other) | :notice_about(other)) { other < id }
  }
}

pub fn find(lines: [Line]) -> List<Use> {
  claim lists_each_line(lines, result, lines.size)
  claim every use in result { evidence.is_one_use(lines, use.stay) }
  claim are_tied_backward(result) and has_true_ties(lines, result)
  claim every use in result { has_true_standing(lines, use) }

  var uses = Uses {}
  for id, line in lines {
    // The uses are true to the lines so far.
    invariant lists_each_line(lines, uses.all, id)

    // Each is one use of its number, and the numbers are held as those lines leave them.
    invariant has_true_stays(lines, uses, id)

    // A use's standing can stand in for its lines, to say whether its number has lapsed.
    invariant every use in uses.all { has_true_standing(lines, use) }

    spec before = uses
    own = uses.add(id, line.entry)
    spec named = named_use(uses, line.entry)
    proof stays_are_kept_true(lines, id, before, uses, own)
    proof standings_are_kept_true(lines, id, before.all, uses.all, own, named)
    proof ties_are_kept_true(lines, id, before.all, uses.all, own, named)
  }

  uses.all
}

// Adds a line to the use that it belongs to, and returns that.
fn Uses.add(edit self, line: LineId, logged: Entry) -> UseId {
  // A line continues the use that holds its number. If none does, or that was only rejected and has
  // been quiet for over an hour, or the line says that a message was received or turned away, it
  // begins a new one.
  claim if logged.event is not :received(_) | :arrived | :turned_away(_)
      and (old self).holder(logged.queue) is some(holder)
      and not is_lapsed((old @all)[holder], logged) {
    result == holder
  } else {
    result == (old @all).size and @all[result].tie is none
  }

  // A number is free again after `removed`, and not before. A message that's turned away takes
  // none.
  claim @holder(logged.queue) == match logged.event {
    :removed => none
    :turned_away(_) => (old self).holder(logged.queue)
    else => some(result)
  }

  claim logged.event is :turned_away(_) or @latest.get(logged.queue) == result

  // A new number means its latest use, if Postfix may have just begun that for this line, or if it
  // fits the line and still holds the number. Otherwise the line begins a use.
  claim if logged.event.new_number() is some(number) {
    @latest.get(number) is some(named)
      and is_tied(@all, named, result, logged.event)
      and named
        == if (old @latest).get(number) is some(id)
            and result < (old @all).size
            and is_meant(old @all, id, result, logged) {
              id
            } else {
              max((old @all).size, result + 1)
            }
  }

  // The line is listed under both, and no other use changes.
  claim files_line(old @all, @all, line, logged, result, named_use(self, logged))

  // No other number changes hands.
  claim every other: QueueNumber {
    evidence.mentions(logged, other) or @latest.get(other) == (old @latest).get(other)
  }

  // Whatever is logged later, a use that has left the queue or lost its number stays as it is,
  // unless Postfix names it within a minute of its beginning.
  claim every id, before in old @all {
    (old self).holder(before.stay.number) == id
      or @all[id] == before
      or (logged.event.new_number() == before.stay.number and is_recent(before, id, result, logged))
  }

  spec before = @all
  own = @place_line(line, logged)
  if logged.event is :removed { @all[own].stay.has_left = true }
  spec placed = @all
  proof same_ties_keep_roots(before, placed)
  prove if logged.event.new_number() is some(number) and @latest.get(number) is some(id) {
    is_meant(placed, id, own, logged) == (own < before.size and is_meant(before, id, own, logged))
  }

  if logged.event.new_number() is some(number) { @name(number, own, line, logged) }
  own
}

spec fn is_lapsed(use: Use, logged: Entry) -> Bool {
  use.standing is :rejected(last_line) and logged.at.moment > last_line + 1h
}

spec fn is_recent(use: Use, id: UseId, own: UseId, logged: Entry) -> Bool {
  logged.is_postfix
    and own < id
    and logged.at.moment <= use.began + 60s
    and (use.namers is :nobody or use.namers == :only(own))
}

spec fn is_meant(all: [Use], id: UseId, own: UseId, logged: Entry) -> Bool {
  use = all[id]
  if is_recent(use, id, own, logged) {
    use.namers is :nobody or is_tied(all, id, own, logged.event)
  } else {
    not use.stay.has_left and is_tied(all, id, own, logged.event)
  }
}

// Returns the use that began this one's message.
pub spec fn root(all: [Use], id: Int) -> Int {
  decreases max(id, 0)

  if all.get(id) is some(use) and use.tie is some(:part_of(earlier)) and 0 <= earlier < id {
    root(all, earlier)
  } else {
    id
  }
}

// `named` is part of `own`'s message, or for a bounce line, of a notice about it.
pub spec fn is_tied(all: [Use], named: Int, own: Int, event: Event) -> Bool {
  if event is :bounce(_, _) {
    all.get(root(all, named)) is some(first)
      and first.tie is some(:notice_about(original))
      and root(all, original) == root(all, own)
  } else {
    root(all, named) == root(all, own)
  }
}

fn Uses.holder(self, number: QueueNumber) -> UseId? {
  id = try @latest.get(number)
  if @all[id].stay.has_left { none } else { id }
}

fn Uses.place_line(edit self, line: LineId, logged: Entry) -> UseId {
  if logged.event is :turned_away(_) {
    @all.push(Use(logged.queue, line, logged))
    return @all.size - 1
  }

  if logged.event is :received(_) | :arrived { return @start(logged.queue, line, logged) }
  holder = @holder(logged.queue) else return @start(logged.queue, line, logged)
  if @all[holder].standing is :rejected(last_line)
      and logged.at.moment - last_line > time_to_lapse {
    return @start(logged.queue, line, logged)
  }

  @all[holder].add_line(line, logged)
  holder
}

// If the number seems to be in use, its last holder's `removed` line is missing. That use gets no
// more lines, and isn't marked as having left, since the logs don't say how it ended.
fn Uses.start(edit self, number: QueueNumber, line: LineId, logged: Entry) -> UseId {
  id = @all.size
  @all.push(Use(number, line, logged))
  @latest[number] = id
  id
}

// Lists a line under the new number that it names, and ties that use to the line's message.
fn Uses.name(edit self, number: QueueNumber, own: UseId, line: LineId, logged: Entry) {
  proved require own < @all.size
  spec meant = if (old @latest).get(number) is some(id) and is_meant(old @all, id, own, logged) {
    id
  } else {
    (old @all).size
  }

  claim @latest.get(number) == meant and is_tied(@all, meant, own, logged.event)
  claim every other: QueueNumber {
    other == number or @latest.get(other) == (old @latest).get(other)
  }

  claim @all.size == max((old @all).size, meant + 1)
    and is_named((old @all).get(meant), @all[meant], line, logged)
  claim every id, before in old @all { id == meant or @all[id] == before }

  spec unchanged = @all
  var named = @all.size
  if @latest.get(number) is some(id) and can_name(@all, id, own, logged) {
    named = id
    @all[id].add_line(line, logged)
  } else {
    _ = @start(number, line, logged)
  }

  proof same_ties_keep_roots(unchanged, @all)
  first = first_use(@all, own)
  edit use = @all[named]
  if use.namers is :nobody and named > own {
    use.tie = if logged.event is :bounce(_, _) { :notice_about(first) } else { :part_of(first) }
  }

  use.namers = if use.namers is :nobody or use.namers == :only(own) { :only(own) } else { :several }
  proof roots_are_kept(unchanged, @all)
}

// Returns whether a line of `own` that names this use's number means this use. The message or its
// notice may have it already, as when there's a line for each recipient.
fn can_name(all: [Use], id: UseId, own: UseId, logged: Entry) -> Bool {
  proved require are_tied_backward(all) and own < all.size
  claim result == is_meant(all, id, own, logged)

  use = all[id]
  if logged.is_postfix and id > own and logged.at.moment - use.began <= head_start {
    if use.namers is :nobody { return true }
    if use.namers == :only(own) { return fits(all, id, own, logged.event) }
  }

  not use.stay.has_left and fits(all, id, own, logged.event)
}

// Returns whether `named` is part of `own`'s message, or for a bounce line, of a notice about it.
fn fits(all: [Use], named: UseId, own: UseId, event: Event) -> Bool {
  proved require are_tied_backward(all)
  claim result == is_tied(all, named, own, event)

  first = first_use(all, named)
  if event is not :bounce(_, _) { return first == first_use(all, own) }
  all[first].tie is some(:notice_about(original))
    and first_use(all, original) == first_use(all, own)
}

// Returns the use that began this one's message.
fn first_use(all: [Use], id: UseId) -> UseId {
  proved require are_tied_backward(all)
  claim result == root(all, id) and result <= id

  var first = id
  while all[first].tie is some(:part_of(earlier)) { first = earlier }
  first
}
