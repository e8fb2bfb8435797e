// The lemmas behind the claims on `find`. Most say that adding a line keeps one of them true.
part of uses

spec fn named_use(uses: Uses, logged: Entry) -> Int {
  number = logged.event.new_number() else return -1
  uses.latest.get(number) else -1
}

// The line goes at the end of `own`, which has left the queue if it says `removed`, and at the end
// of the use that it names. That one is tied to its message if it's new, or else if Postfix named
// it and it had no tie. Every other use is as it was.
spec fn files_line(
  before: [Use],
  after: [Use],
  line: Int,
  logged: Entry,
  own: Int,
  named: Int,
) -> Bool {
  before.size <= after.size
    and 0 <= own < after.size
    and named < after.size
    and named != own
    and (named >= 0) == (logged.event.new_number() is not none)
    and every id, use in after {
      had = before.get(id)
      if id == own or id == named {
        (if id == own {
          logged.queue == use.stay.number
        } else {
          logged.event.new_number() == use.stay.number
        })
          and use.standing == (had?.standing else Standing.unsettled).after(logged)
          and if had is some(earlier) {
            use.stay.number == earlier.stay.number
              and use.stay.lines == earlier.stay.lines + [line]
              and use.stay.has_left == (earlier.stay.has_left or logged.event is :removed)
              and (not earlier.stay.has_left or (id == named and logged.is_postfix))
              and (use.tie == earlier.tie
                or (id == named
                  and earlier.tie is none
                  and logged.is_postfix
                  and is_tie_for(use.tie, logged)))
          } else {
            use.stay.lines == [line]
              and use.stay.has_left == (logged.event is :removed)
              and if id == own { use.tie is none } else { is_tie_for(use.tie, logged) }
          }
      } else {
        had == use
      }
    }
}

spec fn is_named(had: Use?, use: Use, line: Int, logged: Entry) -> Bool {
  use.standing == (had?.standing else Standing.unsettled).after(logged)
    and if had is some(earlier) {
      use.stay.number == earlier.stay.number
        and use.stay.lines == earlier.stay.lines + [line]
        and use.stay.has_left == earlier.stay.has_left
        and (use.tie == earlier.tie
          or (earlier.tie is none and logged.is_postfix and is_tie_for(use.tie, logged)))
    } else {
      use.stay.lines == [line] and not use.stay.has_left and is_tie_for(use.tie, logged)
    }
}

spec fn is_tie_for(tie: Tie?, logged: Entry) -> Bool {
  if logged.event is :bounce(_, _) {
    tie is some(:notice_about(_))
  } else {
    tie is some(:part_of(_))
  }
}

// The use has this line under the line's own number.
pub spec fn owns(lines: [Line], use: Use, id: Int) -> Bool {
  lines.get(id) is some(line) and line.entry.queue == use.stay.number and use.stay.lines.has(id)
}

pub spec fn lists_each_line(lines: [Line], all: [Use], done: Int) -> Bool {
  every id in 0..done {
    any use in all { owns(lines, use, id) }
  }
}

spec fn has_true_standing(lines: [Line], use: Use) -> Bool {
  opaque
  ids = use.stay.lines
  (use.standing is :accepted) == evidence.show_acceptance(lines, ids)
    and (use.standing is :rejected(_)) == evidence.are_only_rejected(lines, ids)
    and if use.standing is :rejected(last_line) {
      lines.get(ids.last() else -1)?.entry.at.moment == last_line
    }
}

proof fn standings_are_kept_true(
  lines: [Line],
  line: Size,
  before: [Use],
  after: [Use],
  own: Int,
  named: Int,
) {
  require line < lines.size and files_line(before, after, line, lines[line].entry, own, named)
  require every use in before { has_true_standing(lines, use) }
  claim every use in after { has_true_standing(lines, use) }
}

// Each stay is one use of its number, and the numbers are as the lines before `done` leave them.
spec fn has_true_stays(lines: [Line], uses: Uses, done: Int) -> Bool {
  opaque
  (every use in uses.all {
    evidence.is_one_use(lines, use.stay) and every id in use.stay.lines { id < done }
  })
    and (every number, id in uses.latest {
      uses.all[id].stay.lines.last() is some(last)
        and lines.get(last) is some(line)
        and line.entry.event is not :turned_away(_)
        and evidence.is_quiet(lines, number, last, done)
    })
    and every number: QueueNumber {
      uses.holder(number) is not none or evidence.is_free(lines, number, done)
    }
}

proof fn stays_are_kept_true(lines: [Line], line: Size, before: Uses, after: Uses, own: Int) {
  require line < lines.size

  spec logged = lines[line].entry
  spec named = named_use(after, logged)

  require has_true_stays(lines, before, line)
  require every use in before.all { has_true_standing(lines, use) }
  require files_line(before.all, after.all, line, logged, own, named)
  require if not evidence.is_arrival(logged)
      and before.holder(logged.queue) is some(holder)
      and not is_lapsed(before.all[holder], logged) {
    own == holder
  } else {
    own == before.all.size
  }

  require logged.event is :turned_away(_) or after.latest.get(logged.queue) == own
  require if logged.event.new_number() is some(number) {
    named >= before.all.size or before.latest.get(number) == named
  }

  require every other: QueueNumber {
    evidence.mentions(logged, other) or after.latest.get(other) == before.latest.get(other)
  }

  claim has_true_stays(lines, after, line + 1)

  prove every use in before.all {
    is_lapsed(use, logged) == evidence.has_lapsed(lines, use.stay.lines, line)
  }

  prove if before.holder(logged.queue) is some(holder) and is_lapsed(before.all[holder], logged) {
    evidence.lapses_before(lines, before.all[holder].stay, logged.queue, line)
  }

  prove evidence.ends_if_lapsed(lines, after.all[own].stay)
  prove if named >= 0 { evidence.ends_if_lapsed(lines, after.all[named].stay) }
  prove evidence.is_one_use(lines, after.all[own].stay)
  prove if named >= 0 { evidence.is_one_use(lines, after.all[named].stay) }
}

// A tie comes from a line that names the use, and a use with none begins with a line of its own.
pub spec fn has_logged_tie(lines: [Line], use: Use) -> Bool {
  if use.tie is none {
    use.stay.lines.first() is some(first) and owns(lines, use, first)
  } else {
    any id in use.stay.lines {
      evidence.gives_number(lines, id, use.stay) and is_tie_for(use.tie, lines[id].entry)
    }
  }
}

// The line is `own`'s, and names `named`, which is tied to it.
pub spec fn joins(lines: [Line], all: [Use], id: Int, own: Int, named: Int) -> Bool {
  0 <= own < all.size
    and 0 <= named < all.size
    and owns(lines, all[own], id)
    and lines[id].entry.event.new_number() == all[named].stay.number
    and all[named].stay.lines.has(id)
    and is_tied(all, named, own, lines[id].entry.event)
}

// If the line names a number, it joins this use to another, as the one that owns it or is named.
pub spec fn is_joined_by(lines: [Line], all: [Use], at: Int, id: Int) -> Bool {
  if lines.get(id) is some(line) and line.entry.event.new_number() is some(number) {
    if all.get(at)?.stay.number == number {
      any own in 0..all.size { joins(lines, all, id, own, at) }
    } else {
      any named in 0..all.size { joins(lines, all, id, at, named) }
    }
  }
}

pub spec fn has_true_ties(lines: [Line], all: [Use]) -> Bool {
  opaque
  (every use in all { has_logged_tie(lines, use) }) and every at, use in all {
    every id in use.stay.lines { is_joined_by(lines, all, at, id) }
  }
}

proof fn ties_are_kept_true(
  lines: [Line],
  line: Size,
  before: [Use],
  after: [Use],
  own: Int,
  named: Int,
) {
  require line < lines.size
  require has_true_ties(lines, before) and are_tied_backward(before) and are_tied_backward(after)
  require files_line(before, after, line, lines[line].entry, own, named)
  require named < 0 or is_tied(after, named, own, lines[line].entry.event)
  claim has_true_ties(lines, after)

  roots_are_kept(before, after)
  prove every id: Size {
    every one in 0..before.size {
      every other in 0..before.size {
        if joins(lines, before, id, one, other) { joins(lines, after, id, one, other) }
      }
    }
  }

  prove named < 0 or joins(lines, after, line, own, named)
}

// A use never loses its tie, so two that are in one message stay in one.
proof fn roots_are_kept(before: [Use], after: [Use]) {
  require before.size <= after.size and are_tied_backward(before)
  require every id, use in before { use.tie is none or after[id].tie == use.tie }
  claim every id in 0..before.size {
    0 <= root(before, id) <= id
      and root(after, id) == root(after, root(before, id))
      and root(before, root(before, id)) == root(before, id)
  }
}

proof fn same_ties_keep_roots(before: [Use], after: [Use]) {
  require before.size <= after.size
  require every id, use in before { after[id].tie == use.tie }
  claim every id in 0..before.size {
    root(after, id) == root(before, id) and 0 <= root(before, id) <= id
  }
}
