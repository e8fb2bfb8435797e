// Which lines make up one use of a queue number. This is rule 4 in NOTES.md.
part of evidence

// ---- Terms ----

pub spec fn mentions(logged: Entry, number: QueueNumber) -> Bool {
  (logged.queue == number and logged.event is not :turned_away(_))
    or logged.event.new_number() == number
}

// Postfix may name a new number at any point in its use, even after it has left the queue.
spec fn is_named_by_postfix(logged: Entry, number: QueueNumber) -> Bool {
  logged.is_postfix and logged.event.new_number() == number
}

pub spec fn is_arrival(logged: Entry) -> Bool {
  logged.event is :received(_) | :arrived | :turned_away(_)
}

spec fn is_removal(lines: [Line], id: Int) -> Bool {
  lines.get(id) is some(line) and line.entry.event is :removed
}

// No line between these two mentions the number.
pub spec fn is_quiet(lines: [Line], number: QueueNumber, after: Int, before: Int) -> Bool {
  every id in after + 1..before {
    lines.get(id) is some(line) and not mentions(line.entry, number)
  }
}

// The last line before this one to mention the number, if there is one, says `removed`. A line
// in which Postfix names it doesn't count.
pub spec fn is_free(lines: [Line], number: QueueNumber, before: Int) -> Bool {
  if before <= 0 or before > lines.size { return true }
  previous = lines[before - 1].entry
  if mentions(previous, number) and not is_named_by_postfix(previous, number) {
    previous.event is :removed
  } else {
    is_free(lines, number, before - 1)
  }
}

// If the line gives out the number, `has_no_strangers_line` says whose it has to be.
spec fn continues_use(lines: [Line], number: QueueNumber, previous: Int, next: Int) -> Bool {
  0 <= previous < next < lines.size
    and lines[previous].entry.event is not :turned_away(_)
    and is_quiet(lines, number, previous, next)
    and mentions(lines[next].entry, number)
    and not is_arrival(lines[next].entry)
}

spec fn is_unbroken(lines: [Line], stay: Stay) -> Bool {
  (every at in 1..stay.lines.size {
    continues_use(lines, stay.number, stay.lines[at - 1], stay.lines[at])
  })
    and (every id in stay.lines {
      lines.get(id) is some(line)
        and (is_own(lines, stay, id) or line.entry.event.new_number() == stay.number)
    })
}

pub spec fn show_acceptance(lines: [Line], ids: [LineId]) -> Bool {
  any id in ids {
    lines.get(id)?.entry.event is some(:counted(_, _) | :status(_))
  }
}

// These lines have a rejection, but no count and no status.
pub spec fn are_only_rejected(lines: [Line], ids: [LineId]) -> Bool {
  (any id in ids { lines.get(id)?.entry.event is some(:rejected(_)) })
    and not show_acceptance(lines, ids)
}

// A use with these lines has given up its number by the time of the line `next`.
pub spec fn has_lapsed(lines: [Line], ids: [LineId], next: Int) -> Bool {
  are_only_rejected(lines, ids)
    and lines.get(ids.last() else -1) is some(last)
    and lines.get(next) is some(line)
    and line.entry.at.moment > last.entry.at.moment + 1h
}

// None of the stay's own lines comes after it has lapsed.
pub spec fn ends_if_lapsed(lines: [Line], stay: Stay) -> Bool {
  opaque
  every at, id in stay.lines {
    not (is_own(lines, stay, id) and has_lapsed(lines, stay.lines[..at], id))
  }
}

// The stay has the number's last lines before this one, and has lapsed.
pub spec fn lapses_before(lines: [Line], stay: Stay, number: QueueNumber, id: Int) -> Bool {
  opaque
  stay.number == number
    and is_unbroken(lines, stay)
    and is_quiet(lines, number, stay.lines.last() else -1, id)
    and has_lapsed(lines, stay.lines, id)
}

spec fn begins_use(lines: [Line], number: QueueNumber, id: Int) -> Bool {
  lines.get(id) is some(line)
    and (line.entry.event.new_number() == number
      or (line.entry.queue == number
        and (is_arrival(line.entry)
          or is_free(lines, number, id)
          or any earlier: Stay { lapses_before(lines, earlier, number, id) })))
}

// ---- What `assemble` claims ----

// The stay begins where its number is taken, skips no line, and doesn't run on into the number's
// next use. It has left the queue just if one of its lines says so.
pub spec fn is_one_use(lines: [Line], stay: Stay) -> Bool {
  stay.lines.size > 0
    and begins_use(lines, stay.number, stay.lines[0])
    and ends_if_lapsed(lines, stay)
    and is_unbroken(lines, stay)
    and stay.has_left == stay.lines.any(id => is_removal(lines, id))
    and every removal in stay.lines {
      every id in stay.lines {
        if is_removal(lines, removal) and id > removal {
          lines.get(id) is some(line) and is_named_by_postfix(line.entry, stay.number)
        }
      }
    }
}
