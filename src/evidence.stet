// What it means for a history to be true to the logs. These terms are only for claims. They speak
// of the log lines alone, and not of the queue that's kept while the histories are assembled.
import ./entry { Entry, QueueNumber }
import ./logs { Line }
import ./message { Stay }

spec fn mentions(logged: Entry, number: QueueNumber) -> Bool {
  logged.queue == number or logged.event.new_number() == number
}

// No line between these two mentions the number.
pub spec fn is_quiet(lines: [Line], number: QueueNumber, after: Int, before: Int) -> Bool {
  every id in after + 1..before {
    lines.get(id) is some(line) and not mentions(line.entry, number)
  }
}

// The last line before this one to mention the number, if there is one, says `removed`.
pub spec fn is_free(lines: [Line], number: QueueNumber, before: Int) -> Bool {
  if before <= 0 or before > lines.size { return true }
  previous = lines[before - 1].entry
  if mentions(previous, number) {
    previous.event is :removed
  } else {
    is_free(lines, number, before - 1)
  }
}

spec fn begins_use(lines: [Line], number: QueueNumber, id: Int) -> Bool {
  lines.get(id) is some(line)
    and (line.entry.event.new_number() == number
      or (line.entry.queue == number
        and (line.entry.event is :received(_) or is_free(lines, number, id))))
}

spec fn continues_use(lines: [Line], number: QueueNumber, previous: Int, next: Int) -> Bool {
  0 <= previous < next < lines.size
    and lines[previous].entry.event is not :removed
    and is_quiet(lines, number, previous, next)
    and lines[next].entry.queue == number
    and lines[next].entry.event is not :received(_)
}

// The stay begins where its number is taken, skips no line, and doesn't run on into the number's
// next use. It has left the queue just if its last line says so.
pub spec fn is_one_use(lines: [Line], stay: Stay) -> Bool {
  stay.lines.size > 0
    and begins_use(lines, stay.number, stay.lines[0])
    and (every at in 1..stay.lines.size {
      continues_use(lines, stay.number, stay.lines[at - 1], stay.lines[at])
    })
    and lines.get(stay.lines[stay.lines.size - 1]) is some(last)
    and stay.has_left == (last.entry.event is :removed)
}
