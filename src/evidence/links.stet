// Where a message's new numbers and bounce notices come from. This is rule 5 in NOTES.md.
part of evidence

// ---- Terms ----

// The message has this line under the line's own number, and not just under one that it gave out.
pub spec fn has_own_line(lines: [Line], found: Message, id: Int) -> Bool {
  lines.get(id) is some(line)
    and any stay in found.stays { stay.number == line.entry.queue and stay.lines.has(id) }
}

// This line gave the stay its number. Only Postfix does so after the stay's first line.
pub spec fn gives_number(lines: [Line], id: Int, stay: Stay) -> Bool {
  lines.get(id) is some(line)
    and line.entry.event.new_number() == stay.number
    and stay.lines.has(id)
    and (stay.lines.first() == id or line.entry.is_postfix)
}

// This line gave out the stay's number, and is one of its lines.
pub spec fn enters_stay(lines: [Line], id: Int, stay: Stay) -> Bool {
  lines.get(id) is some(line) and is_sent_on_as(line.entry, stay.number) and stay.lines.has(id)
}

// This is a bounce line, and the notice lists it under the number that it gave out.
pub spec fn enters_notice(lines: [Line], id: Int, notice: Message) -> Bool {
  lines.get(id) is some(line) and any stay in notice.stays {
    is_bounced_as(line.entry, stay.number) and stay.lines.has(id)
  }
}

// The message and its notices point to each other, and each notice got its number from a bounce
// line of its original's.
pub spec fn has_only_logged_notices(lines: [Line], messages: [Message], id: Int) -> Bool {
  found = messages.get(id) else return false
  (every notice in found.notices {
    messages.get(notice) is some(other) and other.origin is :notice(about) and about == id
  })
    and if found.origin is :notice(about) {
      messages.get(about) is some(original)
        and original.notices.has(id)
        and any line in found.stays[0].lines {
          gives_number(lines, line, found.stays[0])
            and lines[line].entry.event is :bounce(_, _)
            and has_own_line(lines, original, line)
        }
    }
}

pub spec fn is_logged_stay(lines: [Line], found: Message, stay: Stay) -> Bool {
  any id in stay.lines {
    gives_number(lines, id, stay)
      and lines[id].entry.event is :status(_)
      and has_own_line(lines, found, id)
  }
}

// Each stay but the first got its number from one of the message's own attempts.
pub spec fn has_only_logged_stays(lines: [Line], found: Message) -> Bool {
  every at in 1..found.stays.size { is_logged_stay(lines, found, found.stays[at]) }
}

pub spec fn is_no_strangers_line(
  lines: [Line],
  messages: [Message],
  found: Message,
  stay: Stay,
  id: Int,
) -> Bool {
  if lines.get(id) is some(line) and is_bounced_as(line.entry, stay.number) {
    found.origin is :notice(about)
      and messages.get(about) is some(original)
      and has_own_line(lines, original, id)
  } else {
    has_own_line(lines, found, id)
  }
}

// A stay has only the message's own lines, and bounce lines from its original.
pub spec fn has_no_strangers_line(lines: [Line], messages: [Message], found: Message) -> Bool {
  every stay in found.stays {
    every id in stay.lines { is_no_strangers_line(lines, messages, found, stay, id) }
  }
}

// If this line gives out a number, the message has the notice or the stay that it leads to.
pub spec fn leads_on(lines: [Line], messages: [Message], found: Message, id: Int) -> Bool {
  line = lines.get(id) else return false
  event = line.entry.event
  if event is :bounce(_, _) {
    any notice in found.notices {
      messages.get(notice) is some(other) and enters_notice(lines, id, other)
    }
  } else {
    event.new_number() is none or any stay in found.stays { enters_stay(lines, id, stay) }
  }
}

pub spec fn misses_no_link(lines: [Line], messages: [Message], found: Message) -> Bool {
  every stay in found.stays {
    every id in stay.lines {
      if is_own(lines, stay, id) { leads_on(lines, messages, found, id) }
    }
  }
}

// ---- What `assemble` claims ----

// The message is linked to just the notices and new numbers that its own lines gave out.
pub spec fn has_logged_links(lines: [Line], messages: [Message], id: Int) -> Bool {
  has_only_logged_notices(lines, messages, id)
    and has_only_logged_stays(lines, messages[id])
    and has_no_strangers_line(lines, messages, messages[id])
    and misses_no_link(lines, messages, messages[id])
}
