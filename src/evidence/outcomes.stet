// What the lines have to say of a message that's delivered or has failed. These are rules 1 to 3 in
// NOTES.md.
part of evidence

// ---- Terms ----

// The addresses on the message's `received` line, or for a notice, on its `bounce` line.
pub spec fn addressed_to(lines: [Line], found: Message) -> [Address]? {
  match (try lines.get(first_line(found))).entry.event {
    :received(envelope) => envelope.recipients
    :bounce(number, addresses) if number == found.stays[0].number => addresses
    else => none
  }
}

// The last of the message's lines to try this address gives this answer.
pub spec fn ends_in(lines: [Line], found: Message, address: Address, answer: Answer) -> Bool {
  any stay in found.stays {
    any id in stay.lines {
      is_status_for(lines, id, address)
        and lines[id].entry.event is :status(status)
        and status.answer == answer
        and every other in found.stays {
          every later in other.lines { later <= id or not is_status_for(lines, later, address) }
        }
    }
  }
}

// ---- What `assemble` claims ----

// The logs say who the message was for, and the last line to try each of them says `delivered`.
pub spec fn reached_everyone(lines: [Line], found: Message) -> Bool {
  addressed_to(lines, found) is some(addresses)
    and (every address in addresses { ends_in(lines, found, address, :delivered) })
    and every stay in found.stays {
      every id in stay.lines {
        every address: Address {
          if is_addressed(lines, id, stay.number, address) {
            ends_in(lines, found, address, :delivered)
          }
        }
      }
    }
}

// Whoever is tried is a predecessor, or else was delivered to by their last line under some number.
pub spec fn reached_everyone_named(lines: [Line], found: Message) -> Bool {
  every stay in found.stays {
    every id in stay.lines {
      every address: Address {
        if is_tried_under(lines, stay, id, address)
            and not is_predecessor(lines, found.stays, address) {
          any last in 0..lines.size {
            has_result(lines[last].entry, :delivered)
              and is_last_under_number(lines, found.stays, address, last)
          }
        }
      }
    }
  }
}

// The last of the message's lines to try someone says `failed` or `blocked`.
pub spec fn failed_for_someone(lines: [Line], found: Message) -> Bool {
  any address: Address {
    ends_in(lines, found, address, :failed) or ends_in(lines, found, address, :blocked)
  }
}

// One of the message's lines says that an attempt failed or was blocked.
pub spec fn has_failure_line(lines: [Line], found: Message) -> Bool {
  any stay in found.stays {
    any id in stay.lines {
      lines.get(id) is some(line)
        and (has_result(line.entry, :failed) or has_result(line.entry, :blocked))
    }
  }
}
