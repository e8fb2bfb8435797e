// Says whose place each status takes. When someone is sent on to a new number, Postfix may try
// other people for them there, and its orig_to shows that. The one who was sent on is the
// predecessor, and whoever takes their place is a successor.
import ../entry { Address }
import ../evidence
import ../logs { Line }
import ../message { LineId, Stay }

// Returns each status under this number whose `to` takes a recipient's place, with that recipient.
pub fn places_taken(lines: [Line], stay: Stay) -> Map<LineId, Address> {
  claim every id: LineId {
    every address: Address {
      (result.get(id) == address)
        == (stay.lines.has(id) and evidence.takes_place(lines, stay, id, address))
    }
  }

  var taken = Map<LineId, Address>()
  if stay.lines.all(id => orig_to_under(stay, lines[id]) is none) { return taken }
  arrivals = arrivals_at(lines, stay)
  for id in stay.lines {
    orig_to = orig_to_under(stay, lines[id]) else continue
    meant = arrivals.meant_by(orig_to)
    prove every address: Address {
      (meant == address) == evidence.stands_for(lines, stay, orig_to, address)
    }

    if meant is some(predecessor) { taken[id] = predecessor }
  }

  taken
}

// Returns those whose place someone else takes under this number.
pub fn counted_by_successor(lines: [Line], stay: Stay) -> Set<Address> {
  claim every address: Address {
    result.has(address) == evidence.is_counted_by_successor(lines, stay, address)
  }

  var found = Set<Address>()
  taken = places_taken(lines, stay)
  for id, predecessor in taken {
    invariant every address in found { evidence.is_counted_by_successor(lines, stay, address) }
    invariant every line, address in taken {
      _rest.has(line) or evidence.is_status_for(lines, line, address) or found.has(address)
    }

    prove stay.lines.has(id) and evidence.takes_place(lines, stay, id, predecessor)
    if lines[id].entry.event is :status(status) and not status.recipients.has(predecessor) {
      found.add(predecessor)
    }
  }

  found
}

// Returns those who were sent on to this number, and have no status under it, nor has anyone who
// takes their place.
pub fn untried(lines: [Line], stay: Stay) -> Set<Address> {
  claim every address: Address {
    result.has(address) == evidence.is_untried(lines, stay, address)
  }

  taken = places_taken(lines, stay)
  var tried = Set<Address>()
  for at, id in stay.lines {
    invariant every address: Address {
      tried.has(address)
        == any done in 0..at { evidence.carries_on(lines, stay, stay.lines[done], address) }
    }

    :status(status) = lines[id].entry.event else continue
    if stay.kind_of(lines[id].entry) is :own { tried.extend(status.recipients) }
    if taken.get(id) is some(predecessor) { tried.add(predecessor) }
  }

  arrivals_at(lines, stay).everyone.difference(tried)
}

// Returns the line's orig_to, if it's a status under this number.
fn orig_to_under(stay: Stay, line: Line) -> read Address? {
  :status(status) = line.entry.event else return none
  if stay.kind_of(line.entry) is :own { status.orig_to?.value } else { none }
}

// Those who were sent on to one use of a number.
type Arrivals {
  everyone: Set<Address> = Set(),
  forwarded_by_orig_to: Map<Address, Set<Address>> = Map(),
}

spec fn Arrivals.has_forwarded(self, address: Address, orig_to: Address) -> Bool {
  @forwarded_by_orig_to.get(orig_to) is some(forwarded) and forwarded.has(address)
}

fn arrivals_at(lines: [Line], stay: Stay) -> Arrivals {
  claim every address: Address {
    result.everyone.has(address) == evidence.was_sent_here(lines, stay, address)
  }

  claim every orig_to: Address {
    every address: Address {
      result.has_forwarded(address, orig_to)
        == evidence.was_forwarded_here(lines, stay, address, orig_to)
    }
  }

  var found = Arrivals {}
  for at, id in stay.lines {
    invariant every address: Address {
      found.everyone.has(address)
        == any done in 0..at { evidence.sends_here(lines, stay, stay.lines[done], address) }
    }

    invariant every orig_to: Address {
      every address: Address {
        found.has_forwarded(address, orig_to) == any done in 0..at {
          evidence.forwards_here(lines, stay, stay.lines[done], address, orig_to)
        }
      }
    }

    :status(status) = lines[id].entry.event else continue
    if stay.kind_of(lines[id].entry) is :own { continue }
    found.everyone.extend(status.recipients)
    if status.answer is :forwarded(_) and status.orig_to is some(orig_to) {
      found.forwarded_by_orig_to.get_or_insert(orig_to.value, Set()).extend(status.recipients)
    }
  }

  found
}

// An orig_to is the address that was sent on, or else repeats the forwarding line's own orig_to.
fn Arrivals.meant_by(self, orig_to: Address) -> Address? {
  claim every address: Address {
    (result == address)
      == if @everyone.has(orig_to) {
        address == orig_to
      } else {
        @has_forwarded(address, orig_to)
          and every other: Address { other == address or not @has_forwarded(other, orig_to) }
      }
  }

  if @everyone.has(orig_to) { return orig_to }
  forwarded = try @forwarded_by_orig_to.get(orig_to)
  if forwarded.size == 1 { forwarded.key_at(0) } else { none }
}
