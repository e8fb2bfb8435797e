// Says whose place each status takes. When someone is sent on to a new number, Postfix may try
// other people for them there, and its orig_to shows that. The one who was sent on is the
// predecessor, and whoever takes their place is a successor.
import ../entry { Address }
import ../evidence
import ../logs { Line }
import ../message { LineId, Stay }

// Each of one stay's statuses that takes a place, with whose that is.
pub type Succession { pub readonly predecessors: Map<LineId, Address> = Map() }

pub spec fn Succession.is_true(self, lines: [Line], stay: Stay) -> Bool {
  every id: LineId {
    every address: Address {
      (@predecessors.get(id) == address)
        == (stay.lines.has(id) and evidence.takes_place(lines, stay, id, address))
    }
  }
}

// There's one for each stay.
pub spec fn are_true(lines: [Line], stays: [Stay], successions: [Succession]) -> Bool {
  successions.size == stays.size
    and every at, stay in stays { successions[at].is_true(lines, stay) }
}

pub fn Succession.new(lines: [Line], stay: Stay) -> Succession {
  claim result.is_true(lines, stay)

  if stay.lines.all(id => orig_to_under(stay, lines[id]) is none) { return Succession {} }
  var predecessors = Map<LineId, Address>()
  arrivals = arrivals_at(lines, stay)
  for id in stay.lines {
    orig_to = orig_to_under(stay, lines[id]) else continue
    meant = arrivals.meant_by(orig_to)
    prove every address: Address {
      (meant == address) == evidence.stands_for(lines, stay, orig_to, address)
    }

    if meant is some(predecessor) { predecessors[id] = predecessor }
  }

  Succession { predecessors }
}

// Returns the line's orig_to, if it's a status under this number.
fn orig_to_under(stay: Stay, line: Line) -> read Address? {
  :status(status) = line.entry.event else return none
  if stay.kind_of(line.entry) is :own { status.orig_to?.value } else { none }
}

// Those who were sent on to one use of a number.
type Arrivals {
  everyone: Set<Address> = Set(),
  forwarded_by_orig_to: Map<Address, Set<Address>> = Map(),
}

spec fn Arrivals.has_forwarded(self, address: Address, orig_to: Address) -> Bool {
  @forwarded_by_orig_to.get(orig_to) is some(forwarded) and forwarded.has(address)
}

fn arrivals_at(lines: [Line], stay: Stay) -> Arrivals {
  claim every address: Address {
    result.everyone.has(address) == evidence.was_sent_here(lines, stay, address)
  }

  claim every orig_to: Address {
    every address: Address {
      result.has_forwarded(address, orig_to)
        == evidence.was_forwarded_here(lines, stay, address, orig_to)
    }
  }

  var found = Arrivals {}
  for at, id in stay.lines {
    invariant every address: Address {
      found.everyone.has(address)
        == any done in 0..at { evidence.sends_here(lines, stay, stay.lines[done], address) }
    }

    invariant every orig_to: Address {
      every address: Address {
        found.has_forwarded(address, orig_to) == any done in 0..at {
          evidence.forwards_here(lines, stay, stay.lines[done], address, orig_to)
        }
      }
    }

    :status(status) = lines[id].entry.event else continue
    if stay.kind_of(lines[id].entry) is :own { continue }
    found.everyone.extend(status.recipients)
    if status.answer is :forwarded(_) and status.orig_to is some(orig_to) {
      found.forwarded_by_orig_to.get_or_insert(orig_to.value, Set()).extend(status.recipients)
    }
  }

  found
}

// An orig_to is the address that was sent on, or else repeats the forwarding line's own orig_to.
fn Arrivals.meant_by(self, orig_to: Address) -> Address? {
  claim every address: Address {
    (result == address)
      == if @everyone.has(orig_to) {
        address == orig_to
      } else {
        @has_forwarded(address, orig_to)
          and every other: Address { other == address or not @has_forwarded(other, orig_to) }
      }
  }

  if @everyone.has(orig_to) { return orig_to }
  forwarded = try @forwarded_by_orig_to.get(orig_to)
  if forwarded.size == 1 { forwarded.key_at(0) } else { none }
}
