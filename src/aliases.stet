// Postfix's orig_to says which address a recipient was reached through.
import ./entry { Address }
import ./logs { Line }
import ./message { LineId, Stay }

// Returns each status under this number whose `to` takes a recipient's place, with that recipient.
pub fn places_taken(lines: [Line], stay: Stay) -> Map<LineId, Address> {
  var taken = Map<LineId, Address>()
  if stay.lines.all(id => orig_to_under(stay, lines[id]) is none) { return taken }
  arrivals = arrivals_at(lines, stay)
  for id in stay.lines {
    orig_to = orig_to_under(stay, lines[id]) else continue
    if arrivals.meant_by(orig_to) is some(alias) { taken[id] = alias }
  }

  taken
}

// Returns those whose place someone else takes under this number.
pub fn replaced(lines: [Line], stay: Stay) -> Set<Address> {
  var found = Set<Address>()
  for id, alias in places_taken(lines, stay) {
    if lines[id].entry.event is :attempt(status) and not status.recipients.has(alias) {
      found.add(alias)
    }
  }

  found
}

// Returns the line's orig_to, if it's a status under this number.
fn orig_to_under(stay: Stay, line: Line) -> read Address? {
  :attempt(attempt) = line.entry.event else return none
  if line.entry.queue == stay.number { attempt.alias?.value } else { none }
}

// Those who were sent on to one use of a number.
type Arrivals {
  everyone: Set<Address> = Set(),
  forwarded_by_orig_to: Map<Address, Set<Address>> = Map(),
}

fn arrivals_at(lines: [Line], stay: Stay) -> Arrivals {
  var found = Arrivals {}
  for id in stay.lines {
    :attempt(attempt) = lines[id].entry.event else continue
    if lines[id].entry.queue == stay.number { continue }
    found.everyone.extend(attempt.recipients)
    if attempt.answer is :forwarded(_) and attempt.alias is some(orig_to) {
      found.forwarded_by_orig_to.get_or_insert(orig_to.value, Set()).extend(attempt.recipients)
    }
  }

  found
}

// An orig_to is the address that was sent on, or else repeats the forwarding line's own orig_to.
fn Arrivals.meant_by(self, orig_to: Address) -> Address? {
  if @everyone.has(orig_to) { return orig_to }
  forwarded = try @forwarded_by_orig_to.get(orig_to)
  if forwarded.size == 1 { forwarded.key_at(0) } else { none }
}
