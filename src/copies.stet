// Forwarding can make several copies of one recipient's mail, each with attempts of its own.
import ./entry { Address }
import ./logs { Line }
import ./message { Attempt, LineId, Stay, StayId }

pub type Copies {
  sources: Map<LineId, StayId> = Map(),  // the stay that each line sends its recipients on from
  destinations: Map<Address, Set<StayId>> = Map(),
}

pub fn Copies.new(lines: [Line], stays: [Stay]) -> Copies {
  var found = Copies {}
  if not stays.any(stay => stay.lines.any(id => is_forward(lines[id]))) { return found }
  for at, stay in stays {
    for id in stay.lines {
      :attempt(attempt) = lines[id].entry.event else continue
      if attempt.answer is not :filtered(_) | :forwarded(_) { continue }
      if lines[id].entry.queue == stay.number {
        found.sources[id] = at
      } else {
        for address in attempt.recipients {
          found.destinations.get_or_insert(address, Set()).add(at)
        }
      }
    }
  }

  found
}

fn is_forward(line: Line) -> Bool {
  line.entry.event is :attempt(attempt) and attempt.answer is :forwarded(_)
}

// Returns those of an alias's attempts that go to whoever takes its place in this stay.
pub fn Copies.inherited(self, alias: Address, attempts: [Attempt], stay: StayId) -> List<Attempt> {
  claim every attempt in result { attempts.has(attempt) }

  if (@destinations.get(alias)?.size else 0) < 2 { return attempts }
  route = @route_to(stay, attempts)
  attempts.filter(attempt => route.has(attempt.line) or attempt.result is not :forwarded)
}

// Returns the lines of the attempts that brought a copy to this stay, from one number to the next.
fn Copies.route_to(self, stay: StayId, attempts: [Attempt]) -> Set<LineId> {
  var route = Set<LineId>(), passed = Set.of([stay])
  for attempt in reverse attempts {
    if attempt.sends_on() and passed.has(attempt.stay) {
      route.add(attempt.line)
      passed.add(@sources[attempt.line])
    }
  }

  route
}
