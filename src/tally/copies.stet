// Forwarding can make several copies of one recipient's mail, each with attempts of its own. A
// keeper is someone who is forwarded from a stay, and is also delivered to or bounced in it.
import ../entry { Address }
import ../evidence
import ../logs { Line }
import ../message { Attempt, LineId, Stay, StayId }

pub type Copies {
  pub readonly kept: Set<(Address, StayId)> = Set(),  // who kept a copy, and in which stay
  // The lines that forwarded them from there, which are about another copy and not about theirs.
  pub readonly keepers_forwards: Set<(Address, LineId)> = Set(),
  sources: Map<LineId, StayId> = Map(),  // the stay that each line sends its recipients on from
  destinations: Map<Address, Set<StayId>> = Map(),
}

pub spec fn Copies.is_true(self, lines: [Line], stays: [Stay]) -> Bool {
  (every at, stay in stays {
    every address: Address {
      @kept.has((address, at)) == evidence.kept_copy(lines, stay, address)
    }
  })
    and every address: Address {
      every id: LineId {
        @keepers_forwards.has((address, id)) == evidence.forwards_keeper(lines, stays, id, address)
      }
    }
}

pub fn Copies.new(lines: [Line], stays: [Stay]) -> Copies {
  claim result.is_true(lines, stays)

  if not stays.any(stay => stay.lines.any(id => is_forward(lines[id]))) { return Copies {} }
  var found = Copies {}
  for at, stay in stays {
    invariant found.is_true(lines, stays[..at]) and every pair in found.kept { pair.1 < at }

    forwards = keepers_forwards_from(lines, stay)
    prove every address: Address {
      evidence.kept_copy(lines, stay, address) == any pair in forwards { pair.0 == address }
    }

    found.add_keepers(forwards, at)
    found.add_routes(lines, stay, at)
  }

  found
}

fn Copies.add_keepers(edit self, forwards: Set<(Address, LineId)>, at: StayId) {
  claim every pair: (Address, LineId) {
    @keepers_forwards.has(pair) == ((old @keepers_forwards).has(pair) or forwards.has(pair))
  }

  claim every pair in old @kept { @kept.has(pair) }
  claim every pair in forwards { @kept.has((pair.0, at)) }
  claim every pair in @kept {
    (old @kept).has(pair) or (pair.1 == at and any forward in forwards { forward.0 == pair.0 })
  }

  for (address, _) in forwards { @kept.add((address, at)) }
  @keepers_forwards.add_all(forwards)
}

fn Copies.add_routes(edit self, lines: [Line], stay: Stay, at: StayId) {
  claim identical(@kept, old @kept) and identical(@keepers_forwards, old @keepers_forwards)

  for id in stay.lines {
    :status(status) = lines[id].entry.event else continue
    if status.answer is not :filtered(_) | :forwarded(_) { continue }
    if stay.kind_of(lines[id].entry) is :own {
      @sources[id] = at
    } else {
      for address in status.recipients { @destinations.get_or_insert(address, Set()).add(at) }
    }
  }
}

// Returns those who kept a copy under this number, with each line that forwarded them from it.
fn keepers_forwards_from(lines: [Line], stay: Stay) -> Set<(Address, LineId)> {
  claim every address: Address {
    every id: LineId {
      result.has((address, id)) == evidence.forwards_keeper_from(lines, stay, id, address)
    }
  }

  var forwards = Set<(Address, LineId)>(), ended = Set<Address>()
  for at, id in stay.lines {
    invariant every address: Address {
      every line: LineId {
        forwards.has((address, line))
          == (stay.lines[..at].has(line)
            and evidence.is_status_with(lines, stay, line, address, :forwarded))
      }
    }

    invariant every address: Address {
      ended.has(address)
        == any done in 0..at { evidence.ends_copy(lines, stay, stay.lines[done], address) }
    }

    :status(status) = lines[id].entry.event else continue
    if stay.kind_of(lines[id].entry) is :naming { continue }
    if status.answer is :forwarded(_) { forwards.extend(status.recipients.map(to => (to, id))) }
    if status.answer is :delivered | :failed { ended.extend(status.recipients) }
  }

  forwards.filter(((address, _)) => ended.has(address))
}

// Returns those who kept a copy under any number.
pub fn Copies.keepers(self) -> Set<Address> {
  claim every pair in @kept { result.has(pair.0) }

  Set.of(@kept.map(((address, _)) => address))
}

// Returns whether this attempt forwarded them from a stay in which they kept a copy.
pub fn Copies.is_keepers_forward(self, address: Address, attempt: Attempt) -> Bool {
  attempt.result is :forwarded and @keepers_forwards.has((address, attempt.line))
}

fn is_forward(line: Line) -> Bool {
  line.entry.event is :status(status) and status.answer is :forwarded(_)
}

// Returns those of a predecessor's attempts that go to their successors in this stay.
pub fn Copies.inherited(
  self,
  predecessor: Address,
  attempts: [Attempt],
  stay: StayId,
) -> List<Attempt> {
  claim every attempt in result { attempts.has(attempt) }

  // A copy that the predecessor kept is nobody else's.
  claim every attempt in result {
    attempt.sends_on() or not @kept.has((predecessor, attempt.stay))
  }

  was_sent_to_several = (@destinations.get(predecessor)?.size else 0) > 1
  if @kept.is_empty() and not was_sent_to_several { return attempts }
  route = @route_to(stay, attempts)
  attempts.filter(attempt => {
    if attempt.sends_on() and route.has(attempt.line) { return true }
    if attempt.result is :forwarded and was_sent_to_several { return false }
    not @kept.has((predecessor, @source_of(attempt)))
  })
}

// Returns the stay that an attempt was logged under.
fn Copies.source_of(self, attempt: Attempt) -> StayId {
  if attempt.sends_on() { @sources[attempt.line] } else { attempt.stay }
}

// Returns the lines of the attempts that brought a copy to this stay, from one number to the next.
fn Copies.route_to(self, stay: StayId, attempts: [Attempt]) -> Set<LineId> {
  var route = Set<LineId>(), passed = Set.of([stay])
  for attempt in reverse attempts {
    if attempt.sends_on() and passed.has(attempt.stay) {
      route.add(attempt.line)
      passed.add(@source_of(attempt))
    }
  }

  route
}
