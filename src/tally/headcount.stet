// Postfix counts a message's recipients, but only names each one when it tries them.
import ../entry { Address }
import ../evidence
import ../logs { Line }
import ../message { Stay }
import ./copies { Copies }
import ./succession { Succession }

// Returns how many recipients are counted under this number and not named, if it has a count.
pub fn shortfall(lines: [Line], stay: Stay, copies: Copies, succession: Succession) -> Size? {
  proved require evidence.is_one_use(lines, stay) and succession.is_true(lines, stay)
  claim every stays: List<Stay> {
    if copies.is_true(lines, stays) { is_shortfall(lines, stays, stay, result) }
  }

  // A message that's turned away is for just the recipient that its line names.
  if lines[stay.lines[0]].entry.event is :turned_away(_) { return 0 }
  counted = try largest_count(lines, stay)
  max(counted - named(lines, stay, copies, succession).size, 0)
}

// A stay with no count has no shortfall to give, unless it was never in the queue to leave it.
pub spec fn is_shortfall(lines: [Line], stays: [Stay], stay: Stay, missing: Size?) -> Bool {
  if evidence.has_count(lines, stay) {
    missing is some(unnamed) and any found: Set<(Address, Address)> {
      evidence.meet_counts(lines, stays, stay, found, unnamed)
    }
  } else {
    missing is none or not stay.has_left
  }
}

fn largest_count(lines: [Line], stay: Stay) -> Size? {
  claim (result is not none) == evidence.has_count(lines, stay)
  claim every id in stay.lines { (evidence.count_on(lines, id) else 0) <= (result else 0) }

  var largest: Size? = none
  for id in stay.lines {
    if lines[id].entry.event is :counted(_, count) { largest = max(count, largest else 0) }
  }

  largest
}

// Returns what counts toward the number's nrcpt, as pairs of a `to` and an orig_to. An address has
// those on its statuses, or those on the lines that sent it here if they're more.
fn named(
  lines: [Line],
  stay: Stay,
  copies: Copies,
  succession: Succession,
) -> Set<(Address, Address)> {
  proved require succession.is_true(lines, stay)
  claim every stays: List<Stay> {
    if copies.is_true(lines, stays) { evidence.are_named(lines, stays, stay, result) }
  }

  discounted = counted_by_successor(lines, stay, succession)
  var tried = Set<(Address, Address)>(), sent = Set<(Address, Address)>()
  for id in stay.lines {
    invariant every had in tried { evidence.is_tried_pair(lines, stay, had) }
    invariant every stays: List<Stay> {
      if copies.is_true(lines, stays) {
        every had in sent { evidence.is_sent_pair(lines, stays, stay, had) }
      }
    }

    :status(status) = lines[id].entry.event else continue
    kind = stay.kind_of(lines[id].entry)
    for to in status.recipients {
      pair = (to, status.orig_to?.value else to)
      if kind is :own {
        tried.put(pair)
      } else if not discounted.has(to) and not copies.keepers_forwards.has((to, id)) {
        sent.put(pair)
      }
    }
  }

  larger_for_each(tried, sent)
}

// Returns those whose place someone else takes under this number, and who are counted as that
// successor instead. It goes by any line at all, so they may still keep their row.
fn counted_by_successor(lines: [Line], stay: Stay, succession: Succession) -> Set<Address> {
  proved require succession.is_true(lines, stay)
  claim every address: Address {
    result.has(address) == evidence.is_counted_by_successor(lines, stay, address)
  }

  var found = Set<Address>()
  taken = succession.predecessors
  for id, predecessor in taken {
    invariant every address in found { evidence.is_counted_by_successor(lines, stay, address) }
    invariant every line, address in taken {
      _rest.has(line) or evidence.is_status_for(lines, line, address) or found.has(address)
    }

    prove stay.lines.has(id) and evidence.takes_place(lines, stay, id, predecessor)
    if lines[id].entry.event is :status(status) and not status.recipients.has(predecessor) {
      found.add(predecessor)
    }
  }

  found
}

// Returns each address's pairs from whichever set has more of them.
fn larger_for_each(
  take first: Set<(Address, Address)>,
  second: Set<(Address, Address)>,
) -> Set<(Address, Address)> {
  claim every pair in result {
    first.has(pair) or every other in result { other.0 != pair.0 or second.has(other) }
  }

  if first.has_all(second) { return first }  // This is usual, and much quicker.
  var lead = Map<Address, Int>()
  for (to, _) in first { lead.get_or_insert(to, 0) += 1 }
  for (to, _) in second { lead.get_or_insert(to, 0) -= 1 }
  first.filter(((to, _)) => lead[to] >= 0).union(second.filter(((to, _)) => lead[to] < 0))
}
