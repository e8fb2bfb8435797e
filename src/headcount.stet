// Postfix counts a message's recipients, but only names each one when it tries them.
import ./aliases
import ./entry { Address }
import ./evidence
import ./logs { Line }
import ./message { Stay }

// Returns how many recipients are counted under this number and not named, if it has a count.
pub fn shortfall(lines: [Line], stay: Stay) -> Size? {
  proved require evidence.is_one_use(lines, stay)
  claim is_shortfall(lines, stay, result)

  // A message that's turned away is for just the recipient that its line names.
  if lines[stay.lines[0]].entry.event is :turned_away(_) { return 0 }
  counted = try largest_count(lines, stay)
  max(counted - named(lines, stay).size, 0)
}

// A stay with no count has no shortfall to give, unless it was never in the queue to leave it.
pub spec fn is_shortfall(lines: [Line], stay: Stay, missing: Size?) -> Bool {
  if evidence.has_count(lines, stay) {
    missing is some(unnamed)
      and any found: Set<Address> { evidence.meet_counts(lines, stay, found, unnamed) }
  } else {
    missing is none or not stay.has_left
  }
}

fn largest_count(lines: [Line], stay: Stay) -> Size? {
  claim (result is not none) == evidence.has_count(lines, stay)
  claim every id in stay.lines { (evidence.count_on(lines, id) else 0) <= (result else 0) }

  var largest: Size? = none
  for id in stay.lines {
    if lines[id].entry.event is :counted(_, count) { largest = max(count, largest else 0) }
  }

  largest
}

// Returns those who have a status under the number, or were sent on to it and not replaced there.
fn named(lines: [Line], stay: Stay) -> Set<Address> {
  claim every address in result {
    any id in stay.lines { evidence.is_attempt_for(lines, id, address) }
  }

  replaced = Set.of(aliases.places_taken(lines, stay).values())
  var found = Set<Address>()
  for id in stay.lines {
    :attempt(attempt) = lines[id].entry.event else continue
    is_status = lines[id].entry.queue == stay.number
    for address in attempt.recipients {
      if is_status or not replaced.has(address) { found.add(address) }
    }
  }

  found
}
