// Postfix counts a message's recipients, but only names each one when it tries them.
import ./entry { Address }
import ./logs { Line }
import ./message { Stay }

// Returns how many recipients are counted under this number and not named, if it has a count.
pub fn shortfall(lines: [Line], stay: Stay) -> Size? {
  // It's for that one recipient.
  if lines[stay.lines[0]].entry.event is :turned_away(_) { return 0 }
  counted = try largest_count(lines, stay)
  max(counted - named(lines, stay).size, 0)
}

fn largest_count(lines: [Line], stay: Stay) -> Size? {
  var largest: Size? = none
  for id in stay.lines {
    if lines[id].entry.event is :counted(_, count) { largest = max(count, largest else 0) }
  }

  largest
}

// Returns those who have a status under the number, or were sent on to it and not replaced there.
fn named(lines: [Line], stay: Stay) -> Set<Address> {
  replaced = aliases(lines, stay)
  var found = Set<Address>()
  for id in stay.lines {
    :attempt(attempt) = lines[id].entry.event else continue
    is_status = lines[id].entry.queue == stay.number
    for address in attempt.recipients {
      if is_status or not replaced.has(address) { found.add(address) }
    }
  }

  found
}

// Returns each orig_to that's logged under the number.
pub fn aliases(lines: [Line], stay: Stay) -> Set<Address> {
  var found = Set<Address>()
  for id in stay.lines {
    :attempt(attempt) = lines[id].entry.event else continue
    if attempt.alias is some(alias) and lines[id].entry.queue == stay.number {
      found.add(alias.value)
    }
  }

  found
}
