// Whose place a status takes. The terms for attempts, rows and counts all build on these.
part of evidence

pub spec fn is_orig_to(lines: [Line], id: Int, address: Address) -> Bool {
  lines.get(id) is some(line)
    and line.entry.event is :status(status)
    and status.orig_to?.value == address
}

// This line of the stay's sent the address on to it.
pub spec fn sends_here(lines: [Line], stay: Stay, id: Int, address: Address) -> Bool {
  is_status_for(lines, id, address) and not is_own(lines, stay, id)
}

pub spec fn was_sent_here(lines: [Line], stay: Stay, address: Address) -> Bool {
  any id in stay.lines { sends_here(lines, stay, id, address) }
}

pub spec fn forwards_here(
  lines: [Line],
  stay: Stay,
  id: Int,
  address: Address,
  orig_to: Address,
) -> Bool {
  sends_here(lines, stay, id, address)
    and has_result(lines[id].entry, :forwarded)
    and is_orig_to(lines, id, orig_to)
}

pub spec fn was_forwarded_here(
  lines: [Line],
  stay: Stay,
  address: Address,
  orig_to: Address,
) -> Bool {
  any id in stay.lines { forwards_here(lines, stay, id, address, orig_to) }
}

// Under this number, an orig_to stands for itself if it was sent on, and otherwise for the only
// recipient who was forwarded with it.
pub spec fn stands_for(lines: [Line], stay: Stay, orig_to: Address, address: Address) -> Bool {
  opaque
  if was_sent_here(lines, stay, orig_to) { return address == orig_to }
  was_forwarded_here(lines, stay, address, orig_to) and every other: Address {
    other == address or not was_forwarded_here(lines, stay, other, orig_to)
  }
}

// This is a status under the stay's number, and its `to` takes the address's place.
pub spec fn takes_place(lines: [Line], stay: Stay, id: Int, address: Address) -> Bool {
  is_own(lines, stay, id)
    and lines[id].entry.event is :status(status)
    and status.orig_to is some(orig_to)
    and stands_for(lines, stay, orig_to.value, address)
}

// A line under one of these numbers takes its place.
pub spec fn is_predecessor(lines: [Line], stays: [Stay], address: Address) -> Bool {
  any stay in stays {
    any id in stay.lines { takes_place(lines, stay, id, address) }
  }
}
