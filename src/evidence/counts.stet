// How many of the recipients that Postfix counts are named. This is for rule 1 in NOTES.md.
part of evidence

// ---- Terms ----

pub spec fn count_on(lines: [Line], id: Int) -> Int? {
  if lines.get(id)?.entry.event is some(:counted(_, count)) { count } else { none }
}

// The line is a status with this `to` and orig_to. One with no orig_to counts as having its `to`.
spec fn has_pair(lines: [Line], id: Int, pair: (Address, Address)) -> Bool {
  lines.get(id) is some(line)
    and line.entry.event is :status(status)
    and status.recipients.has(pair.0)
    and pair.1 == (status.orig_to?.value else pair.0)
}

// Someone else takes its place under this number.
pub spec fn is_counted_by_successor(lines: [Line], stay: Stay, address: Address) -> Bool {
  opaque
  any id in stay.lines {
    takes_place(lines, stay, id, address) and not is_status_for(lines, id, address)
  }
}

pub spec fn is_tried_pair(lines: [Line], stay: Stay, pair: (Address, Address)) -> Bool {
  any id in stay.lines { is_own(lines, stay, id) and has_pair(lines, id, pair) }
}

pub spec fn is_sent_pair(
  lines: [Line],
  stays: [Stay],
  stay: Stay,
  pair: (Address, Address),
) -> Bool {
  not is_counted_by_successor(lines, stay, pair.0) and any id in stay.lines {
    not is_own(lines, stay, id)
      and has_pair(lines, id, pair)
      and not forwards_keeper(lines, stays, id, pair.0)
  }
}

// An address's pairs are all on its statuses, or all on the lines that sent it here.
pub spec fn are_named(
  lines: [Line],
  stays: [Stay],
  stay: Stay,
  named: Set<(Address, Address)>,
) -> Bool {
  every pair in named {
    is_tried_pair(lines, stay, pair)
      or every other in named { other.0 != pair.0 or is_sent_pair(lines, stays, stay, other) }
  }
}

// The stay names these, and none of its counts is larger than theirs by more than `unnamed`.
pub spec fn meet_counts(
  lines: [Line],
  stays: [Stay],
  stay: Stay,
  named: Set<(Address, Address)>,
  unnamed: Int,
) -> Bool {
  are_named(lines, stays, stay, named)
    and every id in stay.lines { (count_on(lines, id) else 0) <= named.size + unnamed }
}

// ---- What `assemble` claims ----

pub spec fn has_count(lines: [Line], stay: Stay) -> Bool {
  any id in stay.lines { count_on(lines, id) is not none }
}

// Under each number, the logs name all but this many of the recipients that they count.
pub spec fn names_all_but(lines: [Line], found: Message, unnamed: Int) -> Bool {
  every stay in found.stays {
    any named: Set<(Address, Address)> { meet_counts(lines, found.stays, stay, named, unnamed) }
  }
}
