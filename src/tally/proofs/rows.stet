// The terms behind the claims about rows.
part of rows

spec fn may_lose_row(lines: [Line], stays: [Stay], address: Address) -> Bool {
  evidence.is_predecessor(lines, stays, address) and every stay in stays {
    not evidence.is_untried(lines, stay, address) and not evidence.kept_copy(lines, stay, address)
  }
}

pub spec fn Handovers.is_true(self, lines: [Line], stays: [Stay]) -> Bool {
  every pair in @taken_over {
    @untried.has(pair.0) or @keepers.has(pair.0) or may_lose_row(lines, stays, pair.0)
  }
}

spec fn is_row_of(trail: Trail, row: Recipient) -> Bool {
  row.first_stay == trail.first_stay
    and row.attempts.last() == trail.deciding
    and every attempt in row.attempts { attempt == trail.deciding or trail.attempts.has(attempt) }
}

pub spec fn are_rows_of(
  lines: [Line],
  stays: [Stay],
  all: Trails,
  rows: Map<Address, Recipient>,
) -> Bool {
  (every address, row in rows { all.get(address) is some(trail) and is_row_of(trail, row) })
    and every address, _ in all { rows.has(address) or may_lose_row(lines, stays, address) }
}

spec fn sends_to(lines: [Line], stays: [Stay], step: Step, pair: (Address, StayId)) -> Bool {
  step.onward == pair.1
    and step.stay != pair.1
    and evidence.is_status_for(lines, step.line, pair.0)
    and names_at(lines, stays, step, pair.0)
}

// At one of the steps before `done`, someone else takes this address's place in this stay, and none
// of the rest so far sends it there from another.
spec fn is_taken_since_sent(
  lines: [Line],
  stays: [Stay],
  steps: [Step],
  done: Int,
  pair: (Address, StayId),
) -> Bool {
  any at, step in steps {
    at < done
      and step.stay == pair.1
      and stays.get(step.stay) is some(stay)
      and evidence.takes_place(lines, stay, step.line, pair.0)
      and not evidence.is_status_for(lines, step.line, pair.0)
      and every other, later in steps {
        other <= at or other >= done or not sends_to(lines, stays, later, pair)
      }
  }
}
