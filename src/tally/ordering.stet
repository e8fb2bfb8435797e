// Puts a message's lines in the order in which they take effect.
import ../entry { Address }
import ../evidence
import ../logs { Line }
import ../message { LineId, Message, Stay, StayId }

// One line of one stay. `onward` is the stay that the line sends its recipients to, or else `stay`.
// It takes effect when the line `turn` is logged, which may be a later one.
pub data Step { turn: LineId, line: LineId, stay: StayId, onward: StayId }

// Returns the message's lines in the order in which they take effect. That's the order of the logs,
// except that those under a new number wait for Postfix's last line that sends anyone there.
pub fn steps_of(found: Message, lines: [Line]) -> List<Step> {
  proved require has_onward_stays(lines, found)
  claim are_steps(lines, found.stays, result)
    and are_in_order(result, evidence.has_postfix_line(lines, found))

  entered = stays_entered(found, lines)
  var steps = List<Step>(), first_turns = List.filled(found.stays.size, LineId(0))
  steps.reserve(found.stays.sum(stay => stay.lines.size))
  for at, stay in found.stays {
    invariant evidence.has_postfix_line(lines, found) or every first in first_turns { first == 0 }
    invariant every step in steps {
      step.stay < at
        and step.turn == max(step.line, first_turns[step.stay])
        and is_step(lines, found.stays, step)
    }

    invariant every done in 0..at {
      every line in found.stays[done].lines { has_step(steps, done, line) }
    }

    for line in stay.lines {
      invariant every step in steps {
        step.stay <= at
          and step.turn == max(step.line, first_turns[step.stay])
          and is_step(lines, found.stays, step)
      }

      turn = max(line, first_turns[at])
      onward = entered.get(line) else at
      steps.push(Step { turn, line, stay: at, onward })
      if onward > at and lines[line].entry.is_postfix {
        first_turns[onward] = max(first_turns[onward], turn)
      }
    }
  }

  steps.sort_by(step => (step.turn, step.stay, step.line))
  steps
}

// Returns the stay that each line which gives out one of the message's numbers leads to.
fn stays_entered(found: Message, lines: [Line]) -> Map<LineId, StayId> {
  claim every line, at in result {
    found.stays.get(at) is some(stay)
      and stay.lines.has(line)
      and not evidence.is_own(lines, stay, line)
  }

  claim every stay in found.stays {
    every line in stay.lines { evidence.is_own(lines, stay, line) or result.has(line) }
  }

  var entered = Map<LineId, StayId>()
  for at, stay in found.stays {
    for line in stay.lines {
      if stay.kind_of(lines[line].entry) is :naming { entered[line] = at }
    }
  }

  entered
}

// It has its stays, including each one that its lines send anyone on to.
pub spec fn has_onward_stays(lines: [Line], found: Message) -> Bool {
  (every stay in found.stays { evidence.is_one_use(lines, stay) }) and every stay in found.stays {
    every id in stay.lines {
      if evidence.is_own(lines, stay, id)
          and lines[id].entry.event is :status(_)
          and lines[id].entry.event.new_number() is not none {
        any onward in found.stays { evidence.enters_stay(lines, id, onward) }
      }
    }
  }
}

pub spec fn is_step(lines: [Line], stays: [Stay], step: Step) -> Bool {
  logged = lines.get(step.line)?.entry else return false
  stay = stays.get(step.stay) else return false
  onward = stays.get(step.onward) else return false
  stay.lines.has(step.line)
    and (evidence.is_own(lines, stay, step.line) or logged.event.new_number() == stay.number)
    and if evidence.is_own(lines, stay, step.line) and logged.event is :status(_) {
      if logged.event.new_number() is some(number) {
        onward.number == number and onward.lines.has(step.line)
      } else {
        step.onward == step.stay
      }
    }
}

spec fn has_step(steps: [Step], stay: Int, line: Int) -> Bool {
  any step in steps { step.stay == stay and step.line == line }
}

pub spec fn are_steps(lines: [Line], stays: [Stay], steps: [Step]) -> Bool {
  (every step in steps { is_step(lines, stays, step) }) and every at, stay in stays {
    every line in stay.lines { has_step(steps, at, line) }
  }
}

// Only Postfix's lines change the order, and never within a stay.
pub spec fn are_in_order(steps: [Step], is_postfix: Bool) -> Bool {
  every at, step in steps {
    every other, later in steps {
      other <= at or step.line <= later.line or (is_postfix and step.stay != later.stay)
    }
  }
}

// The step's line is its stay's own, and is a status or a rejection for this address.
pub spec fn names_at(lines: [Line], stays: [Stay], step: Step, address: Address) -> Bool {
  stays.get(step.stay) is some(stay) and evidence.is_tried_under(lines, stay, step.line, address)
}
