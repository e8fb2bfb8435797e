// Works out a message's recipients and their attempts, once all of its lines are known. Each stage
// has a module in tally/.
import ./entry { Address }
import ./evidence
import ./logs { Line }
import ./message { Message, Stay }
import ./tally/copies { Copies }
import ./tally/details
import ./tally/headcount
import ./tally/ordering { Step }
import ./tally/rows { Handovers }
import ./tally/succession { Succession }
import ./tally/trails { Trails }

part proofs/tally

pub fn fill_in(edit found: Message, lines: [Line]) {
  proved require is_ready(lines, found)
  claim has_same_outline(old found, found) and is_true(lines, found)

  steps = ordering.steps_of(found, lines)
  copies = Copies(lines, found.stays)
  successions = found.stays.map(stay => Succession(lines, stay))
  handovers = Handovers(lines, found.stays, steps, copies, successions)
  replayed = trails.replay(lines, found.stays, steps, copies, successions)
  spec all = replayed
  found.set_recipients(rows.from_trails(replayed, copies, handovers))
  if found.stays.any(stay => stay.lines.any(line => lines[line].entry.is_postfix)) {
    predecessors = handovers.predecessors()
    found.set_details(details.collect(lines, found.stays, copies, successions, predecessors))
  }

  proof rows_are_true(lines, found, steps, all)
}
