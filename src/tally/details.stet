// Collects what Postfix's lines say of a message, besides its attempts.
import ../entry { Address }
import ../evidence
import ../logs { Line }
import ../message { Details, Stay }
import ./copies { Copies }
import ./headcount
import ./succession { Succession }

// `predecessors` are those whose place was taken, by whom the message can still be found.
pub fn collect(
  lines: [Line],
  stays: [Stay],
  copies: Copies,
  successions: [Succession],
  predecessors: [Address],
) -> Details {
  proved require copies.is_true(lines, stays) and succession.are_true(lines, stays, successions)
  proved require every stay in stays { evidence.is_one_use(lines, stay) }
  claim result.shortfalls.size == stays.size
  claim every at, stay in stays {
    headcount.is_shortfall(lines, stays, stay, result.shortfalls[at])
  }

  shortfalls = List.filled_by(stays.size, at => {
    headcount.shortfall(lines, stays[at], copies, successions[at])
  })

  var details = Details { shortfalls }, reached_through = Set.of(predecessors)
  for stay in stays {
    for line in stay.lines {
      match lines[line].entry.event {
        :status(status) if status.orig_to is some(orig_to) => reached_through.add(orig_to.value)
        :identified(id) if details.message_id is none => details.message_id = id
        :counted(sender, _) if details.sender is none => details.sender = sender
        :rejected(rejection) | :turned_away(rejection) if details.sender is none =>
          details.sender = rejection.sender
        else => {}
      }
    }
  }

  details.other_addresses = reached_through.into_list()
  details
}
