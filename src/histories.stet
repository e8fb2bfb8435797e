// Joins the uses of queue numbers into one history for each message.
import ./entry { Entry }
import ./evidence
import ./logs { Line }
import ./message { Message, MessageId, Origin, StayId }
import ./tally
import ./uses { Use }

part proofs/histories

pub data Place { message: MessageId, stay: StayId }

// Returns the messages in the order in which they first appear.
pub fn assemble(lines: [Line]) -> List<Message> {
  // No line disappears. Each is in a history, under its own queue number.
  claim every id, line in lines {
    any found in result {
      any stay in found.stays { stay.number == line.entry.queue and stay.lines.has(id) }
    }
  }

  // A stay has the lines of one use of its number, and none of a stranger's.
  claim every found in result {
    every stay in found.stays { evidence.is_one_use(lines, stay) }
  }

  // Its sender, its recipients and their attempts are what its own lines say.
  claim every found in result { evidence.has_logged_origin(lines, found) }
  claim every found in result { evidence.misses_no_addressee(lines, found) }
  claim every found in result { evidence.has_only_logged_attempts(lines, found) }
  claim every found in result { evidence.misses_no_last_attempt(lines, found) }

  // Nobody is told that a message was delivered unless the logs say who it was for, and the last
  // of its lines to name each of them says `delivered`.
  claim every found in result {
    if found.outcome() is :delivered { evidence.reached_everyone(lines, found) }
  }

  // A message has failed exactly when the last of its lines to try someone says `failed` or
  // `blocked`.
  claim every found in result {
    (found.outcome() is :failed) == evidence.was_refused(lines, found)
  }

  // A message is linked to just the notices and new numbers that its own lines gave out.
  claim every id in 0..result.size { evidence.has_logged_links(lines, result, id) }

  var messages = gather(uses.find(lines), lines)
  for edit found in messages { tally.fill_in(edit found, lines) }

  prove every found in messages {
    if found.outcome() is :delivered { evidence.reached_everyone(lines, found) }
  } by {
    delivery_is_logged(lines, found)
  }

  prove every found in messages {
    (found.outcome() is :failed) == evidence.was_refused(lines, found)
  } by {
    failure_is_logged(lines, found)
  }

  messages
}

// Makes each use a stay of the message that it's tied to, or else the first stay of a new one.
fn gather(take all: List<Use>, lines: [Line]) -> List<Message> {
  var messages = List<Message>(), message_of = List<MessageId>()
  for use in take all {
    Use { stay, tie, .. } = take use
    var id = messages.size
    match tie {
      none => messages.push(Message(origin_at(lines[stay.lines[0]].entry), stay))
      some(:notice_about(original)) => {
        messages[message_of[original]].add_notice(id)
        messages.push(Message(:notice(message_of[original]), stay))
      }
      some(:part_of(earlier)) => {
        id = message_of[earlier]
        _ = messages[id].add_stay(stay)
      }
    }

    message_of.push(id)
  }

  messages
}

fn origin_at(first: Entry) -> Origin {
  if first.is_postfix { return :postfix }
  :received(envelope) = first.event else return :not_logged
  :received(envelope.sender, envelope.subject)
}
