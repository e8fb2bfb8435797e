// Helpers that assemble a log's messages, and read back their histories.
import ./histories
import ./message { Fate, LineId, Message, Outcome }
import ./samples { log_of, postfix_log }

pub fn messages_in(lines: [Str]) -> List<Message> {
  log = log_of(lines)
  expect log.unreadable.is_empty()
  histories.assemble(log.lines)
}

pub fn postfix_messages(short: Str) -> List<Message> {
  log = postfix_log(short)
  expect log.unreadable.is_empty()
  histories.assemble(log.lines)
}

pub fn outcomes(messages: [Message]) -> List<Outcome> {
  messages.map(each_one => each_one.outcome())
}

pub fn fates(found: Message) -> List<Fate> {
  found.recipients.map((_, recipient) => found.fate(recipient))
}

// The lines of each of a message's stays.
pub fn lines_of(found: Message) -> List<List<LineId>> { found.stays.map(stay => stay.lines) }

// Each recipient, with the lines of their attempts.
pub fn attempts_in(found: Message) -> List<(Text, List<LineId>)> {
  found.recipients.map((address, one) => ("{address}", one.attempts.map(attempt => attempt.line)))
}
