// Chooses which messages the list shows.
import unicode
import ./entry { Address }
import ./message { Message, MessageId, Outcome }

// A message has to match both parts. A blank address or no outcome matches any.
pub data Filter { address: Text = "", outcome: Outcome? = none }

pub fn Filter.is_active(self) -> Bool { not @address.is_blank() or @outcome is not none }

// What it means to match. It shares no helper with `matches`, so that a slip can't be in both.
spec fn is_wanted(filter: Filter, candidate: Message) -> Bool {
  has_outcome = filter.outcome is none or filter.outcome == candidate.outcome()
  is_sender = match candidate.origin {
    :received(sender, _) => is_part_of(filter.address, sender)
    :notice(_) => false
    else => candidate.details?.sender is some(sender) and is_part_of(filter.address, sender)
  }

  is_recipient = any address, _ in candidate.recipients { is_part_of(filter.address, address) }
  is_other = candidate.details is some(details)
    and any other in details.other_addresses { is_part_of(filter.address, other) }
  has_outcome and (filter.address.is_blank() or is_sender or is_recipient or is_other)
}

spec fn is_part_of(typed: Str, address: Address) -> Bool {
  unicode.name_key(Str(address)).contains(unicode.name_key(typed))
}

// Returns the messages that match, newest first.
pub fn Filter.select(self, messages: [Message]) -> List<MessageId> {
  claim every id in result { id < messages.size and is_wanted(self, messages[id]) }
  claim every id, candidate in messages {
    if is_wanted(self, candidate) { result.has(id) }
  }

  claim every at in 1..result.size { result[at - 1] > result[at] }

  var matching = List<MessageId>()
  for id in reverse 0..messages.size {
    if @matches(messages[id]) { matching.push(id) }
  }

  matching
}

fn Filter.matches(self, candidate: Message) -> Bool {
  claim result == is_wanted(self, candidate)

  (@outcome is none or candidate.outcome() == @outcome)
    and (@address.is_blank() or involves(candidate, unicode.name_key(@address)))
}

// Returns whether `wanted` is part of the sender's address, a recipient's or one of its others.
fn involves(candidate: Message, wanted: Str) -> Bool {
  (candidate.sender() is some(sender) and unicode.name_key(Str(sender)).contains(wanted))
    or candidate.recipients.any((address, _) => unicode.name_key(Str(address)).contains(wanted))
    or (candidate.details is some(details)
      and details.other_addresses.any(other => unicode.name_key(Str(other)).contains(wanted)))
}
