// Chooses which messages the list shows.
import unicode
import ./message { Message, MessageId, Outcome }

// A message has to match both parts. A blank address or no outcome matches any.
pub data Filter { address: Text = "", outcome: Outcome? = none }

pub fn Filter.is_active(self) -> Bool { not @address.is_blank() or @outcome is not none }

// Returns the messages that match, newest first.
pub fn Filter.select(self, messages: [Message]) -> List<MessageId> {
  claim every id in result { id < messages.size and @matches(messages[id]) }
  claim every id, candidate in messages {
    if @matches(candidate) { result.has(id) }
  }

  claim every at in 1..result.size { result[at - 1] > result[at] }

  var matching = List<MessageId>()
  for id in reverse 0..messages.size {
    if @matches(messages[id]) { matching.push(id) }
  }

  matching
}

fn Filter.matches(self, candidate: Message) -> Bool {
  (@outcome is none or candidate.outcome() == @outcome)
    and (@address.is_blank() or involves(candidate, search_key(@address)))
}

fn search_key(text: Str) -> Text { unicode.fold_simple(text.trim()) }

// Returns whether `wanted` is part of the sender's address or of any recipient's.
fn involves(candidate: Message, wanted: Str) -> Bool {
  (candidate.origin is :received(sender, _) and search_key(Str(sender)).contains(wanted))
    or candidate.recipients.any((address, _) => search_key(Str(address)).contains(wanted))
}
