// The logs and the histories that were assembled from them. Nothing in it changes after loading.
import ./entry { Stamp }
import ./evidence
import ./histories { Place }
import ./logs { Logs }
import ./message { LineId, Message, MessageId, Stay }

pub type Archive { pub readonly logs: Logs, pub readonly messages: List<Message> }
  claim every id in 0..@messages.size { evidence.has_logged_links(@logs.lines, @messages, id) }

pub fn Archive.new(take logs: Logs) -> Archive {
  claim identical(result.logs, logs) and identical(result.messages, histories.assemble(logs.lines))

  messages = histories.assemble(logs.lines)
  Archive { logs, messages }
}

fn Archive.first_line(self, id: MessageId) -> LineId { @messages[id].stays[0].lines[0] }

pub fn Archive.first_seen(self, id: MessageId) -> Stamp { @logs.lines[@first_line(id)].entry.at }

pub fn Archive.stay(self, place: Place) -> read Stay { @messages[place.message].stays[place.stay] }
