// The logs and the histories that were assembled from them. Nothing in it changes after loading.
import ./entry { Stamp }
import ./histories
import ./logs { Logs }
import ./message { Message, MessageId }

pub type Archive { pub readonly logs: Logs, pub readonly messages: List<Message> }

pub fn Archive.new(take logs: Logs) -> Archive {
  messages = histories.assemble(logs.lines)
  Archive { logs, messages }
}

pub fn Archive.first_seen(self, id: MessageId) -> Stamp {
  @logs.lines[@messages[id].stays[0].lines[0]].entry.at
}
