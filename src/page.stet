// A page is what's shown when a message is opened. This module says which rows it has.
import ./archive { Archive }
import ./entry { Address }
import ./message { Attempt, Message, MessageId }

pub type Row = recipient(Address) | attempt(Attempt)

pub type Page {
  pub readonly message: MessageId,
  pub readonly folded: Set<Address> = Set(),  // recipients whose attempts are hidden
  pub readonly rows: Frozen<List<Row>>,
  pub selected: Size = 0,
}

pub fn Page.new(loaded: Archive, id: MessageId) -> Page {
  Page { message: id, rows: Frozen.of(message_rows(loaded.messages[id], Set())) }
}

// Hides a recipient's attempts, or shows them again.
pub fn Page.toggle_fold(edit self, loaded: Archive, address: Address) {
  if @folded.has(address) { _ = @folded.swap_remove(address) } else { @folded.add(address) }
  @rows = Frozen.of(message_rows(loaded.messages[@message], @folded))
}

fn message_rows(shown: Message, folded: Set<Address>) -> List<Row> {
  var rows = List<Row>()
  for address, attempts in shown.recipients {
    rows.push(:recipient(address))
    if folded.has(address) { continue }
    for attempt in attempts { rows.push(:attempt(attempt)) }
  }

  rows
}
