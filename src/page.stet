// A page is what's shown when something is opened. This module says which rows each page has, and
// where they lead.
import ./archive { Archive }
import ./entry { Address }
import ./histories { Place }
import ./message { Attempt, LineId, Message, MessageId, StayId }

pub type Topic =
  | message(MessageId)
  | stay(Place)  // the log lines under one queue number

pub type Row =
  | recipient(Address)
  | attempt(Attempt)
  | notice(MessageId)    // a bounce notice about this message
  | original(MessageId)  // the message that this notice is about
  | stay(StayId)
  | line(LineId)

pub type Page {
  pub readonly topic: Topic,
  pub readonly folded: Set<Address> = Set(),  // recipients whose attempts are hidden
  pub readonly rows: Frozen<List<Row>>,
  pub selected: Size = 0,
}

pub fn Page.new(loaded: Archive, topic: Topic) -> Page {
  Page { topic, rows: Frozen.of(rows_for(loaded, topic, Set())) }
}

// Returns the message that the page is about.
pub fn Page.message(self) -> MessageId {
  match @topic {
    :message(id) => id
    :stay(place) => place.message
  }
}

// Hides a recipient's attempts, or shows them again.
pub fn Page.toggle_fold(edit self, loaded: Archive, address: Address) {
  if @folded.has(address) { _ = @folded.swap_remove(address) } else { @folded.add(address) }
  @rows = Frozen.of(rows_for(loaded, @topic, @folded))
}

// Returns the page that one of this page's rows leads to.
pub fn Page.follow(self, loaded: Archive, row: Row) -> Page? {
  var next = Page(loaded, try @link(loaded, row))
  if row is :attempt(attempt) {
    next.selected = next.rows.find(:line(attempt.line)) else panic("its stay lists its line")
  }

  next
}

// A link holds a position and never a queue number, which may have been used again since.
pub fn Page.link(self, loaded: Archive, row: Row) -> Topic? {
  match row {
    :recipient(_) => none
    :attempt(Attempt { stay, .. }) | :stay(stay) => :stay(Place { message: @message(), stay })
    :notice(id) | :original(id) => :message(id)
    :line(line) => {
      begun = try begun_by(loaded, @message(), line)
      if begun == @topic { none } else { begun }
    }
  }
}

// Returns the bounce notice or the renumbered stay that one of this message's lines began.
fn begun_by(loaded: Archive, id: MessageId, line: LineId) -> Topic? {
  owner = loaded.messages[id]
  match loaded.logs.lines[line].entry.event {
    :bounce(_, _) =>
      :message(try owner.notices.first_where(notice => loaded.first_line(notice) == line))
    :attempt(attempt) if attempt.answer is :filtered(_) => {
      // If the logs begin at this line, it's the first line of the old number too.
      stay = try owner.stays.find_last_where(each_one => each_one.lines[0] == line)
      :stay(Place { message: id, stay })
    }
    else => none
  }
}

fn rows_for(loaded: Archive, topic: Topic, folded: Set<Address>) -> List<Row> {
  match topic {
    :message(id) => message_rows(loaded.messages[id], folded)
    :stay(place) => loaded.stay(place).lines.map(line => Row.line(line))
  }
}

fn message_rows(shown: Message, folded: Set<Address>) -> List<Row> {
  var rows = List<Row>()
  for address, attempts in shown.recipients {
    rows.push(:recipient(address))
    if folded.has(address) { continue }
    for attempt in attempts { rows.push(:attempt(attempt)) }
  }

  for notice in shown.notices { rows.push(:notice(notice)) }
  if shown.origin is :notice(about) { rows.push(:original(about)) }
  for stay in 0..shown.stays.size { rows.push(:stay(stay)) }
  rows
}
