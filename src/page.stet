// A page is what's shown when something is opened. This module says which rows each page has, and
// where they lead.
import ./archive { Archive }
import ./entry { Address }
import ./evidence
import ./histories { Place }
import ./message { Attempt, LineId, Message, MessageId, StayId }

pub type Topic =
  | message(MessageId)
  | stay(Place)  // the log lines under one queue number

pub type Row =
  | recipient(Address)
  | attempt(Attempt)
  | unnamed              // the recipients that the logs only count
  | notice(MessageId)    // a bounce notice about this message
  | original(MessageId)  // the message that this notice is about
  | stay(StayId)
  | line(LineId)

pub type Page {
  pub readonly topic: Topic,
  pub readonly folded: Set<Address> = Set(),  // recipients whose attempts are hidden
  pub readonly rows: Frozen<List<Row>>,
  pub selected: Size = 0,
  pub is_showing_one_row: Bool = false,  // the selected one, which may be taller than the screen
}

pub fn Page.new(loaded: Archive, topic: Topic) -> Page {
  claim result.topic == topic and result.folded.is_empty()
  claim if topic is :message(id) {
    result.rows.value == message_rows(loaded.messages[id], result.folded)
  }

  claim if topic is :stay(place) {
    result.rows.value == loaded.stay(place).lines.map(line => Row.line(line))
  }

  Page { topic, rows: Frozen.of(rows_for(loaded, topic, Set())) }
}

// Returns the message that the page is about.
pub fn Page.message(self) -> MessageId {
  match @topic {
    :message(id) => id
    :stay(place) => place.message
  }
}

// Hides a recipient's attempts, or shows them again.
pub fn Page.toggle_fold(edit self, loaded: Archive, address: Address) {
  claim @topic == old @topic
  claim if @topic is :message(id) { @rows.value == message_rows(loaded.messages[id], @folded) }

  if @folded.has(address) { _ = @folded.swap_remove(address) } else { @folded.add(address) }
  @rows = Frozen.of(rows_for(loaded, @topic, @folded))
}

// Returns the page that one of this page's rows leads to.
pub fn Page.follow(self, loaded: Archive, row: Row) -> Page? {
  claim result?.topic == @link(loaded, row)

  var next = Page(loaded, try @link(loaded, row))
  if row is :attempt(attempt) {
    next.selected = next.rows.find(:line(attempt.line)) else panic("its stay lists its line")
  }

  next
}

// A link holds a position and never a queue number, which may have been used again since.
pub fn Page.link(self, loaded: Archive, row: Row) -> Topic? {
  claim if row is :notice(id) | :original(id) { result == :message(id) }
  claim if row is :attempt(Attempt { stay, .. }) | :stay(stay) {
    result == :stay(Place { message: @message(), stay })
  }

  // A line leads to the number that it gave out, unless that's the page that it's on.
  claim if row is :line(line) {
    next = destination(loaded, @message(), line)
    result == if next == @topic { none } else { next }
  }

  match row {
    :recipient(_) | :unnamed => none
    :attempt(Attempt { stay, .. }) | :stay(stay) => :stay(Place { message: @message(), stay })
    :notice(id) | :original(id) => :message(id)
    :line(line) => {
      next = try destination(loaded, @message(), line)
      if next == @topic { none } else { next }
    }
  }
}

// Returns the bounce notice or the renumbered stay that one of this message's lines leads to.
fn destination(loaded: Archive, id: MessageId, line: LineId) -> Topic? {
  spec lines = loaded.logs.lines

  // A bounce line leads to the notice about this message that lists that very line.
  claim if result is some(:message(notice)) {
    loaded.messages[notice].origin == :notice(id)
      and evidence.enters_notice(lines, line, loaded.messages[notice])
  }

  // A `filtered` line leads to this message's stay under the number that the line gave out.
  claim if result is some(:stay(place))
      and evidence.has_own_line(lines, loaded.messages[id], line) {
    place.message == id and evidence.enters_stay(lines, line, loaded.messages[id].stays[place.stay])
  }

  // Each of the message's lines that gives out a number has a link, and no other has.
  claim if evidence.has_own_line(lines, loaded.messages[id], line) {
    (result is not none) == (lines[line].entry.event.new_number() is not none)
  }

  owner = loaded.messages[id]
  match loaded.logs.lines[line].entry.event {
    :bounce(number, _) => :message(try owner.notices.first_where(notice => {
      loaded.messages[notice].stay_with(number, line) is not none
    }))
    :status(status) if status.answer is :filtered(number) | :forwarded(number) =>
      :stay(Place { message: id, stay: try owner.stay_with(number, line) })
    else => none
  }
}

fn rows_for(loaded: Archive, topic: Topic, folded: Set<Address>) -> List<Row> {
  match topic {
    :message(id) => message_rows(loaded.messages[id], folded)
    :stay(place) => loaded.stay(place).lines.map(line => Row.line(line))
  }
}

fn message_rows(shown: Message, folded: Set<Address>) -> List<Row> {
  // There's a row for each recipient, and for each of their attempts unless they're folded.
  claim every address, recipient in shown.recipients {
    result.has(:recipient(address))
      and (folded.has(address)
        or every attempt in recipient.attempts { result.has(:attempt(attempt)) })
  }

  claim result.has(:unnamed) == (shown.unnamed_count() > 0)

  // There's a link to each of the message's notices and stays, and to its original, and no others.
  claim every id: MessageId { result.has(:notice(id)) == shown.notices.has(id) }
  claim every id: MessageId { result.has(:original(id)) == (shown.origin == :notice(id)) }
  claim every stay: StayId { result.has(:stay(stay)) == (stay < shown.stays.size) }

  var rows = List<Row>()
  for address, recipient in shown.recipients {
    rows.push(:recipient(address))
    if folded.has(address) { continue }
    for attempt in recipient.attempts { rows.push(:attempt(attempt)) }
  }

  if shown.unnamed_count() > 0 { rows.push(:unnamed) }
  for notice in shown.notices { rows.push(:notice(notice)) }
  if shown.origin is :notice(about) { rows.push(:original(about)) }
  for stay in 0..shown.stays.size { rows.push(:stay(stay)) }
  rows
}
