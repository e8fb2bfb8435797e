// What a log line says, and how to read one in the program's own layout:
// TIME QUEUE EVENT name=value …
import time
import unicode

pub type QueueNumber = distinct Text where is_queue_number(it)

// The domain is in lower case, so that one mailbox has one spelling.
pub type Address = distinct Text

// Lines are compared by `moment`. `shown` is the time on the server's own clock, as if that were
// UTC.
pub data Stamp { moment: Moment, shown: Moment }

// `removed` means the same in both layouts, so that line is never marked as Postfix's.
pub data Entry { at: Stamp, queue: QueueNumber, event: Event, is_postfix: Bool = false }
  where event.new_number() != queue and (is_postfix or event.is_in_own_layout())

pub type Event =
  | received(Envelope)
  | status(Status)
  | bounce(QueueNumber, List<Address>)  // the notice's own number, and who it's for
  | removed
  // The rest are only Postfix's.
  | arrived                 // It's a new message, and later lines say whose.
  | identified(Text)        // its message-id
  | counted(Address, Size)  // its sender, and how many recipients it has under this number
  | expired                 // It gave up on everyone who was deferred under this number.
  | rejected(Rejection)
  | turned_away(Rejection)  // It was rejected before it had a number, so it's a message of its own.
  | remark                  // It's only listed.

pub data Envelope { sender: Address, recipients: List<Address>, subject: Text = "" }

// What a line says came of trying some recipients. A history records it as each one's `Attempt`.
pub data Status {
  recipients: List<Address>,
  answer: Answer,
  via: Text = "",
  reply: Text = "",
  // Postfix's orig_to. It's frozen since few lines have one, and every line has room for it.
  orig_to: Frozen<Address>? = none,
}

// This server's own answer to the sender. If it isn't final, the sender was told to try again.
pub data Rejection { sender: Address, recipient: Address?, is_final: Bool, reply: Text }

// A message that's `filtered` has passed the spam filter, and carries on under the new number. One
// that's `forwarded` carries on in the same way.
pub type Answer =
  | delivered
  | deferred
  | failed
  | blocked
  | filtered(QueueNumber)
  | forwarded(QueueNumber)

// Returns the number that the event gives to a renumbered message or a bounce notice.
pub fn Event.new_number(self) -> QueueNumber? {
  match self {
    :status(status) if status.answer is :filtered(number) | :forwarded(number) => number
    :bounce(number, _) => number
    else => none
  }
}

pub fn Event.is_in_own_layout(self) -> Bool {
  match self {
    :received(_) | :bounce(_, _) | :removed => true
    :status(status) => status.orig_to is none and status.answer is not :forwarded(_)
    else => false
  }
}

pub type Problem =
  | bad_time
  | bad_queue_number
  | unknown_event
  | bad_field
  | repeated_field(Text)
  | missing_field(Text)
  | bad_recipient
  | same_queue_number
  | names_own_number
  | runs_together

pub fn Problem.explanation(self) -> Text {
  match self {
    :bad_time => "it doesn't begin with a time such as 2027-01-05T09:14:02Z"
    :bad_queue_number => "a queue number has to be letters and digits"
    :unknown_event => "its event isn't one that the layout has"
    :bad_field => `a field has to be name=value or name="some words"`
    :repeated_field(name) => "it has {name}= twice"
    :missing_field(name) => "it needs a value for {name}="
    :bad_recipient => "its to= has an empty address"
    :same_queue_number => "its as= has to be a new queue number"
    :names_own_number => "it gives its own queue number as the new one"
    :runs_together => "it was cut short, and another line ran into it"
  }
}

// Returns the date and time on the server's own clock, as in 2027-01-05 09:14:02.
pub fn Stamp.wall_clock(self) -> Text {
  clock = time.time_of_day(@shown)
  hour = clock.hour.zero_pad(2)
  "{time.date(@shown)} {hour}:{clock.minute.zero_pad(2)}:{clock.second.zero_pad(2)}"
}

pub fn parse(line: Str) -> Entry {
  // The event is the one that the third word names, with the fields that follow it.
  claim if succeeds {
    (word, fields) = first_word(first_word(first_word(line).1).1)
    result.event == parse_event(word, fields)
  }

  (time_word, after_time) = first_word(line)
  (queue_word, after_queue) = first_word(after_time)
  (event_word, rest) = first_word(after_queue)
  at = parse_time(time_word)
  queue = QueueNumber.of(queue_word) else fail Problem.bad_queue_number
  event = parse_event(event_word, rest)
  if event.new_number() == queue { fail Problem.same_queue_number }
  Entry { at, queue, event }
}

pub fn parse_time(word: Str) -> Stamp {
  (timestamp, offset) = time.Timestamp.parse_zoned(word) catch _ { fail Problem.bad_time }
  moment = timestamp.moment()
  Stamp { moment, shown: moment + 1m * offset }
}

fn parse_event(word: Str, rest: Str) -> Event {
  // No other word is taken for a delivery, or for leaving the queue.
  claim if succeeds {
    (result is :status(status) and status.answer is :delivered) == (word == "delivered")
      and (result is :removed) == (word == "removed")
  }

  // Each kind of line has all the addresses in its `to`.
  claim if succeeds and addresses_in(result) is some(found) {
    found == parse_fields(rest).recipients()
  }

  match word {
    "received" => :received(parse_fields(rest).envelope())
    "delivered" => :status(parse_fields(rest).status(:delivered))
    "deferred" => :status(parse_fields(rest).status(:deferred))
    "failed" => :status(parse_fields(rest).status(:failed))
    "blocked" => :status(parse_fields(rest).status(:blocked))
    "filtered" => {
      fields = parse_fields(rest)
      :status(fields.status(:filtered(fields.new_number())))
    }
    "bounce" => {
      fields = parse_fields(rest)
      :bounce(fields.new_number(), fields.recipients())
    }
    "removed" => {
      _ = parse_fields(rest)  // It needs none, but other text may be a second line run into it.
      :removed
    }
    else => fail Problem.unknown_event
  }
}

spec fn addresses_in(event: Event) -> [Address]? {
  match event {
    :received(envelope) => envelope.recipients
    :status(status) => status.recipients
    :bounce(_, recipients) => recipients
    else => none
  }
}

fn is_queue_number(word: Str) -> Bool {
  not word.is_empty() and word.bytes.all(byte => byte.is_letter() or byte.is_digit())
}

const blank = ascii_set(" \t")

// Returns the first word, and what follows it.
pub fn first_word(text: Str) -> (Str, Str) {
  trimmed = text.trim_start()
  end = trimmed.find_in(blank) else trimmed.size
  (trimmed[..end], trimmed[end..])
}

type Field = from | to | subject | as | via | reply
type Fields { values: Map<Field, Text> }

fn parse_fields(text: Str) -> Fields {
  var values = Map<Field, Text>(), rest = text.trim()
  while not rest.is_empty() {
    (name, some(after_name)) = rest.cut('=') else fail Problem.bad_field
    if name.is_empty() or name.find_in(blank) is not none { fail Problem.bad_field }
    (value, size) = first_value(after_name) else fail Problem.bad_field
    rest = after_name[size..].trim_start()
    field = Field.from_name(name) else continue
    if values.put(field, value) is not none { fail Problem.repeated_field(name) }
  }

  Fields { values }
}

// Returns the value that `text` begins with, and how many bytes it takes up there.
fn first_value(text: Str) -> (Text, Size)? {
  if not text.starts_with(`"`) {
    size = text.find_in(blank) else text.size
    return (Text(text[..size]), size)
  }

  var value = "", size = 1, is_escaped = false
  for char in text[1..].chars {
    size += char.utf8_size()
    if is_escaped or char is not '"' | '\\' {
      if is_escaped and char is not '"' | '\\' { value.push('\\') }
      value.push_char(char)
      is_escaped = false
    } else if char == '\\' {
      is_escaped = true
    } else {
      is_at_word_end = size == text.size or blank.has(text[size])
      return if is_at_word_end { (value, size) } else { none }
    }
  }

  none
}

fn Fields.required(self, field: Field) -> Str {
  value = @optional(field).trim()
  if value.is_empty() { fail Problem.missing_field(field.name) }
  value
}

fn Fields.optional(self, field: Field) -> Str { @values.get(field) else "" }

fn Fields.envelope(self) -> Envelope {
  sender = address(@required(:from))
  Envelope { sender, recipients: @recipients(), subject: @optional(:subject) }
}

fn Fields.status(self, take answer: Answer) -> Status {
  Status { recipients: @recipients(), answer, via: @optional(:via), reply: @optional(:reply) }
}

fn Fields.new_number(self) -> QueueNumber {
  QueueNumber.of(@required(:as)) else fail Problem.bad_queue_number
}

// An address that's listed twice counts once.
fn Fields.recipients(self) -> List<Address> {
  // Each address that's written is a recipient, however many there are.
  claim if succeeds {
    every written in @required(:to).split(',').list() { result.has(address(written.trim())) }
  }

  // Nobody else is.
  claim if succeeds {
    every recipient in result {
      any written in @required(:to).split(',').list() { recipient == address(written.trim()) }
    }
  }

  parts = @required(:to).split(',').list()
  var found = Set<Address>()
  for at, written in parts {
    invariant every earlier in parts[..at] { found.has(address(earlier.trim())) }

    if written.is_blank() { fail Problem.bad_recipient }
    found.add(address(written.trim()))
  }

  found.into_list()
}

// A server may treat Ann@ and ann@ as two mailboxes, so the part before the @ keeps its case.
pub fn address(written: Str) -> Address {
  (mailbox, some(domain)) = written.cut_last('@') else return Address(written)
  Address("{mailbox}@{unicode.lower_simple(domain)}")
}
