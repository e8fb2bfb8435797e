// Reads one line in the program's own layout: TIME QUEUE EVENT name=value …
import ./entry { Address, Answer, Entry, Envelope, Event, Problem, QueueNumber, Status, address }
import ./syslog
import ./words { blank, first_word }

pub fn parse(line: Str) -> Entry {
  // The event is the one that the third word names, with the fields that follow it.
  claim if succeeds {
    (word, fields) = first_word(first_word(first_word(line).1).1)
    result.event == parse_event(word, fields)
  }

  (time_word, after_time) = first_word(line)
  (queue_word, after_queue) = first_word(after_time)
  (event_word, rest) = first_word(after_queue)
  at = syslog.parse_rfc_3339(time_word)
  queue = QueueNumber.of(queue_word) else fail Problem.bad_queue_number
  event = parse_event(event_word, rest)
  if event.new_number() == queue { fail Problem.same_queue_number }
  Entry { at, queue, event }
}

fn parse_event(word: Str, rest: Str) -> Event {
  // No other word is taken for a delivery, or for leaving the queue.
  claim if succeeds {
    (result is :status(status) and status.answer is :delivered) == (word == "delivered")
      and (result is :removed) == (word == "removed")
  }

  // Each kind of line has all the addresses in its `to`.
  claim if succeeds and addresses_in(result) is some(found) {
    found == parse_fields(rest).recipients()
  }

  match word {
    "received" => :received(parse_fields(rest).envelope())
    "delivered" => :status(parse_fields(rest).status(:delivered))
    "deferred" => :status(parse_fields(rest).status(:deferred))
    "failed" => :status(parse_fields(rest).status(:failed))
    "blocked" => :status(parse_fields(rest).status(:blocked))
    "filtered" => {
      fields = parse_fields(rest)
      :status(fields.status(:filtered(fields.new_number())))
    }
    "bounce" => {
      fields = parse_fields(rest)
      :bounce(fields.new_number(), fields.recipients())
    }
    "removed" => {
      _ = parse_fields(rest)  // It needs none, but other text may be a second line run into it.
      :removed
    }
    else => fail Problem.unknown_event
  }
}

spec fn addresses_in(event: Event) -> [Address]? {
  match event {
    :received(envelope) => envelope.recipients
    :status(status) => status.recipients
    :bounce(_, recipients) => recipients
    else => none
  }
}

type Field = from | to | subject | as | via | reply
type Fields { values: Map<Field, Text> }

fn parse_fields(text: Str) -> Fields {
  var values = Map<Field, Text>(), rest = text.trim()
  while not rest.is_empty() {
    (name, some(after_name)) = rest.cut('=') else fail Problem.bad_field
    if name.is_empty() or name.find_in(blank) is not none { fail Problem.bad_field }
    (value, size) = first_value(after_name) else fail Problem.bad_field
    rest = after_name[size..].trim_start()
    field = Field.from_name(name) else continue
    if values.put(field, value) is not none { fail Problem.repeated_field(name) }
  }

  Fields { values }
}

// Returns the value that `text` begins with, and how many bytes it takes up there.
fn first_value(text: Str) -> (Text, Size)? {
  if not text.starts_with(`"`) {
    size = text.find_in(blank) else text.size
    return (Text(text[..size]), size)
  }

  var value = "", size = 1, is_escaped = false
  for char in text[1..].chars {
    size += char.utf8_size()
    if is_escaped or char is not '"' | '\\' {
      if is_escaped and char is not '"' | '\\' { value.push('\\') }
      value.push_char(char)
      is_escaped = false
    } else if char == '\\' {
      is_escaped = true
    } else {
      is_at_word_end = size == text.size or blank.has(text[size])
      return if is_at_word_end { (value, size) } else { none }
    }
  }

  none
}

fn Fields.required(self, field: Field) -> Str {
  value = @optional(field).trim()
  if value.is_empty() { fail Problem.missing_field(field.name) }
  value
}

fn Fields.optional(self, field: Field) -> Str { @values.get(field) else "" }

fn Fields.envelope(self) -> Envelope {
  sender = address(@required(:from))
  Envelope { sender, recipients: @recipients(), subject: @optional(:subject) }
}

fn Fields.status(self, take answer: Answer) -> Status {
  Status { recipients: @recipients(), answer, via: @optional(:via), reply: @optional(:reply) }
}

fn Fields.new_number(self) -> QueueNumber {
  QueueNumber.of(@required(:as)) else fail Problem.bad_queue_number
}

// An address that's listed twice counts once.
fn Fields.recipients(self) -> List<Address> {
  // Each address that's written is a recipient, however many there are.
  claim if succeeds {
    every written in @required(:to).split(',').list() { result.has(address(written.trim())) }
  }

  // Nobody else is.
  claim if succeeds {
    every recipient in result {
      any written in @required(:to).split(',').list() { recipient == address(written.trim()) }
    }
  }

  parts = @required(:to).split(',').list()
  var found = Set<Address>()
  for written in parts {
    if written.is_blank() { fail Problem.bad_recipient }
    found.add(address(written.trim()))
  }

  found.into_list()
}
