// What a log line says, in either layout, or else why it can't be read.
import time
import unicode

pub type QueueNumber = distinct Text where is_queue_number(it)

fn is_queue_number(word: Str) -> Bool {
  not word.is_empty() and word.bytes.all(byte => byte.is_letter() or byte.is_digit())
}

// The domain is in lower case, so that one mailbox has one spelling.
pub type Address = distinct Text

// A server may treat Ann@ and ann@ as two mailboxes, so the part before the @ keeps its case.
pub fn address(written: Str) -> Address {
  (mailbox, some(domain)) = written.cut_last('@') else return Address(written)
  lowered = unicode.lower_simple(domain)
  if lowered == domain { return Address(written) }  // This is usual, and quicker.
  Address("{mailbox}@{lowered}")
}

// Lines are compared by `moment`. `shown` is the time on the server's own clock, as if that were
// UTC.
pub data Stamp { moment: Moment, shown: Moment }

// Returns the date and time on the server's own clock, as in 2027-01-05 09:14:02.
pub fn Stamp.wall_clock(self) -> Text {
  clock = time.time_of_day(@shown)
  hour = clock.hour.zero_pad(2)
  "{time.date(@shown)} {hour}:{clock.minute.zero_pad(2)}:{clock.second.zero_pad(2)}"
}

// `removed` means the same in both layouts, so that line is never marked as Postfix's.
pub data Entry { at: Stamp, queue: QueueNumber, event: Event, is_postfix: Bool = false }
  where event.new_number() != queue and (is_postfix or event.is_in_own_layout())

pub type Event =
  | received(Envelope)
  | status(Status)
  | bounce(QueueNumber, List<Address>)  // the notice's own number, and who it's for
  | removed
  // The rest are only Postfix's.
  | arrived                 // It's a new message, and later lines say whose.
  | identified(Text)        // its message-id
  | counted(Address, Size)  // its sender, and how many recipients it has under this number
  | expired                 // It gave up on everyone who was deferred under this number.
  | rejected(Rejection)
  | turned_away(Rejection)  // It was rejected before it had a number, so it's a message of its own.
  | remark                  // It's only listed.

pub data Envelope { sender: Address, recipients: List<Address>, subject: Text = "" }

// What a line says came of trying some recipients. A history records it as each one's `Attempt`.
pub data Status {
  recipients: List<Address>,
  answer: Answer,
  via: Text = "",
  reply: Text = "",
  // Postfix's orig_to. It's frozen since few lines have one, and every line has room for it.
  orig_to: Frozen<Address>? = none,
}

// This server's own answer to the sender. If it isn't final, the sender was told to try again.
pub data Rejection { sender: Address, recipient: Address?, is_final: Bool, reply: Text }

// A message that's `filtered` has passed the spam filter, and carries on under the new number. One
// that's `forwarded` carries on in the same way.
pub type Answer =
  | delivered
  | deferred
  | failed
  | blocked
  | filtered(QueueNumber)
  | forwarded(QueueNumber)

// Returns the number that the event gives to a renumbered message or a bounce notice.
pub fn Event.new_number(self) -> QueueNumber? {
  match self {
    :status(status) if status.answer is :filtered(number) | :forwarded(number) => number
    :bounce(number, _) => number
    else => none
  }
}

pub fn Event.is_in_own_layout(self) -> Bool {
  match self {
    :received(_) | :bounce(_, _) | :removed => true
    :status(status) => status.orig_to is none and status.answer is not :forwarded(_)
    else => false
  }
}

pub type Problem =
  | bad_time
  | bad_queue_number
  | unknown_event
  | bad_field
  | repeated_field(Text)
  | missing_field(Text)
  | bad_recipient
  | same_queue_number
  | names_own_number
  | runs_together

pub fn Problem.explanation(self) -> Text {
  match self {
    :bad_time => "it doesn't begin with a time such as 2027-01-05T09:14:02Z"
    :bad_queue_number => "a queue number has to be letters and digits"
    :unknown_event => "its event isn't one that the layout has"
    :bad_field => `a field has to be name=value or name="some words"`
    :repeated_field(name) => "it has {name}= twice"
    :missing_field(name) => "it needs a value for {name}="
    :bad_recipient => "its to= has an empty address"
    :same_queue_number => "its as= has to be a new queue number"
    :names_own_number => "it gives its own queue number as the new one"
    :runs_together => "it was cut short, and another line ran into it"
  }
}
