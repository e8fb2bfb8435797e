// One message's history, and what it says about the outcome.
import ./entry { Address, Entry, QueueNumber }

pub type MessageId = Size  // a position among all the messages
pub type LineId = Size     // a position among all the log lines
pub type StayId = Size     // a position among one message's stays

pub type Outcome = delivered | failed | unknown

// What became of the message for one recipient.
pub table Fate | outcome: Outcome {
  delivered    | :delivered
  given_up     | :failed  // It bounced or expired.
  blocked      | :failed
  rejected     | :failed   // by this server
  put_off      | :unknown  // This server told the sender to try again.
  dropped      | :unknown  // It left the queue, and the logs don't say how it ended.
  waiting      | :unknown
}

pub type Origin =
  | received(sender: Address, subject: Text)
  | notice(about: MessageId)
  | postfix     // No one line gives its envelope, so that's in its `Details`.
  | not_logged  // Its first line is missing, and with it the list of recipients.

// The time that a message spends in the queue under one number. Each pass through the spam filter
// begins another, and so does forwarding. Its `lines` are of both kinds below, in the logs' order.
pub data Stay { number: QueueNumber, lines: List<LineId>, has_left: Bool = false }

pub type LineKind =
  | own     // It was logged under the stay's number.
  | naming  // It was logged under another number, and gives this one to a copy or a bounce notice.

// `logged` is one of the stay's lines.
pub fn Stay.kind_of(self, logged: Entry) -> LineKind {
  if logged.queue == @number { :own } else { :naming }
}

// `stay` is the one that the recipient's copy is in afterward, which is a new one after the filter.
// A rejection is this server's own answer to the sender.
pub data Attempt { line: LineId, result: AttemptResult, stay: StayId, is_rejection: Bool = false }

pub type AttemptResult = delivered | deferred | failed | blocked | filtered | forwarded

// `first_stay` is the one that their copy is in until it's tried.
pub data Recipient { first_stay: StayId = 0, attempts: List<Attempt> = [] }

// What Postfix's lines say of a message, besides its attempts.
pub data Details {
  sender: Address? = none,
  message_id: Text? = none,
  // What else it can be found by: each orig_to, and each recipient whose place was taken.
  other_addresses: List<Address> = [],
  // For each stay, how many recipients it counts and doesn't name, or none if it has no count.
  shortfalls: List<Size?> = [],
}

pub type Message {
  pub readonly origin: Origin,
  pub readonly stays: List<Stay>,
  pub readonly recipients: Map<Address, Recipient>,
  pub readonly notices: List<MessageId> = [],
  pub readonly details: Frozen<Details>? = none,  // only if it has a line that's Postfix's
}
  claim @stays.size > 0
  claim every _, recipient in @recipients {
    recipient.first_stay < @stays.size
      and every attempt in recipient.attempts { attempt.stay < @stays.size }
  }

pub fn Message.new(take origin: Origin, take first_stay: Stay) -> Message {
  claim result.origin == origin and result.stays == [first_stay] and result.notices.is_empty()
  claim result.recipients.is_empty() and result.details is none

  Message { origin, stays: [first_stay], recipients: Map() }
}

pub fn Message.add_stay(edit self, take stay: Stay) -> StayId {
  @stays.push(stay)
  @stays.size - 1
}

pub fn Message.add_notice(edit self, notice: MessageId) { @notices.push(notice) }

pub fn Message.set_details(edit self, take details: Details) { @details = Frozen.of(details) }

pub fn Message.set_recipients(edit self, take recipients: Map<Address, Recipient>) {
  proved require every _, recipient in recipients {
    recipient.first_stay < @stays.size
      and every attempt in recipient.attempts { attempt.stay < @stays.size }
  }

  @recipients = recipients
}

pub fn Attempt.sends_on(self) -> Bool { @result is :filtered | :forwarded }

// Returns the stay that lists this line under this number.
pub fn Message.stay_with(self, number: QueueNumber, line: LineId) -> StayId? {
  @stays.find_where(stay => stay.number == number and stay.lines.has(line))
}

pub fn Message.fate(self, recipient: Recipient) -> Fate {
  claim (result.outcome is :delivered) == ended_in_success(recipient.attempts)
  claim (result.outcome is :failed) == ended_in_failure(recipient.attempts)
  claim (result is :put_off)
    == (recipient.attempts.last() is some(last) and last.result is :deferred and last.is_rejection)
  claim if result.outcome is :unknown and result is not :put_off {
    (result is :dropped)
      == @stays[recipient.attempts.last()?.stay else recipient.first_stay].has_left
  }

  last = recipient.attempts.last() else return unfinished_fate(@stays[recipient.first_stay])
  match last.result {
    :delivered => :delivered
    :failed => if last.is_rejection { :rejected } else { :given_up }
    :blocked => :blocked
    :deferred if last.is_rejection => :put_off
    :deferred | :filtered | :forwarded => unfinished_fate(@stays[last.stay])
  }
}

fn unfinished_fate(stay: Stay) -> Fate {
  if stay.has_left { :dropped } else { :waiting }
}

pub fn Message.outcome(self) -> Outcome {
  // Rule 1: it's delivered exactly when the logs list its recipients, and each one's last attempt
  // succeeded. Postfix has no list, so it has to be done with all that it counted.
  claim (result is :delivered)
    == (@origin is not :not_logged
      and not @recipients.is_empty()
      and is_accounted_for(self)
      and every _, recipient in @recipients { ended_in_success(recipient.attempts) })

  // Rules 2 and 3: it has failed exactly when that's certain for some recipient. Anything else is
  // unknown.
  claim (result is :failed)
    == any _, recipient in @recipients { ended_in_failure(recipient.attempts) }

  // ---- These two only restate the two above, more weakly, as the harm that they rule out ----

  // Nobody is told that it arrived while there's a recipient to whom it was never handed over.
  claim if result is :delivered {
    every _, recipient in @recipients {
      recipient.attempts.any(attempt => attempt.result is :delivered)
    }
  }

  // Nobody is told that it's lost when no attempt has failed.
  claim if result is :failed {
    any _, recipient in @recipients {
      recipient.attempts.any(attempt => attempt.result is :failed | :blocked)
    }
  }

  if @recipients.any((_, recipient) => @fate(recipient).outcome is :failed) { return :failed }
  if @recipients.is_empty() or @may_have_others() { return :unknown }
  has_reached_all = @recipients.all((_, recipient) => @fate(recipient) is :delivered)
  if has_reached_all { :delivered } else { :unknown }
}

// An alias can hide a shortfall, so Postfix's count only settles it once every number has left.
pub fn Message.may_have_others(self) -> Bool {
  if @origin is :not_logged { return true }
  details = @details else return false
  details.shortfalls.any(shortfall => shortfall != 0) or @stays.any(stay => not stay.has_left)
}

spec fn is_accounted_for(found: Message) -> Bool {
  if found.details is some(details) {
    (every shortfall in details.shortfalls { shortfall == 0 })
      and every stay in found.stays { stay.has_left }
  }
}

// Returns how many recipients the logs count and don't name.
pub fn Message.unnamed_count(self) -> Size {
  // It's the largest shortfall under any number.
  claim if @details is some(details) {
    (every shortfall in details.shortfalls { (shortfall else 0) <= result })
      and (result == 0 or details.shortfalls.has(result))
  } else {
    result == 0
  }

  details = @details else return 0
  details.shortfalls.map(shortfall => shortfall else 0).max() else 0
}

// Returns how many recipients it has, named or not, if the logs say.
pub fn Message.total(self) -> Int? {
  if @origin is :not_logged or (@details is some(details) and details.shortfalls[0] is none) {
    return none
  }

  @recipients.size + @unnamed_count()
}

// A notice has no sender but the server.
pub fn Message.sender(self) -> read Address? {
  match @origin {
    :received(sender, _) => sender
    :notice(_) => none
    :postfix | :not_logged => @details?.sender
  }
}

// Returns how many recipients it was delivered to.
pub fn Message.reached_count(self) -> Int {
  claim result == @recipients.values().count(recipient => ended_in_success(recipient.attempts))

  @recipients.count((_, recipient) => @fate(recipient) is :delivered)
}

spec fn ended_in_success(attempts: [Attempt]) -> Bool {
  attempts.size > 0 and attempts[attempts.size - 1].result is :delivered
}

spec fn ended_in_failure(attempts: [Attempt]) -> Bool {
  attempts.last() is some(last) and last.result is :failed | :blocked
}
