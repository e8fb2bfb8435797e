// Reads one line of a log that Postfix writes to: TIME HOST PROGRAM: TEXT
import ./entry { Address, Answer, Entry, Event, Problem, QueueNumber, Rejection, Stamp, Status }
import ./syslog
import ./words { first_word }

// Postfix writes this in place of a number before it has accepted a message.
const no_number = "NOQUEUE"

// No event in the program's own layout ends with a colon, so no line has both forms.
pub fn has_form(line: Str) -> Bool {
  (program, _) = first_word(first_word(syslog.split_time(line).1).1)
  program.size > 1 and program.ends_with(":")
}

// Returns none for a line that isn't about a message.
pub fn parse(line: Str, now: Moment) -> Entry? {
  (written, after_time) = syslog.split_time(line)
  parse_rest(written.stamp(now), after_time)
}

// Reads what follows the time: HOST PROGRAM: TEXT
fn parse_rest(at: Stamp, after_time: Str) -> Entry? {
  (word, after_word) = try after_program(first_word(after_time).1)
  rest = after_word.trim_end()
  if word == no_number {
    rejection = try rejection_in(rest)
    if rejection.recipient is none { return none }
    return Entry { at, queue: QueueNumber(word), event: :turned_away(rejection), is_postfix: true }
  }

  queue = try number_in(word)
  if rest.starts_with("to=") and runs_together(after_word) { fail Problem.runs_together }
  event = event_in(rest)
  if event.new_number() == queue { fail Problem.names_own_number }
  Entry { at, queue, event, is_postfix: event is not :removed }
}

// Reads `PROGRAM: WORD: ` if that's one of Postfix's programs, and returns WORD and what follows.
fn after_program(text: Str) -> (Str, Str)? {
  (program, rest) = first_word(text)
  if not program.starts_with("postfix") or not program.ends_with(":") { return none }
  (word, after_word) = rest.trim_start().cut(':')
  (word, try (try after_word).strip_prefix(" "))
}

// Words such as `warning` stand in the same place as a number.
fn number_in(word: Str) -> QueueNumber? {
  is_ordinary_word =
    word.bytes.any(byte => byte is 'a'..='z') and not word.bytes.any(byte => byte.is_digit())
  if is_ordinary_word or word == no_number { none } else { QueueNumber.of(word) }
}

fn event_in(text: Str) -> Event {
  // A line that reports a status is that status or a remark, whatever else it has in it.
  claim if text.starts_with("to=") {
    result == if status_in(text) is some(status) { Event.status(status) } else { :remark }
  }

  if text.starts_with("to=") { return :status(status_in(text) else return :remark) }
  if text == "removed" { return :removed }
  if text.starts_with("client=") or text.starts_with("uid=") { return :arrived }
  if text.strip_prefix("message-id=") is some(id) { return :identified(id) }
  if text.starts_with("from=") { return count_or_expiry_in(text) else :remark }
  if rejection_in(text) is some(rejection) { return :rejected(rejection) }
  notice = text.strip_prefix("sender non-delivery notification: ") else return :remark
  :bounce(number_in(notice) else return :remark, [])
}

// from=<…>, size=…, nrcpt=N (queue active)
// from=<…>, status=expired, returned to sender
fn count_or_expiry_in(text: Str) -> Event? {
  (sender, fields) = try address_after("from=", text)
  if fields.starts_with(", status=expired") { return :expired }
  if not fields.starts_with(", size=") { return none }
  (digits, _) = first_word(try field(fields, ", nrcpt="))
  :counted(sender, try Size.of(try digits.parse_digits(10)))
}

// reject: STAGE from CLIENT: REPLY; from=<…> to=<…> proto=… helo=<…>
// postscreen puts commas between those fields too.
fn rejection_in(text: Str) -> Rejection? {
  body = try text.trim_prefix("milter-").strip_prefix("reject: ")

  // The reply may quote another server, so only the last such fields are Postfix's own.
  (head, some(_)) = body.cut_last_text("; from=<") else return none
  (sender, after_sender) = try address_after("from=", body[head.size + "; ".size..])
  to = address_after(" to=", after_sender.trim_prefix(","))

  // A check on the content quotes the header or the line instead, and has its reply at the end.
  is_about_content = first_word(body).0 is "header" | "body" | "mime-error"
  reply = (if is_about_content { to?.1 else after_sender } else { head }).cut_text(": ").1 else ""
  Rejection { sender, recipient: to?.0, is_final: reply.starts_with("5"), reply }
}

// ---- Statuses ----

// HEAD, status=WORD (REST
// The parts that a line doesn't get as far as are empty.
data StatusParts { head: Str, word: Str, rest: Str }

// The reply is set apart first, so that none of its words can be taken for a field.
fn split_status(text: Str) -> StatusParts {
  (head, tail) = text.cut_text(", status=")
  (word, rest) = (tail else "").cut_text(" (")
  StatusParts { head, word, rest: rest else "" }
}

// `fields` are those that follow a status's addresses, since an address may hold `, relay=`.
fn relay_in(fields: Str) -> Str { field(fields, ", relay=") else "" }

// to=<…>, orig_to=<…>, relay=…, …, status=WORD (REPLY)
fn status_in(text: Str) -> Status? {
  // Whom it's for and where it went come from before the status, and so from before the reply.
  claim if result is some(status) {
    address_after("to=", text.cut_text(", status=").0) is some((to, after_to))
      and status.recipients == [to]
      and status.orig_to?.value == address_after(", orig_to=", after_to)?.0
      and status.via
        == (field(address_after(", orig_to=", after_to)?.1 else after_to, ", relay=") else "")
  }

  // If that's another server, the answer is Postfix's own word, whatever the reply says.
  claim if result is some(status) and not is_this_machine(status.via) {
    word = (text.cut_text(", status=").1 else "").cut_text(" (").0
    match status.answer {
      :delivered => word == "sent"
      :deferred => word == "deferred"
      :failed => word == "bounced"
      else => false
    }
  }

  parts = split_status(text)
  reply = try parts.rest.strip_suffix(")")
  (to, after_to) = try address_after("to=", parts.head)
  orig_to = address_after(", orig_to=", after_to)
  relay = relay_in(orig_to?.1 else after_to)
  answer = try answer_for(parts.word, relay, reply)
  Status {
    recipients: [to],
    answer,
    via: relay,
    reply,
    orig_to: orig_to.map(found => Frozen.of(found.0)),
  }
}

spec fn is_this_machine(relay: Str) -> Bool {
  address = relay.cut_last('[').1 else ""
  relay == "local" or address.starts_with("127.0.0.1]") or address.starts_with("::1]")
}

fn answer_for(word: Str, relay: Str, reply: Str) -> Answer? {
  match word {
    "sent" => answer_when_sent(relay, reply)
    "deferred" => :deferred
    "bounced" => :failed
    else => none
  }
}

// Only this machine's own replies are believed.
fn answer_when_sent(relay: Str, reply: Str) -> Answer {
  if relay == "local" and reply.strip_prefix("forwarded as ") is some(word) {
    return :forwarded(number_in(word) else return :delivered)
  }

  if not is_loopback(relay) { return :delivered }
  if new_number_in(reply) is some(number) { return :filtered(number) }
  if reply.contains("Ok, discarded") or reply.ends_with(", BOUNCE") { :blocked } else { :delivered }
}

// Finds the last `queued as NEW` that ends the reply, or has a comma and more words after it.
fn new_number_in(reply: Str) -> QueueNumber? {
  clauses = reply.split(',').list()
  for at, clause in reverse clauses {
    if clauses[at + 1..] is [last] and last.is_blank() { continue }
    word = clause.cut_last_text("queued as ").1 else continue
    return number_in(word) else continue
  }

  none
}

// A relay is written as NAME[ADDRESS]:PORT.
fn is_loopback(relay: Str) -> Bool {
  (_, some(address)) = relay.cut_last('[') else return false
  address.starts_with("127.0.0.1]") or address.starts_with("::1]")
}

// ---- Lines that run together ----

// Returns whether a second line begins inside this `to=` line. A stranger may have chosen the words
// in a quoted address or in another server's reply, so those don't count.
fn runs_together(text: Str) -> Bool {
  if not text.contains("postfix") { return false }  // This is usual, and much quicker.
  plain = without_quoted_mailboxes(text)
  parts = split_status(plain)
  if has_line_start(parts.head) or has_line_start(parts.word) { return true }

  // `status_in` finds the relay by reading the addresses before it. A damaged line's addresses may
  // not be readable, so this only skips to the last `>`.
  relay = relay_in(parts.head.cut_last('>').1 else parts.head)
  (relay == "local" or is_loopback(relay)) and has_line_start(parts.rest)
}

// Looks for PROGRAM: NUMBER: at each word.
fn has_line_start(text: Str) -> Bool {
  var rest = text
  while not rest.is_empty() {
    if after_program(rest) is some((word, _))
        and (word == no_number or number_in(word) is not none) {
      return true
    }

    rest = first_word(rest).1
  }

  false
}

// Quotes that don't end where a mailbox does are left in, since they may span two lines.
fn without_quoted_mailboxes(text: Str) -> Text {
  var plain = "", rest = text
  while rest.cut('<') is (before, some(inside)) {
    plain.add("{before}<")
    end = end_of_quotes(inside) else 0
    rest = if inside.get(end) is some('@' | '>') { inside[end..] } else { inside }
  }

  plain + rest
}

// ---- Fields and addresses ----

// Returns what's between this label and the next comma.
fn field(fields: Str, label: Str) -> Str? { (try fields.cut_text(label).1).cut(',').0 }

// Reads a label and an address in angle brackets, and returns the address and what follows it.
fn address_after(label: Str, text: Str) -> (Address, Str)? {
  inside = try (try text.strip_prefix(label)).strip_prefix("<")
  start = try end_of_quotes(inside)
  end = start + (try inside[start..].find('>'))
  (entry.address(if end == 0 { "<>" } else { inside[..end] }), inside[end + 1..])
}

// A mailbox that's in quotes may hold anything, even a `>`. Returns 0 if there are no quotes.
fn end_of_quotes(text: Str) -> Size? {
  if not text.starts_with(`"`) { return 0 }
  var at = 1
  while text.get(at) is some(byte) {
    if byte == '"' { return at + 1 }
    at += if byte == '\\' { 2 } else { 1 }
  }

  none
}
