import time

const noon = "2027-01-05T12:00:00Z"

fn event_in(rest: Str) -> Event { parse("{noon} A1 {rest}").event }

fn addresses(written: [Str]) -> List<Address> { written.map(each_one => Address(each_one)) }

test "a line has a time, a queue number and an event" {
  line = parse("2027-01-05T09:14:02.5+01:00 \t4F2a1  removed ")
  expect line.queue == "4F2a1" and line.event is :removed
  expect line.at.moment == time.parse("2027-01-05T08:14:02.5Z")
  expect line.at.wall_clock() == "2027-01-05 09:14:02"
}

test "the earliest and latest times can be shown" {
  expect parse("0000-01-01T00:00:00Z A removed").at.wall_clock() == "0000-01-01 00:00:00"
  expect parse("9999-12-31T23:59:59+23:59 A removed").at.wall_clock() == "9999-12-31 23:59:59"
}

test "a time is shown as it was written, even where UTC has another date" {
  (written, offset) = each(
    ("2027-01-05T23:30:07", "-08:00"),
    ("2027-01-01T00:10:00", "+05:45"),
    ("2028-02-29T22:00:59", "-03:30"),
  )
  at = parse("{written}{offset} A removed").at
  expect at.wall_clock() == written.replace("T", " ")
  expect at.moment == time.parse("{written}{offset}")
}

// If two numbers were read as one, their messages would be mixed up.
test "a queue number keeps its whole length and its case" {
  number = each("4Pq7Zk1x2Yz9sW3b", "007", "9".repeat(100))
  expect "{parse("{noon} {number} removed").queue}" == number
  expect event_in("{each("filtered", "bounce")} to=ann as={number}").new_number() is some(given)
    and "{given}" == number
}

test "a received line gives the envelope" {
  expect event_in(`received from=may@far to=ann@home,bob@home subject="Hi there" size=9`)
    == :received(Envelope {
      sender: Address("may@far"),
      recipients: addresses(["ann@home", "bob@home"]),
      subject: "Hi there",
    })
}

test "each kind of attempt is read" {
  (word, answer) = each(
    ("delivered", Answer.delivered),
    ("deferred", Answer.deferred),
    ("failed", Answer.failed),
    ("blocked", Answer.blocked),
    ("filtered as=B2", Answer.filtered(QueueNumber("B2"))),
  )
  expect event_in("{word} reply=\"250 to=bob@home\" to=ann@home via=mx") == :status(Status {
    recipients: addresses(["ann@home"]),
    answer,
    via: "mx",
    reply: "250 to=bob@home",
  })
}

test "a bounce line gives the notice's number" {
  expect event_in("bounce as=C3 to=may@far") == :bounce(QueueNumber("C3"), addresses(["may@far"]))
}

// Returns the addresses in `to`, as each kind of line that has that field gives them.
fn recipients_in(to: Str) -> List<Address> {
  start = each("received from=may", "delivered", "failed", "filtered as=B2", "bounce as=C3")
  match event_in("{start} to=\"{to}\"") {
    :received(envelope) => envelope.recipients
    :status(status) => status.recipients
    :bounce(_, recipients) => recipients
    else => panic("it has no recipients")
  }
}

test "a line keeps all of its recipients, in order, however many it has" {
  written = List.filled_by(each(1, 2, 4, 1000), index => "cousin{index}@home")
  expect recipients_in(written.join(each(",", " , "))).map(found => "{found}") == written
}

test "an address that's listed again counts once, and hides no other" (
  first: u8,
  others: List<u8>,
) {
  written = ([first] + others).map(index => "cousin{index % 12}@home")
  var expected = List<Text>()
  for one in written { expected.push_unique(one) }
  expect recipients_in(written.join(",")).map(found => "{found}") == expected
}

test "a domain's case is ignored, and a mailbox's isn't" {
  expect event_in(`failed to="Ann@HOME, ann@Home,ann@home,root"`) is :status(status)
    and status.recipients == addresses(["Ann@home", "ann@home", "root"])
}

test "only what follows an address's last @ is its domain" {
  expect event_in("received from=Ann@Work@FAR to=Bob@Work@HOME") is :received(envelope)
    and envelope.sender == Address("Ann@Work@far")
    and envelope.recipients == addresses(["Bob@Work@home"])
}

test "any subject can be written in quotes" (subject: Text) {
  escaped = subject.replace(`\`, `\\`).replace(`"`, `\"`)
  expect event_in("received subject=\"{escaped}\" from=a to=b") is :received(envelope)
    and envelope.subject == subject
}

test "a backslash that escapes nothing is kept" {
  expect event_in(`failed to=ann reply="no user HOME\ann"`) is :status(status)
    and status.reply == `no user HOME\ann`
}

test "quotes change no text that has neither of the layout's escapes" (parts: List<Text>) {
  subject = parts.map(part => "{part.replace(`\`, "").replace(`"`, "")}.").join(`\`)
  expect event_in("received subject=\"{subject}\" from=a to=b") is :received(envelope)
    and envelope.subject == subject
}

type OtherField = tag | size | too | fro

test "fields outside the layout never change what a line says" (others: List<(OtherField, u8)>) {
  extra = others.map(((field, value)) => "{field.name}={value}").join(" ")
  (word, fields) = each(
    ("received", "from=may to=ann subject=hi"),
    ("delivered", "to=ann via=mx reply=ok"),
    ("filtered", "to=ann as=B2"),
    ("bounce", "to=may as=C3"),
    ("removed", ""),
  )
  expect event_in("{word} {extra} {fields} {extra}") == event_in("{word} {fields}")
}

test "a field of the layout can't have two values" {
  name = each("from", "to", "subject", "as", "via", "reply")
  expect event_in("received {name}=a {name}=b") fails :repeated_field(_)
}

test "a line outside the layout is refused with its reason" {
  expect parse("") fails :bad_time
  expect parse("Jan  5 09:14:02 A1 removed") fails :bad_time
  expect parse("2027-02-30T00:00:00Z A1 removed") fails :bad_time
  expect parse(noon) fails :bad_queue_number
  expect parse("{noon} A1: removed") fails :bad_queue_number
  expect event_in("") fails :unknown_event
  expect event_in("connect from far") fails :unknown_event
  expect event_in("removed {noon} B2 removed") fails :bad_field
  expect event_in("delivered to=ann bob via=mx") fails :bad_field
  expect event_in("delivered =ann") fails :bad_field
  expect event_in(`delivered to=ann reply="cut of`) fails :bad_field
  expect event_in(`delivered to=ann reply="a"b=c`) fails :bad_field
  expect event_in("delivered to=ann to=bob") fails :repeated_field("to")
  expect event_in("delivered to= via=mx") fails :missing_field("to")
  expect event_in("received to=ann") fails :missing_field("from")
  expect event_in("filtered to=ann") fails :missing_field("as")
  expect event_in("received from=may to=ann,") fails :bad_recipient
  expect event_in("filtered to=ann as=B-2") fails :bad_queue_number
  expect event_in("bounce to=may as=A1") fails :same_queue_number
}

test "no text after an event makes the parser panic" (rest: Text) {
  _ = event_in("{each("received from=", "filtered to=\"", "bounce ")}{rest}") catch _ { :removed }
}
