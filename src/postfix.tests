import ./postfix_model { Step }
import ./samples { today }
import ./statuses { up_to_reply }

const noon = "2027-01-05T12:00:00Z"

fn entry_in(text: Str) -> Entry? { parse("{noon} mail postfix/smtp[812]: {text}", today) }

fn event_after_number(text: Str) -> Event {
  entry_in("A1: {text}")?.event else panic("it's about a message")
}

test "a line has the form if the second word after its time ends with a colon" {
  expect has_form("Jan  5 12:00:00 mail dovecot: hello")
  expect not has_form(each("Jan  5 12:00:00 A1 removed", "Jan  5 12:00:00 A1: removed", "Jan"))
  expect has_form(each("{noon} mail dovecot: hello", "{noon}\tmail.home  cron[1]:"))
  expect not has_form(each("{noon} A1 removed", "{noon} A1: removed", "{noon} mail : x", ""))
}

test "a line about a message has a time and a number" {
  program = each("postfix", "postfix/amavis/smtpd[820]", "postfix-out/smtp[1]")
  number = each("4F2A1", "ABCDEF", "4Pq7Zk1x2Yz9sW3b", "007")
  expect parse("2027-01-05T09:14:02.104211+01:00 mail {program}: {number}: removed ", today)
      is some(line)
    and "{line.queue}" == number
    and line.event is :removed
    and line.at.wall_clock() == "2027-01-05 09:14:02"
}

test "a line is about no message unless Postfix begins it with a number" {
  expect parse("{noon} postfix {each("opendkim[5]", "not-postfix")}: A1: removed", today) is none
  text = each(
    "",
    "connect from mx.aunt.example[192.0.2.7]",
    "warning: A1: removed",
    "Deleted: 1 message",
    "A-1: removed",
    "A1:removed",
    ": removed",
    "NOQUEUE: client=localhost[127.0.0.1]",
    "NOQUEUE: removed",
  )
  expect entry_in(text) is none
}

test "a line of this form is unreadable if its time is" {
  expect parse(
    "09:00:00 mail {each("postfix/qmgr[700]", "dovecot")}: A1: removed",
    today,
  ) fails :bad_time
}

test "client= and uid= begin a message" {
  expect event_after_number(each("client=mx[192.0.2.7]", "uid=1000 from=<ann>")) is :arrived
}

test "a message-id is kept as it was written" {
  expect event_after_number("message-id=<Lake@Aunt.example>") == :identified("<Lake@Aunt.example>")
}

test "a count gives the sender and the number of recipients" {
  (written, sender) = each(
    ("May@AUNT.example", "May@aunt.example"),
    ("", "<>"),
    (`"a\">, size=1, nrcpt=9 "@far`, `"a\">, size=1, nrcpt=9 "@far`),
  )
  expect event_after_number("from=<{written}>, size=900, nrcpt=12{each("", " (queue active)")}")
    == :counted(Address(sender), 12)
}

test "a status is an attempt via its relay" {
  (word, answer) = each(("sent", Answer.delivered), ("deferred", :deferred), ("bounced", :failed))
  fields = "relay=mx[192.0.2.7]:25, conn_use=2, delay=1.8, dsn=2.0.0"
  expect event_after_number("to=<Ann@HOME>, {fields}, status={word} (said: 250 (at last))")
    == :status(Status {
      recipients: [Address("Ann@home")],
      answer,
      via: "mx[192.0.2.7]:25",
      reply: "said: 250 (at last)",
    })
}

fn answer_from(relay: Str, ending: Str) -> Answer {
  :status(status) = event_after_number("to=<ann>, relay={relay}, dsn=2.0.0, status={ending}")
    else panic("it's a status")
  status.answer
}

test "the spam filter's reply says whether it passed a message on" {
  filter = each("127.0.0.1[127.0.0.1]:10024", "localhost[::1]:10024", "localhost[127.0.0.1]")
  (status, answer) = each(
    ("sent (250 from MTA([::1]): 250 Ok: queued as B2)", Answer.filtered(QueueNumber("B2"))),
    ("sent (250 Ok, discarded one, queued as B2)", :filtered(QueueNumber("B2"))),
    ("sent (250 2.7.0 Ok, discarded, id=00900-02 - spam)", :blocked),
    ("sent (250 queued as B2, then Ok, discarded)", :filtered(QueueNumber("B2"))),
    ("sent (250 queued as C3, then queued as B2)", :filtered(QueueNumber("B2"))),
    ("sent (250 queued as B2,)", :delivered),
    ("sent (250 Ok, no BOUNCE)", :delivered),
    ("sent (250 Ok, BOUNCE, saved)", :delivered),
    ("sent (250 2.0.0 Saved)", :delivered),
    ("sent (250 queued as B2 for later)", :delivered),
    ("sent (250 queued as usual)", :delivered),
    ("sent (250 queued as NOQUEUE)", :delivered),
    ("sent (forwarded as B2)", :delivered),
    ("deferred (451 Ok, discarded, queued as B2)", :deferred),
    ("bounced (550 queued as B2)", :failed),
  )
  expect answer_from(filter, status) == answer
}

// What a filter may say between the commas of its reply.
table Clause | text: Str {
  id         | "id=00900-01"
  partly     | "but 1 DISCARD"
  discarded  | "Ok, discarded"
  bounce     | "BOUNCE"
  no_number  | "queued as usual"
}

test "mail that the filter passes on or bounces is never delivered, whatever else it says" (
  earlier: List<Clause>,
  later: List<Clause>,
) {
  filter = each("127.0.0.1[127.0.0.1]:10024", "localhost[::1]:10024")
  start = "250 2.0.0{earlier.map(clause => ", {clause.text}").join("")}"
  end = later.map(clause => ", {clause.text}").join("")
  expect answer_from(filter, "sent ({start} from MTA([::1]): queued as B2{end})")
    == :filtered(QueueNumber("B2"))
  expect answer_from(filter, "sent ({start}{end}, BOUNCE)") is :blocked
}

test "only the local agent's own words forward a message" {
  expect answer_from("local", "sent (forwarded as B2)") == :forwarded(QueueNumber("B2"))
  reply = each("delivered to command: echo forwarded as B2", "queued as B2", "Ok, discarded")
  expect answer_from("local", "sent ({reply})") is :delivered
}

table Bait  | text: Str {
  queued    | "Ok: queued as B2"
  discarded | "Ok, discarded"
  bounce    | ", BOUNCE"
  forwarded | "forwarded as B2"
  relay     | ", relay=localhost[127.0.0.1]:10024"
  local     | ", relay=local"
  status    | ", status=sent ("
  recipient | "to=<bob>"
  alias     | ", orig_to=<bob>"
  count     | "from=<joe>, size=1, nrcpt=9"
  expiry    | ", status=expired"
  rejection | "reject: RCPT from mx[192.0.2.7]: 550 No; from=<joe> to=<bob>"
  notice    | "sender non-delivery notification: B2"
  line      | " postfix/qmgr[700]: B2: removed"
  closing   | `">)`
}

test "no words in another server's reply change what a line says" (baits: List<Bait>) {
  reply = baits.map(bait => bait.text).join("")
  relay = each("mx[192.0.2.7]:25", "local[127.0.0.10]:25", "127.0.0.1[2001:db8::1]:25", "none")
  (word, answer) = each(("sent", Answer.delivered), ("deferred", :deferred), ("bounced", :failed))
  expect event_after_number("to=<ann>, relay={relay}, status={word} ({reply})")
    == :status(Status { recipients: [Address("ann")], answer, via: relay, reply })
}

test "a notice's line gives its number, and names nobody" {
  expect event_after_number("sender non-delivery notification: 9D0E2")
    == :bounce(QueueNumber("9D0E2"), [])
}

test "a line that names its own number as the new one is unreadable" {
  text = each(
    "sender non-delivery notification: A1",
    "to=<ann>, relay=local, status=sent (forwarded as A1)",
  )
  expect entry_in("A1: {text}") fails :names_own_number
}

test "a mailbox in quotes can't stand in for a field" {
  odd = `"a>, relay=local"@far`
  expect event_after_number("to=<{odd}>, orig_to=<{odd}>, relay=mx, status=sent (ok)")
      is :status(status)
    and status.recipients == [Address(odd)]
    and status.orig_to?.value == Address(odd)
    and status.via == "mx"
}

test "a message's expiry is read" {
  expect event_after_number("from=<may>, status=expired{each("", ", returned to sender")}")
    is :expired
}

test "a rejection is final if its own code begins with 5" {
  (start, reply, is_final) = each(
    ("reject: RCPT from mx[192.0.2.7]", "550 5.1.1 <ann@home>: User unknown", true),
    ("reject: RCPT from 5.example[2001:db8::5]:5025", "450 4.2.0 <ann@home>: 550", false),
    ("reject: RCPT from mx[192.0.2.7]", "450 mx said: 550; from=<joe> to=<bob> proto=SMTP", false),
    ("milter-reject: END-OF-MESSAGE from mx[192.0.2.7]", "5.7.1 Spam message rejected", true),
    ("milter-reject: END-OF-MESSAGE from mx[192.0.2.7]", "4.7.1 Try again later", false),
  )
  text = "{start}: {reply}; from=<may@FAR> to=<ann@HOME> proto=ESMTP helo=<mx>"
  expected = Rejection {
    sender: Address("may@far"),
    recipient: Address("ann@home"),
    is_final,
    reply,
  }

  expect event_after_number(text) == :rejected(expected)
  expect entry_in("NOQUEUE: {text}")?.event == :turned_away(expected)
}

test "a check on the content has its code at the end, after the header that it quotes" {
  quoted = "header Subject: 450 prizes from mx[192.0.2.7]"
  fields = "from=<may> to=<ann>{each("", " proto=ESMTP helo=<mx>")}"
  expect event_after_number("reject: {quoted}; {fields}: 5.7.1 No") is :rejected(rejection)
    and rejection.is_final
    and rejection.reply == "5.7.1 No"
}

test "a rejection with no recipient gives the sender, but makes no message of its own" {
  text = "reject: DATA from mx[192.0.2.7]: 550 5.5.3 No; from=<may> proto=ESMTP helo=<mx>"
  expect event_after_number(text) is :rejected(rejection)
    and rejection.sender == Address("may")
    and rejection.recipient is none
  expect entry_in("NOQUEUE: {each(text, "reject: CONNECT from mx[192.0.2.7]: 554 No")}") is none
}

table Gap | text: Str {
  space   | " "
  comma   | ", "
}

table Mailbox | written: Str           | address: Str {
  plain       | "may@FAR"              | "may@far"
  null        | ""                     | "<>"
  spaced      | `"a> to=<bob> "@far`   | `"a> to=<bob> "@far`
  with_commas | `"a>, to=<bob>, "@far` | `"a>, to=<bob>, "@far`
}

test "a rejection is read in full, with commas or spaces between its fields" (
  gaps: [Gap; 3],
  sender: Mailbox,
  to: Mailbox?,
  is_final: Bool,
  baits: List<Bait>,
) {
  recipient = if to is some(mailbox) { "{gaps[0].text}to=<{mailbox.written}>" } else { "" }
  fields = "from=<{sender.written}>{recipient}{gaps[1].text}proto=ESMTP{gaps[2].text}helo=<mx>"
  own_words = "{if is_final { 550 } else { 450 }} No, thanks"
  quoting = "{own_words}; from=<joe>, to=<bob>, {baits.map(bait => bait.text).join("")}"
  (text, reply) = each(
    ("reject: RCPT from [2001:db8::9]:5123: {quoting}; {fields}", quoting),
    ("milter-reject: END-OF-MESSAGE from mx[192.0.2.7]: {quoting}; {fields}", quoting),
    ("reject: header Subject: Hello, Ann from mx[192.0.2.7]; {fields}: {own_words}", own_words),
  )
  expected = Rejection {
    sender: Address(sender.address),
    recipient: to.map(mailbox => Address(mailbox.address)),
    is_final,
    reply,
  }

  expect event_after_number(text) == :rejected(expected)
  expect entry_in("NOQUEUE: {text}")?.event == to.map(_ => Event.turned_away(expected))
}

test "anything else after the number is only a remark" {
  text = each(
    "",
    "removed later",
    "host mx said: 451 to=<ann>, relay=local, status=sent (ok)",
    "hold: header X: client=x",
    "resent-message-id=<lake@aunt.example>",
    "reject_warning: RCPT from mx[192.0.2.7]: 550 No; from=<may> to=<ann> proto=ESMTP",
    "sender delay notification: B2",
    "sender non-delivery notification: unknown",
    "from=<may>, size=900",
    "from=<may>, size=900, nrcpt=-1",
    "from=<may>, size=900, nrcpt=99999999999999999999",
    "to=<ann>, relay=mx, status=deliverable (250 ok)",
    "to=<ann>, relay=mx, status=sent (250 Ok: queued as 7B",
    "to=<ann, relay=mx, status=sent (250 <ann> ok)",
    `to=<"ann>, relay=mx, status=deferred (451 ">, relay=mx, status=sent (ok))`,
  )
  expect event_after_number(text) is :remark
}

table Relay | name: Str                    | is_this_machine: Bool {
  local     | "local"                      | true
  filter    | "127.0.0.1[127.0.0.1]:10024" | true
  filter_v6 | "localhost[::1]:10024"       | true
  far       | "mx[192.0.2.7]:25"           | false
  unreached | "none"                       | false
}

test "a status that another line runs into is unreadable, wherever Postfix's own words were cut" (
  to: Mailbox,
  orig_to: Mailbox?,
  relay: Relay,
  next: Step,
) {
  start = up_to_reply(to.written, orig_to?.written, relay.name)
  own_words = start[..start.size - 1]
    + if relay.is_this_machine { `(sent to "a b" (ok))` } else { "" }
  text = each(next.text(), "B2: {start}250 ok)")
  second = "{each(noon, "Jan  5 12:00:00")} mail postfix-out/local[3]: {text}"
  for size in "to=".size..=own_words.size {
    expect is_unreadable("A1: {own_words[..size]}{second}")
  }
}

fn is_unreadable(text: Str) -> Bool {
  _ = entry_in(text) catch _ { return true }
  false
}

const second_start = "mx postfix/smtpd[9]: C3: "

test "no words in another server's reply make a line unreadable, even if it's cut off" (
  baits: List<Bait>,
) {
  to = each("ann", `"a, status=b (, relay=local"@far`, "a, relay=local,@far")
  start = up_to_reply(to, each(none, some(to)), each(Relay.far, :unreached).name)
  expect not is_unreadable("A1: {start}{baits.map(bait => bait.text).join("")}{second_start}ok")
}

test "nor do any in a quoted address" (relay: Relay) {
  odd = `"\" ` + second_start + each(`"@far`, `"`)
  expect event_after_number("{up_to_reply(odd, odd, relay.name)}250 <{odd}> Saved)")
      is :status(status)
    and status.recipients == [Address(odd)]
    and status.answer is :delivered
}

test "a second line is known by one of Postfix's programs and a number" {
  (words, is_second) = each(
    (second_start, true),
    ("postfix:\tABC: x)", true),
    (`"` + second_start + `")`, true),
    ("mx postfix/smtpd[9]: warning: x)", false),
    ("mx postfix/smtpd[9]: C3:x)", false),
    ("mx postfix/smtpd[9] C3: x)", false),
    ("mx not-postfix[9]: C3: x)", false),
  )
  expect is_unreadable("A1: {up_to_reply("ann", none, "local")}{words}") == is_second
  expect not is_unreadable("A1: {each("message-id=<", "from=<may>, si", "")}{words}")
}
