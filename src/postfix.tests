const noon = "2027-01-05T12:00:00Z"

fn entry_in(text: Str) -> Entry? { parse("{noon} mail postfix/smtp[812]: {text}") }

fn event_after_number(text: Str) -> Event {
  entry_in("A1: {text}")?.event else panic("it's about a message")
}

test "a line has the form if its third word ends with a colon" {
  expect has_form(each("{noon} mail dovecot: hello", "{noon}\tmail.home  cron[1]:"))
  expect not has_form(each("{noon} A1 removed", "{noon} A1: removed", "{noon} mail : x", ""))
}

test "a line about a message has a time and a number" {
  program = each("postfix", "postfix/amavis/smtpd[820]", "postfix-out/smtp[1]")
  number = each("4F2A1", "ABCDEF", "4Pq7Zk1x2Yz9sW3b", "007")
  expect parse("2027-01-05T09:14:02.104211+01:00 mail {program}: {number}: removed ") is some(line)
    and "{line.queue}" == number
    and line.event is :removed
    and line.at.wall_clock() == "2027-01-05 09:14:02"
}

test "a line is about no message unless Postfix begins it with a number" {
  expect parse("{noon} postfix {each("opendkim[5]", "not-postfix")}: A1: removed") is none
  text = each(
    "",
    "connect from mx.aunt.example[192.0.2.7]",
    "warning: A1: removed",
    "Deleted: 1 message",
    "A-1: removed",
    "A1:removed",
    ": removed",
    "NOQUEUE: client=localhost[127.0.0.1]",
    "NOQUEUE: removed",
  )
  expect entry_in(text) is none
}

test "a line of this form is unreadable if its time is" {
  expect parse("09:00:00 mail {each("postfix/qmgr[700]", "dovecot")}: A1: removed") fails :bad_time
}

test "client= and uid= begin a message" {
  expect event_after_number(each("client=mx[192.0.2.7]", "uid=1000 from=<ann>")) is :arrived
}

test "anything else after the number is only a remark" {
  text = each("", "removed later", "host mx said: 451 client=x", "hold: header X: removed")
  expect event_after_number(text) is :remark
}
