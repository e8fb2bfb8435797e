// Writes Postfix's status lines for the tests, from after the queue number.

// What came of trying someone.
pub data Response { relay: Text, word: Text = "sent", reply: Text = "250 ok" }

pub fn queued_as(number: Str) -> Response {
  Response { relay: "localhost[::1]:10024", reply: "250 Ok: queued as {number}" }
}

pub fn forwarded_as(number: Str) -> Response {
  Response { relay: "local", reply: "forwarded as {number}" }
}

// Returns the line as far as the parenthesis that opens its reply.
pub fn up_to_reply(to: Str, orig_to: Str?, relay: Str, word: Str = "sent") -> Text {
  original = if orig_to is some(address) { "orig_to=<{address}>, " } else { "" }
  "to=<{to}>, {original}relay={relay}, dsn=2.0.0, status={word} ("
}

pub fn status_line(to: Str, orig_to: Str?, response: Response) -> Text {
  "{up_to_reply(to, orig_to, response.relay, response.word)}{response.reply})"
}

pub fn passed(to: Str, number: Str) -> Text { status_line(to, none, queued_as(number)) }

pub fn forwarded(to: Str, orig_to: Str, number: Str) -> Text {
  status_line(to, orig_to, forwarded_as(number))
}
