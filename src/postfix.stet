// Reads one line of a log that Postfix writes to: TIME HOST PROGRAM: TEXT
import ./entry { Entry, Event, QueueNumber, first_word }

// Postfix writes this in place of a number before it has accepted a message.
const no_number = "NOQUEUE"

// No event in the program's own layout ends with a colon, so no line has both forms.
pub fn has_form(line: Str) -> Bool {
  (program, _) = first_word(first_word(first_word(line).1).1)
  program.size > 1 and program.ends_with(":")
}

// Returns none for a line that isn't about a message.
pub fn parse(line: Str) -> Entry? {
  (time_word, after_time) = first_word(line)
  (program, text) = first_word(first_word(after_time).1)
  at = entry.parse_time(time_word)
  if not program.starts_with("postfix") { return none }
  (word, after_word) = text.trim_start().cut(':')
  rest = (try (try after_word).strip_prefix(" ")).trim_end()
  queue = try number_in(word)
  event = event_in(rest)
  Entry { at, queue, event, is_postfix: event is not :removed }
}

// Words such as `warning` stand in the same place as a number.
fn number_in(word: Str) -> QueueNumber? {
  is_ordinary_word =
    word.bytes.any(byte => byte is 'a'..='z') and not word.bytes.any(byte => byte.is_digit())
  if is_ordinary_word or word == no_number { none } else { QueueNumber.of(word) }
}

fn event_in(text: Str) -> Event {
  if text == "removed" { return :removed }
  if text.starts_with("client=") or text.starts_with("uid=") { return :arrived }
  :remark
}
