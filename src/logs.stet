// Reads one log file into the lines that are about messages, and keeps the rest beside them.
import ./entry { Entry, Event, Problem, QueueNumber }
import ./own_layout
import ./postfix
import ./syslog

// A line as it was written, and where to find it. The first line of a file is number 1.
pub data Source { file: Frozen<Text>, number: Int, text: Text }

pub data Line { source: Source, entry: Entry }
pub data Unreadable { source: Source, problem: Problem }

pub data Logs {
  lines: List<Line> = [],
  others: List<Source> = [],  // Lines in Postfix's form that aren't about a message.
  unreadable: List<Unreadable> = [],
  has_overlap: Bool = false,  // Two files cover the same time, so the lines' order is in doubt.
}

pub fn Source.location(self) -> Text { "{@file.value}:{@number}" }

// Bytes that aren't UTF-8 are replaced, since an odd subject is no reason to lose a message.
// `now` is the time on this computer's clock, for lines that don't give their year.
pub fn read_file(name: Str, contents: [u8], now: Moment) -> Logs {
  // Each line that isn't blank is read, set aside or reported, once, with its own number and text.
  claim accounts_for(result, name, contents.utf8_lossy().trim_prefix("\u{feff}").lines())

  // A line's entry comes from its own text.
  claim every line in result.lines {
    any parse_line(own, _) returned parsed { own == line.source.text and parsed == line.entry }
  }

  text = contents.utf8_lossy()
  read_lines(name, text.trim_prefix("\u{feff}").lines(), now)
}

fn read_lines(name: Str, texts: [Str], now: Moment) -> Logs {
  claim accounts_for(result, name, texts)
  claim every line in result.lines {
    any parse_line(text, _) returned parsed { text == line.source.text and parsed == line.entry }
  }

  file = Frozen.of(Text(name))
  var logs = Logs {}
  for index, text in texts {
    if text.is_blank() { continue }
    source = Source { file, number: index + 1, text }
    parsed = parse_line(text, now) catch problem {
      logs.unreadable.push(Unreadable { source, problem })
      continue
    }

    match take parsed {
      some(about) => logs.lines.push(Line { source, entry: about })
      none => logs.others.push(source)
    }
  }

  logs
}

// Returns none for a line that isn't about a message.
fn parse_line(text: Str, now: Moment) -> Entry? {
  if postfix.has_form(text) { postfix.parse(text, now) } else { own_layout.parse(text) }
}

// Unless a line begins with a month's name, the computer's clock doesn't change how it's read.
pub proof fn clock_is_ignored(text: Str, now: Moment, later: Moment) {
  require syslog.split_time(text).0 is :rfc_3339(_)
  claim if reading(text, now) returns one and reading(text, later) returns other { one == other }
}

// Two lines in Postfix's form that differ only in their times, and whose times can be read, say the
// same thing.
pub proof fn time_is_ignored(one: Str, other: Str, now: Moment) {
  require postfix.has_form(one) and syslog.split_time(one).1 == syslog.split_time(other).1
  require reading(one, now).1 != :bad_time and reading(other, now).1 != :bad_time
  claim reading(one, now).1 == reading(other, now).1
  claim untimed(reading(one, now).0) == untimed(reading(other, now).0)
}

// Returns what a line says, or else why it's unreadable. It's only for the claims above.
fn reading(text: Str, now: Moment) -> (Entry?, Problem?) {
  (parse_line(text, now) catch problem { return (none, problem) }, none)
}

spec fn untimed(about: Entry?) -> (QueueNumber, Event, Bool)? {
  about.map(logged => (logged.queue, logged.event, logged.is_postfix))
}

spec fn accounts_for(logs: Logs, name: Str, texts: [Str]) -> Bool {
  logs.lines.size + logs.others.size + logs.unreadable.size
      == texts.count(text => not text.is_blank())
    and every index, text in texts {
      text.is_blank()
        or logs.lines.any(line => is_source(line.source, name, index, text))
        or logs.others.any(source => is_source(source, name, index, text))
        or logs.unreadable.any(line => is_source(line.source, name, index, text))
    }
}

spec fn is_source(source: Source, name: Str, index: Int, text: Str) -> Bool {
  source.file.value == name and source.number == index + 1 and source.text == text
}
