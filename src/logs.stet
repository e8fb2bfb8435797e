// Turns log files into one sequence of lines, and keeps the rest beside it.
import ./entry { Entry, Event, Problem, QueueNumber }
import ./own_layout
import ./postfix
import ./syslog

// A line as it was written, and where to find it. The first line of a file is number 1.
pub data Source { file: Frozen<Text>, number: Int, text: Text }

pub data Line { source: Source, entry: Entry }
pub data Unreadable { source: Source, problem: Problem }

pub data Logs {
  lines: List<Line> = [],
  others: List<Source> = [],  // Lines in Postfix's form that aren't about a message.
  unreadable: List<Unreadable> = [],
  has_overlap: Bool = false,  // Two files cover the same time, so the lines' order is in doubt.
}

pub fn Source.location(self) -> Text { "{@file.value}:{@number}" }

// Bytes that aren't UTF-8 are replaced, since an odd subject is no reason to lose a message.
// `now` is the time on this computer's clock, for lines that don't give their year.
pub fn read_file(name: Str, contents: [u8], now: Moment) -> Logs {
  // Each line that isn't blank is read, set aside or reported, once, with its own number and text.
  claim accounts_for(result, name, contents.utf8_lossy().trim_prefix("\u{feff}").lines())

  // A line's entry comes from its own text.
  claim every line in result.lines {
    any parse_line(own, _) returned parsed { own == line.source.text and parsed == line.entry }
  }

  text = contents.utf8_lossy()
  read_lines(name, text.trim_prefix("\u{feff}").lines(), now)
}

fn read_lines(name: Str, texts: [Str], now: Moment) -> Logs {
  claim accounts_for(result, name, texts)
  claim every line in result.lines {
    any parse_line(text, _) returned parsed { text == line.source.text and parsed == line.entry }
  }

  file = Frozen.of(Text(name))
  var logs = Logs {}
  for index, text in texts {
    if text.is_blank() { continue }
    source = Source { file, number: index + 1, text }
    parsed = parse_line(text, now) catch problem {
      logs.unreadable.push(Unreadable { source, problem })
      continue
    }

    match take parsed {
      some(about) => logs.lines.push(Line { source, entry: about })
      none => logs.others.push(source)
    }
  }

  logs
}

// Returns none for a line that isn't about a message.
fn parse_line(text: Str, now: Moment) -> Entry? {
  if postfix.has_form(text) { postfix.parse(text, now) } else { own_layout.parse(text) }
}

// Unless a line begins with a month's name, the computer's clock doesn't change how it's read.
pub proof fn clock_is_ignored(text: Str, now: Moment, later: Moment) {
  require syslog.split_time(text).0 is :rfc_3339(_)
  claim if reading(text, now) returns one and reading(text, later) returns other { one == other }
}

// Two lines in Postfix's form that differ only in their times, and whose times can be read, say the
// same thing.
pub proof fn time_is_ignored(one: Str, other: Str, now: Moment) {
  require postfix.has_form(one) and syslog.split_time(one).1 == syslog.split_time(other).1
  require reading(one, now).1 != :bad_time and reading(other, now).1 != :bad_time
  claim reading(one, now).1 == reading(other, now).1
  claim untimed(reading(one, now).0) == untimed(reading(other, now).0)
}

// Returns what a line says, or else why it's unreadable. It's only for the claims above.
fn reading(text: Str, now: Moment) -> (Entry?, Problem?) {
  (parse_line(text, now) catch problem { return (none, problem) }, none)
}

spec fn untimed(about: Entry?) -> (QueueNumber, Event, Bool)? {
  about.map(logged => (logged.queue, logged.event, logged.is_postfix))
}

spec fn accounts_for(logs: Logs, name: Str, texts: [Str]) -> Bool {
  logs.lines.size + logs.others.size + logs.unreadable.size
      == texts.count(text => not text.is_blank())
    and every index, text in texts {
      text.is_blank()
        or logs.lines.any(line => is_source(line.source, name, index, text))
        or logs.others.any(source => is_source(source, name, index, text))
        or logs.unreadable.any(line => is_source(line.source, name, index, text))
    }
}

spec fn is_source(source: Source, name: Str, index: Int, text: Str) -> Bool {
  source.file.value == name and source.number == index + 1 and source.text == text
}

// Merges files by time. A file's own lines keep their order, even if its clock was set back. At a
// tie, the file that began earlier goes first, as a rotated log has to.
pub fn merge(take files: List<Logs>) -> Logs {
  // No line is lost or repeated, whether or not it could be read.
  claim every line: Line {
    result.lines.count_of(line) == files.sum(file => file.lines.count_of(line))
  }

  claim every line: Source {
    result.others.count_of(line) == files.sum(file => file.others.count_of(line))
  }

  claim every line: Unreadable {
    result.unreadable.count_of(line) == files.sum(file => file.unreadable.count_of(line))
  }

  claim every file in files { has_all_of(result, file) }

  // If no clock was set back, the lines are in the order of their true times, whatever their zones.
  claim if files.all(file => is_in_time_order(file.lines)) { is_in_time_order(result.lines) }

  // It reports an overlap exactly when each of two files has a line before one of the other's.
  claim result.has_overlap == has_two_that_overlap(files)

  has_overlap = any_overlap(files)
  files.sort_by(file => file.time_span())
  spec sorted = files
  var timed = List<(Moment, Line)>(), others = List<Source>(), unreadable = List<Unreadable>()
  for at, file in take files {
    invariant every line: Line {
      timed.count(pair => pair.1 == line) == sorted[..at].sum(done => done.lines.count_of(line))
    }

    invariant every line: Source {
      others.count_of(line) == sorted[..at].sum(done => done.others.count_of(line))
    }

    invariant every line: Unreadable {
      unreadable.count_of(line) == sorted[..at].sum(done => done.unreadable.count_of(line))
    }

    invariant if sorted.all(one => is_in_time_order(one.lines)) {
      every pair in timed { pair.0 == pair.1.entry.at.moment }
    }

    Logs { lines, others: set_aside, unreadable: reported, .. } = take file
    timed.append(with_rising_times(lines))
    others.append(set_aside)
    unreadable.append(reported)
  }

  timed.sort_by(((moment, _)) => moment)
  spec pairs = timed
  var lines = List<Line>()
  lines.reserve(timed.size)
  for at, (_, line) in take timed {
    invariant lines == pairs[..at].map(pair => pair.1)

    lines.push(line)
  }

  Logs { lines, others, unreadable, has_overlap }
}

pub spec fn has_all_of(merged: Logs, file: Logs) -> Bool {
  (every line in file.lines { merged.lines.has(line) })
    and (every line in file.others { merged.others.has(line) })
    and every line in file.unreadable { merged.unreadable.has(line) }
}

spec fn is_in_time_order(lines: [Line]) -> Bool {
  every at in 1..lines.size { lines[at - 1].entry.at.moment <= lines[at].entry.at.moment }
}

spec fn has_two_that_overlap(files: [Logs]) -> Bool {
  any at, one in files {
    any other in files[..at] { has_line_before(one, other) and has_line_before(other, one) }
  }
}

spec fn has_line_before(one: Logs, other: Logs) -> Bool {
  any early in one.lines {
    any late in other.lines { early.entry.at.moment < late.entry.at.moment }
  }
}

fn any_overlap(files: [Logs]) -> Bool {
  claim result == has_two_that_overlap(files)

  ranges = files.map(file => file.time_range())
  for at, range in ranges {
    if ranges[..at].any(other => ranges_overlap(range, other)) { return true }
  }

  false
}

data TimeRange { earliest: Moment, latest: Moment }

// If a clock was wrong, these needn't be the times of the first line and the last.
fn Logs.time_range(self) -> TimeRange? {
  times = @lines.map(line => line.entry.at.moment)
  TimeRange { earliest: try times.min(), latest: try times.max() }
}

fn ranges_overlap(one: TimeRange?, other: TimeRange?) -> Bool {
  one is some(a) and other is some(b) and a.earliest < b.latest and b.earliest < a.latest
}

fn Logs.time_span(self) -> (Moment, Moment) {
  if @lines.is_empty() { return (Moment.epoch(), Moment.epoch()) }
  (@lines[0].entry.at.moment, @lines[@lines.size - 1].entry.at.moment)
}

// Pairs each line with the latest time that's believed of its file so far.
fn with_rising_times(take lines: List<Line>) -> List<(Moment, Line)> {
  claim result.map(pair => pair.1) == lines
  claim every at, pair in result {
    own = believed_times(lines)[at]
    pair.0 == if at == 0 { own } else { max(result[at - 1].0, own) }
  }

  claim if is_in_time_order(lines) {
    every pair in result { pair.0 == pair.1.entry.at.moment }
  }

  believed = believed_times(lines)
  var timed = List<(Moment, Line)>()
  timed.reserve(lines.size)
  for at, line in take lines {
    own = believed[at]
    moment = if timed.last() is some((latest, _)) { max(latest, own) } else { own }
    timed.push((moment, line))
  }

  timed
}

// A line can't have been written after its file's last one. If it says so, it's given the next
// line's time, or it would hold the rest of its file back until after the next log.
fn believed_times(lines: [Line]) -> List<Moment> {
  claim result.size == lines.size
  claim if is_in_time_order(lines) {
    every at, line in lines { result[at] == line.entry.at.moment }
  }

  var times = lines.map(line => line.entry.at.moment)
  end = times.last() else return times
  if end < times[0] { return times }  // It may be the last line that's wrong.
  for at in reverse 0..times.size - 1 {
    if times[at] > end { times[at] = times[at + 1] }
  }

  times
}
