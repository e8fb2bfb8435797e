// Turns log files into one sequence of lines, and keeps the lines that can't be read beside it.
import ./entry { Entry, Problem }

// A line as it was written, and where to find it. The first line of a file is number 1.
pub data Source { file: Frozen<Text>, number: Int, text: Text }

pub data Line { source: Source, entry: Entry }
pub data Unreadable { source: Source, problem: Problem }
pub data Logs { lines: List<Line> = [], unreadable: List<Unreadable> = [] }

pub fn Source.location(self) -> Text { "{@file.value}:{@number}" }

// Bytes that aren't UTF-8 are replaced, since an odd subject is no reason to lose a message.
pub fn read_file(name: Str, contents: [u8]) -> Logs {
  text = contents.utf8_lossy()
  read_lines(name, text.trim_prefix("\u{feff}").lines())
}

fn read_lines(name: Str, texts: [Str]) -> Logs {
  // Each line that isn't blank is either read or reported.
  claim result.lines.size + result.unreadable.size == texts.count(text => not text.is_blank())

  file = Frozen.of(Text(name))
  var logs = Logs {}
  for index, text in texts {
    if text.is_blank() { continue }
    source = Source { file, number: index + 1, text }
    parsed = entry.parse(text) catch problem {
      logs.unreadable.push(Unreadable { source, problem })
      continue
    }

    logs.lines.push(Line { source, entry: parsed })
  }

  logs
}

// Merges files by time. A file's own lines keep their order, even if its clock was set back. At a
// tie, the file that began earlier goes first, as a rotated log has to.
pub fn merge(take files: List<Logs>) -> Logs {
  files.sort_by(file => file.time_span())
  var timed = List<(Moment, Line)>(), unreadable = List<Unreadable>()
  for file in take files {
    Logs { lines, unreadable: others } = take file
    timed.append(with_rising_times(lines))
    unreadable.append(others)
  }

  timed.sort_by(((moment, _)) => moment)
  var lines = List<Line>()
  for (_, line) in take timed { lines.push(line) }
  Logs { lines, unreadable }
}

fn Logs.time_span(self) -> (Moment, Moment) {
  if @lines.is_empty() { return (Moment.epoch(), Moment.epoch()) }
  (@lines[0].entry.at.moment, @lines[@lines.size - 1].entry.at.moment)
}

// Pairs each line with the latest time that its file has shown so far.
fn with_rising_times(take lines: List<Line>) -> List<(Moment, Line)> {
  var timed = List<(Moment, Line)>()
  for line in take lines {
    own = line.entry.at.moment
    moment = if timed.last() is some((latest, _)) { max(latest, own) } else { own }
    timed.push((moment, line))
  }

  timed
}
