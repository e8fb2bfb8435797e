// Merges several files' lines into one sequence, and notices if their times overlap.
import ./logs { Line, Logs, Source, Unreadable }

// Merges files by time. A file's own lines keep their order, even if its clock was set back. At a
// tie, the file that began earlier goes first, as a rotated log has to.
pub fn merge(take files: List<Logs>) -> Logs {
  // No line is lost or repeated, whether or not it could be read.
  claim every line: Line {
    result.lines.count_of(line) == files.sum(file => file.lines.count_of(line))
  }

  claim every line: Source {
    result.others.count_of(line) == files.sum(file => file.others.count_of(line))
  }

  claim every line: Unreadable {
    result.unreadable.count_of(line) == files.sum(file => file.unreadable.count_of(line))
  }

  // This only restates those three, in the form that `load` claims.
  claim every file in files { has_all_of(result, file) }

  // If no clock was set back, the lines are in the order of their true times, whatever their zones.
  claim if files.all(file => is_in_time_order(file.lines)) { is_in_time_order(result.lines) }

  // It reports an overlap exactly when each of two files has a line before one of the other's.
  claim result.has_overlap == has_two_that_overlap(files)

  has_overlap = any_overlap(files)
  files.sort_by(file => first_and_last_times(file.lines))
  spec sorted = files
  var timed = List<(Moment, Line)>(), others = List<Source>(), unreadable = List<Unreadable>()
  for at, file in take files {
    invariant every line: Line {
      timed.count(pair => pair.1 == line) == sorted[..at].sum(done => done.lines.count_of(line))
    }

    invariant every line: Source {
      others.count_of(line) == sorted[..at].sum(done => done.others.count_of(line))
    }

    invariant every line: Unreadable {
      unreadable.count_of(line) == sorted[..at].sum(done => done.unreadable.count_of(line))
    }

    invariant if sorted.all(one => is_in_time_order(one.lines)) {
      every pair in timed { pair.0 == pair.1.entry.at.moment }
    }

    Logs { lines, others: set_aside, unreadable: reported, .. } = take file
    timed.append(with_rising_times(lines))
    others.append(set_aside)
    unreadable.append(reported)
  }

  timed.sort_by(((moment, _)) => moment)
  spec pairs = timed
  var lines = List<Line>()
  lines.reserve(timed.size)
  for at, (_, line) in take timed {
    invariant lines == pairs[..at].map(pair => pair.1)

    lines.push(line)
  }

  Logs { lines, others, unreadable, has_overlap }
}

pub spec fn has_all_of(merged: Logs, file: Logs) -> Bool {
  (every line in file.lines { merged.lines.has(line) })
    and (every line in file.others { merged.others.has(line) })
    and every line in file.unreadable { merged.unreadable.has(line) }
}

// ---- Overlap ----

spec fn has_two_that_overlap(files: [Logs]) -> Bool {
  any at, one in files {
    any other in files[..at] { has_line_before(one, other) and has_line_before(other, one) }
  }
}

spec fn has_line_before(one: Logs, other: Logs) -> Bool {
  any early in one.lines {
    any late in other.lines { early.entry.at.moment < late.entry.at.moment }
  }
}

fn any_overlap(files: [Logs]) -> Bool {
  claim result == has_two_that_overlap(files)

  ranges = files.map(file => earliest_and_latest(file.lines))
  for at, range in ranges {
    if ranges[..at].any(other => ranges_overlap(range, other)) { return true }
  }

  false
}

data TimeRange { earliest: Moment, latest: Moment }

// If a clock was wrong, these needn't be the times of the first line and the last.
fn earliest_and_latest(lines: [Line]) -> TimeRange? {
  times = lines.map(line => line.entry.at.moment)
  TimeRange { earliest: try times.min(), latest: try times.max() }
}

fn ranges_overlap(one: TimeRange?, other: TimeRange?) -> Bool {
  one is some(a) and other is some(b) and a.earliest < b.latest and b.earliest < a.latest
}

// ---- The order of the lines ----

spec fn is_in_time_order(lines: [Line]) -> Bool {
  every at in 1..lines.size { lines[at - 1].entry.at.moment <= lines[at].entry.at.moment }
}

// Files are put in this order to break ties. It doesn't matter where one with no lines goes.
fn first_and_last_times(lines: [Line]) -> (Moment, Moment) {
  if lines.is_empty() { return (Moment.epoch(), Moment.epoch()) }
  (lines[0].entry.at.moment, lines[lines.size - 1].entry.at.moment)
}

// Pairs each line with the latest time that's believed of its file so far.
fn with_rising_times(take lines: List<Line>) -> List<(Moment, Line)> {
  claim result.map(pair => pair.1) == lines
  claim every at, pair in result {
    own = believed_times(lines)[at]
    pair.0 == if at == 0 { own } else { max(result[at - 1].0, own) }
  }

  claim if is_in_time_order(lines) {
    every pair in result { pair.0 == pair.1.entry.at.moment }
  }

  believed = believed_times(lines)
  var timed = List<(Moment, Line)>()
  timed.reserve(lines.size)
  for at, line in take lines {
    own = believed[at]
    moment = if timed.last() is some((latest, _)) { max(latest, own) } else { own }
    timed.push((moment, line))
  }

  timed
}

// A line can't have been written after its file's last one. If it says so, it's given the next
// line's time, or it would hold the rest of its file back until after the next log.
fn believed_times(lines: [Line]) -> List<Moment> {
  claim result.size == lines.size
  claim if is_in_time_order(lines) {
    every at, line in lines { result[at] == line.entry.at.moment }
  }

  var times = lines.map(line => line.entry.at.moment)
  end = times.last() else return times
  if end < times[0] { return times }  // It may be the last line that's wrong.
  for at in reverse 0..times.size - 1 {
    if times[at] > end { times[at] = times[at + 1] }
  }

  times
}
