import time
import ./histories
import ./logs { read_file }
import ./samples { locations, readings, today }

// A file with a line for each of these seconds.
fn file_at(name: Str, seconds: [Int]) -> Logs {
  read_file(
    name,
    seconds.map(second => "{Moment.from_seconds(second)} A1 removed\n").join(""),
    today,
  )
}

test "rotated files can be named in any order, even if they meet within a second" {
  merged = merge([file_at("new", [5, 6]), file_at("short", [5]), file_at("old", [4, 5])])
  expect locations(merged) == ["old:1", "old:2", "short:1", "new:1", "new:2"]
}

test "files that cover the same time are interleaved" {
  merged = merge([file_at("b", [2, 4]), file_at("empty", []), file_at("a", [1, 3])])
  expect locations(merged) == ["a:1", "b:1", "a:2", "b:2"]
}

test "a clock that was set back doesn't reorder a file" {
  merged = merge([file_at("a", [50, 1, 51]), file_at("b", [20])])
  expect locations(merged) == ["b:1", "a:1", "a:2", "a:3"]
}

test "a line that's dated far ahead doesn't give its file's deliveries to the next one's mail" {
  rotated = """
    2027-01-05T09:00:00Z A received from=joe to=ann
    2037-01-05T09:00:01Z A deferred to=ann
    2027-01-05T09:00:02Z A delivered to=ann
    2027-01-05T09:00:03Z A removed
    """
  current = "2027-01-06T09:00:00Z A received from=may to=ann"
  merged = merge([read_file("mail.log", current, today), read_file("mail.log.1", rotated, today)])
  expect histories.assemble(merged.lines).map(found => found.outcome()) == [:delivered, :unknown]
}

test "merging keeps each file's lines, in their order" (files: List<List<u8>>) {
  read_files = List.filled_by(files.size, i => file_at("{i}", files[i].map(second => Int(second))))
  merged = merge(read_files)
  for index, file in read_files {
    expect merged.lines.filter(line => line.source.file.value == "{index}") == file.lines
  }
}

test "merging keeps the unreadable lines of every file" {
  merged = merge([read_file("a", "x", today), read_file("b", "y\nz", today)])
  expect merged.unreadable.map(line => line.source.location()) == ["a:1", "b:1", "b:2"]
}

test "lines that aren't about a message are kept apart, and make no files overlap" {
  imap = """
    1970-01-01T00:00:01Z mail dovecot: imap-login: Login
    1970-01-01T00:00:09Z mail postfix/smtpd[812]: connect from far
    """
  mail = "1970-01-01T00:00:05Z mail postfix/qmgr[700]: A1: removed\n1970-01-01T00:00:06Z mail cron:"
  merged = merge([read_file("a", imap, today), read_file("b", mail, today)])
  expect merged.others.map(source => source.location()) == ["a:1", "a:2", "b:2"]
  expect locations(merged) == ["b:1"] and merged.unreadable.is_empty() and not merged.has_overlap
}

// How long ago a line was dated. A server that's east of UTC dates its latest ones ahead.
type HoursAgo = Int where -14 <= it <= 363 * 24

test "the last year's logs are merged and shown as if they had their years, on any day" (
  days_later: u16,
  files: List<List<(HoursAgo, Bool)>>,
) {
  now = today + 24h * Int(days_later)
  var with_years = List<Logs>(), mixed = List<Logs>()
  for index, file in files.first_items(4) {
    var full = "", short = ""
    for (hours, is_traditional) in file {
      at = now - 1h * hours
      date = time.date(at)
      written = "{time.month_names[date.month - 1][..3]} {date.day} {time.format(at)[11..19]}"
      rest = "mail postfix/qmgr[700]: A1: removed\n"
      full.add("{at} {rest}")
      short.add(if is_traditional { "{written} {rest}" } else { "{at} {rest}" })
    }

    with_years.push(read_file("{index}", full, now))
    mixed.push(read_file("{index}", short, now))
  }

  (expected, found) = (merge(with_years), merge(mixed))
  expect locations(found) == locations(expected) and found.has_overlap == expected.has_overlap
  expect readings(found) == readings(expected)
}

test "files in different zones are merged by the true time" {
  east = read_file(
    "east",
    "2027-01-05T14:00:00+05:00 A removed\n2027-01-05T14:00:02+05:00 A removed",
    today,
  )
  west = read_file(
    "west",
    "2027-01-05T01:00:01-08:00 A removed\n2027-01-05T01:00:03-08:00 A removed",
    today,
  )
  expect locations(merge(each([east, west], [west, east])))
    == ["east:1", "west:1", "east:2", "west:2"]
}

test "a log that's rotated as summer time ends goes before the next one" {
  // Its first line looks the later on the wall clock, and its last ties with the next one's first.
  before = read_file(
    "old",
    "2027-10-31T02:50:00+02:00 A removed\n2027-10-31T02:10:00+01:00 A removed",
    today,
  )
  after = read_file(
    "new",
    "2027-10-31T02:10:00+01:00 A removed\n2027-10-31T02:20:00+01:00 A removed",
    today,
  )
  expect locations(merge(each([before, after], [after, before])))
    == ["old:1", "old:2", "new:1", "new:2"]
}

test "of two files that begin together, the one that truly ends first goes first" {
  short =
    read_file("short", "2027-01-05T09:00:00Z A removed\n2027-01-05T14:00:01+05:00 A removed", today)
  long = read_file("long", "2027-01-05T09:00:00Z A removed\n2027-01-05T09:00:02Z A removed", today)
  expect locations(merge(each([short, long], [long, short])))
    == ["short:1", "long:1", "short:2", "long:2"]
}

table Zone | hours: Int | suffix: Str {
  west     | -8         | "-08:00"
  utc      | 0          | "Z"
  east     | 5          | "+05:00"
}

type Second = Int where 0 <= it <= 5  // With so few, there are many ties.

fn zoned_line(second: Second, zone: Zone) -> Text {
  "2027-01-05T{(12 + zone.hours).zero_pad(2)}:00:0{second}{zone.suffix} A1 removed\n"
}

fn zoned_file(name: Str, times: [(Second, Zone)]) -> Logs {
  read_file(name, times.map(((second, zone)) => zoned_line(second, zone)).join(""), today)
}

test "any files are merged as the notes say, whatever their zones" (
  files: List<List<(Second, Zone)>>,
) {
  // A line's turn is set by the latest time that's believed of its file so far, then by when the
  // file begins and ends, and only then by the order in which it was named.
  var turns = List<(Int, Int, Int, Int, Int)>(), read_files = List<Logs>()
  for index, file in files {
    read_files.push(zoned_file("{index}", file))
    seconds = file.map(line => Int(line.0))
    for at in 0..seconds.size {
      (first, last) = (seconds[0], seconds[seconds.size - 1])
      limit = if first <= last { last } else { Int.max_value() }
      own = seconds[at..].first_where(second => second <= limit) else panic("the last is believed")
      so_far = seconds[..at].filter(second => second <= limit) + [own]
      latest = so_far.max() else panic("it has this line")
      turns.push((latest, first, last, index, at + 1))
    }
  }

  expect locations(merge(read_files)) == turns.sorted().map(turn => "{turn.3}:{turn.4}")
}

// The time at which a line was written, unless the clock was wrong.
type Dated = rightly | ahead(u8) | behind(u8)

fn Dated.second(self, written_at: Int) -> Int {
  match self {
    :rightly => written_at
    :ahead(seconds) => 1_000_000 + Int(seconds)
    :behind(seconds) => -1 - Int(seconds)
  }
}

test "rotated logs are joined as cat would, if each begins and ends on time" (
  middles: List<List<Dated>>,
) {
  var rotated = List<Logs>(), start = 0
  for index, middle in middles {
    dates = [Dated.rightly] + middle + [Dated.rightly]
    rotated.push(file_at("{index}", List.filled_by(dates.size, at => dates[at].second(start + at))))
    start += dates.size - 1  // The next file begins in this one's last second.
  }

  expect locations(merge(each(rotated, rotated.reversed()))) == rotated.flat_map(locations)
}

test "a time that's far out doesn't move the other lines of logs that cover the same time" (
  middle: List<(Dated, Dated)>,
) {
  on_time = [(Dated.rightly, Dated.rightly)]
  dates = on_time + middle + on_time
  even = List.filled_by(dates.size, at => dates[at].0.second(2 * at))
  odd = List.filled_by(dates.size, at => dates[at].1.second(2 * at + 1))
  merged = merge([file_at("odd", odd), file_at("even", even)])
  seconds = merged.lines.map(line => line.entry.at.moment.seconds())
  expect seconds.filter(second => 0 <= second < 2 * dates.size).is_sorted()
}

test "files overlap by their lines' own times, whatever their zones, and are otherwise kept whole" (
  drawn: List<List<(Second, Zone)>>,
) {
  // With more files or lines than this, nearly every draw would overlap.
  files = drawn.first_items(each(2, 4)).map(file => copy file.first_items(3))
  var read_files = List<Logs>(), has_overlap = false
  for index, file in files {
    read_files.push(zoned_file("{index}", file))
    for other in files[..index] {
      is_before = file.any(early => other.any(late => early.0 < late.0))
      is_after = file.any(late => other.any(early => early.0 < late.0))
      if is_before and is_after { has_overlap = true }
    }
  }

  merged = merge(read_files)
  expect merged.has_overlap == has_overlap

  // One file's lines never go among another's without a warning.
  var turns = merged.lines.map(line => line.source.file.value)
  turns.dedup()
  expect merged.has_overlap or turns.size == files.count(file => not file.is_empty())
}
