import ./samples { today }

fn stamp_of(line: Str, now: Moment = today) -> Stamp { split_time(line).0.stamp(now) }

fn moment(written: Str) -> Moment { time.parse(written) else panic("it's RFC 3339") }

test "a traditional time is in UTC, however its day is padded" {
  day = each("  4", " 4", " 04", "     04")
  (fraction, micros) = each(("", 0), (".5", 500_000), (".310876", 310_876))
  at = stamp_of("Sep{day} 09:14:02{fraction} mail cron: hello")
  expect at.moment == moment("2027-09-04T09:14:02Z") + 1us * micros
  expect at.wall_clock() == "2027-09-04 09:14:02"
}

test "each month has its name, and ends on its last day" {
  month = each(1..=12)
  name = time.month_names[month - 1][..3]
  last = [31, 28, 31, 30, 31, 30, 31, 31, 30, 31, 30, 31][month - 1]
  expect stamp_of("{name} {last} 23:59:59").wall_clock()
    == "{if month < 10 { 2027 } else { 2026 }}-{month.zero_pad(2)}-{last} 23:59:59"
  expect stamp_of("{name} {last + 1} 00:00:00") fails :bad_time
}

test "the years are the same on either side of midnight at New Year" {
  now = moment(each("2027-12-31T23:59:59.999999Z", "2027-12-31T19:00:00-05:00"))
  expect stamp_of("Jan  1 00:00:00", now).wall_clock() == "2028-01-01 00:00:00"
  expect stamp_of("Dec 31 23:59:59", now).wall_clock() == "2027-12-31 23:59:59"
}

test "a time is in the latest year in which it exists and is at most a day ahead" {
  (now, line, expected) = each(
    ("2027-10-02T12:00:00Z", "Oct  3 12:00:00", "2027-10-03 12:00:00"),
    ("2027-10-02T12:00:00Z", "Oct  3 12:00:01", "2026-10-03 12:00:01"),
    ("2027-01-08T12:00:00Z", "Jan  9 12:00:00", "2027-01-09 12:00:00"),
    ("2027-01-08T12:00:00Z", "Jan  9 12:00:01", "2026-01-09 12:00:01"),
    ("2027-01-08T00:00:00Z", "Jan  9 00:00:00", "2027-01-09 00:00:00"),
    ("2027-01-08T12:00:00Z", "Dec 31 23:59:59", "2026-12-31 23:59:59"),
    ("2028-03-01T12:00:00Z", "Feb 29 09:00:00", "2028-02-29 09:00:00"),
    ("2028-10-02T00:00:00Z", "Feb 29 09:00:00", "2028-02-29 09:00:00"),
    ("2029-01-08T12:00:00Z", "Feb 29 09:00:00", "2028-02-29 09:00:00"),
    // It's already next year on a server that's east of UTC.
    ("2027-12-31T20:00:00Z", "Jan  1 09:00:00", "2028-01-01 09:00:00"),
  )
  at = stamp_of(line, moment(now))
  expect at.moment == moment("{expected.replace(" ", "T")}Z") and at.wall_clock() == expected
}

test "February 29 is unreadable unless it came round this year or last" {
  now = moment(
    each(
      "2027-01-08T12:00:00Z",
      "2028-01-01T00:00:00Z",
      "2028-01-08T12:00:00Z",
      "2030-01-01T00:00:00Z",
    )
  )
  expect stamp_of("Feb 29 09:00:00", now) fails :bad_time
}

test "a traditional time can't be written in any other way" {
  month = each("sep", "SEP", "Sept", "September", "Mai", "09")
  expect stamp_of("{month}  4 09:00:00") fails :bad_time
}

test "nor can its day" {
  day = each("4", "\t4", " 0", " 00", " 004", " +4", " -4", " 4th", " 4 2027", " ٤", "")
  expect stamp_of("Sep{day} 09:00:00") fails :bad_time
}

test "nor can its time of day" {
  clock = each(
    "24:00:00",
    "09:60:00",
    "09:00:60",
    "9:00:00",
    "09:00",
    "09:00:00.",
    "09:00:00,5",
    "09:00:00Z",
    "09:00:00+01:00",
    "",
  )
  expect stamp_of("Sep  4 {clock} mail cron: hello") fails :bad_time
}

test "a leap second is read as it is in RFC 3339" {
  expect stamp_of("Jun 30 23:59:60") == stamp_of("2027-06-30T23:59:60Z")
  expect stamp_of("Jun 29 23:59:60") fails :bad_time
}
