// The time that syslog begins a line with. It's RFC 3339, or else traditional, with no year and no
// zone: Jan  4 09:14:02
import time
import ./entry { Problem, Stamp }
import ./words { first_word }

const months: [Str; 12] = [
  "Jan", "Feb", "Mar", "Apr", "May", "Jun", "Jul", "Aug", "Sep", "Oct", "Nov", "Dec",
]

// No time zone is this far ahead of UTC, so a later time can't have been written yet.
const max_lead = 24h

// The words of a time, which may not be one that exists.
pub type WrittenTime = rfc_3339(Str) | traditional(month: time.Month, day: Str, clock: Str)

// Returns the time that a line begins with, and what follows it.
pub fn split_time(line: Str) -> (WrittenTime, Str) {
  // Only a month's name begins a traditional time.
  claim (result.0 is :traditional(_, _, _)) == months.has(first_word(line).0)

  (word, after_word) = first_word(line)
  month = months.find(word) else return (:rfc_3339(word), after_word)
  (day, after_day) = after_word.trim_start_chars(" ").cut(' ')
  (clock, rest) = first_word(after_day else "")
  (:traditional(month + 1, day, clock), rest)
}

// `now` is the time on this computer's clock.
pub fn WrittenTime.stamp(self, now: Moment) -> Stamp {
  // No line is ordered as if it came from the future, unless it gives its own year.
  claim if succeeds and self is :traditional(_, _, _) { result.moment <= now + 24h }

  // A traditional time is shown as it's ordered, year and all.
  claim if succeeds and self is :traditional(_, _, _) { result.shown == result.moment }

  match self {
    :rfc_3339(word) => parse_rfc_3339(word)
    :traditional(month, digits, clock) => {
      day = digits.parse_digits(10) else fail Problem.bad_time
      if digits.size > 2 { fail Problem.bad_time }
      moment = last_occurrence(month, day, clock, now)
      Stamp { moment, shown: moment }
    }
  }
}

// This is the only kind of time that the program's own layout has.
pub fn parse_rfc_3339(word: Str) -> Stamp {
  (timestamp, offset) = time.Timestamp.parse_zoned(word) catch _ { fail Problem.bad_time }
  moment = timestamp.moment()
  Stamp { moment, shown: moment + 1m * offset }
}

// Returns when this time last came round. It may be next year already, on a server east of UTC.
fn last_occurrence(month: time.Month, day: Int, clock: Str, now: Moment) -> Moment {
  this_year = time.date(now).year
  for years_ahead in [1, 0, -1] {
    date = time.Date.of(this_year + years_ahead, month, day) else continue
    if date.start_of_day() > now + max_lead { continue }  // This saves reading the time of day.
    moment = parse_rfc_3339("{date}T{clock}Z").moment
    if moment <= now + max_lead { return moment }
  }

  fail Problem.bad_time
}
