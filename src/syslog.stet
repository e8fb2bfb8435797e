// The time that syslog begins a line with. It's RFC 3339, or else traditional, with no year and no
// zone: Jan  4 09:14:02
import time
import ./entry { Problem, Stamp, first_word }

const months: [Str; 12] = [
  "Jan", "Feb", "Mar", "Apr", "May", "Jun", "Jul", "Aug", "Sep", "Oct", "Nov", "Dec",
]

// No time zone is this far ahead of UTC, so a later time can't have been written yet.
const max_lead = 24h

// The words of a time, which may not be one that exists.
pub type WrittenTime = rfc_3339(Str) | traditional(month: time.Month, day: Str, clock: Str)

// Returns the time that a line begins with, and what follows it.
pub fn split_time(line: Str) -> (WrittenTime, Str) {
  // Only a month's name begins a traditional time.
  claim (result.0 is :traditional(_, _, _)) == months.has(first_word(line).0)

  (word, after_word) = first_word(line)
  month = months.find(word) else return (:rfc_3339(word), after_word)
  (day, after_day) = after_word.trim_start_chars(" ").cut(' ')
  (clock, rest) = first_word(after_day else "")
  (:traditional(month + 1, day, clock), rest)
}

// `now` is the time on this computer's clock.
pub fn WrittenTime.stamp(self, now: Moment) -> Stamp {
  // No line is ordered as if it came from the future, unless it gives its own year.
  claim if succeeds and self is :traditional(_, _, _) { result.moment <= now + 24h }

  // A traditional time is shown as it's ordered, year and all.
  claim if succeeds and self is :traditional(_, _, _) { result.shown == result.moment }

  match self {
    :rfc_3339(word) => entry.parse_time(word)
    :traditional(month, digits, clock) => {
      day = digits.parse_digits(10) else fail Problem.bad_time
      if digits.size > 2 { fail Problem.bad_time }
      date = time.Date.of(time.date(now).year, month, day) else fail Problem.bad_time
      shown = entry.parse_time("{date}T{clock}Z").shown
      Stamp { moment: last_occurrence(date, shown - date.start_of_day(), now), shown }
    }
  }
}

// Returns when this day of the year last came round. If December's lines were ordered by the
// current year, in January they'd follow the newer ones, and could join a stranger's history.
fn last_occurrence(date: time.Date, time_of_day: Duration, now: Moment) -> Moment {
  for years in [1, 0, -1] {
    moment = (date.plus_months(12 * years) else continue).start_of_day() + time_of_day
    if moment <= now + max_lead { return moment }
  }

  panic("the computer's clock says that there was no last year")
}
