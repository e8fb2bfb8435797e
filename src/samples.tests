// Logs for the tests of several modules, and ways to read back their lines.
import ./entry { Entry, Problem }
import ./logs { Logs }
import ./merging

// The computer's clock, at noon UTC on 2 October 2027.
pub const today = Moment.from_seconds(1_822_478_400)

pub const january_8 = Moment.from_seconds(1_799_409_600)  // at noon UTC, in 2027

// Makes mail.log from lines that have no time. They're a second apart, from 09:00:00.
pub fn log_of(lines: [Str]) -> Logs {
  start = Moment.from_seconds(1_799_139_600)
  timed = List.filled_by(lines.size, index => "{start + 1s * index} {lines[index]}\n")
  logs.read_file("mail.log", timed.join(""), today)
}

// Makes mail.log from lines such as "09:00:00 smtp TEXT", as Postfix would write them.
pub fn postfix_log(short: Str) -> Logs {
  full = short.lines().map(line => {
    [time, program, text] = line.words_n(3) else panic("it has a time, a program and a text")
    "2027-01-04T{time}Z mail postfix/{program}[812]: {text}\n"
  })

  logs.read_file("mail.log", full.join(""), today)
}

// Makes 0.log, 1.log and so on from these texts, and merges them.
pub fn merged(texts: [Str], now: Moment = today) -> Logs {
  merging.merge(
    List.filled_by(texts.size, index => logs.read_file("{index}.log", texts[index], now))
  )
}

const example_bytes: [u8] = embed "../examples/mail.log"

pub fn example() -> Logs { logs.read_file("mail.log", example_bytes, today) }

pub const postfix_example: [u8] = embed "../examples/postfix.log"

pub const discarded_and_expired = """
  09:00:00 qmgr A1: from=<prizes@winner.example>, size=900, nrcpt=1 (queue active)
  09:00:01 smtp A1: to=<ann@home.example>, relay=127.0.0.1[127.0.0.1]:10024, dsn=2.7.0, status=sent (250 2.7.0 Ok, discarded, id=00900-02 - spam)
  09:00:01 qmgr A1: removed
  10:00:00 qmgr A1: from=<ann@home.example>, size=900, nrcpt=2 (queue active)
  10:00:01 lmtp A1: to=<bob@home.example>, relay=127.0.0.1[127.0.0.1]:24, dsn=2.0.0, status=sent (250 2.0.0 Saved)
  10:00:30 smtp A1: to=<leo@cousin.example>, relay=none, dsn=4.4.1, status=deferred (Connection refused)
  23:00:00 qmgr A1: from=<ann@home.example>, status=expired, returned to sender
  23:00:00 qmgr A1: removed
  """

pub fn locations(logs: Logs) -> List<Text> { logs.lines.map(line => line.source.location()) }

// What each line turned out to be, without its text.
pub fn readings(logs: Logs) -> (List<Entry>, List<Int>, List<(Int, Problem)>) {
  (
    logs.lines.map(line => line.entry),
    logs.others.map(source => source.number),
    logs.unreadable.map(line => (line.source.number, line.problem)),
  )
}
