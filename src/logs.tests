// A file with a line for each of these seconds.
fn file_at(name: Str, seconds: [Int]) -> Logs {
  read_file(name, seconds.map(second => "{Moment.from_seconds(second)} A1 removed\n").join(""))
}

fn locations(logs: Logs) -> List<Text> { logs.lines.map(line => line.source.location()) }

test "a line that can't be read is kept with its place, and the rest are still read" {
  logs = read_file("a", "oops\r\n \r\n2027-01-05T12:00:00Z A1 removed\r\n2027-01-05T12:00:01Z A")
  expect locations(logs) == ["a:3"]
  expect logs.unreadable.map(line => (line.source.location(), line.problem))
    == [("a:1", :bad_time), ("a:4", :unknown_event)]
}

test "a byte-order mark or a byte that isn't UTF-8 loses no line" {
  start = "\u{feff}2027-01-05T12:00:00Z A1 received from=a to=b subject=caf"
  expect read_file("a", concat([start.bytes, [0xe9]])).lines is [line]
    and line.entry.event is :received(envelope)
    and envelope.subject == "caf\u{fffd}"
}

test "rotated files can be named in any order, even if they meet within a second" {
  merged = merge([file_at("new", [5, 6]), file_at("short", [5]), file_at("old", [4, 5])])
  expect locations(merged) == ["old:1", "old:2", "short:1", "new:1", "new:2"]
}

test "files that cover the same time are interleaved" {
  merged = merge([file_at("b", [2, 4]), file_at("empty", []), file_at("a", [1, 3])])
  expect locations(merged) == ["a:1", "b:1", "a:2", "b:2"]
}

test "a clock that was set back doesn't reorder a file" {
  merged = merge([file_at("a", [50, 1, 51]), file_at("b", [20])])
  expect locations(merged) == ["b:1", "a:1", "a:2", "a:3"]
}

test "merging keeps each file's lines, in their order" (files: List<List<u8>>) {
  read_files = List.filled_by(files.size, i => file_at("{i}", files[i].map(second => Int(second))))
  merged = merge(read_files)
  for index, file in read_files {
    expect merged.lines.filter(line => line.source.file.value == "{index}") == file.lines
  }
}

test "merging keeps the unreadable lines of every file" {
  merged = merge([read_file("a", "x"), read_file("b", "y\nz")])
  expect merged.unreadable.map(line => line.source.location()) == ["a:1", "b:1", "b:2"]
}
