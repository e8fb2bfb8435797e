// The warning about logs whose times overlap.
import ../samples { merged }
import ../screens { down, overlap_words, rows_after }

const deferred_for_may = """
  2027-01-04T09:00:00Z A received from=may@aunt.example to=ann@home.example subject=May
  2027-01-04T09:00:01Z A deferred to=ann@home.example
  """

const started_in_1970 = """
  1970-01-01T00:00:10Z A failed to=ann@home.example
  1970-01-01T00:00:11Z A removed
  1970-01-01T00:00:20Z A received from=joe@town.example to=ann@home.example subject=Joe
  2027-01-04T10:00:00Z A delivered to=ann@home.example
  2027-01-04T10:00:01Z A removed
  """

test "logs that overlap are warned of below the list and every history" {
  log = merged(each([deferred_for_may, started_in_1970], [started_in_1970, deferred_for_may]))
  message = down.repeat(each(0..3))
  keys = each("", "/nobody", "{message}\r", "{message}\rv", "{message}\r{down}\r")
  rows = rows_after(log, [keys])
  expect rows[rows.size - 2] == overlap_words
}

test "joining those logs, oldest first, gives the true outcomes and no warning" {
  rows = rows_after(merged(["{deferred_for_may}\n{started_in_1970}"]), [])
  expect rows[2..rows.size - 1] == [
    "✓ delivered  joe@town.example → ann@home.example",
    "  1 of 1     1970-01-01 00:00:20  Joe",
    "✗ failed     may@aunt.example → ann@home.example",
    "  0 of 1     2027-01-04 09:00:00  May",
  ]
}

test "logs that only meet within a second don't overlap, whatever their zones" {
  next = """
    2027-01-04T10:00:01+01:00 A delivered to=ann@home.example
    2027-01-04T10:00:02+01:00 A removed
    """
  rows = rows_after(merged([deferred_for_may, next]), [])
  expect rows[2..rows.size - 1]
    == ["✓ delivered  may@aunt.example → ann@home.example", "  1 of 1     2027-01-04 09:00:00  May"]
  expect rows_after(merged([deferred_for_may, next.replace("10:00:01", "10:00:00")]), [])
    .has(overlap_words)
}

test "both warnings are shown together" {
  rows = rows_after(merged([deferred_for_may, started_in_1970, "oops"]), [each("", "\r")])
  expect rows[rows.size - 3..rows.size - 1]
    == [overlap_words, "1 line couldn't be read, so a history may be incomplete."]
}

test "a narrow screen shows all of the warning" {
  expect rows_after(merged([deferred_for_may, started_in_1970]), [], (40, 30))
    .join(" ")
    .contains(overlap_words)
}
