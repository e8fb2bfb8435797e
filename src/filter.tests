import ./histories
import ./samples { log_of }

fn selected_by(filter: Filter) -> List<MessageId> {
  log = log_of([
    "A received from=May@far to=ann@home,bob@home subject=joe",
    "A failed to=bob@home",
    "B received from=joe@far to=ZOË@home",
    "B delivered to=ZOË@home",
    "C delivered to=may@far",
    "D removed",
  ])
  filter.select(histories.assemble(log.lines))
}

test "with no filter, every message is shown, even one with no addresses" {
  expect selected_by(Filter { address: each("", "  ") }) == [3, 2, 1, 0]
}

test "an address matches part of the sender or of any recipient, in any case" {
  expect selected_by(Filter { address: " mAY@ " }) == [2, 0]
  expect selected_by(Filter { address: "bob" }) == [0]
  expect selected_by(Filter { address: "zoë" }) == [1]
  expect selected_by(Filter { address: "@HOME" }) == [1, 0]
}

test "an address isn't looked for in the subject, or across two addresses" {
  expect selected_by(Filter { address: "joe" }) == [1]
  expect selected_by(Filter { address: "home,bob" }).is_empty()
}

test "an outcome is the whole message's, and combines with an address" {
  expect selected_by(Filter { outcome: :unknown }) == [3, 2]
  expect selected_by(Filter { outcome: :delivered }) == [1]
  expect selected_by(Filter { address: "ann", outcome: :failed }) == [0]
  expect selected_by(Filter { address: "joe", outcome: :failed }).is_empty()
}
