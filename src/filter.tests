import ./histories
import ./samples { log_of }

fn selected_by(filter: Filter) -> List<MessageId> {
  log = log_of([
    "A received from=May@far to=ann@home,bob@home subject=joe",
    "A failed to=bob@home",
    "B received from=joe@far to=ZOË@home",
    "B delivered to=ZOË@home",
    "C delivered to=may@far",
    "D removed",
  ])
  filter.select(histories.assemble(log.lines))
}

test "with no filter, every message is shown, even one with no addresses" {
  expect selected_by(Filter { address: each("", "  ") }) == [3, 2, 1, 0]
}

test "an address matches part of the sender or of any recipient, in any case" {
  expect selected_by(Filter { address: " mAY@ " }) == [2, 0]
  expect selected_by(Filter { address: "bob" }) == [0]
  expect selected_by(Filter { address: "zoë" }) == [1]
  expect selected_by(Filter { address: "@HOME" }) == [1, 0]
}

test "a pasted address matches, even with a no-break space or a separate accent" {
  expect selected_by(Filter { address: each("zoë@home\u{a0}", "zoe\u{308}@home") }) == [1]
}

test "an address isn't looked for in the subject, or across two addresses" {
  expect selected_by(Filter { address: "joe" }) == [1]
  expect selected_by(Filter { address: "home,bob" }).is_empty()
}

test "an outcome is the whole message's, and combines with an address" {
  expect selected_by(Filter { outcome: :unknown }) == [3, 2]
  expect selected_by(Filter { outcome: :delivered }) == [1]
  expect selected_by(Filter { address: "ann", outcome: :failed }) == [0]
  expect selected_by(Filter { address: "joe", outcome: :failed }).is_empty()
}

test "any part of any address finds its message, whatever the message's origin" {
  messages = histories.assemble(
    log_of([
      "A received from=May@Aunt.example to=one,two,three,Grandpa@old.example",
      "A delivered to=Alias@home.example",
      "A bounce as=N to=root,Postmaster@lake.example",
      "B deferred to=Leo@cousin.example",
    ]).lines
  )
  (address, id) = each(
    ("may@aunt.example", 0),
    ("grandpa@old.example", 0),
    ("alias@home.example", 0),
    ("postmaster@lake.example", 1),
    ("leo@cousin.example", 2),
  )
  for start in 0..address.size {
    for end in start + 1..=address.size {
      expect Filter { address: address[start..end].upper_ascii() }.select(messages).has(id)
    }
  }

  expect Filter { address }.select(messages) == [id]
}

test "a bounce notice is found by its own recipients, and not by the original's addresses" {
  log = log_of(["A received from=may to=ann", "A bounce as=N to=may", "A bounce as=M to=root"])
  (address, expected) = each(("may", [1, 0][..]), ("ann", [0][..]), ("root", [2][..]))
  expect Filter { address }.select(histories.assemble(log.lines)) == expected
}
