const ann = Address("ann@home")
const bob = Address("bob@home")

fn stay_under(number: Str) -> Stay { Stay { number: QueueNumber(number), lines: [] } }

fn Message.add_attempt(edit self, address: Address, attempt: Attempt) {
  @recipients.get_or_insert(address, Recipient {}).attempts.push(attempt)
}

// A message to Ann and Bob that has had these attempts, all in its first stay.
fn message_after(for_ann: [AttemptResult], for_bob: [AttemptResult]) -> Message {
  var message = Message.new(:received(Address("may@far"), ""), stay_under("A1"))
  message.set_recipients(Map.of_pairs([(ann, Recipient {}), (bob, Recipient {})]))
  for result in for_ann {
    message.add_attempt(ann, Attempt { line: 0, result, stay: 0 })
  }

  for result in for_bob {
    message.add_attempt(bob, Attempt { line: 0, result, stay: 0 })
  }

  message
}

fn Message.leave_queue(edit self, stay: StayId) { @stays[stay].has_left = true }

fn Message.fates(self) -> List<Fate> { @recipients.map((_, recipient) => @fate(recipient)) }

test "only each recipient's last attempt counts" {
  expect message_after([:deferred, :delivered], [:failed, :delivered]).outcome() == :delivered
  expect message_after([:delivered], [:delivered, :failed]).outcome() == :failed
  expect message_after([:delivered], [:delivered, :deferred]).outcome() == :unknown
}

test "a recipient who hasn't been tried keeps the outcome unknown" {
  message = message_after([:delivered], [])
  expect message.fates() == [:delivered, :waiting] and message.outcome() == :unknown
}

test "one failure is enough, even while another recipient waits" {
  message = message_after([:blocked], [:deferred])
  expect message.fates() == [:blocked, :waiting] and message.outcome() == :failed
}

test "leaving the queue is no outcome for those who were still waiting" {
  var message = message_after([:deferred], [])
  message.leave_queue(0)
  expect message.fates() == [:dropped, :dropped] and message.outcome() == :unknown
}

test "after the filter, it's the new number that has to leave" {
  var message = message_after([], [:delivered])
  renumbered = message.add_stay(stay_under("B2"))
  message.add_attempt(ann, Attempt { line: 0, result: :filtered, stay: renumbered })
  message.leave_queue(0)
  expect message.fates() == [:waiting, :delivered]
  message.leave_queue(renumbered)
  expect message.fates() == [:dropped, :delivered]
}

test "a message whose recipients were never listed isn't known to be delivered" {
  var message = Message.new(:not_logged, stay_under("A1"))
  expect message.outcome() == :unknown
  message.add_attempt(ann, Attempt { line: 0, result: :delivered, stay: 0 })
  expect message.fates() == [:delivered] and message.outcome() == :unknown
}
