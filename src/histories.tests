import ./message { Outcome }
import ./samples { log_of }

fn messages_in(lines: [Str]) -> List<Message> {
  log = log_of(lines)
  expect log.unreadable.is_empty()
  assemble(log.lines)
}

fn outcomes(messages: [Message]) -> List<Outcome> { messages.map(each_one => each_one.outcome()) }

// The lines of each of a message's stays.
fn lines_of(found: Message) -> List<List<LineId>> { found.stays.map(stay => stay.lines) }

test "interleaved lines are joined by queue number" {
  messages = messages_in([
    "A received from=may to=ann,bob",
    "B received from=joe to=ann",
    "A delivered to=ann",
    "B deferred to=ann",
    "A delivered to=bob",
  ])
  expect messages.map(lines_of) == [[[0, 2, 4]], [[1, 3]]]
  expect outcomes(messages) == [:delivered, :unknown]
}

test "a number that's reused after its message has left starts a new history" {
  messages = messages_in([
    "A received from=may to=ann",
    "A failed to=ann",
    "A removed",
    "A received from=joe to=ann",
    "A delivered to=ann",
    "A removed",
    "A delivered to=ann",
  ])
  expect messages.map(lines_of) == [[[0, 1, 2]], [[3, 4, 5]], [[6]]]
  expect outcomes(messages) == [:failed, :delivered, :unknown]
}

test "if the removed line is missing, the earlier message gets no credit from the later one" {
  messages = messages_in([
    "A received from=may to=ann",
    "A deferred to=ann",
    "A received from=joe to=ann",
    "A delivered to=ann",
    "A removed",
  ])
  expect outcomes(messages) == [:unknown, :delivered]
}

test "a history goes on through the spam filter, while its first number is used again" {
  messages = messages_in([
    "A received from=may to=ann",
    "A filtered to=ann as=B",
    "A removed",
    "A received from=joe to=ann",
    "B delivered to=ann",
  ])
  expect messages.map(lines_of) == [[[0, 1, 2], [1, 4]], [[3]]]
  expect outcomes(messages) == [:delivered, :unknown]
}

test "passing the spam filter isn't delivery" {
  messages = messages_in(["A received from=may to=ann", "A filtered to=ann as=B", "A removed"])
  expect outcomes(messages) == [:unknown]
}

test "the filter may split a message, and give it a number that it had before" {
  messages = messages_in([
    "A received from=may to=ann,bob",
    "A filtered to=ann as=B",
    "A filtered to=bob as=C",
    "A removed",
    "B delivered to=ann",
    "C filtered to=bob as=A",
    "C removed",
    "A delivered to=bob",
  ])
  expect messages.map(lines_of) == [[[0, 1, 2, 3], [1, 4], [2, 5, 6], [5, 7]]]
  expect outcomes(messages) == [:delivered]
}

test "a bounce notice is a message of its own, and its delivery isn't the original's" {
  messages = messages_in([
    "C received from=joe to=bob",
    "C removed",
    "A received from=may to=ann",
    "A failed to=ann",
    "A bounce as=C to=may",
    "A removed",
    "C delivered to=may",
  ])
  expect outcomes(messages) == [:failed, :failed, :delivered]
  expect messages[1].notices == [2] and messages[2].origin == :notice(1)
}

// What follows is a slow model, written from the spec's words. It keeps no queue: it finds each
// line's message by reading the log backward. It calls nothing of the program's.

type Number = a | b | c  // With only three, they're often reused.
type Word = delivered | deferred | failed | blocked
data Step { number: Number, act: Act }
type Act = receive(Group) | try_to(Word, Group) | renumber(Number, Group) | notify(Number) | remove

table Group | to: Str {
  ann       | "ann"
  bob       | "bob"
  both      | "ann,bob"
}

fn Step.text(self) -> Text {
  rest = match @act {
    :receive(group) => "received from=may to={group.to}"
    :try_to(word, group) => "{word.name} to={group.to}"
    :renumber(next, group) => "filtered as={next.name} to={group.to}"
    :notify(next) => "bounce as={next.name} to=ann"
    :remove => "removed"
  }

  "{@number.name} {rest}"
}

fn Step.gives(self, number: Number) -> Bool {
  @act is :renumber(next, _) | :notify(next) and next == number
}

fn Step.names(self, person: Str) -> Bool {
  @act is :receive(group) | :try_to(_, group) | :renumber(_, group) and group.to.contains(person)
}

// A use of a queue number is known by the step at which it began.
data Use { step: Int, number: Number }

fn use_at(steps: [Step], at: Int) -> Use {
  number = steps[at].number
  var first = at
  for earlier in reverse 0..at {
    if steps[first].act is :receive(_) { break }
    if steps[earlier].gives(number) { return Use { step: earlier, number } }
    if steps[earlier].number != number { continue }
    if steps[earlier].act is :remove { break }
    first = earlier
  }

  Use { step: first, number }
}

// A message is known by its first use of a number.
fn message_of(steps: [Step], start: Use) -> Use {
  step = steps[start.step]
  is_renumbered = step.act is :renumber(_, _) and step.gives(start.number)
  if is_renumbered { message_of(steps, use_at(steps, start.step)) } else { start }
}

fn steps_of(steps: [Step], first: Use) -> List<Int> {
  List
    .filled_by(steps.size, at => Int(at))
    .filter(at => message_of(steps, use_at(steps, at)) == first)
}

// Returns none for someone who isn't a recipient.
fn model_fate(steps: [Step], first: Use, person: Str) -> Outcome? {
  var holder = first
  if steps_of(steps, first).last_where(at => steps[at].names(person)) is some(last) {
    match steps[last].act {
      :try_to(:delivered, _) => return :delivered
      :try_to(:failed | :blocked, _) => return :failed
      :renumber(next, _) => holder = Use { step: last, number: next }
      else => holder = use_at(steps, last)
    }
  } else if not (steps[first.step].gives(first.number) and person == "ann") {
    return none
  }

  has_left =
    steps_of(steps, first).any(at => steps[at].act is :remove and use_at(steps, at) == holder)
  if has_left { :failed } else { :unknown }
}

fn model_outcome(steps: [Step], first: Use) -> Outcome {
  fates = ["ann", "bob"].filter_map(person => model_fate(steps, first, person))
  is_start_logged = steps[first.step].act is :receive(_) or steps[first.step].gives(first.number)
  if fates.has(:failed) { return :failed }
  if is_start_logged and not fates.has(:unknown) { :delivered } else { :unknown }
}

test "any log gives the model's histories and outcomes" (drawn: List<Step>) {
  // The parser refuses a line that gives a message its own number.
  steps = drawn.first_items(60).filter(step => not step.gives(step.number))
  var firsts = List<Use>()
  for at, step in steps {
    firsts.push_unique(message_of(steps, use_at(steps, at)))
    if step.act is :notify(number) { firsts.push(Use { step: at, number }) }
  }

  texts = steps.map(step => step.text())
  messages = messages_in(texts.map(text => text[..]))
  expect outcomes(messages) == firsts.map(first => model_outcome(steps, first))
  for id, first in firsts {
    expected = Set.of([first.step] + steps_of(steps, first))
    expect Set.of(lines_of(messages[id]).flat_map(lines => lines.map(line => Int(line))))
      == expected
    if steps[first.step].gives(first.number) {
      about = firsts.find(message_of(steps, use_at(steps, first.step))) else panic("it's listed")
      expect messages[id].origin == :notice(about) and messages[about].notices.has(id)
    }
  }
}
