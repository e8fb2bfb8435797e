// A slow model of Postfix's histories, written from the ticket's words. It keeps no queue, and
// searches the whole log for each answer. Apart from `log`, it calls nothing of the program's.
import ./logs { Logs }
import ./samples { today }

pub type Number = a1 | b2 | c3  // With only three, they're often reused.
pub type Person = ann | bob | leo
pub type Count = Int where 1 <= it <= 3

// Two steps that wait 30 seconds are just within a minute.
pub table Wait | seconds: Int {
  no_time      | 0
  half         | 30
  over_half    | 31
  hour         | 3600
}

pub table Word | text: Str {
  delivered    | "relay=mx[192.0.2.7]:25, status=sent (250 Ok: queued as b2)"
  deferred     | "relay=none, status=deferred (Connection refused)"
  bounced      | "relay=mx[192.0.2.7]:25, status=bounced (550 no such user)"
  discarded    | "relay=localhost[::1]:10024, status=sent (250 Ok, discarded)"
}

pub type Status = ends(Word) | passes(Number) | forwards(Number)

pub type Act =
  | arrive
  | count(Count)
  | try_to(Person, Person?, Status)  // to, and orig_to
  | notify(Number)
  | expire
  | reject(Person, Bool)  // and whether it's for good
  | turn_away(Person, Bool)
  | remove

// A step is one line of a log.
pub data Step { wait: Wait, number: Number, act: Act }

pub fn Step.text(self) -> Text {
  rest: Text = match @act {
    :arrive => "client=mx[192.0.2.7]"
    :count(count) => "from=<may>, size=900, nrcpt={count} (queue active)"
    :try_to(to, alias, status) => {
      original = if alias is some(person) { "orig_to=<{person.name}>, " } else { "" }
      "to=<{to.name}>, {original}{status_text(status)}"
    }
    :notify(next) => "sender non-delivery notification: {next.name}"
    :expire => "from=<may>, status=expired, returned to sender"
    :reject(to, is_final) | :turn_away(to, is_final) =>
      "reject: RCPT from mx[::2]: {if is_final { 550 } else { 450 }} No; from=<may> to=<{to.name}>"
    :remove => "removed"
  }

  "{if @act is :turn_away(_, _) { "NOQUEUE" } else { @number.name }}: {rest}"
}

table status_text(status: Status) -> Text {
  :ends(word)     => word.text
  :passes(next)   => "relay=localhost[::1]:10024, status=sent (250 Ok: queued as {next.name})"
  :forwards(next) => "relay=local, status=sent (forwarded as {next.name})"
}

fn Act.names(self) -> Number? {
  if self is :try_to(_, _, :passes(next) | :forwards(next)) | :notify(next) { next } else { none }
}

// The parser refuses a line that gives a message its own number. Few logs would end in a delivery
// by chance, so each is also tried with every number counted and removed at the end.
pub fn readable(drawn: [Step]) -> List<Step> {
  var steps = drawn.first_items(30).filter(step => step.act.names() != step.number)
  if each(false, true) {
    for number in Number.all {
      for act in [Act.count(1), :remove] { steps.push(Step { wait: :no_time, number, act }) }
    }
  }

  steps
}

fn second_of(steps: [Step], at: Size) -> Int { steps[..=at].sum(step => step.wait.seconds) }

pub fn log(steps: [Step]) -> Logs {
  texts = List.filled_by(steps.size, at => {
    "{today + 1s * second_of(steps, at)} mail postfix/smtp[812]: {steps[at].text()}"
  })

  written = logs.read_file("mail.log", texts.join("\n"), today)
  expect written.lines.size == steps.size
  written
}

// What the log says of one message. Other messages are known by their positions among the stories.
pub data Story {
  outcome: Text,
  total: Int?,
  unnamed: Int,
  stays: List<(List<Size>, Bool)>,  // the steps under each number, and whether it has left
  attempts: Map<Text, List<Size>>,
  original: Size?,
}

// A use is known by the step at which it began. If two began there, the new number's is the later.
type Use = (Size, Bool)

// A step, with the use that it's logged under, and the one that it names.
data Placed { step: Step, own: Use, named: Use? }

fn positions(steps: [Placed]) -> List<Size> { List.filled_by(steps.size, at => Size(at)) }

fn latest_use(earlier: [Placed], number: Number) -> Use? {
  for placed in reverse earlier {
    if placed.step.act.names() == number { return placed.named }
    if placed.step.number == number and placed.step.act is not :turn_away(_, _) {
      return placed.own
    }
  }

  none
}

fn has_left(steps: [Placed], use: Use) -> Bool {
  steps.any(placed => placed.own == use and placed.step.act is :remove)
}

// Returns the first step to name this use from an earlier one.
fn source_of(steps: [Placed], use: Use) -> Placed? {
  first = try steps.first_where(placed => placed.named == use)
  if first.own < use { first } else { none }
}

// A message is known by its first use.
fn message_of(steps: [Placed], use: Use) -> Use {
  source = source_of(steps, use) else return use
  if source.step.act is :notify(_) { use } else { message_of(steps, source.own) }
}

fn original_of(steps: [Placed], use: Use) -> Use? {
  message_of(steps, (try source_of(steps, message_of(steps, use))).own)
}

// The use was only ever rejected, and its last step is over an hour before the next.
fn has_lapsed(steps: [Step], earlier: [Placed], use: Use) -> Bool {
  its = positions(earlier).filter(at => earlier[at].own == use or earlier[at].named == use)
  its.any(at => steps[at].act is :reject(_, _))
    and not its.any(at => steps[at].act is :count(_) | :try_to(_, _, _))
    and second_of(steps, earlier.size) - second_of(steps, its[its.size - 1]) > 3600
}

fn place(steps: [Step], earlier: [Placed]) -> Placed {
  at = earlier.size
  step = steps[at]
  var own: Use = (at, false)
  if step.act is not :arrive | :turn_away(_, _)
      and latest_use(earlier, step.number) is some(use)
      and not has_left(earlier, use)
      and not has_lapsed(steps, earlier, use) {
    own = use
  }

  number = step.act.names() else return Placed { step, own, named: none }
  begun = Placed { step, own, named: (at, true) }
  use = latest_use(earlier, number) else return begun
  namers = earlier.filter(placed => placed.named == use)
  is_recent = own < use
    and second_of(steps, at) - second_of(steps, use.0) <= 60
    and namers.all(placed => placed.own == own)
  is_ours = message_of(earlier, own)
    == if step.act is :notify(_) { original_of(earlier, use) } else { message_of(earlier, use) }
  is_meant = if is_recent {
    namers.is_empty() or is_ours
  } else {
    is_ours and not has_left(earlier, use)
  }

  if is_meant { Placed { step, own, named: use } } else { begun }
}

// A step waits for each one that sends anyone to its number from an earlier use.
fn turn_of(steps: [Placed], at: Size) -> Size {
  var turn = at
  for other, placed in steps {
    if placed.named == steps[at].own
        and placed.own < steps[at].own
        and placed.step.act is :try_to(_, _, _) {
      turn = max(turn, turn_of(steps, other))
    }
  }

  turn
}

fn is_status_for(placed: Placed, use: Use, person: Person) -> Bool {
  placed.own == use and placed.step.act is :try_to(to, _, _) and to == person
}

fn is_sent_on(placed: Placed, use: Use, person: Person) -> Bool {
  placed.named == use and placed.step.act is :try_to(to, _, _) and to == person
}

// Returns the recipient whose place this step's `to` takes.
fn place_taken(steps: [Placed], placed: Placed) -> Person? {
  :try_to(_, some(orig_to), _) = placed.step.act else return none
  if steps.any(other => is_sent_on(other, placed.own, orig_to)) { return orig_to }
  forwarded = Person.all.filter(person => {
    forward = Act.try_to(person, orig_to, :forwards(placed.step.number))
    steps.any(other => other.named == placed.own and other.step.act == forward)
  })

  if forwarded is [only] { only } else { none }
}

fn takes_place(steps: [Placed], use: Use, member: Person, alias: Person) -> Bool {
  steps.any(placed => is_status_for(placed, use, member) and place_taken(steps, placed) == alias)
}

fn tries(steps: [Placed], at: Size, person: Person) -> Bool {
  use = steps[at].own
  match steps[at].step.act {
    :try_to(to, _, _) | :reject(to, _) | :turn_away(to, _) => to == person
    :expire => steps[..at].last_where(placed => {
      is_status_for(placed, use, person) or (placed.own == use and placed.step.act is :expire)
    })?.step.act is some(:try_to(_, _, :ends(:deferred)))
    else => false
  }
}

fn kept_copy(steps: [Placed], use: Use, person: Person) -> Bool {
  acts = steps.filter(placed => is_status_for(placed, use, person)).map(placed => placed.step.act)
  acts.any(act => act is :try_to(_, _, :forwards(_)))
    and acts.any(act => act is :try_to(_, _, :ends(:delivered | :bounced)))
}

fn forwards_keeper(steps: [Placed], placed: Placed, person: Person) -> Bool {
  placed.step.act is :try_to(to, _, :forwards(_))
    and to == person
    and kept_copy(steps, placed.own, person)
}

// Returns the uses that this one's message sent a person on to.
fn numbers_sent_to(steps: [Placed], use: Use, person: Person) -> Set<Use> {
  ours = steps.filter(placed => message_of(steps, placed.own) == message_of(steps, use))
  Set.of(ours.filter_map(placed => {
    if placed.step.act is :try_to(to, _, _) and to == person { placed.named } else { none }
  }))
}

// The first of these attempts sent a copy on, and the rest brought it to this use.
fn leads_to(steps: [Placed], attempts: [Size], use: Use) -> Bool {
  next = steps[attempts[0]].named else return false
  next == use or positions(steps).any(at => {
    0 < at < attempts.size
      and steps[attempts[at]].own == next
      and leads_to(steps, attempts[at..], use)
  })
}

// Whoever takes the alias's place under this use inherits the first of these attempts.
fn is_inherited(steps: [Placed], alias: Person, attempts: [Size], use: Use) -> Bool {
  if leads_to(steps, attempts, use) { return true }
  if kept_copy(steps, steps[attempts[0]].own, alias) { return false }
  is_forward = steps[attempts[0]].step.act is :try_to(_, _, :forwards(_))
  not (is_forward and numbers_sent_to(steps, use, alias).size > 1)
}

// Returns a person's attempts after these turns.
fn attempts_of(steps: [Placed], turns: [Size], person: Person) -> List<Size> {
  var attempts = List<Size>()
  for index, at in turns {
    if not tries(steps, at, person) { continue }
    if place_taken(steps, steps[at]) is some(alias)
        and turns[..index].any(other => is_sent_on(steps[other], steps[at].own, alias)) {
      had = attempts_of(steps, turns[..index], alias)
      sent = had.find_last_where(other => is_sent_on(steps[other], steps[at].own, alias))
        else panic("it was")
      if not attempts.has(had[sent]) {
        for first in 0..=sent {
          if is_inherited(steps, alias, had[first..=sent], steps[at].own) {
            attempts.push_unique(had[first])
          }
        }
      }
    }

    attempts.push(at)
  }

  attempts
}

// A row leaves out the forwards of someone who kept a copy, and ends with an attempt of their own.
fn row_of(steps: [Placed], turns: [Size], person: Person) -> List<Size> {
  shown = turns.filter(at => not forwards_keeper(steps, steps[at], person))
  last = shown.last_where(at => tries(steps, at, person)) else return []
  attempts_of(steps, turns, person).filter(at => shown.has(at) and at != last) + [last]
}

fn different_orig_tos(steps: [Placed]) -> Int {
  Person.all.count(person => {
    steps.any(placed => placed.step.act is :try_to(to, orig_to, _) and (orig_to else to) == person)
  })
}

fn shortfall_of(steps: [Placed], use: Use) -> Int? {
  if steps[use.0].step.act is :turn_away(_, _) { return 0 }
  counts = steps.filter_map(placed => {
    if placed.own == use and placed.step.act is :count(count) { some(count) } else { none }
  })

  named = Person.all.sum(person => {
    statuses = steps.filter(placed => is_status_for(placed, use, person))
    is_replaced =
      Person.all.any(other => other != person and takes_place(steps, use, other, person))
    sent = steps.filter(
      placed => is_sent_on(placed, use, person)
        and not is_replaced
        and not forwards_keeper(steps, placed, person)
    )
    max(different_orig_tos(statuses), different_orig_tos(sent))
  })

  max((try counts.max()) - named, 0)
}

table outcome_after(act: Act) -> Str {
  :try_to(_, _, :ends(:delivered))            => "delivered"
  :try_to(_, _, :ends(:bounced | :discarded)) => "failed"
  :expire or :reject(_, true) or :turn_away(_, true) => "failed"
  else                                        => "unknown"
}

// Returns a story for each message, in the order in which they first appear.
pub fn stories(drawn: [Step]) -> List<Story> {
  var steps = List<Placed>(), uses = List<Use>()
  for at in 0..drawn.size {
    steps.push(place(drawn, steps))
    uses.push_unique(steps[at].own)
    if steps[at].named is some(use) { uses.push_unique(use) }
  }

  firsts = uses.filter(use => message_of(steps, use) == use)
  firsts.map(first => {
    original = firsts.find_where(other => other == original_of(steps, first))
    story_of(steps, uses.filter(use => message_of(steps, use) == first), original)
  })
}

fn story_of(steps: [Placed], uses: [Use], original: Size?) -> Story {
  turns = positions(steps)
    .filter(at => uses.has(steps[at].own))
    .sorted_by(at => (turn_of(steps, at), steps[at].own, at))
  var attempts = Map<Text, List<Size>>(), endings = List<Text>()
  for person in Person.all {
    tried = row_of(steps, turns, person)
    last = steps[tried.last() else continue]
    if last.named is some(use) and not uses.any(other => kept_copy(steps, other, person)) {
      has_heir = Person.all.any(member => {
        member != person
          and takes_place(steps, use, member, person)
          and attempts_of(steps, turns, member).has(tried[tried.size - 1])
      })

      is_each_tried = numbers_sent_to(steps, use, person).all(onward => {
        steps.any(placed => is_status_for(placed, onward, person))
          or Person.all.any(member => takes_place(steps, onward, member, person))
      })

      if has_heir and is_each_tried { continue }
    }

    attempts[person.name] = tried
    endings.push(outcome_after(last.step.act))
  }

  shortfalls = uses.map(use => shortfall_of(steps, use))
  unnamed = shortfalls.filter_map(shortfall => shortfall).max() else 0
  is_done = shortfalls.all(shortfall => shortfall == 0) and uses.all(use => has_left(steps, use))
  outcome = if endings.has("failed") {
    "failed"
  } else if is_done and not endings.is_empty() and not endings.has("unknown") {
    "delivered"
  } else {
    "unknown"
  }

  stays = uses.map(use => {
    (
      positions(steps).filter(at => steps[at].own == use or steps[at].named == use),
      has_left(steps, use),
    )
  })

  total = shortfalls[0].map(_ => attempts.size + unnamed)
  Story { outcome, total, unnamed, stays, attempts, original }
}
