// A slow model of the histories, written from the spec's words. It keeps no queue: it finds each
// line's message by reading the log backward. Apart from `log`, it calls nothing of the program's.
import ./logs { Logs }
import ./samples { log_of }

pub type Number = a | b | c  // With only three, they're often reused.
pub type Word = delivered | deferred | failed | blocked

pub table Group | to: Str {
  ann           | "ann"
  bob           | "bob"
  both          | "ann,bob"
}

pub type Act =
  | receive(Group)
  | try_to(Word, Group)
  | renumber(Number, Group)
  | notify(Number, Group)
  | remove

// A step is one line of a log.
pub data Step { number: Number, act: Act }

pub fn Step.text(self) -> Text {
  rest = match @act {
    :receive(group) => "received from=may to={group.to}"
    :try_to(word, group) => "{word.name} to={group.to}"
    :renumber(next, group) => "filtered as={next.name} to={group.to}"
    :notify(next, group) => "bounce as={next.name} to={group.to}"
    :remove => "removed"
  }

  "{@number.name} {rest}"
}

fn Step.gives(self, number: Number) -> Bool {
  @act is :renumber(next, _) | :notify(next, _) and next == number
}

// The parser refuses a line that gives a message its own number.
pub fn readable(drawn: [Step]) -> List<Step> {
  drawn.first_items(60).filter(step => not step.gives(step.number))
}

pub fn log(steps: [Step]) -> Logs {
  texts = steps.map(step => step.text())
  logs = log_of(texts.map(text => text[..]))
  expect logs.unreadable.is_empty()
  logs
}

// What the log says of one message. Other messages are known by their positions among the stories.
pub data Story {
  outcome: Outcome,
  is_start_logged: Bool,
  stays: List<Stay>,
  recipients: List<Recipient>,
  notices: List<Size>,
  original: Size?,
}

pub data Stay { number: Number, steps: List<Size>, has_left: Bool }
pub data Recipient { person: Text, attempts: List<Size>, fate: Fate }
pub type Outcome = delivered | failed | unknown
pub type Fate = delivered | given_up | blocked | dropped | waiting

// A use of a queue number is known by the step at which it began.
data Use { step: Size, number: Number }

// A message is known by its first use of a number.
data Holder { use: Use, message: Use }

// A step, with who holds its own number, and the one that it gives out.
data Placed { act: Act, own: Holder, given: Holder? }

fn holder_after(earlier: [Placed], number: Number) -> Holder? {
  for step in reverse earlier {
    if step.given?.use.number == number { return step.given }
    if step.own.use.number == number {
      return if step.act is :remove { none } else { step.own }
    }
  }

  none
}

fn new_message(step: Size, number: Number) -> Holder {
  Holder { use: Use { step, number }, message: Use { step, number } }
}

// Returns the message that this one is a notice about, if it is one.
fn original_of(steps: [Placed], first: Use) -> Use? {
  source = steps[first.step].own.message
  if source == first { none } else { source }
}

fn place_after(earlier: [Placed], step: Step) -> Placed {
  at = earlier.size
  continued = if step.act is :receive(_) { none } else { holder_after(earlier, step.number) }
  own = continued else new_message(at, step.number)
  given: Holder? = match step.act {
    :renumber(number, _) => {
      held = holder_after(earlier, number)
      if held?.message == own.message {
        held
      } else {
        Holder { ..own, use: Use { step: at, number } }
      }
    }
    :notify(number, _) => {
      held = holder_after(earlier, number)
      if held is some(holder) and original_of(earlier, holder.message) == own.message {
        held
      } else {
        new_message(at, number)
      }
    }
    else => none
  }

  Placed { act: step.act, own, given }
}

fn Placed.given_use(self) -> Use { @given?.use else panic("it gives out a number") }

fn positions(steps: [Placed]) -> List<Size> { List.filled_by(steps.size, at => Size(at)) }

fn steps_of(steps: [Placed], first: Use) -> List<Size> {
  positions(steps).filter(at => steps[at].own.message == first)
}

fn stay_of(steps: [Placed], start: Use) -> Stay {
  own = positions(steps).filter(at => steps[at].own.use == start or steps[at].given?.use == start)
  Stay { number: start.number, steps: own, has_left: own.any(at => steps[at].act is :remove) }
}

// Returns who the step addresses this message to, and under which number, if it does.
fn envelope_in(step: Placed, first: Use) -> (Group, Use)? {
  match step.act {
    :receive(group) if step.own.message == first => (group, step.own.use)
    :notify(_, group) if step.given?.message == first => (group, step.given_use())
    else => none
  }
}

// Returns none for someone who isn't a recipient.
fn recipient_of(steps: [Placed], first: Use, person: Str) -> Recipient? {
  attempts = steps_of(steps, first).filter(at => {
    steps[at].act is :try_to(_, group) | :renumber(_, group) and group.to.contains(person)
  })

  envelopes = steps.filter_map(step => envelope_in(step, first))
  addressed = envelopes.first_where(((group, _)) => group.to.contains(person))
  if attempts.is_empty() and addressed is none { return none }
  start = if addressed is some((_, use)) { use } else { first }
  Recipient { person, attempts, fate: fate_of(steps, start, attempts) }
}

fn fate_of(steps: [Placed], start: Use, attempts: [Size]) -> Fate {
  var holder = start
  if attempts.last() is some(last) {
    match steps[last].act {
      :try_to(:delivered, _) => return :delivered
      :try_to(:failed, _) => return :given_up
      :try_to(:blocked, _) => return :blocked
      :renumber(_, _) => holder = steps[last].given_use()
      else => holder = steps[last].own.use
    }
  }

  if stay_of(steps, holder).has_left { :dropped } else { :waiting }
}

fn outcome_of(recipients: [Recipient], is_start_logged: Bool) -> Outcome {
  fates = recipients.map(recipient => recipient.fate)
  if fates.any(fate => fate is :given_up | :blocked) { return :failed }
  if is_start_logged and fates.all(fate => fate is :delivered) { :delivered } else { :unknown }
}

// Returns a story for each message, in the order in which they first appear.
pub fn stories(steps: [Step]) -> List<Story> {
  var placed = List<Placed>(), firsts = List<Use>()
  for at, step in steps {
    placed.push(place_after(placed, step))
    firsts.push_unique(placed[at].own.message)
    if placed[at].given is some(given) { firsts.push_unique(given.message) }
  }

  firsts.map(first => story_of(placed, firsts, first))
}

fn story_of(steps: [Placed], firsts: [Use], first: Use) -> Story {
  var stays: List<Stay> = [stay_of(steps, first)], notices = List<Size>()
  for step in steps_of(steps, first) {
    match steps[step].act {
      :renumber(_, _) => stays.push_unique(stay_of(steps, steps[step].given_use()))
      :notify(_, _) => {
        notice = firsts.find_where(other => other == steps[step].given?.message)
        notices.push_unique(notice else panic("it's listed"))
      }
      else => {}
    }
  }

  original = firsts.find_where(other => other == original_of(steps, first))
  is_start_logged = envelope_in(steps[first.step], first) is not none
  recipients = ["ann", "bob"].filter_map(person => recipient_of(steps, first, person))
  outcome = outcome_of(recipients, is_start_logged)
  Story { outcome, is_start_logged, stays, recipients, notices, original }
}
