// Works out a message's recipients and their attempts, once all of its lines are known.
import ./entry { Address, Entry }
import ./evidence
import ./headcount
import ./logs { Line }
import ./message { Attempt, AttemptResult, Details, LineId, Message, Stay, StayId }

// One line of one stay. `onward` is the stay that the line sends its recipients to, or else `stay`.
// It takes effect when the line `turn` is logged, which may be a later one.
data Step { turn: LineId, line: LineId, stay: StayId, onward: StayId }

pub fn fill_in(edit found: Message, lines: [Line]) {
  for step in steps_of(found, lines) { record(edit found, lines, step) }
  if found.stays.any(stay => stay.lines.any(line => lines[line].entry.is_postfix)) {
    aliases = aliases_of(found, lines)
    found.drop_aliases(aliases)
    found.set_details(details_of(found, lines, aliases.map(((alias, _)) => alias)))
  }
}

// Returns each orig_to, with the stay that it was logged under.
fn aliases_of(found: Message, lines: [Line]) -> Set<(Address, StayId)> {
  var aliases = Set<(Address, StayId)>()
  for at, stay in found.stays {
    for alias in headcount.aliases(lines, stay) { aliases.add((alias, at)) }
  }

  aliases
}

fn details_of(found: Message, lines: [Line], take aliases: List<Address>) -> Details {
  shortfalls = found.stays.map(stay => headcount.shortfall(lines, stay))
  var details = Details { aliases, shortfalls }
  for stay in found.stays {
    for line in stay.lines {
      match lines[line].entry.event {
        :identified(id) if details.message_id is none => details.message_id = id
        :counted(sender, _) if details.sender is none => details.sender = sender
        :rejected(rejection) | :turned_away(rejection) if details.sender is none =>
          details.sender = rejection.sender
        else => {}
      }
    }
  }

  details
}

// Returns the message's lines in the order in which they take effect. That's the order of the logs,
// except that those under a new number wait for Postfix's last line that sends anyone there.
fn steps_of(found: Message, lines: [Line]) -> List<Step> {
  entered = stays_entered(found, lines)
  var steps = List<Step>(), first_turns = List.filled(found.stays.size, LineId(0))
  for at, stay in found.stays {
    for line in stay.lines {
      turn = max(line, first_turns[at])
      onward = entered.get(line) else at
      steps.push(Step { turn, line, stay: at, onward })
      if onward > at and lines[line].entry.is_postfix {
        first_turns[onward] = max(first_turns[onward], turn)
      }
    }
  }

  steps.sort_by(step => step.turn)  // At a tie, the earlier stay remains first.
  steps
}

// Returns the stay that each line which gives out one of the message's numbers leads to.
fn stays_entered(found: Message, lines: [Line]) -> Map<LineId, StayId> {
  var entered = Map<LineId, StayId>()
  for at, stay in found.stays {
    for line in stay.lines {
      if lines[line].entry.queue != stay.number { entered[line] = at }
    }
  }

  entered
}

fn record(edit found: Message, lines: [Line], step: Step) {
  spec said = lines[step.line].entry
  spec is_listed_as_own = said.queue == (old found).stays[step.stay].number

  // A received line, or a notice's bounce line, adds just the recipients that the message didn't
  // have. They wait under that number, and haven't been tried yet.
  claim if said.event is :received(envelope) {
    message.has_added(old found.recipients, found.recipients, envelope.recipients, step.stay)
  }

  claim if said.event is :bounce(_, addresses) and not is_listed_as_own {
    message.has_added(old found.recipients, found.recipients, addresses, step.stay)
  }

  // An attempt becomes the last one for each of its recipients, with the result that the line
  // gives.
  claim if said.event is :attempt(attempt) and is_listed_as_own {
    every address in attempt.recipients {
      found.recipients.get(address) is some(recipient)
        and recipient.attempts.last() is some(last)
        and last.line == step.line
        and last.stay == step.onward
        and evidence.is_same_result(last.result, attempt.answer)
    }
  }

  // No line takes a recipient away, or changes the attempts of one that it doesn't try.
  claim every address, recipient in old found.recipients {
    (is_listed_as_own and may_try(said, address)) or found.recipients.get(address) == recipient
  }

  // No attempt is recorded but the one that the line gives, and those that its alias had.
  claim every address, recipient in found.recipients {
    every attempt in recipient.attempts {
      (attempt.line == step.line
          and may_try(said, address)
          and evidence.has_result(said, attempt.result))
        or ((old found.recipients).get(address) is some(had) and had.attempts.has(attempt))
        or (said.event is :attempt(written)
          and written.recipients.has(address)
          and written.alias is some(alias)
          and (old found.recipients).get(alias.value) is some(passed_on)
          and passed_on.attempts.has(attempt))
    }
  }

  logged = lines[step.line].entry
  is_own = logged.queue == found.stays[step.stay].number
  match logged.event {
    :received(envelope) => found.add_recipients(envelope.recipients, step.stay)
    :bounce(_, addresses) => if not is_own { found.add_recipients(addresses, step.stay) }
    :attempt(attempt) => if is_own {
      if attempt.alias is some(alias) {
        for member in attempt.recipients { found.inherit(member, alias.value, step.stay) }
      }

      recorded = Attempt { line: step.line, result: result_of(attempt.answer), stay: step.onward }
      found.add_attempt_for_all(attempt.recipients, recorded)
    }
    :expired => {
      deferred = still_deferred(lines, found.stays[step.stay], step.line)
      found.add_attempt_for_all(deferred, Attempt {
        line: step.line,
        result: :failed,
        stay: step.stay,
      })
    }
    :rejected(rejection) | :turned_away(rejection) => if rejection.recipient is some(address) {
      answer: AttemptResult = if rejection.is_final { :failed } else { :deferred }
      recorded = Attempt { line: step.line, result: answer, stay: step.stay, is_rejection: true }
      found.add_attempt(address, recorded)
    }
    :removed | :arrived | :identified(_) | :counted(_, _) | :remark => {}
  }
}

spec fn may_try(logged: Entry, address: Address) -> Bool {
  logged.event is :expired or evidence.names(logged, address)
}

// Returns those whose last status under this number, before this line, is `deferred`.
fn still_deferred(lines: [Line], stay: Stay, line: LineId) -> List<Address> {
  var seen = Set<Address>(), deferred = List<Address>()
  for id in reverse stay.lines[..stay.lines.partition_point(earlier => earlier < line)] {
    logged = lines[id].entry
    if logged.event is :expired { break }
    :attempt(attempt) = logged.event else continue
    if logged.queue != stay.number { continue }
    for address in attempt.recipients {
      if attempt.answer is :deferred and not seen.has(address) { deferred.push(address) }
      seen.add(address)
    }
  }

  deferred
}

table result_of(answer: entry.Answer) -> AttemptResult {
  :delivered    => :delivered
  :deferred     => :deferred
  :failed       => :failed
  :blocked      => :blocked
  :filtered(_)  => :filtered
  :forwarded(_) => :forwarded
}
