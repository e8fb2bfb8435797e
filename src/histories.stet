// Joins the uses of queue numbers into one history for each message.
import ./entry { Address, Entry }
import ./evidence
import ./tally/headcount
import ./logs { Line }
import ./message { Message, MessageId, Origin, Stay, StayId }
import ./tally
import ./uses { Use }

part proofs/histories

pub data Place { message: MessageId, stay: StayId }

// Returns the messages in the order in which they first appear. The rules are those in NOTES.md.
pub fn assemble(lines: [Line]) -> List<Message> {
  // ---- Lines and numbers: rules 7 and 4 ----

  // No line disappears. Each is in a history, under its own queue number.
  claim every id, line in lines {
    any found in result {
      any stay in found.stays { stay.number == line.entry.queue and stay.lines.has(id) }
    }
  }

  // A stay has the lines of one use of its number, and none of a stranger's.
  claim every found in result {
    every stay in found.stays { evidence.is_one_use(lines, stay) }
  }

  // ---- Links: rule 5 ----

  // A message is linked to just the notices and new numbers that its own lines gave out.
  claim every id in 0..result.size { evidence.has_logged_links(lines, result, id) }

  // A notice comes after the message that it's about.
  claim every id, found in result { is_after_its_original(found, id) }

  // ---- Attempts, which the outcomes rest on ----

  // Its sender, its recipients and their attempts are what its own lines say.
  claim every found in result { evidence.has_logged_origin(lines, found) }
  claim every found in result { evidence.misses_no_addressee(lines, found) }
  claim every found in result { evidence.has_only_logged_attempts(lines, found) }
  claim every found in result { evidence.misses_no_last_attempt(lines, found) }
  claim every found in result { evidence.has_true_last_attempts(lines, found) }

  // ---- Rows: rule 6 ----

  // A recipient keeps their row while any number that they were sent on to has no status for them,
  // or for someone who takes their place.
  claim every found in result { evidence.shows_untried_copies(lines, found) }

  // Someone who kept a copy of a forwarded message never loses their row, and nobody else inherits
  // that copy's delivery or bounce.
  claim every found in result { evidence.shows_kept_copies(lines, found) }

  // A recipient only loses their row to someone who is logged under the number that they were sent
  // on to. This only restates part of `misses_no_last_attempt`, in the rule's words.
  claim every found in result { evidence.loses_rows_only_to_the_logged(lines, found) }

  // ---- Counts and delivery: rules 1 and 3 ----

  // The total leaves out nobody whom the logs count.
  claim every found in result { evidence.names_all_but(lines, found, found.unnamed_count()) }

  // Nobody is told that a message was delivered while the logs count a recipient that they don't
  // name, or name one whom it didn't reach.
  claim every found in result {
    if found.outcome() is :delivered {
      evidence.names_all_but(lines, found, 0) and evidence.reached_everyone_named(lines, found)
    }
  }

  // A Postfix message is only delivered once each of its numbers has a count, and has left.
  claim every found in result {
    if found.outcome() is :delivered and evidence.has_postfix_line(lines, found) {
      every stay in found.stays { stay.has_left and evidence.has_count(lines, stay) }
    }
  }

  // With no Postfix lines, nobody is told that a message was delivered unless the logs say who it
  // was for, and the last of its lines to name each of them says `delivered`.
  claim every found in result {
    if found.outcome() is :delivered and not evidence.has_postfix_line(lines, found) {
      evidence.reached_everyone(lines, found)
    }
  }

  // ---- Failure: rules 2 and 3 ----

  // In either layout, nobody is told that a message failed unless one of its lines says so.
  claim every found in result {
    if found.outcome() is :failed { evidence.has_failure_line(lines, found) }
  }

  // With no Postfix lines, it has failed exactly when the last of its lines to try someone says
  // `failed` or `blocked`.
  claim every found in result {
    evidence.has_postfix_line(lines, found)
      or (found.outcome() is :failed) == evidence.failed_for_someone(lines, found)
  }

  var messages = gather(uses.find(lines), lines)
  spec outlines = messages
  prove every found in outlines { tally.is_ready(lines, found) }
  for at, edit found in messages {
    // Each message so far has kept its outline, and its recipients are true to its lines.
    invariant every id in 0..at { is_filled_in(lines, outlines[id], messages[id]) }

    tally.fill_in(edit found, lines)
  }

  proof outlines_are_kept(lines, outlines, messages)
  prove every found in messages { evidence.loses_rows_only_to_the_logged(lines, found) } by {
    lost_rows_are_taken(lines, found)
  }

  prove every found in messages { has_logged_outcome(lines, found) } by {
    outcome_is_logged(lines, messages, found)
  }

  messages
}

spec fn is_after_its_original(found: Message, id: Int) -> Bool {
  if found.origin is :notice(about) { about < id }
}

// Makes each use a stay of the message that it's tied to, or else the first stay of a new one.
fn gather(take all: List<Use>, lines: [Line]) -> List<Message> {
  proved require uses.lists_each_line(lines, all, lines.size)
  proved require every use in all { evidence.is_one_use(lines, use.stay) }
  proved require uses.are_tied_backward(all) and uses.has_true_ties(lines, all)
  claim are_true_outlines(lines, result)
  claim every id, found in result { is_after_its_original(found, id) }
  claim every found in result { found.recipients.is_empty() and found.details is none }

  spec given = all
  var messages = List<Message>(), places = List<Place>()
  for use in take all {
    spec (earlier_places, earlier_messages) = (places, messages)
    Use { stay, tie, .. } = take use
    var place = Place { message: messages.size, stay: 0 }
    match tie {
      none => messages.push(Message(origin_at(lines[stay.lines[0]].entry), stay))
      some(:notice_about(original)) => {
        messages[places[original].message].add_notice(place.message)
        messages.push(Message(:notice(places[original].message), stay))
      }
      some(:part_of(earlier)) => {
        place.message = places[earlier].message
        place.stay = messages[place.message].add_stay(stay)
      }
    }

    places.push(place)
    proof one_more_is_gathered(lines, given, earlier_places, earlier_messages, place, messages)
  }

  proof gathered_uses_are_true(lines, given, places, messages)
  messages
}

fn origin_at(first: Entry) -> Origin {
  if first.is_postfix { return :postfix }
  :received(envelope) = first.event else return :not_logged
  :received(envelope.sender, envelope.subject)
}
