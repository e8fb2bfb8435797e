// Compares the histories with the slow models. Each rule's own cases are in rules/, by subject.
import ./assembled { attempts_in }
import ./entry { Address }
import ./model { Step, Story }
import ./postfix_model { Number, Person, Status }

fn expect_same(found: Message, story: Story) {
  expect found.outcome().name == story.outcome.name
  expect found.stays.map(stay => ("{stay.number}", stay.lines, stay.has_left))
    == story.stays.map(stay => (Text(stay.number.name), stay.steps, stay.has_left))

  expect found.recipients.size == story.recipients.size
  for recipient in story.recipients {
    recorded = found.recipients[Address(recipient.person)]
    expect recorded.attempts.map(attempt => attempt.line) == recipient.attempts
    expect found.fate(recorded).name == recipient.fate.name
  }

  expect found.notices == story.notices
  expect (if found.origin is :notice(about) { some(about) } else { none }) == story.original
  expect (found.origin is :not_logged) == not story.is_start_logged
}

test "any log gives the model's histories and outcomes" (drawn: List<Step>) {
  steps = model.readable(drawn)
  (messages, stories) = (assemble(model.log(steps).lines), model.stories(steps))
  expect messages.size == stories.size
  for id, story in stories { expect_same(messages[id], story) }
}

// Whatever the model says, no status goes missing along with someone's row, except for a forward
// that a member may not inherit, or whose recipient kept a copy.
fn expect_no_status_is_lost(found: Message, steps: [postfix_model.Step]) {
  shown = attempts_in(found).flat_map(((_, lines)) => lines)
  is_anyone_sent_to_several = Person.all.any(person => {
    1 < found.stays.count(stay => stay.lines.any(line => {
      steps[line].number.name != "{stay.number}"
        and steps[line].act is :try_to(to, _, _)
        and to == person
    }))
  })

  for stay in found.stays {
    own = stay.lines.filter(line => steps[line].number.name == "{stay.number}")
    for line in own {
      :try_to(to, _, status) = steps[line].act else continue
      kept_copy = own.any(
        other => steps[other].act is :try_to(same, _, :ends(:delivered | :bounced)) and same == to
      )
      expect shown.has(line)
        or (status is :forwards(_) and (is_anyone_sent_to_several or kept_copy))
    }
  }
}

fn expect_postfix_stories(steps: [postfix_model.Step]) {
  (messages, stories) = (assemble(postfix_model.log(steps).lines), postfix_model.stories(steps))
  expect messages.size == stories.size
  for id, story in stories {
    found = messages[id]
    expect found.stays.map(stay => (stay.lines, stay.has_left)) == story.stays
    expect Map.of_pairs(attempts_in(found)) == story.attempts
    expect_no_status_is_lost(found, steps)
    expect found.outcome().name == story.outcome
    expect found.total() == story.total and found.unnamed_count() == story.unnamed
    expect (if found.origin is :notice(about) { some(about) } else { none }) == story.original
    expect found.notices
      == List.filled_by(stories.size, at => Size(at)).filter(at => stories[at].original == id)
  }
}

test "any Postfix log gives the model's histories and outcomes" (drawn: List<postfix_model.Step>) {
  expect_postfix_stories(postfix_model.readable(drawn))
}

// Few of those logs send several people on to one use of a number.
test "so do any attempts under three numbers that stay in the queue" (
  drawn: List<(Number, Person, Person?, Status)>,
) {
  counts = Number.all.map(number => postfix_model.Step { wait: :no_time, number, act: :count(3) })
  attempts = drawn.map(((number, to, orig_to, status)) => {
    postfix_model.Step { wait: :no_time, number, act: :try_to(to, orig_to, status) }
  })

  expect_postfix_stories(postfix_model.readable(counts + attempts))
}
