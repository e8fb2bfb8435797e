import ./model { Step, Story }
import ./postfix_model
import ./samples { log_of }

// Returns where each of a page's rows leads.
fn links_on(loaded: Archive, topic: Topic) -> List<Topic?> {
  page = Page(loaded, topic)
  page.rows.map(row => page.follow(loaded, row)?.topic)
}

fn stay_at(message: MessageId, stay: StayId) -> Topic { :stay(Place { message, stay }) }

test "each bounce row leads to its own notice" {
  loaded = Archive(log_of([
    "A received from=may to=ann",
    "A bounce as=N to=first",
    "N received from=joe to=bob",
    "A bounce as=N to=second",
  ]))
  expect links_on(loaded, :message(0)) == [none, :message(1), :message(3), stay_at(0, 0)]
}

test "each filtered line leads to the stay that it began" {
  loaded = Archive(log_of([
    "A received from=may to=ann,bob",
    "A filtered to=ann as=B",
    "B removed",
    "A filtered to=bob as=B",
  ]))
  expect links_on(loaded, stay_at(0, 0)) == [none, stay_at(0, 1), stay_at(0, 2)]
}

test "if the logs begin at a filtered line, it leads to the new number" {
  loaded = Archive(log_of(["A filtered to=ann as=B"]))
  expect links_on(loaded, stay_at(0, 0)) == [stay_at(0, 1)]
  expect links_on(loaded, stay_at(0, 1)) == [none]
}

// Returns where the model says that a line on this stay's page leads.
fn model_link(steps: [Step], stories: [Story], place: Place, line: LineId) -> Topic? {
  story = stories[place.message]

  // On the page of the number that it gave out, a line has nowhere further to go.
  if steps[line].number != story.stays[place.stay].number { return none }
  match steps[line].act {
    :renumber(number, _) => {
      stay = story.stays.find_where(stay => stay.number == number and stay.steps.has(line))
      stay_at(place.message, stay else panic("it entered a stay"))
    }
    :notify(_, _) => {
      notice = stories.find_where(other => {
        other.original == place.message and other.stays.any(stay => stay.steps.has(line))
      })

      :message(notice else panic("it's listed under a notice"))
    }
    else => none
  }
}

test "in any log, each stay shows the model's lines, which lead where it says" (drawn: List<Step>) {
  steps = model.readable(drawn)
  (loaded, stories) = (Archive(model.log(steps)), model.stories(steps))
  for message, story in stories {
    for stay, expected in story.stays {
      place = Place { message, stay }
      expect Page(loaded, :stay(place)).rows.value == expected.steps.map(line => Row.line(line))
      expect links_on(loaded, :stay(place))
        == expected.steps.map(line => model_link(steps, stories, place, line))
    }
  }
}

test "in any log, a message links to the model's notices, original and stays" (drawn: List<Step>) {
  steps = model.readable(drawn)
  loaded = Archive(model.log(steps))
  for id, story in model.stories(steps) {
    var expected = story.notices.map(notice => some(Topic.message(notice)))
    if story.original is some(original) { expected.push(:message(original)) }
    for stay in 0..story.stays.size { expected.push(stay_at(id, stay)) }
    above = story.recipients.sum(recipient => 1 + recipient.attempts.size)
    expect links_on(loaded, :message(id))[above..] == expected
  }
}

test "in any log, an attempt is below its recipient, and opens at its line" (drawn: List<Step>) {
  steps = model.readable(drawn)
  loaded = Archive(model.log(steps))
  for id, story in model.stories(steps) {
    page = Page(loaded, :message(id))
    for recipient in story.recipients {
      top = page.rows.find(:recipient(Address(recipient.person))) else panic("they have a row")
      for index, line in recipient.attempts {
        opened = page.follow(loaded, page.rows[top + 1 + index]) else panic("it's a link")
        expect opened.message() == id and opened.rows[opened.selected] == :line(line)
        number = if steps[line].act is :renumber(next, _) { next } else { steps[line].number }
        expect opened.topic is :stay(place) and story.stays[place.stay].number == number
      }
    }
  }
}

test "in any Postfix log, an attempt opens at its line, and a line leads to the number that it names" (
  drawn: List<postfix_model.Step>,
) {
  steps = postfix_model.readable(drawn)
  (loaded, stories) = (Archive(postfix_model.log(steps)), postfix_model.stories(steps))
  for id, story in stories {
    page = Page(loaded, :message(id))
    for row in page.rows.value {
      :attempt(attempt) = row else continue
      opened = page.follow(loaded, row) else panic("it's a link")
      expect opened.message() == id and opened.rows[opened.selected] == :line(attempt.line)
    }

    for stay, (lines, _) in story.stays {
      expect links_on(loaded, stay_at(id, stay)) == lines.map(line => {
        if loaded.logs.lines[line].entry.queue != loaded.messages[id].stays[stay].number {
          return none
        }

        other_page_with(stories, Place { message: id, stay }, line)
      })
    }
  }
}

// A line that names a number is listed twice: under its own, and under that one.
fn other_page_with(stories: [postfix_model.Story], own: Place, line: LineId) -> Topic? {
  for message, story in stories {
    for stay, (lines, _) in story.stays {
      if not lines.has(line) or Place { message, stay } == own { continue }
      return if message == own.message { stay_at(message, stay) } else { :message(message) }
    }
  }

  none
}
