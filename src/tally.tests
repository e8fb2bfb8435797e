// These tests start from what happened to a message, and write the log that Postfix would. So
// unlike the slow models, they share no rule with the program about how a log is read.
import ./histories
import ./postfix_model { Person }
import ./samples { postfix_log }
import ./statuses { Response, forwarded_as, queued_as, status_line }

type Forwards = Int where 0 <= it <= 2
type People = Set<Person> where not it.is_empty()

// One address that the message was sent to: how often it was forwarded, and who got it in the end.
data Route { forwards: Forwards, people: People }

type Routes = List<Route> where 1 <= it.size <= 4

// One line with a status.
data Handling { number: Text, to: Text, orig_to: Text?, response: Response }

// Postfix repeats the address that the sender wrote as the orig_to, however often it's forwarded.
fn handlings(routes: Routes) -> List<Handling> {
  var all = List<Handling>()
  for at, route in routes {
    orig_to = "alias{at}"
    var number = "A1"
    for hop in 0..route.forwards {
      next = "F{at}x{hop}"
      all.push(Handling { number, to: "inner{at}x{hop}", orig_to, response: forwarded_as(next) })
      number = next
    }

    for person in route.people {
      response = Response { relay: "local", reply: "delivered to mailbox" }
      all.push(Handling { number, to: person.name, orig_to, response })
    }
  }

  all
}

type SpamFilter = absent | keeps_orig_to | drops_orig_to

// Has the message pass the filter, with its aliases expanded, before the rest happens to it.
fn behind(filter: SpamFilter, take all: List<Handling>) -> List<Handling> {
  if filter is :absent { return all }
  response = queued_as("A1")
  passes =
    all.filter(one => one.number == "A1").map(one => Handling { ..one, number: "A0", response })
  if filter is :drops_orig_to {
    // What came out of the filter is then the original address.
    for edit one in all {
      first = passes.first_where(pass => pass.orig_to == one.orig_to)
      one.orig_to = if one.number == "A1" { none } else { first?.to }
    }
  }

  passes + all
}

// Each number counts all of its recipients, even if the line for the one at `lost` isn't logged.
fn messages_after(all: [Handling], lost: Size? = none) -> List<Message> {
  numbers = Set.of(all.map(one => one.number))
  var texts = numbers.map(number => {
    "{number}: from=<may>, size=900, nrcpt={all.count(one => one.number == number)}"
  })

  for at, one in all {
    if at != lost {
      texts.push("{one.number}: {status_line(one.to, one.orig_to, one.response)}")
    }
  }

  for number in numbers { texts.push("{number}: removed") }
  histories.assemble(postfix_log(texts.map(text => "09:00:00 local {text}").join("\n")).lines)
}

test "mail that reached everyone is delivered, with a row for just those who got it" (
  routes: Routes,
  filter: SpamFilter,
) {
  reached = Set.of(routes.flat_map(route => route.people.map(person => Address(person.name))))
  [found] = messages_after(behind(filter, handlings(routes))) else panic("it's one message")
  expect Set.of(found.recipients.keys()) == reached
  expect found.outcome() == :delivered and found.total() == reached.size
}

test "that mail is unknown if any one of its statuses isn't logged" (routes: Routes, pick: Size) {
  all = handlings(routes)
  expect messages_after(all, lost: pick % all.size)[0].outcome() == :unknown
}

table Ending | response: Response {
  delivered  | Response { relay: "mx" }
  bounced    | Response { relay: "mx", word: "bounced", reply: "550 no" }
}

// One of the copies that Ann's mail is forwarded as, each to someone different. It may be forwarded
// again on its way. It has no ending if it's never tried, and a slow one is tried after the rest.
data Branch { forwards: Forwards, ending: Ending?, is_slow: Bool }

type Branches = List<Branch> where 1 <= it.size <= 4

fn for_ann(number: Str, response: Response) -> Handling {
  Handling { number, to: "ann", orig_to: none, response }
}

fn arrival(is_filtered: Bool) -> List<Handling> {
  if not is_filtered { return [] }
  [for_ann("A0", queued_as("A1"))]
}

// Returns all that happens to the copy at this position.
fn Branch.handlings(self, at: Size) -> List<Handling> {
  var all = List<Handling>(), number = "A1"
  for hop in 0..=@forwards {
    next = "F{at}x{hop}"
    all.push(for_ann(number, forwarded_as(next)))
    number = next
  }

  if @ending is some(ending) {
    all.push(Handling { number, to: "member{at}", orig_to: "ann", response: ending.response })
  }

  all
}

fn branching(branches: Branches) -> List<Handling> {
  var early = List<Handling>(), late = List<Handling>()
  for at, branch in branches {
    var own = branch.handlings(at)
    if branch.is_slow { late.append(own.split_off(1)) }
    early.append(own)
  }

  early + late
}

// Returns the lines in someone's row, if they have one. The log begins with each number's count.
fn row_of(found: Message, all: [Handling], name: Str) -> List<Handling>? {
  counts = Set.of(all.map(one => one.number)).size
  (try found.recipients.get(Address(name))).attempts.map(attempt => all[attempt.line - counts])
}

fn expect_members(found: Message, all: [Handling], branches: Branches, is_filtered: Bool) {
  for at, branch in branches {
    expect row_of(found, all, "member{at}")
      == branch.ending.map(_ => arrival(is_filtered) + branch.handlings(at))
  }
}

test "each forwarded copy is shown with its own lines, or as unknown if it's never tried" (
  branches: Branches,
  is_filtered: Bool,
) {
  all = arrival(is_filtered) + branching(branches)
  [found] = messages_after(all) else panic("it's one message")
  expect found.recipients.get(Address("ann")).map(ann => found.fate(ann).outcome)
    == if branches.any(branch => branch.ending is none) { some(:unknown) } else { none }
  expect_members(found, all, branches, is_filtered)
}

test "a copy that's kept is shown apart from those that are forwarded, whenever it's logged" (
  branches: Branches,
  is_filtered: Bool,
  ending: Ending,
  pick: Size,
) {
  locked = Response { relay: "local", word: "deferred", reply: "locked" }
  own = [for_ann("A1", locked), for_ann("A1", ending.response)]
  var rest = branching(branches)
  rest.insert(pick % (rest.size + 1), own[1])
  all = arrival(is_filtered) + [own[0]] + rest
  [found] = messages_after(all) else panic("it's one message")
  expect_members(found, all, branches, is_filtered)

  // If she's forwarded again under a later number, she keeps no copy there.
  again = rest.filter(one => one.to == "ann" and one.number != "A1")
  row = row_of(found, all, "ann") else panic("she has no row")
  expect row.filter(one => not again.has(one)) == arrival(is_filtered) + own
  if ending is :bounced { expect found.outcome() != :delivered }
}
