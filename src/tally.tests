// These tests start from what happened to a message, and write the log that Postfix would. So
// unlike the slow models, they share no rule with the program about how a log is read.
import ./histories
import ./postfix_model { Person }
import ./samples { postfix_log }

type Forwards = Int where 0 <= it <= 2
type People = Set<Person> where not it.is_empty()

// One address that the message was sent to: how often it was forwarded, and who got it in the end.
data Route { forwards: Forwards, people: People }

type Routes = List<Route> where 1 <= it.size <= 4

// One line with a status.
data Handling { number: Text, to: Text, orig_to: Text, status: Text }

fn mailbox(route: Size, person: Person) -> Text { "{person.name}{route}" }

// Postfix repeats the address that the sender wrote as the orig_to, however often it's forwarded.
fn handlings(routes: Routes) -> List<Handling> {
  var all = List<Handling>()
  for at, route in routes {
    orig_to = "alias{at}"
    var number = "A1"
    for hop in 0..route.forwards {
      next = "F{at}x{hop}"
      status = "relay=local, status=sent (forwarded as {next})"
      all.push(Handling { number, to: "inner{at}x{hop}", orig_to, status })
      number = next
    }

    for person in route.people {
      status = "relay=local, status=sent (delivered to mailbox)"
      all.push(Handling { number, to: mailbox(at, person), orig_to, status })
    }
  }

  all
}

// Each number counts all of its recipients, even if the line for the one at `lost` isn't logged.
fn messages_after(all: [Handling], lost: Size? = none) -> List<Message> {
  numbers = Set.of(all.map(one => one.number))
  var texts = numbers.map(number => {
    "{number}: from=<may>, size=900, nrcpt={all.count(one => one.number == number)}"
  })

  for at, one in all {
    if at != lost {
      texts.push("{one.number}: to=<{one.to}>, orig_to=<{one.orig_to}>, {one.status}")
    }
  }

  for number in numbers { texts.push("{number}: removed") }
  histories.assemble(postfix_log(texts.map(text => "09:00:00 local {text}").join("\n")).lines)
}

test "mail that reached everyone is delivered, with a row for just those who got it" (
  routes: Routes,
) {
  var reached = Set<Address>()
  for at, route in routes {
    for person in route.people { reached.add(Address(mailbox(at, person))) }
  }

  [found] = messages_after(handlings(routes)) else panic("it's one message")
  expect Set.of(found.recipients.keys()) == reached
  expect found.outcome() == :delivered and found.total() == reached.size
}

test "that mail is unknown if any one of its statuses isn't logged" (routes: Routes, pick: Size) {
  all = handlings(routes)
  expect messages_after(all, lost: pick % all.size)[0].outcome() == :unknown
}
