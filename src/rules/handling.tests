// Tests that use these start from what happened to a message, and write the log that Postfix would.
// So unlike the slow models, they share no rule with the program about how a log is read.
import ../histories
import ../message { Message }
import ../samples { postfix_log }
import ../statuses { Response, status_line }

pub type Forwards = Int where 0 <= it <= 2

// One line with a status.
pub data Handling { number: Text, to: Text, orig_to: Text?, response: Response }

// Each number counts all of its recipients, even if the line for the one at `lost` isn't logged.
pub fn messages_after(all: [Handling], lost: Size? = none) -> List<Message> {
  numbers = Set.of(all.map(one => one.number))
  var texts = numbers.map(number => {
    "{number}: from=<may>, size=900, nrcpt={all.count(one => one.number == number)}"
  })

  for at, one in all {
    if at != lost {
      texts.push("{one.number}: {status_line(one.to, one.orig_to, one.response)}")
    }
  }

  for number in numbers { texts.push("{number}: removed") }
  histories.assemble(postfix_log(texts.map(text => "09:00:00 local {text}").join("\n")).lines)
}
