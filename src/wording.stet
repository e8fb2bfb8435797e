// The words and colors that several screens share.
import extra/tui { Run, Style }
import ./message { Message, Outcome }

pub const muted = Style { dim: true }
pub const strong = Style { bold: true }

// Each outcome has a mark and a word too, so that none depends on color.
pub fn badge(outcome: Outcome) -> Run {
  match outcome {
    :delivered => Run { text: "✓ delivered  ", style: Style { color: :green } }
    :failed => Run { text: "✗ failed     ", style: Style { color: :red, bold: true } }
    :unknown => Run { text: "? unknown    ", style: Style { color: :yellow } }
  }
}

pub fn sender(shown: Message) -> Text {
  match shown.origin {
    :received(address, _) => "{address}"
    :notice(_) => "(this server)"
    :not_logged => "(sender not logged)"
  }
}

pub fn recipients(shown: Message) -> Text {
  if shown.recipients.is_empty() { return "(recipients not logged)" }
  shown.recipients.map((address, _) => "{address}").join(", ")
}

pub fn subject(shown: Message) -> Text {
  match shown.origin {
    :received(_, written) => if written.is_blank() { "(no subject)" } else { written }
    :notice(_) => "Bounce notice"
    :not_logged => "(its arrival isn't in these logs)"
  }
}

// Says how many recipients it reached, as in "1 of 2". The total is ? if the logs don't give it.
pub fn reach(shown: Message) -> Text {
  reached = shown.recipients.count((_, attempts) => shown.fate(attempts) is :delivered)
  if shown.origin is :not_logged {
    "{reached} of ?"
  } else {
    "{reached} of {shown.recipients.size}"
  }
}
