// The words and colors that several screens share.
import extra/tui { Run, Style }
import ./archive { Archive }
import ./message { Message, MessageId, Outcome }

pub const muted = Style { dim: true }
pub const strong = Style { bold: true }

const badge_width = 13

// Each outcome has a mark and a word too, so that none depends on color.
pub fn badge(outcome: Outcome) -> Run {
  (mark, style) = match outcome {
    :delivered => ("✓", Style { color: :green })
    :failed => ("✗", Style { color: :red, bold: true })
    :unknown => ("?", Style { color: :yellow })
  }

  Run { text: "{mark} {outcome.name}".pad_end(badge_width), style }
}

pub fn sender(shown: Message) -> Text {
  if shown.origin is :notice(_) { return "(this server)" }
  if shown.sender() is some(address) { "{address}" } else { "(sender not logged)" }
}

pub fn recipients(shown: Message) -> Text {
  if shown.recipients.is_empty() { return "(recipients not logged)" }
  shown.recipients.map((address, _) => "{address}").join(", ")
}

pub fn subject(shown: Message) -> Text {
  match shown.origin {
    :received(_, written) => or_no_subject(written)
    :postfix => or_no_subject(shown.details?.message_id else "")
    :notice(_) => "Bounce notice"
    :not_logged => "(its arrival isn't in these logs)"
  }
}

fn or_no_subject(written: Str) -> Text {
  if written.is_blank() { "(no subject)" } else { written }
}

// Says how many recipients it reached, as in "1 of 2", and when it was first seen. It goes on the
// row below a badge, and lines up with what follows that.
pub fn reach_and_time(loaded: Archive, id: MessageId) -> Run {
  shown = loaded.messages[id]
  total = if shown.total() is some(count) { "{count}" } else { "?" }
  reach = "  {shown.reached_count()} of {total} ".pad_end(badge_width)
  Run { text: "{reach}{loaded.first_seen(id).wall_clock()}  ", style: muted }
}
