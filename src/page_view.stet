// The screen for an opened message.
import extra/term_ui as ui
import extra/tui { Run }
import ./app { App }
import ./archive { Archive }
import ./entry { Address }
import ./message { Attempt, Fate, MessageId }
import ./page { Page, Row }
import ./wording { muted, strong }

pub fn show(edit app: App) {
  loaded = app.archive
  depth = app.pages.size
  edit current = app.pages.last() else panic("a page is open")
  heading(loaded, current.message)
  ui.separator()

  // The name gives each page a scroll position of its own.
  current.selected = ui.list("page {depth}", current.rows.size, current.selected, index => {
    row_item(loaded, current, current.rows[index])
  })

  if current.rows.get(current.selected) is some(row) and action_name(current, row) is some(name) {
    if ui.is_pressed(:enter, help: name) or ui.is_pressed(:right) { app.open_selected() }
  }

  if ui.is_pressed(:escape, help: "back") or ui.is_pressed(:left) { app.go_back() }
}

fn action_name(current: Page, row: Row) -> Str? {
  match row {
    :recipient(address) => if current.folded.has(address) {
      "show attempts"
    } else {
      "hide attempts"
    }
    :attempt(_) => none
  }
}

fn heading(loaded: Archive, id: MessageId) {
  shown = loaded.messages[id]
  subject = Run { text: wording.subject(shown), style: strong }
  ui.styled_text([wording.badge(shown.outcome()), subject], wraps: false)
  details = wording.reach_and_time(loaded, id)
  ui.styled_text([details, Run { text: "from {wording.sender(shown)}" }], wraps: false)
  if shown.origin is :not_logged {
    ui.text("The logs don't list its recipients, so there may have been others.", style: muted)
  }
}

fn row_item(loaded: Archive, current: Page, row: Row) {
  match row {
    :recipient(address) => recipient_item(loaded, current, address)
    :attempt(attempt) => attempt_item(loaded, attempt)
  }
}

fn recipient_item(loaded: Archive, current: Page, address: Address) {
  shown = loaded.messages[current.message]
  attempts = shown.recipients[address]
  fate = shown.fate(attempts)
  count = attempts.size.with_noun("attempt", "attempts")
  hidden = if current.folded.has(address) { " ({count} hidden)" } else { "" }
  ui.styled_text([
    wording.badge(fate.outcome),
    Run { text: "{address}", style: strong },
    Run { text: "  {explanation(fate)}{hidden}" },
  ])
}

table explanation(fate: Fate) -> Str {
  :delivered => ""
  :refused   => "the server gave up"
  :blocked   => "stopped by the spam filter"
  :dropped   => "it left the queue undelivered"
  :waiting   => "the logs end before an outcome"
}

fn attempt_item(loaded: Archive, attempt: Attempt) {
  logged = loaded.logs.lines[attempt.line].entry
  :attempt(details) = logged.event else panic("an attempt comes from an attempt's line")
  via = if details.via.is_empty() { "" } else { " via {details.via}" }
  what = match details.answer {
    :delivered => "delivered{via}"
    :deferred => "deferred{via}"
    :failed => "failed{via}"
    :blocked => "blocked as spam{via}"
    :filtered(number) => "passed the spam filter{via} → {number}"
  }

  ui.row(gap: 2, padding: (4, 0), () => {
    ui.label("{logged.at.wall_clock()}  {logged.queue}", style: muted)
    ui.column(width: :fill, () => {
      ui.text(what)
      if not details.reply.is_empty() { ui.text(details.reply, style: muted) }
    })
  })
}
