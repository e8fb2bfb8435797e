// The screen for an opened message, or for the log lines under one of its queue numbers.
import extra/term_ui as ui
import extra/tui { Run, Style }
import ./app { App }
import ./archive { Archive }
import ./entry { Address, Event }
import ./histories { Place }
import ./logs { Source }
import ./message { Attempt, Fate, MessageId, Stay }
import ./page { Page, Row }
import ./wording { muted, strong }

const link = Style { color: :cyan }

// On a narrower screen, there's too little room for an attempt's text beside its time.
const wide_columns = 60

pub fn show(edit app: App) {
  ui.with_size((columns, _) => show_page(edit app, is_narrow: columns < wide_columns))
}

fn show_page(edit app: App, is_narrow: Bool) {
  loaded = app.archive
  depth = app.pages.size
  edit current = app.pages.last() else panic("a page is open")
  heading(loaded, current.message())
  if current.topic is :stay(place) {
    stay = loaded.stay(place)
    ui.label("Queue number {stay.number}: {stay_summary(loaded, stay)}", style: strong)
  }

  ui.separator()

  if current.is_showing_one_row { return whole_row(loaded, edit current, is_narrow) }

  // The name gives each page a scroll position of its own.
  current.selected = ui.list("page {depth}", current.rows.size, current.selected, index => {
    row_item(loaded, current, current.rows[index], is_narrow)
  })

  if current.rows.get(current.selected) is some(row)
      and action_name(loaded, current, row) is some(name) {
    if ui.is_pressed(:enter, help: name) or ui.is_pressed(:right) { app.open_selected() }
  }

  if ui.is_pressed(:char('v'), help: "whole row") { app.show_selected_row() }
  if ui.is_pressed(:escape, help: "back") or ui.is_pressed(:left) { app.go_back() }
}

// A list moves by whole rows, so it can't show the middle of one that's taller than the screen.
fn whole_row(loaded: Archive, edit current: Page, is_narrow: Bool) {
  ui.scroll("row", () => row_item(loaded, current, current.rows[current.selected], is_narrow))
  if ui.is_pressed(:escape, help: "back") or ui.is_pressed(:left) {
    current.is_showing_one_row = false
  }
}

// Says what Enter does on this row, if anything.
fn action_name(loaded: Archive, current: Page, row: Row) -> Text? {
  if row is :recipient(address) {
    return if current.folded.has(address) { "show attempts" } else { "hide attempts" }
  }

  match try current.link(loaded, row) {
    :message(_) => if row is :original(_) { "original message" } else { "bounce notice" }
    :stay(place) => "log lines for {loaded.stay(place).number}"
  }
}

fn heading(loaded: Archive, id: MessageId) {
  shown = loaded.messages[id]
  subject = Run { text: wording.subject(shown), style: strong }
  ui.styled_text([wording.badge(shown.outcome()), subject], wraps: false)
  details = wording.reach_and_time(loaded, id)
  ui.styled_text([details, Run { text: "from {wording.sender(shown)}" }], wraps: false)
  if shown.total() is none {
    ui.text("The logs don't list its recipients, so there may have been others.", style: muted)
  } else if shown.total() == shown.reached_count() and shown.may_have_others() {
    ui.text(
      "The logs don't show that Postfix is done with it, so there may be others.",
      style: muted,
    )
  }
}

fn row_item(loaded: Archive, current: Page, row: Row, is_narrow: Bool) {
  match row {
    :recipient(address) => recipient_item(loaded, current, address)
    :attempt(attempt) => attempt_item(loaded, attempt, is_narrow)
    :unnamed => {
      count = loaded.messages[current.message()].unnamed_count()
      ui.styled_text([
        wording.badge(:unknown),
        Run { text: "{count} more, not named in these logs" },
      ])
    }
    :notice(id) =>
      message_link(loaded, id, "Bounce notice to {wording.recipients(loaded.messages[id])}")
    :original(id) => message_link(loaded, id, "It's about: {wording.subject(loaded.messages[id])}")
    :stay(stay) => stay_link(loaded, Place { message: current.message(), stay })
    :line(line) => {
      style = if current.link(loaded, row) is none { Style {} } else { link }
      source_item(loaded.logs.lines[line].source, style)
    }
  }
}

fn recipient_item(loaded: Archive, current: Page, address: Address) {
  shown = loaded.messages[current.message()]
  recipient = shown.recipients[address]
  fate = shown.fate(recipient)
  count = recipient.attempts.size.with_noun("attempt", "attempts")
  hidden = if current.folded.has(address) { " ({count} hidden)" } else { "" }
  ui.styled_text([
    wording.badge(fate.outcome),
    Run { text: "{address}", style: strong },
    Run { text: "  {explanation(fate)}{hidden}" },
  ])
}

table explanation(fate: Fate) -> Str {
  :delivered => ""
  :given_up  => "the server gave up"
  :blocked   => "stopped by the spam filter"
  :rejected  => "this server refused it"
  :put_off   => "the sender was told to try again"
  :dropped   => "it left the queue with no outcome logged"
  :waiting   => "the logs end before an outcome"
}

fn attempt_item(loaded: Archive, attempt: Attempt, is_narrow: Bool) {
  logged = loaded.logs.lines[attempt.line].entry
  (what, reply) = words_for(logged.event)
  time_and_number = "{logged.at.wall_clock()}  {logged.queue}"
  ui.row(gap: 2, padding: (4, 0), () => {
    if not is_narrow { ui.label(time_and_number, style: muted) }
    ui.column(width: :fill, () => {
      if is_narrow { ui.text(time_and_number, style: muted) }
      ui.text(what)
      if not reply.is_empty() { ui.text(reply, style: muted) }
    })
  })
}

// Returns what an attempt's line says happened, and the reply.
fn words_for(event: Event) -> (Text, Text) {
  if event is :expired { return ("failed: it waited too long, and expired", "") }
  if event is :rejected(rejection) | :turned_away(rejection) {
    what = if rejection.is_final {
      "failed: {explanation(:rejected)}"
    } else {
      "deferred: {explanation(:put_off)}"
    }

    return (what, rejection.reply)
  }

  :status(status) = event else panic("an attempt comes from a line that tries someone")
  via = if status.via.is_empty() { "" } else { " via {status.via}" }
  what = match status.answer {
    :delivered => "delivered{via}"
    :deferred => "deferred{via}"
    :failed => "failed{via}"
    :blocked => "blocked as spam{via}"
    :filtered(number) => "passed the spam filter{via} → {number}"
    :forwarded(number) => "forwarded{via} → {number}"
  }

  (what, status.reply)
}

fn message_link(loaded: Archive, id: MessageId, title: Str) {
  outcome = wording.badge(loaded.messages[id].outcome())
  ui.styled_text([Run { text: "→ {title}", style: link }, Run { text: "  " }, outcome])
}

fn stay_link(loaded: Archive, place: Place) {
  stay = loaded.stay(place)
  title = if was_turned_away(loaded, stay) {
    "Logged as"
  } else if place.stay == 0 {
    "Queued as"
  } else if was_forwarded(loaded, stay) {
    "Forwarded as"
  } else {
    "Renumbered by the spam filter as"
  }

  ui.styled_text([
    Run { text: "→ {title} {stay.number}", style: link },
    Run { text: "  {stay_summary(loaded, stay)}", style: muted },
  ])
}

fn was_turned_away(loaded: Archive, stay: Stay) -> Bool {
  loaded.logs.lines[stay.lines[0]].entry.event is :turned_away(_)
}

// It goes by the first line that names the number.
fn was_forwarded(loaded: Archive, stay: Stay) -> Bool {
  lines = loaded.logs.lines
  stay.lines.first_where(id => stay.kind_of(lines[id].entry) is :naming) is some(naming)
    and lines[naming].entry.event is :status(status)
    and status.answer is :forwarded(_)
}

fn stay_summary(loaded: Archive, stay: Stay) -> Text {
  if was_turned_away(loaded, stay) { return "1 line, never queued" }
  ending = if stay.has_left { "left the queue" } else { "not seen leaving" }
  "{stay.lines.size.with_noun("line", "lines")}, {ending}"
}

fn source_item(source: Source, style: Style) {
  ui.label(source.location(), style: muted)
  ui.row(padding: (2, 0), () => ui.text(source.text, style: style, width: :fill))
}
