// The first screen, which lists the messages.
import extra/term_ui as ui
import extra/tui { Run }
import ./app { App }
import ./archive { Archive }
import ./filter { Filter }
import ./message { MessageId }
import ./wording { muted, strong }

pub fn show(edit app: App) {
  ui.row(gap: 2, () => {
    ui.label("What happened to that email?", style: strong, width: :fill)
    total = app.archive.messages.size.with_noun("message", "messages")
    ui.label(
      if app.filter.is_active() { "{app.listed.size.with_commas()} of {total}" } else { total }
    )
  })

  filter_bar(edit app)
  ui.separator()
  message_list(edit app)
  if not app.is_typing { shortcuts(edit app) }
}

fn filter_bar(edit app: App) {
  ui.row(gap: 1, () => {
    ui.label("Address:", style: muted)
    if app.is_typing {
      address_input(edit app)
    } else {
      ui.label(if app.filter.address.is_blank() { "any" } else { app.filter.address }, width: :fill)
    }

    ui.label("Outcome:", style: muted)
    ui.label(app.filter.outcome?.name else "any", width: :fixed(9))
  })
}

// The list narrows with each letter.
fn address_input(edit app: App) {
  var address = copy app.filter.address
  if ui.text_input("address", edit address, placeholder: "part of an address, and then Enter") {
    app.is_typing = false
  }

  ui.autofocus("address")
  if ui.is_pressed(:escape, help: "any address") { (address, app.is_typing) = ("", false) }
  app.set_filter(Filter { ..app.filter, address })
}

fn message_list(edit app: App) {
  if app.listed.is_empty() {
    is_filtered_out = not app.archive.messages.is_empty()
    ui.text(
      if is_filtered_out { "No message matches." } else { "There are no messages in these logs." }
    )
    return ui.spacer()
  }

  app.selected = ui.list(
    "messages",
    app.listed.size,
    app.selected,
    takes_focus: not app.is_typing,
    row => { message_item(app.archive, app.listed[row]) },
  )
}

fn shortcuts(edit app: App) {
  if ui.is_pressed(:enter, help: "open") or ui.is_pressed(:right) { app.open_selected() }
  if ui.is_pressed(:char('/'), help: "address") { app.is_typing = true }
  if ui.is_pressed(:char('o'), help: "outcome") { app.filter_by_next_outcome() }
  if app.filter.is_active() and ui.is_pressed(:escape, help: "show all") {
    app.set_filter(Filter {})
  }
}

fn message_item(loaded: Archive, id: MessageId) {
  shown = loaded.messages[id]
  addresses = "{wording.sender(shown)} → {wording.recipients(shown)}"
  ui.styled_text([wording.badge(shown.outcome()), Run { text: addresses }], wraps: false)

  details = wording.reach_and_time(loaded, id)
  ui.styled_text([details, Run { text: wording.subject(shown) }], wraps: false)
}
