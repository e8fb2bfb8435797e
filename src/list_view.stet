// The first screen, which lists the messages.
import extra/term_ui as ui
import extra/tui { Run }
import ./app { App }
import ./archive { Archive }
import ./message { MessageId }
import ./wording { muted, strong }

pub fn show(edit app: App) {
  ui.label("What happened to that email?", style: strong)
  ui.separator()
  if app.listed.is_empty() {
    ui.text("There are no messages in these logs.")
    return ui.spacer()
  }

  app.selected = ui.list("messages", app.listed.size, app.selected, row => {
    message_item(app.archive, app.listed[row])
  })
}

fn message_item(loaded: Archive, id: MessageId) {
  shown = loaded.messages[id]
  badge = wording.badge(shown.outcome())
  addresses = "{wording.sender(shown)} → {wording.recipients(shown)}"
  ui.styled_text([badge, Run { text: addresses }], wraps: false)

  reach = "  {wording.reach(shown)}".pad_end(badge.text.char_count())
  details = Run { text: "{reach}{loaded.first_seen(id).wall_clock()}  ", style: muted }
  ui.styled_text([details, Run { text: wording.subject(shown) }], wraps: false)
}
