// Puts the screen together.
import extra/term_ui as ui
import ./app { App }
import ./list_view
import ./page_view

// This runs again after every key, so it changes the state only inside a handler.
pub fn show(edit app: App) {
  if app.pages.is_empty() { list_view.show(edit app) } else { page_view.show(edit app) }
  if not app.is_typing and ui.is_pressed(:char('q'), help: "quit") { ui.quit() }
  ui.separator()
  ui.key_help()
}
