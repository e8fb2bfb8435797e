// What the screen shows, and what each key does.
import extra/term_ui as ui

// This runs again after every key, so it changes the state only inside a handler.
pub fn show(lines: [Text]) {
  ui.scroll_list("lines", lines.size, index => ui.label(lines[index]))
  if ui.is_pressed(:char('q'), help: "quit") { ui.quit() }
  ui.key_help()
}
