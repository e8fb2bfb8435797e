// Puts the screen together.
import extra/term_ui as ui
import extra/tui { Style }
import ./app { App }
import ./list_view
import ./logs { Source, Unreadable }
import ./page_view
import ./wording { muted, strong }

const warning = Style { color: :yellow }

// This runs again after every key, so it changes the state only inside a handler.
pub fn show(edit app: App) {
  if app.aside is some(aside) {
    match aside {
      :unreadable => unreadable_lines(app.archive.logs.unreadable)
      :others => other_lines(app.archive.logs.others)
    }

    if ui.is_pressed(:escape, help: "back") or ui.is_pressed(:left) { app.aside = none }
    ui.separator()
  } else {
    if app.pages.is_empty() { list_view.show(edit app) } else { page_view.show(edit app) }
    ui.separator()
    if app.archive.logs.has_overlap { overlap_warning() }
    unreadable_warning(edit app)
    offer_other_lines(edit app)
  }

  if not app.is_typing and ui.is_pressed(:char('q'), help: "quit") { ui.quit() }
  ui.key_help()
}

fn overlap_warning() {
  ui.text("The times in these logs overlap, so lines may be in the wrong history.", style: warning)
}

// This is below every history, since any of them may be missing one of those lines.
fn unreadable_warning(edit app: App) {
  count = app.archive.logs.unreadable.size
  if count == 0 { return }
  lines = count.with_noun("line", "lines")
  ui.label("{lines} couldn't be read, so a history may be incomplete.", style: warning)
  if not app.is_typing and ui.is_pressed(:char('u'), help: "unreadable") { app.aside = :unreadable }
}

fn offer_other_lines(edit app: App) {
  if app.is_typing or app.archive.logs.others.is_empty() { return }
  if ui.is_pressed(:char('x'), help: "other lines") { app.aside = :others }
}

fn unreadable_lines(lines: [Unreadable]) {
  ui.label("Lines that couldn't be read", style: strong)
  ui.separator()
  ui.scroll_list("unreadable", lines.size, index => {
    line = lines[index]
    ui.text("{line.source.location()}: {line.problem.explanation()}", style: warning)
    ui.row(padding: (2, 0), () => ui.text(line.source.text, width: :fill))
  })
}

fn other_lines(lines: [Source]) {
  ui.label("Other lines, which are in no history", style: strong)
  ui.separator()
  ui.scroll_list("others", lines.size, index => {
    ui.label(lines[index].location(), style: muted)
    ui.row(padding: (2, 0), () => ui.text(lines[index].text, width: :fill))
  })
}
