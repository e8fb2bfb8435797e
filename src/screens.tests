// Helpers that type keys and read back the screen. A Session runs the view with no terminal.
import unicode
import extra/term_ui as ui
import extra/tui { Frame }
import ./app { App }
import ./logs { Logs }
import ./samples { postfix_log }
import ./view

pub const down = "\x1b[B"
pub const escape = "\x1b"

// These keys open Aunt May's photos, which bounced for Grandpa.
pub const open_photos = "/grandpa\r\r"

pub const overlap_words = "The times in these logs overlap, so lines may be in the wrong history."

pub const one_unnamed = "? unknown    1 more, not named in these logs"

pub fn render(edit session: ui.Session, edit app: App) -> Frame {
  session.render((edit provider) => with ui.View = edit provider { view.show(edit app) })
}

// Types each group of keys in turn, and returns the screen.
pub fn frame_after(take log: Logs, groups: [Str], size: (Size, Size) = (80, 24)) -> Frame {
  var app = App(log), session = ui.Session.new(size)
  for keys in groups { session.send_keys(keys) }
  render(edit session, edit app)
}

// The rows that aren't blank or rules.
pub fn rows_after(take log: Logs, groups: [Str], size: (Size, Size) = (80, 24)) -> List<Text> {
  screen = frame_after(log, groups, size).text()
  screen.lines()
    .filter(row => not row.is_blank() and not row.starts_with("─"))
    .map(row => Text(row.trim_end()))
}

// The rows of a screen that's this wide, without the scroll bar.
pub fn rows_at_width(take log: Logs, keys: Str, columns: Size) -> List<Text> {
  rows_after(log, [keys], (columns, 30))
    .map(row => Text(unicode.first_graphemes(row, columns - 1).trim_end()))
}

pub fn selection_after(take log: Logs, groups: [Str]) -> Text {
  ui.highlighted_text(frame_after(log, groups))
}

// Presses Down this many times, and returns each different row that was on the screen on the way.
// The last column is left out, since it has the scroll bar.
pub fn rows_while_scrolling(take log: Logs, keys: Str, presses: Int) -> Set<Text> {
  var app = App(log), session = ui.Session.new((80, 24)), seen = Set<Text>()
  session.send_keys(keys)
  for _ in 0..=presses {
    screen = render(edit session, edit app).text()
    for row in screen.lines() { seen.add(unicode.first_graphemes(row, 79).trim()) }
    session.send_keys(down)
  }

  seen
}

// The two rows of each message in the list.
pub fn listed(take log: Logs, keys: Str = "") -> List<Text> {
  rows = rows_after(log, [keys], (120, 40))
  copy rows[2..rows.size - 1]
}

// The rows of the page that these keys open, without the help.
pub fn opened(take log: Logs, keys: Str = "\r") -> List<Text> {
  rows = rows_after(log, [keys], (160, 40))
  copy rows[..rows.size - 1]
}

// Leaves out the replies, which are indented furthest.
pub fn without_replies(rows: [Text]) -> List<Text> {
  rows.filter(row => not row.starts_with("     "))
}

// The outcome and the count of the only message in this log.
pub fn verdict(short: Str) -> Text {
  [top, below] = listed(postfix_log(short)) else panic("there's one message")
  "{top.words().list()[1]}, {below.words().list()[..3].join(" ")}"
}

// The recipients and attempts on the first message's page.
pub fn recipient_rows(short: Str) -> List<Text> {
  without_replies(opened(postfix_log(short)))[2..].filter(row => not row.starts_with("→"))
}
