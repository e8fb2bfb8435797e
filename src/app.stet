// The state of the interface. This module knows nothing about the screen or the keys.
import ./archive { Archive }
import ./filter { Filter }
import ./logs { Logs }
import ./message { MessageId, Outcome }
import ./page { Page }

// A list of the lines that are in no history.
pub type Aside = unreadable | others

// The state is copied at each key, so whatever grows with the logs is frozen.
pub type App {
  pub readonly archive: Frozen<Archive>,
  pub readonly filter: Filter = Filter {},
  pub readonly listed: Frozen<List<MessageId>>,
  pub selected: Size = 0,  // a position in `listed`
  pub is_typing: Bool = false,
  pub aside: Aside? = none,    // the one that's shown over everything else
  pub pages: List<Page> = [],  // those that are open over the list, with the visible one last
}
  // The list is never out of step with the filter.
  claim @listed.value == @filter.select(@archive.messages)

pub fn App.new(take logs: Logs) -> App {
  claim identical(result.archive.logs, logs) and result.filter == Filter {}

  loaded = Archive(logs)
  listed = Filter {}.select(loaded.messages)
  App { archive: Frozen.of(loaded), listed: Frozen.of(listed) }
}

// The same message stays selected if it still matches.
pub fn App.set_filter(edit self, take filter: Filter) {
  claim @filter == filter and identical(@archive, old @archive)
  claim if (old @listed).get(old @selected) is some(id) and @listed.has(id) {
    @listed.get(@selected) == id
  }

  if filter == @filter { return }
  listed = filter.select(@archive.messages)
  @selected = if @listed.get(@selected) is some(id) { listed.find(id) else 0 } else { 0 }
  @listed = Frozen.of(listed)
  @filter = filter
}

pub fn App.filter_by_next_outcome(edit self) {
  claim @filter.address == old @filter.address and @filter.outcome != old @filter.outcome

  @set_filter(Filter { ..@filter, outcome: next_outcome(@filter.outcome) })
}

table next_outcome(current: Outcome?) -> Outcome? {
  none             => :failed
  some(:failed)    => :unknown
  some(:unknown)   => :delivered
  some(:delivered) => none
}

// Opens the selected message, or acts on the selected row of the visible page.
pub fn App.open_selected(edit self) {
  edit current = @pages.last() else {
    if @listed.get(@selected) is some(id) { @pages.push(Page(@archive, :message(id))) }
    return
  }

  row = current.rows.get(current.selected) else return
  if row is :recipient(address) { return current.toggle_fold(@archive, address) }
  if current.follow(@archive, row) is some(next) { @pages.push(next) }
}

pub fn App.show_selected_row(edit self) {
  edit current = @pages.last() else panic("a page is open")
  current.is_showing_one_row = true
}

pub fn App.go_back(edit self) { _ = @pages.pop() }
