// The state of the interface. This module knows nothing about the screen or the keys.
import ./archive { Archive }
import ./logs { Logs }
import ./message { MessageId }

// The state is copied at each key, so whatever grows with the logs is frozen.
pub type App {
  pub readonly archive: Frozen<Archive>,
  pub readonly listed: Frozen<List<MessageId>>,  // newest first
  pub selected: Size = 0,                        // a position in `listed`
}

pub fn App.new(take logs: Logs) -> App {
  loaded = Archive(logs)
  listed = List.filled_by(loaded.messages.size, id => Size(id)).reversed()
  App { archive: Frozen.of(loaded), listed: Frozen.of(listed) }
}
