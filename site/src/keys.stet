// The keyboard shortcuts. They follow a video player's, and leave Space to the focused control.
import widgets/shortcuts { Command }
import ./playback { skip_minutes }

pub type Shortcut = toggle | rewind | forward | guide

pub const commands: List<Command<Shortcut>> = [
  Command { id: :toggle, label: "Play or pause", keys: "k" },
  Command { id: :rewind, label: "Rewind {skip_minutes} minutes", keys: "j" },
  Command { id: :forward, label: "Go forward {skip_minutes} minutes", keys: "l" },
  Command { id: :guide, label: "Open this guide", keys: "?" },
]
