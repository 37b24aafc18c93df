// The earlier pictures as the browser has them saved, and the only code that changes them.
import storage
import widgets/toasts
import ./keeping
import ./rules/code
import ./rules/design { Design }
import ./rules/earlier
import ./rules/numbered
import ./stored { area }

const prefix = "earlier/"

var saved = stored.read_list(prefix)
live other_tabs = storage.watch(prefix, on.outside_change: load())

pub live pictures = earlier.readable(@saved)
pub live unreadable_count = @saved.size - @pictures.size

fn load() { @saved = stored.read_list(prefix) }

pub fn remember(replaced: Design) {
  load()
  if not earlier.goes_first(replaced, @pictures, keeping.has(replaced)) { return }
  key = numbered.key(prefix, numbered.highest(@saved) + 1)
  if not Storage.set_if_unchanged(area, key, none, code.encode(replaced)) {
    toasts.show(
      "This browser wouldn’t store your last picture. Undo brings it back.",
      kind: :warning,
    )
    return
  }

  for listed in earlier.displaced_by(replaced, @pictures) {
    _ = Storage.set(area, numbered.key(prefix, listed.number), none)
  }

  load()
}
