// Keeps the colony in the browser's storage, which all tabs share. Every change is saved, unless
// another tab has saved first. Then this one gives way, since that save may hold days of play.
import json
import storage
import widgets/toasts
import ./game
import ./rules/colony { Colony }
import ./rules/night

const storage_key = "colony"

live shared = shared_colony(on.outside_change: game.follow_other_tab(), on.retry: save())

// The colony that the game opens with, or takes on from another tab.
pub live latest = @shared.value

task warn_if_unreadable {
  if @shared.is_unreadable {
    toasts.show(
      "Your saved colony couldn't be read, so this is a new tank.",
      kind: :warning,
      duration: 0s,
    )
  }
}

task keep_saved {
  restart on game.colony

  if game.colony != @latest { save() }
}

fn save() {
  @shared.offer(game.colony)
  if @latest != game.colony { game.follow_other_tab() }
}

// A slot that goes on hearing other tabs, and saving, after a save has failed. Left to itself, a
// slot ignores their saves from then on, and its `change` fails for good so as not to erase them.
helper shared_colony(on.outside_change, on.retry) {
  live slot = storage.slot(storage_key, night.founders(), on.outside_change: on.outside_change())
  pub live value = @slot.value
  pub live is_unreadable = @slot.is_unreadable

  // This listens while the slot doesn't. Nothing reads it, but a watch has to have a name.
  live listener = storage.watch(storage_key, on.outside_change: if @slot.has_failed { on.retry() })
  var text_at_failure: Text? = none

  // Afterward `value` is this colony, or else the one that another tab saved first.
  pub fn offer(ours: Colony) {
    if @slot.has_failed {
      @slot.set(saved_since_failure() else ours)
    } else {
      known = copy @value
      @slot.change(newest => if newest == known { newest = copy ours })
    }

    if @slot.has_failed { @text_at_failure = Storage.get(:local, storage_key) }
  }

  // Storage that's erased or damaged doesn't count, since this tab has the only copy of its colony.
  fn saved_since_failure() -> Colony? {
    text = try Storage.get(:local, storage_key)
    if text == @text_at_failure { none } else { json.try_decode<Colony>(text) }
  }
}
