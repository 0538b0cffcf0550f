// The save in the browser's storage, which every tab of the game shares.
import storage
import widgets/toasts
import ../rules/game { Game }
import ../rules/journal { Journal }
import ./clock

live slot = storage.slot("journal", Journal { seed: 0 }, on.outside_change: give_way())

// Whether another tab has saved since this one did, so that what's shown here is out of date.
pub var is_stale = false

// The saved game, if there is one. If it can't be played, it's set aside and the player is told.
pub fn load() -> (Journal, Game)? {
  if @slot.found is some(found) and found.replay() is some(played) { return (found, played) }

  if @slot.found is not none or @slot.is_unreadable {
    set_aside()
    toasts.show("The saved game couldn't be read, so this is a new one.", kind: :warning)
  }

  none
}

// A later version may be able to play it. This is where the slot keeps text that it can't read.
fn set_aside() {
  _ = Storage.set(:local, "journal.unread", Storage.get(:local, "journal"))
}

pub fn write(journal: Journal) {
  // A tab that was frozen hasn't heard what the others have saved.
  @slot.read_again()
  if not @is_stale { @slot.set(journal) }
}

fn give_way() {
  // If the save was only cleared away, this tab has the one copy that's left.
  if @slot.found is none { return }
  clock.set_speed(:paused)
  @is_stale = true
}

// A tab that has just begun a game may save again.
pub fn take_over() { @is_stale = false }
