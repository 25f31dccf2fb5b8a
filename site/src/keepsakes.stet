// The ornaments that the player has kept, which every tab shares.
import storage
import widgets/toasts
import ./rules/collection { Collection, read_collection }
import ./rules/round { Round }
import ./rules/saved { SavedRound }

live stored = storage.slot("ornaments", Collection {}, from_text: read_collection)

pub live ornaments = @stored.value.newest_first
pub live unreadable_count = @stored.value.unreadable.size
pub live is_all_unreadable = @stored.is_unreadable

// After a save has failed, the shelf still shows the ornament, but Keep has to be tried again.
pub fn is_kept(round: Round) -> Bool {
  not @stored.has_failed and @ornaments.has(SavedRound.of(round))
}

pub fn keep(round: Round) {
  ornament = SavedRound.of(round)
  @stored.change(it => it.insert(ornament, position: 0))
  if not @stored.has_failed {
    toasts.show("It’s with your ornaments, below.", kind: :success)
  }
}

pub action rub_out(ornament: SavedRound) {
  overlap if running

  position = @ornaments.find(ornament) else return
  @stored.change(it => it.remove(ornament))
  if await toasts.show_with_button("The ornament is rubbed out.", "Put it back") {
    @stored.change(it => it.insert(ornament, position))
  }
}
