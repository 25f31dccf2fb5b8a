// The ornaments that the player has kept, which every tab shares.
import storage
import widgets/toasts
import ./rules/collection { Collection, ornaments_in, read_collection }
import ./rules/round { Round }
import ./rules/saved { SavedRound }

live stored = storage.slot("ornaments", Collection {}, from_text: read_collection)

// A crash can take the last minute's saves from `stored`, so each ornament is also put here as it's
// kept. Earlier versions of the page use only `stored`, and so it may have some that this doesn't.
live spare =
  storage.slot("spare-ornaments", Collection {}, from_text: read_collection, area: :unsent)

live has_failed = @stored.has_failed or @spare.has_failed

pub live ornaments = ornaments_in(@spare.value, @stored.value)
pub live unreadable_count = max(@stored.value.unreadable.size, @spare.value.unreadable.size)
pub live is_all_unreadable = @stored.is_unreadable or @spare.is_unreadable

// After a save has failed, the shelf still shows the ornament, but Keep has to be tried again.
pub fn is_kept(round: Round) -> Bool { not @has_failed and @ornaments.has(SavedRound.of(round)) }

pub fn keep(round: Round) {
  ornament = SavedRound.of(round)
  @stored.change(it => it.insert(ornament, position: 0))
  @spare.change(it => it.insert(ornament, position: 0))
  if not @has_failed {
    toasts.show("It’s with your ornaments, below.", kind: :success)
  }
}

pub action rub_out(ornament: SavedRound) {
  overlap if running

  if not @ornaments.has(ornament) { return }
  stored_at = @stored.value.newest_first.find(ornament)
  spare_at = @spare.value.newest_first.find(ornament)
  @stored.change(it => it.remove(ornament))
  @spare.change(it => it.remove(ornament))
  if await toasts.show_with_button("The ornament is rubbed out.", "Put it back") {
    if stored_at is some(position) { @stored.change(it => it.insert(ornament, position)) }
    if spare_at is some(position) { @spare.change(it => it.insert(ornament, position)) }
  }
}
