// The ornaments that the player has kept, which every tab shares.
import json { Json }
import storage
import widgets/toasts
import ./rules/round { Round }
import ./rules/saved { SavedRound }

data Keepsakes is Json { newest_first: List<SavedRound> = [] }

live stored = storage.slot("ornaments", Keepsakes {})

pub live ornaments = @stored.value.newest_first

// After a save has failed, the shelf still shows the ornament, but Keep has to be tried again.
pub fn is_kept(round: Round) -> Bool {
  not @stored.has_failed and @ornaments.has(SavedRound.of(round))
}

pub fn keep(round: Round) {
  insert(SavedRound.of(round), position: 0)
  if not @stored.has_failed {
    toasts.show("It’s with your ornaments, below.", kind: :success)
  }
}

pub action rub_out(ornament: SavedRound) {
  overlap if running

  position = @ornaments.find(ornament) else return
  @stored.change(it => it.newest_first.retain(other => other != ornament))
  if await toasts.show_with_button("The ornament is rubbed out.", "Put it back") {
    insert(ornament, position)
  }
}

fn insert(ornament: SavedRound, position: Int) {
  @stored.change(it => {
    if it.newest_first.has(ornament) { return }
    it.newest_first.insert(min(position, it.newest_first.size), ornament)
  })
}
