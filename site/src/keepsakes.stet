// The ornaments that the player has kept, which every tab shares.
import page
import storage
import widgets/toasts
import ./rules/collection { Collection, read_collection }
import ./rules/places { Placed, first_place, shelf_from }
import ./rules/round { Round }
import ./rules/saved { SavedRound }

// Records outlast a crash, and no tab's save can undo another's, since each has a key of its own.
live records = storage.records<Placed>("shelf")

// This copy of the shelf is for earlier versions of the page, which may add to it. It also stands
// in for the records until they've been read, or if they can't be.
live stored = storage.slot("ornaments", Collection {}, from_text: read_collection)

// Earlier versions also put each ornament here, in case of a crash. This one only takes them out.
live spare =
  storage.slot("spare-ornaments", Collection {}, from_text: read_collection, area: :unsent)

live shelf =
  shelf_from(@records.all.values(), @spare.value.newest_first, @stored.value.newest_first)

live has_failed = @records.has_failed or @stored.has_failed or @spare.has_failed

pub live ornaments = @shelf.map(placed => placed.ornament)
pub live is_all_unreadable = @stored.is_unreadable or @spare.is_unreadable
pub live may_lack_some = @records.is_unavailable

pub live unreadable_count =
  max(@records.unreadable.size, max(@stored.value.unreadable.size, @spare.value.unreadable.size))

// After a save has failed, the shelf still shows the ornament, but Keep has to be tried again.
pub fn is_kept(round: Round) -> Bool { not @has_failed and @ornaments.has(SavedRound.of(round)) }

pub action keep(round: Round) {
  queue if running

  ornament = SavedRound.of(round)
  if @records.is_loading {
    // Its place can't be known yet, so it has a likely one in case the page is left meanwhile.
    key = page.uuid()
    @records.set(key, placed_first(ornament))
    await until not @records.is_loading
    @records.remove(key)
  }

  save(look_for(ornament) else placed_first(ornament))
  say_when_saved()
}

action say_when_saved() {
  restart if running

  await until @records.is_saved
  if not @has_failed {
    toasts.show("It’s with your ornaments, below.", kind: :success)
  }
}

pub action rub_out(ornament: SavedRound) {
  overlap if running

  await until not @records.is_loading
  placed = look_for(ornament) else return
  save(Placed { ..placed, is_rubbed_out: true })
  if await toasts.show_with_button("The ornament is rubbed out.", "Put it back") {
    if look_for(ornament) is none { save(placed) }
  }
}

fn placed_first(ornament: SavedRound) -> Placed {
  Placed { ornament, place: first_place(@records.all.values() + @shelf, Clock.now()) }
}

// This comes before each save, which would otherwise drop what a tab has missed from the copies.
fn look_for(ornament: SavedRound) -> Placed? {
  @stored.read_again()
  @spare.read_again()
  @shelf.first_where(placed => placed.ornament == ornament)
}

// The ornaments that are only in a copy get records too, so that their places no longer shift.
fn save(changed: Placed) {
  recorded = Set.of(@records.all.values())
  fresh = @shelf.filter(it => it.ornament != changed.ornament and not recorded.has(it)) + [changed]
  replaced = Set.of(fresh.map(it => it.ornament))
  for key, record in @records.all {
    if replaced.has(record.ornament) { @records.remove(key) }
  }

  for placed in fresh { @records.set(page.uuid(), placed) }

  shown = @ornaments.filter(other => other != changed.ornament or not changed.is_rubbed_out)
  @stored.change(it => it.newest_first = copy shown)
  if not @stored.has_failed { @spare.change(it => it.newest_first.clear()) }
}
