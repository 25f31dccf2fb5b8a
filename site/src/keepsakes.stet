// Stores the ornaments that the player has kept, which every tab shares. rules/shelf.stet decides
// what to store.
import page
import storage
import widgets/toasts
import ./rules/collection { Collection, read_collection }
import ./rules/places { Placed }
import ./rules/round { Round }
import ./rules/saved { SavedRound }
import ./rules/shelf { Change, Shelf }

// Records outlast a crash, and no tab's save can undo another's, since each has a key of its own.
live records = storage.records<Placed>("shelf")

// This copy of the shelf is for earlier versions of the page, which may add to it. It also stands
// in for the records until they've been read, or if they can't be.
live main_copy = storage.slot("ornaments", Collection {}, from_text: read_collection)

// Earlier versions also put each ornament here, in case of a crash. This one only takes them out.
live spare_copy =
  storage.slot("spare-ornaments", Collection {}, from_text: read_collection, area: :unsent)

live shelf =
  Shelf(@records.all.values(), @spare_copy.value.newest_first, @main_copy.value.newest_first)

live has_failed = @records.has_failed or @main_copy.has_failed or @spare_copy.has_failed

pub live ornaments = @shelf.shown.map(placed => placed.ornament)
pub live is_all_unreadable = @main_copy.is_unreadable or @spare_copy.is_unreadable
pub live may_lack_some = @records.is_unavailable

pub live unreadable_count = max(
  @records.unreadable.size,
  max(@main_copy.value.unreadable.size, @spare_copy.value.unreadable.size),
)

// After a save has failed, the shelf still shows the ornament, but Keep has to be tried again.
pub fn is_kept(round: Round) -> Bool { not @has_failed and @ornaments.has(SavedRound.of(round)) }

pub action keep(round: Round) {
  queue if running

  ornament = SavedRound.of(round)
  if @records.is_loading {
    // Its place can't be known yet, so it has a likely one in case the page is left meanwhile.
    key = page.uuid()
    @records.set(key, @shelf.placed_first(ornament, Clock.now()))
    await until not @records.is_loading
    @records.remove(key)
  }

  store(reread_shelf().keep(ornament, Clock.now()))
  say_when_saved()
}

action say_when_saved() {
  restart if running

  await until @records.is_saved
  if not @has_failed {
    toasts.show("It’s with your ornaments, below.", kind: :success)
  }
}

pub action rub_out(ornament: SavedRound) {
  overlap if running

  await until not @records.is_loading
  before = reread_shelf()
  placed = before.find(ornament) else return
  store(before.rub_out(placed))
  if await toasts.show_with_button("The ornament is rubbed out.", "Put it back") {
    if reread_shelf().put_back(placed) is some(change) { store(change) }
  }
}

// A change rewrites both copies, so it has to start from them as they are now. This tab may have
// missed another's save, as it does while it's frozen.
fn reread_shelf() -> Shelf {
  @main_copy.read_again()
  @spare_copy.read_again()
  @shelf
}

fn store(change: Change) {
  replace_records(change.records)
  @main_copy.change(it => it.newest_first = copy change.main_copy)
  if not @main_copy.has_failed { @spare_copy.change(it => it.newest_first.clear()) }
}

fn replace_records(fresh: [Placed]) {
  replaced = Set.of(fresh.map(placed => placed.ornament))
  for key, record in @records.all {
    if replaced.has(record.ornament) { @records.remove(key) }
  }

  for placed in fresh { @records.set(page.uuid(), placed) }
}
