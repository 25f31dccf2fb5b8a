// A copy of the whole shelf, which is all that earlier versions of the page know of.
import json { Json, RawJson }
import ./saved { SavedRound }

// `unreadable` has the entries that are damaged, or that a later version of the page wrote.
// `follows_records` is dropped whenever an earlier version saves, since it doesn't know that field.
pub data Collection {
  newest_first: List<SavedRound> = [],
  unreadable: List<RawJson> = [],
  follows_records: Bool = false,
}
Collection is Json { is_saved = true }

// The same, before its entries have been read.
data Entries is Json { newest_first: List<RawJson> = [], unreadable: List<RawJson> = [], follows_records: Bool = false }

pub fn read_collection(text: Str) -> Collection? {
  if json.try_decode<Collection>(text) is some(whole) and whole.is_tidy() { return whole }
  entries = try json.try_decode<Entries>(text)
  Collection { ..sort_out(entries.newest_first + entries.unreadable), follows_records: entries.follows_records }
}

fn Collection.is_tidy(self) -> Bool {
  @unreadable.is_empty() and Set.of(@newest_first).size == @newest_first.size
}

// Each entry is read by itself, so a bad one neither hides the others nor is lost at the next save.
fn sort_out(entries: [RawJson]) -> Collection {
  claim every entry in entries {
    match json.try_decode<SavedRound>(entry.text()) {
      some(ornament) => result.newest_first.has(ornament)
      none => result.unreadable.has(entry)
    }
  }

  var collection = Collection {}
  for entry in entries {
    match json.try_decode<SavedRound>(entry.text()) {
      some(ornament) => collection.insert(ornament, position: collection.newest_first.size)
      none => collection.unreadable.push(entry)
    }
  }

  collection
}

// An ornament that's there already stays where it is.
pub fn Collection.insert(edit self, ornament: SavedRound, position: Size) {
  claim @newest_first.has(ornament)
  claim if (old @newest_first).has(ornament) { identical(self, old self) }
  claim @differs_only_in(ornament, old self)

  if @newest_first.has(ornament) { return }
  @newest_first.insert(min(position, @newest_first.size), ornament)
}

pub fn Collection.remove(edit self, ornament: SavedRound) {
  claim not @newest_first.has(ornament)
  claim @differs_only_in(ornament, old self)

  @newest_first.retain(other => other != ornament)
}

pub spec fn Collection.differs_only_in(self, ornament: SavedRound, before: Collection) -> Bool {
  @unreadable == before.unreadable
    and @newest_first.filter(other => other != ornament)
      == before.newest_first.filter(other => other != ornament)
}

// An earlier page knows nothing of the records, so it may have kept a rubbed-out ornament afresh.
pub fn Collection.without(self, rubbed_out: Set<SavedRound>) -> Collection {
  if not @follows_records { return self }
  Collection { ..self, newest_first: @newest_first.filter(other => not rubbed_out.has(other)) }
}

// What an earlier page shows. Its spare copy lacks only the oldest ornaments, so its own come first.
pub fn ornaments_in(spare: Collection, stored: Collection) -> List<SavedRound> {
  claim every ornament: SavedRound {
    result.has(ornament) == (spare.newest_first.has(ornament) or stored.newest_first.has(ornament))
  }

  spared = Set.of(spare.newest_first)
  spare.newest_first + stored.newest_first.filter(ornament => not spared.has(ornament))
}
