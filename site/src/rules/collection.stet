// The shelf as one text, which is all that earlier versions of the page know of.
import json { Json, RawJson }
import ./saved { SavedRound }

// `unreadable` has the entries that are damaged, or that a later version of the page wrote.
// Don't add a field, since a tab that runs an earlier version won't save over one.
pub data Collection { newest_first: List<SavedRound> = [], unreadable: List<RawJson> = [] }
Collection is Json { is_saved = true }

// The same, before its entries have been read.
data Entries is Json { newest_first: List<RawJson> = [], unreadable: List<RawJson> = [] }

pub fn read_collection(text: Str) -> Collection? {
  if json.try_decode<Collection>(text) is some(whole) and whole.is_tidy() { return whole }
  entries = try json.try_decode<Entries>(text)
  sort_out(entries.newest_first + entries.unreadable)
}

fn Collection.is_tidy(self) -> Bool {
  @unreadable.is_empty() and Set.of(@newest_first).size == @newest_first.size
}

// Each entry is read by itself, so a bad one neither hides the others nor is lost at the next save.
fn sort_out(entries: [RawJson]) -> Collection {
  claim every entry in entries {
    match json.try_decode<SavedRound>(entry.text()) {
      some(ornament) => result.newest_first.has(ornament)
      none => result.unreadable.has(entry)
    }
  }

  var collection = Collection {}
  for entry in entries {
    match json.try_decode<SavedRound>(entry.text()) {
      some(ornament) => if not collection.newest_first.has(ornament) {
        collection.newest_first.push(ornament)
      }
      none => collection.unreadable.push(entry)
    }
  }

  collection
}

// The order that earlier versions show. The spare copy has the newest ornaments.
pub fn ornaments_in(spare_copy: [SavedRound], main_copy: [SavedRound]) -> List<SavedRound> {
  claim every ornament: SavedRound {
    result.has(ornament) == (spare_copy.has(ornament) or main_copy.has(ornament))
  }

  spared = Set.of(spare_copy)
  spare_copy + main_copy.filter(ornament => not spared.has(ornament))
}
