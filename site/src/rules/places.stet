// Each ornament's own record, and the shelf that the records and the copies make between them.
import json { Json }
import ./collection { ornaments_in }
import ./saved { SavedRound }

// The highest place is first on the shelf, and an ornament's place doesn't depend on the others.
// One that's rubbed out keeps its record, so that its place isn't reused and a copy that's out of
// date can't bring it back.
pub data Placed is Json { ornament: SavedRound, place: Int, is_rubbed_out: Bool = false }

// Two tabs may each write a record of one ornament, and the later keeping is the one that counts.
fn Placed.outranks(self, other: Placed) -> Bool {
  @place > other.place or (@place == other.place and @is_rubbed_out)
}

// Ornaments that were kept at the same instant may share a place.
fn Placed.comes_before(self, other: Placed) -> Bool {
  @place > other.place
    or (@place == other.place and json.encode(@ornament) < json.encode(other.ornament))
}

fn latest_of(records: [Placed]) -> Map<SavedRound, Placed> {
  var latest = Map<SavedRound, Placed>()
  for record in records {
    if latest.get(record.ornament) is some(other) and other.outranks(record) { continue }
    latest[record.ornament] = record
  }

  latest
}

fn highest_place(records: [Placed]) -> Int { records.map(record => record.place).max() else 0 }

// The time orders what two tabs keep before they hear of each other, but a clock can be set back.
pub fn first_place(taken: [Placed], now: Moment) -> Int {
  claim every other in taken { result > other.place }

  max(now.ms(), highest_place(taken) + 1)
}

// What the shelf shows. `stored` may be out of date, but `spare` has only what an earlier page has
// kept, perhaps afresh. An ornament with no place yet goes just ahead of the next in those copies.
pub fn shelf_from(records: [Placed], spare: [SavedRound], stored: [SavedRound]) -> List<Placed> {
  latest = latest_of(records)
  var shelf = latest.values().filter(record => not record.is_rubbed_out)
  copied =
    ornaments_in(spare, stored.filter(ornament => latest.get(ornament)?.is_rubbed_out != true))
  front = highest_place(shelf)
  var place = 0
  for ornament in reverse copied {
    if latest.get(ornament) is some(record) and not record.is_rubbed_out {
      place = record.place
    } else {
      // The newest also goes ahead of any that may yet be put back.
      if place == front { place = highest_place(records) }
      place += 1
      shelf.push(Placed { ornament, place })
    }
  }

  shelf.sort_with((one, other) => one.comes_before(other))
  shelf
}
