// Each ornament's own record, and the shelf that the records and the copies make between them.
import json { Json }
import ./collection { ornaments_in }
import ./saved { SavedRound }

// The highest place is first on the shelf, and an ornament's place doesn't depend on the others.
// One that's rubbed out keeps its record, so that its place isn't reused and a copy that's out of
// date can't bring it back.
pub data Placed is Json { ornament: SavedRound, place: Int, is_rubbed_out: Bool = false }

// Two tabs may each write a record of one ornament, and the later keeping is the one that counts.
fn Placed.outranks(self, other: Placed) -> Bool {
  @place > other.place or (@place == other.place and @is_rubbed_out)
}

fn latest_of(records: [Placed]) -> Map<SavedRound, Placed> {
  claim every ornament, found in result { found.ornament == ornament and records.has(found) }
  claim every record in records {
    result.get(record.ornament) is some(found) and (found == record or found.outranks(record))
  }

  var latest = Map<SavedRound, Placed>()
  for record in records {
    if latest.get(record.ornament) is some(other) and other.outranks(record) { continue }
    latest[record.ornament] = record
  }

  latest
}

fn highest_place(records: [Placed]) -> Int { records.map(record => record.place).max() else 0 }

// The time orders what two tabs keep before they hear of each other, but a clock can be set back.
pub fn first_place(taken: [Placed], now: Moment) -> Int {
  claim every other in taken { result > other.place }

  max(now.ms(), highest_place(taken) + 1)
}

// What the shelf shows. `stored` may be out of date, but `spare` has only what an earlier page has
// kept, perhaps afresh.
pub fn shelf_from(records: [Placed], spare: [SavedRound], stored: [SavedRound]) -> List<Placed> {
  // Whatever the copies say, an ornament has its place until it's rubbed out or kept afresh.
  claim every kept in records {
    result.has(kept)
      or kept.is_rubbed_out
      or records.any(other => other.ornament == kept.ornament and other.outranks(kept))
  }

  // What an earlier page stored is there, unless this one has rubbed it out.
  claim every ornament in spare { result.any(shown => shown.ornament == ornament) }
  claim every ornament in stored {
    result.any(shown => shown.ornament == ornament)
      or records.any(other => other.ornament == ornament and other.is_rubbed_out)
  }

  // Nothing else is, and a copy that's out of date brings back nothing that was rubbed out.
  claim every shown in result {
    records.has(shown) or spare.has(shown.ornament) or stored.has(shown.ornament)
  }

  claim every shown in result {
    every other in records {
      if other.ornament == shown.ornament and not spare.has(shown.ornament) {
        records.has(shown) and not other.outranks(shown)
      }
    }
  }

  claim every i in 1..result.size { result[i - 1].place >= result[i].place }

  latest = latest_of(records)
  recorded = latest.values().filter(record => not record.is_rubbed_out)
  copied =
    ornaments_in(spare, stored.filter(ornament => latest.get(ornament)?.is_rubbed_out != true))
  unrecorded = unrecorded_in(copied, recorded, highest_place(records))
  prove every shown in recorded {
    latest.get(shown.ornament) == shown and not shown.is_rubbed_out
  }

  in_order(recorded + unrecorded)
}

// Each goes just ahead of the next in `copied`. One that's newer than all that are recorded also
// goes ahead of `highest`, since the ornament there may yet be put back.
fn unrecorded_in(copied: [SavedRound], recorded: [Placed], highest: Int) -> List<Placed> {
  claim every ornament in copied {
    recorded.any(it => it.ornament == ornament) or result.any(it => it.ornament == ornament)
  }

  claim every placed in result {
    copied.has(placed.ornament) and not recorded.any(it => it.ornament == placed.ornament)
  }

  places = Map.of(recorded, it => (it.ornament, it.place))
  front = highest_place(recorded)
  var unrecorded = List<Placed>(), place = 0
  for ornament in reverse copied {
    if places.get(ornament) is some(known) {
      place = known
    } else {
      place = 1 + if place == front { highest } else { place }
      unrecorded.push(Placed { ornament, place })
    }
  }

  unrecorded
}

// Two that were kept at the same instant may share a place, and every tab has to order them alike.
fn in_order(shelf: [Placed]) -> List<Placed> {
  claim every placed in shelf { result.has(placed) }
  claim every placed in result { shelf.has(placed) }
  claim every i in 1..result.size { result[i - 1].place >= result[i].place }

  shelf.sorted_by(placed => (-placed.place, json.encode(placed.ornament)))
}
