// Each ornament's own record, and the shelf that the records and the copies make between them.
import json { Json }
import ./collection { ornaments_in }
import ./saved { SavedRound }

// The highest place is first on the shelf, and an ornament's place doesn't depend on the others.
// One that's rubbed out keeps its record, so that its place isn't reused and a copy that's out of
// date can't bring it back.
pub data Placed is Json { ornament: SavedRound, place: Int, is_rubbed_out: Bool = false }

// Two tabs may each write a record of one ornament, and the later keeping is the one that counts.
fn Placed.outranks(self, other: Placed) -> Bool {
  @place > other.place or (@place == other.place and @is_rubbed_out)
}

// Whether a record puts its ornament on the shelf. One that's rubbed out outranks itself.
pub spec fn stands(record: Placed, records: [Placed]) -> Bool {
  records.has(record) and every other in records {
    other.ornament != record.ornament or not other.outranks(record)
  }
}

pub fn latest_of(records: [Placed]) -> Map<SavedRound, Placed> {
  claim every ornament, found in result { found.ornament == ornament and records.has(found) }
  claim every record in records {
    result.get(record.ornament) is some(found) and (found == record or found.outranks(record))
  }

  var latest = Map<SavedRound, Placed>()
  for record in records {
    if latest.get(record.ornament) is some(other) and other.outranks(record) { continue }
    latest[record.ornament] = record
  }

  latest
}

fn highest_place(records: [Placed]) -> Int { records.map(record => record.place).max() else 0 }

// The time orders what two tabs keep before they hear of each other, but a clock can be set back.
pub fn first_place(taken: [Placed], now: Moment) -> Int {
  claim every other in taken { result > other.place }

  max(now.ms(), highest_place(taken) + 1)
}

// What the shelf shows. The main copy may be out of date, but the spare copy has only what an
// earlier page has kept, perhaps afresh.
pub fn shelf_from(
  records: [Placed],
  spare_copy: [SavedRound],
  main_copy: [SavedRound],
) -> List<Placed> {
  // Whatever the copies say, an ornament has its place until it's rubbed out or kept afresh.
  claim every kept in records {
    result.has(kept)
      or kept.is_rubbed_out
      or records.any(other => other.ornament == kept.ornament and other.outranks(kept))
  }

  // What an earlier page stored is there, unless this one has rubbed it out.
  claim every ornament in spare_copy { result.any(shown => shown.ornament == ornament) }
  claim every ornament in main_copy {
    result.any(shown => shown.ornament == ornament)
      or records.any(other => other.ornament == ornament and other.is_rubbed_out)
  }

  // Nothing else is, and a copy that's out of date brings back nothing that was rubbed out.
  claim every shown in result {
    records.has(shown) or spare_copy.has(shown.ornament) or main_copy.has(shown.ornament)
  }

  claim every shown in result {
    every other in records {
      if other.ornament == shown.ornament and not spare_copy.has(shown.ornament) {
        records.has(shown) and not other.outranks(shown)
      }
    }
  }

  // Each ornament is there just once, in the order of the places.
  claim every i in 1..result.size { result[i - 1].place >= result[i].place }
  claim has_each_once(result) and is_in_order(result)
  claim every shown in result { not shown.is_rubbed_out }

  latest = latest_of(records)
  recorded = latest.values().filter(record => not record.is_rubbed_out)
  copied = ornaments_in(
    spare_copy,
    main_copy.filter(ornament => latest.get(ornament)?.is_rubbed_out != true),
  )
  unrecorded = unrecorded_in(copied, recorded, highest_place(records))
  prove has_each_once(recorded + unrecorded)
  in_order(recorded + unrecorded)
}

// Gives a place to each ornament that's only in a copy, just ahead of the next older one there.
fn unrecorded_in(copied: [SavedRound], recorded: [Placed], highest_taken: Int) -> List<Placed> {
  claim every ornament in copied {
    recorded.any(it => it.ornament == ornament) or result.any(it => it.ornament == ornament)
  }

  claim every placed in result {
    copied.has(placed.ornament) and not recorded.any(it => it.ornament == placed.ornament)
  }

  claim has_each_once(result) and every placed in result { not placed.is_rubbed_out }

  highest_shown = highest_place(recorded)
  var places = Map.of(recorded, it => (it.ornament, it.place))
  var unrecorded = List<Placed>(), place = 0

  // This goes from the oldest, and `place` is that of the one before.
  for ornament in reverse copied {
    invariant every it in recorded { places.has(it.ornament) }

    if places.get(ornament) is some(known) {
      place = known
      continue
    }

    // One that's newer than all that are shown also goes ahead of any that may yet be put back.
    is_newest = place == highest_shown
    place = if is_newest { highest_taken + 1 } else { place + 1 }
    places[ornament] = place
    unrecorded.push(Placed { ornament, place })
  }

  unrecorded
}

pub spec fn has_each_once(shelf: [Placed]) -> Bool {
  every j in 0..shelf.size {
    every i in 0..j { shelf[i].ornament != shelf[j].ornament }
  }
}

// Two that were kept at the same instant may share a place, and every tab has to order them alike.
pub fn in_order(shelf: [Placed]) -> List<Placed> {
  claim every placed in shelf { result.has(placed) }
  claim every placed in result { shelf.has(placed) }
  claim every i in 1..result.size { result[i - 1].place >= result[i].place }
  claim is_in_order(result)
  claim if has_each_once(shelf) { has_each_once(result) }

  shelf.sorted_by(placed => (-placed.place, json.encode(placed.ornament)))
}

pub spec fn is_ahead(a: Placed, b: Placed) -> Bool {
  a.place > b.place or (a.place == b.place and json.encode(a.ornament) < json.encode(b.ornament))
}

pub spec fn is_in_order(shelf: [Placed]) -> Bool {
  every j in 0..shelf.size {
    every i in 0..j { not is_ahead(shelf[j], shelf[i]) }
  }
}
