// What Keep, Rub out and Put it back do to the shelf, and so what each of them has to store.
import json
import ./places {
  Placed, first_place, has_each_once, in_order, is_in_order, latest_of, shelf_from, stands,
}
import ./saved { SavedRound }
import ./shelf_proofs { has_one_change, is_read_back, what_is_stored_is_shown }

// `shown` is what the page lists, with a place even for an ornament that has no record yet.
pub type Shelf { pub readonly records: List<Placed>, pub readonly shown: List<Placed> }
  claim has_each_once(@shown) and is_in_order(@shown)
  claim every placed in @shown { not placed.is_rubbed_out }
  claim every record in @records {
    if stands(record, @records) { @shown.has(record) }
  }

// Each of `records` replaces any that its ornament had, and the spare copy is emptied.
pub data Change { records: List<Placed>, main_copy: List<SavedRound> }

pub fn Shelf.new(
  take records: List<Placed>,
  spare_copy: [SavedRound],
  main_copy: [SavedRound],
) -> Shelf {
  shown = shelf_from(records, spare_copy, main_copy)
  Shelf { records, shown }
}

pub fn Shelf.find(self, ornament: SavedRound) -> Placed? {
  claim (result is not none) == @has(ornament)
  claim if result is some(placed) { placed.ornament == ornament and @shown.has(placed) }

  @shown.first_where(placed => placed.ornament == ornament)
}

pub fn Shelf.placed_first(self, ornament: SavedRound, now: Moment) -> Placed {
  Placed { ornament, place: first_place(@records + @shown, now) }
}

// An ornament that's there already is stored again, since its last save may have failed.
pub fn Shelf.keep(self, ornament: SavedRound, now: Moment) -> Change {
  spec after = @after(result)
  claim after.has(ornament)
  claim if @has(ornament) { after.shown == @shown } else { after.shown[0].ornament == ornament }
  claim after.without(ornament) == @without(ornament)

  @with_record(@find(ornament) else @placed_first(ornament, now))
}

pub fn Shelf.rub_out(self, placed: Placed) -> Change {
  claim not @after(result).has(placed.ornament)
  claim @after(result).shown == @without(placed.ornament)

  @with_record(Placed { ..placed, is_rubbed_out: true })
}

// There's nothing to store if the ornament has been kept afresh.
pub fn Shelf.put_back(self, placed: Placed) -> Change? {
  require not placed.is_rubbed_out
  claim (result is none) == @has(placed.ornament)
  claim if result is some(change) {
    @after(change).shown.has(placed) and @after(change).without(placed.ornament) == @shown
  }

  if @find(placed.ornament) is none { @with_record(placed) } else { none }
}

// The ornaments that are only in a copy get records too, so that their places no longer shift.
fn Shelf.with_record(self, changed: Placed) -> Change {
  claim if @after(result) returns after { has_one_change(self, after, changed) }

  latest = latest_of(@records)
  others = @shown.filter(other => other.ornament != changed.ornament)
  unrecorded = others.filter(other => latest.get(other.ornament) != other)
  shown = if changed.is_rubbed_out { others } else { in_order(others + [changed]) }
  change = Change { records: unrecorded + [changed], main_copy: shown.map(it => it.ornament) }
  prove every other in @shown { other.ornament == changed.ornament or shown.has(other) }
  prove every placed in shown { change.main_copy.has(placed.ornament) }
  prove every placed in shown { placed == changed or @shown.has(placed) }
  proof what_is_stored_is_shown(self, change, changed)
  change
}

// The shelf that a page reads once a change is stored. Only claims and tests call this.
pub fn Shelf.after(self, change: Change) -> Shelf {
  claim every record: Placed {
    result.records.has(record) == change.leaves(record, @records)
  }

  claim every ornament in change.main_copy { is_read_back(ornament) }

  // The main copy adds nothing if all that it has is recorded.
  claim if (every ornament in change.main_copy {
    any record in result.records { record.ornament == ornament }
  }) {
    every placed in result.shown { stands(placed, result.records) }
  }

  left = @records.filter(record => not change.records.any(it => it.ornament == record.ornament))
  Shelf(left + change.records, [], change.main_copy.map(read_back))
}

// Whether a record is there once the change is stored.
pub spec fn Change.leaves(self, record: Placed, earlier: [Placed]) -> Bool {
  is_replaced = any it in @records { it.ornament == record.ornament }
  @records.has(record) or (earlier.has(record) and not is_replaced)
}

fn read_back(ornament: SavedRound) -> SavedRound {
  claim result == ornament and is_read_back(ornament)

  json.try_decode<SavedRound>(json.encode(ornament)) else panic("an ornament reads back")
}

pub spec fn Shelf.has(self, ornament: SavedRound) -> Bool {
  any placed in @shown { placed.ornament == ornament }
}

// The other ornaments, in order and with their places.
pub spec fn Shelf.without(self, ornament: SavedRound) -> [Placed] {
  @shown.filter(placed => placed.ornament != ornament)
}
