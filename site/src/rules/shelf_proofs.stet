// The steps behind the claims in shelf.stet. After a change, the records that stand are just those
// that should be shown, and they can only be in one order.
import json
import ./places { Placed, has_each_once, is_ahead, is_in_order, stands }
import ./saved { SavedRound }
import ./shelf { Change, Shelf }

// Whether this belongs on the shelf, once `changed` is its ornament's record.
spec fn belongs(placed: Placed, before: Shelf, changed: Placed) -> Bool {
  if placed.ornament == changed.ornament {
    placed == changed and not changed.is_rubbed_out
  } else {
    before.shown.has(placed)
  }
}

pub spec fn has_one_change(before: Shelf, after: Shelf, changed: Placed) -> Bool {
  (every placed: Placed { after.shown.has(placed) == belongs(placed, before, changed) })
    and after.without(changed.ornament) == before.without(changed.ornament)
    and if before.shown.has(changed) { after.shown == before.shown }
}

// The change writes `changed`, and leaves each other ornament with a record that stands.
spec fn has_the_records(change: Change, before: Shelf, changed: Placed) -> Bool {
  change.records.has(changed)
    and (every record in change.records { record == changed or belongs(record, before, changed) })
    and every placed in before.shown {
      placed.ornament == changed.ornament
        or change.records.has(placed)
        or stands(placed, before.records)
    }
}

pub proof fn what_is_stored_is_shown(before: Shelf, change: Change, changed: Placed) {
  require has_the_records(change, before, changed)
  require every placed: Placed {
    if belongs(placed, before, changed) { change.main_copy.has(placed.ornament) }
  }

  require every ornament in change.main_copy {
    ornament == changed.ornament or before.has(ornament)
  }

  claim if before.after(change) returns after { has_one_change(before, after, changed) }

  if before.after(change) returns after {
    prove every placed: Placed {
      stands(placed, after.records) == belongs(placed, before, changed)
    } by {
      stands_if_it_belongs(placed, before, change, changed, after.records)
    }

    prove every ornament in change.main_copy {
      any record in after.records { record.ornament == ornament }
    }

    others_keep_their_order(before, after, changed)
  }
}

proof fn stands_if_it_belongs(
  placed: Placed,
  before: Shelf,
  change: Change,
  changed: Placed,
  records: [Placed],
) {
  require has_the_records(change, before, changed)
  require every record: Placed { records.has(record) == change.leaves(record, before.records) }
  claim stands(placed, records) == belongs(placed, before, changed)
}

proof fn others_keep_their_order(before: Shelf, after: Shelf, changed: Placed) {
  require every placed: Placed { after.shown.has(placed) == belongs(placed, before, changed) }
  require every placed in after.shown { is_read_back(placed.ornament) }
  claim has_one_change(before, after, changed)

  there_is_one_order(after.without(changed.ornament), before.without(changed.ornament))
  if before.shown.has(changed) { there_is_one_order(after.shown, before.shown) }
}

// Texts settle a tie of places, and two ornaments that are read back can't have the same text.
proof fn there_is_one_order(a: [Placed], b: [Placed]) {
  require has_each_once(a) and is_in_order(a) and has_each_once(b) and is_in_order(b)
  require every placed: Placed { a.has(placed) == b.has(placed) }
  require every placed in a { is_read_back(placed.ornament) }
  claim a == b

  same_members_sorted(a, b, is_ahead)
}

pub spec fn is_read_back(ornament: SavedRound) -> Bool {
  json.encode(ornament) returns _
    and json.try_decode<SavedRound>(json.encode(ornament)) returns _
    and json.try_decode<SavedRound>(json.encode(ornament)) == ornament
}
