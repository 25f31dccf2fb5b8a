import random { Rng }
import ./samples { kept_ornaments, sample_ornament }

const now = Moment.checked_from_ms(1000) else panic("that's a time")

fn some_ornaments(edit rng: Rng) -> List<SavedRound> {
  List.filled_by(rng.below(4), _ => sample_ornament(rng.below(kept_ornaments.size)))
}

// There are so few ornaments and places that they often clash.
fn any_shelf(edit rng: Rng) -> Shelf {
  records = (some_ornaments(edit rng) + some_ornaments(edit rng)).map(ornament => Placed {
    ornament,
    place: rng.below(4),
    is_rubbed_out: rng.below(3) == 0,
  })

  Shelf(records, some_ornaments(edit rng), some_ornaments(edit rng))
}

fn listed(shelf: Shelf) -> List<SavedRound> { shelf.shown.map(placed => placed.ornament) }

test "each change does to the shelf what it would to a list, and the main copy has that list" {
  var rng = random.new(each(0..300))
  shelf = any_shelf(edit rng)
  ornament = sample_ornament(rng.below(kept_ornaments.size))
  whole = if listed(shelf).has(ornament) { listed(shelf) } else { [ornament] + listed(shelf) }
  keeping = shelf.keep(ornament, now)
  kept = shelf.after(keeping)
  expect listed(kept) == whole and keeping.main_copy == whole

  gone = kept.shown[rng.below(kept.shown.size)]
  expect kept.put_back(gone) is none
  rubbing = kept.rub_out(gone)
  rubbed = kept.after(rubbing)
  rest = whole.filter(other => other != gone.ornament)
  expect listed(rubbed) == rest and rubbing.main_copy == rest

  putting = rubbed.put_back(gone) else panic("it isn't there")
  expect listed(rubbed.after(putting)) == whole and putting.main_copy == whole
}

// Two tabs left it two records, and the one that no longer counts has the place that it now gets.
test "an ornament that an earlier page kept afresh outlasts a change, whatever its old records" {
  (oldest, afresh, newest) = (sample_ornament(0), sample_ornament(1), sample_ornament(2))
  records: List<Placed> = [
    Placed { ornament: oldest, place: 1 },
    Placed { ornament: afresh, place: 2 },
    Placed { ornament: afresh, place: 2, is_rubbed_out: true },
    Placed { ornament: newest, place: 3 },
  ]
  shelf = Shelf(records, [afresh, oldest], [])
  expect listed(shelf) == [newest, afresh, oldest]
  expect listed(shelf.after(shelf.rub_out(shelf.shown[0]))) == [afresh, oldest]
}
