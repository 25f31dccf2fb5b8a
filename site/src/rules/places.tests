import random
import ./samples { kept_ornaments, sample_ornament }

fn kept(number: Int, place: Int) -> Placed { Placed { ornament: sample_ornament(number), place } }

fn rubbed_out(number: Int, place: Int) -> Placed {
  Placed { ..kept(number, place), is_rubbed_out: true }
}

fn copy_of(numbers: [Int]) -> List<SavedRound> { numbers.map(sample_ornament) }

fn numbers_on(shelf: [Placed]) -> List<Int> {
  all = List.filled_by(kept_ornaments.size, sample_ornament)
  shelf.map(it => all.find(it.ornament) else panic("it's a sample"))
}

test "with no records, the shelf is as an earlier page showed it" {
  expect numbers_on(shelf_from([], copy_of([3, 0]), copy_of([0, 4, 1]))) == [3, 0, 4, 1]
}

test "every tab has the same shelf, in whichever order it reads the records" (seed: Int) {
  var records: List<Placed> = [
    kept(0, 7), kept(1, 7), kept(2, 5), kept(2, 9), kept(3, 6), rubbed_out(3, 6), rubbed_out(4, 1),
    kept(4, 2),
  ]
  var rng = random.new(seed)
  rng.shuffle(edit records)
  expect numbers_on(shelf_from(records, [], [])) == [2, 0, 1, 4]
}

test "what an earlier page keeps goes first, even if it was rubbed out before" {
  records = [kept(0, 10), kept(1, 20), rubbed_out(2, 30), rubbed_out(3, 15)]
  fresh = each(2, 3, 4)
  shelf = shelf_from(records, copy_of([fresh]), copy_of([fresh, 1, 0]))
  expect numbers_on(shelf) == [fresh, 1, 0] and shelf[0].place > 30
}

test "a copy that's out of date brings back nothing that was rubbed out" {
  stale = copy_of([1, 0])
  expect numbers_on(shelf_from([kept(0, 10), rubbed_out(1, 20)], [], stale)) == [0]
}

test "an ornament that a crash had hidden comes back behind what was kept meanwhile" {
  expect numbers_on(shelf_from([kept(2, 500)], copy_of([1, 0]), copy_of([0]))) == [2, 1, 0]
}

test "a new ornament goes first, though the clock was set back" {
  now = Moment.checked_from_ms(1000) else panic("that's a time")
  expect first_place([kept(0, 5)], now) == 1000
  expect first_place([kept(0, 5), rubbed_out(1, 2000)], now) == 2001
}
