// Keep, Rub out and Put it back, and the shelf that they change.
import json { Json, RawJson }
import random
import test_tabs { BrowserTab, TabStorageArea, css, in_row, open_tab, wait }
import ../playing {
  ask, captions, paths, round_in, session, shelf_of, swipe, swipe_all, tally, titles,
  winning_strokes,
}
import ../rules/samples { kept_ornaments }

with test_tabs

const rug: Text = "Felt rug, quarter turn"
const amulet: Text = "Amulet, quarter turn"
const winds: Text = "Four winds, quarter turn"
const corral: Text = "Corral, quarter turn"

test "an ornament is kept once, outlasts a reload, and can be exported or reshaped" {
  set_time_limit(120s)
  tab = open_tab("/")
  expect tab.has_text(css(".shelf"), "None yet.")
  swipe_all(tab, winning_strokes)
  finished = paths(tab)
  tab.double_click("Keep")
  expect tab.is_disabled("Kept")
  tab.click("Amulet")
  tab.click("Keep")
  tab.reload()
  expect titles(tab) == [amulet, rug]
  expect captions(tab) == ["Not joined yet", "Joined in 3 to her 4"]

  tab.click(in_row(rug, "Export this ornament"))
  expect tab.downloads()[0].text().contains(finished[0])
  tab.click(in_row(rug, "Reshape"))
  expect paths(tab) == finished and tally(tab) == "1 3 4"
  swipe(tab, winning_strokes[0])
  tab.click("Keep")
  expect captions(tab)[0] == "Joined in 3 to her 4, then reshaped"
  expect paths(tab, first_shelf_drawing + 2) == finished
}

test "Reshape of the round on the slate is no step, but asking makes it another ornament" {
  tab = open_tab("/")
  for button in ["Keep", "Reshape"] { tab.click(button) }
  expect tab.is_disabled("Undo") and tab.is_disabled("Kept")
  _ = ask(tab)
  expect tab.is_enabled("Keep")
  tab.click("Keep")
  expect titles(tab) == [rug, rug] and captions(tab) == ["Not joined yet", "Not joined yet"]
}

test "the only ornament can be rubbed out, put back and rubbed out for good" {
  none_yet = "None yet. When you like what’s on your slate, press Keep."
  tab = open_tab("/")
  for button in ["Keep", "Rub out"] { tab.click(button) }
  expect captions(tab) == [none_yet] and tab.is_enabled("Keep")
  tab.click("Put it back")
  expect titles(tab) == [rug] and tab.is_disabled("Kept")
  tab.click("Rub out")
  tab.reload()
  expect captions(tab) == [none_yet] and titles(tab).is_empty()
}

test "a double click rubs out just one ornament, which can be put back in its place" {
  tab = open_tab("/")
  for button in ["Keep", "Amulet", "Keep", "Half turn", "Keep"] { tab.click(button) }
  kept = titles(tab)
  tab.resize(390, 800)
  tab.double_click(in_row(amulet, "Rub out"))
  expect titles(tab) == ["Amulet, half turn", rug]
  tab.click("Put it back")
  expect titles(tab) == kept
}

test "two tabs add to one shelf, and each keeps its own slate" {
  (first, second) = (open_tab("/"), open_tab("/"))
  second.click("Amulet")
  first.click("Keep")
  second.click("Keep")
  expect titles(first) == [amulet, rug] and tally(first) == "7 0 4"
}

test "with the storage full, play goes on and Keep can be tried again" {
  tab = open_tab("/")
  tab.set_storage_full(true)
  tab.click("Amulet")
  tab.click("Keep")
  expect tally(tab) == "3 0 3" and tab.count(css(".toast[data-kind=success]")) == 0
  tab.set_storage_full(false)
  tab.click("Keep")
  tab.reload()
  expect titles(tab) == [amulet]
}

test "a helped ornament names Grandmother once it's joined, whoever won" {
  helped = kept_ornaments.map(text => {
    json.encode(SavedRound { ..json.decode<SavedRound>(text), is_helped: true })
  })

  tab = open_tab("/")
  tab.store(:local, "ornaments", shelf_of(helped[..4]))
  expect captions(tab) == [
    "Joined in 2 to her 3, with Grandmother",
    "Joined in 4 to her 4, with Grandmother",
    "Joined in 4 to her 5, with Grandmother, then reshaped",
    "Not joined yet",
  ]
}

// Order. An ornament keeps its place, whatever is kept, rubbed out or put back.

fn open_with_three() -> BrowserTab {
  tab = open_tab("/")
  for button in ["Corral", "Keep", "Four winds", "Keep", "Amulet", "Keep"] { tab.click(button) }
  tab
}

// These two use the keys, since the toasts may cover a button.
fn rub_out(tab: BrowserTab, title: Str) { tab.press_in(in_row(title, "Rub out"), "enter") }

// The latest offer is number 0.
fn put_back(tab: BrowserTab, offer: Int) {
  toasts = tab.texts(css(".toast"))
  rows = List.filled_by(toasts.size, row => row).filter(row => toasts[row].contains("Put it back"))
  button = css(".toast:nth-of-type({rows[offer] + 1}) button", showing: "Put it back")
  tab.press_in(button, "enter")
}

test "any two of three ornaments go back to their places, in either order" {
  set_time_limit(120s)
  (first, second) = each(
    (amulet, winds),
    (amulet, corral),
    (winds, amulet),
    (winds, corral),
    (corral, amulet),
    (corral, winds),
  )
  tab = open_with_three()
  for title in [first, second] { rub_out(tab, title) }
  for offer in [each(1, 0), 0] { put_back(tab, offer) }
  expect titles(tab) == [amulet, winds, corral]
  tab.reload()
  expect titles(tab) == [amulet, winds, corral]
}

test "an ornament goes back to its place, though another was kept meanwhile" {
  tab = open_with_three()
  rub_out(tab, winds)
  for button in ["Roof ring", "Keep"] { tab.press_in(button, "enter") }
  put_back(tab, 0)
  expect titles(tab) == ["Roof ring, quarter turn", amulet, winds, corral]
}

test "an ornament that was kept afresh stays where it now is, just once" {
  tab = open_with_three()
  tab.press_in(in_row(winds, "Reshape"), "enter")
  rub_out(tab, winds)
  tab.press_in("Keep", "enter")
  put_back(tab, 0)
  expect titles(tab) == [winds, amulet, corral]
}

type OrderStep = keep | reshape | rub_out | put_back

// The model lists every keeping that there has been, newest first, and only ever hides or shows
// one.
data Keeping { number: Int, title: Text, is_shown: Bool = true }

test "in a random session in two tabs, the shelf is in the order that its ornaments were kept" {
  set_time_limit(120s)
  var rng = random.new(each(0..4))
  tabs = [open_tab("/"), open_tab("/")]
  tabs[0].store(:local, "ornaments", shelf_of(kept_ornaments[..2] + kept_ornaments[3..4]))
  var model = List<Keeping>(), offers: List<List<Int>> = [[], []]
  for number, title in titles(tabs[0]) { model.push(Keeping { number, title }) }

  // No two rounds have the same title.
  var unused: List<(Text, Text)> = [
    ("Amulet", "Half turn"), ("Amulet", "Two mirrors"), ("Amulet", "Quarter turn"),
    ("Felt rug", "Two mirrors"),
  ]
  var slates: List<Text> = ["Felt rug, quarter turn", "Felt rug, quarter turn"]
  for _ in 0..30 {
    (which, shown) = (rng.below(2), model.filter(it => it.is_shown))
    tab = tabs[which]
    match OrderStep.all[rng.below(OrderStep.all.size)] {
      :keep => {
        if tab.is_visible("Kept") {
          (frame, symmetry) = unused.pop() else continue
          for button in [frame, symmetry] { tab.press_in(button, "enter") }
          slates[which] = "{frame}, {symmetry.lower_ascii()}"
        }

        tab.press_in("Keep", "enter")
        model.insert(0, Keeping { number: model.size, title: slates[which] })
      }
      :reshape => if not shown.is_empty() {
        slates[which] = shown[rng.below(shown.size)].title
        tab.press_in(in_row(slates[which], "Reshape"), "enter")
      }
      :rub_out => if not shown.is_empty() {
        gone = shown[rng.below(shown.size)]
        rub_out(tab, gone.title)
        offers[which].insert(0, gone.number)
        for edit it in model { it.is_shown = it.is_shown and it != gone }
      }
      :put_back => if not offers[which].is_empty() {
        offer = rng.below(offers[which].size)
        put_back(tab, offer)
        number = offers[which].remove(offer)
        for edit it in model {
          if it.number == number and not shown.any(other => other.title == it.title) {
            it.is_shown = true
          }
        }
      }
    }

    for other in tabs {
      expect titles(other) == model.filter(it => it.is_shown).map(it => it.title)
    }
  }
}

// Crashes and lost writes. What was kept outlasts them, in whichever tab.

type CrashStep = keep | rub_out | rub_out_and_put_back | crash

fn drawings(tab: BrowserTab) -> List<List<Text>> {
  List.filled_by(tab.count(css(".shelf li")), place => paths(tab, first_shelf_drawing + place))
}

// A crash may undo any recent write, except one to the area :unsent.
fn lose_recent_writes(tab: BrowserTab) {
  for key in tab.stored_keys(:local) { tab.store(:local, key, none, is_heard: false) }
  for key in tab.stored_keys(:device) { tab.store(:device, key, none, is_heard: false) }
}

test "every tab's shelf has just what was kept and not rubbed out, in order, even after a crash" {
  set_time_limit(120s)
  var tabs = [open_tab("/"), open_tab("/")], expected = List<List<Text>>()
  for (which, step) in session(CrashStep.all[..] + [CrashStep.keep], each(0..4)) {
    tab = tabs[which]
    match step {
      :keep => {
        for button in ["Amulet", "One mirror", "New knot", "Keep"] { tab.click(button) }
        expected.insert(0, paths(tab))
      }
      :rub_out | :rub_out_and_put_back => {
        if expected.is_empty() { continue }
        place = expected.size / 2
        tab.click(css(".shelf li:nth-child({place + 1}) [aria-label='Rub out']"))
        if step == :rub_out { _ = expected.remove(place) } else { tab.click("Put it back") }
      }
      :crash => {
        lose_recent_writes(tab)
        for other in tabs { other.close() }
        tabs = [open_tab("/"), open_tab("/")]
      }
    }

    // This lets the toasts go.
    wait(11s)
    for other in tabs { expect drawings(other) == expected }
  }
}

const copies: List<(TabStorageArea, Text)> = [(:local, "ornaments"), (:unsent, "spare-ornaments")]

// The browser has no lock on its stored texts. So another tab's save at the same instant, a crash,
// or the mending after one can each put an older text in place of a newer.
test "the shelf stays as you left it, whichever older texts take the place of its copies" {
  set_time_limit(120s)
  var rng = random.new(each(0..3))
  tabs = [open_tab("/"), open_tab("/")]
  var expected = List<Text>()
  var versions: List<List<Text?>> = [copies.map(((area, key)) => tabs[0].stored(area, key))]
  for (which, frame) in [(0, "Amulet"), (1, "Corral"), (0, "Four winds")] {
    tab = tabs[which]
    for symmetry in ["Half turn", "Two mirrors", "Quarter turn"] {
      if expected.size > 1 and rng.below(2) == 0 {
        tab.press_in(in_row(expected.remove(rng.below(expected.size)), "Rub out"), "enter")
      } else {
        for button in [frame, symmetry, "Keep"] { tab.press_in(button, "enter") }
        expected.insert(0, "{frame}, {symmetry.lower_ascii()}")
      }

      versions.push(copies.map(((area, key)) => tab.stored(area, key)))
      for i, (area, key) in copies { tab.store(area, key, versions[rng.below(versions.size)][i]) }
      if rng.below(3) == 0 { tab.reload() }
      for other in tabs { expect titles(other) == expected }
    }
  }
}

// Earlier pages. What they stored still opens, and they can still share the shelf.

data EarlierShelf is Json { newest_first: List<RawJson>, unreadable: List<RawJson> }

test "a shelf that the first version stored is all there, and knows its own ornaments" {
  tab = open_tab("/")
  tab.store(:local, "ornaments", shelf_of(kept_ornaments))
  expect captions(tab) == [
    "Joined in 2 to her 3",
    "Joined in 4 to her 4",
    "Joined in 4 to her 5, then reshaped",
    "Not joined yet",
    "Joined in 5 to her 6",
  ]
  tab.click(in_row("Corral, two mirrors", "Reshape"))
  expect paths(tab) == paths(tab, first_shelf_drawing + 3) and tab.is_disabled("Kept")
}

test "old ornaments and new keep their order, and the first version would still find them all" {
  tab = open_tab("/")
  tab.store(:local, "ornaments", shelf_of(kept_ornaments[..2]))
  for button in ["Keep", "Amulet", "Keep"] { tab.click(button) }
  listed: List<Text> = [amulet, rug, "Amulet, one mirror", "Felt rug, half turn"]
  chosen = each(amulet, rug, "Felt rug, half turn")
  tab.click(in_row(chosen, "Rub out"))
  expect titles(tab) == listed.filter(title => title != chosen)
  tab.click("Put it back")
  expect titles(tab) == listed

  without_spare = open_tab("/", browser: "other")
  without_spare.store(:local, "ornaments", tab.stored(:local, "ornaments"))
  expect titles(without_spare) == listed
}

test "an earlier page can write the stored shelf back exactly, and what it keeps goes first" {
  tab = open_tab("/")
  for button in ["Keep", "Amulet", "Keep"] { tab.click(button) }
  text = tab.stored(:local, "ornaments") else panic("it's stored")
  earlier = json.encode(json.decode_strict<EarlierShelf>(text))
  expect text == earlier

  // That page keeps the amulet afresh, after this one has rubbed it out.
  tab.click(in_row(amulet, "Rub out"))
  tab.store(:local, "ornaments", earlier)
  tab.store(:unsent, "spare-ornaments", shelf_of([json.encode(round_in(tab))]))
  expect titles(tab) == [amulet, rug]
  for button in ["Corral", "Keep", "Put it back"] { tab.click(button) }
  tab.reload()
  expect titles(tab) == [corral, amulet, rug]
}

test "each change takes in what an earlier page kept while this tab wasn't listening" {
  tab = open_tab("/")
  for button in ["Keep", "Amulet", "Keep", "Corral"] { tab.click(button) }
  rub_out(tab, rug)
  (area, key) = each(copies)
  tab.store(area, key, shelf_of(kept_ornaments[..1]), is_heard: false)
  changes: List<(Text, List<Text>)> = [
    ("Keep", [corral, amulet]),
    (in_row(amulet, "Rub out"), []),
    ("Put it back", [amulet, rug]),
  ]
  (button, others) = each(changes)
  tab.press_in(button, "enter")
  tab.reload()
  expect titles(tab).has("Amulet, one mirror")
  expect titles(tab).filter(title => title != "Amulet, one mirror") == others
}

test "a shelf that an earlier page left in two copies keeps its order through every change" {
  tab = open_tab("/")
  tab.store(:local, "ornaments", shelf_of(kept_ornaments[..2]))
  tab.store(:unsent, "spare-ornaments", shelf_of([kept_ornaments[3], kept_ornaments[0]]))
  listed: List<Text> = ["Corral, two mirrors", "Amulet, one mirror", "Felt rug, half turn"]
  expect titles(tab) == listed

  // A save that fails takes nothing from either copy.
  tab.set_storage_full(true)
  tab.click("Keep")
  tab.reload()
  tab.set_storage_full(false)
  expect titles(tab) == listed

  chosen = each(listed)
  for button in [in_row(chosen, "Rub out"), "Keep"] { tab.click(button) }
  tab.reload()
  expect titles(tab) == [rug] + listed.filter(title => title != chosen)
}

// Damage. What can't be read is counted, and hides nothing else.

test "a record that can't be read is counted, and hides no others" {
  tab = open_tab("/")
  tab.click("Keep")
  tab.store_file("shelf/damaged", "\{}".bytes)
  tab.reload()
  expect titles(tab) == [rug] and tab.is_visible("This page can’t read 1 of them.")
}

test "an entry that can't be read hides no others, and outlasts a save" {
  (first, last) = (kept_ornaments[0], kept_ornaments[1])
  damaged =
    each(first.replace("amulet", "saddle"), first.replace("-3", "1e99"), "\{}", "null", "[7]")
  tab = open_tab("/")
  tab.store(:local, "ornaments", shelf_of([first, damaged, last]))
  tab.reload()
  expect titles(tab) == ["Amulet, one mirror", "Felt rug, half turn"]

  tab.click("Keep")
  tab.click(in_row("Amulet, one mirror", "Rub out"))
  tab.reload()
  expect titles(tab) == [rug, "Felt rug, half turn"]
  expect tab.is_visible("This page can’t read 1 of them.")
  expect tab.stored(:local, "ornaments")?.contains("[{damaged}]") == true
}

test "an entry that was set aside comes back once it can be read, and none is shown twice" {
  (first, last) = (kept_ornaments[0], kept_ornaments[1])
  tab = open_tab("/")
  tab.store(:local, "ornaments", "\{\"newest_first\":[{first}],\"unreadable\":[{last},{first}]}")
  expect captions(tab) == ["Joined in 2 to her 3", "Joined in 4 to her 4"]
}

test "an ornament whose puzzle no longer checks keeps its design, and says why it has no score" {
  sound = kept_ornaments[0]
  unsolved = json.encode(SavedRound { ..json.decode<SavedRound>(sound), shortcut: [] })
  tab = open_tab("/")
  tab.store(:local, "ornaments", shelf_of([sound, unsolved]))
  notice = "Its puzzle is damaged, so it can’t be reshaped."
  expect captions(tab) == ["Joined in 2 to her 3", notice]
  expect tab.count("Reshape") == 1

  design = paths(tab, first_shelf_drawing)
  expect paths(tab, first_shelf_drawing + 1) == design
  tab.click(in_row(notice, "Export this ornament"))
  expect tab.downloads()[0].text().contains(design[0])
}

test "a shelf that can't be read at all says so, and is set aside when a new one starts" {
  cut_short = shelf_of(kept_ornaments).first_bytes(900)
  tab = open_tab("/")
  tab.store(:local, "ornaments", cut_short)
  tab.reload()
  expect tab.has_text(css(".shelf"), "can’t be read")
  tab.click("Keep")
  expect captions(tab) == ["Not joined yet"]
  expect tab.stored(:local, "ornaments.unread") == cut_short
}

test "an ornament that was stored twice hides no others" {
  tab = open_tab("/")
  tab.store(:local, "ornaments", shelf_of(kept_ornaments[..1] + kept_ornaments[..2]))
  tab.click("Keep")
  expect titles(tab) == [rug, "Amulet, one mirror", "Felt rug, half turn"]
}
