import json { Json, RawJson }
import test_tabs { css, in_row, open_tab }
import ../playing {
  captions, paths, round_in, shelf_of, swipe, swipe_all, tally, titles, winning_strokes,
}
import ../rules/samples { kept_ornaments }

with test_tabs

const rug = "Felt rug, quarter turn"
const amulet = "Amulet, quarter turn"

data EarlierShelf is Json { newest_first: List<RawJson>, unreadable: List<RawJson> }

test "an ornament is kept once, outlasts a reload, and can be exported or reshaped" {
  set_time_limit(120s)
  tab = open_tab("/")
  expect tab.has_text(css(".shelf"), "None yet.")
  swipe_all(tab, winning_strokes)
  finished = paths(tab)
  tab.double_click("Keep")
  expect tab.is_disabled("Kept")
  tab.click("Amulet")
  tab.click("Keep")
  tab.reload()
  expect titles(tab) == [amulet, rug]
  expect captions(tab) == ["Not joined yet", "Joined in 3 to her 4"]

  tab.click(in_row(rug, "Export this ornament"))
  expect tab.downloads()[0].text().contains(finished[0])
  tab.click(in_row(rug, "Reshape"))
  expect paths(tab) == finished and tally(tab) == "1 3 4"
  swipe(tab, winning_strokes[0])
  tab.click("Keep")
  expect captions(tab)[0] == "Joined in 3 to her 4, then reshaped"
  expect paths(tab, first_shelf_drawing + 2) == finished
}

test "a double click rubs out just one ornament, which can be put back in its place" {
  tab = open_tab("/")
  for button in ["Keep", "Amulet", "Keep", "Half turn", "Keep"] { tab.click(button) }
  kept = titles(tab)
  tab.resize(390, 800)
  tab.double_click(in_row(amulet, "Rub out"))
  expect titles(tab) == ["Amulet, half turn", rug]
  tab.click("Put it back")
  expect titles(tab) == kept
}

test "two tabs add to one shelf, and each keeps its own slate" {
  (first, second) = (open_tab("/"), open_tab("/"))
  second.click("Amulet")
  first.click("Keep")
  second.click("Keep")
  expect titles(first) == [amulet, rug] and tally(first) == "7 0 4"
}

test "with the storage full, play goes on and Keep can be tried again" {
  tab = open_tab("/")
  tab.set_storage_full(true)
  tab.click("Amulet")
  tab.click("Keep")
  expect tally(tab) == "3 0 3" and tab.count(css(".toast[data-kind=success]")) == 0
  tab.set_storage_full(false)
  tab.click("Keep")
  tab.reload()
  expect titles(tab) == [amulet]
}

test "a shelf that the first version stored is all there, and knows its own ornaments" {
  tab = open_tab("/")
  tab.store(:local, "ornaments", shelf_of(kept_ornaments))
  expect captions(tab) == [
    "Joined in 2 to her 3",
    "Joined in 4 to her 4",
    "Joined in 4 to her 5, then reshaped",
    "Not joined yet",
    "Joined in 5 to her 6",
  ]
  tab.click(in_row("Corral, two mirrors", "Reshape"))
  expect paths(tab) == paths(tab, first_shelf_drawing + 3) and tab.is_disabled("Kept")
}

test "old ornaments and new keep their order, and the first version would still find them all" {
  tab = open_tab("/")
  tab.store(:local, "ornaments", shelf_of(kept_ornaments[..2]))
  for button in ["Keep", "Amulet", "Keep"] { tab.click(button) }
  listed: List<Text> = [amulet, rug, "Amulet, one mirror", "Felt rug, half turn"]
  chosen = each(amulet, rug, "Felt rug, half turn")
  tab.click(in_row(chosen, "Rub out"))
  expect titles(tab) == listed.filter(title => title != chosen)
  tab.click("Put it back")
  expect titles(tab) == listed

  without_spare = open_tab("/", browser: "other")
  without_spare.store(:local, "ornaments", tab.stored(:local, "ornaments"))
  expect titles(without_spare) == listed
}

test "an earlier page can write the stored shelf back exactly, and what it keeps goes first" {
  tab = open_tab("/")
  for button in ["Keep", "Amulet", "Keep"] { tab.click(button) }
  text = tab.stored(:local, "ornaments") else panic("it's stored")
  earlier = json.encode(json.decode_strict<EarlierShelf>(text))
  expect text == earlier

  // That page keeps the amulet afresh, after this one has rubbed it out.
  tab.click(in_row(amulet, "Rub out"))
  tab.store(:local, "ornaments", earlier)
  tab.store(:unsent, "spare-ornaments", shelf_of([json.encode(round_in(tab))]))
  expect titles(tab) == [amulet, rug]
  for button in ["Corral", "Keep", "Put it back"] { tab.click(button) }
  tab.reload()
  expect titles(tab) == ["Corral, quarter turn", amulet, rug]
}

test "a shelf that an earlier page left in two copies keeps its order through every change" {
  tab = open_tab("/")
  tab.store(:local, "ornaments", shelf_of(kept_ornaments[..2]))
  tab.store(:unsent, "spare-ornaments", shelf_of([kept_ornaments[3], kept_ornaments[0]]))
  listed: List<Text> = ["Corral, two mirrors", "Amulet, one mirror", "Felt rug, half turn"]
  expect titles(tab) == listed

  // A save that fails takes nothing from either copy.
  tab.set_storage_full(true)
  tab.click("Keep")
  tab.reload()
  tab.set_storage_full(false)
  expect titles(tab) == listed

  chosen = each(listed)
  for button in [in_row(chosen, "Rub out"), "Keep"] { tab.click(button) }
  tab.reload()
  expect titles(tab) == [Text(rug)] + listed.filter(title => title != chosen)
}

test "a record that can't be read is counted, and hides no others" {
  tab = open_tab("/")
  tab.click("Keep")
  tab.store_file("shelf/damaged", "\{}".bytes)
  tab.reload()
  expect titles(tab) == [rug] and tab.is_visible("This page can’t read 1 of them.")
}

test "an entry that can't be read hides no others, and outlasts a save" {
  (first, last) = (kept_ornaments[0], kept_ornaments[1])
  damaged =
    each(first.replace("amulet", "saddle"), first.replace("-3", "1e99"), "\{}", "null", "[7]")
  tab = open_tab("/")
  tab.store(:local, "ornaments", shelf_of([first, damaged, last]))
  tab.reload()
  expect titles(tab) == ["Amulet, one mirror", "Felt rug, half turn"]

  tab.click("Keep")
  tab.click(in_row("Amulet, one mirror", "Rub out"))
  tab.reload()
  expect titles(tab) == [rug, "Felt rug, half turn"]
  expect tab.is_visible("This page can’t read 1 of them.")
  expect tab.stored(:local, "ornaments")?.contains("[{damaged}]") == true
}

test "an entry that was set aside comes back once it can be read, and none is shown twice" {
  (first, last) = (kept_ornaments[0], kept_ornaments[1])
  tab = open_tab("/")
  tab.store(:local, "ornaments", "\{\"newest_first\":[{first}],\"unreadable\":[{last},{first}]}")
  expect captions(tab) == ["Joined in 2 to her 3", "Joined in 4 to her 4"]
}

test "an ornament whose puzzle no longer checks keeps its design, and says why it has no score" {
  sound = kept_ornaments[0]
  unsolved = json.encode(SavedRound { ..json.decode<SavedRound>(sound), shortcut: [] })
  tab = open_tab("/")
  tab.store(:local, "ornaments", shelf_of([sound, unsolved]))
  notice = "Its puzzle is damaged, so it can’t be reshaped."
  expect captions(tab) == ["Joined in 2 to her 3", notice]
  expect tab.count("Reshape") == 1

  design = paths(tab, first_shelf_drawing)
  expect paths(tab, first_shelf_drawing + 1) == design
  tab.click(in_row(notice, "Export this ornament"))
  expect tab.downloads()[0].text().contains(design[0])
}

test "a shelf that can't be read at all says so, and is set aside when a new one starts" {
  cut_short = shelf_of(kept_ornaments).first_bytes(900)
  tab = open_tab("/")
  tab.store(:local, "ornaments", cut_short)
  tab.reload()
  expect tab.has_text(css(".shelf"), "can’t be read")
  tab.click("Keep")
  expect captions(tab) == ["Not joined yet"]
  expect tab.stored(:local, "ornaments.unread") == cut_short
}

test "an ornament that was stored twice hides no others" {
  tab = open_tab("/")
  tab.store(:local, "ornaments", shelf_of(kept_ornaments[..1] + kept_ornaments[..2]))
  tab.click("Keep")
  expect titles(tab) == [rug, "Amulet, one mirror", "Felt rug, half turn"]
}

test "a helped ornament names Grandmother once it's joined, whoever won" {
  helped = kept_ornaments.map(text => {
    json.encode(SavedRound { ..json.decode<SavedRound>(text), is_helped: true })
  })

  tab = open_tab("/")
  tab.store(:local, "ornaments", shelf_of(helped[..4]))
  expect captions(tab) == [
    "Joined in 2 to her 3, with Grandmother",
    "Joined in 4 to her 4, with Grandmother",
    "Joined in 4 to her 5, with Grandmother, then reshaped",
    "Not joined yet",
  ]
}
