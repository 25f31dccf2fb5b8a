import json
import test_tabs { BrowserTab, css, in_row, open_tab }
import ../drawing/picture { marks_of }
import ../playing { attributes, slate, swipe_all, winning_strokes }
import ../rules/frame { Frame }
import ../rules/saved { SavedRound }
import ../rules/symmetry { Symmetry }
import ./chalk_drawing { first_shelf_drawing, own_drawing }

with test_tabs

// One attribute of each path in an SVG file.
fn path_attributes(source: Str, name: Str) -> List<Text> {
  source.split_text("<path").list()[1..].map(tag => {
    value = tag.cut_text(" {name}=\"").1 else panic("the path has no such attribute")
    Text(value.cut('"').0)
  })
}

// An element of an SVG file. Its `selector` finds the one that has the same place on the page.
data Tag { name: Text, selector: Text, attributes: Map<Text, Text> }

fn tags_of(source: Str, drawing: Int) -> List<Tag> {
  // `parents` has each element that's still open, and how many children it has had.
  var tags = List<Tag>(), parents = List<(Text, Int)>()
  for text in source.split('<').list()[1..] {
    if text.starts_with("/") {
      _ = parents.pop()
      continue
    }

    (name, rest) = text.cut(' ')
    var selector = "{name}#drawing-{drawing}"
    if parents.pop() is some((parent, children)) {
      selector = "{parent} > {name}:nth-child({children + 1})"
      parents.push((parent, children + 1))
    }

    tags.push(Tag { name, selector, attributes: attributes_in(rest else "") })
    if not text.ends_with("/>") { parents.push((selector, 0)) }
  }

  tags
}

fn attributes_in(text: Str) -> Map<Text, Text> {
  var found = Map<Text, Text>()
  for pair in text.split('"').list().chunks(2) {
    if pair is [name, value] { found[name.replace("=", "").trim()] = value }
  }

  found
}

// Compares the latest download with a drawing on the page, element by element.
fn expect_same_as_drawing(tab: BrowserTab, drawing: Int) {
  tags = tags_of(tab.downloads().last()?.text() else "", drawing)
  expect tags.size == tab.count(css("#drawing-{drawing}, #drawing-{drawing} *"))
  for tag in tags {
    for name, value in tag.attributes {
      if name != "xmlns" { expect tab.attribute(css(tag.selector), name) == value }
    }
  }

  // That leaves what the file has dropped, or what the slate gets from the page around it.
  by_name = Map.of(tags, tag => (tag.name, tag.attributes))
  expect by_name["svg"].get("viewBox") == "0 0 600 600"
  expect ["width", "height", "fill"].map(name => by_name["rect"][name]) == ["600", "600", "#252d31"]
  expect by_name["g"].get("fill") == "none"
  expect by_name["g"].get("filter") == "url(#{by_name["filter"]["id"]})"
  expect tab.count(css("#{by_name["filter"]["id"]}")) == 1
}

test "the export has just the slate's lines, in its colors, even in the middle of the race" {
  tab = open_tab("/")
  swipe_all(tab, winning_strokes[..each(0, 1, 3)])
  tab.click("Export SVG")
  [file] = tab.downloads() else panic("one file is saved")
  expect file.name == "camel-knot-rug-quarter-turn.svg"
  for name in ["d", "stroke", "stroke-width"] {
    expect path_attributes(file.text(), name) == attributes(tab, "#drawing-0 path", name)
  }

  expect_same_as_drawing(tab, own_drawing)
}

test "in every frame and symmetry, the export is the whole of the slate, and shows the player's knot" {
  set_time_limit(120s)
  frame = each(Frame.all)
  tab = open_tab("/")
  tab.click(frame.title)
  for symmetry in Symmetry.all {
    tab.click(symmetry.title)
    for key in ["up", "a"] { tab.press_in(slate, key) }
    tab.click("Export SVG")
    expect_same_as_drawing(tab, own_drawing)

    knot = json.decode<SavedRound>(tab.stored(:local, "round") else "").knot()
    expect (knot.frame, knot.symmetry) == (frame, symmetry)
    source = tab.downloads().last()?.text() else ""
    expect path_attributes(source, "d") == marks_of(knot).map(mark => mark.path)
  }
}

test "an ornament's export is its own drawing, even after it has moved along the shelf" {
  tab = open_tab("/")
  for button in ["Keep", "Amulet", "Keep", "Corral"] { tab.click(button) }
  for place, title in ["Amulet, quarter turn", "Felt rug, quarter turn"] {
    tab.click(in_row(title, "Export this ornament"))
    expect_same_as_drawing(tab, first_shelf_drawing + place)
  }
}

test "a file is named for the frame and symmetry of what's exported" {
  tab = open_tab("/")
  for button in ["Roof ring", "Two mirrors", "Keep", "Amulet", "Half turn"] { tab.click(button) }
  for button in ["Export this ornament", "Export SVG"] { tab.click(button) }
  expect tab.downloads().map(file => file.name)
    == ["camel-knot-roof-mirrors.svg", "camel-knot-amulet-half-turn.svg"]
}

test "the export needs nothing from the page" {
  tab = open_tab("/")
  tab.click("Export SVG")
  source = tab.downloads()[0].text()
  expect source.starts_with("<svg xmlns=\"http://www.w3.org/2000/svg\"")
  expect source.contains("url(#chalk-0)") and source.contains("id=\"chalk-0\"")
  expect not source.contains("class=")
}
