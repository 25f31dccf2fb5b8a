import test_tabs { open_tab }
import ../playing { attributes, swipe_all, winning_strokes }

with test_tabs

// One attribute of each path in an SVG file.
fn path_attributes(source: Str, name: Str) -> List<Text> {
  source.split_text("<path").list()[1..].map(tag => {
    value = tag.cut_text(" {name}=\"").1 else panic("the path has no such attribute")
    Text(value.cut('"').0)
  })
}

test "the export has just the slate's lines, in its colors, even in the middle of the race" {
  tab = open_tab("/")
  swipe_all(tab, winning_strokes[..each(0, 1, 3)])
  tab.click("Export SVG")
  [file] = tab.downloads() else panic("one file is saved")
  expect file.name == "camel-knot-rug-quarter-turn.svg"
  for name in ["d", "stroke", "stroke-width"] {
    expect path_attributes(file.text(), name) == attributes(tab, "#drawing-0 path", name)
  }
}

test "the export needs nothing from the page" {
  tab = open_tab("/")
  tab.click("Export SVG")
  source = tab.downloads()[0].text()
  expect source.starts_with("<svg xmlns=\"http://www.w3.org/2000/svg\"")
  expect source.contains("url(#chalk-0)") and source.contains("id=\"chalk-0\"")
  expect not source.contains("class=")
}
