import test_tabs { css, open_blank_tab, open_tab }
import ../playing { fits_across, is_in_view }

with test_tabs

const labels: List<Text> = [
  "Undo", "Redo", "Start over", "New knot", "Challenge her", "Keep", "Export SVG",
]

test "the toolbar takes at most two rows on a phone, in order, with no sideways scroll" {
  tab = open_blank_tab()
  if each(false, true) { tab.add_touch_screen() }
  tab.resize(390, 800)
  tab.visit("/")
  boxes = labels.map(label => tab.bounding_box(label))
  expect Set.of(boxes.map(box => box.y.to_int())).size <= 2
  expect boxes == boxes.sorted_by(box => (box.y.to_int() else 0, box.x.to_int() else 0))
  expect boxes.all(box => fits_across(box, 390))
  expect not tab.overflows_horizontally(css("html"))
}

test "the toolbar is all in view on a laptop" {
  tab = open_tab("/")
  height = each(800, 900)
  tab.resize(1280, height)
  for label in labels { expect is_in_view(tab.bounding_box(label), 1280, height) }
}
