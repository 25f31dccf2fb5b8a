import test_tabs { css, open_tab }
import ./drawing/reading { count_woven_lines }

test "the page opens on a woven knot of seven lines" with test_tabs {
  tab = open_tab("/")
  paths = List.filled_by(tab.count(css("#drawing-0 path")), i => {
    tab.attribute(css("#drawing-0 path:nth-child({i + 1})"), "d") else ""
  })

  expect count_woven_lines(paths.join(""), :rug) == 7
}
