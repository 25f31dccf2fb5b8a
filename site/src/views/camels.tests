import test_tabs { css, open_tab, wait }
import ../playing { swipe, swipe_all, winning_strokes }
import ../rules/samples { across, down }

with test_tabs

test "the mother turns nearer or away, and the calf nurses just while there's one line" {
  tab = open_tab("/")
  scene = css("#camels")
  expect tab.name_of(scene) == "The mother looks away from her calf"
  aloof = tab.attribute(css("#mother-head"), "transform")
  swipe(tab, across(1, 2))
  wait(2s)
  expect tab.texts(css("#news")) == ["7 lines merge into 3. She turns her head nearer."]
  expect tab.name_of(scene) == "The mother looks toward her calf"
  expect tab.attribute(css("#mother-head"), "transform") != aloof

  other = open_tab("/", browser: "other")
  swipe_all(other, winning_strokes)
  expect other.name_of(scene) == "The calf is nursing"
  swipe(other, down(5, 4))
  expect other.name_of(scene) != "The calf is nursing"
}
