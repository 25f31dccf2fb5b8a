import test_tabs { open_tab }
import ./playing { swipe_all, winning_strokes }

with test_tabs

test "the fiddle stays muted after a reload" {
  tab = open_tab("/")
  swipe_all(tab, winning_strokes)
  tab.click("Mute")
  tab.reload()
  tab.click("Unmute")
  expect tab.is_visible("Mute")
}
