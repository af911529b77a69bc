import test_tabs { open_tab, role, wait }
import ./helpers { counter, lines }

with test_tabs

test "the keys step, play, rewind and undo" {
  tab = open_tab("/")
  for key in ["n", "n", "b"] { tab.press(key) }
  expect counter(tab) == "Step 9 of 44"
  tab.press("r")
  tab.press("b")
  expect counter(tab) == "Step 0 of 44"
  tab.press("p")
  wait(1300ms)
  tab.press("p")
  wait(3s)
  expect counter(tab) == "Step 2 of 44"
  tab.click("Remove line 6")
  tab.press("ctrl+z")
  expect lines(tab).size == 6
}

test "a letter that's typed in a menu or the help isn't a shortcut" {
  tab = open_tab("/")
  tab.click("Add a movement")
  tab.press("p")
  expect tab.is_focused(role(:menuitem, "Panvel local"))
  tab.press("escape")
  tab.click("How it works")
  tab.press("n")
  tab.press("escape")
  expect counter(tab) == "Step 8 of 44"
}
