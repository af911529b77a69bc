import test_tabs { css }
import ../helpers { open_at_start, lit, padlocked, reversed_switches, signals_showing, step_on }

with test_tabs

test "the diagram shows a route being checked, set, locked and cleared" {
  tab = open_at_start()
  expect lit(tab, "occupied") == ["PF2", "UM"]
  step_on(tab, 2)
  expect lit(tab, "checked") == ["2T", "3T", "XT", "DH"] and reversed_switches(tab) == []
  step_on(tab, 1)
  expect reversed_switches(tab) == ["103 R"] and padlocked(tab) == []
  step_on(tab, 1)
  expect lit(tab, "locked") == ["2T", "3T", "XT", "DH"] and signals_showing(tab, "green") == []
  expect padlocked(tab) == ["2T", "3T", "XT", "DH"]
  step_on(tab, 1)
  expect lit(tab, "cleared") == ["2T", "3T", "XT", "DH"] and signals_showing(tab, "green") == ["S5"]
}

test "the diagram shows sections unlocking behind the train" {
  tab = open_at_start()
  step_on(tab, 12)
  expect lit(tab, "occupied") == ["3T", "XT", "UM"] and signals_showing(tab, "green") == []
  expect padlocked(tab) == ["2T", "3T", "XT", "DH"]
  expect tab.texts(css(".tag.held")) == ["CSMT fast"]
  step_on(tab, 1)
  expect padlocked(tab) == ["3T", "XT", "DH"]
}
