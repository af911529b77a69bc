import test_tabs { css }
import ../helpers { open_at_start, lit, padlocked, reversed_switches, signals_showing, step_on }

with test_tabs

test "the diagram shows a route being checked, set, locked and cleared" {
  tab = open_at_start()
  expect lit(tab, "occupied") == ["PF2", "UM"]
  step_on(tab, 2)
  expect lit(tab, "checked") == ["2T", "3T", "XT", "DH"] and reversed_switches(tab) == []
  step_on(tab, 1)
  expect reversed_switches(tab) == ["103 R"] and padlocked(tab) == []
  step_on(tab, 1)
  expect lit(tab, "locked") == ["2T", "3T", "XT", "DH"] and signals_showing(tab, "green") == []
  expect padlocked(tab) == ["2T", "3T", "XT", "DH"]
  step_on(tab, 1)
  expect lit(tab, "cleared") == ["2T", "3T", "XT", "DH"] and signals_showing(tab, "green") == ["S5"]
}

test "the diagram shows sections unlocking behind the train" {
  tab = open_at_start()
  step_on(tab, 12)
  expect lit(tab, "occupied") == ["3T", "XT", "UM"] and signals_showing(tab, "green") == []
  expect padlocked(tab) == ["2T", "3T", "XT", "DH"]
  expect tab.texts(css(".tag.held")) == ["CSMT fast"]
  step_on(tab, 1)
  expect padlocked(tab) == ["3T", "XT", "DH"]
}

test "only the route's own way over the diamond is lit, and the blade points along it" {
  tab = open_at_start()
  (diagonal, blade) = ("M 776.4 166.4 L 853.6 243.6", css("[data-switch='103'] path"))
  step_on(tab, 2)
  expect tab.attribute(css("[data-section=XT] [data-light=checked]"), "d") == diagonal
  expect tab.attribute(blade, "style") == "rotate: 0deg;"
  step_on(tab, 2)
  expect tab.attribute(css("[data-section=XT] .rail"), "d") == diagonal
  expect tab.attribute(blade, "style") == "rotate: 45deg;"
}
