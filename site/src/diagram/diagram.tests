import test_tabs { css, role }
import ../helpers {
  open_at_start, open_free_play, lit, padlocked, reversed_switches, signals_showing, step_on,
}

with test_tabs

test "the diagram shows a route being checked, set, locked and cleared" {
  tab = open_at_start()
  expect lit(tab, "occupied") == ["PF2", "UM"]
  step_on(tab, 2)
  expect lit(tab, "checked") == ["2T", "3T", "XT", "DH"] and reversed_switches(tab) == []
  step_on(tab, 1)
  expect reversed_switches(tab) == ["103 R"] and padlocked(tab) == []
  step_on(tab, 1)
  expect lit(tab, "locked") == ["2T", "3T", "XT", "DH"] and signals_showing(tab, "green") == []
  expect padlocked(tab) == ["2T", "3T", "XT", "DH"]
  step_on(tab, 1)
  expect lit(tab, "cleared") == ["2T", "3T", "XT", "DH"] and signals_showing(tab, "green") == ["S5"]
}

test "the diagram shows sections unlocking behind the train" {
  tab = open_at_start()
  step_on(tab, 12)
  expect lit(tab, "occupied") == ["3T", "XT", "UM"] and signals_showing(tab, "green") == []
  expect padlocked(tab) == ["2T", "3T", "XT", "DH"]
  expect tab.texts(css(".tag.held")) == ["CSMT fast"]
  step_on(tab, 1)
  expect padlocked(tab) == ["3T", "XT", "DH"]
}

test "only the route's own way over the diamond is lit, and the blade points along it" {
  tab = open_at_start()
  (diagonal, blade) = ("M 776.4 166.4 L 853.6 243.6", css("[data-switch='103'] path"))
  step_on(tab, 2)
  expect tab.attribute(css("[data-section=XT] [data-light=checked]"), "d") == diagonal
  expect tab.attribute(blade, "style") == "rotate: 0deg;"
  step_on(tab, 2)
  expect tab.attribute(css("[data-section=XT] .rail"), "d") == diagonal
  expect tab.attribute(blade, "style") == "rotate: 45deg;"
}

test "a time release counts down from 8 to 1 beside its signal" {
  tab = open_free_play(["Request S5 → Main", "Cancel S5 → Main"])
  for step in 4..=14 {
    tab.type("Step", "{step}")
    expect tab.texts(css(".timer")).join("") == if 5 <= step <= 12 { "{13 - step}" } else { "" }
    expect padlocked(tab).has("2T") == (step <= 13)
  }

  tab.type("Step", "12")
  expect tab.texts(css(".narration .kind")) == ["Time"]
  timer = tab.bounding_box(role(:img, "S5 → Main is cancelled, with 1 step left"))
  head = tab.bounding_box("Signal S5, red")
  expect 0.0 < head.x - (timer.x + timer.width) < timer.width and (timer.y - head.y).abs() < 10.0
}

test "a route that's cancelled with its approach empty shows no steps left" {
  tab = open_free_play(["Request S6 → City", "Cancel S6 → City"])
  step_on(tab, 4)
  expect signals_showing(tab, "green") == ["S6"]
  step_on(tab, 1)
  expect signals_showing(tab, "green") == [] and tab.count(css(".timer")) == 0
  expect lit(tab, "locked") == ["6T", "UX"]
}
