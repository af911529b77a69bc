import test_tabs { BrowserTab, css, open_tab, role, wait }
import ../helpers {
  add, counter, lines, narration, open_free_play, open_free_play_with_two_lines, padlocked, raise,
  reasons_shown, reset, reversed_switches, signals_showing, two_lines,
}

with test_tabs

test "each line shows whether it's done, waiting or next, and the step that reads it" {
  tab = open_tab("/")
  tab.type("Step", "8")
  expect tab.texts(css("[data-state=done] .order")) == ["Request S5 → Harbour"]
  expect tab.texts(css("[data-state=waiting] .order")) == ["Request S2 → PF4", "Move CSMT fast"]
  expect tab.texts(css(".next .order")) == ["Move Panvel local"]
  expect tab.texts(css(".line .at")) == [1, 6, 8, 9, 32, 37].map(step => "step {step}")
  tab.click("Go to line 2")
  expect narration(tab) == "The controller requests S2 → PF4."
}

// The line's badge and its tick, whichever it has.
fn marks(tab: BrowserTab, line: Int) -> List<Text> {
  row = ".orders li:nth-child({line})"
  tab.texts(css("{row} .badge")) + List.filled(tab.count(css("{row} .tick")), "tick")
}

test "a movement too many is waiting only until its train has left" {
  tab = open_tab("/")
  tab.click(role(:tab, "Back to red"))
  for _ in 0..4 { tab.click("Remove line 1") }
  for _ in 0..3 { add(tab, "movement", "Kalyan fast") }
  for route in ["S5 → Main", "S1 → PF2"] { add(tab, "request", route) }
  for step in 3..=24 {
    tab.type("Step", "{step}")
    expect marks(tab, 3) == [if step <= 22 { "waiting" } else { "train has left" }]
    expect tab.is_visible(css(".orders li:nth-child(3) .danger")) == (step <= 22)
  }

  expect counter(tab) == "Step 24 of 24" and marks(tab, 1) == ["tick"] and marks(tab, 2) == ["tick"]
}

test "a movement that's read after its train has left is never waiting" {
  tab = open_tab("/")
  tab.click(role(:tab, "Back to red"))
  tab.press_in("Step", "end")
  add(tab, "movement", "Kalyan fast")
  expect counter(tab) == "Step 23 of 24" and marks(tab, 5) == ["next"]
  tab.click("Next step")
  expect marks(tab, 5) == ["train has left"]
}

test "a Cancel that worked has a tick at once, one too many has no effect, and both are saved" {
  listed: List<Text> = ["Request S6 → City", "Cancel S6 → City", "Cancel S6 → City"]
  tab = open_free_play(listed)
  tab.type("Step", "5")
  expect [1, 2, 3].map(line => marks(tab, line)) == [["tick"], ["tick"], ["next"]]
  tab.reload()
  tab.press_in("Step", "end")
  expect lines(tab) == listed and counter(tab) == "Step 8 of 8"
  expect [1, 2, 3].map(line => marks(tab, line)) == [["tick"], ["tick"], ["no effect"]]
  expect tab.count(css(".line .danger")) == 0
}

test "a request is marked withdrawn from the step that drops it, and a later one still waits" {
  tab = open_free_play([
    "Request S2 → PF4", "Request S2 → PF3", "Request S2 → PF4", "Cancel S2 → PF4",
  ])
  for step in 4..=9 {
    tab.type("Step", "{step}")
    expect marks(tab, 1) == [if step == 4 { "waiting" } else { "withdrawn" }]
    expect tab.is_visible(css(".orders li:nth-child(1) .danger")) == (step == 4)
    expect marks(tab, 3) == ["waiting"]
  }

  expect counter(tab) == "Step 9 of 9" and marks(tab, 4) == ["tick"]
  expect tab.texts(css("[data-lane=csmt_fast] .total")) == ["held 4 steps"]
}

test "a Cancel can be moved, removed and undone like any other line" {
  tab = open_free_play(two_lines + ["Cancel S4 → PF3"])
  tab.press_in("Step", "end")
  expect counter(tab) == "Step 15 of 15" and marks(tab, 3) == ["no effect"]
  raise(tab, 3, 1)
  tab.click("Go to line 2")
  expect marks(tab, 2) == ["tick"] and narration(tab).starts_with("S4 → PF3 is cancelled")
  tab.click("Remove line 2")
  expect lines(tab) == two_lines
  tab.click("Undo")
  expect lines(tab)[1] == "Cancel S4 → PF3"
}

test "a switch line has a tick at once, one that moves nothing has no effect, and all are saved" {
  listed: List<Text> = ["Switch 103 to reverse", "Switch 103 to reverse", "Switch 103 to normal"]
  tab = open_free_play(listed)
  tab.reload()
  expect lines(tab) == listed
  for at, mark in ["tick", "no effect", "tick"] {
    tab.click("Next step")
    expect counter(tab) == "Step {at + 1} of 3" and marks(tab, at + 1) == [mark]
    expect tab.texts(css("[data-switch='103']")) == [if at < 2 { "103 R" } else { "103 N" }]
    expect padlocked(tab) == [] and signals_showing(tab, "red").size == 7
  }

  expect [1, 2, 3].map(line => marks(tab, line)) == [["tick"], ["no effect"], ["tick"]]
}

test "a switch line keeps its tick when a route moves the switch back" {
  tab = open_free_play(["Switch 104 to reverse", "Switch 105 to reverse", "Request S4 → PF3"])
  tab.press_in("Step", "end")
  expect counter(tab) == "Step 7 of 7" and signals_showing(tab, "yellow") == ["S4"]
  expect tab.texts(css(".log .kind")).reversed()
    == ["Start", "Order", "Order", "Order", "Check", "Set", "Lock", "Clear"]
  expect reversed_switches(tab) == ["104 R"]
  expect [1, 2].map(line => marks(tab, line)) == [["tick"], ["tick"]]
}

test "a switch line can be moved, removed and undone like any other line" {
  tab = open_free_play(["Request S6 → City", "Switch 106 to reverse"])
  tab.press_in("Step", "end")
  expect marks(tab, 2) == ["no effect"] and narration(tab).ends_with("6T is locked.")
  raise(tab, 2, 1)
  tab.click("Go to line 1")
  expect marks(tab, 1) == ["tick"] and reversed_switches(tab) == ["106 R"]
  tab.click("Remove line 1")
  expect lines(tab) == ["Request S6 → City"] and reversed_switches(tab) == []
  tab.click("Undo")
  expect lines(tab) == ["Switch 106 to reverse", "Request S6 → City"]
}

test "the four menus are side by side on a laptop" {
  tab = open_tab("/")
  tab.resize(1280, 800)
  expect tab.bounding_box("Add a switch line").y == tab.bounding_box("Add a request").y
}

test "a line that's added during a Time step is read in place of the first, so the page rewinds" {
  tab = open_free_play(["Request S5 → Main", "Cancel S5 → Main"])
  tab.type("Step", "9")
  add(tab, "request", "S5 → Harbour")
  expect tab.is_visible("Rewound to step 5, since what follows has changed.")
  expect marks(tab, 3) == ["next"]
}

test "reordering the past rewinds, and the other train is then the one that waits" {
  tab = open_tab("/")
  tab.type("Step", "8")
  raise(tab, 2, 1)
  expect lines(tab)[..2] == ["Request S2 → PF4", "Request S5 → Harbour"]
  expect counter(tab) == "Step 0 of 44"
  expect tab.is_visible("Rewound to step 0, since what follows has changed.")
  tab.click("Go to line 3")
  tab.click("Signal S5, red")
  expect reasons_shown(tab) == ["XT is locked for S2 → PF4", "Switch 103 has to move to reverse"]
}

test "a drag that's canceled changes nothing" {
  tab = open_tab("/")
  before = lines(tab)
  tab.press_in(css(".orders li:nth-child(2) > button"), "space")
  tab.press("up")
  tab.press("escape")
  expect lines(tab) == before and tab.is_disabled("Undo")
}

test "new lines are read next, in the order they were added, and the past stays as it was" {
  tab = open_tab("/")
  tab.type("Step", "6")
  tab.click("Add a request")
  tab.click(role(:menuitem, "S4 → PF3"))
  tab.click("Signal S3, red")
  tab.click("Add a request for S3 → Main")
  expect tab.is_visible("goes in as line 5")
  expect lines(tab)[1..5]
    == ["Request S2 → PF4", "Request S4 → PF3", "Request S3 → Main", "Move CSMT fast"]
  expect counter(tab).starts_with("Step 6 of")
}

test "after another change, a new line goes before all of the unread lines again" {
  tab = open_tab("/")
  tab.click("S3")
  tab.click("Add a request for S3 → Main")
  expect tab.is_visible("goes in as line 5")
  tab.click("Remove line 7")
  expect tab.is_visible("goes in as line 4")
}

test "removing a line while playing pauses, and Undo and Reset bring it back" {
  tab = open_tab("/")
  before = lines(tab)
  tab.type("Step", "40")
  tab.click("Play")
  tab.click("Remove line 6")
  wait(3s)
  expect counter(tab) == "Step 36 of 36" and lines(tab) == before[..5]
  tab.click("Undo")
  expect counter(tab) == "Step 36 of 44" and lines(tab) == before

  for _ in 0..6 { tab.click("Remove line 1") }
  expect counter(tab) == "Step 0 of 0" and tab.has_text(css(".orders"), "The list is empty.")
  reset(tab)
  expect lines(tab) == before and tab.is_disabled("Reset")
}

test "Reset asks first, and keeping the list changes nothing" {
  tab = open_free_play_with_two_lines()
  tab.type("Step", "3")
  for key in ["escape", "enter"] {
    tab.click("Reset")
    expect lines(tab) == two_lines
    expect tab.is_visible("Reset Free play?") and tab.is_focused("Keep the list")
    expect tab.has_text(css("dialog"), "Its lines and faults will be replaced")
    tab.press("ctrl+z")
    tab.press(key)
    expect not tab.is_visible("Reset Free play?")
    expect lines(tab) == two_lines and counter(tab).starts_with("Step 3 of")
  }

  tab.click("Undo")
  expect lines(tab) == two_lines[..1]
}

test "a line can be dragged with the mouse" {
  tab = open_tab("/")
  tab.drag(css(".orders li:nth-child(2) .order"), css(".orders li:nth-child(1) .order"))
  wait(1s)
  expect lines(tab)[..2] == ["Request S2 → PF4", "Request S5 → Harbour"]
}
