import test_tabs { css, open_tab }
import ../helpers {
  choose_section, counter, faults, lines, narration, open_free_play, padlocked, signals_showing,
  toggle,
}

with test_tabs

test "a section says what's on it, and whether it's locked" {
  tab = open_tab("/")
  choose_section(tab, "UM")
  expect tab.texts(css(".report dd")) == ["Occupied by CSMT fast.", "Not locked."]
  choose_section(tab, "1T")
  expect tab.texts(css(".report dd"))
    == ["Empty.", "Not locked.", "It lies normal, and is free to move."]
  choose_section(tab, "2T")
  tab.type("Step", "12")
  expect tab.texts(css(".report dd"))[1]
    == "Locked for S5 → Harbour. The train has gone by, so it's about to unlock."
}

test "a detector that fails under a train is said to go on holding its switch" {
  tab = open_free_play(["Request S8 → City", "Move Ladies special"])
  toggle(tab, "6T", 7)
  expect faults(tab) == ["6T fails at step 8"] and counter(tab).starts_with("Step 8 of")
  report = tab.texts(css(".report dd"))
  expect report[0] == "Failed, so it counts as occupied, and will after Ladies special has left."
  expect report[2] == "It lies reverse, and can't move while a train is on 6T."
  expect tab.texts(css(".forecast")) == [
    "A new line would be read at step 12, when moving switch 106 to normal has no effect, since it can't move while 6T has a failed detector.",
  ]
}

test "a cancelled route's report gives its steps left, and the detector that keeps its lock" {
  tab = open_free_play(["Request S5 → Main", "Cancel S5 → Main", "Request S5 → Main"])
  tab.type("Step", "4")
  choose_section(tab, "3T")
  tab.click("Fail the detector")
  tab.type("Step", "6")
  choose_section(tab, "DM")
  locked = "Locked for S5 → Main, which is cancelled. That route"
  stop = "unlocks in order, and can't get past the failed detector in 3T."
  expect tab.texts(css(".report dd"))[1]
    == "{locked} keeps every lock, with 8 steps left. Then it {stop}"
  tab.press_in("Step", "end")
  expect counter(tab) == "Step 15 of 15" and padlocked(tab) == ["3T", "DM"]
  expect tab.texts(css(".report dd"))[1] == "{locked} {stop}"

  tab.click("S5")
  tab.click("Repair 3T")
  for step in 16..=21 {
    tab.type("Step", "{step}")
    expect signals_showing(tab, "green").has("S5") == (step == 21)
  }
}

test "a switch's report offers the way that it isn't lying, and its button adds that line" {
  listed: List<Text> = ["Request S8 → City", "Move Ladies special"]
  tab = open_free_play(listed)
  choose_section(tab, "6T")
  expect tab.texts(css(".by-hand")) == ["Add a line to move 106 to reverse"]
  tab.press_in("Step", "end")
  expect counter(tab) == "Step 12 of 12"
  tab.click("Add a line to move 106 to normal")
  expect lines(tab) == listed + ["Switch 106 to normal"]
  tab.click("Go to line 3")
  expect counter(tab) == "Step 13 of 13"
  expect tab.texts(css(".report dd"))[2] == "It lies normal, and is free to move."
  expect tab.texts(css(".by-hand")) == ["Add a line to move 106 to reverse"]
  tab.click("Undo")
  expect lines(tab) == listed
  choose_section(tab, "UX")
  expect tab.is_visible("UX: Up main exit") and tab.count(css(".by-hand")) == 0
}

test "a line that's added while a train is on its switch is read once the train has gone" {
  tab = open_free_play(["Request S8 → City", "Move Ladies special"])
  tab.type("Step", "7")
  choose_section(tab, "6T")
  expect tab.texts(css(".report dd"))[2]
    == "It lies reverse, and can't move while a train is on 6T."
  tab.click("Add a line to move 106 to normal")
  tab.click("Go to line 3")
  expect counter(tab) == "Step 13 of 13"
  expect narration(tab) == "The controller moves switch 106 to normal."
}
