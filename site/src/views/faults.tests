import random
import test_tabs { BrowserTab, css, open_tab, role }
import ../helpers {
  choose_section, counter, faults, lines, lit, narration, open_free_play, padlocked, reasons_shown,
  signals_showing, toggle,
}
import ../rules/layout { Section }

with test_tabs

test "failing a detector in a clear route puts its signal back to red, until it's repaired" {
  tab = open_tab("/")
  tab.type("Step", "5")
  choose_section(tab, "3T")
  tab.click("Fail the detector")
  expect signals_showing(tab, "green") == [] and lit(tab, "failed") == ["3T"]
  expect padlocked(tab) == ["2T", "3T", "XT", "DH"]
  expect narration(tab).ends_with("S5 goes back to red, and its route stays locked.")
  expect tab.texts(css(".report dd")) == [
    "Failed, so it counts as occupied, though no train is there.",
    "Locked for S5 → Harbour. That route unlocks behind Panvel local, which has yet to pass S5. "
      + "The failed detector in 3T is keeping S5 red. A Cancel can't free 3T until 3T is repaired.",
    "It lies reverse, and can't move while 3T has a failed detector.",
  ]

  tab.click("Signal S5, red")
  expect reasons_shown(tab) == ["3T has a failed detector"]
  tab.click("Repair 3T")
  tab.click("Next step")
  expect signals_showing(tab, "green") == ["S5"]
  expect faults(tab) == ["3T fails at step 6", "3T is repaired at step 7"]
}

test "rewinding undoes a failure, and failing it sooner replaces the later one" {
  tab = open_tab("/")
  tab.type("Step", "5")
  tab.click("Choose a section")
  tab.click(role(:menuitem, "XT: Diamond crossing"))
  tab.click("Fail the detector")
  tab.click("Repair the detector")
  tab.type("Step", "2")
  expect lit(tab, "failed") == []
  tab.click("Fail the detector")
  expect faults(tab) == ["XT fails at step 3"]
  tab.click("Next step")
  expect narration(tab) == "S5 → Harbour has to wait: XT has a failed detector."
}

test "removing a failure removes its repair, and leaves other detectors alone" {
  tab = open_tab("/")
  tab.type("Step", "5")
  for label in ["UX", "DM", "UX"] {
    choose_section(tab, label)
    tab.click(css(".report header button"))
  }

  expect faults(tab) == ["UX fails at step 6", "DM fails at step 7", "UX is repaired at step 8"]
  tab.click("Remove the fault at step 6")
  expect faults(tab) == ["DM fails at step 7"] and counter(tab).starts_with("Step 5 of")
}

const four_faults: List<Text> = [
  "3T fails at step 1",
  "3T is repaired at step 2",
  "3T fails at step 3",
  "3T is repaired at step 4",
]

fn open_with_four_faults() -> BrowserTab {
  tab = open_free_play(["Request S8 → City"])
  choose_section(tab, "3T")
  for _ in 0..4 { tab.click(css(".report header button")) }
  expect faults(tab) == four_faults
  tab
}

test "removing a fault takes just that detector's next one, says so, and is undone at once" {
  (step, left, notice) = each(
    (1, [2, 3], "The repair of 3T at step 2 was removed too."),
    (2, [0, 3], "The failure of 3T at step 3 was removed too."),
  )
  tab = open_with_four_faults()
  tab.click("Remove the fault at step {step}")
  expect faults(tab) == left.map(at => four_faults[at])
  expect tab.is_visible(notice)
  tab.click("Undo")
  expect faults(tab) == four_faults
}

test "removing a detector's last fault takes no other, and names none" {
  tab = open_with_four_faults()
  tab.click("Remove the fault at step 4")
  expect faults(tab) == four_faults[..3] and not tab.screen().contains("removed too")
}

test "the notice names a fault that came early by the step that was shown for it" {
  tab = open_free_play(["Request S8 → City"])
  tab.press_in("Step", "end")
  choose_section(tab, "3T")
  for _ in 0..2 { tab.click(css(".report header button")) }
  tab.click("Remove line 1")
  expect faults(tab) == four_faults[..2]
  tab.click("Remove the fault at step 1")
  expect faults(tab) == [] and tab.is_visible("The repair of 3T at step 2 was removed too.")
}

test "a fault keeps its step, though the one before it was set for after the run had ended" {
  tab = open_tab("/")
  tab.type("Step", "40")
  choose_section(tab, "DA")
  tab.click("Fail the detector")
  tab.click("Remove line 5")
  tab.press_in("Step", "end")
  choose_section(tab, "DM")
  tab.click("Fail the detector")
  expect faults(tab) == ["DA fails at step 33", "DM fails at step 34"]

  tab.click("Signal S8, red")
  tab.click("Add a request for S8 → City")
  expect faults(tab) == ["DA fails at step 33", "DM fails at step 34"]
  expect counter(tab) == "Step 34 of 46"
}

test "in Dead detector, another failure from step 0 comes after PF3's, and spoils no goal" {
  tab = open_tab("/")
  tab.click(role(:tab, "Dead detector"))
  for (line, route) in [(3, "S8 → City"), (1, "S2 → PF4")] {
    tab.click("Go to line {line}")
    tab.click("Add a request")
    tab.click(role(:menuitem, route))
    tab.click("Remove line {line}")
  }

  expect lines(tab)
    == ["Request S2 → PF4", "Move Ladies special", "Request S8 → City", "Move Ladies special"]
  toggle(tab, "DM", 0)
  expect faults(tab) == ["PF3 fails at step 1", "DM fails at step 2"]
  expect counter(tab) == "Step 2 of 29"
  tab.press_in("Step", "end")
  expect tab.count(css(".solved")) == 1
  tab.click("Remove the fault at step 2")
  tab.press_in("Step", "end")
  expect counter(tab) == "Step 28 of 28" and tab.count(css(".solved")) == 1
}

test "whatever is done to Dead detector's other detectors, PF3 stays failed throughout" {
  set_time_limit(2m)
  var rng = random.new(each(1, 2))
  others = Section.all.filter(section => section != :pf3)
  tab = open_tab("/")
  tab.click(role(:tab, "Dead detector"))
  for _ in 0..20 {
    (section, from) = (others[rng.below(others.size)], rng.below(3))
    toggle(tab, section.label, from)
    step = [2, 2, 3][from]
    expect counter(tab).starts_with("Step {step} of")
    expect narration(tab).starts_with("The detector in {section.label} ")
    if rng.below(3) == 0 { tab.click("Remove the fault at step {step}") }
    tab.press_in("Step", "end")
    expect tab.texts(css(".goal.met strong")) == ["PF3 stays failed throughout"]
  }
}

test "Dead detector's own failure can still be repaired, made again or removed" {
  tab = open_tab("/")
  tab.click(role(:tab, "Dead detector"))
  toggle(tab, "PF3", 1)
  toggle(tab, "DM", 0)
  expect faults(tab) == ["PF3 fails at step 1", "DM fails at step 2", "PF3 is repaired at step 3"]
  tab.click("Next step")
  expect tab.texts(css(".goal small")) == ["Its detector works at step 3."]

  toggle(tab, "PF3", 0)
  expect faults(tab) == ["PF3 fails at step 1", "DM fails at step 2"]
  expect counter(tab).starts_with("Step 1 of")

  tab.click("Remove the fault at step 1")
  toggle(tab, "UX", 0)
  expect faults(tab) == ["UX fails at step 1", "DM fails at step 2"]
  expect tab.texts(css(".goal small")) == ["Its detector works at step 1."]
}

test "in another drill, a failure from step 0 is step 1, even if PF3's was" {
  tab = open_tab("/")
  tab.click(role(:tab, "Free play"))
  toggle(tab, "PF3", 0)
  toggle(tab, "DM", 0)
  expect faults(tab) == ["DM fails at step 1", "PF3 fails at step 2"]
  expect counter(tab) == "Step 1 of 2"
}
