import test_tabs { BrowserTab, css }
import ../helpers { choose_section, counter, lines, narration, open_free_play }

with test_tabs

fn notes(tab: BrowserTab) -> List<Text> { tab.texts(css(".forecast")) }

test "a Cancel button says when its line would come too late, and still adds it" {
  tab = open_free_play(["Move Ladies special", "Request S8 → City"])
  tab.type("Step", "6")
  tab.click("S8")
  expect tab.is_visible("Why S8 is green")
  expect notes(tab) == [
    "This line would be read at step 13, when cancelling S8 → City has no effect, since it's neither locked nor requested.",
  ]
  tab.click("Add a cancellation for S8 → City")
  expect lines(tab)[2] == "Cancel S8 → City" and tab.is_visible("There's one at step 13")
}

test "it says nothing when its line would be in time, until that line has been added" {
  tab = open_free_play(["Request S8 → City", "Move Ladies special"])
  tab.type("Step", "5")
  tab.click("S8")
  expect notes(tab) == []
  tab.click("Add a cancellation for S8 → City")
  expect notes(tab) == [
    "This line would be read at step 7, when cancelling S8 → City has no effect, since it's already cancelled.",
  ]
  tab.click("Next step")
  expect counter(tab).starts_with("Step 6 of")
  expect narration(tab).starts_with("S8 → City is cancelled")
}

const timed_out: List<Text> = ["Request S5 → Main", "Cancel S5 → Main"]

test "a switch's button says when its line would come too early, and still adds it" {
  tab = open_free_play(timed_out)
  tab.type("Step", "16")
  choose_section(tab, "3T")
  expect tab.texts(css(".report dd"))[2] == "It lies normal, and is free to move."
  expect notes(tab) == [
    "This line would be read at step 6, when moving switch 103 to reverse has no effect, since it can't move while 3T is locked.",
  ]
  tab.click("Add a line to move 103 to reverse")
  expect lines(tab) == timed_out + ["Switch 103 to reverse"]
}

test "it says nothing when its switch would be free then" {
  tab = open_free_play(timed_out)
  tab.type("Step", "16")
  choose_section(tab, "4T")
  expect notes(tab) == []
  tab.click("Add a line to move 104 to reverse")
  tab.click("Go to line 3")
  expect counter(tab) == "Step 6 of 16"
  expect narration(tab) == "The controller moves switch 104 to reverse."
}
