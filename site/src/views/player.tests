import test_tabs { css, wait }
import ../helpers { open_at_start, counter, narration, padlocked, step_on }

with test_tabs

test "playing takes a step at a time, and pausing stops it" {
  tab = open_at_start()
  tab.click("Play")
  wait(2500ms)
  expect counter(tab) == "Step 3 of 44"
  expect narration(tab) == "Switch 103 moves to reverse for S5 → Harbour."
  tab.click("Pause")
  wait(5s)
  expect counter(tab) == "Step 3 of 44"
}

test "playing stops at the end, and can start over" {
  tab = open_at_start()
  tab.type("Step", "40")
  tab.click("4×")
  tab.click("Play")
  wait(1s)
  expect counter(tab) == "Step 44 of 44" and tab.is_disabled("Next step")
  tab.click("Replay")
  expect counter(tab) == "Step 1 of 44"
}

test "stepping back undoes a step, and stops the playing" {
  tab = open_at_start()
  step_on(tab, 3)
  tab.click("Play")
  expect padlocked(tab).size == 4
  tab.click("Step back")
  wait(5s)
  expect counter(tab) == "Step 3 of 44" and padlocked(tab) == []
  tab.click("Rewind")
  expect counter(tab) == "Step 0 of 44" and tab.is_disabled("Step back")
}

test "a train glides to its place, and a rewind cuts that short" {
  tab = open_at_start()
  tag = css("[data-train=panvel_local] .tag")
  tab.type("Step", "9")
  tab.click("Next step")
  wait(250ms)
  expect tab.attribute(tag, "transform") != "translate(440.0 152.0)"
  expect tab.attribute(tag, "transform") != "translate(510.0 152.0)"
  tab.click("Step back")
  expect tab.attribute(tag, "transform") == "translate(440.0 152.0)"
  tab.click("Next step")
  wait(1s)
  expect tab.attribute(tag, "transform") == "translate(510.0 152.0)"
}

test "the log lists the steps so far, and rewinds to one" {
  tab = open_at_start()
  step_on(tab, 2)
  expect tab.texts(css(".log .kind")) == ["Check", "Order", "Start"]
  tab.click(css(".log .words", text: "The controller requests S5 → Harbour."))
  expect counter(tab) == "Step 1 of 44"
}
