import test_tabs { BrowserTab, css, open_tab, role }
import ../helpers {
  add_lines, choose_section, counter, lines, narration, open_free_play, reasons_shown,
}

with test_tabs

fn next_phase(tab: BrowserTab) -> List<Text> { tab.texts(css(".phases [aria-current=step]")) }

fn calm_reasons(tab: BrowserTab) -> List<Text> { tab.texts(css(".reasons .calm strong")) }

test "a red signal lists what it's waiting for, and the diagram marks those sections" {
  tab = open_tab("/")
  tab.type("Step", "8")
  tab.click("Signal S1, red")
  tab.click("Signal S2, red")
  expect tab.is_visible("Why S2 is red")
    and tab.is_visible("Up main home. CSMT fast is being held here.")
  expect reasons_shown(tab)
    == ["XT is locked for S5 → Harbour", "Switch 105 has to move to reverse"]
  expect tab.texts(css(".name:has(.blame)")) == ["XT"]

  tab.click("Ask S5")
  expect tab.is_visible("Why S5 is green") and reasons_shown(tab) == []
  expect tab.count(css(".phases .done")) == 4 and tab.count(css(".blame")) == 0
}

test "the real cause comes first, and a switch is red only if it can't move" {
  tab = open_tab("/")
  tab.click(role(:tab, "Gridlock"))
  expect reasons_shown(tab) == [
    "PF4 is occupied by Ladies special",
    "Switch 104 has to move to reverse",
    "Switch 105 has to move to reverse",
  ]
  expect calm_reasons(tab) == reasons_shown(tab)[1..]
  expect tab.texts(css(".name:has(.blame)")) == ["PF4"]

  tab.click("S5")
  expect reasons_shown(tab) == [
    "2T and 3T are locked for S3 → Harbour",
    "Switch 102 has to move to normal",
    "Switch 103 has to move to normal",
  ]
  expect calm_reasons(tab) == [] and tab.texts(css(".name:has(.blame)")) == ["2T", "3T"]
}

test "a switch turns red when its detector fails, and calm again once that's repaired" {
  tab = open_tab("/")
  tab.click(role(:tab, "Gridlock"))
  choose_section(tab, "4T")
  tab.click("Fail the detector")
  tab.click("S4")
  expect calm_reasons(tab) == ["Switch 105 has to move to reverse"]
  expect tab.texts(css(".name:has(.blame)")) == ["4T", "PF4"]
  tab.click("Repair 4T")
  expect calm_reasons(tab)
    == ["Switch 104 has to move to reverse", "Switch 105 has to move to reverse"]
  expect tab.texts(css(".name:has(.blame)")) == ["PF4"]
}

test "a switch that's moved by hand leaves the list, and the request goes on waiting" {
  tab = open_free_play(["Request S1 → PF1", "Switch 101 to reverse"])
  tab.click("S1")
  tab.type("Step", "2")
  expect reasons_shown(tab)
    == ["PF1 is occupied by Kalyan slow", "Switch 101 has to move to reverse"]
  expect calm_reasons(tab) == ["Switch 101 has to move to reverse"]
  tab.click("Next step")
  expect tab.is_visible("Step 3 of 3") and reasons_shown(tab) == ["PF1 is occupied by Kalyan slow"]
  expect tab.texts(css("[data-state=waiting] .order")) == ["Request S1 → PF1"]
  expect tab.texts(css(".tag.held")) == ["Kalyan fast"]
}

test "the list shrinks as the way clears" {
  tab = open_tab("/")
  tab.type("Step", "12")
  expect reasons_shown(tab) == [
    "XT is occupied by Panvel local",
    "XT is locked for S5 → Harbour",
    "Switch 105 has to move to reverse",
  ]
  tab.type("Step", "17")
  expect reasons_shown(tab) == ["Switch 105 has to move to reverse"]
    and next_phase(tab) == ["check"]
  tab.click("Next step")
  expect next_phase(tab) == ["set"]
  tab.click("Next step")
  expect reasons_shown(tab) == [] and next_phase(tab) == ["lock"]
  expect tab.has_text(css(".verdict"), "has yet to lock the route and clear the signal")
  tab.click("Next step")
  expect next_phase(tab) == ["clear"]
  tab.click("Next step")
  expect tab.is_visible("Why S2 is yellow")
}

test "a signal with no request says so, and what each of its routes would meet" {
  tab = open_tab("/")
  tab.press_in("Signal S1, red", "enter")
  expect tab.has_text(css(".verdict"), "It's waiting for a request.")
  expect reasons_shown(tab)
    == ["Switch 101 has to move to reverse", "PF2 is occupied by Panvel local"]
  expect calm_reasons(tab) == ["Switch 101 has to move to reverse"]
}

test "a signal with no request says which route has nothing in its way, and what the other has" {
  tab = open_free_play([])
  expect tab.texts(css(".option h3"))
    == ["S2 → PF3 has nothing in its way", "S2 → PF4 would also wait for:"]
  expect reasons_shown(tab)
    == ["PF4 is occupied by Ladies special", "Switch 105 has to move to reverse"]
}

test "with nothing in the way, a signal says what the interlocking has yet to do" {
  has_yet_to = "Nothing on the track is in the way. The interlocking has yet to"
  (step, verdict) = each(
    (1, "{has_yet_to} check the route, lock it and clear the signal."),
    (3, "{has_yet_to} clear the signal."),
    (
      4,
      "The whole route is set, locked and empty. Yellow warns the driver that the next signal is red.",
    ),
  )
  tab = open_free_play(["Request S2 → PF3"])
  tab.type("Step", "{step}")
  expect counter(tab) == "Step {step} of 4" and tab.texts(css(".verdict")) == [verdict]
}

test "a train that's on the move leads to no other signal" {
  tab = open_tab("/")
  expect tab.texts(css(".reasons button")) == ["Ask S5"]
  tab.type("Step", "12")
  expect reasons_shown(tab).size == 3 and reasons_shown(tab)[0] == "XT is occupied by Panvel local"
  expect first_detail(tab, "S2") == "That train is on the move."
  expect tab.texts(css(".reasons button")) == []
}

test "a request that's still to come is pointed out, and can't be added twice by mistake" {
  tab = open_tab("/")
  tab.click("Signal S8, red")
  tab.click("Requested at step 32")
  expect next_phase(tab) == ["check"]

  tab.click("Free play")
  expect tab.is_disabled("Play") and tab.count(css(".goal.missed")) == 0
  tab.click("Add a request for S2 → PF3")
  expect tab.is_visible("Requested at step 1") and not tab.is_visible("Add a request for S2 → PF3")
}

test "a signal names the requests that are queued behind its own" {
  tab = open_tab("/")
  expect tab.count(css(".queue")) == 0
  tab.click("Safe, but wrong")
  tab.click("Next step")
  expect tab.has_text(css(".queue"), "Queued behind it: S5 → Harbour.")

  tab.click("Dead detector")
  tab.click("Add a request")
  tab.click(role(:menuitem, "S2 → PF4"))
  tab.click("Next step")
  expect tab.has_text(css(".queue"), "Queued behind it: S2 → PF4.")
}

test "a signal says what its train is doing" {
  tab = open_tab("/")
  tab.click("S5")
  expect tab.is_visible("Platform 2 starter. Panvel local is here, and hasn't been told to move.")
  tab.click("Next step")
  expect tab.is_visible("Platform 2 starter. Panvel local is about to leave.")
  tab.click("Next step")
  expect tab.is_visible("Platform 2 starter. Panvel local is on the move.")
}

test "a signal offers to cancel the route that's clear or being served, and no other" {
  (signal, route) = each(("S5", "S5 → Harbour"), ("S2", "S2 → PF4"))
  tab = open_tab("/")
  tab.click("S1")
  expect tab.count(css(".cancel")) == 0
  tab.click(signal)
  expect tab.texts(css(".cancel button")) == ["Add a cancellation for {route}"]
  tab.click("Add a cancellation for {route}")
  expect lines(tab)[3] == "Cancel {route}"
  tab.click("There's one at step 9")
  expect narration(tab).contains(route) and tab.count(css(".cancel")) == 0
}

test "a signal says that its route is cancelled, while it serves the next" {
  tab = open_free_play(["Request S5 → Main", "Cancel S5 → Main", "Request S5 → Harbour"])
  timing = "That route keeps every lock, with 5 steps left. Then it unlocks in order."
  tab.type("Step", "8")
  tab.click("S5")
  expect tab.texts(css(".cancelled")) == ["S5 → Main is cancelled. {timing}"]
  expect tab.texts(css(".progress h3")) == ["S5 → Harbour"] and next_phase(tab) == ["check"]
  expect reasons_shown(tab)[0] == "2T and 3T are locked for S5 → Main, which is cancelled"
  expect tab.texts(css(".reasons small"))[0] == timing

  tab.click("S3")
  expect tab.count(css(".cancelled")) == 0
  expect reasons_shown(tab)[0] == "2T, 3T and DM are locked for S5 → Main, which is cancelled"
  tab.click("S5")
  tab.type("Step", "16")
  expect tab.count(css(".cancelled")) == 0
}

test "a signal that's clear for one route still names the detector that keeps a cancelled one" {
  tab = open_free_play(["Request S5 → Main", "Cancel S5 → Main", "Request S5 → Harbour"])
  tab.type("Step", "4")
  choose_section(tab, "DM")
  tab.click("Fail the detector")
  tab.press_in("Step", "end")
  tab.click("S5")
  expect tab.is_visible("Why S5 is green")
  expect tab.texts(css(".cancelled")) == [
    "S5 → Main is cancelled. That route unlocks in order, and can't get past the failed detector in DM.",
  ]
}

const behind_local = "That route unlocks behind Panvel local, which has yet to pass S5."

fn first_detail(tab: BrowserTab, signal: Str) -> Text {
  tab.click(signal)
  tab.texts(css(".reasons small"))[0]
}

fn lock_report(tab: BrowserTab, section: Str) -> Text {
  choose_section(tab, section)
  tab.texts(css(".report dd"))[1]
}

fn fail_and_go_to_end(tab: BrowserTab, section: Str) {
  choose_section(tab, section)
  tab.click("Fail the detector")
  tab.press_in("Step", "end")
}

test "a lock that's awaiting its train names the failed detector that a Cancel can't get past" {
  tab = open_tab("/")
  fail_and_go_to_end(tab, "2T")
  stuck = "{behind_local} The failed detector in 2T is keeping S5 red. A Cancel can't free XT until 2T is repaired."
  expect counter(tab) == "Step 16 of 16"
  expect first_detail(tab, "S2") == stuck and tab.is_visible("Ask S5")
  expect lock_report(tab, "XT") == "Locked for S5 → Harbour. {stuck}"

  tab.type("Step", "8")
  expect lock_report(tab, "XT") == "Locked for S5 → Harbour. {behind_local}"
  expect first_detail(tab, "S2") == behind_local
}

test "a failed detector beyond the section is named too, though a Cancel can free that section" {
  tab = open_tab("/")
  fail_and_go_to_end(tab, "DH")
  named = "{behind_local} The failed detector in DH is keeping S5 red."
  expect counter(tab) == "Step 16 of 16" and first_detail(tab, "S2") == named
  expect lock_report(tab, "XT") == "Locked for S5 → Harbour. {named}"
  expect lock_report(tab, "DH")
    == "Locked for S5 → Harbour. {named} A Cancel can't free DH until DH is repaired."

  add_lines(tab, ["Cancel S5 → Harbour"])
  tab.type("Step", "28")
  expect lines(tab)[6] == "Cancel S5 → Harbour" and narration(tab).starts_with("XT unlocks")
}

test "a Cancel isn't suggested without the repair that it needs" {
  tab = open_tab("/")
  tab.click(role(:tab, "Gridlock"))
  fail_and_go_to_end(tab, "2T")
  expect counter(tab) == "Step 30 of 30"
  expect first_detail(tab, "S2")
    == "Only a passing train or a Cancel unlocks that route, and no train is at S3. "
      + "The failed detector in 2T is keeping S3 red. A Cancel can't free XT until 2T is repaired."
}
