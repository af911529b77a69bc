import random
import test_tabs { BrowserTab, css, role }
import ../helpers { add_lines, choose_section, counter, lines, narration, open_free_play }

with test_tabs

fn notes(tab: BrowserTab) -> List<Text> { tab.texts(css(".forecast")) }

test "a Cancel button says when its line would come too late, and still adds it" {
  tab = open_free_play(["Move Ladies special", "Request S8 → City"])
  tab.type("Step", "6")
  tab.click("S8")
  expect tab.is_visible("Why S8 is green")
  expect notes(tab) == [
    "A new line would be read at step 13, when cancelling S8 → City has no effect, since it's neither locked nor requested.",
  ]
  tab.click("Add a cancellation for S8 → City")
  expect lines(tab)[2] == "Cancel S8 → City" and tab.is_visible("There's one at step 13")
}

test "it says nothing when its line would be in time, until that line has been added" {
  tab = open_free_play(["Request S8 → City", "Move Ladies special"])
  tab.type("Step", "5")
  tab.click("S8")
  expect notes(tab) == []
  tab.click("Add a cancellation for S8 → City")
  expect notes(tab) == [
    "A new line would be read at step 7, when cancelling S8 → City has no effect, since it's already cancelled.",
  ]
  tab.click("Next step")
  expect counter(tab).starts_with("Step 6 of")
  expect narration(tab).starts_with("S8 → City is cancelled")
}

test "it says nothing when its line would withdraw a request, until that line has been added" {
  tab = open_free_play(["Request S2 → PF4"])
  tab.type("Step", "2")
  expect counter(tab) == "Step 2 of 2" and notes(tab) == []
  tab.click("Add a cancellation for S2 → PF4")
  expect tab.is_visible("There's one at step 3")
  expect notes(tab) == [
    "A new line would be read at step 4, when cancelling S2 → PF4 has no effect, since it's neither locked nor requested.",
  ]
}

const timed_out: List<Text> = ["Request S5 → Main", "Cancel S5 → Main"]

test "a switch's button says when its line would come too early, and still adds it" {
  tab = open_free_play(timed_out)
  tab.type("Step", "16")
  choose_section(tab, "3T")
  expect tab.texts(css(".report dd"))[2] == "It lies normal, and is free to move."
  expect notes(tab) == [
    "A new line would be read at step 6, when moving switch 103 to reverse has no effect, since it can't move while 3T is locked.",
  ]
  tab.click("Add a line to move 103 to reverse")
  expect lines(tab) == timed_out + ["Switch 103 to reverse"]
}

test "it says nothing when its switch would be free then" {
  tab = open_free_play(timed_out)
  tab.type("Step", "16")
  choose_section(tab, "4T")
  expect notes(tab) == []
  tab.click("Add a line to move 104 to reverse")
  tab.click("Go to line 3")
  expect counter(tab) == "Step 6 of 16"
  expect narration(tab) == "The controller moves switch 104 to reverse."
}

test "once its line has been added, it says that a second would find the switch lying that way" {
  tab = open_free_play([])
  choose_section(tab, "3T")
  tab.click("Add a line to move 103 to reverse")
  expect counter(tab) == "Step 0 of 1"
  expect notes(tab) == [
    "A new line would be read at step 2, when moving switch 103 to reverse has no effect, since it already lies reverse.",
  ]
}

// With so few, a line often finds its route or its switch locked, in use, failed or timing.
const crowded: List<Text> = [
  "Move Ladies special", "Request S8 → City", "Request S5 → Main", "Cancel S5 → Main",
  "Request S5 → Harbour", "Move Panvel local", "Switch 103 to reverse",
]

const contested: List<Text> = ["2T: Switch 102", "3T: Switch 103", "6T: Switch 106"]

fn last_number(text: Str) -> Int {
  text.cut_last(' ').1?.to_int() else panic("there's no number")
}

fn open_report(tab: BrowserTab, title: Str) {
  tab.click("Choose a section")
  tab.click(role(:menuitem, title))
}

// Presses the button, sees what becomes of its line, and undoes it. Returns whether it had warned.
fn try_button(tab: BrowserTab, button: Str) -> Bool {
  (warned, line) = (notes(tab), last_number(tab.texts(css(".additions > small"))[0]))
  tab.click(css(button))
  tab.click("Go to line {line}")
  row = ".orders li:nth-child({line})"
  (step, told) = (tab.texts(css("{row} .at"))[0], narration(tab))
  if tab.texts(css("{row} .badge")) == ["no effect"] {
    expect warned.map(note => note.lower_ascii())
      == ["A new line would be read at {step}, when {told}".lower_ascii()]
  } else {
    expect warned == []
  }

  tab.click("Undo")
  not warned.is_empty()
}

test "whatever the list, the faults and the step, a button warns just when its line does nothing" {
  set_time_limit(3m)
  var rng = random.new(1)
  var outcomes = Set<(Text, Bool)>()
  tab = open_free_play(crowded[..5])
  for _ in 0..30 {
    // Half of the steps are early, while the Ladies special is still at S8.
    last = if rng.below(2) == 0 { 6 } else { last_number(counter(tab)) }
    tab.type("Step", "{rng.below(last + 1)}")
    open_report(tab, contested[rng.below(contested.size)])

    // A line that has just been added moves the place where the next goes in.
    match rng.below(6) {
      0 => tab.click(css(".report header button"))
      1 | 2 => add_lines(tab, [crowded[rng.below(crowded.size)]])
      else => {}
    }

    if rng.below(2) == 0 {
      outcomes.add(("switch", try_button(tab, ".by-hand")))
      continue
    }

    for signal in ["S8", "S5"] {
      tab.click(signal)
      if tab.count(css(".cancel")) == 0 { continue }
      outcomes.add(("cancel", try_button(tab, ".cancel button:first-child")))
    }
  }

  // Each button has been seen both with a note and without.
  expect outcomes.size == 4
}
