import test_tabs { BrowserTab, css, open_tab, role, wait }
import ./helpers {
  add_lines, choose_section, counter, lines, narration, open_free_play, padlocked, raise,
  reasons_shown, storage_key,
}
import ./rules/helpers as rule_helpers { one_at_a_time }

with test_tabs

const never_held = "CSMT fast is never held at a red signal"
const first_over = "CSMT fast is first over the diamond"
const after_repair = "Kalyan fast passes that signal after the repair"

fn goals(tab: BrowserTab, verdict: Str) -> List<Text> { tab.texts(css(".goal.{verdict} strong")) }

test "the page opens on a held train, and reordering solves the first drill" {
  tab = open_tab("/")
  expect counter(tab) == "Step 8 of 44" and tab.is_visible("Why S2 is red")
  expect goals(tab, "missed") == [never_held, first_over]
  expect tab.texts(css(".goal small"))
    == ["S2 holds it at step 6.", "XT is locked for S5 → Harbour at step 4."]

  raise(tab, 2, 1)
  expect goals(tab, "missed") == [] and tab.count(css(".solved")) == 0
  expect tab.texts(css(".lane .total")) == ["held 6 steps", "not held"]
  tab.set_frame_rate(4)
  tab.click("4×")
  tab.click("Play")
  wait(15s)
  expect goals(tab, "met").size == 3 and tab.has_text(css(".solved"), "Solved.")
  expect counter(tab) == "Step 44 of 44"

  tab.click("Next drill")
  expect tab.is_visible("Why S3 is red") and tab.is_disabled("Undo")
}

test "telling the fast to move later doesn't hide that it's held" {
  tab = open_tab("/")
  raise(tab, 4, 1)
  expect tab.texts(css(".lane .total")) == ["not held", "held 10 steps"]
  tab.type("Step", "10")
  expect tab.is_visible("Up main home. CSMT fast is being held here.")
  expect tab.texts(css(".tag.held")) == ["CSMT fast"]
  expect tab.texts(css(".who small")) == ["running", "held at S2"]
  tab.type("Step", "24")
  expect narration(tab) == "CSMT fast passes S2, which goes back to red."
  tab.press_in("Step", "end")
  expect goals(tab, "missed") == [never_held, first_over]
  expect tab.count(css(".solved")) == 0
}

test "sending the local across before the fast's route is asked for doesn't solve the diamond" {
  tab = open_tab("/")
  raise(tab, 4, 2)
  expect tab.texts(css(".lane .total")) == ["not held", "not held"]
  tab.type("Step", "23")
  expect narration(tab) == "CSMT fast passes S2, which goes back to red."
  tab.press_in("Step", "end")
  expect goals(tab, "missed") == [first_over]
  expect tab.count(css(".solved")) == 0 and tab.count(css("[role=tab] .done")) == 0
}

test "putting a signal back after the train has left doesn't solve Back to red" {
  tab = open_tab("/")
  tab.click(role(:tab, "Back to red"))
  tab.press_in("Step", "end")
  tab.click("S6")
  tab.click("Add a request for S6 → City")
  expect lines(tab)[4] == "Request S6 → City"
  tab.type("Step", "27")
  choose_section(tab, "UX")
  tab.click("Fail the detector")
  expect counter(tab) == "Step 28 of 28" and tab.count(css(".solved")) == 0
  expect goals(tab, "met").size == 2 and goals(tab, "missed") == [after_repair]
  expect tab.texts(css(".goal:last-child small")) == ["It never passes a signal that was put back."]

  tab.click("Step back")
  expect goals(tab, "missed") == [] and not goals(tab, "met").has(after_repair)
  tab.click("Next step")
  tab.click("Repair the detector")
  tab.click("Next step")
  expect counter(tab) == "Step 30 of 30" and goals(tab, "missed") == [after_repair]
  expect tab.count(css(".solved")) == 0 and tab.count(css("[role=tab] .done")) == 0
}

test "Back to red names the cancellation that took back the signal that was put back" {
  tab = open_tab("/")
  tab.click(role(:tab, "Back to red"))
  choose_section(tab, "1T")
  tab.click("Fail the detector")
  tab.click("Repair the detector")
  add_lines(tab, ["Cancel S1 → PF2", "Request S1 → PF2"])
  tab.press_in("Step", "end")
  expect counter(tab) == "Step 38 of 38" and goals(tab, "missed") == [after_repair]
  expect tab.texts(css(".goal small"))
    == ["S1 → PF2 was cancelled at step 12, so the train passes S1 on a new lock."]
}

test "the missing request can be added from the signal that wants it" {
  tab = open_tab("/")
  tab.click(role(:tab, "Nobody asked"))
  tab.click("Add a request for S3 → Main")
  expect lines(tab)[4] == "Request S3 → Main"
  tab.click("Play")
  wait(40s)
  expect tab.count(css(".solved")) == 1
}

test "in the gridlock, one signal leads to the next as far as the cause" {
  tab = open_tab("/")
  tab.click(role(:tab, "Gridlock"))
  expect reasons_shown(tab).has("PF4 is occupied by Ladies special")
  tab.click("Ask S8")
  expect reasons_shown(tab)[0] == "6T and UX are locked for S6 → City"
  tab.click("Ask S6")
  expect tab.is_visible("Platform 3 starter. No train is here.")
}

test "Change of platform follows Gridlock, and is solved by cancelling both routes" {
  diverted = "Kalyan fast is diverted to platform 1"
  tab = open_tab("/")
  expect tab.texts(css("[role=tab]"))[5..] == ["Gridlock", "Change of platform", "Free play"]
  tab.click(role(:tab, "Change of platform"))
  expect counter(tab) == "Step 11 of 11" and tab.is_visible("Why S1 is red")
  expect goals(tab, "missed") == ["Every train leaves by its booked line", diverted]

  add_lines(tab, ["Cancel S1 → PF2", "Cancel S5 → Main", "Request S1 → PF1", "Request S3 → Main"])
  tab.type("Step", "13")
  expect tab.is_visible(role(:img, "S1 → PF2 is cancelled, with 7 steps left"))
  expect tab.is_visible(role(:img, "S5 → Main is cancelled, with 8 steps left"))
  tab.type("Step", "24")
  expect tab.texts(css(".log .kind"))[..8]
    == ["Release", "Release", "Release", "Release", "Time", "Time", "Time", "Wait"]
  expect tab.texts(css(".log .words"))[..4].map(words => words[..2]) == ["DM", "3T", "2T", "1T"]

  tab.type("Step", "32")
  expect goals(tab, "met") == [] and goals(tab, "missed") == []
  tab.click("Next step")
  expect goals(tab, "met") == [diverted]
  tab.press_in("Step", "end")
  expect counter(tab) == "Step 45 of 45" and padlocked(tab) == ["PF2"]
  tab.reload()
  expect tab.texts(css("[role=tab]:has(.done)")) == ["Change of platform"] and lines(tab).size == 8
}

test "Free play can be solved, and no drill comes after it" {
  tab = open_free_play(one_at_a_time.map(order => order.label()))
  tab.press_in("Step", "end")
  expect counter(tab) == "Step 121 of 121"
  expect tab.texts(css(".solved p"))
    == ["Solved. The junction is clear. Can you do it without holding a single train?"]
  expect not tab.is_visible("Next drill")
}

test "changing drill while playing stops, and opens the new one at its own step" {
  tab = open_tab("/")
  tab.type("Step", "40")
  tab.click("Play")
  tab.click(role(:tab, "Dead detector"))
  wait(5s)
  expect counter(tab) == "Step 4 of 9" and reasons_shown(tab) == ["PF3 has a failed detector"]
}

test "the help explains approach locking" {
  tab = open_tab("/")
  tab.click("How it works")
  expect tab.is_visible("Cancelling, and approach locking")
  expect tab.has_text(css("dialog"), "route keeps every lock for 8 steps")
  expect tab.has_text(css("dialog"), "cancelling S1 first takes its train out of S5's approach")
  expect tab.has_text(css("dialog"), "and so does a failure that puts S1 back to red")
}

test "the help explains the switch line" {
  tab = open_tab("/")
  tab.click("How it works")
  expect tab.is_visible("Moving a switch by hand")
  expect tab.has_text(css("dialog"), "“Switch 103 to reverse” moves that switch at once")
}

test "the help opens at its top, in a window that's too short for it" {
  tab = open_tab("/")
  tab.resize(1280, 600)
  tab.click("How it works")
  expect tab.bounding_box(css("dialog h2")).y > 0.0
}

test "the page fits a phone, a tablet and a laptop" {
  tab = open_tab("/")
  tab.click(role(:tab, "Gridlock"))
  for width in [360, 820, 1280] {
    tab.resize(width, 800)
    expect not tab.overflows_horizontally(css("html"))
  }
}

const all_solved =
  `{"drill":"diamond","plans":[],"solved":["diamond","forgotten","dead_detector","wrong_line",`
    + `"put_back","gridlock","diversion","free_play"]}`

// 1265 is what a scroll bar leaves of 1280.
test "the top bar is one row on a laptop, with every tab in view, even once each has its tick" {
  tab = open_tab("/")
  if each(false, true) {
    tab.store(:local, storage_key, all_solved)
    tab.reload()
    expect tab.count(css("[role=tab] .done")) == 8
  }

  for width in [1265, 1280, 1440, 1560] {
    tab.resize(width, 800)
    drills = tab.bounding_box(css("[role=tablist]"))
    expect tab.bounding_box(css(".masthead")).height == drills.height
    expect tab.bounding_box("Route table").x >= drills.x + drills.width
    expect not tab.overflows_horizontally(css("[role=tablist]"))
    expect not tab.overflows_horizontally(css("html"))
  }
}

test "a real click or tap on the diagram reaches a signal or a rail" {
  tab = open_tab("/")
  tab.tap("Signal S4, red")
  expect tab.is_visible("Why S4 is red")
  tab.point_at(css(".diagram"), 1000.0, 138.0)
  tab.pointer_down()
  tab.pointer_up()
  expect tab.is_visible("DM: Down main")
}

test "nothing that's clicked at random breaks the page" {
  set_time_limit(2m)
  tab = open_tab("/")
  tab.click(role(:tab, each("Gridlock", "Free play")))
  tab.run_random_steps(80)
}
