import json
import random
import test_tabs { BrowserTab, css, open_blank_tab, open_tab, role, wait }
import ./helpers {
  add_lines, choose_section, counter, faults, lines, open_free_play_with_two_lines, raise, reset,
  storage_key, two_lines,
}
import ./rules/helpers as rule_helpers { failure, repair }
import ./rules/layout { Section }

with test_tabs

test "each drill keeps its own changes, through a change of drill and a reload" {
  tab = open_tab("/")
  tab.click("Remove line 1")
  tab.click(role(:tab, "Back to red"))
  choose_section(tab, "DM")
  tab.click("Fail the detector")

  tab.reload()
  expect faults(tab) == ["DM fails at step 9"] and lines(tab).size == 4
  expect counter(tab).starts_with("Step 0 of") and tab.is_visible("Why S1 is red")
  tab.click(role(:tab, "The diamond"))
  expect lines(tab)[0] == "Request S2 → PF4" and tab.count(css(".fault")) == 0

  reset(tab)
  tab.reload()
  expect counter(tab) == "Step 8 of 44"
}

test "each drill keeps its own Undo steps, until the page is reloaded" {
  tab = open_free_play_with_two_lines()
  reset(tab)
  expect lines(tab) == []
  tab.click(role(:tab, "The diamond"))
  given = lines(tab)
  raise(tab, 2, 1)

  tab.click(role(:tab, "Free play"))
  expect tab.is_enabled("Undo")
  tab.click("Undo")
  expect lines(tab) == two_lines
  tab.click(role(:tab, "The diamond"))
  expect lines(tab) == [given[1], given[0]] + given[2..]
  tab.click("Undo")
  expect lines(tab) == given

  tab.reload()
  expect lines(tab) == given and tab.is_disabled("Undo")
  tab.click(role(:tab, "Free play"))
  expect lines(tab) == two_lines and tab.is_disabled("Undo")
}

test "a drill is marked once it has been solved and played to the end" {
  tab = open_tab("/")
  tab.click(role(:tab, "Nobody asked"))
  tab.click("Add a request for S3 → Main")
  expect tab.count(css("[role=tab] .done")) == 0
  tab.press_in("Step", "end")
  tab.reload()
  expect tab.texts(css("[role=tab]:has(.done)")) == ["Nobody asked"]
}

// An earlier version of the page took this list, with lines 3 and 4 swapped, for a solution.
const once_solved =
  `{"drill":"diamond","solved":["diamond"],"plans":[["diamond",{"faults":[],"lines":[`
    + `{"id":0,"order":{"request":"s5_harbour"}},{"id":1,"order":{"request":"s2_pf4"}},`
    + `{"id":3,"order":{"move":"panvel_local"}},{"id":2,"order":{"move":"csmt_fast"}},`
    + `{"id":4,"order":{"request":"s8_city"}},{"id":5,"order":{"move":"csmt_fast"}}]}]]}`

test "a tick that was earned stays, though its list no longer solves the drill" {
  tab = open_tab("/")
  tab.store(:local, storage_key, once_solved)
  tab.reload()
  tab.press_in("Step", "end")
  expect lines(tab)[2..4] == ["Move Panvel local", "Move CSMT fast"]
  expect tab.count(css(".goal.missed")) == 2 and tab.count(css(".solved")) == 0
  expect tab.texts(css("[role=tab]:has(.done)")) == ["The diamond"]
}

// The page saved this before it had switch lines.
const before_switch_lines =
  `{"drill":"free_play","solved":[],"plans":[["free_play",{"faults":[],"lines":[`
    + `{"id":0,"order":{"request":"s5_main"}},{"id":1,"order":{"cancel":"s5_main"}}]}]]}`

test "work that was saved before there were switch lines opens, and can take one" {
  tab = open_tab("/")
  tab.store(:local, storage_key, before_switch_lines)
  tab.reload()
  tab.click("Go to line 2")
  expect counter(tab) == "Step 5 of 16"
  add_lines(tab, ["Switch 104 to reverse"])
  tab.reload()
  expect lines(tab) == ["Request S5 → Main", "Cancel S5 → Main", "Switch 104 to reverse"]
}

test "two tabs on different drills don't erase each other's work" {
  (first, second) = (open_tab("/"), open_tab("/"))
  second.click(role(:tab, "Gridlock"))
  second.click("Remove line 1")
  first.click("Remove line 1")
  expect lines(first).size == 5
  first.click(role(:tab, "Gridlock"))
  expect lines(first).size == 15
}

test "a change in one tab doesn't erase what another has added to the same drill" {
  (first, second) = (open_tab("/"), open_tab("/"))
  given = lines(first)
  second.click("S3")
  second.click("Add a request for S3 → Main")
  first.click("Remove line 1")
  second.reload()
  expect lines(second) == given[1..3] + ["Request S3 → Main"] + given[3..]
}

test "a tab says that another has changed its drill, and rewinds if that changes the past" {
  (first, second) = (open_tab("/"), open_tab("/"))
  first.press_in("Step", "end")
  second.click("Remove line 6")
  expect first.is_visible("This drill was changed in another tab.")
  expect counter(first) == "Step 36 of 36"
}

test "another tab's change drops the Undo steps of that drill alone, though it isn't open here" {
  first = open_tab("/")
  raise(first, 2, 1)
  first.click(role(:tab, "Free play"))
  first.click("Add a request for S2 → PF3")
  second = open_tab("/")
  second.click(role(:tab, "The diamond"))
  second.click("Remove line 6")

  first.click(role(:tab, "The diamond"))
  expect lines(first).size == 5 and first.is_disabled("Undo")
  first.click(role(:tab, "Free play"))
  expect lines(first) == ["Request S2 → PF3"] and first.is_enabled("Undo")
  first.click("Undo")
  expect lines(first) == [] and lines(second).size == 5
}

// Removes the last line of a drill's saved list, as another tab would, before this one has heard.
fn shorten_unheard(tab: BrowserTab, drill: Drill) {
  text = tab.stored(:local, storage_key) else panic("nothing was saved")
  var stored = json.try_decode<Work>(text) else panic("it can't be read")
  _ = stored.plans[drill].lines.pop()
  tab.store(:local, storage_key, json.encode(stored), is_heard: false)
}

test "Undo doesn't erase a change that this tab has yet to hear of" {
  tab = open_tab("/")
  given = lines(tab)
  tab.click("Remove line 1")
  shorten_unheard(tab, :diamond)
  tab.click("Undo")
  expect lines(tab) == given[1..5] and tab.is_disabled("Undo")
  expect tab.is_visible("This drill was changed in another tab.")
}

test "a list that couldn't be saved stays on show when another tab saves something else" {
  (first, second) = (open_tab("/"), open_tab("/"))
  first.set_storage_full(true)
  first.click("Remove line 1")
  first.set_storage_full(false)
  second.click(role(:tab, "Gridlock"))
  expect lines(first).size == 5
}

test "a list stays on show when the saved work is damaged from outside" {
  tab = open_tab("/")
  tab.click("Remove line 1")
  tab.store(:local, storage_key, `{"drill": "no_such_drill"}`)
  wait(1s)
  expect lines(tab).size == 5
}

type Deed = add | remove | undo | reset | go_to_end | change_drill

// This needs Chromium, where opening a tab is slow, so it has a few long sessions.
test "whatever is done in two tabs, each shows the newest list, and undoes only its own changes" {
  set_time_limit(3m)
  var rng = random.new(each(1, 2, 3))
  (tabs, titles) = ([open_tab("/"), open_tab("/")], ["The diamond", "Gridlock"])
  given = [Drill.diamond, Drill.gridlock].map(
    drill => given_plan(drill).lines.map(line => line.order.label())
  )

  // Each drill's list, each tab's drill, and the lists that a tab can go back to in a drill.
  var lists = copy given, open = [0, 0], earlier = [[List<List<Text>>(); 2]; 2]
  for _ in 0..50 {
    (own, deed) = (rng.below(2), Deed.all[rng.below(Deed.all.size)])
    other = 1 - own
    (tab, drill) = (tabs[own], open[own])
    was = copy lists[drill]
    match deed {
      :add => {
        tab.press("r")
        tab.click("Add a request")
        tab.click(role(:menuitem, "S4 → PF3"))
        lists[drill].insert(0, "Request S4 → PF3")
      }
      :remove => if not was.is_empty() {
        tab.click("Remove line 1")
        _ = lists[drill].remove(0)
      }
      :undo => {
        tab.press("ctrl+z")
        if earlier[own][drill].pop() is some(list) { lists[drill] = list }
      }
      :reset => if was != given[drill] {
        reset(tab)
        lists[drill] = given[drill]
      }
      :go_to_end => tab.press_in("Step", "end")
      :change_drill => {
        open[own] = 1 - drill
        tab.click(role(:tab, titles[open[own]]))
      }
    }

    if lists[drill] != was {
      if deed != :undo { earlier[own][drill].push(was) }
      earlier[other][drill].clear()
    }

    for at, shown in tabs {
      expect lines(shown) == lists[open[at]]
      expect shown.is_disabled("Undo") == earlier[at][open[at]].is_empty()
    }
  }
}

test "no deed erases a change that its tab hasn't heard of, or drops another drill's Undo steps" {
  set_time_limit(2m)
  (deed, changed) =
    (each(Deed.add, Deed.remove, Deed.undo, Deed.reset), each(Drill.diamond, Drill.gridlock))
  tab = open_tab("/")
  given = lines(tab)
  for title in ["Gridlock", "The diamond"] {
    tab.click(role(:tab, title))
    for _ in 0..2 { tab.click("Remove line 1") }
  }

  shorten_unheard(tab, changed)
  intended: List<Text> = match deed {
    :add => {
      tab.click("Add a request")
      tab.click(role(:menuitem, "S4 → PF3"))
      ["Request S4 → PF3"] + given[2..]
    }
    :remove => {
      tab.click("Remove line 1")
      given[3..]
    }
    :undo => {
      tab.click("Undo")
      given[1..]
    }
    else => {
      reset(tab)
      given
    }
  }

  expected = if changed == :diamond { given[2..5] } else { intended[..] }
  expect lines(tab) == expected and tab.is_disabled("Undo") == (changed == :diamond)
  expect tab.is_visible("This drill was changed in another tab.") == (changed == :diamond)
  tab.click(role(:tab, "Gridlock"))
  expect lines(tab).size == if changed == :gridlock { 13 } else { 14 }
  expect tab.is_disabled("Undo") == (changed == :gridlock)
  tab.reload()
  tab.click(role(:tab, "The diamond"))
  expect lines(tab) == expected
}

test "saved work that can't be read gives the first drill, and a copy of it is kept" {
  tab = open_tab("/")
  tab.store(:local, storage_key, `{"drill": "no_such_drill"}`)
  tab.reload()
  expect counter(tab) == "Step 8 of 44"
  tab.click("Remove line 1")
  expect tab.stored(:local, "{storage_key}.unread") == `{"drill": "no_such_drill"}`
}

// Opens The diamond with this plan saved for it, however its faults are ordered.
fn open_saved(plan: Plan) -> BrowserTab {
  tab = open_blank_tab()
  tab.store(:local, storage_key, json.encode(Work {
    plans: Map.of([plan], it => (Drill.diamond, it)),
  }))

  tab.visit("/")
  tab
}

test "no fault is said to have gone, if another tab's change stopped its removal" {
  var plan = given_plan(:diamond)
  plan.faults = [failure(5, :da), repair(6, :da)]
  notice = "The repair of DA at step 6 was removed too."
  tab = open_saved(plan)
  shorten_unheard(tab, :diamond)
  tab.click("Remove the fault at step 5")
  expect faults(tab).size == 2 and not tab.is_visible(notice)
  tab.click("Remove the fault at step 5")
  expect faults(tab) == [] and tab.is_visible(notice)
}

// An earlier version of the page saved this, when a fault was added to a run that had been
// shortened.
test "faults that were saved out of order stay at their steps when the list grows" {
  var plan = given_plan(:diamond)
  plan.remove(4)
  plan.faults = [failure(41, :da), failure(34, :dm)]

  tab = open_saved(plan)
  expect faults(tab) == ["DA fails at step 33", "DM fails at step 34"]
  tab.press_in("Step", "end")
  tab.click("S8")
  tab.click("Add a request for S8 → City")
  expect faults(tab) == ["DA fails at step 33", "DM fails at step 34"]
}

// The diamond's trains don't use these, so its run outlasts all of the steps that are tried.
const bystanders: [Section] = [:da, :t1, :dm]

test "a saved plan plays as it did, and removing one fault moves no other, whatever their order" {
  steps = [each(5, 6, 30), each(5, 6, 30), each(5, 6, 30)]
  var plan = given_plan(:diamond), expected = List<Text>(), last = 0
  for at, section in bystanders {
    plan.faults.push(failure(steps[at], section))
    last = max(steps[at], last + 1)
    expected.push("{section.label} fails at step {last}")
  }

  tab = open_saved(plan)
  expect faults(tab) == expected
  tab.click("Remove the fault at step {steps[0]}")
  expect faults(tab) == expected[1..]
}
