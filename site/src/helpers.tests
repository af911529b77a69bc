import test_tabs { BrowserTab, css, open_tab, role, wait }

// It's written apart from saved.stet's, so that a change of key, which would lose saved work,
// fails.
pub const storage_key = "why-the-signal-stays-red"

// Opens the first drill, rewound to its start.
pub fn open_at_start() -> BrowserTab {
  tab = open_tab("/")
  tab.click("Rewind")
  tab
}

pub fn step_on(tab: BrowserTab, steps: Int) {
  for _ in 0..steps { tab.click("Next step") }
}

// The names of the sections that the diagram shows in this light.
pub fn lit(tab: BrowserTab, light: Str) -> List<Text> {
  tab.texts(css(".section:has([data-light={light}]) .name"))
}

pub fn padlocked(tab: BrowserTab) -> List<Text> { tab.texts(css(".section:has(.padlock) .name")) }

pub fn signals_showing(tab: BrowserTab, aspect: Str) -> List<Text> {
  tab.texts(css(".signal[data-aspect={aspect}]"))
}

pub fn reversed_switches(tab: BrowserTab) -> List<Text> { tab.texts(css(".switch.reverse")) }

pub fn counter(tab: BrowserTab) -> Text { tab.texts(css(".counter")).join("") }

pub fn narration(tab: BrowserTab) -> Text { tab.texts(css(".narration > :last-child")).join("") }

pub fn reasons_shown(tab: BrowserTab) -> List<Text> { tab.texts(css(".reasons strong")) }

pub fn lines(tab: BrowserTab) -> List<Text> { tab.texts(css(".line .order")) }

pub fn faults(tab: BrowserTab) -> List<Text> { tab.texts(css(".fault .link")) }

// Moves a line of the list up by the keyboard.
pub fn raise(tab: BrowserTab, line: Int, places: Int) {
  tab.press_in(css(".orders li:nth-child({line}) > button"), "space")
  for _ in 0..places { tab.press("up") }
  tab.press("space")
}

pub fn reset(tab: BrowserTab) {
  tab.click("Reset")
  tab.click("Replace the list")
}

pub fn choose_section(tab: BrowserTab, label: Str) {
  tab.click(css("[data-section='{label}'] .name"))
}

// Fails or repairs the section's detector, from this step.
pub fn toggle(tab: BrowserTab, label: Str, from: Int) {
  tab.type("Step", "{from}")
  wait(1s)  // Two quick clicks that are close together would zoom the diagram.
  choose_section(tab, label)
  tab.click(css(".report header button"))
}

pub const two_lines: List<Text> = ["Request S4 → PF3", "Move CSMT slow"]

pub fn open_free_play_with_two_lines() -> BrowserTab { open_free_play(two_lines) }

pub fn open_free_play(listed: [Text]) -> BrowserTab {
  tab = open_tab("/")
  tab.click(role(:tab, "Free play"))
  add_lines(tab, listed)
  tab
}

// Adds lines such as "Cancel S5 → Main", each from its menu.
pub fn add_lines(tab: BrowserTab, listed: [Text]) {
  for line in listed {
    match line.cut(' ') {
      ("Request", some(route)) => add(tab, "request", route)
      ("Move", some(train)) => add(tab, "movement", train)
      ("Cancel", some(route)) => add(tab, "cancellation", route)
      ("Switch", some(change)) => add(tab, "switch line", change)
      else => panic("there's no such line")
    }
  }
}

pub fn add(tab: BrowserTab, kind: Str, choice: Str) {
  tab.click("Add a {kind}")
  tab.click(role(:menuitem, choice))
}
