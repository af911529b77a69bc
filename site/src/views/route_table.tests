import test_tabs { BrowserTab, css, open_tab }
import ../helpers { open_free_play }

with test_tabs

fn row(tab: BrowserTab, route: Str) -> List<Text> {
  cells = tab.texts(css("tbody td"))
  at = cells.find_where(cell => cell == route) else panic("there's no row for that route")
  cells[at + 1..at + 5]
}

test "the route table says what each route needs, and how it stands now" {
  tab = open_tab("/")
  tab.type("Step", "13")
  tab.click("Route table")
  expect tab.count(css("tbody td")) == 12 * 5
  expect row(tab, "S5 → Harbour")
    == ["2T, 3T, XT, DH", "102", "103", "In use, holding 3T, XT and DH"]
  expect row(tab, "S2 → PF4") == ["XT, 4T, 5T, PF4", "104", "105", "Requested"]
  expect row(tab, "S4 → PF4") == ["7T, 4T, 5T, PF4", "–", "104, 105", "–"]
  tab.click("Close")
  expect tab.count(css("dialog")) == 0
}

test "a route is shown as locked, and then as clear" {
  (step, state) = each((4, "Locked"), (5, "Signal clear"))
  tab = open_tab("/")
  tab.type("Step", "{step}")
  tab.click("Route table")
  expect row(tab, "S5 → Harbour")[3] == state
}

test "a cancelled route is shown with what it still holds" {
  tab = open_free_play(["Request S5 → Main", "Cancel S5 → Main"])
  tab.type("Step", "14")
  tab.click("Route table")
  expect row(tab, "S5 → Main")[3] == "Cancelled, holding 3T and DM"
}
