import test_tabs { css, open_tab, role }
import ../helpers { counter }

with test_tabs

// The fast's route is requested at step 6, when XT is already locked, and S2 clears at step 21.
test "a lane shows how long its train is held, and where it is now" {
  tab = open_tab("/")
  expect tab.texts(css(".lane strong")) == ["Panvel local", "CSMT fast"]
  expect tab.texts(css(".lane .total")) == ["not held", "held 15 steps"]
  expect tab.texts(css(".who small")) == ["at S5", "held at S2"]

  tab.click("Panvel local is running from step 10")
  expect counter(tab) == "Step 10 of 44"
    and tab.texts(css(".who small")) == ["running", "held at S2"]
  tab.type("Step", "44")
  expect tab.texts(css(".who small")) == ["gone to Panvel", "gone to CSMT"]
}

test "a held span covers its share of the lane" {
  tab = open_tab("/")
  bar = tab.bounding_box(css("[data-lane=csmt_fast] .bar"))
  span = tab.bounding_box("CSMT fast is held from step 6")
  expect ((span.x - bar.x) / bar.width * 45.0).round() == 6.0
  expect (span.width / bar.width * 45.0).round() == 15.0
}

test "a lane says where a train really went" {
  tab = open_tab("/")
  tab.click(role(:tab, "Safe, but wrong"))
  tab.press_in("Step", "end")
  expect tab.texts(css(".who")) == ["Kalyan fast gone to Panvel", "Panvel local gone to Kalyan"]
}

test "a train that's still held when the run ends has no count" {
  tab = open_tab("/")
  tab.click(role(:tab, "Nobody asked"))
  expect tab.texts(css(".lane .total")) == ["held for good", "not held"]
}

test "a train whose route is blocked for good is held for good, though it's never told to move" {
  tab = open_tab("/")
  tab.click(role(:tab, "Free play"))
  tab.click("Add a request for S2 → PF4")
  expect tab.texts(css("[data-lane=csmt_fast] .total")) == ["held for good"]
  expect tab.is_visible("CSMT fast is held from step 1")
  expect tab.count(css(".total", text: "not held")) == 5
}

test "a lane gives its train's booked line, wherever it has gone" {
  tab = open_tab("/")
  expect tab.texts(css(".booked")) == ["Booked: Harbour, to Panvel", "Booked: City, to CSMT"]
  tab.click(role(:tab, "Safe, but wrong"))
  tab.press_in("Step", "end")
  expect tab.texts(css("[data-lane=kalyan_fast] .booked")) == ["Booked: Main, to Kalyan"]
}
