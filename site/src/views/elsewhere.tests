import test_tabs { css, open_tab }
import ../driving { brackets, press_keys }

with test_tabs

test "a different label is pointed out at once, until it's said to be on purpose" {
  tab = open_tab("/")
  press_keys(tab, ", 3")
  warning = "São Paulo is labelled Product here, "
    + "but labelled Place twice and labelled Person once elsewhere."
  expect tab.texts(css(".disagreement")) == [warning]
  tab.click("On purpose: São Paulo, Product")
  expect tab.count(css(".disagreement")) == 0
  tab.click("Compare again: São Paulo, Product")
  expect tab.texts(css(".disagreement")) == [warning]
}

test "all of a phrase's proposals can be accepted together, as one step" {
  tab = open_tab("/")
  expect tab.texts(css(".context .place")) == ["1", "7", "13"]
  tab.click("Accept 2: Zoë Martín, Proposed as Person")
  expect tab.texts(css(".group .count")) == ["3 times"]
  expect brackets(tab) == "Person Product? Product? Place?" and tab.is_focused(css("#sentence"))
  tab.click("Undo")
  expect tab.texts(css(".group .count")) == ["1 time", "2 times"]
}
