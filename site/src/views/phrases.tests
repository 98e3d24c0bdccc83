import test_tabs { css, open_tab }

with test_tabs

test "each phrase has its labels and counts, with the most used first" {
  tab = open_tab("/")
  tab.click("Phrases")
  expect tab.count(css("tbody tr")) == 9
  expect tab.texts(css("tbody tr:first-child > *")) == ["São Paulo", "Person, Place", "3", "1"]
  tab.type("Find a phrase", "kindle")
  expect tab.texts(css("tbody tr > *")) == ["Kindle", "Product", "1", "2"]
}

test "choosing a phrase shows where it occurs" {
  tab = open_tab("/")
  tab.click("Phrases")
  tab.click("New York")
  expect tab.texts(css(".context .place")) == ["2", "3", "9"]
}
