import test_tabs { css, open_tab }

with test_tabs

test "the list counts what's read, and each sentence's proposals" {
  tab = open_tab("/")
  expect tab.is_visible("6 of 14 read")
  expect tab.texts(css("#sentences .waiting")) == ["4", "2", "2", "1", "2"]
  tab.press("enter")
  expect tab.is_visible("7 of 14 read") and tab.count(css("#sentences .tick")) == 7
  expect tab.texts(css("#sentences [aria-current=true] .place")) == ["8"]
}

test "typing a search labels nothing, and Enter opens the first sentence found" {
  tab = open_tab("/")
  tab.press_in("Find a sentence", "2")
  expect tab.count(css(".bracket:not(.proposed)")) == 0
  tab.type("Find a sentence", "zebra")
  expect tab.is_visible("No sentence has those words.")
  tab.type("Find a sentence", "reykjavik")
  expect tab.texts(css("#sentences .place")) == ["10", "12"]
  tab.press("enter")
  expect tab.is_visible("Sentence 10 of 14") and tab.is_visible("6 of 14 read")
}

test "a word is tinted by its innermost label" {
  tab = open_tab("/")
  tab.type("Find a sentence", "I read the")
  expect tab.texts(css("#sentences [title=Place]")) == ["New", "York"]
  expect tab.texts(css("#sentences [title=Product]")) == ["Times", "Kindle"]
}
