import test_tabs { BrowserTab, css, open_tab }

with test_tabs

test "the list counts what's read, and each sentence's proposals" {
  tab = open_tab("/")
  expect tab.is_visible("6 of 14 read")
  expect tab.texts(css("#sentences .waiting")) == ["4", "2", "2", "1", "2"]
  tab.press("enter")
  expect tab.is_visible("7 of 14 read") and tab.count(css("#sentences .tick")) == 7
  expect tab.texts(css("#sentences [aria-current=true] .place")) == ["8"]
}

test "the style sheets give the list its own column at just the width that its scrolling expects" {
  tab = open_tab("/")
  has_two_columns = each(true, false)
  tab.resize(16 * two_columns_from_rem - if has_two_columns { 0 } else { 1 }, 800)
  (list, bench) = (tab.bounding_box(css("#sentences")), tab.bounding_box(css(".bench")))
  expect (list.x + list.width <= bench.x) == has_two_columns

  // In one column, the list is held to three fifths of the window.
  expect (list.height > 480) == has_two_columns
}

test "typing a search labels nothing, and Enter opens the first sentence found" {
  tab = open_tab("/")
  tab.press_in("Find a sentence", "2")
  expect tab.count(css(".bracket:not(.proposed)")) == 0
  tab.type("Find a sentence", "zebra")
  expect tab.is_visible("No sentence has those words.")
  tab.type("Find a sentence", "reykjavik")
  expect tab.texts(css("#sentences .place")) == ["10", "12"]
  tab.press("enter")
  expect tab.is_visible("Sentence 10 of 14") and tab.is_visible("6 of 14 read")
}

test "a word is tinted by its innermost label" {
  tab = open_tab("/")
  tab.type("Find a sentence", "I read the")
  expect tab.texts(css("#sentences [title=Place]")) == ["New", "York"]
  expect tab.texts(css("#sentences [title=Product]")) == ["Times", "Kindle"]
}

// The number of the sentence that's open after each key.
fn visited(tab: BrowserTab, keys: Str) -> Text {
  var numbers = List<Text>()
  for key in keys.words() {
    tab.press(key)
    numbers.push(tab.texts(css(".stage h2"))[0].words().list()[1])
  }

  numbers.join(" ")
}

test "the up and down arrows keep to a search's results, until it's cleared" {
  tab = open_tab("/")
  tab.type("Find a sentence", "reykjavik")
  expect visited(tab, "enter down down up up / escape down") == "10 12 12 10 10 10 10 11"
}

test "from any sentence the arrows go to the nearest result, and Enter ignores the search" {
  tab = open_tab("/")
  tab.type("Find a sentence", "kindle")
  tab.focus(css("#sentence"))
  expect visited(tab, "up enter down enter down") == "5 7 9 10 11"
}

test "the arrows stay put if nothing is found, and a search ends with its screen" {
  tab = open_tab("/")
  tab.type("Find a sentence", "zebra")
  tab.focus(css("#sentence"))
  expect visited(tab, "down up") == "7 7"
  tab.click("Export")
  tab.click("Label")
  expect tab.value("Find a sentence") == "" and visited(tab, "down") == "8"
}
