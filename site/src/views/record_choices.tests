import test_tabs { css, open_tab }
import ../driving {
  add, add_sentences, brackets, counts, downloaded, open_consistency, paste, paste_field,
  press_keys,
}
import ../rules/helpers { record }

with test_tabs

const astronaut =
  `{"text":"👩‍🚀 Zoë met Ada","entities":[{"start":6,"end":9,"label":"Person","text":"Zoë"}]}`

test "the unit starts as the one that fits, and the counts follow her choice" {
  tab = open_tab("/")
  paste(tab, [astronaut])
  expect tab.is_checked("UTF-16 units")
  expect tab.texts(css(".counts li")) == [
    "1 new sentence",
    "0 of your sentences gain labels",
    "1 entity taken",
    "0 already there",
    "0 left out",
  ]

  tab.click("Characters")
  expect counts(tab) == "1 0 0 0 1"
  tab.click("UTF-16 units")
  add(tab)
  tab.click("Export")
  expect downloaded(tab) == astronaut.replace(`6,"end":9`, `4,"end":7`) + "\n"
  tab.click("UTF-8 bytes")
  expect downloaded(tab) == astronaut.replace(`6,"end":9`, `12,"end":16`) + "\n"
}

test "the sample's export is chosen as a file, and exports again as the same file" {
  tab = open_tab("/")
  tab.click("Export")
  tab.click("UTF-8 bytes")
  file = downloaded(tab)
  tab.click("Label")
  tab.click("Add sentences")
  expect tab.attribute(css("dialog input[type=file]"), "accept") == ".txt,.jsonl,text/plain"
  tab.add_file("labelled.jsonl", "", file.bytes)
  tab.type(css("dialog input[type=file]"), "labelled.jsonl")
  expect counts(tab) == "14 0 13 0 0" and tab.is_checked("UTF-8 bytes")
  tab.click("Replace the sample")
  expect counts(tab) == "0 0 0 13 0" and tab.is_disabled("Add 0 sentences")
  tab.click("Replace the sample")
  tab.click("Add 14 sentences")
  expect tab.is_visible("14 of 14 read")
  tab.click("Export")
  expect downloaded(tab) == file
}

test "records arrive read and are compared, unless she unticks that" {
  tab = open_tab("/")
  paste(tab, [
    record("I love New York", [("Place", 7, 15)]),
    record("New York is big", []),
    "Fly to new york",
  ])
  marks_read = each(true, false)
  if not marks_read { tab.click("Mark them as read") }
  add(tab)
  expect tab.is_visible(if marks_read { "2 of 3 read" } else { "0 of 3 read" })
  tab.press("down")
  expect brackets(tab) == if marks_read { "" } else { "Place?" }
  tab.press("down")
  expect brackets(tab) == "Place?"
  open_consistency(tab)
  expect tab.texts(css(".phrase")).join("|") == if marks_read { "New York" } else { "" }
  tab.click("Export")
  expect downloaded(tab).lines()[2] == `{"text":"Fly to new york","entities":[]}`
}

test "a record adds to her sentence, spares her decisions, and is undone in one step" {
  text = "Jordan took a Kindle to Paris"
  tab = open_tab("/")
  add_sentences(tab, [text])
  press_keys(tab, "1 right right right 3 backspace")
  paste(tab, [record(text, [("Place", 0, 6), ("Product", 14, 20), ("Place", 24, 29)])])
  expect counts(tab) == "0 1 1 0 2"
  tab.click("Add 1 entity")
  expect tab.is_visible("0 of 1 read") and brackets(tab) == "Person Place"
  expect tab.texts(css("#sentences .tinted")) == ["Jordan", "Paris"]
  tab.press("ctrl+z")
  expect brackets(tab) == "Person"
}

test "with no new sentence, adding opens the first that gains a label" {
  tab = open_tab("/")
  add_sentences(tab, ["Ada", "Oslo", "Rome"])
  add_sentences(tab, [record("Ada", []), record("Oslo", [("Place", 0, 4)])])
  expect tab.is_visible("Sentence 2 of 3") and brackets(tab) == "Place"
}

test "the guess follows the paste until she chooses, even if she chooses the guess" {
  tab = open_tab("/")
  paste(tab, [record("Ada", [("Person", 0, 3)])])
  chooses = each(true, false)
  if chooses { tab.click("Characters") }
  tab.type(paste_field, astronaut)
  expect tab.is_checked(if chooses { "Characters" } else { "UTF-16 units" })
}

test "her choices outlast Escape, but not Cancel or adding" {
  tab = open_tab("/")
  paste(tab, [astronaut])
  tab.click("UTF-8 bytes")
  tab.click("Mark them as read")
  way = each("escape", "Cancel", "Add 1 sentence")
  if way == "escape" { tab.press(way) } else { tab.click(way) }
  paste(tab, [astronaut])
  expect tab.is_checked(if way == "escape" { "UTF-8 bytes" } else { "UTF-16 units" })
  expect tab.is_checked("Mark them as read") == (way != "escape")
}

test "what another tab labels while the dialog is open is met too" {
  (first, second) = (open_tab("/"), open_tab("/"))
  add_sentences(first, ["Jordan in Rome"])
  paste(first, [record("Jordan in Rome", [("Place", 0, 6), ("Place", 10, 14)])])
  press_keys(second, "home 1")
  expect counts(first) == "0 1 1 0 1"
  add(first)
  expect brackets(second) == "Person Place"
}
