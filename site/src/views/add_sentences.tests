import test_tabs { css, open_tab }
import ../driving {
  add_sentences, brackets, exported, notice, paste, paste_field, press_keys, sentences,
}

with test_tabs

test "a first paste replaces the sample, and can be labelled and exported" {
  tab = open_tab("/")
  paste(tab, ["🇫🇷 Le Mans", "", "to le mans", "🇫🇷 Le Mans"])
  expect tab.is_visible("1 repeat will be skipped.")
  tab.click("Add 2 sentences")
  press_keys(tab, "right shift+end 2 enter space enter")
  expect notice(tab).starts_with("Every sentence has been read.")
  expect exported(tab) == [
    `{"text":"🇫🇷 Le Mans","entities":[{"start":3,"end":10,"label":"Place","text":"Le Mans"}]}`,
    `{"text":"to le mans","entities":[{"start":3,"end":10,"label":"Place","text":"le mans"}]}`,
  ]
}

test "before anything is pasted, it says that it takes the positions export too" {
  tab = open_tab("/")
  tab.click("Add sentences")
  expect tab.has_text(css(".tally"), "This also takes the positions export, with its labels.")
  tab.type(paste_field, "Oslo")
  expect tab.texts(css(".tally"))
    == ["Paste them here, or drop a text file. They never leave this browser."]
}

test "a second paste adds to the first" {
  tab = open_tab("/")
  for text in ["one", "one\ntwo"] {
    tab.click("Add sentences")
    tab.type(paste_field, text)
    tab.click("Add 1 sentence")
  }

  expect sentences(tab) == ["one", "two"]
  expect tab.is_visible("Sentence 2 of 2")
  press_keys(tab, "ctrl+z ctrl+z")
  expect tab.is_visible("Sentence 7 of 14")
}

test "a draft outlasts Escape, and a dropped file joins it" {
  tab = open_tab("/")
  tab.click("Add sentences")
  expect tab.is_disabled("Add 0 sentences")
  tab.type(paste_field, "typed")
  tab.press("escape")
  tab.click("Add sentences")
  tab.add_file("more.txt", "text/plain", "\u{feff}dropped".bytes)
  tab.drop_files(paste_field, ["more.txt"])
  expect tab.value(paste_field) == "typed\ndropped"
}

test "a paste into the search is only a search" {
  tab = open_tab("/")
  tab.paste("Find a sentence", "Kindle")
  expect tab.count(css("dialog")) == 0 and tab.count(css("#sentences .place")) == 4
}

test "every screen copes once the last sentence is deleted, and Undo brings it back" {
  tab = open_tab("/")
  paste(tab, ["Oslo"])
  tab.click("Add 1 sentence")
  tab.press("2")
  tab.click("Delete this sentence")
  press_keys(tab, "1 right space enter")
  expect tab.is_visible("No sentences yet")
  tab.click("Consistency")
  expect tab.is_visible("Nothing disagrees")
  tab.click("Export")
  expect tab.is_disabled("Download")
  tab.click("Undo")
  tab.click("Label")
  expect brackets(tab) == "Place"
}

test "a tick for replacing the sample doesn't replace what another tab has added since" {
  (first, second) = (open_tab("/"), open_tab("/"))
  paste(first, ["Lima"])
  paste(second, ["Oslo", "Rome"])
  second.click("Add 2 sentences")
  first.click("Add 1 sentence")
  expect sentences(second) == ["Oslo", "Rome", "Lima"]
}

test "a file whose lines end in a bare return gives the sentences that the dialog shows" {
  tab = open_tab("/")
  tab.click("Add sentences")
  tab.add_file("mac.txt", "text/plain", "one\rtwo\rone".bytes)
  tab.drop_files(paste_field, ["mac.txt"])
  expect tab.value(paste_field) == "one\ntwo\none"
  expect tab.is_visible("Add 2 sentences") and tab.is_visible("1 repeat will be skipped.")
}

test "Cancel throws a paste away, and Escape keeps it" {
  tab = open_tab("/")
  paste(tab, ["wrong text"])
  cancels = each(true, false)
  if cancels { tab.click("Cancel") } else { tab.press("escape") }
  add_sentences(tab, ["Ada went home"])
  expect sentences(tab).join("|")
    == if cancels { "Ada went home" } else { "wrong text|Ada went home" }
}

test "a file that isn't UTF-8 is refused, and the paste stays as it was" {
  tab = open_tab("/")
  paste(tab, ["Oslo"])
  tab.add_file("latin-1.txt", "text/plain", ['Z', 0xfc, 'r', 'i', 'c', 'h'])
  tab.type(css("dialog input[type=file]"), "latin-1.txt")
  expect tab.is_visible("That file couldn’t be read as UTF-8 text.")
  expect tab.value(paste_field) == "Oslo" and tab.is_visible("Add 1 sentence")
}
