import test_tabs { open_tab }
import ../driving {
  add_sentences, brackets, notice, paste, press_keys, saved, selected, store_project,
}
import ../rules/labels { Label, LabelKey }
import ../rules/project { Project }

with test_tabs

test "a phrase is selected by words, and labelled with one key" {
  tab = open_tab("/")
  press_keys(tab, "down home shift+right 1 1")
  expect notice(tab) == "Labelled “Chloé Dubois” as Person."
  expect brackets(tab) == "Person Product? Place?"
  press_keys(tab, "down down")
  expect selected(tab) == "Chloé Dubois" and brackets(tab) == "Person?"
}

test "Space accepts one proposal at a time, including one that nests" {
  tab = open_tab("/")
  press_keys(tab, "space space")
  expect selected(tab) == "New York"
  tab.press("space")
  expect brackets(tab) == "Person Place Product Product? Place?"
  tab.press("backspace")
  expect notice(tab) == "Declined “Pixel 9 Pro” as Product." and selected(tab) == "Pixel 9"
}

test "Space away from a proposal only moves to one" {
  tab = open_tab("/")
  press_keys(tab, "right space")
  expect selected(tab) == "New York Times" and brackets(tab) == "Person? Product? Product? Place?"
}

test "a partial overlap is refused, with the reason" {
  tab = open_tab("/")
  press_keys(tab, "space home right shift+right 2")
  expect notice(tab).starts_with("“Martín told” would partly overlap “Zoë Martín”.")
  expect brackets(tab) == "Person Product? Product? Place?"
}

test "Backspace or Delete takes off the innermost label" {
  tab = open_tab("/")
  press_keys(tab, "up up up up up . .")
  tab.press(each("backspace", "delete"))
  expect notice(tab) == "Took the label off “New York”." and brackets(tab) == "Product Product"
}

test "Enter accepts nothing, and holding it down finishes only one sentence" {
  tab = open_tab("/")
  tab.key_down("enter")
  tab.key_repeat("enter")
  tab.key_up("enter")
  expect tab.is_visible("Sentence 8 of 14")
  expect notice(tab) == "Sentence 7 is read, with 4 proposals not accepted."
  tab.press("up")
  expect brackets(tab) == ""
  tab.click("Read")
  expect brackets(tab) == "Person? Product? Product? Place?"
}

test "Undo and Redo go back to the sentence that changed" {
  tab = open_tab("/")
  press_keys(tab, "shift+space down down ctrl+z")
  expect tab.is_visible("Sentence 7 of 14") and brackets(tab) == "Person? Product? Product? Place?"
  press_keys(tab, "up ctrl+shift+z")
  expect brackets(tab) == "Person Place? Product Product Place"
}

test "a key with nothing to act on says so, and is no step for Undo" {
  tab = open_tab("/")
  add_sentences(tab, ["Ada went home"])
  for (key, reason) in [
    ("space", "Nothing is proposed in this sentence."),
    ("backspace", "Select a labelled or proposed phrase first."),
    ("shift+space", "Nothing is proposed in this sentence."),
  ] {
    tab.press(key)
    expect notice(tab) == reason
  }

  tab.press("ctrl+z")
  expect tab.is_visible("Sentence 7 of 14")
}

test "deleting a sentence opens the next, and Undo goes back to it with its label" {
  tab = open_tab("/")
  add_sentences(tab, ["Oslo", "Rome", "Lima"])
  press_keys(tab, "down 2")
  tab.click("Delete this sentence")
  expect notice(tab) == "Deleted sentence 2. Undo brings it back."
  expect tab.is_visible("Sentence 2 of 2") and selected(tab) == "Lima"
  tab.press("ctrl+z")
  expect tab.is_visible("Sentence 2 of 3") and selected(tab) == "Rome" and brackets(tab) == "Place"
}

test "Enter presses a button that was tabbed to, but not one that was clicked" {
  tab = open_tab("/")
  tab.press_in("Label as Place", "enter")
  expect notice(tab) == "Labelled “Zoë Martín” as Place."
  tab.click("Label as Person")
  tab.press("enter")
  expect tab.is_visible("Sentence 8 of 14")
}

test "a double click finishes only one sentence" {
  tab = open_tab("/")
  tab.double_click("Done, next")
  expect tab.is_visible("7 of 14 read")
}

test "the left arrow goes forwards in a sentence that's written from right to left" {
  tab = open_tab("/")
  paste(tab, ["زار محمد دبي"])
  tab.click("Add 1 sentence")
  tab.press("left")
  expect selected(tab) == "محمد"
}

test "a label's digit works with Shift still down from selecting" {
  tab = open_tab("/")
  press_keys(tab, "down home shift+right shift+3")
  expect notice(tab) == "Labelled “Chloé Dubois” as Product."
}

test "every key that a label can have labels, with Shift or without" {
  set_time_limit(120s)
  keys = List.filled_by(128, code => "{Char(code)}").filter_map(text => LabelKey.of(text))
  var project = Project()
  for key in keys {
    project.put_label(Label { id: key[0], name: "Key {key}", shortcut: key, color: 1 })
  }

  project.add_sentence("Oslo")
  tab = open_tab("/")
  store_project(tab, project)
  held = each("", "shift+")
  for key in keys {
    tab.press("{held}{key}")
    expect brackets(tab) == "Key {key}"
  }
}

test "a double click on Remove leaves the label round the one that it takes off" {
  tab = open_tab("/")
  press_keys(tab, "up up up up up . .")
  tab.double_click("Remove")
  expect brackets(tab) == "Product Product"
}

test "a double click decides no more than a single one" {
  set_time_limit(120s)
  button = each("Accept all", "Accept", "Decline", "Done, next", "Delete this sentence")
  (once, twice) = (open_tab("/"), open_tab("/", browser: "other"))
  once.click(button)
  twice.double_click(button)
  expect brackets(twice) == brackets(once)
  expect saved(twice) == saved(once)
  expect not twice.is_disabled("Undo")
}
