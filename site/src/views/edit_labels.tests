import test_tabs { css, open_tab }
import ../driving { brackets, downloaded, notice, press_keys }

with test_tabs

test "a new label gets its initial as a key, which works with Shift still down" {
  tab = open_tab("/")
  tab.click("Edit labels")
  tab.type("Name", "Weather event")
  tab.press("enter")
  expect tab.value("Name") == "" and tab.is_focused("Name")
  tab.click("Close")
  press_keys(tab, ", left left shift+left shift+w")
  expect notice(tab) == "Labelled “storm 🌧️” as Weather event."
  tab.click("Export")
  tab.click("Every level")
  expect downloaded(tab).contains("storm\tB-Weather_event\n🌧️\tI-Weather_event\n")
}

test "a mistake in the form is explained, and changes nothing" {
  tab = open_tab("/")
  tab.click("Edit labels")
  for (name, key, problem) in [
    (" ", "x", "A name needs 1 to 24 letters, digits, spaces or hyphens."),
    ("Place", "x", "There’s already a label called Place."),
    ("Date", "?", "A key is one letter from A to Z, or one digit."),
    ("Date", "3", "Product already has that key."),
  ] {
    tab.type("Name", name)
    tab.type("Key", key)
    tab.press("enter")
    expect tab.texts(css(".problem")) == [problem]
  }

  expect tab.texts(css("dialog li small")) == ["3 phrases", "6 phrases", "4 phrases"]
  press_keys(tab, "escape space")
  expect notice(tab) == "Accepted “Zoë Martín” as Person."
}

test "a renamed label keeps its phrases, and gives up its old key" {
  tab = open_tab("/")
  tab.click("Edit labels")
  tab.click("Edit Product")
  tab.type("Name", "Thing")
  tab.type("Key", "T")
  tab.click("Save label")
  tab.click("Close")
  tab.press("3")
  expect brackets(tab) == "Person? Thing? Thing? Place?"
  tab.press("t")
  expect brackets(tab) == "Thing Thing? Thing? Place?"
}

test "deleting a label that's in use asks first, even while it's being edited" {
  tab = open_tab("/")
  tab.click("Edit labels")
  tab.click("Edit Product")
  tab.click("Delete Product")
  expect tab.is_visible("4 phrases will lose this label.")
  tab.press("escape")
  tab.click("Delete Product")
  tab.click("Delete")
  expect tab.value("Name") == ""
  tab.click("Close")
  expect brackets(tab) == "Person? Place? Place?"
}

test "a yes to deleting one label doesn't delete another that has since taken its place" {
  (first, second) = (open_tab("/"), open_tab("/"))
  for tab in [first, second] {
    tab.click("Edit labels")
    tab.click("Delete Product")
  }

  second.click("Delete")
  second.type("Name", "Date")
  second.press("enter")
  first.click("Delete")
  expect second.texts(css("dialog li strong")) == ["Person", "Place", "Date"]
}
