import test_tabs { css, open_tab }
import ../driving { paste_field, press_keys }

with test_tabs

test "the help lists the labels' keys with the page's own" {
  tab = open_tab("/")
  tab.press("?")
  expect tab.is_visible("Accept the proposal") and tab.has_text(css("dialog"), "Label as Product")
}

test "the palette, the search and the dialogs are all in reach of the keyboard" {
  tab = open_tab("/")
  tab.press("ctrl+k")
  tab.type(css("dialog input"), "export")
  tab.press("enter")
  expect tab.is_visible("13 phrases in 14 sentences")
  tab.press("/")
  expect tab.is_focused("Find a sentence")
  press_keys(tab, "escape ctrl+k")
  tab.type(css("dialog input"), "edit labels")
  tab.press("enter")
  expect tab.is_focused("Name")
}

test "a key opens each form, and isn't typed into it" {
  tab = open_tab("/")
  (key, field) = each(("=", paste_field), (";", "Name"))
  tab.press(key)
  expect tab.is_focused(field) and tab.value(field) == ""
}
