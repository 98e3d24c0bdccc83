import test_tabs { BrowserTab, css, open_tab }
import ../driving { brackets, press_keys }

with test_tabs

fn choose_backup(tab: BrowserTab, contents: [u8]) {
  tab.click("Export")
  tab.add_file("backup.json", "application/json", contents)
  tab.type(css("input[type=file]"), "backup.json")
}

test "a backup carries the work to another browser" {
  tab = open_tab("/")
  press_keys(tab, "space backspace")
  tab.click("Export")
  tab.click("Download a backup")

  laptop = open_tab("/", browser: "laptop")
  choose_backup(laptop, tab.downloads()[0].body)
  laptop.click("Restore")
  laptop.click("Label")
  expect brackets(laptop) == "Person Place? Product? Place?"
}

test "a file that isn't a backup changes nothing" {
  tab = open_tab("/")
  choose_backup(tab, `{"text":"Oslo","entities":[]}`)
  expect tab.is_visible("That isn’t a backup from this page, or it’s damaged.")
  expect tab.is_visible("13 phrases in 14 sentences")
}
