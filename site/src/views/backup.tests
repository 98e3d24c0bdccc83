import test_tabs { BrowserTab, css, open_tab }
import ../driving { add_sentences, brackets, choose_backup, press_keys, selected, sentences, store }

with test_tabs

test "a backup carries the work to another browser" {
  tab = open_tab("/")
  press_keys(tab, "space backspace")
  tab.click("Export")
  tab.click("Download a backup")

  laptop = open_tab("/", browser: "laptop")
  choose_backup(laptop, tab.downloads()[0].body)
  laptop.click("Restore")
  laptop.click("Label")
  expect brackets(laptop) == "Person Place? Product? Place?"
}

test "restoring asks first, opens the first unread sentence, and is one step for Undo" {
  tab = open_tab("/")
  add_sentences(tab, ["Oslo"])
  tab.press("2")
  choose_backup(tab, `{"labels":[],"sentences":[{"text":"Rome","is_read":true},{"text":"Lima"}]}`)
  expect tab.is_visible("It has 2 sentences, and replaces the sentences and labels here.")
  tab.click("Restore")
  tab.click("Label")
  expect tab.is_visible("Sentence 2 of 2") and selected(tab) == "Lima"
  tab.press("ctrl+z")
  expect sentences(tab) == ["Oslo"] and brackets(tab) == "Place"
  tab.reload()
  expect sentences(tab) == ["Oslo"] and brackets(tab) == "Place"
}

test "a file that isn't a backup changes nothing" {
  tab = open_tab("/")
  choose_backup(tab, `{"text":"Oslo","entities":[]}`)
  expect tab.is_visible("That isn’t a backup from this page, or it’s damaged.")
  expect tab.is_visible("13 phrases in 14 sentences")
}

const refused_button = "Download the refused save"

fn refused_file(tab: BrowserTab, within: Str) -> List<u8> {
  earlier = tab.downloads().size
  tab.click(css("{within} button", text: refused_button))
  tab.downloads()[earlier].body
}

test "a refused save is downloaded as it was stored, also after more work and a reload" {
  set_time_limit(120s)
  cut_word = `{ "labels": [], "sentences": [{"text": "Zoë 🚚", "declined": [[0, 1]]}] }`
  damaged = each("garbled", "", "\u{feff} é\r\n\u{0}", cut_word)
  tab = open_tab("/")
  store(tab, damaged)
  tab.reload()
  expect refused_file(tab, ".alert") == damaged.bytes
  tab.press("space")
  tab.click("Export")
  expect refused_file(tab, "main") == damaged.bytes
  tab.reload()
  expect brackets(tab) == "Person Product? Product? Place?" and tab.count(css(".alert")) == 0
  tab.click("Export")
  expect refused_file(tab, "main") == damaged.bytes
}

test "Export offers no refused save at first, and then each one, with the latest first" {
  set_time_limit(120s)
  tab = open_tab("/")
  tab.press("space")
  tab.click("Export")
  expect not tab.is_visible(refused_button)
  for damaged in ["first", "second"] {
    store(tab, damaged)
    expect refused_file(tab, "main") == damaged.bytes
  }

  tab.reload()
  tab.press("space")
  store(tab, "third")
  tab.reload()
  expect refused_file(tab, ".alert") == "third".bytes
  tab.press("space")
  tab.reload()
  tab.click("Export")
  expect refused_file(tab, "main") == "third".bytes
  tab.click("Download older refused save 1")
  expect tab.downloads().last()?.text() == "second"
}

test "a refused save is in reach when there's no room to set it aside" {
  tab = open_tab("/")
  store(tab, "garbled")
  tab.reload()
  tab.set_storage_full(true)
  tab.press("space")
  tab.click("Export")
  expect tab.has_text(css(".alert"), "couldn’t save")
    and refused_file(tab, "main") == "garbled".bytes
}

test "a tab offers the save that another has set aside" {
  (first, second) = (open_tab("/"), open_tab("/"))
  first.click("Export")
  expect not first.is_visible(refused_button)
  store(second, "garbled", is_heard: false)
  second.reload()
  second.press("space")
  expect refused_file(first, "main") == "garbled".bytes
}
