// What becomes of the work when the save changes behind a tab's back, or can't be written.
import test_tabs { BrowserTab, css, open_tab }
import ./driving { brackets, press_keys }

with test_tabs

const other_work = `{"labels":[],"sentences":[{"text":"Pasted in another tab"}]}`

fn saved(tab: BrowserTab) -> Text? { tab.stored(:unsent, "project") }

test "a tab that slept through another's work doesn't save over it" {
  tab = open_tab("/")
  tab.store(:unsent, "project", other_work, is_heard: false)
  tab.press("space")
  expect saved(tab) == other_work
}

test "a tab whose save failed doesn't catch up over another's work" {
  (first, second) = (open_tab("/"), open_tab("/"))
  first.set_storage_full(true)
  first.press("space")
  first.set_storage_full(false)
  press_keys(second, ", space")
  first.press("backspace")
  second.reload()
  expect brackets(second) == "Person? Product? Product? Place"
  expect brackets(first) == "Person Place? Product? Place?"
}
