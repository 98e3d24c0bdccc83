// What's saved, and what becomes of the work when the save changes behind a tab's back, or can't be
// written.
import test_tabs { BrowserTab, css, open_tab }
import ../driving {
  add_sentences, brackets, choose_backup, exported, paste, press_keys, saved, sentences, store,
}

with test_tabs

const other_work = `{"labels":[],"sentences":[{"text":"Pasted in another tab"}]}`

test "what's accepted and declined outlasts a reload" {
  tab = open_tab("/")
  tab.press("space")
  tab.press("backspace")
  tab.reload()
  expect brackets(tab) == "Person Place? Product? Place?"
}

test "what's undone or redone is saved too" {
  tab = open_tab("/")
  (keys, first) = each(("space ctrl+z", "Person? "), ("space ctrl+z ctrl+shift+z", "Person "))
  press_keys(tab, keys)
  tab.reload()
  expect brackets(tab).starts_with(first)
}

test "two tabs keep each other's work, and neither can undo it" {
  (first, second) = (open_tab("/"), open_tab("/"))
  first.press("space")
  second.press(",")
  second.press("space")
  expect brackets(first) == "Person Product? Product? Place" and brackets(second) == brackets(first)
  expect first.is_disabled("Undo")
  second.click("Undo")
  expect brackets(first) == "Person Product? Product? Place?" and second.is_disabled("Undo")
}

test "a failed save is reported, and the next one catches up" {
  tab = open_tab("/")
  tab.set_storage_full(true)
  tab.press("space")
  expect tab.has_text(css(".alert"), "couldn’t save")
  tab.set_storage_full(false)
  tab.press("backspace")
  expect tab.count(css(".alert.danger")) == 0
  tab.reload()
  expect brackets(tab) == "Person Place? Product? Place?"
}

test "a damaged save is reported, and set aside" {
  tab = open_tab("/")
  store(tab, "garbled")
  tab.reload()
  expect tab.has_text(css(".alert"), "couldn’t be read")
  tab.press("space")
  expect tab.stored(:unsent, "project.unread") == "garbled"
}

test "a tab that slept through another's work doesn't save over it" {
  tab = open_tab("/")
  store(tab, other_work, is_heard: false)
  tab.press("space")
  expect saved(tab) == other_work
}

test "a tab whose save failed doesn't catch up over another's work" {
  (first, second) = (open_tab("/"), open_tab("/"))
  first.set_storage_full(true)
  first.press("space")
  first.set_storage_full(false)
  press_keys(second, ", space")
  first.press("backspace")
  second.reload()
  expect brackets(second) == "Person? Product? Product? Place"
  expect brackets(first) == "Person Place? Product? Place?"
}

test "whatever order things happen in, neither tab's work is lost in silence" {
  set_time_limit(300s)
  (has_failed, is_heard) = (each(false, true), each(false, true))
  (change, sleeps) = (each("enter", "ctrl+z", "ctrl+shift+z"), each(false, true))
  tab = open_tab("/")
  tab.set_storage_full(has_failed)
  press_keys(tab, "space space space ctrl+z")
  tab.set_storage_full(false)
  if sleeps { tab.hide() }
  store(tab, other_work, is_heard: is_heard)
  if sleeps { tab.show() }

  // A tab with nothing to lose catches up as soon as it can know.
  catches_up = not has_failed and (is_heard or sleeps)
  expect tab.is_visible("Sentence 1 of 1") == catches_up
  tab.press(change)
  expect (saved(tab) else "").contains("Pasted in another tab")
  if catches_up {
    expect (saved(tab) else "").contains("is_read") == (change == "enter")
    expect not tab.has_text(css("body"), "has stopped saving")
  } else {
    store(tab, other_work.replace("Pasted", "Typed"))
    expect brackets(tab).starts_with("Person ") or tab.is_visible("7 of 14 read")
    expect tab.has_text(css(".alert"), "has stopped saving")
  }
}

test "a save that was erased unnoticed is written again" {
  tab = open_tab("/")
  tab.press("space")
  store(tab, none, is_heard: false)
  tab.press("backspace")
  tab.reload()
  expect brackets(tab) == "Person Place? Product? Place?"
}

test "the browser asks before leaving just when there's work that isn't saved" {
  set_time_limit(120s)
  (is_full, is_overtaken) = each((false, false), (true, false), (false, true))
  tab = open_tab("/")
  if is_overtaken { store(tab, other_work, is_heard: false) }
  tab.set_storage_full(is_full)
  tab.press("space")
  tab.reload()
  expect tab.browser_messages().has("Leave site?") == (is_full or is_overtaken)
}

type Question = replace_sentences | delete_label | restore_backup

// Returns the button that says yes.
fn Question.ask(self, tab: BrowserTab) -> Text {
  match self {
    :replace_sentences => {
      paste(tab, ["Lima"])
      "Add 1 sentence"
    }
    :delete_label => {
      tab.click("Edit labels")
      tab.click("Delete Person")
      "Delete"
    }
    :restore_backup => {
      choose_backup(tab, other_work)
      "Restore"
    }
  }
}

test "no yes covers work that was done after the question was asked" {
  set_time_limit(120s)
  (first, second) = (open_tab("/"), open_tab("/"))
  yes = Question.all[each(0..Question.all.size)].ask(first)
  second.press("space")
  first.click(yes)
  expect brackets(second) == "Person Product? Product? Place?"
}

const on_the_sample = "Your saved work couldn’t be read, so this is the sample."
const on_her_work = "The save in this browser couldn’t be read, but your work is still on the screen. Download a backup from Export before you go on."

test "a save that's damaged under her own sentences isn't said to be the sample" {
  tab = open_tab("/")
  add_sentences(tab, ["Ada went home"])
  tab.press("1")
  store(tab, `{broken`)
  expect sentences(tab) == ["Ada went home"] and brackets(tab) == "Person"
  expect tab.has_text(css(".alert"), on_her_work) and not tab.has_text(css("body"), "sample")
  tab.click("Download the refused save")
  expect tab.downloads()[0].text() == `{broken` and saved(tab) == `{broken`
  tab.reload()
  expect tab.is_visible("Sentence 7 of 14") and tab.has_text(css(".alert"), on_the_sample)
}

// README.md gives this warning as a known limit, since it names the wrong cause.
test "a change after the save is damaged stays on the screen, and isn't saved over the damage" {
  tab = open_tab("/")
  add_sentences(tab, ["Ada went home"])
  tab.press("1")
  store(tab, `{broken`)
  press_keys(tab, "end 2")
  expect tab.texts(css(".alert"))[0].starts_with("Another tab has saved different work")
  expect saved(tab) == `{broken`
  expect exported(tab) == [
    `{"text":"Ada went home","entities":[{"start":0,"end":3,"label":"Person","text":"Ada"},{"start":9,"end":13,"label":"Place","text":"home"}]}`,
  ]
}

test "the warning speaks of the sample just when none of her work is on the screen" {
  set_time_limit(300s)
  work = each("none", "undone", "a label", "only a label's name", "from another tab")
  is_heard = each(true, false)
  tab = open_tab("/")
  match work {
    "undone" => press_keys(tab, "space ctrl+z")
    "a label" => tab.press("space")
    "only a label's name" => press_keys(tab, "; o enter escape")
    "from another tab" => store(tab, other_work)
    else => {}
  }

  tab.hide()
  store(tab, "garbled", is_heard: is_heard)
  tab.show()
  warning = if work is "none" | "undone" { on_the_sample } else { on_her_work }
  expect tab.has_text(css(".alert"), warning) and saved(tab) == "garbled"
}
