// Lines that are too long to be a sentence, and sentences that were saved before there was a limit.
import test_tabs { css, open_tab }
import ./driving {
  add, choose_backup, correct, exported, listed, paste, refusal, saved_text, selected, sentences,
}
import ./rules/helpers { mark, place, project_of, record }

with test_tabs

const one_on_each = "Line refused: It’s a list of records. Put one record on each line."

const too_long =
  "Line refused: It’s too long. A sentence can have at most 2,000 words, counting punctuation."

fn going(count: Size) -> Text { List.filled(count, "go").join(" ") }

test "a list of records is refused with its line, and the other lines are added" {
  tab = open_tab("/")
  paste(tab, [`[{"text":"Ada went home","entities":[]}]`, `[1] Bob stayed`, `{"text":"[{\"a\"}]"}`])
  expect tab.is_visible("Add 2 sentences") and tab.is_visible("1 line refused")
  expect listed(tab) == ["1 | {one_on_each}"]
  add(tab)
  expect sentences(tab) == [`[1] Bob stayed`, `[{"a"}]`]
}

test "a thousand records on one line can't be added" {
  tab = open_tab("/")
  records = List.filled_by(1000, n => record("Ada flew to town {n} on Monday", [("Person", 0, 3)]))
  paste(tab, ["[{records.join(", ")}]"])
  expect tab.is_visible("Add 0 sentences") and tab.is_disabled("Add 0 sentences")
  expect listed(tab) == ["1 | {one_on_each}"]
}

test "a sentence can have 2,000 words and no more, whether pasted, in a record or corrected" {
  set_time_limit(120s)
  tab = open_tab("/")
  paste(tab, [going(2000), "{going(2000)}.", record("{going(2000)}.", [])])
  expect tab.is_visible("Add 1 sentence") and tab.is_visible("2 lines refused")
  expect listed(tab) == ["2 | {too_long}", "3 | {too_long}"]
  add(tab)
  correct(tab, "go on")
  expect refusal(tab)
    == "This would make the sentence too long. It can have at most 2,000 words, counting punctuation."
  tab.press("escape")
  correct(tab, "stop")
  expect selected(tab) == "stop" and tab.count(css(".word")) == 2000
}

test "a refused line isn't a repeat, and brings up no choices about records" {
  tab = open_tab("/")
  paste(tab, ["Oslo", going(2001), "Oslo", going(2001)])
  expect tab.is_visible("Add 1 sentence") and tab.is_visible("1 repeat will be skipped.")
  expect listed(tab) == ["2 | {too_long}", "4 | {too_long}"]
  expect tab.texts(css(".counts li")) == ["1 new sentence", "2 lines refused"]
  expect not tab.is_visible("Mark them as read")
  tab.press("escape")
  paste(tab, [record("Rome", [])])
  expect tab.is_visible("Add 2 sentences") and tab.is_visible("Mark them as read")
}

test "a longer sentence in a backup is restored, reloaded and exported with its label" {
  set_time_limit(120s)
  text = "{going(2499)} Paris"
  var project = project_of([text])
  project.decide(0, :mark(mark(2499, 2500, place)))
  tab = open_tab("/")
  choose_backup(tab, saved_text(project))
  tab.click("Restore")
  tab.reload()
  expect exported(tab) == [record(text, [("Place", 7497, 7502)]).replace(`}]`, `,"text":"Paris"}]`)]
}
