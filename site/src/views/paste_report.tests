import test_tabs { css, open_tab }
import ../driving { add_sentences, counts, listed, paste, paste_field }
import ../rules/helpers { record }

with test_tabs

test "a paste is asked nothing more until it has a record" {
  tab = open_tab("/")
  paste(tab, ["Ada", "\{braces}", "Ada"])
  expect not tab.is_visible("Mark them as read") and counts(tab) == ""
  tab.type(paste_field, "Ada\nAda\n{record("Ada", [])}")
  expect tab.is_visible("Mark them as read") and counts(tab) == "1 0 0 0 0"
  expect tab.is_visible("1 repeat will be skipped.")
}

test "repeats are counted alike with records or without, and a refusal is of a record or a line" {
  tab = open_tab("/")
  add_sentences(tab, ["Oslo"])
  paste(tab, ["Oslo", "Rome", "Rome"])
  expect tab.is_visible("2 repeats will be skipped.") and tab.is_visible("Add 1 sentence")
  expect counts(tab) == "" and not tab.is_visible("Mark them as read")

  tab.press("escape")
  paste(tab, [`{"text":"cut off`])
  expect tab.is_visible("2 repeats will be skipped.") and tab.is_visible("Add 1 sentence")
  expect tab.is_visible("Mark them as read")
  expect tab.texts(css(".counts li")).last() == "1 record refused"

  tab.press("escape")
  paste(tab, [`[{"text":"Lima"}]`])
  expect tab.texts(css(".counts li")).last() == "2 lines refused"
  expect listed(tab) == [
    "4 | Record refused: It isn’t valid JSON.",
    "5 | Line refused: It’s a list of records. Put one record on each line.",
  ]
}
