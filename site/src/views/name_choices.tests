import test_tabs { BrowserTab, css, open_tab }
import ../driving { add, counts, downloaded, paste }
import ../rules/helpers { record }

with test_tabs

// Each label's key and name, as Edit labels lists them.
fn labels(tab: BrowserTab) -> Text {
  tab.press(";")
  listed = tab.texts(css("dialog li :is(kbd, strong)")).join(" ")
  tab.press("escape")
  listed
}

test "each other name becomes a new label, one of hers or nothing, and one Undo takes it all back" {
  tab = open_tab("/")
  entities = [
    ("PER", 0, 3), ("ORG", 11, 15), ("LOC", 19, 24), ("job/title", 28, 31), ("MISC", 4, 8),
  ]
  paste(tab, [record("Ada joined Acme in Paris as CEO", entities)])
  expect entities.map(it => tab.value("Label for {it.0}")) == ["new", "new", "new", "out", "new"]
  expect tab.texts(css("dialog li small")) == [
    "Its key will be p.",
    "Its key will be o.",
    "Its key will be l.",
    "A label can’t have this name.",
    "None of its entities is taken, so it won’t be made.",
  ]

  expect counts(tab) == "1 0 3 0 2"
  tab.type("Label for PER", "Person")
  tab.type("Label for LOC", "Leave it out")
  expect counts(tab) == "1 0 2 0 3"
  add(tab)
  expect labels(tab) == "1 Person 2 Place 3 Product o ORG"
  tab.click("Export")
  expect downloaded(tab).cut('[').1
    == `{"start":0,"end":3,"label":"Person","text":"Ada"},{"start":11,"end":15,"label":"ORG","text":"Acme"}]}`
      + "\n"

  tab.press("ctrl+z")
  expect tab.is_visible("13 phrases in 14 sentences")
  expect labels(tab) == "1 Person 2 Place 3 Product"
}

test "a name has a key only while one is left for it" {
  set_time_limit(120s)
  tab = open_tab("/")
  paste(tab, [
    record(
      "a ".repeat(34),
      List
        .filled_by(34, at => ("N{at}", 2 * at, 2 * at + 1))
        .map(it => (it.0[..], Int(it.1), Int(it.2))),
    ),
  ])
  expect counts(tab) == "1 0 33 0 1"
  tab.type("Label for N0", "Leave it out")
  expect counts(tab) == "1 0 33 0 1"
  tab.type("Label for N0", "A new label")
  tab.scroll_by(css("dialog fieldset ul"), 0, 5000)
  expect tab.value("Label for N33") == "out" and tab.is_visible("No key is left for a new label.")
  tab.type("Label for N33", "Place")
  expect counts(tab) == "1 0 34 0 0"
}

test "a choice for a name doesn't outlast its paste" {
  tab = open_tab("/")
  paste(tab, [record("Ada", [("PER", 0, 3)])])
  tab.type("Label for PER", "Leave it out")
  tab.click(each("Cancel", "Add 1 sentence"))
  paste(tab, [record("Bo", [("PER", 0, 2)])])
  expect tab.value("Label for PER") == "new"
}

test "Tab reaches every name in a long list, and a choice with no key left doesn't stick" {
  set_time_limit(120s)
  lines = List.filled_by(50, at => record("a {at}", [("N{at}", 0, 1)]))
  tab = open_tab("/")
  paste(tab, lines)
  tab.focus("Label for N0")
  for _ in 1..50 { tab.press("tab") }
  expect tab.is_focused("Label for N49")
  tab.press("up")
  expect counts(tab) == "50 0 34 0 16"
  tab.type("Label for N49", "A new label")
  expect tab.value("Label for N49") == "out" and counts(tab) == "50 0 33 0 17"

  // Here the answer is "out" both before and after.
  for option in ["Place", "Leave it out", "A new label"] { tab.type("Label for N49", option) }
  expect tab.value("Label for N49") == "out"
}
