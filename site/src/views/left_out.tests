import test_tabs { css, open_tab }
import ../driving {
  add, add_sentences, brackets, counts, downloaded, fits_across, listed, open_consistency, paste,
  press_keys, sentences,
}
import ../rules/helpers { record }

with test_tabs

test "each entity that's left out is listed with its reason" {
  tab = open_tab("/")
  entities = [
    ("Product", 4, 18),
    ("Place", 4, 12),
    ("Place", 13, 25),
    ("Person", 4, 12),
    ("Place", 4, 12),
    ("Product", 26, 29),
    ("Product", 26, 31),
    ("Place", 19, 25),
  ]

  paste(tab, [
    record("The New York Times Square shop", entities).replace(`}]`, `,"text":"square"}]`),
  ])
  expect counts(tab) == "1 0 2 1 5"
  expect listed(tab) == [
    "1 | Place, 13 to 25: “Times Square” would partly overlap “New York Times”.",
    "1 | Person, 4 to 12: “New York” has another label, Place.",
    "1 | Product, 26 to 29: It ends inside a word.",
    "1 | Product, 26 to 31: It runs past the end of the text.",
    "1 | Place, 19 to 25: It picks out “Square”, which isn’t its own text.",
  ]

  add(tab)
  tab.click("Export")
  expect downloaded(tab).cut('[').1
    == `{"start":4,"end":18,"label":"Product","text":"New York Times"},{"start":4,"end":12,"label":"Place","text":"New York"}]}`
      + "\n"
}

test "refused records are listed by their lines, and the rest is added" {
  tab = open_tab("/")
  paste(tab, [
    `{"text":"cut off`,
    "",
    `{"text":"two\nlines","entities":[]}`,
    `{braces} are fine`,
    `{"id":7,"text":"Ada went home"}`,
  ])
  expect counts(tab) == "2 0 0 0 0 2"
  expect listed(tab) == [
    "1 | Record refused: It isn’t valid JSON.",
    "3 | Record refused: Its text has a line ending.",
  ]
  add(tab)
  expect sentences(tab) == [`{braces} are fine`, "Ada went home"]
  expect tab.is_visible("0 of 2 read")
}

test "the list follows Replace and her choice for a name" {
  tab = open_tab("/")
  add_sentences(tab, ["Ada in Rome"])
  press_keys(tab, "1 backspace")
  paste(tab, [record("Ada in Rome", [("Person", 0, 3), ("LOC", 7, 11)]).replace("}]", "},7]")])
  malformed = "1 | Entity 3: It needs whole numbers for “start” and “end”, and text for “label” and any “text”."
  expect listed(tab) == ["1 | Person, 0 to 3: You declined “Ada” here.", malformed]
  tab.click("Replace my 1 sentence")
  tab.type("Label for LOC", "Leave it out")
  expect listed(tab) == ["1 | LOC, 7 to 11: You chose to leave this name out.", malformed]
}

test "a phrase that's unlabelled on purpose stays so" {
  tab = open_tab("/")
  add_sentences(tab, [record("New York", [("Place", 0, 8)]), record("a new york", [])])
  open_consistency(tab)
  tab.click("On purpose: New York, No label")
  tab.click("Label")
  paste(tab, [record("a new york", [("Place", 2, 10), ("Place", 6, 10)])])
  expect listed(tab) == [
    "1 | Place, 2 to 10: “new york” is unlabelled here on purpose.",
    "1 | Place, 6 to 10: “new york” is unlabelled here on purpose.",
  ]

  expect tab.is_disabled("Add 0 sentences")
}

test "two thousand records are reported on a phone, added, and saved" {
  set_time_limit(120s)
  entities = [("Person", 0, 3), ("Product", 13, 19), ("Place", 23, 27)]
  lines = List.filled_by(2000, at => record("Ada bought a Kindle in Paris {at + 1}", entities))
  tab = open_tab("/")
  tab.resize(390, 800)
  paste(tab, lines)
  expect counts(tab) == "2,000 0 4,000 0 2,000" and fits_across(tab)
  button = tab.bounding_box("Add 2,000 sentences")
  expect button.y + button.height <= 800

  last = "2000 | Place, 23 to 27: It ends inside a word."
  tab.press_in("Page 80", "enter")
  expect listed(tab).last() == last and fits_across(tab)
  tab.type("Find a line or a reason", "2000")
  tab.press("enter")
  expect listed(tab) == [last]

  add(tab)
  tab.reload()
  tab.click("Export")
  expect downloaded(tab).count(`"label"`) == 4000
}

test "long names and words don't overflow a phone" {
  long = "W".repeat(80)
  tab = open_tab("/")
  tab.resize(390, 800)
  paste(tab, [record(long, [(long, 0, 80), (long[..24], 0, 80), ("Place", 0, 80)])])
  expect listed(tab).size == 2 and fits_across(tab)
}

test "records are brought in from the keyboard alone" {
  set_time_limit(120s)
  tab = open_tab("/")
  tab.resize(390, 800)
  paste(tab, [record("🚚 Ada", [("PER", 3, 6), ("PER", 5, 8)])])
  press_keys(tab, "tab tab space tab right")
  expect tab.is_checked("UTF-8 bytes") and not tab.is_checked("Mark them as read")
  press_keys(tab, "tab down tab")
  expect tab.is_focused(css(".left-out"))
  (list, footer) = (tab.bounding_box(css(".left-out")), tab.bounding_box(css("dialog footer")))
  expect list.y + list.height <= footer.y
  press_keys(tab, "tab tab tab tab enter")
  expect brackets(tab) == "Person" and tab.is_visible("0 of 1 read")
}

test "every other way of not fitting, or being refused, has its reason" {
  tab = open_tab("/")
  entities = [
    ("Place", -1, 3), ("Place", 3, 3), ("Place", 1, 3), ("Place", 3, 8), ("Place", 0, 4),
    ("a/b", 0, 3),
  ]
  paste(tab, [
    record("New York", entities),
    `{"id":7}`,
    `{"text":"a","entities":7}`,
    record(" ", []),
  ])
  expect listed(tab) == [
    "1 | Place, -1 to 3: It starts before the text does.",
    "1 | Place, 3 to 3: It doesn’t end after it starts.",
    "1 | Place, 1 to 3: It starts inside a word.",
    "1 | Place, 3 to 8: It doesn’t start at the start of a word.",
    "1 | Place, 0 to 4: It doesn’t end at the end of a word.",
    "1 | a/b, 0 to 3: A label can’t have this name.",
    "2 | Record refused: Its “text” is missing or malformed.",
    "3 | Record refused: Its “entities” isn’t one list.",
    "4 | Record refused: Its text has no words.",
  ]
}
