import test_tabs { css, open_tab }
import ../driving { downloaded, press_keys }

with test_tabs

test "a proposal stays out of the export until it's accepted" {
  tab = open_tab("/")
  start = `{"text":"👩‍🚀 Mae Jemison’s memoir is out on Kindle today.","entities":[`
  tab.click("Export")
  expect downloaded(tab).lines()[10] == start + `]}`

  tab.click("Label")
  press_keys(tab, "down down down down space")
  tab.click("Export")
  for (unit, positions) in [
    ("Characters", `{"start":35,"end":41`),
    ("UTF-16 units", `{"start":37,"end":43`),
    ("UTF-8 bytes", `{"start":45,"end":51`),
  ] {
    tab.click(unit)
    expect downloaded(tab).lines()[10]
      == start + positions + `,"label":"Product","text":"Kindle"}]}`
  }
}

test "the summary says what's in the file, and what isn't" {
  tab = open_tab("/")
  tab.click("Export")
  expect tab.is_visible("13 phrases in 14 sentences")
  expect tab.texts(css(".caveats li")) == [
    "11 proposals are left out until accepted.",
    "8 unread sentences are included, and may be missing labels.",
    "3 phrases are still treated in more than one way.",
  ]

  tab.click("Outermost only")
  expect downloaded(tab).count("B-") == 12
  tab.click("Leave out unread sentences")
  expect tab.is_visible("12 phrases in 6 sentences") and downloaded(tab).count("\n\n") == 6
  expect tab.texts(css(".caveats li"))[2] == "1 nested phrase is left out of these tags."
}

test "tags are previewed, downloaded and copied alike" {
  tab = open_tab("/")
  tab.click("Export")
  tab.click("Every level")
  tags = downloaded(tab)
  expect tags.contains("Paulo\tI-Place\n.\tO\n\nI\tO\nread\tO\nthe\tO\nNew\tB-Product|B-Place\n")
  expect tags.count("B-") == 13 and tab.has_text(css(".preview"), "B-Product|B-Place")
  tab.click("Copy")
  expect tab.copied() == tags
}

test "no key that moves, declines or finishes puts a proposal in an export" {
  set_time_limit(120s)
  tab = open_tab("/")
  tab.click("Export")
  tab.click(each("Characters", "Every level", "Outermost only"))
  before = downloaded(tab)

  tab.click("Label")
  press_keys(tab, "backspace right left shift+right shift+left end shift+home home shift+end . ,")
  press_keys(tab, "down up enter ctrl+z ctrl+shift+z" + " enter".repeat(8))
  expect tab.is_visible("14 of 14 read")
  tab.click("Export")
  expect downloaded(tab) == before
}
