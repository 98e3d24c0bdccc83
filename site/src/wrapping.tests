// Narrow screens, and long phrases on them.
import test_tabs { BrowserTab, css, open_tab }
import ./driving {
  add_sentences, correct, fits_across, open_consistency, open_screen, paste, press_keys, word,
}
import ./rules/helpers { record }

with test_tabs

const address = "https://en.wikipedia.org/wiki/List_of_tropical_storms_in_Brazil"
const village = "Llanfairpwllgwyngyllgogerychwyrndrobwllllantysiliogogogoch"

fn expect_fits_on_every_screen(tab: BrowserTab) {
  for number in [1, 2, 3, 4, 1] {
    open_screen(tab, number)
    expect fits_across(tab)
  }
}

test "every screen fits a phone" {
  tab = open_tab("/")
  tab.resize(390, 800)
  expect_fits_on_every_screen(tab)
}

test "a long web address fits a phone, once corrected and once labelled" {
  tab = open_tab("/")
  tab.resize(390, 844)
  tab.click(word("storm"))
  correct(tab, address)
  expect_fits_on_every_screen(tab)
  tab.press("2")
  expect_fits_on_every_screen(tab)
}

test "a very long word fits a phone once it's labelled" {
  tab = open_tab("/")
  tab.resize(390, 844)
  add_sentences(tab, ["Visit {village} today"])
  press_keys(tab, "right 2")
  expect_fits_on_every_screen(tab)
}

fn expect_fits_every_width(tab: BrowserTab) {
  for width in [320, 390, 700, 900, 1280] {
    tab.resize(width, 844)
    expect (width, fits_across(tab)) == (width, true)
  }
}

test "wherever a phrase is shown, at any width, nothing is wider than what holds it" {
  set_time_limit(300s)
  (long, back) =
    each((village.repeat(3), "left"), ("{address}/{village}", "left"), ("ש".repeat(150), "right"))
  tab = open_tab("/")
  add_sentences(tab, ["{long} a b", "See {long}", "{long} too"])

  // A notice, a refusal, and a correction's refusal.
  press_keys(tab, "end {back} shift+home 3")
  expect_fits_every_width(tab)
  press_keys(tab, "end shift+{back} 1")
  expect tab.count(css(".guidance.danger")) == 1
  expect_fits_every_width(tab)
  correct(tab, "c")
  expect tab.count(css("dialog [role=alert]")) == 1
  expect_fits_every_width(tab)

  // A warning, with the contexts under it, and then each of the other screens.
  press_keys(tab, "escape down right shift+end 2 down space 1")
  expect tab.count(css(".disagreement")) == 1
  expect_fits_every_width(tab)
  tab.click("Phrases")
  expect_fits_every_width(tab)
  tab.click("Export")
  expect_fits_every_width(tab)
  tab.click("Every level")
  expect_fits_every_width(tab)
  open_consistency(tab)
  expect_fits_every_width(tab)

  // A toast, and the reason for leaving an entity out.
  tab.click("Use everywhere: {long}, Place")
  expect tab.has_text(css(".toast"), long)
  expect_fits_every_width(tab)
  tab.click("Label")
  paste(tab, [record("See {long}", [("Person", 4, 4 + long.char_count()), (long, 0, 3)])])
  expect tab.has_text(css(".left-out"), "“{long}” has another label")
  expect_fits_every_width(tab)
}
