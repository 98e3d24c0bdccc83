// Long phrases on a narrow screen.
import test_tabs { BrowserTab, css, open_tab }
import ./driving { add_sentences, correct, press_keys }

with test_tabs

const address = "https://en.wikipedia.org/wiki/List_of_tropical_storms_in_Brazil"
const village = "Llanfairpwllgwyngyllgogerychwyrndrobwllllantysiliogogogoch"

fn expect_every_screen_fits(tab: BrowserTab) {
  for place in [1, 2, 3, 4, 1] {
    tab.click(css("[role=tab]:nth-child({place})"))
    expect not tab.overflows_horizontally(css("html, .screen, .sheet"))
  }
}

test "a long web address fits a phone, once corrected and once labelled" {
  tab = open_tab("/")
  tab.resize(390, 844)
  tab.click(css(".word .text", text: "storm"))
  correct(tab, address)
  expect_every_screen_fits(tab)
  tab.press("2")
  expect_every_screen_fits(tab)
}

test "a very long word fits a phone once it's labelled" {
  tab = open_tab("/")
  tab.resize(390, 844)
  add_sentences(tab, ["Visit {village} today"])
  press_keys(tab, "right 2")
  expect_every_screen_fits(tab)
}
