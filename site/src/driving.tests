// What the page tests share.
import json
import test_tabs { BrowserTab, css, open_blank_tab }
import ./rules/project { Project }
import ./rules/saved { Saved }

pub const paste_field = "One sentence on each line"

pub fn open_touch_screen(width: Int, height: Int) -> BrowserTab {
  tab = open_blank_tab()
  tab.add_touch_screen()
  tab.resize(width, height)
  tab.visit("/")
  tab
}

pub fn press_keys(tab: BrowserTab, keys: Str) {
  for key in keys.words() { tab.press(key) }
}

// The first paste replaces the sample.
pub fn add_sentences(tab: BrowserTab, lines: [Text]) {
  paste(tab, lines)
  add(tab)
}

pub fn paste(tab: BrowserTab, lines: [Text]) { tab.paste(css("#sentence"), lines.join("\n")) }

pub fn add(tab: BrowserTab) { tab.click(css("dialog .primary")) }

// New sentences, hers that gain labels, the entities taken, already there and left out, and then
// any records refused.
pub fn counts(tab: BrowserTab) -> Text { tab.texts(css(".counts strong")).join(" ") }

// The rows of "Not brought in".
pub fn listed(tab: BrowserTab) -> List<Text> {
  tab.texts(css(".left-out td")).chunks(2).map(cells => cells.join(" | "))
}

pub fn correct(tab: BrowserTab, entered: Str) {
  tab.press("f2")
  tab.type("Correct the selected words", entered)
  tab.press("enter")
}

pub fn refusal(tab: BrowserTab) -> Text { tab.texts(css("dialog [role=alert]")).join("") }

// One of the open sentence's words, as a target.
pub fn word(text: Str) -> Text { css(".word .text", text: text) }

pub fn selected(tab: BrowserTab) -> Text { tab.texts(css(".word.selected .text")).join(" ") }

// The names on the open sentence's brackets, in the order of the words that they begin at.
pub fn brackets(tab: BrowserTab) -> Text { tab.texts(css(".words .name")).join(" ") }

pub fn notice(tab: BrowserTab) -> Text { tab.texts(css(".guidance")).join("") }

// The list's sentences.
pub fn sentences(tab: BrowserTab) -> List<Text> { tab.texts(css("#sentences .sentence")) }

// This counts from 1. A tab can't always be found by its name, since Consistency's has a count.
pub fn open_screen(tab: BrowserTab, number: Int) {
  tab.click(css("[role=tab]:nth-child({number})"))
}

pub fn open_consistency(tab: BrowserTab) { open_screen(tab, 2) }

// Downloads the export that's showing.
pub fn downloaded(tab: BrowserTab) -> Text {
  tab.click("Download")
  tab.downloads().last()?.text() else panic("nothing was downloaded")
}

// The lines of the export, after making any choice of format on its screen.
pub fn exported(tab: BrowserTab, choice: Str? = none) -> List<Text> {
  tab.click("Export")
  if choice is some(format) { tab.click(format) }
  file = downloaded(tab)
  tab.click("Label")
  file.lines().map(line => Text(line))
}

// The text of the save that's in the browser.
pub fn saved(tab: BrowserTab) -> Text? { tab.stored(:unsent, "project") }

// Replaces or erases the save from outside the tab, as another tab would.
pub fn store(tab: BrowserTab, text: Text?, is_heard: Bool = true) {
  tab.store(:unsent, "project", text, is_heard: is_heard)
}

pub fn store_project(tab: BrowserTab, project: Project) { store(tab, saved_text(project)) }

pub fn saved_text(project: Project) -> Text { json.encode(Saved.of(project)) }

// This stops at the question, whose yes is "Restore".
pub fn choose_backup(tab: BrowserTab, contents: [u8]) {
  tab.click("Export")
  tab.add_file("backup.json", "application/json", contents)
  tab.type(css("input[type=file]"), "backup.json")
}

const boxes = "html, .screen, .bench, .words, .data-table, .left-out, .preview, .toast, dialog, dialog ul, .sheet, .group, li, td, button, h2, h3, p:not(.sr-only)"

// Whether nothing is wider than what holds it. A dialog floats, so it's held against the window.
pub fn fits_across(tab: BrowserTab) -> Bool {
  if tab.overflows_horizontally(css(boxes)) { return false }
  if not tab.is_visible(css("dialog")) { return true }
  dialog = tab.bounding_box(css("dialog"))
  0 <= dialog.x and dialog.x + dialog.width <= tab.bounding_box(css("html")).width
}
