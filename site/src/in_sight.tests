// Whether she can see the selection, with no scrolling by hand.
import test_tabs { BrowserTab, css, open_blank_tab, wait }
import ./driving { add_sentences, selected }

with test_tabs

fn open_at(width: Int, height: Int) -> BrowserTab {
  tab = open_blank_tab()
  tab.add_touch_screen()
  tab.resize(width, height)
  tab.visit("/")
  tab
}

// Whether all of the target is inside the window, under the header and clear of its column's edges.
fn is_in_sight(tab: BrowserTab, target: Str, column: Str = css(".bench")) -> Bool {
  wait(50ms)
  frames = [tab.bounding_box(css(".screen")), tab.bounding_box(column)]
  tab.bounding_boxes(target).all(
    box => frames.all(it => it.y <= box.y + 1.0 and box.y + box.height <= it.y + it.height + 1.0)
  )
}

fn shows_selected(tab: BrowserTab, words: Str) -> Bool {
  selected(tab) == words and is_in_sight(tab, css(".selected .text"))
}

test "on a phone, the sample opens at its top, and each sentence that's opened is in sight" {
  tab = open_at(390, 844)
  expect shows_selected(tab, "Zoë Martín") and is_in_sight(tab, css(".bench > .muted .link"))
  tab.tap("Done, next")
  expect shows_selected(tab, "Pixel 9")
  tab.scroll_by(css(".stage"), 0.0, 2000.0)
  expect not shows_selected(tab, "Pixel 9")
  tab.tap(css("#sentences .place", text: "10"))
  expect shows_selected(tab, "Is")
}

test "in one column, the selection is in sight after Enter and the up and down arrows" {
  tab = open_at(800, 900)
  for (key, words) in [("enter", "Pixel 9"), ("down", "kindle"), ("up", "Pixel 9")] {
    tab.press(key)
    expect shows_selected(tab, words)
  }
}

test "the list follows the open sentence, and doesn't push it out of sight" {
  set_time_limit(120s)
  width = each(1280, 800)
  tab = open_at(width, 800)
  lines = List.filled_by(300, n => "Order{n + 1} left on Friday")
  add_sentences(tab, [lines.join("\n")])
  for _ in 0..40 { tab.press("down") }
  expect shows_selected(tab, "Order41")
  (row, list) = (css("#sentences [aria-current=true]"), css("#sentences"))
  if width == 800 { tab.scroll_by(css(".stage"), 0.0, 2000.0) }
  expect is_in_sight(tab, row, column: list) and tab.texts(row)[0].starts_with("41")
}

const clause = "The quick brown fox jumped over a lazy dog near Paris, which was lovely"

test "in a long text, the view follows End and Home" {
  tab = open_at(1366, 650)
  add_sentences(tab, [List.filled(8, clause).join(" ")])
  tab.press("end")
  expect shows_selected(tab, "lovely")
  tab.press("home")
  expect shows_selected(tab, "The")
}
