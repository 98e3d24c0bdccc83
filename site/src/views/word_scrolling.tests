// Whether she can see the selection, with no scrolling by hand.
import random
import test_tabs { BrowserTab, css, wait }
import ../driving { add_sentences, open_touch_screen, press_keys, selected, store_project }
import ../rules/helpers { mark, place, project_of }
import ../rules/labels { Label }

with test_tabs

// Whether all of the target is inside the window, under the header and clear of its column's edges.
fn can_see(tab: BrowserTab, target: Str, column: Str = css(".bench")) -> Bool {
  wait(50ms)
  frames = [tab.bounding_box(css(".screen")), tab.bounding_box(column)]
  tab.bounding_boxes(target).all(
    box => frames.all(it => it.y <= box.y + 1.0 and box.y + box.height <= it.y + it.height + 1.0)
  )
}

fn shows_selected(tab: BrowserTab, words: Str) -> Bool {
  selected(tab) == words and can_see(tab, css(".selected .text"))
}

fn is_at_top(tab: BrowserTab) -> Bool {
  tab.bounding_box(css(".desk")).y == tab.bounding_box(css(".screen")).y
}

test "on a phone, the sample opens at its top, and each sentence that's opened is in sight" {
  tab = open_touch_screen(390, 844)
  expect shows_selected(tab, "Zoë Martín") and can_see(tab, css(".bench > .muted .link"))
  tab.tap("Done, next")
  expect shows_selected(tab, "Pixel 9")
  tab.scroll_by(css(".stage"), 0.0, 2000.0)
  expect not shows_selected(tab, "Pixel 9")
  tab.tap(css("#sentences .place", text: "10"))
  expect shows_selected(tab, "Is")
}

test "in one column, the selection is in sight after Enter and the up and down arrows" {
  tab = open_touch_screen(800, 900)
  for (key, words) in [("enter", "Pixel 9"), ("down", "kindle"), ("up", "Pixel 9")] {
    tab.press(key)
    expect shows_selected(tab, words)
  }
}

test "the list follows the open sentence, and doesn't push it out of sight" {
  set_time_limit(120s)
  width = each(1280, 800)
  tab = open_touch_screen(width, 800)
  lines = List.filled_by(300, n => "Order{n + 1} left on Friday")
  add_sentences(tab, lines)
  for _ in 0..40 { tab.press("down") }
  expect shows_selected(tab, "Order41")
  (row, list) = (css("#sentences [aria-current=true]"), css("#sentences"))
  if width == 800 { tab.scroll_by(css(".stage"), 0.0, 2000.0) }
  expect can_see(tab, row, column: list) and tab.texts(row)[0].starts_with("41")
}

const clause = "The quick brown fox jumped over a lazy dog near Paris, which was lovely"

test "in a long text, the view follows End and Home" {
  tab = open_touch_screen(1366, 650)
  add_sentences(tab, [List.filled(8, clause).join(" ")])
  tab.press("end")
  expect shows_selected(tab, "lovely")
  tab.press("home")
  expect shows_selected(tab, "The")
}

// Two long texts and some short ones. "Paris" is proposed in each, far down in the first, and its
// label's name is so wide that making room for it moves words to other lines.
fn store_long_texts(tab: BrowserTab) {
  var project = project_of(["Paris"])
  project.add_sentence("{"and so on ".repeat(70)}{clause}")
  project.add_sentence(List.filled(14, clause).join(" "))
  for n in 0..20 { project.add_sentence("Order {n} left Paris") }
  project.put_label(Label { ..project.labels.get(place), name: "Somewhere worth a visit" })
  project.decide(0, :mark(mark(0, 1, place)))
  project.decide(0, :set_read(true))
  store_project(tab, project)
  tab.reload()
}

const keys = "left right home end shift+left shift+right shift+home shift+end . , space shift+space backspace l r enter up up down ctrl+z ctrl+shift+z"

// The first and the last of the selected words.
fn selected_ends(tab: BrowserTab) -> List<Text> {
  [".selected:not(.selected + *)", ".ends-selection"].map(
    end => tab.attribute(css(end), "id") else panic("each word has an id")
  )
}

test "wherever she has scrolled to, a key leaves the selection in sight, or else its moving end" {
  set_time_limit(300s)
  (width, height, seed) = each((390, 844, 1), (800, 500, 2), (1366, 650, 3))
  tab = open_touch_screen(width, height)
  store_long_texts(tab)
  expect shows_selected(tab, "Paris")
  var rng = random.new(u64(seed))
  for _ in 0..60 {
    key = keys.words().list()[rng.below(keys.words().list().size)]
    if key == "ctrl+z" and tab.is_disabled("Undo") { continue }
    if key == "ctrl+shift+z" and tab.is_disabled("Redo") { continue }
    before = selected_ends(tab)
    tab.scroll_by(css(".bench"), 0.0, [0.0, -3000.0, 3000.0][rng.below(3)])
    tab.press(key)

    ends = selected_ends(tab)
    boxes = tab.bounding_boxes(css(".selected .text"))
    (first, last) = (boxes[0], boxes[boxes.size - 1])
    room = min(tab.bounding_box(css(".screen")).height, tab.bounding_box(css(".bench")).height)
    if last.y + last.height - first.y <= room {
      expect can_see(tab, css(".selected .text"))
    } else {
      moved = ends.filter(end => not before.has(end))
      expect (if moved.is_empty() { ends } else { moved }).any(
        end => can_see(tab, css("#{end} .text"))
      )
    }
  }
}

test "nothing scrolls while the selection is in sight, or for the pointer" {
  tab = open_touch_screen(390, 844)
  store_long_texts(tab)
  press_keys(tab, "down home")
  tab.scroll_by(css(".bench"), 0.0, -3000.0)
  card = tab.bounding_box(css(".stage"))
  press_keys(tab, "right shift+right .")
  expect shows_selected(tab, "Paris") and tab.bounding_box(css(".stage")) == card

  tab.press("end")
  scrolled = tab.bounding_box(css(".stage"))
  tab.key_down("shift")
  tab.click(css("#word-205"))
  tab.key_up("shift")
  expect shows_selected(tab, "Paris , which was lovely")
    and tab.bounding_box(css(".stage")) == scrolled
}

test "on a phone, a list too short to scroll leaves the screen at its top" {
  tab = open_touch_screen(390, 844)
  add_sentences(tab, ["Oslo", "Rome", "Lima"])
  press_keys(tab, "enter enter")
  expect shows_selected(tab, "Lima") and is_at_top(tab)
  tab.reload()
  expect shows_selected(tab, "Lima") and is_at_top(tab)
}

test "leaving the search by Escape comes back to the selection" {
  tab = open_touch_screen(390, 844)
  store_long_texts(tab)
  press_keys(tab, "home /")
  expect not shows_selected(tab, "and")
  tab.press("escape")
  expect shows_selected(tab, "and")
}

test "labelling by its button moves nothing, however many names need room" {
  tab = open_touch_screen(1366, 650)
  add_sentences(tab, ["{"a b ".repeat(150)}Oslo"])
  press_keys(tab, "3 right 1 end")
  tab.scroll_by(css(".bench"), 0.0, 3000.0)
  card = tab.bounding_box(css(".stage"))
  tab.fire_event("Label as Place", "click")
  expect shows_selected(tab, "Oslo") and tab.bounding_box(css(".stage")) == card
}
