import test_tabs { BrowserTab, css, open_blank_tab, open_tab }
import ../driving { add_sentences, selected }

with test_tabs

fn word(text: Str) -> Text { css(".word .text", text: text) }

test "a drag snaps to whole words, and ends when the button is let go anywhere" {
  tab = open_tab("/")
  tab.hover(word("storm"))
  tab.pointer_down()
  tab.hover(word("survived"))
  tab.hover(css(".guidance"))
  tab.pointer_up()
  tab.hover(word("told"))
  expect selected(tab) == "survived a storm"
}

test "a drag doesn't carry on into another sentence" {
  tab = open_tab("/")
  tab.hover(word("storm"))
  tab.pointer_down()
  tab.press("down")
  tab.hover(word("swapped"))
  expect selected(tab) == "Pixel 9"
}

test "two taps choose a phrase, unless the first word was labelled in between" {
  tab = open_blank_tab()
  tab.add_touch_screen()
  tab.visit("/")
  tab.tap(word("survived"))
  tab.tap(word("storm"))
  expect selected(tab) == "survived a storm"
  tab.tap(word("told"))
  tab.tap("Label as Place")
  tab.tap(word("her"))
  expect selected(tab) == "her"
}

const arabic = "اشتريت Pixel 9 Pro من New York 3.5 أمس"
const english = "I met דוד לוי in תל אביב today"

// The places of the open sentence's words, as they're drawn from left to right.
fn drawn_order(tab: BrowserTab) -> List<Int> {
  boxes = tab.bounding_boxes(css(".word .text"))
  List.filled_by(boxes.size, at => Int(at)).sorted_by(at => boxes[at].x)
}

test "names and numbers in Latin letters read from the left in an Arabic sentence" {
  tab = open_tab("/")
  add_sentences(tab, [arabic])
  expect drawn_order(tab) == [10, 5, 6, 7, 8, 9, 4, 1, 2, 3, 0]
}

test "Hebrew names read from the right in an English sentence" {
  tab = open_tab("/")
  add_sentences(tab, [english])
  expect drawn_order(tab) == [0, 1, 3, 2, 4, 6, 5, 7]
}
