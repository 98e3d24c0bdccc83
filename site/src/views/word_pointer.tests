import test_tabs { css, open_tab }
import ../driving { open_touch_screen, selected, word }

with test_tabs

test "a drag snaps to whole words, and ends when the button is let go anywhere" {
  tab = open_tab("/")
  tab.hover(word("storm"))
  tab.pointer_down()
  tab.hover(word("survived"))
  tab.hover(css(".guidance"))
  tab.pointer_up()
  tab.hover(word("told"))
  expect selected(tab) == "survived a storm"
}

test "a drag doesn't carry on into another sentence" {
  tab = open_tab("/")
  tab.hover(word("storm"))
  tab.pointer_down()
  tab.press("down")
  tab.hover(word("swapped"))
  expect selected(tab) == "Pixel 9"
}

test "two taps choose a phrase, unless the first word was labelled in between" {
  tab = open_touch_screen(1280, 800)
  tab.tap(word("survived"))
  tab.tap(word("storm"))
  expect selected(tab) == "survived a storm"
  tab.tap(word("told"))
  tab.tap("Label as Place")
  tab.tap(word("her"))
  expect selected(tab) == "her"
}
