import test_tabs { css, open_tab }
import ./driving { add_sentences, brackets, downloaded, press_keys, store }

with test_tabs

test "a first visit opens on a sample sentence, with its proposals" {
  tab = open_tab("/")
  expect tab.texts(css(".words .name")) == ["Person?", "Product?", "Product?", "Place?"]
  (words, boxes) = (tab.texts(css(".word .text")), tab.bounding_boxes(css(".word .text")))
  last_words = tab.bounding_boxes(css(".closes")).filter_map(
    piece => boxes.find_last_where(box => box.y < piece.y and box.x < piece.x + piece.width)
  )
  expect last_words.map(at => words[at]) == ["Martín", "Times", "Pro", "Paulo"]
}

test "what's accepted and declined outlasts a reload" {
  tab = open_tab("/")
  tab.press("space")
  tab.press("backspace")
  tab.reload()
  expect brackets(tab) == "Person Place? Product? Place?"
}

test "what's undone or redone is saved too" {
  tab = open_tab("/")
  (keys, first) = each(("space ctrl+z", "Person? "), ("space ctrl+z ctrl+shift+z", "Person "))
  press_keys(tab, keys)
  tab.reload()
  expect brackets(tab).starts_with(first)
}

test "two tabs keep each other's work, and neither can undo it" {
  (first, second) = (open_tab("/"), open_tab("/"))
  first.press("space")
  second.press(",")
  second.press("space")
  expect brackets(first) == "Person Product? Product? Place" and brackets(second) == brackets(first)
  expect first.is_disabled("Undo")
  second.click("Undo")
  expect brackets(first) == "Person Product? Product? Place?" and second.is_disabled("Undo")
}

test "a failed save is reported, and the next one catches up" {
  tab = open_tab("/")
  tab.set_storage_full(true)
  tab.press("space")
  expect tab.has_text(css(".alert"), "couldn’t save")
  tab.set_storage_full(false)
  tab.press("backspace")
  expect tab.count(css(".alert.danger")) == 0
  tab.reload()
  expect brackets(tab) == "Person Place? Product? Place?"
}

test "a damaged save is reported, and set aside" {
  tab = open_tab("/")
  store(tab, "garbled")
  tab.reload()
  expect tab.has_text(css(".alert"), "couldn’t be read")
  tab.press("space")
  expect tab.stored(:unsent, "project.unread") == "garbled"
}

test "a thousand sentences are proposed in, accepted and exported" {
  set_time_limit(120s)
  lines = List.filled_by(1000, n => "Order {n} for Zoë left the São Paulo depot 🚚 late on Friday.")
  tab = open_tab("/")
  add_sentences(tab, lines)
  press_keys(tab, "right right right 1 right right right shift+right 2 enter")
  for _ in 0..5 { press_keys(tab, "space space enter") }
  tab.click("Accept 994: Zoë, Proposed as Person")
  tab.click("Export")
  expect tab.is_visible("994 proposals are left out until accepted.")
  file = downloaded(tab)
  expect (file.count(`"text":"Zoë"`), file.count(`"text":"São Paulo"`)) == (1000, 6)
}

test "clicking and typing at random breaks nothing" {
  set_time_limit(120s)
  open_tab("/").run_random_steps(120)
}
