import test_tabs { css, open_tab }
import ./driving { add_sentences, downloaded, press_keys }

with test_tabs

test "a first visit opens on a sample sentence, with its proposals" {
  tab = open_tab("/")
  expect tab.texts(css(".words .name")) == ["Person?", "Product?", "Product?", "Place?"]
  (words, boxes) = (tab.texts(css(".word .text")), tab.bounding_boxes(css(".word .text")))
  last_words = tab.bounding_boxes(css(".closes")).filter_map(
    piece => boxes.find_last_where(box => box.y < piece.y and box.x < piece.x + piece.width)
  )
  expect last_words.map(at => words[at]) == ["Martín", "Times", "Pro", "Paulo"]
}

test "a thousand sentences are proposed in, accepted and exported" {
  set_time_limit(120s)
  lines = List.filled_by(1000, n => "Order {n} for Zoë left the São Paulo depot 🚚 late on Friday.")
  tab = open_tab("/")
  add_sentences(tab, lines)
  press_keys(tab, "right right right 1 right right right shift+right 2 enter")
  for _ in 0..5 { press_keys(tab, "space space enter") }
  tab.click("Accept 994: Zoë, Proposed as Person")
  tab.click("Export")
  expect tab.is_visible("994 proposals are left out until accepted.")
  file = downloaded(tab)
  expect (file.count(`"text":"Zoë"`), file.count(`"text":"São Paulo"`)) == (1000, 6)
}

test "clicking and typing at random breaks nothing" {
  set_time_limit(120s)
  open_tab("/").run_random_steps(120)
}
