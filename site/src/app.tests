import test_tabs { css, open_tab }
import ./driving {
  add_sentences, brackets, downloaded, exported, notice, paste, press_keys, selected,
}

with test_tabs

test "a first visit opens on a sample sentence, with its proposals" {
  tab = open_tab("/")
  expect tab.texts(css(".words .name")) == ["Person?", "Product?", "Product?", "Place?"]
  (words, boxes) = (tab.texts(css(".word .text")), tab.bounding_boxes(css(".word .text")))
  last_words = tab.bounding_boxes(css(".closes")).filter_map(
    piece => boxes.find_last_where(box => box.y < piece.y and box.x < piece.x + piece.width)
  )
  expect last_words.map(at => words[at]) == ["Martín", "Times", "Pro", "Paulo"]
}

test "the example in README.md is pasted, labelled, accepted and exported as it says" {
  tab = open_tab("/")
  paste(tab, ["Zoë flew to New York", "✈️ new york at night"])
  tab.click("Add 2 sentences")
  press_keys(tab, "1 end shift+left 2 enter")
  expect tab.is_visible("Sentence 2 of 2")
  expect selected(tab) == "new york" and brackets(tab) == "Place?"
  tab.press("space")
  expect notice(tab) == "Accepted “new york” as Place."
  expect exported(tab) == [
    `{"text":"Zoë flew to New York","entities":[{"start":0,"end":3,"label":"Person","text":"Zoë"},{"start":12,"end":20,"label":"Place","text":"New York"}]}`,
    `{"text":"✈️ new york at night","entities":[{"start":3,"end":11,"label":"Place","text":"new york"}]}`,
  ]

  expect exported(tab, "Every level").join("|")
    == "Zoë\tB-Person|flew\tO|to\tO|New\tB-Place|York\tI-Place||"
      + "✈️\tO|new\tB-Place|york\tI-Place|at\tO|night\tO|"
}

test "a thousand sentences are proposed in, accepted and exported" {
  set_time_limit(120s)
  lines = List.filled_by(1000, n => "Order {n} for Zoë left the São Paulo depot 🚚 late on Friday.")
  tab = open_tab("/")
  add_sentences(tab, lines)
  press_keys(tab, "right right right 1 right right right shift+right 2 enter")
  for _ in 0..5 { press_keys(tab, "space space enter") }
  tab.click("Accept 994: Zoë, Proposed as Person")
  tab.click("Export")
  expect tab.is_visible("994 proposals are left out until accepted.")
  file = downloaded(tab)
  expect (file.count(`"text":"Zoë"`), file.count(`"text":"São Paulo"`)) == (1000, 6)
}

test "clicking and typing at random breaks nothing" {
  set_time_limit(120s)
  open_tab("/").run_random_steps(120)
}
