import test_tabs { css, open_tab, wait }
import ../driving {
  add_sentences, brackets, downloaded, exported, open_consistency, paste, press_keys, selected,
}
import ../rules/helpers { record }

with test_tabs

test "each phrase is listed by how it was treated, in its contexts" {
  tab = open_tab("/")
  open_consistency(tab)
  expect tab.texts(css("[role=tab] .badge")) == ["3"]
  expect tab.texts(css("h3")) == ["São Paulo", "Kindle", "Jordan"]

  card = "article:first-of-type"
  expect tab.texts(css("{card} .treatment")) == ["Place", "Person", "Proposed as Place"]
  expect tab.texts(css("{card} .count")) == ["2 times", "1 time", "1 time"]
  expect tab.texts(css("{card} .place")) == ["1", "4", "6", "7"]
  expect tab.texts(css("{card} .before"))[1] == "Does the Pixel 9 Pro ship to"
  expect tab.texts(css("{card} .after")) == [".", "?", "🇧🇷", "."]
}

test "the list can be cleared, and no proposal is accepted on the way" {
  tab = open_tab("/")
  open_consistency(tab)
  tab.click("Use everywhere: São Paulo, Place")
  expect tab.is_visible("Changed “São Paulo” in 1 place.")
  tab.click("Remove everywhere: Kindle, No label")
  tab.click("On purpose: Jordan, Person")
  expect tab.is_visible("Nothing disagrees")
  tab.click("Label")
  expect brackets(tab) == "Person? Product? Product? Place?"
  tab.press("up")
  expect brackets(tab) == "Product Place"
  press_keys(tab, "up up up up")
  expect brackets(tab) == "Place Product"
}

test "a context opens its sentence, with the phrase selected" {
  tab = open_tab("/")
  open_consistency(tab)
  tab.click(css(".before", text: "Jordan left his"))
  expect tab.is_visible("Sentence 5 of 14") and selected(tab) == "Kindle"
  tab.press("3")
  expect tab.texts(css("[role=tab] .badge")) == ["2"]
}

test "keys don't label a sentence that's out of sight, and work again once it's back" {
  tab = open_tab("/")
  open_consistency(tab)
  press_keys(tab, "1 backspace")
  expect tab.is_disabled("Undo")
  tab.click("Label")
  wait(50ms)
  tab.press("right")
  expect selected(tab) == "told"
}

test "a double click settles one phrase" {
  tab = open_tab("/")
  open_consistency(tab)
  tab.double_click("Use everywhere: São Paulo, Place")
  expect tab.texts(css("h3")) == ["Kindle", "Jordan"]
}

test "a place that would partly overlap is left as it is, and reported" {
  tab = open_tab("/")
  paste(tab, ["Ada King", "Ada King Street"])
  tab.click("Add 2 sentences")
  press_keys(tab, "shift+right 1 enter end shift+left 2 enter")
  open_consistency(tab)
  tab.click("Use everywhere: Ada King, Person")
  expect tab.has_text(css(".toast"), "in 0 places. Left 1 that would partly overlap")
  expect tab.texts(css(".treatment")) == ["Person", "Partly labelled"]
}

test "a long group shows its first contexts, and the rest on request" {
  tab = open_tab("/")
  paste(tab, List.filled_by(7, n => "Oslo {n}"))
  tab.click("Add 7 sentences")
  press_keys(tab, "2" + " enter".repeat(7))
  open_consistency(tab)
  expect tab.texts(css(".context .place")) == ["2", "3", "4", "5", "6", "1"]
  tab.click("Show all 6")
  expect tab.texts(css(".context .place")) == ["2", "3", "4", "5", "6", "7", "1"]
}

test "a long list shows its first twenty phrases, and the rest on request" {
  towns = List.filled_by(21, at => "Town{at + 10}")
  var records = List<Text>()
  for town in towns {
    records.push(record("{town} won", [("Person", 0, 6)]))
    records.push(record("{town} is near", [("Place", 0, 6)]))
  }

  tab = open_tab("/")
  add_sentences(tab, records)
  open_consistency(tab)
  expect tab.is_visible("21 phrases are treated in more than one way")
  expect tab.texts(css("h3")) == towns[..20]
  tab.click("Show more phrases")
  expect tab.texts(css("h3")) == towns and not tab.is_visible("Show more phrases")
}

test "a name with an apostrophe is proposed and compared, whatever its case" {
  tab = open_tab("/")
  paste(tab, ["L'Oréal opened a lab", "best l'oréal shampoo"])
  tab.click("Add 2 sentences")
  press_keys(tab, "shift+right 3 enter")
  expect brackets(tab) == "Product?" and selected(tab) == "l' oréal"
  tab.press("enter")
  open_consistency(tab)
  expect tab.texts(css("h3")) == ["L'Oréal"]
  expect tab.texts(css(".treatment")) == ["Product", "No label"]
}

test "Use everywhere goes on past a place that it has to leave" {
  tab = open_tab("/")
  add_sentences(tab, ["New York is big", "New York Times Square", "I love New York"])
  press_keys(tab, "shift+right 2 enter home right shift+right 3 enter enter")
  open_consistency(tab)
  tab.click("Use everywhere: New York, Place")
  expect tab.is_visible(
    "Changed “New York” in 1 place. Left 1 that would partly overlap another label."
  )
  expect exported(tab) == [
    `{"text":"New York is big","entities":[{"start":0,"end":8,"label":"Place","text":"New York"}]}`,
    `{"text":"New York Times Square","entities":[{"start":4,"end":14,"label":"Product","text":"York Times"}]}`,
    `{"text":"I love New York","entities":[{"start":7,"end":15,"label":"Place","text":"New York"}]}`,
  ]
}

test "Use everywhere and Remove everywhere reach the contexts that aren't showing" {
  (choice, left) =
    each(("Use everywhere: Oslo, Place", 14), ("Remove everywhere: Oslo, No label", 0))
  tab = open_tab("/")
  add_sentences(tab, ["Oslo ".repeat(7), "oslo ".repeat(7)])
  press_keys(tab, "2 shift+space enter enter")
  open_consistency(tab)
  tab.click(choice)
  expect tab.is_visible("Changed “Oslo” in 7 places.")
  tab.click("Export")
  expect downloaded(tab).count(`"label":"Place"`) == left
}

test "a phrase whose only label is on purpose isn't proposed, until it's compared again" {
  tab = open_tab("/")
  add_sentences(tab, ["Apple makes phones", "An apple a day", "She ate an apple"])
  press_keys(tab, "3 enter enter")
  open_consistency(tab)
  tab.click("On purpose: Apple, Product")
  tab.click("Label")
  expect tab.is_visible("Sentence 3 of 3") and brackets(tab) == ""
  tab.click("Phrases")
  expect tab.texts(css("tbody tr > *")) == ["Apple", "Product", "1", "0"]
  tab.click("Compare again: Apple, Product")
  tab.click("Label")
  expect brackets(tab) == "Product?"
}

test "a shorter phrase is proposed once the longer one is only labelled on purpose" {
  tab = open_tab("/")
  add_sentences(tab, ["Jordan River tours", "The Jordan River flows", "Swim the Jordan River"])
  press_keys(tab, "shift+right 3 enter home right 2 enter")
  expect selected(tab) == "Jordan River" and brackets(tab) == "Product?"
  open_consistency(tab)
  tab.click("On purpose: Jordan River, Product")
  tab.click("Label")
  press_keys(tab, "up down")
  expect selected(tab) == "Jordan" and brackets(tab) == "Place?"
}
