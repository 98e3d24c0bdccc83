import random
import test_tabs { BrowserTab, css, open_tab }
import ../driving {
  add_sentences, brackets, correct, exported, fits_across, notice, open_consistency,
  open_touch_screen, press_keys, refusal, saved, selected, sentences, word,
}

with test_tabs

const field = "Correct the selected words"

fn is_open(tab: BrowserTab) -> Bool { tab.count(css("#corrected")) == 1 }

test "a correction is selected, moves the labels after it, and is undone in one step" {
  tab = open_tab("/")
  add_sentences(tab, ["Ada Lovelace flew from Lodnon to New York"])
  press_keys(tab, "shift+right 1 end shift+left 2 left left f2")
  before = saved(tab)
  expect tab.is_focused(field) and tab.value(field) == "Lodnon"
  tab.type(field, "São Paulo")
  tab.press("enter")
  expect selected(tab) == "São Paulo" and notice(tab) == "Corrected “Lodnon” to “São Paulo”."
  line = `{"text":"Ada Lovelace flew from São Paulo to New York","entities":[{"start":0,"end":12,"label":"Person","text":"Ada Lovelace"},{"start":36,"end":44,"label":"Place","text":"New York"}]}`
  expect exported(tab) == [line]
  expect exported(tab, "UTF-8 bytes") == [line.replace(`36,"end":44`, `37,"end":45`)]
  tab.press("ctrl+z")
  expect selected(tab) == "Lodnon" and saved(tab) == before
  expect exported(tab, "Characters")
    == [line.replace("São Paulo", "Lodnon").replace(`36,"end":44`, `33,"end":41`)]
  tab.press("ctrl+shift+z")
  expect exported(tab) == [line]
}

test "nested labels cover a correction, and proposals follow at once" {
  tab = open_tab("/")
  add_sentences(tab, ["I read the New Yrok Times daily", "Fly to new york"])
  press_keys(tab, "right right right shift+right 2 shift+right 3 down")
  expect brackets(tab) == ""
  press_keys(tab, "up end left left")
  correct(tab, "York")
  tab.press("down")
  expect brackets(tab) == "Place?"
  expect exported(tab) == [
    `{"text":"I read the New York Times daily","entities":[{"start":11,"end":25,"label":"Product","text":"New York Times"},{"start":11,"end":19,"label":"Place","text":"New York"}]}`,
    `{"text":"Fly to new york","entities":[]}`,
  ]

  tab.click("Phrases")
  expect tab.has_text(css("main"), "New York Times") and not tab.has_text(css("main"), "Yrok")
}

test "a correction loses the spaces at its ends, keeps the read mark, and outlasts a reload" {
  tab = open_tab("/")
  add_sentences(tab, ["the the Kindle sold out"])
  press_keys(tab, "right right 3 enter home shift+right")
  correct(tab, " The ")
  tab.reload()
  expect tab.is_checked("Read")
  expect exported(tab) == [
    `{"text":"The Kindle sold out","entities":[{"start":4,"end":10,"label":"Product","text":"Kindle"}]}`,
  ]
}

test "a label on one word covers the two that it becomes, and the sentence stays unread" {
  tab = open_tab("/")
  add_sentences(tab, ["Meet me in NewYork today"])
  press_keys(tab, "end left 2")
  correct(tab, "New York")
  expect not tab.is_checked("Read")
  expect exported(tab) == [
    `{"text":"Meet me in New York today","entities":[{"start":11,"end":19,"label":"Place","text":"New York"}]}`,
  ]

  expect exported(tab, "Every level").join("|")
    == "Meet\tO|me\tO|in\tO|New\tB-Place|York\tI-Place|today\tO|"
}

test "a refusal keeps her typing, and neither that nor Escape is a step for Undo" {
  tab = open_tab("/")
  add_sentences(tab, ["Ada Lovelace wrote notes"])
  press_keys(tab, "shift+right 1 home right shift+right")
  before = saved(tab)
  correct(tab, "Byron made")
  expect refusal(tab).starts_with("The label on “Ada Lovelace” begins or ends between two")
  expect tab.value(field) == "Byron made" and tab.is_focused(field)
  press_keys(tab, "escape end")
  correct(tab, "   ")
  expect refusal(tab).starts_with("A correction needs at least one word.")
  expect tab.value(field) == "   "
  press_keys(tab, "escape f2 1 2 3")
  expect tab.value(field) == "123" and refusal(tab) == ""
  press_keys(tab, "escape f2 enter")
  expect not is_open(tab) and saved(tab) == before and brackets(tab) == "Person"
  tab.press("ctrl+z")
  expect brackets(tab) == "" and sentences(tab) == ["Ada Lovelace wrote notes"]
}

test "a declined phrase stays declined, and is still compared" {
  tab = open_tab("/")
  add_sentences(tab, ["Paris is big", "We saw teh Paris hat"])
  press_keys(tab, "2 down backspace left")
  correct(tab, "a very old")
  expect sentences(tab)[1] == "We saw a very old Paris hat" and brackets(tab) == ""
  open_consistency(tab)
  expect tab.texts(css(".phrase")) == ["Paris"]
}

test "on a phone, the button opens a field that's in view, with its refusal and Cancel" {
  tab = open_touch_screen(390, 800)
  tab.tap(word("storm"))
  tab.tap("Correct")
  expect tab.value(field) == "storm"
  tab.type(field, " ")
  tab.tap("Save correction")
  for part in [
    css("#corrected"),
    css("dialog [role=alert]"),
    css("dialog button", text: "Cancel"),
  ] {
    box = tab.bounding_box(part)
    expect box.x >= 0.0 and box.x + box.width <= 390.0
    expect box.y >= 0.0 and box.y + box.height <= 800.0
  }

  expect fits_across(tab)
  tab.tap("Cancel")
  expect not is_open(tab) and tab.is_disabled("Undo")
  tab.tap("Correct")
  tab.type(field, "hurricane")
  tab.tap("Save correction")
  expect selected(tab) == "hurricane"
}

test "an open correction lapses if another tab changes the project, even if that's undone" {
  (first, second) = (open_tab("/"), open_tab("/"))
  add_sentences(first, ["Olso"])
  first.press("f2")
  first.type(field, "Oslo")
  press_keys(second, "home end")
  expect is_open(first)
  if each(true, false) { second.press("2") } else { second.click("Delete this sentence") }
  expect not is_open(first) and first.has_text(css(".toast"), "Nothing was corrected")
  second.press("ctrl+z")
  expect not is_open(first) and sentences(first) == ["Olso"]
}

test "it's in the list of keys, and Find a command opens it" {
  tab = open_tab("/")
  tab.press("?")
  expect tab.has_text(css("dialog"), field) and tab.has_text(css("dialog"), "F2")
  press_keys(tab, "escape ctrl+k")
  tab.type(css("dialog input"), "correct")
  tab.press("enter")
  expect tab.is_focused(css("#corrected")) and tab.value(css("#corrected")) == "Zoë Martín"
}

test "there's nothing to correct where no sentence is open" {
  tab = open_tab("/")
  tab.click("Export")
  tab.press("f2")
  expect not is_open(tab)
}

test "a double click opens it, and holding Enter doesn't go on to mark the sentence as read" {
  tab = open_tab("/")
  tab.double_click("Correct")
  tab.type(field, "Zoë")
  tab.key_down("enter")
  tab.key_repeat("enter")
  tab.key_up("enter")
  expect selected(tab) == "Zoë" and tab.is_visible("6 of 14 read")
  tab.press("1")
  expect notice(tab) == "Labelled “Zoë” as Person."
}

test "joining a labelled word, a line ending and a repeated text are each refused" {
  tab = open_tab("/")
  add_sentences(tab, ["l'Oréal", "d'Oréal"])
  press_keys(tab, "end 3 home f2")
  before = saved(tab)
  for (entered, reason) in [
    ("le", "This would join two words, so the label on “Oréal” would begin or end inside one."),
    ("à\u{2028}l'", "A sentence can’t have a line ending in it."),
    ("d'", "Sentence 2 already has exactly that text."),
  ] {
    tab.paste(field, "x")
    expect refusal(tab) == ""
    tab.type(field, entered)
    tab.press("enter")
    expect refusal(tab).starts_with(reason) and tab.value(field) == entered and saved(tab) == before
  }
}

test "Redo selects the corrected words, so a label's key labels all of them" {
  tab = open_tab("/")
  add_sentences(tab, ["Ada flew from Lodnon today"])
  press_keys(tab, "end left")
  correct(tab, "São Paulo")
  tab.press("ctrl+z")
  expect selected(tab) == "Lodnon"
  tab.press("ctrl+shift+z")
  expect selected(tab) == "São Paulo"
  tab.press("2")
  expect exported(tab)[0].contains(`[{"start":14,"end":23,"label":"Place","text":"São Paulo"}]`)
}

test "Redo of a correction to fewer words doesn't select the next one too" {
  tab = open_tab("/")
  add_sentences(tab, ["the the Kindle sold out"])
  tab.press("shift+right")
  correct(tab, "The")
  tab.press("ctrl+z")
  expect selected(tab) == "the the"
  tab.press("ctrl+shift+z")
  expect selected(tab) == "The"
}

fn cursor(tab: BrowserTab) -> Text {
  last_word = tab.attribute(css(".ends-selection"), "id") else panic("each word has an id")
  "{tab.texts(css(".stage h2"))[0]}: “{selected(tab)}”, up to {last_word}"
}

test "through a run of random changes, Undo selects what each began with, and Redo what it left" {
  set_time_limit(300s)
  tab = open_tab("/")
  add_sentences(tab, ["Ada flew from l'Oréal to Rome, then home", "the the Kindle sold out"])
  moves = ["left", "right", "right", "shift+left", "shift+right", "end", "up", "down"]
  var rng = random.new(1), changes = List<(Text, Text)>()
  for _ in 0..20 {
    for _ in 0..3 { tab.press(moves[rng.below(moves.size)]) }
    (before, stored) = (cursor(tab), saved(tab))
    if rng.below(5) == 0 {
      tab.press("2")
    } else {
      correct(tab, ["a", "b c", "7-X 🚚", "d'", ","][rng.below(5)])
      if is_open(tab) { tab.press("escape") }
    }

    if saved(tab) != stored { changes.push((before, cursor(tab))) }
  }

  expect changes.size >= 10
  for (before, _) in reverse changes {
    tab.press("ctrl+z")
    expect cursor(tab) == before
  }

  for (_, after) in changes {
    press_keys(tab, "up home ctrl+shift+z")
    expect cursor(tab) == after
  }
}
