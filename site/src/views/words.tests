import random
import test_tabs { BoundingBox, BrowserTab, css, open_tab }
import ../driving {
  add_sentences, brackets, downloaded, fits_across, press_keys, selected, store_project, word,
}
import ../rules/helpers { mark, person, product, project_of }
import ../rules/labels { Label }
import ../rules/project { Project }

with test_tabs

const arabic = "اشتريت Pixel 9 Pro من New York 3.5 أمس"
const english = "I met דוד לוי in תל אביב today"

// The indexes of the open sentence's words, as they're drawn from left to right.
fn drawn_order(tab: BrowserTab) -> List<Int> {
  boxes = tab.bounding_boxes(css(".word .text"))
  List.filled_by(boxes.size, at => Int(at)).sorted_by(at => boxes[at].x)
}

test "names and numbers in Latin letters read from the left in an Arabic sentence" {
  tab = open_tab("/")
  add_sentences(tab, [arabic])
  expect drawn_order(tab) == [10, 5, 6, 7, 8, 9, 4, 1, 2, 3, 0]
}

test "Hebrew names read from the right in an English sentence" {
  tab = open_tab("/")
  add_sentences(tab, [english])
  expect drawn_order(tab) == [0, 1, 3, 2, 4, 6, 5, 7]
}

// Each of these has its own rule for which way it runs, or takes a direction from its neighbours.
table Piece     | text: Str {
  latin         | "Pro"
  hebrew        | "דוד"
  arabic        | "من"
  digit         | "3"
  decimal       | "3.5"
  arabic_digits | "٢٠"
  percent       | "%"
  hyphen        | "-"
  comma         | ","
  opening       | "("
  closing       | ")"
  emoji         | "🚚"
  flag          | "🇧🇷"
}

// A sentence with a few phrases labelled, and then a copy with a label on every word, since only
// such a word has an element in the list that can be measured.
fn mixed_project(seed: u64) -> Project {
  var rng = random.new(seed), text = ""
  for _ in 0..12 {
    text.add(Piece.all[rng.below(Piece.all.size)].text)
    if rng.below(3) > 0 { text.add(" ") }
  }

  var project = project_of([text, text])
  word_count = project.sentences[0].line.words.size
  for _ in 0..4 {
    from = rng.below(word_count)
    project.decide(0, :mark(mark(from, from + 1 + rng.below(4), product)))
  }

  for at in 0..word_count { project.decide(1, :mark(mark(at, at + 1, person))) }
  for at in 0..2 { project.decide(at, :set_read(true)) }
  project
}

// Opening a tab takes seconds, so the drawn projects take turns in one.
fn show_first_sentence(tab: BrowserTab, project: Project) {
  store_project(tab, project)
  tab.press("up")
}

fn right(box: BoundingBox) -> F64 { box.x + box.width }

// A word that's too long for a line is broken, and then has no one place.
fn is_unbroken(box: BoundingBox) -> Bool { box.height < 50.0 }

test "each line has its words in the list's order, whatever the scripts and the labels" {
  set_time_limit(300s)
  tab = open_tab("/")
  for seed in 0..60 {
    show_first_sentence(tab, mixed_project(u64(seed)))

    // At this width, the list has room for the sentence on one line.
    tab.resize(800, 800)
    listed = tab.bounding_boxes(css("#sentences [title=Person]"))
    for width in [800, 390, 260] {
      tab.resize(width, 800)
      drawn = tab.bounding_boxes(css(".word .text"))
      expect drawn.size == listed.size
      for later, box in drawn {
        for earlier, other in drawn[..later] {
          expect other.y <= box.y
          if other.y < box.y or not is_unbroken(box) { continue }
          expect (other.x < box.x) == (listed[earlier].x < listed[later].x)
          expect (right(other) < right(box)) == (right(listed[earlier]) < right(listed[later]))
        }
      }
    }
  }
}

// Whether the piece is at this distance across the screen, between the word's line and the next.
fn is_under(piece: BoundingBox, x: F64, word_box: BoundingBox, drawn: [BoundingBox]) -> Bool {
  piece.x < x < right(piece)
    and word_box.y + word_box.height <= piece.y + 0.5
    and not drawn.any(other => word_box.y < other.y < piece.y)
}

test "a bracket is under its own words and no others, and has one name that stays on the line" {
  set_time_limit(300s)
  tab = open_tab("/")
  for seed in 0..40 {
    project = mixed_project(u64(seed))
    show_first_sentence(tab, project)
    for width in [800, 260] {
      tab.resize(width, 800)
      drawn = tab.bounding_boxes(css(".word .text"))
      expect not tab.overflows_horizontally(css(".words"))
      for made in project.sentences[0].marks {
        bracket = ".bracket:has(#{name_id(made.span)})"
        pieces = tab.bounding_boxes(css("{bracket} .piece"))
        name = tab.bounding_box(css("{bracket} .name"))
        expect pieces.any(piece => piece.overlaps(name))

        // Others can come inside a word that has letters of both directions, but not at its edges.
        for at, box in drawn {
          if not is_unbroken(box) { continue }
          for x in [box.x + 1.0, right(box) - 1.0] {
            expect pieces.any(piece => is_under(piece, x, box, drawn)) == made.span.has(at)
          }
        }
      }
    }
  }
}

test "a label moves no word past another" {
  tab = open_tab("/")
  add_sentences(tab, ["3.5 ٢٠ ) 3 דוד 🇧🇷 Pro"])
  unlabelled = drawn_order(tab)
  for _ in unlabelled {
    press_keys(tab, "3 left")
    expect drawn_order(tab) == unlabelled
  }
}

test "a Latin name in an Arabic sentence gets one bracket, and the sentence fits a phone" {
  tab = open_tab("/")
  add_sentences(tab, [arabic])
  press_keys(tab, "home left shift+left shift+left 3")
  piece = tab.bounding_box(css(".piece"))
  expect brackets(tab) == "Product" and piece.x == tab.bounding_box(word("Pixel")).x
  expect right(piece) == right(tab.bounding_box(word("Pro")))

  tab.resize(390, 800)
  expect tab.bounding_box(word("أمس")).y > tab.bounding_box(word("Pixel")).y
  expect fits_across(tab)
  tab.click("Export")
  expect downloaded(tab).contains(`[{"start":7,"end":18,"label":"Product","text":"Pixel 9 Pro"}]`)
}

test "the arrows go through a Hebrew name in the text's order" {
  tab = open_tab("/")
  add_sentences(tab, [english])
  press_keys(tab, "right right shift+right 1")
  tab.click("Export")
  expect downloaded(tab).contains(`[{"start":6,"end":13,"label":"Person","text":"דוד לוי"}]`)
}

test "a phrase that another word comes between has two pieces, and one name" {
  tab = open_tab("/")
  add_sentences(tab, [english])
  press_keys(tab, "right shift+right 1")
  expect selected(tab) == "met דוד" and tab.count(css(".piece")) == 2 and brackets(tab) == "Person"
}

test "a label on a leading number doesn't turn an Arabic sentence round" {
  tab = open_tab("/")
  add_sentences(tab, ["9 من أمس"])
  press_keys(tab, "3 left")
  expect drawn_order(tab) == [2, 1, 0] and selected(tab) == "من"
}

test "a short word makes room for its name, also once that's been changed" {
  tab = open_tab("/")
  add_sentences(tab, [each("a b c", "א ב ג")])
  press_keys(tab, "1 end 2 ;")
  tab.click("Edit Person")
  tab.type("Name", "Somebody quite important")
  press_keys(tab, "enter escape")
  names = tab.bounding_boxes(css(".words .name"))
  expect brackets(tab) == "Somebody quite important Place" and not names[0].overlaps(names[1])
}

test "two short phrases of several words each have room for their names" {
  tab = open_tab("/")
  tab.resize(each(390, 1280), 844)
  add_sentences(tab, ["We sell 7-X 8-Y today"])
  press_keys(tab, "right right shift+right shift+right 3 right shift+right shift+right 3")
  (names, pieces) = (tab.bounding_boxes(css(".words .name")), tab.bounding_boxes(css(".piece")))
  expect brackets(tab) == "Product Product" and right(names[0]) < names[1].x
  for at, name in names {
    expect pieces[at].x <= name.x and right(name) <= right(pieces[at])
  }
}

// Short phrases side by side, some inside others, with names of any length.
fn crowded_project(seed: u64) -> Project {
  var rng = random.new(seed), project = project_of([])
  project.add_sentence(List.filled(2, mixed_project(seed).sentences[0].line.text).join(" "))
  name = ["P", "Person", "Somebody quite important"][rng.below(3)]
  project.put_label(Label { ..project.labels.get(person), name: "{name}" })
  for _ in 0..20 {
    from = rng.below(project.sentences[0].line.words.size)
    project.decide(0, :mark(mark(from, from + 1 + rng.below(3), [person, product][rng.below(2)])))
  }

  project
}

test "each name is wholly under a piece of its own bracket, and touches no other name" {
  set_time_limit(300s)
  tab = open_tab("/")
  for seed in 0..25 {
    project = crowded_project(u64(seed))
    show_first_sentence(tab, project)
    for width in [800, 390, 320] {
      tab.resize(width, 800)
      expect not tab.overflows_horizontally(css(".words"))
      names = tab.bounding_boxes(css(".words .name"))
      for at, name in names { expect not names[..at].any(other => other.overlaps(name)) }
      for made in project.sentences[0].marks {
        bracket = ".bracket:has(#{name_id(made.span)})"
        name = tab.bounding_box(css("{bracket} .name"))
        expect tab.bounding_boxes(css("{bracket} .piece"))
          .any(it => it.overlaps(name) and it.x <= name.x + 0.5 and right(name) <= right(it) + 0.5)
      }
    }
  }
}
