import json
import test_tabs { BoundingBox, BrowserTab, css, open_blank_tab, open_tab }
import ../driving { add_sentences, selected }
import ../rules/helpers { Small, WordPlace, mark, person, product, project_of }
import ../rules/saved { Saved }

with test_tabs

fn word(text: Str) -> Text { css(".word .text", text: text) }

test "a drag snaps to whole words, and ends when the button is let go anywhere" {
  tab = open_tab("/")
  tab.hover(word("storm"))
  tab.pointer_down()
  tab.hover(word("survived"))
  tab.hover(css(".guidance"))
  tab.pointer_up()
  tab.hover(word("told"))
  expect selected(tab) == "survived a storm"
}

test "a drag doesn't carry on into another sentence" {
  tab = open_tab("/")
  tab.hover(word("storm"))
  tab.pointer_down()
  tab.press("down")
  tab.hover(word("swapped"))
  expect selected(tab) == "Pixel 9"
}

test "two taps choose a phrase, unless the first word was labelled in between" {
  tab = open_blank_tab()
  tab.add_touch_screen()
  tab.visit("/")
  tab.tap(word("survived"))
  tab.tap(word("storm"))
  expect selected(tab) == "survived a storm"
  tab.tap(word("told"))
  tab.tap("Label as Place")
  tab.tap(word("her"))
  expect selected(tab) == "her"
}

const arabic = "اشتريت Pixel 9 Pro من New York 3.5 أمس"
const english = "I met דוד לוי in תל אביב today"

// The places of the open sentence's words, as they're drawn from left to right.
fn drawn_order(tab: BrowserTab) -> List<Int> {
  boxes = tab.bounding_boxes(css(".word .text"))
  List.filled_by(boxes.size, at => Int(at)).sorted_by(at => boxes[at].x)
}

test "names and numbers in Latin letters read from the left in an Arabic sentence" {
  tab = open_tab("/")
  add_sentences(tab, [arabic])
  expect drawn_order(tab) == [10, 5, 6, 7, 8, 9, 4, 1, 2, 3, 0]
}

test "Hebrew names read from the right in an English sentence" {
  tab = open_tab("/")
  add_sentences(tab, [english])
  expect drawn_order(tab) == [0, 1, 3, 2, 4, 6, 5, 7]
}

// Each of these has its own rule for which way it runs, or takes a direction from its neighbours.
table Piece     | text: Str {
  latin         | "Pro"
  hebrew        | "דוד"
  arabic        | "من"
  digit         | "3"
  decimal       | "3.5"
  arabic_digits | "٢٠"
  percent       | "%"
  hyphen        | "-"
  comma         | ","
  opening       | "("
  closing       | ")"
  emoji         | "🚚"
  flag          | "🇧🇷"
}

data MixedSentence { pieces: [(Piece, Bool); 12], phrases: [(WordPlace, Small)?; 4] }

// Opens the sentence with its phrases labelled. Below it in the list is a copy with a label on
// every word, since only there does each word have an element that can be measured.
fn MixedSentence.open(self) -> BrowserTab {
  text = @pieces.map(((piece, is_joined)) => piece.text + if is_joined { "" } else { " " }).join("")
  var project = project_of([text, text])
  for (from, extra_words) in @phrases.filter_map(it => it) {
    project.decide(0, :mark(mark(from, from + 1 + extra_words, product)))
  }

  word_count = project.sentences[1].line.words.size
  for at in 0..word_count { project.decide(1, :mark(mark(at, at + 1, person))) }
  for at in 0..2 { project.decide(at, :set_read(true)) }

  tab = open_tab("/")
  tab.store(:unsent, "project", json.encode(Saved.of(project)))
  tab.press("up")
  tab
}

fn right(box: BoundingBox) -> F64 { box.x + box.width }

// A word that's too long for a line is broken, and then has no one place.
fn is_unbroken(box: BoundingBox) -> Bool { box.height < 50.0 }

test "each line has its words in the list's order, whatever the scripts and the labels" (
  sentence: MixedSentence,
) {
  set_time_limit(120s)
  tab = sentence.open()

  // At this width, the list has room for the sentence on one line.
  tab.resize(800, 800)
  listed = tab.bounding_boxes(css("#sentences [title=Person]"))
  for width in [800, 390, 260] {
    tab.resize(width, 800)
    drawn = tab.bounding_boxes(css(".word .text"))
    expect drawn.size == listed.size
    for later, box in drawn {
      for earlier, other in drawn[..later] {
        expect other.y <= box.y
        if other.y < box.y or not is_unbroken(box) { continue }
        expect (other.x < box.x) == (listed[earlier].x < listed[later].x)
        expect (right(other) < right(box)) == (right(listed[earlier]) < right(listed[later]))
      }
    }
  }
}
