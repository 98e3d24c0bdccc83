import unicode
import ./helpers { GeneratedSentence, generated_project, person, project_of, texts_of, words }

test "a project comes back as it was saved" (generated: [GeneratedSentence; 2]) {
  var project = generated_project(generated)
  project.decide(0, :decline(words(1, 3)))
  project.decide(0, :set_on_purpose(words(1, 3), true))
  expect restored_from(json.encode(Saved.of(project))) == project
}

fn file_with(marks: Str) -> Text {
  `{"labels":[{"id":1,"name":"A","shortcut":"a","color":1}],`
    + `"sentences":[{"text":"aa bb cc","marks":[`
    + marks
    + `]}]}`
}

test "a file is refused if its phrases cross, split a word, run backwards or have no label" {
  expect restored_from(file_with("[[0,5],1],[[3,5],1]")) is not none
  broken = each("[[0,5],1],[[3,8],1]", "[[0,4],1]", "[[6,2],1]", "[[0,2],7]")
  expect restored_from(file_with(broken)) is none
}

test "a file is refused if a phrase is there twice, begins in a word or runs off the text" {
  broken =
    each("[[0,2],1],[[0,2],1]", "[[1,5],1]", "[[-1,2],1]", "[[6,9],1]", "[[8,9],1]", "[[2,2],1]")
  expect restored_from(file_with(broken)) is none
}

// The labelled phrases that come back from a save with these marks.
fn restored_phrases(text: Str, ranges: [ByteRange]) -> List<Text>? {
  saved = SavedSentence { text, marks: ranges.map(range => (range, person)) }
  project = try Saved { labels: project_of([]).labels.all, sentences: [saved] }.restored()
  sentence = project.sentences[0]
  sentence.marks.map(it => "{sentence.line.phrase(it.span)}")
}

test "phrases that were saved before words were split alike in every case come back" {
  expect restored_phrases("L'Oréal's lab", [(0, 8), (11, 14)]) == some(["L'Oréal", "lab"])
  expect restored_phrases("Vitamin D's uses", [(0, 9)]) == some(["Vitamin D"])
  expect restored_phrases("vitamin d’s uses", [(0, 12), (12, 18)]) == some(["vitamin d", "’s uses"])
  expect restored_phrases("O'Brien", [(0, 2)]) is none
}

// Where the first version put the words of a text in Latin letters. Saves from then are still in
// browsers and backups, so this must never follow a change to line.stet.
fn first_version_words(text: Str) -> List<ByteRange> {
  var ranges = List<ByteRange>(), start = 0
  while start < text.size {
    var end = start + glyph_size(text[start..])
    if ["d'", "l'", "d’", "l’"].first_where(it => text[start..].starts_with(it)) is some(elision) {
      end = start + elision.size
    } else if is_letter_next(text[start..]) or is_final_s_next(text[start..]) {
      while is_letter_next(past_apostrophe(text[end..])) and not is_final_s_next(text[end..]) {
        end += glyph_size(text[end..])
      }
    }

    if text[start..end] != " " { ranges.push((start, end)) }
    start = end
  }

  ranges
}

fn glyph_size(text: Str) -> Int { unicode.first_graphemes(text, 1).size }

fn past_apostrophe(text: Str) -> Str {
  text.strip_prefix("'") else text.strip_prefix("’") else text
}

fn is_letter_next(text: Str) -> Bool { text.char_list().first_items(1).any(unicode.is_word_char) }

fn is_final_s_next(text: Str) -> Bool {
  rest = past_apostrophe(text)
  rest != text and unicode.first_graphemes(rest, 1) is "s" | "S" and not is_letter_next(rest[1..])
}

test "any word that the first version could have saved is still restored" {
  pieces: List<Str> = ["d", "D", "l", "s", "'", "’", "'\u{301}", "1️⃣", "ー", " "]
  for text in texts_of(pieces, 4).filter(it => has_words(it)) {
    ranges = first_version_words(text)
    expect (text, restored_phrases(text, ranges)?.join("")) == (text, some(text.replace(" ", "")))
  }
}

test "phrases that were saved when a direction mark was a word keep the words that can be seen" {
  text = "\u{200e}New\u{200e} York \u{200f}"
  old_words: List<ByteRange> = [(0, 3), (3, 6), (6, 9), (10, 14), (15, 18)]
  for at, first in old_words {
    for last in old_words[at..] {
      seen = unicode.trim_where(text[first.0..last.1], c => not unicode.is_letter(c))
      expect restored_phrases(text, [(first.0, last.1)])?.join("|") == "{seen}"
    }
  }

  expect restored_phrases(text, [(0, 6), (3, 6)]) == some(["New"])
}

test "a saved line with nothing to see is skipped, and the rest are kept" {
  sentences: List<SavedSentence> = [
    SavedSentence { text: "\u{200e}" },
    SavedSentence { text: "Ada", marks: [((0, 3), person)] },
  ]
  saved = Saved { labels: project_of([]).labels.all, sentences }
  expect saved.restored().map(it => Saved.of(it).sentences) == some([sentences[1]])
}
