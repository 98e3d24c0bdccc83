import ./helpers { GeneratedSentence, generated_project, mark, place, product, project_of }

test "neighbours each begin afresh, and a nested phrase follows its outer one" {
  var project = project_of(["The New York Times: Oslo Rome"])
  for made in [mark(1, 3, place), mark(0, 4, product), mark(5, 6, place), mark(6, 7, place)] {
    project.decide(0, :mark(made))
  }

  ending = "Times\tI-Product\n:\tO\nOslo\tB-Place\nRome\tB-Place\n"
  expect tag_lines(project.sentences[0].value, project.labels, :joined)
    == "The\tB-Product\nNew\tI-Product|B-Place\nYork\tI-Product|I-Place\n{ending}"
  expect tag_lines(project.sentences[0].value, project.labels, :outermost)
    == "The\tB-Product\nNew\tI-Product\nYork\tI-Product\n{ending}"
}

// Reads tags as another program would, into the first word, the end and the label of each phrase.
fn read_back(lines: Str) -> List<(Int, Int, Text)> {
  tags = lines.lines().map(line => line.split('\t').list()[1].split('|').list())
  var phrases = List<(Int, Int, Text)>()
  for from, parts in tags {
    for level, part in parts {
      name = part.strip_prefix("B-") else continue
      var to = from + 1
      while to < tags.size and tags[to].get(level) == "I-{name}" { to += 1 }
      phrases.push((from, to, name))
    }
  }

  phrases
}

test "joined tags read back as exactly the labelled phrases" (generated: GeneratedSentence) {
  project = generated_project([generated])
  sentence = project.sentences[0].value
  expected: List<(Int, Int, Text)> = sentence.marks.map(
    it => (Int(it.span.from), Int(it.span.to), "{project.labels.get(it.label).name}")
  )
  expect read_back(tag_lines(sentence, project.labels, :joined)).sorted() == expected.sorted()
}

test "outermost tags read back as the phrases that are inside no other" (
  generated: GeneratedSentence,
) {
  project = generated_project([generated])
  sentence = project.sentences[0].value
  all: List<(Int, Int, Text)> = sentence.marks.map(
    it => (Int(it.span.from), Int(it.span.to), "{project.labels.get(it.label).name}")
  )
  expected = all.filter(it => all.count(other => other.0 <= it.0 and it.1 <= other.1) == 1)
  lines = tag_lines(sentence, project.labels, :outermost)
  expect read_back(lines) == expected.sorted() and not lines.has('|')
}
