import ./helpers { GeneratedSentence, generated_project, mark, person, place, project_of, words }

test "a search finds what comparing every run of words would" (generated: [GeneratedSentence; 3]) {
  project = generated_project(generated)
  known = project.sentences.flat_map(it => it.marks.map(made => it.line.key(made.span)))
  for sentence in project.sentences {
    var expected = List<Span>()
    for from in 0..sentence.line.words.size {
      for to in (from + 1)..=sentence.line.words.size {
        if known.has(sentence.line.key(words(from, to))) { expected.push(words(from, to)) }
      }
    }

    found = Lexicon(project).matches(sentence.line).map(it => it.span)
    expect found.sorted_by(span => (span.from, span.to)) == expected
  }
}

test "a phrase gets its most common label, leaving out those on purpose, or the first in a tie" {
  var project = project_of(["Jordan", "Jordan!", "Jordan?"])
  for at, label in [place, person, person] { project.decide(at, :mark(mark(0, 1, label))) }
  expect Lexicon(project).matches(Line("Jordanian JORDAN")) == [mark(1, 2, person)]
  project.decide(2, :set_on_purpose(words(0, 1), true))
  expect Lexicon(project).matches(Line("Jordan")) == [mark(0, 1, place)]
}
