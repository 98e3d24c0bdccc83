import ./helpers { mark, place, product, project_of, words }
import ./project { Project }

fn proposals_in(project: Project, at: Size) -> List<Mark> {
  lexicon = Lexicon(project)
  sentence = project.sentences[at].value
  propose(sentence, lexicon.matches(sentence.line), lexicon)
}

fn newspapers() -> Project {
  var project = project_of(["Brand New York Times", "New York", "New York Times", "Brand New"])
  project.decide(1, :mark(mark(0, 2, place)))
  project.decide(2, :mark(mark(0, 3, product)))
  project.decide(3, :mark(mark(0, 2, product)))
  project
}

test "the longest phrase wins, even over one that begins earlier" {
  expect proposals_in(newspapers(), 0) == [mark(1, 4, product)]
}

test "declining the longest makes way for the leftmost of the next longest" {
  var project = newspapers()
  project.decide(0, :decline(words(1, 4)))
  expect proposals_in(project, 0) == [mark(0, 2, product)]
}

test "nothing is proposed across a label, or in a sentence that has been read" {
  var project = newspapers()
  project.decide(0, each(:mark(mark(0, 2, product)), :set_read(true)))
  expect proposals_in(project, 0).is_empty()
}

test "a phrase is proposed around a shorter one" {
  var project = newspapers()
  project.decide(0, :mark(mark(1, 3, place)))
  expect proposals_in(project, 0) == [mark(1, 4, product)]
}

test "a phrase is proposed inside a longer one only if it has been labelled there before" {
  var project = newspapers()
  project.decide(0, :mark(mark(1, 4, product)))
  expect proposals_in(project, 0).is_empty()
  project.decide(2, :mark(mark(0, 2, place)))
  expect proposals_in(project, 0) == [mark(1, 3, place)]
}

test "a phrase that's only labelled on purpose gives way, until it has an ordinary label" {
  var project = newspapers()
  project.decide(2, :set_on_purpose(words(0, 3), true))
  expect proposals_in(project, 0) == [mark(0, 2, product)]
  project.add_sentence("new york times")
  project.decide(4, :mark(mark(0, 3, place)))
  expect proposals_in(project, 0) == [mark(1, 4, place)]
}
