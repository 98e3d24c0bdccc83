import ./helpers { SampleSentence, generated_project, words }

test "a project comes back as it was saved" (samples: [SampleSentence; 2]) {
  var project = generated_project(samples)
  project.decide(0, :decline(words(1, 3)))
  project.decide(0, :set_exception(words(1, 3), true))
  expect restored_from(json.encode(Saved.of(project))) == project
}

fn file_with(marks: Str) -> Text {
  `{"labels":[{"id":1,"name":"A","shortcut":"a","color":1}],`
    + `"sentences":[{"text":"aa bb cc","marks":[`
    + marks
    + `]}]}`
}

test "a file is refused if its phrases cross, split a word, run backwards or have no label" {
  expect restored_from(file_with("[[0,5],1],[[3,5],1]")) is not none
  broken = each("[[0,5],1],[[3,8],1]", "[[0,4],1]", "[[6,2],1]", "[[0,2],7]")
  expect restored_from(file_with(broken)) is none
}
