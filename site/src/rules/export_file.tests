import json
import ./helpers { GeneratedSentence, generated_project, mark, place, project_of }
import ./positions { Example }

test "a file of positions has a line for each sentence that was asked for" (
  generated: [GeneratedSentence; 3],
  only_read: Bool,
) {
  project = generated_project(generated)
  wanted = project.sentences.filter(it => it.is_read or not only_read)
  lines = ExportFile(project, :positions(:code_points), only_read).contents
    .lines()
    .map(line => json.decode<Example>(line))
  expect lines.map(it => (it.text, it.entities.size))
    == wanted.map(it => (it.line.text, it.marks.size))
  for line in lines {
    for entity in line.entities {
      expect line.text.char_list()[entity.start..entity.end] == entity.text.char_list()
    }
  }
}

// A paste can hold a tab, and a backup can hold anything.
test "tabs and line breaks in a sentence don't break up a file" {
  var project = project_of(["New\tYork\r\nnow"])
  project.decide(0, :mark(mark(0, 2, place)))
  tags = ExportFile(project, :tags(:joined), false)
  expect (tags.name, tags.contents) == ("labelled.conll", "New\tB-Place\nYork\tI-Place\nnow\tO\n\n")

  positions = ExportFile(project, :positions(:bytes), false)
  expect positions.name == "labelled.jsonl"
  expect positions.contents.lines() == [
    `{"text":"New\tYork\r\nnow","entities":[{"start":0,"end":8,"label":"Place","text":"New\tYork"}]}`,
  ]
}
