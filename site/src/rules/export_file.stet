// A whole export. It's made from the project alone, which holds no proposals.
import ./positions { Unit, position_line }
import ./project { Project }
import ./tags { Nesting, tag_lines, tagged_marks }

pub type Format = positions(Unit) | tags(Nesting)

pub data ExportFile {
  name: Text,
  contents: Text = "",
  sentence_count: Int = 0,
  phrase_count: Int = 0,
  nested_left_out: Int = 0,
}

pub fn ExportFile.new(project: Project, format: Format, only_read: Bool) -> ExportFile {
  var file = ExportFile {
    name: if format is :tags(_) { "labelled.conll" } else { "labelled.jsonl" },
  }

  for sentence in project.sentences {
    if only_read and not sentence.is_read { continue }
    (text, phrase_count) = match format {
      :positions(unit) => (position_line(sentence.value, project.labels, unit), sentence.marks.size)
      :tags(nesting) => (
        tag_lines(sentence.value, project.labels, nesting),
        tagged_marks(sentence.value, nesting).size,
      )
    }

    file.contents.add("{text}\n")
    file.sentence_count += 1
    file.phrase_count += phrase_count
    file.nested_left_out += sentence.marks.size - phrase_count
  }

  file
}
