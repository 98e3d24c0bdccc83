// A whole export. It's made from the project alone, which holds no proposals.
import ./labels { Labels }
import ./positions { Unit, position_line }
import ./project { Project }
import ./sentence { Sentence }
import ./tag_format { is_tagged, spelled_tags }
import ./tags { Nesting, tag_lines, tagged_marks }

pub type Format = positions(Unit) | tags(Nesting)

pub data ExportFile {
  name: Text,
  contents: Text = "",
  sentence_count: Int = 0,
  phrase_count: Int = 0,
  nested_left_out: Int = 0,
}

pub fn ExportFile.new(project: Project, format: Format, only_read: Bool) -> ExportFile {
  // It has each sentence that was asked for, once and in order, and nothing else.
  spec wanted = project.sentences.filter(it => it.is_read or not only_read)
  claim result.contents == wanted.flat_map(it => entry(it.value, project.labels, format) + "\n")
  claim result.sentence_count == wanted.size
  claim result.phrase_count == wanted.sum(it => exported_count(it.value, format))
  claim result.phrase_count + result.nested_left_out == wanted.sum(it => it.marks.size)

  var file = ExportFile {
    name: if format is :tags(_) { "labelled.conll" } else { "labelled.jsonl" },
  }

  for at, sentence in project.sentences {
    spec done = project.sentences[..at].filter(it => it.is_read or not only_read)

    invariant file.contents == done.flat_map(it => entry(it.value, project.labels, format) + "\n")
    invariant file.sentence_count == done.size
    invariant file.phrase_count == done.sum(it => exported_count(it.value, format))
    invariant file.phrase_count + file.nested_left_out == done.sum(it => it.marks.size)

    if only_read and not sentence.is_read { continue }
    (text, phrase_count) = match format {
      :positions(unit) => (position_line(sentence.value, project.labels, unit), sentence.marks.size)
      :tags(nesting) => (
        tag_lines(sentence.value, project.labels, nesting),
        tagged_marks(sentence.value, nesting).size,
      )
    }

    file.contents.add("{text}\n")
    file.sentence_count += 1
    file.phrase_count += phrase_count
    file.nested_left_out += sentence.marks.size - phrase_count
  }

  file
}

spec fn entry(sentence: Sentence, labels: Labels, format: Format) -> [u8] {
  match format {
    :positions(unit) => position_line(sentence, labels, unit)
    :tags(nesting) => spelled_tags(sentence, labels, nesting)
  }
}

spec fn exported_count(sentence: Sentence, format: Format) -> Int {
  match format {
    :positions(_) => sentence.marks.size
    :tags(nesting) => sentence.marks.count(mark => is_tagged(mark, sentence, nesting))
  }
}
