import ./helpers { project_of, record, texts_of }
import ./records { read_paste }

const usual = Choices { unit: :code_points, others: Map(), marks_read: true }

fn preview_of(base: Project, pasted: Str) -> Preview { Preview(base, read_paste(pasted), usual) }

test "a paste loses its blank lines and repeats, and nothing else" {
  preview = preview_of(project_of(["old"]), " one \r\n\n \u{7}\nold\ntwo\ntwo")
  expect preview.counts == Counts { new_sentences: 2, repeats: 2 }
  expect preview.added().sentences.map(it => it.line.text) == ["old", " one ", "two"]
}

test "a record with a list of entities is never a repeat, and only her sentences count as gaining" {
  pasted = [
    record("Rome", [("Place", 0, 4)]),
    "Lima",
    record("Lima", [("Place", 0, 4)]),
    record("Bo", []),
    record("Bo", [("Person", 0, 2), ("Person", 0, 2), ("Place", 0, 2)]),
    "Bo",
    `{"text":"Oslo"}`,
    record("Rome", [("Place", 0, 4)]),
    record("Rome ", []),
  ]

  base = project_of(["Ada", "Rome", "Oslo"])
  expect preview_of(base, pasted.join("\n")).counts
    == Counts { new_sentences: 3, repeats: 2, gaining: 1, taken: 3, already_there: 2, left_out: 1 }
  expect preview_of(base, pasted[0]).first_changed == 1
}

test "with records or without, it says what the intake then does" {
  base = project_of(["Rome", "Oslo"])
  kinds = ["Oslo", "Lima", `{"text":"Lima"}`, record("Oslo", [("Place", 0, 4)]), `{"cut`, `[{"`]
  lines = kinds.map(kind => "{kind}\n")
  for pasted in texts_of(lines.map(it => it[..]), each(0..=3)) {
    preview = preview_of(base, pasted)
    after = Intake(base, read_paste(pasted), usual).project
    expect preview.added() == after
    expect preview.counts.new_sentences == after.sentences.size - base.sentences.size
    expect (preview.first_changed is none) == (after == base)

    // Each line is new, a repeat, refused, or a record of entities for one of her sentences.
    counted = preview.counts.new_sentences + preview.counts.repeats + preview.refusals().size
    expect counted + pasted.count("entities") == pasted.count("\n")
  }
}

test "a paste with no records is counted without finding its words" {
  base = project_of(["old"])
  expect preview_of(base, "new\n" + `[{"text":"a"}]`).project == base
}
