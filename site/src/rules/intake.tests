import ./export_file { ExportFile }
import ./helpers { GeneratedSentence, generated_project, mark, person, place, project_of, record }
import ./labels { Label }
import ./naming { Choice, other_names }
import ./records { read_paste }

fn intake_of(
  base: Project,
  pasted: [Str],
  unit: Unit = :code_points,
  chosen: Map<Text, Choice> = Map(),
) -> Intake {
  lines = read_paste(pasted.join("\n"))
  Intake(base, lines, Choices {
    unit,
    others: other_names(lines, base.labels, chosen),
    marks_read: true,
  })
}

test "a record adds to a sentence of hers or an earlier line, whose read mark stays" {
  intake = intake_of(project_of(["Ada", "Rome", "Oslo"]), [
    record("Rome", [("Place", 0, 4)]),
    "Lima",
    record("Lima", [("Place", 0, 4)]),
    record("Bo", []),
    record("Bo", [("Person", 0, 2), ("Person", 0, 2), ("Place", 0, 2)]),
    "Bo",
    `{"text":"Oslo"}`,
    record("Rome", [("Place", 0, 4)]),
    record("Rome ", []),
  ])

  expect intake.project.sentences.map(it => (it.line.text, it.is_read, it.marks)) == [
    ("Ada", false, []),
    ("Rome", false, [mark(0, 1, place)]),
    ("Oslo", false, []),
    ("Lima", false, [mark(0, 1, place)]),
    ("Bo", true, [mark(0, 1, person)]),
    ("Rome ", true, []),
  ]
}

test "a name with no entity taken makes no label, and holds no key" {
  entities = [("MISC", 0, 1), ("Place", 0, 2), ("MONTH", 0, 2), ("MY_sum", 3, 5), ("MY sum", 6, 8)]
  project = intake_of(project_of([]), [record("aa bb cc", entities)]).project
  expect project.labels.all[3..] == [Label { id: 4, name: "MY_sum", shortcut: "m", color: 4 }]
  expect project.sentences[0].marks == [mark(0, 1, place), mark(1, 2, 4), mark(2, 3, 4)]
}

test "names are left out once the keys run out, unless she leaves others out" {
  lines = List.filled_by(35, at => record("{at} a", [("N{at}", 0, "{at}".size)]))
  intake = intake_of(project_of([]), lines.map(it => it[..]))
  expect intake.project.labels.all.size == 36
  expect intake.outcomes[33..] == [[:left_out(:unnamed(:no_key))], [:left_out(:unnamed(:no_key))]]

  chosen = Map.of(["N0"], name => (Text(name), Choice.leave_out))
  labels = intake_of(project_of([]), lines.map(it => it[..]), chosen: chosen).project.labels
  expect (labels.all[3].name, labels.all[35].name) == ("N1", "N33")
}

test "an export that's brought into an empty project exports as the same file" (
  generated: [GeneratedSentence; 3],
  has_labels: Bool,
) {
  var project = generated_project(generated)
  project.put_label(Label { id: person, name: "Job title", shortcut: "j", color: 1 })
  project.put_label(Label { id: place, name: "Lieu_dit É", shortcut: "l", color: 2 })
  project.add_sentence("\u{feff} " + `{"text":"a\n"}` + "\t\u{0}\u{85}\u{fffd} ")
  project.decide(3, :mark(mark(0, 3, person)))

  // The page never holds a text twice.
  for at in reverse 1..3 {
    if project.sentences[..at].any(it => it.line.text == project.sentences[at].line.text) {
      project.remove_sentence(at)
    }
  }

  unit = each(Unit.all)
  file = ExportFile(project, :positions(unit), false).contents
  intake =
    intake_of(if has_labels { project.without_sentences() } else { Project() }, [file], unit: unit)
  expect ExportFile(intake.project, :positions(unit), false).contents == file
}
