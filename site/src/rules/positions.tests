import ./helpers { mark, person, place, project_of }

test "positions count accents and emoji in the chosen unit" {
  // The astronaut is 3 code points, 5 UTF-16 units and 11 bytes. The diaeresis is 1, 1 and 2.
  var project = project_of(["👩‍🚀 Zoe\u{308} \"São Paulo\""])
  project.decide(0, :mark(mark(3, 5, place)))
  project.decide(0, :mark(mark(1, 2, person)))
  (unit, zoe, city) = each(
    (Unit.code_points, (4, 8), (10, 19)),
    (Unit.utf16, (6, 10), (12, 21)),
    (Unit.bytes, (12, 17), (19, 29)),
  )

  expect json.decode<Example>(
    position_line(project.sentences[0].value, project.labels, unit)
  ).entities
    == [
      Entity { start: zoe.0, end: zoe.1, label: "Person", text: "Zoe\u{308}" },
      Entity { start: city.0, end: city.1, label: "Place", text: "São Paulo" },
    ]
}

test "a phrase that occurs twice is placed where it was marked" {
  var project = project_of([" Rio, Rio"])
  project.decide(0, :mark(mark(2, 3, place)))
  expect position_line(project.sentences[0].value, project.labels, :code_points)
    == `{"text":" Rio, Rio","entities":[{"start":6,"end":9,"label":"Place","text":"Rio"}]}`
}
