import json
import ./helpers { GeneratedSentence, generated_project, record, words }
import ./positions { Example, position_line }
import ./records { read_paste }

fn fit_of(text: Str, start: Int, end: Int, unit: Unit = :code_points, own: Text? = none) -> Fit {
  Ruler(Line(text), unit).fit(Given { start, end, label: "A", text: own })
}

test "an entity fits only from the start of a word to the end of one" {
  (start, end, fit) = each(
    (1, 4, Fit.fits(words(0, 1))),
    (1, 9, Fit.fits(words(0, 2))),
    (9, 10, Fit.fits(words(2, 3))),
    (0, 4, Fit.misfit(:starts_in_space)),
    (4, 9, Fit.misfit(:starts_in_space)),
    (2, 4, Fit.misfit(:starts_in_word)),
    (1, 5, Fit.misfit(:ends_in_space)),
    (1, 8, Fit.misfit(:ends_in_word)),
    (9, 9, Fit.misfit(:empty)),
    (5, 4, Fit.misfit(:empty)),
    (-1, 4, Fit.misfit(:before_start)),
    (9, 11, Fit.misfit(:past_end)),
    (Int.min_value(), Int.max_value(), Fit.misfit(:before_start)),
  )

  expect fit_of(" New York!", start, end) == fit
}

test "an entity's own text has to be exactly what it picks out" {
  expect fit_of("in São Paulo", 3, 12, own: "São Paulo") == :fits(words(1, 3))
  own = each("são paulo", "Sa\u{303}o Paulo", "São  Paulo", "")
  expect fit_of("in São Paulo", 3, 12, own: own) == :misfit(:other_text("São Paulo"))
}

test "no unit can cut an emoji or take an accent off" {
  (unit, astronaut, zoe) = each((Unit.code_points, 3, 8), (Unit.utf16, 5, 10), (Unit.bytes, 11, 17))
  for end in 1..=zoe {
    expect (fit_of("👩‍🚀 Zoe\u{308}", 0, end, unit: unit) is :fits(_))
      == (end == astronaut or end == zoe)
  }
}

test "an exported entity fits the words that it was written for" (generated: GeneratedSentence) {
  project = generated_project([generated])
  (sentence, unit) = (project.sentences[0].value, each(Unit.all))
  ruler = Ruler(sentence.line, unit)
  expect json.decode<Example>(position_line(sentence, project.labels, unit)).entities
      .map(it => ruler.fit(Given { start: it.start, end: it.end, label: it.label, text: it.text }))
    == sentence.marks.sorted_by(it => it.span.order()).map(it => Fit.fits(it.span))
}

test "the likeliest unit is the one that most entities fit, then characters, then UTF-16" {
  points = record("🚚 Ada", [("A", 2, 5)])
  utf16 = record("🚚 Ada", [("A", 3, 6)])
  bytes = record("🚚 Ada", [("A", 5, 8)])
  (pasted, unit) = each(
    (Text("no records"), Unit.code_points),
    (record("Ada", [("A", 0, 3)]), Unit.code_points),
    ([bytes, utf16, points].join("\n"), Unit.code_points),
    ([bytes, utf16].join("\n"), Unit.utf16),
    ([points, utf16, bytes, bytes].join("\n"), Unit.bytes),
  )

  expect likeliest_unit(read_paste(pasted)) == unit
}
