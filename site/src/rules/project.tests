import ./helpers { mark, person, place, product, project_of, words }

test "deleting a label takes it off its phrases, and leaves the others" {
  var project = project_of(["Ada in Rome"])
  project.decide(0, :mark(mark(0, 1, person)))
  project.decide(0, :mark(mark(2, 3, place)))
  project.remove_label(person)
  project.decide(0, :mark(mark(0, 1, person)))
  expect project.sentences[0].marks == [mark(2, 3, place)]
  expect (project.uses_of(person), project.uses_of(place)) == (0, 1)
}

test "the search for an unread sentence goes round to the top" {
  var project = project_of(["a", "b", "c"])
  project.decide(1, :set_read(true))
  expect project.next_unread(0) == 2 and project.next_unread(2) == 0
  project.decide(0, :set_read(true))
  project.decide(2, :set_read(true))
  expect project.next_unread(0) is none and Project().next_unread(0) is none
}

test "a correction carries labels and decisions, and forgets a decision that it splits" {
  var project = project_of(["first", "Ada saw teh big hat in Rome", "last"])
  for decision in [
    Decision.mark(mark(0, 1, person)),
    :mark(mark(2, 5, product)),
    :mark(mark(6, 7, place)),
    :decline(words(1, 3)),
    :decline(words(2, 4)),
    :decline(words(5, 7)),
    :set_on_purpose(words(3, 4), true),
    :set_on_purpose(words(6, 7), true),
    :set_read(true),
  ] {
    project.decide(1, decision)
  }

  expect project.correct(1, words(2, 4), "\u{a0} a very old\t") == words(2, 5)
  expect project.sentences.map(it => it.line.text)
    == ["first", "Ada saw a very old hat in Rome", "last"]
  sentence = project.sentences[1]
  expect sentence.marks == [mark(0, 1, person), mark(2, 6, product), mark(7, 8, place)]
  expect sentence.declined == [words(2, 5), words(6, 8)] and sentence.on_purpose == [words(7, 8)]
  expect sentence.is_read
}

test "a refused correction says why, and changes nothing" {
  var project = project_of(["Ada Lovelace at l'Oréal", "Ada Lovelace of l'Oréal"])
  project.decide(0, :mark(mark(0, 2, person)))
  project.decide(0, :mark(mark(4, 5, product)))
  before = copy project
  (selected, entered, why) = each(
    (words(2, 3), " \u{200e} ", CorrectionRefusal.no_words),
    (words(2, 3), "at\u{2028}the", CorrectionRefusal.line_ending),
    (words(1, 3), "Byron at", CorrectionRefusal.splits(mark(0, 2, person))),
    (words(0, 3), "Byron at", CorrectionRefusal.splits(mark(0, 2, person))),
    (words(3, 4), "le ", CorrectionRefusal.runs_into(mark(4, 5, product))),
    (words(2, 3), "of", CorrectionRefusal.repeats(1)),
  )

  _ = project.correct(0, selected, entered) catch refusal {
    expect refusal == why and project == before
    return
  }

  panic("it wasn't refused")
}

test "unchanged text is never refused, and forgets nothing" {
  var project = project_of(["Ada Lovelace wrote notes", "Ada Lovelace wrote notes"])
  project.decide(0, :mark(mark(0, 2, person)))
  project.decide(0, :decline(words(2, 4)))
  before = copy project
  expect project.correct(0, words(1, 3), " Lovelace wrote ") == words(1, 3) and project == before
}

test "a change of case or spacing alone is a correction" {
  var project = project_of(["new york"])
  entered = each("New York", "new  york")
  expect project.correct(0, words(0, 2), entered) == words(0, 2)
  expect project.sentences[0].line.text == entered
}

test "a correction can't lengthen a sentence beyond the limit, but one that's beyond it can be mended" {
  (count, entered, is_taken) = each(
    (1999, "a b c", true),
    (2000, "a b c", false),
    (2000, "a b", true),
    (2500, "a b.", false),
    (2500, "a b", true),
    (2500, "a", true),
  )

  var project = project_of(["go ".repeat(count)])
  if is_taken {
    expect project.correct(0, words(0, 2), entered) succeeds
  } else {
    expect project.correct(0, words(0, 2), entered) fails CorrectionRefusal.too_long
  }
}
