import ./helpers { mark, person, place, project_of, texts_of }

test "a paste loses its blank lines and repeats, and nothing else" {
  expect project_of(["old"]).new_lines(" one \r\n\n \u{7}\nold\ntwo\ntwo") == [" one ", "two"]
}

test "deleting a label takes it off its phrases, and leaves the others" {
  var project = project_of(["Ada in Rome"])
  project.decide(0, :mark(mark(0, 1, person)))
  project.decide(0, :mark(mark(2, 3, place)))
  project.remove_label(person)
  project.decide(0, :mark(mark(0, 1, person)))
  expect project.sentences[0].marks == [mark(2, 3, place)]
  expect (project.uses_of(person), project.uses_of(place)) == (0, 1)
}

test "the search for an unread sentence goes round to the top" {
  var project = project_of(["a", "b", "c"])
  project.decide(1, :set_read(true))
  expect project.next_unread(0) == 2 and project.next_unread(2) == 0
  project.decide(0, :set_read(true))
  project.decide(2, :set_read(true))
  expect project.next_unread(0) is none and Project().next_unread(0) is none
}

test "any mix of line endings parts two sentences, and is left in neither" {
  for ending in texts_of(["\n", "\r", "\u{2028}", "\u{2029}"], each(1, 2, 3)) {
    expect Project().new_lines("one {ending}two{ending}") == ["one ", "two"]
  }
}
