import ./helpers { words }

test "an arrow leaves a selection by its edge, and stops at the ends" {
  backwards = Selection { anchor: 3, head: 1 }
  expect backwards.moved(:forward, 5).span() == words(4, 5)
  expect backwards.moved(:forward, 4).span() == words(3, 4)
  expect backwards.moved(:back, 5).moved(:back, 5).span() == words(0, 1)
}

test "extending shrinks a selection to its anchor, and then grows it the other way" {
  selection = Selection { anchor: 2, head: 3 }
  expect selection.extended(:back, 5).span() == words(2, 3)
  expect selection.extended(:first, 5).span() == words(0, 3)
  expect selection.extended(:last, 5).span() == words(2, 5)
}

test "stepping through phrases reaches the nested ones, and goes round" {
  phrases = [words(1, 4), words(1, 3), words(5, 6)]
  expect Selection.over(words(1, 4)).next_of(phrases).span() == words(1, 3)
  expect Selection.on_word(5).next_of(phrases).span() == words(1, 4)
  expect Selection.on_word(0).previous_of(phrases).span() == words(5, 6)
  expect Selection.on_word(2).next_of([]).span() == words(2, 3)
}
