import ./helpers { mark, person, place, product, words }

test "phrases nest, whichever is labelled first" {
  var sentence = Sentence("The New York Times app")
  for made in [mark(1, 3, place), mark(1, 4, product), mark(2, 3, person)] {
    sentence.decide(:mark(made))
  }

  expect in_reading_order(sentence.marks)
    == [mark(1, 4, product), mark(1, 3, place), mark(2, 3, person)]
}

test "a partial overlap is refused, from either side" {
  var sentence = Sentence("The New York Times app")
  sentence.decide(:mark(mark(1, 3, place)))
  sentence.decide(:mark(each(mark(0, 2, product), mark(2, 4, product))))
  expect sentence.marks == [mark(1, 3, place)]
}

test "an exception lasts until the phrase is given another label" {
  var sentence = Sentence("Jordan")
  sentence.decide(:mark(mark(0, 1, place)))
  sentence.decide(:set_exception(words(0, 1), true))
  sentence.decide(:mark(mark(0, 1, place)))
  expect sentence.exceptions == [words(0, 1)]
  sentence.decide(:mark(mark(0, 1, person)))
  expect sentence.marks == [mark(0, 1, person)] and sentence.exceptions.is_empty()
}
