import ./helpers { mark, person, place, product, words }

test "phrases nest, whichever is labelled first" {
  var sentence = Sentence("The New York Times app")
  for made in [mark(1, 3, place), mark(1, 4, product), mark(2, 3, person)] {
    sentence.decide(:mark(made))
  }

  expect in_reading_order(sentence.marks)
    == [mark(1, 4, product), mark(1, 3, place), mark(2, 3, person)]
}

test "a partial overlap is refused, from either side" {
  var sentence = Sentence("The New York Times app")
  sentence.decide(:mark(mark(1, 3, place)))
  sentence.decide(:mark(each(mark(0, 2, product), mark(2, 4, product))))
  expect sentence.marks == [mark(1, 3, place)]
}

test "a phrase stays on purpose until it's given another label" {
  var sentence = Sentence("Jordan")
  sentence.decide(:mark(mark(0, 1, place)))
  sentence.decide(:set_on_purpose(words(0, 1), true))
  sentence.decide(:mark(mark(0, 1, place)))
  expect sentence.on_purpose == [words(0, 1)]
  sentence.decide(:mark(mark(0, 1, person)))
  expect sentence.marks == [mark(0, 1, person)] and sentence.on_purpose.is_empty()
}

test "a label from elsewhere gives way to what's there, but may nest" {
  var sentence = Sentence("The New York Times Square shop")
  sentence.decide(:mark(mark(1, 4, product)))
  sentence.decide(:set_on_purpose(words(1, 4), true))
  sentence.decide(:decline(words(4, 5)))
  sentence.decide(:set_on_purpose(words(5, 6), true))
  (offered, meeting) = each(
    (mark(1, 4, product), Meeting.already_there),
    (mark(1, 4, place), Meeting.blocked(:other_label(product))),
    (mark(2, 5, place), Meeting.blocked(:overlap(mark(1, 4, product)))),
    (mark(4, 5, place), Meeting.blocked(:declined)),
    (mark(5, 6, place), Meeting.blocked(:on_purpose(words(5, 6)))),
    (mark(1, 3, place), Meeting.free),
    (mark(0, 6, place), Meeting.free),
  )

  expect sentence.meet(offered) == meeting
}

test "a label from elsewhere can't split a phrase that's unlabelled on purpose" {
  var sentence = Sentence("The New York Times")
  sentence.decide(:set_on_purpose(words(1, 3), true))
  for offered in [mark(2, 3, place), mark(2, 4, product)] {
    expect sentence.meet(offered) == :blocked(:on_purpose(words(1, 3)))
  }

  expect sentence.meet(mark(1, 4, product)) == :free
}
