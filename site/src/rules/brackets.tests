import ./helpers { mark, place }

test "an outer bracket clears the deepest one inside it" {
  nested = [mark(0, 4, place), mark(0, 2, place), mark(1, 2, place), mark(3, 4, place)]
  expect lay_out(nested, [mark(4, 6, place)]).map(it => it.lane) == [2, 1, 0, 0, 0]
}
