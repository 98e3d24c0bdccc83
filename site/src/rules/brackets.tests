import ./helpers { mark, place }

test "an outer bracket clears the deepest one inside it" {
  nested = [mark(0, 4, place), mark(0, 2, place), mark(1, 2, place), mark(3, 4, place)]
  expect lay_out(nested, [mark(4, 6, place)]).map(it => it.lane) == [2, 1, 0, 0, 0]
}

test "a name goes under the first piece with room, or else the widest, and stays on the line" {
  pieces = [
    Strip { bottom: 1.0, start: 10.0, end: 20.0 },
    Strip { bottom: 1.0, start: 70.0, end: 100.0 },
    Strip { bottom: 2.0, start: 0.0, end: 25.0 },
  ]
  (width, start) = each((10.0, 10.0), (20.0, 70.0), (50.0, 50.0))
  expect place_name(pieces, width, 100.0) == Strip { bottom: 1.0, start, end: start + width }
}

test "a phrase with no room for its name is widened at its end, and an inner one first" {
  drawn = List.filled_by(4, word => WordStrip {
    word,
    strip: Strip { bottom: 1.0, start: F64(word) * 10.0, end: F64(word) * 10.0 + 10.0 },
  })

  var name_widths = Map<Span, F64>()
  for (from, to, width) in [(0, 4, 50.0), (0, 2, 30.0), (2, 4, 20.0)] {
    name_widths[Span { from, to }] = width
  }

  expect room_to_add(name_widths, drawn, 100.0).map((word, room) => (word, room)) == [(1, 14.0)]
}
