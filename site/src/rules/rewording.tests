import ./helpers { words }

fn reworded(text: Str, selected: Span, typed: Str) -> Rewording {
  Rewording.of(Line(text), selected, typed) else panic("it has no words")
}

fn Rewording.text_of(self, span: Span) -> Text? { @after.phrase(try @carry(span)) }

test "only the selected words change, and the spaces round them stay" {
  change = reworded(" to\u{a0}Lod  non\tnow ", words(1, 3), "São  Paulo, BR")
  expect change.after.text == " to\u{a0}São  Paulo, BR\tnow " and change.corrected == words(1, 5)
}

test "phrases before, on, around and after the selection follow their words" {
  (typed, grown) = each(("x", -1), ("é y", 0), ("👩‍🚀, z", 1))
  change = reworded("a b c d e f", words(2, 4), typed)
  expect change.carry(words(0, 2)) == words(0, 2)
  expect change.carry(words(2, 4)) == words(2, 4 + grown)
  expect change.carry(words(1, 4)) == words(1, 4 + grown)
  expect change.carry(words(2, 5)) == words(2, 5 + grown)
  expect change.carry(words(4, 6)) == words(4 + grown, 6 + grown)
}

test "a phrase that begins or ends between two selected words has nowhere to go" {
  span = each(words(0, 2), words(1, 2), words(2, 3), words(3, 4), words(3, 5))
  expect reworded("a b c d e", words(1, 4), "x y z").carry(span) is none
}

test "what's typed may run into its neighbour, and the phrases beyond keep their words" {
  change = reworded("at Lon-on in Kent", words(2, 3), "d")
  expect change.after.phrase(change.corrected) == "London"
  expect change.text_of(words(5, 6)) == "Kent" and change.text_of(words(1, 4)) == "London"
  expect change.carry(each(words(1, 2), words(2, 3), words(3, 5))) is none
}

test "what's typed may split its neighbour, whose phrase keeps its text" {
  change = reworded("d'Orsay now", words(1, 2), "«Orsay»")
  expect change.carry(words(0, 1)) == words(0, 2) and change.text_of(words(0, 1)) == "d'"
  expect change.text_of(words(1, 2)) == "«Orsay»" and change.text_of(words(2, 3)) == "now"
}

test "something invisible at an end of what's typed stays in the text, outside the phrase" {
  change = reworded("to Olso now", words(1, 2), "\u{200e} Oslo \u{200f}")
  expect change.after.text == "to \u{200e} Oslo \u{200f} now"
  expect change.text_of(words(1, 2)) == "Oslo" and change.corrected == words(1, 2)
}

test "there's no rewording without words, even if the neighbours would join up" {
  expect Rewording.of(Line("a-b"), words(1, 2), each("", " ", "\u{ad}", "\u{fe0f}")) is none
}
