import ./helpers { texts_of }

fn words_of(text: Str) -> List<Text> {
  line = Line(text)
  List.filled_by(line.words.size, at => "{line.word(at)}")
}

test "punctuation is apart from the words around it" {
  expect words_of(" (New  York), Jean-Luc!")
    == ["(", "New", "York", ")", ",", "Jean", "-", "Luc", "!"]
  expect words_of(" \t\u{a0}\u{200b}").is_empty()
}

test "an apostrophe splits a word only where a name may end or begin" {
  expect words_of("O'Shea's 'shop' didn’t") == ["O'Shea", "'s", "'", "shop", "'", "didn’t"]
  expect words_of("d'Orsay D'Arcy James’") == ["d'", "Orsay", "D'", "Arcy", "James", "’"]
  expect words_of("Vitamin D's 'plan D'") == ["Vitamin", "D", "'s", "'", "plan", "D", "'"]
}

test "accents and emoji are never cut apart" {
  expect words_of("Zoe\u{308}’s café") == ["Zoe\u{308}", "’s", "café"]
  expect words_of("👩‍👩‍👧Rio🇧🇷🇵🇹👍🏽") == ["👩‍👩‍👧", "Rio", "🇧🇷", "🇵🇹", "👍🏽"]
}

test "a script without spaces can be labelled by the character" {
  expect words_of("東京でiPhoneを") == ["東", "京", "で", "iPhone", "を"]
}

test "a key ignores case, spacing and how an accent was typed, but not the accent" {
  both = Span { from: 0, to: 2 }
  expect Line("São Paulo").key(both) == Line("SA\u{303}O \u{a0}paulo").key(both)
  expect Line("São Paulo").key(both) != Line("Sao Paulo").key(both)
  expect Line("Ada’s").key(both) == Line("Ada's").key(both)
}

test "the words hold everything but the spaces" (text: Text) {
  expect words_of(text).join("").char_list() == text.char_list().filter(c => not is_gap(c))
}

test "a run holds a word together with its punctuation" {
  line = Line("to (Oslo),  now.")
  expect line.unspaced_runs().map(run => "{line.phrase(run)}") == ["to", "(Oslo),", "now."]
}

fn folded_words(text: Str) -> List<Text> { Line(text).words.map(word => word.folded) }

test "case never changes where words end, or what they match" {
  for text in texts_of(["d", "l", "s", "é", "'", "’", " "], 4) {
    expect (text, folded_words(unicode.upper(text))) == (text, folded_words(text))
  }
}

test "every letter matches its other cases" {
  for code in Set.of(unicode.case_pairs() + [0x130, 0x131]) {
    text = "a{Char(code)}a"
    expect (text, folded_words(unicode.upper(text))) == (text, folded_words(text))
    expect (text, folded_words(unicode.lower(text))) == (text, folded_words(text))
  }
}

test "a Turkish name matches in Turkish capitals and in English ones" {
  expect folded_words(each("İstanbul", "İSTANBUL", "ISTANBUL")) == folded_words("istanbul")
  expect folded_words(each("DİYARBAKIR", "DIYARBAKIR")) == folded_words("Diyarbakır")
}
