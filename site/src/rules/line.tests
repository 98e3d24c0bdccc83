import ./helpers { Small, texts_of }

fn words_of(text: Str) -> List<Text> {
  line = Line(text)
  List.filled_by(line.words.size, at => "{line.word(at)}")
}

test "punctuation is apart from the words around it" {
  expect words_of(" (New  York), Jean-Luc!")
    == ["(", "New", "York", ")", ",", "Jean", "-", "Luc", "!"]
  expect words_of(" \t\u{a0}\u{200b}").is_empty()
}

test "an apostrophe splits a word only where a name may end or begin" {
  expect words_of("O'Shea's 'shop' didn’t") == ["O'Shea", "'s", "'", "shop", "'", "didn’t"]
  expect words_of("d'Orsay D'Arcy James’") == ["d'", "Orsay", "D'", "Arcy", "James", "’"]
  expect words_of("Vitamin D's 'plan D'") == ["Vitamin", "D", "'s", "'", "plan", "D", "'"]
}

test "accents and emoji are never cut apart" {
  expect words_of("Zoe\u{308}’s café") == ["Zoe\u{308}", "’s", "café"]
  expect words_of("👩‍👩‍👧Rio🇧🇷🇵🇹👍🏽") == ["👩‍👩‍👧", "Rio", "🇧🇷", "🇵🇹", "👍🏽"]
}

test "a script without spaces can be labelled by the character" {
  expect words_of("東京でiPhoneを") == ["東", "京", "で", "iPhone", "を"]
  expect words_of("ソニーXperia") == ["ソ", "ニ", "ー", "Xperia"]
}

test "a key ignores case, spacing and how an accent was typed, but not the accent" {
  both = Span { from: 0, to: 2 }
  expect Line("São Paulo").key(both) == Line("SA\u{303}O \u{a0}paulo").key(both)
  expect Line("São Paulo").key(both) != Line("Sao Paulo").key(both)
  expect Line("Ada’s").key(both) == Line("Ada's").key(both)
}

fn without_invisibles(text: Str) -> List<Char> {
  text.char_list().filter(c => not unicode.is_default_ignorable(c))
}

test "the words hold everything that can be seen, and no spaces" (text: Text) {
  joined = words_of(text).join("")
  expect without_invisibles(joined) == without_invisibles(text).filter(c => not is_gap(c))
  expect not joined.char_list().any(is_gap)
  expect has_words(text) == not joined.is_empty()
}

fn folded_words(text: Str) -> List<Text> { Line(text).words.map(word => word.folded) }

test "case never changes where words end, or what they match" {
  for text in texts_of(["d", "l", "s", "é", "'", "’", " "], 4) {
    expect (text, folded_words(unicode.upper(text))) == (text, folded_words(text))
  }
}

test "every letter matches its other cases" {
  for code in Set.of(unicode.case_pairs() + [0x130, 0x131]) {
    text = "a{Char(code)}a"
    expect (text, folded_words(unicode.upper(text))) == (text, folded_words(text))
    expect (text, folded_words(unicode.lower(text))) == (text, folded_words(text))
  }
}

test "a Turkish name matches in Turkish capitals and in English ones" {
  expect folded_words(each("İstanbul", "İSTANBUL", "ISTANBUL")) == folded_words("istanbul")
  expect folded_words(each("DİYARBAKIR", "DIYARBAKIR")) == folded_words("Diyarbakır")
}

table Letter      | text: Str {
  d               | "d"
  capital_l       | "L"
  s               | "s"
  composed        | "é"
  hangul_in_parts | "\u{1112}\u{1161}\u{11ab}"
  conjunct        | "क्षि"
  thai            | "น้ำ"
  kana            | "か\u{3099}"
}

table Figure     | text: Str {
  woman          | "👩"
  with_skin_tone | "🧑🏽"
  heart          | "❤\u{fe0f}"
}

table Sign    | text: Str {
  flag        | "🇧🇷"
  tagged_flag | "🏴\u{e0067}\u{e0062}\u{e0073}\u{e0063}\u{e0074}\u{e007f}"
  keycap      | "1\u{fe0f}\u{20e3}"
  bare_keycap | "2\u{20e3}"
  information | "ℹ\u{fe0f}"
}

table Separator    | text: Str {
  space            | " "
  apostrophe       | "'"
  curly_apostrophe | "’"
  hyphen           | "-"
}

// What a person sees as one character. A text that's built from these has known edges, so the test
// needn't ask the library that the code asks.
type Glyph =
  | letter(Letter, accents: Small)
  | joined(Figure, [Figure?; 3])
  | sign(Sign)
  | separator(Separator)

fn Glyph.text(self) -> Text {
  match self {
    :letter(letter, accents) => letter.text + "\u{308}".repeat(accents)
    :joined(first, others) =>
      first.text + others.filter_map(it => it).map(it => "\u{200d}{it.text}").join("")
    :sign(sign) => sign.text
    :separator(separator) => separator.text
  }
}

test "no word cuts a letter from its accents, and each emoji is one word" (glyphs: List<Glyph>) {
  line = Line(glyphs.map(glyph => glyph.text()).join(""))
  var start = 0
  for glyph in glyphs {
    end = start + glyph.text().size
    if glyph != :separator(:space) {
      expect line.words.any(word => word.start <= start and end <= word.end)
    }

    if glyph is :joined(_, _) | :sign(_) {
      expect line.words.any(word => word.start == start and word.end == end)
    }

    start = end
  }
}

test "even stray accents and joiners are only cut from a space" {
  for text in texts_of(["d", "s", "'", " ", "\u{301}", "\u{200d}", "👩", "🇧"], 4) {
    for word in Line(text).words {
      expect (text, unicode.grapheme_start(text, word.end)) == (text, word.end)
      expect unicode.grapheme_start(text, word.start) == word.start or text[word.start - 1] == ' '
    }
  }
}

test "no character that can't be seen is a word, or changes what a word matches" {
  for code in 0..0x20000 {
    c = Char.of(code) else continue
    if not unicode.is_default_ignorable(c) { continue }
    expect (code, folded_words("{c}New{c} {c} York{c} ❤{c}")) == (code, folded_words("New York ❤"))
    expect not has_words("{c} {c}")
  }
}

test "flags that differ only in their tags are different words" {
  wales = "🏴\u{e0067}\u{e0062}\u{e0077}\u{e006c}\u{e0073}\u{e007f}"
  expect folded_words(wales) != folded_words(Sign.tagged_flag.text)
}

table UnspacedBlock | first: Int | last: Int {
  thai_and_lao      | 0x0e00     | 0x0eff
  myanmar           | 0x1000     | 0x109f
  khmer             | 0x1780     | 0x17ff
  signs_and_kana    | 0x3000     | 0x30ff
  han               | 0x4e00     | 0x9fff
  narrow_kana       | 0xff66     | 0xff9f
}

test "no letter of a script without spaces joins the word after it" {
  for block in UnspacedBlock.all {
    for code in block.first..=block.last {
      c = Char(code)
      if unicode.is_letter(c) { expect words_of("{c}a") == ["{c}", "a"] }
    }
  }
}
