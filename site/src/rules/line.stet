// A text, exactly as it was pasted, and where its words are.
import unicode
import ./sentence_text { has_words, is_gap }
import ./span { Span }

// `start` and `end` count bytes. Two words are taken to be the same if they're `folded` alike.
pub data Word { start: Size, end: Size, folded: Text }

pub type Line { pub readonly text: Text, pub readonly words: List<Word> }
  claim are_words_of(@text, @words)

// The words are in order, don't overlap, and never cut a character in two.
spec fn are_words_of(text: Str, words: [Word]) -> Bool {
  (every word in words {
    word.start < word.end and text.is_boundary(word.start) and text.is_boundary(word.end)
  })
    and (every later in 0..words.size {
      every earlier in 0..later { words[earlier].end <= words[later].start }
    })
}

pub fn Line.new(text: Str) -> Line {
  claim result.text == text and result.words.size <= text.size

  var words = List<Word>(), at = 0
  while at < text.size {
    invariant are_words_of(text, words) and every it in words { it.end <= at }
    invariant words.size <= at <= text.size

    word = if text.is_boundary(at) { first_word(text[at..]) } else { "" }
    if has_words(word) {
      words.push(Word { start: at, end: at + word.size, folded: fold(word) })
    }

    at += max(word.size, 1)
  }

  Line { text, words }
}

// The text of these words, with whatever spaces lie between them.
pub fn Line.phrase(self, span: Span) -> Str {
  require span.to <= @words.size

  @text[@words[span.from].start..@words[span.to - 1].end]
}

pub fn Line.start_of(self, span: Span) -> Size { @words[span.from].start }

pub fn Line.end_of(self, span: Span) -> Size { @words[span.to - 1].end }

pub fn Line.word(self, at: Size) -> Str {
  require at < @words.size

  @text[@words[at].start..@words[at].end]
}

pub fn Line.has_space_after(self, at: Size) -> Bool {
  at + 1 < @words.size and @words[at].end < @words[at + 1].start
}

// Two phrases have the same key if their words differ only in case, in how an accent was typed, or
// in what can't be seen.
pub fn Line.key(self, span: Span) -> Text {
  @words[span.from..span.to].map(word => word.folded).join(" ")
}

// English pairs I with i, while Turkish pairs I with ı and İ with i, so all four have to be alike.
fn fold(word: Str) -> Text {
  seen = unicode.split_where(word, is_layout_hint).join("")
  unicode.name_key(seen).replace("’", "'").replace("ı", "i").replace("i\u{307}", "i")
}

// Soft hyphens, joiners and the like. Tags are invisible too, but they tell one flag from another.
fn is_layout_hint(c: Char) -> Bool {
  unicode.is_default_ignorable(c) and c is not '\u{e0020}'..='\u{e007f}'
}

// The word that a text begins with, which is empty if it begins with a space. A punctuation mark
// or an emoji is a word by itself, so that it can be left out of a phrase.
fn first_word(text: Str) -> Str {
  claim text.is_boundary(result.size)

  var size = first_glyph(text).size
  if after_elision(text) is some(rest) { return text.first_bytes(text.size - rest.size) }
  if starts_with_letter(text) or is_possessive(text) {
    while continues_word(text[size..]) { size += first_glyph(text[size..]).size }
  }

  text.first_bytes(size)
}

// The first character as a person sees it, such as a letter with its accents, or a whole flag.
fn first_glyph(text: Str) -> Str {
  unicode.split_prefix_where(unicode.first_graphemes(text, 1), c => not is_gap(c)).0
}

// An apostrophe stays inside "O'Brien", but "Ada's" is two words, so that "Ada" can be labelled.
fn continues_word(rest: Str) -> Bool {
  if after_apostrophe(rest) is some(after) {
    return starts_with_letter(after) and not is_possessive(rest)
  }

  starts_with_letter(rest)
}

// Before a keycap or a "ー", "'s" has never been a word, so a saved phrase may have an edge in it.
fn is_possessive(text: Str) -> Bool {
  after = after_apostrophe(text) else return false
  first_glyph(after) is "s" | "S"
    and not starts_with_letter(after[1..])
    and not starts_with_lettered_emoji(after[1..])
    and unicode.split_prefix_where(after[1..], is_shared_japanese_letter).0.is_empty()
}

// The "d'" of "d'Orsay" is a word too, so that "Orsay" can be labelled. Phrases are matched word by
// word, so "L'Oréal" has to be split just as "l'oréal" is, and "d's" just as "Vitamin D's" is.
fn after_elision(text: Str) -> Str? {
  var rest = text
  if rest.next_char() is not some('d' | 'D' | 'l' | 'L') { return none }
  after = try after_apostrophe(rest)
  if continues_word(rest) { after } else { none }
}

// An apostrophe doesn't count if it carries an accent, from which it would be cut.
fn after_apostrophe(text: Str) -> Str? {
  after = try (text.strip_prefix("'") else text.strip_prefix("’"))
  if first_glyph(text) is "'" | "’" { after } else { none }
}

fn starts_with_letter(text: Str) -> Bool {
  var rest = text
  c = rest.next_char() else return false
  if starts_with_lettered_emoji(text) { return false }
  c == soft_hyphen or (unicode.is_word_char(c) and not is_written_without_spaces(c))
}

// A few emoji begin with a digit or a letter, such as 1️⃣ and ℹ️.
fn starts_with_lettered_emoji(text: Str) -> Bool {
  var rest = text
  rest.next_char() is some('0'..='9' | 'ℹ')
    and (rest.starts_with("\u{fe0f}") or rest.starts_with("\u{20e3}"))
}

const soft_hyphen: Char = '\u{ad}'

// Finding the words of these scripts takes a dictionary, so each character stands as a word.
fn is_written_without_spaces(c: Char) -> Bool {
  unicode.script(c) is :han | :hiragana | :katakana | :thai | :lao | :khmer | :myanmar
    or is_shared_japanese_letter(c)
}

// Unicode gives these to no one script. The commonest is the long vowel, as in "ソニー".
fn is_shared_japanese_letter(c: Char) -> Bool {
  c is 'ー' | 'ｰ' | 'ﾞ' | 'ﾟ' | '〆' | '〼' | '〱'..='〵'
}
