// What a sentence may hold: at least one word, not too many, and no line ending.
import unicode
import ./line { Line }

// A much longer sentence freezes the page. Work that was saved before this limit may exceed it.
pub const max_words = 2000

// How the page tells her of it.
pub const limit_wording = "at most {max_words.with_commas()} words, counting punctuation"

// Every word has a byte, so a short text's words needn't be found, which keeps typing quick.
pub fn is_too_long(text: Str) -> Bool {
  text.size > max_words and Line(text).words.size > max_words
}

pub fn has_words(text: Str) -> Bool {
  claim if result { not text.is_empty() }

  not unicode.trim_where(text, c => is_gap(c) or unicode.is_default_ignorable(c)).is_empty()
}

pub fn ends_line(c: Char) -> Bool { c is '\n' | '\r' | '\u{2028}' | '\u{2029}' }

pub fn has_line_ending(text: Str) -> Bool { text.char_list().any(ends_line) }

// A space of any kind, or a control character. No word has one.
pub fn is_gap(c: Char) -> Bool {
  c is '\u{200b}' | '\u{feff}' or unicode.category(c).label is "Zs" | "Zl" | "Zp" | "Cc"
}

pub fn trimmed(text: Str) -> Str { unicode.trim_where(text, is_gap) }
