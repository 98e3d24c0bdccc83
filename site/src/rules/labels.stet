// The labels that the analyst has defined, each with the key that applies it.
import unicode

pub const max_name_length = 24
pub const color_count = 8

pub type LabelId = Int
pub type Color = Int where 1 <= it <= color_count

// The page's own shortcuts use no plain letter or digit, so a label can have any of them.
pub type LabelKey = Text where it.size == 1 and it[0] is 'a'..='z' | '0'..='9'

// A name has nothing in it that could break a line of tags.
pub type LabelName = Text
  where 1 <= it.char_count() <= max_name_length and it.char_list().all(is_name_char)

fn is_name_char(c: Char) -> Bool { unicode.is_word_char(c) or c is ' ' | '-' | '_' }

pub data Label { key id: LabelId, name: LabelName, shortcut: LabelKey, color: Color }

pub type Clash = name_taken(by: Text) | key_taken(by: Text)

// How the label is written in a tag such as B-Job_title.
pub fn Label.tag(self) -> Text { tag_of(@name) }

pub fn tag_of(name: Str) -> Text { name.replace(" ", "_") }

pub type Labels { pub readonly all: List<Label> }
  // No key stands for two labels, and no two labels have the same tag in an export.
  claim every i, a in @all {
    every j, b in @all {
      i == j or (a.id != b.id and a.shortcut != b.shortcut and a.tag() != b.tag())
    }
  }

pub fn Labels.new() -> Labels { Labels { all: [] } }

pub fn Labels.has(self, id: LabelId) -> Bool { @all.any(label => label.id == id) }

pub fn Labels.get(self, id: LabelId) -> Label {
  claim result.id == id and @all.has(result)

  @all.first_where(label => label.id == id) else panic("no label has this id")
}

pub fn Labels.unused_id(self) -> LabelId {
  claim not @has(result)

  var id = 1
  while @has(id) { id += 1 }
  id
}

pub fn Labels.rarest_color(self) -> Color {
  colors = List.filled_by(color_count, at => Color(at + 1))
  colors.min_by(color => @all.count(label => label.color == color)) else 1
}

// The first letter of the name that no label has as its key, or else any key that's free.
pub fn Labels.free_key_for(self, name: Str) -> LabelKey? {
  for c in "{name.lower_ascii()}1234567890abcdefghijklmnopqrstuvwxyz".char_list() {
    key = LabelKey.of("{c}") else continue
    if not @all.any(label => label.shortcut == key) { return key }
  }

  none
}

// Adds a label, or replaces the one that has its id.
pub fn Labels.put(edit self, label: Label) {
  claim if fails { identical(self, old self) } else { @all.has(label) }
  claim every kept in old @all { @has(kept.id) }
  claim every kept in old @all { kept.id == label.id or @all.has(kept) }
  claim every it in @all { it == label or (old @all).has(it) }
  claim fails == any other in old @all {
    other.id != label.id and (other.tag() == label.tag() or other.shortcut == label.shortcut)
  }

  if @all.first_where(other => other.id != label.id and other.tag() == label.tag()) is some(other) {
    fail Clash.name_taken(other.name)
  }

  if @all.first_where(other => other.id != label.id and other.shortcut == label.shortcut)
      is some(other) {
    fail Clash.key_taken(other.name)
  }

  if @all.find_where(other => other.id == label.id) is some(at) {
    @all[at] = label
  } else {
    @all.push(label)
  }
}

pub fn Labels.remove(edit self, id: LabelId) {
  claim not @has(id)
  claim every kept in old @all { kept.id == id or @all.has(kept) }
  claim every it in @all { (old @all).has(it) }

  if @all.find_where(label => label.id == id) is some(at) { @all.remove(at) }
}
