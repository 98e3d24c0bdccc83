// Finds the words that an entity's positions pick out.
import ./line { Line }
import ./positions { Unit }
import ./records { Given, PastedLine }
import ./span { Span }

pub type Misfit =
  | before_start
  | past_end
  | empty
  | starts_in_word
  | starts_in_space
  | ends_in_word
  | ends_in_space
  | other_text(Text)

pub type Fit = fits(Span) | misfit(Misfit)

pub data Edges { start: Int, end: Int }

// Where each of a line's words starts and ends, in one unit.
pub type Ruler { pub readonly line: Line, pub readonly unit: Unit, words: List<Edges>, length: Int }
  claim @words.size == @line.words.size
  claim every at, edges in @words { edges == edges_of(@line, at, @unit) }
  claim are_in_order(@words, @length)

spec fn are_in_order(words: [Edges], length: Int) -> Bool {
  (every word in words { 0 <= word.start < word.end <= length })
    and (every later in 0..words.size {
      every earlier in 0..later { words[earlier].end <= words[later].start }
    })
}

spec fn edges_of(line: Line, at: Size, unit: Unit) -> Edges {
  Edges {
    start: unit.length_of(line.text[..line.words[at].start]),
    end: unit.length_of(line.text[..line.words[at].end]),
  }
}

pub fn Ruler.new(line: Line, unit: Unit) -> Ruler {
  claim identical(result.line, line) and result.unit == unit

  var words = List<Edges>(), done = 0, end = 0
  for count, word in line.words {
    invariant words.size == count and are_in_order(words, end)
    invariant done == if count == 0 { 0 } else { line.words[count - 1].end }
    invariant end == unit.length_of(line.text[..done])

    proof lengths_add_up(line.text, done, word.start, unit)
    proof lengths_add_up(line.text, word.start, word.end, unit)
    start = end + unit.length_of(line.text[done..word.start])
    end = start + unit.length_of(line.text[word.start..word.end])
    done = word.end
    words.push(Edges { start, end })
  }

  Ruler { line, unit, words, length: end + unit.length_of(line.text[done..]) }
}

proof fn lengths_add_up(text: Str, from: Int, to: Int, unit: Unit) {
  require from <= to, text.is_boundary(from), text.is_boundary(to)
  claim unit.length_of(text[..to]) == unit.length_of(text[..from]) + unit.length_of(text[from..to])
  claim if from < to { unit.length_of(text[from..to]) > 0 }

  utf16_join(text[..from], text[from..to])
}

// Whether the entity's positions are those of exactly these words, and so is its text if it has
// one.
pub spec fn is_placed_at(given: Given, span: Span, line: Line, unit: Unit) -> Bool {
  span.to <= line.words.size
    and given.start == edges_of(line, span.from, unit).start
    and given.end == edges_of(line, span.to - 1, unit).end
    and (given.text is none or given.text == line.phrase(span))
}

pub fn Ruler.fit(self, given: Given) -> Fit {
  // An entity is never moved, and is never turned away if it fits.
  claim if result is :fits(span) { is_placed_at(given, span, @line, @unit) }
  claim every span: Span {
    if is_placed_at(given, span, @line, @unit) { result == :fits(span) }
  }

  if given.start < 0 { return :misfit(:before_start) }
  if given.end > @length { return :misfit(:past_end) }
  if given.end <= given.start { return :misfit(:empty) }
  first = @words.find_where(word => word.start == given.start)
    else return :misfit(if @cuts_word(given.start) { :starts_in_word } else { :starts_in_space })
  last = @words.find_where(word => word.end == given.end)
    else return :misfit(if @cuts_word(given.end) { :ends_in_word } else { :ends_in_space })

  span = Span { from: first, to: last + 1 }
  phrase = @line.phrase(span)
  if given.text is some(own) and own != phrase { :misfit(:other_text(phrase)) } else { :fits(span) }
}

fn Ruler.cuts_word(self, position: Int) -> Bool {
  @words.any(word => word.start < position < word.end)
}

// The unit in which most entities fit. A tie goes to the earliest in Unit's table.
pub fn likeliest_unit(lines: [PastedLine]) -> Unit {
  var counts = Unit.all.map(_ => 0)
  for pasted in lines {
    entities = pasted.entities()
    if entities.is_empty() { continue }
    line = Line(pasted.text() else continue)
    for at, unit in Unit.all {
      ruler = Ruler(line, unit)
      counts[at] += entities.count(it => it is some(given) and ruler.fit(given) is :fits(_))
    }
  }

  Unit.all.min_by(unit => -counts[Int(unit)]) else panic("there are three units")
}
