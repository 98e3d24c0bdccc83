// Lays out the brackets that are drawn under a sentence's words.
import ./sentence { Mark }
import ./span { Span }

// Lane 0 is nearest to the words, and a phrase is drawn below those inside it.
pub data Bracket { mark: Mark, is_proposal: Bool, lane: Size }

// The brackets are in reading order.
pub fn lay_out(marks: [Mark], proposals: [Mark]) -> List<Bracket> {
  var brackets = List<Bracket>()
  for mark in (marks + proposals).sorted_by(it => it.span.length()) {
    inner_lanes = brackets.filter(inner => mark.span.contains(inner.mark.span)).map(it => it.lane)
    lane = (inner_lanes.max() else -1) + 1
    brackets.push(Bracket { mark, is_proposal: proposals.has(mark), lane })
  }

  brackets.sorted_by(bracket => bracket.mark.span.order())
}

// A part of one line on the screen, in pixels. `start` and `end` are measured from the side where
// the sentence begins, and `bottom` tells one line from another.
pub data Strip { bottom: F64, start: F64, end: F64 }

// A word has several of these if it's broken across lines, or has letters of both directions.
pub data WordStrip { word: Size, strip: Strip }

// A bracket breaks wherever a new line or another word comes between its own words. `drawn` goes
// along each line in turn, from where the sentence begins.
pub fn pieces_under(span: Span, drawn: [WordStrip]) -> List<Strip> {
  var pieces = List<Strip>(), follows_own_word = false
  for it in drawn {
    if span.has(it.word) {
      if follows_own_word and pieces.last()?.bottom == it.strip.bottom {
        pieces[pieces.size - 1].end = it.strip.end
      } else {
        pieces.push(it.strip)
      }
    }

    follows_own_word = span.has(it.word)
  }

  pieces
}

fn Strip.width(self) -> F64 { @end - @start }

const name_gap = 4.0

// For each name that has no piece with room, the word at its bracket's end and how much to widen
// that. Widening an inner phrase widens those around it, so they wait to be measured again.
pub fn room_to_add(
  name_widths: Map<Span, F64>,
  drawn: [WordStrip],
  line_width: F64,
) -> Map<Size, F64> {
  var cramped = Map<Span, (Size, F64)>()
  for span, name_width in name_widths {
    wanted = min(name_width, line_width - name_gap)
    pieces = pieces_under(span, drawn)
    if pieces.any(piece => piece.width() >= wanted) { continue }
    end = drawn.last_where(it => span.has(it.word)) else continue
    cramped[span] = (end.word, wanted + name_gap - pieces[pieces.size - 1].width())
  }

  var room = Map<Size, F64>()
  for span, (word, lacking) in cramped {
    if not cramped.any((inner, _) => span.surrounds(inner)) { room[word] = lacking }
  }

  room
}

// A name goes under the first piece that has room for it, or else the widest, and stays on the
// line.
pub fn place_name(pieces: [Strip], name_width: F64, line_width: F64) -> Strip? {
  piece = try pieces.min_by(it => max(name_width - it.width(), 0.0))
  start = min(piece.start, line_width - name_width)
  Strip { bottom: piece.bottom, start, end: start + name_width }
}
