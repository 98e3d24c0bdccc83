// Lays out the brackets that are drawn under a sentence's words.
import ./sentence { Mark }

// Lane 0 is nearest to the words, and a phrase is drawn below those inside it.
pub data Bracket { mark: Mark, is_proposal: Bool, lane: Size }

// The brackets are in reading order.
pub fn lay_out(marks: [Mark], proposals: [Mark]) -> List<Bracket> {
  var brackets = List<Bracket>()
  for mark in (marks + proposals).sorted_by(it => it.span.length()) {
    inner_lanes = brackets.filter(inner => mark.span.contains(inner.mark.span)).map(it => it.lane)
    lane = (inner_lanes.max() else -1) + 1
    brackets.push(Bracket { mark, is_proposal: proposals.has(mark), lane })
  }

  brackets.sorted_by(bracket => bracket.mark.span.order())
}
