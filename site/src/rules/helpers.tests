import ./labels { LabelId }
import ./sentence { Mark }
import ./span { Span }

pub const person = 1
pub const place = 2
pub const product = 3

pub fn words(from: Size, to: Size) -> Span { Span { from, to } }

pub fn mark(from: Size, to: Size, label: LabelId) -> Mark { Mark { span: words(from, to), label } }
