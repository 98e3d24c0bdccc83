import ./labels { Label, LabelId }
import ./project { Project }
import ./sentence { Mark }
import ./span { Span }

pub const person = 1
pub const place = 2
pub const product = 3

pub fn words(from: Size, to: Size) -> Span { Span { from, to } }

pub fn mark(from: Size, to: Size, label: LabelId) -> Mark { Mark { span: words(from, to), label } }

// A project with three labels, and these sentences, all unread.
pub fn project_of(texts: [Str]) -> Project {
  var project = Project()
  for label in [
    Label { id: person, name: "Person", shortcut: "p", color: 1 },
    Label { id: place, name: "Place", shortcut: "l", color: 2 },
    Label { id: product, name: "Product", shortcut: "r", color: 3 },
  ] {
    project.put_label(label) catch _ { panic("the labels clash") }
  }

  for text in texts { project.add_sentence(text) }
  project
}
