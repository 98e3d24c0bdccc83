// The project that a first visit opens. It's partly labelled, with a few slips for the page to
// find.
import ./labels { Label, LabelId }
import ./line { Line }
import ./project { Project }
import ./sentence { Mark }
import ./span { Span }

const person = 1
const place = 2
const product = 3

const sample_labels: List<Label> = [
  Label { id: person, name: "Person", shortcut: "1", color: 1 },
  Label { id: place, name: "Place", shortcut: "2", color: 2 },
  Label { id: product, name: "Product", shortcut: "3", color: 3 },
]

const labelled: List<(Text, List<(Text, LabelId)>)> = [
  (
    "Zoë Martín opened a second bakery in São Paulo.",
    [("Zoë Martín", person), ("São Paulo", place)],
  ),
  (
    "I read the New York Times on my Kindle.",
    [("New York Times", product), ("New York", place), ("Kindle", product)],
  ),
  ("Cheap flights ✈️ from New York to Jordan", [("New York", place), ("Jordan", place)]),
  ("Does the Pixel 9 Pro ship to São Paulo?", [("Pixel 9 Pro", product), ("São Paulo", place)]),
  ("Jordan left his Kindle on the train to Kraków.", [("Jordan", person), ("Kraków", place)]),
  ("Where to repair a Pixel 9 near São Paulo 🇧🇷", [("Pixel 9", product), ("São Paulo", person)]),
]

const unread: List<Text> = [
  "Zoë Martín told the New York Times that her Pixel 9 Pro survived a storm 🌧️ in São Paulo.",
  "Chloé Dubois swapped her Pixel 9 for a Fairphone in Kraków.",
  "kindle cases, same-day delivery, new york",
  "Is Chloé Dubois still speaking in Reykjavík on Friday?",
  "👩‍🚀 Mae Jemison’s memoir is out on Kindle today.",
  "Seán O'Brien filmed all of Reykjavík with a Fairphone.",
  "Ask Zoë Martín whether Jordan is too hot in July ☀️",
  "Mae Jemison and Seán O'Brien will meet in 東京 next spring.",
]

pub fn sample_project() -> Project {
  var project = Project()
  for label in sample_labels {
    project.put_label(label) catch _ { panic("the sample's labels clash") }
  }

  for at, (text, phrases) in labelled {
    project.add_sentence(text)
    project.decide(at, :set_read(true))
    for (phrase, label) in phrases {
      project.decide(at, :mark(Mark { span: span_of(phrase, Line(text)), label }))
    }
  }

  for text in unread { project.add_sentence(text) }
  project
}

// Whether a project has just the sample's sentences, however they've been labelled since.
pub fn has_sample_sentences(project: Project) -> Bool {
  project.sentences.map(it => it.line.text) == labelled.map(it => it.0) + unread
}

fn span_of(phrase: Str, line: Line) -> Span {
  length = Line(phrase).words.size
  for from in 0..=(line.words.size - length) {
    span = Span { from, to: from + length }
    if line.phrase(span) == phrase { return span }
  }

  panic("a sample phrase isn't in its sentence")
}
