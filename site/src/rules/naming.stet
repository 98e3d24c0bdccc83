// Which label each name in a paste stands for.
import unicode
import ./labels { Label, LabelName, Labels, tag_of }
import ./records { PastedLine }

pub type Choice = new_label | own(Label) | leave_out

// A name that none of her labels has, as it was first written.
pub data OtherName { name: Text, choice: Choice }

pub type Unnamed = not_wanted | not_allowed | no_key

// The label is one of the project's, or else one that would have to be made.
pub type Meaning = label(Label) | left_out(Unnamed)

// These are found by their tags, as are her choices, so that a space and an underscore are alike.
pub fn other_names(
  lines: [PastedLine],
  labels: Labels,
  chosen: Map<Text, Choice>,
) -> Map<Text, OtherName> {
  own_tags = Set.of(labels.all.map(label => label.tag()))
  var others = Map<Text, OtherName>()
  for line in lines {
    for entity in line.entities() {
      name = (entity else continue).label
      tag = tag_of(name)
      if own_tags.has(tag) or others.has(tag) { continue }
      others[tag] = OtherName {
        name,
        choice: still_standing(chosen.get(tag) else :new_label, labels),
      }
    }
  }

  others
}

// A choice lapses if its label is deleted or renamed, since the id may by then be another label's.
fn still_standing(choice: Choice, labels: Labels) -> Choice {
  :own(wanted) = choice else return choice
  label = labels.all.first_where(it => it.id == wanted.id and it.name == wanted.name)
    else return :new_label
  :own(label)
}

// `labels` has hers, and those that have been made for the paste so far. So a name holds no key
// until one of its entities is taken.
pub fn meaning_of(name: Str, others: Map<Text, OtherName>, labels: Labels) -> Meaning {
  tag = tag_of(name)
  if labels.all.first_where(label => label.tag() == tag) is some(label) { return :label(label) }
  other = others.get(tag) else panic("this name isn't in the paste")
  match other.choice {
    :own(label) => :label(label)
    :leave_out => :left_out(:not_wanted)
    :new_label => new_label(other.name, labels)
  }
}

fn new_label(given: Str, labels: Labels) -> Meaning {
  name = allowed_name(given) else return :left_out(:not_allowed)
  shortcut = labels.free_key_for(name) else return :left_out(:no_key)
  :label(Label { id: labels.unused_id(), name, shortcut, color: labels.rarest_color() })
}

// Edit labels never makes a name with a space at either end, which would pass for another.
pub fn allowed_name(given: Str) -> LabelName? {
  if unicode.trim(given) == given { LabelName.of(given) } else { none }
}
