// Each place where a phrase occurs, lined up in its context and grouped by how it was treated.
import ../rules/phrase { Group, Occurrence, Phrase, Treatment }
import ../state/editor
import ../state/review
import ../state/screens
import ../state/workspace
import ./excerpt { Excerpt }

const rows_at_first = 5

pub view Concordance(phrase: Phrase) {
  for group in phrase.groups() key (group.treatment, group.is_on_purpose) {
    <section class="group">
      <header class="row">
        <TreatmentBadge treatment={group.treatment}/>
        <span class="count muted">
          {group.occurrences.size.with_noun("time", "times")}
          if group.is_on_purpose { ", on purpose" }
        </span>
        <Choices phrase={phrase} group={group}/>
      </header>
      <Contexts occurrences={group.occurrences}/>
    </section>
  }
}

pub fn describe(treatment: Treatment) -> Text {
  match treatment {
    :labelled(id) => workspace.project.labels.get(id).name
    :proposed(id) => "Proposed as {workspace.project.labels.get(id).name}"
    :other_edges => "Partly labelled"
    :unlabelled => "No label"
  }
}

view TreatmentBadge(treatment: Treatment) {
  color = if treatment is :labelled(id) | :proposed(id) {
    workspace.project.labels.get(id).color
  } else {
    0
  }

  <span class="treatment ink-{color}" class.proposed={treatment is :proposed(_)}>
    {describe(treatment)}
  </span>
}

view Choices(phrase: Phrase, group: Group) {
  about = "{phrase.text}, {describe(group.treatment)}"

  <span class="row end choices">
    if group.treatment is :proposed(_) {
      <Choice
        title="Accept {group.occurrences.size}"
        about={about}
        on.choose={review.accept(group)}
      />
    } else if group.is_on_purpose {
      <Choice title="Compare again" about={about} on.choose={review.set_on_purpose(group, false)}/>
    } else if phrase.is_inconsistent() {
      if group.treatment is :labelled(id) {
        <Choice title="Use everywhere" about={about} on.choose={review.treat_alike(phrase, id)}/>
      } else if group.treatment is :unlabelled {
        <Choice
          title="Remove everywhere"
          about={about}
          on.choose={review.treat_alike(phrase, none)}
        />
      }
      <Choice title="On purpose" about={about} on.choose={review.set_on_purpose(group, true)}/>
    }
  </span>
}

view Choice(title: Str, about: Str, on.choose) {
  <button
    class="small"
    aria-label="{title}: {about}"
    on.click={
      screens.focus_sentence()
      on.choose()
    }
  >
    {title}
  </button>
}

view Contexts(occurrences: [Occurrence]) {
  var shows_all = false

  shown = if @shows_all { occurrences } else { occurrences.first_items(rows_at_first) }

  <ul>
    for it in shown key (it.sentence, it.span.from) { <Context occurrence={it}/> }
  </ul>
  if shown.size < occurrences.size {
    <button class="link more" on.click={@shows_all = true}>"Show all {occurrences.size}"</button>
  }
}

view Context(occurrence: Occurrence) {
  span = occurrence.span
  sentence = workspace.project.sentences[occurrence.sentence].value
  is_open = screens.current == :label
    and (editor.sentence_index, editor.selected) == (occurrence.sentence, span)

  <li>
    <button
      class="plain context"
      aria-current={is_open}
      on.click={screens.show_occurrence(occurrence)}
    >
      <span class="place">"{occurrence.sentence + 1}"</span>
      <span class="line" dir="auto">
        <span class="before">
          <span><Excerpt sentence={sentence} from={0} to={span.from}/></span>
        </span>
        <strong><Excerpt sentence={sentence} from={span.from} to={span.to}/></strong>
        <span class="after">
          <Excerpt sentence={sentence} from={span.to} to={sentence.line.words.size}/>
        </span>
      </span>
    </button>
  </li>
}
