// What Add sentences asks about a paste that has records or refused lines, and what would come of
// it.
import ../rules/positions { Unit }
import ../state/importing
import ./left_out { LeftOut }
import ./name_choices { NameChoices }

pub view RecordChoices() {
  if importing.preview.has_records {
    <label>
      <input
        type="checkbox"
        checked={importing.marks_read}
        on.change={importing.set_marks_read(checked)}
      />
      "Mark them as read"
    </label>
    <UnitChoice/>
  }
  <Counts/>
  if not importing.others.is_empty() { <NameChoices/> }
  <LeftOut/>
}

// A click on the guess changes nothing that the browser would report, but it's still her choice.
view UnitChoice() {
  <fieldset>
    <legend>"Positions count"</legend>
    <div class="row">
      for unit in Unit.all {
        <label>
          <input
            type="radio"
            name="unit"
            checked={importing.unit == unit}
            on.click={importing.choose_unit(unit)}
          />
          {unit.title}
        </label>
      }
    </div>
    if importing.chosen_unit is none {
      <small class="muted">
        "This is a guess, from where most entities fit, and it can be wrong."
      </small>
    }
  </fieldset>
}

view Counts() {
  (counts, refused) = (importing.preview.counts, importing.preview.refusals())
  noun = if refused.all(why => why.is_bad_record()) { "record" } else { "line" }

  <div role="status">
    <ul class="counts">
      <Count count={counts.new_sentences} one="new sentence" many="new sentences"/>
      if importing.preview.has_records {
        <Count
          count={counts.gaining}
          one="of your sentences gains labels"
          many="of your sentences gain labels"
        />
        <Count count={counts.taken} one="entity taken" many="entities taken"/>
        <Count count={counts.already_there} one="already there" many="already there"/>
        <Count count={counts.left_out} one="left out" many="left out"/>
      }
      if not refused.is_empty() {
        <Count count={refused.size} one="{noun} refused" many="{noun}s refused"/>
      }
    </ul>
  </div>
}

view Count(count: Int, one: Str, many: Str) {
  <li><strong>{count.with_commas()}</strong>" {if count == 1 { one } else { many }}"</li>
}
