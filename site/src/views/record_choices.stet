// What Add sentences asks about a paste that has records.
import ../rules/positions { Unit }
import ../state/importing

pub view RecordChoices() {
  <label>
    <input
      type="checkbox"
      checked={importing.marks_read}
      on.change={importing.set_marks_read(checked)}
    />
    "Mark them as read"
  </label>
  <UnitChoice/>
}

// A click on the guess changes nothing that the browser would report, but it's still her choice.
view UnitChoice() {
  <fieldset>
    <legend>"Positions count"</legend>
    <div class="row">
      for unit in Unit.all {
        <label>
          <input
            type="radio"
            name="unit"
            checked={importing.unit == unit}
            on.click={importing.choose_unit(unit)}
          />
          {unit.title}
        </label>
      }
    </div>
    if importing.chosen_unit is none {
      <small class="muted">
        "This is a guess, from where most entities fit, and it can be wrong."
      </small>
    }
  </fieldset>
}
