// Lists each line of a paste that's refused, and each entity that's left out, with the reason.
import fields
import extra/data_table
import ../rules/fitting { Misfit }
import ../rules/intake { Placed, Reason }
import ../rules/preview { Omission, Preview }
import ../rules/records { Refusal }
import ../rules/sentence { Obstacle }
import ../rules/sentence_text { limit_wording }
import ../state/importing

data Entry { id: Text, line: Int, what: Text, reason: Text }
Entry is fields.Fields

pub view LeftOut() {
  live columns = [
    data_table.column("line", "Line", width: 80, numeric: true),
    data_table.column("what", "Not brought in", sortable: false, also_shows: ["reason"]),
  ]
  live entries = importing.preview.omissions.map(it => entry_for(it, importing.preview))
  live table = data_table.table(@entries, entry => entry.id, @columns)
  live is_long = @table.page_count > 1 or @table.shown_query.with_sort("") != data_table.Query {}

  if @entries.is_empty() { return }
  <section class="stack">
    // Enter would otherwise add the paste.
    if @is_long {
      <data_table.Search
        table={@table}
        label="Find a line or a reason"
        on.keydown.enter.prevent={}
      />
    }
    <data_table.Table
      table={@table}
      label="Not brought in"
      class="left-out"
      cards={false}
      tabindex="0"
    >
      view cell(entry, field) {
        if field == "line" {
          "{entry.line}"
        } else {
          <span class="what">{entry.what}</span> " " <span class="reason">{entry.reason}</span>
        }
      }
    </data_table.Table>
    if @is_long { <data_table.Footer table={@table}/> }
  </section>
}

fn entry_for(omission: Omission, preview: Preview) -> Entry {
  line = omission.line_number
  match omission.what {
    :line(why) => {
      what = if why.is_bad_record() { "Record refused:" } else { "Line refused:" }
      Entry { id: "{line}", line, what, reason: refusal_text(why) }
    }
    :entity(nth, entity, why) => {
      what = match entity {
        some(given) => "{given.label}, {given.start} to {given.end}:"
        none => "Entity {nth + 1}:"
      }

      Entry { id: "{line}.{nth}", line, what, reason: reason_text(why, preview) }
    }
  }
}

table refusal_text(why: Refusal) -> Text {
  :not_json    => "It isn’t valid JSON."
  :no_text     => "Its “text” is missing or malformed."
  :no_list     => "Its “entities” isn’t one list."
  :no_words    => "Its text has no words."
  :line_ending => "Its text has a line ending."
  :record_list => "It’s a list of records. Put one record on each line."
  :too_long    => "It’s too long. A sentence can have {limit_wording}."
}

fn reason_text(why: Reason, preview: Preview) -> Text {
  match why {
    :malformed =>
      "It needs whole numbers for “start” and “end”, and text for “label” and any “text”."
    :misfit(misfit) => misfit_text(misfit)
    :unnamed(:not_wanted) => "You chose to leave this name out."
    :unnamed(:not_allowed) => "A label can’t have this name."
    :unnamed(:no_key) => "No key is left for a new label."
    :blocked(placed, obstacle) => obstacle_text(placed, obstacle, preview)
  }
}

fn misfit_text(misfit: Misfit) -> Text {
  match misfit {
    :before_start => "It starts before the text does."
    :past_end => "It runs past the end of the text."
    :empty => "It doesn’t end after it starts."
    :starts_in_word => "It starts inside a word."
    :starts_in_space => "It doesn’t start at the start of a word."
    :ends_in_word => "It ends inside a word."
    :ends_in_space => "It doesn’t end at the end of a word."
    :other_text(phrase) => "It picks out “{phrase}”, which isn’t its own text."
  }
}

fn obstacle_text(placed: Placed, obstacle: Obstacle, preview: Preview) -> Text {
  line = preview.line_of(placed)
  quoted = "“{line.phrase(placed.mark.span)}”"
  match obstacle {
    :overlap(other) => "{quoted} would partly overlap “{line.phrase(other.span)}”."
    :other_label(id) => "{quoted} has another label, {preview.labels().get(id).name}."
    :declined => "You declined {quoted} here."
    :on_purpose(span) => "“{line.phrase(span)}” is unlabelled here on purpose."
  }
}
