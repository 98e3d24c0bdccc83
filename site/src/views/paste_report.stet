// What Add sentences shows under a paste that has records or refused lines.
import ../state/importing
import ./left_out { LeftOut }
import ./name_choices { NameChoices }
import ./record_choices { RecordChoices }

pub view PasteReport() {
  if importing.preview.has_records { <RecordChoices/> }
  <Counts/>
  if not importing.others.is_empty() { <NameChoices/> }
  <LeftOut/>
}

view Counts() {
  (counts, refused) = (importing.preview.counts, importing.preview.refusals())
  noun = if refused.all(why => why.is_bad_record()) { "record" } else { "line" }

  <div role="status">
    <ul class="counts">
      <Count count={counts.new_sentences} one="new sentence" many="new sentences"/>
      if importing.preview.has_records {
        <Count
          count={counts.gaining}
          one="of your sentences gains labels"
          many="of your sentences gain labels"
        />
        <Count count={counts.taken} one="entity taken" many="entities taken"/>
        <Count count={counts.already_there} one="already there" many="already there"/>
        <Count count={counts.left_out} one="left out" many="left out"/>
      }
      if not refused.is_empty() {
        <Count count={refused.size} one="{noun} refused" many="{noun}s refused"/>
      }
    </ul>
  </div>
}

view Count(count: Int, one: Str, many: Str) {
  <li><strong>{count.with_commas()}</strong>" {if count == 1 { one } else { many }}"</li>
}
