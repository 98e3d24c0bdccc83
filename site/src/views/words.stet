// The sentence that's being labelled, with a bracket under each labelled or proposed phrase.
//
// The words are one run of inline text, so the browser orders and wraps them as it does the list's.
// Any box among them, even an absolute one, can change that order. So the brackets are drawn apart
// from the text, where its words are measured to be.
import browser
import ../rules/brackets { Bracket, Strip, pieces_under, place_name }
import ../rules/line { Line }
import ../state/cursor
import ../state/workspace
import ./word_layout { name_id, word_layout }
import ./word_pointer { word_pointer }
import ./word_scrolling { word_id, word_scrolling }

pub view Words(line: Line, brackets: [Bracket]) {
  live pointer = word_pointer(line, brackets)
  live layout = word_layout(line, brackets)
  live scrolling = word_scrolling(@layout)

  selected = cursor.current.selection.span()

  <div
    class="words"
    dir="auto"
    style.--lanes={(brackets.map(bracket => bracket.lane).max() else 0) + 1}
    style.--held-height="{@layout.held_height}px"
    on.mount={@layout.follow(element)}
  >
    <div class="lines">
      for at in 0..line.words.size {
        <span
          id={word_id(at)}
          class="word"
          class.selected={selected.has(at)}
          class.ends-selection={selected.to == at + 1}
          on.pointerdown={@pointer.press(at, event)}
          on.pointerenter={@pointer.enter(at)}
          on.pointerup={@pointer.release(at, event)}
        >
          <span class="padded" style.padding-inline-end="{@layout.paddings.get(at) else 0.0}px">
            <span class="text">{line.word(at)}</span>
          </span>
          if line.has_space_after(at) { <span class="space">" "</span> }
        </span>
      }
    </div>
    for bracket in brackets.sorted_by(it => (it.mark.span.from, it.lane)) key bracket.mark.span {
      pieces = pieces_under(bracket.mark.span, @layout.drawn)
      name_width = @layout.name_widths.get(bracket.mark.span) else 0.0
      <DrawnBracket
        bracket={bracket}
        pieces={pieces}
        name_at={place_name(pieces, name_width, @layout.line_width)}
      />
    }
  </div>
}

// The name is drawn even before it has a place, so that it can be measured.
view DrawnBracket(bracket: Bracket, pieces: [Strip], name_at: Strip?) {
  label = workspace.project.labels.get(bracket.mark.label)

  <div
    class="bracket ink-{label.color}"
    class.proposed={bracket.is_proposal}
    style.--lane={bracket.lane}
  >
    for at, piece in pieces key at {
      <span
        class="piece"
        class.opens={at == 0}
        class.closes={at == pieces.size - 1}
        style.inset-block-start="{piece.bottom}px"
        style.inset-inline-start="{piece.start}px"
        style.width="{piece.end - piece.start}px"
      ></span>
    }
    <span
      id={name_id(bracket.mark.span)}
      class="name"
      style.inset-block-start="{name_at?.bottom else 0.0}px"
      style.inset-inline-start="{name_at?.start else 0.0}px"
    >
      <bdi>
        if bracket.is_proposal { "{label.name}?" } else { {label.name} }
      </bdi>
    </span>
  </div>
}
