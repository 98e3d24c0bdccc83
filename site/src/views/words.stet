// The sentence that's being labelled, with a bracket under each labelled or proposed phrase.
import ../rules/brackets { Bracket }
import ../rules/line { Line }
import ../rules/selection { Selection }
import ../state/workspace { Cursor }

pub view Words(line: Line, brackets: [Bracket]) {
  var is_dragging = false

  // Where a first tap left the cursor, while a second may still finish its phrase.
  var first_tap: Cursor? = none

  fn choose(word: Size, extends: Bool) {
    anchor = if extends { workspace.cursor.selection.anchor } else { word }
    workspace.select(Selection { anchor, head: word })
  }

  fn press(word: Size, event: PointerEvent) {
    if event.touch or event.button != 0 { return }
    choose(word, event.shift)
    @is_dragging = true
  }

  // Dragging a finger scrolls the page, so a phrase is chosen by tapping each of its ends.
  fn tap(word: Size) {
    extends = @first_tap == workspace.cursor
    choose(word, extends)
    @first_tap = if extends { none } else { workspace.cursor }
  }

  task end_drag {
    run while @is_dragging

    await Window.wait_for(["pointerup", "pointercancel", "blur"])
    @is_dragging = false
  }

  task start_afresh {
    restart on line, brackets

    (@is_dragging, @first_tap) = (false, none)
  }

  <div class="words" dir="auto">
    for run in line.unspaced_runs() key run.from {
      <span class="run">
        for at in run.from..run.to {
          <Word
            line={line}
            at={at}
            brackets={brackets}
            on.pointerdown={press(at, event)}
            on.pointerenter={if @is_dragging { choose(at, true) }}
            on.pointerup={if event.touch { tap(at) }}
          />
        }
      </span>
    }
  </div>
}

view Word(line: Line, at: Size, brackets: [Bracket], ...span) {
  selected = workspace.cursor.selection.span()
  lane_count = (brackets.map(bracket => bracket.lane).max() else 0) + 1
  <span
    class="word"
    class.spaced={line.has_space_after(at)}
    class.selected={selected.has(at)}
    class.ends-selection={selected.to == at + 1}
    ...
  >
    <span class="text">{line.word(at)}</span>
    for lane in 0..lane_count {
      if brackets.first_where(it => it.lane == lane and it.mark.span.has(at)) is some(bracket) {
        <BracketPiece bracket={bracket} word={at}/>
      } else {
        <span class="lane"></span>
      }
    }
  </span>
}

// Each word draws its own piece of a bracket, so that a phrase can run on to the next line.
view BracketPiece(bracket: Bracket, word: Int) {
  span = bracket.mark.span
  label = workspace.project.labels.get(bracket.mark.label)

  <span
    class="lane bracket ink-{label.color}"
    class.proposed={bracket.is_proposal}
    class.opens={span.from == word}
    class.closes={span.to == word + 1}
  >
    if span.from == word {
      <span class="name">
        if bracket.is_proposal { "{label.name}?" } else { {label.name} }
      </span>
    }
  </span>
}
