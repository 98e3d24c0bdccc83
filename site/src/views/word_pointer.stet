// Selects the open sentence's words by dragging, or by tapping each end of a phrase.
import ../rules/brackets { Bracket }
import ../rules/line { Line }
import ../rules/selection { Selection }
import ../state/cursor { Cursor }

pub helper word_pointer(line: Line, brackets: [Bracket]) {
  var is_dragging = false

  // Where a first tap left the cursor, while a second may still finish its phrase.
  var first_tap: Cursor? = none

  pub fn press(word: Size, event: PointerEvent) {
    if event.touch or event.button != 0 { return }
    choose(word, event.shift)
    @is_dragging = true
  }

  pub fn enter(word: Size) {
    if @is_dragging { choose(word, true) }
  }

  // Dragging a finger scrolls the page, so a phrase is chosen by tapping each of its ends.
  pub fn release(word: Size, event: PointerEvent) {
    if not event.touch { return }
    extends = @first_tap == cursor.current
    choose(word, extends)
    @first_tap = if extends { none } else { cursor.current }
  }

  task end_drag {
    run while @is_dragging

    await Window.wait_for(["pointerup", "pointercancel", "blur"])
    @is_dragging = false
  }

  task start_afresh {
    restart on line, brackets

    (@is_dragging, @first_tap) = (false, none)
  }
}

fn choose(word: Size, extends: Bool) {
  anchor = if extends { cursor.current.selection.anchor } else { word }
  cursor.select_by_pointer(Selection { anchor, head: word })
}
