// Scrolls the open sentence's selected words into sight, whenever the cursor asks for that.
import browser
import page
import ../state/cursor
import ./word_layout { word_layout }

// Each word has to be drawn under its `word_id`, with a `.text` inside.
pub helper word_scrolling(layout: word_layout) {
  task scroll_to_selection {
    restart on cursor.reveal_count

    // The focus moves first, and the words make room for their brackets' names.
    _ = await Window.next_frame()
    await until not layout.is_measuring
    selection = cursor.current.selection
    (anchor, head) = ("#{word_id(selection.anchor)}", "#{word_id(selection.head)}")
    if is_in_sight("{anchor} .text") and is_in_sight("{head} .text") { return }

    // Each of these scrolls as little as it can, so where they can't all fit, the later ones win.
    // A word's box has its brackets too.
    for part in [".stage", anchor, head, "{anchor} .text", "{head} .text"] {
      document.query_selector(part)?.scroll_into_view(block: :nearest)
    }
  }
}

pub fn word_id(word: Size) -> HtmlName { "word-{word}" }

// In one column it's the screen that scrolls, and in two it's the bench.
fn is_in_sight(selector: Str) -> Bool {
  box = page.rect(selector) else return false
  [".screen", ".bench"].all(
    it => page.rect(it) is some(frame)
      and frame.y <= box.y
      and box.y + box.height <= frame.y + frame.height
  )
}
