// The sentence that's being labelled, with a bracket under each labelled or proposed phrase.
//
// The words are one run of inline text, so the browser orders and wraps them as it does the list's.
// Any box among them, even an absolute one, can change that order. So the brackets are drawn apart
// from the text, where its words are measured to be.
import browser
import ../rules/brackets { Bracket, Strip, WordStrip, pieces_under, place_name, room_to_add }
import ../rules/line { Line }
import ../rules/span { Span }
import ../state/cursor
import ../state/workspace
import ./word_pointer { word_pointer }

pub view Words(line: Line, brackets: [Bracket]) {
  live pointer = word_pointer(line, brackets)

  // These are measured from the screen, in pixels. A word's padding makes room for a name.
  var frame: HTMLElement? = none
  var line_width = 0.0
  var name_widths = Map<Span, F64>()
  var paddings = Map<Size, F64>()
  var drawn = List<WordStrip>()

  // Without its paddings the text may be shorter, which would pull back a screen that's scrolled.
  var held_height = 0.0

  task measure {
    run while @frame is some(frame)
    restart on line, brackets, workspace.project.labels, @line_width

    @held_height = frame.get_bounding_client_rect().height
    @paddings.clear()
    await next_draw()
    spans = brackets.map(it => it.mark.span)
    @name_widths = Map.of(spans, span => (span, width_of(frame, "#{name_id(span)}")))

    // Making room for one name can break another's phrase across two lines. Paddings only grow, and
    // none grows once it's as wide as the line, so this ends whatever the browser makes of them.
    loop {
      strips = word_strips(frame)
      var room = room_to_add(@name_widths, strips, @line_width)
      room.retain((word, _) => (@paddings.get(word) else 0.0) < @line_width)
      if room.is_empty() {
        (@drawn, @held_height) = (strips, 0.0)
        return
      }

      for word, lacking in room { @paddings.get_or_insert(word, 0.0) += lacking }
      await next_draw()
    }
  }

  selected = cursor.current.selection.span()

  <div
    class="words"
    dir="auto"
    style.--lanes={(brackets.map(bracket => bracket.lane).max() else 0) + 1}
    style.--held-height="{@held_height}px"
    on.mount={
      (@frame, @line_width) = (element, element.get_bounding_client_rect().width)
      ResizeObserver(_ => @line_width = element.get_bounding_client_rect().width).observe(element)
    }
  >
    <div class="lines">
      for at in 0..line.words.size {
        <span
          id="word-{at}"
          class="word"
          class.selected={selected.has(at)}
          class.ends-selection={selected.to == at + 1}
          on.pointerdown={@pointer.press(at, event)}
          on.pointerenter={@pointer.enter(at)}
          on.pointerup={@pointer.release(at, event)}
        >
          <span class="padded" style.padding-inline-end="{@paddings.get(at) else 0.0}px">
            <span class="text">{line.word(at)}</span>
          </span>
          if line.has_space_after(at) { <span class="space">" "</span> }
        </span>
      }
    </div>
    for bracket in brackets.sorted_by(it => (it.mark.span.from, it.lane)) key bracket.mark.span {
      pieces = pieces_under(bracket.mark.span, @drawn)
      name_width = @name_widths.get(bracket.mark.span) else 0.0
      <DrawnBracket
        bracket={bracket}
        pieces={pieces}
        name_at={place_name(pieces, name_width, @line_width)}
      />
    }
  </div>
}

// The name is drawn even before it has a place, so that it can be measured.
view DrawnBracket(bracket: Bracket, pieces: [Strip], name_at: Strip?) {
  label = workspace.project.labels.get(bracket.mark.label)

  <div
    class="bracket ink-{label.color}"
    class.proposed={bracket.is_proposal}
    style.--lane={bracket.lane}
  >
    for at, piece in pieces key at {
      <span
        class="piece"
        class.opens={at == 0}
        class.closes={at == pieces.size - 1}
        style.inset-block-start="{piece.bottom}px"
        style.inset-inline-start="{piece.start}px"
        style.width="{piece.end - piece.start}px"
      ></span>
    }
    <span
      id={name_id(bracket.mark.span)}
      class="name"
      style.inset-block-start="{name_at?.bottom else 0.0}px"
      style.inset-inline-start="{name_at?.start else 0.0}px"
    >
      <bdi>
        if bracket.is_proposal { "{label.name}?" } else { {label.name} }
      </bdi>
    </span>
  </div>
}

fn name_id(span: Span) -> HtmlName { "name-{span.from}-{span.to}" }

fn width_of(frame: HTMLElement, selector: Str) -> F64 {
  element = frame.query_selector(selector) else panic("it was measured before it was drawn")
  element.get_bounding_client_rect().width
}

fn word_strips(frame: HTMLElement) -> List<WordStrip> {
  (edges, is_right_to_left) = (frame.get_bounding_client_rect(), frame.matches(":dir(rtl)"))
  var strips = List<WordStrip>()
  for word, element in frame.query_selector_all(".padded") {
    for box in element.get_client_rects() {
      start = if is_right_to_left { edges.right - box.right } else { box.left - edges.left }
      strip = Strip { bottom: box.bottom - edges.top, start, end: start + box.width }
      strips.push(WordStrip { word, strip })
    }
  }

  strips.sorted_by(it => (it.strip.bottom, it.strip.start))
}
