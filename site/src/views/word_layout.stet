// Measures where the browser has drawn the open sentence's words, and widens any phrase that's too
// narrow for its bracket's name. All the measures are in pixels.
import browser
import ../rules/brackets { Bracket, Strip, WordStrip, room_to_add }
import ../rules/line { Line }
import ../rules/span { Span }
import ../state/workspace

pub helper word_layout(line: Line, brackets: [Bracket]) {
  var frame: HTMLElement? = none
  pub var line_width = 0.0
  pub var name_widths = Map<Span, F64>()
  pub var drawn = List<WordStrip>()

  // The room that's added after a word, for the name of the bracket that ends there.
  pub var paddings = Map<Size, F64>()

  // Without its paddings the text may be shorter, which would pull back a screen that's scrolled.
  pub var held_height = 0.0

  pub live is_measuring = measure.running

  // The element has to hold a `.padded` for each word, in order, and each name under its `name_id`.
  pub fn follow(element: HTMLElement) {
    (@frame, @line_width) = (element, element.get_bounding_client_rect().width)
    ResizeObserver(_ => @line_width = element.get_bounding_client_rect().width).observe(element)
  }

  task measure {
    run while @frame is some(frame)
    restart on line, brackets, workspace.project.labels, @line_width

    @held_height = frame.get_bounding_client_rect().height
    @paddings.clear()
    await next_draw()
    @name_widths = Map.of(brackets, it => (it.mark.span, width_of_name(frame, it.mark.span)))

    // Making room for one name can break another's phrase across two lines, which then lacks room.
    var strips = word_strips(frame)
    while add_paddings(strips) {
      await next_draw()
      strips = word_strips(frame)
    }

    (@drawn, @held_height) = (strips, 0.0)
  }

  // Returns false if there's none to add. Paddings only grow, and none grows once it's as wide as
  // the line, so that comes in the end, whatever the browser makes of them.
  fn add_paddings(strips: [WordStrip]) -> Bool {
    var room = room_to_add(@name_widths, strips, @line_width)
    room.retain((word, _) => (@paddings.get(word) else 0.0) < @line_width)
    for word, lacking in room { @paddings.get_or_insert(word, 0.0) += lacking }
    not room.is_empty()
  }
}

pub fn name_id(span: Span) -> HtmlName { "name-{span.from}-{span.to}" }

fn width_of_name(frame: HTMLElement, span: Span) -> F64 {
  name = frame.query_selector("#{name_id(span)}") else panic("it was measured before it was drawn")
  name.get_bounding_client_rect().width
}

fn word_strips(frame: HTMLElement) -> List<WordStrip> {
  (edges, is_right_to_left) = (frame.get_bounding_client_rect(), frame.matches(":dir(rtl)"))
  var strips = List<WordStrip>()
  for word, element in frame.query_selector_all(".padded") {
    for box in element.get_client_rects() {
      start = if is_right_to_left { edges.right - box.right } else { box.left - edges.left }
      strip = Strip { bottom: box.bottom - edges.top, start, end: start + box.width }
      strips.push(WordStrip { word, strip })
    }
  }

  strips.sorted_by(it => (it.strip.bottom, it.strip.start))
}
