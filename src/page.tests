// Reads a finished SVG as an apprentice would, by its lines, dots and words alone.

const left_edge = 28  // of the title, the headings and the notes' marks

pub data Point { x: Int, y: Int }
pub data Segment { from: Point, to: Point }
pub data Words { at: Point, class: Text, anchor: Text, text: Text }
pub data Rect { class: Text, from: Point, to: Point }

pub data Page {
  segments: List<Segment> = [],
  dots: List<Point> = [],
  symbols: List<Point> = [],
  drawings: Map<Point, Text> = Map(),  // of each symbol
  words: List<Words> = [],
  rects: List<Rect> = [],
}

fn text_between(element: Str, before: Str, after: Str) -> Text {
  (_, some(rest)) = element.cut_text(before) else panic("there's no {before} in {element}")
  rest.cut_text(after).0
}

fn unescaped(text: Str) -> Text {
  text.replace("&lt;", "<").replace("&gt;", ">").replace("&amp;", "&")
}

fn attribute(element: Str, name: Str) -> Text { text_between(element, " {name}=\"", "\"") }
fn number(text: Str) -> Int { text.to_int() else panic("{text} isn't a number") }

fn point(element: Str, x: Str, y: Str) -> Point {
  Point { x: number(attribute(element, x)), y: number(attribute(element, y)) }
}

pub fn read_page(picture: Str) -> Page {
  var page = Page {}
  for element in picture.lines() {
    if element.starts_with("<line ") {
      page.segments.push(Segment {
        from: point(element, "x1", "y1"),
        to: point(element, "x2", "y2"),
      })
    } else if element.starts_with("<circle class=\"dot\"") {
      page.dots.push(point(element, "cx", "cy"))
    } else if element.starts_with("<g class=\"symbol\"") {
      (x, y) = text_between(element, "translate(", ")").cut(' ')
      at = Point { x: number(x), y: number(y else "") }
      page.symbols.push(at)
      page.drawings[at] = text_between(element, ">", "</g>")
    } else if element.starts_with("<rect ") {
      from = point(element, "x", "y")
      size = point(element, "width", "height")
      to = Point { x: from.x + size.x, y: from.y + size.y }
      page.rects.push(Rect { class: attribute(element, "class"), from, to })
    } else if element.starts_with("<text ") {
      page.words.push(Words {
        at: point(element, "x", "y"),
        class: attribute(element, "class"),
        anchor: attribute(element, "text-anchor"),
        text: unescaped(text_between(element, ">", "<")),
      })
    }
  }

  page
}

pub fn Segment.touches(self, at: Point) -> Bool {
  @from.x <= at.x <= @to.x and @from.y <= at.y <= @to.y
}

// A symbol's label, its column's number and its terminals, such as K1.30, with where their wires
// end.
pub data Seen { id: Text, label: List<Text>, column: Text, terminals: List<(Text, Point)> }

pub fn Page.battery_id(self) -> Text {
  @words.filter(words => words.class == "id").min_by(words => words.at.x)?.text
    else panic("there's no battery")
}

// A column's number is printed above it and below it. The battery's has none.
pub fn Page.number_over(self, x: Int) -> Text {
  match @words.filter(words => words.anchor == "middle" and words.at.x == x) {
    [] => ""
    [above, below] if above.text == below.text => above.text
    else => panic("the column at {x} needs the same number at each end")
  }
}

pub fn Page.look_at(self, symbol: Point) -> Seen {
  beside = @words.filter(words => words.at.x == symbol.x + 30)
  in_column = @symbols.filter(other => other.x == symbol.x)
  label = beside
    .filter(words => in_column.min_by(other => (other.y - words.at.y).abs()) == symbol)
    .map(words => words.text)
  id = label[0].cut(' ').0
  terminals = [-1, 1].map(side => {
    name = @words.first_where(
      words => words.anchor == "end"
        and words.at == Point { x: symbol.x - 6, y: symbol.y + 24 * side + 4 }
    )
    unnamed: Text = if side < 0 { id } else { "{@battery_id()}.-" }  // as at a ground point
    (
      name.map(words => "{id}.{words.text.replace("−", "-")}") else unnamed,
      Point { x: symbol.x, y: symbol.y + 18 * side },
    )
  })

  Seen { id, label, column: @number_over(symbol.x), terminals }
}

// The straight lines of the first path in a symbol's drawing, in a list for each unbroken stroke.
pub fn strokes(drawing: Str) -> List<List<Segment>> {
  var found = List<List<Segment>>(), at = Point { x: 0, y: 0 }
  var path = text_between(drawing, "<path d='", "'")
  for command in ["M", "L", "H", "V"] { path = path.replace(command, ";{command} ") }
  for step in path.trim_prefix(";").split(';') {
    to = match step.words().list() {
      ["M" | "L", x, y] => Point { x: number(x), y: number(y) }
      ["H", x] => Point { ..at, x: number(x) }
      ["V", y] => Point { ..at, y: number(y) }
      else => panic("{step} isn't a straight line")
    }

    if step.starts_with("M") {
      found.push([])
    } else {
      found[found.size - 1].push(Segment { from: at, to })
    }

    at = to
  }

  found
}

// The upright lines, apart from those that lead into a symbol.
pub fn Page.wires(self) -> List<Segment> {
  @segments.filter(segment => {
    Segment { from, to } = segment
    from.x == to.x and not @symbols.any(symbol => {
      symbol.x == from.x and (symbol.y - 18 == to.y or symbol.y + 18 == from.y)
    })
  })
}

pub fn Page.label_of(self, wire: Segment) -> Text {
  @words
    .filter(words => wire.touches(Point { x: words.at.x - 10, y: words.at.y }))
    .map(words => words.text)
    .join(" ")
}

// The terminals, splices and ground points that are at the end of a wire, with no other wire
// between. There are none if wires meet at the terminal of a part that isn't drawn.
pub fn Page.names_at(self, end: Point) -> Set<Text> {
  across = @segments.first_where(segment => segment.from.y == segment.to.y and segment.touches(end))
    else Segment { from: end, to: end }
  var names = Set<Text>()
  for (name, at) in @symbols.flat_map(symbol => @look_at(symbol).terminals) {
    lead = @segments.first_where(segment => segment.touches(at)) else panic("{name} has no wire")
    if across.touches(lead.from) or across.touches(lead.to) { names.add(name) }
  }

  for words in @words {
    if words.anchor == "end" and words.at == Point { x: across.from.x - 8, y: end.y + 4 } {
      names.add(words.text)
    }
  }

  names
}

// The note with this mark, with its lines joined.
pub fn Page.note(self, mark: Str) -> Text {
  start = @words.find_last_where(words => words.at.x == left_edge and words.text == mark)
    else panic("there's no note {mark}")
  rest = @words[start + 1..]
  rest[..rest.find_where(words => words.at.x == left_edge) else rest.size]
    .map(words => words.text)
    .join(" ")
}

// What the line of omitted parts gives, if there is one. It's below the columns and above the
// notes.
pub fn Page.omitted(self) -> Text? {
  opening = "Omitted from this sheet: "
  lines = @words.filter(words => words.text.starts_with(opening))
  line = try lines.first()
  expect lines.size == 1 and @rects.all(rect => rect.class == "paper" or rect.to.y < line.at.y)
  expect @words.all(words => words.class != "heading" or words.at.y > line.at.y)
  line.text.trim_prefix(opening).trim_suffix(".")
}

// The marks of the notes under this heading, from the top down.
pub fn Page.marks_under(self, heading: Str) -> List<Text> {
  at_edge = @words.filter(words => words.at.x == left_edge)
  start = at_edge.find_where(words => words.class == "heading" and words.text == heading)
    else panic("there's no heading {heading}")
  rest = at_edge[start + 1..]
  rest[..rest.find_where(words => words.class == "heading") else rest.size].map(words => words.text)
}

// All that's written under this heading, with its lines joined.
pub fn Page.text_under(self, heading: Str) -> Text {
  start = @words.find_where(words => words.class == "heading" and words.text.starts_with(heading))
    else panic("there's no heading {heading}")
  rest = @words[start + 1..]
  rest[..rest.find_where(words => words.class == "heading") else rest.size]
    .filter(words => not words.text.is_empty())
    .map(words => words.text)
    .join(" ")
}
