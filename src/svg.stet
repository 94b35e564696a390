// The pieces of an SVG picture, and the room that text takes. Lengths are in pixels.
import markup
import unicode
import unicode/wrapping

// Each of these is a class in style.html or readouts.html, which has to give it the same size.
pub table Style | size: Int | is_bold: Bool {
  title         | 24        | true
  heading       | 14        | true
  id            | 13        | true
  plain         | 12        | false
  quiet         | 11        | false
  reference     | 12        | true
  share         | 12        | true
  reading       | 11        | true
  state         | 11        | true
}

pub data Line { text: Text, style: Style }
pub type Anchor = start | middle | end

pub data Point { x: Int, y: Int }

// A sheet stays in this form until `document` writes it, so that claims can say what's where.
pub type Piece =
  | line(class: Text, from: Point, to: Point)
  | rect(class: Text, corner: Point, width: Int, height: Int)
  | dot(Point)
  | symbol(Html, Point)
  | text(Line, Point, Anchor)  // The point is at the text's middle height, and not its baseline.

pub const line_height = 15

const style_sheet: Html = embed "style.html"
const readout_styles: Html = embed "readouts.html"

// A sheet with no exercise has nothing of one, so the readouts' styles go in only if it needs them.
pub fn document(
  title: Str,
  width: Int,
  height: Int,
  pieces: [Piece],
  has_readouts: Bool = false,
) -> Text {
  styles: Html = if has_readouts { "{style_sheet}{readout_styles}" } else { style_sheet }
  paper = element(rect("paper", 0, 0, width, height))
  body = pieces.map(piece => element(piece))
  picture: Html = """
    <svg xmlns="http://www.w3.org/2000/svg" width="{width}" height="{height}" viewBox="0 0 {width} {height}">
    <title>{title}</title>
    {styles}{paper}{body}</svg>

    """
  picture.xml()
}

fn element(piece: Piece) -> Html {
  match piece {
    :line(class, from, to) =>
      "<line class=\"{class}\" x1=\"{from.x}\" y1=\"{from.y}\" x2=\"{to.x}\" y2=\"{to.y}\"/>\n"
    :rect(class, corner, width, height) => "<rect class=\"{class}\" x=\"{corner.x}\" y=\"{corner.y}\" width=\"{width}\" height=\"{height}\"/>\n"
    :dot(at) => "<circle class=\"dot\" cx=\"{at.x}\" cy=\"{at.y}\" r=\"4\"/>\n"
    :symbol(shape, at) => "<g class=\"symbol\" transform=\"translate({at.x} {at.y})\">{shape}</g>\n"
    :text(Line { text: content, style }, at, anchor) => {
      baseline = at.y + style.size * 3 / 8
      "<text class=\"{style.name}\" x=\"{at.x}\" y=\"{baseline}\" text-anchor=\"{anchor.name}\">{content}</text>\n"
    }
  }
}

pub fn line(class: Str, x1: Int, y1: Int, x2: Int, y2: Int) -> Piece {
  :line(class, Point { x: x1, y: y1 }, Point { x: x2, y: y2 })
}

pub fn rect(class: Str, x: Int, y: Int, width: Int, height: Int) -> Piece {
  :rect(class, Point { x, y }, width, height)
}

pub fn text(content: Str, style: Style, x: Int, y: Int, anchor: Anchor = :start) -> Piece {
  :text(Line { text: content, style }, Point { x, y }, anchor)
}

// Whether the piece is this line, within a paragraph of `count` lines that's centred on `y`.
pub spec fn is_in_paragraph(piece: Piece, wanted: Line, x: Int, y: Int, count: Int) -> Bool {
  piece is :text(shown, at, :start)
    and shown == wanted
    and at.x == x
    and 2 * (at.y - y).abs() <= count * line_height
}

// Whether this is anything but a line, a junction dot or centred text.
pub spec fn is_ordinary(piece: Piece) -> Bool {
  piece is not :line(_, _, _) | :dot(_) | :text(_, _, :middle)
}

// Lines one below another, centred on `y`.
pub fn paragraph(lines: [Line], x: Int, y: Int) -> List<Piece> {
  claim result.size == lines.size
    and every i, piece in result { is_in_paragraph(piece, lines[i], x, y, lines.size) }

  first_y = y - (lines.size - 1) * line_height / 2
  List.filled_by(lines.size, i => text(lines[i].text, lines[i].style, x, first_y + i * line_height))
}

// An estimate for Arial, which errs on the wide side.
pub fn width(content: Str, style: Style) -> Int {
  percent = content.char_list().sum(c => match c {
    ' ' | 'i' | 'j' | 'l' | 'f' | 't' | 'I' | '.' | ',' | ':' | ';' | '/' | '(' | ')' | '-' => 34
    'r' => 36
    '+' | '<' | '=' | '>' | '~' => 59
    'm' | 'w' | 'M' | 'W' | '%' | '@' => 102
    'A'..='Z' | '&' => 78
    '!'..='~' => 58
    else => 100 * min(unicode.char_width(c), 1)
  })

  (percent * style.size * if style.is_bold { 11 } else { 10 }).ceil_div(1000)
}

pub fn widest(lines: [Line]) -> Int {
  lines.map(each_line => width(each_line.text, each_line.style)).max() else 0
}

// A word that's wider than `max_width` isn't split, so use `widest` for the room that these need.
pub fn wrap(content: Str, style: Style, max_width: Int) -> List<Line> {
  claim every row in result { row.style == style }

  if content.is_empty() { return [] }

  rows = wrapping.at_spaces(content, F64(max_width), word => F64(width(word, style)))
  rows.map(row => Line { text: row, style })
}

test "text is escaped, and a character that XML forbids is replaced" {
  picture = document("A & B", 10, 10, [text("<b>\u{1}", :plain, 0, 0)])
  expect picture.contains("<title>A &amp; B</title>")
    and picture.contains(">&lt;b&gt;\u{fffd}</text>")
}

test "each style has its size in the style sheet" {
  style = each(Style.all)
  expect document("", 0, 0, [], has_readouts: true)
    .contains(".{style.name} \{ font-size: {style.size}px;")
}

expect wrap("Horn, high tone", :plain, 70).map(row => row.text) == ["Horn, high", "tone"]
