// No text on a sheet may run into other text, a line or a symbol, or off the paper.
import random
import ./exercise
import ./helpers { link_of, parts_named, random_circuit, read_car }
import ./lessons { lesson, random_worksheet, sheet_of, trainer_lessons }
import ./page { Page, Point, Rect, Words, read_page }
import ./pick { Pick }
import ./random_lists { random_list, random_relay_list }
import ./samples { beam_and_fan }
import ./svg { Style }

// Arial's widths from ' ' to '~', in thousandths of its size. These come from the font, and not
// from the program's estimate.
const regular_widths = [
  278, 278, 355, 556, 556, 889, 667, 191, 333, 333, 389, 584, 278, 333, 278, 278, 556, 556, 556,
  556, 556, 556, 556, 556, 556, 556, 278, 278, 584, 584, 584, 556, 1015, 667, 667, 722, 722, 667,
  611, 778, 722, 278, 500, 667, 556, 833, 722, 778, 667, 778, 722, 667, 611, 722, 667, 944, 667,
  667, 611, 278, 278, 278, 469, 556, 333, 556, 556, 500, 556, 556, 278, 556, 556, 222, 222, 500,
  222, 833, 556, 556, 556, 556, 333, 500, 278, 556, 500, 722, 500, 500, 500, 334, 260, 334, 584,
]

const bold_widths = [
  278, 333, 474, 556, 556, 889, 722, 238, 333, 333, 389, 584, 278, 333, 278, 278, 556, 556, 556,
  556, 556, 556, 556, 556, 556, 556, 333, 333, 584, 584, 584, 611, 975, 722, 722, 722, 722, 667,
  611, 778, 722, 278, 556, 722, 611, 833, 722, 778, 667, 778, 722, 667, 611, 722, 667, 944, 667,
  667, 611, 333, 278, 333, 584, 556, 333, 556, 611, 556, 611, 556, 333, 611, 611, 278, 278, 556,
  278, 889, 611, 611, 611, 611, 389, 556, 333, 611, 556, 778, 556, 556, 500, 389, 280, 389, 584,
]

fn arial_width(text: Str, style: Style) -> Int {
  thousandths = text.char_list().sum(c => match c {
    ' '..='~' => if style.is_bold { bold_widths[Int(c) - 32] } else { regular_widths[Int(c) - 32] }
    '·' => 278
    '–' => 556
    '−' => 584
    'ü' => if style.is_bold { 611 } else { 556 }
    '→' | 'Æ' => 1000
    else => panic("the width of {c} isn't listed")
  })

  (thousandths * style.size).ceil_div(1000)
}

// From the tops of its capitals to the tails of its small letters. Its class is what it says.
fn Words.outline(self) -> Rect {
  style = Style.from_name(@class) else panic("{@class} isn't a style")
  width = arial_width(@text, style)
  left = match @anchor {
    "start" => @at.x
    "middle" => @at.x - width / 2
    else => @at.x - width
  }

  Rect {
    class: @text,
    from: Point { x: left, y: @at.y - style.size * 3 / 4 },
    to: Point { x: left + width, y: @at.y + style.size / 5 },
  }
}

fn around(class: Str, from: Point, to: Point, across: Int, down: Int) -> Rect {
  Rect {
    class,
    from: Point { x: from.x - across, y: from.y - down },
    to: Point { x: to.x + across, y: to.y + down },
  }
}

fn Rect.overlaps(self, other: Rect) -> Bool {
  @from.x < other.to.x and other.from.x < @to.x and @from.y < other.to.y and other.from.y < @to.y
}

fn Rect.encloses(self, other: Rect) -> Bool {
  @from.x <= other.from.x
    and other.to.x <= @to.x
    and @from.y <= other.from.y
    and other.to.y <= @to.y
}

fn check_legible(page: Page) {
  texts = page.words.filter(words => not words.text.is_empty()).map(words => words.outline())
  ink = page.segments.map(segment => around("line", segment.from, segment.to, 2, 2))
    + page.symbols.map(at => around("symbol", at, at, 22, 18))
    + page.dots.map(at => around("dot", at, at, 4, 4))
    + page.rects.filter(rect => rect.class.starts_with("sleeve"))

  // Text that strays over a stripe's edge would seem to be in the next column.
  frames = page.rects.filter(rect => rect.class is "odd" | "even" | "number")
  [paper] =
    page.rects.filter(rect => rect.class == "paper") else panic("there's one sheet of paper")
  for i, text in texts {
    expect paper.encloses(text)
    expect texts[..i].filter(other => other.overlaps(text)) == []
    expect ink.filter(other => other.overlaps(text)) == []
    expect frames.filter(frame => frame.overlaps(text) and not frame.encloses(text)) == []
  }

  expect ink.all(piece => paper.encloses(piece))

  // A reading's or a state's box has just that in it, and touches nothing else.
  boxes = page.rects.filter(rect => rect.class.ends_with("-box"))
  for i, box in boxes {
    expect paper.encloses(box)
    expect texts.filter(text => text.overlaps(box)) is [text] and box.encloses(text)
    expect (ink + boxes[..i]).filter(other => other.overlaps(box)) == []
    expect frames.filter(frame => frame.overlaps(box) and not frame.encloses(box)) == []
  }
}

test "the trainer's sheets are legible" {
  for each_lesson in trainer_lessons() { check_legible(each_lesson.page) }
}

// A run of one character, which is the worst case for a width that's estimated.
fn odd_word(edit rng: random.Rng) -> Text {
  characters = "WMm@%&<+~rtilQ0üÆ".char_list()
  "{characters[rng.below(characters.size)]}".repeat(1 + rng.below([2, 9, 60][rng.below(3)]))
}

fn odd_phrase(edit rng: random.Rng) -> Text {
  var words = List<Text>()
  for _ in 0..=rng.below([1, 3, 30][rng.below(3)]) { words.push(odd_word(edit rng)) }
  words.join(" ")
}

// A random vehicle in which some of what the master writes is very long, or very wide.
fn wordy_list(edit rng: random.Rng, seed: u64) -> Text {
  var text = random_list(seed) + "wire B.- G1\nvehicle \"Van\"\n"
  for (before, after) in [
    ("battery B", "battery B \"*\""),
    ("\"Van\"", "\"*\""),
    ("ground G1", "ground G1 \"*\""),
    ("Part number", "*"),
    ("10A", "10A *"),
    (" 0.", " * 0."),
  ] {
    if rng.below(3) == 0 {
      text = text.replace(before, after.replace("*", odd_phrase(edit rng)))
    }
  }

  // These are the ids of splices, of parts and of a ground point, and a position's name.
  for start in [" J", " P", " G1", " b"] {
    if rng.below(3) == 0 { text = text.replace(start, start + odd_word(edit rng) + "_") }
  }

  // This is a terminal of each switch that has one with that number.
  terminal = if rng.below(3) == 0 { odd_word(edit rng) + "3" } else { "3" }
  text.replace("1-3", "1-{terminal}").replace("3-4", "{terminal}-4").replace(".3 ", ".{terminal} ")
}

test "a sheet is legible, however long its names are" (seed: u64, is_single: Bool) {
  var rng = random.new(seed)
  car = read_car(wordy_list(edit rng, seed))
  circuit = random_circuit(car, is_single) else return
  picked = Pick { ..Pick(car, circuit.equipment), title: odd_phrase(edit rng) }
  check_legible(read_page(sheet_of(car, picked)))
}

test "an exercise's sheet is legible, however long its names are" (seed: u64, is_single: Bool) {
  var rng = random.new(seed)
  for list in [wordy_list(edit rng, seed), random_relay_list(seed)] {
    check_legible((random_worksheet(list, seed, is_single) else continue).page)
  }
}

test "no character is wider than its estimate" {
  for style in Style.all {
    for c in ' '..='~' {
      run = "{c}".repeat(100)
      expect arial_width(run, style) <= svg.width(run, style)
    }
  }
}

test "the sheet grows for a battery's long name, and for a long word in a note" {
  car = read_car("""
    battery B "{"Battery ".repeat(60)}"
    fuse F
    load E
    load Other "{"W".repeat(200)}"
    wire B.+ F.1
    wire F.2 E.1
    wire F.2 Other.1
    wire E.2 B.-
    wire Other.2 B.-
    """)
  check_legible(lesson(car, [link_of(car, "E")]).page)
}

test "the sheet grows for a long line of omitted parts" {
  car = read_car(beam_and_fan.replace("Flasher", "Wide ".repeat(each(1, 60))))
  picked = Pick(car, [link_of(car, "E1")], parts_named(car, "F2 S2"))
  check_legible(read_page(sheet_of(car, picked)))
  check_legible(read_page(sheet_of(car, picked, exercise.read_options(car, [], ["F2"]))))
}
