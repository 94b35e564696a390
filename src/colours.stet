// Draws each wire's insulation in its own colours.
import ./svg { Piece }

// Each name is also a class in style.html. The codes are those of IEC 60757.
table Colour | code: Str {
  black      | "bk"
  brown      | "bn"
  red        | "rd"
  orange     | "og"
  yellow     | "ye"
  green      | "gn"
  blue       | "bu"
  violet     | "vt"
  grey       | "gy"
  white      | "wh"
  pink       | "pk"
}

fn colour_named(word: Str) -> Colour? {
  lower = word.lower_ascii()
  match lower {
    "gray" => :grey
    "purple" => :violet
    else => Colour.from_name(lower) else Colour.all.first_where(colour => colour.code == lower)
  }
}

// The main colour and the stripe's, from the first word such as RD or red/white. A maker's own
// codes give none, and are just printed.
fn insulation(details: Str) -> (Colour, Colour?)? {
  for word in details.words() {
    (main, stripe) = word.cut('/')
    colour = colour_named(main) else continue
    stripe_name = stripe else return (colour, none)
    return (colour, try colour_named(stripe_name))
  }

  none
}

// The wire's ends are left bare, to show where one wire stops and the next begins.
pub fn sleeve(details: Str, x: Int, top: Int, bottom: Int) -> List<Piece> {
  (main, stripe) = insulation(details) else return []
  var pieces: List<Piece> = [svg.rect("sleeve {main.name}", x - 3, top + 4, 6, bottom - top - 8)]
  if stripe is some(colour) {
    pieces.push(svg.rect(colour.name, x - 1, top + 5, 2, bottom - top - 10))
  }

  pieces
}

expect insulation("RD/WH 2.5") == some((:red, some(:white)))
expect insulation("1.5 Gray") == some((:grey, none))
expect insulation(each("", "sw 1.5", "RD/xx")) is none

test "each colour is in the style sheet" {
  expect svg.document("", 0, 0, []).contains("\n.{each(Colour.all).name} \{ fill: #")
}
