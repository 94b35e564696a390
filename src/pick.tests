import ./helpers { parts_named, read_car }

const list = """
  battery B
  fuse F1 "Horn fuse"
  relay K1 "Horn relay"
  load H1 "Horn, high tone"
  load H2 "Horn, low tone"
  load E1 "Low beam"
  load E2 "Thorn lamp"
  load E3
  load Ö1 "Oil lamp"
  """

fn picked(words: Str) -> Text {
  car = read_car(list)
  found = pick(car, words.words().map(word => "{word}")) else return "nothing"
  "{found.title}: {found.equipment.map(link => car.part_of(link).id).join(" ")}"
}

expect picked("horn") == "Horn: H1 H2"
expect picked("LOW horn") == "Horn, low tone: H2"
expect picked("horn relay") == "Horn relay: K1"
expect picked("e3 h1 E3") == "E3 + Horn, high tone: E3 H1"
expect picked(each("F1", "H1 H9", "hor", ",", "")) == "nothing"
expect picked("ö1") == "Oil lamp: Ö1"

test "the title goes by what's left of the pick" {
  car = read_car(list)
  expect pick(car, ["horn"], parts_named(car, "H2"))?.title == "Horn, high tone"
  expect pick(car, ["horn"], parts_named(car, "F1 K1"))?.title == "Horn"
  expect pick(car, ["E1", "K1", "H1"], parts_named(car, "K1"))?.title
    == "Low beam + Horn, high tone"
}
