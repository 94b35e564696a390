import ./helpers { link_of, read_car }

// The parts that each path of the load E runs through.
fn traced(list: Str) -> List<Text> {
  car = read_car("battery B\nload E\nwire E.2 B.-\n{list}")
  Tracer(car).region(car, link_of(car, "E")).covering_paths(car).map(path => {
    inside_parts = path.links().filter(link => car.links[link].role is not :wire(_))
    inside_parts.map(link => car.part_of(link).id).join(" ")
  })
}

test "two relays hold each other on only if one of them can pull in first" {
  ring = """
    switch S arm: C-A work: C-W
    relay K1 coil: 86-85 on: 30-87 13-14
    relay K2
    wire B.+ S.C
    wire S.W K1.30
    wire K1.87 E.1
    wire B.+ K1.13
    wire K1.14 K2.86
    wire B.+ K2.30
    wire K2.87 K1.86
    wire K1.85 B.-
    wire K2.85 B.-
    """
  expect traced(ring) == []
  expect traced("{ring}\nwire S.A {each("K1", "K2")}.86") == ["S K1 E"]
}
