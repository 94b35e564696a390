import ./helpers { link_of, read_car }
import ./tracer { Tracer }

test "are_met refuses needs that leave out a part or a coil's path, or that clash" {
  // The parts are B, S, K and E. In `short`, S closes across K's coil.
  car = read_car("""
    battery B
    switch S lamp: C-L both: C-L C-K short: C-L C-K K-G
    relay K
    load E
    wire B.+ S.C
    wire S.L K.30
    wire K.87 E.1
    wire E.2 B.-
    wire S.K K.86
    wire K.85 B.-
    wire S.G B.-
    """)
  tracer = Tracer(car)
  [lamp, coil] = ["E", "K"].map(id => tracer.region(car, link_of(car, id)).covering_paths(car)[0])
    else panic("there are two")
  good = Needs { positions: Map.of_pairs([(1, 1), (2, on)]), coil_paths: Map.of_pairs([(2, coil)]) }
  expect good.are_met(car, lamp)

  (part, position) = each((1, 0), (1, 2), (2, off))
  for bad in [
    Needs { ..good, positions: with_position(good.positions, PartId(part), position) },
    Needs { ..good, positions: Map.of_pairs([(1, 1)]) },
    Needs { ..good, coil_paths: Map() },
    Needs { ..good, coil_paths: Map.of_pairs([(2, lamp)]) },
  ] {
    expect not bad.are_met(car, lamp)
  }
}
