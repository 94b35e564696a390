// Every sheet relies on this check, so it's tried on wrong paths here.
import ./helpers { read_car }

test "is_wired refuses a path that's broken, backward, or through two throws or two loads" {
  // The nodes are B.+, B.-, E.1, E.2, S.1, S.2, S.3, F.1 and F.2.
  car = read_car("""
    battery B
    load E
    switch S a: 1-2 b: 1-3
    load F
    wire B.+ E.1
    wire E.2 B.-
    wire B.+ S.2
    wire S.3 E.1
    wire B.+ F.1
    wire F.2 E.1
    """)
  good = Path {
    supply: Route { nodes: [0, 2], links: [4] },
    load: 0,
    ground: Route { nodes: [3, 1], links: [5] },
  }

  expect is_wired(car, good)
  expect not is_wired(car, Path { ..good, supply: good.ground, ground: good.supply })
  expect not is_wired(car, Path { ..good, load: 3 })
  for supply in [
    Route { nodes: [2], links: [] },
    Route { nodes: [0, 2], links: [6] },
    Route { nodes: [0, 5, 0, 2], links: [6, 6, 4] },
    Route { nodes: [0, 5, 4, 6, 2], links: [6, 1, 2, 7] },
    Route { nodes: [0, 7, 8, 2], links: [8, 3, 9] },
  ] {
    expect not is_wired(car, Path { ..good, supply })
  }
}

test "is_wired lets a series load's path work one other load, and not two" {
  // The nodes are B.+, B.-, E.1, E.2, R.1, R.2, F.1 and F.2.
  list = "battery B\nload E\nload R series\nwire B.+ E.1\nwire E.2 R.1\nwire R.2 F.1\nwire F.2 B.-"
  path = Path {
    supply: Route { nodes: [0, 2, 3, 4], links: [3, 0, 4] },
    load: 1,
    ground: Route { nodes: [5, 6, 7, 1], links: [5, 2, 6] },
  }

  expect is_wired(read_car("{list}\nload F series"), path)
  expect not is_wired(read_car("{list}\nload F"), path)
}

test "is_wired refuses a path whose switch always bypasses one of its loads" {
  // The nodes are B.+, B.-, E.1, E.2, R.1, R.2, S.1, S.2 and S.3.
  list = "battery B\nload E\nload R series\nswitch S fast: 1-2 1-3"
  wires = "wire B.+ S.1\nwire S.2 R.1\nwire R.2 E.1\nwire E.2 B.-\nwire S.3 E.1"
  path = Path {
    supply: Route { nodes: [0, 6, 7, 4, 5, 2], links: [4, 2, 5, 1, 6] },
    load: 0,
    ground: Route { nodes: [3, 1], links: [7] },
  }

  expect is_wired(read_car("{list} slow: 1-2\n{wires}"), path)
  expect not is_wired(read_car("{list}\n{wires}"), path)
}

test "is_wired refuses a path that goes on from a bottleneck to a ground point" {
  // The nodes are B.+, B.-, G, E.1, E.2 and X.
  list = "battery B\nground G\nload E\nsplice X\nwire B.+ E.1\nwire E.2 X\nwire X B.-\nwire X G"
  path = Path {
    supply: Route { nodes: [0, 3], links: [2] },
    load: 1,
    ground: Route { nodes: [4, 5, 2, 1], links: [3, 5, 0] },
  }

  expect is_wired(read_car("{list}\nwire B.- G"), path)
  expect not is_wired(read_car(list), path)
}
