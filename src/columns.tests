import ./helpers { random_circuit, read_car, trainer_circuit }
import ./random_lists { random_list }
import ./samples { trainer }

// The parts in each column, from the top down.
fn parts_by_column(ids: Str) -> List<Text> {
  car = trainer()
  columns = assign(trainer_circuit(ids).paths)
  parts = columns.placements.filter(placed => car.links[placed.link].role is not :wire(_))
  List.filled_by(columns.count, i => {
    parts
      .filter(placed => placed.column == i + 1)
      .map(placed => car.part_of(placed.link).id)
      .join(" ")
  })
}

test "each horn has a column, and so has the relay's coil" {
  expect parts_by_column("H1 H2") == ["F0 F1 K1 H1 G101", "H2", "S1 F2 K1 S2 G201"]
}

test "paths with the same feed are next to each other" {
  expect parts_by_column("H1 E3 H2")[..2] == ["F0 F1 K1 H1 G101", "H2"]
}

test "the path that reverses a motor takes two columns" {
  expect parts_by_column("M3")[..3] == ["F0 F6 K5 M3 K6 G201", "K6", "K5"]
  reverse = assign(trainer_circuit("M3").paths).paths[1]
  expect (reverse.first_column, reverse.last_column) == (2, 3)
}

test "each link is placed once, and no column is empty" (seed: u64, is_single: Bool) {
  circuit = random_circuit(read_car(random_list(seed)), is_single) else return
  columns = assign(circuit.paths)
  expect columns.placements.map(placed => placed.link).sorted()
    == Set.of(circuit.paths.flat_map(path => path.links())).keys().sorted()
  expect Set.of(columns.placements.map(placed => placed.column)).keys()
    == List.filled_by(columns.count, i => i + 1)
  for node, lower_nodes in columns.below {
    expect not lower_nodes.any(lower => columns.leads_down_to(lower, node))
  }
}
