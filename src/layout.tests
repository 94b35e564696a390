import ./columns
import ./helpers { random_circuit, read_car, trainer_circuit }
import ./random_lists { random_list }
import ./samples { trainer }

test "the horns are side by side, and the ground points are at the foot" {
  car = trainer()
  grid = arrange(car, columns.assign(trainer_circuit("H1 H2").paths))
  horns = grid.drops.filter(drop => car.links[drop.link].role is :load(_))
  expect horns.map(drop => drop.column) == [1, 2] and horns[0].band == horns[1].band

  last_band = grid.drops.map(drop => drop.band).max()
  grounds = grid.drops.filter(drop => car.links[drop.link].role is :ground)
  expect grounds.size == 2 and grounds.all(drop => drop.band == last_band)
}

// Making the Grid tests that nothing overlaps.
test "a drop joins its link's own ends, between the battery's rails" (seed: u64, is_single: Bool) {
  car = read_car(random_list(seed))
  circuit = random_circuit(car, is_single) else return
  grid = arrange(car, columns.assign(circuit.paths))
  for drop in grid.drops {
    link = car.links[drop.link]
    expect Set.of([drop.top.node, drop.bottom.node]) == Set.of([link.a, link.b])
  }

  top_down = grid.buses.sorted_by(bus => bus.row)
  [first, second, ..] = top_down else panic("there are always two rails")
  [last, next_to_last, ..] = top_down.reversed() else panic("there are always two rails")
  expect first.node == positive and first.row < second.row
  expect last.node == chassis and next_to_last.row < last.row
}
