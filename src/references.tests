import ./columns
import ./helpers { link_of, trainer_circuit }
import ./layout
import ./samples { trainer }

test "both contacts of a changeover point to its coil, which points back to both" {
  car = trainer()
  grid = layout.arrange(car, columns.assign(trainer_circuit("M3").paths))
  expect coil_column(grid, link_of(car, "K5")) == 4
  expect contacts_of(car, grid, link_of(car, "K5")).map(drop => drop.column) == [1, 3]
  expect coil_column(grid, link_of(car, "K6")) == 5
  expect contacts_of(car, grid, link_of(car, "K6")).map(drop => drop.column) == [1, 2]
}
