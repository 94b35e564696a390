// The parts that the master leaves off a sheet.
import ./exercise { BadOption }
import ./wiring { PartId, Wiring }

pub fn read_options(car: Wiring, ids: [Text]) -> Set<PartId> {
  var omitted = Set<PartId>()
  for id in ids {
    found = car.find_part(id)
      else fail BadOption { message: "--omit {id}: the list has no part {id}" }
    part = car.parts[found]
    if part.kind is :battery | :splice | :ground {
      fail BadOption {
        message: "--omit {id}: {part.id} is a {part.kind.name}, and only a fuse, a switch, a relay or a load can be omitted",
      }
    }

    omitted.add(found)
  }

  omitted
}
