// The cross-references between a relay's coil and its contacts.
import ./grid { Drop, Grid, has_drop }
import ./wiring { Contact, LinkId, Wiring, is_contact_of }

pub spec fn has_coil_of(car: Wiring, grid: Grid, link: LinkId) -> Bool {
  some(:contact(Contact { coil: some(coil), .. })) = car.links.get(link)?.role else return true
  has_drop(grid, coil)
}

// The column that's written beside each of the coil's contacts.
pub fn coil_column(grid: Grid, coil: LinkId) -> Int {
  proved require has_drop(grid, coil)
  claim every drop in grid.drops {
    if drop.link == coil { drop.column == result }
  }

  drawn = grid.drops.first_where(drop => drop.link == coil)
    else panic("a contact is on the sheet without its coil")
  drawn.column
}

// The contacts whose columns are written beside the coil.
pub fn contacts_of(car: Wiring, grid: Grid, coil: LinkId) -> List<Drop> {
  claim every drop in result { grid.drops.has(drop) and is_contact_of(car, drop.link, coil) }
  claim every drop in grid.drops {
    if is_contact_of(car, drop.link, coil) { result.has(drop) }
  }

  grid.drops.filter(drop => car.links[drop.link].coil() == coil)
}
