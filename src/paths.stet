// What a working path is. The search in tracer.stet proposes paths, and `is_working` judges them.
import ./routes { Route }
import ./wiring { Link, LinkId, NodeId, PartId, Wiring, chassis, positive }

// One way for current to flow: from the battery to a load or a coil, and from there to the chassis.
// If that's a series load, either half may run through the load or coil that the path works.
pub data Path { supply: Route, load: LinkId, ground: Route }

pub fn Path.nodes(self) -> List<NodeId> { @supply.nodes + @ground.nodes }
pub fn Path.links(self) -> List<LinkId> { @supply.links + [@load] + @ground.links }

// Whether a load's current may run through this link on its way.
pub fn conducts(link: Link) -> Bool {
  match link.role {
    :wire(_) | :fuse(_) | :contact(_) | :ground => true
    :load(load) => load.is_series
    :coil => false
  }
}

// The load or coil that the current works. If it meets only series loads, that's the path's own.
pub fn Path.worked(self, car: Wiring) -> LinkId {
  @links().first_where(link => not conducts(car.links[link])) else @load
}

// For each switch and relay on the path, the positions that close all the contacts that it uses.
pub fn Path.positions(self, car: Wiring) -> Map<PartId, List<Int>> {
  var positions = Map<PartId, List<Int>>()
  for id in @links() {
    link = car.links[id]
    :contact(contact) = link.role else continue
    edit allowed = positions.get_or_insert(car.nodes[link.a].part, contact.closed_in)
    allowed.retain(position => contact.closed_in.has(position))
  }

  positions
}

// A stretch of a path that leaves a net and comes back to it, as its links that aren't solid.
pub data Detour { net: NodeId, links: List<LinkId> }

// A detour carries no current, since both its ends are at the same voltage. One in the supply is a
// back feed into wiring that's live already, and one around the load is a short circuit.
pub fn Path.detour(self, car: Wiring) -> Detour? {
  nodes = @nodes()
  var crossed = List<LinkId>(), entered_after = Map.of_pairs([(car.nets[positive], 0)])
  for i, link in @links() {
    if car.links[link].is_solid() { continue }

    crossed.push(link)
    net = car.nets[nodes[i + 1]]
    if entered_after.get(net) is some(count) { return Detour { net, links: crossed[count..] } }

    entered_after[net] = crossed.size
  }

  none
}

pub fn is_working(car: Wiring, path: Path) -> Bool {
  nodes = path.nodes()
  links = path.links()
  path.supply.nodes.size == path.supply.links.size + 1
    and is_unbroken(car, nodes, links)
    and nodes.first() == positive
    and nodes.last() == chassis
    and Set.of(nodes).size == nodes.size
    and car.links[path.load].is_equipment()
    and links.count(link => not conducts(car.links[link])) <= 1
    and path.positions(car).all((_, allowed) => not allowed.is_empty())
    and path.detour(car) is none
}

fn is_unbroken(car: Wiring, nodes: [NodeId], links: [LinkId]) -> Bool {
  if nodes.size != links.size + 1 { return false }

  for i, id in links {
    link = car.links[id]
    if (link.a, link.b) != (nodes[i], nodes[i + 1])
        and (link.b, link.a) != (nodes[i], nodes[i + 1]) {
      return false
    }
  }

  true
}
