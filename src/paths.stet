// What it takes for a path to be wired, which is to say that it would work if relays could be set
// by hand and only one part could bypass a load. The search in tracer.stet proposes paths, and
// `is_wired` judges them. needs.stet has the rest of what it takes to work.
import ./routes { Route }
import ./wiring { Link, LinkId, NetGroups, NodeId, PartId, Wiring, chassis, positive }

// One way for current to flow: from the battery to a load or a coil, and from there to the chassis.
// If that's a series load, either half may run through the load or coil that the path works.
pub data Path { supply: Route, load: LinkId, ground: Route }

pub fn Path.nodes(self) -> List<NodeId> { @supply.nodes + @ground.nodes }
pub fn Path.links(self) -> List<LinkId> { @supply.links + [@load] + @ground.links }

// The rules for a path, as claims state them. These share no code with `is_wired`.
pub spec fn carries_current(car: Wiring, path: Path) -> Bool {
  nodes = path.supply.nodes + path.ground.nodes
  links = all_links(path)
  path.supply.nodes.size == path.supply.links.size + 1
    and runs_from_battery_to_ground(car, nodes, links)
    and nodes.all_distinct(node => node)
    and car.links.get(path.load)?.role is some(:coil | :load(_))
    and links.count(link => uses_up_voltage(car, link)) <= 1
    and has_a_position_for_each_part(car, nodes, links)
    and enters_no_net_twice(car, nodes, links)
    and meets_no_ground_point_past_a_bottleneck(car, nodes)
}

pub spec fn all_links(path: Path) -> [LinkId] {
  path.supply.links + [path.load] + path.ground.links
}

pub spec fn is_on_a_path(paths: [Path], link: LinkId) -> Bool {
  any path in paths { all_links(path).has(link) }
}

pub spec fn works_coil_of(car: Wiring, path: Path, relay: PartId) -> Bool {
  any link in all_links(path) {
    car.links.get(link) is some(found)
      and found.role is :coil
      and car.nodes.get(found.a)?.part == relay
  }
}

// Whether the link's ends are these two nodes, either way round.
pub spec fn joins(car: Wiring, link: Int, from: Int, to: Int) -> Bool {
  car.links.get(link) is some(found)
    and ((found.a == from and found.b == to) or (found.a == to and found.b == from))
}

spec fn runs_from_battery_to_ground(car: Wiring, nodes: [NodeId], links: [LinkId]) -> Bool {
  nodes.size == links.size + 1
    and nodes[0] == positive
    and nodes[links.size] == chassis
    and every i, link in links { joins(car, link, nodes[i], nodes[i + 1]) }
}

spec fn uses_up_voltage(car: Wiring, link: Int) -> Bool {
  found = car.links.get(link) else return false
  found.role is :coil or (found.role is :load(load) and not load.is_series)
}

// The switch or relay that this link is a contact of.
pub spec fn contact_owner(car: Wiring, link: Int) -> PartId? {
  found = try car.links.get(link)
  if found.role is :contact(_) { car.nodes.get(found.a)?.part } else { none }
}

spec fn is_closed_in(car: Wiring, link: Int, position: Int) -> Bool {
  car.links.get(link)?.role is some(:contact(contact)) and contact.closed_in.has(position)
}

pub spec fn closes_all(car: Wiring, links: [LinkId], part: Int, position: Int) -> Bool {
  every link in links {
    if contact_owner(car, link) == part { is_closed_in(car, link, position) }
  }
}

// Two nodes have the same group if the closed contacts join them.
spec fn group_of(car: Wiring, groups: NetGroups, node: Int) -> NodeId? {
  groups.get(try car.nets.get(node))
}

spec fn has_load_between(car: Wiring, links: [LinkId], from: Int, to: Int) -> Bool {
  any i, link in links {
    from <= i < to and car.links.get(link)?.role is some(:coil | :load(_))
  }
}

// Whether no group has two of the path's nodes that have a coil or a load between them.
pub spec fn bypasses_no_load(
  car: Wiring,
  nodes: [NodeId],
  links: [LinkId],
  groups: NetGroups,
) -> Bool {
  every to in 0..nodes.size {
    every from in 0..to {
      if group_of(car, groups, nodes[from]) is some(group)
          and group_of(car, groups, nodes[to]) == group {
        not has_load_between(car, links, from, to)
      }
    }
  }
}

spec fn has_a_position_for_each_part(car: Wiring, nodes: [NodeId], links: [LinkId]) -> Bool {
  every link in links {
    if contact_owner(car, link) is some(part) {
      any position: Int {
        closes_all(car, links, part, position)
          and car.groups.get((part, position)) is some(groups)
          and bypasses_no_load(car, nodes, links, groups)
      }
    }
  }
}

// Whether the link's ends are also joined by wires and fuses, but not without a fuse.
spec fn has_fuse_across(car: Wiring, link: Link) -> Bool {
  car.nets.get(link.a) == car.nets.get(link.b)
    and car.unfused_nets.get(link.a) != car.unfused_nets.get(link.b)
}

// The net that the path's link number `i` leads into, if that's a coil, a load or a contact with no
// fuse across it.
spec fn net_entered(car: Wiring, nodes: [NodeId], links: [LinkId], i: Int) -> NodeId? {
  found = try car.links.get(try links.get(i))
  if found.role is :coil | :load(_)
      or (found.role is :contact(_) and not has_fuse_across(car, found)) {
    car.nets.get(try nodes.get(i + 1))
  } else {
    none
  }
}

spec fn enters_no_net_twice(car: Wiring, nodes: [NodeId], links: [LinkId]) -> Bool {
  every i in 0..links.size { enters_a_new_net(car, nodes, links, i) }
}

spec fn enters_a_new_net(car: Wiring, nodes: [NodeId], links: [LinkId], i: Int) -> Bool {
  net = net_entered(car, nodes, links, i) else return true
  car.nets.get(positive) != net and every j in 0..i { net_entered(car, nodes, links, j) != net }
}

spec fn is_ground_point(car: Wiring, node: NodeId) -> Bool {
  car.nodes.get(node) is some(found) and car.parts.get(found.part)?.kind == :ground
}

spec fn meets_no_ground_point_past_a_bottleneck(car: Wiring, nodes: [NodeId]) -> Bool {
  every later in 0..nodes.size {
    every earlier in 0..later {
      not (car.lead.bottlenecks.has(nodes[earlier]) and is_ground_point(car, nodes[later]))
    }
  }
}

// Whether a load's current may run through this link on its way.
pub fn conducts(link: Link) -> Bool {
  match link.role {
    :wire(_) | :fuse(_) | :contact(_) | :ground => true
    :load(load) => load.is_series
    :coil => false
  }
}

// The load or coil that the current works. If it meets only series loads, that's the path's own.
pub fn Path.worked(self, car: Wiring) -> LinkId {
  @links().first_where(link => not conducts(car.links[link])) else @load
}

// The relay whose coil the current works, if it works one.
pub fn Path.relay(self, car: Wiring) -> PartId? {
  claim if result is some(relay) { works_coil_of(car, self, relay) }

  coil = try @links().first_where(link => car.links[link].role is :coil)
  car.owner_of(coil)
}

pub fn Path.contacts_of(self, car: Wiring, part: PartId) -> List<LinkId> {
  @links().filter(link => {
    car.links[link].role is :contact(_) and car.owner_of(link) == part
  })
}

// For each switch and relay on the path, the positions that close all the contacts that it uses.
pub fn Path.closing_positions(self, car: Wiring) -> Map<PartId, List<Int>> {
  claim every link in all_links(self) {
    if contact_owner(car, link) is some(part) { result.has(part) }
  }

  claim every part, allowed in result {
    every position: Int {
      allowed.has(position) == closes_all(car, all_links(self), part, position)
    }
  }

  links = @links()
  var positions = Map<PartId, List<Int>>()
  for done, id in links {
    invariant every link in links[..done] {
      if contact_owner(car, link) is some(part) { positions.has(part) }
    }

    invariant every part, allowed in positions {
      every position: Int {
        allowed.has(position) == closes_all(car, links[..done], part, position)
      }
    }

    link = car.links[id]
    :contact(contact) = link.role else continue
    edit allowed = positions.get_or_insert(car.owner_of(id), contact.closed_in)
    allowed.retain(position => contact.closed_in.has(position))
  }

  positions
}

// A stretch that has a coil or a load in it, and whose ends are in the same group, as its links
// from net to net. The current would go around that stretch, however it ran within those nets.
pub fn Path.bypassed(self, car: Wiring, groups: NetGroups) -> List<LinkId>? {
  claim if result is none {
    bypasses_no_load(car, @supply.nodes + @ground.nodes, all_links(self), groups)
  }

  nodes = @nodes()
  links = @links()
  var first_met = Map<NodeId, Int>(), last_load = -1
  for i, node in nodes {
    invariant every _, first in first_met { first < i }
    invariant not has_load_between(car, links, last_load + 1, i - 1)
    invariant every j in 0..i {
      if group_of(car, groups, nodes[j]) is some(group) {
        first_met.get(group) is some(first) and first <= j
      }
    }

    invariant bypasses_no_load(car, nodes[..i], links, groups)

    if i > 0 and car.links[links[i - 1]].is_equipment() { last_load = i - 1 }

    group = groups.get(car.nets[node]) else continue
    start = first_met.get_or_insert(group, i)
    if start <= last_load {
      return links[start..i].filter(link => not car.stays_in_net(car.links[link]))
    }
  }

  none
}

// For each switch and relay on the path, the positions that close it and don't by themselves
// bypass a load on it.
pub fn Path.positions(self, car: Wiring) -> Map<PartId, List<Int>> {
  var positions = Map<PartId, List<Int>>()
  for part, closing in @closing_positions(car) {
    positions[part] =
      closing.filter(position => @bypassed(car, car.groups[(part, position)]) is none)
  }

  positions
}

// A stretch of a path that leaves a net and comes back to it, as its links from net to net.
pub data Detour { net: NodeId, links: List<LinkId> }

// A detour carries no current, since both its ends are at the same voltage. One in the supply is a
// back feed into wiring that's live already, and one around the load is a short circuit.
pub fn Path.detour(self, car: Wiring) -> Detour? {
  claim if result is none {
    enters_no_net_twice(car, @supply.nodes + @ground.nodes, all_links(self))
  }

  nodes = @nodes()
  links = @links()
  var crossed = List<LinkId>(), entered_after = Map.of_pairs([(car.nets[positive], 0)])
  for i, link in links {
    invariant entered_after.has(car.nets[positive])
    invariant every j in 0..i {
      if net_entered(car, nodes, links, j) is some(net) { entered_after.has(net) }
    }

    invariant every j in 0..i { enters_a_new_net(car, nodes, links, j) }

    if car.stays_in_net(car.links[link]) { continue }

    crossed.push(link)
    net = car.nets[nodes[i + 1]]
    if entered_after.get(net) is some(count) { return Detour { net, links: crossed[count..] } }

    entered_after[net] = crossed.size
  }

  none
}

// The place of the first bottleneck among a path's nodes, if a ground point comes after it.
pub fn turns_back_at(car: Wiring, nodes: [NodeId]) -> Int? {
  claim if result is none { meets_no_ground_point_past_a_bottleneck(car, nodes) }

  first = try nodes.find_where(node => car.lead.bottlenecks.has(node))
  if nodes[first + 1..].any(node => car.is_ground_point(node)) { first } else { none }
}

pub fn is_wired(car: Wiring, path: Path) -> Bool {
  claim if result { carries_current(car, path) }

  nodes = path.nodes()
  links = path.links()
  path.supply.nodes.size == path.supply.links.size + 1
    and is_unbroken(car, nodes, links)
    and nodes.first() == positive
    and nodes.last() == chassis
    and Set.of(nodes).size == nodes.size
    and car.links[path.load].is_equipment()
    and links.count(link => not conducts(car.links[link])) <= 1
    and can_be_switched_on(car, path)
    and path.detour(car) is none
    and turns_back_at(car, nodes) is none
}

fn can_be_switched_on(car: Wiring, path: Path) -> Bool {
  claim if result {
    has_a_position_for_each_part(car, path.supply.nodes + path.ground.nodes, all_links(path))
  }

  positions = path.positions(car)
  prove every part, allowed in positions {
    if allowed.size > 0 { closes_all(car, all_links(path), part, allowed[0]) }
  }

  positions.all((_, allowed) => not allowed.is_empty())
}

fn is_unbroken(car: Wiring, nodes: [NodeId], links: [LinkId]) -> Bool {
  claim if result {
    nodes.size == links.size + 1
      and every i, link in links { joins(car, link, nodes[i], nodes[i + 1]) }
  }

  if nodes.size != links.size + 1 { return false }

  for i, id in links {
    link = car.links[id]
    if (link.a, link.b) != (nodes[i], nodes[i + 1])
        and (link.b, link.a) != (nodes[i], nodes[i + 1]) {
      return false
    }
  }

  true
}
