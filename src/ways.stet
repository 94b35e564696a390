// Narrows the vehicle down to the links that might carry each load's or coil's current, so that a
// search for its paths needn't look at the rest.
import ./paths { conducts }
import ./routes { Reach }
import ./wiring { Link, LinkId, NodeId, Wiring, chassis, positive }

// One way that a load might be fed. Current enters it at `entry` by some of the `supply` links, and
// leaves at `exit` by some of the `ground` links.
pub data Way { entry: NodeId, exit: NodeId, supply: List<LinkId>, ground: List<LinkId> }

pub type Ways {
  pub readonly own: Map<LinkId, List<Way>>,  // For each load and coil, over the links that conduct.
  served: Map<LinkId, List<LinkId>>,         // See `may_serve`.
  merged: List<Link>,                        // The links, from net to net.
}

type Sides { supply: Side, ground: Side }

// The routes from one of the battery's terminals, from node to node and from net to net.
type Side { root: NodeId, by_node: Reach, by_net: Reach }

pub fn Ways.new(car: Wiring) -> Ways {
  merged = car.links_between(car.nets)
  usable = car.links_where(link => conducts(link)).filter(link => not car.lead.straps.has(link))
  sides = Sides(car, merged, usable)
  own = Map.of(car.equipment(), load => (load, sides.ways(car, load)))
  var served = Map<LinkId, List<LinkId>>()
  for worked in car.links_where(link => not conducts(link)) {
    links = own[worked].flat_map(way => way.links())
    for series in Set.of(links.filter(link => car.links[link].is_equipment())) {
      served.get_or_insert(series, []).push(worked)
    }
  }

  Ways { own, served, merged }
}

// Every coil and ordinary load whose current can run through this series load, and perhaps others.
pub fn Ways.may_serve(self, series: LinkId) -> List<LinkId> { @served.get(series) else [] }

// A load's own ways. A series load also has ways within those of each thing that it serves. Taking
// these one at a time keeps a path from running through two of them.
pub fn Ways.of(self, car: Wiring, load: LinkId) -> List<Way> {
  var found = @own[load]
  for worked in @may_serve(load) {
    for way in @own[worked] {
      links = Set.of(way.supply + [worked] + way.ground)
      if links.has(load) {
        found.append(Sides(car, @merged, links.keys()).ways(car, load))
      }
    }
  }

  found
}

fn Sides.new(car: Wiring, merged: [Link], links: [LinkId]) -> Sides {
  Sides {
    supply: Side(car, merged, links, positive, chassis),
    ground: Side(car, merged, links, chassis, positive),
  }
}

fn Side.new(
  car: Wiring,
  merged: [Link],
  links: [LinkId],
  root: NodeId,
  other_terminal: NodeId,
) -> Side {
  usable = links.filter(link => not car.touches_net(car.links[link], car.nets[other_terminal]))
  Side {
    root,
    by_node: Reach(car.links, usable, root),
    by_net: Reach(merged, usable, car.nets[root]),
  }
}

// The links that might carry the load's current between the battery and this terminal of the load.
fn Side.links_to(self, car: Wiring, load: LinkId, terminal: NodeId) -> List<LinkId>? {
  between_nets = Set.of(try @by_net.links_to(car.nets[terminal]))
  links = (try @by_node.links_to(terminal)).filter(link => {
    link != load and (car.stays_in_net(car.links[link]) or between_nets.has(link))
  })

  without_dead_ends(car, links, @root, terminal)
}

fn Sides.ways(self, car: Wiring, load: LinkId) -> List<Way> {
  link = car.links[load]
  [(link.a, link.b), (link.b, link.a)].filter_map(((entry, exit)) => Way {
    entry,
    exit,
    supply: try @supply.links_to(car, load, entry),
    ground: try @ground.links_to(car, load, exit),
  })
}

pub fn Way.links(self) -> List<LinkId> { @supply + @ground }

pub fn Way.keeping(self, is_kept: fn(LinkId) -> Bool) -> Way {
  Way {
    ..self,
    supply: @supply.filter(link => is_kept(link)),
    ground: @ground.filter(link => is_kept(link)),
  }
}

// The ways that each lack one of these links. Links in a row leave the same way once its dead ends
// are gone, and searching that once for each of them would double the time with every such row.
pub fn Way.without_each(self, car: Wiring, links: [LinkId]) -> List<Way> {
  var ways = List<Way>()
  for left_out in links {
    rest = @keeping(link => link != left_out).trimmed(car) else continue
    _ = ways.push_unique(rest)
  }

  ways
}

// The way without its dead ends, or none if it no longer reaches the battery or the chassis.
pub fn Way.trimmed(self, car: Wiring) -> Way? {
  Way {
    ..self,
    supply: try without_dead_ends(car, @supply, positive, @entry),
    ground: try without_dead_ends(car, @ground, chassis, @exit),
  }
}

// Leaves out each terminal that current could enter but not leave, such as the middle of a
// changeover that leads only to another load. The search would get the same answers without this,
// but each window switch in the vehicle would double its time.
fn without_dead_ends(
  car: Wiring,
  take links: List<LinkId>,
  from: NodeId,
  to: NodeId,
) -> List<LinkId>? {
  var left = links
  loop {
    left = try Reach(car.links, left, from).links_to(to)
    dead_ends = routes.links_by_node(car.links, left).filter((node, meeting) => {
      node != from and node != to and not any_two_close_together(car, meeting)
    })

    if dead_ends.is_empty() { return left }

    left.retain(
      link => not dead_ends.has(car.links[link].a) and not dead_ends.has(car.links[link].b)
    )
  }
}

// These links meet at a node, so any contacts among them are in the same part.
fn any_two_close_together(car: Wiring, meeting: [LinkId]) -> Bool {
  meeting.any(first => meeting.any(second => {
    first != second and match (car.links[first].role, car.links[second].role) {
      (:contact(a), :contact(b)) => a.closed_in.any(position => b.closed_in.has(position))
      else => true
    }
  }))
}
