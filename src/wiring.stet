// A vehicle's wiring as a graph. Its nodes are terminals, splices and ground points, and its links
// are whatever current can flow through between two of them.
import graph
import unicode { name_key }
import ./lead { Lead }

// These are positions in a Wiring's lists.
pub type PartId = Size
pub type NodeId = Size
pub type LinkId = Size

// The battery's terminals are always the first two nodes. Its negative one is the chassis.
pub const positive: NodeId = 0
pub const chassis: NodeId = 1

// These are a relay's two positions.
pub const off = 0
pub const on = 1

pub type Kind = battery | fuse | switch | relay | load | splice | ground
pub type Symbol = box | lamp | motor | horn | resistor

pub data Part {
  id: Text,
  name: Text,
  kind: Kind,
  positions: List<Text> = [],  // A switch or a relay rests in the first of these.
}

// A splice or a ground point is a single node, whose terminal is "".
pub data Node { part: PartId, terminal: Text }

pub data Contact {
  closed_in: List<Int>,  // These index its part's positions.
  coil: LinkId?,         // This is none in a switch.
}

// Another load's current may run through one that `is_series`.
pub data Load { symbol: Symbol, is_series: Bool }

pub type Role =
  | wire(Text)  // with its colour and size
  | fuse(Text)  // with its rating
  | contact(Contact)
  | coil
  | load(Load)
  | ground  // from a ground point to the chassis

pub data Link { a: NodeId, b: NodeId, role: Role }

pub data Wiring {
  vehicle: Text = "",
  parts: List<Part> = [],  // The battery is first.
  nodes: List<Node> = [],
  links: List<Link> = [],
  lead: Lead = Lead {},
  nets: List<NodeId> = [],                        // For each node, the one that stands for its net.
  unfused_nets: List<NodeId> = [],                // The same, were all the fuses pulled out.
  groups: Map<(PartId, Int), NetGroups> = Map(),  // For each position that closes a contact.

  // Ids and terminals are matched in any case, so these maps go by their `name_key`.
  ids: Map<Text, PartId> = Map(),
  terminals: Map<(PartId, Text), NodeId> = Map(),
}

// For each net that a position's contacts touch, the one that stands for all that they join it to.
pub type NetGroups = Map<NodeId, NodeId>

// Whether this is something that current works, and not just something that carries it.
pub fn Link.is_equipment(self) -> Bool { @role is :coil | :load(_) }

// Whether this always conducts, with no voltage across it. The nodes that such links join are a
// net.
pub fn Link.is_solid(self) -> Bool { @role is :wire(_) | :fuse(_) | :ground }

// Whether a path that takes this link stays in the same net. A contact with a fuse across it does,
// and carries current beside that fuse. One with only wires or the chassis across it carries none.
pub fn Wiring.stays_in_net(self, link: Link) -> Bool {
  link.is_solid()
    or (link.role is :contact(_)
      and @nets[link.a] == @nets[link.b]
      and @unfused_nets[link.a] != @unfused_nets[link.b])
}

pub fn Wiring.find_nets(self, joins: fn(Link) -> Bool) -> List<NodeId> {
  var nets = graph.UnionFind.new()
  for link in @links {
    if joins(link) { _ = nets.union(link.a, link.b) }
  }

  List.filled_by(@nodes.size, node => nets.find(node))
}

// This needs the nets.
pub fn Wiring.find_groups(self) -> Map<(PartId, Int), NetGroups> {
  var found = Map<(PartId, Int), NetGroups>()
  for id, link in @links {
    :contact(contact) = link.role else continue
    for position in contact.closed_in {
      edit groups = found.get_or_insert((@owner_of(id), position), Map())
      for net in [@nets[link.a], @nets[link.b]] { _ = groups.get_or_insert(net, net) }
      (kept, dropped) = (groups[@nets[link.a]], groups[@nets[link.b]])
      for net in groups.keys() {
        if groups[net] == dropped { groups[net] = kept }
      }
    }
  }

  found
}

// The part that a node is a terminal of. A splice or a ground point is a part by itself.
pub fn Wiring.part_at(self, node: NodeId) -> read Part { @parts[@nodes[node].part] }

pub fn Wiring.is_ground_point(self, node: NodeId) -> Bool { @part_at(node).kind == :ground }

pub fn Wiring.touches_net(self, link: Link, net: NodeId) -> Bool {
  @nets[link.a] == net or @nets[link.b] == net
}

// The part that a link is inside. A wire isn't inside any, so don't ask about one.
pub fn Wiring.owner_of(self, link: LinkId) -> PartId { @nodes[@links[link].a].part }
pub fn Wiring.part_of(self, link: LinkId) -> read Part { @parts[@owner_of(link)] }

// Whether the link is inside one of these parts. A wire that ends at a part's terminal isn't.
pub fn Wiring.is_inside(self, link: LinkId, parts: Set<PartId>) -> Bool {
  @links[link].role is not :wire(_) and parts.has(@owner_of(link))
}

pub fn Wiring.links_where(self, is_wanted: fn(Link) -> Bool) -> List<LinkId> {
  var found = List<LinkId>()
  for id, link in @links {
    if is_wanted(link) { found.push(id) }
  }

  found
}

// All the loads and relay coils, in the order that they were listed.
pub fn Wiring.equipment(self) -> List<LinkId> { @links_where(link => link.is_equipment()) }

pub fn Wiring.find_part(self, id: Str) -> PartId? { @ids.get(name_key(id)) }

// Looks up an end such as K1.87 or G101.
pub fn Wiring.find_node(self, end: Str) -> NodeId? {
  (id, terminal) = end.cut('.')
  @terminals.get((try @find_part(id), name_key(terminal else "")))
}

// The name that the wiring list gives a node, such as K1.87 or G101.
pub fn Wiring.node_name(self, node: NodeId) -> Text {
  Node { part, terminal } = @nodes[node]
  if terminal.is_empty() { @parts[part].id } else { "{@parts[part].id}.{terminal}" }
}

// Such as "H1 Horn", or just "H1" if it has no name.
pub fn Part.title(self) -> Text {
  if @name.is_empty() { @id } else { "{@id} {@name}" }
}

pub fn Link.other_end(self, node: NodeId) -> NodeId {
  if node == @a { @b } else { @a }
}

// The links with each end moved to its node's net in `nets`. They keep their numbers.
pub fn Wiring.links_between(self, nets: [NodeId]) -> List<Link> {
  @links.map(link => Link { ..link, a: nets[link.a], b: nets[link.b] })
}

pub fn Link.is_closed_in(self, position: Int) -> Bool {
  @role is :contact(contact) and contact.closed_in.has(position)
}

// The coil that works this link, if it's a relay's contact.
pub fn Link.coil(self) -> LinkId? {
  :contact(contact) = @role else return none
  contact.coil
}

pub spec fn is_contact_of(car: Wiring, link: Int, coil: LinkId) -> Bool {
  car.links.get(link) is some(found) and found.role is :contact(contact) and contact.coil == coil
}
