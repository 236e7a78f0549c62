// The fixed shape of a tube network.
//
// Each zone is a tree, with its blower above the root. The forks are diverters and the leaves are
// docks, where a carrier can come to rest. A station's receiving bin is a dock in one zone, and a
// holding bay is a dock that two zones share.

// How far a carrier is sucked past its junction, so that the diverter is clear to turn.
pub const overrun_meters = 4

pub const max_carriers = 2_000

pub type Meters = Int where overrun_meters <= it <= 10_000
pub type Places = Int where 1 <= it <= 1_000
pub type Stock = Int where 0 <= it <= 1_000

pub type ZoneId = index of Layout.zones
pub type DockId = index of Layout.docks
pub type NodeId = index of Zone.nodes

pub data Layout { zones: List<Zone> = [], docks: List<Dock> = [] }

pub data Zone {
  name: Text,
  nodes: List<Node> = [],               // Each node comes after its parent.
  mouths: Map<DockId, NodeId> = Map(),  // The node at which each dock opens into this zone.
  exits: Map<ZoneId, Exit> = Map(),     // The first step toward each other zone.
}

pub data Exit { bay: DockId, into: ZoneId, bays_in_all: Int }

// A diverter or a dock's mouth, with the stretch of tube that leads from it toward the blower.
pub data Node {
  name: Text,
  parent: NodeId?,  // This is none for the diverter next to the blower.
  meters: Meters,
  dock: DockId?,  // This is none for a diverter.
}

pub data Dock { name: Text, places: Places, kind: DockKind }

// A station's stock is the number of empties that it starts with, and would like to have.
pub type DockKind = station(zone: ZoneId, stock: Stock) | bay(ZoneId, ZoneId)

// The tube between a node and its parent.
pub data Stretch { zone: ZoneId, node: NodeId }

// All that the other modules' proofs need of a layout. Each one that's read from text is sound.
pub spec fn Layout.is_sound(self) -> Bool {
  @has_trees() and @has_mouths() and @has_right_exits() and @is_connected()
}

pub spec fn Layout.has_trees(self) -> Bool {
  every zone in @zones { zone.is_tree() }
}

pub spec fn Zone.is_tree(self) -> Bool {
  every index, node in @nodes {
    match node.parent {
      some(parent) => Int(parent) < index and @nodes[parent].dock is none
      none => index == 0
    }
  } and every dock, mouth in @mouths { Int(mouth) < @nodes.size and @nodes[mouth].dock == dock }
}

// Each dock has an id, and a mouth in each of its zones.
pub spec fn Layout.has_mouths(self) -> Bool {
  @docks.size <= 1 << 32 and every dock: DockId {
    match @kind_of(dock) {
      some(:station(zone, _)) => @opens_into(dock, zone)
      some(:bay(one, other)) => @opens_into(dock, one) and @opens_into(dock, other)
      none => true
    }
  }
}

pub spec fn Layout.kind_of(self, dock: DockId) -> DockKind? {
  if Int(dock) < @docks.size { @docks[dock].kind } else { none }
}

pub spec fn Layout.is_bay(self, dock: DockId) -> Bool { @kind_of(dock) is some(:bay(_, _)) }

pub spec fn Layout.opens_into(self, dock: DockId, zone: ZoneId) -> Bool {
  Int(zone) < @zones.size and @zones[zone].mouths.has(dock)
}

// Each exit is a bay into a zone that's one bay nearer to the destination.
pub spec fn Layout.has_right_exits(self) -> Bool {
  every from: ZoneId {
    every to: ZoneId {
      if @exit(from, to) is some(exit) {
        from != to
          and @joins(exit.bay, from, exit.into)
          and @reaches(exit.into, to)
          and exit.bays_in_all == @distance(exit.into, to) + 1
          and exit.bays_in_all > 0
      }
    }
  }
}

pub spec fn Layout.exit(self, from: ZoneId, to: ZoneId) -> Exit? {
  if Int(from) < @zones.size { @zones[from].exits.get(to) } else { none }
}

pub spec fn Layout.joins(self, bay: DockId, one: ZoneId, other: ZoneId) -> Bool {
  @kind_of(bay) == :bay(one, other) or @kind_of(bay) == :bay(other, one)
}

pub spec fn Layout.reaches(self, from: ZoneId, to: ZoneId) -> Bool {
  from == to or @exit(from, to) is not none
}

pub spec fn Layout.distance(self, from: ZoneId, to: ZoneId) -> Int {
  @exit(from, to)?.bays_in_all else 0
}

pub spec fn Layout.is_connected(self) -> Bool {
  every from: ZoneId {
    every to: ZoneId {
      if Int(from) < @zones.size and Int(to) < @zones.size { @reaches(from, to) }
    }
  }
}

// Whether the way from a node to the blower includes `inner`, which may be the node itself.
pub spec fn Zone.passes(self, node: NodeId, inner: NodeId) -> Bool {
  decreases Int(node)
  claim if result { inner <= node }

  if node == inner { return true }
  Int(node) < @nodes.size
    and @nodes[node].parent is some(parent)
    and parent < node
    and @passes(parent, inner)
}

// A way that passes a node goes on through its parent.
pub proof fn passes_parent(tree: Zone, node: NodeId, inner: NodeId) {
  require tree.is_tree(), Int(node) < tree.nodes.size, tree.passes(node, inner)
  decreases Int(node)
  claim if tree.nodes[inner].parent is some(parent) { tree.passes(node, parent) }

  if node != inner and tree.nodes[node].parent is some(next) { passes_parent(tree, next, inner) }
}

// The branch of a diverter that a node is on.
pub spec fn Zone.branch_toward(self, diverter: NodeId, node: NodeId) -> NodeId {
  decreases Int(node)
  claim if node != diverter and @passes(node, diverter) {
    @passes(node, result) and Int(result) < @nodes.size and @nodes[result].parent == diverter
  }

  if Int(node) < @nodes.size and @nodes[node].parent is some(parent) and diverter < parent < node {
    @branch_toward(diverter, parent)
  } else {
    node
  }
}

pub fn Zone.parent_of(self, node: NodeId) -> NodeId {
  @nodes[node].parent else panic("nothing goes beyond the diverter next to the blower")
}

pub fn Layout.zone_of(self, station: DockId) -> ZoneId {
  :station(zone, _) = @docks[station].kind else panic("expected a station")
  zone
}

pub fn Layout.bays_between(self, from: ZoneId, to: ZoneId) -> Int {
  if from == to { 0 } else { @zones[from].exits[to].bays_in_all }
}

pub fn Layout.stock_of(self, station: DockId) -> Stock {
  :station(_, stock) = @docks[station].kind else panic("expected a station")
  stock
}

pub fn Layout.is_station(self, dock: DockId) -> Bool {
  Int(dock) < @docks.size and @docks[dock].kind is :station(_, _)
}

pub fn Layout.stations(self) -> List<DockId> {
  claim every dock: DockId { result.has(dock) == @is_station(dock) }

  @dock_ids().filter(dock => @is_station(dock))
}

pub fn Layout.bays(self) -> List<DockId> {
  @dock_ids().filter(dock => @docks[dock].kind is :bay(_, _))
}

fn Layout.dock_ids(self) -> List<DockId> { List.filled_by(@docks.size, index => DockId(index)) }

pub fn Layout.find_station(self, name: Str) -> DockId? {
  @stations().first_where(station => @docks[station].name == name)
}

pub fn Layout.stretches(self) -> List<Stretch> {
  var stretches = List<Stretch>()
  for zone: ZoneId, tree in @zones {
    for node: NodeId, _ in tree.nodes { stretches.push(Stretch { zone, node }) }
  }

  stretches
}

pub fn Layout.node(self, stretch: Stretch) -> read Node { @zones[stretch.zone].nodes[stretch.node] }

// A stretch is named for its ends, with the one nearer the blower first.
pub fn Layout.stretch_name(self, stretch: Stretch) -> Text {
  zone = @zones[stretch.zone]
  node = @node(stretch)
  inner = if node.parent is some(parent) { zone.nodes[parent].name } else { zone.name }
  "{inner}/{node.name}"
}

pub fn Layout.find_stretch(self, name: Str) -> Stretch? {
  @stretches().first_where(stretch => @stretch_name(stretch) == name)
}
