// What makes a layout sound, and facts about the ways through a zone's tree.
part of layout

// All that the other modules' proofs need of a layout. Each one that's read from text is sound.
pub spec fn Layout.is_sound(self) -> Bool {
  @has_trees() and @has_mouths() and @has_right_exits() and @is_connected()
}

pub spec fn Layout.has_trees(self) -> Bool {
  every zone in @zones { zone.is_tree() }
}

pub spec fn Zone.is_tree(self) -> Bool {
  every index, node in @nodes {
    match node.parent {
      some(parent) => Int(parent) < index and @nodes[parent].dock is none
      none => index == 0
    }
  } and every dock, mouth in @mouths { Int(mouth) < @nodes.size and @nodes[mouth].dock == dock }
}

// Each dock has an id, and a mouth in each of its zones.
pub spec fn Layout.has_mouths(self) -> Bool {
  @docks.size <= 1 << 32 and every dock: DockId {
    match @kind_of(dock) {
      some(:station(zone, _)) => @opens_into(dock, zone)
      some(:bay(one, other)) => @opens_into(dock, one) and @opens_into(dock, other)
      none => true
    }
  }
}

pub spec fn Layout.kind_of(self, dock: DockId) -> DockKind? {
  if Int(dock) < @docks.size { @docks[dock].kind } else { none }
}

pub spec fn Layout.is_bay(self, dock: DockId) -> Bool { @kind_of(dock) is some(:bay(_, _)) }

pub spec fn Layout.opens_into(self, dock: DockId, zone: ZoneId) -> Bool {
  Int(zone) < @zones.size and @zones[zone].mouths.has(dock)
}

// Each exit is a bay into a zone that's one bay nearer to the destination.
pub spec fn Layout.has_right_exits(self) -> Bool {
  every from: ZoneId {
    every to: ZoneId {
      if @exit(from, to) is some(exit) {
        from != to
          and @joins(exit.bay, from, exit.into)
          and @reaches(exit.into, to)
          and exit.bays_in_all == @distance(exit.into, to) + 1
          and exit.bays_in_all > 0
      }
    }
  }
}

pub spec fn Layout.exit(self, from: ZoneId, to: ZoneId) -> Exit? {
  if Int(from) < @zones.size { @zones[from].exits.get(to) } else { none }
}

pub spec fn Layout.joins(self, bay: DockId, one: ZoneId, other: ZoneId) -> Bool {
  @kind_of(bay) == :bay(one, other) or @kind_of(bay) == :bay(other, one)
}

pub spec fn Layout.reaches(self, from: ZoneId, to: ZoneId) -> Bool {
  from == to or @exit(from, to) is not none
}

pub spec fn Layout.distance(self, from: ZoneId, to: ZoneId) -> Int {
  @exit(from, to)?.bays_in_all else 0
}

pub spec fn Layout.is_connected(self) -> Bool {
  every from: ZoneId {
    every to: ZoneId {
      if Int(from) < @zones.size and Int(to) < @zones.size { @reaches(from, to) }
    }
  }
}

// Whether the way from a node to the blower includes `inner`, which may be the node itself.
pub spec fn Zone.passes(self, node: NodeId, inner: NodeId) -> Bool {
  decreases Int(node)
  claim if result { inner <= node }

  if node == inner { return true }
  Int(node) < @nodes.size
    and @nodes[node].parent is some(parent)
    and parent < node
    and @passes(parent, inner)
}

// A way that passes a node goes on through its parent.
pub proof fn passes_parent(tree: Zone, node: NodeId, inner: NodeId) {
  require tree.is_tree(), Int(node) < tree.nodes.size, tree.passes(node, inner)
  decreases Int(node)
  claim if tree.nodes[inner].parent is some(parent) { tree.passes(node, parent) }

  if node != inner and tree.nodes[node].parent is some(next) { passes_parent(tree, next, inner) }
}

// The branch of a diverter that a node is on.
pub spec fn Zone.branch_toward(self, diverter: NodeId, node: NodeId) -> NodeId {
  decreases Int(node)
  claim if node != diverter and @passes(node, diverter) {
    @passes(node, result) and Int(result) < @nodes.size and @nodes[result].parent == diverter
  }

  if Int(node) < @nodes.size and @nodes[node].parent is some(parent) and diverter < parent < node {
    @branch_toward(diverter, parent)
  } else {
    node
  }
}
