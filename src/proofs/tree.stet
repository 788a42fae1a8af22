// What stays true as the tree is built, and what follows from it.
part of tree

pub proof fn assembly_is_what_was_asked(
  parts: Tree,
  source: Record,
  id: Text?,
  assembly: Assembly,
) {
  require parts.follows(source)
  require parts.nodes.get(assembly.head) is some(node)
    and node.assembly == assembly
    and if id is some(named) { node.id == named } else { assembly.head == 0 }

  spec all = places_in(source.machine, none)
  claim all.filter(place => place.is_in(id)) == all[assembly.head..assembly.end]

  filter_keeps_run(all, id, assembly.head, assembly.end)
}

pub proof fn unknown_part_holds_nothing(parts: Tree, source: Record, id: Text?) {
  require parts.follows(source)

  spec all = places_in(source.machine, none)
  claim if id is some(named) and not any node in parts.nodes { node.id == named } {
    all.filter(place => place.is_in(id)).is_empty()
  } by {
    filter_keeps_run(all, id, 0, 0)
  }
}

proof fn filter_keeps_run(all: [Place], id: Text?, head: Int, end: Int) {
  require 0 <= head <= end <= all.size
  require every at, place in all { place.is_in(id) == (head <= at < end) }
  claim all.filter(place => place.is_in(id)) == all[head..end]

  last = all.size - 1
  if last >= 0 {
    filter_keeps_run(all[..last], id, min(head, last), min(end, last))
  }
}

pub spec fn Node.follows(self, source: Record) -> Bool {
  @id == @place.id
    and @place.has_customer_contract(@customer, source)
    and is_supplier_contract(@supplier, @place.supplier, source)
}

// The assemblies around a part come before it, and those from `commissioned_with` on start it.
spec fn Node.has_path_in(self, positions: Map<Text, Position>) -> Bool {
  @commissioned_with <= @assembly.head
    and (every id in @place.started_by { @place.path.has(id) })
    and every id in @place.path {
      positions.get(id) is some(at)
        and at <= @assembly.head
        and @place.started_by.has(id) == (@commissioned_with <= at)
    }
}

// Each assembly from `first` on has exactly the parts whose path leads through it.
spec fn are_complete(nodes: [Node], first: Size) -> Bool {
  every head in first..nodes.size {
    head < nodes[head].assembly.end <= nodes.size and every part in 0..nodes.size {
      (head <= part < nodes[head].assembly.end) == nodes[part].place.path.has(nodes[head].id)
        and if head <= part < nodes[head].assembly.end {
          nodes[part].assembly.end <= nodes[head].assembly.end
        }
    }
  }
}

// Of the assemblies before `first`, the later parts are in just those that lead to `around`.
spec fn are_inside(nodes: [Node], first: Size, around: Place?) -> Bool {
  every part in first..nodes.size {
    every head in 0..first {
      nodes[part].place.path.has(nodes[head].id)
        == (around is some(place) and place.path.has(nodes[head].id))
    }
  }
}
