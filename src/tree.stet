// The assembly tree as a list, in which each assembly is followed by all that's inside it.
part proofs/tree

import ./places { Place, is_supplier_contract, place_of, places_in }
import ./problem { Problem }
import ./record { Record }
import ./terms { Contract }

// A part's index in that list.
pub type Position = Size

// The part at `head`, and all the parts inside it.
pub data Assembly { head: Position, end: Position }

pub fn Assembly.has(self, part: Position) -> Bool { @head <= part < @end }

pub data Node {
  id: Text,
  name: Text?,
  depth: Size,
  assembly: Assembly,
  commissioned_with: Position,  // The outermost assembly whose commissioning reaches this part.
  customer: Contract?,          // None if the part is excluded.
  supplier: Contract?,          // For the part that the machine was delivered with.
  place: ProofOnly<Place>,
}

pub type Tree { pub readonly nodes: List<Node>, positions: Map<Text, Position> }
  claim every at, node in @nodes { @positions.get(node.id) == at and node.assembly.head == at }
  claim every id, at in @positions { at < @nodes.size and @nodes[at].id == id }
  claim every node in @nodes { node.has_path_in(@positions) }

pub fn Tree.new(source: Record) -> Tree {
  claim if succeeds { result.follows(source) }

  var tree = Tree { nodes: [], positions: Map() }
  tree.add(source, source.machine, none)
  tree
}

// The tree lists the record's parts under their own contracts, and each assembly has exactly the
// parts that the record puts inside it.
pub spec fn Tree.follows(self, source: Record) -> Bool {
  @nodes.map(node => node.place) == places_in(source.machine, none)
    and (every node in @nodes { node.follows(source) })
    and are_complete(@nodes, 0)
    and @nodes.first()?.assembly.end == @nodes.size
}

pub fn Tree.find(self, id: Str) -> Assembly {
  claim succeeds == any node in @nodes { node.id == id }
  claim if succeeds { @is_named(result, id) }

  position = @positions.get(id) else fail Problem.unknown_part(id)
  @nodes[position].assembly
}

pub spec fn Tree.is_named(self, assembly: Assembly, id: Str) -> Bool {
  @nodes.get(assembly.head) is some(node) and node.id == id and node.assembly == assembly
}

fn Tree.add(edit self, source: Record, part: record.Part, parent: Node?) fails Problem {
  proved require if parent is some(above) {
    above.follows(source) and above.has_path_in(@positions) and above.assembly.head < @nodes.size
  }

  spec first = old @nodes.size
  claim if succeeds {
    @nodes.size > first and every at in 0..first { @nodes[at] == (old @nodes)[at] }
  }

  claim if succeeds {
    @nodes.map(node => node.place)
      == (old @nodes).map(node => node.place) + places_in(part, parent?.place)
  }

  claim if succeeds {
    every at in first..@nodes.size { @nodes[at].follows(source) }
  }

  claim if succeeds {
    are_complete(@nodes, first) and @nodes[first].assembly.end == @nodes.size
  }

  claim if succeeds { are_inside(@nodes, first, parent?.place) }

  if @positions.has(part.id) { fail Problem.repeated_part(part.id) }
  head = @nodes.size
  node = Node {
    id: part.id,
    name: part.name,
    depth: if parent is some(above) { above.depth + 1 } else { 0 },
    assembly: Assembly { head, end: head + 1 },
    commissioned_with: if parent is some(above) and not part.commissioned_separately {
      above.commissioned_with
    } else {
      head
    },
    customer: customer_contract(source, part, parent),
    supplier: if part.supplier is some(own) {
      source.supplier_contract(own)
    } else {
      parent?.supplier
    },
    place: proof_only(place_of(part, parent?.place)),
  }

  @positions[part.id] = head
  @nodes.push(node)
  for done, inner in part.parts {
    invariant @nodes.size > head and @nodes[head] == node
    invariant every at in 0..head { @nodes[at] == (old @nodes)[at] }
    invariant @nodes.map(added => added.place)
      == (old @nodes).map(added => added.place)
        + [node.place]
        + part.parts[..done].flat_map(earlier => places_in(earlier, node.place))
    invariant every at in head..@nodes.size { @nodes[at].follows(source) }
    invariant are_complete(@nodes, head + 1)
    invariant are_inside(@nodes, head + 1, node.place)

    @add(source, inner, node)
  }

  @nodes[head].assembly.end = @nodes.size
}

fn customer_contract(source: Record, part: record.Part, parent: Node?) -> Contract? {
  if part.terms is some(name) {
    if part.excluded { fail Problem.excluded_with_terms(part.id) }
    return source.customer_contract(name)
  }

  if part.excluded { return none }
  above = parent else fail Problem.machine_without_terms
  above.customer
}
