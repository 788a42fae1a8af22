// The assembly tree as a list, in which each assembly is followed by all that's inside it.
import ./problem { Problem }
import ./record { Record }
import ./terms { Contract }

// A part's index in that list.
pub type Position = Size

// The part at `head`, and all the parts inside it.
pub data Assembly { head: Position, end: Position }

pub fn Assembly.has(self, part: Position) -> Bool { @head <= part < @end }

pub data Node {
  id: Text,
  name: Text?,
  depth: Size,
  assembly: Assembly,
  commissioned_with: Position,  // The outermost assembly whose commissioning reaches this part.
  customer: Contract?,          // None if the part is excluded.
  supplier: Contract?,          // For the part that the machine was delivered with.
}

pub type Tree { pub readonly nodes: List<Node>, positions: Map<Text, Position> }

pub fn Tree.new(source: Record) -> Tree {
  var tree = Tree { nodes: [], positions: Map() }
  tree.add(source, source.machine, none)
  tree
}

pub fn Tree.find(self, id: Str) -> Assembly {
  position = @positions.get(id) else fail Problem.unknown_part(id)
  @nodes[position].assembly
}

fn Tree.add(edit self, source: Record, part: record.Part, parent: Node?) fails Problem {
  if @positions.has(part.id) { fail Problem.repeated_part(part.id) }
  head = @nodes.size
  node = Node {
    id: part.id,
    name: part.name,
    depth: if parent is some(above) { above.depth + 1 } else { 0 },
    assembly: Assembly { head, end: head + 1 },
    commissioned_with: if parent is some(above) and not part.commissioned_separately {
      above.commissioned_with
    } else {
      head
    },
    customer: customer_contract(source, part, parent),
    supplier: if part.supplier is some(own) {
      source.supplier_contract(own)
    } else {
      parent?.supplier
    },
  }

  @positions[part.id] = head
  @nodes.push(node)
  for inner in part.parts { @add(source, inner, node) }
  @nodes[head].assembly.end = @nodes.size
}

fn customer_contract(source: Record, part: record.Part, parent: Node?) -> Contract? {
  if part.terms is some(name) {
    if part.excluded { fail Problem.excluded_with_terms(part.id) }
    return source.customer_contract(name)
  }

  if part.excluded { return none }
  above = parent else fail Problem.machine_without_terms
  above.customer
}
