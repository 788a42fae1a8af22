import ./helpers { cartoner }

fn ids_in(id: Str) -> List<Text> {
  tree = Tree(cartoner())
  assembly = tree.find(id)
  tree.nodes.filter(node => assembly.has(node.assembly.head)).map(node => node.id)
}

test "an assembly has itself and the parts inside it, and no others" {
  expect ids_in("cartoner").size == 8
  expect ids_in("gearbox") == ["gearbox", "bearing", "seal"]
  expect ids_in("seal") == ["seal"]
  expect ids_in("wheel") fails :unknown_part("wheel")
}

test "terms and exclusions pass down until a part has its own" {
  months = Tree(cartoner()).nodes.map(node => node.customer?.terms.period.months)
  expect months == [12, 12, 12, 3, none, none, 3, 12]
}

test "a tree that could be read in two ways is refused" {
  var source = cartoner()
  source.machine.parts[2].id = "seal"
  expect Tree(source) fails :repeated_part("seal")
  source.machine.parts[1].terms = "short"
  expect Tree(source) fails :excluded_with_terms("knife")
  source.machine.terms = "gold"
  expect Tree(source) fails :unknown_terms("gold")
  source.machine.terms = none
  expect Tree(source) fails :machine_without_terms
}
