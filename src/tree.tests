import ./fixtures { change_part, new_wrapper, set_terms }

fn ids_in(id: Str) -> List<Text> {
  tree = Tree(new_wrapper())
  assembly = tree.find(id)
  tree.nodes.filter(node => assembly.has(node.assembly.head)).map(node => node.id)
}

test "an assembly has itself and the parts inside it, and no others" {
  expect ids_in("wrapper").size == 8
  expect ids_in("gearbox") == ["gearbox", "bearing", "seal"]
  expect ids_in("seal") == ["seal"]
  expect ids_in("wheel") fails :unknown_part("wheel")
}

test "terms and exclusions pass down until a part has its own" {
  months = Tree(new_wrapper()).nodes.map(node => node.customer?.terms.period.months)
  expect months == [12, 12, 12, 3, none, none, 3, 12]
}

test "a tree that could be read in two ways is refused" {
  var source = new_wrapper()
  change_part(edit source.machine, "labeller", part => { part.id = "seal" })
  expect Tree(source) fails :repeated_part("seal")
  set_terms(edit source, "knife", "short")
  expect Tree(source) fails :excluded_with_terms("knife")
  source.machine.terms = "gold"
  expect Tree(source) fails :unknown_terms("gold")
  source.machine.terms = none
  expect Tree(source) fails :machine_without_terms
}
