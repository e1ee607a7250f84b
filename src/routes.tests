import ./helpers { id_of, river }
import ./model { Facts, Pick, World, everyone, path_of }
import ./naming

fn closest(from: Str, to: Str, scope: Scope = :any_tie) -> Text? {
  register = river()
  routes = Routes.new(register, id_of(register, from), scope)
  naming.label(register, try routes.chain_to(id_of(register, to)))
}

test "the closest tie is chosen" {
  expect closest("Ana Ilić", "Goran Perić") == "sister's husband"
  expect closest("Ana Ilić", "Dunja Savić") == "daughter's godmother"
  expect closest("Ana Ilić", "Sanja Lazić") == "second cousin"
  expect closest("Ana Ilić", "Tijana Kovač") == "first cousin's wife"
  expect closest("Ana Ilić", "Ana Ilić") == "self"
  expect closest("Ana Ilić", "Mihailo Tomić") is none
}

test "a wife is a wife before she's a cousin" {
  expect closest("Ivan Kovač", "Tijana Kovač") == "wife"
  expect closest("Ivan Kovač", "Tijana Kovač", :blood_only) == "second cousin"
}

test "an aunt is an aunt before she's a godmother" {
  expect closest("Sanja Lazić", "Gordana Babić") == "aunt"
}

test "having a child or a godchild in common doesn't make people blood relatives" {
  expect closest("Ana Ilić", "Vuk Radić", :blood_only) is none
  expect closest("Mila Radić", "Dunja Savić", :blood_only) is none
}

test "the chain to each person is one of the model's closest" (facts: Facts, start: Pick) {
  world = World.new(facts)
  register = world.register()
  ids = everyone(register)
  all_paths = world.paths_from(start)
  for scope in Scope.all {
    routes = Routes.new(register, ids[start], scope)
    for end, id in ids {
      paths = all_paths.filter(path => path.end() == end and (scope == :any_tie or path.is_blood()))
      best = paths.map(path => path.closeness()).min()
      expect routes.distance_to(id).map(apart => (apart.steps, apart.links, apart.generations))
        == best
      found = routes.chain_to(id).map(chain => path_of(chain))
      expect found.map(path => path.closeness()) == best
      if found is some(path) { expect paths.has(path) }
    }
  }
}
