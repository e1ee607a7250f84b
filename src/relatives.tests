import ./model { Facts, Pick, World, everyone }

test "the relatives are all whom the model reaches, closest first" (facts: Facts, start: Pick) {
  world = World.new(facts)
  register = world.register()
  pin = Viewpoint.new(register, everyone(register)[start])
  for scope in Scope.all {
    paths = world.paths_from(start).filter(path => {
      path.end() != start and (scope == :any_tie or path.is_blood())
    })

    listed = closest_first(register, pin.routes(scope)).map(id => Int(id))
    expect listed.sorted() == Set.of(paths.map(path => path.end())).keys().sorted()
    distances = listed.map(id => {
      paths.filter(path => path.end() == id).map(path => path.closeness()).min()
        else panic("it's listed")
    })

    expect distances.is_sorted()
  }
}
