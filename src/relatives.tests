import random
import ./model { Facts, Pick, Row, World, everyone, path_of, population }

test "the relatives are all whom the model reaches, closest first" (facts: Facts, start: Pick) {
  world = World.new(facts)
  register = world.register()
  pin = Viewpoint.new(register, everyone(register)[start])
  for scope in Scope.all {
    paths = world.paths_from(start).filter(path => {
      path.end() != start and (scope == :any_tie or path.is_blood())
    })

    listed = closest_first(register, pin.routes(scope)).map(id => Int(id))
    expect listed.sorted() == Set.of(paths.map(path => path.end())).keys().sorted()
    distances = listed.map(id => {
      paths.filter(path => path.end() == id).map(path => path.closeness()).min()
        else panic("it's listed")
    })

    expect distances.is_sorted()
  }
}

test "by blood, fewer generations come first, for any pin and any order of rows" (seed: u64) {
  var rng = random.new(seed)
  world = World.close_knit(edit rng)
  var rows = List.filled_by(population, person => Row { person, name: "{person}" })
  rng.shuffle(edit rows)
  register = world.register_of(rows)
  for start in everyone(register) {
    pin = Viewpoint.new(register, start)
    apart = rows.map(row => world.generations_between(rows[Int(start)].person, row.person))
    for id in everyone(register) {
      by_blood = pin.label(id, :any_tie).map(label => path_of(label.also else label.closest))
      named = if by_blood is some(path) and path.is_blood() {
        some(path.generations())
      } else {
        none
      }

      expect named == apart[Int(id)]
    }

    listed = closest_first(register, pin.by_blood)
    expect listed
      .map(id => apart[Int(id)] else panic("they have no ancestor in common"))
      .is_sorted()
  }
}
