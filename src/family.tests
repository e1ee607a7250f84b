import ./helpers { id_of, river }
import ./model { Facts, World, everyone, path_of }
import ./naming

fn listed(name: Str) -> List<Text> {
  register = river()
  members(register, id_of(register, name)).map(chain => {
    "{naming.label(register, chain)}: {register.people[chain.end()].name}"
  })
}

test "a family is listed by role, and the eldest first" {
  expect listed("Milan Lazić") == [
    "self: Milan Lazić",
    "father: Radomir Lazić",
    "mother: Desanka Lazić",
    "sister: Gordana Babić",
    "wife: Slavica Lazić",
    "wife: Biljana Lazić",
    "son: Bojan Lazić",
    "daughter: Tijana Kovač",
    "daughter: Sanja Lazić",
    "godfather: Petar Ilić",
    "godson: Lazar Savić",
  ]
}

test "children of two recorded mothers are half siblings, but not those of unrecorded fathers" {
  expect listed("Tijana Kovač")[3..5] == ["half-brother: Bojan Lazić", "sister: Sanja Lazić"]
  expect listed("Uroš Savić")[1..4]
    == ["mother: Smilja Savić", "sister: Dunja Savić", "child's mother: Sanja Lazić"]
}

expect listed("Mihailo Tomić") == ["self: Mihailo Tomić"]

test "a family has just the model's members, each once for each role" (facts: Facts) {
  world = World.new(facts)
  register = world.register()
  for start, id in everyone(register) {
    expected = world.paths_from(start).filter(path => {
      ties = path.steps.map(step => step.0)
      ties.size <= 1 or ties == [:parent, :child]
    })

    listed = members(register, id).map(chain => path_of(chain))
    expect listed.size == expected.size and Set.of(listed) == Set.of(expected)
  }
}
