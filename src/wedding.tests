import random
import ./helpers { family, id_of }
import ./model { Facts, Pick, Role, Row, World, everyone, population }

fn compare_with_model(world: World, start: Pick, dead: [Pick]) {
  rows = List.filled_by(population, person => {
    Row { person, name: "{person}", died: if dead.has(person) { "2020" } else { "" } }
  })

  register = world.register_of(rows)
  ids = everyone(register)
  paths = world.paths_from(start)
  for end, goal in ids {
    if end == start { continue }
    check = Check.new(register, ids[start], goal)
    doubts = world.doubts(rows, start, end)
    expect check.doubts.size == doubts.size
    expect Set.of(check.doubts.map(doubt => as_numbers(doubt))) == Set.of(doubts)
    expect check.verdict().title
      == model.verdict(paths.filter(path => path.end() == end), doubts.size)
    expect Check.new(register, goal, ids[start]).verdict() == check.verdict()
  }
}

fn as_numbers(doubt: Doubt) -> (Int, Int?) {
  match doubt {
    :lacks_parent(person) => (Int(person), none)
    :married(person, spouse) => (Int(person), Int(spouse))
  }
}

test "the doubts and the verdict are the model's, from either side" (
  facts: Facts,
  start: Pick,
  dead: [Pick; 3],
  unknown: List<(Pick, Role)>,
) {
  var world = World.new(facts)
  compare_with_model(world, start, dead)
  for (child, role) in unknown { world.mark_unknown(child, role) }
  compare_with_model(world, start, dead)
}

test "the same holds where most people are close kin" {
  set_time_limit(120s)
  var rng = random.new(1)
  for round in 0..200 {
    compare_with_model(World.close_knit(edit rng), round % population, [0, 3])
  }
}

test "no impediment is found only if all eight grandparents are recorded" {
  rows = "a\nb\nc\nd\ne\nf\ng\nh\np,,a,b\nq,,c,d\nr,,e,f\nhe,,p,q\nshe,,r,s"
  (last, expected) = each(
    ("s,,g,h", Verdict.no_impediment),
    ("s,,g", Verdict.cannot_tell),
    ("s,,,h", Verdict.cannot_tell),
    ("s,,g,?", Verdict.no_impediment),
    ("s,,?,?", Verdict.no_impediment),
    ("s,,?", Verdict.cannot_tell),
    ("s,,,?", Verdict.cannot_tell),
  )
  register = family("{rows}\n{last}")
  expect Check.new(register, id_of(register, "he"), id_of(register, "she")).verdict() == expected
}
