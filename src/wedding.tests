import random
import ./helpers { accepted, sketch, headings, id_of }
import ./model { Facts, Path, Pick, Role, Row, World, everyone, population }

fn compare_with_model(world: World, start: Pick, dead: [Pick]) {
  rows = List.filled_by(population, person => {
    died = dead.find(person).map(at => ["2020", "?", "2020-05-06"][at]) else ""
    Row { person, name: "{person}", died }
  })

  register = world.register_of(rows)
  ids = everyone(register)
  paths = world.paths_from(start)
  for end, goal in ids {
    if end == start { continue }
    check = Check.new(register, ids[start], goal)
    doubts = world.doubts(rows, start, end)
    expect check.doubts.size == doubts.size
    expect Set.of(check.doubts.map(doubt => as_numbers(doubt))) == Set.of(doubts)
    expect check.verdict().title
      == model.verdict(paths.filter(path => path.end() == end), doubts.size)
    expect Check.new(register, goal, ids[start]).verdict() == check.verdict()
  }
}

fn as_numbers(doubt: Doubt) -> (Int, Int?) {
  match doubt {
    :lacks_parent(person) => (Int(person), none)
    :married(person, spouse) => (Int(person), Int(spouse))
  }
}

test "the doubts and the verdict are the model's, from either side" (
  facts: Facts,
  start: Pick,
  dead: [Pick; 3],
  unknown: List<(Pick, Role)>,
) {
  var world = World.new(facts)
  compare_with_model(world, start, dead)
  for (child, role) in unknown { world.mark_unknown(child, role) }
  compare_with_model(world, start, dead)
}

test "the same holds where most people are close kin" {
  set_time_limit(120s)
  var rng = random.new(1)
  for round in 0..200 {
    compare_with_model(World.close_knit(edit rng), round % population, [0, 3])
  }
}

// Whether a way bars through a brother or a sister, as one to a great-aunt or a wife's sister does.
// A direct line may be of any length, so no limit on the doubts could cover those.
fn bars_outside_direct_line(way: Path) -> Bool {
  ties = way.steps.map(step => step.0)
  way.impediment() is some((:blood | :marriage, _, :bars))
    and (ties.has(:sibling) or (ties.has(:parent) and ties.has(:child)))
}

// This knows nothing of whose blanks are doubts. Everyone has died and has no other blank, so that
// no other doubt can stand in for the missing one.
test "no blank clears a couple whom a brother's or a sister's line bars" {
  set_time_limit(120s)
  var rng = random.new(1), hidden = 0
  rows = List.filled_by(population, person => Row { person, name: "{person}", died: "2020" })
  for _ in 0..100 {
    var truth = World.close_knit(edit rng)
    cells = rows.flat_map(row => Role.all.map(role => (row.person, role)))
    for (child, role) in cells { truth.mark_unknown(child, role) }
    barred = rows
      .flat_map(row => truth.paths_from(row.person))
      .filter(way => bars_outside_direct_line(way))
      .map(way => (way.start, way.end()))

    for (child, role) in cells {
      var known = copy truth
      known.leave_blank(child, role)
      register = known.register_of(rows)
      ids = everyone(register)
      for (start, end) in Set.of(barred) {
        verdict = Check.new(register, ids[start], ids[end]).verdict()
        expect verdict != :no_impediment
        if verdict == :cannot_tell { hidden += 1 }
      }
    }
  }

  expect hidden >= 1000
}

test "no impediment is found only if all eight grandparents are recorded" {
  grandparents = "a b c d e f g h".words().map(name => "{name},,?,?").join("\n")
  rows = "{grandparents}\np,,a,b\nq,,c,d\nr,,e,f\nhe,,p,q\nshe,,r,s"
  (last, expected) = each(
    ("s,,g,h", Verdict.no_impediment),
    ("s,,g", Verdict.cannot_tell),
    ("s,,,h", Verdict.cannot_tell),
    ("s,,g,?", Verdict.no_impediment),
    ("s,,?,?", Verdict.no_impediment),
    ("s,,?", Verdict.cannot_tell),
    ("s,,,?", Verdict.cannot_tell),
  )
  register = sketch("{rows}\n{last}")
  expect Check.new(register, id_of(register, "he"), id_of(register, "she")).verdict() == expected
}

test "each of thousands of late wives is one doubt" {
  var text = headings + "he,he,,M,,,,?,?,,\nshe,she,,F,,,,?,?,,\n"
  for at in 0..5000 { text.add("w{at},w{at},,F,,1990,,,,he,\n") }
  register = accepted(text)
  expect Check.new(register, id_of(register, "he"), id_of(register, "she")).doubts.size == 5000
}
