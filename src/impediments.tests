import random
import ./helpers { sketch, id_of }
import ./model { Facts, Path, Pick, World, everyone, path_of, population }
import ./naming
import ./routes { Routes }
import ./ways { Ways }

// `ways` are all the ways from `start` to `goal`.
fn expect_gravest_of(ways: [Path], register: Register, start: Id, goal: Id) {
  for ground in Ground.all {
    ties = ways.filter(way => way.impediment() is some((its_ground, _, _)) and its_ground == ground)
    barring = ties.filter(way => way.impediment() is some((_, _, :bars)))
    worst = if barring.is_empty() { ties } else { barring }
    found = gravest(register, ground, start, goal)
    expect (found is none) == ties.is_empty()
    if found is some(tie) {
      path = path_of(tie.chain)
      expect worst.has(path) and worst.all(way => path.closeness() <= way.closeness())
      expect path.impediment() == (ground, tie.degree, tie.gravity)
    }
  }
}

fn compare_with_model(world: World, start: Pick) {
  register = world.register()
  ids = everyone(register)
  paths = world.paths_from(start)
  for end, goal in ids {
    if end == start { continue }
    expect_gravest_of(paths.filter(path => path.end() == end), register, ids[start], goal)
  }
}

test "each ground has the closest of the model's gravest ties" (facts: Facts, start: Pick) {
  compare_with_model(World.new(facts), start)
}

test "the same holds where most people are close kin" {
  set_time_limit(120s)
  var rng = random.new(1)
  for round in 0..300 {
    compare_with_model(World.close_knit(edit rng), round % population)
  }
}

// Most people have one parent, from just before them, so lines are long and sometimes cross.
fn deep_register(edit rng: random.Rng, size: Int) -> Register {
  var rows = ""
  for person in 0..size {
    var parents: List<Text> = ["", ""]
    for _ in 0..(if rng.below(2) == 0 { 2 } else { 1 }) {
      parent = person - 1 - rng.below(4)
      if parent >= 0 { parents[parent % 2] = "{parent}" }
    }

    spouse = if person > 0 and rng.below(6) == 0 { "{rng.below(person)}" } else { "" }
    rows.add("{person},,{parents.join(",")},{spouse}\n")
  }

  sketch(rows)
}

// Eight people are too few to reach the limits on degrees.
test "in deeper registers, it has the closest of the gravest of all the ways" {
  set_time_limit(120s)
  var rng = random.new(2)
  for _ in 0..60 {
    register = deep_register(edit rng, 20)
    start = Id.at(register.people, rng.below(register.people.size))
    from_start = Routes.new(register, start, :any_tie)
    for goal: Id, _ in register.people {
      if goal == start { continue }
      var ways = Ways.new(register, from_start, goal)
      ways.find_up_to(register, Int.max_value())
      expect_gravest_of(ways.found.map(chain => path_of(chain)), register, start, goal)
    }
  }
}

fn finding(register: Register, ground: Ground, from: Str, to: Str) -> Text? {
  tie = try gravest(register, ground, id_of(register, from), id_of(register, to))
  "{naming.label(register, tie.chain)}, {tie.degree else 0}, {tie.gravity.title}"
}

// Two lines of sons from one father, a0. The wife is married to `husband`.
fn two_lines(husband: Str) -> Register {
  var rows = "wife,f,,,{husband}\na0,m\n"
  for at in 1..=9 {
    rows.add("a{at},m,a{at - 1}\nb{at},m,{if at == 1 { "a" } else { "b" }}{at - 1}\n")
  }

  sketch(rows)
}

test "blood bars up to degree 4, and needs a dispensation up to 7" {
  register = two_lines("")
  expect finding(register, :blood, "a2", "b2") == "first cousin, 4, bars"
  expect finding(register, :blood, "a2", "b3")
    == "first cousin once removed, 5, needs a dispensation"
  expect finding(register, :blood, "a4", "b3")
    == "second cousin once removed, 7, needs a dispensation"
  expect finding(register, :blood, "a4", "b4") is none
}

test "marriage bars at degree 2, and needs a dispensation up to 4" {
  register = two_lines("a1")
  expect finding(register, :marriage, "wife", "a1") is none
  expect finding(register, :marriage, "wife", "b1") == "husband's brother, 2, bars"
  expect finding(register, :marriage, "b2", "wife") == "uncle's wife, 3, needs a dispensation"
  expect finding(register, :marriage, "b3", "wife") == "great-uncle's wife, 4, needs a dispensation"
  expect finding(register, :marriage, "b4", "wife") is none
}

test "a direct line bars at any length, from either end" {
  expect finding(two_lines(""), :blood, "a0", "a9") == "7× great-grandson, 9, bars"
  expect finding(two_lines(""), :blood, "a9", "a0") == "7× great-grandfather, 9, bars"
  expect finding(two_lines("a0"), :marriage, "wife", "a9") == "husband's 7× great-grandson, 9, bars"
  expect finding(two_lines("a0"), :marriage, "a9", "wife") == "7× great-grandfather's wife, 9, bars"
  expect finding(two_lines("a9"), :marriage, "wife", "a0")
    == "husband's 7× great-grandfather, 9, bars"
  expect finding(two_lines("a9"), :marriage, "a0", "wife") == "7× great-grandson's wife, 9, bars"
}

test "a shared godparent, a shared child and two marriages are no impediment" {
  register = sketch(
    each(
      "sponsor\nhe,m,,,,sponsor\nshe,f,,,,sponsor",
      "dad,m\nhe,m\nshe,f,dad\nsister,f,dad\nkid,,he,sister",
      "dad,m\nhe,m,,,wife\nwife,f,dad\nbrother,m,dad,,she\nshe,f",
    )
  )
  expect finding(register, each(Ground.all), "he", "she") is none
}

// A search for each wife would run past the limit on a test's steps.
test "thousands of marriages into one long line cost only a few searches" {
  var rows = "he,m\nw0,f\n"
  for at in 1..=10_000 {
    rows.add("w{at},f,,w{at - 1},{if at >= 5000 { "he" } else { "" }}\n")
  }

  expect finding(sketch(rows), :marriage, "he", "w0")
    == "wife's 4998× great-grandmother, 5000, bars"
}
