import ./helpers { sketch, id_of, names }

// Ana's father is Pavle's son, and her mother is his granddaughter.
const descended_twice = """
  pavle,m,,,mara
  mara,f
  luka,m,pavle,mara
  toma,m,pavle,mara
  nada,f,toma
  ana,f,luka,nada
  """

fn people_in(register: Register, chain: Chain) -> Text {
  names(register, [chain.start] + chain.steps.map(step => step.to))
}

fn lines_within(from: Str, to: Str, generations: Size) -> List<Text> {
  register = sketch(descended_twice)
  within(register, id_of(register, from), id_of(register, to), generations)
    .map(chain => people_in(register, chain))
}

test "every line is found that's within so many generations, and not just the closest" {
  expect lines_within("ana", "pavle", 1).is_empty()
  expect lines_within("ana", "pavle", 2) == ["ana luka pavle"]
  expect lines_within("ana", "pavle", 3) == ["ana luka pavle", "ana nada toma pavle"]
  expect lines_within("toma", "ana", 2) == ["toma nada ana"]
  expect lines_within("toma", "ana", 3).has("toma luka ana")
}

// The line begins with `from`, or else with any of their spouses.
fn direct_line(rows: Str, from: Str, direction: Direction, to: Str, by_spouse: Bool) -> Text? {
  register = sketch(rows)
  start = id_of(register, from)
  beginnings: List<Chain> = if by_spouse {
    register.people[start].spouses.map(spouse => Chain { start }.then(:spouse, spouse))
  } else {
    [Chain { start }]
  }

  people_in(
    register,
    try closest_direct_line(register, start, beginnings, direction, id_of(register, to)),
  )
}

test "the shorter of two direct lines is found, in its own direction only" {
  expect direct_line(descended_twice, "ana", :up, "pavle", false) == "ana luka pavle"
  expect direct_line(descended_twice, "pavle", :down, "ana", false) == "pavle luka ana"
  expect direct_line(descended_twice, "pavle", :up, "ana", false) is none
  expect direct_line(descended_twice, "luka", each(Direction.all), "toma", false) is none
}

test "a wife's line goes through her other children, though their own child's is shorter" {
  rows = "he,m,,,she\nshe,f\nours,m,he,she\nhers,f,,she\nnext,f,,hers\nkid,f,ours,next"
  expect direct_line(rows, "he", :down, "ours", true) is none
  expect direct_line(rows, "he", :down, "kid", true) == "he she hers next kid"
}

test "a wife's line doesn't come back through her husband" {
  expect direct_line("dad,m\nhe,m,dad,,she\nshe,f,he", "he", :up, "dad", true) is none
}
