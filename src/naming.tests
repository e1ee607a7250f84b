import random
import ./family
import ./helpers { sketch, id_of }
import ./model { Facts, Pick, Row, World, everyone, kin_term, population }
import ./routes { Routes, Scope }
import ./ties { Step, steps_from }

const village = """
  grandpa,m,,,granny; widow
  granny,f
  widow,f,,,sailor
  sailor,m
  dad,m,grandpa,granny,mum
  aunt,f,grandpa,granny,smith
  half,m,grandpa,widow
  perhaps,m,grandpa
  mum,f
  smith,m
  me,m,dad,mum,,smith
  cousin,f,smith,aunt
  half_cousin,,half
  perhaps_cousin,,perhaps
  baby,,me,girlfriend,,cousin
  girlfriend,f
  """

// Names the chain through these people, each of whom has one tie to the one before.
fn named(path: Str) -> Text {
  register = sketch(village)
  ids = path.words().map(name => id_of(register, name))
  var chain = Chain { start: ids[0] }
  for to in ids[1..] {
    [step] =
      steps_from(register, chain.end()).filter(each => each.to == to) else panic("not one tie")
    chain.steps.push(step)
  }

  "{label(register, chain)}, {basis(chain)}"
}

test "blood relatives" {
  expect named("me dad granny") == "grandmother, by blood"
  expect named("me dad aunt") == "aunt, by blood"
  expect named("aunt dad me baby") == "great-nephew or niece, by blood"
  expect named("me dad aunt cousin") == "first cousin, by blood"
  expect named("baby me dad aunt cousin") == "first cousin once removed, by blood"
}

test "half is said only when the other parents are known to differ" {
  expect named("dad grandpa half") == "half-brother, by blood"
  expect named("me dad grandpa half") == "half-uncle, by blood"
  expect named("me dad grandpa half half_cousin") == "half first cousin, by blood"
  expect named("dad grandpa perhaps") == "brother, by blood"
  expect named("perhaps grandpa aunt") == "sister, by blood"
  expect named("me dad grandpa perhaps perhaps_cousin") == "first cousin, by blood"
}

test "marriages" {
  expect named("dad aunt smith") == "sister's husband, by marriage"
  expect named("dad grandpa widow") == "father's wife, by marriage"
  expect named("mum dad grandpa half") == "husband's half-brother, by marriage"
  expect named("grandpa widow sailor") == "wife's other husband, by marriage"
  expect named("me girlfriend") == "child's mother, by a shared child"
}

test "a godparent's family aren't blood relatives" {
  expect named("me baby cousin") == "child's godmother, by godparenthood"
  expect named("me smith cousin") == "godfather's daughter, by godparenthood"
  expect named("aunt smith me dad") == "husband's godson's father, by marriage and godparenthood"
}

test "a chain names the sibling whose other parent isn't recorded" {
  register = sketch(village)
  steps: List<Step> = [
    Step { tie: :parent, to: id_of(register, "grandpa") },
    Step { tie: :child, to: id_of(register, "perhaps") },
  ]
  chain = Chain { start: id_of(register, "dad"), steps }
  expect remark(register, chain, 2) == "full or half siblings: no mother is recorded for perhaps"
}

fn woman(up: Size, down: Size) -> Text {
  blood_words(Descent { up, down, is_half: false }, :female)
}

test "the table of kindred" {
  expect [0, 1, 2, 3, 4].map(up => [1, 2, 3, 4].map(down => woman(up, down)).join(", ")) == [
    "daughter, granddaughter, great-granddaughter, great-great-granddaughter",
    "sister, niece, great-niece, great-great-niece",
    "aunt, first cousin, first cousin once removed, first cousin twice removed",
    "great-aunt, first cousin once removed, second cousin, second cousin once removed",
    "great-great-aunt, first cousin twice removed, second cousin once removed, third cousin",
  ]
  expect woman(1, 0) == "mother" and woman(5, 0) == "3× great-grandmother"
  expect woman(10, 13) == "ninth cousin 3 times removed"
  expect [10, 11, 12, 21, 22, 23, 113].map(n => ordinal(n)).join(" ")
    == "10th 11th 12th 21st 22nd 23rd 113th"
}

test "a label hides no godparent and no marriage, and invents none" (facts: Facts, start: Pick) {
  world = World.new(facts)
  register = world.register()
  ids = everyone(register)
  for path in world.paths_from(start) {
    chain = Chain {
      start: ids[start],
      steps: path.steps.map(((tie, to)) => Step { tie, to: ids[to] }),
    }

    words = label(register, chain)
    expect words.count("god") == path.steps.count(step => step.0 is :godparent | :godchild)
    spouses = words.count("husband") + words.count("wife") + words.count("spouse")
    expect spouses == path.steps.count(step => step.0 == :spouse)
    expect words.contains("'s") or path.is_blood() or path.steps.size == 1
    if path.is_blood() { expect not words.contains("'s") }
    expect (basis(chain) == "by blood") == path.is_blood()
  }
}

test "every chain has the model's label, word for word" (seed: u64, start: Pick) {
  var rng = random.new(seed)
  world = World.close_knit(edit rng)
  rows = List.filled_by(population, person => Row {
    person,
    name: "{person}",
    has_sex: rng.below(2) == 0,
  })

  register = world.register_of(rows)
  ids = everyone(register)
  for path in world.paths_from(start) {
    steps = path.steps.map(((tie, to)) => Step { tie, to: ids[to] })
    expect label(register, Chain { start: ids[start], steps }) == world.words_for(rows, path)
  }
}

// The `father,mother` cells of the two people with whom two lines of descent begin.
table Origin     | left: Str  | right: Str  | is_half: Bool {
  one_couple     | "adam,eve" | "adam,eve"  | false
  two_mothers    | "adam,eve" | "adam,lily" | true
  two_fathers    | "adam,eve" | "seth,eve"  | true
  one_mother_out | "adam,eve" | "adam,"     | false
  one_father_out | ",eve"     | "adam,eve"  | false
  no_mothers     | "adam,"    | "adam,"     | false
  no_fathers     | ",eve"     | ",eve"      | false
}

// Rows for a line of this many generations, through sons and daughters, that ends with `name`.
fn line_of_descent(name: Str, sex: Str, first_parents: Str, generations: Int) -> Text {
  var rows = "", parents: Text = first_parents
  for at in 1..generations {
    rows.add("{name}{at},,{parents}\n")
    parents = if at % 2 == 0 { "{name}{at}," } else { ",{name}{at}" }
  }

  "{rows}{name},{sex},{parents}\n"
}

test "two lines of descent give the right degree, removal and half, from the register onward" {
  for origin in Origin.all {
    for own in 1..=14 {
      for theirs in 1..=14 {
        sex = Sex.all[(own + theirs + Int(origin)) % 3]
        register = sketch(
          "adam\neve\nseth\nlily\n"
            + line_of_descent("me", "", origin.left, own)
            + line_of_descent("kin", ["m", "f", ""][Int(sex)], origin.right, theirs)
        )
        for scope in Scope.all {
          chain =
            Routes.new(register, id_of(register, "me"), scope).chain_to(id_of(register, "kin"))
          expect label(register, chain else panic("they're related"))
            == kin_term(own, theirs, origin.is_half, sex)
        }
      }
    }
  }
}

test "the remark on two children of one parent says half only when the label does" (seed: u64) {
  var rng = random.new(seed)
  register = World.close_knit(edit rng).register()
  for id in everyone(register) {
    for chain in family.members(register, id).filter(each => each.steps.size == 2) {
      opening = if label(register, chain).starts_with("half-") {
        "half siblings: "
      } else {
        "full or half siblings: "
      }

      expect remark(register, chain, 2) is some(words) and words.starts_with(opening)
    }
  }
}

// Two children share one parent, and this tries every mix of cells for the other.
test "a remark calls each ? unknown and each blank unrecorded, and says nothing of a named parent" {
  role = each("father", "mother")
  (own, theirs) = (each("", "?", "one"), each("", "?", "other"))
  cells =
    [own, theirs].map(cell => if role == "father" { "{cell},shared" } else { "shared,{cell}" })
  register = sketch("shared\none\nother\nAna,,{cells[0]}\nIva,,{cells[1]}")
  steps: List<Step> = [
    Step { tie: :parent, to: id_of(register, "shared") },
    Step { tie: :child, to: id_of(register, "Iva") },
  ]
  words =
    remark(register, Chain { start: id_of(register, "Ana"), steps }, 2) else panic("it has one")

  unknown = "the {role} is unknown for"
  blank = "no {role} is recorded for"
  expect words == match (own, theirs) {
    ("", "") => "full or half siblings: {blank} either"
    ("?", "?") => "full or half siblings: {unknown} both"
    ("?", "") => "full or half siblings: {unknown} Ana, and {blank} Iva"
    ("", "?") => "full or half siblings: {unknown} Iva, and {blank} Ana"
    ("?", _) => "full or half siblings: {unknown} Ana"
    (_, "?") => "full or half siblings: {unknown} Iva"
    ("", _) => "full or half siblings: {blank} Ana"
    (_, "") => "full or half siblings: {blank} Iva"
    else => "half siblings: their {role}s are one and other"
  }
}
