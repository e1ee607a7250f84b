// Which ties stand in the way of a wedding, and how gravely.
import ./lines { Direction }
import ./register { Id, Register }
import ./ties { Chain, Step }

pub table Ground | title: Str {
  blood          | "Blood"
  marriage       | "Marriage"
  godparenthood  | "Godparenthood"
}

// A higher rank is graver.
pub table Gravity    | rank: Int | title: Str {
  needs_dispensation | 1         | "needs a dispensation"
  bars               | 2         | "bars"
}

pub data Impediment { chain: Chain, degree: Int?, gravity: Gravity }

// The highest degrees that bar a marriage and that need a dispensation, outside a direct line.
data Limits { barred: Size, dispensed: Size }

const blood_limits = Limits { barred: 4, dispensed: 7 }
const marriage_limits = Limits { barred: 2, dispensed: 4 }

// Returns a ground's gravest tie from `start` to `goal`, and of those that are as grave the
// closest.
pub fn gravest(register: Register, ground: Ground, start: Id, goal: Id) -> Impediment? {
  require start != goal

  from_goal = one_sided(register, ground, goal, start)
    .map(found => Impediment { ..found, chain: found.chain.reversed() })
  (one_sided(register, ground, start, goal) + from_goal).min_by(
    found => (-found.gravity.rank, found.chain.distance())
  )
}

// Each rule goes in both directions, and this applies it in one.
fn one_sided(register: Register, ground: Ground, start: Id, goal: Id) -> List<Impediment> {
  match ground {
    :blood => by_lines(register, start, [Chain { start }], goal, blood_limits)
    :marriage => {
      marriages =
        register.people[start].spouses.map(spouse => Chain { start }.then(:spouse, spouse))
      by_lines(register, start, marriages, goal, marriage_limits)
    }
    :godparenthood => by_godparents(register, start, goal)
  }
}

// Weighs the ways that go on from one of `beginnings` by a line of blood.
fn by_lines(
  register: Register,
  start: Id,
  beginnings: [Chain],
  goal: Id,
  limits: Limits,
) -> List<Impediment> {
  var found = List<Impediment>()
  for direction in Direction.all {
    chain = lines.closest_direct(register, start, beginnings, direction, goal) else continue
    found.push(Impediment { chain, degree: chain.distance().generations, gravity: :bars })
  }

  for beginning in beginnings {
    for line in lines.within(register, beginning.end(), goal, limits.dispensed) {
      chain = Chain { start, steps: beginning.steps + line.steps }
      if not is_collateral(line.steps) or chain.has_loop_or_detour(register) { continue }
      degree = line.distance().generations
      gravity: Gravity = if degree <= limits.barred { :bars } else { :needs_dispensation }
      found.push(Impediment { chain, degree, gravity })
    }
  }

  found
}

// Whether a line of blood goes both up and down, as one to a sister or a cousin does.
fn is_collateral(line: [Step]) -> Bool {
  line.any(step => step.tie != :parent) and line.any(step => step.tie != :child)
}

fn by_godparents(register: Register, start: Id, goal: Id) -> List<Impediment> {
  var found = List<Impediment>()
  for godparent in register.people[start].godparents {
    chain = Chain { start }.then(:godparent, godparent)
    if godparent == goal {
      found.push(Impediment { chain, degree: none, gravity: :bars })
    } else if register.people[goal].parents.has(godparent) {
      found.push(Impediment {
        chain: chain.then(:child, goal),
        degree: none,
        gravity: :needs_dispensation,
      })
    }
  }

  for child in register.people[start].children {
    if not register.people[child].godparents.has(goal) { continue }
    chain = Chain { start }.then(:child, child).then(:godparent, goal)
    found.push(Impediment { chain, degree: none, gravity: :bars })
  }

  found
}
