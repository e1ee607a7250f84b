// Which ties stand in the way of a wedding, and how gravely.
part impediments_proof

import ./lines {
  Direction, are_beginnings, beginning_of, degree_of, is_direct_line, line_start,
  nobody_is_own_ancestor,
}
import ./register { Id, Register }
import ./routes { connects, is_way_between }
import ./ties { Chain, Step, is_by_birth, length_of }

pub table Ground | title: Str {
  blood          | "Blood"
  marriage       | "Marriage"
  godparenthood  | "Godparenthood"
}

// A higher rank is graver.
pub table Gravity    | rank: Int | title: Str {
  needs_dispensation | 1         | "needs a dispensation"
  bars               | 2         | "bars"
}

pub data Impediment { chain: Chain, degree: Int?, gravity: Gravity }

// The highest degrees that bar a marriage and that need a dispensation, outside a direct line.
data Limits { barred: Size, dispensed: Size }

const blood_limits = Limits { barred: 4, dispensed: 7 }
const marriage_limits = Limits { barred: 2, dispensed: 4 }

// Returns a ground's gravest tie from `start` to `goal`, and of those that are as grave the
// closest.
pub fn gravest(register: Register, ground: Ground, start: Id, goal: Id) -> Impediment? {
  require start != goal and Int(start) < register.people.size and Int(goal) < register.people.size
  claim is_gravest(register, ground, start, goal, result)

  from_start = one_sided(register, ground, start, goal)
  from_goal = one_sided(register, ground, goal, start)
  turned = from_goal.map(tie => Impediment { ..tie, chain: tie.chain.reversed() })
  proof both_sides_cover(register, ground, start, goal, from_start, from_goal, turned)
  (from_start + turned).min_by(tie => (-tie.gravity.rank, tie.chain.distance()))
}

// Each rule goes in both directions, and this applies it in one.
fn one_sided(register: Register, ground: Ground, start: Id, goal: Id) -> List<Impediment> {
  require start != goal and Int(start) < register.people.size and Int(goal) < register.people.size
  claim are_found_rightly(register, ground, start, goal, result)

  match ground {
    :blood => by_lines(register, start, [Chain { start }], goal, blood_limits)
    :marriage => {
      marriages =
        register.people[start].spouses.map(spouse => Chain { start }.then(:spouse, spouse))
      by_lines(register, start, marriages, goal, marriage_limits)
    }
    :godparenthood => by_godparents(register, start, goal)
  }
}

// Weighs the ways that go on from one of `beginnings` by a line of blood.
fn by_lines(
  register: Register,
  start: Id,
  beginnings: [Chain],
  goal: Id,
  limits: Limits,
) -> List<Impediment> {
  require start != goal and Int(goal) < register.people.size
  spec rule = LineRule { register, start, beginnings, goal, limits }
  proved require are_beginnings(register, start, beginnings) and limits.barred <= limits.dispensed
  claim every tie in result { rule.gives(tie) }
  claim every way: Chain {
    if rule.applies_to(way) { covers(result, way, rule.rank(way)) }
  }

  var found = List<Impediment>()
  for done, direction in Direction.all {
    invariant every tie in found { rule.gives(tie) }
    invariant every way: Chain {
      if rule.applies_to(way)
          and any tried in Direction.all[..done] { lines.runs_on(way, beginnings, tried) } {
        covers(found, way, rule.rank(way))
      }
    }

    chain = lines.closest_direct_line(register, start, beginnings, direction, goal) else continue
    found.push(Impediment { chain, degree: chain.distance().generations, gravity: :bars })
  }

  for done, beginning in beginnings {
    invariant every tie in found { rule.gives(tie) }
    invariant every way: Chain {
      if rule.applies_to(way)
          and (is_direct_line(line_of(way).steps) or beginnings[..done].has(beginning_of(way))) {
        covers(found, way, rule.rank(way))
      }
    }

    short = lines.within(register, beginning.end(), goal, limits.dispensed)
    prove every way: Chain {
      if rule.applies_to(way)
          and not is_direct_line(line_of(way).steps)
          and beginning_of(way) == beginning {
        short.has(line_of(way))
      }
    } by {
      line_is_short(rule, way)
    }

    for at, line in short {
      invariant every tie in found { rule.gives(tie) }
      invariant every way: Chain {
        if rule.applies_to(way)
            and (is_direct_line(line_of(way).steps)
              or beginnings[..done].has(beginning_of(way))
              or (beginning_of(way) == beginning and short[..at].has(line_of(way)))) {
          covers(found, way, rule.rank(way))
        }
      }

      chain = Chain { start, steps: beginning.steps + line.steps }
      proof parts_make_chain(register, beginning, line, chain)
      if not is_collateral(line.steps) or chain.has_loop_or_detour(register) { continue }
      degree = line.distance().generations
      gravity: Gravity = if degree <= limits.barred { :bars } else { :needs_dispensation }
      found.push(Impediment { chain, degree, gravity })
    }
  }

  found
}

// Whether a line of blood goes both up and down, as one to a sister or a cousin does.
fn is_collateral(line: [Step]) -> Bool {
  line.any(step => step.tie != :parent) and line.any(step => step.tie != :child)
}

fn by_godparents(register: Register, start: Id, goal: Id) -> List<Impediment> {
  require start != goal and Int(start) < register.people.size and Int(goal) < register.people.size
  claim are_found_rightly(register, :godparenthood, start, goal, result)

  var found = List<Impediment>()
  person = register.people[start]
  for done, godparent in person.godparents {
    invariant every tie in found {
      tie.fits_one_sided_rule(register, :godparenthood, start, goal)
    }

    invariant every way: Chain {
      if is_way_between(register, :any_tie, way, start, goal)
          and rank_of_godparents(way.steps) > 0
          and way.steps[0].tie == :godparent
          and person.godparents[..done].has(way.steps[0].to) {
        covers(found, way, rank_of_godparents(way.steps))
      }
    }

    chain = Chain { start }.then(:godparent, godparent)
    if godparent == goal {
      found.push(Impediment { chain, degree: none, gravity: :bars })
    } else if register.people[goal].parents.has(godparent) {
      found.push(Impediment {
        chain: chain.then(:child, goal),
        degree: none,
        gravity: :needs_dispensation,
      })
    }
  }

  for done, child in person.children {
    invariant every tie in found {
      tie.fits_one_sided_rule(register, :godparenthood, start, goal)
    }

    invariant every way: Chain {
      if is_way_between(register, :any_tie, way, start, goal)
          and rank_of_godparents(way.steps) > 0
          and (way.steps[0].tie == :godparent or person.children[..done].has(way.steps[0].to)) {
        covers(found, way, rank_of_godparents(way.steps))
      }
    }

    if not register.people[child].godparents.has(goal) { continue }
    chain = Chain { start }.then(:child, child).then(:godparent, goal)
    found.push(Impediment { chain, degree: none, gravity: :bars })
  }

  found
}
