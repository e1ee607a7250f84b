// README.md's table of impediments, said of any chain, and why the search agrees with it. Nothing
// here runs.
part of impediments

// What a chain calls for on this ground: 2 if it bars, 1 if it needs a dispensation, or else 0.
pub spec fn rank_of(ground: Ground, chain: Chain) -> Int {
  max(one_sided_rank(ground, chain.steps), one_sided_rank(ground, chain.mirror().steps))
}

spec fn one_sided_rank(ground: Ground, steps: [Step]) -> Int {
  match ground {
    :blood => rank_of_line(steps, 4, 7)
    :marriage => if steps.size > 0 and steps[0].tie == :spouse {
      rank_of_line(steps[1..], 2, 4)
    } else {
      0
    }
    :godparenthood => rank_of_godparents(steps)
  }
}

spec fn rank_of_line(line: [Step], barred: Int, dispensed: Int) -> Int {
  if line.is_empty() or any step in line { not is_by_birth(step.tie) } { return 0 }
  if is_direct_line(line) or degree_of(line) <= barred { return 2 }
  if degree_of(line) <= dispensed { 1 } else { 0 }
}

spec fn rank_of_godparents(steps: [Step]) -> Int {
  match steps {
    [only] if only.tie == :godparent => 2
    [first, second] if first.tie == :child and second.tie == :godparent => 2
    [first, second] if first.tie == :godparent and second.tie == :child => 1
    else => 0
  }
}

// What's found fits the rule, and no way is graver, however many closer ones there are. Nor is one
// that's as grave any closer.
pub spec fn is_gravest(
  register: Register,
  ground: Ground,
  start: Id,
  goal: Id,
  found: Impediment?,
) -> Bool {
  (if found is some(tie) { tie.fits_rule(register, ground, start, goal) }) and every way: Chain {
    if is_way_between(register, :any_tie, way, start, goal) and rank_of(ground, way) > 0 {
      found is some(tie) and tie.outweighs(way, rank_of(ground, way))
    }
  }
}

// Whether the register has this chain, and it has just this degree and gravity on this ground.
spec fn Impediment.fits_rule(
  self,
  register: Register,
  ground: Ground,
  start: Id,
  goal: Id,
) -> Bool {
  @is_between(register, start, goal)
    and @has_true_degree(ground)
    and @rank() == rank_of(ground, @chain)
}

// The same, by the rule in one direction.
spec fn Impediment.fits_one_sided_rule(
  self,
  register: Register,
  ground: Ground,
  start: Id,
  goal: Id,
) -> Bool {
  @is_between(register, start, goal)
    and @has_true_degree(ground)
    and @rank() == one_sided_rank(ground, @chain.steps)
}

spec fn Impediment.is_between(self, register: Register, start: Id, goal: Id) -> Bool {
  connects(register, :any_tie, @chain, start, goal)
    and if nobody_is_own_ancestor(register) { @chain.is_way(register) }
}

spec fn Impediment.has_true_degree(self, ground: Ground) -> Bool {
  if ground == :godparenthood {
    @degree is none
  } else {
    @degree is some(degree) and degree == degree_of(@chain.steps)
  }
}

spec fn Impediment.rank(self) -> Int {
  if @gravity == :bars { 2 } else { 1 }
}

// Whether this is graver than a way of this rank, or is as grave and no more distant.
spec fn Impediment.outweighs(self, way: Chain, rank: Int) -> Bool {
  @rank() > rank or (@rank() == rank and length_of(@chain.steps) <= length_of(way.steps))
}

spec fn covers(found: [Impediment], way: Chain, rank: Int) -> Bool {
  any tie in found { tie.outweighs(way, rank) }
}

spec fn are_found_rightly(
  register: Register,
  ground: Ground,
  start: Id,
  goal: Id,
  found: [Impediment],
) -> Bool {
  (every tie in found { tie.fits_one_sided_rule(register, ground, start, goal) })
    and every way: Chain {
      if is_way_between(register, :any_tie, way, start, goal)
          and one_sided_rank(ground, way.steps) > 0 {
        covers(found, way, one_sided_rank(ground, way.steps))
      }
    }
}

// The rule for blood or for marriage, in one direction.
spec data LineRule {
  register: Register,
  start: Id,
  beginnings: List<Chain>,
  goal: Id,
  limits: Limits,
}

spec fn line_of(chain: Chain) -> Chain {
  Chain { start: chain.person_at(line_start(chain)), steps: chain.steps[line_start(chain)..] }
}

spec fn LineRule.rank(self, chain: Chain) -> Int {
  rank_of_line(line_of(chain).steps, @limits.barred, @limits.dispensed)
}

spec fn LineRule.applies_to(self, way: Chain) -> Bool {
  is_way_between(@register, :any_tie, way, @start, @goal)
    and @beginnings.has(beginning_of(way))
    and @rank(way) > 0
}

spec fn LineRule.gives(self, tie: Impediment) -> Bool {
  tie.is_between(@register, @start, @goal)
    and @beginnings.has(beginning_of(tie.chain))
    and tie.has_true_degree(:blood)
    and tie.rank() == @rank(tie.chain)
}

proof fn line_is_short(rule: LineRule, way: Chain) {
  require rule.applies_to(way), not is_direct_line(line_of(way).steps)
  require rule.limits.barred <= rule.limits.dispensed
  claim lines.is_short_line(
    rule.register,
    line_of(way),
    beginning_of(way).end(),
    rule.goal,
    rule.limits.dispensed,
  )

  routes.way_by_birth_is_blood(rule.register, line_of(way))
}

proof fn parts_make_chain(register: Register, beginning: Chain, line: Chain, chain: Chain) {
  require beginning.is_in(register), beginning.steps.size == line_start(beginning)
  require connects(register, :blood_only, line, beginning.end(), line.end())
  require chain.start == beginning.start, chain.steps == beginning.steps + line.steps
  claim connects(register, :any_tie, chain, beginning.start, line.end())
  claim degree_of(chain.steps) == degree_of(line.steps)
  claim beginning_of(chain) == beginning and line_of(chain) == line
  claim every way: Chain {
    if beginning_of(way) == beginning and line_of(way) == line { way == chain }
  }
}

// Where a rule applies to a chain from both of its ends, it says the same.
proof fn sides_agree(register: Register, ground: Ground, chain: Chain, mirror: Chain) {
  require mirror.mirrors(chain), chain.is_in(register)

  spec rank = one_sided_rank(ground, chain.steps)
  claim chain.mirror() == mirror and mirror.mirror() == chain
  claim if rank > 0 {
    rank_of(ground, chain) == rank and rank_of(ground, mirror) == rank
  }

  ties.mirror_is_alike(register, chain, mirror)
  mirror_is_unique(chain, mirror)
  mirror_is_unique(mirror, chain)
}

proof fn mirror_is_unique(chain: Chain, mirror: Chain) {
  require mirror.mirrors(chain)
  claim chain.mirror() == mirror
}

// Each way has a mirror that's just as grave.
proof fn mirror_is_as_grave(register: Register, ground: Ground, way: Chain, start: Id, goal: Id) {
  require is_way_between(register, :any_tie, way, start, goal)
  claim is_way_between(register, :any_tie, way.mirror(), goal, start)
  claim rank_of(ground, way.mirror()) == rank_of(ground, way)
  claim length_of(way.mirror().steps) == length_of(way.steps)

  ties.mirror_is_alike(register, way, way.mirror())
}

pub proof fn gravity_is_mutual(
  register: Register,
  ground: Ground,
  a: Id,
  b: Id,
  from_a: Impediment?,
  from_b: Impediment?,
) {
  require nobody_is_own_ancestor(register)
  require is_gravest(register, ground, a, b, from_a), is_gravest(register, ground, b, a, from_b)
  claim from_a?.gravity == from_b?.gravity

  if from_a is some(tie) { mirror_is_as_grave(register, ground, tie.chain, a, b) }
  if from_b is some(tie) { mirror_is_as_grave(register, ground, tie.chain, b, a) }
}

// `turned` are the ties in `from_goal`, each seen from the start.
proof fn both_sides_cover(
  register: Register,
  ground: Ground,
  start: Id,
  goal: Id,
  from_start: [Impediment],
  from_goal: [Impediment],
  turned: [Impediment],
) {
  require are_found_rightly(register, ground, start, goal, from_start)
  require are_found_rightly(register, ground, goal, start, from_goal)
  require turned.size == from_goal.size
  require every at, tie in turned {
    tie.chain.mirrors(from_goal[at].chain)
      and tie.degree == from_goal[at].degree
      and tie.gravity == from_goal[at].gravity
  }

  claim every tie in from_start + turned { tie.fits_rule(register, ground, start, goal) }
  claim every way: Chain {
    if is_way_between(register, :any_tie, way, start, goal) and rank_of(ground, way) > 0 {
      covers(from_start + turned, way, rank_of(ground, way))
    }
  } by {
    mirror_is_as_grave(register, ground, way, start, goal)
    prove covers(from_start, way, rank_of(ground, way))
      or covers(from_goal, way.mirror(), rank_of(ground, way))
    prove covers(from_start, way, rank_of(ground, way)) or covers(turned, way, rank_of(ground, way))
  }

  prove every tie in from_start { tie.fits_rule(register, ground, start, goal) } by {
    sides_agree(register, ground, tie.chain, tie.chain.mirror())
  }

  prove every at, tie in turned {
    tie.fits_rule(register, ground, start, goal)
      and length_of(tie.chain.steps) == length_of(from_goal[at].chain.steps)
  } by {
    ties.mirror_is_alike(register, from_goal[at].chain, tie.chain)
    sides_agree(register, ground, from_goal[at].chain, tie.chain)
  }
}
