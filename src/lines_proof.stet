// Why no short line of blood is missed, and no direct one. Nothing here runs.
part of lines

// The number of generations that these steps span.
pub spec fn degree_of(steps: [Step]) -> Int { length_of(steps).2 }

// Whether this is a line of blood between the two that spans at most so many generations.
pub spec fn is_short_line(
  register: Register,
  line: Chain,
  start: Id,
  goal: Id,
  generations: Int,
) -> Bool {
  connects(register, :blood_only, line, start, goal) and degree_of(line.steps) <= generations
}

spec fn begins_upward(line: Chain) -> Bool { line.steps.size > 0 and line.steps[0].tie == :parent }

spec fn ends_downward(line: Chain) -> Bool {
  line.steps.size > 0 and line.steps[line.steps.size - 1].tie == :child
}

// The lines that begin by going up to a parent are that step, and then one of the parent's lines.
proof fn lines_go_up(
  register: Register,
  start: Id,
  up: Step,
  goal: Id,
  generations: Int,
  rests: [Chain],
  lines: [Chain],
) {
  require up.tie == :parent, is_recorded(register, start, up)
  require every rest: Chain {
    rests.has(rest) == is_short_line(register, rest, up.to, goal, generations - 1)
  }

  require lines.size == rests.size
  require every at, line in lines { line.start == start and line.steps == [up] + rests[at].steps }
  claim every line: Chain {
    lines.has(line)
      == (is_short_line(register, line, start, goal, generations) and line.steps.first() == up)
  }

  prove every at, line in lines { is_short_line(register, line, start, goal, generations) } by {
    prove is_short_line(register, rests[at], up.to, goal, generations - 1)
  }

  prove every line: Chain {
    if is_short_line(register, line, start, goal, generations) and line.steps.first() == up {
      lines.has(line)
    }
  } by {
    spec rest = Chain { start: up.to, steps: line.steps[1..] }
    prove rests.has(rest)
  }
}

// Likewise for those that end by coming down from a parent.
proof fn lines_go_down(
  register: Register,
  start: Id,
  parent: Id,
  goal: Id,
  generations: Int,
  firsts: [Chain],
  lines: [Chain],
) {
  spec down = Step { tie: :child, to: goal }

  require is_recorded(register, parent, down)
  require every first: Chain {
    firsts.has(first)
      == (is_short_line(register, first, start, parent, generations - 1)
        and not begins_upward(first))
  }

  require lines.size == firsts.size
  require every at, line in lines {
    line.start == firsts[at].start and line.steps == firsts[at].steps + [down]
  }

  claim every line: Chain {
    lines.has(line) == comes_down_from(register, line, start, parent, goal, generations)
  }

  prove every at, line in lines {
    comes_down_from(register, line, start, parent, goal, generations)
  } by {
    prove is_short_line(register, firsts[at], start, parent, generations - 1)
      and not begins_upward(firsts[at])
  }

  prove every line: Chain {
    if comes_down_from(register, line, start, parent, goal, generations) { lines.has(line) }
  } by {
    spec first = Chain { start, steps: line.steps[..line.steps.size - 1] }
    prove firsts.has(first)
  }
}

spec fn comes_down_from(
  register: Register,
  line: Chain,
  start: Id,
  parent: Id,
  goal: Id,
  generations: Int,
) -> Bool {
  is_short_line(register, line, start, goal, generations)
    and not begins_upward(line)
    and ends_downward(line)
    and line.person_at(line.steps.size - 1) == parent
}

// The reader refuses any other register, though that's only tested.
pub spec fn nobody_is_own_ancestor(register: Register) -> Bool {
  every line: Chain {
    if line.is_in(register) and is_direct_line(line.steps) { line.end() != line.start }
  }
}

pub spec fn is_direct_line(steps: [Step]) -> Bool {
  steps.size > 0
    and ((every step in steps { step.tie == :parent })
      or every step in steps { step.tie == :child })
}

// A line begins with someone themselves, or else with their spouses.
pub spec fn are_beginnings(register: Register, start: Id, beginnings: [Chain]) -> Bool {
  every chain in beginnings {
    chain.start == start
      and is_beginning(register, chain)
      and chain.steps.size == beginnings[0].steps.size
  }
}

spec fn is_beginning(register: Register, chain: Chain) -> Bool {
  chain.is_in(register) and chain.steps.size == line_start(chain)
}

// Where a chain's line of blood starts.
pub spec fn line_start(chain: Chain) -> Int {
  if chain.steps.size > 0 and chain.steps[0].tie == :spouse { 1 } else { 0 }
}

pub spec fn beginning_of(chain: Chain) -> Chain {
  Chain { start: chain.start, steps: chain.steps[..line_start(chain)] }
}

// Whether a chain is one of `beginnings`, and then a direct line.
pub spec fn runs_on(chain: Chain, beginnings: [Chain], direction: Direction) -> Bool {
  beginnings.has(beginning_of(chain)) and runs(chain, direction)
}

spec fn runs(chain: Chain, direction: Direction) -> Bool {
  line_start(chain) < chain.steps.size
    and every at in line_start(chain)..chain.steps.size { chain.steps[at].tie == direction.tie }
}

proof fn direct_line_has_length(chain: Chain, direction: Direction) {
  require runs(chain, direction)

  spec from = line_start(chain)
  claim length_of(chain.steps) == (chain.steps.size, from, chain.steps.size - from)
}

// Whether a chain is one of `beginnings` and one more generation, and makes no detour to get there.
spec fn is_first_step(
  register: Register,
  chain: Chain,
  beginnings: [Chain],
  direction: Direction,
) -> Bool {
  runs_on(chain, beginnings, direction)
    and chain.steps.size == line_start(chain) + 1
    and chain.is_in(register)
    and (chain.end() == chain.start or not chain.has_detour_at(register, 1))
}

// What a search for direct lines is asked.
spec data Search { register: Register, goal: Id, direction: Direction, avoided: Id }

// Each signpost but the goal's points along a recorded tie, to one that's a generation nearer.
spec fn Search.is_sound(self, signposts: Map<Id, Signpost>) -> Bool {
  signposts.get(@goal) == Signpost { generations: 0, next: none }
    and every id, signpost in signposts {
      id != @avoided and @register.has(id) and signpost.generations >= 0 and match signpost.next {
        some(to) => is_recorded(@register, id, Step { tie: @direction.tie, to })
          and signposts.get(to) is some(nearer)
          and nearer.generations + 1 == signpost.generations
        none => id == @goal and signpost.generations == 0
      }
    }
}

spec fn is_near(signposts: Map<Id, Signpost>, id: Id, generations: Int) -> Bool {
  signposts.get(id) is some(signpost) and signpost.generations <= generations
}

spec fn are_at(signposts: Map<Id, Signpost>, people: [Id], generations: Int) -> Bool {
  every id in people {
    signposts.get(id) is some(signpost) and signpost.generations == generations
  }
}

// Whether everyone who is a step before this person has a signpost that's no worse than that step.
spec fn Search.has_explored(
  self,
  signposts: Map<Id, Signpost>,
  to: Id,
  signpost: Signpost,
) -> Bool {
  every id: Id {
    if id != @avoided and is_recorded(@register, id, Step { tie: @direction.tie, to }) {
      is_near(signposts, id, signpost.generations + 1)
    }
  }
}

spec fn Search.is_done(self, signposts: Map<Id, Signpost>) -> Bool {
  every id, signpost in signposts { @has_explored(signposts, id, signpost) }
}

proof fn way_is_signposted(search: Search, signposts: Map<Id, Signpost>, way: Chain, from: Int) {
  require search.is_sound(signposts), search.is_done(signposts)
  require is_way_between(search.register, :any_tie, way, search.avoided, search.goal)
  require 0 < from <= way.steps.size
  require every at in from..way.steps.size { way.steps[at].tie == search.direction.tie }
  decreases way.steps.size - from
  claim is_near(signposts, way.person_at(from), way.steps.size - from)

  if from < way.steps.size { way_is_signposted(search, signposts, way, from + 1) }
}

proof fn way_has_first_step(
  search: Search,
  signposts: Map<Id, Signpost>,
  beginnings: [Chain],
  firsts: [Chain],
  way: Chain,
) {
  require search.is_sound(signposts), search.is_done(signposts)
  require is_way_between(search.register, :any_tie, way, search.avoided, search.goal)
  require runs_on(way, beginnings, search.direction)
  require every chain: Chain {
    if is_first_step(search.register, chain, beginnings, search.direction)
        and chain.end() != chain.start {
      firsts.has(chain)
    }
  }

  spec size = line_start(way) + 1
  claim any first in firsts { is_near(signposts, first.end(), way.steps.size - size) }

  spec own = Chain { start: way.start, steps: way.steps[..size] }
  way_is_signposted(search, signposts, way, size)
  prove beginning_of(own) == beginning_of(way)
}

// Whether a chain is `beginning`, and then goes where the signposts point.
spec fn follows(
  signposts: Map<Id, Signpost>,
  beginning: Chain,
  direction: Direction,
  chain: Chain,
) -> Bool {
  chain.start == beginning.start
    and beginning.steps.is_prefix_of(chain.steps)
    and every at in beginning.steps.size..chain.steps.size {
      chain.steps[at].tie == direction.tie
        and signposts.get(chain.person_at(at))?.next == chain.steps[at].to
    }
}

// Each step that follows a signpost is a generation nearer.
proof fn follower_gets_nearer(
  search: Search,
  signposts: Map<Id, Signpost>,
  first: Chain,
  chain: Chain,
  at: Int,
) {
  require search.is_sound(signposts), signposts.has(first.end())
  require follows(signposts, first, search.direction, chain),
    first.steps.size <= at <= chain.steps.size
  decreases at
  claim signposts.get(first.end()) is some(far)
    and signposts.get(chain.person_at(at)) is some(near)
    and near.generations + at == far.generations + first.steps.size

  if at > first.steps.size {
    follower_gets_nearer(search, signposts, first, chain, at - 1)
  }
}

// Signposts never lead round in a circle or back to the start. They could only lead back to the
// spouse whom a line began with if that were their own ancestor.
proof fn follower_is_way(search: Search, signposts: Map<Id, Signpost>, first: Chain, chain: Chain) {
  spec register = search.register
  spec size = first.steps.size

  require search.is_sound(signposts), signposts.has(first.end())
  require first.start == search.avoided, first.is_in(register)
  require size == 1 or (size == 2 and first.steps[0].tie == :spouse)
  require first.steps[size - 1].tie == search.direction.tie, not first.has_detour_at(register, 1)
  require follows(signposts, first, search.direction, chain),
    signposts.get(chain.end())?.next is none

  claim connects(register, :any_tie, chain, search.avoided, search.goal)
  claim beginning_of(chain) == beginning_of(first) and runs(chain, search.direction)
  claim signposts.get(first.end()) is some(far) and chain.steps.size == size + far.generations
  claim if nobody_is_own_ancestor(register) { chain.is_way(register) }

  follower_gets_nearer(search, signposts, first, chain, chain.steps.size)
  prove every at in size..chain.steps.size + 1 {
    signposts.get(chain.person_at(at)) is some(signpost)
      and signpost.generations == chain.steps.size - at
  } by {
    follower_gets_nearer(search, signposts, first, chain, at)
  }

  prove chain.is_in(register)
  if size == 2 and nobody_is_own_ancestor(register) {
    prove every at in 2..chain.steps.size + 1 { chain.person_at(at) != chain.person_at(1) } by {
      spec line = Chain { start: chain.person_at(1), steps: chain.steps[1..at] }
      prove line.is_in(register) and is_direct_line(line.steps)
    }
  }
}
