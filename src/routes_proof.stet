// Why a search finds only chains that the register has, and the closest of them. Nothing here runs.
part of routes

// The stop that a chain has come to after this many steps.
spec fn stop_at(scope: Scope, chain: Chain, count: Int) -> Stop {
  require 0 <= count <= chain.steps.size

  if count == 0 { Stop { person: chain.start } } else { stop_after(scope, chain.steps[count - 1]) }
}

// Whether a chain that has come to `stop` can go on by `step`.
spec fn can_take(register: Register, scope: Scope, stop: Stop, step: Step) -> Bool {
  is_recorded(register, stop.person, step)
    and (scope == :any_tie
      or (is_by_birth(step.tie) and (step.tie == :child or not stop.is_descending)))
}

// Whether these steps can be taken from `stop`, and then end at `person`.
spec fn leads(register: Register, scope: Scope, stop: Stop, steps: [Step], person: Id) -> Bool {
  (every at, step in steps {
    can_take(register, scope, if at == 0 { stop } else { stop_after(scope, steps[at - 1]) }, step)
  }) and person == if steps.is_empty() { stop.person } else { steps[steps.size - 1].to }
}

proof fn leads_from_earlier(
  register: Register,
  scope: Scope,
  stop: Stop,
  step: Step,
  steps: [Step],
  person: Id,
) {
  require can_take(register, scope, stop, step)
  require leads(register, scope, stop_after(scope, step), steps, person)
  claim leads(register, scope, stop, [step] + steps, person)
}

// Each stop but the origin was reached from another, by a step that could be taken there.
spec fn is_tree(register: Register, scope: Scope, origin: Stop, visits: Map<Stop, Visit>) -> Bool {
  visits.get(origin) == Visit { distance: Distance {}, arrival: none }
    and every stop, visit in visits {
      visit.distance.steps >= 0 and visit.distance.links >= 0 and match visit.arrival {
        some(last) => visits.get(last.from) is some(earlier)
          and longer(earlier.distance.length(), last.tie) <= visit.distance.length()
          and can_take(register, scope, last.from, Step { tie: last.tie, to: stop.person })
          and stop == stop_after(scope, Step { tie: last.tie, to: stop.person })
        none => stop == origin
      }
    }
}

spec fn longer(length: (Int, Int), tie: Tie) -> (Int, Int) {
  (length.0 + weight_of(tie).0, length.1 + weight_of(tie).1)
}

spec fn is_within(visits: Map<Stop, Visit>, stop: Stop, length: (Int, Int)) -> Bool {
  visits.get(stop) is some(visit) and visit.distance.length() <= length
}

// Whether taking this step from `stop` could teach a search from `start` nothing more.
spec fn is_tried(
  register: Register,
  scope: Scope,
  start: Id,
  visits: Map<Stop, Visit>,
  stop: Stop,
  visit: Visit,
  step: Step,
) -> Bool {
  not can_take(register, scope, stop, step)
    or step.to == start
    or is_within(visits, stop_after(scope, step), longer(visit.distance.length(), step.tie))
    or (visit.arrival is some(last)
      and register.has(last.from.person)
      and is_detour(register, last.from.person, last.tie, step))
}

spec fn is_explored(
  register: Register,
  scope: Scope,
  start: Id,
  visits: Map<Stop, Visit>,
  stop: Stop,
  visit: Visit,
) -> Bool {
  every step: Step { is_tried(register, scope, start, visits, stop, visit, step) }
}

spec fn is_waiting(queue: [Queued], stop: Stop, visit: Visit) -> Bool {
  any entry in queue { entry.stop == stop and entry.distance == visit.distance }
}

// Someone who is reached going up can go on in every way that they could if reached going down.
spec fn Tree.reaches(self, stop: Stop, length: (Int, Int)) -> Bool {
  is_within(@visits, stop, length) or is_within(@visits, Stop { person: stop.person }, length)
}

// Even a step that was passed over as a detour leads nowhere new, since its shortcut was tried.
proof fn step_is_covered(routes: Routes, stop: Stop, visit: Visit, step: Step) {
  require routes.tree.visits.get(stop) == visit
  require can_take(routes.register, routes.scope, stop, step)
  decreases visit.distance.steps
  claim routes.tree.reaches(
    stop_after(routes.scope, step),
    longer(visit.distance.length(), step.tie),
  )

  prove is_tried(routes.register, routes.scope, routes.start, routes.tree.visits, stop, visit, step)

  if visit.arrival is some(last)
      and routes.tree.visits.get(last.from) is some(earlier)
      and is_detour(routes.register, last.from.person, last.tie, step) {
    if step.to != last.from.person {
      ties.detour_has_shortcut(
        routes.register,
        last.from.person,
        Step { tie: last.tie, to: stop.person },
        step,
      )
      step_is_covered(
        routes,
        last.from,
        earlier,
        ties.shortcut(routes.register, last.from.person, last.tie, step),
      )
    }
  }
}

// The search came to each person of any chain, in no greater a distance than the chain does.
proof fn chain_is_covered(routes: Routes, chain: Chain, count: Int) {
  require chain.start == routes.start,
    chain.is_in(routes.register),
    stays_within(routes.scope, chain.steps)
  require 0 <= count <= chain.steps.size
  decreases count
  claim routes.tree.reaches(stop_at(routes.scope, chain, count), length_of(chain.steps[..count]))

  if count > 0 {
    chain_is_covered(routes, chain, count - 1)
    stop = stop_at(routes.scope, chain, count - 1)
    rising = Stop { person: stop.person }
    step = chain.steps[count - 1]
    prove length_of(chain.steps[..count]) == longer(length_of(chain.steps[..count - 1]), step.tie)
    prove can_take(routes.register, routes.scope, stop, step)
    if routes.tree.visits.get(stop) is some(visit) { step_is_covered(routes, stop, visit, step) }
    if routes.tree.visits.get(rising) is some(visit) {
      step_is_covered(routes, rising, visit, step)
    }
  }
}

// Whether `other` follows the first `count` steps of `chain`, and then goes on to `end` without
// coming back to anyone in them or making a detour of the last.
spec fn goes_on(
  register: Register,
  scope: Scope,
  chain: Chain,
  count: Int,
  other: Chain,
  end: Id,
) -> Bool {
  connects(register, scope, other, chain.start, end)
    and 0 <= count <= min(chain.steps.size, other.steps.size)
    and other.steps[..count] == chain.steps[..count]
    and (count == 0
      or (not other.is_roundabout_at(register, count)
        and every later in count..other.steps.size, earlier in 0..count + 1 {
          other.steps[later].to != chain.person_at(earlier)
        }))
}

// `chain` without its steps in `from..to`, and with `bridge` in their place.
spec fn spliced(chain: Chain, from: Int, to: Int, bridge: [Step]) -> Chain {
  require 0 <= from <= to <= chain.steps.size, bridge.size <= to - from

  Chain { start: chain.start, steps: chain.steps[..from] + bridge + chain.steps[to..] }
}

proof fn loop_can_be_cut(
  register: Register,
  scope: Scope,
  chain: Chain,
  count: Int,
  from: Int,
  to: Int,
) {
  require goes_on(register, scope, chain, count, chain, chain.end())
  require count <= from < to <= chain.steps.size, chain.person_at(from) == chain.person_at(to)

  spec cut = spliced(chain, from, to, [])
  claim goes_on(register, scope, chain, count, cut, chain.end())
  claim length_of(cut.steps) < length_of(chain.steps)

  prove chain.steps == chain.steps[..from] + chain.steps[from..to] + chain.steps[to..]
  prove length_of(chain.steps[from..to]).0 > 0
  if scope == :blood_only and from > 0 and chain.steps[from - 1].tie != :parent {
    prove every at in from..chain.steps.size { chain.steps[at].tie == :child }
  }
}

proof fn detour_can_be_cut(register: Register, scope: Scope, chain: Chain, count: Int, at: Int) {
  require goes_on(register, scope, chain, count, chain, chain.end())
  require count < at,
    chain.is_roundabout_at(register, at),
    chain.person_at(at - 1) != chain.person_at(at + 1)

  spec bridge =
    ties.shortcut(register, chain.person_at(at - 1), chain.steps[at - 1].tie, chain.steps[at])
  spec cut = spliced(chain, at - 1, at + 1, [bridge])
  claim goes_on(register, scope, chain, count, cut, chain.end())
  claim length_of(cut.steps) < length_of(chain.steps)

  prove is_recorded(register, chain.person_at(at - 1), chain.steps[at - 1])
  prove is_recorded(register, chain.steps[at - 1].to, chain.steps[at])
  prove is_detour(register, chain.person_at(at - 1), chain.steps[at - 1].tie, chain.steps[at])
  ties.detour_has_shortcut(register, chain.person_at(at - 1), chain.steps[at - 1], chain.steps[at])
  prove chain.steps
    == chain.steps[..at - 1] + [chain.steps[at - 1], chain.steps[at]] + chain.steps[at + 1..]
}

// The closest chain on from a direct beginning is direct, since a loop or a detour could be cut.
proof fn closest_is_direct(register: Register, scope: Scope, chain: Chain, count: Int) {
  require goes_on(register, scope, chain, count, chain, chain.end())
  require Chain { start: chain.start, steps: chain.steps[..count] }.is_direct(register)
  require every other: Chain {
    if goes_on(register, scope, chain, count, other, chain.end()) {
      length_of(chain.steps) <= length_of(other.steps)
    }
  }

  claim chain.is_direct(register)

  prove every to in 0..chain.steps.size + 1, from in 0..to {
    chain.person_at(from) != chain.person_at(to)
  } by {
    if from >= count and chain.person_at(from) == chain.person_at(to) {
      loop_can_be_cut(register, scope, chain, count, from, to)
    }
  }

  prove every at in 0..chain.steps.size { not chain.is_roundabout_at(register, at) } by {
    if at > count and chain.is_roundabout_at(register, at) {
      detour_can_be_cut(register, scope, chain, count, at)
    }
  }
}
