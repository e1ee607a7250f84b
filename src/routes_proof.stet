// Why a search finds only chains that the register has, and the closest of them. Nothing here runs.
part of routes

// The stop that a chain has come to after this many steps.
spec fn stop_at(scope: Scope, chain: Chain, count: Int) -> Stop {
  require 0 <= count <= chain.steps.size

  if count == 0 { Stop { person: chain.start } } else { stop_after(scope, chain.steps[count - 1]) }
}

// Whether a chain that has come to `stop` can go on by `step`.
spec fn can_take(register: Register, scope: Scope, stop: Stop, step: Step) -> Bool {
  is_recorded(register, stop.person, step)
    and (scope == :any_tie
      or (is_by_birth(step.tie) and (step.tie == :child or not stop.is_descending)))
}

// Whether these steps can be taken from `stop`, and then end at `person`.
spec fn leads(register: Register, scope: Scope, stop: Stop, steps: [Step], person: Id) -> Bool {
  (every at, step in steps {
    can_take(register, scope, if at == 0 { stop } else { stop_after(scope, steps[at - 1]) }, step)
  }) and person == if steps.is_empty() { stop.person } else { steps[steps.size - 1].to }
}

proof fn leads_from_earlier(
  register: Register,
  scope: Scope,
  stop: Stop,
  step: Step,
  steps: [Step],
  person: Id,
) {
  require can_take(register, scope, stop, step)
  require leads(register, scope, stop_after(scope, step), steps, person)
  claim leads(register, scope, stop, [step] + steps, person)
}

// Each stop but the origin was reached from another, by a step that could be taken there.
spec fn is_tree(register: Register, scope: Scope, origin: Stop, visits: Map<Stop, Visit>) -> Bool {
  visits.get(origin) == Visit { distance: Distance {}, arrival: none }
    and every stop, visit in visits {
      visit.distance.steps >= 0
        and visit.distance.links >= 0
        and visit.distance.generations >= 0
        and match visit.arrival {
          some(last) => visits.get(last.from) is some(earlier)
            and longer(earlier.distance.length(), last.tie) <= visit.distance.length()
            and can_take(register, scope, last.from, Step { tie: last.tie, to: stop.person })
            and stop == stop_after(scope, Step { tie: last.tie, to: stop.person })
          none => stop == origin
        }
    }
}

spec fn longer(length: Length, tie: Tie) -> Length { joined(length, weight_of(tie)) }

// Whether the search has come to this stop by a chain of at most this length.
spec fn has_visit_as_close(visits: Map<Stop, Visit>, stop: Stop, length: Length) -> Bool {
  visits.get(stop) is some(visit) and visit.distance.length() <= length
}

// Whether the search arrived by each of these steps, the first of them from `stop`.
spec fn Tree.has_steps(self, stop: Stop, steps: [Step]) -> Bool {
  (every step in steps { @visits.get(stop_after(@scope, step))?.arrival is not none })
    and if steps.first() is some(first) {
      @visits.get(stop_after(@scope, first))?.arrival == Arrival { from: stop, tie: first.tie }
    }
}

// What a search is asked. If it has a goal, `guide` is the whole search from there.
spec data Quest {
  register: Register,
  scope: Scope,
  beginning: Chain,
  guide: Tree? = none,
  avoided: Set<Id> = Set(),
}

spec fn Quest.origin(self) -> Stop { stop_at(@scope, @beginning, @beginning.steps.size) }

// Whether the step keeps clear of the beginning and of those to avoid, and makes no detour of the
// beginning's last step.
spec fn Quest.allows(self, stop: Stop, step: Step) -> Bool {
  size = @beginning.steps.size
  not @beginning.passes(step.to)
    and not @avoided.has(step.to)
    and if stop == @origin() and size > 0 {
      not ties.stay_in_one_household(
        @register,
        @beginning.person_at(size - 1),
        @beginning.steps[size - 1],
        step,
      )
    }
}

// The least that's left to go from a stop, by which the queue is ordered.
spec fn Quest.left_from(self, stop: Stop) -> Length {
  if stop != @origin() and @guide is some(guide) and guide.least_distance_from(stop) is some(left) {
    left.length()
  } else {
    (0, 0, 0)
  }
}

// Whether `step` goes straight back the way that `stop` was reached, or is a detour after it.
spec fn Arrival.makes_needless(self, register: Register, stop: Stop, step: Step) -> Bool {
  step.to == @from.person
    or ties.stay_in_one_household(register, @from.person, Step { tie: @tie, to: stop.person }, step)
}

// Whether taking this step from `stop` could teach the search nothing more.
spec fn Quest.is_tried(
  self,
  visits: Map<Stop, Visit>,
  stop: Stop,
  visit: Visit,
  step: Step,
) -> Bool {
  next = stop_after(@scope, step)
  not can_take(@register, @scope, stop, step)
    or not @allows(stop, step)
    or (@guide is some(guide) and guide.least_distance_from(next) is none)
    or has_visit_as_close(visits, next, longer(visit.distance.length(), step.tie))
    or (visit.arrival is some(last) and last.makes_needless(@register, stop, step))
}

spec fn Quest.is_explored(self, visits: Map<Stop, Visit>, stop: Stop, visit: Visit) -> Bool {
  every step: Step { @is_tried(visits, stop, visit, step) }
}

spec fn Quest.allows_all(self, visits: Map<Stop, Visit>) -> Bool {
  every stop, visit in visits {
    if visit.arrival is some(last) { @allows(last.from, Step { tie: last.tie, to: stop.person }) }
  }
}

spec fn Quest.has_queued_rightly(self, visits: Map<Stop, Visit>, queue: [Queued]) -> Bool {
  every entry in queue {
    visits.get(entry.stop) is some(known)
      and known.distance <= entry.distance
      and entry.at_least.length() == joined(entry.distance.length(), @left_from(entry.stop))
  }
}

// Each stop that has been found is explored, or is being explored, or waits its turn in the queue.
spec fn Quest.forgets_none(self, visits: Map<Stop, Visit>, queue: [Queued], busy: Stop?) -> Bool {
  every stop, visit in visits {
    stop == busy or is_waiting(queue, stop, visit) or @is_explored(visits, stop, visit)
  }
}

// Each stop that was found is explored, unless it couldn't lead to the goal by a closer chain.
spec fn Quest.is_done(self, tree: Tree) -> Bool {
  tree.register == @register
    and tree.scope == @scope
    and tree.origin == @origin()
    and @allows_all(tree.visits)
    and every stop, visit in tree.visits {
      @is_explored(tree.visits, stop, visit)
        or (@guide is some(guide)
          and tree.distance_to(guide.origin.person) is some(best)
          and best.length() <= joined(visit.distance.length(), @left_from(stop)))
    }
}

spec fn Tree.whole_quest(self, avoided: Set<Id>) -> Quest {
  Quest { register: @register, scope: @scope, beginning: Chain { start: @origin.person }, avoided }
}

// Whether the search began with one person and had no goal, so that it came to everyone it could.
spec fn Tree.is_whole(self, avoided: Set<Id>) -> Bool { @whole_quest(avoided).is_done(self) }

spec fn is_waiting(queue: [Queued], stop: Stop, visit: Visit) -> Bool {
  any entry in queue { entry.stop == stop and entry.distance == visit.distance }
}

// Someone who is reached going up can go on in every way that they could if reached going down.
spec fn Tree.reaches(self, stop: Stop, length: Length) -> Bool {
  has_visit_as_close(@visits, stop, length)
    or has_visit_as_close(@visits, Stop { person: stop.person }, length)
}

// Even a step that was passed over as a detour leads nowhere new, since its shortcut was tried.
proof fn step_is_covered(tree: Tree, avoided: Set<Id>, stop: Stop, visit: Visit, step: Step) {
  require tree.is_whole(avoided), not avoided.has(step.to)
  require tree.visits.get(stop) == visit
  require can_take(tree.register, tree.scope, stop, step)
  decreases visit.distance.steps
  claim tree.reaches(stop_after(tree.scope, step), longer(visit.distance.length(), step.tie))

  prove tree.whole_quest(avoided).is_tried(tree.visits, stop, visit, step)

  if visit.arrival is some(last)
      and tree.visits.get(last.from) is some(earlier)
      and last.makes_needless(tree.register, stop, step) {
    if step.to != last.from.person {
      ties.detour_has_shortcut(
        tree.register,
        last.from.person,
        Step { tie: last.tie, to: stop.person },
        step,
      )
      step_is_covered(
        tree,
        avoided,
        last.from,
        earlier,
        ties.shortcut(tree.register, last.from.person, last.tie, step),
      )
    }
  }
}

// The search came to each person of any chain, in no greater a distance than the chain does.
proof fn chain_is_covered(routes: Routes, chain: Chain, count: Int) {
  require chain.start == routes.start,
    chain.is_in(routes.register),
    stays_within(routes.scope, chain.steps)
  require 0 <= count <= chain.steps.size
  decreases count
  claim routes.tree.reaches(stop_at(routes.scope, chain, count), length_of(chain.steps[..count]))

  if count > 0 {
    chain_is_covered(routes, chain, count - 1)
    stop = stop_at(routes.scope, chain, count - 1)
    rising = Stop { person: stop.person }
    step = chain.steps[count - 1]
    if routes.tree.visits.get(stop) is some(visit) {
      step_is_covered(routes.tree, Set(), stop, visit, step)
    }

    if routes.tree.visits.get(rising) is some(visit) {
      step_is_covered(routes.tree, Set(), rising, visit, step)
    }
  }
}

proof fn leads_on(register: Register, scope: Scope, stop: Stop, steps: [Step], person: Id) {
  require steps.size > 0, leads(register, scope, stop, steps, person)
  claim can_take(register, scope, stop, steps[0])
  claim leads(register, scope, stop_after(scope, steps[0]), steps[1..], person)
  claim length_of(steps) == longer(length_of(steps[1..]), steps[0].tie)
}

// The routes from a goal never overstate what's left to go, since any chain there can be reversed.
proof fn guide_is_modest(tree: Tree, avoided: Set<Id>, stop: Stop, steps: [Step]) {
  require tree.is_whole(avoided)
  require not avoided.has(stop.person), every step in steps { not avoided.has(step.to) }
  require leads(tree.register, tree.scope, stop, steps, tree.origin.person)
  require tree.scope == :blood_only or not stop.is_descending
  decreases steps.size
  claim tree.least_distance_from(stop) is some(left) and left.length() <= length_of(steps)

  if steps.size > 0 {
    next = stop_after(tree.scope, steps[0])
    back = Step { tie: ties.reverse_of(steps[0].tie), to: stop.person }
    leads_on(tree.register, tree.scope, stop, steps, tree.origin.person)
    guide_is_modest(tree, avoided, next, steps[1..])
    ties.tie_is_mutual(tree.register, stop.person, steps[0])
    rising = Stop { person: next.person }
    falling = Stop { person: next.person, is_descending: true }
    if tree.visits.get(rising) is some(visit) {
      step_is_covered(tree, avoided, rising, visit, back)
    }

    if not next.is_descending and tree.visits.get(falling) is some(visit) {
      step_is_covered(tree, avoided, falling, visit, back)
    }
  }
}

// A search that heads for a goal gets there in no greater a distance than any steps on from a stop.
proof fn rest_is_covered(
  routes: Routes,
  quest: Quest,
  tree: Tree,
  stop: Stop,
  visit: Visit,
  steps: [Step],
) {
  require quest.register == routes.register,
    quest.scope == routes.scope,
    identical(quest.guide, some(routes.tree)),
    quest.avoided.is_empty()
  require quest.is_done(tree), tree.visits.get(stop) == visit
  require leads(quest.register, quest.scope, stop, steps, routes.start)
  require every step in steps { not quest.beginning.passes(step.to) }
  require steps.is_empty() or quest.allows(stop, steps[0])
  decreases (steps.size, visit.distance.steps)
  claim tree.distance_to(routes.start) is some(best)
    and best.length() <= joined(visit.distance.length(), length_of(steps))

  guide_is_modest(routes.tree, Set(), stop, steps)
  if steps.is_empty() or not quest.is_explored(tree.visits, stop, visit) { return }
  step = steps[0]
  next = stop_after(quest.scope, step)
  leads_on(quest.register, quest.scope, stop, steps, routes.start)
  guide_is_modest(routes.tree, Set(), next, steps[1..])
  prove quest.is_tried(tree.visits, stop, visit, step)
  if tree.visits.get(next) is some(later) {
    rest_is_covered(routes, quest, tree, next, later, steps[1..])
  }

  if visit.arrival is some(last)
      and tree.visits.get(last.from) is some(earlier)
      and last.makes_needless(quest.register, stop, step) {
    if step.to == last.from.person {
      prove earlier.distance.steps < visit.distance.steps
      prove length_of(steps[1..]).0 < length_of(steps).0
      rest_is_covered(routes, quest, tree, last.from, earlier, steps[1..])
    } else {
      bridge = ties.shortcut(quest.register, last.from.person, last.tie, step)
      ties.detour_has_shortcut(
        quest.register,
        last.from.person,
        Step { tie: last.tie, to: stop.person },
        step,
      )
      prove stop_after(quest.scope, bridge) == next
      leads_from_earlier(quest.register, quest.scope, last.from, bridge, steps[1..], routes.start)
      rest_is_covered(routes, quest, tree, last.from, earlier, [bridge] + steps[1..])
    }
  }
}

proof fn ending_is_covered(routes: Routes, quest: Quest, tree: Tree, other: Chain) {
  spec shared = quest.beginning.steps.size

  require quest.register == routes.register,
    quest.scope == routes.scope,
    identical(quest.guide, some(routes.tree)),
    quest.avoided.is_empty()
  require quest.is_done(tree), shared > 0
  require goes_on(quest.register, quest.scope, quest.beginning, shared, other, routes.start)

  claim tree.distance_to(routes.start) is some(rest)
    and joined(length_of(quest.beginning.steps), rest.length()) <= length_of(other.steps)

  rest_is_covered(
    routes,
    quest,
    tree,
    tree.origin,
    Visit { distance: Distance {}, arrival: none },
    other.steps[shared..],
  )
}

// Whether `other` follows the first `count` steps of `chain`, and then goes on to `end` without
// coming back to anyone in them or making a detour of the last.
spec fn goes_on(
  register: Register,
  scope: Scope,
  chain: Chain,
  count: Int,
  other: Chain,
  end: Id,
) -> Bool {
  connects(register, scope, other, chain.start, end)
    and 0 <= count <= min(chain.steps.size, other.steps.size)
    and other.steps[..count] == chain.steps[..count]
    and (count == 0
      or (not other.has_detour_at(register, count)
        and every later in count..other.steps.size, earlier in 0..count + 1 {
          other.steps[later].to != chain.person_at(earlier)
        }))
}

// `chain` without its steps in `from..to`, and with `bridge` in their place.
spec fn spliced(chain: Chain, from: Int, to: Int, bridge: [Step]) -> Chain {
  require 0 <= from <= to <= chain.steps.size, bridge.size <= to - from

  Chain { start: chain.start, steps: chain.steps[..from] + bridge + chain.steps[to..] }
}

proof fn loop_can_be_cut(
  register: Register,
  scope: Scope,
  chain: Chain,
  count: Int,
  from: Int,
  to: Int,
) {
  require goes_on(register, scope, chain, count, chain, chain.end())
  require count <= from < to <= chain.steps.size, chain.person_at(from) == chain.person_at(to)

  spec cut = spliced(chain, from, to, [])
  claim goes_on(register, scope, chain, count, cut, chain.end())
  claim length_of(cut.steps) < length_of(chain.steps)

  prove length_of(chain.steps[from..to]).0 > 0
}

proof fn detour_can_be_cut(register: Register, scope: Scope, chain: Chain, count: Int, at: Int) {
  require goes_on(register, scope, chain, count, chain, chain.end())
  require count < at,
    chain.has_detour_at(register, at),
    chain.person_at(at - 1) != chain.person_at(at + 1)

  spec bridge =
    ties.shortcut(register, chain.person_at(at - 1), chain.steps[at - 1].tie, chain.steps[at])
  spec cut = spliced(chain, at - 1, at + 1, [bridge])
  claim goes_on(register, scope, chain, count, cut, chain.end())
  claim length_of(cut.steps) < length_of(chain.steps)

  ties.detour_has_shortcut(register, chain.person_at(at - 1), chain.steps[at - 1], chain.steps[at])
  prove chain.steps
    == chain.steps[..at - 1] + [chain.steps[at - 1], chain.steps[at]] + chain.steps[at + 1..]
}

// If it begins as a way, the closest chain on from there is one, since a loop or a detour could be
// cut.
proof fn closest_is_way(register: Register, scope: Scope, chain: Chain, count: Int) {
  require goes_on(register, scope, chain, count, chain, chain.end())
  require Chain { start: chain.start, steps: chain.steps[..count] }.is_way(register)
  require every other: Chain {
    if goes_on(register, scope, chain, count, other, chain.end()) {
      length_of(chain.steps) <= length_of(other.steps)
    }
  }

  claim chain.is_way(register)

  prove every to in 0..chain.steps.size + 1, from in 0..to {
    chain.person_at(from) != chain.person_at(to)
  } by {
    if from >= count and chain.person_at(from) == chain.person_at(to) {
      loop_can_be_cut(register, scope, chain, count, from, to)
    }
  }

  prove every at in 0..chain.steps.size { not chain.has_detour_at(register, at) } by {
    if at > count and chain.has_detour_at(register, at) {
      detour_can_be_cut(register, scope, chain, count, at)
    }
  }
}
