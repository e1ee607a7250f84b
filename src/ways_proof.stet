// Why the ways come closest first, each once, with none left out. Nothing here runs.
part of ways

spec fn one_if(condition: Bool) -> Int {
  if condition { 1 } else { 0 }
}

// Whether a way begins with the first `count` steps of a chain.
spec fn shares(way: Chain, chain: Chain, count: Int) -> Bool {
  0 <= count <= min(way.steps.size, chain.steps.size) and way.steps[..count] == chain.steps[..count]
}

spec fn Candidate.leads_to(self, way: Chain) -> Bool { @turn.beginning.is_prefix_of(way.steps) }

// How many of the candidates lead to a way.
spec fn leads_to(queue: [Candidate], way: Chain) -> Int {
  queue.count(candidate => candidate.leads_to(way))
}

// A candidate turns off a found way, and its distance overstates no way that it leads to.
spec fn Candidate.is_sound(self, from_goal: Routes, start: Id, found: [Chain]) -> Bool {
  @turn.way < found.size
    and can_turn(from_goal, found[@turn.way], @turn.shared, @turn.step)
    and @turn.beginning == found[@turn.way].steps[..@turn.shared] + [@turn.step]
    and (every way: Chain {
      if is_way_to_goal(from_goal, start, way) and @leads_to(way) {
        @distance.length() <= length_of(way.steps)
      }
    })
    and if @chain is some(chain) {
      is_way_to_goal(from_goal, start, chain)
        and @leads_to(chain)
        and @distance.length() == length_of(chain.steps)
    }
}

spec fn are_sound(from_goal: Routes, start: Id, found: [Chain], queue: [Candidate]) -> Bool {
  is_heap(queue, is_before)
    and every candidate in queue { candidate.is_sound(from_goal, start, found) }
}

// Each way has either been found, or is still to be found from just one candidate.
spec fn has_the_rest(from_goal: Routes, start: Id, found: [Chain], queue: [Candidate]) -> Bool {
  every way: Chain {
    if is_way_to_goal(from_goal, start, way) { leads_to(queue, way) == one_if(not found.has(way)) }
  }
}

// The same, while one candidate is out of the queue.
spec fn Candidate.was_popped(
  self,
  from_goal: Routes,
  start: Id,
  found: [Chain],
  queue: [Candidate],
) -> Bool {
  every way: Chain {
    if is_way_to_goal(from_goal, start, way) {
      leads_to(queue, way) + one_if(@leads_to(way)) == one_if(not found.has(way))
    }
  }
}

// A whole chain at the front of the queue is new, and no way that's still to be found is closer.
proof fn comes_next(
  from_goal: Routes,
  start: Id,
  found: [Chain],
  queue: [Candidate],
  candidate: Candidate,
  chain: Chain,
) {
  require are_the_closest(from_goal, start, found), are_sound(from_goal, start, found, queue)
  require candidate.is_sound(from_goal, start, found), candidate.chain == chain
  require candidate.was_popped(from_goal, start, found, queue)
  require every other in queue { candidate.distance <= other.distance }
  claim is_way_to_goal(from_goal, start, chain)
    and not found.has(chain)
    and candidate.turn.shared < chain.steps.size
  claim are_the_closest(from_goal, start, found + [chain])
  claim are_sound(from_goal, start, found + [chain], queue)
  claim every way: Chain {
    candidate.leads_to(way) == shares(way, chain, candidate.turn.shared + 1)
  }

  prove every way: Chain {
    if is_way_to_goal(from_goal, start, way) and not found.has(way) {
      length_of(chain.steps) <= length_of(way.steps)
    }
  } by {
    prove candidate.leads_to(way) or any other in queue { other.leads_to(way) }
  }
}

// Whether a way could follow this many of the chain's steps, and then take `step`.
spec fn can_turn(from_goal: Routes, chain: Chain, shared: Size, step: Step) -> Bool {
  shared < chain.steps.size
    and is_recorded(from_goal.register, chain.person_at(shared), step)
    and (every at in 0..shared + 1 { chain.person_at(at) != step.to })
    and (shared == 0
      or not ties.stay_in_one_household(
        from_goal.register,
        chain.person_at(shared - 1),
        chain.steps[shared - 1],
        step,
      ))
    and (from_goal.scope == :any_tie
      or (is_by_birth(step.tie)
        and (shared == 0 or chain.steps[shared - 1].tie == :parent or step.tie == :child)))
}

// Whether the step that `way` takes after `shared` of the chain's passes all the tests for a turn.
spec fn turns_well(
  from_goal: Routes,
  bypasses: Bypasses?,
  chain: Chain,
  shared: Size,
  way: Chain,
) -> Bool {
  way.steps.get(shared) is some(step)
    and can_turn(from_goal, chain, shared, step)
    and least_distance_after(from_goal, bypasses, step) is some(rest)
    and joined(joined(length_of(chain.steps[..shared]), ties.weight_of(step.tie)), rest.length())
      <= length_of(way.steps)
}

proof fn way_turns_well(
  from_goal: Routes,
  bypasses: Bypasses?,
  passed: Set<Id>,
  chain: Chain,
  shared: Size,
  way: Chain,
) {
  require is_way_to_goal(from_goal, chain.start, chain), is_way_to_goal(from_goal, chain.start, way)
  require shared < chain.steps.size, shares(way, chain, shared)
  require if bypasses is some(measured) { measured.are_for(from_goal, passed) }
  require every person: Id {
    passed.has(person) == any at in 0..shared + 1 { chain.person_at(at) == person }
  }

  claim turns_well(from_goal, bypasses, chain, shared, way)

  prove every at in 0..shared + 1 { way.person_at(at) == chain.person_at(at) }

  if bypasses is some(measured) {
    prove every later in shared..way.steps.size, at in 0..shared + 1 {
      way.person_at(at) != way.person_at(later + 1)
    }

    routes.least_bypass_is_least(measured, from_goal, passed, way, shared)
  } else {
    routes.least_distance_is_least(from_goal, way, shared)
  }
}
