// Lists every way in which two people are related, closest first.
//
// Villages that have intermarried for generations have far too many to list at once, so they're
// found one at a time, by Lawler's method. Each way that's still to be found follows an earlier one
// for some steps and then turns off it. So it's enough to keep the closest way on from each turn.
part ways_proof

import ./register { Id, Register, has_no_repeats }
import ./routes { Bypasses, Routes, Scope, connects, stays_within }
import ./ties { Chain, Distance, Step, is_by_birth, is_recorded, joined, length_of, steps_from }

// The routes from the goal may lead back through the people whom a way has passed. The turns there
// then look closer than they are, and each takes a search to find out. So where there are more than
// this many, one search measures them all.
const max_unmeasured_turns = 30

// Follows the first `shared` steps of the found way numbered `way`, and then takes `step`.
// `beginning` is all of those steps.
data Turn { way: Size, shared: Size, step: Step, beginning: ProofOnly<List<Step>> }

// A search is slow, so it waits until the turn is at the front of the queue. Until then there's no
// `chain`, and `distance` is the least that it could be.
data Candidate { turn: Turn, distance: Distance, chain: Chain? = none }

pub type Ways {
  pub readonly found: List<Chain> = [],
  start: ProofOnly<Id>,
  from_goal: Frozen<Routes>,
  queue: Heap<Candidate> = Heap(),
}
  // Each way leads from the one person to the other, by links that the register has.
  claim every chain in @found { is_way_to_goal(@from_goal.value, @start, chain) }
  claim are_the_closest(@from_goal.value, @start, @found)
  // The queue leads to all the others.
  claim has_the_rest(@from_goal.value, @start, @found, @queue.items())
  claim are_sound(@from_goal.value, @start, @found, @queue.items())

spec fn is_way_to_goal(from_goal: Routes, start: Id, chain: Chain) -> Bool {
  routes.is_way_between(from_goal.register, from_goal.scope, chain, start, from_goal.start)
}

// Whether they come closest first, each once, and no way is skipped for a more distant one.
spec fn are_the_closest(from_goal: Routes, start: Id, found: [Chain]) -> Bool {
  has_no_repeats(found)
    and (every later in 0..found.size, earlier in 0..later {
      length_of(found[earlier].steps) <= length_of(found[later].steps)
    })
    and every way: Chain {
      if is_way_to_goal(from_goal, start, way) and not found.has(way) {
        every chain in found { length_of(chain.steps) <= length_of(way.steps) }
      }
    }
}

// The first way is the one that `from_start` gives, so it agrees with the label that was opened.
pub fn Ways.new(register: Register, from_start: Routes, goal: Id) -> Ways {
  proved require from_start.register == register
  claim result.are_between(register, from_start.start, goal) and result.scope() == from_start.scope
  claim result.has_closest_first() and result.found.first() == from_start.chain_to(goal)

  from_goal = Frozen.of(Routes.new(register, goal, from_start.scope))
  var found = List<Chain>(), queue = Heap<Candidate>()
  if from_start.chain_to(goal) is some(closest) {
    found.push(closest)
    queue_turns(register, from_goal.value, found, 0, edit queue)
  }

  Ways { found, start: proof_only(from_start.start), from_goal, queue }
}

pub spec fn Ways.are_between(self, register: Register, start: Id, goal: Id) -> Bool {
  @from_goal.register == register and @start == start and @from_goal.start == goal
}

// If the register has any chain between the two, there's a first way, and it's no longer.
pub spec fn Ways.has_closest_first(self) -> Bool {
  every other: Chain {
    if connects(@register(), @scope(), other, @start, @from_goal.start) {
      @found.first() is some(first) and length_of(first.steps) <= length_of(other.steps)
    }
  }
}

pub spec fn Ways.register(self) -> Register { @from_goal.register }

pub fn Ways.scope(self) -> Scope { @from_goal.scope }

// If this is false, there may be more ways.
pub fn Ways.are_all_found(self) -> Bool {
  claim if result {
    every way: Chain {
      if is_way_to_goal(@from_goal.value, @start, way) { @found.has(way) }
    }
  }

  @queue.is_empty()
}

// Goes on until `count` ways have been found, or there are no more.
pub fn Ways.find_up_to(edit self, register: Register, count: Int) {
  proved require register == @register()
  claim identical(@from_goal, old @from_goal) and @start == old @start
  claim (old @found).is_prefix_of(@found)
  claim @found.size >= count or @are_all_found()

  while @found.size < count and @queue.pop(is_before) is some(candidate) {
    invariant identical(@from_goal, old @from_goal)
      and @start == old @start
      and (old @found).is_prefix_of(@found)
    invariant every chain in @found { is_way_to_goal(@from_goal.value, @start, chain) }
    invariant are_the_closest(@from_goal.value, @start, @found)
    invariant has_the_rest(@from_goal.value, @start, @found, @queue.items())
    invariant are_sound(@from_goal.value, @start, @found, @queue.items())

    prove are_sound(@from_goal.value, @start, @found, @queue.items())
    prove candidate.is_sound(@from_goal.value, @start, @found)
    prove every other in @queue.items() { candidate.distance <= other.distance }
    prove candidate.was_popped(@from_goal.value, @start, @found, @queue.items())
    turn = candidate.turn
    if candidate.chain is some(chain) {
      proof comes_next(@from_goal.value, @start, @found, @queue.items(), candidate, chain)
      @found.push(chain)
      queue_turns(register, @from_goal.value, @found, turn.shared + 1, edit @queue)
      continue
    }

    followed = @found[turn.way]
    var beginning = Chain { start: followed.start, steps: followed.steps[..turn.shared] }
    beginning.steps.push(turn.step)
    if @from_goal.finish(register, beginning) is some(chain) {
      @queue.push(Candidate { turn, distance: chain.distance(), chain }, is_before)
    }
  }
}

fn is_before(a: Candidate, b: Candidate) -> Bool {
  (a.distance, a.chain is none) < (b.distance, b.chain is none)
}

// Queues the turns off the last way that was found. Those off its first `already_covered` steps
// were queued for the ways that it follows.
fn queue_turns(
  register: Register,
  from_goal: Routes,
  found: [Chain],
  already_covered: Size,
  edit queue: Heap<Candidate>,
) {
  require found.size > 0
  spec last = found[found.size - 1]
  spec start = last.start
  proved require register == from_goal.register and is_way_to_goal(from_goal, start, last)
  proved require already_covered <= last.steps.size
  proved require are_sound(from_goal, start, found, queue.items())
  claim are_sound(from_goal, start, found, queue.items())
  claim every way: Chain {
    if is_way_to_goal(from_goal, start, way) {
      leads_to(queue.items(), way)
        == leads_to((old queue).items(), way)
          + one_if(shares(way, last, already_covered) and way != last)
    }
  }

  chain = found[found.size - 1]
  var passed = Set<Id>(), walked = Distance {}
  for shared, taken in chain.steps {
    invariant every person: Id {
      passed.has(person) == any at in 0..shared { chain.person_at(at) == person }
    }

    invariant walked.length() == length_of(chain.steps[..shared])
    invariant every way: Chain {
      if is_way_to_goal(from_goal, start, way) {
        leads_to(queue.items(), way)
          == leads_to((old queue).items(), way) + one_if(
            shares(way, chain, already_covered)
              and not shares(way, chain, max(shared, already_covered))
          )
      }
    }

    passed.add(chain.person_at(shared))
    if shared >= already_covered {
      queue_turns_at(register, from_goal, found, shared, passed, walked, edit queue)
    }

    walked = walked.plus(taken.tie.distance())
  }

  prove every way: Chain {
    if is_way_to_goal(from_goal, start, way) {
      shares(way, chain, chain.steps.size) == (way == chain)
    }
  }
}

// `passed` has the people in the last way's first `shared` steps, and `walked` is their distance.
fn queue_turns_at(
  register: Register,
  from_goal: Routes,
  found: [Chain],
  shared: Size,
  passed: Set<Id>,
  walked: Distance,
  edit queue: Heap<Candidate>,
) {
  require found.size > 0
  spec last = found[found.size - 1]
  spec start = last.start
  proved require register == from_goal.register and is_way_to_goal(from_goal, start, last)
  proved require shared < last.steps.size
  proved require every person: Id {
    passed.has(person) == any at in 0..shared + 1 { last.person_at(at) == person }
  }

  proved require walked.length() == length_of(last.steps[..shared])
  proved require are_sound(from_goal, start, found, queue.items())
  claim are_sound(from_goal, start, found, queue.items())
  claim every other: Chain {
    if is_way_to_goal(from_goal, start, other) {
      leads_to(queue.items(), other)
        == leads_to((old queue).items(), other)
          + one_if(shares(other, last, shared) and not shares(other, last, shared + 1))
    }
  }

  chain = found[found.size - 1]
  steps = steps_from(register, chain.person_at(shared))
  bypasses = if steps.size > max_unmeasured_turns {
    some(from_goal.bypassing(register, passed))
  } else {
    none
  }

  prove every other: Chain {
    if is_way_to_goal(from_goal, start, other) and shares(other, chain, shared) {
      turns_well(from_goal, bypasses, chain, shared, other)
    }
  } by {
    way_turns_well(from_goal, bypasses, passed, chain, shared, other)
  }

  for done, step in steps {
    invariant every other: Chain {
      if is_way_to_goal(from_goal, start, other) {
        leads_to(queue.items(), other)
          == leads_to((old queue).items(), other) + one_if(
            shares(other, chain, shared)
              and other.steps.get(shared) is some(next)
              and next != chain.steps[shared]
              and steps[..done].has(next)
          )
      }
    }

    if step == chain.steps[shared] or passed.has(step.to) or not from_goal.scope.allows(step.tie) {
      continue
    }

    if chain.would_detour(register, shared, step) { continue }
    rest = least_distance_after(from_goal, bypasses, step) else continue
    distance = walked.plus(step.tie.distance()).plus(rest)
    turn = Turn {
      way: found.size - 1,
      shared,
      step,
      beginning: proof_only(chain.steps[..shared] + [step]),
    }

    candidate = Candidate { turn, distance }
    prove every other: Chain {
      candidate.leads_to(other)
        == (shares(other, chain, shared) and other.steps.get(shared) == step)
    }

    prove candidate.is_sound(from_goal, start, found)
    queue.push(candidate, is_before)
  }
}

fn least_distance_after(from_goal: Routes, bypasses: Bypasses?, step: Step) -> Distance? {
  match bypasses {
    some(measured) => measured.least_distance_after(step)
    none => from_goal.least_distance_after(step)
  }
}
