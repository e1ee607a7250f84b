// Lists every way in which two people are related, closest first.
//
// Villages that have intermarried for generations have far too many to list at once, so they're
// found one at a time, by Lawler's method. Each way that's still to be found follows an earlier one
// for some steps and then turns off it. So it's enough to keep the closest way on from each turn.
import ./register { Id, Register }
import ./routes { Routes, Scope, connects, stays_within }
import ./ties { Chain, Distance, Step, is_by_birth, is_recorded, length_of, steps_from }

// Follows the first `shared` steps of the found way numbered `way`, and then takes `step`.
data Turn { way: Size, shared: Size, step: Step }

// A search is slow, so it waits until the turn is at the front of the queue. Until then there's no
// `chain`, and `distance` is the least that it could be.
data Candidate { turn: Turn, distance: Distance, chain: Chain? = none }

pub type Ways {
  pub readonly found: List<Chain> = [],
  start: ProofOnly<Id>,
  from_goal: Frozen<Routes>,
  queue: Heap<Candidate> = Heap(),
}
  // Each way leads from the one person to the other, by links that the register has.
  claim every chain in @found { is_way(@from_goal.value, @start, chain) }
  claim every candidate in @queue.items() { candidate.is_sound(@from_goal.value, @start, @found) }

spec fn is_way(from_goal: Routes, start: Id, chain: Chain) -> Bool {
  routes.is_way(from_goal.register, from_goal.scope, chain, start, from_goal.start)
}

spec fn Candidate.is_sound(self, from_goal: Routes, start: Id, found: [Chain]) -> Bool {
  @turn.way < found.size
    and can_turn(from_goal, found[@turn.way], @turn.shared, @turn.step)
    and if @chain is some(chain) { is_way(from_goal, start, chain) }
}

// Whether a way could follow this many of the chain's steps, and then take `step`.
spec fn can_turn(from_goal: Routes, chain: Chain, shared: Size, step: Step) -> Bool {
  shared < chain.steps.size
    and is_recorded(from_goal.register, chain.person_at(shared), step)
    and (every at in 0..shared + 1 { chain.person_at(at) != step.to })
    and (shared == 0
      or not ties.is_roundabout(
        from_goal.register,
        chain.person_at(shared - 1),
        chain.steps[shared - 1],
        step,
      ))
    and (from_goal.scope == :any_tie
      or (is_by_birth(step.tie)
        and (shared == 0 or chain.steps[shared - 1].tie == :parent or step.tie == :child)))
}

// The first way is the one that `from_start` gives, so it agrees with the label that was opened.
pub fn Ways.new(register: Register, from_start: Routes, goal: Id) -> Ways {
  proved require from_start.register == register
  claim result.are_between(register, from_start.start, goal) and result.scope() == from_start.scope
  claim result.has_closest_first() and result.found.first() == from_start.chain_to(goal)

  from_goal = Frozen.of(Routes.new(register, goal, from_start.scope))
  var ways = Ways { start: proof_only(from_start.start), from_goal }
  if from_start.chain_to(goal) is some(closest) { ways.add(register, closest, 0) }
  ways
}

pub spec fn Ways.are_between(self, register: Register, start: Id, goal: Id) -> Bool {
  @from_goal.register == register and @start == start and @from_goal.start == goal
}

// If the register has any chain between the two, there's a first way, and it's no longer.
pub spec fn Ways.has_closest_first(self) -> Bool {
  every other: Chain {
    if connects(@register(), @scope(), other, @start, @from_goal.start) {
      @found.first() is some(first) and length_of(first.steps) <= length_of(other.steps)
    }
  }
}

pub spec fn Ways.register(self) -> Register { @from_goal.register }

pub fn Ways.scope(self) -> Scope { @from_goal.scope }

// If this is false, there may be more ways.
pub fn Ways.are_all_found(self) -> Bool { @queue.is_empty() }

// Goes on until `count` ways have been found, or there are no more.
pub fn Ways.find_up_to(edit self, register: Register, count: Int) {
  proved require register == @register()
  claim identical(@from_goal, old @from_goal) and @start == old @start
  claim (old @found).is_prefix_of(@found)

  while @found.size < count and @queue.pop(is_before) is some(candidate) {
    turn = candidate.turn
    if candidate.chain is some(chain) {
      @add(register, chain, turn.shared + 1)
      continue
    }

    followed = @found[turn.way]
    var beginning = Chain { start: followed.start, steps: followed.steps[..turn.shared] }
    beginning.steps.push(turn.step)
    if @from_goal.finish(register, beginning) is some(chain) {
      @queue.push(Candidate { turn, distance: chain.distance(), chain }, is_before)
    }
  }
}

fn is_before(a: Candidate, b: Candidate) -> Bool {
  (a.distance, a.chain is none) < (b.distance, b.chain is none)
}

// The turns off its first `already_covered` steps were queued for the ways that it follows.
fn Ways.add(edit self, register: Register, take chain: Chain, already_covered: Size) {
  proved require register == @register() and is_way(@from_goal.value, @start, chain)
  claim identical(@from_goal, old @from_goal) and @start == old @start
  claim @found == old @found + [chain]

  var passed = Set<Id>(), walked = Distance {}
  for shared, taken in chain.steps {
    invariant every candidate in @queue.items() {
      candidate.is_sound(@from_goal.value, @start, @found + [chain])
    }

    invariant every person: Id {
      passed.has(person) == any at in 0..shared { chain.person_at(at) == person }
    }

    passed.add(chain.person_at(shared))
    if shared >= already_covered {
      for step in steps_from(register, chain.person_at(shared)) {
        invariant every candidate in @queue.items() {
          candidate.is_sound(@from_goal.value, @start, @found + [chain])
        }

        if step == taken or passed.has(step.to) or not @from_goal.scope.allows(step.tie) {
          continue
        }

        if chain.would_detour(register, shared, step) { continue }
        rest = @from_goal.least_distance_after(step) else continue
        distance = walked.plus(step.tie.distance()).plus(rest)
        @queue.push(
          Candidate { turn: Turn { way: @found.size, shared, step }, distance },
          is_before,
        )
      }
    }

    walked = walked.plus(taken.tie.distance())
  }

  @found.push(chain)
}
