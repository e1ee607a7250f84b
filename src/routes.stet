// Finds the closest chain from one person to everyone else, by Dijkstra's algorithm.
part routes_proof

import ./register { Id, Register }
import ./ties {
  Chain, Distance, Length, Step, Tie, is_by_birth, is_detour, is_recorded, joined, length_of,
  steps_from, weight_of,
}

pub type Scope = any_tie | blood_only

pub fn Scope.allows(self, tie: Tie) -> Bool { self == :any_tie or tie.kind == :blood }

// A chain by blood never passes through a godparent or a marriage. Nor does it go up or across once
// it has turned down, since having a child in common doesn't make people blood relatives.
pub spec fn stays_within(scope: Scope, steps: [Step]) -> Bool {
  scope == :any_tie
    or ((every step in steps { is_by_birth(step.tie) })
      and every at in 1..steps.size { steps[at - 1].tie == :parent or steps[at].tie == :child })
}

// Whether the register has this chain between these two people, and it's within the scope.
pub spec fn connects(register: Register, scope: Scope, chain: Chain, start: Id, end: Id) -> Bool {
  chain.start == start
    and chain.end() == end
    and chain.is_in(register)
    and stays_within(scope, chain.steps)
}

// The same, for a chain that also has to be a way.
pub spec fn is_way_between(
  register: Register,
  scope: Scope,
  chain: Chain,
  start: Id,
  end: Id,
) -> Bool {
  connects(register, scope, chain, start, end) and chain.is_way(register)
}

// A way of nothing but parents, children and siblings is a line of blood. To go down and then up
// again would be a detour.
pub proof fn way_by_birth_is_blood(register: Register, chain: Chain) {
  require chain.is_in(register), chain.is_way(register)
  claim chain.is_blood() == stays_within(:blood_only, chain.steps)
}

pub fn Scope.other(self) -> Scope {
  if self == :any_tie { :blood_only } else { :any_tie }
}

// A line of blood can't go up again once it has turned down. So a search by blood keeps the two
// ways of reaching a person apart, since the longer may lead on where the shorter can't.
data Stop { person: Id, is_descending: Bool = false }

data Arrival { from: Stop, tie: Tie }

// The best way that's known to a stop. There's no arrival at the person who is searched from.
data Visit { distance: Distance, arrival: Arrival? }

// `at_least` is `distance`, plus the least that's left to go if the search has a goal.
data Queued { stop: Stop, distance: Distance, at_least: Distance }

// What a search has found. If it had a goal, it may have stopped before it came to everyone.
type Tree { register: ProofOnly<Register>, scope: Scope, origin: Stop, visits: Map<Stop, Visit> }
  claim is_tree(@register, @scope, @origin, @visits)

pub type Routes {
  pub readonly register: ProofOnly<Register>,
  pub readonly start: Id,
  pub readonly scope: Scope,
  tree: Tree,
}
  claim @register.has(@start)
  claim @tree.register == @register
    and @tree.scope == @scope
    and @tree.origin == Stop { person: @start }
  claim @tree.is_whole(Set())

// How far everyone is from a person, by chains that keep clear of some others.
pub type Bypasses { avoided: ProofOnly<Set<Id>>, tree: Tree }
  claim @tree.is_whole(@avoided)

pub fn Routes.new(register: Register, start: Id, scope: Scope) -> Routes {
  require Int(start) < register.people.size
  claim result.register == register and result.scope == scope and result.start == start

  Routes {
    register: proof_only(register),
    start,
    scope,
    tree: search(register, Chain { start }, scope, none),
  }
}

pub fn Routes.bypassing(self, register: Register, people: Set<Id>) -> Bypasses {
  proved require register == @register
  claim result.are_for(self, people)

  Bypasses {
    avoided: proof_only(people),
    tree: search(register, Chain { start: @start }, @scope, none, people),
  }
}

pub spec fn Bypasses.are_for(self, routes: Routes, people: Set<Id>) -> Bool {
  @avoided == people
    and @tree.register == routes.register
    and @tree.scope == routes.scope
    and @tree.origin.person == routes.start
}

// Returns the closest chain that starts with `beginning`, passes nobody twice and ends at the
// person whose routes these are.
pub fn Routes.finish(self, register: Register, beginning: Chain) -> Chain? {
  spec shared = beginning.steps.size
  proved require register == @register and beginning.is_in(register) and beginning.is_way(register)
  proved require shared > 0 and stays_within(@scope, beginning.steps)
  claim if result is some(chain) {
    is_way_between(register, @scope, chain, beginning.start, @start)
      and beginning.steps.is_prefix_of(chain.steps)
  }

  claim every other: Chain {
    if is_way_between(register, @scope, other, beginning.start, @start)
        and beginning.steps.is_prefix_of(other.steps) {
      result is some(chain) and length_of(chain.steps) <= length_of(other.steps)
    }
  }

  spec quest = Quest { register, scope: @scope, beginning, guide: @tree }
  tree = search(register, beginning, @scope, self)
  prove every other: Chain {
    if goes_on(register, @scope, beginning, shared, other, @start) {
      tree.distance_to(@start) is some(rest)
        and joined(length_of(beginning.steps), rest.length()) <= length_of(other.steps)
    }
  } by {
    ending_is_covered(self, quest, tree, other)
  }

  rest = try tree.chain_to(@start)
  chain = Chain { start: beginning.start, steps: beginning.steps + rest.steps }

  // The search kept clear of the beginning. Without this step, the next takes a long search.
  prove every later in shared..chain.steps.size { not beginning.passes(chain.steps[later].to) }
  prove goes_on(register, @scope, beginning, shared, chain, @start)
  proof closest_is_way(register, @scope, chain, shared)
  chain
}

// Searches on from the end of `beginning`, and keeps clear of the people in it and in `avoided`.
// Given the routes from a goal, it uses them to head there (A*), and stops on arriving.
fn search(
  register: Register,
  beginning: Chain,
  scope: Scope,
  from_goal: Routes?,
  avoided: Set<Id> = Set(),
) -> Tree {
  spec quest = Quest { register, scope, beginning, guide: from_goal?.tree, avoided }
  proved require beginning.is_in(register) and stays_within(scope, beginning.steps)
  proved require if from_goal is some(guide) { guide.scope == scope }
  claim quest.is_done(result)

  passed = Set.of(List.filled_by(beginning.steps.size + 1, at => beginning.person_at(at)))
  origin = if beginning.steps.last() is some(last) {
    stop_after(scope, last)
  } else {
    Stop { person: beginning.start }
  }

  prove every person: Id { passed.has(person) == beginning.passes(person) }
  var visits = Map<Stop, Visit>(), queue = Heap<Queued>()
  visits[origin] = Visit { distance: Distance {}, arrival: none }
  queue.push(Queued { stop: origin, distance: Distance {}, at_least: Distance {} }, is_nearer)
  while queue.pop(is_nearer) is some(here) {
    invariant is_tree(register, scope, origin, visits)
    invariant quest.allows_all(visits)
    invariant is_heap(queue.items(), is_nearer)
    invariant quest.has_queued_rightly(visits, queue.items())
    invariant quest.forgets_none(visits, queue.items(), none)

    if here.stop.person == from_goal?.start { break }
    visit = visits.get(here.stop) else panic("a stop is queued when it's visited")
    if visit.distance < here.distance { continue }  // A better way was found while this waited.
    steps = steps_from(register, here.stop.person)
    for done, step in steps {
      invariant is_tree(register, scope, origin, visits)
      invariant quest.allows_all(visits)
      invariant is_heap(queue.items(), is_nearer)
      invariant quest.has_queued_rightly(visits, queue.items())
      invariant quest.forgets_none(visits, queue.items(), here.stop)
      invariant visits.get(here.stop) == visit
      invariant every at in 0..done { quest.is_tried(visits, here.stop, visit, steps[at]) }

      if not scope.allows(step.tie) or passed.has(step.to) or avoided.has(step.to) { continue }
      stop = stop_after(scope, step)
      distance = here.distance.plus(step.tie.distance())
      if visits.get(stop) is some(known) and known.distance <= distance { continue }
      is_needless = match visit.arrival {
        some(last) => is_detour(register, last.from.person, last.tie, step)
        none => beginning.would_detour(register, beginning.steps.size, step)
      }

      if is_needless { continue }
      var at_least = distance
      if from_goal is some(guide) {
        at_least = distance.plus(guide.least_distance_after(step) else continue)
      }

      visits[stop] = Visit { distance, arrival: Arrival { from: here.stop, tie: step.tie } }
      queue.push(Queued { stop, distance, at_least }, is_nearer)
    }
  }

  Tree { register: proof_only(register), scope, origin, visits }
}

fn is_nearer(a: Queued, b: Queued) -> Bool { a.at_least < b.at_least }

fn stop_after(scope: Scope, step: Step) -> Stop {
  Stop { person: step.to, is_descending: scope == :blood_only and step.tie != :parent }
}

// Returns none if the two aren't related.
pub fn Routes.distance_to(self, person: Id) -> Distance? { @tree.distance_to(person) }

// How far it is back to the start from where `step` leads, at the least. It's none if no chain
// could get there. A line of blood that's going down can only if it has come to an ancestor.
pub fn Routes.least_distance_after(self, step: Step) -> Distance? {
  @tree.least_distance_from(stop_after(@scope, step))
}

pub proof fn least_distance_is_least(routes: Routes, chain: Chain, at: Int) {
  require connects(routes.register, routes.scope, chain, chain.start, routes.start),
    0 <= at < chain.steps.size
  claim routes.least_distance_after(chain.steps[at]) is some(left)
    and left.length() <= length_of(chain.steps[at + 1..])

  guide_is_modest(
    routes.tree,
    Set(),
    stop_after(routes.scope, chain.steps[at]),
    chain.steps[at + 1..],
  )
}

// The same, for a chain that keeps clear of the people who are bypassed.
pub fn Bypasses.least_distance_after(self, step: Step) -> Distance? {
  @tree.least_distance_from(stop_after(@tree.scope, step))
}

pub proof fn least_bypass_is_least(
  bypasses: Bypasses,
  routes: Routes,
  avoided: Set<Id>,
  chain: Chain,
  at: Int,
) {
  require bypasses.are_for(routes, avoided)
  require connects(routes.register, routes.scope, chain, chain.start, routes.start),
    0 <= at < chain.steps.size
  require every later in at..chain.steps.size { not avoided.has(chain.steps[later].to) }
  claim bypasses.least_distance_after(chain.steps[at]) is some(left)
    and left.length() <= length_of(chain.steps[at + 1..])

  guide_is_modest(
    bypasses.tree,
    bypasses.avoided,
    stop_after(routes.scope, chain.steps[at]),
    chain.steps[at + 1..],
  )
}

fn Tree.least_distance_from(self, stop: Stop) -> Distance? {
  if stop.is_descending {
    @visits.get(Stop { person: stop.person })?.distance
  } else {
    @distance_to(stop.person)
  }
}

// Returns the closest chain, or none if the two aren't related.
pub fn Routes.chain_to(self, person: Id) -> Chain? {
  claim if result is some(chain) { is_way_between(@register, @scope, chain, @start, person) }

  // Nobody whom a chain reaches is missed, and no chain in the register is closer.
  claim every other: Chain {
    if connects(@register, @scope, other, @start, person) {
      result is some(chain) and length_of(chain.steps) <= length_of(other.steps)
    }
  }

  // The distance that relatives are sorted by is this chain's.
  claim match result {
    some(chain) =>
      @distance_to(person) is some(distance) and distance.length() == length_of(chain.steps)
    none => @distance_to(person) is none
  }

  prove every other: Chain {
    if connects(@register, @scope, other, @start, person) {
      @distance_to(person) is some(distance) and distance.length() <= length_of(other.steps)
    }
  } by {
    chain_is_covered(self, other, other.steps.size)
  }

  closest = try @tree.chain_to(person)
  proof closest_is_way(@register, @scope, closest, 0)
  closest
}

fn Tree.distance_to(self, person: Id) -> Distance? {
  @visits.get(try @nearest_stop(person))?.distance
}

fn Tree.chain_to(self, person: Id) -> Chain? {
  claim terminates
  claim (result is none) == (@distance_to(person) is none)
  claim if result is some(chain) and @distance_to(person) is some(distance) {
    length_of(chain.steps) <= distance.length()
  }

  claim if result is some(chain) {
    leads(@register, @scope, @origin, chain.steps, person) and chain.start == @origin.person
  }

  claim if result is some(chain) { @has_steps(@origin, chain.steps) }

  var stop = try @nearest_stop(person), steps = List<Step>()
  while @visits.get(stop)?.arrival is some(arrival) {
    decreases @visits.get(stop)?.distance.steps else 0
    invariant @visits.has(stop) and leads(@register, @scope, stop, steps.reversed(), person)
    invariant @has_steps(stop, steps.reversed())
    invariant @visits.get(stop) is some(visit)
      and @distance_to(person) is some(distance)
      and joined(visit.distance.length(), length_of(steps)) <= distance.length()

    proof leads_from_earlier(
      @register,
      @scope,
      arrival.from,
      Step { tie: arrival.tie, to: stop.person },
      steps.reversed(),
      person,
    )
    steps.push(Step { tie: arrival.tie, to: stop.person })
    stop = arrival.from
  }

  steps.reverse()
  Chain { start: @origin.person, steps }
}

fn Tree.nearest_stop(self, person: Id) -> Stop? {
  rising = Stop { person }
  falling = Stop { person, is_descending: true }
  match (@visits.get(rising)?.distance, @visits.get(falling)?.distance) {
    (some(up), some(down)) => if up <= down { rising } else { falling }
    (some(_), none) => rising
    (none, some(_)) => falling
    (none, none) => none
  }
}
