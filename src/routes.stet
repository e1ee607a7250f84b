// Finds the closest chain from one person to everyone else, by Dijkstra's algorithm.
import ./register { Id, Register }
import ./ties { Chain, Distance, Step, Tie, is_detour, steps_from }

pub type Scope = any_tie | blood_only

pub fn Scope.allows(self, tie: Tie) -> Bool { self == :any_tie or tie.kind == :blood }

pub fn Scope.other(self) -> Scope {
  if self == :any_tie { :blood_only } else { :any_tie }
}

// A line of blood can't go up again once it has turned down. So a search by blood keeps the two
// ways of reaching a person apart, since the longer may lead on where the shorter can't.
data Stop { person: Id, is_descending: Bool = false }

data Arrival { from: Stop, tie: Tie }

// The best way that's known to a stop. There's no arrival at the person who is searched from.
data Visit { distance: Distance, arrival: Arrival? }

data Queued { stop: Stop, distance: Distance }

pub type Routes { pub readonly start: Id, pub readonly scope: Scope, visits: Map<Stop, Visit> }

pub fn Routes.new(register: Register, start: Id, scope: Scope) -> Routes {
  origin = Queued { stop: Stop { person: start }, distance: Distance {} }
  var visits = Map<Stop, Visit>(), queue = Heap<Queued>()
  visits[origin.stop] = Visit { distance: origin.distance, arrival: none }
  queue.push(origin, is_nearer)
  while queue.pop(is_nearer) is some(here) {
    visit = visits.get(here.stop) else panic("a stop is queued when it's visited")
    if visit.distance < here.distance { continue }  // A better way was found while this waited.
    for step in steps_from(register, here.stop.person) {
      if not scope.allows(step.tie) { continue }
      if visit.arrival is some(last) and is_detour(register, last.from.person, last.tie, step) {
        continue
      }

      stop = stop_after(scope, step)
      distance = here.distance.plus(step.tie.distance())
      if visits.get(stop) is some(known) and known.distance <= distance { continue }
      visits[stop] = Visit { distance, arrival: Arrival { from: here.stop, tie: step.tie } }
      queue.push(Queued { stop, distance }, is_nearer)
    }
  }

  Routes { start, scope, visits }
}

fn is_nearer(a: Queued, b: Queued) -> Bool { a.distance < b.distance }

fn stop_after(scope: Scope, step: Step) -> Stop {
  Stop { person: step.to, is_descending: scope == :blood_only and step.tie != :parent }
}

// Returns none if the two aren't related.
pub fn Routes.distance_to(self, person: Id) -> Distance? {
  @visits.get(try @nearest_stop(person))?.distance
}

// Returns the closest chain, or none if the two aren't related.
pub fn Routes.chain_to(self, person: Id) -> Chain? {
  var stop = try @nearest_stop(person), steps = List<Step>()
  while @visits.get(stop)?.arrival is some(arrival) {
    steps.push(Step { tie: arrival.tie, to: stop.person })
    stop = arrival.from
  }

  steps.reverse()
  Chain { start: @start, steps }
}

fn Routes.nearest_stop(self, person: Id) -> Stop? {
  rising = Stop { person }
  falling = Stop { person, is_descending: true }
  match (@visits.get(rising)?.distance, @visits.get(falling)?.distance) {
    (some(up), some(down)) => if up <= down { rising } else { falling }
    (some(_), none) => rising
    (none, some(_)) => falling
    (none, none) => none
  }
}
