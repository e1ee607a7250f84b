// Why a search finds only chains that the register has. Nothing here runs.
part of routes

// The stop that a chain has come to.
spec fn stop_at_end(scope: Scope, chain: Chain) -> Stop {
  if chain.steps.last() is some(last) {
    stop_after(scope, last)
  } else {
    Stop { person: chain.start }
  }
}

// Whether a chain that has come to `stop` can go on by `step`.
spec fn can_take(register: Register, scope: Scope, stop: Stop, step: Step) -> Bool {
  is_recorded(register, stop.person, step)
    and (scope == :any_tie
      or (is_by_birth(step.tie) and (step.tie == :child or not stop.is_descending)))
}

// Whether these steps can be taken from `stop`, and then end at `person`.
spec fn leads(register: Register, scope: Scope, stop: Stop, steps: [Step], person: Id) -> Bool {
  (every at, step in steps {
    can_take(register, scope, if at == 0 { stop } else { stop_after(scope, steps[at - 1]) }, step)
  }) and person == if steps.is_empty() { stop.person } else { steps[steps.size - 1].to }
}

proof fn leads_from_earlier(
  register: Register,
  scope: Scope,
  stop: Stop,
  step: Step,
  steps: [Step],
  person: Id,
) {
  require can_take(register, scope, stop, step)
  require leads(register, scope, stop_after(scope, step), steps, person)
  claim leads(register, scope, stop, [step] + steps, person)
}

// Each stop but the origin was reached from another, by a step that could be taken there.
spec fn is_tree(register: Register, scope: Scope, origin: Stop, visits: Map<Stop, Visit>) -> Bool {
  visits.get(origin) == Visit { distance: Distance {}, arrival: none }
    and every stop, visit in visits {
      match visit.arrival {
        some(last) => visits.has(last.from)
          and can_take(register, scope, last.from, Step { tie: last.tie, to: stop.person })
          and stop == stop_after(scope, Step { tie: last.tie, to: stop.person })
        none => stop == origin
      }
    }
}
