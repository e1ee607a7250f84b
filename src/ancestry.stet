// What it means to be related by blood, said with nothing but fathers and mothers. The search and
// the labels are held to this. Nothing here runs.
import ./register { Id, Register }
import ./routes { connects, stays_within }
import ./ties { Chain, Step, is_recorded, length_of }

// Whether `ancestor` is this many generations above a person. With none, they're the same person.
spec fn descends_from(register: Register, id: Id, ancestor: Id, generations: Int) -> Bool {
  decreases generations

  if generations <= 0 { return id == ancestor }
  person = register.people.get(Int(id)) else return false
  parents = person.parents
  (parents.father is :named(father) and descends_from(register, father, ancestor, generations - 1))
    or (parents.mother is :named(mother)
      and descends_from(register, mother, ancestor, generations - 1))
}

// Whether someone is `up` generations above `a`, and `down` generations above `b`.
pub spec fn share_an_ancestor(register: Register, a: Id, up: Int, b: Id, down: Int) -> Bool {
  any ancestor: Id {
    descends_from(register, a, ancestor, up) and descends_from(register, b, ancestor, down)
  }
}

// A step to a sibling stands for one generation up and one down.
pub spec fn generations_up(steps: [Step]) -> Int {
  steps.count(step => step.tie is :parent | :sibling)
}

pub spec fn generations_down(steps: [Step]) -> Int {
  steps.count(step => step.tie is :child | :sibling)
}

pub spec fn generations_spanned(steps: [Step]) -> Int {
  generations_up(steps) + generations_down(steps)
}

// Labels, ways and relatives are all proved to go by `length_of`. So in none of them does a tie by
// blood come before one that spans fewer generations.
pub proof fn fewer_generations_are_closer(near: [Step], far: [Step]) {
  require stays_within(:blood_only, near), stays_within(:blood_only, far)
  claim if generations_spanned(near) < generations_spanned(far) { length_of(near) < length_of(far) }

  line_has_length(near)
  line_has_length(far)
}

// A line of blood has a step for each generation, or one fewer if it crosses to a full sibling.
proof fn line_has_length(steps: [Step]) {
  require stays_within(:blood_only, steps)
  decreases steps.size

  spec generations = generations_spanned(steps)
  claim length_of(steps).1 == 0 and length_of(steps).2 == generations
  claim generations - 1 <= length_of(steps).0 <= generations
  claim if steps.is_empty() or steps[steps.size - 1].tie == :parent {
    length_of(steps).0 == generations
  }

  if steps.size > 0 { line_has_length(steps[..steps.size - 1]) }
}

// Nobody is a blood relative unless the two have an ancestor in common, or one is the other's.
pub proof fn blood_relatives_share_an_ancestor(register: Register, chain: Chain, a: Id, b: Id) {
  require connects(register, :blood_only, chain, a, b)
  claim share_an_ancestor(
    register,
    a,
    generations_up(chain.steps),
    b,
    generations_down(chain.steps),
  )

  line_has_an_ancestor(register, chain, 0, chain.steps.size)
}

// The same goes for any part of a chain that's a line of blood.
pub proof fn line_has_an_ancestor(register: Register, chain: Chain, from: Int, to: Int) {
  require chain.is_in(register), 0 <= from <= to <= chain.steps.size
  require stays_within(:blood_only, chain.steps[from..to])
  decreases to - from

  spec line = chain.steps[from..to]
  claim share_an_ancestor(
    register,
    chain.person_at(from),
    generations_up(line),
    chain.person_at(to),
    generations_down(line),
  )

  if from == to {
    prove descends_from(register, chain.person_at(from), chain.person_at(from), 0)
    return
  }

  if chain.steps[from].tie == :parent {
    line_has_an_ancestor(register, chain, from + 1, to)
  } else if chain.steps[to - 1].tie == :child {
    line_has_an_ancestor(register, chain, from, to - 1)
  } else {
    prove every at in from + 1..to { chain.steps[at].tie == :child }

    // All that's left is one step between full siblings, whose father will do.
    prove to == from + 1 and chain.steps[from].tie == :sibling
  }
}
