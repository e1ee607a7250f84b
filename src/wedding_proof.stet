// What the doubts are, and what always holds of a verdict. Nothing here runs.
part of wedding

// Whether `doubts` has each doubt about this couple once, and nothing else.
spec fn are_the_doubts(register: Register, a: Id, b: Id, doubts: [Doubt]) -> Bool {
  has_no_repeats(doubts)
    and every doubt: Doubt { doubts.has(doubt) == is_doubt(register, a, b, doubt) }
}

spec fn is_doubt(register: Register, a: Id, b: Id, doubt: Doubt) -> Bool {
  register.has(a) and register.has(b) and match doubt {
    :lacks_parent(id) => register.has(id)
      and (is_asked_about(register, a, id) or is_asked_about(register, b, id))
      and (register.people[id].parents.father == :blank
        or register.people[id].parents.mother == :blank)
    :married(id, spouse) => (id == a or id == b)
      and spouse != a
      and spouse != b
      and register.has(spouse)
      and register.people[id].spouses.has(spouse)
      and register.people[spouse].died is none
  }
}

// Whether `id` is this person, or their parent, grandparent or spouse.
spec fn is_asked_about(register: Register, person: Id, id: Id) -> Bool {
  register.has(person)
    and (id == person
      or is_child_of(register.people[person], id)
      or register.people[person].spouses.has(id)
      or any parent: Id {
        register.has(parent)
          and is_child_of(register.people[person], parent)
          and is_child_of(register.people[parent], id)
      })
}

spec fn Check.shows(self, gravity: Gravity) -> Bool {
  any ground: Ground { @impediment(ground)?.gravity == gravity }
}

// It doesn't matter which of the two is pinned.
pub proof fn verdict_is_mutual(one: Check, other: Check) {
  require one.register == other.register, nobody_is_own_ancestor(one.register)
  require one.start == other.goal, one.goal == other.start
  claim one.verdict() == other.verdict()

  prove every ground: Ground {
    one.impediment(ground)?.gravity == other.impediment(ground)?.gravity
  } by {
    impediments.gravity_is_mutual(
      one.register,
      ground,
      one.start,
      one.goal,
      one.impediment(ground),
      other.impediment(ground),
    )
  }

  prove every doubt: Doubt { one.doubts.has(doubt) == other.doubts.has(doubt) }
}

// A parent, or any child of a parent, is always barred. This claim knows nothing of ways or
// degrees.
pub proof fn nearest_kin_are_barred(check: Check, parent: Id) {
  require check.register.has(check.start), check.register.has(check.goal), check.start != check.goal
  require is_child_of(check.register.people[check.start], parent)
  require check.goal == parent or is_child_of(check.register.people[check.goal], parent)
  claim check.verdict() == :barred

  spec up = ties.Step { tie: :parent, to: parent }
  spec way = if check.goal == parent {
    Chain { start: check.start, steps: [up] }
  } else if ties.are_full_siblings(
    check.register.people[check.start].parents,
    check.register.people[check.goal].parents,
  ) {
    Chain { start: check.start, steps: [ties.Step { tie: :sibling, to: check.goal }] }
  } else {
    Chain { start: check.start, steps: [up, ties.Step { tie: :child, to: check.goal }] }
  }

  prove is_way_between(check.register, :any_tie, way, check.start, check.goal)
  prove rank_of(:blood, way) == 2
}

// No couple is cleared while there's something left to ask. Each has a name or a ? in both cells,
// and so does each parent, grandparent and spouse who is named.
pub proof fn no_blank_is_overlooked(check: Check, id: Id) {
  require check.register.has(check.start), check.register.has(check.goal)
  require id == check.start or id == check.goal, check.verdict() == :no_impediment
  claim is_settled(check.register.people[id].parents)
  claim every parent in check.register.people[id].parents.named() {
    is_settled(check.register.people[parent].parents)
      and every grandparent in check.register.people[parent].parents.named() {
        is_settled(check.register.people[grandparent].parents)
      }
  }

  claim every spouse in check.register.people[id].spouses {
    is_settled(check.register.people[spouse].parents)
  }

  prove every person: Id {
    not is_doubt(check.register, check.start, check.goal, :lacks_parent(person))
  }
}

spec fn is_settled(parents: Parents) -> Bool {
  parents.father is :named(_) | :unknown and parents.mother is :named(_) | :unknown
}
