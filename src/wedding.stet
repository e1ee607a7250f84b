// The check of a couple before a wedding: their impediments, the doubts, and the verdict.
part wedding_proof

import ./impediments { Gravity, Ground, Impediment, rank_of }
import ./lines { nobody_is_own_ancestor }
import ./register { Id, Parents, Register, has_no_repeats }
import ./routes { is_way_between }
import ./ties { Chain, is_child_of }

// Something to ask the family about.
pub type Doubt = lacks_parent(Id) | married(person: Id, spouse: Id)

pub table Verdict    | title: Str {
  barred             | "Barred"
  needs_dispensation | "Needs a dispensation"
  cannot_tell        | "Can't tell"
  no_impediment      | "No impediment found"
}

pub type Check {
  pub readonly register: ProofOnly<Register>,
  pub readonly start: Id,
  pub readonly goal: Id,
  gravest: List<Impediment?>,  // one for each ground
  pub readonly doubts: List<Doubt>,
}
  claim @gravest.size == Ground.all.size and every ground: Ground {
    impediments.is_gravest(@register, ground, @start, @goal, @gravest[Int(ground)])
  }
  claim are_the_doubts(@register, @start, @goal, @doubts)

pub fn Check.new(register: Register, start: Id, goal: Id) -> Check {
  require start != goal
  claim result.register == register and result.start == start and result.goal == goal

  gravest = Ground.all.map(ground => impediments.gravest(register, ground, start, goal))
  Check {
    register: proof_only(register),
    start,
    goal,
    gravest,
    doubts: doubts_about(register, start, goal),
  }
}

pub fn Check.impediment(self, ground: Ground) -> read Impediment? { @gravest[Int(ground)] }

pub fn Check.verdict(self) -> Verdict {
  // It's never milder than any way calls for.
  claim every ground: Ground, way: Chain {
    if is_way_between(@register, :any_tie, way, @start, @goal) {
      (if rank_of(ground, way) == 2 { result == :barred })
        and if rank_of(ground, way) == 1 { result is :barred | :needs_dispensation }
    }
  }

  // Nor is it graver than what's shown.
  claim (result == :barred) == @shows(:bars)
  claim (result == :needs_dispensation) == (@shows(:needs_dispensation) and not @shows(:bars))
  claim if result is :cannot_tell | :no_impediment {
    (result == :no_impediment) == @doubts.is_empty()
  }

  if @first_that(:bars) is not none { return :barred }
  if @first_that(:needs_dispensation) is not none { return :needs_dispensation }
  if @doubts.is_empty() { :no_impediment } else { :cannot_tell }
}

// The ground that decides the verdict, if any does.
pub fn Check.gravest_ground(self) -> Ground? {
  @first_that(:bars) else @first_that(:needs_dispensation)
}

fn Check.first_that(self, gravity: Gravity) -> Ground? {
  Ground.all.first_where(ground => @impediment(ground)?.gravity == gravity)
}

fn doubts_about(register: Register, a: Id, b: Id) -> List<Doubt> {
  require a != b
  claim are_the_doubts(register, a, b, result)

  missing_parents(register, a, b)
    + other_marriages(register, a, b)
    + other_marriages(register, b, a)
}

fn missing_parents(register: Register, a: Id, b: Id) -> List<Doubt> {
  claim has_no_repeats(result)
  claim every doubt: Doubt {
    result.has(doubt) == (doubt is :lacks_parent(_) and is_doubt(register, a, b, doubt))
  }

  people_to_ask_about(register, a, b)
    .filter(id => register.people[id].parents.has_blank())
    .map(id => Doubt.lacks_parent(id))
}

fn people_to_ask_about(register: Register, a: Id, b: Id) -> List<Id> {
  claim register.has(a) and register.has(b) and has_no_repeats(result)
  claim every id: Id {
    result.has(id) == (is_asked_about(register, a, id) or is_asked_about(register, b, id))
  }

  parents = parents_of(register, [a, b])
  grandparents = parents_of(register, parents)
  spouses = register.people[a].spouses + register.people[b].spouses

  // One person may come up twice, as the grandfather of two cousins does.
  Set.of([a, b] + parents + grandparents + spouses).keys()
}

fn parents_of(register: Register, people: [Id]) -> List<Id> {
  claim every id: Id {
    result.has(id) == any child in people {
      register.has(child) and is_child_of(register.people[child], id)
    }
  }

  people.flat_map(id => register.people[id].parents.named())
}

fn other_marriages(register: Register, person: Id, betrothed: Id) -> List<Doubt> {
  require Int(betrothed) < register.people.size
  claim has_no_repeats(result)
  claim every doubt: Doubt {
    result.has(doubt)
      == (doubt is :married(id, _)
        and id == person
        and is_doubt(register, person, betrothed, doubt))
  }

  register.people[person].spouses
    .filter(spouse => spouse != betrothed and register.people[spouse].died is none)
    .map(spouse => Doubt.married(person, spouse))
}
