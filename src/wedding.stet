// The check of a couple before a wedding: their impediments, the doubts, and the verdict.
import ./impediments { Gravity, Ground, Impediment }
import ./register { Id, Register }

// Something to ask the family about.
pub type Doubt = lacks_parent(Id) | married(person: Id, spouse: Id)

pub table Verdict    | title: Str {
  barred             | "Barred"
  needs_dispensation | "Needs a dispensation"
  cannot_tell        | "Can't tell"
  no_impediment      | "No impediment found"
}

pub type Check {
  pub readonly start: Id,
  pub readonly goal: Id,
  gravest: List<Impediment?>,  // one for each ground
  pub readonly doubts: List<Doubt>,
}

pub fn Check.new(register: Register, start: Id, goal: Id) -> Check {
  require start != goal

  gravest = Ground.all.map(ground => impediments.gravest(register, ground, start, goal))
  Check { start, goal, gravest, doubts: doubts_about(register, start, goal) }
}

pub fn Check.impediment(self, ground: Ground) -> read Impediment? { @gravest[Int(ground)] }

pub fn Check.verdict(self) -> Verdict {
  if @first_that(:bars) is not none { return :barred }
  if @first_that(:needs_dispensation) is not none { return :needs_dispensation }
  if @doubts.is_empty() { :no_impediment } else { :cannot_tell }
}

// The ground that decides the verdict, if any does.
pub fn Check.gravest_ground(self) -> Ground? {
  @first_that(:bars) else @first_that(:needs_dispensation)
}

fn Check.first_that(self, gravity: Gravity) -> Ground? {
  Ground.all.first_where(ground => @impediment(ground)?.gravity == gravity)
}

fn doubts_about(register: Register, a: Id, b: Id) -> List<Doubt> {
  var doubts = List<Doubt>()

  // The two may share a parent, or one may be the other's.
  for id in [a, b] + register.people[a].parents.known() + register.people[b].parents.known() {
    if not register.people[id].parents.are_both_known() { doubts.push_unique(:lacks_parent(id)) }
  }

  doubts + other_marriages(register, a, b) + other_marriages(register, b, a)
}

fn other_marriages(register: Register, person: Id, betrothed: Id) -> List<Doubt> {
  register.people[person].spouses
    .filter(spouse => spouse != betrothed and register.people[spouse].died is none)
    .map(spouse => Doubt.married(person, spouse))
}
