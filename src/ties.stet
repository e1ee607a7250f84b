// The direct ties between two people, and the chains that are made of them.
import ./register { Id, Parents, Register }

pub table Kind  | title: Str {
  blood         | "blood"
  marriage      | "marriage"
  shared_child  | "a shared child"
  godparenthood | "godparenthood"
}

// What the next person in a chain is to the one before. A sibling has the same two recorded
// parents, and any other brother or sister is reached as a parent's child. A co-parent is the other
// parent of a child, where no marriage is recorded.
//
// A godparent counts as several steps. Villages are so full of godparents that a second cousin
// would otherwise nearly always be called something like "aunt's goddaughter".
pub table Tie | kind: Kind     | steps: Int {
  parent      | :blood         | 1
  child       | :blood         | 1
  sibling     | :blood         | 1
  spouse      | :marriage      | 1
  co_parent   | :shared_child  | 1
  godparent   | :godparenthood | 3
  godchild    | :godparenthood | 3
}

// How far apart two people are. Fewer steps are closer, and then fewer links that aren't blood.
pub data Distance { steps: Int = 0, links: Int = 0 }

pub Distance is Ordered

pub fn Distance.plus(self, other: Distance) -> Distance {
  Distance { steps: @steps + other.steps, links: @links + other.links }
}

pub fn Tie.distance(self) -> Distance {
  Distance { steps: @steps, links: if @kind == :blood { 0 } else { 1 } }
}

pub data Step { tie: Tie, to: Id }
pub data Chain { start: Id, steps: List<Step> = [] }

// The person who is reached after this many steps.
pub fn Chain.person_at(self, position: Size) -> Id {
  if position == 0 { @start } else { @steps[position - 1].to }
}

pub fn Chain.end(self) -> Id { @person_at(@steps.size) }

pub fn Chain.distance(self) -> Distance {
  var total = Distance {}
  for step in @steps { total = total.plus(step.tie.distance()) }
  total
}

// Returns whether `step` would be a detour if it came after this many of the chain's steps.
pub fn Chain.would_detour(self, register: Register, position: Size, step: Step) -> Bool {
  position > 0 and is_detour(register, @person_at(position - 1), @steps[position - 1].tie, step)
}

pub spec fn is_by_birth(tie: Tie) -> Bool { tie is :parent | :child | :sibling }

pub fn Chain.is_blood(self) -> Bool {
  claim result == every step in @steps { is_by_birth(step.tie) }

  @steps.all(step => step.tie.kind == :blood)
}

// `uncertain` is for two people with one parent in common, who may or may not share the other.
pub type Siblinghood = full | half | uncertain | unrelated

pub spec fn are_same(a: Id?, b: Id?) -> Bool { a is some(x) and b is some(y) and x == y }
pub spec fn are_known_to_differ(a: Id?, b: Id?) -> Bool { a is some(x) and b is some(y) and x != y }

pub spec fn are_half_siblings(a: Parents, b: Parents) -> Bool {
  (are_same(a.father, b.father) and are_known_to_differ(a.mother, b.mother))
    or (are_same(a.mother, b.mother) and are_known_to_differ(a.father, b.father))
}

pub fn siblinghood(a: Parents, b: Parents) -> Siblinghood {
  claim (result == :half) == are_half_siblings(a, b)
  claim (result == :full) == (are_same(a.father, b.father) and are_same(a.mother, b.mother))

  shares_father = a.father is not none and a.father == b.father
  shares_mother = a.mother is not none and a.mother == b.mother
  if shares_father and shares_mother { return :full }
  if not shares_father and not shares_mother { return :unrelated }
  if a.are_both_known() and b.are_both_known() { :half } else { :uncertain }
}

pub fn siblinghood_of(register: Register, a: Id, b: Id) -> Siblinghood {
  siblinghood(register.people[a].parents, register.people[b].parents)
}

// Returns each direct tie that a person has, once.
pub fn steps_from(register: Register, id: Id) -> List<Step> {
  person = register.people[id]
  var steps: List<Step> = person.parents.known().map(to => Step { tie: :parent, to })
  if person.parents.father is some(father) {
    for to in register.people[father].children {
      if to != id and siblinghood_of(register, id, to) == :full {
        steps.push(Step { tie: :sibling, to })
      }
    }
  }

  for to in person.spouses { steps.push(Step { tie: :spouse, to }) }
  for child in person.children {
    to = register.people[child].parents.other_than(id) else continue
    if not person.spouses.has(to) { steps.push_unique(Step { tie: :co_parent, to }) }
  }

  for to in person.children { steps.push(Step { tie: :child, to }) }
  for to in person.godparents { steps.push(Step { tie: :godparent, to }) }
  for to in person.godchildren { steps.push(Step { tie: :godchild, to }) }
  steps
}

// Returns whether going from `from` by `first` and then by `second` stays within one couple and
// their children. One step would do then, and "father's wife" isn't another way to be a mother.
pub fn is_detour(register: Register, from: Id, first: Tie, second: Step) -> Bool {
  match (first, second.tie) {
    (:child | :sibling, :parent | :sibling) => true
    (:parent, :child) => siblinghood_of(register, from, second.to) == :full
    (:parent, :spouse | :co_parent) => register.people[from].parents.has(second.to)
    (:spouse | :co_parent, :child) => register.people[second.to].parents.has(from)
    else => false
  }
}
