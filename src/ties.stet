// The immediate ties, which have nobody between their two people, and the chains that are made of
// them.
import ./register { Id, Parent, Parents, Person, Register, has_no_repeats }

pub table Kind  | title: Str {
  blood         | "blood"
  marriage      | "marriage"
  shared_child  | "a shared child"
  godparenthood | "godparenthood"
}

// What the next person in a chain is to the one before. A sibling has the same two recorded
// parents, and any other brother or sister is reached as a parent's child. A co-parent is the other
// parent of a child, where no marriage is recorded.
//
// A godparent counts as several steps. Villages are so full of godparents that a second cousin
// would otherwise nearly always be called something like "aunt's goddaughter".
pub table Tie | kind: Kind     | steps: Int | generations: Int {
  parent      | :blood         | 1          | 1
  child       | :blood         | 1          | 1
  sibling     | :blood         | 1          | 2
  spouse      | :marriage      | 1          | 0
  co_parent   | :shared_child  | 1          | 0
  godparent   | :godparenthood | 3          | 0
  godchild    | :godparenthood | 3          | 0
}

// How far apart two people are. Fewer steps are closer, then fewer links that aren't blood, and
// then fewer generations.
pub data Distance { steps: Int = 0, links: Int = 0, generations: Int = 0 }

pub Distance is Ordered

pub fn Distance.plus(self, other: Distance) -> Distance {
  Distance {
    steps: @steps + other.steps,
    links: @links + other.links,
    generations: @generations + other.generations,
  }
}

pub fn Tie.distance(self) -> Distance {
  Distance { steps: @steps, links: if @kind == :blood { 0 } else { 1 }, generations: @generations }
}

pub data Step { tie: Tie, to: Id }
pub data Chain { start: Id, steps: List<Step> = [] }

// The person who is reached after this many steps.
pub fn Chain.person_at(self, position: Size) -> Id {
  require position <= @steps.size

  if position == 0 { @start } else { @steps[position - 1].to }
}

pub fn Chain.end(self) -> Id { @person_at(@steps.size) }

pub fn Chain.then(self, tie: Tie, to: Id) -> Chain {
  Chain { start: @start, steps: @steps + [Step { tie, to }] }
}

pub spec fn Chain.passes(self, person: Id) -> Bool {
  any at in 0..@steps.size + 1 { @person_at(at) == person }
}

// Whether the register has each link of this chain.
pub spec fn Chain.is_in(self, register: Register) -> Bool {
  register.has(@start) and every at, step in @steps { is_recorded(register, @person_at(at), step) }
}

// A Distance for claims, whose sums can't overflow.
pub type Length = (Int, Int, Int)

// How long these steps are, as NOTES.md counts. It doesn't read the table of ties.
pub spec fn length_of(steps: [Step]) -> Length {
  (
    steps.sum(step => weight_of(step.tie).0),
    steps.sum(step => weight_of(step.tie).1),
    steps.sum(step => weight_of(step.tie).2),
  )
}

pub spec fn weight_of(tie: Tie) -> Length {
  match tie {
    :parent | :child => (1, 0, 1)
    :sibling => (1, 0, 2)
    :spouse | :co_parent => (1, 1, 0)
    :godparent | :godchild => (3, 1, 0)
  }
}

pub spec fn joined(a: Length, b: Length) -> Length { (a.0 + b.0, a.1 + b.1, a.2 + b.2) }

pub spec fn Distance.length(self) -> Length { (@steps, @links, @generations) }

pub fn Chain.distance(self) -> Distance {
  claim result.length() == length_of(@steps)

  var total = Distance {}
  for step in @steps { total = total.plus(step.tie.distance()) }
  total
}

// Returns whether `step` would be a detour if it came after this many of the chain's steps.
pub fn Chain.would_detour(self, register: Register, position: Size, step: Step) -> Bool {
  position > 0 and is_detour(register, @person_at(position - 1), @steps[position - 1].tie, step)
}

pub spec fn is_by_birth(tie: Tie) -> Bool { tie is :parent | :child | :sibling }

pub fn Chain.is_blood(self) -> Bool {
  claim result == every step in @steps { is_by_birth(step.tie) }

  @steps.all(step => step.tie.kind == :blood)
}

// `uncertain` is for two people with one parent in common, who may or may not share the other.
pub type Siblinghood = full | half | uncertain | unrelated

pub spec fn are_same(a: Parent, b: Parent) -> Bool { a is :named(x) and b is :named(y) and x == y }

pub spec fn are_known_to_differ(a: Parent, b: Parent) -> Bool {
  a is :named(x) and b is :named(y) and x != y
}

pub spec fn are_full_siblings(a: Parents, b: Parents) -> Bool {
  are_same(a.father, b.father) and are_same(a.mother, b.mother)
}

pub spec fn are_half_siblings(a: Parents, b: Parents) -> Bool {
  (are_same(a.father, b.father) and are_known_to_differ(a.mother, b.mother))
    or (are_same(a.mother, b.mother) and are_known_to_differ(a.father, b.father))
}

pub fn siblinghood(a: Parents, b: Parents) -> Siblinghood {
  claim (result == :half) == are_half_siblings(a, b)
  claim (result == :full) == are_full_siblings(a, b)

  shares_father = a.father is :named(_) and a.father == b.father
  shares_mother = a.mother is :named(_) and a.mother == b.mother
  if shares_father and shares_mother { return :full }
  if not shares_father and not shares_mother { return :unrelated }
  if a.are_both_named() and b.are_both_named() { :half } else { :uncertain }
}

pub fn siblinghood_of(register: Register, a: Id, b: Id) -> Siblinghood {
  siblinghood(register.people[a].parents, register.people[b].parents)
}

pub spec fn is_child_of(person: Person, parent: Id) -> Bool {
  person.parents.father == :named(parent) or person.parents.mother == :named(parent)
}

// Whether the register has this tie. It reads only what a row says of its own person: their father,
// mother, spouses and godparents.
pub spec fn is_recorded(register: Register, from: Id, step: Step) -> Bool {
  if not register.has(from) or not register.has(step.to) or from == step.to { return false }
  own = register.people[from]
  other = register.people[step.to]
  match step.tie {
    :parent => is_child_of(own, step.to)
    :child => is_child_of(other, from)
    :sibling => are_full_siblings(own.parents, other.parents)
    :spouse => own.spouses.has(step.to)
    :co_parent => not own.spouses.has(step.to) and any _child: Id, child in register.people {
      is_child_of(child, from) and is_child_of(child, step.to)
    }
    :godparent => own.godparents.has(step.to)
    :godchild => other.godparents.has(from)
  }
}

// Returns each immediate tie that a person has, once.
pub fn steps_from(register: Register, id: Id) -> List<Step> {
  claim every step in result { is_recorded(register, id, step) }
  claim every step: Step {
    if is_recorded(register, id, step) { result.has(step) }
  }

  claim has_no_repeats(result)

  person = register.people[id]
  var steps: List<Step> = person.parents.named().map(to => Step { tie: :parent, to })
  add_siblings(register, id, edit steps)
  add_each(:spouse, person.spouses, edit steps)
  add_co_parents(register, id, edit steps)
  add_each(:child, person.children, edit steps)
  add_each(:godparent, person.godparents, edit steps)
  add_each(:godchild, person.godchildren, edit steps)
  steps
}

fn add_each(tie: Tie, people: [Id], edit steps: List<Step>) {
  proved require has_no_repeats(people) and has_no_repeats(steps)
  proved require every step in steps { step.tie != tie }
  claim has_no_repeats(steps)
  claim every step: Step {
    steps.has(step) == ((old steps).has(step) or (step.tie == tie and people.has(step.to)))
  }

  for to in people { steps.push(Step { tie, to }) }
}

fn add_siblings(register: Register, id: Id, edit steps: List<Step>) {
  proved require has_no_repeats(steps) and every step in steps { step.tie != :sibling }
  claim has_no_repeats(steps)
  claim every step: Step {
    steps.has(step)
      == ((old steps).has(step) or (step.tie == :sibling and is_recorded(register, id, step)))
  }

  :named(father) = register.people[id].parents.father else return
  children = register.people[father].children
  for at, to in children {
    invariant every step: Step {
      steps.has(step)
        == ((old steps).has(step)
          or (step.tie == :sibling
            and is_recorded(register, id, step)
            and children[..at].has(step.to)))
    }

    if to != id and siblinghood_of(register, id, to) == :full {
      steps.push(Step { tie: :sibling, to })
    }
  }
}

fn add_co_parents(register: Register, id: Id, edit steps: List<Step>) {
  proved require has_no_repeats(steps)
  claim has_no_repeats(steps)
  claim every step: Step {
    steps.has(step)
      == ((old steps).has(step) or (step.tie == :co_parent and is_recorded(register, id, step)))
  }

  person = register.people[id]
  for at, child in person.children {
    invariant every step: Step {
      steps.has(step)
        == ((old steps).has(step)
          or (step.tie == :co_parent
            and step.to != id
            and not person.spouses.has(step.to)
            and any each in person.children[..at] { is_child_of(register.people[each], step.to) }))
    }

    to = register.people[child].parents.other_than(id).id() else continue
    if not person.spouses.has(to) { steps.push_unique(Step { tie: :co_parent, to }) }
  }
}

// The couple within whose household a step stays, if any.
pub spec fn household(register: Register, from: Id, step: Step) -> (Int, Int)? {
  match step.tie {
    :parent | :sibling => born_to(register, from)
    :child => born_to(register, step.to)
    :spouse | :co_parent => couple(from, step.to)
    :godparent | :godchild => none
  }
}

spec fn born_to(register: Register, child: Id) -> (Int, Int)? {
  parents = (try register.people.get(Int(child))).parents
  couple(try parents.father.id(), try parents.mother.id())
}

spec fn couple(a: Id, b: Id) -> (Int, Int) { (min(Int(a), Int(b)), max(Int(a), Int(b))) }

// Whether two steps in a row stay within one couple and their children, and so make a detour.
pub spec fn stay_in_one_household(register: Register, from: Id, first: Step, second: Step) -> Bool {
  household(register, from, first) is some(home) and household(register, first.to, second) == home
}

// Whether the step at this position and the one before it make a detour.
pub spec fn Chain.has_detour_at(self, register: Register, at: Int) -> Bool {
  0 < at < @steps.size
    and stay_in_one_household(register, @person_at(at - 1), @steps[at - 1], @steps[at])
}

// A way is a chain that has nobody twice, and no detour.
pub spec fn Chain.is_way(self, register: Register) -> Bool {
  (every later in 0..@steps.size + 1, earlier in 0..later {
    @person_at(earlier) != @person_at(later)
  }) and every at in 0..@steps.size { not @has_detour_at(register, at) }
}

// Tests a chain that the register has, but that may not be a way.
pub fn Chain.has_loop_or_detour(self, register: Register) -> Bool {
  claim if @is_in(register) { result == not @is_way(register) }

  var passed = Set.of([@start])
  for at, step in @steps {
    invariant every person: Id {
      passed.has(person) == any earlier in 0..at + 1 { @person_at(earlier) == person }
    }

    invariant every later in 0..at + 1, earlier in 0..later {
      @person_at(earlier) != @person_at(later)
    }

    invariant if @is_in(register) {
      every earlier in 0..at { not @has_detour_at(register, earlier) }
    }

    if passed.has(step.to) or @would_detour(register, at, step) { return true }
    passed.add(step.to)
  }

  false
}

// Returns whether going from `from` by `first` and then by `second` stays within one couple and
// their children. One step would do then, and "father's wife" isn't another way to be a mother.
pub fn is_detour(register: Register, from: Id, first: Tie, second: Step) -> Bool {
  claim every via: Id {
    if is_recorded(register, from, Step { tie: first, to: via })
        and is_recorded(register, via, second)
        and second.to != from {
      result == stay_in_one_household(register, from, Step { tie: first, to: via }, second)
    }
  }

  match (first, second.tie) {
    (:child | :sibling, :parent | :sibling) => true
    (:parent, :child) => siblinghood_of(register, from, second.to) == :full
    (:parent, :spouse | :co_parent) => register.people[from].parents.has(second.to)
    (:spouse | :co_parent, :child) => register.people[second.to].parents.has(from)
    else => false
  }
}

// The one tie that does for a detour, unless that comes back to where it began.
pub spec fn shortcut(register: Register, from: Id, first: Tie, second: Step) -> Step {
  are_married = register.people.get(Int(from)) is some(person) and person.spouses.has(second.to)
  tie: Tie = match (first, second.tie) {
    (:child, :parent) => if are_married { :spouse } else { :co_parent }
    (:sibling, :sibling) | (:parent, :child) => :sibling
    (:sibling | :parent, _) => :parent
    else => :child
  }

  Step { tie, to: second.to }
}

// So leaving out detours loses no relative, and no closest chain.
pub proof fn detour_has_shortcut(register: Register, from: Id, first: Step, second: Step) {
  require is_recorded(register, from, first), is_recorded(register, first.to, second)
  require stay_in_one_household(register, from, first, second), second.to != from

  spec step = shortcut(register, from, first.tie, second)
  claim is_recorded(register, from, step)
  claim household(register, from, step) == household(register, from, first)

  // A line of blood has only one kind of detour: up to a parent, and down to a full sibling.
  claim if is_by_birth(first.tie)
      and is_by_birth(second.tie)
      and (first.tie == :parent or second.tie == :child) {
    first.tie == :parent and second.tie == :child
  }
}

pub fn reverse_of(tie: Tie) -> Tie {
  match tie {
    :parent => :child
    :child => :parent
    :godparent => :godchild
    :godchild => :godparent
    :sibling | :spouse | :co_parent => tie
  }
}

// Each tie can be followed from either end.
pub proof fn tie_is_mutual(register: Register, from: Id, step: Step) {
  require is_recorded(register, from, step)
  claim is_recorded(register, step.to, Step { tie: reverse_of(step.tie), to: from })
}

// The same chain, as its last person sees it.
pub fn Chain.reversed(self) -> Chain {
  claim result.mirrors(self)

  size = @steps.size
  steps = List.filled_by(size, at => {
    Step { tie: reverse_of(@steps[size - 1 - at].tie), to: @person_at(size - 1 - at) }
  })

  Chain { start: @end(), steps }
}

pub spec fn Chain.mirrors(self, other: Chain) -> Bool {
  size = @steps.size
  other.steps.size == size
    and (every at in 0..size + 1 { @person_at(at) == other.person_at(size - at) })
    and every at, step in @steps { step.tie == reverse_of(other.steps[size - 1 - at].tie) }
}

pub spec fn Chain.mirror(self) -> Chain {
  claim result.mirrors(self)

  size = @steps.size
  steps = range_list(0, size).map(at => {
    Step { tie: reverse_of(@steps[size - 1 - at].tie), to: @person_at(size - 1 - at) }
  })

  Chain { start: @end(), steps }
}

// Seen from its other end, a chain is still in the register and is as long, and a way is still one.
pub proof fn mirror_is_alike(register: Register, chain: Chain, mirror: Chain) {
  require mirror.mirrors(chain), chain.is_in(register)
  claim chain.mirrors(mirror) and mirror.start == chain.end() and mirror.end() == chain.start
  claim mirror.is_in(register)
  claim if chain.is_way(register) { mirror.is_way(register) }
  claim length_of(mirror.steps) == length_of(chain.steps)

  spec size = chain.steps.size
  prove every at, step in mirror.steps {
    is_recorded(register, mirror.person_at(at), step)
      and household(register, mirror.person_at(at), step)
        == household(register, chain.person_at(size - 1 - at), chain.steps[size - 1 - at])
  } by {
    tie_is_mutual(register, chain.person_at(size - 1 - at), chain.steps[size - 1 - at])
  }

  mirror_is_as_long(chain.steps, mirror.steps)
}

proof fn mirror_is_as_long(steps: [Step], mirror: [Step]) {
  require mirror.size == steps.size
  require every at, step in mirror { step.tie == reverse_of(steps[steps.size - 1 - at].tie) }
  decreases steps.size
  claim length_of(mirror) == length_of(steps)

  if steps.size > 0 { mirror_is_as_long(steps[1..], mirror[..steps.size - 1]) }
}
