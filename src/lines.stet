// Finds lines of blood that needn't be the closest. Two people may have far too many to list, but
// only the short ones and the direct ones can stand in the way of a wedding.
import ./register { Id, Register }
import ./ties { Chain, Step, Tie, siblinghood_of }

// Returns every line of blood that spans at most this many generations. Some may not be ways, as
// they have someone twice or make a detour. It only looks at parents, so a large family costs no
// more than a small one.
pub fn within(register: Register, start: Id, goal: Id, generations: Size) -> List<Chain> {
  var found = descending_within(register, start, goal, generations)
  if generations == 0 { return found }
  for parent in register.people[start].parents.known() {
    for rest in within(register, parent, goal, generations - 1) {
      found.push(Chain { start, steps: [Step { tie: :parent, to: parent }] + rest.steps })
    }
  }

  found
}

// The same, for the lines that never go up to a parent.
fn descending_within(register: Register, start: Id, goal: Id, generations: Size) -> List<Chain> {
  var found = List<Chain>()
  if start == goal {
    found.push(Chain { start })
  } else if generations >= 2 and siblinghood_of(register, start, goal) == :full {
    found.push(Chain { start }.then(:sibling, goal))
  }

  if generations == 0 { return found }
  for parent in register.people[goal].parents.known() {
    for line in descending_within(register, start, parent, generations - 1) {
      found.push(line.then(:child, goal))
    }
  }

  found
}

// Which way a direct line runs.
pub table Direction | tie: Tie {
  up                | :parent
  down              | :child
}

fn Direction.opposite(self) -> Direction {
  if self == :up { :down } else { :up }
}

fn next_generation(register: Register, id: Id, direction: Direction) -> List<Id> {
  person = register.people[id]
  if direction == :up { person.parents.known() } else { person.children }
}

// Returns the closest way that goes on from one of `beginnings` to the goal in a direct line, of
// any length. The beginnings all leave from `start`, by the same ties. One search does for them
// all.
pub fn closest_direct(
  register: Register,
  start: Id,
  beginnings: [Chain],
  direction: Direction,
  goal: Id,
) -> Chain? {
  signposts = signposts_to(register, goal, direction, start)
  (first, _) = try first_steps(register, beginnings, direction)
    .filter_map(chain => (chain, (try signposts.get(chain.end())).generations))
    .min_by(((_, generations)) => generations)
  follow(signposts, first, direction)
}

// Takes each beginning one generation on. That's the only step of a direct line that can be a
// detour: a wife's son isn't a way to one's own.
fn first_steps(register: Register, beginnings: [Chain], direction: Direction) -> List<Chain> {
  beginnings.flat_map(chain => {
    next_generation(register, chain.end(), direction)
      .filter(to => not chain.would_detour(register, chain.steps.size, Step {
        tie: direction.tie,
        to,
      }))
      .map(to => chain.then(direction.tie, to))
  })
}

// How far a person is from the goal, and who comes next on the way. At the goal, nobody does.
data Signpost { generations: Int, next: Id? }

// Has a signpost for each person who reaches the goal in this direction, without passing `avoided`.
fn signposts_to(
  register: Register,
  goal: Id,
  direction: Direction,
  avoided: Id,
) -> Map<Id, Signpost> {
  var signposts = Map<Id, Signpost>(), latest: List<Id> = [goal], generations = 0
  signposts[goal] = Signpost { generations, next: none }
  while not latest.is_empty() {
    generations += 1
    var reached = List<Id>()
    for next in latest {
      for id in next_generation(register, next, direction.opposite()) {
        if id == avoided or signposts.has(id) { continue }
        signposts[id] = Signpost { generations, next }
        reached.push(id)
      }
    }

    latest = reached
  }

  signposts
}

fn follow(signposts: Map<Id, Signpost>, beginning: Chain, direction: Direction) -> Chain {
  var chain = beginning
  while signposts.get(chain.end())?.next is some(to) {
    chain.steps.push(Step { tie: direction.tie, to })
  }

  chain
}
