// Finds lines of blood that needn't be the closest. Two people may have far too many to list, but
// only the short ones and the direct ones can stand in the way of a wedding.
part lines_proof

import ./register { Id, Register }
import ./routes { connects, is_way_between }
import ./ties { Chain, Step, Tie, is_recorded, length_of, siblinghood_of }

// Returns every line of blood that spans at most this many generations. Some may not be ways, as
// they have someone twice or make a detour. It only looks at parents, so a large family costs no
// more than a small one.
pub fn within(register: Register, start: Id, goal: Id, generations: Size) -> List<Chain> {
  require Int(start) < register.people.size and Int(goal) < register.people.size
  claim every line: Chain {
    result.has(line) == is_short_line(register, line, start, goal, generations)
  }

  var found = descending_within(register, start, goal, generations)
  if generations == 0 { return found }
  parents = register.people[start].parents.named()
  for done, parent in parents {
    invariant every line: Chain {
      found.has(line)
        == (is_short_line(register, line, start, goal, generations)
          and (not begins_upward(line) or parents[..done].has(line.steps[0].to)))
    }

    up = Step { tie: :parent, to: parent }
    rests = within(register, parent, goal, generations - 1)
    more = rests.map(rest => Chain { start, steps: [up] + rest.steps })
    proof lines_go_up(register, start, up, goal, generations, rests, more)
    found.append(more)
  }

  found
}

// The same, for the lines that never go up to a parent.
fn descending_within(register: Register, start: Id, goal: Id, generations: Size) -> List<Chain> {
  require Int(start) < register.people.size and Int(goal) < register.people.size
  claim every line: Chain {
    result.has(line)
      == (is_short_line(register, line, start, goal, generations) and not begins_upward(line))
  }

  var found = List<Chain>()
  if start == goal {
    found.push(Chain { start })
  } else if generations >= 2 and siblinghood_of(register, start, goal) == :full {
    found.push(Chain { start }.then(:sibling, goal))
  }

  if generations == 0 { return found }
  parents = register.people[goal].parents.named()
  for done, parent in parents {
    invariant every line: Chain {
      found.has(line)
        == (is_short_line(register, line, start, goal, generations)
          and not begins_upward(line)
          and (not ends_downward(line) or parents[..done].has(line.person_at(line.steps.size - 1))))
    }

    firsts = descending_within(register, start, parent, generations - 1)
    more = firsts.map(line => line.then(:child, goal))
    proof lines_go_down(register, start, parent, goal, generations, firsts, more)
    found.append(more)
  }

  found
}

// Which way a direct line runs.
pub table Direction | tie: Tie {
  up                | :parent
  down              | :child
}

fn Direction.opposite(self) -> Direction {
  if self == :up { :down } else { :up }
}

fn next_generation(register: Register, id: Id, direction: Direction) -> List<Id> {
  claim every to: Id {
    result.has(to) == is_recorded(register, id, Step { tie: direction.tie, to })
  }

  person = register.people[id]
  if direction == :up { person.parents.named() } else { person.children }
}

// Returns the closest way that goes on from one of `beginnings` to the goal in a direct line, of
// any length. The beginnings all leave from `start`, by the same ties. One search does for them
// all.
pub fn closest_direct_line(
  register: Register,
  start: Id,
  beginnings: [Chain],
  direction: Direction,
  goal: Id,
) -> Chain? {
  require Int(goal) < register.people.size and start != goal
  proved require are_beginnings(register, start, beginnings)
  claim if result is some(chain) {
    connects(register, :any_tie, chain, start, goal)
      and runs_on(chain, beginnings, direction)
      and if nobody_is_own_ancestor(register) { chain.is_way(register) }
  }

  claim every way: Chain {
    if is_way_between(register, :any_tie, way, start, goal)
        and runs_on(way, beginnings, direction) {
      result is some(chain) and length_of(chain.steps) <= length_of(way.steps)
    }
  }

  signposts = signposts_to(register, goal, direction, start)
  firsts = first_steps(register, beginnings, direction)
  spec search = Search { register, goal, direction, avoided: start }
  prove every way: Chain {
    if is_way_between(register, :any_tie, way, start, goal)
        and runs_on(way, beginnings, direction) {
      any first in firsts {
        is_near(signposts, first.end(), way.steps.size - line_start(way) - 1)
      }
    }
  } by {
    way_has_first_step(search, signposts, beginnings, firsts, way)
  }

  (first, _) = try firsts
    .filter_map(chain => (chain, (try signposts.get(chain.end())).generations))
    .min_by(((_, generations)) => generations)
  chain = follow(signposts, first, direction)
  prove is_first_step(register, first, beginnings, direction)
  proof follower_is_way(search, signposts, first, chain)
  prove every way: Chain {
    if is_way_between(register, :any_tie, way, start, goal)
        and runs_on(way, beginnings, direction) {
      length_of(chain.steps) <= length_of(way.steps)
    }
  } by {
    direct_line_has_length(way, direction)
    direct_line_has_length(chain, direction)
  }

  chain
}

// Takes each beginning one generation on. That's the only step of a direct line that can be a
// detour: a wife's son isn't a way to one's own.
fn first_steps(register: Register, beginnings: [Chain], direction: Direction) -> List<Chain> {
  proved require every chain in beginnings { is_beginning(register, chain) }
  claim every chain in result { is_first_step(register, chain, beginnings, direction) }
  claim every chain: Chain {
    if is_first_step(register, chain, beginnings, direction) and chain.end() != chain.start {
      result.has(chain)
    }
  }

  var firsts = List<Chain>()
  for done, beginning in beginnings {
    invariant every chain in firsts { is_first_step(register, chain, beginnings, direction) }
    invariant every chain: Chain {
      if is_first_step(register, chain, beginnings[..done], direction)
          and chain.end() != chain.start {
        firsts.has(chain)
      }
    }

    relatives = next_generation(register, beginning.end(), direction)
    for at, to in relatives {
      invariant every chain in firsts { is_first_step(register, chain, beginnings, direction) }
      invariant every chain: Chain {
        if is_first_step(register, chain, beginnings, direction)
            and chain.end() != chain.start
            and (beginnings[..done].has(beginning_of(chain))
              or (beginning_of(chain) == beginning and relatives[..at].has(chain.end()))) {
          firsts.has(chain)
        }
      }

      if beginning.would_detour(register, beginning.steps.size, Step { tie: direction.tie, to }) {
        continue
      }

      firsts.push(beginning.then(direction.tie, to))
    }
  }

  firsts
}

// How far a person is from the goal, and who comes next on the way. At the goal, nobody does.
data Signpost { generations: Int, next: Id? }

// Has a signpost for each person who reaches the goal in this direction, without passing `avoided`.
fn signposts_to(
  register: Register,
  goal: Id,
  direction: Direction,
  avoided: Id,
) -> Map<Id, Signpost> {
  require Int(goal) < register.people.size and goal != avoided
  spec search = Search { register, goal, direction, avoided }
  claim search.is_sound(result) and search.is_done(result)

  var signposts = Map<Id, Signpost>(), latest: List<Id> = [goal], generations = 0
  signposts[goal] = Signpost { generations, next: none }
  while not latest.is_empty() {
    invariant search.is_sound(signposts) and generations >= 0
    invariant are_at(signposts, latest, generations)
    invariant every id, signpost in signposts {
      signpost.generations <= generations
        and (latest.has(id) or search.has_explored(signposts, id, signpost))
    }

    generations += 1
    var reached = List<Id>()
    for done, next in latest {
      invariant search.is_sound(signposts)
      invariant are_at(signposts, latest, generations - 1)
        and are_at(signposts, reached, generations)
      invariant every id, signpost in signposts {
        signpost.generations <= generations
          and (latest[done..].has(id)
            or reached.has(id)
            or search.has_explored(signposts, id, signpost))
      }

      others = next_generation(register, next, direction.opposite())
      for at, id in others {
        invariant search.is_sound(signposts)
        invariant are_at(signposts, latest, generations - 1)
          and are_at(signposts, reached, generations)
        invariant every person, signpost in signposts {
          signpost.generations <= generations
            and (latest[done..].has(person)
              or reached.has(person)
              or search.has_explored(signposts, person, signpost))
        }

        invariant every other in others[..at] { other == avoided or signposts.has(other) }

        if id == avoided or signposts.has(id) { continue }
        signposts[id] = Signpost { generations, next }
        reached.push(id)
      }
    }

    latest = reached
  }

  signposts
}

fn follow(signposts: Map<Id, Signpost>, beginning: Chain, direction: Direction) -> Chain {
  claim follows(signposts, beginning, direction, result)
    and signposts.get(result.end())?.next is none

  var chain = beginning
  while signposts.get(chain.end())?.next is some(to) {
    // Each step so far went where its signpost points.
    invariant follows(signposts, beginning, direction, chain)

    chain.steps.push(Step { tie: direction.tie, to })
  }

  chain
}
