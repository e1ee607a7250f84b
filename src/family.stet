// Who is listed when someone's family is opened.
import ./register { Id, Register, has_no_repeats }
import ./ties { Chain, Step, Tie, is_recorded, siblinghood_of, steps_from }

// A family is the person, their immediate ties, and their parents' children who aren't full
// siblings.
spec fn is_in_family(register: Register, id: Id, chain: Chain) -> Bool {
  chain.start == id and match chain.steps {
    [] => true
    [step] => is_recorded(register, id, step)
    [up, down] => up.tie == :parent
      and is_recorded(register, id, up)
      and leads_to_other_child(register, id, up.to, down)
    else => false
  }
}

spec fn leads_to_other_child(register: Register, id: Id, parent: Id, step: Step) -> Bool {
  step.tie == :child
    and is_recorded(register, parent, step)
    and step.to != id
    and not is_recorded(register, id, Step { tie: :sibling, to: step.to })
}

// Returns a chain from this person to each member of their family, and first one to themselves.
// Someone who has two roles, such as a brother who's also a godfather, is listed for each.
pub fn members(register: Register, id: Id) -> List<Chain> {
  claim every chain: Chain { result.has(chain) == is_in_family(register, id, chain) }
  claim has_no_repeats(result) and result.first() == Chain { start: id }
  claim every later in 1..result.size, earlier in 1..later {
    section(result[earlier]) <= section(result[later])
      and if section(result[earlier]) == section(result[later]) {
        not register.people[result[later].end()].is_older_than(
          register.people[result[earlier].end()]
        )
      }
  }

  immediate = steps_from(register, id).map(step => Chain { start: id, steps: [step] })
  var chains = immediate + siblings_through_one_parent(register, id)
  chains.sort_by(chain => (section(chain), register.people[chain.end()].birth_order()))
  chains.insert(0, Chain { start: id })
  chains
}

fn siblings_through_one_parent(register: Register, id: Id) -> List<Chain> {
  claim every chain: Chain {
    result.has(chain) == (chain.steps.size == 2 and is_in_family(register, id, chain))
  }

  claim has_no_repeats(result)

  var chains = List<Chain>()
  parents = register.people[id].parents.named()
  for done, parent in parents {
    invariant every chain: Chain {
      chains.has(chain)
        == (chain.steps.size == 2
          and is_in_family(register, id, chain)
          and parents[..done].has(chain.steps[0].to))
    }

    children = register.people[parent].children
    for at, child in children {
      invariant has_no_repeats(chains)
      invariant every chain: Chain {
        chains.has(chain)
          == (chain.steps.size == 2
            and is_in_family(register, id, chain)
            and (parents[..done].has(chain.steps[0].to)
              or (chain.steps[0].to == parent and children[..at].has(chain.steps[1].to))))
      }

      if child == id or siblinghood_of(register, id, child) == :full { continue }
      steps: List<Step> = [Step { tie: :parent, to: parent }, Step { tie: :child, to: child }]
      chains.push(Chain { start: id, steps })
    }
  }

  chains
}

fn section(chain: Chain) -> Int {
  if chain.steps is [only] { section_of(only.tie) } else { section_of(:sibling) }
}

table section_of(tie: Tie) -> Int {
  :parent    => 0
  :sibling   => 1
  :spouse    => 2
  :co_parent => 3
  :child     => 4
  :godparent => 5
  :godchild  => 6
}
