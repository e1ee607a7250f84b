// Who is listed when someone's family is opened.
import ./register { Id, Register }
import ./ties { Chain, Step, Tie, siblinghood_of, steps_from }

// Returns a chain from this person to each member of their family, and first one to themselves.
// Someone who has two roles, such as a brother who's also a godfather, is listed for each.
pub fn members(register: Register, id: Id) -> List<Chain> {
  claim every later in 1..result.size, earlier in 1..later {
    section(result[earlier]) <= section(result[later])
      and if section(result[earlier]) == section(result[later]) {
        not register.people[result[later].end()].is_older_than(
          register.people[result[earlier].end()]
        )
      }
  }

  direct = steps_from(register, id).map(step => Chain { start: id, steps: [step] })
  var chains = direct + siblings_through_one_parent(register, id)
  chains.sort_by(chain => (section(chain), register.people[chain.end()].birth_order()))
  chains.insert(0, Chain { start: id })
  chains
}

fn siblings_through_one_parent(register: Register, id: Id) -> List<Chain> {
  var chains = List<Chain>()
  for parent in register.people[id].parents.known() {
    for child in register.people[parent].children {
      if child == id or siblinghood_of(register, id, child) == :full { continue }
      steps: List<Step> = [Step { tie: :parent, to: parent }, Step { tie: :child, to: child }]
      chains.push(Chain { start: id, steps })
    }
  }

  chains
}

fn section(chain: Chain) -> Int {
  if chain.steps is [only] { section_of(only.tie) } else { section_of(:sibling) }
}

table section_of(tie: Tie) -> Int {
  :parent    => 0
  :sibling   => 1
  :spouse    => 2
  :co_parent => 3
  :child     => 4
  :godparent => 5
  :godchild  => 6
}
