// The list of everyone who is related to the pinned person.
import ./register { Id, Register, Village }
import ./routes { Routes, Scope }
import ./ties { Distance }

// The register as one person sees it.
pub type Viewpoint { pub readonly by_any_tie: Routes, pub readonly by_blood: Routes }
  claim @by_any_tie.scope == :any_tie and @by_blood.scope == :blood_only

pub fn Viewpoint.new(register: Register, person: Id) -> Viewpoint {
  Viewpoint {
    by_any_tie: Routes.new(register, person, :any_tie),
    by_blood: Routes.new(register, person, :blood_only),
  }
}

pub fn Viewpoint.person(self) -> Id { @by_any_tie.start }

pub fn Viewpoint.routes(self, scope: Scope) -> read Routes {
  claim result.scope == scope

  if scope == :any_tie { @by_any_tie } else { @by_blood }
}

// Returns the closest relatives first, and among equals the eldest.
pub fn closest_first(register: Register, routes: Routes) -> List<Id> {
  claim every later in 0..result.size, earlier in 0..later {
    routes.distance_to(result[earlier]) is some(first)
      and routes.distance_to(result[later]) is some(second)
      and first <= second
      and if first == second {
        not register.people[result[later]].is_older_than(register.people[result[earlier]])
      }
  }

  var found = List<(Distance, Int, Id)>()
  for id: Id, person in register.people {
    invariant every entry in found { entry.1 == register.people[entry.2].birth_order() }

    if id != routes.start and routes.distance_to(id) is some(distance) {
      found.push((distance, person.birth_order(), id))
    }
  }

  found.sort()
  prove every entry in found { routes.distance_to(entry.2) == entry.0 }
  prove every a in found, b in found {
    if register.people[a.2].is_older_than(register.people[b.2]) { a.1 < b.1 }
  }

  found.map(((_, _, id)) => id)
}

// Keeps the order. With no village, it keeps everyone.
pub fn living_in(register: Register, people: [Id], village: Village?) -> List<Id> {
  claim every id in result { people.has(id) }
  claim every id in people {
    result.has(id) == (village is none or register.people[id].village == village)
  }

  people.filter(id => village is none or register.people[id].village == village)
}
