// The list of everyone who is related to the pinned person.
import ./ancestry { generations_spanned }
import ./register { Id, Register, Village, has_no_repeats }
import ./routes { Routes, Scope, connects, is_way_between }
import ./ties { Chain, Distance, length_of }

// The register as one person sees it.
pub type Viewpoint { pub readonly by_any_tie: Routes, pub readonly by_blood: Routes }
  claim @by_any_tie.scope == :any_tie and @by_blood.scope == :blood_only
  claim @by_blood.start == @by_any_tie.start and @by_blood.register == @by_any_tie.register

pub fn Viewpoint.new(register: Register, person: Id) -> Viewpoint {
  claim result.register() == register and result.person() == person

  Viewpoint {
    by_any_tie: Routes.new(register, person, :any_tie),
    by_blood: Routes.new(register, person, :blood_only),
  }
}

pub fn Viewpoint.person(self) -> Id { @by_any_tie.start }

pub spec fn Viewpoint.register(self) -> Register { @by_any_tie.register }

pub fn Viewpoint.routes(self, scope: Scope) -> read Routes {
  claim result.scope == scope and result.start == @person() and result.register == @register()

  if scope == :any_tie { @by_any_tie } else { @by_blood }
}

// The chains behind a label, such as "husband; also second cousin".
pub data Label { closest: Chain, also: Chain? }

// A blood tie is worth knowing about even when another tie is closer.
pub fn Viewpoint.label(self, id: Id, scope: Scope) -> Label? {
  claim result?.closest == @routes(scope).chain_to(id)
  claim if result is some(label) {
    label.also == if label.closest.is_blood() { none } else { @by_blood.chain_to(id) }
  }

  // What follows "also" is really by blood, and is no closer than what comes first.
  claim if result is some(label) and label.also is some(also) {
    is_way_between(@register(), :blood_only, also, @person(), id)
      and length_of(label.closest.steps) <= length_of(also.steps)
  }

  // No blood tie goes unmentioned, and the one that's mentioned is the closest.
  claim every other: Chain {
    if connects(@register(), :blood_only, other, @person(), id) {
      result is some(label)
        and is_way_between(@register(), :blood_only, label.also else label.closest, @person(), id)
        and length_of((label.also else label.closest).steps) <= length_of(other.steps)
    }
  }

  // Nor does a label make two people seem more generations apart than they are.
  claim every other: Chain {
    if connects(@register(), :blood_only, other, @person(), id) and result is some(label) {
      generations_spanned((label.also else label.closest).steps) <= generations_spanned(other.steps)
    }
  }

  closest = try @routes(scope).chain_to(id)
  proof routes.way_by_birth_is_blood(@register(), closest)
  also = if closest.is_blood() { none } else { @by_blood.chain_to(id) }
  prove every other: Chain {
    if connects(@register(), :blood_only, other, @person(), id) {
      generations_spanned((also else closest).steps) <= generations_spanned(other.steps)
    }
  } by {
    ancestry.fewer_generations_are_closer(other.steps, (also else closest).steps)
  }

  Label { closest, also }
}

// Whether `people` has each relative who lives in the village once, and nobody else. With no
// village, it has them all. `Routes.chain_to` says what the distances are.
pub spec fn are_the_relatives(routes: Routes, village: Village?, people: [Id]) -> Bool {
  has_no_repeats(people) and every id: Id {
    people.has(id)
      == (routes.register.has(id)
        and id != routes.start
        and routes.distance_to(id) is not none
        and (village is none or routes.register.people[id].village == village))
  }
}

// Whether nobody comes after a more distant relative, or after an equal who is certainly younger.
pub spec fn are_closest_first(routes: Routes, people: [Id]) -> Bool {
  every later in 0..people.size, earlier in 0..later {
    may_precede(routes, people[earlier], people[later])
  }
}

spec fn may_precede(routes: Routes, a: Id, b: Id) -> Bool {
  routes.register.has(a)
    and routes.register.has(b)
    and routes.distance_to(a) is some(first)
    and routes.distance_to(b) is some(second)
    and first <= second
    and if first == second {
      not routes.register.people[b].is_older_than(routes.register.people[a])
    }
}

// Returns the closest relatives first, and among equals the eldest.
pub fn closest_first(register: Register, routes: Routes) -> List<Id> {
  proved require routes.register == register
  claim are_the_relatives(routes, none, result)
  claim are_closest_first(routes, result)

  var found = List<(Distance, Int, Id)>()
  for id: Id, person in register.people {
    invariant every entry in found {
      Int(entry.2) < id and entry.1 == register.people[entry.2].birth_order()
    }

    invariant found.all_distinct(entry => entry.2)
    invariant every other: Id {
      (any entry in found { entry.2 == other })
        == (Int(other) < id and other != routes.start and routes.distance_to(other) is not none)
    }

    if id != routes.start and routes.distance_to(id) is some(distance) {
      found.push((distance, person.birth_order(), id))
    }
  }

  found.sort()
  prove every entry in found { routes.distance_to(entry.2) == entry.0 }
  prove every a in found, b in found {
    if register.people[a.2].is_older_than(register.people[b.2]) { a.1 < b.1 }
  }

  found.map(((_, _, id)) => id)
}

// Keeps the order. With no village, it keeps everyone.
pub fn living_in(register: Register, people: [Id], village: Village?) -> List<Id> {
  claim if has_no_repeats(people) { has_no_repeats(result) }
  claim every routes: Routes {
    if are_closest_first(routes, people) { are_closest_first(routes, result) }
  }

  claim every id in result { people.has(id) }
  claim every id in people {
    result.has(id) == (village is none or register.people[id].village == village)
  }

  people.filter(id => village is none or register.people[id].village == village)
}
