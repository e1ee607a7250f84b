// Puts a chain into words. It's cut into terms, such as "second cousin" and "wife", which are
// then joined: "second cousin's wife".
part naming_proof

import ./ancestry { generations_down, generations_up, share_an_ancestor }
import ./register { Id, Parent, Register, Sex }
import ./routes { stays_within }
import ./ties { Chain, Kind, Tie, are_half_siblings, is_by_birth, siblinghood_of }

// So many generations up to a common ancestor, and so many down again.
data Descent { up: Size, down: Size, is_half: Bool }

type Relation = blood(Descent) | link(Tie)

// `end` is the position in the chain of the person whom the term names.
data Term { relation: Relation, end: Size }

// After this many, they're counted, as in "4× great-grandmother".
const max_spelled_greats = 2

const ordinals = [
  "first", "second", "third", "fourth", "fifth", "sixth", "seventh", "eighth", "ninth",
]

// Whether the chain goes up to the person at `top` and down again, between two of their children
// whose other parents are both named, and differ.
spec fn turns_at_half_siblings(register: Register, chain: Chain, top: Int) -> Bool {
  0 < top < chain.steps.size
    and chain.steps[top - 1].tie == :parent
    and chain.steps[top].tie == :child
    and register.people.get(Int(chain.person_at(top - 1))) is some(one)
    and register.people.get(Int(chain.person_at(top + 1))) is some(other)
    and are_half_siblings(one.parents, other.parents)
}

// What the chain's last person is to its first.
pub fn label(register: Register, chain: Chain) -> Text {
  claim result.contains("half")
    == any top in 0..chain.steps.size { turns_at_half_siblings(register, chain, top) }

  if chain.steps.is_empty() { return "self" }
  var words = List<Text>(), position: Size = 0
  while position < chain.steps.size {
    invariant position <= chain.steps.size and not turns_at_half_siblings(register, chain, position)
    invariant (any word in words { word.starts_with("half") })
      == any top in 0..position { turns_at_half_siblings(register, chain, top) }

    term = term_at(register, chain, position)
    words.push(term_words(register, chain, position, term))
    position = term.end
  }

  proof half_survives_joining(words)
  words.join("'s ")
}

fn term_words(register: Register, chain: Chain, start: Size, term: Term) -> Text {
  claim result.starts_with("half")
    == (term.relation is :blood(descent)
      and descent.is_half
      and descent.up > 0
      and descent.down > 0)
  claim result.starts_with("half") or lacks_half(result)

  sex = register.people[chain.person_at(term.end)].sex
  match term.relation {
    :blood(descent) => blood_words(descent, sex)
    :link(tie) => "{if is_remarriage(chain, start) { "other " } else { "" }}{tie_word(tie, sex)}"
  }
}

// Says what a chain is made of, as in "by marriage". A relative's wife isn't a relative by blood,
// so blood is named only when there's nothing else.
pub fn basis(chain: Chain) -> Text {
  claim (result == "by blood") == every step in chain.steps { is_by_birth(step.tie) }

  if chain.is_blood() { return "by blood" }
  kinds = Kind.all.filter(kind => kind != :blood and chain.steps.any(step => step.tie.kind == kind))
  "by {kinds.map(kind => "{kind.title}").join(" and ")}"
}

// What the person at this position is to the one before, as in "her father".
pub fn link_words(register: Register, chain: Chain, position: Size) -> Text {
  require 1 <= position <= chain.steps.size

  whose = by_sex(register.people[chain.person_at(position - 1)].sex, "his", "her", "their")
  step = chain.steps[position - 1]
  "{whose} {tie_word(step.tie, register.people[step.to].sex)}"
}

// Gives the evidence for the link to this position, where the chain's own people don't show it.
pub fn remark(register: Register, chain: Chain, position: Size) -> Text? {
  if position == 0 { return none }
  (from, step) = (chain.person_at(position - 1), chain.steps[position - 1])
  match step.tie {
    :sibling => full_siblings_remark(register, step.to)
    :co_parent => co_parents_remark(register, from, step.to)
    :child if position >= 2 and chain.steps[position - 2].tie == :parent =>
      shared_parent_remark(register, from, [chain.person_at(position - 2), step.to])
    else => none
  }
}

fn full_siblings_remark(register: Register, sibling: Id) -> Text {
  "both are children of {names(register, register.people[sibling].parents.named())}"
}

fn co_parents_remark(register: Register, one: Id, other: Id) -> Text {
  children = register.people[other].children.filter(id => register.people[id].parents.has(one))
  "parents of {names(register, children)}; no marriage is recorded"
}

// Says what the register has of the other parent, for a pair of `shared`'s children.
fn shared_parent_remark(register: Register, shared: Id, pair: [Id; 2]) -> Text {
  role = register.people[pair[0]].parents.role_other_than(shared)
  if siblinghood_of(register, pair[0], pair[1]) == :half {
    others = pair.filter_map(id => register.people[id].parents.in_role(role).id())
    return "half siblings: their {role.name}s are {names(register, others)}"
  }

  var reasons = List<Text>()
  for (cell, reason, whole_pair) in [
    (Parent.unknown, "the {role.name} is unknown", "both"),
    (Parent.blank, "no {role.name} is recorded", "either"),
  ] {
    children = pair.filter(id => register.people[id].parents.in_role(role) == cell)
    if children.is_empty() { continue }
    whom = if children.size == pair.size { whole_pair } else { names(register, children) }
    reasons.push("{reason} for {whom}")
  }

  "full or half siblings: {reasons.join(", and ")}"
}

pub fn names(register: Register, people: [Id]) -> Text {
  people.map(id => register.people[id].name).join(" and ")
}

// Returns the longest term that begins at this position.
fn term_at(register: Register, chain: Chain, start: Size) -> Term {
  require start < chain.steps.size
  claim start < result.end <= chain.steps.size

  // A word for a blood relative, such as "cousin", never stands for a marriage or a godparent.
  claim (result.relation is :blood(_))
    == every at in start..result.end { is_by_birth(chain.steps[at].tie) }

  claim if result.relation is :link(tie) {
    result.end == start + 1 and tie == chain.steps[start].tie
  }

  // Its degree is the chain's, and the register has an ancestor that many generations above each.
  claim if result.relation is :blood(descent) {
    descent.up == generations_up(chain.steps[start..result.end])
      and descent.down == generations_down(chain.steps[start..result.end])
      and if chain.is_in(register) {
        share_an_ancestor(
          register,
          chain.person_at(start),
          descent.up,
          chain.person_at(result.end),
          descent.down,
        )
      }
  }

  // A line of blood is one term, so a cousin is never an "aunt's daughter".
  claim if stays_within(:blood_only, chain.steps[start..]) { result.end == chain.steps.size }

  // It's called half just when the two lines of descent begin with known half siblings.
  claim if result.relation is :blood(descent) {
    descent.is_half
      == any top in (start + 1)..result.end { turns_at_half_siblings(register, chain, top) }
  }

  claim if result.relation is :blood(descent) and descent.is_half {
    descent.up > 0 and descent.down > 0
  }

  claim not turns_at_half_siblings(register, chain, result.end)

  first = chain.steps[start].tie
  if first.kind != :blood { return Term { relation: :link(first), end: start + 1 } }

  top = end_of_run(chain, start, :parent)
  crosses_over = top < chain.steps.size and chain.steps[top].tie == :sibling
  end = end_of_run(chain, if crosses_over { top + 1 } else { top }, :child)
  is_half = not crosses_over
    and start < top < end
    and siblinghood_of(register, chain.person_at(top - 1), chain.person_at(top + 1)) == :half

  // A step to a sibling stands for one generation up and one down.
  up = top - start + (if crosses_over { 1 } else { 0 })
  spec across = if crosses_over { top + 1 } else { top }
  prove generations_up(chain.steps[start..top]) == top - start
    and generations_down(chain.steps[start..top]) == 0
  prove generations_up(chain.steps[across..end]) == 0
    and generations_down(chain.steps[across..end]) == end - across
  proof if chain.is_in(register) { ancestry.line_has_an_ancestor(register, chain, start, end) }
  Term { relation: :blood(Descent { up, down: end - top, is_half }), end }
}

fn end_of_run(chain: Chain, start: Size, tie: Tie) -> Size {
  require start <= chain.steps.size
  claim start <= result <= chain.steps.size
  claim every at in start..result { chain.steps[at].tie == tie }
  claim result == chain.steps.size or chain.steps[result].tie != tie

  var end = start
  while end < chain.steps.size and chain.steps[end].tie == tie { end += 1 }
  end
}

// "Wife's husband" would sound like oneself.
fn is_remarriage(chain: Chain, position: Size) -> Bool {
  position > 0 and chain.steps[position - 1].tie == :spouse and chain.steps[position].tie == :spouse
}

pub fn tie_word(tie: Tie, sex: Sex) -> Str {
  claim lacks_half(result)

  match tie {
    :parent => by_sex(sex, "father", "mother", "parent")
    :child => by_sex(sex, "son", "daughter", "child")
    :sibling => by_sex(sex, "brother", "sister", "sibling")
    :spouse => by_sex(sex, "husband", "wife", "spouse")
    :co_parent => by_sex(sex, "child's father", "child's mother", "child's other parent")
    :godparent => by_sex(sex, "godfather", "godmother", "godparent")
    :godchild => by_sex(sex, "godson", "goddaughter", "godchild")
  }
}

fn by_sex(sex: Sex, male: Str, female: Str, neutral: Str) -> Str {
  match sex {
    :male => male
    :female => female
    :blank => neutral
  }
}

fn blood_words(descent: Descent, sex: Sex) -> Text {
  claim if descent.is_half and descent.up > 0 and descent.down > 0 {
    result.starts_with("half")
  } else {
    lacks_half(result)
  }

  half = if descent.is_half { "half-" } else { "" }
  match (descent.up, descent.down) {
    (up, 0) => lineal_words(up, tie_word(:parent, sex))
    (0, down) => lineal_words(down, tie_word(:child, sex))
    (1, 1) => "{half}{tie_word(:sibling, sex)}"
    (up, 1) => "{half}{greats(up - 2)}{by_sex(sex, "uncle", "aunt", "uncle or aunt")}"
    (1, down) => "{half}{greats(down - 2)}{by_sex(sex, "nephew", "niece", "nephew or niece")}"
    (up, down) => {
      cousin = "{ordinal(min(up, down) - 1)} cousin{removal((up - down).abs())}"
      if descent.is_half { "half {cousin}" } else { cousin }
    }
  }
}

fn lineal_words(generations: Size, word: Str) -> Text {
  claim if lacks_half(word) { lacks_half(result) }

  if generations == 1 { word } else { "{greats(generations - 2)}grand{word}" }
}

fn greats(count: Size) -> Text {
  claim lacks_half(result)

  if count <= max_spelled_greats { "great-".repeat(count) } else { "{count}× great-" }
}

fn ordinal(number: Size) -> Text {
  claim lacks_half(result)

  if ordinals.get(number - 1) is some(word) { return word }
  suffix = match number % 10 {
    _ if number % 100 is 11..=13 => "th"
    1 => "st"
    2 => "nd"
    3 => "rd"
    else => "th"
  }

  "{number}{suffix}"
}

fn removal(generations: Size) -> Text {
  claim lacks_half(result)

  match generations {
    0 => ""
    1 => " once removed"
    2 => " twice removed"
    else => " {generations} times removed"
  }
}
