// A slow and plain model, which tries every chain in a small world. It shares no code with the
// program, and only uses its types to say what it found.
import random
import ./helpers { accepted, headings }
import ./impediments { Gravity, Ground }
import ./register { Id, Register, Sex }
import ./ties { Chain, Tie }

pub const population = 8

pub type Pick = Int where 0 <= it < population

// People with even numbers are men. Parents have lower numbers than their children.
pub type Fact =
  | born(Pick, Pick, Pick)
  | fathered(Pick, Pick)
  | mothered(Pick, Pick)
  | married(Pick, Pick)
  | sponsored(Pick, Pick)

// More would tie everyone to everyone, with too many chains to try.
pub type Facts = List<Fact> where it.size <= 12

pub type Role = father | mother

pub type World {
  fathers: Map<Int, Int> = Map(),
  mothers: Map<Int, Int> = Map(),
  marriages: Set<(Int, Int)> = Set(),
  sponsorships: Set<(Int, Int)> = Set(),  // (godparent, godchild)
  marks: Set<(Int, Role)> = Set(),        // where a cell that names nobody has a ?, and isn't blank
}

// What a register says of someone, apart from their ties.
pub data Row {
  person: Int,
  name: Text,
  born: Text = "",
  died: Text = "",
  village: Text = "",
  has_sex: Bool = false,
}

pub data Path { start: Int, steps: List<(Tie, Int)> }

pub fn World.new(facts: [Fact]) -> World {
  var world = World {}
  for fact in facts {
    match fact {
      :born(child, father, mother) => {
        world.set_father(child, father)
        world.set_mother(child, mother)
      }
      :fathered(child, father) => world.set_father(child, father)
      :mothered(child, mother) => world.set_mother(child, mother)
      :married(a, b) => if a != b { world.marriages.add((a, b)) }
      :sponsored(a, b) => if a != b { world.sponsorships.add((a, b)) }
    }
  }

  world
}

fn World.set_father(edit self, child: Int, pick: Int) {
  if child >= 1 { @fathers[child] = pick % ((child + 1) / 2) * 2 }
}

fn World.set_mother(edit self, child: Int, pick: Int) {
  if child >= 2 { @mothers[child] = pick % (child / 2) * 2 + 1 }
}

pub fn World.mark_unknown(edit self, child: Int, role: Role) { @marks.add((child, role)) }

pub fn World.leave_blank(edit self, child: Int, role: Role) {
  _ = if role == :father { @fathers.swap_remove(child) } else { @mothers.swap_remove(child) }
  _ = @marks.swap_remove((child, role))
}

fn World.cell(self, child: Int, role: Role) -> Text {
  named = if role == :father { @fathers.get(child) } else { @mothers.get(child) }
  if named is some(parent) { "{parent}" } else if @marks.has((child, role)) { "?" } else { "" }
}

pub fn World.register(self) -> Register {
  @register_of(List.filled_by(population, person => Row { person, name: "{person}" }))
}

pub fn World.register_of(self, rows: [Row]) -> Register { accepted(@csv_of(rows)) }

pub fn World.csv_of(self, rows: [Row]) -> Text {
  var text: Text = headings
  for row in rows {
    person = row.person
    (father, mother) = (@cell(person, :father), @cell(person, :mother))
    spouses = @marriages.keys().filter(pair => pair.0 == person).map(pair => "{pair.1}")
    sponsors = @sponsorships.keys().filter(pair => pair.1 == person).map(pair => "{pair.0}")
    sex = if not row.has_sex { "" } else if person % 2 == 0 { "M" } else { "F" }
    text.add("{person},{row.name},,{sex},{row.born},{row.died},{row.village},")
    text.add("{father},{mother},{spouses.join(";")},{sponsors.join(";")}\n")
  }

  text
}

pub fn everyone(register: Register) -> List<Id> {
  List.filled_by(population, at => Id.at(register.people, at))
}

pub fn path_of(chain: Chain) -> Path {
  Path { start: Int(chain.start), steps: chain.steps.map(step => (step.tie, Int(step.to))) }
}

fn World.is_parent(self, parent: Int, child: Int) -> Bool {
  @fathers.get(child) == parent or @mothers.get(child) == parent
}

fn World.is_grandparent(self, elder: Int, child: Int) -> Bool {
  [@fathers.get(child), @mothers.get(child)].any(
    parent => parent is some(between) and @is_parent(elder, between)
  )
}

fn couple(a: Int, b: Int) -> (Int, Int) { (min(a, b), max(a, b)) }

fn World.born_to(self, child: Int) -> (Int, Int)? {
  couple(try @fathers.get(child), try @mothers.get(child))
}

fn World.has_tie(self, from: Int, tie: Tie, to: Int) -> Bool {
  are_married = @marriages.has((from, to)) or @marriages.has((to, from))
  match tie {
    :parent => @is_parent(to, from)
    :child => @is_parent(from, to)
    :sibling => @born_to(from) is not none and @born_to(from) == @born_to(to)
    :spouse => are_married
    :co_parent =>
      not are_married and @fathers.any((child, _) => @born_to(child) == couple(from, to))
    :godparent => @sponsorships.has((to, from))
    :godchild => @sponsorships.has((from, to))
  }
}

// The couple within whose household a step stays.
fn World.household(self, from: Int, tie: Tie, to: Int) -> (Int, Int)? {
  match tie {
    :parent | :sibling => @born_to(from)
    :child => @born_to(to)
    :spouse | :co_parent => couple(from, to)
    :godparent | :godchild => none
  }
}

pub fn Path.end(self) -> Int {
  if @steps.last() is some(step) { step.1 } else { @start }
}

pub fn Path.is_blood(self) -> Bool { @steps.all(step => step.0 is :parent | :child | :sibling) }

// Lower is closer.
pub fn Path.closeness(self) -> (Int, Int, Int) {
  godparents = @steps.count(step => step.0 is :godparent | :godchild)
  couples = @steps.count(step => step.0 is :spouse | :co_parent)
  (@steps.size + 2 * godparents, godparents + couples, @generations())
}

pub fn Path.generations(self) -> Int {
  @steps.count(step => step.0 is :parent | :child) + 2 * @steps.count(step => step.0 == :sibling)
}

// What one of `paths_from` means for a wedding: its ground, its degree and its gravity.
pub fn Path.impediment(self) -> (Ground, Int?, Gravity)? {
  ties = @steps.map(step => step.0)
  match ties {
    [] | [:spouse] => return none
    [:godparent] | [:godchild] | [:child, :godparent] | [:godchild, :parent] =>
      return (:godparenthood, none, :bars)
    [:parent, :godchild] | [:godparent, :child] =>
      return (:godparenthood, none, :needs_dispensation)
    else => {}
  }

  is_in_law = ties.first() == :spouse or ties.last() == :spouse
  line = ties.filter(tie => tie is :parent | :child | :sibling)
  if line.size != ties.size - (if is_in_law { 1 } else { 0 }) { return none }
  ground: Ground = if is_in_law { :marriage } else { :blood }
  degree = @generations()
  if line.all(tie => tie == :parent) or line.all(tie => tie == :child) {
    return (ground, degree, :bars)
  }

  match (is_in_law, degree) {
    (false, 1..=4) | (true, 2) => (ground, degree, :bars)
    (false, 5..=7) | (true, 3 | 4) => (ground, degree, :needs_dispensation)
    else => none
  }
}

pub fn World.missing_parents(self, person: Int) -> List<Text> {
  Role.all.filter(role => @cell(person, role).is_empty()).map(role => "{role.name}")
}

// Each is a person and their living spouse, or else a person with a blank parent.
pub fn World.doubts(self, rows: [Row], a: Int, b: Int) -> List<(Int, Int?)> {
  var found = List<(Int, Int?)>()
  for row in rows {
    is_of_couple = row.person == a or row.person == b
    is_near = is_of_couple
      or [a, b].any(
        one => @is_parent(row.person, one)
          or @is_grandparent(row.person, one)
          or @has_tie(one, :spouse, row.person)
      )
    if is_near and not @missing_parents(row.person).is_empty() { found.push((row.person, none)) }
    if is_of_couple or not row.died.is_empty() { continue }
    for one in [a, b] {
      if @has_tie(one, :spouse, row.person) { found.push((one, row.person)) }
    }
  }

  found
}

// Takes all the ways between a couple.
pub fn verdict(ways: [Path], doubt_count: Int) -> Text {
  if ways.any(way => way.impediment() is some((_, _, :bars))) { return "Barred" }
  if ways.any(way => way.impediment() is not none) { return "Needs a dispensation" }
  if doubt_count > 0 { "Can't tell" } else { "No impediment found" }
}

// The fewest generations up from one person and down to the other. It knows nothing of chains.
pub fn World.generations_between(self, a: Int, b: Int) -> Int? {
  if a == b { return 0 }
  younger = max(a, b)  // This one can't be the other's ancestor.
  [@fathers.get(younger), @mothers.get(younger)]
    .filter_map(parent => @generations_between(try parent, min(a, b)))
    .min()
    .map(generations => generations + 1)
}

// Every chain from this person that has nobody twice, and no two steps running in one household.
pub fn World.paths_from(self, start: Int) -> List<Path> {
  var found = List<Path>()
  @extend(Path { start, steps: [] }, none, edit found)
  found
}

fn World.extend(self, path: Path, last_household: (Int, Int)?, edit found: List<Path>) {
  found.push(path)
  for to in 0..population {
    if to == path.start or path.steps.any(step => step.1 == to) { continue }
    for tie in Tie.all {
      if not @has_tie(path.end(), tie, to) { continue }
      household = @household(path.end(), tie, to)
      if household is not none and household == last_household { continue }
      @extend(Path { ..path, steps: path.steps + [(tie, to)] }, household, edit found)
    }
  }
}

// Takes two `born` cells. Dates that are written like 1950-03-27 sort as their texts do.
pub fn is_listed_before(a: Str, b: Str) -> Bool {
  if a.is_empty() { return false }
  if b.is_empty() { return true }
  if a[..4] != b[..4] { return a[..4] < b[..4] }
  if a.size == b.size { a < b } else { a.size > b.size }
}

// A word for a man, for a woman, and for someone whose sex isn't recorded.
fn gendered(words: Str, sex: Sex) -> Text {
  words.split('/').get(Int(sex)) else panic("there are three")
}

const cousin_degrees = [
  "first", "second", "third", "fourth", "fifth", "sixth", "seventh", "eighth", "ninth", "10th",
  "11th", "12th", "13th",
]

fn with_greats(count: Int, word: Str) -> Text {
  "{["", "great-", "great-great-"].get(count) else "{count}× great-"}{word}"
}

// Takes how many generations their common ancestor is above oneself, and above the relative.
pub fn kin_term(own: Int, theirs: Int, is_half: Bool, sex: Sex) -> Text {
  if own == 0 or theirs == 0 {
    word = gendered(if own == 0 { "son/daughter/child" } else { "father/mother/parent" }, sex)
    return if own + theirs == 1 { word } else { with_greats(own + theirs - 2, "grand{word}") }
  }

  if own == 1 or theirs == 1 {
    side = if own == 1 { "nephew/niece/nephew or niece" } else { "uncle/aunt/uncle or aunt" }
    word = if own == theirs {
      gendered("brother/sister/sibling", sex)
    } else {
      with_greats(own + theirs - 3, gendered(side, sex))
    }

    return if is_half { "half-{word}" } else { word }
  }

  // First cousins share grandparents.
  gap = max(own, theirs) - min(own, theirs)
  removed = ["", " once removed", " twice removed"].get(gap).map(words => "{words}")
    else " {gap} times removed"
  "{if is_half { "half " } else { "" }}{cousin_degrees[min(own, theirs) - 2]} cousin{removed}"
}

fn World.sex_of(self, rows: [Row], person: Int) -> Sex {
  is_recorded = rows.any(row => row.person == person and row.has_sex)
    or (@fathers.values() + @mothers.values()).has(person)
  if not is_recorded { :blank } else if person % 2 == 0 { :male } else { :female }
}

// The label for one of `paths_from`, in which blood never goes up again once it has gone down.
pub fn World.words_for(self, rows: [Row], path: Path) -> Text {
  people = [path.start] + path.steps.map(step => step.1)
  var terms = List<Text>(), own = 0, theirs = 0, is_half = false
  for at, (tie, to) in path.steps {
    sex = @sex_of(rows, to)
    before = path.steps.get(at - 1).map(step => step.0)
    if tie is :parent | :sibling { own += 1 }
    if tie is :child | :sibling { theirs += 1 }
    if before == :parent and tie == :child {
      is_half =
        @born_to(people[at - 1]) is some(one) and @born_to(to) is some(other) and one != other
    }

    match tie {
      :parent | :child | :sibling => {
        if path.steps.get(at + 1) is some((:parent | :child | :sibling, _)) { continue }
        terms.push(kin_term(own, theirs, is_half, sex))
        (own, theirs, is_half) = (0, 0, false)
      }
      :spouse => terms.push(
        "{if before == :spouse { "other " } else { "" }}{gendered("husband/wife/spouse", sex)}"
      )
      :co_parent => terms.push("child's {gendered("father/mother/other parent", sex)}")
      :godparent => terms.push("god{gendered("father/mother/parent", sex)}")
      :godchild => terms.push("god{gendered("son/daughter/child", sex)}")
    }
  }

  if terms.is_empty() { "self" } else { terms.join("'s ") }
}

// Generated facts are mostly sparse. Here most people have a parent or two, and lines often cross.
// Half of the other parents are marked unknown.
pub fn World.close_knit(edit rng: random.Rng) -> World {
  var facts = List<Fact>()
  for child in 2..population {
    match rng.below(6) {
      0 => {}
      1 => facts.push(:fathered(child, rng.below(population)))
      2 => facts.push(:mothered(child, rng.below(population)))
      else => facts.push(:born(child, rng.below(population), rng.below(population)))
    }
  }

  for _ in 0..2 {
    facts.push(:married(rng.below(population), rng.below(population)))
  }

  facts.push(:sponsored(rng.below(population), rng.below(population)))
  var world = World.new(facts)
  for child in 0..population {
    for role in Role.all {
      if rng.below(2) == 0 { world.mark_unknown(child, role) }
    }
  }

  world
}
