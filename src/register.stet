// The people of a register, and the ties that it records. Nothing here changes once the file has
// been read.
part reading

import graph { Graph }
import text_search
import time
import unicode
import ./sheet { Problem, Row }
import ./spelling

pub type Id = index of Register.people
pub type Village = index of Register.villages

// A blank is a cell with nothing in it, here and for a parent.
pub type Sex = male | female | blank

// A date, as exactly as the register gives it.
pub type RecordedDate = on(time.Date) | in_year(time.Year)

// A death may be recorded though nobody knows its year.
pub type Death = dated(RecordedDate) | undated

// What a row says of a father or a mother. A blank has yet to be found out, and of one who is
// unknown there's nothing more to learn. Two unknown parents may or may not be one person.
pub type Parent = named(Id) | unknown | blank

// Which of the two a parent is. Its name is both the heading of its column and the screen's word.
pub table ParentRole | sex: Sex {
  father             | :male
  mother             | :female
}

pub data Parents { father: Parent = :blank, mother: Parent = :blank }

pub type Person {
  pub readonly name: Text,
  pub readonly nicknames: List<Text>,
  pub readonly sex: Sex,
  pub readonly born: RecordedDate?,
  pub readonly died: Death?,
  pub readonly village: Village?,
  pub readonly parents: Parents = Parents {},
  pub readonly children: List<Id> = [],
  pub readonly spouses: List<Id> = [],
  pub readonly godparents: List<Id> = [],
  pub readonly godchildren: List<Id> = [],
}

// The people and the villages are in the order in which the file first names them.
pub type Register { pub readonly people: List<Person> = [], pub readonly villages: List<Text> = [] }
  // A father is a man, a mother is a woman, and each is someone else in the register.
  claim every id: Id, person in @people {
    if person.parents.father is :named(father) {
      are_other(@people, id, father) and @people[father].sex == :male
    }
  }
  claim every id: Id, person in @people {
    if person.parents.mother is :named(mother) {
      are_other(@people, id, mother) and @people[mother].sex == :female
    }
  }
  // Each tie is recorded at both of its ends.
  claim every id: Id, person in @people {
    (if person.parents.father is :named(father) { @people[father].children.has(id) })
      and (if person.parents.mother is :named(mother) { @people[mother].children.has(id) })
  }
  claim every id: Id, person in @people {
    every child in person.children {
      are_other(@people, id, child) and @people[child].parents.has(id)
    }
  }
  claim every id: Id, person in @people {
    every spouse in person.spouses {
      are_other(@people, id, spouse) and @people[spouse].spouses.has(id)
    }
  }
  claim every id: Id, person in @people {
    every godparent in person.godparents {
      are_other(@people, id, godparent) and @people[godparent].godchildren.has(id)
    }
  }
  claim every id: Id, person in @people {
    every godchild in person.godchildren {
      are_other(@people, id, godchild) and @people[godchild].godparents.has(id)
    }
  }
  // No tie is recorded twice.
  claim every person in @people {
    has_no_repeats(person.children)
      and has_no_repeats(person.spouses)
      and has_no_repeats(person.godparents)
      and has_no_repeats(person.godchildren)
  }

spec fn are_other(people: [Person], id: Id, other: Id) -> Bool {
  Int(other) < people.size and other != id
}

pub spec fn has_no_repeats<T: Exact>(items: [T]) -> Bool { items.all_distinct(item => item) }

pub spec fn Register.has(self, id: Id) -> Bool { Int(id) < @people.size }

// Being named as a father or a mother settles a sex that was left blank.
fn Register.add_parent(edit self, child: Id, role: ParentRole, parent: Id) {
  require child != parent
  require @people[parent].sex == :blank or @people[parent].sex == role.sex

  @people[child].parents.fill_in(role, :named(parent))
  @people[parent].sex = role.sex
  @people[parent].children.push(child)
}

fn Register.add_unknown_parent(edit self, child: Id, role: ParentRole) {
  @people[child].parents.fill_in(role, :unknown)
}

fn Parents.fill_in(edit self, role: ParentRole, parent: Parent) {
  edit place = if role == :father { @father } else { @mother }
  if place != :blank { panic("a row is read once") }
  place = parent
}

// It's enough for one of the two rows to record a marriage.
fn Register.add_marriage(edit self, a: Id, b: Id) {
  require a != b

  @people[a].spouses.push_unique(b)
  @people[b].spouses.push_unique(a)
}

fn Register.add_godparent(edit self, child: Id, godparent: Id) {
  require child != godparent

  if @people[child].godparents.has(godparent) { return }
  @people[child].godparents.push(godparent)
  @people[godparent].godchildren.push(child)
}

pub fn RecordedDate.year(self) -> time.Year {
  match self {
    :on(date) => date.year
    :in_year(year) => year
  }
}

pub fn Parent.id(self) -> Id? {
  if self is :named(id) { id } else { none }
}

pub fn Parents.in_role(self, role: ParentRole) -> Parent {
  if role == :father { @father } else { @mother }
}

pub fn Parents.named(self) -> List<Id> { [@father, @mother].filter_map(parent => parent.id()) }

pub fn Parents.has(self, id: Id) -> Bool { @father == :named(id) or @mother == :named(id) }

pub fn Parents.are_both_named(self) -> Bool { @father is :named(_) and @mother is :named(_) }

pub fn Parents.has_blank(self) -> Bool { @father == :blank or @mother == :blank }

// `parent` is one of the two.
pub fn Parents.role_other_than(self, parent: Id) -> ParentRole {
  if @father == :named(parent) { :mother } else { :father }
}

pub fn Parents.other_than(self, parent: Id) -> Parent { @in_role(@role_other_than(parent)) }

pub fn Register.village_name(self, id: Id) -> Str {
  if @people[id].village is some(village) { @villages[village] } else { "" }
}

pub fn Person.full_name(self) -> Text {
  if @nicknames.is_empty() { @name } else { "{@name} “{@nicknames.join(", ")}”" }
}

// Whether the register shows this person to be the elder. A year alone could be any day in it.
pub spec fn Person.is_older_than(self, other: Person) -> Bool {
  match (@born, other.born) {
    (some(:on(own)), some(:on(others))) => own < others
    (some(own), some(others)) => own.year() < others.year()
    else => false
  }
}

// A key that sorts the eldest first, such as 1950_03_27. A year alone follows that year's full
// dates, and those whose birth isn't recorded come last.
pub fn Person.birth_order(self) -> Int {
  match @born {
    some(:on(date)) => date.year * 10_000 + date.month * 100 + date.day
    some(:in_year(year)) => year * 10_000 + 9999
    none => Int.max_value()
  }
}

pub fn Person.years(self) -> Text {
  born = @born.map(date => "{date.year()}")
  match @died {
    some(:dated(date)) => "{born else "?"}–{date.year()}"
    some(:undated) => "{born else "?"}–?"
    none => born else ""
  }
}
