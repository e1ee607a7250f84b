// The people of a register. Nothing here changes once the file has been read.
part reading

import csv
import time
import unicode

pub type Id = index of Register.people
pub type Village = index of Register.villages
pub type Sex = male | female | unknown

pub type Person {
  pub readonly name: Text,
  pub readonly nicknames: List<Text>,
  pub readonly sex: Sex,
  pub readonly born: Int?,
  pub readonly died: Int?,
  pub readonly village: Village?,
}

// The people and the villages are in the order in which the file first names them.
pub type Register { pub readonly people: List<Person> = [], pub readonly villages: List<Text> = [] }

pub fn Register.village_name(self, id: Id) -> Str {
  if @people[id].village is some(village) { @villages[village] } else { "" }
}

pub fn Person.full_name(self) -> Text {
  if @nicknames.is_empty() { @name } else { "{@name} “{@nicknames.join(", ")}”" }
}

pub fn Person.years(self) -> Text {
  match (@born, @died) {
    (some(born), some(died)) => "{born}–{died}"
    (some(born), none) => "{born}"
    (none, some(died)) => "?–{died}"
    (none, none) => ""
  }
}
