// Where the user is in the register. This module knows nothing about the terminal.
import ./finder { Finder }
import ./register { Id, Register }

// The state is copied at each key, so all that grows with the register is Frozen.
pub type App {
  pub readonly register: Frozen<Register>,
  pub readonly finder: Frozen<Finder>,
  pub screen: Screen,
}

pub type Screen = find(FindScreen)

pub data FindScreen { query: Text = "", found: Frozen<List<Id>>, selected: Size = 0 }

pub fn App.new(take register: Register) -> App {
  finder = Frozen.of(Finder.new(register))
  App { register: Frozen.of(register), screen: :find(FindScreen.new(finder.value)), finder }
}

pub fn FindScreen.new(finder: Finder, query: Str = "") -> FindScreen {
  FindScreen { query, found: Frozen.of(finder.find(query)) }
}
