// Where the user is in the register. This module knows nothing about the terminal.
import ./family
import ./finder { Finder }
import ./register { Id, Register, Village }
import ./relatives { Viewpoint, are_closest_first, are_the_relatives }
import ./routes { Routes, Scope }
import ./ties { Chain }
import ./ways { Ways }
import ./wedding { Check }

// How many more ways are looked for when the user comes to the last that has been found.
const ways_per_batch = 10

// The state is copied at each key, so all that grows with the register is Frozen.
pub type App {
  pub readonly register: Frozen<Register>,
  pub readonly finder: Frozen<Finder>,
  pub readonly pin: Frozen<Viewpoint>? = none,
  pub screen: Screen,
  history: List<Screen> = [],  // the screens to go back to, the latest last
}
  claim if @pin is some(pin) { pin.register() == @register.value }

pub type Screen =
  | find(FindScreen)
  | family(FamilyScreen)
  | relatives(RelativesScreen)
  | ways(WaysScreen)
  | check(CheckScreen)

pub data FindScreen { query: Text = "", found: Frozen<List<Id>>, selected: Size = 0 }

pub data FamilyScreen { person: Id, members: Frozen<List<Chain>>, selected: Size = 0 }

pub type RelativesScreen {
  register: Frozen<Register>,
  pub readonly pin: Frozen<Viewpoint>,
  pub readonly scope: Scope,
  pub readonly village: Village?,
  in_any_village: Frozen<List<Id>>,
  pub readonly shown: Frozen<List<Id>>,
  pub selected: Size = 0,
  pub menu_row: Size? = none,  // none unless the menu of villages is open
}
  claim @pin.register() == @register.value
  // The list is that of the screen's own pin, scope and village.
  claim are_the_relatives(@pin.routes(@scope), @village, @shown.value)
  claim are_closest_first(@pin.routes(@scope), @shown.value)
  claim are_the_relatives(@pin.routes(@scope), none, @in_any_village.value)

pub type WaysScreen {
  register: Frozen<Register>,
  pub readonly start: Id,
  pub readonly goal: Id,
  pub readonly ways: Frozen<Ways>,
  pub readonly selected: Size = 0,
  pub selected_person: Size = 0,       // a position in the selected way's chain
  pub resumes_in_chain: Bool = false,  // whether the chain had the focus when a check covered it
}
  claim @ways.are_between(@register.value, @start, @goal) and @ways.has_closest_first()

pub data CheckScreen {
  check: Frozen<Check>,
  selected: Size,             // a position among the grounds
  selected_person: Size = 0,  // a position in the selected ground's chain
}

// What a key can ask for, apart from changes within one screen.
pub type Action =
  | find
  | open_family(Id)
  | pin(Id)
  | list_relatives
  | open_ways(Id)
  | check(Id)
  | back

pub fn App.new(take register: Register) -> App {
  finder = Frozen.of(Finder.new(register))
  App { register: Frozen.of(register), screen: :find(FindScreen.new(finder.value)), finder }
}

// How many screens there are to go back to.
pub fn App.depth(self) -> Size { @history.size }

pub fn App.apply(edit self, action: Action) {
  // Pinning someone lists all their relatives.
  claim if action is :pin(person) {
    @pin?.person() == person
      and @screen is :relatives(list)
      and list.pin.person() == person
      and list.scope == :any_tie
      and list.village is none
  }

  claim if action is :list_relatives and old @pin is some(pin) {
    identical(@pin, old @pin)
      and @screen is :relatives(list)
      and identical(list.pin, pin)
      and list.scope == :any_tie
      and list.village is none
  }

  claim if action is :check(_) { identical(@pin, old @pin) }

  match action {
    :find => @open(:find(FindScreen.new(@finder.value)))
    :open_family(person) => {
      if @screen is :family(shown) and shown.person == person { return }
      members = Frozen.of(family.members(@register.value, person))
      @open(:family(FamilyScreen { person, members }))
    }
    :pin(person) => {
      @pin = Frozen.of(Viewpoint.new(@register.value, person))
      @apply(:list_relatives)

      // Going back must never show labels that belong to an earlier pin.
      @history.retain(screen => not screen.belongs_to_pin())
    }
    :list_relatives => if @pin is some(pin) {
      @open(:relatives(RelativesScreen.new(@register, pin, :any_tie, none)))
    }
    :open_ways(goal) => if @labeled_from() is some(start) {
      scope: Scope = if @screen is :relatives(list) { list.scope } else { :any_tie }
      @open(:ways(WaysScreen.new(@register, start, goal, scope)))
    }
    :check(goal) => if @labeled_from() is some(start) and start != goal {
      @open(:check(CheckScreen.new(@register.value, start, goal)))
    }
    :back => if @history.pop() is some(earlier) { @screen = earlier }
  }
}

// Whose point of view the labels take. Until someone is pinned, only a family has labels to open.
fn App.labeled_from(self) -> Id? {
  if @pin is some(pin) { return pin.person() }
  match @screen {
    :family(shown) => shown.person
    :ways(label) => label.start
    :find(_) | :relatives(_) | :check(_) => none
  }
}

fn App.open(edit self, take screen: Screen) { @history.push(replace(edit @screen, screen)) }

fn Screen.belongs_to_pin(self) -> Bool {
  match self {
    :find(_) | :family(_) => false
    :relatives(_) | :ways(_) | :check(_) => true
  }
}

pub fn FindScreen.new(finder: Finder, query: Str = "") -> FindScreen {
  FindScreen { query, found: Frozen.of(finder.find(query)) }
}

fn RelativesScreen.new(
  register: Frozen<Register>,
  pin: Frozen<Viewpoint>,
  scope: Scope,
  village: Village?,
) -> RelativesScreen {
  proved require pin.register() == register.value

  everyone = relatives.closest_first(register.value, pin.routes(scope))
  shown = Frozen.of(relatives.living_in(register.value, everyone, village))
  RelativesScreen { register, pin, scope, village, in_any_village: Frozen.of(everyone), shown }
}

pub fn RelativesScreen.narrow(edit self, scope: Scope, village: Village?) {
  claim @scope == scope and @village == village and identical(@pin, old @pin)

  self = RelativesScreen.new(@register, @pin, scope, village)
}

pub fn RelativesScreen.open_village_menu(edit self) {
  @menu_row = if @village is some(village) { Int(village) + 1 } else { 0 }
}

pub fn RelativesScreen.count_in(self, village: Village?) -> Size {
  relatives.living_in(@register.value, @in_any_village.value, village).size
}

fn WaysScreen.new(register: Frozen<Register>, start: Id, goal: Id, scope: Scope) -> WaysScreen {
  var ways = Ways.new(register.value, Routes.new(register.value, start, scope), goal)
  ways.find_up_to(register.value, ways_per_batch)
  WaysScreen { register, start, goal, ways: Frozen.of(ways) }
}

pub fn WaysScreen.switch_scope(edit self) {
  self = WaysScreen.new(@register, @start, @goal, @ways.scope().other())
}

pub fn WaysScreen.select(edit self, way: Size) {
  // The last way that's listed can only be selected if there are no more.
  claim if way < old @ways.found.size { way + 1 < @ways.found.size or @ways.are_all_found() }

  (@selected, @selected_person) = (way, 0)
  if way + 1 == @ways.found.size {
    @ways.edit_value(ways => ways.find_up_to(@register.value, ways.found.size + ways_per_batch))
  }
}

fn CheckScreen.new(register: Register, start: Id, goal: Id) -> CheckScreen {
  check = Check.new(register, start, goal)
  CheckScreen { selected: Int(check.gravest_ground() else :blood), check: Frozen.of(check) }
}
