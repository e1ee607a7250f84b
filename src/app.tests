// Checks the order of every list of people against the model, from the register's text onward.
import random
import ./helpers { pick }
import ./model { Facts, Pick, Row, World, everyone, is_listed_before, population }
import ./ties { Tie }

// There are few of each, so that people often share a name, a year or a whole date.
const births = [
  "", "1978", "1978-12-31", "1979", "1979-01-01", "1979-01-31", "1979-02-01", "1979-10-09",
  "1979-12-31", "1980", "1980-01-01",
]

const villages = ["", "Vrelo", "Vrbak"]

// A search for "ana" finds them in this order, and so does an empty one.
const names = ["Ana", "Anastasija", "Stana"]

const parts_of_family: List<Tie> = [
  :parent,
  :sibling,
  :spouse,
  :co_parent,
  :child,
  :godparent,
  :godchild,
]

fn shuffled_rows(seed: u64) -> List<Row> {
  var rng = random.new(seed), rows = List<Row>()
  for person in 0..population {
    rows.push(Row {
      person,
      name: pick(edit rng, names),
      born: pick(edit rng, births),
      village: pick(edit rng, villages),
    })
  }

  rng.shuffle(edit rows)
  rows
}

// How many people would be listed before this one, if only age counted.
fn seniors(rows: [Row], id: Id) -> Int {
  rows.count(other => is_listed_before(other.born, rows[Int(id)].born))
}

// A chain of two steps leads to a sibling through one parent.
fn part_of_family(chain: Chain) -> Int {
  if chain.steps.is_empty() { return -1 }
  tie: Tie = if chain.steps.size == 1 { chain.steps[0].tie } else { :sibling }
  parts_of_family.find(tie) else panic("every tie has a part")
}

// The match has no `else`, so a new kind of screen has to say here how it's ordered.
fn expect_order(app: App, world: World, rows: [Row]) {
  ids = everyone(app.register.value)
  match app.screen {
    :find(screen) => {
      expect screen.found.value
        == ids.sorted_by(id => (rows[Int(id)].name[..], seniors(rows, id), id))
    }
    :family(screen) => {
      // Those whom age doesn't tell apart stay as they would be with no dates.
      undated = world.register_of(rows.map(row => Row { ..row, born: "" }))
      expect screen.members.value == family.members(undated, screen.person)
        .sorted_by(chain => (part_of_family(chain), seniors(rows, chain.end())))
    }
    :relatives(screen) => {
      paths = world.paths_from(rows[Int(screen.pin.person())].person)
        .filter(path => not path.steps.is_empty() and (screen.scope == :any_tie or path.is_blood()))
      var expected = List<((Int, Int, Int), Int, Id)>()
      for id in ids {
        row = rows[Int(id)]
        if screen.village is some(at) and app.register.villages[at] != row.village { continue }
        ways = paths.filter(path => path.end() == row.person)
        closeness = ways.map(path => path.closeness()).min() else continue
        expected.push((closeness, seniors(rows, id), id))
      }

      expect screen.shown.value == expected.sorted().map(((_, _, id)) => id)
    }
    :ways(_) | :check(_) => {}  // These list chains and doubts, and not people.
  }
}

test "in every list, age decides between those who are otherwise level, and only them" (
  facts: Facts,
  start: Pick,
  seed: u64,
) {
  world = World.new(facts)
  rows = shuffled_rows(seed)
  register = world.register_of(rows)
  var app = App.new(register)
  for query in ["", "ana"] {
    app.screen = :find(FindScreen.new(app.finder.value, query))
    expect_order(app, world, rows)
  }

  for person in everyone(register) {
    app.apply(:open_family(person))
    expect_order(app, world, rows)
  }

  app.apply(:pin(everyone(register)[start]))
  expect_order(app, world, rows)
  for scope in Scope.all {
    for village in Set.of(register.people.map(person => person.village)) {
      if edit app.screen is :relatives(list) { list.narrow(scope, village) }
      expect_order(app, world, rows)
    }
  }
}
