// Presses drawn keys in drawn registers, and compares each screen with what the slow model says.
import random
import ./browser { Browser, down, escape, home, squeezed }
import ./helpers { pick }
import ./impediments { Ground }
import ./model { Path, Pick, Row, World, population }

// What the screen ought to show of a drawn register. It knows people by the positions of their
// rows.
type Guide {
  world: World,
  rows: List<Row>,
  pin: Int = 0,
  by_blood: Bool = false,
  village: Text? = none,
  paths: List<Path> = [],
}

type Move =
  | switch_scope
  | choose_village(Pick)
  | cancel_menu(Pick)
  | pin(Pick)
  | visit(Pick)
  | open_label(Pick)
  | check(Pick)

type Moves = List<Move> where it.size <= 8

fn Guide.pin_row(edit self, at: Int) {
  (@pin, @by_blood, @village) = (at, false, none)
  @paths = @world.paths_from(@rows[at].person)
}

// Closest first.
fn Guide.ways_to(self, at: Int, by_blood: Bool) -> List<Path> {
  @paths
    .filter(path => path.end() == @rows[at].person and (path.is_blood() or not by_blood))
    .sorted_by(path => path.closeness())
}

// There are several labels to choose from, if several ways are equally close.
fn Guide.labels(self, at: Int, by_blood: Bool) -> List<Text> {
  if at == @pin { return ["(pinned)"] }
  ways = @ways_to(at, by_blood)
  if ways.is_empty() { return ["no known tie"] }
  var labels = List<Text>()
  for way in ways.filter(each => each.closeness() == ways[0].closeness()) {
    words = @world.words_for(@rows, way)
    if way.is_blood() or @ways_to(at, true).is_empty() {
      labels.push(words)
    } else {
      labels.append(@labels(at, true).map(also => "{words}; also {also}"))
    }
  }

  labels
}

fn Guide.relatives_in(self, village: Text?) -> List<Int> {
  List
    .filled_by(population, at => at)
    .filter(at => at != @pin and not @ways_to(at, @by_blood).is_empty())
    .filter(at => village is none or village == @rows[at].village)
    .sorted_by(at => @ways_to(at, @by_blood)[0].closeness())
}

fn Guide.menu(self) -> List<Text?> {
  var choices: List<Text?> = [none]
  for row in @rows {
    if not row.village.is_empty() { choices.push_unique(row.village) }
  }

  choices
}

// `row` begins with a person's name.
fn Guide.expect_row(self, row: Str, at: Int, by_blood: Bool) {
  allowed =
    @labels(at, by_blood).map(label => squeezed("{@rows[at].name} {@rows[at].village} {label}"))
  expect allowed.any(text => text == row)
}

fn Guide.expect_relatives(self, browser: Browser) {
  expected = @relatives_in(@village)
  noun =
    "{if @by_blood { "blood " } else { "" }}relative{if expected.size == 1 { "" } else { "s" }}"
  place = @village.map(name => " in {name}") else ""
  expect browser.shows("{expected.size} {noun} of {@rows[@pin].name}{place}, closest first")
  expect browser.table_rows().size == expected.size
  for position, row in browser.table_rows() { @expect_row(row, expected[position], @by_blood) }
}

// A family and a search label people by any tie, however the relatives were narrowed.
fn Guide.expect_labels(self, browser: Browser) {
  expect not browser.table_rows().is_empty()
  for row in browser.table_rows() {
    name_at = row.find('P') else panic("there's no name in {row}")
    at = @rows.find_where(each => row[name_at..].starts_with(each.name)) else panic("it's nobody")
    @expect_row(row[name_at..], at, false)
  }
}

// The links on the screen, without their arrows and pronouns, are those of a way with this label.
fn Guide.expect_chain(self, browser: Browser, at: Int, label: Str) {
  var links = List<Text>()
  for line in browser.frame.text().lines() {
    words: List<Text> = squeezed(line).words().map(word => "{word}")
    if words.get(1) is some("his" | "her" | "their") { links.push(words[2..].join(" ")) }
  }

  ways = @ways_to(at, @by_blood).filter(way => @world.words_for(@rows, way) == label)
  expect ways.any(
    way => links == List.filled_by(way.steps.size, step => {
      row = @rows.first_where(each => each.person == way.steps[step].1) else panic("it has a row")
      word = @world.words_for(@rows, Path { start: way.start, steps: [way.steps[step]] })
      squeezed("{word} {row.name} {row.village}")
    })
  )
}

fn Guide.doubt_words(self, doubt: (Int, Int?)) -> Text {
  match doubt {
    (person, some(spouse)) => "P{person} is married to P{spouse}."
    (person, none) => "P{person} has no recorded {@world.missing_parents(person).join(" or ")}."
  }
}

// A check goes by all the ways, however the relatives were narrowed.
fn Guide.expect_check(self, edit browser: Browser, at: Int) {
  ways = @ways_to(at, false)
  doubts = @world.doubts(@rows, @rows[@pin].person, @rows[at].person)
  findings = browser.findings()
  expect browser.shows("{@rows[@pin].name} and {@rows[at].name}")
  expect findings[0] == model.verdict(ways, doubts.size)
  expect browser.doubts().sorted() == doubts.map(doubt => @doubt_words(doubt)).sorted()
  for position, ground in Ground.all {
    var rows = List<((Bool, (Int, Int, Int)), Text)>()
    for way in ways {
      (its_ground, degree, gravity) = way.impediment() else continue
      if its_ground != ground { continue }
      weight = "{degree.map(number => "degree {number}, ") else ""}{gravity.title}"
      rows.push(((gravity != :bars, way.closeness()), "{@world.words_for(@rows, way)} {weight}"))
    }

    first = rows.map(row => row.0).min()
    var allowed = rows.filter(row => row.0 == first).map(row => row.1)
    if rows.is_empty() { allowed.push("no impediment") }
    expect allowed.any(text => findings[position + 1] == "{ground.title} {text}")
  }
}

fn Guide.make_move(edit self, edit browser: Browser, move: Move) {
  listed = @relatives_in(@village)
  match move {
    :switch_scope => {
      browser.press("b")
      @by_blood = not @by_blood
    }
    :choose_village(choice) | :cancel_menu(choice) => {
      menu = @menu()
      browser.press("v{home}{down.repeat(choice % menu.size)}")
      for village in menu {
        suffix = if village == @rows[@pin].village { " (home)" } else { "" }
        expect browser.shows("{village else "All villages"}{suffix} {@relatives_in(village).size}")
      }

      if move is :choose_village(_) { @village = menu[choice % menu.size] }
      browser.press(if move is :choose_village(_) { "\r" } else { escape })
    }
    :pin(choice) => if not listed.is_empty() {
      browser.press("{home}{down.repeat(choice % listed.size)}p")
      @pin_row(listed[choice % listed.size])
    }
    :visit(choice) => if not listed.is_empty() {
      browser.press("{home}{down.repeat(choice % listed.size)}\r")
      expect browser.shows("The family of {@rows[listed[choice % listed.size]].name}")
      @expect_labels(browser)
      browser.press("/")
      @expect_labels(browser)
      for _ in 0..2 { browser.press(escape) }
    }
    :open_label(choice) => if not listed.is_empty() {
      at = listed[choice % listed.size]
      (label, _) = browser.table_rows()[choice % listed.size].cut(';')
      lead = squeezed("{@rows[at].name} {@rows[at].village}")
      browser.press("{home}{down.repeat(choice % listed.size)}\t")
      expect browser.shows("What {@rows[at].name} is to {@rows[@pin].name}")
      expect browser.selection().starts_with("1.{label[lead.size..]} by ")
      @expect_chain(browser, at, label[lead.size + 1..])
      count = @ways_to(at, @by_blood).size
      if count < 10 {
        expect browser.shows(
          "{count.with_noun("way", "ways")}{if @by_blood { " by blood" } else { "" }} in all"
        )
      }

      browser.press("m")
      @expect_check(edit browser, at)
      for _ in 0..2 { browser.press(escape) }
    }
    :check(choice) => if not listed.is_empty() {
      browser.press("{home}{down.repeat(choice % listed.size)}m")
      @expect_check(edit browser, listed[choice % listed.size])
      browser.press(escape)
    }
  }
}

fn compare_with_guide(seed: u64, start: Pick, moves: [Move]) {
  var rng = random.new(seed)
  var rows = List.filled_by(population, person => Row {
    person,
    name: "P{person}",
    village: pick(edit rng, ["", "Vrelo", "Vrbak", "Brod"]),
    has_sex: rng.below(2) == 0,
  })

  rng.shuffle(edit rows)
  var guide = Guide { world: World.close_knit(edit rng), rows }
  var browser = Browser.new(guide.world.csv_of(rows), (220, 30))
  browser.press("{rows[start].name}\rp")
  guide.pin_row(start)
  guide.expect_relatives(browser)
  for move in moves {
    guide.make_move(edit browser, move)
    guide.expect_relatives(browser)
  }
}

test "whatever is pinned and narrowed, the screen has the model's people and labels" (
  seed: u64,
  start: Pick,
  moves: Moves,
) {
  set_time_limit(120s)
  compare_with_guide(seed, start, moves)
}

// Few drawn moves narrow in both ways at once, and then go on.
test "the same holds when the scope and the village are changed in turn" {
  set_time_limit(120s)
  for round in 0..40 {
    choice = round % population
    compare_with_guide(u64(round), choice, [
      :switch_scope,
      :open_label(choice),
      :choose_village(1),
      :check(choice),
      :visit(choice),
      :cancel_menu(2),
      :switch_scope,
      :open_label(choice),
      :switch_scope,
      :pin(choice),
    ])
  }
}
