import random
import ./helpers { sketch, id_of, river }
import ./model { Fact, Facts, Pick, World, everyone, path_of }
import ./naming
import ./routes { Scope }

fn labels(
  register: Register,
  from: Str,
  to: Str,
  count: Int,
  scope: Scope = :any_tie,
) -> List<Text> {
  from_start = Routes.new(register, id_of(register, from), scope)
  var ways = Ways.new(register, from_start, id_of(register, to))
  ways.find_up_to(register, count)
  ways.found.map(chain => naming.label(register, chain))
}

test "one household gives one way, however many are in it" {
  register = sketch("dad,m,,,mum\nmum,f\nme,m,dad,mum\nsister,f,dad,mum\nbrother,m,dad,mum")
  expect labels(register, "me", "sister", 9) == ["sister"]
  expect labels(register, "me", "mum", 9) == ["mother"]
  expect labels(register, "dad", "mum", 9) == ["wife"]
}

test "when two brothers marry two sisters" {
  register = sketch("""
    a\nb\nc\nd
    tom,m,a,b,sue
    ned,m,a,b,joy
    sue,f,c,d
    joy,f,c,d
    boy,m,tom,sue,,ned
    girl,f,ned,joy
    """)
  expect labels(register, "tom", "ned", 3)
    == ["brother", "wife's sister's husband", "son's godfather"]
  expect labels(register, "boy", "girl", 9, :blood_only) == ["first cousin", "first cousin"]

  // The last two are equally close, so they may come in either order.
  to_ned = labels(register, "boy", "ned", 3)
  expect to_ned[0] == "uncle" and to_ned[1..].sorted() == ["aunt's husband", "godfather"]
}

test "the children of cousins are also each other's cousins" {
  register = sketch("a\nb\nc,,a,b\nd,,a,b\ndad,,c\nmum,,d\nme,m,dad,mum\nsister,f,dad,mum")
  expect labels(register, "me", "sister", 9, :blood_only)
    == ["sister", "second cousin", "second cousin"]
}

test "strangers have no ways" {
  expect labels(river(), "Ana Ilić", "Mihailo Tomić", 9).is_empty()
}

fn compare_with_model(facts: [Fact], start: Pick) {
  world = World.new(facts)
  register = world.register()
  ids = everyone(register)
  all_paths = world.paths_from(start)
  for scope in Scope.all {
    from_start = Routes.new(register, ids[start], scope)
    for end, goal in ids {
      var ways = Ways.new(register, from_start, goal)
      while not ways.are_all_found() { ways.find_up_to(register, ways.found.size + 3) }
      found = ways.found.map(chain => path_of(chain))
      paths = all_paths.filter(path => path.end() == end and (scope == :any_tie or path.is_blood()))
      expect found.size == paths.size and Set.of(found) == Set.of(paths)
      expect found.map(path => path.closeness()).is_sorted()
    }
  }
}

test "the ways are all of the model's, each once, closest first" (facts: Facts, start: Pick) {
  compare_with_model(facts, start)
}

// Generated worlds are mostly sparse, and the hard cases need lines of descent that cross.
test "the same holds where nearly everyone has two parents" {
  set_time_limit(120s)
  var rng = random.new(1)
  for round in 0..100 {
    var facts = List<Fact>()
    for child in 3..8 { facts.push(:born(child, rng.below(8), rng.below(8))) }
    facts.push(:married(rng.below(8), rng.below(8)))
    facts.push(:sponsored(rng.below(8), rng.below(8)))
    compare_with_model(facts, round % 8)
  }
}

// `cells` are the father, mother, spouses and godparents of each person in the hub's crowd.
table Crowd   | word: Str  | cells: Str | size: Int {
  children    | "child"    | "hub,,,"   | 3000
  spouses     | "spouse"   | ",,hub,"   | 15_000
  godchildren | "godchild" | ",,,hub"   | 15_000
}

// Each of the crowd is the godchild of the one before. The loner is tied to the hub as they are,
// and to the first of them by a line of this many people, if any.
fn hub_and_loner(crowd: Crowd, line_length: Int) -> Register {
  var rows = "hub,m\np0,,{crowd.cells}\n", sponsor = ""
  for at in 1..crowd.size { rows.add("p{at},,{crowd.cells};p{at - 1}\n") }
  for at in 0..line_length {
    rows.add("line{at},,,,,{if at == 0 { "p0" } else { sponsor }}\n")
    sponsor = "line{at}"
  }

  sketch("{rows}loner,,{crowd.cells};{sponsor}")
}

// A search of the register for each of the hub's ties would run past the limit on a test's steps.
test "someone with very many ties, of any kind, costs only a few searches" {
  crowd = each(Crowd.all)
  line_length = each(0, 20)
  found = labels(hub_and_loner(crowd, line_length), "hub", "loner", 2)
  long_way = "{crowd.word}{"'s godchild".repeat(line_length + 1)}"
  expect found[0] == crowd.word
  expect found[1..] == if line_length == 0 { [] } else { [long_way] }
}
