// Runs the built program on registers far larger and deeper than a parish's.
import random
import ./driver

const generations = 12
const couples_per_generation = 1000

// Six villages that have only ever married each other, so that any two people are related in more
// ways than could be listed. Even numbers are men, each married to the next person. The
// first generation and the outsider have `no_parent` in both parents' cells.
fn intermarried(no_parent: Str = "") -> Text {
  size = 2 * couples_per_generation
  var text: Text = driver.headings, rng = random.new(1)
  for id in 0..(generations * size) {
    generation = id / size
    spouse = if id % 2 == 0 { "{id + 1}" } else { "" }
    text.add("{id},Person {id},,,{1700 + 25 * generation},,Village {id % 6},")
    if generation == 0 {
      text.add("{no_parent},{no_parent},{spouse},\n")
      continue
    }

    elders = (generation - 1) * size
    father = elders + 2 * rng.below(couples_per_generation)
    midwife = if id % 2 == 0 { ";midwife" } else { "" }
    text.add("{father},{father + 1},{spouse},{elders + rng.below(size)}{midwife}\n")
  }

  // The midwife is godmother to half the parish, and to one who has nobody else.
  text.add("midwife,Midwife,,F,,,,,,,\nfoundling,Foundling,,F,,,,,,,midwife\n")

  // Her only tie is to him, so each search for a second way between them has to try everyone.
  text + "him,Husband,,M,,,,0,1,her,\nher,Outsider,,F,,,,{no_parent},{no_parent},,\n"
}

fn one_long_line() -> Text {
  var text = driver.headings + "0,Adam,,M,,,,,,,\n"
  for id in 1..=20_000 { text.add("{id},Son {id},,M,,,,{id - 1},,,\n") }
  text
}

// Each wife died in an unknown year, and her parents have yet to be found out.
fn many_late_wives() -> Text {
  var text = driver.headings + "he,Widower,,M,,,,?,?,,\nshe,Bride,,F,,,,?,?,,\n"
  for id in 1..=24_000 { text.add("{id},Ana-Marija {id},,F,1957,?,,,,he,\n") }
  text
}

fn main() {
  driver.play(intermarried(), [
    ("person 23000\rp", "relatives of Person 23000"),
    ("b", "blood relatives of Person 23000"),
    ("v", "Village 5"),
    ("\x1b[F\r", "in Village 5"),
    ("/person 22500\t", "the 10 closest ways"),
    ("\x1b[F", "the 20 closest ways"),
    ("b", "the 10 closest ways by blood"),
    ("m", "Person 23000 (1975) and Person 22500 (1975)"),
    ("/husband\rp/outsider\t", "1 way in all"),
    ("/midwife\rp/foundling\t", "What Foundling is to Midwife"),
    ("m", "Godparenthood  goddaughter"),
    ("/outsider\rp/person 0\rm", "Marriage       husband's father"),
  ])
  driver.play(intermarried(no_parent: "?"), [
    ("outsider\r", "Outsider, whose parents are unknown"),
    ("p/husband\rm", "No impediment found"),
  ])
  driver.play(one_long_line(), [
    ("son 20000\rp/adam\t", "1. 19998× great-grandfather"),
    ("m", "degree 20000, bars"),
  ])
  driver.play(many_late_wives(), [
    ("widower\rp/bride\rm", "24,000 doubts"),
    ("\t\x1b[F", "Ana-Marija 24000 (1957–?) has no recorded father or mother."),
    ("/anamarija 23456\r", "The family of Ana-Marija 23456"),
  ])
}
