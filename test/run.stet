// Takes the built program through the tour in README.md.
import ./driver

const river: Str = embed "../examples/river.csv"

fn main() {
  driver.play(river, [
    ("anka\r", "The family of Ana Ilić"),
    ("p", "sister's husband"),
    ("v\x1b[B\x1b[B\r", "12 relatives of Ana Ilić in Gornji Brod"),
    ("/tica\t", "2. second cousin"),
    ("\x1b[B", "Desanka Lazić"),
    ("/bojan\rm", "Godparenthood  son's godfather"),
    ("", "Blood          second cousin                   degree 6, needs a dispensation"),
  ])
}
