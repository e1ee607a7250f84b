// How a person's dates are sorted and shown.
import ./helpers { headings }

test "the earliest and latest dates that can be written are in order, and before no date" {
  dates = ["0000-01-01", "0000-12-31", "0000", "0001-01-01", "9999-12-31", "9999", ""]
  register = Register.from_csv(headings + dates.map(date => "p{date},P,,,{date},,,,,,\n").join(""))
  keys = register.people.map(person => person.birth_order())
  expect keys.is_sorted() and Set.of(keys).size == dates.size
}

test "a full date of death is shown as its year" {
  register = Register.from_csv(headings + "a,Ana,,,,2011-05-06,,,,,\n")
  expect register.people[0].years() == "?–2011"
}
