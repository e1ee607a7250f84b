import ./helpers { sketch, id_of }

const household = """
  dad,m,,,mum
  mum,f
  lover,f
  me,m,dad,mum,,lover
  sister,f,dad,mum
  half,f,dad,lover
  half2,m,dad,lover
  perhaps,m,dad
  perhaps2,m,dad
  foundling
  foundling2
  natural,m,?,mum2
  natural2,m,?,mum2
  lawful,m,dad2,mum2
  dad2
  mum2
  stranger,m,?,?
  stranger2,m,?,?
  """

fn ties_of(name: Str) -> Text {
  register = sketch(household)
  steps = steps_from(register, id_of(register, name))
  steps.map(step => "{step.tie.name} {register.people[step.to].name}").join(", ")
}

fn between(a: Str, b: Str) -> Siblinghood {
  register = sketch(household)
  siblinghood_of(register, id_of(register, a), id_of(register, b))
}

expect between("me", "sister") == :full
expect between("me", "half") == :half
expect between("me", "perhaps") == :uncertain and between("perhaps", "me") == :uncertain
expect between("perhaps", "perhaps2") == :uncertain
expect between("foundling", "foundling2") == :unrelated

// Unknown parents are neither the same nor known to differ.
expect between("natural", "natural2") == :uncertain and between("natural", "lawful") == :uncertain

expect between("stranger", "stranger2") == :unrelated
  and between("stranger", "natural") == :unrelated

test "only a full sibling is an immediate tie" {
  expect ties_of("me") == "parent dad, parent mum, sibling sister, godparent lover"
  expect ties_of("perhaps") == "parent dad"
}

test "unmarried parents are tied once, however many children they have" {
  expect ties_of("lover") == "co_parent dad, child half, child half2, godchild me"
  expect ties_of("mum") == "spouse dad, child me, child sister"
}
