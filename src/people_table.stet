// What every list of people shows, and its keys.
part of view

table Column | title: Str             | width: ui.Length {
  role       | "Family"               | :fit
  name       | "Name"                 | :weighted(2)
  years      | "Born"                 | :fixed(9)
  village    | "Village"              | :at_most(14)
  tie        | "To the pinned person" | :weighted(3)
}

// On a narrower screen, five columns would leave the labels unreadable.
const width_for_all_columns = 100

fn columns_to_show(has_roles: Bool, has_pin: Bool, width: Size) -> List<Column> {
  Column.all.filter(column => match column {
    :name | :years => true
    :role => has_roles
    :village => not (has_roles and has_pin and width < width_for_all_columns)
    :tie => has_pin
  })
}

// In a family, `roles` has the chain to each of `people`. Otherwise it's empty.
fn people_table(
  register: Register,
  pin: Viewpoint?,
  people: [Id],
  edit selected: Size,
  roles: [Chain] = [],
  scope: Scope = :any_tie,
  takes_focus: Bool = true,
) {
  ui.with_size((width, _) => {
    columns = columns_to_show(not roles.is_empty(), pin is not none, width)
    headings = columns.map(column => ui.TableColumn { title: column.title, width: column.width })
    selected = ui.table_list(
      "people",
      headings,
      people.size,
      selected,
      takes_focus: takes_focus,
      cell: (row, at) => {
        id = people[row]
        match columns[at] {
          :role => ui.styled_text([label_run(register, roles[row])], wraps: false)
          :name => ui.label(register.people[id].full_name())
          :years => ui.label(register.people[id].years(), style: muted)
          :village => ui.label(register.village_name(id))
          :tie => if pin is some(viewpoint) {
            ui.styled_text(tie_runs(register, viewpoint, id, scope), wraps: false)
          }
        }
      },
    )
  })

  // The line of help has no room for this key at 80 columns.
  ui.row(gap: 1, () => {
    ui.column(width: :fill, () => ui.separator())
    if takes_focus { ui.label("m checks for a wedding", style: muted) }
  })

  if people.get(selected) is some(id) { person_details(register, pin, id, scope) }
}

fn tie_runs(register: Register, pin: Viewpoint, id: Id, scope: Scope) -> List<Run> {
  if id == pin.person() { return [Run { text: "(pinned)", style: strong }] }
  label = pin.label(id, scope) else return [Run { text: "no known tie", style: muted }]
  var runs: List<Run> = [label_run(register, label.closest)]
  if label.also is some(by_blood) {
    runs.extend([Run { text: "; also ", style: muted }, label_run(register, by_blood)])
  }

  runs
}

fn label_run(register: Register, chain: Chain) -> Run {
  color: tui.Color = if chain.is_blood() {
    :green
  } else if chain.steps.any(step => step.tie.kind == :godparenthood) {
    :magenta
  } else {
    :yellow
  }

  Run { text: naming.label(register, chain), style: Style { color } }
}

// Says more about the selected person than their row has room for.
fn person_details(register: Register, pin: Viewpoint?, id: Id, scope: Scope) {
  ui.label(introduction(register, id), style: muted)
  if pin is some(viewpoint) {
    lead = Run { text: "To {register.people[viewpoint.person()].name}: " }
    ui.column(
      height: :fixed(2),
      () => ui.styled_text([lead] + tie_runs(register, viewpoint, id, scope)),
    )
  }
}

// Villages are full of namesakes, who are told apart by their parents.
fn introduction(register: Register, id: Id) -> Text {
  person = register.people[id]
  who = if person.village is none {
    person.name
  } else {
    "{person.name} of {register.village_name(id)}"
  }

  match (person.parents.father, person.parents.mother) {
    (:blank, :blank) => "{who}, whose parents aren't recorded"
    (:unknown, :unknown) => "{who}, whose parents are unknown"
    else => {
      parents = ParentRole.all.filter_map(role => parent_words(register, person.parents, role))
      "{who}, {naming.tie_word(:child, person.sex)} of {parents.join(" and ")}"
    }
  }
}

fn parent_words(register: Register, parents: Parents, role: ParentRole) -> Text? {
  match parents.in_role(role) {
    :named(id) => register.people[id].name
    :unknown => "an unknown {role.name}"
    :blank => none
  }
}

fn person_keys(selected: Id, has_label: Bool = true) -> Action? {
  if has_label and ui.is_pressed(:tab, help: "chain") { return :open_ways(selected) }
  if ui.is_pressed(:enter, help: "family") { return :open_family(selected) }
  if has_label and ui.is_pressed(:char('m')) { return :check(selected) }
  if ui.is_pressed(:char('p'), help: "pin") { :pin(selected) } else { none }
}
