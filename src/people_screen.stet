// The table of this year's participants who are in the current slice.
import extra/term_ui as ui
import ./app { App }
import ./charity { Charity }
import ./look
import ./people { Person, Trait, measure_count }

pub fn show(edit app: App, selected_row: Size) {
  rows = app.game.round.this_year().filter(person => app.game.round.slice.has(person))
  look.heading("{app.game.round.slice.name()}: {rows.size.with_noun("person", "people")}")
  app.screen = :people(participant_table(app.game.charity(), rows, selected_row))

  look.key_hints([("↑↓ PgUp PgDn", "scroll"), ("t", "back"), ("q", "quit")])
  if ui.is_pressed(:char('t')) or ui.is_pressed(:escape) { app.screen = :browse }
}

// Returns the row that's selected now.
fn participant_table(charity: Charity, rows: [Person], selected: Size) -> Size {
  var columns = Trait.all.map(trait => trait_column(trait))
  columns.push(ui.TableColumn { title: "Helped", width: :fixed(6) })
  for measure in 0..measure_count {
    columns.push(ui.TableColumn { title: charity.measure(measure).label })
  }

  ui.table_list("people", columns, rows.size, selected, (row, column) => {
    ui.label(cells(rows[row])[column])
  })
}

fn trait_column(trait: Trait) -> ui.TableColumn {
  var width = trait.title.size
  for name in trait.levels { width = max(width, name.size) }
  ui.TableColumn { title: trait.title, width: :fixed(width) }
}

fn cells(person: Person) -> List<Str> {
  var row = Trait.all.map(trait => trait.levels[person.level(trait)])
  row.push(yes_or_no(person.was_helped))
  for has_succeeded in person.succeeded { row.push(yes_or_no(has_succeeded)) }
  row
}

fn yes_or_no(is_yes: Bool) -> Str {
  if is_yes { "yes" } else { "no" }
}
