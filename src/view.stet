// What the screen shows, and what each key does.
import extra/term_ui as ui
import ./app { App }
import ./charity { Charity }
import ./people { Person, Trait, measure_count, trait_count }

// This runs again after every key, so change the state only inside a handler.
pub fn show(edit app: App) {
  ui.label(app.charity.title)
  app.table_row = participant_table(app.charity, app.world.this_year, app.table_row)
  if ui.is_pressed(:char('q'), help: "quit") { ui.quit() }
  ui.key_help()
}

// Returns the row that's selected now.
fn participant_table(charity: Charity, rows: [Person], selected: Size) -> Size {
  var columns = Trait.all.map(trait => trait_column(trait))
  columns.push(ui.TableColumn { title: "Helped", width: :fixed(6) })
  for measure in 0..measure_count {
    columns.push(ui.TableColumn { title: charity.measure(measure).label })
  }

  ui.table_list("people", columns, rows.size, selected, (row, column) => {
    ui.label(cells(rows[row])[column])
  })
}

fn trait_column(trait: Trait) -> ui.TableColumn {
  var width = trait.title.size
  for name in trait.levels { width = max(width, name.size) }
  ui.TableColumn { title: trait.title, width: :fixed(width) }
}

fn cells(person: Person) -> List<Str> {
  var row = Trait.all.map(trait => trait.levels[person.level(trait)])
  row.push(yes_or_no(person.was_helped))
  for has_succeeded in person.succeeded { row.push(yes_or_no(has_succeeded)) }
  row
}

fn yes_or_no(is_yes: Bool) -> Str {
  if is_yes { "yes" } else { "no" }
}
