// The search, the filters and the choice of columns, for the tables on Tallies and Made.
import fields
import extra/data_table

// Once it has been needed, it stays. What's chosen in it lasts as long as the table, and would
// otherwise go on hiding rows unseen.
pub view TableToolbar<T: fields.Fields + Owned + Copy>(
  table: data_table.table<T>,
  is_needed: Bool,
) {
  var was_needed = false

  task remember_need {
    run while is_needed

    @was_needed = true
  }

  if is_needed or @was_needed { <data_table.Toolbar table={table}/> }
}
