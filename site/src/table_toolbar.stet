// The search, the filters and the choice of columns, for the tables on Tallies and Made.
import fields
import locale
import unicode
import extra/data_table { Column, FilterOption, Query }

// data_table's own search goes word by word, through values that a cell may not show. So this one
// is a filter of ours, which that package clears along with the others.
const search_filter = "search"

// A table whose search keeps the rows that have all of what's typed in one cell. `text_of` gives
// what a row shows in a column, even one that's hidden.
pub helper searched_table<T: fields.Fields + Owned + Copy>(
  rows: List<T>,
  id_of: fn(T) -> Text,
  columns: [Column],
  text_of: fn(T, Str) -> Text,
  default_sort: Str = "",
) {
  var query = Query {}
  live wanted = typed_key(@query.filter_value(search_filter))
  live is_searching = not @wanted.is_empty()

  // This is kept between keystrokes, since writing out thousands of dates and rates is slow.
  live row_keys: List<List<Text>> = if @is_searching {
    rows.map(row => columns.map(column => shown_key(text_of(row, column.field))))
  } else {
    []
  }

  live found = if @is_searching { rows_with(@wanted, rows, @row_keys) } else { rows }

  // This leaves out the search, so that a keystroke doesn't make the options again.
  live filters = @query.with_filter_value(search_filter, "").filter

  // A filter goes on offering the values of rows that the search leaves out.
  live offered = columns.map(column => {
    if not (column.filter and @is_searching) { return column }
    ticked = Query { filter: @filters }.filter_values(column.field)
    values = rows.map(row => text_of(row, column.field)) + ticked
    Column { ..column, options: as_options(values) }
  })

  pub live table = data_table.table(
    @found,
    id_of,
    @offered,
    @query,
    default_sort: default_sort,
    own_filters: [search_filter],
    on.query: @query = value,
  )
}

fn as_options(values: [Text]) -> List<FilterOption> {
  var options = Set.of(values).into_list().map(value => FilterOption { value, label: value })
  locale.sort_by(edit options, option => option.label)
  options
}

fn rows_with<T: Owned + Copy>(wanted: Str, rows: [T], row_keys: [List<Text>]) -> List<T> {
  var found = List<T>()
  for at, row in rows {
    if row_keys[at].any(key => key.contains(wanted)) { found.push(row) }
  }

  found
}

// A browser shows a run of spaces as one. Times and rates may have a no-break space, which looks
// like any other.
fn shown_key(text: Str) -> Text { unicode.fold_simple(unicode.words(text).join(" ")) }

fn typed_key(text: Str) -> Text {
  unicode.fold_simple(unicode.split_where(unicode.trim(text), it => it.is_space()).join(" "))
}

// Once it has been needed, it stays. What's chosen in it lasts as long as the table, and would
// otherwise go on hiding rows unseen.
pub view TableToolbar<T: fields.Fields + Owned + Copy>(
  table: data_table.table<T>,
  is_needed: Bool,
) {
  var was_needed = false
  live query = table.shown_query

  // The table's own "Clear filters" moves the focus to this id.
  live search_id: HtmlName = "table-search-{table.id}"

  task remember_need {
    run while is_needed

    @was_needed = true
  }

  if is_needed or @was_needed {
    <div class="row toolbar">
      <input
        type="search"
        id={@search_id}
        aria-label="Search"
        placeholder="Search"
        autocomplete="off"
        value={@query.filter_value(search_filter)}
        on.input={table.show(@query.with_filter_value(search_filter, value))}
      />
      for column in table.all_columns.filter(it => it.filter) key column.field {
        <data_table.Filter table={table} field={column.field}/>
      }
      if @query.is_filtered() {
        <button
          class="ghost"
          on.click={
            table.show(@query.unfiltered())
            Window.focus(@search_id)
          }
        >
          "Reset"
        </button>
      }
      <div class="end wide-only"><data_table.ColumnChooser table={table}/></div>
    </div>
  }
}
