// A plan's marks as a table, for Chart's list and for the preview.
import extra/data_table
import ../rules/exposures { Exposure }
import ../rules/shot { max_frames }

// Each is named for the field of Exposure that it shows.
pub table Column | heading: Str {
  mark           | "Mark"
  first_frame    | "Frames"
  hold           | "Hold"
  across         | "Across"
  up             | "Up"
  along          | "Along"
  next_move      | "Next move"
}

// Every cell looks up its column after each edit. `Column.from_name` made that a tenth slower, at
// 600 marks.
const columns_by_field = Map.of(Column.all, column => (Text(column.name), column))

pub view ExposureTable(rows: List<Exposure>, columns: [Column], label: Str, ...div) {
  // The order is the order of shooting, so no column sorts. Each is as wide as its longest cell.
  live layout = columns.map(column => {
    data_table.column(column.name, column.heading, sortable: false, numeric: true)
  })

  // One page has every row. A table that draws only the rows in view would print blank ones from
  // behind another tab.
  live table = data_table.table(rows, row => "{row.mark}", @layout, query: data_table.Query {
    page_size: max_frames,
  })

  <data_table.Table ... table={@table} label={label} cards={false} class="marks">
    view cell(row, field) { <Cell row={row} field={field}/> }
  </data_table.Table>
}

view Cell(row: Exposure, field: Str) {
  column = columns_by_field.get(field) else panic("each field is a column's")

  match column {
    :mark => if row.letter.is_empty() { "{row.mark}" } else { <b>"{row.letter}·{row.mark}"</b> }
    :first_frame => "{row.frames()}"
    :hold => <b class="hold" class.held={row.hold > 1}>"{row.hold}"</b>
    :across => "{row.across}"
    :up => "{row.up}"
    :along => "{row.along}"
    :next_move => if row.next_move is some(length) {
      "{length}"
      if not row.flag.is_empty() { <b class="flag">{row.flag}</b> }
      if row.is_overheld { <b class="overheld">"Held before too long a jump"</b> }
    } else {
      "–"
    }
  }
}
