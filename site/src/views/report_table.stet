// The one kind of table that the report has.
import fields
import extra/data_table

// Without `draws_all_rows`, it has only the rows that are in sight until it's printed. That's
// quicker, but a search of the page misses the rest.
pub view ReportTable<T: fields.Fields + Owned + Copy>(
  label: Str,
  rows: List<T>,
  id_of: fn(T) -> Text,
  columns: [data_table.Column],
  cell: view(T, Text),
  draws_all_rows: Bool = true,
) {
  live table = data_table.table(rows, id_of, columns, is_paged: false)

  if draws_all_rows {
    <data_table.Table table={@table} label={label}>
      view body() {
        for index, position in @table.positions key position {
          row = @table.row_at(position) else continue
          <data_table.TableRow table={@table} index={index} row={row} cell={cell}/>
        }
      }
    </data_table.Table>
  } else {
    <data_table.Table table={@table} label={label} cell={cell}/>
  }
}

// A table for the builder, under its own heading.
pub view Schedule(title: Str, note: Str, children: view(), ...section) {
  <section ...>
    <h3>{title}</h3>
    <p>{note}</p>
    children()
  </section>
}
