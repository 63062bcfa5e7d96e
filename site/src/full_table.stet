// A data table that draws all its rows at once. One home never has enough of them to need the
// table's own scrolling, which draws only those in view.
import fields
import extra/data_table

pub view FullTable<T: fields.Fields + Owned + Copy>(
  table: data_table.table<T>,
  label: Str,
  empty: Str = "",
  cell: view(T, Text),
) {
  <data_table.Table table={table} label={label} empty={empty}>
    view body() {
      for index, row in table.page key row.id {
        <data_table.TableRow table={table} index={index} row={row} cell={cell}/>
      }
    }
  </data_table.Table>
}
