import extra/data_table
import ../keeper/tending
import ../notebook/notebook { Entry }

pub view Diary() {
  live columns = [
    data_table.column("number", "No.", width: 54, numeric: true),
    data_table.column("name", "Mother", width: 82),
    data_table.column("buds", "Buds", width: 62, numeric: true),
    data_table.column("cells", "Cells", width: 62, numeric: true),
    data_table.column("strength", "Strength", width: 84, numeric: true),
  ]
  live entries = tending.notebook.diary
  live table = data_table.table(
    @entries,
    entry => "{entry.number}",
    @columns,
    default_sort: "-number",
    is_paged: false,
  )

  if @entries.is_empty() {
    <p class="hint">
      "When a mother you’re following opens, the traits that she ended with are written here."
    </p>
  } else {
    <data_table.Table class="diary" table={@table} label="Mothers who have opened" cards={false}>
      view cell(entry, field) {
        if field == "cells" {
          {entry.cells.with_commas()}
        } else {
          {@table.cell_text(entry, field)}
        }
      }
    </data_table.Table>
  }
}
