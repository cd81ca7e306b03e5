// The results, behind a button.
import browser
import icons { Icon }
import extra/data_table
import widgets/dialog
import ./columns { Column }
import ./results { Row }

pub view Notebook(rows: List<Row>) {
  var is_open = false

  <button class="small" on.click={@is_open = true}><Icon name={icons.table}/>"Results"</button>
  if @is_open {
    <dialog.Dialog aria-label="Results" class="notebook" on.close={@is_open = false}>
      <header>
        <h2 tabindex="-1" autofocus>"Results"</h2>
        <button
          disabled={rows.is_empty()}
          on.click={Files.download(File([columns.as_csv(rows)], "garden-results.csv"))}
        >
          <Icon name={icons.download}/>"Download"
        </button>
        <button on.click={@is_open = false}>"Close"</button>
      </header>
      if rows.is_empty() {
        <p>
          "To begin, close this, choose a salt and a size, and drop a grain in the jar. Each grain "
          "that you drop gets a row here. Explain has an experiment to follow."
        </p>
      } else {
        <Rows rows={rows}/>
      }
    </dialog.Dialog>
  }
}

view Rows(rows: List<Row>) {
  live shown = Column.all.map(
    column => data_table.column(column.name, column.heading, has_data: column != :notes)
  )
  live table = data_table.table(rows, row => "{row.number}", @shown)

  <data_table.Table table={@table} label="Every tower" id="rows" class="pin-first" cards={false}>
    view cell(row, field) {
      if Column.from_name(field) is some(column) { {column.text_of(row)} }
    }
  </data_table.Table>
  <data_table.Footer table={@table}/>
}
