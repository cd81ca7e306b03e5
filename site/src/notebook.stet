// The results, behind a button.
import browser
import icons { Icon }
import extra/data_table
import widgets/dialog
import ./columns { Column }
import ./means { Line }
import ./results { Row }

pub view Notebook(rows: List<Row>) {
  var is_open = false

  <button class="small" on.click={@is_open = true}><Icon name={icons.table}/>"Results"</button>
  if @is_open {
    <dialog.Dialog aria-label="Results" class="notebook" on.close={@is_open = false}>
      <header>
        <h2 tabindex="-1" autofocus>"Results"</h2>
        <button
          disabled={rows.is_empty()}
          on.click={Files.download(File([columns.as_csv(rows)], "garden-results.csv"))}
        >
          <Icon name={icons.download}/>"Download"
        </button>
        <button on.click={@is_open = false}>"Close"</button>
      </header>
      if rows.is_empty() {
        <p>
          "To begin, close this, choose a salt and a size, and drop a grain in the jar. Each grain "
          "that you drop gets a row here. Explain has an experiment to follow."
        </p>
      } else {
        <Means lines={means.lines(rows)}/>
        <h3>"Every tower"</h3>
        <Rows rows={rows}/>
      }
    </dialog.Dialog>
  }
}

table Figure | heading: Str {
  mix        | "Salt, size and solution"
  count      | "Towers"
  height     | "Mean height (mm)"
  time       | "Mean time (s)"
  numbers    | "Rows that count"
}

fn Figure.text_of(self, line: Line) -> Text {
  match self {
    :mix => "{line.mix.mineral.label}, {line.mix.size.label}, {line.mix.solution.label}"
    :count => "{line.numbers.size}"
    :height => "{line.height}"
    :time => "{line.time}"
    :numbers => line.listing()
  }
}

view Means(lines: List<Line>) {
  live shown = Figure.all.map(
    figure => data_table.column(
      figure.name,
      figure.heading,
      numeric: figure is :count | :height | :time,
      cell_class: if figure == :numbers { "wrap" } else { none },
      has_data: false,
    )
  )

  // They all go on one page, so that any two can be compared.
  live table = data_table.table(lines, line => Figure.mix.text_of(line), @shown, data_table.Query {
    page_size: max(lines.size, 1),
  })

  <h3>"Fair towers"</h3>
  <p class="muted">
    "A row counts if it's Finished or Stopped, and has no note."
    if lines.is_empty() { " None does yet." }
  </p>
  if not lines.is_empty() {
    <data_table.Table table={@table} label="Fair towers" id="means" cards={false}>
      view cell(line, field) {
        if Figure.from_name(field) is some(figure) { {figure.text_of(line)} }
      }
    </data_table.Table>
  }
}

view Rows(rows: List<Row>) {
  live shown = Column.all.map(
    column => data_table.column(column.name, column.heading, has_data: column != :notes)
  )
  live table = data_table.table(rows, row => "{row.number}", @shown)

  <data_table.Table table={@table} label="Every tower" id="rows" cards={false}>
    view cell(row, field) {
      if Column.from_name(field) is some(column) { {column.text_of(row)} }
    }
  </data_table.Table>
  <data_table.Footer table={@table}/>
}
