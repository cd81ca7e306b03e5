// The results as text, which is the same in the table and in the download.
import csv
import ./garden { Notes }
import ./results { Row }

// Each is named for the field of a Row that it shows.
pub table Column | heading: Str {
  number         | "Tower"
  mineral        | "Salt"
  size           | "Size"
  measures       | "Measures"
  solution       | "Solution"
  height         | "Height (mm)"
  time           | "Time (s)"
  state          | "State"
  notes          | "Notes"
}

pub fn Column.text_of(self, row: Row) -> Text {
  match self {
    :number => "{row.number}"
    :mineral => row.mineral.label
    :size => row.size.label
    :measures => "{row.measures}"
    :solution => row.solution.label
    :height => "{row.height}"
    :time => "{row.time}"
    :state => row.state.label
    :notes => words_for(row.notes)
  }
}

fn words_for(notes: Notes) -> Text {
  var words = List<Text>()
  if notes.is_pricked { words.push("Pricked") }
  if notes.is_pinched { words.push("Pinched") }
  if notes.is_joined { words.push("Joined") }
  if notes.is_stirred { words.push("Stirred") }
  words.join(" ")
}

pub fn as_csv(rows: [Row]) -> Text {
  var out = csv.Writer.for_people(',')
  out.write_row(Column.all.map(column => "{column.heading}"))
  for row in rows { out.write_row(Column.all.map(column => column.text_of(row))) }
  out.take_text()
}
