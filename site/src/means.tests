import ./towers { State }

fn copper(number: Int, height: Int, time: Tenths, state: State = :finished) -> Row {
  Row {
    number,
    mineral: :copper,
    size: :medium,
    measures: 70,
    solution: :normal,
    height,
    time,
    state,
  }
}

fn figures(rows: [Row]) -> List<Text> {
  lines(rows).map(line => "{line.numbers.size} at {line.height} in {line.time}: {line.listing()}")
}

test "a line has the means of the fair towers, and loses one that's pricked" {
  var rows: List<Row> = [
    copper(1, 44, 50.0),
    copper(2, 47, 52.4),
    copper(3, 51, 56.2),
    Row { ..copper(4, 60, 70.0), notes: Notes { is_pricked: true } },
    copper(5, 20, 10.0, :growing),
  ]
  expect figures(rows) == ["3 at 47.3 in 52.9: 1–3"]

  rows[2].notes.is_pricked = true
  expect figures(rows) == ["2 at 45.5 in 51.2: 1, 2"]
}

test "only a finished or a stopped tower with no note counts" (state: State, notes: Notes) {
  counts = (state == :finished or state == :stopped) and notes == Notes {}
  expect lines([Row { ..copper(1, 44, 50.0, state), notes }]).size == Int(counts)
}

test "each mix has its own line, in the panel's order, whatever order they were grown in" {
  rows: List<Row> = [
    Row { ..copper(1, 10, 1.0), mineral: :nickel },
    Row { ..copper(2, 20, 2.0), size: :large },
    copper(3, 30, 3.0),
    Row { ..copper(4, 40, 4.0), solution: :weak },
    Row { ..copper(5, 50, 5.0), size: :by_chance, measures: 52 },
    Row { ..copper(6, 61, 6.0), size: :by_chance, measures: 109 },
    copper(7, 70, 7.0, :stopped),
  ]
  expect figures(rows) == [
    "2 at 55.5 in 5.5: 5, 6", "1 at 40.0 in 4.0: 4", "2 at 50.0 in 5.0: 3, 7",
    "1 at 20.0 in 2.0: 2", "1 at 10.0 in 1.0: 1",
  ]
}

test "a mean's half rounds up, and runs of three or more rows are shortened" {
  rows = [copper(1, 45, 50.0), copper(3, 45, 50.1), copper(4, 45, 50.0), copper(9, 46, 50.1)]
  expect figures(rows) == ["4 at 45.3 in 50.1: 1, 3, 4, 9"]
  expect figures([1, 2, 3, 5, 7, 8, 9, 10].map(number => copper(number, 0, 0)))
    == ["8 at 0.0 in 0.0: 1–3, 5, 7–10"]
}

expect lines([]).is_empty()
