const headings = "Tower,Salt,Size,Measures,Solution,Height (mm),Time (s),State,Notes\r\n"

test "the download has the headings, and then every row" {
  first = Row {
    number: 1,
    mineral: :copper,
    size: :medium,
    measures: 70,
    solution: :normal,
    height: 46,
    time: 58.3,
    state: :finished,
  }

  second = Row {
    number: 1000,
    mineral: :iron,
    size: :by_chance,
    measures: 93,
    solution: :weak,
    time: 1200,
    state: :poured_away,
    notes: Notes { is_pricked: true, is_pinched: true, is_joined: true, is_stirred: true },
  }

  expect as_csv([]) == headings
  expect as_csv([first, second])
    == headings
      + "1,Copper,Medium,70,Normal,46,58.3,Finished,\r\n"
      + "1000,Iron,Any,93,Weak,0,1200.0,Poured away,Pricked Pinched Joined Stirred\r\n"
}

expect words_for(Notes { is_joined: true }) == "Joined"
expect words_for(Notes { is_pricked: true, is_pinched: true }) == "Pricked Pinched"
