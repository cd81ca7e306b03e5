// What the fair towers come to, for each mix of salt, size and solution.
import fields
import ./garden { Notes }
import ./minerals { Mineral }
import ./results { Row }
import ./sizes { GrainSize }
import ./solutions { Solution }
import ./towers { Tenths, rounded }

pub data Mix { mineral: Mineral, size: GrainSize, solution: Solution }

// `numbers` are those of the rows that count, and `height` and `time` are their means.
pub data Line { mix: Mix, numbers: List<Int>, height: Tenths, time: Tenths }

pub Line is fields.Fields

fn mix_of(row: Row) -> Mix {
  Mix { mineral: row.mineral, size: row.size, solution: row.solution }
}

fn is_fair(row: Row) -> Bool {
  claim result
    == ((row.state == :finished or row.state == :stopped)
      and not (row.notes.is_pricked
        or row.notes.is_pinched
        or row.notes.is_joined
        or row.notes.is_stirred))

  row.state is :finished | :stopped and row.notes == Notes {}
}

// A line for each mix that has fair towers, in the order that the panel offers them.
pub fn lines(rows: [Row]) -> List<Line> {
  claim every line in result {
    line.sums_up(rows.filter(row => is_fair(row) and mix_of(row) == line.mix))
  }

  claim every row in rows {
    if is_fair(row) { result.count(line => line.mix == mix_of(row)) == 1 }
  }

  var mixes = List<Mix>()
  for done, row in rows {
    invariant every seen in rows[..done] {
      if is_fair(seen) { mixes.count(mix => mix == mix_of(seen)) == 1 }
    }

    invariant every mix in mixes { mixes.count(other => other == mix) == 1 }

    if is_fair(row) and not mixes.has(mix_of(row)) { mixes.push(mix_of(row)) }
  }

  mixes.sort_by(mix => (Int(mix.mineral), Int(mix.size), Int(mix.solution)))
  mixes.map(mix => Line.of(mix, rows.filter(row => is_fair(row) and mix_of(row) == mix)))
}

fn Line.of(mix: Mix, counted: [Row]) -> Line {
  require not counted.is_empty()
  claim result.mix == mix and result.sums_up(counted)

  Line {
    mix,
    numbers: counted.map(row => row.number),
    height: Tenths.units(rounded(counted.sum(row => row.height) * 10, counted.size)),
    time: Tenths.units(rounded(counted.sum(row => row.time.units), counted.size)),
  }
}

// Whether a line lists just these rows, and its means are theirs to the nearest tenth.
spec fn Line.sums_up(self, counted: [Row]) -> Bool {
  count = counted.size
  @numbers == counted.map(row => row.number)
    and -count < (@height.units * count - counted.sum(row => row.height) * 10) * 2 <= count
    and -count < (@time.units * count - counted.sum(row => row.time.units)) * 2 <= count
}

// The numbers of the rows that count, as in "1–3, 7, 9, 10".
pub fn Line.listing(self) -> Text {
  var parts = List<Text>(), start = 0
  for nth, number in @numbers {
    if @numbers.get(nth + 1) == number + 1 { continue }
    if nth - start >= 2 {
      parts.push("{@numbers[start]}–{number}")
    } else {
      for lone in @numbers[start..=nth] { parts.push("{lone}") }
    }

    start = nth + 1
  }

  parts.join(", ")
}
