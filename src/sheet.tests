import random
import ./drawing { pick }

fn random_spaces(edit rng: random.Rng) -> Text { pick(edit rng, ["", " ", "\u{a0}", " \u{3000}"]) }

// Writes the rows with spaces around their cells, other columns among them, and blank rows between.
fn cluttered(rows: [List<Text>], edit rng: random.Rng) -> Text {
  separator = pick(edit rng, [",", ";", "\t", "|"])
  other_columns = List.filled_by(rng.below(4), _ => rng.below(rows[0].size + 1))
  var text = ""
  for row in rows {
    var cells = row.map(cell => "{random_spaces(edit rng)}{cell}{random_spaces(edit rng)}")
    for at in other_columns {
      cells.insert(at, pick(edit rng, ["", "note", "Note", "unit"]))
    }

    while rng.below(3) == 0 {
      text.add("{random_spaces(edit rng)}{separator.repeat(rng.below(cells.size))}\n")
    }

    text.add("{cells.join(separator)}\n")
  }

  text
}

test "spaces, other columns and blank rows never change what's read" (seed: u64) {
  var rng = random.new(seed)
  var rows: List<List<Text>> = [["machine", "state", "reason"]]
  for at in 0..rng.below(5) {
    rows.push(["m{at}", "fault", pick(edit rng, ["", "cap jam"])])
  }

  columns = rows[0].map(name => {
    Column { name, need: if name == "reason" { :optional } else { :required } }
  })

  var found = List<List<Text>>()
  each_row(cluttered(rows, edit rng), columns, row => {
    found.push(rows[0].map(column => copy row.cell(column)))
  })

  expect found == rows[1..]
}
