// Reads a capital letter off a picture, for the tests of what's painted.

// A to Z in a bold serif, six to a line.
const sheet: [u8] = embed "capitals.txt"
const sheet_lines: List<Text> = sheet.utf8_lossy().lines().map(line => "{line}")
const rows = 13
const columns = 15

fn is_drawn(letter: Int, row: Int, column: Int) -> Bool {
  if not (0 <= row < rows and 0 <= column < columns) { return false }
  sheet_lines[letter / 6 * (rows + 1) + row][letter % 6 * (columns + 1) + column] == '#'
}

// A letter rocks on the milk, so a dot that's only one place out counts for little.
fn misfit(letter: Int, row: Int, column: Int, is_seen: Bool) -> Int {
  if is_drawn(letter, row, column) == is_seen { return 0 }
  beside = [(-1, 0), (1, 0), (0, -1), (0, 1)]
  if beside.any(((down, across)) => is_drawn(letter, row + down, column + across) == is_seen) {
    1
  } else {
    4
  }
}

// The capital that's most like this ink, or "?" if none is close. `is_ink` is asked about places
// across and down from the middle of a letter that's 74 units in size.
pub fn capital(is_ink: fn(F64, F64) -> Bool) -> Text {
  var misfits = List.filled(26, 0), inked = 0
  for row in 0..rows {
    for column in 0..columns {
      is_seen = is_ink(F64(column - 7) * 4.5, F64(row - 5) * 4.6 + 0.5)
      if is_seen { inked += 1 }
      for letter in 0..26 { misfits[letter] += misfit(letter, row, column, is_seen) }
    }
  }

  best = List.filled_by(26, i => i).min_by(i => misfits[i]) else panic("there are 26 letters")
  if inked < 20 or misfits[best] > 45 { "?" } else { "{Char(u8('A' + best))}" }
}

test "a blank or a blot isn't read as a letter" {
  expect capital((_, _) => false) == "?" and capital((_, _) => true) == "?"
}
