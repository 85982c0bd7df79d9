const two_of_three = Rule { tolerance_ns: 100, n: 2, m: 3 }

// Reads "x" as a bad frame and "." as a good one, and marks each trip "T" and each recovery "R".
fn marks(picture: Str, was_rogue: Bool = false) -> Text {
  frames = List.filled_by(picture.size, i => {
    Frame { sequence: i, offset_ns: if picture[i] == 'x' { 101 } else { 100 } }
  })

  var marked = List.filled(picture.size, u8(' '))
  for turn in two_of_three.turns(frames, 0, was_rogue) {
    marked[turn.end - 1] = if turn.is_rogue { 'T' } else { 'R' }
  }

  marked.utf8_lossy()
}

expect marks("") == ""
expect marks("xx") == " T"
expect marks("x..x..x") == "       "
expect marks("x.x..x...xx") == "  T     R T"
expect marks("...", was_rogue: true) == "  R"

test "an offset of exactly the tolerance is in the window, early or late" {
  sign = each(-1, 1)
  expect not two_of_three.is_outside(Frame { sequence: 0, offset_ns: 100 * sign })
  expect two_of_three.is_outside(Frame { sequence: 0, offset_ns: 101 * sign })
}
