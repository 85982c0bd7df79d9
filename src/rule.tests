const two_of_three = Rule { tolerance_ns: 100, n: 2, m: 3 }

// Reads "x" as a bad frame and "." as a good one, and draws a trip as "T" and a recovery as "R".
fn turns_of(picture: Str, was_rogue: Bool = false) -> Text {
  frames = List.filled_by(picture.size, i => {
    Frame { sequence: i, offset_ns: if picture[i] == 'x' { 101 } else { 100 } }
  })

  var drawn = List.filled(picture.size, u8(' '))
  for turn in two_of_three.turns(frames, 0, was_rogue) {
    drawn[turn.end - 1] = if turn.is_rogue { 'T' } else { 'R' }
  }

  drawn.utf8_lossy()
}

expect turns_of("") == ""
expect turns_of("xx") == " T"
expect turns_of("x..x..x") == "       "
expect turns_of("x.x..x...xx") == "  T     R T"
expect turns_of("...", was_rogue: true) == "  R"

test "an offset of exactly the tolerance is in the window, early or late" {
  sign = each(-1, 1)
  expect not two_of_three.is_outside(Frame { sequence: 0, offset_ns: 100 * sign })
  expect two_of_three.is_outside(Frame { sequence: 0, offset_ns: 101 * sign })
}
