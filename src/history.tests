fn frames_at(sequences: [Sequence]) -> List<Frame> {
  sequences.map(sequence => Frame { sequence, offset_ns: 0 })
}

test "frames are held by sequence number, and a repeat keeps its first offset" {
  var held = History()
  expect held.add_all(frames_at([7, 3, 9, 3])) == 3
  expect held.add_all([Frame { sequence: 7, offset_ns: 500 }] + frames_at([5])) == 1
  expect held.frames == frames_at([3, 5, 7, 9])
}

test "a frame from before those that were forgotten is ignored" {
  var held = History()
  _ = held.add_all(frames_at([2, 4, 6, 8]))
  held.keep_last(2)
  expect held.add_all(frames_at([1, 2, 3, 4, 5])) == 1
  expect held.frames == frames_at([5, 6, 8])
}

test "the last frames don't depend on the order of arrival" (arrivals: List<u8>, count: u8) {
  var held = History()
  for sequence in arrivals {
    _ = held.add_all(frames_at([sequence]))
    held.keep_last(count % 8)
  }

  in_order = Set.of(arrivals).keys().sorted().map(sequence => Sequence(sequence))
  expect held.frames == frames_at(in_order.last_items(count % 8))
}

test "of two frames with one number in an upload, the first stands" {
  var held = History()
  first = Frame { sequence: 4, offset_ns: 500 }
  expect held.add_all(frames_at([9]) + [first] + frames_at([4, 2])) == 3
  expect held.frames == frames_at([2]) + [first] + frames_at([9])
}

test "a saved history isn't read if it holds a frame that it has forgotten" {
  saved: Str = `{"frames":[{"sequence":5,"offset_ns":0}],"forgotten_through":4}`
  expect json.try_decode<History>(saved) is not none
  expect json.try_decode<History>(saved.replace("4", "5")) is none
}
