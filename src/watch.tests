import random

const two_of_three = Rule { tolerance_ns: 100, n: 2, m: 3 }

type Unit {
  held: History = History(),
  standing: Standing = :clear,
  reported: Set<Sequence> = Set(),
  worst: List<List<Frame>> = [],  // of each incident
}

fn Unit.upload(edit self, rule: Rule, frames: [Frame]) -> List<Finding> {
  numbers = Set.of(frames.map(frame => frame.sequence))
  seen = observe(edit @held, rule, @standing, frames, numbers.difference(@reported))
  @reported.add_all(numbers)
  if @worst.pop() is some(saved) { @worst.push(worst_of(saved + seen.bad_while_open)) }
  for finding in seen.findings {
    if finding is :tripped(trip) { @worst.push(trip.worst) }
    @standing = match finding {
      :tripped(_) | :recovery_undone => :rogue
      :recovered(recovery) => :recovered(recovery.run)
    }
  }

  seen.findings
}

fn bad(sequence: Sequence) -> Frame { Frame { sequence, offset_ns: 500 } }
fn good(sequence: Sequence) -> Frame { Frame { sequence, offset_ns: 0 } }

test "bad frames that arrive together don't trip the rule if they were sent far apart" {
  var unit = Unit {}
  expect unit.upload(two_of_three, [good(2), good(3), good(4)]) == []
  expect unit.upload(two_of_three, [bad(5)]) == []
  expect unit.upload(two_of_three, [bad(1)]) == []
}

test "a late frame counts if it's among the last M" {
  var unit = Unit {}
  expect unit.upload(two_of_three, [good(1), good(3), bad(4)]) == []
  expect unit.upload(two_of_three, [bad(2)])
    == [:tripped(Trip { span: Span { first: 2, last: 4 }, bad_frames: 2, worst: [bad(2), bad(4)] })]
}

test "a late bad frame undoes the recovery that it interrupts, and doesn't trip again" {
  var unit = Unit {}
  expect unit.upload(two_of_three, [bad(1), bad(2), good(3), good(6), good(7)]).size == 2
  expect unit.upload(two_of_three, [bad(4), bad(5)]) == [:recovery_undone]
  expect unit.upload(two_of_three, [good(8)])
    == [:recovered(Recovery { run: Span { first: 6, last: 8 }, numbers: [6, 7, 8] })]
}

test "after M is raised, old frames that are sent again don't stand in for forgotten ones" {
  var unit = Unit {}
  frames = [bad(1), good(2), good(3), good(4), good(5), good(6), bad(7)]
  expect unit.upload(two_of_three, frames) == []
  expect unit.upload(Rule { ..two_of_three, m: 5 }, [bad(1)]) == []
}

test "a trip keeps the five worst offsets, early or late" {
  offsets: List<history.Offset> = [101, -900, 0, 300, -200, 800, 400]
  frames = List.filled_by(7, i => Frame { sequence: i, offset_ns: offsets[i] })
  var unit = Unit {}
  expect unit.upload(Rule { tolerance_ns: 100, n: 6, m: 9 }, frames) is [:tripped(trip)]
    and trip.bad_frames == 6
    and trip.worst.map(frame => frame.offset_ns) == [-900, 800, 400, 300, -200]
}

test "a late bad frame counts toward the worst only from the one that undoes the recovery" {
  var unit = Unit {}
  _ = unit.upload(two_of_three, [bad(1), bad(2), good(10), good(20), good(30), bad(40)])
  _ = unit.upload(two_of_three, [bad(35), bad(25), bad(5)])
  expect unit.worst == [[bad(1), bad(2), bad(25), bad(35)]]

  unit = Unit {}
  _ = unit.upload(two_of_three, [bad(1), bad(2), good(10), good(20), good(30)])
  _ = unit.upload(two_of_three, [bad(15), bad(5)])
  expect unit.worst == [[bad(1), bad(2), bad(15)]]
}

// ## Against a model
// It forgets nothing, and has for each sequence number whether that frame was bad.

type Small = Int where 1 <= it <= 5

fn last_through(is_bad: Map<Int, Bool>, last: Int, count: Int) -> List<Bool> {
  sequences = is_bad.keys().filter(sequence => sequence <= last).sorted()
  sequences.last_items(count).map(sequence => is_bad.get(sequence) == true)
}

test "in any order of arrival, findings agree with all of the frames that were ever reported" (
  a: Small,
  b: Small,
  seed: u32,
) {
  (n, m) = (min(a, b), max(a, b))
  var rng = random.new(seed), unit = Unit {}, is_bad = Map<Int, Bool>(), is_rogue = false
  for round in 0..60 {
    // Each upload's numbers overlap those of the ones before, so there are gaps, repeats and late
    // frames.
    frames = List.filled_by(rng.below(5), _ => {
      sequence = 2 * round + rng.below(12)
      if rng.below(3) == 0 { bad(sequence) } else { good(sequence) }
    })

    for frame in frames {
      _ = is_bad.get_or_insert(frame.sequence, frame.offset_ns > 100)
    }

    for finding in unit.upload(Rule { tolerance_ns: 100, n, m }, frames) {
      match finding {
        :tripped(trip) => {
          expect not is_rogue
          expect n <= trip.bad_frames == last_through(is_bad, trip.span.last, m).count(it => it)
        }
        :recovered(recovery) =>
          expect is_rogue and last_through(is_bad, recovery.run.last, m) == List.filled(m, false)
        :recovery_undone => expect not is_rogue
      }

      is_rogue = not is_rogue
    }

    // Staff may close the incident now, so its run has to be clean, whenever its frames came.
    if unit.standing is :recovered(run) {
      expect not is_bad.any((sequence, was_bad) => was_bad and run.first <= sequence <= run.last)
    }

    latest = last_through(is_bad, Int.max_value(), m)
    if latest.count(it => it) >= n { expect is_rogue }
    if latest == List.filled(m, false) { expect not is_rogue }
  }
}

// A trip only has the worst frames of its own upload, so those are compared by incident.
fn without_worst(finding: Finding) -> Finding {
  if finding is :tripped(trip) { :tripped(Trip { ..trip, worst: [] }) } else { finding }
}

test "frames that arrive in order give the same findings however they're split into uploads" (
  a: Small,
  b: Small,
  uploads: List<List<Bool>>,
) {
  rule = Rule { tolerance_ns: 100, n: min(a, b), m: max(a, b) }
  var in_parts = Unit {}, at_once = Unit {}, frames = List<Frame>(), findings = List<Finding>()
  for upload in uploads {
    start = frames.size
    for is_bad in upload {
      frames.push(if is_bad { bad(frames.size) } else { good(frames.size) })
    }

    findings += in_parts.upload(rule, frames[start..])
  }

  expect at_once.upload(rule, frames.reversed()).map(without_worst) == findings.map(without_worst)
  expect at_once.worst == in_parts.worst
}

test "under changing rules, a recovered unit is judged as if its incident had been closed" (
  seed: u32,
) {
  var rng = random.new(seed), left_open = Unit {}, closed = Unit {}, sent = List<Frame>()
  for _ in 0..60 {
    m = 1 + rng.below(4)
    rule = Rule { tolerance_ns: 100 * rng.below(4), n: 1 + rng.below(m), m }

    // No frame is late, but some are sent again.
    first = max(sent.size - rng.below(3), 0)
    for _ in 0..rng.below(4) {
      sent.push(Frame { sequence: sent.size, offset_ns: 100 * rng.below(4) })
    }

    expect left_open.upload(rule, sent[first..]) == closed.upload(rule, sent[first..])
    if closed.standing is :recovered(_) { closed.standing = :clear }
  }
}
