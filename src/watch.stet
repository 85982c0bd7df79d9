// What an upload shows about one unit.
import ./history { Frame, History, Sequence }
import ./rule { Rule, Turn }

// How many offsets an incident keeps, and its mail shows.
const worst_count = 5

// The first and last sequence numbers of the frames that were judged together.
pub data Span { first: Sequence, last: Sequence }

// Where a unit stands, by its latest incident. It's clear if it has none, or that one is closed.
pub type Standing = clear | rogue | recovered(Span)

pub data Trip { span: Span, bad_frames: Int, worst: List<Frame> }

// `:recovery_undone` means that a late frame has spoiled the run that a recovery rested on.
pub type Finding = tripped(Trip) | recovered(Span) | recovery_undone

pub data Observation { added: Int, findings: List<Finding> }

// Adds the reported frames to the unit's history, and returns what follows from them, in order.
pub fn observe(
  edit held: History,
  rule: Rule,
  standing: Standing,
  reported: [Frame],
) -> Observation {
  latest_before = held.frames.last()?.sequence else -1
  added = held.add_all(reported)

  is_undone = standing is :recovered(run) and is_spoiled(run, rule, held.frames)
  var findings: List<Finding> = if is_undone { [:recovery_undone] } else { [] }

  // A window that ends before the frame that was already the latest isn't the unit's last M.
  first_end = held.frames.partition_point(frame => frame.sequence <= latest_before)
  for turn in rule.turns(held.frames, first_end, standing is :rogue or is_undone) {
    findings.push(finding_at(turn, rule, held.frames))
  }

  held.keep_last(rule.m)
  Observation { added, findings }
}

fn is_spoiled(run: Span, rule: Rule, frames: [Frame]) -> Bool {
  frames.any(frame => run.first <= frame.sequence <= run.last and rule.is_outside(frame))
}

fn finding_at(turn: Turn, rule: Rule, frames: [Frame]) -> Finding {
  window = frames[..turn.end].last_items(rule.m)
  span = Span { first: window[0].sequence, last: window[window.size - 1].sequence }
  if not turn.is_rogue { return :recovered(span) }

  var bad = window.filter(frame => rule.is_outside(frame))
  bad.sort_by(frame => -frame.offset_ns.abs())
  :tripped(Trip { span, bad_frames: bad.size, worst: copy bad.first_items(worst_count) })
}
