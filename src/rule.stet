// The rogue rule: when a unit trips it, and when the unit has recovered.
import json { Json }
import sql { Row }
import ./history { Frame }

pub type Tolerance = Int where 0 <= it <= history.max_exact

// A unit's last M frames are read and saved with each upload, so M needs a limit.
pub type FrameCount = Int where 1 <= it <= 1_000

pub data Rule { tolerance_ns: Tolerance, n: FrameCount, m: FrameCount }
  where n <= m, "n can't be more than m"

pub Rule is Json, Row

pub fn Rule.is_outside(self, frame: Frame) -> Bool { frame.offset_ns.abs() > @tolerance_ns }

// ## The rule in the spec's words
// Each of these is about the moment when `frames[end - 1]` was the unit's latest frame.

pub spec fn is_in_window(rule: Rule, frame: Frame) -> Bool {
  -rule.tolerance_ns <= frame.offset_ns <= rule.tolerance_ns
}

pub spec fn has_n_bad_of_last_m(rule: Rule, frames: [Frame], end: Int) -> Bool {
  0 <= end <= frames.size
    and frames[max(end - rule.m, 0)..end].count(frame => not is_in_window(rule, frame)) >= rule.n
}

pub spec fn has_m_in_window(rule: Rule, frames: [Frame], end: Int) -> Bool {
  rule.m <= end <= frames.size and every i in end - rule.m..end { is_in_window(rule, frames[i]) }
}

// A unit that's rogue at `end` recovers at `until` and no sooner, unless the frames run out there.
pub spec fn stays_rogue_until(rule: Rule, frames: [Frame], end: Int, until: Int) -> Bool {
  end <= until
    and (until == frames.size or has_m_in_window(rule, frames, until))
    and every between in end..until { not has_m_in_window(rule, frames, between) }
}

// What the held frames show is true of all that the unit has sent, whatever came before them. And
// if M are held, they show all that there is to see.
pub proof fn forgotten_frames_change_nothing(
  rule: Rule,
  forgotten: [Frame],
  held: [Frame],
  end: Int,
) {
  require 0 <= end <= held.size

  spec (all, end_in_all) = (forgotten + held, forgotten.size + end)

  claim if has_n_bad_of_last_m(rule, held, end) { has_n_bad_of_last_m(rule, all, end_in_all) }
  claim if has_m_in_window(rule, held, end) { has_m_in_window(rule, all, end_in_all) }
  claim if end >= rule.m {
    has_n_bad_of_last_m(rule, held, end) == has_n_bad_of_last_m(rule, all, end_in_all)
      and has_m_in_window(rule, held, end) == has_m_in_window(rule, all, end_in_all)
  }
}

// ## Judging frames

// A point at which a unit became rogue, or stopped being so.
pub data Turn { is_rogue: Bool, end: Size }

pub spec fn is_true_turn(turn: Turn, rule: Rule, frames: [Frame]) -> Bool {
  if turn.is_rogue {
    has_n_bad_of_last_m(rule, frames, turn.end)
  } else {
    has_m_in_window(rule, frames, turn.end)
  }
}

pub spec fn are_turns_in_order(turns: [Turn]) -> Bool {
  every j in 0..turns.size {
    every i in 0..j { turns[i].end < turns[j].end }
  }
}

pub spec fn is_rogue_after_turns(was_rogue: Bool, turns: [Turn]) -> Bool {
  if turns.size == 0 { was_rogue } else { turns[turns.size - 1].is_rogue }
}

// The same, counting only the turns up to this position among the frames.
pub spec fn is_rogue_at_position(was_rogue: Bool, turns: [Turn], end: Int) -> Bool {
  last = turns.last() else return was_rogue
  if last.end <= end {
    last.is_rogue
  } else {
    is_rogue_at_position(was_rogue, turns[..turns.size - 1], end)
  }
}

pub spec fn turns_alternate(was_rogue: Bool, turns: [Turn]) -> Bool {
  every i, turn in turns { turn.is_rogue != is_rogue_after_turns(was_rogue, turns[..i]) }
}

// Whether a unit is rogue once these are its frames. Between tripping and recovering, it stays as
// it was.
fn Rule.judge(self, frames: [Frame], end: Size, was_rogue: Bool) -> Bool {
  require end <= frames.size
  claim result
    == if was_rogue {
      not has_m_in_window(self, frames, end)
    } else {
      has_n_bad_of_last_m(self, frames, end)
    }

  claim if has_n_bad_of_last_m(self, frames, end) { result }
  claim if has_m_in_window(self, frames, end) { not result }

  window = frames[max(end - @m, 0)..end]
  bad = window.count(frame => @is_outside(frame))
  if was_rogue { bad > 0 or window.size < @m } else { bad >= @n }
}

// Judges the unit at each frame from `frames[first_end - 1]` on, so that a trip in the middle of an
// upload isn't missed.
pub fn Rule.turns(self, frames: [Frame], first_end: Size, was_rogue: Bool) -> List<Turn> {
  require first_end <= frames.size

  // A unit trips only on N bad frames of its last M, and recovers only on M good ones in a row.
  claim every turn in result { first_end <= turn.end and is_true_turn(turn, self, frames) }

  // Trips and recoveries take turns, so one spell of bad frames is one incident.
  claim turns_alternate(was_rogue, result)

  // The turns come in order, and no frame has two.
  claim are_turns_in_order(result)

  // No trip or recovery is missed or put off, wherever it falls among the frames.
  claim every end in first_end..=frames.size {
    if has_n_bad_of_last_m(self, frames, end) { is_rogue_at_position(was_rogue, result, end) }
  }

  claim every end in first_end..=frames.size {
    if has_m_in_window(self, frames, end) { not is_rogue_at_position(was_rogue, result, end) }
  }

  // A trip lasts until the next turn, which is the first recovery after it.
  claim every i, turn in result {
    if turn.is_rogue {
      stays_rogue_until(self, frames, turn.end, result.get(i + 1)?.end else frames.size)
    }
  }

  // A unit that's jamming its tree now is never left alone, and a healthy one isn't left accused.
  claim if has_n_bad_of_last_m(self, frames, frames.size) {
    is_rogue_after_turns(was_rogue, result)
  }

  claim if has_m_in_window(self, frames, frames.size) {
    not is_rogue_after_turns(was_rogue, result)
  }

  // A unit that has always kept to its window is never blamed.
  claim if frames.all(frame => is_in_window(self, frame)) { not result.any(turn => turn.is_rogue) }

  var turns = List<Turn>(), is_rogue = was_rogue
  for end in first_end..frames.size + 1 {
    if @judge(frames, end, is_rogue) != is_rogue {
      is_rogue = not is_rogue
      turns.push(Turn { is_rogue, end })
    }
  }

  turns
}
