// What an upload shows about one unit. specs/watch.stet defines the words that the claims use.
part specs/watch, proofs/watch

import ./history { Frame, History, Sequence }
import ./rule {
  Rule, Turn, are_turns_in_order, has_m_in_window, has_n_bad_of_last_m, is_in_window,
  is_rogue_after_turns, is_rogue_at_position, is_true_turn, stays_rogue_until, turns_alternate,
}

// How many offsets an incident keeps, and its mail shows.
const worst_count = 5

// The first and last sequence numbers of the frames that were judged together.
pub data Span { first: Sequence, last: Sequence }

pub fn Span.covers(self, frame: Frame) -> Bool { @first <= frame.sequence <= @last }

// Where a unit stands, by its latest incident. It's clear if it has none, or that one is closed.
pub type Standing = clear | rogue | recovered(Span)

// `worst` is drawn from the span, and from the upload's later frames as far as the next recovery.
pub data Trip { span: Span, bad_frames: Int, worst: List<Frame> }

// `numbers` are those of the run's M frames.
pub data Recovery { run: Span, numbers: List<Sequence> }

// `:recovery_undone` means that a late frame has spoiled the run that a recovery rested on.
pub type Finding = tripped(Trip) | recovered(Recovery) | recovery_undone

// `bad_while_open` has the new bad frames that count toward the incident which the unit already
// had.
pub data Observation { added: Int, findings: List<Finding>, bad_while_open: List<Frame> }

// One of an upload's trips, and the recovery that ends it if the upload has that too.
pub data Spell { trip: Trip, recovery: Recovery? }

// ## Judging an upload

// Adds the reported frames to the unit's history, and returns what follows from them, in order.
//
// A recovery outlasts the frames of its run, so the history can't always tell a new frame there
// from a repeat. `gaps` has the numbers in that run which this upload is the first to report.
pub fn observe(
  edit held: History,
  rule: Rule,
  standing: Standing,
  reported: [Frame],
  gaps: Set<Sequence>,
) -> Observation {
  spec all = (old held).with_added(reported)
  spec frames = all.frames
  spec latest = (old held).frames.last()?.sequence else -1
  spec firsts = History().with_added(reported).frames

  // Each trip and recovery is true of the window that it records, and that window was the unit's
  // last M: it doesn't end before the frame that was already the latest.
  claim every finding in result.findings {
    if finding is :tripped(trip) {
      trip.span.last >= latest
        and any end in 1..=frames.size { is_trip_at(trip, rule, frames, end) }
    }
  }

  claim every finding in result.findings {
    if finding is :recovered(recovery) {
      recovery.run.last >= latest
        and any end in 1..=frames.size { is_recovery_at(recovery, rule, frames, end) }
    }
  }

  // Every such window is judged, so no trip or recovery is missed or put off.
  claim every i, frame in frames {
    if frame.sequence >= latest and has_n_bad_of_last_m(rule, frames, i + 1) {
      is_rogue_at_sequence(standing, result.findings, frame.sequence)
    }
  }

  claim every i, frame in frames {
    if frame.sequence >= latest and has_m_in_window(rule, frames, i + 1) {
      not is_rogue_at_sequence(standing, result.findings, frame.sequence)
    }
  }

  // A recovery is undone exactly when the upload has a new bad frame in its run, however late.
  claim result.findings.has(:recovery_undone) == any frame in reported {
    is_new_bad(frame, reported, rule, old held, standing, gaps) and is_in_run(standing, frame)
  }

  // The incident that the unit had is given each new bad frame that comes while it's open, and no
  // other.
  claim every frame: Frame {
    result.bad_while_open.has(frame)
      == (is_new_bad(frame, reported, rule, old held, standing, gaps)
        and (standing is :rogue or any undoing in reported {
          is_new_bad(undoing, reported, rule, old held, standing, gaps)
            and is_in_run(standing, undoing)
            and undoing.sequence <= frame.sequence
        })
        and precedes_any_recovery(frame, result.findings))
  }

  // No relapse goes unreported, however the rule has changed: frames from after a recovery can only
  // make the unit rogue by a new trip.
  claim if standing is :recovered(run)
      and reported.all(frame => frame.sequence > run.last)
      and is_rogue_after(standing, result.findings) {
    result.findings.last() is some(:tripped(_))
  }

  // Findings come in order. Only a unit with an open incident recovers, and no such unit gets
  // another.
  claim are_in_order(result.findings)
  claim findings_alternate(standing, result.findings)

  // The last M frames are kept for the next upload, and the unit is left as they say.
  claim held.frames == frames.last_items(rule.m)
  claim held.forgotten_through == history.forgotten_after(all, rule.m)
  claim if has_n_bad_of_last_m(rule, held.frames, held.frames.size) {
    is_rogue_after(standing, result.findings)
  }

  claim if has_m_in_window(rule, held.frames, held.frames.size) {
    not is_rogue_after(standing, result.findings)
  }

  // A frame that's too old to be held is only added if it undoes a recovery.
  claim result.added
    == frames.size
      - (old held).frames.size
      + firsts
        .filter(frame => is_new_bad(frame, reported, rule, old held, standing, gaps))
        .count(frame => frame.sequence <= (all.forgotten_through else -1))

  // Unless M has been raised, no window that's judged is cut short by forgetting.
  claim if holds_last_m(old held, rule) {
    holds_last_m(held, rule) and every i, frame in frames {
      frame.sequence < latest or all.forgotten_through is none or i + 1 >= rule.m
    }
  }

  // A unit that has kept to its window is never blamed, nor its recovery taken away.
  claim if (old held.frames + reported).all(frame => is_in_window(rule, frame)) {
    result.findings.all(finding => finding is :recovered(_))
  }

  latest_before = held.frames.last()?.sequence else -1
  new_bad = new_bad_frames(held, rule, standing, reported, gaps)
  added = held.add_all(reported) + new_bad.count(frame => held.is_too_old(frame))

  is_undone = standing is :recovered(run) and new_bad.any(frame => run.covers(frame))
  var findings: List<Finding> = if is_undone { [:recovery_undone] } else { [] }

  // A window that ends before the frame that was already the latest isn't the unit's last M.
  first_end = held.frames.partition_point(frame => frame.sequence <= latest_before)
  turns = rule.turns(held.frames, first_end, standing is :rogue or is_undone)
  for at, turn in turns {
    invariant are_findings_of(findings, is_undone, turns[..at], rule, frames)

    until = turns.get(at + 1)?.end else held.frames.size
    findings.push(finding_at(turn, until, rule, held.frames))
  }

  prove is_ascending(frames)
  prove every i, frame in frames { (frame.sequence >= latest) == (i + 1 >= first_end) }
  proof findings_follow_turns(standing, findings, is_undone, turns, rule, frames)
  proof rogue_at_agrees(standing, findings, is_undone, turns, rule, frames)
  proof frames_only_move_up((old held).frames, frames)
  held.keep_last(rule.m)
  bad_while_open = while_open(new_bad, standing, findings)
  Observation { added, findings, bad_while_open }
}

// The bad frames that an upload adds, in order. One that was already held has passed, even if the
// tolerance is now tighter.
fn new_bad_frames(
  held: History,
  rule: Rule,
  standing: Standing,
  reported: [Frame],
  gaps: Set<Sequence>,
) -> List<Frame> {
  claim is_ascending(result)
  claim every frame: Frame {
    result.has(frame) == is_new_bad(frame, reported, rule, held, standing, gaps)
  }

  claim result == History()
    .with_added(reported).frames
    .filter(frame => is_new_bad(frame, reported, rule, held, standing, gaps))

  History().with_added(reported).frames.filter(frame => {
    rule.is_outside(frame)
      and if held.is_too_old(frame) {
        standing is :recovered(run) and run.covers(frame) and gaps.has(frame.sequence)
      } else {
        not held.has_number_of(frame)
      }
  })
}

// Those of the new bad frames that come while the unit's incident is open: from the start, or from
// the one that undoes its recovery, until it next recovers.
fn while_open(new_bad: [Frame], standing: Standing, findings: [Finding]) -> List<Frame> {
  proved require is_ascending(new_bad), are_in_order(findings)
  claim every frame: Frame {
    result.has(frame)
      == (new_bad.has(frame)
        and (standing is :rogue or any undoing in new_bad {
          is_in_run(standing, undoing) and undoing.sequence <= frame.sequence
        })
        and precedes_any_recovery(frame, findings))
  }

  first = match standing {
    :clear => return []
    :rogue => 0
    :recovered(run) => new_bad.first_where(frame => run.covers(frame))?.sequence else return []
  }

  last = match findings.first_where(finding => finding is :recovered(_)) {
    some(:recovered(recovery)) => recovery.run.last
    else => history.max_exact
  }

  new_bad.filter(frame => first <= frame.sequence <= last)
}

// `until` is the end of the next turn, or of the frames.
fn finding_at(turn: Turn, until: Size, rule: Rule, frames: [Frame]) -> Finding {
  claim if is_true_turn(turn, rule, frames)
      and (not turn.is_rogue or stays_rogue_until(rule, frames, turn.end, until)) {
    is_finding_of(result, turn, rule, frames)
  }

  start = max(turn.end - rule.m, 0)
  window = frames[start..turn.end]
  span = Span { first: window[0].sequence, last: window[window.size - 1].sequence }
  if not turn.is_rogue {
    return :recovered(Recovery { run: span, numbers: window.map(frame => frame.sequence) })
  }

  bad_frames = window.count(frame => rule.is_outside(frame))
  worst = worst_of(frames[start..until].filter(frame => rule.is_outside(frame)))
  :tripped(Trip { span, bad_frames, worst })
}

pub fn worst_of(take bad: List<Frame>) -> List<Frame> {
  claim are_worst_of(result, old bad)

  bad.sort_by(frame => (-frame.offset_ns.abs(), frame.sequence))
  copy bad.first_items(worst_count)
}

// ## New incidents

pub fn spells_of(findings: [Finding]) -> List<Spell> {
  claim are_spells_of(result, findings)
  claim result.size == findings.count(finding => finding is :tripped(_))

  var spells = List<Spell>()
  for at, finding in findings {
    :tripped(trip) = finding else continue
    recovery: Recovery? = if findings.get(at + 1) is some(:recovered(next)) { next } else { none }
    spells.push(Spell { trip, recovery })
  }

  spells
}
