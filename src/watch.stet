// What an upload shows about one unit. specs/watch.stet defines the words that the claims use.
part specs/watch, proofs/watch

import ./history { Frame, History, Sequence }
import ./rule {
  Rule, Turn, are_turns_in_order, has_m_in_window, has_n_bad_of_last_m, is_in_window,
  is_rogue_after_turns, is_rogue_at_position, is_true_turn, stays_rogue_until, turns_alternate,
}

// How many offsets an incident keeps, and its mail shows.
const worst_count = 5

// The first and last sequence numbers of the frames that were judged together.
pub data Span { first: Sequence, last: Sequence }

pub fn Span.covers(self, frame: Frame) -> Bool { @first <= frame.sequence <= @last }

// Where a unit stands, by its latest incident. It's clear if it has none, or that one is closed.
pub type Standing = clear | rogue | recovered(Span)

// `worst` is drawn from the span, and from the upload's later frames as far as the next recovery.
pub data Trip { span: Span, bad_frames: Int, worst: List<Frame> }

// `numbers` are those of the run's M frames.
pub data Recovery { run: Span, numbers: List<Sequence> }

// `:recovery_undone` means that a late frame has spoiled the run that a recovery rested on.
pub type Finding = tripped(Trip) | recovered(Recovery) | recovery_undone

// `bad_while_open` has the new bad frames that count toward the incident which the unit already
// had.
pub data Observation { added: Int, findings: List<Finding>, bad_while_open: List<Frame> }

// One of an upload's trips, and the recovery that ends it if the upload has that too.
pub data Spell { trip: Trip, recovery: Recovery? }

// ## Judging an upload

// Adds the reported frames to the unit's history, and returns what follows from them, in order.
//
// A recovery outlasts the frames of its run, so the history can't always tell a new frame there
// from a repeat. `gaps` has the numbers in that run which this upload is the first to report.
pub fn observe(
  edit held: History,
  rule: Rule,
  standing: Standing,
  reported: [Frame],
  gaps: Set<Sequence>,
) -> Observation {
  spec all = (old held).with_added(reported)
  spec frames = all.frames
  spec latest = (old held).frames.last()?.sequence else -1
  spec firsts = History().with_added(reported).frames
  spec added_late = count_added_late(firsts, reported, rule, old held, standing, gaps)

  // The first four claims carry the rules of SPEC.md, with `frames` in order of sequence number.
  // A unit is declared rogue only when N of its last M frames were bad.
  claim are_trips_true(result.findings, rule, frames, latest)

  // Its incident recovers, and so can be closed, only after M in-window frames in a row.
  claim are_recoveries_true(result.findings, rule, frames, latest)

  // It has one incident for each spell of bad frames, and a later trip opens a new one.
  claim findings_alternate(standing, result.findings)
  claim is_relapse_a_trip(standing, result.findings, reported)

  // The rest are finer points. Nothing is missed or put off, and no healthy unit is blamed.
  claim are_in_order(result.findings)
  claim misses_no_trip(standing, result.findings, rule, frames, latest)
  claim misses_no_recovery(standing, result.findings, rule, frames, latest)
  claim is_left_as_frames_say(standing, result.findings, rule, held.frames)
  claim blames_no_healthy_unit(result.findings, rule, old held.frames + reported)

  // Each new frame counts where it should, however late it is.
  claim result.findings.has(:recovery_undone)
    == spoils_run(reported, rule, old held, standing, gaps)
  claim has_right_bad_while_open(result, reported, rule, old held, standing, gaps)
  claim result.added == frames.size - (old held).frames.size + added_late

  // The last M frames are kept, which is enough to judge the next upload.
  claim held.frames == frames.last_items(rule.m)
  claim held.forgotten_through == history.forgotten_after(all, rule.m)
  claim if holds_last_m(old held, rule) {
    holds_last_m(held, rule) and are_windows_whole(all, rule, latest)
  }

  latest_before = held.frames.last()?.sequence else -1
  new_bad = new_bad_frames(held, rule, standing, reported, gaps)
  added = held.add_all(reported) + new_bad.count(frame => held.is_too_old(frame))

  is_undone = standing is :recovered(run) and new_bad.any(frame => run.covers(frame))
  var findings: List<Finding> = if is_undone { [:recovery_undone] } else { [] }

  // A window that ends before the frame that was already the latest isn't the unit's last M.
  first_end = held.frames.partition_point(frame => frame.sequence <= latest_before)
  turns = rule.turns(held.frames, first_end, standing is :rogue or is_undone)
  for at, turn in turns {
    invariant are_findings_of(findings, is_undone, turns[..at], rule, frames)

    until = turns.get(at + 1)?.end else held.frames.size
    findings.push(finding_at(turn, until, rule, held.frames))
  }

  prove is_ascending(frames)
  prove every i, frame in frames { (frame.sequence >= latest) == (i + 1 >= first_end) }
  proof findings_follow_turns(standing, findings, is_undone, turns, rule, frames)
  proof rogue_at_agrees(standing, findings, is_undone, turns, rule, frames)
  proof frames_only_move_up((old held).frames, frames)
  held.keep_last(rule.m)
  bad_while_open = while_open(new_bad, standing, findings)
  Observation { added, findings, bad_while_open }
}

// The bad frames that an upload adds, in order. One that was already held has passed, even if the
// tolerance is now tighter.
fn new_bad_frames(
  held: History,
  rule: Rule,
  standing: Standing,
  reported: [Frame],
  gaps: Set<Sequence>,
) -> List<Frame> {
  claim is_ascending(result)
  claim every frame: Frame {
    result.has(frame) == is_new_bad(frame, reported, rule, held, standing, gaps)
  }

  claim result == History()
    .with_added(reported).frames
    .filter(frame => is_new_bad(frame, reported, rule, held, standing, gaps))

  History().with_added(reported).frames.filter(frame => {
    rule.is_outside(frame)
      and if held.is_too_old(frame) {
        standing is :recovered(run) and run.covers(frame) and gaps.has(frame.sequence)
      } else {
        not held.has_number_of(frame)
      }
  })
}

// Those of the new bad frames that come while the unit's incident is open: from the start, or from
// the one that undoes its recovery, until it next recovers.
fn while_open(new_bad: [Frame], standing: Standing, findings: [Finding]) -> List<Frame> {
  proved require is_ascending(new_bad), are_in_order(findings)
  claim every frame: Frame {
    result.has(frame)
      == (new_bad.has(frame)
        and (standing is :rogue or any undoing in new_bad {
          is_in_run(standing, undoing) and undoing.sequence <= frame.sequence
        })
        and precedes_any_recovery(frame, findings))
  }

  first = match standing {
    :clear => return []
    :rogue => 0
    :recovered(run) => new_bad.first_where(frame => run.covers(frame))?.sequence else return []
  }

  last = match findings.first_where(finding => finding is :recovered(_)) {
    some(:recovered(recovery)) => recovery.run.last
    else => history.max_exact
  }

  new_bad.filter(frame => first <= frame.sequence <= last)
}

// `until` is the end of the next turn, or of the frames.
fn finding_at(turn: Turn, until: Size, rule: Rule, frames: [Frame]) -> Finding {
  claim if is_true_turn(turn, rule, frames)
      and (not turn.is_rogue or stays_rogue_until(rule, frames, turn.end, until)) {
    is_finding_of(result, turn, rule, frames)
  }

  start = max(turn.end - rule.m, 0)
  window = frames[start..turn.end]
  span = Span { first: window[0].sequence, last: window[window.size - 1].sequence }
  if not turn.is_rogue {
    return :recovered(Recovery { run: span, numbers: window.map(frame => frame.sequence) })
  }

  bad_frames = window.count(frame => rule.is_outside(frame))
  worst = worst_of(frames[start..until].filter(frame => rule.is_outside(frame)))
  :tripped(Trip { span, bad_frames, worst })
}

pub fn worst_of(take bad: List<Frame>) -> List<Frame> {
  claim are_worst_of(result, old bad)

  bad.sort_by(frame => (-frame.offset_ns.abs(), frame.sequence))
  copy bad.first_items(worst_count)
}

// ## New incidents

pub fn spells_of(findings: [Finding]) -> List<Spell> {
  claim are_spells_of(result, findings)
  claim result.size == findings.count(finding => finding is :tripped(_))

  var spells = List<Spell>()
  for at, finding in findings {
    :tripped(trip) = finding else continue
    recovery: Recovery? = if findings.get(at + 1) is some(:recovered(next)) { next } else { none }
    spells.push(Spell { trip, recovery })
  }

  spells
}
