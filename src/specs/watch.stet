// The words that watch.stet's claims are written in. None of this is built into the program, and
// it's kept apart from the code so that one slip can't change both.
part of watch

// ## What findings mean

spec fn is_ascending(frames: [Frame]) -> Bool {
  every j in 0..frames.size {
    every i in 0..j { frames[i].sequence < frames[j].sequence }
  }
}

// The last M frames, as of the moment when `frames[end - 1]` was the unit's latest.
pub spec fn last_m(rule: Rule, frames: [Frame], end: Int) -> [Frame] {
  if 0 <= end <= frames.size { frames[max(end - rule.m, 0)..end] } else { [] }
}

pub spec fn is_span_of(span: Span, window: [Frame]) -> Bool {
  window.size > 0
    and span.first == window[0].sequence
    and span.last == window[window.size - 1].sequence
}

pub spec fn is_trip_at(trip: Trip, rule: Rule, frames: [Frame], end: Int) -> Bool {
  window = last_m(rule, frames, end)
  has_n_bad_of_last_m(rule, frames, end)
    and is_span_of(trip.span, window)
    and trip.bad_frames == window.count(frame => not is_in_window(rule, frame))
    and any until in end..=frames.size {
      since_window = frames[max(end - rule.m, 0)..until]
      stays_rogue_until(rule, frames, end, until)
        and are_worst_of(trip.worst, since_window.filter(frame => not is_in_window(rule, frame)))
    }
}

// Of two offsets of one size, the one with the lower number counts as worse.
pub spec fn is_as_bad(frame: Frame, other: Frame) -> Bool {
  (size, other_size) = (frame.offset_ns.abs(), other.offset_ns.abs())
  size > other_size or (size == other_size and frame.sequence <= other.sequence)
}

// Five of the bad frames, or all if there are fewer. They're worst first, and none that's left out
// is worse.
pub spec fn are_worst_of(worst: [Frame], bad: [Frame]) -> Bool {
  worst.size == min(bad.size, 5)
    and every frame in worst { worst.count_of(frame) <= bad.count_of(frame) }
    and every i in 1..worst.size { is_as_bad(worst[i - 1], worst[i]) }
    and every frame in bad {
      worst.has(frame) or every shown in worst { is_as_bad(shown, frame) }
    }
}

pub spec fn is_recovery_at(recovery: Recovery, rule: Rule, frames: [Frame], end: Int) -> Bool {
  window = last_m(rule, frames, end)
  has_m_in_window(rule, frames, end)
    and is_span_of(recovery.run, window)
    and recovery.numbers == window.map(frame => frame.sequence)
}

pub spec fn is_in_run(standing: Standing, frame: Frame) -> Bool {
  standing is :recovered(run) and run.first <= frame.sequence <= run.last
}

// Whether this is a bad frame that the upload adds.
pub spec fn is_new_bad(
  frame: Frame,
  reported: [Frame],
  rule: Rule,
  held: History,
  standing: Standing,
  gaps: Set<Sequence>,
) -> Bool {
  history.is_first_report(frame, reported)
    and not is_in_window(rule, frame)
    and if frame.sequence <= (held.forgotten_through else -1) {
      is_in_run(standing, frame) and gaps.has(frame.sequence)
    } else {
      every other in held.frames { other.sequence != frame.sequence }
    }
}

pub spec fn holds_last_m(held: History, rule: Rule) -> Bool {
  held.forgotten_through is none or held.frames.size >= rule.m
}

// The frame at which a finding takes effect. A recovery is undone before any is judged.
pub spec fn sequence_of(finding: Finding) -> Int {
  match finding {
    :tripped(trip) => trip.span.last
    :recovered(recovery) => recovery.run.last
    :recovery_undone => -1
  }
}

spec fn are_in_order(findings: [Finding]) -> Bool {
  every j in 0..findings.size {
    every i in 0..j { sequence_of(findings[i]) < sequence_of(findings[j]) }
  }
}

pub spec fn precedes_any_recovery(frame: Frame, findings: [Finding]) -> Bool {
  every finding in findings {
    if finding is :recovered(recovery) { frame.sequence <= recovery.run.last }
  }
}

// Whether the unit has an open incident once these findings are saved.
pub spec fn is_rogue_after(standing: Standing, findings: [Finding]) -> Bool {
  last = findings.last() else return standing is :rogue
  last is not :recovered(_)
}

// The same, counting only the findings up to the frame with this sequence number.
pub spec fn is_rogue_at_sequence(standing: Standing, findings: [Finding], sequence: Int) -> Bool {
  last = findings.last() else return standing is :rogue
  if sequence_of(last) <= sequence { return last is not :recovered(_) }
  is_rogue_at_sequence(standing, findings[..findings.size - 1], sequence)
}

// ## What `observe` claims
// `latest` is the number of the frame that was already the unit's latest. A window that ends before
// that one isn't the unit's last M.

spec fn are_trips_true(findings: [Finding], rule: Rule, frames: [Frame], latest: Int) -> Bool {
  every finding in findings {
    if finding is :tripped(trip) {
      trip.span.last >= latest
        and any end in 1..=frames.size { is_trip_at(trip, rule, frames, end) }
    }
  }
}

spec fn are_recoveries_true(findings: [Finding], rule: Rule, frames: [Frame], latest: Int) -> Bool {
  every finding in findings {
    if finding is :recovered(recovery) {
      recovery.run.last >= latest
        and any end in 1..=frames.size { is_recovery_at(recovery, rule, frames, end) }
    }
  }
}

// Only a unit with an open incident recovers, and no such unit gets another.
spec fn findings_alternate(standing: Standing, findings: [Finding]) -> Bool {
  every i, finding in findings {
    (finding is :recovered(_)) == is_rogue_after(standing, findings[..i])
  }
}

// However the rule has changed, frames from after a recovery can only make the unit rogue by a new
// trip.
spec fn is_relapse_a_trip(standing: Standing, findings: [Finding], reported: [Frame]) -> Bool {
  if standing is :recovered(run)
      and reported.all(frame => frame.sequence > run.last)
      and is_rogue_after(standing, findings) {
    findings.last() is some(:tripped(_))
  }
}

spec fn misses_no_trip(
  standing: Standing,
  findings: [Finding],
  rule: Rule,
  frames: [Frame],
  latest: Int,
) -> Bool {
  every i, frame in frames {
    if frame.sequence >= latest and has_n_bad_of_last_m(rule, frames, i + 1) {
      is_rogue_at_sequence(standing, findings, frame.sequence)
    }
  }
}

spec fn misses_no_recovery(
  standing: Standing,
  findings: [Finding],
  rule: Rule,
  frames: [Frame],
  latest: Int,
) -> Bool {
  every i, frame in frames {
    if frame.sequence >= latest and has_m_in_window(rule, frames, i + 1) {
      not is_rogue_at_sequence(standing, findings, frame.sequence)
    }
  }
}

// The unit ends up rogue if the frames that are kept break the rule, and not if they're M good
// ones.
spec fn is_left_as_frames_say(
  standing: Standing,
  findings: [Finding],
  rule: Rule,
  kept: [Frame],
) -> Bool {
  is_rogue = is_rogue_after(standing, findings)
  (is_rogue or not has_n_bad_of_last_m(rule, kept, kept.size))
    and not (is_rogue and has_m_in_window(rule, kept, kept.size))
}

// A unit that has kept to its window is never blamed, nor its recovery taken away.
spec fn blames_no_healthy_unit(findings: [Finding], rule: Rule, frames: [Frame]) -> Bool {
  if frames.all(frame => is_in_window(rule, frame)) {
    findings.all(finding => finding is :recovered(_))
  }
}

// Whether the upload has a new bad frame in the run that the unit's recovery rests on.
spec fn spoils_run(
  reported: [Frame],
  rule: Rule,
  held: History,
  standing: Standing,
  gaps: Set<Sequence>,
) -> Bool {
  any frame in reported {
    is_new_bad(frame, reported, rule, held, standing, gaps) and is_in_run(standing, frame)
  }
}

// The incident that the unit had is given each new bad frame that comes while it's open, and no
// other.
spec fn has_right_bad_while_open(
  seen: Observation,
  reported: [Frame],
  rule: Rule,
  held: History,
  standing: Standing,
  gaps: Set<Sequence>,
) -> Bool {
  every frame: Frame {
    seen.bad_while_open.has(frame)
      == (is_new_bad(frame, reported, rule, held, standing, gaps)
        and (standing is :rogue or any undoing in reported {
          is_new_bad(undoing, reported, rule, held, standing, gaps)
            and is_in_run(standing, undoing)
            and undoing.sequence <= frame.sequence
        })
        and precedes_any_recovery(frame, seen.findings))
  }
}

// A frame that's too old to be held is only added if it undoes a recovery. `firsts` has the first
// report of each number.
spec fn count_added_late(
  firsts: [Frame],
  reported: [Frame],
  rule: Rule,
  held: History,
  standing: Standing,
  gaps: Set<Sequence>,
) -> Int {
  firsts
    .filter(frame => is_new_bad(frame, reported, rule, held, standing, gaps))
    .count(frame => frame.sequence <= (held.forgotten_through else -1))
}

// No window that's judged is cut short by forgetting. That can only fail after M has been raised.
spec fn are_windows_whole(all: History, rule: Rule, latest: Int) -> Bool {
  every i, frame in all.frames {
    frame.sequence < latest or all.forgotten_through is none or i + 1 >= rule.m
  }
}

// ## Spells

pub spec fn trips_in(findings: [Finding]) -> [Trip] {
  findings.filter_map(finding => if finding is :tripped(trip) { some(trip) } else { none })
}

// Whether the spell's trip is this finding, and its recovery is the next, if that's a recovery.
pub spec fn is_spell_at(spell: Spell, findings: [Finding], at: Int) -> Bool {
  findings.get(at) == some(:tripped(spell.trip)) and match findings.get(at + 1) {
    some(:recovered(recovery)) => spell.recovery == some(recovery)
    else => spell.recovery is none
  }
}

pub spec fn are_spells_of(spells: [Spell], findings: [Finding]) -> Bool {
  spells.map(spell => spell.trip) == trips_in(findings) and every spell in spells {
    any at in 0..findings.size { is_spell_at(spell, findings, at) }
  }
}
