// Carries what's proved of a rule's turns over to the findings that are made from them.
part of watch

spec fn is_true_turn(turn: Turn, rule: Rule, frames: [Frame]) -> Bool {
  if turn.is_rogue {
    has_n_bad_of_last_m(rule, frames, turn.end)
  } else {
    has_m_in_window(rule, frames, turn.end)
  }
}

spec fn is_finding_of(finding: Finding, turn: Turn, rule: Rule, frames: [Frame]) -> Bool {
  1 <= turn.end <= frames.size
    and sequence_of(finding) == frames[turn.end - 1].sequence
    and match finding {
      :tripped(trip) => turn.is_rogue and is_trip_at(trip, rule, frames, turn.end)
      :recovered(recovery) => not turn.is_rogue and is_recovery_at(recovery, rule, frames, turn.end)
      :recovery_undone => false
    }
}

// There's a finding for each turn, after one that undoes a recovery, if any.
spec fn are_findings_of(
  findings: [Finding],
  is_undone: Bool,
  turns: [Turn],
  rule: Rule,
  frames: [Frame],
) -> Bool {
  skipped = if is_undone { 1 } else { 0 }
  findings.size == skipped + turns.size
    and (not is_undone or findings[0] is :recovery_undone)
    and every i in skipped..findings.size {
      is_finding_of(findings[i], turns[i - skipped], rule, frames)
    }
}

spec fn is_ascending(frames: [Frame]) -> Bool {
  every j in 0..frames.size {
    every i in 0..j { frames[i].sequence < frames[j].sequence }
  }
}

spec fn are_in_order(findings: [Finding]) -> Bool {
  every j in 0..findings.size {
    every i in 0..j { sequence_of(findings[i]) < sequence_of(findings[j]) }
  }
}

proof fn findings_follow_turns(
  standing: Standing,
  findings: [Finding],
  is_undone: Bool,
  turns: [Turn],
  rule: Rule,
  frames: [Frame],
) {
  spec was_rogue = standing is :rogue or is_undone

  require are_findings_of(findings, is_undone, turns, rule, frames), is_ascending(frames)
  require if is_undone { standing is :recovered(_) }
  require every j in 0..turns.size {
    every i in 0..j { turns[i].end < turns[j].end }
  }

  require every i, turn in turns { turn.is_rogue != rules.is_rogue_after(was_rogue, turns[..i]) }

  claim are_in_order(findings)
  claim every i, finding in findings {
    (finding is :recovered(_)) == is_rogue_after(standing, findings[..i])
  }

  claim is_rogue_after(standing, findings) == rules.is_rogue_after(was_rogue, turns)
}

proof fn rogue_at_agrees(
  standing: Standing,
  findings: [Finding],
  is_undone: Bool,
  turns: [Turn],
  rule: Rule,
  frames: [Frame],
) {
  require are_findings_of(findings, is_undone, turns, rule, frames), is_ascending(frames)
  claim every i, frame in frames {
    is_rogue_at(standing, findings, frame.sequence)
      == rules.is_rogue_at(standing is :rogue or is_undone, turns, i + 1)
  }

  if turns.size > 0 {
    rogue_at_agrees(
      standing,
      findings[..findings.size - 1],
      is_undone,
      turns[..turns.size - 1],
      rule,
      frames,
    )
  }
}

// Adding frames leaves the one that was the latest with at least as many before it.
proof fn frames_only_move_up(before: [Frame], after: [Frame]) {
  require is_ascending(before), is_ascending(after), every frame in before { after.has(frame) }
  claim after.size >= before.size
  claim every i, frame in after {
    if before.size > 0 and frame.sequence >= before[before.size - 1].sequence {
      i + 1 >= before.size
    }
  }

  if before.size > 0 { frames_only_move_up(before[..before.size - 1], after) }
}
