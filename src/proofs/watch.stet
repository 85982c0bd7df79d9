// Carries what's proved of a rule's turns over to the findings that are made from them.
part of watch

spec fn is_finding_of(finding: Finding, turn: Turn, rule: Rule, frames: [Frame]) -> Bool {
  1 <= turn.end <= frames.size
    and sequence_of(finding) == frames[turn.end - 1].sequence
    and match finding {
      :tripped(trip) => turn.is_rogue and is_trip_at(trip, rule, frames, turn.end)
      :recovered(recovery) => not turn.is_rogue and is_recovery_at(recovery, rule, frames, turn.end)
      :recovery_undone => false
    }
}

// There's a finding for each turn, after one that undoes a recovery, if any.
spec fn are_findings_of(
  findings: [Finding],
  is_undone: Bool,
  turns: [Turn],
  rule: Rule,
  frames: [Frame],
) -> Bool {
  skipped = if is_undone { 1 } else { 0 }
  findings.size == skipped + turns.size
    and (not is_undone or findings[0] is :recovery_undone)
    and every i in skipped..findings.size {
      is_finding_of(findings[i], turns[i - skipped], rule, frames)
    }
}

proof fn findings_follow_turns(
  standing: Standing,
  findings: [Finding],
  is_undone: Bool,
  turns: [Turn],
  rule: Rule,
  frames: [Frame],
) {
  spec was_rogue = standing is :rogue or is_undone

  require are_findings_of(findings, is_undone, turns, rule, frames), is_ascending(frames)
  require if is_undone { standing is :recovered(_) }
  require are_turns_in_order(turns), turns_alternate(was_rogue, turns)

  claim are_in_order(findings)
  claim findings_alternate(standing, findings)
  claim is_rogue_after(standing, findings) == is_rogue_after_turns(was_rogue, turns)
}

proof fn rogue_at_agrees(
  standing: Standing,
  findings: [Finding],
  is_undone: Bool,
  turns: [Turn],
  rule: Rule,
  frames: [Frame],
) {
  require are_findings_of(findings, is_undone, turns, rule, frames), is_ascending(frames)
  claim every i, frame in frames {
    is_rogue_at_sequence(standing, findings, frame.sequence)
      == is_rogue_at_position(standing is :rogue or is_undone, turns, i + 1)
  }

  if turns.size > 0 {
    rogue_at_agrees(
      standing,
      findings[..findings.size - 1],
      is_undone,
      turns[..turns.size - 1],
      rule,
      frames,
    )
  }
}

// Adding frames leaves the one that was the latest with at least as many before it.
proof fn frames_only_move_up(before: [Frame], after: [Frame]) {
  require is_ascending(before), is_ascending(after), every frame in before { after.has(frame) }
  claim after.size >= before.size
  claim every i, frame in after {
    if before.size > 0 and frame.sequence >= before[before.size - 1].sequence {
      i + 1 >= before.size
    }
  }

  if before.size > 0 { frames_only_move_up(before[..before.size - 1], after) }
}
