// A unit's recent frames, in order of sequence number however they arrived.
import json { Json }

// Any JSON reader holds a number up to this exactly.
pub const max_exact = (1 << 53) - 1

pub type Sequence = Int where 0 <= it <= max_exact

// How far from its granted time a burst came. It's negative if the burst was early.
pub type Offset = Int where -max_exact <= it <= max_exact

pub data Frame { sequence: Sequence, offset_ns: Offset }
pub Frame is Json { is_saved = true }

// `frames` has every frame that was reported after `forgotten_through`. One from before that is
// ignored, or it could be counted as a neighbor of frames that it's nowhere near.
pub type History {
  pub readonly frames: List<Frame> = [],
  pub readonly forgotten_through: Sequence? = none,
}
  // The frames are in order, so none is there twice.
  claim every i in 1..@frames.size { @frames[i - 1].sequence < @frames[i].sequence }

  // No forgotten frame belongs between two that are held.
  claim every frame in @frames { frame.sequence > (@forgotten_through else -1) }

pub History is Json { is_saved = true }

pub fn History.new() -> History { History {} }

pub fn History.is_too_old(self, frame: Frame) -> Bool {
  frame.sequence <= (@forgotten_through else -1)
}

pub fn History.has_number_of(self, frame: Frame) -> Bool {
  claim result == @frames.any(held => held.sequence == frame.sequence)

  at = @frames.partition_point(held => held.sequence < frame.sequence)
  @frames.get(at) is some(next) and next.sequence == frame.sequence
}

// Returns false, and changes nothing, if the frame is a repeat or is too old.
pub fn History.add(edit self, frame: Frame) -> Bool {
  claim result
    == (frame.sequence > (old @forgotten_through else -1)
      and not (old @frames).any(held => held.sequence == frame.sequence))
  claim if result { is_permutation(@frames, old @frames + [frame]) } else { @frames == old @frames }
  claim @forgotten_through == old @forgotten_through

  if @is_too_old(frame) or @has_number_of(frame) { return false }
  @frames.insert(@frames.partition_point(held => held.sequence < frame.sequence), frame)
  true
}

pub spec fn is_first_report(frame: Frame, reported: [Frame]) -> Bool {
  any at in 0..reported.size {
    reported[at] == frame and every i in 0..at { reported[i].sequence != frame.sequence }
  }
}

// Adds the frames, and returns how many were new. Of two with one number, the first is kept.
pub fn History.add_all(edit self, reported: [Frame]) -> Int {
  // No frame that was held is lost or changed, and no reported one is left out unless it's too old.
  claim every frame in old @frames { @frames.has(frame) }
  claim every frame in reported {
    frame.sequence <= (@forgotten_through else -1)
      or any held in @frames { held.sequence == frame.sequence }
  }

  // Nothing else is added.
  claim every frame in @frames { (old @frames).has(frame) or is_first_report(frame, reported) }
  claim result == @frames.size - (old @frames).size
  claim @forgotten_through == old @forgotten_through

  var added = 0

  // Sorted, each goes near the end, so few have to be moved.
  for frame in reported.sorted_by(frame => frame.sequence) {
    if @add(frame) { added += 1 }
  }

  added
}

// What `add_all` would leave.
pub fn History.with_added(self, reported: [Frame]) -> History {
  var after = copy self
  _ = after.add_all(reported)
  after
}

pub spec fn forgotten_after(held: History, count: Size) -> Sequence? {
  dropped = held.frames.size - count
  if dropped > 0 { held.frames[dropped - 1].sequence } else { held.forgotten_through }
}

pub fn History.keep_last(edit self, count: Size) {
  claim @frames == (old @frames).last_items(count)

  // `forgotten_through` moves up to the latest frame that's dropped, and no further, so a late
  // frame after that one can still be added.
  claim @forgotten_through == forgotten_after(old self, count)

  if @frames.size <= count { return }
  excess = @frames.size - count
  @forgotten_through = @frames[excess - 1].sequence
  @frames.remove_range(0, excess)
}
