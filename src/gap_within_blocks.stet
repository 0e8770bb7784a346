// Rule 7: how little --gap-within-blocks changes.
part of judgment

// Whatever has gone before, all that --gap-within-blocks hides is the gap before a block's first
// piece. All that it adds is a missing reply, which such a piece would have excused.
pub proof fn gap_within_blocks_only_spares_first_pieces(
  log: Log,
  at: Stamp,
  data: Data,
  found: Finding,
) {
  spec is_found_with = log.with_gap_within_blocks(true).shows_next(at, data, found)
  spec is_found_without = log.with_gap_within_blocks(false).shows_next(at, data, found)
  claim if is_found_without and not is_found_with {
    found is :fault(:too_soon(_, _, _))
      and pieces_since_grant(log.with_gap_within_blocks(false).watch().frames()) == 0
  }

  claim if is_found_with and not is_found_without { found is :fault(:no_reply(_)) }

  gap_within_blocks_follows_the_same_message(log)
}

// The two differ at most in that the other excuses a silence, after a piece that came too soon.
spec fn Watch.is_no_more_hurried_than(self, other: Watch) -> Bool {
  if @scene is :open(message) and other.scene is :open(hurried) and hurried.was_hurried {
    Watch { ..self, scene: :open(Message { ..message, was_hurried: true }) } == other
  } else {
    self == other
  }
}

proof fn gap_within_blocks_follows_the_same_message(log: Log) {
  decreases log.frames.size
  claim log.with_gap_within_blocks(true)
    .watch()
    .is_no_more_hurried_than(log.with_gap_within_blocks(false).watch())
  claim if log.with_gap_within_blocks(false).watch().scene is :open(message) {
    bytes_missing(message.frames) > 0
  }

  if not log.frames.is_empty() { gap_within_blocks_follows_the_same_message(log.earlier()) }
}
