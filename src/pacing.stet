// What the receiver's latest reply allows the sender to do.

import ./frame { Grant, Micros }

pub type Allowance =
  | nothing  // The sender has to wait for a reply.
  | pieces(BlockRest)
  | all_the_rest

pub type BlockRest = Int where 1 <= it <= 255

pub type Pacing {
  pub readonly allowance: Allowance = :nothing,
  pub readonly gap: Micros = 0,
  pub readonly last_piece: Micros? = none,
  pub readonly is_in_block: Bool = false,  // A piece has come since the latest grant.
}

pub fn Pacing.new() -> Pacing { Pacing {} }

pub fn Pacing.awaits_reply(self) -> Bool { @allowance is :nothing }

pub fn Pacing.apply(edit self, grant: Grant) {
  @allowance = if grant.block_size == 0 { :all_the_rest } else { :pieces(grant.block_size) }
  @gap = grant.gap()
  @is_in_block = false
}

// The time since the last piece, if it's shorter than the gap by more than the tolerance.
pub fn Pacing.short_gap(self, now: Micros, tolerance: Micros) -> Int? {
  elapsed = now - try @last_piece
  if elapsed < @gap - tolerance { elapsed } else { none }
}

pub fn Pacing.count_piece(edit self, now: Micros) {
  @last_piece = now
  @is_in_block = true
  if @allowance is :pieces(left) {
    @allowance = if left > 1 { :pieces(left - 1) } else { :nothing }
  }
}
