// When a piece or a reply with no message under way is nobody's fault, because it may be the rest
// of one that isn't being followed. All that begins or ends such an excuse is in this file.

import ./frame { Micros, Reply, longest_gap }

// The Bools only count between messages, and each message's ending sets them afresh. They're true
// at first, since a log may begin in the middle of a message.
pub type Excuses {
  pub readonly covers_piece: Bool = true,
  pub readonly covers_reply: Bool = true,
  // The sender may still await a grant, which would renew the excuse for a piece.
  pub readonly may_resume: Bool = true,
  // Since when a reply has been owed. It would renew the excuse for a reply.
  pub readonly unanswered: Micros? = none,
}

pub fn Excuses.new() -> Excuses { Excuses {} }

// What each way for a message to end leaves excused. Neither side need know that one was abandoned,
// so both may go on with it. `interrupted` is for one that a single frame cut short, and `in_step`
// for any other that was delivered or refused.
pub table Ending        | covers_piece: Bool | covers_reply: Bool | may_resume: Bool {
  abandoned             | true               | true               | true
  interrupted           | true               | true               | false
  refused_out_of_step   | true               | true               | false
  delivered_out_of_step | false              | true               | false
  in_step               | false              | false              | false
}

pub fn Excuses.end_message(edit self, ending: Ending) {
  @covers_piece = ending.covers_piece
  @covers_reply = ending.covers_reply
  @may_resume = ending.may_resume
}

// The sender seems to be in a message that we didn't see begin, so both sides may go on with it.
// That makes a run of stray pieces one fault.
pub fn Excuses.suspect_message(edit self) { (@covers_piece, @covers_reply) = (true, true) }

// A quiet of more than the timeout ends the excuse for a reply that follows it. The message's grant
// may not have been seen, so a sender has the longest gap on top, and then both excuses are over.
pub fn Excuses.fall_quiet(edit self, quiet: Micros, until_reply: Bool, timeout: Micros) {
  if quiet <= timeout { return }
  if until_reply { @covers_reply = false }
  if quiet - longest_gap > timeout { (@covers_piece, @covers_reply) = (false, false) }
}

// A reply can renew either excuse, and ends neither. A wait only puts off the reply that's owed.
pub fn Excuses.hear_reply(edit self, reply: Reply, now: Micros, timeout: Micros) {
  was_owed = @expects_old_reply(now, timeout)
  if reply is :proceed(_) and @may_resume { @covers_piece = true }
  if was_owed { @covers_reply = true }
  @unanswered = if reply is :wait and was_owed { now } else { none }
}

// The sender has gone on without waiting for a reply, which may still come.
pub fn Excuses.owe_reply(edit self, now: Micros) { @unanswered = now }

// A message has timed out, so it's too late for any reply that was owed.
pub fn Excuses.give_up_on_reply(edit self) { @unanswered = none }

// Whether a reply that the sender didn't wait for may still be on its way.
pub fn Excuses.expects_old_reply(self, now: Micros, timeout: Micros) -> Bool {
  @unanswered is some(since) and now - since <= timeout
}
