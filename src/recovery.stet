// What a sender may do once a message has ended: the retries and late grants of rule 5, and the
// delivery that leaves no such excuse.
part of judgment

// A sender that has waited out the timeout for a reply is never blamed for starting again. By the
// logger's clock, it may be early by the tolerance.
pub proof fn a_sender_may_try_again(
  watch: Watch,
  from: Int,
  at: Stamp,
  data: Data,
  limits: Limits,
) {
  require not has_room(watch.frames())
  require watch.frames().last() is some(last)
    and at.time + limits.tolerance >= last.time + limits.timeout

  claim if is_new_message(data) { not watch.blames(:sender, from, at, data, limits) }
}

// That shows just what any longer wait would, and leaves no more excuses.
pub proof fn a_retry_is_a_timeout(
  watch: Watch,
  from: Int,
  at: Stamp,
  later: Stamp,
  data: Data,
  limits: Limits,
) {
  require not has_room(watch.frames()) and is_new_message(data) and later.line == at.line
  require watch.frames().last() is some(last)
    and at.time + limits.tolerance >= last.time + limits.timeout
    and later.time > last.time + limits.timeout

  claim every found: Finding {
    watch.shows(from, at, data, limits, found) == watch.shows(from, later, data, limits, found)
  }

  claim watch.after(from, at, data, limits).excuses_nobody()
}

// A sender that may go on with an unfinished message is never blamed for its piece, however late
// the receiver's replies have been.
pub proof fn a_late_grant_may_be_obeyed(log: Log, at: Stamp, data: Data) {
  require log.may_go_on(at.time) and is_piece(data)
  claim not log.blames_next(:sender, at, data)

  the_excuse_for_a_piece_lasts(log, at.time)
}

proof fn the_excuse_for_a_piece_lasts(log: Log, now: Int) {
  decreases log.frames.size
  claim if log.is_left_unfinished() { log.watch().scene is not :open(_) and log.watch().may_resume }
  claim if log.may_go_on(now) { log.watch().excuses_piece }

  if log.frames.last() is some((at, _)) { the_excuse_for_a_piece_lasts(log.earlier(), at.time) }
}

// Nothing in a delivered message, and no reply since, excuses one more piece.
pub proof fn an_extra_piece_is_blamed(log: Log, at: Stamp, data: Data) {
  require log.sender_has_finished() and is_piece(data)
  claim log.shows_next(at, data, :fault(:stray_piece))

  a_delivery_leaves_no_excuse(log)
}

proof fn a_delivery_leaves_no_excuse(log: Log) {
  decreases log.frames.size

  spec watch = log.watch()
  claim if log.sender_has_finished() { watch.scene is :idle }
  claim if log.sender_has_finished() or watch.scene is :open(_) {
    not watch.excuses_piece and not watch.may_resume
  }

  if not log.frames.is_empty() { a_delivery_leaves_no_excuse(log.earlier()) }
}
