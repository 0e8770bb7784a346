import ./address { CanId }
import ./bench { Route }

const route = Route {
  bus: "can0",
  pair: Pair { sender: CanId.standard(0x760), receiver: CanId.standard(0x768) },
}

const since = Stamp { line: 3, time: 1500 }
const progress = Progress { first_line: 2, received: 13, length: 22 }

fn printed(found: Finding) -> Text {
  var bytes = List<u8>()
  print(Observation { at: none, route, findings: [found] }, part => bytes.extend(part))
  text = bytes.into_text() else panic("a report is text")
  text.trim_prefix("end of log can0 760:768 ").trim_suffix("\n")
}

test "each of the sender's faults is reported under its identifier" {
  faults: List<(Fault, Str)> = [
    (:misfit(:wrong_number(2, 3)), "sent piece 3 when piece 2 was due"),
    (:misfit(:short(7)), "sent a piece without the 7 bytes due"),
    (:interrupted, "began a new message before finishing the last"),
    (:stray_piece, "sent a piece with no message under way"),
    (:no_permission(4), "sent piece 4 without waiting for the receiver's permission"),
    (:too_soon(2, 900, 5000), "sent piece 2 after 0.9ms, but the minimum gap is 5ms"),
    (:no_piece(since), "sent no piece in time after line 3 (0.001500)"),
    (:malformed(:empty), "sent a frame with no data"),
    (:malformed(:unknown_kind), "sent a frame of an unknown kind"),
    (:malformed(:single_length), "sent a single frame whose length is 0 or more than it holds"),
    (:malformed(:short_first), "sent a first frame of fewer than 8 bytes"),
    (:malformed(:first_length), "sent a first frame whose length belongs in a shorter form"),
  ]

  for (fault, words) in faults {
    expect printed(:fault(fault)) == "FAULT by sender 760: {words}"
  }
}

test "and each of the receiver's under its own" {
  faults: List<(Fault, Str)> = [
    (:no_reply(since), "sent no reply in time after line 3 (0.001500)"),
    (:stray_reply, "replied with no message under way"),
    (:reply_in_block, "replied in the middle of a block"),
    (:reserved_gap(0xFA), "asked for the reserved gap FA, which counts as 127ms"),
    (:late_refusal, "refused a message after taking some of its pieces"),
    (:malformed(:short_reply), "sent a reply of fewer than 3 bytes"),
    (:malformed(:unknown_status), "sent a reply with an unknown status"),
  ]

  for (fault, words) in faults {
    expect printed(:fault(fault)) == "FAULT by receiver 768: {words}"
  }
}

test "a message that wasn't delivered says what became of it" {
  expect printed(:abandoned(progress)) == "abandoned the message from line 2 after 13 of 22 bytes"
  expect printed(:refused(progress)) == "refused the message from line 2 after 13 of 22 bytes"
  expect printed(:cut_off(progress)) == "cut off the message from line 2 after 13 of 22 bytes"
  expect printed(:missed_start) == "missed the start of a message, which began before the log did"
}
