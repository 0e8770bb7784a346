import ./fixtures {
  findings_in, first, go, go_one, go_two, observe_script, one, overflow, standard, three, two, wait,
}

fn findings_of(script: Str, limits: Limits = standard) -> List<Finding> {
  findings_in(observe_script(script, limits))
}

fn whole(first_line: Size) -> Finding { :delivered(first_line, List.filled_by(22, i => u8(i + 1))) }

fn after(received: Size) -> Progress { Progress { first_line: 1, received, length: 22 } }

test "a message is rebuilt without its padding" {
  expect findings_of("023E00AAAAAAAAAA") == [:delivered(1, [0x3E, 0])]
  expect findings_of("{first} {go} {one} {two} {each(three, "231516")}") == [whole(1)]
}

test "payload that looks like padding is kept" {
  expect findings_of("1008AAAAAAAAAAAA {go} 21AAAAAAAAAAAAAA")
    == [:delivered(1, List.filled(8, u8(0xAA)))]
}

test "piece 15 is followed by piece 0" {
  pieces = List.filled_by(17, i => "2{((i + 1) % 16).hex(1)}00000000000000").join(" ")
  expect findings_of("107D000000000000 {go} {pieces}") == [:delivered(1, List.filled(125, u8(0)))]
}

test "a skipped number abandons the message, even if the piece comes later" {
  expect findings_of("{first} {go} {one} {three} {two} {three}")
    == [:fault(:misfit(:wrong_number(2, 3))), :abandoned(after(13))]
}

test "a repeated number abandons the message, and the next message is rebuilt" {
  expect findings_of("{first} {go} {one} {one} {first} {go} {one} {two} {three}")
    == [:fault(:misfit(:wrong_number(2, 1))), :abandoned(after(13)), whole(5)]
}

test "a piece that's too short abandons the message" {
  expect findings_of("{first} {go} 210708 {two}")
    == [:fault(:misfit(:short(7))), :abandoned(after(6))]
  expect findings_of("{first} {go} {one} {two} 2315")
    == [:fault(:misfit(:short(2))), :abandoned(after(20))]
}

test "a new message abandons the one under way" {
  expect findings_of("{first} {go} {one} 013E {two} {three}")
    == [:fault(:interrupted), :abandoned(after(13)), :delivered(4, [0x3E])]
  expect findings_of("{first} {go} {first} {go} {one} {two} {three}")
    == [:fault(:interrupted), :abandoned(after(6)), whole(3)]
}

test "a run of pieces with no message is one fault" {
  expect findings_of("013E {one} {two}") == [:delivered(1, [0x3E]), :fault(:stray_piece)]
}

test "a malformed frame is a fault, and doesn't end the message" {
  expect findings_of("{first} {go} {one} 40 {two} {three}")
    == [:fault(:malformed(:unknown_kind)), whole(1)]
  expect findings_of("10160102 {go} {one}") == [:fault(:malformed(:short_first))]
}

test "a log may end in the middle of a message" {
  expect findings_of("{first} {go} {one}") == [:cut_off(after(13))]
}

test "the block size may change with each reply" {
  expect findings_of("{first} {go_one} {one} {wait} {wait} {go_two} {two} {three}") == [whole(1)]
  expect findings_of("{first} {go_two} {one} {two} {go_one} {three}") == [whole(1)]
}

test "a piece needs permission, and the message is still rebuilt without it" {
  expect findings_of("{first} {each("", wait)} {one} {go} {two} {three}")
    == [:fault(:no_permission(1)), whole(1)]
  expect findings_of("{first} {go_two} {one} {two} {three}")
    == [:fault(:no_permission(3)), whole(1)]
}

test "a receiver isn't blamed for replies that the sender put out of step" {
  expect findings_of("{first} {go_two} {one} {two} {three} {go_two}")
    == [:fault(:no_permission(3)), whole(1)]
  expect findings_of("{first} {one} {go_two} {two} {go_two} {three}")
    == [:fault(:no_permission(1)), whole(1)]
  expect findings_of("{first} {first} {go} {go} {one} {two} {three}")
    == [:fault(:interrupted), :abandoned(after(6)), whole(2)]
  expect findings_of("{first} {one} {overflow} {two}")
    == [:fault(:no_permission(1)), :refused(after(13))]
}

test "nor for one that the sender didn't wait for, if it comes after a new message" {
  (ahead, single) = ("{first} {one} {two} {three}", Finding.delivered(5, [0x3E]))
  faults = List.filled_by(3, i => Finding.fault(:no_permission(i + 1)))
  expect findings_of("{ahead} 013E {go}") == faults + [whole(1), single]
  expect findings_of("{ahead} {first} {go} {go} {one} {two} {three}")
    == faults + [whole(1), whole(5)]
  expect findings_of("{first} 013E 013E {go}").last() == :delivered(3, [0x3E])

  // This receiver counted its block from the piece that ran ahead.
  expect findings_of("{first} {one} {go_two} {two} {three} 013E {go_two}")
    == [:fault(:no_permission(1)), whole(1), :delivered(6, [0x3E])]
}

test "a wait isn't that reply, since another has to follow it" {
  ahead = "{first} {one} {two} {three}"
  expect findings_of("{ahead} {wait} 013E {go}").last() == :delivered(6, [0x3E])
  expect findings_of("{ahead} {wait} {first} {go} {go} {one} {two} {three}")[3..]
    == [whole(1), whole(6)]

  // The timeout starts again with the wait.
  expect findings_of("{ahead} +900000 {wait} 013E +998000 {go}").last() == :delivered(6, [0x3E])
  expect findings_of("{ahead} +900000 {wait} 013E +998001 {go}").last() == :fault(:stray_reply)
}

test "that excuse ends when the reply comes, or with the timeout" {
  ahead = "{first} {one} {two} {three}"
  expect findings_of("{ahead} 013E +998000 {go}").last() == :delivered(5, [0x3E])
  expect findings_of("{ahead} 013E +998001 {go}").last() == :fault(:stray_reply)
  expect findings_of("{ahead} {go} 013E {go}").last() == :fault(:stray_reply)
  expect findings_of("{first} {one} {go} {two} {three} {first} {go} {go} {one} {two} {three}")
    == [:fault(:no_permission(1)), whole(1), :fault(:reply_in_block), whole(6)]
}

test "each piece keeps the gap of the latest reply, even across a reply" {
  expect findings_of("{first} 300205 {one} +4000 {two} 300002 {three}") == [whole(1)]
  expect findings_of("{first} 300205 {one} +3999 {two} 300002 {three}")
    == [:fault(:too_soon(2, 4999, 5000)), whole(1)]
  expect findings_of("{first} {go_two} {one} {two} 300003 {three}")
    == [:fault(:too_soon(3, 2000, 3000)), whole(1)]
}

const within_blocks = Limits { ..standard, gap_within_blocks: true }

test "with the gap only within blocks, the first piece after a grant needn't keep it" {
  expect findings_of("{first} 300105 {one} {each("", wait)} 300205 {two} {three}", within_blocks)
    == [:fault(:too_soon(3, 1000, 5000)), whole(1)]
  expect findings_of("{first} {go_two} {one} {two} 300080 {three}", within_blocks)
    == [:fault(:reserved_gap(0x80)), whole(1)]

  // Once the sender is out of step, a grant binds it even in the middle of a block.
  expect findings_of("{first} 300005 {one} FF 300005 {two} {three}", within_blocks)
    == [:fault(:malformed(:unknown_kind)), :fault(:too_soon(3, 1000, 5000)), whole(1)]
}

test "a wait, or a reply that binds nobody, lifts no gap" {
  script = each(
    "{first} 300205 {one} +4000 {two} {wait} {three}",
    "{first} 300005 {one} +4000 {two} 300005 {three}",
    "{first} 300005 {one} +4000 {two} 30 {three}",
  )
  expect findings_of(script, within_blocks)[1..] == [:fault(:too_soon(3, 2000, 5000)), whole(1)]
}

test "a piece that needn't keep the gap has it on top of its timeout, and excuses no silence" {
  expect findings_of("{first} 300105 {one} 300005 +1004000 {two} +4000 {three}", within_blocks)
    == [whole(1)]
  expect findings_of("{first} 300105 {one} 300105 {two} +2000000", within_blocks)
    == [:fault(:no_reply(stamp(5))), :abandoned(after(20))]
}

test "a reserved gap is the receiver's fault, and binds the sender to 127 ms" {
  expect findings_of("{first} 300080 {one} +126000 {two} {three}")
    == [:fault(:reserved_gap(0x80)), :fault(:too_soon(3, 1000, 127_000)), whole(1)]
}

test "a reply out of turn is the receiver's fault, and binds nobody" {
  expect findings_of("{first} {go} {one} {each("30017F", wait, overflow)} {two} {three}")
    == [:fault(:reply_in_block), whole(1)]
  expect findings_of("{first} {go} {one} {two} {three} {go}") == [whole(1), :fault(:stray_reply)]
}

test "a receiver may refuse a message, but only at its start" {
  expect findings_of("{first} {each("", wait)} {overflow}") == [:refused(after(6))]
  expect findings_of("{first} {overflow} {one} {two}") == [:refused(after(6)), :fault(:stray_piece)]
  expect findings_of("{first} {go_one} {one} {overflow} {two}")
    == [:fault(:late_refusal), :abandoned(after(13))]
}

test "an unknown status ends the message only if a reply was due" {
  unknown = Finding.fault(:malformed(:unknown_status))
  expect findings_of("{first} 330000 {first} {go} {one} {two} {three}")
    == [unknown, :abandoned(after(6)), whole(3)]
  expect findings_of("{first} {go} 330000 {one} {two} {three}") == [unknown, whole(1)]
}

fn stamp(line: Size) -> Stamp { Stamp { line, time: line * 1000 } }

test "a receiver has a second to reply, and each wait starts that again" {
  expect findings_of("{first} +999000 {wait} +999000 {go} {one} {two} {three}") == [whole(1)]
  expect findings_of("{first} +999001 {go} {one} {two} {three}")
    == [:fault(:no_reply(stamp(1))), :abandoned(after(6))]
  expect findings_of("{first} {go_one} {one} +1000001")
    == [:fault(:no_reply(stamp(3))), :abandoned(after(13))]
}

test "a sender has a second for each piece, on top of the gap" {
  expect findings_of("{first} 300005 {one} +1004000 {two} +4000 {three}") == [whole(1)]
  expect findings_of("{first} 300005 {one} +1004001 {two} +4000 {three}")
    == [:fault(:no_piece(stamp(3))), :abandoned(after(13))]
}

test "a frame that's ignored doesn't restart the timeout" {
  expect findings_of("{first} {go} +900000 {wait} +900000")
    == [:fault(:reply_in_block), :fault(:no_piece(stamp(2))), :abandoned(after(6))]
}

test "a sender that tries again after the timeout isn't blamed" {
  expect findings_of("{first} +1000000 {first} {go} {one} {two} {three}")
    == [:fault(:no_reply(stamp(1))), :abandoned(after(6)), whole(2)]
}

const jittery = Limits { ..standard, tolerance: 2000 }

test "nor is one that waits just the timeout, less the tolerance, since the latest step" {
  (limits, enough) = each((standard, 999_000), (jittery, 997_000))
  (opening, line, received) =
    each((first, 1, 6), ("{first} {wait}", 2, 6), ("{first} {go_one} {one}", 3, 13))
  again = each("013E", first)
  expect findings_of("{opening} +{enough} {again}", limits)[..2]
    == [:fault(:no_reply(stamp(line))), :abandoned(after(received))]
  expect findings_of("{opening} +{enough - 1} {again}", limits)[..2]
    == [:fault(:interrupted), :abandoned(after(received))]
}

test "such a retry has the excuses of a longer wait, and leaves no others" {
  opening = each(
    first,
    "{first} {first}",
    "{first} {one}",
    "{first} 300205 {one} {two}",
    "{first} {one} {wait}",
  )
  rest = each("013E {go}", "013E {one}", "{first} {go} {go} {one} {two} {three}")
  expect findings_of("{opening} +{each(997_000, 999_000)} {rest}", jittery)
    == findings_of("{opening} +999001 {rest}", jittery)
}

test "the tolerance changes no other timeout" {
  expect findings_of("{first} +999000 {go} +999000 {one} {two} {three}", jittery) == [whole(1)]
  expect findings_of("{first} +999001 {go}", jittery)[0] == :fault(:no_reply(stamp(1)))
  expect findings_of("{first} +1000000", jittery) == [:cut_off(after(6))]
  expect findings_of("{first} +999000 {one}", jittery)[0] == :fault(:no_permission(1))
  expect findings_of("{first} {go} +999000 013E", jittery)[0] == :fault(:interrupted)
  expect findings_of("{first} +999000 10160102", jittery)
    == [:fault(:malformed(:short_first)), :cut_off(after(6))]
}

test "a receiver may give up on pieces that came out of step, but must answer a first frame" {
  expect findings_of("{first} {one} +2000000") == [:fault(:no_permission(1)), :abandoned(after(13))]
  expect findings_of("{first} {first} +2000000").has(:fault(:no_reply(stamp(2))))
}

test "it may also have lost a piece that came too soon, and so owe no reply" {
  expect findings_of("{first} 300205 {one} {two} +2000000")
    == [:fault(:too_soon(2, 1000, 5000)), :abandoned(after(20))]
}

test "a receiver that replies has lost nothing, and owes its next reply again" {
  expect findings_of("{first} 300205 {one} {two} {wait} +2000000")
    == [:fault(:too_soon(2, 1000, 5000)), :fault(:no_reply(stamp(5))), :abandoned(after(20))]
}

test "a log may begin in the middle of a message" {
  expect findings_of("{each(go, two)} {three} {first} {go} {one} {two} {three}")
    == [:missed_start, whole(3)]
  expect findings_of("+1126000 {two}") == [:missed_start]
  expect findings_of("+1126001 {two}") == [:fault(:stray_piece)]
  expect findings_of("+999000 {go}") == [:missed_start]
  expect findings_of("+999001 {go}") == [:fault(:stray_reply)]
}

test "what's left of a bad message is excused only until the channel falls quiet" {
  skipped: List<Finding> = [:fault(:misfit(:wrong_number(1, 2))), :abandoned(after(6))]
  expect findings_of("{first} {go} {two} {three} +1126000 {three}") == skipped
  expect findings_of("{first} {go} {two} {three} +1126001 {three}")
    == skipped + [Finding.fault(:stray_piece)]
}

// What the script's last frame adds to the findings of those before it.
fn last_findings(before: Str, last: Str) -> List<Finding> {
  findings_of("{before} {last}").split_off(findings_of(before).size)
}

const stray: List<Finding> = [:fault(:stray_piece)]

test "a late reply of any kind doesn't cut short the excuse for a piece" {
  opening =
    each(one, "{first} {go} {two}", "{first} 013E", "{first} {one} {overflow}", "013E {one}")
  reply = each(go, wait, overflow, "30", "330000")
  expect last_findings("{opening} +1126000 {reply}", "+1126000 {two}") == []
  expect last_findings("{opening} +1126000 {reply}", "+1126001 {two}") == stray
}

test "only a grant renews it, if the latest message was abandoned or none has begun" {
  opening = each("", one, "013E {first}", "{first} {go} {two}", "{first} {go_one} {one} {overflow}")
  expect last_findings("{opening} +5000000 {wait} +5000000 {each(go, "300080")}", two) == []
  expect last_findings("{opening} +5000000 {wait} +5000000 {each(wait, overflow, "30")}", two)
    == stray
}

test "a grant excuses nothing after a message that was delivered or refused" {
  ended =
    each("013E", "{first} {go} {one} {two} {three}", "{first} {overflow}", "{first} 013E 013E")
  expect last_findings("{ended} {each("", "+5000000")} {go}", one) == stray
  expect last_findings("{each("{first} 013E", "{first} {one} {overflow}")} +5000000 {go}", two)
    == stray
}

test "an extra piece is a fault whatever happened in the message, and replies stay excused" {
  opening = each(first, "{first} {first} {go}", "{first} {go} FF")
  delivered = "{opening} {one} {two} {three} {each("", go, wait)}"
  expect last_findings(delivered, "{go} {three} {go} {three}") == stray
  expect last_findings(delivered, three) == stray
}
