// `check`: which pieces and replies with no message under way are faults, and which are excused.
import server/scenarios { CommandResult, run_command }
import ../main { with_tool }

test "a stray piece is a fault only once the log has run for the timeout and a gap" with scenarios {
  with_tool(() => {
    expect run_command("check", input: "(5.0) can0 123#00\n(6.127) can0 7E0#2100").exit_code == 3
    expect run_command("check", input: "(5.0) can0 123#00\n(6.128) can0 7E0#2100").exit_code == 1
  })
}

test "a log may begin among pieces whose gap is longer than --timeout" with scenarios {
  log = """
    (0.0) can0 7E0#210708090A0B0C0D
    (0.1) can0 7E0#220E0F1011121314
    (0.2) can0 7E0#231516
    """

  stdout = """
    line 1 (0.000000) can0 7E0:7E8 missed the start of a message, which began before the log did
    messages: 0 delivered, 1 not delivered
    faults: 0 by senders, 0 by receivers
    frames: 3 checked, 0 of other identifiers

    """

  with_tool(() => {
    expect run_command("check --timeout 50ms", input: log) == CommandResult { exit_code: 3, stdout }
  })
}

test "only the receiver is blamed for late grants that the sender obeys" with scenarios {
  (early, late) = each(("1.05", "2.10"), ("1.20", "2.40"))
  log = """
    (0.000000) can0 7E0#1014010203040506
    ({early}0000) can0 7E8#300100
    ({early}1000) can0 7E0#210708090A0B0C0D
    ({late}0000) can0 7E8#300100
    ({late}1000) can0 7E0#220E0F1011121314
    """

  stdout = """
    line 2 ({early}0000) can0 7E0:7E8 FAULT by receiver 7E8: sent no reply in time after line 1 (0.000000)
    line 2 ({early}0000) can0 7E0:7E8 abandoned the message from line 1 after 6 of 20 bytes
    line 4 ({late}0000) can0 7E0:7E8 FAULT by receiver 7E8: replied with no message under way
    messages: 0 delivered, 1 not delivered
    faults: 0 by senders, 2 by receivers
    frames: 5 checked, 0 of other identifiers

    """

  with_tool(() => {
    expect run_command("check", input: log) == CommandResult { exit_code: 1, stdout }
  })
}

test "a grant renews the excuse after a missed start, but not after a delivery" with scenarios {
  log = """
    (0.000000) can0 7E0#210708090A0B0C0D
    (5.000000) can0 7E8#300100
    (6.127000) can0 7E0#220E0F1011121314
    (10.000000) can0 7E8#300100
    (11.127001) can0 7E0#2315161718191A1B
    (20.000000) can0 7E0#023E00
    (20.100000) can0 7E8#300100
    (20.101000) can0 7E0#210708090A0B0C0D
    """

  stdout = """
    line 1 (0.000000) can0 7E0:7E8 missed the start of a message, which began before the log did
    line 2 (5.000000) can0 7E0:7E8 FAULT by receiver 7E8: replied with no message under way
    line 4 (10.000000) can0 7E0:7E8 FAULT by receiver 7E8: replied with no message under way
    line 5 (11.127001) can0 7E0:7E8 FAULT by sender 7E0: sent a piece with no message under way
    line 6 (20.000000) can0 7E0:7E8 delivered 2 bytes from line 6: 3E00
    line 7 (20.100000) can0 7E0:7E8 FAULT by receiver 7E8: replied with no message under way
    line 8 (20.101000) can0 7E0:7E8 FAULT by sender 7E0: sent a piece with no message under way
    messages: 1 delivered, 1 not delivered
    faults: 2 by senders, 3 by receivers
    frames: 8 checked, 0 of other identifiers

    """

  with_tool(() => {
    expect run_command("check", input: log) == CommandResult { exit_code: 1, stdout }
  })
}

test "a late grant renews nothing after the single frame that interrupted a message"
    with scenarios {
  log = """
    (0.000) can0 7E0#1014010203040506
    (0.001) can0 7E8#300100
    (0.002) can0 7E0#023E00
    (0.003) can0 7E0#210708090A0B0C0D
    (5.000) can0 7E8#300100
    (5.001) can0 7E0#220E0F1011121314
    """

  stdout = """
    line 3 (0.002000) can0 7E0:7E8 FAULT by sender 7E0: began a new message before finishing the last
    line 3 (0.002000) can0 7E0:7E8 abandoned the message from line 1 after 6 of 20 bytes
    line 3 (0.002000) can0 7E0:7E8 delivered 2 bytes from line 3: 3E00
    line 5 (5.000000) can0 7E0:7E8 FAULT by receiver 7E8: replied with no message under way
    line 6 (5.001000) can0 7E0:7E8 FAULT by sender 7E0: sent a piece with no message under way
    messages: 1 delivered, 1 not delivered
    faults: 2 by senders, 1 by receivers
    frames: 6 checked, 0 of other identifiers

    """

  with_tool(() => {
    expect run_command("check", input: log) == CommandResult { exit_code: 1, stdout }
  })
}

test "an extra piece is reported after a sender ran ahead" with scenarios {
  log = """
    (0.000000) can0 7E0#1008010203040506
    (0.001000) can0 7E0#210708
    (0.002000) can0 7E8#300000
    (0.003000) can0 7E0#220708
    (0.004000) can0 7E0#230708
    """

  stdout = """
    line 2 (0.001000) can0 7E0:7E8 FAULT by sender 7E0: sent piece 1 without waiting for the receiver's permission
    line 2 (0.001000) can0 7E0:7E8 delivered 8 bytes from line 1: 0102030405060708
    line 4 (0.003000) can0 7E0:7E8 FAULT by sender 7E0: sent a piece with no message under way
    messages: 1 delivered, 0 not delivered
    faults: 2 by senders, 0 by receivers
    frames: 5 checked, 0 of other identifiers

    """

  with_tool(() => {
    expect run_command("check", input: log) == CommandResult { exit_code: 1, stdout }
  })
}

test "a stray piece or a malformed frame excuses more pieces, until a quiet" with scenarios {
  log = """
    (0.000) can0 7E0#023E00
    (0.001) can0 7E0#210708090A0B0C0D
    (1.051) can0 7E8#310000
    (1.052) can0 7E0#220E0F1011121314
    (5.000) can0 7E0#10140102
    (5.001) can0 7E8#300000
    (5.002) can0 7E0#210708090A0B0C0D
    (6.129001) can0 7E0#220E0F1011121314
    """

  stdout = """
    line 1 (0.000000) can0 7E0:7E8 delivered 2 bytes from line 1: 3E00
    line 2 (0.001000) can0 7E0:7E8 FAULT by sender 7E0: sent a piece with no message under way
    line 3 (1.051000) can0 7E0:7E8 FAULT by receiver 7E8: replied with no message under way
    line 5 (5.000000) can0 7E0:7E8 FAULT by sender 7E0: sent a first frame of fewer than 8 bytes
    line 8 (6.129001) can0 7E0:7E8 FAULT by sender 7E0: sent a piece with no message under way
    messages: 1 delivered, 0 not delivered
    faults: 3 by senders, 1 by receivers
    frames: 8 checked, 0 of other identifiers

    """

  with_tool(() => {
    expect run_command("check", input: log) == CommandResult { exit_code: 1, stdout }
  })
}

test "a piece after a refusal is excused only if the message had gone wrong" with scenarios {
  log = """
    (0.000) can0 7E0#1014010203040506
    (0.001) can0 7E0#210708090A0B0C0D
    (0.002) can0 7E8#320000
    (0.003) can0 7E0#220E0F1011121314
    (0.100) can0 7E0#1014010203040506
    (0.101) can0 7E8#320000
    (0.102) can0 7E0#210708090A0B0C0D
    (0.200) can0 7E0#1014010203040506
    (0.201) can0 7E8#300100
    (0.202) can0 7E0#210708090A0B0C0D
    (0.203) can0 7E8#320000
    (0.204) can0 7E0#220E0F1011121314
    """

  stdout = """
    line 2 (0.001000) can0 7E0:7E8 FAULT by sender 7E0: sent piece 1 without waiting for the receiver's permission
    line 3 (0.002000) can0 7E0:7E8 refused the message from line 1 after 13 of 20 bytes
    line 6 (0.101000) can0 7E0:7E8 refused the message from line 5 after 6 of 20 bytes
    line 7 (0.102000) can0 7E0:7E8 FAULT by sender 7E0: sent a piece with no message under way
    line 11 (0.203000) can0 7E0:7E8 FAULT by receiver 7E8: refused a message after taking some of its pieces
    line 11 (0.203000) can0 7E0:7E8 abandoned the message from line 8 after 13 of 20 bytes
    messages: 0 delivered, 3 not delivered
    faults: 2 by senders, 1 by receivers
    frames: 12 checked, 0 of other identifiers

    """

  with_tool(() => {
    expect run_command("check", input: log) == CommandResult { exit_code: 1, stdout }
  })
}
