// `check`: gaps, timeouts and retries, and the options that adjust them.
import server/scenarios { CommandResult, run_command }
import ../main { with_tool }

test "--tolerance allows for jitter in the log's times" with scenarios {
  log = """
    (0.0000) can0 7E0#1014010203040506
    (0.0010) can0 7E8#300005
    (0.0020) can0 7E0#210708090A0B0C0D
    (0.0069) can0 7E0#220E0F1011121314
    """

  with_tool(() => {
    strict = run_command("check", input: log)
    expect strict.exit_code == 1
    expect strict.stdout.contains(
      "sender 7E0: sent piece 2 after 4.9ms, but the minimum gap is 5ms"
    )
    expect run_command("check --tolerance 99us", input: log).exit_code == 1
    expect run_command("check --tolerance 100us", input: log).exit_code == 0
    expect run_command("check --tolerance=-1ms", input: log).exit_code == 2
  })
}

test "--gap-within-blocks lets a block's first piece come at once, but not its second"
    with scenarios {
  blocks = """
    (0.001000) can0 7E8#300214
    (0.002000) can0 7E0#210708090A0B0C0D
    (0.022000) can0 7E0#220E0F1011121314
    (0.023000) can0 7E8#300214
    (0.024000) can0 7E0#2315161718191A1B
    """

  prompt = "(0.000000) can0 7E0#101B010203040506\n{blocks}"
  prompt_report = """
    line 6 (0.024000) can0 7E0:7E8 delivered 27 bytes from line 1: 0102030405060708090A0B0C0D0E0F101112131415161718191A1B
    messages: 1 delivered, 0 not delivered
    faults: 0 by senders, 0 by receivers
    frames: 6 checked, 0 of other identifiers

    """

  hasty = "(0.000000) can0 7E0#1022010203040506\n{blocks}\n(0.025000) can0 7E0#241C1D1E1F202122"
  hasty_report = """
    line 7 (0.025000) can0 7E0:7E8 FAULT by sender 7E0: sent piece 4 after 1ms, but the minimum gap is 20ms
    line 7 (0.025000) can0 7E0:7E8 delivered 34 bytes from line 1: 0102030405060708090A0B0C0D0E0F101112131415161718191A1B1C1D1E1F202122
    messages: 1 delivered, 0 not delivered
    faults: 1 by senders, 0 by receivers
    frames: 7 checked, 0 of other identifiers

    """

  with_tool(() => {
    expect run_command("check", input: prompt).exit_code == 1
    expect run_command("check --gap-within-blocks", input: prompt)
      == CommandResult { stdout: prompt_report }
    expect run_command("check --gap-within-blocks", input: hasty)
      == CommandResult { exit_code: 1, stdout: hasty_report }
  })
}

test "--gap-within-blocks lifts nothing after a reply in the middle of a block" with scenarios {
  log = """
    (0.000000) can0 7E0#1014010203040506
    (0.001000) can0 7E8#300014
    (0.002000) can0 7E0#210708090A0B0C0D
    (0.003000) can0 7E8#300014
    (0.004000) can0 7E0#220E0F1011121314
    """

  stdout = """
    line 4 (0.003000) can0 7E0:7E8 FAULT by receiver 7E8: replied in the middle of a block
    line 5 (0.004000) can0 7E0:7E8 FAULT by sender 7E0: sent piece 2 after 2ms, but the minimum gap is 20ms
    line 5 (0.004000) can0 7E0:7E8 delivered 20 bytes from line 1: 0102030405060708090A0B0C0D0E0F1011121314
    messages: 1 delivered, 0 not delivered
    faults: 1 by senders, 1 by receivers
    frames: 5 checked, 0 of other identifiers

    """

  with_tool(() => {
    expect run_command("check --gap-within-blocks", input: log)
      == CommandResult { exit_code: 1, stdout }
  })
}

test "other traffic shows that a silence outlasted --timeout" with scenarios {
  log = "(5.0) can0 7E0#1014010203040506\n(5.2) can0 123#00"
  stdout = """
    end of log can0 7E0:7E8 FAULT by receiver 7E8: sent no reply in time after line 1 (5.000000)
    end of log can0 7E0:7E8 abandoned the message from line 1 after 6 of 20 bytes
    messages: 0 delivered, 1 not delivered
    faults: 0 by senders, 1 by receivers
    frames: 1 checked, 1 of other identifiers

    """

  with_tool(() => {
    expect run_command("check", input: log).exit_code == 3
    expect run_command("check --timeout 150ms", input: log)
      == CommandResult { exit_code: 1, stdout }
    expect run_command("check --timeout 0s", input: log).exit_code == 2
  })
}

test "a dead control unit is blamed, and not the tester that retries" with scenarios {
  log = """
    (0.000000) can0 7E0#1014010203040506
    (1.000000) can0 7E0#1014010203040506
    (2.000000) can0 7E0#1014010203040506
    (3.000000) can0 7E8#300000
    (3.001000) can0 7E0#210708090A0B0C0D
    (3.002000) can0 7E0#220E0F1011121314
    """

  stdout = """
    line 2 (1.000000) can0 7E0:7E8 FAULT by receiver 7E8: sent no reply in time after line 1 (0.000000)
    line 2 (1.000000) can0 7E0:7E8 abandoned the message from line 1 after 6 of 20 bytes
    line 3 (2.000000) can0 7E0:7E8 FAULT by receiver 7E8: sent no reply in time after line 2 (1.000000)
    line 3 (2.000000) can0 7E0:7E8 abandoned the message from line 2 after 6 of 20 bytes
    line 6 (3.002000) can0 7E0:7E8 delivered 20 bytes from line 3: 0102030405060708090A0B0C0D0E0F1011121314
    messages: 1 delivered, 2 not delivered
    faults: 0 by senders, 2 by receivers
    frames: 6 checked, 0 of other identifiers

    """

  with_tool(() => {
    expect run_command("check", input: log) == CommandResult { exit_code: 1, stdout }
  })
}

test "a retry may be early by --tolerance, and no more" with scenarios {
  log = """
    (0.000000) can0 7E0#1014010203040506
    (0.999000) can0 7E0#1014010203040506
    (1.997999) can0 7E0#021003
    """

  stdout = """
    line 2 (0.999000) can0 7E0:7E8 FAULT by receiver 7E8: sent no reply in time after line 1 (0.000000)
    line 2 (0.999000) can0 7E0:7E8 abandoned the message from line 1 after 6 of 20 bytes
    line 3 (1.997999) can0 7E0:7E8 FAULT by sender 7E0: began a new message before finishing the last
    line 3 (1.997999) can0 7E0:7E8 abandoned the message from line 2 after 6 of 20 bytes
    line 3 (1.997999) can0 7E0:7E8 delivered 2 bytes from line 3: 1003
    messages: 1 delivered, 2 not delivered
    faults: 1 by senders, 1 by receivers
    frames: 3 checked, 0 of other identifiers

    """

  with_tool(() => {
    expect run_command("check --tolerance 1ms", input: log)
      == CommandResult { exit_code: 1, stdout }
  })
}
