// `generate`: its payload and options, its tick and its terms.
import server/scenarios { CommandResult, run_command, write_file }
import ../main { clean_log, refusal, run_under, with_tool }

test "generate prints both sides of the transfer" with scenarios {
  stdout = """
    (0.000000) can0 760#100F414243444546
    (0.000500) can0 768#300105CCCCCCCCCC
    (0.001000) can0 760#214748494A4B4C4D
    (0.001500) can0 768#300105CCCCCCCCCC
    (0.006500) can0 760#224E4FCCCCCCCCCC

    """

  with_tool(() => {
    generate = "generate -p 760:768 --profile 1:5ms"
    write_file("payload", "ABCDEFGHIJKLMNO")
    expect run_command("{generate} 4142434445464748494a '4B 4C' 4D4E4F") == CommandResult { stdout }
    expect run_command("{generate} --file payload") == CommandResult { stdout }
    expect run_command("{generate} --file -", input: "ABCDEFGHIJKLMNO") == CommandResult { stdout }
  })
}

test "generate's options set the padding, the bus and the times" with scenarios {
  stdout = """
    (2.000000) vcan1 18DA0BF1#1008010203040506
    (2.001000) vcan1 18DAF10B#300000
    (2.002000) vcan1 18DA0BF1#210708

    """

  with_tool(() => {
    generate = "generate -p 18DA0BF1:18DAF10B --profile 0:0ms"
    options = "--padding none --bus vcan1 --start 2s --frame-time 1ms"
    expect run_command("{generate} {options} 0102030405060708") == CommandResult { stdout }
    expect run_command("{generate} --padding 55 3E").stdout
      == "(0.000000) can0 18DA0BF1#013E555555555555\n"
  })
}

test "a wait lasts at least the frame time, which is also added to a gap" with scenarios {
  stdout = """
    (0.000000) can0 18DA28F1#100F414243444546
    (0.001000) can0 18DAF128#310000AAAAAAAAAA
    (0.002000) can0 18DAF128#3001F9AAAAAAAAAA
    (0.003000) can0 18DA28F1#214748494A4B4C4D
    (0.004000) can0 18DAF128#300005AAAAAAAAAA
    (0.009000) can0 18DA28F1#224E4FAAAAAAAAAA

    """

  generate = "generate -p 18DA28F1:18DAF128 --profile wait:300us,1:900us,0:5ms"
  with_tool(() => {
    write_file("payload", "ABCDEFGHIJKLMNO")
    expect run_command("{generate} --frame-time 1ms --padding aa -f payload")
      == CommandResult { stdout }
  })
}

test "generate prints nothing for a request that it can't meet" with scenarios {
  with_tool(() => {
    generate = "generate -p 760:768 --profile 1:5ms"
    either = refusal("give the payload either in hex or with --file")
    expect run_command(generate) == either
    expect run_command("{generate} 3E --file -") == either
    expect run_command("{generate} --file -") == refusal("a payload has 1 to 4294967295 bytes")
    expect run_command("{generate} 3E 0 0") == refusal("\"0\" isn't whole bytes in hex")
    expect run_command("{generate} 3E --padding CCCC")
      == refusal("--padding must be two hex digits, or none")

    for option in ["--frame-time 0s", "--frame-time 874ms", "--start=-1s", "--bus 'a b'"] {
      result = run_command("{generate} 3E {option}")
      expect result.exit_code == 2 and result.stdout == ""
    }
  })
}

// On a tick.

test "--tick counts from time 0, and not from --start" with scenarios {
  stdout = """
    (1.240000) can0 760#1008010203040506
    (1.250000) can0 768#300000CCCCCCCCCC
    (1.260000) can0 760#210708CCCCCCCCCC

    """

  with_tool(() => {
    generate = "generate -p 760:768 --profile 0:0ms --start 1.2345s"
    expect run_command("{generate} --tick 10ms 0102030405060708") == CommandResult { stdout }

    single = "generate -p 7E0:7E8 --profile 8:5ms --start 1700000000.000001s"
    expect run_command("{single} --tick 100ms 1003")
      == CommandResult { stdout: "(1700000000.100000) can0 7E0#021003CCCCCCCCCC\n" }
  })
}

test "--tick puts off a frame whose tick is taken" with scenarios {
  stdout = """
    (0.000000) can1 760#1016010203040506
    (0.001000) can1 768#300200
    (0.002000) can1 760#210708090A0B0C0D
    (0.003000) can1 760#220E0F1011121314
    (0.004000) can1 768#300200
    (0.005000) can1 760#231516

    """

  generate = "generate -p 760:768 --profile 2:0ms --tick 1ms --padding none --bus can1"
  with_tool(() => {
    expect run_command("{generate} 0102030405060708090A0B0C0D0E0F10111213141516")
      == CommandResult { stdout }
  })
}

test "--tick leaves alone frames that are on ticks already" with scenarios {
  stdout = """
    (0.000000) can0 760#1016010203040506
    (0.000500) can0 768#300205CCCCCCCCCC
    (0.001000) can0 760#210708090A0B0C0D
    (0.006500) can0 760#220E0F1011121314
    (0.007000) can0 768#310000CCCCCCCCCC
    (0.027000) can0 768#300001CCCCCCCCCC
    (0.027500) can0 760#231516CCCCCCCCCC

    """

  generate = "generate -p 760:768 --profile 2:5ms,wait:20ms,0:1ms --tick 100us"
  with_tool(() => {
    expect run_command("{generate} 0102030405060708090A0B0C0D0E0F10111213141516")
      == CommandResult { stdout }
  })
}

test "a tick is from 1us to 100ms, and goes into a second" with scenarios {
  generate = "generate -p 760:768 --profile 0:0ms"
  with_tool(() => {
    for tick in ["0s", "3ms", "125ms", "1s", "3us", "128us", "-1ms", "1.5us", "10", "soon"] {
      result = run_command("{generate} --tick {tick} 1003")
      expect result.exit_code == 2 and result.stdout == "" and result.stderr.contains("--tick")
    }

    for tick in ["1us", "64us", "2.5ms", "62.5ms", "0.1s"] {
      expect run_command("{generate} --tick {tick} 1003")
        == CommandResult { stdout: "(0.000000) can0 760#021003CCCCCCCCCC\n" }
    }

    expect run_command("generate --help").stdout.contains("--tick TIME")
    expect run_command("check --tick 1ms", input: clean_log).exit_code == 2
  })
}

// Under terms.

test "generate pads as each side's terms say, and ignores other identifiers" with scenarios {
  stdout = """
    (0.000000) can0 760#1008010203040506
    (0.000500) can0 768#310000AAAAAAAAAA
    (0.020500) can0 768#300105AAAAAAAAAA
    (0.021000) can0 760#210708

    """

  generate = "generate -p 760:768 --profile wait:20ms,1:5ms,9:127ms"
  listed = "768 delay=20ms waits=1 block=1 padding=AA\n7E0 padding=55\n"
  with_tool(() => {
    expect run_under(listed, "{generate} --padding none 0102030405060708")
      == CommandResult { stdout }
    expect run_under("760 padding=55", "{generate} --padding 00 3E")
      == CommandResult { stdout: "(0.000000) can0 760#013E555555555555\n" }
  })
}

test "generate prints nothing if any frame would break a term" with scenarios {
  generate = "generate -p 760:768 --profile 1:5ms,wait:20ms,wait:20ms,0:1ms"
  command = "{generate} 0102030405060708090A0B0C0D0E"
  with_tool(() => {
    expect run_under("768 delay=20ms waits=1\n", command)
      == refusal("768 would break its term waits=1 with 2")
    expect run_under("768 delay=19999us", command)
      == refusal("768 would break its term delay=19999us with 20ms")
    expect run_under("768 block=1..8", command)
      == refusal("768 would break its term block=1..8 with 0")
    expect run_under("768 gap=5ms", command) == refusal("768 would break its term gap=5ms with 1ms")
    expect run_under("760 delay=0", "generate -p 760:768 --profile 0:0ms 0102030405060708")
      == refusal("760 would break its term delay=0 with 0.5ms")
    expect run_under("123 waits", command).stderr.contains("line 1 of the terms file")
  })
}

test "terms pad and judge the frames as --tick places them" with scenarios {
  stdout = """
    (0.002000) can0 760#100E010203040506
    (0.004000) can0 768#300000AAAAAAAAAA
    (0.006000) can0 760#210708090A0B0C0D
    (0.008000) can0 760#220E555555555555

    """

  plain = "generate -p 760:768 --profile 0:0ms --start 300us 0102030405060708090A0B0C0D0E"
  ticked = "{plain} --tick 2ms"
  with_tool(() => {
    expect run_under("768 padding=AA\n760 padding=55\n", ticked) == CommandResult { stdout }
    expect run_under("768 delay=2ms padding=AA\n760 padding=55", ticked) == CommandResult { stdout }
    expect run_under("768 delay=1ms", plain).exit_code == 0
    expect run_under("768 delay=1ms", ticked)
      == refusal("768 would break its term delay=1ms with 2ms")
  })
}
