// The helpers for the tests in end_to_end/, which run the real main on a simulated machine. Each
// file there has one subject, which its first line names.
import codec
import sim
import server/scenarios { CommandResult, run_command, write_file }

pub fn with_tool(scene: fn()) { scenarios.run(main, autostart: false, scene) }

pub fn refusal(message: Str) -> CommandResult {
  CommandResult { exit_code: 2, stderr: "brakebench: {message}\n" }
}

// Runs the command with a terms file that holds `listed`.
pub fn run_under(listed: Str, command: Str, input: Str = "") -> CommandResult {
  write_file("terms.txt", listed)
  run_command("{command} --terms terms.txt", input: input)
}

pub const clean_log = """
  # Reads a part number.
  (0.000) can0 7E0#0322F187CCCCCCCC
  (0.001) can0 123#FFFF
  (0.010) can0 7E8#100A62F187414243
  (0.011) can0 7E0#300000CCCCCCCCCC
  (0.012) can0 7E8#2144454647AAAAAA
  """

// One identifier's terms, for a test to draw.
pub table Demand | line: Str {
  prompt         | "delay=500us"
  patient        | "delay=100ms waits=1"
  never_waits    | "waits=0 padding=00"
  small_blocks   | "block=0..8"
  short_gaps     | "padding=AA gap=0..10ms"
  padded         | "padding=55"
}

test "generate prints both sides of the transfer" with scenarios {
  stdout = """
    (0.000000) can0 760#100F414243444546
    (0.000500) can0 768#300105CCCCCCCCCC
    (0.001000) can0 760#214748494A4B4C4D
    (0.001500) can0 768#300105CCCCCCCCCC
    (0.006500) can0 760#224E4FCCCCCCCCCC

    """

  with_tool(() => {
    generate = "generate -p 760:768 --profile 1:5ms"
    write_file("payload", "ABCDEFGHIJKLMNO")
    expect run_command("{generate} 4142434445464748494a '4B 4C' 4D4E4F") == CommandResult { stdout }
    expect run_command("{generate} --file payload") == CommandResult { stdout }
    expect run_command("{generate} --file -", input: "ABCDEFGHIJKLMNO") == CommandResult { stdout }
  })
}

test "generate's options set the padding, the bus and the times" with scenarios {
  stdout = """
    (2.000000) vcan1 18DA0BF1#1008010203040506
    (2.001000) vcan1 18DAF10B#300000
    (2.002000) vcan1 18DA0BF1#210708

    """

  with_tool(() => {
    generate = "generate -p 18DA0BF1:18DAF10B --profile 0:0ms"
    options = "--padding none --bus vcan1 --start 2s --frame-time 1ms"
    expect run_command("{generate} {options} 0102030405060708") == CommandResult { stdout }
    expect run_command("{generate} --padding 55 3E").stdout
      == "(0.000000) can0 18DA0BF1#013E555555555555\n"
  })
}

test "generate prints nothing for a request that it can't meet" with scenarios {
  with_tool(() => {
    generate = "generate -p 760:768 --profile 1:5ms"
    either = refusal("give the payload either in hex or with --file")
    expect run_command(generate) == either
    expect run_command("{generate} 3E --file -") == either
    expect run_command("{generate} --file -") == refusal("a payload has 1 to 4294967295 bytes")
    expect run_command("{generate} 3E 0 0") == refusal("\"0\" isn't whole bytes in hex")
    expect run_command("{generate} 3E --padding CCCC")
      == refusal("--padding must be two hex digits, or none")

    for option in ["--frame-time 0s", "--frame-time 874ms", "--start=-1s", "--bus 'a b'"] {
      result = run_command("{generate} 3E {option}")
      expect result.exit_code == 2 and result.stdout == ""
    }
  })
}

test "check passes whatever generate prints" (payload: Payload, profile: Profile, pair: Pair)
    with scenarios {
  if pair.sender == pair.receiver { return }
  with_tool(() => {
    log = run_command("generate -p {pair} --profile {profile} -f -", input: payload)
    result = run_command("check -p {pair}", input: log.stdout)
    expect log.exit_code == 0 and result.exit_code == 0
    expect result.stdout.contains(" {pair} delivered ")
    expect result.stdout.contains("from line 1: {codec.hex(payload).upper_ascii()}\n")
  })
}

test "a log that keeps its terms passes, and says how many frames were judged" with scenarios {
  listed = "# brake unit\n768 delay=20ms waits=1 block=0..2 gap=1ms..5ms padding=CC\n\n760 delay=500us padding=CC\n"
  log = """
    (0.000000) can0 760#1016010203040506
    (0.000500) can0 768#300205CCCCCCCCCC
    (0.001000) can0 760#210708090A0B0C0D
    (0.006500) can0 760#220E0F1011121314
    (0.007000) can0 768#310000CCCCCCCCCC
    (0.027000) can0 768#300001CCCCCCCCCC
    (0.027500) can0 760#231516CCCCCCCCCC
    """

  stdout = """
    line 7 (0.027500) can0 760:768 delivered 22 bytes from line 1: 0102030405060708090A0B0C0D0E0F10111213141516
    messages: 1 delivered, 0 not delivered
    faults: 0 by senders, 0 by receivers
    frames: 7 checked, 0 of other identifiers
    terms broken by 768 on can0: delay 0 of 3, waits 0 of 3, block 0 of 2, gap 0 of 2, padding 0 of 3
    terms broken by 760 on can0: delay 0 of 3, padding 0 of 4

    """

  with_tool(() => {
    expect run_under(listed, "check -p 760:768", log) == CommandResult { stdout }
  })
}

test "only the first breach of each term is a fault, in the order of the file" with scenarios {
  listed = "760 delay=10ms\n768 gap=500us..10ms block=2..16 waits=1 delay=25ms\n"
  log = """
    (0.000000) can0 760#1022010203040506
    (0.030000) can0 768#300114CCCCCCCCCC
    (0.031000) can0 760#210708090A0B0C0D
    (0.032000) can0 768#310000CCCCCCCCCC
    (0.042000) can0 768#310000CCCCCCCCCC
    (0.052000) can0 768#310000CCCCCCCCCC
    (0.062000) can0 768#3002F5CCCCCCCCCC
    (0.073000) can0 760#220E0F1011121314
    (0.074000) can0 760#2315161718191A1B
    (0.075000) can0 768#310000CCCCCCCCCC
    (0.076000) can0 768#3000F4CCCCCCCCCC
    (0.077000) can0 760#241C1D1E1F202122
    """

  stdout = """
    line 2 (0.030000) can0 760:768 FAULT by receiver 768: broke its term gap=500us..10ms with 20ms
    line 2 (0.030000) can0 760:768 FAULT by receiver 768: broke its term block=2..16 with 1
    line 2 (0.030000) can0 760:768 FAULT by receiver 768: broke its term delay=25ms with 30ms
    line 5 (0.042000) can0 760:768 FAULT by receiver 768: broke its term waits=1 with 2
    line 8 (0.073000) can0 760:768 FAULT by sender 760: broke its term delay=10ms with 11ms
    line 12 (0.077000) can0 760:768 delivered 34 bytes from line 1: 0102030405060708090A0B0C0D0E0F101112131415161718191A1B1C1D1E1F202122
    messages: 1 delivered, 0 not delivered
    faults: 1 by senders, 4 by receivers
    frames: 12 checked, 0 of other identifiers
    terms broken by 760 on can0: delay 1 of 4
    terms broken by 768 on can0: gap 2 of 3, block 2 of 3, waits 2 of 7, delay 1 of 7

    """

  with_tool(() => {
    expect run_under(listed, "check -p 760:768", log) == CommandResult { exit_code: 1, stdout }
  })
}

test "an identifier has one score on each bus, as sender and as receiver" with scenarios {
  listed = "7E0 padding=55\n7E8 padding=AA\n"
  log = """
    (0.000000) can1 7E0#0322F19055555555
    (0.001000) can1 7E8#100962F190010203
    (0.002000) can1 7E0#3000005555555555
    (0.003000) can1 7E8#2104AAAA00AAAAAA
    (0.004000) can0 7E0#023E00
    (0.005000) can0 7E8#027E00AAAAAAAAAA
    (0.006000) can1 7E8#027E00
    (0.007000) can1 7E0#0210035555555500
    """

  stdout = """
    line 1 (0.000000) can1 7E0:7E8 delivered 3 bytes from line 1: 22F190
    line 4 (0.003000) can1 7E8:7E0 delivered 9 bytes from line 2: 62F19001020304AAAA
    line 4 (0.003000) can1 7E8:7E0 FAULT by sender 7E8: broke its term padding=AA with 2104AAAA00AAAAAA
    line 5 (0.004000) can0 7E0:7E8 delivered 2 bytes from line 5: 3E00
    line 5 (0.004000) can0 7E0:7E8 FAULT by sender 7E0: broke its term padding=55 with 023E00
    line 6 (0.005000) can0 7E8:7E0 delivered 2 bytes from line 6: 7E00
    line 7 (0.006000) can1 7E8:7E0 delivered 2 bytes from line 7: 7E00
    line 8 (0.007000) can1 7E0:7E8 delivered 2 bytes from line 8: 1003
    line 8 (0.007000) can1 7E0:7E8 FAULT by sender 7E0: broke its term padding=55 with 0210035555555500
    messages: 6 delivered, 0 not delivered
    faults: 3 by senders, 0 by receivers
    frames: 8 checked, 0 of other identifiers
    terms broken by 7E0 on can1: padding 1 of 3
    terms broken by 7E0 on can0: padding 1 of 1
    terms broken by 7E8 on can1: padding 2 of 3
    terms broken by 7E8 on can0: padding 0 of 1

    """

  with_tool(() => {
    expect run_under(listed, "check", log) == CommandResult { exit_code: 1, stdout }
  })
}

test "terms hide no other fault, and keep the sender's excuses" with scenarios {
  listed = "7E8 delay=25ms waits=0 block=2\n"
  log = """
    (0.000000) can0 7E0#1016010203040506
    (0.001000) can0 7E8#300205
    (0.002000) can0 7E0#210708090A0B0C0D
    (0.003000) can0 7E0#220E0F1011121314
    (0.103000) can0 7E8#300205
    (0.104000) can0 7E8#300805
    (0.105000) can0 7E0#1008010203040506
    (0.205000) can0 7E8#310000
    (0.305000) can0 7E8#300205
    (0.306000) can0 7E0#210708
    (2.000000) can0 7E0#1008010203040506
    (3.500000) can0 7E8#300205
    """

  stdout = """
    line 4 (0.003000) can0 7E0:7E8 FAULT by sender 7E0: sent piece 2 after 1ms, but the minimum gap is 5ms
    line 6 (0.104000) can0 7E0:7E8 FAULT by receiver 7E8: replied in the middle of a block
    line 6 (0.104000) can0 7E0:7E8 FAULT by receiver 7E8: broke its term block=2 with 8
    line 7 (0.105000) can0 7E0:7E8 FAULT by sender 7E0: began a new message before finishing the last
    line 7 (0.105000) can0 7E0:7E8 abandoned the message from line 1 after 20 of 22 bytes
    line 10 (0.306000) can0 7E0:7E8 delivered 8 bytes from line 7: 0102030405060708
    line 12 (3.500000) can0 7E0:7E8 FAULT by receiver 7E8: sent no reply in time after line 11 (2.000000)
    line 12 (3.500000) can0 7E0:7E8 abandoned the message from line 11 after 6 of 8 bytes
    messages: 1 delivered, 2 not delivered
    faults: 2 by senders, 3 by receivers
    frames: 12 checked, 0 of other identifiers
    terms broken by 7E8 on can0: delay 0 of 1, waits 0 of 2, block 1 of 5

    """

  with_tool(() => {
    expect run_under(listed, "check", log) == CommandResult { exit_code: 1, stdout }
  })
}

test "terms that no frame was checked against exit with 3" with scenarios {
  listed = "768 waits=0\n7E8 delay=25ms\n7E1 padding=55\n"
  log = """
    (0.000000) can0 7E0#1008010203040506
    (0.026000) can0 7E8#300000
    (0.027000) can0 7E0#210708
    (0.028000) can0 768#310000
    """

  stdout = """
    line 3 (0.027000) can0 7E0:7E8 delivered 8 bytes from line 1: 0102030405060708
    messages: 1 delivered, 0 not delivered
    faults: 0 by senders, 0 by receivers
    frames: 3 checked, 1 of other identifiers
    terms not checked for 768: no frames
    terms broken by 7E8 on can0: delay 0 of 1
    terms not checked for 7E1: no frames

    """

  with_tool(() => {
    expect run_under(listed, "check --tolerance 1ms", log) == CommandResult { exit_code: 3, stdout }
  })
}

test "a malformed frame is checked but not judged, and a fault outranks unchecked terms"
    with scenarios {
  stdout = """
    line 1 (0.000000) can0 7E0:7E8 FAULT by sender 7E0: sent a frame of an unknown kind
    messages: 0 delivered, 0 not delivered
    faults: 1 by senders, 0 by receivers
    frames: 1 checked, 0 of other identifiers
    terms not checked for 7E8: no frames
    terms broken by 7E0 on can0: padding 0 of 0

    """

  log = "(0.0) can0 7E0#FF\n(0.1) can0 7E8#R"
  with_tool(() => {
    expect run_under("7e8 waits=0\n7e0 padding=55", "check", log)
      == CommandResult { exit_code: 1, stdout }
  })
}

test "a terms file that can't be used is refused before any output" with scenarios {
  log = "(0.000000) can0 7E0#023E005555555555\n"
  with_tool(() => {
    expect run_under("# bench 4\n7E0 padding=55\n7E8 gap=10ms..500us\n", "check", log)
      == refusal("line 3 of the terms file: a range must begin with its lower end")
    for empty in ["", "\n# bench 4\n"] {
      expect run_under(empty, "check", log) == refusal("the terms file has no terms")
    }

    expect run_command("check --terms absent.txt", input: log)
      == refusal("\"absent.txt\": no such file or folder")
  })
}

test "terms don't add a pair to those that are checked" with scenarios {
  with_tool(() => {
    expect run_under("760 padding=55\n768 waits=0", "check", "(0.0) can0 760#013E")
      == refusal("no frame in the log belongs to a pair; name the pairs with --pair")
  })
}

test "generate pads as each side's terms say, and ignores other identifiers" with scenarios {
  stdout = """
    (0.000000) can0 760#1008010203040506
    (0.000500) can0 768#310000AAAAAAAAAA
    (0.020500) can0 768#300105AAAAAAAAAA
    (0.021000) can0 760#210708

    """

  generate = "generate -p 760:768 --profile wait:20ms,1:5ms,9:127ms"
  listed = "768 delay=20ms waits=1 block=1 padding=AA\n7E0 padding=55\n"
  with_tool(() => {
    expect run_under(listed, "{generate} --padding none 0102030405060708")
      == CommandResult { stdout }
    expect run_under("760 padding=55", "{generate} --padding 00 3E")
      == CommandResult { stdout: "(0.000000) can0 760#013E555555555555\n" }
  })
}

test "generate prints nothing if any frame would break a term" with scenarios {
  generate = "generate -p 760:768 --profile 1:5ms,wait:20ms,wait:20ms,0:1ms"
  command = "{generate} 0102030405060708090A0B0C0D0E"
  with_tool(() => {
    expect run_under("768 delay=20ms waits=1\n", command)
      == refusal("768 would break its term waits=1 with 2")
    expect run_under("768 delay=19999us", command)
      == refusal("768 would break its term delay=19999us with 20ms")
    expect run_under("768 block=1..8", command)
      == refusal("768 would break its term block=1..8 with 0")
    expect run_under("768 gap=5ms", command) == refusal("768 would break its term gap=5ms with 1ms")
    expect run_under("760 delay=0", "generate -p 760:768 --profile 0:0ms 0102030405060708")
      == refusal("760 would break its term delay=0 with 0.5ms")
    expect run_under("123 waits", command).stderr.contains("line 1 of the terms file")
  })
}

test "generate refuses just the frames that check would blame for a term" (
  payload: Payload,
  profile: Profile,
  sender: Demand,
  receiver: Demand,
) with scenarios {
  listed = "760 {sender.line}\n768 {receiver.line}"
  generate = "generate -p 760:768 --profile {profile} --padding none -f payload"
  with_tool(() => {
    write_file("payload", payload)
    log = run_under(listed, generate)
    if log.exit_code == 0 {
      result = run_under(listed, "check -p 760:768", log.stdout)
      expect result.exit_code == if payload.size <= 7 { 3 } else { 0 }
      expect result.stdout.contains("from line 1: {codec.hex(payload).upper_ascii()}\n")
      return
    }

    // Padding can always be kept, so only the other terms can be the reason.
    expect log.exit_code == 2 and log.stdout == ""
    result = run_under(listed, "check -p 760:768", run_command(generate).stdout)
    (_, reason) = log.stderr.cut_text("would break its term ")
    expect reason is some(breach) and result.stdout.contains("broke its term {breach}")
    expect not log.stderr.contains("padding")
  })
}

test "--tick counts from time 0, and not from --start" with scenarios {
  stdout = """
    (1.240000) can0 760#1008010203040506
    (1.250000) can0 768#300000CCCCCCCCCC
    (1.260000) can0 760#210708CCCCCCCCCC

    """

  with_tool(() => {
    generate = "generate -p 760:768 --profile 0:0ms --start 1.2345s"
    expect run_command("{generate} --tick 10ms 0102030405060708") == CommandResult { stdout }

    single = "generate -p 7E0:7E8 --profile 8:5ms --start 1700000000.000001s"
    expect run_command("{single} --tick 100ms 1003")
      == CommandResult { stdout: "(1700000000.100000) can0 7E0#021003CCCCCCCCCC\n" }
  })
}

test "--tick puts off a frame whose tick is taken" with scenarios {
  stdout = """
    (0.000000) can1 760#1016010203040506
    (0.001000) can1 768#300200
    (0.002000) can1 760#210708090A0B0C0D
    (0.003000) can1 760#220E0F1011121314
    (0.004000) can1 768#300200
    (0.005000) can1 760#231516

    """

  generate = "generate -p 760:768 --profile 2:0ms --tick 1ms --padding none --bus can1"
  with_tool(() => {
    expect run_command("{generate} 0102030405060708090A0B0C0D0E0F10111213141516")
      == CommandResult { stdout }
  })
}

test "--tick leaves alone frames that are on ticks already" with scenarios {
  stdout = """
    (0.000000) can0 760#1016010203040506
    (0.000500) can0 768#300205CCCCCCCCCC
    (0.001000) can0 760#210708090A0B0C0D
    (0.006500) can0 760#220E0F1011121314
    (0.007000) can0 768#310000CCCCCCCCCC
    (0.027000) can0 768#300001CCCCCCCCCC
    (0.027500) can0 760#231516CCCCCCCCCC

    """

  generate = "generate -p 760:768 --profile 2:5ms,wait:20ms,0:1ms --tick 100us"
  with_tool(() => {
    expect run_command("{generate} 0102030405060708090A0B0C0D0E0F10111213141516")
      == CommandResult { stdout }
  })
}

test "terms pad and judge the frames as --tick places them" with scenarios {
  stdout = """
    (0.002000) can0 760#100E010203040506
    (0.004000) can0 768#300000AAAAAAAAAA
    (0.006000) can0 760#210708090A0B0C0D
    (0.008000) can0 760#220E555555555555

    """

  plain = "generate -p 760:768 --profile 0:0ms --start 300us 0102030405060708090A0B0C0D0E"
  ticked = "{plain} --tick 2ms"
  with_tool(() => {
    expect run_under("768 padding=AA\n760 padding=55\n", ticked) == CommandResult { stdout }
    expect run_under("768 delay=2ms padding=AA\n760 padding=55", ticked) == CommandResult { stdout }
    expect run_under("768 delay=1ms", plain).exit_code == 0
    expect run_under("768 delay=1ms", ticked)
      == refusal("768 would break its term delay=1ms with 2ms")
  })
}

test "a tick is from 1us to 100ms, and goes into a second" with scenarios {
  generate = "generate -p 760:768 --profile 0:0ms"
  with_tool(() => {
    for tick in ["0s", "3ms", "125ms", "1s", "3us", "128us", "-1ms", "1.5us", "10", "soon"] {
      result = run_command("{generate} --tick {tick} 1003")
      expect result.exit_code == 2 and result.stdout == "" and result.stderr.contains("--tick")
    }

    for tick in ["1us", "64us", "2.5ms", "62.5ms", "0.1s"] {
      expect run_command("{generate} --tick {tick} 1003")
        == CommandResult { stdout: "(0.000000) can0 760#021003CCCCCCCCCC\n" }
    }

    expect run_command("generate --help").stdout.contains("--tick TIME")
    expect run_command("check --tick 1ms", input: clean_log).exit_code == 2
  })
}

test "check passes whatever generate prints on a rig's tick" (
  payload: Payload,
  profile: Profile,
  start: u32,
  frame_time: FrameTime,
) with scenarios {
  tick = sim.one_of([100, 1000, 2000, 10_000, 100_000])
  times = "--start {start}us --frame-time {frame_time}us --tick {tick}us"
  with_tool(() => {
    log = run_command("generate -p 7E0:7E8 --profile {profile} {times} -f -", input: payload)
    result = run_command("check", input: log.stdout)
    expect log.exit_code == 0 and result.exit_code == 0
    expect result.stdout.contains("from line 1: {codec.hex(payload).upper_ascii()}\n")
    for line in log.stdout.lines() {
      expect candump.parse(line) is some(entry) and entry.time % tick == 0
    }
  })
}

// The last column says whether a frame breaks block=1..8, if that judges it.
table Sent    | bytes: Str         | breaks_block: Bool? {
  single      | "013E"             | none
  short_first | "1008010203040506" | none
  long_first  | "1014010203040506" | none
  piece_one   | "210708090A0B0C0D" | none
  piece_two   | "220E0F1011121314" | none
  junk        | "FF"               | none
  grant_one   | "300105AAAAAAAAAA" | false
  grant_all   | "3000FA"           | true
  wait        | "310000"           | none
  overflow    | "320000"           | none
  short_grant | "3000"             | none
}

type Bus = can0 | can1

table Unit | id: Str {
  tester   | "7E0"
  brakes   | "7E8"
}

data Step { bus: Bus, unit: Unit, sent: Sent, pause: u16 }
type Steps = List<Step> where not it.is_empty()

fn log_of(steps: [Step]) -> Text {
  var log = "", time = 0
  for step in steps {
    time += Int(step.pause) * 10
    log.add("({candump.format_time(time)}) {step.bus.name} {step.unit.id}#{step.sent.bytes}\n")
  }

  log
}

test "terms only add faults to a report" (steps: Steps, tester: Demand, brakes: Demand)
    with scenarios {
  with_tool(() => {
    plain = run_command("check", input: log_of(steps))
    held = run_under("7E0 {tester.line}\n7E8 {brakes.line}", "check", log_of(steps))
    lines = held.stdout.lines()
    breaches = lines.filter(line => line.contains("broke its term"))
    expect lines.filter(line => not line.contains("term") and not line.starts_with("faults"))
      == plain.stdout.lines().filter(line => not line.starts_with("faults"))

    senders = lines.count(line => line.contains("FAULT by sender"))
    receivers = lines.count(line => line.contains("FAULT by receiver"))
    expect lines.has("faults: {senders} by senders, {receivers} by receivers")

    is_one_silent = Unit.all.any(unit => steps.all(step => step.unit != unit))
    expect held.exit_code
      == if plain.exit_code == 1 or not breaches.is_empty() {
        1
      } else if is_one_silent {
        3
      } else {
        plain.exit_code
      }
  })
}

test "each identifier has its own score and first breach on each bus" (steps: Steps)
    with scenarios {
  var scores = "", first_breaches = List<Int>()
  for unit in [Unit.brakes, Unit.tester] {
    var buses = List<Bus>()
    for step in steps.filter(step => step.unit == unit) { buses.push_unique(step.bus) }
    if buses.is_empty() { scores.add("terms not checked for {unit.id}: no frames\n") }
    for bus in buses {
      rulings = steps.map(step => {
        if step.unit == unit and step.bus == bus { step.sent.breaks_block } else { none }
      })

      broken = rulings.count(ruling => ruling == true)
      judged = rulings.count(ruling => ruling is not none)
      scores.add("terms broken by {unit.id} on {bus.name}: block {broken} of {judged}\n")
      if rulings.find(true) is some(index) { first_breaches.push(index + 1) }
    }
  }

  with_tool(() => {
    stdout = run_under("7E8 block=1..8\n7E0 block=1..8", "check", log_of(steps)).stdout
    expect stdout.ends_with("of other identifiers\n{scores}")
    breaches = stdout.lines().filter(line => line.contains("broke its term"))
    expect breaches.filter_map(line => line.words().get(1)?.to_int()) == first_breaches.sorted()
  })
}

test "a second --terms is refused" with scenarios {
  log = """
    (0.000000) can0 760#1008010203040506
    (0.001000) can0 768#300000CCCCCCCCCC
    (0.002000) can0 760#210708CCCCCCCCCC
    """

  command = each("check -p 760:768", "generate -p 760:768 --profile 0:0ms 0102030405060708")
  second = each("--terms b.txt", "--terms=b.txt", "--terms a.txt")
  with_tool(() => {
    write_file("a.txt", "768 padding=AA\n")
    write_file("b.txt", "760 padding=CC\n")
    expect run_command("{command} --terms a.txt {second}", input: log)
      == refusal("--terms: can only be given once (see --help)")
  })
}

// The other options keep their last value, and may come between the files.
table Argument | text: Str {
  kept         | "--terms kept.txt"
  broken       | "--terms broken.txt"
  joined       | "--terms=broken.txt"
  other        | "-p 760:768"
}

test "a run succeeds only if it read every terms file that was named" (arguments: List<Argument>)
    with scenarios {
  files = arguments.filter(argument => argument is not :other)
  options = arguments.map(argument => argument.text).join(" ")
  with_tool(() => {
    write_file("kept.txt", "760 padding=CC")
    write_file("broken.txt", "760 delay=0")
    generate = "generate -p 760:768 --profile 0:0ms 0102030405060708"
    log = run_command(generate).stdout
    for command in [generate, "check -p 760:768"] {
      result = run_command("{command} {options}", input: log)
      expect (result.exit_code == 0) == (files is [] | [:kept])
      if files.size > 1 {
        expect result.exit_code == 2 and result.stdout == "" and result.stderr.contains("--terms")
      }
    }
  })
}

test "the help only offers to repeat check's --pair" with scenarios {
  with_tool(() => {
    for (command, expected) in [("check", ["-p,"]), ("generate", [])] {
      help = run_command("{command} --help")
      expect help.exit_code == 0 and help.stdout.contains("--terms FILE")
      repeatable = help.stdout.lines().filter(line => line.contains("repeated"))
      expect repeatable.filter_map(line => line.words().first()) == expected
    }
  })
}

const slow_reply = """
  (0.000000) can0 7E0#1014010203040506
  (0.900000) can0 7E8#300000
  (0.901000) can0 7E0#210708090A0B0C0D
  (0.902000) can0 7E0#220E0F1011121314
  """

test "a time that has lost a letter isn't taken for minutes" with scenarios {
  with_tool(() => {
    expect run_under("7E0 delay=90s\n7E8 delay=25m\n", "check --timeout 90s", slow_reply)
      == refusal("line 2 of the terms file: a time must be in us, ms or s, as in 25ms or 90s")
    for (option, time) in [("--timeout", "150m"), ("--tolerance", "1m"), ("--timeout", "1m30s")] {
      expect run_command("check {option} {time}", input: slow_reply)
        == refusal("{option} must be a time in us, ms or s, as in 150ms or 90s (see --help)")
    }
  })
}

// From the longest to the shortest, as a time has to list them.
table TimeUnit | spellings: Str              | is_long: Bool {
  years        | "y"                         | true
  weeks        | "w"                         | true
  days         | "d day days"                | true
  hours        | "h hour hours"              | true
  minutes      | "m min minute minutes"      | true
  seconds      | "s sec secs second seconds" | false
  millis       | "ms msec"                   | false
  micros       | "us usec µs"                | false
}

test "a limit is refused just if it has a unit longer than seconds" (
  parts: List<(TimeUnit, u8, u8)>,
) with scenarios {
  var time = ""
  for unit in TimeUnit.all {
    (_, count, choice) = parts.first_where(part => part.0 == unit) else continue
    spellings = unit.spellings.words().list()
    time.add("{count}{spellings[choice % spellings.size]}")
  }

  time.add("1000ns")  // So that it's never empty, or 0.
  is_long = parts.any(part => part.0.is_long)
  generate = "generate -p 760:768 --profile 0:0ms 3E"
  with_tool(() => {
    for (result, place) in [
      (run_command("check --timeout {time}", input: clean_log), "--timeout"),
      (run_command("check --tolerance {time}", input: clean_log), "--tolerance"),
      (run_under("\n7E0 delay={time}", "check", clean_log), "line 2"),
      (run_under("\n7E0 gap=0..{time}", "check", clean_log), "line 2"),
      (run_under("\n768 gap={time}", generate), "line 2"),
    ] {
      expect (result.exit_code == 2) == is_long
      if is_long { expect result.stdout == "" and result.stderr.contains(place) }
    }

    expect run_command("{generate} --start {time}").exit_code == 0
  })
}

test "an option's refusal suggests only times that it accepts" with scenarios {
  option = each("--timeout", "--tolerance")
  with_tool(() => {
    for time in ["150", "soon", "-1ms", "1.5us", "0m1s", "'1 min'", "PT1M", "P1DT1S"] {
      result = run_command("check {option}={time}", input: clean_log)
      suggested = result.stderr.replace(",", "").words().filter(word => word[0].is_digit())
      expect result.exit_code == 2 and not suggested.is_empty()
      for form in suggested + ["'1 second'", "PT1.5S", ".5s", "+1s"] {
        expect run_command("check {option}={form}", input: clean_log).exit_code == 0
      }
    }
  })
}
