// `check`: the exit code, and the named pairs that have to be heard for a log to pass.
import server/scenarios { CommandResult, run_command, write_file }
import ../main { clean_log, run_under, with_tool }

test "check names the side at fault, and exits with 1" with scenarios {
  log = """
    (0.000) can0 760#1014010203040506
    (0.001) can0 768#30
    (0.002) can0 768#300000
    (0.003) can0 760#220E0F1011121314
    """

  stdout = """
    line 2 (0.001000) can0 760:768 FAULT by receiver 768: sent a reply of fewer than 3 bytes
    line 4 (0.003000) can0 760:768 FAULT by sender 760: sent piece 2 when piece 1 was due
    line 4 (0.003000) can0 760:768 abandoned the message from line 1 after 6 of 20 bytes
    messages: 0 delivered, 1 not delivered
    faults: 1 by senders, 1 by receivers
    frames: 4 checked, 0 of other identifiers

    """

  with_tool(() => {
    expect run_command("check --pair 768:760", input: log) == CommandResult { exit_code: 1, stdout }
  })
}

test "faults on one bus don't touch the same pair's message on another" with scenarios {
  log = """
    (0.000) can0 18DA28F1#1014010203040506
    (0.001) can1 18DA28F1#1008A1A2A3A4A5A6
    (0.002) can1 18DAF128#300000
    (0.003) can0 18DAF128#3000FA
    (0.004) can0 18DA28F1#220E0F1011121314
    (0.005) can1 18DA28F1#21A7A8CCCCCCCCCC
    (0.200) can0 18DA28F1#210708090A0B0C0D
    (0.201) can0 7DF#023E00
    """

  stdout = """
    line 4 (0.003000) can0 18DA28F1:18DAF128 FAULT by receiver 18DAF128: asked for the reserved gap FA, which counts as 127ms
    line 5 (0.004000) can0 18DA28F1:18DAF128 FAULT by sender 18DA28F1: sent piece 2 when piece 1 was due
    line 5 (0.004000) can0 18DA28F1:18DAF128 abandoned the message from line 1 after 6 of 20 bytes
    line 6 (0.005000) can1 18DA28F1:18DAF128 delivered 8 bytes from line 2: A1A2A3A4A5A6A7A8
    messages: 1 delivered, 1 not delivered
    faults: 1 by senders, 1 by receivers
    frames: 7 checked, 1 of other identifiers

    """

  with_tool(() => {
    write_file("bench.log", log)
    expect run_command("check bench.log") == CommandResult { exit_code: 1, stdout }
  })
}

test "a log that ends in the middle of a message exits with 3" with scenarios {
  stdout = """
    end of log can0 7E0:7E8 cut off the message from line 1 after 2 of 4294967295 bytes
    messages: 0 delivered, 1 not delivered
    faults: 0 by senders, 0 by receivers
    frames: 1 checked, 0 of other identifiers

    """

  with_tool(() => {
    expect run_command("check", input: "(0.0) can0 7E0#1000FFFFFFFF0102")
      == CommandResult { exit_code: 3, stdout }
  })
}

// Each stretch of a log is on a pair of its own. x and y stand for its identifiers' last digits.
table Stretch  | lines: Str {
  delivered    | "7Ex#013E"
  ignored      | "12x#013E"
  refused      | "7Ex#1008010203040506 7Ey#320000"
  cut_off      | "7Ex#1008010203040506"
  missed_start | "7Ex#2107"
  bad_sender   | "7Ex#FF"
  bad_receiver | "7Ey#30"
  unreadable   | "7Ex#013"
  can_fd       | "7Ex##0013E"
}

test "the exit code is that of the worst thing in a log, wherever it is" with scenarios {
  stretches = [each(Stretch.all), each(Stretch.all)]
  var log = ""
  for index, stretch in stretches {
    lines = stretch.lines.replace("x", "{index}").replace("y", "{index + 8}")
    for line in lines.words() { log.add("(0.0) can0 {line}\n") }
  }

  is_unusable = stretches.any(stretch => stretch is :unreadable | :can_fd)
    or stretches.all(stretch => stretch is :ignored)
  has_fault = stretches.any(stretch => stretch is :bad_sender | :bad_receiver)
  has_loss = stretches.any(stretch => stretch is :refused | :cut_off | :missed_start)
  with_tool(() => {
    result = run_command("check", input: log)
    expect result.exit_code
      == if is_unusable { 2 } else if has_fault { 1 } else if has_loss { 3 } else { 0 }
    expect result.stdout.contains("messages: ") == not is_unusable
  })
}

test "a named pair with no frames doesn't pass" with scenarios {
  log = """
    (0.000000) can0 7E0#023E005555555555
    (0.100000) can0 760#1014010203040506
    (0.101000) can0 768#300000
    (0.102000) can0 760#220708090A0B0C0D
    """

  stdout = """
    line 1 (0.000000) can0 7E0:7E8 delivered 2 bytes from line 1: 3E00
    messages: 1 delivered, 0 not delivered
    faults: 0 by senders, 0 by receivers
    frames: 1 checked, 3 of other identifiers
    pair 769:761 not checked: no frames
    pair 740:748 not checked: no frames
    terms broken by 7E0 on can0: padding 0 of 1

    """

  with_tool(() => {
    expect run_under("7E0 padding=55\n", "check -p 769:761 -p 7E0:7E8 -p 740:748", log)
      == CommandResult { exit_code: 3, stdout }
  })
}

table Unheard | pair: Str | line: Str {
  absent      | "700:708" | ""
  remote      | "710:718" | "can0 710#R"
  extended    | "720:728" | "can0 00000720#013E"
}

table Heard  | pair: Str | line: Str                   | exit_code: u8 {
  sender     | "730:738" | "can0 730#013E"             | 0
  partner    | "740:748" | "can1 748#013E"             | 0
  only_reply | "750:758" | "can0 758#300000"           | 3
  cut_off    | "760:768" | "can0 760#1008010203040506" | 3
  malformed  | "770:778" | "can0 770#FF"               | 1
}

test "just the named pairs that sent no checked frame are listed, once each and in order" (
  before: List<Unheard>,
  heard: Heard,
  after: List<Unheard>,
) with scenarios {
  names = before.map(named => named.pair) + [heard.pair] + after.map(named => named.pair)
  lines = (Unheard.all.map(named => named.line) + [heard.line]).filter(line => line != "")
  log = lines.map(line => "(0.0) {line}\n").join("")
  silent = Set.of(before + after).map(named => "pair {named.pair} not checked: no frames\n")
  with_tool(() => {
    result = run_command("check -p {names.join(" -p ")}", input: log)
    expect result.stdout.ends_with("of other identifiers\n{silent.join("")}")
    expect result.exit_code
      == if heard.exit_code == 0 and not silent.is_empty() { 3 } else { heard.exit_code }
  })
}

test "a pair is the same either way round" with scenarios {
  with_tool(() => {
    result = run_command("check -p 7e9:7e1 -p 7E8:7E0 -p 7E1:7E9 -p 7E0:7E8", input: clean_log)
    expect result.stdout.ends_with("of other identifiers\npair 7E9:7E1 not checked: no frames\n")
  })
}

test "a refusal, a cut-off message and a pair with only a remote frame are all reported"
    with scenarios {
  log = """
    (0.000) can0 7E0#1014010203040506
    (0.001) can0 7E8#320000
    (0.100) can0 7E0#1014010203040506
    (0.101) can0 7E8#300000
    (0.102) can0 7E0#210708090A0B0C0D
    (0.103) can0 7E1#R
    """

  stdout = """
    line 2 (0.001000) can0 7E0:7E8 refused the message from line 1 after 6 of 20 bytes
    end of log can0 7E0:7E8 cut off the message from line 3 after 13 of 20 bytes
    messages: 0 delivered, 2 not delivered
    faults: 0 by senders, 0 by receivers
    frames: 5 checked, 0 of other identifiers
    pair 7E9:7E1 not checked: no frames

    """

  with_tool(() => {
    expect run_command("check -p 7e9:7e1 -p 7E0:7E8 -p 7E1:7E9", input: log)
      == CommandResult { exit_code: 3, stdout }
  })
}
