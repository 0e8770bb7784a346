// `check --terms`: breaches, scores, and what terms leave alone.
import server/scenarios { CommandResult, run_command }
import ../candump
import ../fixtures { Sample }
import ../main { Demand, refusal, run_under, with_tool }

test "a log that keeps its terms passes, and says how many frames were judged" with scenarios {
  listed = "# brake unit\n768 delay=20ms waits=1 block=0..2 gap=1ms..5ms padding=CC\n\n760 delay=500us padding=CC\n"
  log = """
    (0.000000) can0 760#1016010203040506
    (0.000500) can0 768#300205CCCCCCCCCC
    (0.001000) can0 760#210708090A0B0C0D
    (0.006500) can0 760#220E0F1011121314
    (0.007000) can0 768#310000CCCCCCCCCC
    (0.027000) can0 768#300001CCCCCCCCCC
    (0.027500) can0 760#231516CCCCCCCCCC
    """

  stdout = """
    line 7 (0.027500) can0 760:768 delivered 22 bytes from line 1: 0102030405060708090A0B0C0D0E0F10111213141516
    messages: 1 delivered, 0 not delivered
    faults: 0 by senders, 0 by receivers
    frames: 7 checked, 0 of other identifiers
    terms broken by 768 on can0: delay 0 of 3, waits 0 of 3, block 0 of 2, gap 0 of 2, padding 0 of 3
    terms broken by 760 on can0: delay 0 of 3, padding 0 of 4

    """

  with_tool(() => {
    expect run_under(listed, "check -p 760:768", log) == CommandResult { stdout }
  })
}

test "only the first breach of each term is a fault, in the order of the file" with scenarios {
  listed = "760 delay=10ms\n768 gap=500us..10ms block=2..16 waits=1 delay=25ms\n"
  log = """
    (0.000000) can0 760#1022010203040506
    (0.030000) can0 768#300114CCCCCCCCCC
    (0.031000) can0 760#210708090A0B0C0D
    (0.032000) can0 768#310000CCCCCCCCCC
    (0.042000) can0 768#310000CCCCCCCCCC
    (0.052000) can0 768#310000CCCCCCCCCC
    (0.062000) can0 768#3002F5CCCCCCCCCC
    (0.073000) can0 760#220E0F1011121314
    (0.074000) can0 760#2315161718191A1B
    (0.075000) can0 768#310000CCCCCCCCCC
    (0.076000) can0 768#3000F4CCCCCCCCCC
    (0.077000) can0 760#241C1D1E1F202122
    """

  stdout = """
    line 2 (0.030000) can0 760:768 FAULT by receiver 768: broke its term gap=500us..10ms with 20ms
    line 2 (0.030000) can0 760:768 FAULT by receiver 768: broke its term block=2..16 with 1
    line 2 (0.030000) can0 760:768 FAULT by receiver 768: broke its term delay=25ms with 30ms
    line 5 (0.042000) can0 760:768 FAULT by receiver 768: broke its term waits=1 with 2
    line 8 (0.073000) can0 760:768 FAULT by sender 760: broke its term delay=10ms with 11ms
    line 12 (0.077000) can0 760:768 delivered 34 bytes from line 1: 0102030405060708090A0B0C0D0E0F101112131415161718191A1B1C1D1E1F202122
    messages: 1 delivered, 0 not delivered
    faults: 1 by senders, 4 by receivers
    frames: 12 checked, 0 of other identifiers
    terms broken by 760 on can0: delay 1 of 4
    terms broken by 768 on can0: gap 2 of 3, block 2 of 3, waits 2 of 7, delay 1 of 7

    """

  with_tool(() => {
    expect run_under(listed, "check -p 760:768", log) == CommandResult { exit_code: 1, stdout }
  })
}

test "an identifier has one score on each bus, as sender and as receiver" with scenarios {
  listed = "7E0 padding=55\n7E8 padding=AA\n"
  log = """
    (0.000000) can1 7E0#0322F19055555555
    (0.001000) can1 7E8#100962F190010203
    (0.002000) can1 7E0#3000005555555555
    (0.003000) can1 7E8#2104AAAA00AAAAAA
    (0.004000) can0 7E0#023E00
    (0.005000) can0 7E8#027E00AAAAAAAAAA
    (0.006000) can1 7E8#027E00
    (0.007000) can1 7E0#0210035555555500
    """

  stdout = """
    line 1 (0.000000) can1 7E0:7E8 delivered 3 bytes from line 1: 22F190
    line 4 (0.003000) can1 7E8:7E0 delivered 9 bytes from line 2: 62F19001020304AAAA
    line 4 (0.003000) can1 7E8:7E0 FAULT by sender 7E8: broke its term padding=AA with 2104AAAA00AAAAAA
    line 5 (0.004000) can0 7E0:7E8 delivered 2 bytes from line 5: 3E00
    line 5 (0.004000) can0 7E0:7E8 FAULT by sender 7E0: broke its term padding=55 with 023E00
    line 6 (0.005000) can0 7E8:7E0 delivered 2 bytes from line 6: 7E00
    line 7 (0.006000) can1 7E8:7E0 delivered 2 bytes from line 7: 7E00
    line 8 (0.007000) can1 7E0:7E8 delivered 2 bytes from line 8: 1003
    line 8 (0.007000) can1 7E0:7E8 FAULT by sender 7E0: broke its term padding=55 with 0210035555555500
    messages: 6 delivered, 0 not delivered
    faults: 3 by senders, 0 by receivers
    frames: 8 checked, 0 of other identifiers
    terms broken by 7E0 on can1: padding 1 of 3
    terms broken by 7E0 on can0: padding 1 of 1
    terms broken by 7E8 on can1: padding 2 of 3
    terms broken by 7E8 on can0: padding 0 of 1

    """

  with_tool(() => {
    expect run_under(listed, "check", log) == CommandResult { exit_code: 1, stdout }
  })
}

test "terms hide no other fault, and keep the sender's excuses" with scenarios {
  listed = "7E8 delay=25ms waits=0 block=2\n"
  log = """
    (0.000000) can0 7E0#1016010203040506
    (0.001000) can0 7E8#300205
    (0.002000) can0 7E0#210708090A0B0C0D
    (0.003000) can0 7E0#220E0F1011121314
    (0.103000) can0 7E8#300205
    (0.104000) can0 7E8#300805
    (0.105000) can0 7E0#1008010203040506
    (0.205000) can0 7E8#310000
    (0.305000) can0 7E8#300205
    (0.306000) can0 7E0#210708
    (2.000000) can0 7E0#1008010203040506
    (3.500000) can0 7E8#300205
    """

  stdout = """
    line 4 (0.003000) can0 7E0:7E8 FAULT by sender 7E0: sent piece 2 after 1ms, but the minimum gap is 5ms
    line 6 (0.104000) can0 7E0:7E8 FAULT by receiver 7E8: replied in the middle of a block
    line 6 (0.104000) can0 7E0:7E8 FAULT by receiver 7E8: broke its term block=2 with 8
    line 7 (0.105000) can0 7E0:7E8 FAULT by sender 7E0: began a new message before finishing the last
    line 7 (0.105000) can0 7E0:7E8 abandoned the message from line 1 after 20 of 22 bytes
    line 10 (0.306000) can0 7E0:7E8 delivered 8 bytes from line 7: 0102030405060708
    line 12 (3.500000) can0 7E0:7E8 FAULT by receiver 7E8: sent no reply in time after line 11 (2.000000)
    line 12 (3.500000) can0 7E0:7E8 abandoned the message from line 11 after 6 of 8 bytes
    messages: 1 delivered, 2 not delivered
    faults: 2 by senders, 3 by receivers
    frames: 12 checked, 0 of other identifiers
    terms broken by 7E8 on can0: delay 0 of 1, waits 0 of 2, block 1 of 5

    """

  with_tool(() => {
    expect run_under(listed, "check", log) == CommandResult { exit_code: 1, stdout }
  })
}

test "terms that no frame was checked against exit with 3" with scenarios {
  listed = "768 waits=0\n7E8 delay=25ms\n7E1 padding=55\n"
  log = """
    (0.000000) can0 7E0#1008010203040506
    (0.026000) can0 7E8#300000
    (0.027000) can0 7E0#210708
    (0.028000) can0 768#310000
    """

  stdout = """
    line 3 (0.027000) can0 7E0:7E8 delivered 8 bytes from line 1: 0102030405060708
    messages: 1 delivered, 0 not delivered
    faults: 0 by senders, 0 by receivers
    frames: 3 checked, 1 of other identifiers
    terms not checked for 768: no frames
    terms broken by 7E8 on can0: delay 0 of 1
    terms not checked for 7E1: no frames

    """

  with_tool(() => {
    expect run_under(listed, "check --tolerance 1ms", log) == CommandResult { exit_code: 3, stdout }
  })
}

test "a malformed frame is checked but not judged, and a fault outranks unchecked terms"
    with scenarios {
  stdout = """
    line 1 (0.000000) can0 7E0:7E8 FAULT by sender 7E0: sent a frame of an unknown kind
    messages: 0 delivered, 0 not delivered
    faults: 1 by senders, 0 by receivers
    frames: 1 checked, 0 of other identifiers
    terms not checked for 7E8: no frames
    terms broken by 7E0 on can0: padding 0 of 0

    """

  log = "(0.0) can0 7E0#FF\n(0.1) can0 7E8#R"
  with_tool(() => {
    expect run_under("7e8 waits=0\n7e0 padding=55", "check", log)
      == CommandResult { exit_code: 1, stdout }
  })
}

test "terms don't add a pair to those that are checked" with scenarios {
  with_tool(() => {
    expect run_under("760 padding=55\n768 waits=0", "check", "(0.0) can0 760#013E")
      == refusal("no frame in the log belongs to a pair; name the pairs with --pair")
  })
}

type Bus = can0 | can1

table Unit | id: Str {
  tester   | "7E0"
  brakes   | "7E8"
}

data Step { bus: Bus, unit: Unit, sent: Sample, pause: u16 }
type Steps = List<Step> where not it.is_empty()

fn log_of(steps: [Step]) -> Text {
  var log = "", time = 0
  for step in steps {
    time += Int(step.pause) * 10
    log.add("({candump.format_time(time)}) {step.bus.name} {step.unit.id}#{step.sent.bytes}\n")
  }

  log
}

test "terms only add faults to a report" (steps: Steps, tester: Demand, brakes: Demand)
    with scenarios {
  with_tool(() => {
    plain = run_command("check", input: log_of(steps))
    held = run_under("7E0 {tester.line}\n7E8 {brakes.line}", "check", log_of(steps))
    lines = held.stdout.lines()
    breaches = lines.filter(line => line.contains("broke its term"))
    expect lines.filter(line => not line.contains("term") and not line.starts_with("faults"))
      == plain.stdout.lines().filter(line => not line.starts_with("faults"))

    senders = lines.count(line => line.contains("FAULT by sender"))
    receivers = lines.count(line => line.contains("FAULT by receiver"))
    expect lines.has("faults: {senders} by senders, {receivers} by receivers")

    is_one_silent = Unit.all.any(unit => steps.all(step => step.unit != unit))
    expect held.exit_code
      == if plain.exit_code == 1 or not breaches.is_empty() {
        1
      } else if is_one_silent {
        3
      } else {
        plain.exit_code
      }
  })
}

test "each identifier has its own score and first breach on each bus" (steps: Steps)
    with scenarios {
  var scores = "", first_breaches = List<Int>()
  for unit in [Unit.brakes, Unit.tester] {
    var buses = List<Bus>()
    for step in steps.filter(step => step.unit == unit) { buses.push_unique(step.bus) }
    if buses.is_empty() { scores.add("terms not checked for {unit.id}: no frames\n") }
    for bus in buses {
      rulings = steps.map(step => {
        breaks_block = step.sent.block_size.map(size => size is not 1..=8)
        if step.unit == unit and step.bus == bus { breaks_block } else { none }
      })

      broken = rulings.count(ruling => ruling == true)
      judged = rulings.count(ruling => ruling is not none)
      scores.add("terms broken by {unit.id} on {bus.name}: block {broken} of {judged}\n")
      if rulings.find(true) is some(index) { first_breaches.push(index + 1) }
    }
  }

  with_tool(() => {
    stdout = run_under("7E8 block=1..8\n7E0 block=1..8", "check", log_of(steps)).stdout
    expect stdout.ends_with("of other identifiers\n{scores}")
    breaches = stdout.lines().filter(line => line.contains("broke its term"))
    expect breaches.filter_map(line => line.words().get(1)?.to_int()) == first_breaches.sorted()
  })
}
