// What the commands accept as a terms file or a time limit, and what the help says of that.
import server/scenarios { run_command, write_file }
import ../main { clean_log, refusal, run_under, with_tool }

// The terms file.

test "a terms file that can't be used is refused before any output" with scenarios {
  log = "(0.000000) can0 7E0#023E005555555555\n"
  with_tool(() => {
    expect run_under("# bench 4\n7E0 padding=55\n7E8 gap=10ms..500us\n", "check", log)
      == refusal("line 3 of the terms file: a range must begin with its lower end")
    for empty in ["", "\n# bench 4\n"] {
      expect run_under(empty, "check", log) == refusal("the terms file has no terms")
    }

    expect run_command("check --terms absent.txt", input: log)
      == refusal("\"absent.txt\": no such file or folder")
  })
}

test "so is one that hides a line in a comment, or asks for no padding" with scenarios {
  log = "(0.000) can0 7E0#023E005555555555\n"
  generate = "generate -p 760:768 --profile 0:0ms --padding none 3E00"
  lone_return = "a comment goes on after a carriage return; end lines with LF or CR LF"
  with_tool(() => {
    expect run_under("7E0 padding=55\r\n# brake unit\r7E8 waits=0\n", "check", log)
      == refusal("line 2 of the terms file: {lone_return}")
    expect run_under("760 padding=none\n", generate)
      == refusal("line 1 of the terms file: padding takes two hex digits, as in padding=AA")
  })
}

test "a second --terms is refused" with scenarios {
  log = """
    (0.000000) can0 760#1008010203040506
    (0.001000) can0 768#300000CCCCCCCCCC
    (0.002000) can0 760#210708CCCCCCCCCC
    """

  command = each("check -p 760:768", "generate -p 760:768 --profile 0:0ms 0102030405060708")
  second = each("--terms b.txt", "--terms=b.txt", "--terms a.txt")
  with_tool(() => {
    write_file("a.txt", "768 padding=AA\n")
    write_file("b.txt", "760 padding=CC\n")
    expect run_command("{command} --terms a.txt {second}", input: log)
      == refusal("--terms: can only be given once (see --help)")
  })
}

// The other options keep their last value, and may come between the files.
table Argument | text: Str {
  kept         | "--terms kept.txt"
  broken       | "--terms broken.txt"
  joined       | "--terms=broken.txt"
  other        | "-p 760:768"
}

test "a run succeeds only if it read every terms file that was named" (arguments: List<Argument>)
    with scenarios {
  files = arguments.filter(argument => argument is not :other)
  options = arguments.map(argument => argument.text).join(" ")
  with_tool(() => {
    write_file("kept.txt", "760 padding=CC")
    write_file("broken.txt", "760 delay=0")
    generate = "generate -p 760:768 --profile 0:0ms 0102030405060708"
    log = run_command(generate).stdout
    for command in [generate, "check -p 760:768"] {
      result = run_command("{command} {options}", input: log)
      expect (result.exit_code == 0) == (files is [] | [:kept])
      if files.size > 1 {
        expect result.exit_code == 2 and result.stdout == "" and result.stderr.contains("--terms")
      }
    }
  })
}

test "the help only offers to repeat check's --pair" with scenarios {
  with_tool(() => {
    for (command, expected) in [("check", ["-p,"]), ("generate", [])] {
      help = run_command("{command} --help")
      expect help.exit_code == 0 and help.stdout.contains("--terms FILE")
      repeatable = help.stdout.lines().filter(line => line.contains("repeated"))
      expect repeatable.filter_map(line => line.words().first()) == expected
    }
  })
}

// Time limits.

const slow_reply = """
  (0.000000) can0 7E0#1014010203040506
  (0.900000) can0 7E8#300000
  (0.901000) can0 7E0#210708090A0B0C0D
  (0.902000) can0 7E0#220E0F1011121314
  """

test "a time that has lost a letter isn't taken for minutes" with scenarios {
  with_tool(() => {
    expect run_under("7E0 delay=90s\n7E8 delay=25m\n", "check --timeout 90s", slow_reply)
      == refusal("line 2 of the terms file: a time must be in us, ms or s, as in 25ms or 90s")
    for (option, time) in [("--timeout", "150m"), ("--tolerance", "1m"), ("--timeout", "1m30s")] {
      expect run_command("check {option} {time}", input: slow_reply)
        == refusal("{option} must be a time in us, ms or s, as in 150ms or 90s (see --help)")
    }
  })
}

// From the longest to the shortest, as a time has to list them.
table TimeUnit | spellings: Str              | is_long: Bool {
  years        | "y"                         | true
  weeks        | "w"                         | true
  days         | "d day days"                | true
  hours        | "h hour hours"              | true
  minutes      | "m min minute minutes"      | true
  seconds      | "s sec secs second seconds" | false
  millis       | "ms msec"                   | false
  micros       | "us usec µs"                | false
}

test "a limit is refused just if it has a unit longer than seconds" (
  parts: List<(TimeUnit, u8, u8)>,
) with scenarios {
  var time = ""
  for unit in TimeUnit.all {
    (_, count, choice) = parts.first_where(part => part.0 == unit) else continue
    spellings = unit.spellings.words().list()
    time.add("{count}{spellings[choice % spellings.size]}")
  }

  time.add("1000ns")  // So that it's never empty, or 0.
  is_long = parts.any(part => part.0.is_long)
  generate = "generate -p 760:768 --profile 0:0ms 3E"
  with_tool(() => {
    for (result, place) in [
      (run_command("check --timeout {time}", input: clean_log), "--timeout"),
      (run_command("check --tolerance {time}", input: clean_log), "--tolerance"),
      (run_under("\n7E0 delay={time}", "check", clean_log), "line 2"),
      (run_under("\n7E0 gap=0..{time}", "check", clean_log), "line 2"),
      (run_under("\n768 gap={time}", generate), "line 2"),
    ] {
      expect (result.exit_code == 2) == is_long
      if is_long { expect result.stdout == "" and result.stderr.contains(place) }
    }

    expect run_command("{generate} --start {time}").exit_code == 0
  })
}

test "an option's refusal suggests only times that it accepts" with scenarios {
  option = each("--timeout", "--tolerance")
  with_tool(() => {
    for time in ["150", "soon", "-1ms", "1.5us", "0m1s", "'1 min'", "PT1M", "P1DT1S"] {
      result = run_command("check {option}={time}", input: clean_log)
      suggested = result.stderr.replace(",", "").words().filter(word => word[0].is_digit())
      expect result.exit_code == 2 and not suggested.is_empty()
      for form in suggested + ["'1 second'", "PT1.5S", ".5s", "+1s"] {
        expect run_command("check {option}={form}", input: clean_log).exit_code == 0
      }
    }
  })
}
