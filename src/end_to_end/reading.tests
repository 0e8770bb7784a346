// `check`: where a log comes from, which of its lines are read, and what makes it unusable.
import server/scenarios { CommandResult, run_command, write_file }
import ../main { clean_log, refusal, with_tool }

test "check prints the messages of a file or of standard input" with scenarios {
  stdout = """
    line 2 (0.000000) can0 7E0:7E8 delivered 3 bytes from line 2: 22F187
    line 6 (0.012000) can0 7E8:7E0 delivered 10 bytes from line 4: 62F18741424344454647
    messages: 2 delivered, 0 not delivered
    faults: 0 by senders, 0 by receivers
    frames: 4 checked, 1 of other identifiers

    """

  with_tool(() => {
    write_file("bench.log", clean_log)
    expect run_command("check bench.log") == CommandResult { stdout }
    expect run_command("check", input: clean_log) == CommandResult { stdout }
    expect run_command("check -", input: clean_log.replace("\n", "\r\n"))
      == CommandResult { stdout }
  })
}

test "a frame may have a raw length after eight bytes, on any identifier" with scenarios {
  log = """
    # bench 4
    (0.000000) can0 123#1122334455667788_E
    (0.001000) can0 123#R8_9
    (0.002000) can0 7E0#0701020304050607_f

    """

  stdout = """
    line 4 (0.002000) can0 7E0:7E8 delivered 7 bytes from line 4: 01020304050607
    messages: 1 delivered, 0 not delivered
    faults: 0 by senders, 0 by receivers
    frames: 1 checked, 1 of other identifiers

    """

  with_tool(() => {
    expect run_command("check", input: log.replace("\n", "\r\n")) == CommandResult { stdout }
    expect run_command("check", input: "(0.000000) can0 7E0#021003_E\n")
      == refusal("line 1: the data must be 0 to 8 bytes in hex")
  })
}

test "a log that can't be checked never passes" with scenarios {
  nothing = refusal("no frame in the log belongs to a pair; name the pairs with --pair")
  with_tool(() => {
    expect run_command("check") == nothing
    expect run_command("check -p 760:768", input: clean_log) == nothing
    expect run_command("check absent.log") == refusal("\"absent.log\": no such file or folder")
    expect run_command("check", input: "\n(0.0) can0 7E0#0")
      == refusal("line 2: the data must be 0 to 8 bytes in hex")
    expect run_command("check", input: "(0.0) can0 7E0##0013E")
      == refusal("line 1: CAN FD frames aren't supported")
    expect run_command("check -p 760:768 -p 760:769") == refusal("760 is in more than one pair")
    expect run_command("check -p 760:760").exit_code == 2
  })
}

test "a log whose time runs backward doesn't pass" with scenarios {
  with_tool(() => {
    expect run_command("check", input: "(2.0) can0 7E0#013E\n(1.0) can0 7E0#013E")
      == CommandResult {
        ..refusal("line 2: the time is before that of an earlier frame of the same pair"),
        stdout: "line 1 (2.000000) can0 7E0:7E8 delivered 1 byte from line 1: 3E\n",
      }
  })
}

test "frames behind a comment and a lone carriage return don't pass" with scenarios {
  hidden = "(0.000000) can0 7E0#1016010203040506\r(0.001000) can0 7E0#2301020304050607"
  with_tool(() => {
    expect run_command("check", input: "# bench 4\r{hidden}\n(2.000000) can0 7E0#021003\n")
      == refusal("line 1: a comment goes on after a carriage return; end lines with LF or CR LF")
  })
}

table Line    | text: Str {
  checked     | "(0.0) can0 7E0#013E"
  other       | "(0.0) can0 123#013E"
  other_fd    | "(0.0) can0 123##0013E"
  remote      | "(0.0) can0 7E0#R"
  error_frame | "(0.0) can0 20000004#0004000000000000"
  comment     | "# bench 4"
  indented    | " #"
  blank       | ""
}

table Ending | text: Str {
  lf         | "\n"
  cr_lf      | "\r\n"
  cr         | "\r"
  cr_space   | "\r \t"
  cr_cr_lf   | "\r\r\n"
  lf_cr      | "\n\r"
}

// Few enough that a log with lone carriage returns is often still readable.
type Lines = List<(Line, Ending)> where it.size <= 6

test "a log only passes if all its frames were read, however its lines end" (lines: Lines)
    with scenarios {
  log = lines.map(((line, ending)) => "{line.text}{ending.text}").join("") + Line.checked.text
  checked = lines.count(((line, _)) => line is :checked) + 1
  others = lines.count(((line, _)) => line is :other | :other_fd)
  with_tool(() => {
    result = run_command("check", input: log)
    if result.exit_code == 2 {
      expect lines.any(((_, ending)) => not ending.text.has('\n'))
    } else {
      expect result.exit_code == 0
      expect result.stdout.ends_with("frames: {checked} checked, {others} of other identifiers\n")
    }
  })
}
