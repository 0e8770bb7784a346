// What `check` makes of the logs that `generate` prints.
import codec
import sim
import server/scenarios { CommandResult, run_command, write_file }
import ../address { Pair }
import ../candump
import ../generator { FrameTime, Payload }
import ../main { Demand, run_under, with_tool }
import ../profile { Profile }

// Expects `check` to pass the generated log, and to deliver its payload.
fn expect_delivery(log: CommandResult, check: Str, pair: Str, payload: Payload) {
  result = run_command(check, input: log.stdout)
  expect log.exit_code == 0 and result.exit_code == 0
  expect result.stdout.contains(" {pair} delivered ")
  expect result.stdout.contains("from line 1: {codec.hex(payload).upper_ascii()}\n")
}

test "check passes whatever generate prints, at the usual times or on a rig's tick" (
  payload: Payload,
  profile: Profile,
  pair: Pair,
  start: u32,
  frame_time: FrameTime,
) with scenarios {
  generate = "generate --profile {profile} -f -"
  tick = sim.one_of([100, 1000, 2000, 10_000, 100_000])
  times = "--start {start}us --frame-time {frame_time}us --tick {tick}us"
  with_tool(() => {
    if pair.sender != pair.receiver {
      plain = run_command("{generate} -p {pair}", input: payload)
      expect_delivery(plain, "check -p {pair}", "{pair}", payload)
    }

    ticked = run_command("{generate} -p 7E0:7E8 {times}", input: payload)
    expect_delivery(ticked, "check", "7E0:7E8", payload)
    for line in ticked.stdout.lines() {
      expect candump.parse(line) is some(entry) and entry.time % tick == 0
    }
  })
}

test "generate refuses just the frames that check would blame for a term" (
  payload: Payload,
  profile: Profile,
  sender: Demand,
  receiver: Demand,
) with scenarios {
  listed = "760 {sender.line}\n768 {receiver.line}"
  generate = "generate -p 760:768 --profile {profile} --padding none -f payload"
  with_tool(() => {
    write_file("payload", payload)
    log = run_under(listed, generate)
    if log.exit_code == 0 {
      result = run_under(listed, "check -p 760:768", log.stdout)
      expect result.exit_code == if payload.size <= 7 { 3 } else { 0 }
      expect result.stdout.contains("from line 1: {codec.hex(payload).upper_ascii()}\n")
      return
    }

    // Padding can always be kept, so only the other terms can be the reason.
    expect log.exit_code == 2 and log.stdout == ""
    result = run_under(listed, "check -p 760:768", run_command(generate).stdout)
    (_, reason) = log.stderr.cut_text("would break its term ")
    expect reason is some(breach) and result.stdout.contains("broke its term {breach}")
    expect not log.stderr.contains("padding")
  })
}
