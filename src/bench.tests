import ./address { CanId }
import ./finding { Side, blame }
import ./fixtures { Sample, observe_all }
import ./frame { Frame, Grant, TimedFrame }
import ./generator { FrameTime, Generator }
import ./profile { Profile }

fn observe_log(log: Str) -> List<(Text, Finding)> {
  entries = log.lines().map(line => candump.parse(line) else panic("not a frame"))
  observe_all(entries).flat_map(observation => {
    route = "{observation.route.bus} {observation.route.pair}"
    observation.findings.map(found => (route, found))
  })
}

test "pairs, directions and buses are kept apart" {
  log = """
    (0.001) can0 7E0#1008010101010101
    (0.002) can0 7E1#1008020202020202
    (0.003) can0 7E8#1008030303030303
    (0.004) can1 7E0#1008040404040404
    (0.005) can1 7E8#300000
    (0.006) can0 7E8#300000
    (0.007) can0 7E0#300000
    (0.008) can0 7E9#300000
    (0.009) can0 123#210909
    (0.010) can0 7E8#210303
    (0.011) can1 7E0#210404
    (0.012) can0 7E0#210101
    (0.013) can0 7E1#220202
    """

  expect observe_log(log) == [
    ("can0 7E8:7E0", :delivered(3, List.filled(8, u8(3)))),
    ("can1 7E0:7E8", :delivered(4, List.filled(8, u8(4)))),
    ("can0 7E0:7E8", :delivered(1, List.filled(8, u8(1)))),
    ("can0 7E1:7E9", :fault(:misfit(:wrong_number(1, 2)))),
    ("can0 7E1:7E9", :abandoned(finding.Progress { first_line: 2, received: 6, length: 8 })),
  ]
}

test "time may run backward between pairs, but not within a transfer" {
  expect observe_log("(2.0) can0 7E0#013E\n(1.0) can0 7E1#013E").size == 2
  expect observe_log("(2.0) can0 7E0#1008010101010101\n(1.0) can0 7E8#300000") fails :out_of_order
}

test "a CAN FD frame is refused only if it belongs to a pair" {
  expect observe_log("(0.0) can0 123##0013E").is_empty()
  expect observe_log("(0.0) can0 7E0##0013E") fails :can_fd
}

// The tests below generate a correct transfer, and most then spoil it in a known way.
type Example { seed: List<u8>, extra: Extra, profile: Profile, frame_time: FrameTime, padding: u8? }
type Extra = Int where 1 <= it <= 400

fn Example.payload(self) -> List<u8> { @seed + List.filled_by(@extra, i => u8(i % 251)) }

fn Example.frames(self) -> List<TimedFrame> {
  Generator(@payload(), @profile, 0, @frame_time).list()
}

fn Example.findings(self, frames: [TimedFrame]) -> List<Finding> {
  lines = frames.map(timed => {
    id = CanId.standard(if timed.frame is :reply(_) { 0x7E8 } else { 0x7E0 })
    candump.format(timed.time, "can0", id, timed.frame.encode(@padding))
  })

  observe_log(lines.join("")).map(((_, found)) => found)
}

fn blamed(findings: [Finding]) -> Set<Side> {
  Set.of(findings.filter_map(found => if found is :fault(fault) { blame(fault) } else { none }))
}

fn only(side: Side) -> Set<Side> { Set.of([side]) }

fn has_delivery(findings: [Finding]) -> Bool { findings.any(found => found is :delivered(_, _)) }

// The position of one of the frames that meet the condition.
fn pick(frames: [TimedFrame], choice: u16, is_wanted: fn(Frame) -> Bool) -> Int? {
  positions = List.filled_by(frames.size, i => i).filter(i => is_wanted(frames[i].frame))
  if positions.is_empty() { none } else { positions[choice % positions.size] }
}

test "a generated transfer is delivered whole, with no fault" (example: Example) {
  expect example.findings(example.frames()) == [:delivered(1, example.payload())]
}

test "so is every size around a boundary of the format" {
  profile = Profile.read("3:1ms,wait:1000ms,255:127ms,1:100us") else panic("not a profile")
  size = each(0, 6, 7, 12, 13, 110, 111, 4094, 4095, 4096)
  seed = List.filled(size, u8(0xCC))
  example = Example { seed, extra: 1, profile, frame_time: 873_000, padding: 0xCC }
  expect example.findings(example.frames()) == [:delivered(1, example.payload())]
}

test "nobody is blamed for any stretch of a correct log" (example: Example, a: u16, b: u16) {
  frames = example.frames()
  (x, y) = (a % frames.size, b % frames.size)
  stretch = frames[min(x, y)..max(x, y) + 1]
  findings = example.findings(stretch)
  expect blamed(findings).is_empty()
  expect has_delivery(findings) == (stretch.size == frames.size)
}

test "a message with a piece missing is never delivered" (example: Example, choice: u16) {
  var frames = example.frames()
  _ = frames.remove(pick(frames, choice, each_frame => each_frame is :piece(_, _)) else return)
  expect not has_delivery(example.findings(frames))
}

type Skip = Int where 1 <= it <= 15

test "only the sender is blamed for a wrong number" (example: Example, choice: u16, skip: Skip) {
  var frames = example.frames()
  at = pick(frames, choice, each_frame => each_frame is :piece(_, _)) else return
  :piece(number, bytes) = frames[at].frame else panic("a piece was picked")
  frames[at].frame = :piece((number + skip) % 16, bytes)
  findings = example.findings(frames)
  expect findings is [:fault(:misfit(:wrong_number(_, _))), :abandoned(_)]
  expect blamed(findings) == only(:sender)
}

test "only the sender is blamed for not waiting for a grant" (example: Example, choice: u16) {
  var frames = example.frames()
  at = pick(frames, choice, each_frame => each_frame is :reply(:proceed(_))) else return

  // The piece that the grant would have allowed overtakes it.
  (grant, piece) = (frames[at].frame, frames[at + 1].frame)
  frames[at].frame = piece
  frames[at + 1].frame = grant
  findings = example.findings(frames)
  expect findings[0] is :fault(:no_permission(_))
  expect blamed(findings) == only(:sender)
}

test "only the sender is blamed for a short gap" (example: Example, choice: u16) {
  var frames = example.frames()
  at = pick(frames, choice, each_frame => each_frame is :piece(_, _)) else return
  earlier = frames[..at]
  previous = earlier.last_where(timed => timed.frame is :piece(_, _)) else return
  reply = earlier.last_where(timed => timed.frame is :reply(_)) else panic("a grant came first")
  :reply(:proceed(grant)) = reply.frame else panic("a grant came last")
  hasty = previous.time + grant.gap() - 1
  if hasty < frames[at - 1].time { return }

  saved = frames[at].time - hasty
  for edit timed in frames[at..] { timed.time -= saved }
  findings = example.findings(frames)
  expect findings is [:fault(:too_soon(_, _, _)), :delivered(_, _)]
  expect blamed(findings) == only(:sender)
}

test "whichever side is late is blamed" (example: Example, choice: u16) {
  var frames = example.frames()
  at = pick(frames, choice, each_frame => each_frame is :piece(_, _) | :reply(_)) else return
  for edit timed in frames[at..] { timed.time += 2_000_000 }
  findings = example.findings(frames)
  expect findings is [:fault(_), :abandoned(_)]
  expect blamed(findings) == only(if frames[at].frame is :reply(_) { :receiver } else { :sender })
}

// The frames of five routes that share buses, identifiers or numbers, in any order.
table Link  | bus: Str | sender: Str | receiver: Str {
  brakes    | "can0"   | "7E0"       | "7E8"
  answers   | "can0"   | "7E8"       | "7E0"
  engine    | "can0"   | "7E1"       | "7E9"
  other_bus | "can1"   | "7E0"       | "7E8"
  extended  | "can0"   | "18DA07E0"  | "18DAE007"
}

test "a route's findings are the same with the others as alone" (steps: List<(Link, Sample, u16)>) {
  var lines = List<(Link, Text)>(), time = 0
  for (link, sample, pause) in steps {
    time += Int(pause) * 10
    id = if sample.is_reply { link.receiver } else { link.sender }
    lines.push((link, "({candump.format_time(time)}) {link.bus} {id}#{sample.bytes}\n"))
  }

  // Another identifier's frames fix the times that the log covers, and keep the lines' numbers.
  (opening, closing) = ("(0.0) can0 123#\n", "({candump.format_time(time)}) can0 123#")
  together = observe_log(opening + lines.map(((_, line)) => line).join("") + closing)
  for link in Link.all {
    own_lines = lines.map(((owner, line)) => if owner == link { line } else { opening })
    route = "{link.bus} {link.sender}:{link.receiver}"
    expect observe_log(opening + own_lines.join("") + closing)
      == together.filter(((name, _)) => name == route)
  }
}
