fn observe_log(log: Str) -> List<(Text, Finding)> {
  var bench = Bench(Pairing([]), Limits { timeout: 1_000_000, tolerance: 0 })
  var observations = List<Observation>()
  for index, line in log.lines() {
    entry = candump.parse(line) else continue
    if bench.observe(index + 1, entry) is some(observation) { observations.push(observation) }
  }

  (observations + bench.finish()).flat_map(observation => {
    route = "{observation.route.bus} {observation.route.pair}"
    observation.findings.map(found => (route, found))
  })
}

test "pairs, directions and buses are kept apart" {
  log = """
    (0.001) can0 7E0#1008010101010101
    (0.002) can0 7E1#1008020202020202
    (0.003) can0 7E8#1008030303030303
    (0.004) can1 7E0#1008040404040404
    (0.005) can1 7E8#300000
    (0.006) can0 7E8#300000
    (0.007) can0 7E0#300000
    (0.008) can0 7E9#300000
    (0.009) can0 123#210909
    (0.010) can0 7E8#210303
    (0.011) can1 7E0#210404
    (0.012) can0 7E0#210101
    (0.013) can0 7E1#220202
    """

  expect observe_log(log) == [
    ("can0 7E8:7E0", :delivered(3, List.filled(8, u8(3)))),
    ("can1 7E0:7E8", :delivered(4, List.filled(8, u8(4)))),
    ("can0 7E0:7E8", :delivered(1, List.filled(8, u8(1)))),
    ("can0 7E1:7E9", :fault(:misfit(:wrong_number(1, 2)))),
    ("can0 7E1:7E9", :abandoned(finding.Progress { first_line: 2, received: 6, length: 8 })),
  ]
}

test "time may run backward between pairs, but not within a transfer" {
  expect observe_log("(2.0) can0 7E0#013E\n(1.0) can0 7E1#013E").size == 2
  expect observe_log("(2.0) can0 7E0#1008010101010101\n(1.0) can0 7E8#300000") fails :out_of_order
}

test "a CAN FD frame is refused only if it belongs to a pair" {
  expect observe_log("(0.0) can0 123##0013E").is_empty()
  expect observe_log("(0.0) can0 7E0##0013E") fails :can_fd
}
