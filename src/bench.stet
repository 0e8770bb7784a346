// Sorts the frames of a log into channels, one for each direction of each pair on each bus.

import ./address { Pair, Pairing }
import ./candump { BusName, Content, Entry }
import ./channel { Channel, Limits }
import ./conduct { Conduct }
import ./finding { Finding, Stamp }
import ./frame { Micros }
import ./judgment { Watch, lists }
import ./terms { Rule }

pub data Route { bus: BusName, pair: Pair }

pub spec fn Route.joins(self, pair: Pair) -> Bool { @pair == pair or @pair == pair.reversed() }

// What one frame showed, or the end of the log if `at` is none.
pub data Observation {
  at: Stamp?,
  route: Route,
  findings: List<Finding>,
  conduct: Conduct? = none,  // A malformed frame has none.
}

// A frame of a checked pair that makes the log impossible to judge.
pub table Unusable | message: LogLine {
  can_fd           | "CAN FD frames aren't supported"
  out_of_order     | "the time is before that of an earlier frame of the same pair"
}

type Track { channel: Channel, latest: Micros }

pub type Bench {
  pairing: Pairing,
  limits: Limits,
  tracks: Map<Route, Track> = Map(),
  // The times that the log is known to cover, by frames of any identifier.
  start: Micros = Int.max_value(),
  end: Micros = 0,
}

pub fn Bench.new(pairing: Pairing, limits: Limits) -> Bench {
  claim identical(result.pairing, pairing) and result.limits == limits and result.tracks.is_empty()
  claim result.start == Int.max_value() and result.end == 0
  claim every pair: Pair { not result.has_heard(pair) }

  Bench { pairing, limits }
}

spec fn Bench.watch(self, route: Route) -> Watch {
  if @tracks.get(route) is some(track) { track.channel.watch() } else { Watch {} }
}

// The time of the route's latest frame, or else of the log's start.
spec fn Bench.quiet_since(self, route: Route, now: Int) -> Int {
  if @tracks.get(route) is some(track) { track.latest } else { min(@start, now) }
}

// Whether a frame of the pair has been checked, in either direction and on any bus.
pub spec fn Bench.has_heard(self, pair: Pair) -> Bool {
  opaque
  any route, _ in @tracks { route.joins(pair) }
}

// A reply is about the messages that its partner sends. Any other frame is part of its own.
spec fn belongs_to(pairing: Pairing, entry: Entry, route: Route) -> Bool {
  route.bus == entry.bus
    and if entry.content is :classic([0x30..=0x3F, ..]) {
      route.pair.receiver == entry.id and pairing.partner(entry.id) == route.pair.sender
    } else {
      route.pair.sender == entry.id and pairing.partner(entry.id) == route.pair.receiver
    }
}

// A reply travels the opposite way to the message that it's about.
inline fn route_of(pairing: Pairing, entry: Entry) -> Route? {
  pair = Pair { sender: entry.id, receiver: try pairing.partner(entry.id) }
  is_reply = entry.content is :classic(data) and frame.is_reply(data)
  Route { bus: entry.bus, pair: if is_reply { pair.reversed() } else { pair } }
}

// Returns none if the frame belongs to no pair. This and the other calls that every frame makes are
// inline, which is worth about a tenth of `check`'s time.
pub inline fn Bench.observe(edit self, line: Size, entry: Entry) -> Observation? {
  // A frame changes only its own route, which is the one that it `belongs_to`.
  claim if succeeds {
    every other: Route {
      (result is some(seen) and seen.route == other)
        or @tracks.get(other) == (old @tracks).get(other)
    }
  }

  claim if succeeds { (result is none) == (@pairing.partner(entry.id) is none) }

  // It reports just what the frame shows, and remembers just what it should. Both depend on nothing
  // but the route's own past, and the time at which the log began.
  spec before = old self
  claim if succeeds and result is some(seen) {
    belongs_to(before.pairing, entry, seen.route) and seen.at == Stamp { line, time: entry.time }
  }

  claim if succeeds and result is some(seen) {
    watch = before.watch(seen.route)
    from = before.quiet_since(seen.route, entry.time)
    at = Stamp { line, time: entry.time }
    entry.content is :classic(data)
      and @watch(seen.route) == watch.after(from, at, data, @limits)
      and @tracks.get(seen.route)?.latest == entry.time
      and every found: Finding {
        lists(seen.findings, found, watch.shows(from, at, data, @limits, found))
      }
  }

  // Whatever the term, the frame's conduct gets the ruling that the frames call for.
  claim if succeeds and result is some(seen) and entry.content is :classic(data) {
    watch = before.watch(seen.route)
    from = before.quiet_since(seen.route, entry.time)
    every rule: Rule {
      ruling = seen.conduct.map(conduct => conduct.judge(rule, data, @limits.tolerance))
      watch.rules(from, entry.time, data, @limits, rule, ruling else :unjudged)
    }
  }

  // A pair has been heard once a frame has gone to one of its routes.
  claim if succeeds {
    every pair: Pair {
      @has_heard(pair)
        == (before.has_heard(pair) or (result is some(seen) and seen.route.joins(pair)))
    }
  }

  // It gives up on a log for these two reasons, and no other.
  claim every route: Route {
    if belongs_to(before.pairing, entry, route) {
      fails == (entry.content is :can_fd or entry.time < before.quiet_since(route, entry.time))
    }
  }

  claim if before.pairing.partner(entry.id) is none { succeeds }
  claim identical(@pairing, before.pairing) and @limits == before.limits
  claim @start == min(before.start, entry.time) and @end == max(before.end, entry.time)

  @start = min(@start, entry.time)
  @end = max(@end, entry.time)
  route = try route_of(@pairing, entry)
  at = Stamp { line, time: entry.time }
  edit track = @tracks.get_or_insert(route, Track { channel: Channel(), latest: @start })
  (findings, conduct) = track.observe(at, entry.content, @limits)
  Observation { at, route, findings, conduct }
}

inline fn Track.observe(
  edit self,
  at: Stamp,
  content: Content,
  limits: Limits,
) -> (List<Finding>, Conduct?) {
  :classic(data) = content else fail Unusable.can_fd
  if at.time < @latest { fail Unusable.out_of_order }
  @channel.settle(at.time - @latest, frame.is_reply(data), limits)
  @latest = at.time

  decoded = frame.decode(data) catch defect {
    overdue = @channel.advance(at.time, begins_message: false, limits)
    return (overdue + @channel.observe_defect(defect), none)
  }

  overdue = @channel.advance(at.time, decoded.begins_message(), limits)
  conduct = @channel.conduct(at.time, decoded)
  (overdue + @channel.observe(at, decoded, limits), conduct)
}

// Those of the pairs that have had no frame, in order. One that's named twice is listed once.
pub fn Bench.silent_pairs(self, named: [Pair]) -> List<Pair> {
  claim result.is_empty() == every pair in named { @has_heard(pair) }

  heard = Set.of(@tracks.keys().map(route => route.pair))
  prove every pair: Pair {
    @has_heard(pair) == (heard.has(pair) or heard.has(pair.reversed()))
  }

  var silent = Set<Pair>()
  for pair in named {
    if heard.has(pair) or heard.has(pair.reversed()) { continue }
    if not silent.has(pair.reversed()) { silent.add(pair) }
  }

  silent.keys()
}

spec fn Bench.closes(self, seen: Observation) -> Bool {
  seen.at is none and every found: Finding {
    lists(seen.findings, found, @watch(seen.route).end_shows(@end, @limits, found))
  }
}

pub fn Bench.finish(take self) -> List<Observation> {
  // Each route is heard from once, with just what the end of the log shows of it.
  spec before = old self
  claim result.map(seen => seen.route) == before.tracks.keys()
  claim every seen in result { before.closes(seen) }

  var observations = List<Observation>()
  for route, edit track in @tracks {
    overdue = track.channel.advance(@end, begins_message: false, @limits)
    observations.push(Observation { at: none, route, findings: overdue + track.channel.finish() })
  }

  observations
}
