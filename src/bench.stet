// Sorts the frames of a log into channels, one for each direction of each pair on each bus.

import ./address { Pair, Pairing }
import ./candump { BusName, Content, Entry }
import ./channel { Channel, Limits }
import ./finding { Finding, Stamp }
import ./frame { Micros }

pub data Route { bus: BusName, pair: Pair }

// What one frame showed, or the end of the log if `at` is none.
pub data Observation { at: Stamp?, route: Route, findings: List<Finding> }

// A frame of a checked pair that makes the log impossible to judge.
pub table Unusable | message: LogLine {
  can_fd           | "CAN FD frames aren't supported"
  out_of_order     | "the time is before that of an earlier frame of the same pair"
}

type Track { channel: Channel, latest: Micros }

pub type Bench {
  pairing: Pairing,
  limits: Limits,
  tracks: Map<Route, Track> = Map(),
  // The times that the log is known to cover, by frames of any identifier.
  start: Micros = Int.max_value(),
  end: Micros = 0,
}

pub fn Bench.new(pairing: Pairing, limits: Limits) -> Bench { Bench { pairing, limits } }

// A reply travels the opposite way to the message that it's about.
fn route_of(pairing: Pairing, entry: Entry) -> Route? {
  pair = Pair { sender: entry.id, receiver: try pairing.partner(entry.id) }
  is_reply = entry.content is :classic(data) and frame.is_reply(data)
  Route { bus: entry.bus, pair: if is_reply { pair.reversed() } else { pair } }
}

// Returns none if the frame belongs to no pair.
pub fn Bench.observe(edit self, line: Size, entry: Entry) -> Observation? {
  // A frame changes only its own route, which is on its bus and between it and its partner.
  claim if succeeds {
    every other: Route {
      (result is some(seen) and seen.route == other)
        or @tracks.get(other) == (old @tracks).get(other)
    }
  }

  claim if succeeds and result is some(seen) {
    seen.route.bus == entry.bus
      and (seen.route.pair.sender == entry.id or seen.route.pair.receiver == entry.id)
      and @pairing.partner(seen.route.pair.sender) == seen.route.pair.receiver
  }

  claim if succeeds { (result is none) == (@pairing.partner(entry.id) is none) }

  @start = min(@start, entry.time)
  @end = max(@end, entry.time)
  route = try route_of(@pairing, entry)
  at = Stamp { line, time: entry.time }
  edit track = @tracks.get_or_insert(route, Track { channel: Channel(), latest: @start })
  findings = track.observe(at, entry.content, @limits)
  Observation { at, route, findings }
}

fn Track.observe(edit self, at: Stamp, content: Content, limits: Limits) -> List<Finding> {
  :classic(data) = content else fail Unusable.can_fd
  if at.time < @latest { fail Unusable.out_of_order }
  overdue = @channel.advance(@latest, at.time, limits)
  @latest = at.time

  decoded = frame.decode(data) catch defect { return overdue + @channel.observe_defect(defect) }
  overdue + @channel.observe(at, decoded, limits)
}

pub fn Bench.finish(take self) -> List<Observation> {
  var observations = List<Observation>()
  for route, edit track in @tracks {
    overdue = track.channel.advance(track.latest, @end, @limits)
    observations.push(Observation { at: none, route, findings: overdue + track.channel.finish() })
  }

  observations
}
