// Generates a run of messages on one route, spoils any number of their frames, and expects exactly
// the findings that those call for, with their lines and numbers.
import ./candump { Entry }
import ./finding { Fault, Finding, Progress, Side, Stamp }
import ./fixtures { entry_from, findings_in, observe_all }
import ./frame { Data, Frame, Grant, TimedFrame }
import ./generator { Generator }
import ./profile { Profile }

// A spoil does nothing to a frame that it doesn't suit.
type Spoil = unspoiled | hurry | junk | butt_in | short_reply | skip | truncate | delay | refuse

table Receiver | profile: Str {
  stepwise     | "1:5ms"
  changing     | "2:1ms,wait:20ms,1:127ms,3:100us"
  unlimited    | "wait:1000ms,0:2ms"
}

type PayloadSize = Int where 1 <= it <= 60
data Message { size: PayloadSize, receiver: Receiver, spoils: List<Spoil> }

type Log { entries: List<Entry> = [], expected: List<Finding> = [] }

// The stamp of the latest frame.
fn Log.stamp(self) -> Stamp {
  Stamp { line: @entries.size, time: @entries.last()?.time else 0 }
}

fn Log.put(edit self, time: Int, side: Side, data: Data) {
  @entries.push(entry_from(side, time, data))
}

fn Log.put_frame(edit self, timed: TimedFrame) {
  side: Side = if timed.frame is :reply(_) { :receiver } else { :sender }
  @put(timed.time, side, timed.frame.encode(none))
}

// Adds a frame that has no place in the message.
fn Log.intrude(edit self, side: Side, data: Data, fault: Fault) {
  @put(@stamp().time, side, data)
  @expected.push(:fault(fault))
}

// How far a message has got.
data Place {
  since: Stamp,
  received: Size,
  last_piece: Int? = none,
  gap: Int = 0,
  has_junk: Bool = false,     // After that, the receiver's timing isn't judged.
  was_hurried: Bool = false,  // Since the latest reply. Then the receiver may stay silent.
}

// Returns the fault that ends the message, if there is one.
fn Log.spoil(edit self, edit place: Place, edit timed: TimedFrame, spoil: Spoil) -> Fault? {
  match (spoil, copy timed.frame) {
    (:junk, _) => {
      @intrude(:sender, [0xFF], :malformed(:unknown_kind))
      place.has_junk = true
    }
    (:short_reply, _) => @intrude(:receiver, [0x30], :malformed(:short_reply))
    (:butt_in, :piece(_, _)) if not place.has_junk => {
      @intrude(:receiver, [0x30, 1, 0x7F], :reply_in_block)
    }
    (:hurry, :piece(number, _)) => {
      hasty = (try place.last_piece) + place.gap - 1
      if hasty < @stamp().time { return none }
      timed.time = hasty
      place.was_hurried = true
      @expected.push(:fault(:too_soon(number, place.gap - 1, place.gap)))
    }
    (:skip, :piece(number, bytes)) => {
      timed.frame = :piece(number + 1, bytes)
      return Fault.misfit(:wrong_number(number, number + 1))
    }
    (:truncate, :piece(number, bytes)) => {
      timed.frame = :piece(number, copy bytes[1..])
      return Fault.misfit(:short(bytes.size))
    }
    (:delay, :piece(_, _)) => {
      timed.time = place.since.time + place.gap + 1_000_001
      return Fault.no_piece(place.since)
    }
    (:delay, :reply(_)) if not place.has_junk => {
      timed.time = place.since.time + 1_000_001
      return Fault.no_reply(place.since)
    }
    (:refuse, :reply(_)) if place.last_piece is not none and not place.has_junk => {
      timed.frame = :reply(:overflow)
      return Fault.late_refusal
    }
    else => {}
  }

  none
}

// The rest of a message that has been abandoned is still sent.
fn Log.add(edit self, message: Message) {
  payload = List.filled_by(message.size, i => u8((@entries.size + i) % 256))
  profile = Profile.read(message.receiver.profile) else panic("not a profile")
  frames = Generator(payload, profile, @stamp().time + 500, 500).list()
  @put_frame(frames[0])
  first_line = @entries.size
  var place = Place { since: @stamp(), received: 6 }, shift = 0, is_lost = false
  for index, original in frames[1..] {
    var timed = TimedFrame { time: original.time + shift, frame: original.frame }
    spoil = if is_lost { Spoil.unspoiled } else { message.spoils.get(index) else :unspoiled }
    if @spoil(edit place, edit timed, spoil) is some(fault) {
      progress = Progress { first_line, received: place.received, length: message.size }
      if not (place.was_hurried and fault is :no_reply(_)) { @expected.push(:fault(fault)) }
      @expected.push(:abandoned(progress))
      is_lost = true
    }

    shift = timed.time - original.time
    @put_frame(timed)
    place.since = @stamp()
    if timed.frame is :reply(_) { place.was_hurried = false }
    if timed.frame is :reply(:proceed(grant)) { place.gap = grant.gap() }
    if timed.frame is :piece(_, bytes) {
      place.received += bytes.size
      place.last_piece = timed.time
    }
  }

  if not is_lost { @expected.push(:delivered(first_line, payload)) }
}

// Returns the findings, and those that were expected.
fn check(messages: [Message]) -> (List<Finding>, List<Finding>) {
  var log = Log {}
  for message in messages { log.add(message) }
  (findings_in(observe_all(log.entries)), log.expected)
}

test "every fault in a run of messages is found, and no other" (messages: List<Message>) {
  (findings, expected) = check(messages)
  expect findings == expected
}

test "so are any two faults in one message, and the good message after it is delivered" {
  (one, other, receiver) = (each(Spoil.all), each(Spoil.all), each(Receiver.all))
  good = Message { size: 30, receiver, spoils: [] }
  for later in 1..8 {
    for earlier in 0..later {
      var spoils = List.filled(8, Spoil.unspoiled)
      (spoils[earlier], spoils[later]) = (one, other)
      (findings, expected) = check([Message { ..good, spoils }, good])
      expect findings == expected and findings.last() is some(:delivered(_, _))
    }
  }
}

test "both sides can be at fault in one message" {
  spoils: List<Spoil> = [:unspoiled, :butt_in, :hurry, :unspoiled, :refuse]
  (findings, _) = check([Message { size: 40, receiver: :changing, spoils }])
  expect findings == [
    :fault(:reply_in_block),
    :fault(:too_soon(2, 999, 1000)),
    :fault(:late_refusal),
    :abandoned(Progress { first_line: 1, received: 20, length: 40 }),
  ]
}
