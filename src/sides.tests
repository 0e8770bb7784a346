// Rule 5, tried from each side. One side is a small ISO-TP stack that keeps the agreement, whatever
// it hears. The other does anything at all. The stacks share no code with the checker.
import ./candump { Entry }
import ./channel { Limits }
import ./finding { Side, blame }
import ./fixtures { entry_from, findings_in, observe_all }
import ./frame { Data }

const timeout = 1_000_000

// The frames of one direction of a pair, each 1 ms after the one before.
type Wire { now: Int = 0, entries: List<Entry> = [] }

fn Wire.put(edit self, side: Side, data: Data) {
  @now += 1000
  @entries.push(entry_from(side, @now, data))
}

fn Wire.put_first(edit self, length: u8) { @put(:sender, [0x10, length, 0, 0, 0, 0, 0, 0]) }

fn Wire.put_piece(edit self, number: Int) {
  @put(:sender, [u8(0x20 + number % 16), 0, 0, 0, 0, 0, 0, 0])
}

fn Wire.blames(self, side: Side, gap_within_blocks: Bool) -> Bool {
  findings = findings_in(observe_all(@entries, Limits { timeout, tolerance: 0, gap_within_blocks }))
  findings.any(found => found is :fault(fault) and blame(fault) == side)
}

table Message | length: u8 | pieces: Int {
  short       | 8          | 1
  medium      | 20         | 2
  long        | 41         | 5
}

type BlockSize = u8 where it <= 3

type GapMillis = u8 where it <= 3

// It loses a piece that comes sooner than it asked. Its replies wait in the outbox until it's next
// polled.
type Receiver {
  block_size: BlockSize,
  gap: GapMillis,
  gap_within_blocks: Bool,
  asks_to_wait: Bool,
  refuses: Message?,
  pieces_left: Int = 0,
  pieces_taken: Int = 0,
  ready_at: Int = 0,
  outbox: List<Data> = [],
}

fn Receiver.grant(edit self) {
  if @asks_to_wait { @outbox.push([0x31, 0, 0]) }
  @outbox.push([0x30, @block_size, @gap])
  if @gap_within_blocks { @ready_at = 0 }
}

fn Receiver.hear_first(edit self, message: Message) {
  @pieces_taken = 0
  @ready_at = 0
  @pieces_left = if @refuses == message { 0 } else { message.pieces }
  if @refuses == message { @outbox.push([0x32, 0, 0]) } else { @grant() }
}

fn Receiver.hear_piece(edit self, number: Int, now: Int) {
  if now < @ready_at { return }
  @ready_at = now + Int(@gap) * 1000
  if number != @pieces_taken + 1 { @pieces_left = 0 }
  if @pieces_left == 0 { return }
  @pieces_left -= 1
  @pieces_taken += 1
  if @pieces_left > 0 and @block_size > 0 and @pieces_taken % @block_size == 0 { @grant() }
}

fn Receiver.flush(edit self, edit wire: Wire) {
  for reply in replace(edit @outbox, []) { wire.put(:receiver, reply) }
}

// Unless it has fallen behind, it holds back the grant after a wait until it's polled again.
fn Receiver.poll(edit self, edit wire: Wire) {
  if @outbox is [[0x31, ..], _] {
    wire.put(:receiver, @outbox.remove(0))
  } else {
    @flush(edit wire)
  }
}

type SenderMove = single | first(Message) | piece | two_pieces | skip | junk | pause | stall

// Two polls always empty the outbox.
type Polls = Int where 0 <= it <= 2

// Each move comes with how often the receiver is polled after it.
fn against_any_sender(take receiver: Receiver, moves: [(SenderMove, Polls)]) -> Wire {
  var wire = Wire {}, number = 0
  for (move, polls) in moves {
    match move {
      :single => {
        wire.put(:sender, [1, 0x3E])
        receiver.pieces_left = 0
      }
      :first(message) => {
        wire.put_first(message.length)
        receiver.hear_first(message)
        number = 0
      }
      :piece | :two_pieces => for _ in 0..if move is :piece { 1 } else { 2 } {
        number += 1
        wire.put_piece(number)
        receiver.hear_piece(number, wire.now)
      }
      :skip => number += 1
      :junk => wire.put(:sender, [0xFF])
      :pause => wire.now += 2000
      :stall => {
        receiver.flush(edit wire)
        wire.now += timeout + Int(receiver.gap) * 1000
        receiver.pieces_left = 0
      }
    }

    for _ in 0..polls { receiver.poll(edit wire) }
  }

  receiver.flush(edit wire)
  wire
}

// Few enough that the slowest receiver still replies in time.
type SlowMoves = List<(SenderMove, Polls)> where it.size <= 60

test "a prompt receiver that keeps the agreement is never blamed" (
  block_size: BlockSize,
  gap: GapMillis,
  asks_to_wait: Bool,
  refuses: Message?,
  moves: List<SenderMove>,
  gap_within_blocks: Bool,
) {
  receiver = Receiver { block_size, gap, gap_within_blocks, asks_to_wait, refuses }
  wire = against_any_sender(receiver, moves.map(move => (move, Polls(2))))
  expect not wire.blames(:receiver, gap_within_blocks)
}

// It has room for every message. README.md has the limit of a refusal that crosses a new one.
test "nor is a slow one, whose replies cross the sender's frames" (
  block_size: BlockSize,
  gap: GapMillis,
  asks_to_wait: Bool,
  moves: SlowMoves,
  gap_within_blocks: Bool,
) {
  receiver = Receiver { block_size, gap, gap_within_blocks, asks_to_wait, refuses: none }
  expect not against_any_sender(receiver, moves).blames(:receiver, gap_within_blocks)
}

// It sends as soon as it may, and reads a reply only while it's waiting for one. If none comes, its
// next message can be right at the deadline. A patient one never gives up, and obeys a late reply.
type Sender {
  gap_within_blocks: Bool,
  is_patient: Bool,
  pieces_left: Int = 0,
  pieces_sent: Int = 0,
  room: Int = 0,
  gap: Int = 0,
  last_piece: Int = -timeout,
  deadline: Int = 0,  // For the awaited reply.
}

fn Sender.hear(edit self, reply: Data, now: Int) {
  if @room > 0 or (now > @deadline and not @is_patient) { return }
  [status, block_size, gap_code] = reply else return
  @deadline = now + timeout
  if status > 0x31 { @pieces_left = 0 }
  if status != 0x30 { return }
  @room = if block_size == 0 { @pieces_left } else { min(Int(block_size), @pieces_left) }
  @gap = min(Int(gap_code), 127) * 1000
  if @gap_within_blocks { @last_piece = -timeout }
}

fn Sender.step(edit self, message: Message?, edit wire: Wire) {
  if @room > 0 {
    wire.now = max(wire.now, @last_piece + @gap - 1000)
    @pieces_sent += 1
    wire.put_piece(@pieces_sent)
    (@room, @pieces_left, @last_piece) = (@room - 1, @pieces_left - 1, wire.now)
  } else if @pieces_left > 0 and (@is_patient or wire.now + 1000 < @deadline) {
    return
  } else {
    if message is some(next) { wire.put_first(next.length) } else { wire.put(:sender, [1, 0x3E]) }
    self = Sender {
      gap_within_blocks: @gap_within_blocks,
      is_patient: @is_patient,
      pieces_left: message?.pieces else 0,
    }
  }

  @deadline = wire.now + timeout
}

table Gap  | code: u8 {
  no_gap   | 0
  five_ms  | 5
  longest  | 0x7F
  reserved | 0x80
}

type ReceiverMove =
  | grant(BlockSize, Gap)
  | wait
  | refuse
  | unknown
  | short
  | stall
  | stall_to_deadline
  | listen

// Each move comes with the message that the sender begins next, if it's free to.
type ReceiverMoves = List<(ReceiverMove, Message?)>

test "a sender that keeps the agreement is never blamed" (
  moves: ReceiverMoves,
  gap_within_blocks: Bool,
  is_patient: Bool,
) {
  var wire = Wire {}, sender = Sender { gap_within_blocks, is_patient }
  for (move, message) in moves {
    sender.step(message, edit wire)
    reply: Data = match move {
      :grant(block_size, gap) => [0x30, block_size, gap.code]
      :wait => [0x31, 0, 0]
      :refuse => [0x32, 0, 0]
      :unknown => [0x3F, 0, 0]
      :short => [0x30]
      :stall => {
        if sender.room == 0 { wire.now += timeout }
        continue
      }
      :stall_to_deadline => {
        if sender.room == 0 { wire.now = max(wire.now, sender.deadline - 1000) }
        continue
      }
      :listen => continue
    }

    wire.put(:receiver, reply)
    sender.hear(reply, wire.now)
  }

  expect not wire.blames(:sender, gap_within_blocks)
}
