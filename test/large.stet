// Deframes long captures, checks what comes out, and prints how fast that went.

import deframer { Bits, Contents, Deframer, PayloadSize, Report, TooLong }
import random

const capture_bytes = 16 << 20

// A capture, and how many frames are in it.
data Sent { capture: Bits, frame_count: Int }

// Reads a capture in chunks. `is_right` judges each report, given how many came before it, and no
// more than `max_held` bits may be held after any chunk.
fn time_chunks(
  name: Str,
  sent: Sent,
  chunk_size: Size,
  limit: PayloadSize?,
  max_held: Int,
  is_right: fn(Int, Report) -> Bool,
) {
  var link = Deframer.new(limit), received = 0
  start = Clock.monotonic()
  var at: Size = 0
  while at < sent.capture.size {
    end = min(at + chunk_size, sent.capture.size)
    for report in link.push(sent.capture.slice(at, end)) {
      if not is_right(received, report) { panic("{name}: frame {received} is wrong") }
      received += 1
    }

    if link.held_bits() > max_held { panic("{name}: too much is held") }
    at = end
  }

  if received != sent.frame_count or not link.finish().is_empty() {
    panic("{name}: {received} of {sent.frame_count} frames came")
  }

  print_rate(name, sent.capture.size, start)
}

// Sends one payload over and over, after three stray bits, and reads it back in chunks.
fn time_frames(name: Str, payload: [u8], chunk_size: Size, limit: PayloadSize? = none) {
  wire = deframer.encode(payload)
  var sent = Sent {
    capture: Bits.parse("101"),
    frame_count: (8 * capture_bytes).ceil_div(wire.size),
  }

  for _ in 0..sent.frame_count { sent.capture.extend(wire) }

  time_chunks(name, sent, chunk_size, limit, wire.size + 8, (i, report) => {
    report.offset == 11 + i * wire.size and report.payload() == payload
  })
}

// Sends frames that are too long from each sender in turn, and reads back who sent them.
fn time_senders(name: Str, rest: [u8], chunk_size: Size, limit: PayloadSize) {
  var sent = Sent { capture: Bits.parse("101"), frame_count: capture_bytes.ceil_div(rest.size + 1) }
  for i in 0..sent.frame_count { sent.capture.extend(deframer.encode([sender_of(i)] + rest)) }

  time_chunks(name, sent, chunk_size, limit, 10 * limit + 64, (i, report) => {
    report.contents
      == :too_long(TooLong { size: rest.size + 3, first_byte: :checked(sender_of(i)) })
  })
}

fn sender_of(frame: Int) -> u8 { u8((frame + 1) % 256) }

fn time_line(name: Str, take bytes: List<u8>, has_frames: Bool) {
  capture = Bits.of(bytes)
  start = Clock.monotonic()
  reports = deframer.deframe(capture).reports
  if reports.is_empty() == has_frames { panic("{name}: {reports.size} frames came") }
  print_rate(name, capture.size, start)
}

// Reads a whole clean capture whose frames have gaps of 0 to 15 ones, which has to count no loss.
fn time_gaps(name: Str, payload: [u8]) {
  wire = deframer.encode(payload)
  var capture = Bits.new(), count = 0
  while capture.size < 8 * capture_bytes {
    capture.extend(wire)
    for _ in 0..count % 16 { capture.push(true) }
    count += 1
  }

  start = Clock.monotonic()
  whole = deframer.deframe(capture)
  if whole.reports.size != count { panic("{name}: {whole.reports.size} of {count} frames came") }
  if whole.spoiled_count + whole.skipped_count != 0 { panic("{name}: a loss was counted") }
  print_rate(name, capture.size, start)
}

// Reads a line that sticks at zero after each flag, as a caller that cuts frames short would.
fn time_stuck_line(name: Str) {
  (max_held, chunks_per_flag) = (1 << 20, 64)
  zeros = Bits.of(List.filled(4096, u8(0)))
  count = 8 * capture_bytes / zeros.size
  var link = Deframer.new()
  start = Clock.monotonic()
  for i in 0..count {
    if i % chunks_per_flag == 0 { _ = link.push(Bits.of([0x7e])) }
    _ = link.push(zeros)
    if link.held_bits() > max_held + zeros.size { panic("{name}: too much is held") }
    if link.held_bits() > max_held { _ = link.cut_short() }
  }

  if link.dropped_count != count / chunks_per_flag {
    panic("{name}: {link.dropped_count} frames were dropped")
  }

  print_rate(name, count * zeros.size, start)
}

// Reads one frame that never closes, with a limit, and asks after each chunk if it's overflowing.
// That would take hours if asking went over all that's held.
fn time_open_frame(name: Str, chunk: Bits, data_per_chunk: Size, limit: PayloadSize) {
  count = (8 * capture_bytes).ceil_div(chunk.size)
  var link = Deframer.new(limit)
  start = Clock.monotonic()
  _ = link.push(Bits.of([0x7e]))
  for i in 1..=count {
    if not link.push(chunk).is_empty() { panic("{name}: the frame ended") }
    if link.held_bits() > 10 * limit + 64 { panic("{name}: too much is held") }
    if link.is_overflowing() != (i * data_per_chunk / 8 > limit + 2) {
      panic("{name}: wrong about overflowing after {i} chunks")
    }
  }

  expected: List<Contents> = [
    :too_long(TooLong { size: count * data_per_chunk / 8, first_byte: :withheld }),
  ]
  if link.finish().map(report => report.contents) != expected { panic("{name}: the wrong report") }
  print_rate(name, count * chunk.size, start)
}

// Reads one long lull in chunks, which has to take no memory and count at most once.
fn time_lull(name: Str, byte: u8) {
  chunk = Bits.of(List.filled(4096, byte))
  count = 8 * capture_bytes / chunk.size
  var link = Deframer.new()
  start = Clock.monotonic()
  _ = link.push(Bits.of([0xff]))
  for _ in 0..count {
    _ = link.push(chunk)
    if link.held_bits() > 14 { panic("{name}: the lull is held") }
  }

  _ = link.finish()
  expected = if byte == 0xff { 0 } else { 1 }
  if link.skipped_count != expected { panic("{name}: {link.skipped_count} lulls were counted") }
  print_rate(name, count * chunk.size, start)
}

// Sends four-byte frames with an idle line between them, and flips one bit in 10,000. Each frame
// that's lost has to raise one of the counts that README.md says to watch.
fn count_losses(frame_count: Size) {
  var rng = random.new(2), link = Deframer.new(), lost = 0
  idle = Bits.of([0xff, 0xff])
  _ = link.push(idle)
  for i in 0..frame_count {
    payload = List.filled_by(4, _ => u8(rng.below(256)))
    var sent = deframer.encode(payload), received = Bits.new()
    sent.extend(idle)
    for at in 0..sent.size { received.push(sent.at(at) != (rng.below(10_000) == 0)) }

    // A lull isn't counted until it ends, so a copy is finished to see what's pending.
    before = link.spoiled_count + link.skipped_count
    if link.push(received).any(report => report.payload() == payload[..]) { continue }
    lost += 1
    var finished = copy link
    _ = finished.finish()
    if finished.spoiled_count + finished.skipped_count == before { panic("frame {i} went missing") }
  }

  _ = link.finish()
  Console.print(
    "{lost} of {frame_count} frames lost: {link.dropped_count} dropped, {link.spoiled_count} spoiled, {link.skipped_count} skipped"
  )
}

fn print_rate(name: Str, bits: Size, start: MonotonicTime) {
  seconds = (Clock.monotonic() - start).float_seconds()
  Console.print("{name.pad_end(34)} {(F64(bits) / seconds / 1e9).to_fixed(2)} Gbit/s")
}

fn main() {
  var rng = random.new(1)
  noise = List.filled_by(capture_bytes, _ => u8(rng.below(256)))
  time_frames("16-byte frames", noise[..16], 32_771)
  time_frames("1,500-byte frames", noise[..1500], 32_771)
  time_frames("1,500-byte frames of ones", List.filled(1500, u8(0xff)), 32_771)
  time_frames("one 16 MB frame", noise, 32_771)
  time_frames("one 16 MB frame, in tiny chunks", noise, 61)
  time_line("idle flags", List.filled(capture_bytes, u8(0x7e)), has_frames: false)
  time_line("idle ones", List.filled(capture_bytes, u8(0xff)), has_frames: false)
  time_gaps("16-byte frames, with short gaps", noise[..16])
  time_stuck_line("stuck at zero, and cut short")
  time_line("noise", noise, has_frames: true)
  time_lull("a lull of ones", 0xff)
  time_lull("a lull of zeros", 0x00)
  time_lull("a lull of aborts", 0xfe)
  time_frames("16-byte frames, with a limit", noise[..16], 32_771, limit: 16)
  time_frames("1,500-byte frames, with a limit", noise[..1500], 32_771, limit: 1500)
  time_frames("frames of ones, with a limit", List.filled(1500, u8(0xff)), 32_771, limit: 1500)
  time_frames("one 16 MB frame, the largest limit", noise, 61, limit: Int.max_value())
  time_open_frame("stuck at zero, with a limit", Bits.of(List.filled(4096, u8(0))), 32_768, 256)
  time_open_frame(
    "all padded, with a limit of 12 MB",
    Bits.parse("111110".repeat(10)),
    50,
    12 << 20,
  )
  time_senders("400-byte frames, too long", noise[..399], 32_771, limit: 256)
  time_senders("one 16 MB frame, too long", noise[1..], 8 * 2 * capture_bytes, limit: 256)
  time_senders("the same, in tiny chunks", noise[1..], 61, limit: 256)
  count_losses(50_000)
}
