// Deframes long captures, checks what comes out, and prints how fast that went.

import deframer { Bits, Deframer }
import random

const capture_bytes = 16 << 20

// Sends one payload over and over, after three stray bits, and reads it back in chunks.
fn time_frames(name: Str, payload: [u8], chunk_size: Size) {
  wire = deframer.encode(payload)
  count = (8 * capture_bytes).ceil_div(wire.size)
  var capture = Bits.parse("101")
  for _ in 0..count { capture.extend(wire) }

  var link = Deframer.new(), received = 0
  start = Clock.monotonic()
  var at: Size = 0
  while at < capture.size {
    end = min(at + chunk_size, capture.size)
    for report in link.push(capture.slice(at, end)) {
      is_right = report.offset == 11 + received * wire.size and report.payload() == payload
      if not is_right { panic("{name}: frame {received} is wrong") }
      received += 1
    }

    if link.held_bits() > wire.size + 8 { panic("{name}: more than a frame is held") }
    at = end
  }

  if received != count or not link.finish().is_empty() {
    panic("{name}: {received} of {count} frames came")
  }

  print_rate(name, capture.size, start)
}

fn time_line(name: Str, take bytes: List<u8>, has_frames: Bool) {
  capture = Bits.of(bytes)
  start = Clock.monotonic()
  reports = deframer.deframe(capture)
  if reports.is_empty() == has_frames { panic("{name}: {reports.size} frames came") }
  print_rate(name, capture.size, start)
}

// Reads a line that sticks at zero after each flag, as a caller that limits its memory would.
fn time_stuck_line(name: Str) {
  (limit, chunks_per_flag) = (1 << 20, 64)
  zeros = Bits.of(List.filled(4096, u8(0)))
  count = 8 * capture_bytes / zeros.size
  var link = Deframer.new()
  start = Clock.monotonic()
  for i in 0..count {
    if i % chunks_per_flag == 0 { _ = link.push(Bits.of([0x7e])) }
    _ = link.push(zeros)
    if link.held_bits() > limit + zeros.size { panic("{name}: too much is held") }
    if link.held_bits() > limit { _ = link.cut_short() }
  }

  if link.dropped_count != count / chunks_per_flag {
    panic("{name}: {link.dropped_count} frames were dropped")
  }

  print_rate(name, count * zeros.size, start)
}

fn print_rate(name: Str, bits: Size, start: MonotonicTime) {
  seconds = (Clock.monotonic() - start).float_seconds()
  Console.print("{name.pad_end(34)} {(F64(bits) / seconds / 1e9).to_fixed(2)} Gbit/s")
}

fn main() {
  var rng = random.new(1)
  noise = List.filled_by(capture_bytes, _ => u8(rng.below(256)))
  time_frames("16-byte frames", noise[..16], 32_771)
  time_frames("1,500-byte frames", noise[..1500], 32_771)
  time_frames("1,500-byte frames of ones", List.filled(1500, u8(0xff)), 32_771)
  time_frames("one 16 MB frame", noise, 32_771)
  time_frames("one 16 MB frame, in tiny chunks", noise, 61)
  time_line("idle flags", List.filled(capture_bytes, u8(0x7e)), has_frames: false)
  time_line("idle ones", List.filled(capture_bytes, u8(0xff)), has_frames: false)
  time_stuck_line("stuck at zero, with a limit")
  time_line("noise", noise, has_frames: true)
}
