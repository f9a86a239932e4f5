// Reads one capture of a noisy cable twice: as a gateway would, and as a bench tool would.

import deframer { Bits, Deframer }

fn noisy_capture() -> Bits {
  var capture = Bits.parse("10011")  // The probe starts in the middle of a frame.
  capture.extend(deframer.encode("temp=21"))

  // A bit is flipped.
  wire = deframer.encode("temp=22")
  capture.extend(wire.slice(0, 56))
  capture.push(not wire.at(56))
  capture.extend(wire.slice(57, wire.size))

  // A bit is lost.
  capture.extend(wire.slice(0, 40))
  capture.extend(wire.slice(41, wire.size))

  // The sender gives up on a frame, and then sends it again.
  retried = deframer.encode("temp=23")
  capture.extend(retried.slice(0, 40))
  capture.extend(Bits.parse("1111111"))
  capture.extend(retried)

  // The probe stops.
  capture.extend(deframer.encode("temp=24").slice(0, 35))
  capture
}

// Hands over the capture 13 bits at a time.
fn in_chunks(capture: Bits) -> List<Bits> {
  List.filled_by(
    capture.size.ceil_div(13),
    i => capture.slice(13 * i, min(13 * i + 13, capture.size)),
  )
}

fn run_gateway(chunks: [Bits]) {
  var link = Deframer.new(largest_payload: 16)
  for chunk in chunks {
    for report in link.push(chunk) {
      if report.payload() is some(payload) { Console.print("  forward {payload.utf8_lossy()}") }
    }
  }

  for report in link.finish() { Console.print("  at the end, {report}") }
  Console.print("  {link.spoiled_count} spoiled, {link.skipped_count} skipped")
}

fn run_bench_tool(chunks: [Bits]) {
  var link = deframer.accepting_damaged()
  for chunk in chunks {
    for report in link.push(chunk) { Console.print("  {report}") }
  }

  for report in link.finish() { Console.print("  {report}") }
}

fn main() {
  chunks = in_chunks(noisy_capture())
  Console.print("Gateway:")
  run_gateway(chunks)
  Console.print("Bench tool:")
  run_bench_tool(chunks)
}
