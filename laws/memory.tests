import ../deframer { deframe, encode }
import ../helpers { chunks_of, split_at }

test "a limit bounds what's held for a line that sticks twice" {
  stuck = Bits.parse("01111110 {"0".repeat(1000)}")
  calls: List<Call> = [:push(stuck), :cut_short, :finish, :push(stuck)]
  expect held_after(calls, accepts_damaged: false, limit: 2) == 16
}

test "the frames after a stuck line still come, if it's cut inside a flag" {
  var capture = Bits.parse("01111110 {"0".repeat(115)}")
  capture.extend(encode("one"))
  capture.extend(encode("two"))
  chunks = split_at(capture, 64, 128)
  expect cut_when_full(chunks, max_held: 100) == [
    Report { offset: 8, end: 128, ending: :cut_short, contents: :dropped },
    Report { offset: 131, end: 171, ending: :flag, contents: :checked(['o', 'n', 'e']) },
    Report { offset: 187, end: 227, ending: :flag, contents: :checked(['t', 'w', 'o']) },
  ]
}

test "any bound on held bits keeps every frame's offset, and the frames that fit it" (
  parts: List<(List<u8>, u8)>,
  step: u8,
  max_held: u8,
) {
  var capture = Bits.new()
  for (payload, zeros) in parts {
    capture.extend(encode(payload))
    capture.extend(Bits.parse("0".repeat(zeros)))
  }

  chunks = chunks_of("{capture}", 1 + step % 64)
  (reports, expected) = (cut_when_full(chunks, max_held), deframe(capture).reports)
  expect reports.map(report => report.offset) == expected.map(report => report.offset)
  for i, report in expected {
    if report.end - report.offset + 16 <= max_held { expect reports[i] == report }
  }
}

test "a line that's stuck at zero is cut off at the first chunk that holds too much" {
  chunks = [Bits.parse("01111110")] + List.filled(100, Bits.parse("0".repeat(10)))
  expect most_held(chunks, max_held: 200, largest_chunk: 10) == 210
}
