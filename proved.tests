// The laws are proved. Running them shows that their calls return, which a proof leaves out.

import ./helpers { bad_hi_body, chunks_of, counts_of_whole, flipped, split_at }

test "a payload comes back from between any bits" (noise: List<u8>, payload: List<u8>, skip: u8) {
  all = Bits.of(noise + [0x7e])
  before = all.slice(0, all.size - skip % 8)
  reports = round_trip(before, payload, Bits.of(noise))
  expect reports.any(
    report => report.offset == before.size + 8
      and report.payload() is some(bytes)
      and bytes == payload
  )
}

test "every byte comes back, at every offset in a word" {
  payload = List.filled_by(256, i => u8(i))
  before = Bits.parse("1".repeat(each(0..=64)))
  expect round_trip(before, payload, Bits.new()).map(report => report.contents)
    == [:checked(payload)]
}

test "a capture can be split at any two places" {
  var capture = Bits.parse("101 01111110 1010 1111111 0")
  capture.extend(encode([0xff, 0x7e]))
  capture.extend(Bits.parse("1111110 111110 101"))
  for second in 0..=capture.size {
    for first in 0..=second {
      chunks = split_at(capture, first, second)
      expect chunks_make_no_difference(chunks, accepts_damaged: first % 2 == 0)
      expect one_call_gives_the_same(chunks)
    }
  }
}

test "no single flipped bit in this frame gives a wrong payload" {
  payload: List<u8> = [0x7e, 0xff, 0xff, 0x00, 0x3e, 0x1f]
  wire = encode(payload)
  at = each(0..wire.size)
  wrong = Bits.parse(if wire.at(at) { "0" } else { "1" })
  for report in without_the_marked_call([wire.slice(0, at), wrong, wire.slice(at + 1, wire.size)]) {
    expect report.payload() is none
    expect report.contents == :dropped or report.contents == :checked(payload)
  }
}

test "without the marked call, a good frame still comes out after a bad one" {
  reports = without_the_marked_call([Bits.parse("01111110 00010010"), encode("Hi")])
  expect reports.map(report => report.contents) == [:dropped, :checked(['H', 'i'])]
}

test "a line that's stuck at zero is cut off at the first chunk that holds too much" {
  chunks = [Bits.parse("01111110")] + List.filled(100, Bits.parse("0".repeat(10)))
  expect most_held(chunks, max_held: 200, largest_chunk: 10) == 210
}

test "the frames after a stuck line still come, if it's cut inside a flag" {
  var capture = Bits.parse("01111110 {"0".repeat(115)}")
  capture.extend(encode("one"))
  capture.extend(encode("two"))
  chunks = split_at(capture, 64, 128)
  expect cut_when_full(chunks, max_held: 100) == [
    Report { offset: 8, end: 128, ending: :cut_short, contents: :dropped },
    Report { offset: 131, end: 171, ending: :flag, contents: :checked(['o', 'n', 'e']) },
    Report { offset: 187, end: 227, ending: :flag, contents: :checked(['t', 'w', 'o']) },
  ]
}

test "any bound on held bits keeps every frame's offset, and the frames that fit it" (
  parts: List<(List<u8>, u8)>,
  step: u8,
  max_held: u8,
) {
  var capture = Bits.new()
  for (payload, zeros) in parts {
    capture.extend(encode(payload))
    capture.extend(Bits.parse("0".repeat(zeros)))
  }

  chunks = chunks_of("{capture}", 1 + step % 64)
  (reports, expected) = (cut_when_full(chunks, max_held), deframe(capture).reports)
  expect reports.map(report => report.offset) == expected.map(report => report.offset)
  for i, report in expected {
    if report.end - report.offset + 16 <= max_held { expect reports[i] == report }
  }
}

expect passes_in_place_of("Hi", [0x48, 0x69, 0xf2, 0x08])
expect not passes_in_place_of("Hi", [0x49, 0x69, 0xf2, 0x08])

test "garbled bits between flags are reported, whatever is around them" (
  before: List<u8>,
  bytes: List<u8>,
  after: List<u8>,
) {
  body = Bits.parse("1{Bits.of(bytes)}".replace("11111", "111110"))
  offset = 8 * before.size + 8
  expect between_flags(Bits.of(before), body, Bits.of(after))
      .count(report => report.offset == offset and report.end == offset + body.size)
    == if bytes.is_empty() { 0 } else { 1 }  // With no bytes, the body is one idle bit.
}

test "a frame with a flipped bit is dropped, and the next one still comes" {
  received = Bits.parse(bad_hi_body)
  reports = flipped_on_cable(Bits.parse("101"), "Hi", received, encode("Hi"))
  expect reports.map(report => report.contents) == [:dropped, :checked(['H', 'i'])]
}

test "a lull after a frame that was aborted or cut short counts once" {
  chunks = ["01111110 1010 111", "1111 0010", "01111110"].map(text => Bits.parse(text))
  cuts = each(List<Int>(), [0], [1], [0, 1, 2])
  expect skipped_with_cuts(chunks, cuts, accepts_damaged: each(false, true)) == 1
}

test "wherever one flip loses a frame on an idle line, it raises a count" {
  (wire, idle) = (encode(each("Hi", "\{}")), Bits.parse("11111111"))
  for at in 0..wire.size {
    wrong = Bits.parse(if wire.at(at) { "0" } else { "1" })
    chunks = [idle, wire.slice(0, at), wrong, wire.slice(at + 1, wire.size), idle]
    whole = with_counts(chunks, accepts_damaged: false)
    expect whole.reports.all(report => report.payload() is none)
    expect whole.spoiled_count + whole.skipped_count > 0
  }
}

test "a clean line raises no count" (frames: List<(List<u8>, u8)>, accepts_damaged: Bool) {
  chunks = frames.flat_map(((payload, idle)) => [encode(payload), ones(idle)])

  whole = with_counts(chunks, accepts_damaged)
  expect whole.reports.size == frames.size and counts_of_whole(whole) == (0, 0, 0, 0)
}

test "a clean line gives its payloads and no count, with gaps of 0 to 15 ones" {
  sent = List.filled_by(1000, i => Sent { payload: [u8(i % 256), u8(i / 256)], idle: i % 16 })
  whole = clean_line(each(0, 6, 7), sent, each(false, true), limit: 2)
  expect whole.reports.map(report => report.contents)
    == sent.map(one => frame.Contents.checked(one.payload))
  expect counts_of_whole(whole) == (0, 0, 0, 0)
}

fn too_long(size: Int, first_byte: frame.FirstByte) -> frame.Contents {
  :too_long(frame.TooLong { size, first_byte })
}

test "a payload comes back if it's within the limit, or else its size and first byte do" {
  (payload, limit) = (List.filled(each(0..4), u8(0xff)), each(0..4))
  expect round_trip(Bits.parse("101"), payload, Bits.new(), limit).map(report => report.contents)
    == [
      if payload.size <= limit {
        :checked(payload)
      } else {
        too_long(payload.size + 2, :checked(0xff))
      },
    ]
}

test "a padded frame that's too long can be split at any two places" {
  var capture = encode(List.filled(6, u8(0xff)))
  capture.extend(Bits.parse("{"111110".repeat(5)} 11111 01111110"))
  for second in 0..=capture.size {
    for first in 0..=second {
      chunks = split_at(capture, first, second)
      expect chunks_make_no_difference(chunks, accepts_damaged: first % 2 == 0, limit: 0)
    }
  }
}

test "the laws about any calls return for a line that sticks twice" {
  stuck = Bits.parse("01111110 {"0".repeat(1000)}")
  calls: List<Call> = [:push(stuck), :cut_short, :finish, :push(stuck)]
  (reports, unlimited) = with_and_without_limit(calls, :finish, accepts_damaged: false, limit: 2)
  expect unlimited == [Report { offset: 8, end: 1008, ending: :cut_short, contents: :dropped }]
  expect reports == [Report { ..unlimited[0], contents: too_long(125, :withheld) }]
  expect held_after(calls, accepts_damaged: false, limit: 2) == 16

  var link = Deframer.new(each(2, 200))
  _ = link.push(stuck)
  expect overflowing_foretells_the_cut(link)
}

test "two flips give no payload, whether or not the frame fits the limit" {
  received = Bits.parse(flipped(bad_hi_body, [1]))
  (limit, contents) = each((1, too_long(4, :withheld)), (4093, frame.Contents.dropped))
  expect flipped_twice(Bits.new(), "Hi", received, Bits.new(), limit).map(report => report.contents)
    == [contents]
}

test "a flip in the first byte of a frame that's too long names no sender" {
  received = Bits.parse(bad_hi_body)
  expect flipped_and_too_long(Bits.new(), "Hi", received, encode("Hi"), limit: 1)
      .map(report => report.contents)
    == [too_long(4, :withheld), too_long(4, :checked('H'))]
}
