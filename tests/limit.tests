// Shows what a largest payload does to the reports and the counts.

import deframer { Bits, Deframer, FirstByte, Report, deframe, encode }
import ../helpers {
  chunks_of, counts, either_deframer, flag, flipped, good, hey, hi, push_in_chunks, too_long, zeros,
}

expect "{too_long(56, 96, :flag, 5, :checked(0x48))}"
  == "bits 56..96: closed by a flag, too long (5 bytes, first byte 48)"

expect "{too_long(56, 96, :flag, 5, :damaged(0x0a))}"
  == "bits 56..96: closed by a flag, too long (5 bytes, first byte 0a, DAMAGED)"

expect "{too_long(56, 96, :flag, 5, :withheld)}"
  == "bits 56..96: closed by a flag, too long (5 bytes)"

expect too_long(56, 96, :flag, 5, :checked(0x48)).payload() is none

test "a frame that's over the limit is too long, and the frames around it still come" {
  var link = either_deframer(2)
  expect counts(link) == (0, 0, 0, 0)
  expected = [good(8, 40, "Hi"), too_long(56, 96, :flag, 5, :checked('H')), good(112, 144, "Hi")]
  expect push_in_chunks(edit link, hi + hey + hi, each(1, 48, 152)) == expected
  expect counts(link) == (0, 1, 0, 1)
  expect deframe(Bits.parse(hi + hey + hi), largest_payload: 2).reports == expected
}

test "payloads that are within the limit all come, however large it is" {
  var link = either_deframer(each(3, 1 << 60, Int.max_value()))
  expect push_in_chunks(edit link, hi + hey + hi, each(1, 152))
    == [good(8, 40, "Hi"), good(56, 96, "Hey"), good(112, 144, "Hi")]
  expect counts(link) == (0, 0, 0, 0)
}

test "padding doesn't count toward the limit" {
  var link = Deframer.new(largest_payload: 2)
  wire = "{encode([0xff, 0xff])}{encode(List.filled(1000, u8(0xff)))}"
  expect push_in_chunks(edit link, wire, each(1, 61, 10_000))
    == [good(8, 43, [0xff, 0xff]), too_long(59, 9675, :flag, 1002, :checked(0xff))]
}

test "a limit of 0 lets only an empty payload through" {
  var link = Deframer.new(largest_payload: 0)
  expect push_in_chunks(edit link, "{encode([])}{encode([0])}", each(1, 100))
    == [good(8, 24, []), too_long(40, 64, :flag, 3, :checked(0))]
}

test "an aborted frame is too long only if it has one more whole byte" {
  chunk_size = each(1, 200)
  var fitting = Deframer.new(largest_payload: 2), over = Deframer.new(largest_payload: 2)
  expect push_in_chunks(edit fitting, "{flag}{zeros(39)}1111111", chunk_size)
    == [Report { offset: 8, end: 47, ending: :aborted, contents: :dropped }]
  expect counts(fitting) == (1, 1, 0, 0)
  expect push_in_chunks(edit over, "{flag}{zeros(40)}111111100{hi}", chunk_size)
    == [too_long(8, 48, :aborted, 5, :withheld), good(65, 97, "Hi")]
  expect counts(over) == (0, 1, 1, 1)
}

test "a too-long frame that fails its check gives only its first byte, and only to the marked call" {
  wire = Bits.parse("{flag} 1 {hi[9..]}")
  var fitting = deframer.accepting_damaged(largest_payload: 2), over = either_deframer(1)
  expect fitting.push(wire)
    == [Report { offset: 8, end: 40, ending: :flag, contents: :damaged([0x49, 0x69, 0xf2, 0x08]) }]
  expect counts(fitting) == (0, 1, 0, 0)
  first_byte: FirstByte = if over.accepts_damaged { :damaged(0x49) } else { :withheld }
  expect over.push(wire) == [too_long(8, 40, :flag, 4, first_byte)] and counts(over) == (0, 1, 0, 1)
}

test "chunks don't decide which payloads get through" {
  var link = Deframer.new(largest_payload: 256)
  wire = [256, 257, 300, 400].map(size => "{encode(List.filled_by(size, i => u8(i % 256)))}")
  expect push_in_chunks(edit link, wire.join(""), each(8 * 64, 8 * 4096))
      .map(report => report.payload()?.size)
    == [256, none, none, none]
  expect counts(link) == (0, 3, 0, 3)
}

test "a line that's stuck at zero takes no memory, and is reported when it recovers" {
  var link = Deframer.new(largest_payload: 256)
  expect push_in_chunks(edit link, flag + zeros(1_000_003), each(61, 4096, 2_000_000)) == []
  expect counts(link) == (0, 0, 0, 0) and link.is_overflowing() and link.held_bits() <= 2624
  expect link.push(Bits.parse(hi)) == [
    too_long(8, 1_000_011, :stray_bits(3), 125_000, :withheld),
    good(1_000_019, 1_000_051, "Hi"),
  ]
  expect counts(link) == (0, 1, 0, 1)
}

test "a frame that's too long can be cut short, and finishing keeps the limit and the count" {
  var link = Deframer.new(largest_payload: 2)
  expect link.push(Bits.parse(flag + zeros(100))) == [] and link.is_overflowing()
  expect link.cut_short() == [too_long(8, 108, :cut_short, 12, :withheld)]
    and not link.is_overflowing()
  expect link.push(Bits.parse(zeros(100) + hi)) == [good(216, 248, "Hi")]
  expect link.finish() == []
  expect link.push(Bits.parse(hey[..55])) == []
  expect link.finish() == [too_long(8, 55, :cut_short, 5, :checked('H'))]
  expect counts(link) == (0, 2, 0, 2) and link.largest_payload == 2
}

test "the start of a closing flag can overflow a frame that then turns out to fit" {
  var link = Deframer.new(largest_payload: 2)
  expect link.push(Bits.parse(hi[..40] + zeros(7))) == [] and not link.is_overflowing()
  expect link.push(Bits.parse("0111111")) == [] and link.is_overflowing()
  expect link.push(Bits.parse("0")) == [Report { ..good(8, 47, "Hi"), ending: :stray_bits(7) }]
  expect not link.is_overflowing() and counts(link) == (0, 1, 0, 0)
}

test "a payload that's just at the limit never overflows as it arrives" (payload: List<u8>) {
  var link = Deframer.new(largest_payload: payload.size)
  for bit in chunks_of("{encode(payload)}", 1) {
    _ = link.push(bit)
    expect not link.is_overflowing()
  }
}

test "eight stray bits are a byte, and make that frame too long" {
  var link = Deframer.new(largest_payload: 2)
  expect push_in_chunks(edit link, hi[..40] + zeros(8) + flag, each(1, 48, 56))
    == [too_long(8, 48, :flag, 5, :withheld)]
}

test "a frame that has all the padding it can is held within the bound, at every alignment" {
  (limit, skip) = (each(0, 1, 2, 3, 40), each(0..8))
  wire = "{zeros(skip)}{encode(List.filled(limit + 9, u8(0xff)))}"
  var link = Deframer.new(limit), reports = List<Report>()
  for bit in chunks_of(wire, 1) {
    reports.append(link.push(bit))
    expect link.held_bits() <= 10 * limit + 64
  }

  expect reports == [too_long(skip + 8, wire.size - 8, :flag, limit + 11, :checked(0xff))]
}

test "a first byte comes without its padding" {
  var link = either_deframer(2)
  wire = "{encode([0x7e, 0x01, 0x02])}{encode(List.filled(1000, u8(0xff)))}"
  expect push_in_chunks(edit link, wire, each(1, 61, 10_000))
    == [too_long(8, 49, :flag, 5, :checked(0x7e)), too_long(65, 9681, :flag, 1002, :checked(0xff))]
}

test "a first byte outlasts 100,000 others, which aren't held" {
  capture = "101{encode([0x2a] + List.filled(99_999, u8(0)))}{hi}"
  var link = Deframer.new(largest_payload: 256), reports = List<Report>()
  for chunk in chunks_of(capture, each(capture.size, 61)) {
    reports.append(link.push(chunk))
    expect link.held_bits() <= 2624
  }

  expect reports
    == [too_long(11, 800_027, :flag, 100_002, :checked(0x2a)), good(800_043, 800_075, "Hi")]
}

test "a first byte isn't left over from a frame that shares a flag, or from the last capture" {
  var link = either_deframer(2)
  chunk_size = each(1..=104)
  expect push_in_chunks(edit link, "{encode("Abc")}" + "{encode("Bcd")}"[8..], chunk_size)
    == [too_long(8, 48, :flag, 5, :checked(0x41)), too_long(56, 96, :flag, 5, :checked(0x42))]
  expect link.finish() == []
  expect push_in_chunks(edit link, "{encode("Cde")}", chunk_size)
    == [too_long(8, 48, :flag, 5, :checked(0x43))]
  expect counts(link) == (0, 3, 0, 3)
}

test "a frame that passes its check gives its first byte, however it ended" {
  var link = either_deframer(2)
  chunk_size = each(1, 100)
  expect push_in_chunks(edit link, hey[..48] + "000" + flag, chunk_size)
    == [too_long(8, 51, :stray_bits(3), 5, :checked(0x48))]
  expect link.finish() == [] and push_in_chunks(edit link, hey[..55], chunk_size) == []
  expect link.finish() == [too_long(8, 55, :cut_short, 5, :checked(0x48))]
  expect counts(link) == (0, 2, 0, 2)
  expect push_in_chunks(edit link, hey[..48] + "0 1111111", chunk_size)
    == [too_long(8, 49, :aborted, 5, :checked(0x48))]
}

test "a frame that's given up on before its check has come gives its first byte only as damaged" {
  var link = either_deframer(2)
  expect push_in_chunks(edit link, "{encode("Hello, world")}"[..64], each(1, 64)) == []
  first_byte: FirstByte = if link.accepts_damaged { :damaged(0x48) } else { :withheld }
  expect link.is_overflowing() and link.cut_short() == [too_long(8, 64, :cut_short, 7, first_byte)]
  expect link.push(Bits.parse(hey)) == [too_long(72, 112, :flag, 5, :checked(0x48))]
}

test "no one flip makes a gateway name the wrong sender of this frame" {
  wire = "{encode([0x2a, 0xff, 0x7e, 0x00, 0x1f, 0x55])}"
  at = each(0..wire.size)
  var link = Deframer.new(largest_payload: 0)
  for report in push_in_chunks(edit link, flipped(wire, [at]), each(1, 200)) + link.finish() {
    if report.contents is :too_long(long) { expect long.first_byte is :withheld | :checked(0x2a) }
  }
}

test "the calls that take a limit can still be passed by name" {
  expect [encode("Hi")].map(deframe)[0].reports == [good(8, 40, "Hi")]
}
