// Shows that a short run of ones between frames is an idle line, and that other bits aren't.

import deframer { Bits, Deframer, Report, deframe, encode }
import ../helpers { counts, dropped, good, hey, hi, hi_at, ones, read_all }

test "any number of ones between two frames gets no report and no count" {
  gap = each(0..=16)
  var link = each(Deframer.new(), Deframer.new(largest_payload: 2), deframer.accepting_damaged())
  expect read_all(edit link, hi + ones(gap) + hi) == [hi_at(8), hi_at(56 + gap)]
  expect counts(link) == (0, 0, 0, 0)
}

test "a short gap with a zero in it is a frame" {
  var link = Deframer.new()
  expect read_all(edit link, hi + "101" + hi)
    == [hi_at(8), dropped(48, 51, :stray_bits(3)), hi_at(59)]
  expect counts(link) == (1, 1, 0, 0)
}

test "a capture can stop in the flag after a short gap" {
  var link = Deframer.new()
  expect read_all(edit link, hi + ones(each(0..=5)) + "0111111"[..each(0..=7)]) == [hi_at(8)]
  expect counts(link) == (0, 0, 0, 0)
}

test "a short gap is part of a frame, if what follows it can't be a flag" {
  (rest, report) =
    each(("00", dropped(48, 53, :cut_short)), ("01111111", dropped(48, 52, :aborted)))
  var link = Deframer.new()
  expect read_all(edit link, hi + "111" + rest) == [hi_at(8), report]
    and counts(link) == (1, 1, 0, 0)
}

test "giving up in the flag after a short gap cuts no frame short" {
  var link = Deframer.new()
  expect link.push(Bits.parse(hi + "11111" + hey[..7])) == [hi_at(8)]
  expect link.cut_short() == []
  expect read_all(edit link, hey[7..]) == [good(61, 101, "Hey")]
  expect counts(link) == (0, 0, 0, 0)
}

test "giving up there can leave 19 bits held" {
  var link = Deframer.new()
  expect link.push(Bits.parse("0000000 01111110 11111 0111111")) == []
  expect link.cut_short() == [] and link.held_bits() == 19
}

test "a payload that starts like a gap and a flag still comes, if it's given up on there" {
  wire = "{encode([0xff, 0xff])}"
  at = each(8..=19)
  var link = Deframer.new()
  expect link.push(Bits.parse(wire[..at])) == [] and link.cut_short() == []
  expect read_all(edit link, wire[at..]) == [ff_ff_at(8)]
}

// Saves a frame as README.md shows.
fn save(edit saved: List<u8>, payload: [u8]) {
  var wire = encode(payload)
  while wire.size % 8 != 0 { wire.push(true) }
  saved.extend(wire.bytes)
}

fn ff_ff_at(offset: Int) -> Report { good(offset, offset + 35, [0xff, 0xff]) }

test "a frame that's filled with ones reads back clean, twice over" {
  var saved = List<u8>(), link = Deframer.new()
  save(edit saved, [0xff, 0xff])
  expect saved == [0x7e, 0xdf, 0xf7, 0x2d, 0xd5, 0xf2, 0xfb]
  expect read_all(edit link, "{Bits.of(saved + saved)}") == [ff_ff_at(8), ff_ff_at(64)]
  expect counts(link) == (0, 0, 0, 0)
}

test "the zeros that fill a frame's own bytes read back as losses" {
  saved = encode([0xff, 0xff]).bytes
  expect saved == [0x7e, 0xdf, 0xf7, 0x2d, 0xd5, 0xf2, 0x03]
  var link = Deframer.new()
  expect read_all(edit link, "{Bits.of(saved + saved)}")
    == [ff_ff_at(8), dropped(51, 56, :stray_bits(5)), ff_ff_at(64), dropped(107, 112, :cut_short)]
  expect counts(link) == (2, 2, 0, 0)
}

test "any frames that are filled with ones read back clean" (payloads: List<List<u8>>) {
  var saved = List<u8>()
  for payload in payloads { save(edit saved, payload) }
  whole = deframe(Bits.of(saved))
  expect whole.reports.filter_map(report => report.payload().map(bytes => copy bytes)) == payloads
  expect whole.spoiled_count == 0 and whole.skipped_count == 0
}
