// Pins down what happens at the edges of an open frame: where padding meets a flag or an abort, and
// where a frame has just become too long for its bits to be kept.

import deframer { Bits, Deframer, Report, deframe, encode }
import ../helpers {
  counts, counts_of_whole, either_deframer, flag, good, hi, hi_at, ones, read_all, too_long, zeros,
}

const hello = "{encode("Hello, world")}"
const padded_at_end = "{encode([0x33])}"  // Its bit 33 is padding, just before the closing flag.

expect hello.size == 129 and padded_at_end.size == 42

fn as_text(reports: [Report]) -> List<Text> { reports.map(report => "{report}") }

test "five ones and their padding are a frame, and not an idle line" {
  var link = either_deframer()
  reports = as_text(read_all(edit link, flag + "111110" + flag))
  if link.accepts_damaged {
    expect reports == ["bits 8..14: 5 stray bits, DAMAGED []"] and counts(link) == (0, 1, 0, 0)
  } else {
    expect reports == ["bits 8..14: 5 stray bits, dropped"] and counts(link) == (1, 1, 0, 0)
  }
}

test "a frame comes with or without the padding just before its closing flag" {
  (wire, end) = each((padded_at_end, 34), (padded_at_end[..33] + padded_at_end[34..], 33))
  var link = Deframer.new()
  expect read_all(edit link, wire) == [good(8, end, [0x33])] and counts(link) == (0, 0, 0, 0)
}

test "an abort takes the five ones that a frame ended in" {
  var link = Deframer.new()
  expect as_text(read_all(edit link, padded_at_end[..33] + ones(7)))
    == ["bits 8..28: aborted, dropped"]
  expect counts(link) == (1, 1, 0, 0)
}

test "a short gap after a frame that's too long is an idle line" {
  capture = hello + "111" + hi
  expected = [too_long(8, 121, :flag, 14, :checked(0x48)), hi_at(140)]
  var link = Deframer.new(largest_payload: 2)
  expect read_all(edit link, capture) == expected and counts(link) == (0, 1, 0, 1)

  whole = deframe(Bits.parse(capture), largest_payload: 2)
  expect whole.reports == expected and counts_of_whole(whole) == (0, 1, 0, 1)
}

test "giving up on a copy's frame that's too long leaves the original's as it was" {
  var link = Deframer.new(largest_payload: 2)
  expect link.push(Bits.parse(hello[..80])) == []

  var given_up = copy link
  expect as_text(given_up.cut_short()) == ["bits 8..80: cut short, too long (9 bytes)"]
  expect given_up.finish() == [] and counts(given_up) == (0, 1, 0, 1)

  expect as_text(read_all(edit link, hello[80..]))
    == ["bits 8..121: closed by a flag, too long (14 bytes, first byte 48)"]
  expect counts(link) == (0, 1, 0, 1)
}

test "a frame overflows at the last bit of the byte that's too many, whatever empty chunks come" {
  var link = Deframer.new(largest_payload: 0)
  expect link.push(Bits.parse(flag + zeros(23))) == [] and not link.is_overflowing()
  expect link.push(Bits.new()) == [] and not link.is_overflowing()
  expect link.push(Bits.parse("0")) == [] and link.is_overflowing()
  expect link.push(Bits.new()) == [] and link.is_overflowing()
  expect as_text(link.cut_short()) == ["bits 8..32: cut short, too long (3 bytes)"]
  expect link.finish() == [] and counts(link) == (0, 1, 0, 1)
}
