// Shows that a short run of ones between frames is an idle line, and that other bits aren't.

import deframer { Bits, Deframer, Ending, Report, encode }

const hi = "{encode("Hi")}"
const hey = "{encode("Hey")}"

fn ones(count: Size) -> Text { "1".repeat(count) }

fn counts(link: Deframer) -> (Int, Int, Int, Int) {
  (link.dropped_count, link.spoiled_count, link.skipped_count, link.too_long_count)
}

fn hi_at(offset: Int) -> Report {
  Report { offset, end: offset + 32, ending: :flag, contents: :checked(['H', 'i']) }
}

fn dropped(offset: Int, end: Int, ending: Ending) -> Report {
  Report { offset, end, ending, contents: :dropped }
}

// Pushes a capture, whole or a bit at a time, and finishes it.
fn read(edit link: Deframer, text: Str) -> List<Report> {
  var reports = List<Report>()
  chunk_size = each(1, 200)
  for at in 0..text.size by chunk_size {
    reports.append(link.push(Bits.parse(text[at..min(at + chunk_size, text.size)])))
  }

  reports + link.finish()
}

test "any number of ones between two frames gets no report and no count" {
  gap = each(0..=16)
  var link = each(Deframer.new(), Deframer.new(largest_payload: 2), deframer.accepting_damaged())
  expect read(edit link, hi + ones(gap) + hi) == [hi_at(8), hi_at(56 + gap)]
  expect counts(link) == (0, 0, 0, 0)
}

test "a short gap with a zero in it is a frame" {
  var link = Deframer.new()
  expect read(edit link, hi + "101" + hi) == [hi_at(8), dropped(48, 51, :stray_bits(3)), hi_at(59)]
  expect counts(link) == (1, 1, 0, 0)
}

test "a capture can stop in the flag after a short gap" {
  var link = Deframer.new()
  expect read(edit link, hi + ones(each(0..=5)) + "0111111"[..each(0..=7)]) == [hi_at(8)]
  expect counts(link) == (0, 0, 0, 0)
}

test "a short gap is part of a frame, if what follows it can't be a flag" {
  (rest, report) =
    each(("00", dropped(48, 53, :cut_short)), ("01111111", dropped(48, 52, :aborted)))
  var link = Deframer.new()
  expect read(edit link, hi + "111" + rest) == [hi_at(8), report] and counts(link) == (1, 1, 0, 0)
}

test "giving up in the flag after a short gap cuts no frame short" {
  var link = Deframer.new()
  expect link.push(Bits.parse(hi + "11111" + hey[..7])) == [hi_at(8)]
  expect link.cut_short() == []
  expect read(edit link, hey[7..])
    == [Report { offset: 61, end: 101, ending: :flag, contents: :checked(['H', 'e', 'y']) }]
  expect counts(link) == (0, 0, 0, 0)
}

test "giving up there can leave 19 bits held" {
  var link = Deframer.new()
  expect link.push(Bits.parse("0000000 01111110 11111 0111111")) == []
  expect link.cut_short() == [] and link.held_bits() == 19
}

test "a payload that starts like a gap and a flag still comes, if it's given up on there" {
  wire = "{encode([0xff, 0xff])}"
  at = each(8..=19)
  var link = Deframer.new()
  expect link.push(Bits.parse(wire[..at])) == [] and link.cut_short() == []
  expect read(edit link, wire[at..])
    == [Report { offset: 8, end: 43, ending: :flag, contents: :checked([0xff, 0xff]) }]
}
