// What the test files share. A capture is written as text, with a 0 or a 1 for each bit.

import ./deframer {
  Bits, Contents, Deframed, Deframer, Ending, FirstByte, PayloadSize, Report, TooLong, encode,
}

pub const flag = "01111110"

// What goes between the flags for the payload "Hi". That's 48 69, and its check is 08f2.
pub const hi_body = "00010010" + "10010110" + "01001111" + "00010000"

// Its first bit is flipped, so it fails the check.
pub const bad_hi_body = "1" + hi_body[1..]

// Whole frames, with both flags.
pub const hi = flag + hi_body + flag
pub const hey = "{encode("Hey")}"

pub fn ones(count: Size) -> Text { "1".repeat(count) }

pub fn zeros(count: Size) -> Text { "0".repeat(count) }

// Flips the bit at each place. A place that's named twice is flipped back.
pub fn flipped(wire: Str, places: [Int]) -> Text {
  var digits = copy wire.bytes
  for at in places {
    digits[at] = if digits[at] == '0' { '1' } else { '0' }
  }

  digits.utf8_lossy()
}

pub fn new_deframer(accepts_damaged: Bool, limit: PayloadSize? = none) -> Deframer {
  if accepts_damaged { deframer.accepting_damaged(limit) } else { Deframer.new(limit) }
}

// Runs the test twice, without the marked call and with it.
pub fn either_deframer(limit: PayloadSize? = none) -> Deframer {
  new_deframer(each(false, true), limit)
}

// Splits a capture into chunks of `size` bits. The last one may be shorter.
pub fn chunks_of(text: Str, size: Size) -> List<Bits> {
  List.filled_by(
    text.size.ceil_div(size),
    i => Bits.parse(text[size * i..min(size * (i + 1), text.size)]),
  )
}

// Splits a capture into three chunks.
pub fn split_at(capture: Bits, first: Size, second: Size) -> List<Bits> {
  [capture.slice(0, first), capture.slice(first, second), capture.slice(second, capture.size)]
}

pub fn push_in_chunks(edit link: Deframer, text: Str, size: Size) -> List<Report> {
  var reports = List<Report>()
  for chunk in chunks_of(text, size) { reports.append(link.push(chunk)) }
  reports
}

// Pushes a capture and finishes it. The test runs twice, with single bits and with big chunks.
pub fn read_all(edit link: Deframer, text: Str) -> List<Report> {
  push_in_chunks(edit link, text, each(1, 200)) + link.finish()
}

// Gives the counts as (dropped, spoiled, skipped, too long).
pub fn counts(link: Deframer) -> (Int, Int, Int, Int) {
  (link.dropped_count, link.spoiled_count, link.skipped_count, link.too_long_count)
}

// Gives a whole capture's counts, in the order that `counts` does.
pub fn counts_of_whole(whole: Deframed) -> (Int, Int, Int, Int) {
  (whole.dropped_count, whole.spoiled_count, whole.skipped_count, whole.too_long_count)
}

pub fn good(offset: Int, end: Int, payload: [u8]) -> Report {
  Report { offset, end, ending: :flag, contents: :checked(payload) }
}

pub fn hi_at(offset: Int) -> Report { good(offset, offset + 32, "Hi") }

pub fn dropped(offset: Int, end: Int, ending: Ending) -> Report {
  Report { offset, end, ending, contents: :dropped }
}

pub fn too_long(offset: Int, end: Int, ending: Ending, size: Int, first_byte: FirstByte) -> Report {
  Report { offset, end, ending, contents: too_long_contents(size, first_byte) }
}

pub fn too_long_contents(size: Int, first_byte: FirstByte) -> Contents {
  :too_long(TooLong { size, first_byte })
}
