// Compares the package with a slow receiver that's written from SPEC.md's words. It works on text,
// one bit at a time, and shares no code with the package or with the model that the proofs use.

import deframer { Bits, Contents, Deframed, Deframer, Ending, FirstByte, Report, TooLong }
import ../helpers { new_deframer, push_in_chunks }

fn slow_check(payload: [u8]) -> List<u8> {
  var register: u16 = 0xffff
  for byte in payload {
    register ^= u16(byte)
    for _ in 0..8 {
      register = (register >> 1) ^ (if register & 1 == 1 { 0xdeb6 } else { 0 })
    }
  }

  copy (register ^ 0x5aa5).le_bytes()
}

fn slow_report(offset: Int, wire: Str, ending: Ending, accepts_damaged: Bool) -> Report {
  data = wire.replace("111110", "11111")
  bytes = List.filled_by(data.size / 8, i => {
    u8(data.bytes[8 * i..8 * i + 8].reversed().parse_digits(2) else panic("these are bits"))
  })

  payload = bytes.first_items(max(bytes.size - 2, 0))
  contents: Contents = if bytes.last_items(2) == slow_check(payload) {
    :checked(payload)
  } else if accepts_damaged {
    :damaged(bytes)
  } else {
    :dropped
  }

  has_strays = ending is :flag and data.size % 8 != 0
  Report {
    offset,
    end: offset + wire.size,
    ending: if has_strays { :stray_bits(data.size % 8) } else { ending },
    contents,
  }
}

const gaps: List<Text> = ["1", "11", "111", "1111", "11111"]

fn is_slow_gap(wire: Str) -> Bool { gaps.any(gap => gap == wire) }

// Whether these bits after a flag could be the start of a flag, a gap and a flag, or seven ones.
fn could_be_slow_idle(wire: Str) -> Bool {
  "01111110".starts_with(wire)
    or gaps.any(gap => "{gap}01111110".starts_with(wire))
    or "1111111".starts_with(wire)
}

fn slow_deframe(capture: Str, accepts_damaged: Bool) -> List<Report> {
  var reports = List<Report>(), open: Int? = none
  for heard in 1..=capture.size {
    is_flag = capture[..heard].ends_with("01111110")
    if not is_flag and not capture[..heard].ends_with("1111111") { continue }
    end = heard - if is_flag { 8 } else { 7 }
    if open is some(start) and start < end and not (is_flag and is_slow_gap(capture[start..end])) {
      ending: Ending = if is_flag { :flag } else { :aborted }
      reports.push(slow_report(start, capture[start..end], ending, accepts_damaged))
    }

    open = if is_flag { heard } else { none }
  }

  if open is some(start) and not could_be_slow_idle(capture[start..]) {
    reports.push(slow_report(start, capture[start..], :cut_short, accepts_damaged))
  }

  reports
}

// How many bits have come since the last flag, or 0 if there's none or an abort came after it.
fn slow_open_bits(capture: Str) -> Int {
  for heard in reverse 1..capture.size + 1 {
    if capture[..heard].ends_with("01111110") { return capture.size - heard }
    if capture[..heard].ends_with("1111111") { return 0 }
  }

  0
}

// Where each lull that has a zero begins and ends. The last one is only known once it's finished.
fn slow_lulls(capture: Str, is_finished: Bool) -> List<(Int, Int)> {
  var lulls = List<(Int, Int)>(), begun: Int? = none
  for heard in 1..=capture.size {
    if begun is none and capture[..heard].ends_with("1111111") { begun = heard }
    if begun is some(start) and capture[..heard].ends_with("01111110") {
      lulls.push((start, heard - 8))
      begun = none
    }
  }

  if is_finished and begun is some(start) { lulls.push((start, slow_sure_end(capture))) }
  lulls.filter(((start, end)) => capture[start..end].has('0'))
}

// Where the bits start that could be the beginning of a flag, or else the end of the capture.
fn slow_sure_end(capture: Str) -> Int {
  last_zero = capture.find_last('0') else return capture.size
  if capture.size - last_zero <= 7 { last_zero } else { capture.size }
}

// Whether a zero after the first flag or seven ones is in no flag, report or counted lull, and is
// not in the rest of a frame that was cut short.
fn loses_a_zero(capture: Str, reports: [Report]) -> Bool {
  var is_known = List.filled(capture.size, false), is_excused = true
  for report in reports {
    for i in report.offset..report.end { is_known[i] = true }
  }

  for (start, end) in slow_lulls(capture, is_finished: true) {
    for i in start..end { is_known[i] = true }
  }

  for at in 0..slow_sure_end(capture) {
    if reports.any(report => report.ending is :cut_short and report.offset == at) {
      is_excused = true
    }

    if capture[at..].starts_with("1111111") { is_excused = false }
    if capture[at..].starts_with("01111110") {
      (is_known[at], is_known[at + 7], is_excused) = (true, true, false)
    }

    if capture[at] == '0' and not is_known[at] and not is_excused { return true }
  }

  false
}

fn slow_encode(payload: [u8]) -> Text {
  bytes = payload + slow_check(payload)
  data = bytes.map(byte => Int(byte).to_radix(2, 8).bytes.reversed().utf8_lossy()).join("")
  "01111110" + data.replace("11111", "111110") + "01111110"
}

// Something that the line does.
type Piece = frame(List<u8>) | unclosed(List<u8>, u8) | flag | ones(u8) | noise(List<u8>) | zero

fn text_of(piece: Piece) -> Text {
  match piece {
    :frame(payload) => "{deframer.encode(payload)}"
    :unclosed(payload, lost) => {
      wire = deframer.encode(payload)
      "{wire.slice(0, wire.size - lost % 24)}"
    }
    :flag => "01111110"
    :ones(count) => "1".repeat(count % 10)
    :noise(bytes) => "{Bits.of(bytes)}"
    :zero => "0"
  }
}

test "a noisy capture in chunks gives what the slow receiver does" (
  pieces: List<Piece>,
  sizes: List<u8>,
  accepts_damaged: Bool,
) {
  text = pieces.map(text_of).join("")
  capture = Bits.parse(text)
  var link = new_deframer(accepts_damaged)
  var reports = List<Report>(), at: Size = 0
  for size in sizes {
    end = min(at + size, capture.size)
    reports.append(link.push(capture.slice(at, end)))
    at = end
  }

  reports.append(link.push(capture.slice(at, capture.size)))
  reports.append(link.finish())
  expect reports == slow_deframe(text, accepts_damaged)
  expect link.dropped_count == reports.count(report => report.contents is :dropped)
  expect link.spoiled_count == reports.count(report => report.payload() is none)
  expect link.skipped_count == slow_lulls(text, is_finished: true).size
}

test "a frame is encoded as the slow sender does it" (payload: List<u8>) {
  expect "{deframer.encode(payload)}" == slow_encode(payload)
}

type Step = push(Piece) | finish

test "one deframer follows the slow receiver at each step, through several captures" (
  steps: List<Step>,
  accepts_damaged: Bool,
) {
  var link = new_deframer(accepts_damaged)
  var capture = "", reports = List<Report>(), dropped = 0, spoiled = 0, skipped = 0
  for step in steps + [:finish] {
    match step {
      :push(piece) => {
        capture += text_of(piece)
        reports.append(link.push(Bits.parse(text_of(piece))))
        needed = max(slow_open_bits(capture), min(capture.size, 7))
        expect needed <= link.held_bits() <= needed + 7
        expect link.skipped_count == skipped + slow_lulls(capture, is_finished: false).size
      }
      :finish => {
        reports.append(link.finish())
        expected = slow_deframe(capture, accepts_damaged)
        dropped += expected.count(report => report.contents is :dropped)
        spoiled += expected.count(report => report.payload() is none)
        skipped += slow_lulls(capture, is_finished: true).size
        expect reports == expected
        expect link.dropped_count == dropped and link.held_bits() == 0
        expect link.spoiled_count == spoiled and link.skipped_count == skipped
        (capture, reports) = ("", [])
      }
    }
  }
}

test "every run of up to 13 bits after a flag gives what the slow receiver does" {
  for count in 0..=13 {
    for value in 0..1 << count {
      text = "01111110" + value.to_radix(2, 13)[13 - count..]
      expect deframer.deframe(Bits.parse(text)).reports
        == slow_deframe(text, accepts_damaged: false)
    }
  }
}

test "no zero goes missing silently, wherever the caller cuts frames short" (
  pieces: List<Piece>,
  steps: List<(u8, Bool)>,
  accepts_damaged: Bool,
) {
  text = pieces.map(text_of).join("")
  var link = new_deframer(accepts_damaged)
  var reports = List<Report>(), at: Size = 0
  for (size, is_cut) in steps {
    end = min(at + size % 32, text.size)
    reports.append(link.push(Bits.parse(text[at..end])))
    if is_cut { reports.append(link.cut_short()) }
    expect link.skipped_count == slow_lulls(text[..end], is_finished: false).size
    at = end
  }

  reports.append(link.push(Bits.parse(text[at..])))
  reports.append(link.finish())
  expect link.spoiled_count == reports.count(report => report.payload() is none)
  expect link.skipped_count == slow_lulls(text, is_finished: true).size
  expect not loses_a_zero(text, reports)
}

test "every run of up to 10 bits has the slow receiver's lulls, whole or a bit at a time" {
  (before, after) = (each("", "1111111", "01111110"), each("", "01111110"))
  for count in 0..=10 {
    for value in 0..1 << count {
      text = before + value.to_radix(2, 10)[10 - count..] + after
      var whole = Deframer.new(), by_bit = Deframer.new()
      reports = whole.push(Bits.parse(text)) + whole.finish()
      _ = push_in_chunks(edit by_bit, text, 1)
      _ = by_bit.finish()

      expected = slow_lulls(text, is_finished: true).size
      expect whole.skipped_count == expected and by_bit.skipped_count == expected
      expect not loses_a_zero(text, reports)
    }
  }
}

// What a limit makes of a report that would come with no limit.
fn slow_limited(report: Report, capture: Str, limit: Int) -> Report {
  data = capture[report.offset..report.end].replace("111110", "11111")
  size = data.size / 8
  if size <= limit + 2 { return report }
  byte = u8(data.bytes[..8].reversed().parse_digits(2) else panic("these are bits"))
  first_byte: FirstByte = match report.contents {
    :checked(_) => :checked(byte)
    :damaged(_) => :damaged(byte)
    :dropped => :withheld
    :too_long(_) => panic("there was no limit")
  }

  Report { ..report, contents: :too_long(TooLong { size, first_byte }) }
}

test "a noisy capture gives what the slow receiver does with a limit, whole or in chunks" (
  pieces: List<Piece>,
  step: u8,
  small: u8,
) {
  (text, limit, size) = (pieces.map(text_of).join(""), small % 12, 1 + step % 70)
  expected =
    slow_deframe(text, accepts_damaged: false).map(report => slow_limited(report, text, limit))
  expect deframer.deframe(Bits.parse(text), limit) == Deframed {
    reports: expected,
    dropped_count: expected.count(report => report.contents is :dropped),
    spoiled_count: expected.count(report => report.payload() is none),
    skipped_count: slow_lulls(text, is_finished: true).size,
    too_long_count: expected.count(report => report.contents is :too_long(_)),
  }

  var link = Deframer.new(limit)
  expect push_in_chunks(edit link, text, size) + link.finish() == expected
  expect link.too_long_count == expected.count(report => report.contents is :too_long(_))
}

// `padded` sends a run of "111110", which makes a long frame that has all the padding it can.
type Call = push(Piece) | padded(u8) | cut_short | finish

test "a limit changes only the contents of frames that are too long, whatever the calls" (
  calls: List<Call>,
  small: u8,
  accepts_damaged: Bool,
) {
  limit = small % 12
  var free = new_deframer(accepts_damaged)
  var link = new_deframer(accepts_damaged, limit)
  var capture = "", all = List<Report>()
  for call in calls + [:finish] {
    text = match call {
      :push(piece) => text_of(piece)
      :padded(count) => "111110".repeat(count % 32)
      :cut_short | :finish => ""
    }

    capture += text
    (reports, unlimited) = match call {
      :push(_) | :padded(_) => (link.push(Bits.parse(text)), free.push(Bits.parse(text)))
      :cut_short => (link.cut_short(), free.cut_short())
      :finish => (link.finish(), free.finish())
    }

    expect reports == unlimited.map(report => slow_limited(report, capture, limit))
    all.append(reports)
    expect link.dropped_count == all.count(report => report.contents is :dropped)
    expect link.too_long_count == all.count(report => report.contents is :too_long(_))
    expect link.spoiled_count == all.count(report => report.payload() is none)
    expect link.skipped_count == free.skipped_count and free.too_long_count == 0
    expect link.held_bits() <= 10 * Int(limit) + 64

    var given_up = copy link
    expect link.is_overflowing()
      == given_up.cut_short().any(report => report.contents is :too_long(_))
    expect not free.is_overflowing()
    if call is :finish { capture = "" }
  }
}
