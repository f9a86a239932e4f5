// Compares the package with a slow receiver that's written from SPEC.md's words. It works on text,
// one bit at a time, and shares no code with the package or with the model that the proofs use.

import deframer { Bits, Contents, Deframer, Ending, Report }

fn slow_check(payload: [u8]) -> List<u8> {
  var register: u16 = 0xffff
  for byte in payload {
    register ^= u16(byte)
    for _ in 0..8 {
      register = (register >> 1) ^ (if register & 1 == 1 { 0xdeb6 } else { 0 })
    }
  }

  copy (register ^ 0x5aa5).le_bytes()
}

fn slow_report(offset: Int, wire: Str, ending: Ending, accepts_damaged: Bool) -> Report {
  data = wire.replace("111110", "11111")
  bytes = List.filled_by(data.size / 8, i => {
    u8(data.bytes[8 * i..8 * i + 8].reversed().parse_digits(2) else panic("these are bits"))
  })

  payload = bytes.first_items(max(bytes.size - 2, 0))
  contents: Contents = if bytes.last_items(2) == slow_check(payload) {
    :checked(payload)
  } else if accepts_damaged {
    :damaged(bytes)
  } else {
    :dropped
  }

  has_strays = ending is :flag and data.size % 8 != 0
  Report {
    offset,
    end: offset + wire.size,
    ending: if has_strays { :stray_bits(data.size % 8) } else { ending },
    contents,
  }
}

fn slow_deframe(capture: Str, accepts_damaged: Bool) -> List<Report> {
  var reports = List<Report>(), open: Int? = none
  for heard in 1..=capture.size {
    is_flag = capture[..heard].ends_with("01111110")
    if not is_flag and not capture[..heard].ends_with("1111111") { continue }
    end = heard - if is_flag { 8 } else { 7 }
    if open is some(start) and start < end {
      ending: Ending = if is_flag { :flag } else { :aborted }
      reports.push(slow_report(start, capture[start..end], ending, accepts_damaged))
    }

    open = if is_flag { heard } else { none }
  }

  if open is some(start)
      and not ["01111110", "1111111"].any(idle => idle.starts_with(capture[start..])) {
    reports.push(slow_report(start, capture[start..], :cut_short, accepts_damaged))
  }

  reports
}

// How many bits have come since the last flag, or 0 if there's none or an abort came after it.
fn slow_open_bits(capture: Str) -> Int {
  for heard in reverse 1..capture.size + 1 {
    if capture[..heard].ends_with("01111110") { return capture.size - heard }
    if capture[..heard].ends_with("1111111") { return 0 }
  }

  0
}

fn slow_encode(payload: [u8]) -> Text {
  bytes = payload + slow_check(payload)
  data = bytes.map(byte => Int(byte).to_radix(2, 8).bytes.reversed().utf8_lossy()).join("")
  "01111110" + data.replace("11111", "111110") + "01111110"
}

// Something that the line does.
type Piece = frame(List<u8>) | unclosed(List<u8>, u8) | flag | ones(u8) | noise(List<u8>) | zero

fn text_of(piece: Piece) -> Text {
  match piece {
    :frame(payload) => "{deframer.encode(payload)}"
    :unclosed(payload, lost) => {
      wire = deframer.encode(payload)
      "{wire.slice(0, wire.size - lost % 24)}"
    }
    :flag => "01111110"
    :ones(count) => "1".repeat(count % 10)
    :noise(bytes) => "{Bits.of(bytes)}"
    :zero => "0"
  }
}

test "a noisy capture in chunks gives what the slow receiver does" (
  pieces: List<Piece>,
  sizes: List<u8>,
  accepts_damaged: Bool,
) {
  text = pieces.map(text_of).join("")
  capture = Bits.parse(text)
  var link = if accepts_damaged { deframer.accepting_damaged() } else { Deframer.new() }
  var reports = List<Report>(), at: Size = 0
  for size in sizes {
    end = min(at + size, capture.size)
    reports.append(link.push(capture.slice(at, end)))
    at = end
  }

  reports.append(link.push(capture.slice(at, capture.size)))
  reports.append(link.finish())
  expect reports == slow_deframe(text, accepts_damaged)
  expect link.dropped_count == reports.count(report => report.contents is :dropped)
  expect link.spoiled_count == reports.count(report => report.payload() is none)
}

test "a frame is encoded as the slow sender does it" (payload: List<u8>) {
  expect "{deframer.encode(payload)}" == slow_encode(payload)
}

type Step = push(Piece) | finish

test "one deframer follows the slow receiver at each step, through several captures" (
  steps: List<Step>,
  accepts_damaged: Bool,
) {
  var link = if accepts_damaged { deframer.accepting_damaged() } else { Deframer.new() }
  var capture = "", reports = List<Report>(), dropped = 0
  for step in steps + [:finish] {
    match step {
      :push(piece) => {
        capture += text_of(piece)
        reports.append(link.push(Bits.parse(text_of(piece))))
        needed = max(slow_open_bits(capture), min(capture.size, 7))
        expect needed <= link.held_bits() <= needed + 7
      }
      :finish => {
        reports.append(link.finish())
        expected = slow_deframe(capture, accepts_damaged)
        dropped += expected.count(report => report.contents is :dropped)
        expect reports == expected
        expect link.dropped_count == dropped and link.held_bits() == 0
        (capture, reports) = ("", [])
      }
    }
  }
}

test "every run of up to 12 bits after a flag gives what the slow receiver does" {
  for count in 0..=12 {
    for value in 0..1 << count {
      text = "01111110" + value.to_radix(2, 12)[12 - count..]
      expect deframer.deframe(Bits.parse(text)) == slow_deframe(text, accepts_damaged: false)
    }
  }
}
