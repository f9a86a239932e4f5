// Flips bits on the cable, to show which errors the check catches and which get past it.

import deframer { Bits, Contents, Deframer, Report, TooLong, deframe, encode }
import ../helpers { counts_of_whole, flipped }

// What arrives if the cable flips the bits at these places.
fn after_flips(wire: Bits, places: [Int]) -> Bits { Bits.parse(flipped("{wire}", places)) }

fn payloads_in(capture: Bits) -> List<List<u8>> {
  deframe(capture).reports.filter_map(report => report.payload().map(bytes => copy bytes))
}

// Where each run of five ones starts.
fn runs_in(wire: Bits) -> List<Int> {
  var starts = List<Int>(), ones = 0
  for at in 0..wire.size {
    ones = if wire.at(at) { ones + 1 } else { 0 }
    if ones >= 5 { starts.push(at - 4) }
  }

  starts
}

fn is_dropped_whole(capture: Bits) -> Bool {
  deframe(capture).reports
    == [Report { offset: 8, end: capture.size - 8, ending: :flag, contents: :dropped }]
}

test "up to three flips are caught, if they make or break no run of five ones" (
  payload: List<u8>,
  picks: [u16; 3],
) {
  wire = encode(payload)
  places = picks.map(pick => 8 + pick % (wire.size - 16))
  for count in 1..=3 {
    damaged = after_flips(wire, places[..count])
    if damaged != wire and runs_in(damaged) == runs_in(wire) { expect is_dropped_whole(damaged) }
  }
}

test "one flip can make a flag, and deliver the start of a payload that holds its own check" {
  wire = encode([0x48, 0x69, 0xf2, 0x08, 0x76, 0x21])
  expect payloads_in(after_flips(wire, [43])) == [[0x48, 0x69]]
}

test "one flip in the opening flag, or one that makes seven ones just after it, hides a frame" {
  expect deframe(after_flips(encode("\{}"), [each(0, 1, 2, 3, 4, 5, 6, 7, 10)])).reports == []
}

test "one flip in the closing flag can lose a payload, which counts as spoiled but not dropped" {
  wire = encode("Hi")
  var link = Deframer.new()
  reports = link.push(after_flips(wire, [wire.size - 1]))
  expect reports
    == [Report { offset: 8, end: 41, ending: :aborted, contents: :checked(['H', 'i']) }]
  expect reports[0].payload() is none and link.dropped_count == 0 and link.spoiled_count == 1
}

test "two flips pass if they're 32,767 bits apart" {
  wire = encode(List.filled(4200, u8(0)))
  var wrong = List.filled(4200, u8(0))
  (wrong[0], wrong[4095]) = (0x01, 0x80)
  expect payloads_in(after_flips(wire, [8, 32_775])) == [wrong]
  expect is_dropped_whole(after_flips(wire, [8, each(32_774, 32_776)]))
}

test "a limit of 4,093 keeps those two flips out of any payload" {
  wire = after_flips(encode(List.filled(4200, u8(0))), [8, 32_775])
  expect deframe(wire).reports.map(report => (report.offset, report.end)) == [(8, 33_624)]

  // The check still misses them, so the first byte comes with its flip.
  contents: Contents = :too_long(TooLong { size: 4202, first_byte: :checked(0x01) })
  expect deframe(wire, largest_payload: 4093).reports
    == [Report { offset: 8, end: 33_624, ending: :flag, contents }]
}

test "a limit of 4,094 leaves room for two flips that are that far apart" {
  // The second is the last bit of the check, which has one bit of padding before it.
  wire = after_flips(encode(List.filled(4094, u8(0))), [8, 32_776])
  expect deframe(wire, largest_payload: 4094).reports.any(report => report.payload() is not none)
  expect deframe(wire, largest_payload: 4093).reports.map(report => report.contents)
    == [:too_long(TooLong { size: 4096, first_byte: :checked(0x01) })]
}

test "a line that sticks at zero for just 7,322 bytes gives a payload" {
  size = each(7321, 7322, 7323)
  expect payloads_in(Bits.of([0x7e] + List.filled(size, u8(0)) + [0x7e]))
    == if size == 7322 { [List.filled(7320, u8(0))] } else { [] }
}

// Whether a payload has the same check as it would with this byte put in at `at`.
fn shares_its_check(payload: [u8], at: Size, byte: u8) -> Bool {
  check_of(payload) == check_of(payload[..at] + [byte] + payload[at..])
}

fn check_of(payload: [u8]) -> u16 {
  wire = "{encode(payload)}"
  data = Bits.parse(wire[8..wire.size - 8].replace("111110", "11111"))
  data.bytes.le16(payload.size) else panic("it has a check")
}

// The bits up to `to`, and then those from `from` on, so that some are lost or doubled.
fn spliced(wire: Bits, to: Size, from: Size) -> Bits {
  var received = wire.slice(0, to)
  received.extend(wire.slice(from, wire.size))
  received
}

test "a zero byte after ff ff can be lost or doubled, and no count shows it" {
  wire = encode([0xff, 0xff, 0, 0, 0, 0x2a])
  lost = deframe(spliced(wire, 32, 40))
  expect lost.reports
    == [Report { offset: 8, end: 67, ending: :flag, contents: :checked([0xff, 0xff, 0, 0, 0x2a]) }]
  expect lost.spoiled_count == 0 and lost.skipped_count == 0
  expect spliced(wire, 40, 32) == encode([0xff, 0xff, 0, 0, 0, 0, 0x2a])
}

test "the same loss after ff fe is caught" {
  expect deframe(spliced(encode([0xff, 0xfe, 0, 0, 0, 0x2a]), 32, 40)).reports
    == [Report { offset: 8, end: 67, ending: :flag, contents: :dropped }]
}

test "zero bytes go unnoticed just after a start that has one of two checks" (
  start: List<u8>,
  rest: List<u8>,
) {
  expect shares_its_check(start + rest, start.size, 0) == (check_of(start) is 0x5aa5 | 0xce7e)

  // Two more bytes can give any start either check.
  for mask in [u16(0x5aa5), 0xce7e] {
    blind = start + (check_of(start) ^ mask).le_bytes()
    expect check_of(blind) == mask and shares_its_check(blind + rest, blind.size, 0)
  }
}

test "one flip can deliver an empty payload in place of one that starts with 5a a5" {
  whole = deframe(after_flips(encode([0x5a, 0xa5, 0x76, 0x01, 0x02]), [27]))
  expect whole.reports == [
    Report { offset: 8, end: 24, ending: :flag, contents: :checked([]) },
    Report { offset: 32, end: 64, ending: :flag, contents: :dropped },
  ]
  expect counts_of_whole(whole) == (1, 1, 0, 0)
}

fn one_flip_empties(payload: [u8]) -> Bool {
  wire = encode(payload)
  for at in 0..wire.size {
    if payloads_in(after_flips(wire, [at])).any(bytes => bytes.is_empty()) { return true }
  }

  false
}

test "that takes one of eight bytes after 5a a5" {
  expect List.filled_by(256, i => u8(i)).filter(byte => one_flip_empties([0x5a, 0xa5, byte, 1, 2]))
    == [0x3e, 0x5e, 0x6e, 0x76, 0x7a, 0x7c, 0xbe, 0xfc]
  expect not one_flip_empties([0x5a, 0xa5]) and not one_flip_empties([0xa5, 0x5a, 0x76, 1, 2])
}

test "it can also happen to a payload whose own check is 5a a5" {
  expect check_of([0xf3, 0x6e, 0x76]) == 0xa55a and one_flip_empties([0xf3, 0x6e, 0x76])
}
