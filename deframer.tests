import ./helpers { bad_hi_body, chunks_of, dropped, either_deframer, flag, hi, hi_at, hi_body }

fn reports_of(text: Str) -> List<Report> { deframe(Bits.parse(text)).reports }

expect reports_of("") == []
expect reports_of("{flag} {hi_body} {flag}") == [hi_at(8)]

test "what comes before the first flag is skipped" {
  expect reports_of("{hi_body} 101 {flag} {hi_body} {flag}") == [hi_at(43)]
  expect reports_of("1111110 {hi_body} {flag}") == []
}

test "frames can share a flag, and flags can share a zero" {
  expect reports_of("{flag} {hi_body} {flag} {hi_body} {flag}") == [hi_at(8), hi_at(48)]
  expect reports_of("0111111 0111111 0 {hi_body} {flag}") == [hi_at(15)]
}

test "an idle line has no frames, wherever the capture stops" {
  idle = each("{flag}{flag}{flag}", "{flag}11111111111{flag}1111111", "011111101111110111111")
  expect reports_of(idle[..each(0..=idle.size)]) == []
}

test "after an abort, nothing is read until the next flag" {
  expect reports_of("{flag} 1010 1111111 {hi_body} {flag} {hi_body} {flag}")
    == [dropped(8, 12, :aborted), hi_at(59)]
}

expect reports_of("{flag} 101 {flag}") == [dropped(8, 11, :stray_bits(3))]
expect reports_of("{flag} 10") == [] and reports_of("{flag} 100") == [dropped(8, 11, :cut_short)]

test "a capture that stops inside the closing flag still has the checked bytes" {
  count = each(0..8)
  expect reports_of("{flag} {hi_body} {flag[..count]}")
    == [Report { ..hi_at(8), end: 40 + count, ending: :cut_short }]
}

test "dropped frames are counted, and a new capture starts afresh" {
  var link = Deframer.new()
  expect link.push(Bits.parse("{flag} {bad_hi_body} {flag} {hi_body} {flag} 1010"))
    == [dropped(8, 40, :flag), hi_at(48)]
  expect link.dropped_count == 1
  expect link.finish() == [dropped(88, 92, :cut_short)]
  expect link.push(Bits.parse("{hi_body} {flag} {hi_body} {flag}")) == [hi_at(40)]
  expect link.finish() == [] and link.dropped_count == 2
}

test "each report with no payload is counted as spoiled, whichever call returns it" {
  var link = either_deframer()
  _ = link.push(Bits.parse("{flag} {hi_body} {flag}"))
  expect link.spoiled_count == 0

  // A failed check, stray bits and an abort. The last two pass their check.
  _ = link.push(
    Bits.parse("{bad_hi_body} {flag} {hi_body} 0 {flag} {hi_body} 1111111 {flag} {hi_body}")
  )
  expect link.spoiled_count == 3
  _ = link.cut_short()
  expect link.spoiled_count == 4
  _ = link.push(Bits.parse("{flag} {hi_body}"))
  _ = link.finish()
  expect link.spoiled_count == 5
  _ = link.finish()
  expect link.spoiled_count == 5
}

test "a frame is reported as soon as the last bit of its flag comes" {
  var link = Deframer.new()
  for i, bit in chunks_of(hi, 1) {
    expect link.push(bit) == if i == hi.size - 1 { [hi_at(8)] } else { [] }
  }
}

test "only the open frame is held" {
  var link = Deframer.new()
  chunk = each(encode("Hi"), Bits.parse("11111111111"), Bits.parse("0101010"), Bits.parse(flag))
  for _ in 0..100 {
    _ = link.push(chunk)
    expect link.held_bits() < 16
  }

  _ = link.push(Bits.parse(flag + "0".repeat(1000)))
  expect 1000 <= link.held_bits() < 1008
}

test "no more bits are held than the arriving frame has with its flags" (
  payload: List<u8>,
  skip: u8,
) {
  wire = encode(payload)
  var link = Deframer.new()
  _ = link.push(Bits.parse("0".repeat(skip % 8)))
  for bit in chunks_of("{wire}{wire}", 1) {
    _ = link.push(bit)
    expect link.held_bits() <= wire.size
  }
}

test "finishing forgets a flag that has partly come, and so skips the frame that it opens" {
  var link = Deframer.new()
  _ = link.push(Bits.parse("{flag} {"0".repeat(100)} 0111"))
  expect link.finish() == [dropped(8, 112, :cut_short)] and link.held_bits() == 0
  expect link.push(Bits.parse("1110 {hi_body} {flag} {hi_body} {flag}")) == [hi_at(44)]
}

test "cutting a frame short keeps a flag that has partly come, and the offsets" {
  count = each(0..8)
  var link = Deframer.new()
  _ = link.push(Bits.parse("{flag} {"0".repeat(100)} {flag[..count]}"))
  expect link.cut_short() == [dropped(8, 108 + count, :cut_short)] and link.held_bits() == 7
  expect link.cut_short() == []
  expect link.push(Bits.parse("{flag[count..]} {hi_body} {flag}")) == [hi_at(116)]
  expect link.finish() == [] and link.dropped_count == 1
}

test "just after a flag, there's no frame to cut short" {
  var link = Deframer.new()
  _ = link.push(Bits.parse(flag))
  expect link.cut_short() == []
  expect link.push(Bits.parse("{hi_body} {flag}")) == [hi_at(8)]
}

test "the marked call still gives damaged frames after one is cut short" {
  var link = accepting_damaged()
  _ = link.push(Bits.parse("{flag} 00010010 1"))
  expect link.cut_short().map(report => report.contents) == [:damaged(['H'])]
  expect link.push(Bits.parse("0010 {flag} 10010110 {flag}")).map(report => report.contents)
    == [:damaged(['i'])]
  expect link.dropped_count == 0
}

test "the marked call gives damaged frames, tagged, and drops none" {
  var link = accepting_damaged()
  wire =
    Bits.parse("{flag} {bad_hi_body} {flag} {hi_body} {flag} 00010010 0 1111111 {flag} 00010010 1")
  var reports = link.push(wire)
  reports.append(link.finish())
  expect reports == [
    Report { offset: 8, end: 40, ending: :flag, contents: :damaged(['I', 'i', 0xf2, 0x08]) },
    hi_at(48),
    Report { offset: 88, end: 97, ending: :aborted, contents: :damaged(['H']) },
    Report { offset: 112, end: 121, ending: :cut_short, contents: :damaged(['H']) },
  ]

  expect reports[0].payload() is none
  expect link.dropped_count == 0 and link.accepts_damaged
}
