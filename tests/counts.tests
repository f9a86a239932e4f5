// Shows what each kind of loss does to the four counts.

import deframer { Bits, Deframer, Report }
import ../helpers { counts, dropped, either_deframer, flag, flipped, hi, hi_at }

const idle = "11111111"

expect counts(Deframer.new()) == (0, 0, 0, 0)
expect counts(deframer.accepting_damaged()) == (0, 0, 0, 0)

test "a frame whose opening flag is spoiled counts as skipped" {
  var link = either_deframer()
  expect link.push(Bits.parse("{idle} {flipped(hi, [3])} {idle} {hi}")) == [hi_at(72)]
  expect counts(link) == (0, 0, 1, 0)
  expect link.finish() == [] and counts(link) == (0, 0, 1, 0)
}

test "a lull is counted when the last bit of its flag comes" {
  wire = flipped("{deframer.encode("\{}")}", [10])
  var link = Deframer.new()
  expect link.push(Bits.parse(wire[..wire.size - 1])) == [] and counts(link) == (0, 0, 0, 0)
  expect link.push(Bits.parse(wire[wire.size - 1..])) == [] and counts(link) == (0, 0, 1, 0)
}

test "a frame whose closing flag turns into an abort counts only as spoiled" {
  var link = Deframer.new()
  expect link.push(Bits.parse("{idle} {flipped(hi, [47])} {idle} {hi}"))
    == [Report { ..hi_at(16), end: 49, ending: :aborted }, hi_at(72)]
  expect counts(link) == (0, 1, 0, 0)
}

test "a capture that starts in a frame, idles, and stops in a flag has lost nothing" {
  var link = Deframer.new()
  expect link.push(Bits.parse("{hi[12..]} {"1".repeat(100)} {hi} {idle} 0111")) == [hi_at(144)]
  expect link.finish() == [] and counts(link) == (0, 0, 0, 0)
}

test "a lull counts once, however many zeros and runs of ones it has" {
  var link = Deframer.new()
  expect link.push(Bits.parse("{flag} 00010010 1111111 0010 {idle} 00 {hi}"))
    == [dropped(8, 16, :aborted), hi_at(45)]
  expect counts(link) == (1, 1, 1, 0)
}

test "cutting a frame short doesn't begin a lull" {
  var link = Deframer.new()
  expect link.push(Bits.parse(flag + "0".repeat(100))) == []
  expect link.cut_short() == [dropped(8, 108, :cut_short)]
  expect link.push(Bits.parse("0".repeat(100) + hi)) == [hi_at(216)]
  expect counts(link) == (1, 1, 0, 0)
}

test "seven ones begin a lull even if a frame is cut short among them" {
  ones = each(0..7)
  var link = Deframer.new()
  _ = link.push(Bits.parse("{flag} 1010 {"1".repeat(ones)}"))
  expect link.cut_short().size == 1
  _ = link.push(Bits.parse("{"1".repeat(7 - ones)} 0"))
  expect link.cut_short() == []
  expect link.push(Bits.parse(hi)) == [hi_at(28)] and counts(link) == (1, 1, 1, 0)
}

test "finishing ends a lull, and keeps the counts" {
  var link = Deframer.new()
  expect link.push(Bits.parse("{idle} 00")) == [] and counts(link) == (0, 0, 0, 0)
  expect link.finish() == [] and counts(link) == (0, 0, 1, 0)
  expect link.push(Bits.parse("0000 {hi}")) == [hi_at(12)]
  expect link.finish() == [] and counts(link) == (0, 0, 1, 0)
}

test "at the end, a last zero is left out of a lull unless seven ones follow it" {
  ones = each(0..=8)
  var link = Deframer.new()
  _ = link.push(Bits.parse("1111111 0 {"1".repeat(ones)}"))
  expect link.finish() == [] and link.skipped_count == if ones >= 7 { 1 } else { 0 }
}

test "a failed check counts as spoiled, with or without the marked call" {
  wire = Bits.parse(flipped(hi, [8]))
  var gateway = Deframer.new(), bench = deframer.accepting_damaged()
  expect gateway.push(wire) == [Report { ..hi_at(8), contents: :dropped }]
  expect counts(gateway) == (1, 1, 0, 0)
  expect bench.push(wire) == [Report { ..hi_at(8), contents: :damaged([0x49, 0x69, 0xf2, 0x08]) }]
  expect counts(bench) == (0, 1, 0, 0)
}
