import ../deframer { Contents }
import ../helpers { counts_of_whole }

test "a lull after a frame that was aborted or cut short counts once" {
  chunks = ["01111110 1010 111", "1111 0010", "01111110"].map(text => Bits.parse(text))
  cuts = each(List<Int>(), [0], [1], [0, 1, 2])
  expect skipped_with_cuts(chunks, cuts, accepts_damaged: each(false, true)) == 1
}

test "a clean line gives its payloads and no count, with gaps of 0 to 15 ones" {
  sent = List.filled_by(1000, i => Sent { payload: [u8(i % 256), u8(i / 256)], idle: i % 16 })
  whole = clean_line(each(0, 6, 7), sent, each(false, true), limit: 2)
  expect whole.reports.map(report => report.contents)
    == sent.map(one => Contents.checked(one.payload))
  expect counts_of_whole(whole) == (0, 0, 0, 0)
}

test "wherever one flip loses a frame on an idle line, it raises a count" {
  (wire, idle) = (encode(each("Hi", "\{}")), Bits.parse("11111111"))
  for at in 0..wire.size {
    wrong = Bits.parse(if wire.at(at) { "0" } else { "1" })
    chunks = [idle, wire.slice(0, at), wrong, wire.slice(at + 1, wire.size), idle]
    whole = with_counts(chunks, accepts_damaged: false)
    expect whole.reports.all(report => report.payload() is none)
    expect whole.spoiled_count + whole.skipped_count > 0
  }
}

test "a clean line raises no count" (frames: List<(List<u8>, u8)>, accepts_damaged: Bool) {
  chunks = frames.flat_map(((payload, idle)) => [encode(payload), ones(idle)])

  whole = with_counts(chunks, accepts_damaged)
  expect whole.reports.size == frames.size and counts_of_whole(whole) == (0, 0, 0, 0)
}
