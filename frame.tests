import ./helpers { bad_hi_body, hi_body }

// "Hi" is 48 69, and its check is 08f2. Each byte goes out lowest bit first.
expect encode("Hi") == Bits.parse("01111110 00010010 10010110 01001111 00010000 01111110")
expect "{encode([0xff, 0x7e])}".starts_with("01111110" + "111110111" + "011111010")

test "a payload of n bytes is encoded in at most 10 * n + 36 bits" (payload: List<u8>) {
  expect encode(payload).size <= 10 * payload.size + 36
}

test "that's enough for payloads that need the most padding" {
  size = each(0..=100)
  expect encode(List.filled(size, u8(0xff))).size <= 10 * size + 36
}

fn read_text(text: Str, closer: Closer) -> Report {
  wire = Bits.parse(text)
  read(wire, 0, wire.size, 100, closer, Policy.dropping())
}

test "a good frame has its payload" {
  report = read_text(hi_body, :flag)
  expect report == Report { offset: 100, end: 132, ending: :flag, contents: :checked(['H', 'i']) }
  expect report.payload() is some(payload) and payload == "Hi"
}

test "a frame that ends badly says so, and has no payload even if its check passes" {
  (closer, ending) = each(
    (Closer.flag, Ending.stray_bits(3)),
    (Closer.abort, Ending.aborted),
    (Closer.cut, Ending.cut_short),
  )

  report = read_text("{hi_body} 010", closer)
  expect report == Report { offset: 100, end: 135, ending, contents: :checked(['H', 'i']) }
  expect report.payload() is none
}

test "a frame is dropped if its check is wrong or missing" {
  report = read_text(each(bad_hi_body, "00010010"), :flag)
  expect report.ending == :flag and report.contents == :dropped
  expect report.payload() is none
}

expect "{read_text(hi_body, :flag)}" == "bits 100..132: closed by a flag, check passed [4869]"
expect "{read_text("1", :flag)}" == "bits 100..101: 1 stray bit, dropped"
