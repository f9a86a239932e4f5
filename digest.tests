import ./stuffing { stuff }

fn whole(wire: Bits) -> Digest { Digest.of(wire, 0, wire.size) }

fn wire_of(take bytes: List<u8>) -> Bits { stuff(Bits.of(bytes)) }

fn first_byte_of(take bytes: List<u8>, policy: Policy) -> FirstByte {
  data = Bits.of(bytes)
  whole(stuff(data)).first_byte(policy, proof_only(data.list()))
}

test "a frame that passes its check gives its first byte, without the padding" {
  (first, policy) = (each(u8(0x00), 0x48, 0x7e, 0xff), each(Policy.dropping(), Policy.accepting()))
  expect first_byte_of(check.seal([first]), policy) == :checked(first)
}

test "a frame that fails its check gives it only as damaged" {
  var bytes = check.seal("Hey")
  bytes[each(0..5)] ^= 1
  expect first_byte_of(bytes, Policy.dropping()) == :withheld
  expect first_byte_of(bytes, Policy.accepting()) == :damaged(bytes[0])
}

test "nothing is carried over from the frame before it in the buffer" {
  (earlier, wire) = (wire_of(check.seal("Abc")), wire_of(check.seal("Bcd")))
  both = Bits.parse("{earlier}{wire}")
  expect Digest.of(both, earlier.size, both.size) == whole(wire)
}

// These bytes are mostly ones, so they need plenty of padding.
test "a frame has the same digest wherever it's split" (pairs: List<(u8, u8)>) {
  wire = wire_of([0, 0, 0] + pairs.map(((a, b)) => a | ~b))
  for at in 24..=wire.size {
    rest = wire.slice(at - look_back, wire.size)
    digest = whole(wire.slice(0, at)).continued(rest, look_back, rest.size, proof_only(wire.list()))
    expect digest == whole(wire) and 16 <= digest.tail.size < 24
  }
}
