// Carries what the check guarantees from a frame's bytes over to its bits on the cable. Only proofs
// use this.

import ./bits { packed, unpacked }
import ./check { is_sealed, sealed }
import ./errors { flips, flips_in_bytes, is_sure_to_be_caught }
import ./frame { body_of }
import ./stuffing { follows_five_ones, never_has_six_ones, unstuffed }

// Whether bits were only flipped, and no flip made or broke a run of five ones.
pub spec fn keeps_runs(sent: [Bool], received: [Bool]) -> Bool {
  sent.size == received.size and every at in 0..=sent.size {
    follows_five_ones(sent, at) == follows_five_ones(received, at)
  }
}

// Whether these bits arrived between a payload's flags with an error that README.md lists.
pub spec fn is_listed_error(payload: [u8], received: [Bool]) -> Bool {
  if not keeps_runs(body_of(payload), received) { return false }
  places = flips(body_of(payload), received, received.size)
  is_sure_to_be_caught(places) or places.size == 2 and payload.size <= 4093
}

pub proof fn listed_errors_are_caught(payload: [u8], received: [Bool]) {
  require is_listed_error(payload, received)
  claim received.has(false) and never_has_six_ones(received)
  claim not is_sealed(packed(unstuffed(received)))

  (bytes, sent) = (sealed(payload), body_of(payload))
  count = 8 * bytes.size
  stuffing.unstuffing_undoes_stuffing(unpacked(bytes, count))
  flips_only_move_closer(sent, received, sent.size)

  data = unstuffed(received)
  bits.unpacking_undoes_packing(data)
  errors.errors_are_caught(bytes, packed(data))
}

// Such flips leave one frame, of the size that was sent.
pub proof fn size_is_kept(payload: [u8], received: [Bool]) {
  require keeps_runs(body_of(payload), received)
  claim received.has(false) and never_has_six_ones(received)
  claim unstuffed(received).size == 8 * (payload.size + 2)

  bytes = sealed(payload)
  stuffing.unstuffing_undoes_stuffing(unpacked(bytes, 8 * bytes.size))
  flips_only_move_closer(body_of(payload), received, received.size)
}

// The rest of this file is the proof.

// The padding is in the same places, so taking it out loses no flip and moves none further apart.
proof fn flips_only_move_closer(sent: [Bool], received: [Bool], count: Int) {
  require keeps_runs(sent, received), never_has_six_ones(sent), never_has_six_ones(received)
  require 0 <= count <= sent.size

  spec sent_data = unstuffed(sent[..count])
  spec received_data = unstuffed(received[..count])
  claim sent_data.size == received_data.size
    and are_no_further_apart(
      flips(sent_data, received_data, sent_data.size),
      sent_data.size,
      flips(sent, received, count),
      count,
    )

  if count > 0 {
    last = count - 1
    flips_only_move_closer(sent, received, last)
    (sent_before, received_before) = (unstuffed(sent[..last]), unstuffed(received[..last]))
    if not follows_five_ones(sent, last) {
      later_bits_add_no_flips(
        sent_before,
        sent[last],
        received_before,
        received[last],
        sent_before.size,
      )
    }
  }
}

// Compares the flips in the first `data_size` bits of the data with those on the wire.
spec fn are_no_further_apart(
  in_data: [Int],
  data_size: Int,
  on_wire: [Int],
  wire_size: Int,
) -> Bool {
  if in_data.size != on_wire.size { return false }
  last = on_wire.size - 1
  last < 0
    or data_size - in_data[0] <= wire_size - on_wire[0]
      and in_data[last] - in_data[0] <= on_wire[last] - on_wire[0]
}

proof fn later_bits_add_no_flips(a: [Bool], a_bit: Bool, b: [Bool], b_bit: Bool, count: Int) {
  require count <= a.size, count <= b.size
  claim flips(a + [a_bit], b + [b_bit], count) == flips(a, b, count)
}
