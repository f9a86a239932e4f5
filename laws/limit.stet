// The laws that README.md lists under "A limit of n bytes".

import ../deframer { Deframer, PayloadSize, Report }
import ./calls { Call, make, new_deframer }

// Makes the same calls on two deframers, of which only the first has a limit, and returns what each
// reports for the last.
pub fn with_and_without_limit(
  calls: [Call],
  last: Call,
  accepts_damaged: Bool,
  limit: PayloadSize,
) -> (List<Report>, List<Report>) {
  // No frame is lost or moved, and the only difference is in the contents of one that's too long.
  claim result.0.size == result.1.size
    and every i in 0..result.0.size { is_limited(result.0[i], result.1[i], limit) }

  // No payload is over the limit, and nor are the bytes of a damaged frame.
  claim every report in result.0 {
    match report.contents {
      :checked(payload) => payload.size <= limit
      :damaged(bytes) => bytes.size <= limit + 2
      :dropped | :too_long(_) => true
    }
  }

  var link = new_deframer(accepts_damaged, limit)
  var free = new_deframer(accepts_damaged, none)
  for call in calls {
    invariant link.window.blanked == free.window.blanked
      and link.accepts_damaged == free.accepts_damaged
    invariant link.largest_payload == limit and free.largest_payload is none

    _ = make(edit link, call)
    _ = make(edit free, call)
  }

  (make(edit link, last), make(edit free, last))
}

// Whatever state a deframer is in, it's overflowing just if giving up reports a frame as too long.
pub fn overflowing_foretells_the_cut(take link: Deframer) -> Bool {
  claim result

  is_overflowing = link.is_overflowing()
  is_overflowing == link.cut_short().any(report => report.contents is :too_long(_))
}

// The rest of this file is what those laws need.

// Whether a report is what a limit should make of the one that comes with no limit. A frame that's
// dropped doesn't show its size, so `describes` is what says when one of those is too long.
spec fn is_limited(report: Report, unlimited: Report, limit: Int) -> Bool {
  :too_long(long) = report.contents else return report == unlimited
  report.offset == unlimited.offset
    and report.end == unlimited.end
    and report.ending == unlimited.ending
    and long.size > limit + 2
    and match unlimited.contents {
      :checked(payload) => long.size == payload.size + 2
        and long.first_byte is :checked(byte)
        and payload.first() == byte
      :damaged(bytes) =>
        long.size == bytes.size and long.first_byte is :damaged(byte) and bytes.first() == byte
      :dropped => long.first_byte is :withheld
      :too_long(_) => false
    }
}
