// The laws that README.md lists under "Frames".

import ../bits { Bits }
import ../deframer { Deframer, PayloadSize, Report, deframe, encode }
import ../frame { Span, body_of, describes, flag_bits }
import ../model { ended_before }
import ../stuffing { never_has_six_ones }
import ./calls { deframe_chunks, finished, joined, new_deframer }
import ./framing { body_reads_back, frame_is_alone, frame_is_found, gives_back, has_no_mark }

// Deframes a capture that has one encoded payload between any other bits.
pub fn round_trip(
  before: Bits,
  payload: [u8],
  after: Bits,
  limit: PayloadSize? = none,
) -> List<Report> {
  // The payload comes back exactly, at its offset. If it's over the limit, its size and first byte
  // do.
  claim any report in result { gives_back(report, before.size + 8, payload, limit) }

  // Nothing else is reported, if the capture ends there and has no earlier flag.
  claim if after.size == 0 and has_no_mark(before.list()) { result.size == 1 }

  var capture = copy before
  capture.extend(encode(payload))
  capture.extend(after)
  reports = deframe(capture, limit).reports

  spec stream = capture.list()
  spec body = body_of(payload)
  spec index = ended_before(stream, before.size + 1).size
  proof frame_is_found(stream, before.list(), body, after.list())
  proof model.found_frames_stay(stream, before.size + 9 + body.size, stream.size)
  proof body_reads_back(reports[index], before.size + 8, payload, false, limit)
  proof if after.size == 0 and has_no_mark(before.list()) {
    frame_is_alone(stream, before.list(), body)
  }

  reports
}

// Deframes a capture that has some bits between two flags, with any others before and after.
pub fn between_flags(
  before: Bits,
  body: Bits,
  after: Bits,
  limit: PayloadSize? = none,
) -> List<Report> {
  // No frame goes missing, however garbled it is. It just needs a zero, and no flag or abort.
  spec span = Span { offset: before.size + 8, wire: body.list(), closer: :flag }
  spec is_frame = body.list().has(false) and never_has_six_ones(body.list())
  claim if is_frame {
    any report in result { describes(report, span, false, limit) }
  }

  flag = Bits.of([0b0111_1110])
  prove flag.list() == flag_bits()

  var capture = copy before
  capture.extend(flag)
  capture.extend(body)
  capture.extend(flag)
  capture.extend(after)
  reports = deframe(capture, limit).reports

  spec stream = capture.list()
  proof if is_frame {
    frame_is_found(stream, before.list(), body.list(), after.list())
    model.found_frames_stay(stream, before.size + 9 + body.size, stream.size)
    prove describes(reports[ended_before(stream, before.size + 1).size], span, false, limit)
  }

  reports
}

// However a capture is split, its chunks give the reports and the counts that it gives whole, with
// or without the marked call or a limit.
pub fn chunks_make_no_difference(
  chunks: [Bits],
  accepts_damaged: Bool,
  limit: PayloadSize? = none,
) -> Bool {
  claim result

  link = new_deframer(accepts_damaged, limit)
  var at_once = copy link
  reports = at_once.push(whole_of(chunks))

  // Both describe the same frames, and a frame has only one right report.
  deframe_chunks(link, chunks) == finished(at_once, reports)
}

// The call for a whole capture gives the reports and the counts that any chunks of it give.
pub fn one_call_gives_the_same(chunks: [Bits], limit: PayloadSize? = none) -> Bool {
  claim result

  deframe_chunks(Deframer.new(limit), chunks) == deframe(whole_of(chunks), limit)
}

// The rest of this file is what those laws need.

fn whole_of(chunks: [Bits]) -> Bits {
  claim result.list() == joined(chunks)

  var whole = Bits.new()
  for chunk in chunks { whole.extend(chunk) }

  whole
}
