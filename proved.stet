// The package's laws. Each is a function that makes the real calls, with a claim about what they
// return. This file has no "pub module" line, so the package's users can't import it.

must be proved

import ./bits { Bits, packed, unpacked }
import ./cable { is_listed_error, keeps_runs }
import ./check { is_sealed, sealed }
import ./count_model { no_counts }
import ./cutting
import ./deframer { Deframed, Deframer, PayloadSize, Report, deframe, encode }
import ./errors { flips, flips_in_bytes, is_sure_to_be_caught }
import ./frame { Span, body_of, describes, flag_bits }
import ./idling { is_idle_from }
import ./losses { is_in_lulls, is_owed }
import ./lull_model { counted_lulls, counted_so_far }
import ./model { describe_all, ended, ended_before, frames, open_frame, unfinished }
import ./scanner { is_mark }
import ./stuffing { follows_five_ones, never_has_six_ones, unstuffed }

// Deframes a capture that has one encoded payload between any other bits.
pub fn round_trip(
  before: Bits,
  payload: [u8],
  after: Bits,
  limit: PayloadSize? = none,
) -> List<Report> {
  // The payload comes back exactly, at its offset. If it's over the limit, its size and first byte
  // do.
  claim any report in result { gives_back(report, before.size + 8, payload, limit) }

  // Nothing else is reported, if the capture ends there and has no earlier flag.
  claim if after.size == 0 and has_no_mark(before.list()) { result.size == 1 }

  var capture = copy before
  capture.extend(encode(payload))
  capture.extend(after)
  reports = deframe(capture, limit).reports

  spec stream = capture.list()
  spec body = body_of(payload)
  spec index = ended_before(stream, before.size + 1).size
  proof frame_is_found(stream, before.list(), body, after.list())
  proof model.found_frames_stay(stream, before.size + 9 + body.size, stream.size)
  proof body_reads_back(reports[index], before.size + 8, payload, false, limit)
  proof if after.size == 0 and has_no_mark(before.list()) {
    frame_is_alone(stream, before.list(), body)
  }

  reports
}

// Deframes a capture that has some bits between two flags, with any others before and after.
pub fn between_flags(
  before: Bits,
  body: Bits,
  after: Bits,
  limit: PayloadSize? = none,
) -> List<Report> {
  // No frame goes missing, however garbled it is. It just needs a zero, and no flag or abort.
  spec span = Span { offset: before.size + 8, wire: body.list(), closer: :flag }
  spec is_frame = body.list().has(false) and never_has_six_ones(body.list())
  claim if is_frame {
    any report in result { describes(report, span, false, limit) }
  }

  flag = Bits.of([0b0111_1110])
  prove flag.list() == flag_bits()

  var capture = copy before
  capture.extend(flag)
  capture.extend(body)
  capture.extend(flag)
  capture.extend(after)
  reports = deframe(capture, limit).reports

  spec stream = capture.list()
  proof if is_frame {
    frame_is_found(stream, before.list(), body.list(), after.list())
    model.found_frames_stay(stream, before.size + 9 + body.size, stream.size)
    prove describes(reports[ended_before(stream, before.size + 1).size], span, false, limit)
  }

  reports
}

// Starts a deframer, by the marked call or not.
fn new_deframer(accepts_damaged: Bool, limit: PayloadSize?) -> Deframer {
  if accepts_damaged { deframer.accepting_damaged(limit) } else { Deframer.new(limit) }
}

// Pushes each chunk in turn, and then ends the capture.
fn deframe_chunks(take link: Deframer, chunks: [Bits]) -> Deframed {
  proved require link.window.blanked == [] and link.window.captured == []
  claim describe_all(
    result.reports,
    frames(joined(chunks)),
    old link.accepts_damaged,
    old link.largest_payload,
  )
  claim result.counts()
    == (old link).counts().plus(result.reports, counted_lulls(joined(chunks)).size)

  var reports = List<Report>()
  for i, chunk in chunks {
    invariant link.window.blanked == joined(chunks[..i])
      and link.accepts_damaged == old link.accepts_damaged
    invariant describe_all(
      reports,
      ended(link.window.blanked),
      link.accepts_damaged,
      link.largest_payload,
    )
    invariant link.window.captured == link.window.blanked
      and link.largest_payload == old link.largest_payload
    invariant link.counts()
      == (old link).counts().plus(reports, counted_so_far(link.window.captured).size)

    reports.append(link.push(chunk))
  }

  finished(link, reports)
}

// Ends the capture, and returns all its reports with the deframer's counts.
fn finished(take link: Deframer, take reports: List<Report>) -> Deframed {
  reports.append(link.finish())
  Deframed {
    reports,
    dropped_count: link.dropped_count,
    spoiled_count: link.spoiled_count,
    skipped_count: link.skipped_count,
    too_long_count: link.too_long_count,
  }
}

fn whole_of(chunks: [Bits]) -> Bits {
  claim result.list() == joined(chunks)

  var whole = Bits.new()
  for chunk in chunks { whole.extend(chunk) }

  whole
}

// However a capture is split, its chunks give the reports and the counts that it gives whole, with
// or without the marked call or a limit.
pub fn chunks_make_no_difference(
  chunks: [Bits],
  accepts_damaged: Bool,
  limit: PayloadSize? = none,
) -> Bool {
  claim result

  link = new_deframer(accepts_damaged, limit)
  var at_once = copy link
  reports = at_once.push(whole_of(chunks))

  // Both describe the same frames, and a frame has only one right report.
  deframe_chunks(link, chunks) == finished(at_once, reports)
}

// The call for a whole capture gives the reports and the counts that any chunks of it give.
pub fn one_call_gives_the_same(chunks: [Bits], limit: PayloadSize? = none) -> Bool {
  claim result

  deframe_chunks(Deframer.new(limit), chunks) == deframe(whole_of(chunks), limit)
}

// Returns the `skipped_count` of a capture, if `cut_short` is called after the chunks that `cuts`
// lists.
pub fn skipped_with_cuts(
  chunks: [Bits],
  cuts: [Int],
  accepts_damaged: Bool,
  limit: PayloadSize? = none,
) -> Int {
  // It depends only on the capture's bits.
  claim result == counted_lulls(joined(chunks)).size

  var link = new_deframer(accepts_damaged, limit)
  for i, chunk in chunks {
    invariant link.window.captured == joined(chunks[..i])

    // A push counts the lulls that it ends, and a cut changes neither side of this.
    invariant link.skipped_count == counted_so_far(link.window.captured).size

    _ = link.push(chunk)
    if cuts.has(i) { _ = link.cut_short() }
  }

  _ = link.finish()
  link.skipped_count
}

// Deframes any chunks, and returns the reports and the counts.
pub fn with_counts(chunks: [Bits], accepts_damaged: Bool, limit: PayloadSize? = none) -> Deframed {
  spec stream = joined(chunks)

  // Nothing goes missing silently.
  claim result.skipped_count == counted_lulls(stream).size
  claim every at in 0..stream.size {
    if is_owed(stream, at) {
      is_in_reports(at, result.reports) or is_in_lulls(at, counted_lulls(stream))
    }
  }

  // If both counts stay at 0, all those zeros were in frames that gave their payloads.
  claim if result.spoiled_count == 0 and result.skipped_count == 0 {
    (every report in result.reports { report.payload() is not none })
      and every at in 0..stream.size {
        if is_owed(stream, at) { is_in_reports(at, result.reports) }
      }
  }

  link = new_deframer(accepts_damaged, limit)
  whole = deframe_chunks(link, chunks)
  prove every at in 0..stream.size {
    if is_owed(stream, at) {
      is_in_reports(at, whole.reports) or is_in_lulls(at, counted_lulls(stream))
    }
  } by {
    if is_owed(stream, at) { losses.no_zero_is_lost(stream, at) }
  }

  whole
}

// A payload, and how many idle ones come after its frame.
pub data Sent { payload: List<u8>, idle: Size }

// Deframes a line that starts with `idle` ones and damages nothing.
pub fn clean_line(
  idle: Size,
  sent: [Sent],
  accepts_damaged: Bool,
  limit: PayloadSize? = none,
) -> Deframed {
  require if limit is some(largest) {
    every one in sent { one.payload.size <= largest }
  }

  // Each payload comes, nothing else is reported, and no loss is counted.
  claim deliver_all(result.reports, sent) and result.counts() == no_counts()

  var link = new_deframer(accepts_damaged, limit)
  var reports = link.push(ones(idle))
  spec var gap = 0  // Where the last ones began.
  proof model.only_marks_matter(link.window.blanked, 0, link.window.blanked.size)
  proof lull_model.only_marks_matter(link.window.blanked, 0, link.window.blanked.size)
  for i, one in sent {
    invariant link.window.captured == link.window.blanked and is_idle_from(link.window.blanked, gap)
    invariant link.largest_payload == limit and link.accepts_damaged == accepts_damaged
    invariant deliver_all(reports, sent[..i]) and link.counts() == no_counts()

    var chunk = encode(one.payload)
    chunk.extend(ones(one.idle))
    spec before = link.window.blanked
    spec body = body_of(one.payload)
    proof body_has_a_zero(one.payload)
    proof one_more_frame(before + chunk.list(), before, gap, body, chunk.list()[body.size + 16..])
    more = link.push(chunk)
    proof body_reads_back(more[0], before.size + 8, one.payload, accepts_damaged, limit)
    spec gap = before.size + body.size + 16
    reports.append(more)
  }

  proof idling.stopping_loses_nothing(link.window.blanked, gap)
  finished(link, reports)
}

fn ones(count: Size) -> Bits {
  claim result.size == count and every i in 0..count { result.list()[i] }

  var bits = Bits.new()
  for _ in 0..count { bits.push(true) }
  bits
}

// Deframes any chunks without the marked call.
pub fn without_the_marked_call(chunks: [Bits], limit: PayloadSize? = none) -> List<Report> {
  // The only bytes that come out are those that were on the wire at that place, with their check.
  claim every report in result {
    match report.contents {
      :checked(payload) => 0 <= report.offset <= report.end <= joined(chunks).size
        and packed(unstuffed(joined(chunks)[report.offset..report.end])) == sealed(payload)
      :damaged(_) => false
      :dropped => true
      :too_long(long) => limit is not none and match long.first_byte {
        :checked(byte) => 0 <= report.offset <= report.end <= joined(chunks).size
          and starts_good_frame(byte, joined(chunks)[report.offset..report.end])
        :damaged(_) => false
        :withheld => true
      }
    }
  }

  spec stream = joined(chunks)
  proof model.spans_are_in_the_stream(stream, stream.size)
  deframe_chunks(Deframer.new(limit), chunks).reports
}

// If a frame's bytes arrive with an error of a kind that README.md lists, they fail the check.
pub fn passes_in_place_of(payload: [u8], received: [u8]) -> Bool {
  require received.size == payload.size + 2
  spec is_listed = is_sure_to_be_caught(flips_in_bytes(sealed(payload), received))
  claim if is_listed { not result }

  proof if is_listed { errors.errors_are_caught(sealed(payload), received) }
  check.passes(received)
}

// Deframes a capture in which `received` came between the flags, where `payload` was sent.
pub fn flipped_on_cable(before: Bits, payload: [u8], received: Bits, after: Bits) -> List<Report> {
  // If the error is of a kind that README.md lists, the frame is reported whole, and dropped.
  spec is_listed = is_listed_error(payload, received.list())
  claim if is_listed {
    any report in result {
      report.offset == before.size + 8
        and report.end == report.offset + received.size
        and report.contents is :dropped
    }
  }

  proof if is_listed { cable.listed_errors_are_caught(payload, received.list()) }
  between_flags(before, received, after)
}

// Deframes a capture in which `received` came in place of `payload`, with a limit of 4,093 bytes or
// less.
pub fn flipped_twice(
  before: Bits,
  payload: [u8],
  received: Bits,
  after: Bits,
  limit: PayloadSize,
) -> List<Report> {
  require limit <= 4093

  // However far apart two flips are, and whatever was sent, the frame gives no payload.
  spec is_two_flips = keeps_runs(body_of(payload), received.list())
    and flips(body_of(payload), received.list(), received.size).size == 2
  claim if is_two_flips {
    any report in result {
      report.offset == before.size + 8
        and report.end == report.offset + received.size
        and report.contents is :dropped | :too_long(_)
    }
  }

  proof if is_two_flips { cable.size_is_kept(payload, received.list()) }
  proof if is_two_flips and payload.size <= limit {
    cable.listed_errors_are_caught(payload, received.list())
  }

  between_flags(before, received, after, limit)
}

// Deframes a capture in which `received` came in place of a payload that's over the limit.
pub fn flipped_and_too_long(
  before: Bits,
  payload: [u8],
  received: Bits,
  after: Bits,
  limit: PayloadSize,
) -> List<Report> {
  require payload.size > limit

  // An error of a kind that README.md lists never gets the wrong sender blamed.
  spec is_listed = is_listed_error(payload, received.list())
  claim if is_listed {
    any report in result {
      report.offset == before.size + 8
        and report.end == report.offset + received.size
        and report.contents is :too_long(long)
        and long.first_byte is :withheld
    }
  }

  proof if is_listed { cable.size_is_kept(payload, received.list()) }
  proof if is_listed { cable.listed_errors_are_caught(payload, received.list()) }
  between_flags(before, received, after, limit)
}

// Deframes a capture with no limit, and cuts a frame short when over `max_held` bits are
// held.
pub fn cut_when_full(chunks: [Bits], max_held: Size) -> List<Report> {
  // Each frame is reported once, at its offset, and only one that's over `max_held` is cut short.
  claim account_for_all(result, frames(joined(chunks)), max_held)

  var link = Deframer.new(), reports = List<Report>()
  spec var past: List<Span> = []  // The frames up to the last one that was cut short.
  for i, chunk in chunks {
    invariant frames(joined(chunks)) == past + frames(link.window.blanked + joined(chunks[i..]))
    invariant account_for_all(reports, past + ended(link.window.blanked), max_held)

    spec rest = joined(chunks[i + 1..])
    prove link.window.blanked + joined(chunks[i..]) == link.window.blanked + chunk.list() + rest
    reports.append(link.push(chunk))
    if link.held_bits() > max_held {
      proof if unfinished(link.window.blanked).size > 0 {
        cutting.only_one_frame_is_cut(link.window.blanked, rest)
      }

      spec past = if unfinished(link.window.blanked).size > 0 {
        past + ended(link.window.blanked) + [cutting.uncut(link.window.blanked, rest)]
      } else {
        past
      }

      reports.append(link.cut_short())
    }
  }

  reports.append(link.finish())
  reports
}

// Bounds memory as `cut_when_full` does, and returns the most bits that were ever held.
pub fn most_held(chunks: [Bits], max_held: Size, largest_chunk: Size) -> Size {
  require every chunk in chunks { chunk.size <= largest_chunk }
  claim result <= max(max_held, 19) + largest_chunk

  var link = Deframer.new(), most: Size = 0
  for chunk in chunks {
    invariant link.held_bits() <= max(max_held, 19) and most <= max(max_held, 19) + largest_chunk

    _ = link.push(chunk)
    most = max(most, link.held_bits())
    if link.held_bits() > max_held { _ = link.cut_short() }
  }

  most
}

pub type Call = push(Bits) | cut_short | finish

// Makes the same calls on two deframers, of which only the first has a limit, and returns what each
// reports for the last.
pub fn with_and_without_limit(
  calls: [Call],
  last: Call,
  accepts_damaged: Bool,
  limit: PayloadSize,
) -> (List<Report>, List<Report>) {
  // No frame is lost or moved, and the only difference is in the contents of one that's too long.
  claim result.0.size == result.1.size
    and every i in 0..result.0.size { is_limited(result.0[i], result.1[i], limit) }

  // No payload is over the limit, and nor are the bytes of a damaged frame.
  claim every report in result.0 {
    match report.contents {
      :checked(payload) => payload.size <= limit
      :damaged(bytes) => bytes.size <= limit + 2
      :dropped | :too_long(_) => true
    }
  }

  var link = new_deframer(accepts_damaged, limit)
  var free = new_deframer(accepts_damaged, none)
  for call in calls {
    invariant link.window.blanked == free.window.blanked
      and link.accepts_damaged == free.accepts_damaged
    invariant link.largest_payload == limit and free.largest_payload is none

    _ = make(edit link, call)
    _ = make(edit free, call)
  }

  (make(edit link, last), make(edit free, last))
}

// Returns how many bits a deframer with a limit holds after any calls.
pub fn held_after(calls: [Call], accepts_damaged: Bool, limit: PayloadSize) -> Size {
  claim result <= 10 * limit + 64

  var link = new_deframer(accepts_damaged, limit)
  for call in calls { _ = make(edit link, call) }

  link.held_bits()
}

// Whatever state a deframer is in, it's overflowing just if giving up reports a frame as too long.
pub fn overflowing_foretells_the_cut(take link: Deframer) -> Bool {
  claim result

  is_overflowing = link.is_overflowing()
  is_overflowing == link.cut_short().any(report => report.contents is :too_long(_))
}

fn make(edit link: Deframer, call: Call) -> List<Report> {
  match call {
    :push(chunk) => link.push(chunk)
    :cut_short => link.cut_short()
    :finish => link.finish()
  }
}

// Whether a report is what a limit should make of the one that comes with no limit. A frame that's
// dropped doesn't show its size, so `describes` is what says when one of those is too long.
spec fn is_limited(report: Report, unlimited: Report, limit: Int) -> Bool {
  :too_long(long) = report.contents else return report == unlimited
  report.offset == unlimited.offset
    and report.end == unlimited.end
    and report.ending == unlimited.ending
    and long.size > limit + 2
    and match unlimited.contents {
      :checked(payload) => long.size == payload.size + 2
        and long.first_byte is :checked(byte)
        and payload.first() == byte
      :damaged(bytes) =>
        long.size == bytes.size and long.first_byte is :damaged(byte) and bytes.first() == byte
      :dropped => long.first_byte is :withheld
      :too_long(_) => false
    }
}

// Whether the bits are a frame that passes its check, and this is the first byte of its payload.
spec fn starts_good_frame(byte: u8, wire: [Bool]) -> Bool {
  bytes = packed(unstuffed(wire))
  is_sealed(bytes) and bytes.size > 2 and bytes[0] == byte
}

// Whether it's the report that a payload should get, if its frame starts at `offset` and arrives
// undamaged.
spec fn gives_back(report: Report, offset: Int, payload: [u8], limit: Int?) -> Bool {
  if limit is some(largest) and payload.size > largest {
    report.offset == offset
      and report.contents is :too_long(long)
      and long.size == payload.size + 2
      and long.first_byte == :checked(payload[0])
  } else {
    is_intact(report, offset, payload)
  }
}

spec fn is_intact(report: Report, offset: Int, payload: [u8]) -> Bool {
  report.offset == offset
    and report.ending is :flag
    and report.contents is :checked(bytes)
    and bytes == payload
}

spec fn deliver_all(reports: [Report], sent: [Sent]) -> Bool {
  reports.size == sent.size
    and every i in 0..sent.size { is_intact(reports[i], reports[i].offset, sent[i].payload) }
}

// Whether there's a report for each span, in order, and no other. It has to be the right report,
// unless the span and its two flags come to more than `max_held` bits.
spec fn account_for_all(reports: [Report], spans: [Span], max_held: Int) -> Bool {
  reports.size == spans.size and every i in 0..spans.size {
    describes(reports[i], spans[i], false, none)
      or spans[i].wire.size + 16 > max_held
        and reports[i].offset == spans[i].offset
        and reports[i].ending is :cut_short
  }
}

spec fn is_in_reports(at: Int, reports: [Report]) -> Bool {
  any report in reports { report.offset <= at < report.end }
}

// Whether the bits never have a zero and then six ones.
spec fn has_no_mark(bits: [Bool]) -> Bool {
  every at in 0..bits.size - 6 {
    bits[at] or not (follows_five_ones(bits, at + 6) and bits[at + 6])
  }
}

spec fn joined(chunks: [Bits]) -> List<Bool> { chunks.flat_map(chunk => chunk.list()) }

// The rest of this file is lemmas.

proof fn body_has_a_zero(payload: [u8]) {
  claim body_of(payload).has(false)

  bytes = sealed(payload)
  stuffing.unstuffing_undoes_stuffing(unpacked(bytes, 8 * bytes.size))
}

proof fn body_reads_back(
  report: Report,
  offset: Int,
  payload: [u8],
  accepts_damaged: Bool,
  limit: PayloadSize?,
) {
  spec span = Span { offset, wire: body_of(payload), closer: :flag }

  require describes(report, span, accepts_damaged, limit)

  claim gives_back(report, offset, payload, limit)

  bytes = sealed(payload)
  stuffing.unstuffing_undoes_stuffing(unpacked(bytes, 8 * bytes.size))
  bits.packing_undoes_unpacking(bytes, 8 * bytes.size)
}

// A body that has a zero and never has six ones is found whole between its flags.
proof fn frame_is_found(stream: [Bool], before: [Bool], body: [Bool], after: [Bool]) {
  require stream == before + flag_bits() + body + flag_bits() + after
  require body.has(false), never_has_six_ones(body)

  spec start = before.size + 8
  claim ended_before(stream, start + body.size + 1)
    == ended_before(stream, before.size + 1) + [Span { offset: start, wire: body, closer: :flag }]
  claim open_frame(stream, start + body.size + 1) == start + body.size + 8

  close = start + body.size
  prove is_mark(stream, before.size) and not stream[start - 1]
  prove every at in before.size + 1..close { not is_mark(stream, at) }
}

proof fn frame_is_alone(stream: [Bool], before: [Bool], body: [Bool]) {
  require stream == before + flag_bits() + body + flag_bits(), has_no_mark(before)
  require body.has(false), never_has_six_ones(body)
  claim ended(stream).size == 1 and unfinished(stream) == []

  frame_is_found(stream, before, body, [])
  model.only_marks_matter(stream, 0, before.size)
}

// A frame that comes on an idle line, and is followed by ones, is all that's added to the capture.
proof fn one_more_frame(stream: [Bool], before: [Bool], gap: Int, body: [Bool], idle: [Bool]) {
  require stream == before + flag_bits() + body + flag_bits() + idle
  require is_idle_from(before, gap), every bit in idle { bit }
  require body.has(false), never_has_six_ones(body)

  spec start = before.size + 8
  claim ended(stream) == ended(before) + [Span { offset: start, wire: body, closer: :flag }]
  claim counted_so_far(stream) == counted_so_far(before)
  claim is_idle_from(stream, start + body.size + 8)

  close = start + body.size
  frame_is_found(stream, before, body, idle)
  idling.flag_ends_nothing(before, stream[before.size..], gap)
  lull_model.only_marks_matter(stream, before.size + 1, close)
  idling.ones_end_nothing(stream, close + 8, stream.size)
}
