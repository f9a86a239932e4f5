// Recovers flag-delimited, bit-stuffed frames from a stream of bits.

pub module

must be proved

// The bits come from a noisy cable, so no input may crash the package.
must only panic explicitly
must terminate

import ./bits
import ./bounds { byte_slack, most_held_after_cut, most_held_with }
import ./digest { Digest }
import ./frame { Span, add_or_panic, describes, is_too_long }
import ./gauge { Gauge, look_back }
import ./lull { Lull, lull_at }
import ./lull_model { counted_before, counted_last, counted_lulls, counted_so_far }
import ./model {
  describe_all, ended, ended_before, frames, idled, needed_bits, open_frame, unfinished,
}
import ./policy { Policy }
import ./scanner { is_mark, mark_size, next_mark, partial_mark_size }
import ./stuffing { unstuffed }
import ./window { Window }

// The marked call is the only way to damaged bytes. Whatever an importer can call, a frame's bytes
// are only recovered by `frame.read` or into a Digest. Both withhold damaged ones unless their
// policy accepts them, and only the marked call makes such a policy. These claims don't see into a
// constant, so test/marked_policy.sh checks that none holds one.
claim never uses stuffing.unstuff except [frame.read, Digest.continued]
claim never uses Policy.accepting except [accepting_damaged]

// However a Policy is made, only these calls can use it, and their own claims say what they allow.
claim never uses fresh except [Deframer.new, accepting_damaged]
claim never uses frame.read except [Deframer.push, Deframer.cut_short]
claim never uses Digest.first_byte except [Deframer.push, Deframer.cut_short]

pub type StrayCount = frame.StrayCount
pub type PayloadSize = frame.PayloadSize

pub type Bits = bits.Bits
pub type NotABit = bits.NotABit
pub type Report = frame.Report
pub type Ending = frame.Ending
pub type Contents = frame.Contents
pub type TooLong = frame.TooLong
pub type FirstByte = frame.FirstByte

// Returns a frame as it goes on the wire: a flag, the stuffed payload and check, and another flag.
pub fn encode(payload: [u8]) -> Bits {
  claim result.list() == frame.flag_bits() + frame.body_of(payload) + frame.flag_bits()

  frame.encode(payload)
}

// The reports of a whole capture, and the counts that a Deframer has once it has finished it.
pub data Deframed {
  reports: List<Report>,
  dropped_count: Int,
  spoiled_count: Int,
  skipped_count: Int,
  too_long_count: Int,
}

// Reports each frame of a whole capture, in order, and counts what was lost.
pub fn deframe(capture: Bits, largest_payload: PayloadSize? = none) -> Deframed {
  claim describe_all(result.reports, frames(capture.list()), false, largest_payload)
  claim result.dropped_count == result.reports.count(report => report.contents is :dropped)
  claim result.spoiled_count == result.reports.count(report => report.payload() is none)
  claim result.too_long_count == result.reports.count(report => report.contents is :too_long(_))
  claim result.skipped_count == counted_lulls(capture.list()).size

  var link = Deframer.new(largest_payload)
  var reports = link.push(capture)
  reports.append(link.finish())
  Deframed {
    reports,
    dropped_count: link.dropped_count,
    spoiled_count: link.spoiled_count,
    skipped_count: link.skipped_count,
    too_long_count: link.too_long_count,
  }
}

// Deframes a capture that arrives in chunks.
pub type Deframer {
  pub readonly accepts_damaged: Bool,
  // Its limit, if it has one. A frame with more whole bytes than this and a check is too long.
  pub readonly largest_payload: PayloadSize?,
  // How many frames it has dropped because they failed their check, in all its captures.
  pub readonly dropped_count: Int,
  // How many of its reports had no payload, for any reason, in all its captures.
  pub readonly spoiled_count: Int,
  // How many lulls had a zero in them, in all its captures. A lull lasts from seven ones up to the
  // next flag, so what arrives in one is in no report.
  pub readonly skipped_count: Int,
  // How many frames were too long, in all its captures. Each is also counted as spoiled.
  pub readonly too_long_count: Int,
  // These two are copies of `window.blanked` and `window.captured`, under the names that importers'
  // claims use. Only the proofs keep them.
  pub readonly heard: ProofOnly<List<Bool>>,
  pub readonly captured: ProofOnly<List<Bool>>,
  policy: Policy,
  // It has all of the open frame, unless that's too long.
  internal readonly window: Window,
  // Where the open frame starts in the buffer. That's below 0 if its first bits weren't kept.
  start: Int?,
  // If there's a limit, this keeps up with the scan.
  gauge: Gauge,
  // If the open frame's first bits weren't kept, this has it up to the gauge's end.
  digest: Digest,
  // The lull at the first bit that hasn't been scanned.
  lull: Lull,
}
  claim @heard == @window.blanked and @captured == @window.captured
  claim is_start(@start, @window.offset, open_frame(@window.blanked, @window.blanked.size))
  claim @lull == lull_at(@window.captured, max(@window.captured.size - partial_mark_size, 0))
  claim 0 <= @gauge.end <= max(@window.blanked.size - partial_mark_size, 0)
  claim if @start is some(start) {
    can_be_read(start, @window.offset, @gauge, @digest, @largest_payload, @window.blanked)
  }
  claim @window.bits.size <= needed_bits(@window.blanked) + byte_slack
  claim if @largest_payload is some(largest) { @window.bits.size <= most_held_with(largest) }
  claim @accepts_damaged == @policy.accepts_damaged
  claim every method { @accepts_damaged == old @accepts_damaged }
  claim every method { @largest_payload == old @largest_payload }

// Returns a deframer that drops the bytes of each frame that fails its check.
pub fn Deframer.new(largest_payload: PayloadSize? = none) -> Deframer {
  claim not result.accepts_damaged and result.window.blanked == [] and result.window.captured == []
  claim result.dropped_count == 0 and result.spoiled_count == 0 and result.skipped_count == 0
  claim result.largest_payload == largest_payload and result.too_long_count == 0

  fresh(Policy.dropping(), largest_payload)
}

// Returns a deframer for diagnosing a link. Where another would report `:dropped`, this one reports
// `:damaged`, with the bytes. It does the same for a first byte that would be `:withheld`.
pub restricted fn accepting_damaged(largest_payload: PayloadSize? = none) -> Deframer {
  weakens "Frames that fail their check are returned, so their bytes may not be what was sent."
  claim result.accepts_damaged and result.window.blanked == [] and result.window.captured == []
  claim result.dropped_count == 0 and result.spoiled_count == 0 and result.skipped_count == 0
  claim result.largest_payload == largest_payload and result.too_long_count == 0

  fresh(Policy.accepting(), largest_payload)
}

fn fresh(policy: Policy, largest_payload: PayloadSize?) -> Deframer {
  Deframer {
    accepts_damaged: policy.accepts_damaged,
    largest_payload,
    dropped_count: 0,
    spoiled_count: 0,
    skipped_count: 0,
    too_long_count: 0,
    heard: proof_only([]),
    captured: proof_only([]),
    policy,
    window: Window.new(),
    start: none,
    gauge: Gauge {},
    digest: Digest.new(),
    lull: :absent,
  }
}

// Adds the next bits of the capture, and reports each frame that ends in them.
pub fn Deframer.push(edit self, chunk: Bits) -> List<Report> {
  claim @window.blanked == old @window.blanked + chunk.list()
    and @window.captured == old @window.captured + chunk.list()
  claim ended(old @window.blanked).is_prefix_of(ended(@window.blanked))
  claim describe_all(
    result,
    ended(@window.blanked)[ended(old @window.blanked).size..],
    @accepts_damaged,
    @largest_payload,
  )
  claim @dropped_count == old @dropped_count + result.count(report => report.contents is :dropped)
  claim @spoiled_count == old @spoiled_count + result.count(report => report.payload() is none)
  claim @too_long_count
    == old @too_long_count + result.count(report => report.contents is :too_long(_))
  claim @skipped_count
    == old @skipped_count
      + counted_so_far(@window.captured).size
      - counted_so_far(old @window.captured).size
  claim @held_bits() <= (old self).held_bits() + chunk.size

  from = @window.first_unscanned()
  proof model.only_marks_matter(@window.blanked, @window.offset + from, @window.blanked.size)
  proof model.later_bits_change_nothing(@window.blanked, chunk.list(), @window.offset + from)
  proof lull_model.only_marks_matter(@window.captured, @window.offset + from, @window.captured.size)
  proof lull_model.later_bits_change_nothing(
    @window.captured,
    chunk.list(),
    @window.captured.size - partial_mark_size,
  )

  @window.extend(chunk)
  (@heard, @captured) = (@window.blanked, @window.captured)
  if @window.offset == 0 and from == 0 { @lull = Lull.at_start(@window) }
  reports = read_frames(
    @window,
    from,
    edit @start,
    edit @lull,
    edit @skipped_count,
    @gauge,
    @digest,
    @policy,
    @largest_payload,
  )

  scanned = @window.first_unscanned()
  var needed = min(@start else scanned, scanned)
  if @largest_payload is some(largest) and @start is some(start) and start < scanned {
    digested = @gauge.end - @window.offset
    @gauge = @gauge.measured(@window, start, scanned)
    proof stuffing.padding_is_rare(@window.blanked[@window.offset + start..@gauge.end])
    if not frame.fits(@gauge.data_size, largest) {
      spec wire = @window.blanked[@window.offset + start..@gauge.end]
      @digest = @digest.continued(@window.bits, start, digested, scanned, proof_only(wire))
      needed = scanned - look_back
    }
  }

  @window.drop_before(needed)
  if @start is some(start) { @start = start - 8 * (needed / 8) }

  // With a limit, a big chunk mustn't leave a big buffer behind.
  if @largest_payload is some(largest) and chunk.size / 8 > largest { @window.shrink_to_fit() }

  @count_losses(reports)
  reports
}

// Gives up on the frame that's arriving, if there is one, and reports it as cut short. The capture
// goes on, so the rest of that frame is skipped, and the frames after it come as they would have.
pub fn Deframer.cut_short(edit self) -> List<Report> {
  claim @window.blanked
    == if result.is_empty() {
      old @window.blanked
    } else {
      idled(old @window.blanked, old @window.blanked.size - partial_mark_size)
    }

  claim describe_all(result, unfinished(old @window.blanked), @accepts_damaged, @largest_payload)
  claim @dropped_count == old @dropped_count + result.count(report => report.contents is :dropped)
  claim @spoiled_count == old @spoiled_count + result.count(report => report.payload() is none)
  claim @too_long_count
    == old @too_long_count + result.count(report => report.contents is :too_long(_))
  claim @skipped_count == old @skipped_count and @window.captured == old @window.captured
  claim @held_bits() <= most_held_after_cut

  proof model.long_frames_are_unfinished(@window.blanked)
  start = @start else return []
  if start >= 0 and is_idle_if_cut(@window.bits, start) { return [] }
  reports: List<Report> = [
    read_frame(@window, start, @window.bits.size, :cut, @gauge, @digest, @policy, @largest_payload),
  ]

  @window.cut()
  (@start, @heard) = (none, @window.blanked)
  proof model.only_marks_matter(@window.blanked, 0, @window.blanked.size)

  @count_losses(reports)
  reports
}

// Ends the capture, and reports the frame that this cuts short, if there is one. The next `push`
// begins a new capture, whose offsets start at 0.
pub fn Deframer.finish(edit self) -> List<Report> {
  claim @window.blanked == [] and @window.captured == [] and @held_bits() == 0
  claim describe_all(result, unfinished(old @window.blanked), @accepts_damaged, @largest_payload)
  claim @dropped_count == old @dropped_count + result.count(report => report.contents is :dropped)
  claim @spoiled_count == old @spoiled_count + result.count(report => report.payload() is none)
  claim @too_long_count
    == old @too_long_count + result.count(report => report.contents is :too_long(_))
  claim @skipped_count == old @skipped_count + counted_last(old @window.captured).size

  reports = @cut_short()
  if @lull.counts_at_end(@window) { @skipped_count = add_or_panic(@skipped_count, 1) }

  (@window, @start, @gauge, @digest, @lull) = (Window.new(), none, Gauge {}, Digest.new(), :absent)
  (@heard, @captured) = (@window.blanked, @window.captured)
  reports
}

// Returns whether `cut_short` would now report a frame as too long. It looks at no more than twelve
// bits, so it can be asked after every push.
pub fn Deframer.is_overflowing(self) -> Bool {
  claim result == unfinished(@window.blanked).any(span => is_too_long(span, @largest_payload))

  proof model.long_frames_are_unfinished(@window.blanked)
  largest = @largest_payload else return false
  start = @start else return false
  not frame.fits(@gauge.measured(@window, start, @window.bits.size).data_size, largest)
}

// Returns how many bits it's holding. With no limit, that grows for as long as a frame stays open,
// as it does on a line that's stuck at zero.
pub fn Deframer.held_bits(self) -> Size {
  // It counts all that's in the buffer.
  claim @window.bits.bytes.size == (result + 7) / 8

  // That's only the bits that are still needed, and the rest of the byte that they start in.
  claim result <= needed_bits(@window.blanked) + byte_slack

  // It has all of those, unless the open frame is too long.
  claim needed_bits(@window.blanked) <= result
    or unfinished(@window.blanked).any(span => is_too_long(span, @largest_payload))
  claim if @largest_payload is some(largest) { result <= most_held_with(largest) }

  proof model.long_frames_are_unfinished(@window.blanked)
  proof if @start is some(start) and start < 0 {
    stuffing.padding_adds_up(
      @window.blanked[@window.offset + start..],
      @gauge.end - @window.offset - start,
    )
  }

  @window.bits.size
}

fn Deframer.count_losses(edit self, reports: [Report]) {
  // Most pushes lose nothing, and one pass shows that.
  spoiled = reports.count(report => report.payload() is none)
  if spoiled == 0 { return }

  @dropped_count =
    add_or_panic(@dropped_count, reports.count(report => report.contents is :dropped))
  @spoiled_count = add_or_panic(@spoiled_count, spoiled)
  @too_long_count =
    add_or_panic(@too_long_count, reports.count(report => report.contents is :too_long(_)))
}

// Whether there's no frame to report if the caller gives up now, because the bits since the flag
// could be idle ones and the start of the next. No mark starts in them, so that's whenever they
// have no more than one zero.
fn is_idle_if_cut(buffer: Bits, start: Size) -> Bool {
  claim result == every i in start..buffer.size {
    buffer.list()[i] or every later in i + 1..buffer.size { buffer.list()[later] }
  }

  zero = buffer.last_zero(start, buffer.size) else return true
  buffer.last_zero(start, zero) is none
}

// Whether there's no frame for a mark to end at `end`, because the bits since the flag are only a
// few idle ones. Six would have made another mark.
inline fn is_idle_up_to_mark(buffer: Bits, start: Int, end: Size) -> Bool {
  require end <= buffer.size

  0 <= start and end - start <= 5 and buffer.last_zero(start, end) is none
}

// Reports the frames that are ended by the window's marks from `from` on, and moves `start` to the
// frame that's open after them. It also moves `lull` on, and counts the lulls that those marks end.
fn read_frames(
  window: Window,
  from: Size,
  edit start: Int?,
  edit lull: Lull,
  edit skipped_count: Int,
  gauge: Gauge,
  digest: Digest,
  policy: Policy,
  limit: PayloadSize?,
) -> List<Report> {
  require from <= window.first_unscanned()
  proved require is_start(start, window.offset, open_frame(window.blanked, window.offset + from))
  proved require 0 <= gauge.end <= window.offset + from
  proved require if start is some(first) {
    can_be_read(first, window.offset, gauge, digest, limit, window.blanked)
  }

  proved require lull == lull_at(window.captured, window.offset + from)
  spec earlier = ended_before(window.blanked, window.offset + from)
  spec skipped_earlier =
    old skipped_count - counted_before(window.captured, window.offset + from).size
  claim is_start(start, window.offset, open_frame(window.blanked, window.blanked.size))
  claim if start is some(first) {
    can_be_read(first, window.offset, gauge, digest, limit, window.blanked)
  }

  claim earlier.is_prefix_of(ended(window.blanked))
    and describe_all(result, ended(window.blanked)[earlier.size..], policy.accepts_damaged, limit)
  claim lull == lull_at(window.captured, window.offset + window.first_unscanned())
  claim skipped_count == skipped_earlier + counted_so_far(window.captured).size

  var reports = List<Report>(), at = from
  spec var found: List<Span> = []
  while next_mark(window.bits, at) is some(mark) {
    invariant at <= window.first_unscanned()
      and is_start(start, window.offset, open_frame(window.blanked, window.offset + at))
    invariant from <= at
      and if start is some(first) {
        can_be_read(first, window.offset, gauge, digest, limit, window.blanked)
      }

    invariant ended_before(window.blanked, window.offset + at) == earlier + found
      and describe_all(reports, found, policy.accepts_damaged, limit)
    invariant lull == lull_at(window.captured, window.offset + at)
    invariant skipped_count
      == skipped_earlier + counted_before(window.captured, window.offset + at).size
    decreases window.bits.size - at

    proof model.only_marks_matter(window.blanked, window.offset + at, window.offset + mark)
    proof lull_model.only_marks_matter(window.captured, window.offset + at, window.offset + mark)
    spec found = found + model.ended_by(window.blanked, window.offset + mark)

    is_abort = window.bits.at(mark + mark_size - 1)  // Its last bit says which it is.
    end = if is_abort { mark + 1 } else { mark }
    if start is some(first) and first < end and not is_idle_up_to_mark(window.bits, first, end) {
      closer: frame.Closer = if is_abort { :abort } else { :flag }
      reports.push(read_frame(window, first, end, closer, gauge, digest, policy, limit))
    }

    lull = lull.after_bits(window, at, mark)
    if lull is :has_zero and not is_abort { skipped_count = add_or_panic(skipped_count, 1) }
    lull = if is_abort { lull.after_abort() } else { :absent }

    start = if is_abort { none } else { mark + mark_size }
    at = mark + 1
  }

  proof model.only_marks_matter(window.blanked, window.offset + at, window.blanked.size)
  proof lull_model.only_marks_matter(window.captured, window.offset + at, window.captured.size)
  lull = lull.after_bits(window, at, window.first_unscanned())
  reports
}

// Reports the frame from `start` up to `end` in the window.
// One that's too long needn't all be there.
inline fn read_frame(
  window: Window,
  start: Int,
  end: Size,
  closer: frame.Closer,
  gauge: Gauge,
  digest: Digest,
  policy: Policy,
  limit: PayloadSize?,
) -> Report {
  require start <= end <= window.bits.size
  proved require can_be_read(start, window.offset, gauge, digest, limit, window.blanked)
    and gauge.end <= window.offset + end
  spec span = Span {
    offset: window.offset + start,
    wire: window.blanked[window.offset + start..window.offset + end],
    closer,
  }

  claim describes(result, span, policy.accepts_damaged, limit)

  // A frame that was too long can't have become shorter.
  proof if start < 0 {
    stuffing.padding_adds_up(span.wire, gauge.end - span.offset)
    prove span.wire[..gauge.end - span.offset] == window.blanked[span.offset..gauge.end]
  }

  frame_offset = window.offset + start
  if limit is some(largest) {
    whole = gauge.measured(window, start, end)
    if not frame.fits(whole.data_size, largest) {
      last =
        digest.continued(window.bits, start, gauge.end - window.offset, end, proof_only(span.wire))
      first_byte = last.first_byte(policy, proof_only(unstuffed(span.wire)))
      return frame.too_long(frame_offset, whole.end, whole.data_size, first_byte, closer)
    }
  }

  frame.read(window.bits, start, end, frame_offset, closer, policy)
}

// Whether enough is known to report the frame that starts at `start` in the buffer. Either it's all
// there, or the gauge has found it too long, and it and the digest can go on with it.
spec fn can_be_read(
  start: Int,
  offset: Int,
  gauge: Gauge,
  digest: Digest,
  limit: Int?,
  stream: [Bool],
) -> Bool {
  gauge.is_right(stream, offset + start)
    and (start >= 0
      or limit is some(largest)
        and gauge.data_size / 8 > largest + 2
        and offset + look_back <= gauge.end
        and digest.is_of(unstuffed(stream[offset + start..gauge.end])))
}

// Whether a place in a buffer that begins at `offset` is the same as a place in the capture.
spec fn is_start(in_buffer: Int?, offset: Int, in_capture: Int?) -> Bool {
  if in_buffer is some(start) { in_capture == offset + start } else { in_capture is none }
}
