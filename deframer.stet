// Recovers flag-delimited, bit-stuffed frames from a stream of bits.

pub module

must be proved

// The bits come from a noisy cable, so no input may crash the package.
must only panic explicitly
must terminate

import ./bits
import ./bounds { byte_slack, most_held_after_cut, most_held_with }
import ./digest { Digest }
import ./frame { Span, add_or_panic, describes, is_too_long }
import ./gauge { Gauge, look_back }
import ./lull { Lull, lull_at }
import ./lull_model { counted_before, counted_last, counted_lulls, counted_so_far }
import ./model {
  describe_all, ended, ended_before, frames, idled, needed_bits, open_frame, unfinished,
}
import ./policy { Policy }
import ./scanner { is_mark, mark_size, next_mark, partial_mark_size }
import ./stuffing { unstuffed }

// The marked call is the only way to damaged bytes. Whatever an importer can call, a frame's bytes
// are only recovered by `frame.read` or into a Digest. Both withhold damaged ones unless their
// policy accepts them, and only the marked call makes such a policy. These claims don't see into a
// constant, so test/marked_policy.sh checks that none holds one.
claim never uses stuffing.unstuff except [frame.read, Digest.continued]
claim never uses Policy.accepting except [accepting_damaged]

// However a Policy is made, only these calls can use it, and their own claims say what they allow.
claim never uses fresh except [Deframer.new, accepting_damaged]
claim never uses frame.read except [Deframer.push, Deframer.cut_short]
claim never uses Digest.first_byte except [Deframer.push, Deframer.cut_short]

pub type StrayCount = frame.StrayCount
pub type PayloadSize = frame.PayloadSize

pub type Bits = bits.Bits
pub type NotABit = bits.NotABit
pub type Report = frame.Report
pub type Ending = frame.Ending
pub type Contents = frame.Contents
pub type TooLong = frame.TooLong
pub type FirstByte = frame.FirstByte

// Returns a frame as it goes on the wire: a flag, the stuffed payload and check, and another flag.
pub fn encode(payload: [u8]) -> Bits {
  claim result.list() == frame.flag_bits() + frame.body_of(payload) + frame.flag_bits()

  frame.encode(payload)
}

// The reports of a whole capture, and the counts that a Deframer has once it has finished it.
pub data Deframed {
  reports: List<Report>,
  dropped_count: Int,
  spoiled_count: Int,
  skipped_count: Int,
  too_long_count: Int,
}

// Reports each frame of a whole capture, in order, and counts what was lost.
pub fn deframe(capture: Bits, largest_payload: PayloadSize? = none) -> Deframed {
  claim describe_all(result.reports, frames(capture.list()), false, largest_payload)
  claim result.dropped_count == result.reports.count(report => report.contents is :dropped)
  claim result.spoiled_count == result.reports.count(report => report.payload() is none)
  claim result.too_long_count == result.reports.count(report => report.contents is :too_long(_))
  claim result.skipped_count == counted_lulls(capture.list()).size

  var link = Deframer.new(largest_payload)
  var reports = link.push(capture)
  reports.append(link.finish())
  Deframed {
    reports,
    dropped_count: link.dropped_count,
    spoiled_count: link.spoiled_count,
    skipped_count: link.skipped_count,
    too_long_count: link.too_long_count,
  }
}

// Deframes a capture that arrives in chunks.
pub type Deframer {
  pub readonly accepts_damaged: Bool,
  // Its limit, if it has one. A frame with more whole bytes than this and a check is too long.
  pub readonly largest_payload: PayloadSize?,
  // How many frames it has dropped because they failed their check, in all its captures.
  pub readonly dropped_count: Int,
  // How many of its reports had no payload, for any reason, in all its captures.
  pub readonly spoiled_count: Int,
  // How many lulls had a zero in them, in all its captures. A lull lasts from seven ones up to the
  // next flag, so what arrives in one is in no report.
  pub readonly skipped_count: Int,
  // How many frames were too long, in all its captures. Each is also counted as spoiled.
  pub readonly too_long_count: Int,
  // The capture so far, which only the proofs keep. What `cut_short` gave up on counts as idle.
  pub readonly heard: ProofOnly<List<Bool>>,
  // The same, but just as it came, since giving up on a frame doesn't begin a lull.
  pub readonly captured: ProofOnly<List<Bool>>,
  policy: Policy,
  // The end of the capture, from `buffer_offset` on. It has all of the open frame, unless that's
  // too long, and any bits that could be the start of a mark.
  buffer: Bits,
  buffer_offset: Int,
  // Where the open frame starts in the buffer. That's below 0 if its first bits weren't kept.
  start: Int?,
  // If there's a limit, this keeps up with the scan.
  gauge: Gauge,
  // If the open frame's first bits weren't kept, this has it up to the gauge's end.
  digest: Digest,
  // The lull at the first bit that hasn't been scanned.
  lull: Lull,
}
  claim 0 <= @buffer_offset <= max(@heard.size - partial_mark_size, 0)
    and @buffer.list() == @heard[@buffer_offset..]
  claim is_start(@start, @buffer_offset, open_frame(@heard, @heard.size))
  claim @captured.size == @heard.size and @buffer.list() == @captured[@buffer_offset..]
  claim @lull == lull_at(@captured, max(@captured.size - partial_mark_size, 0))
  claim 0 <= @gauge.end <= max(@heard.size - partial_mark_size, 0)
  claim if @start is some(start) {
    can_be_read(start, @buffer_offset, @gauge, @digest, @largest_payload, @heard)
  }
  claim @buffer.size <= needed_bits(@heard) + byte_slack
  claim if @largest_payload is some(largest) { @buffer.size <= most_held_with(largest) }
  claim @accepts_damaged == @policy.accepts_damaged
  claim every method { @accepts_damaged == old @accepts_damaged }
  claim every method { @largest_payload == old @largest_payload }

// Returns a deframer that drops the bytes of each frame that fails its check.
pub fn Deframer.new(largest_payload: PayloadSize? = none) -> Deframer {
  claim not result.accepts_damaged and result.heard == [] and result.captured == []
  claim result.dropped_count == 0 and result.spoiled_count == 0 and result.skipped_count == 0
  claim result.largest_payload == largest_payload and result.too_long_count == 0

  fresh(Policy.dropping(), largest_payload)
}

// Returns a deframer for diagnosing a link. Where another would report `:dropped`, this one reports
// `:damaged`, with the bytes. It does the same for a first byte that would be `:withheld`.
pub restricted fn accepting_damaged(largest_payload: PayloadSize? = none) -> Deframer {
  weakens "Frames that fail their check are returned, so their bytes may not be what was sent."
  claim result.accepts_damaged and result.heard == [] and result.captured == []
  claim result.dropped_count == 0 and result.spoiled_count == 0 and result.skipped_count == 0
  claim result.largest_payload == largest_payload and result.too_long_count == 0

  fresh(Policy.accepting(), largest_payload)
}

fn fresh(policy: Policy, largest_payload: PayloadSize?) -> Deframer {
  Deframer {
    accepts_damaged: policy.accepts_damaged,
    largest_payload,
    dropped_count: 0,
    spoiled_count: 0,
    skipped_count: 0,
    too_long_count: 0,
    heard: proof_only([]),
    captured: proof_only([]),
    policy,
    buffer: Bits.new(),
    buffer_offset: 0,
    start: none,
    gauge: Gauge {},
    digest: Digest.new(),
    lull: :absent,
  }
}

// Adds the next bits of the capture, and reports each frame that ends in them.
pub fn Deframer.push(edit self, chunk: Bits) -> List<Report> {
  claim @heard == old @heard + chunk.list() and @captured == old @captured + chunk.list()
  claim ended(old @heard).is_prefix_of(ended(@heard))
  claim describe_all(
    result,
    ended(@heard)[ended(old @heard).size..],
    @accepts_damaged,
    @largest_payload,
  )
  claim @dropped_count == old @dropped_count + result.count(report => report.contents is :dropped)
  claim @spoiled_count == old @spoiled_count + result.count(report => report.payload() is none)
  claim @too_long_count
    == old @too_long_count + result.count(report => report.contents is :too_long(_))
  claim @skipped_count
    == old @skipped_count + counted_so_far(@captured).size - counted_so_far(old @captured).size
  claim @held_bits() <= (old self).held_bits() + chunk.size

  from = first_unscanned(@buffer)
  proof model.only_marks_matter(@heard, @buffer_offset + from, @heard.size)
  proof model.later_bits_change_nothing(@heard, chunk.list(), @buffer_offset + from)
  proof lull_model.only_marks_matter(@captured, @buffer_offset + from, @captured.size)
  proof lull_model.later_bits_change_nothing(
    @captured,
    chunk.list(),
    @captured.size - partial_mark_size,
  )

  @buffer.extend(chunk)
  @heard = proof_only(@heard + chunk.list())
  @captured = proof_only(@captured + chunk.list())
  if @buffer_offset == 0 and from == 0 { @lull = Lull.at_start(@buffer) }
  reports = read_frames(
    @buffer,
    @buffer_offset,
    from,
    edit @start,
    edit @lull,
    edit @skipped_count,
    @gauge,
    @digest,
    @policy,
    @largest_payload,
    @heard,
    @captured,
  )

  scanned = first_unscanned(@buffer)
  var needed = min(@start else scanned, scanned)
  if @largest_payload is some(largest) and @start is some(start) and start < scanned {
    digested = @gauge.end - @buffer_offset
    @gauge = @gauge.measured(@buffer, @buffer_offset, start, scanned, @heard)
    proof stuffing.padding_is_rare(@heard[@buffer_offset + start..@gauge.end])
    if not frame.fits(@gauge.data_size, largest) {
      spec wire = @heard[@buffer_offset + start..@gauge.end]
      @digest = @digest.continued(@buffer, start, digested, scanned, proof_only(wire))
      needed = scanned - look_back
    }
  }

  spent_bytes = needed / 8
  @buffer.drop_bytes(spent_bytes)
  @buffer_offset = add_or_panic(@buffer_offset, 8 * spent_bytes)
  if @start is some(start) { @start = start - 8 * spent_bytes }

  // With a limit, a big chunk mustn't leave a big buffer behind.
  if @largest_payload is some(largest) and chunk.size / 8 > largest { @buffer.shrink_to_fit() }

  @count_losses(reports)
  reports
}

// Gives up on the frame that's arriving, if there is one, and reports it as cut short. The capture
// goes on, so the rest of that frame is skipped, and the frames after it come as they would have.
pub fn Deframer.cut_short(edit self) -> List<Report> {
  claim @heard
    == if result.is_empty() {
      old @heard
    } else {
      idled(old @heard, old @heard.size - partial_mark_size)
    }

  claim describe_all(result, unfinished(old @heard), @accepts_damaged, @largest_payload)
  claim @dropped_count == old @dropped_count + result.count(report => report.contents is :dropped)
  claim @spoiled_count == old @spoiled_count + result.count(report => report.payload() is none)
  claim @too_long_count
    == old @too_long_count + result.count(report => report.contents is :too_long(_))
  claim @skipped_count == old @skipped_count and @captured == old @captured
  claim @held_bits() <= most_held_after_cut

  proof model.long_frames_are_unfinished(@heard)
  start = @start else return []
  if start >= 0 and is_idle_if_cut(@buffer, start) { return [] }
  reports: List<Report> = [
    read_frame(
      @buffer, @buffer_offset, start, @buffer.size, :cut, @gauge, @digest, @policy,
      @largest_payload, @heard,
    ),
  ]

  // The last bits are kept, since they could be the start of the next frame's flag.
  spent = first_unscanned(@buffer)
  @buffer = @buffer.slice(spent, @buffer.size)
  (@buffer_offset, @start) = (add_or_panic(@buffer_offset, spent), none)
  @heard = proof_only(idled(@heard, @heard.size - partial_mark_size))
  proof model.only_marks_matter(@heard, 0, @heard.size)

  @count_losses(reports)
  reports
}

// Ends the capture, and reports the frame that this cuts short, if there is one. The next `push`
// begins a new capture, whose offsets start at 0.
pub fn Deframer.finish(edit self) -> List<Report> {
  claim @heard == [] and @captured == [] and @held_bits() == 0
  claim describe_all(result, unfinished(old @heard), @accepts_damaged, @largest_payload)
  claim @dropped_count == old @dropped_count + result.count(report => report.contents is :dropped)
  claim @spoiled_count == old @spoiled_count + result.count(report => report.payload() is none)
  claim @too_long_count
    == old @too_long_count + result.count(report => report.contents is :too_long(_))
  claim @skipped_count == old @skipped_count + counted_last(old @captured).size

  reports = @cut_short()
  if @lull.counts_at_end(@buffer, first_unscanned(@buffer), @captured) {
    @skipped_count = add_or_panic(@skipped_count, 1)
  }

  (@buffer, @buffer_offset, @start, @gauge, @lull) = (Bits.new(), 0, none, Gauge {}, :absent)
  @digest = Digest.new()
  @heard = proof_only([])
  @captured = proof_only([])
  reports
}

// Returns whether `cut_short` would now report a frame as too long. It looks at no more than twelve
// bits, so it can be asked after every push.
pub fn Deframer.is_overflowing(self) -> Bool {
  claim result == unfinished(@heard).any(span => is_too_long(span, @largest_payload))

  proof model.long_frames_are_unfinished(@heard)
  largest = @largest_payload else return false
  start = @start else return false
  not frame.fits(
    @gauge.measured(@buffer, @buffer_offset, start, @buffer.size, @heard).data_size,
    largest,
  )
}

// Returns how many bits it's holding. With no limit, that grows for as long as a frame stays open,
// as it does on a line that's stuck at zero.
pub fn Deframer.held_bits(self) -> Size {
  // It counts all that's in the buffer.
  claim @buffer.bytes.size == (result + 7) / 8

  // That's only the bits that are still needed, and the rest of the byte that they start in.
  claim result <= needed_bits(@heard) + byte_slack

  // It has all of those, unless the open frame is too long.
  claim needed_bits(@heard) <= result
    or unfinished(@heard).any(span => is_too_long(span, @largest_payload))
  claim if @largest_payload is some(largest) { result <= most_held_with(largest) }

  proof model.long_frames_are_unfinished(@heard)
  proof if @start is some(start) and start < 0 {
    stuffing.padding_adds_up(@heard[@buffer_offset + start..], @gauge.end - @buffer_offset - start)
  }

  @buffer.size
}

fn Deframer.count_losses(edit self, reports: [Report]) {
  // Most pushes lose nothing, and one pass shows that.
  spoiled = reports.count(report => report.payload() is none)
  if spoiled == 0 { return }

  @dropped_count =
    add_or_panic(@dropped_count, reports.count(report => report.contents is :dropped))
  @spoiled_count = add_or_panic(@spoiled_count, spoiled)
  @too_long_count =
    add_or_panic(@too_long_count, reports.count(report => report.contents is :too_long(_)))
}

// A mark that starts here or later hasn't all arrived yet.
fn first_unscanned(buffer: Bits) -> Size { max(buffer.size - partial_mark_size, 0) }

// Whether there's no frame to report if the caller gives up now, because the bits since the flag
// could be idle ones and the start of the next. No mark starts in them, so that's whenever they
// have no more than one zero.
fn is_idle_if_cut(buffer: Bits, start: Size) -> Bool {
  claim result == every i in start..buffer.size {
    buffer.list()[i] or every later in i + 1..buffer.size { buffer.list()[later] }
  }

  zero = buffer.last_zero(start, buffer.size) else return true
  buffer.last_zero(start, zero) is none
}

// Whether there's no frame for a mark to end at `end`, because the bits since the flag are only a
// few idle ones. Six would have made another mark.
inline fn is_idle_up_to_mark(buffer: Bits, start: Int, end: Size) -> Bool {
  require end <= buffer.size

  0 <= start and end - start <= 5 and buffer.last_zero(start, end) is none
}

// Reports the frames that are ended by the buffer's marks from `from` on, and moves `start` to the
// frame that's open after them. It also moves `lull` on, and counts the lulls that those marks end.
fn read_frames(
  buffer: Bits,
  offset: Int,
  from: Size,
  edit start: Int?,
  edit lull: Lull,
  edit skipped_count: Int,
  gauge: Gauge,
  digest: Digest,
  policy: Policy,
  limit: PayloadSize?,
  heard: ProofOnly<List<Bool>>,
  captured: ProofOnly<List<Bool>>,
) -> List<Report> {
  require from <= first_unscanned(buffer)
  proved require 0 <= offset <= heard.size and buffer.list() == heard[offset..]
  proved require is_start(start, offset, open_frame(heard, offset + from))
  proved require 0 <= gauge.end <= offset + from
  proved require if start is some(first) { can_be_read(first, offset, gauge, digest, limit, heard) }
  proved require captured.size == heard.size and buffer.list() == captured[offset..]
  proved require lull == lull_at(captured, offset + from)
  spec earlier = ended_before(heard, offset + from)
  spec skipped_earlier = old skipped_count - counted_before(captured, offset + from).size
  claim is_start(start, offset, open_frame(heard, heard.size))
  claim if start is some(first) { can_be_read(first, offset, gauge, digest, limit, heard) }
  claim earlier.is_prefix_of(ended(heard))
    and describe_all(result, ended(heard)[earlier.size..], policy.accepts_damaged, limit)
  claim lull == lull_at(captured, offset + first_unscanned(buffer))
  claim skipped_count == skipped_earlier + counted_so_far(captured).size

  var reports = List<Report>(), at = from
  spec var found: List<Span> = []
  while next_mark(buffer, at) is some(mark) {
    invariant at <= first_unscanned(buffer)
      and is_start(start, offset, open_frame(heard, offset + at))
    invariant from <= at
      and if start is some(first) { can_be_read(first, offset, gauge, digest, limit, heard) }
    invariant ended_before(heard, offset + at) == earlier + found
      and describe_all(reports, found, policy.accepts_damaged, limit)
    invariant lull == lull_at(captured, offset + at)
    invariant skipped_count == skipped_earlier + counted_before(captured, offset + at).size
    decreases buffer.size - at

    proof model.only_marks_matter(heard, offset + at, offset + mark)
    proof lull_model.only_marks_matter(captured, offset + at, offset + mark)
    spec found = found + model.ended_by(heard, offset + mark)

    is_abort = buffer.at(mark + mark_size - 1)  // Its last bit says which it is.
    end = if is_abort { mark + 1 } else { mark }
    if start is some(first) and first < end and not is_idle_up_to_mark(buffer, first, end) {
      closer: frame.Closer = if is_abort { :abort } else { :flag }
      reports.push(
        read_frame(buffer, offset, first, end, closer, gauge, digest, policy, limit, heard)
      )
    }

    lull = lull.after_bits(buffer, at, mark, captured)
    if lull is :has_zero and not is_abort { skipped_count = add_or_panic(skipped_count, 1) }
    lull = if is_abort { lull.after_abort() } else { :absent }

    start = if is_abort { none } else { mark + mark_size }
    at = mark + 1
  }

  proof model.only_marks_matter(heard, offset + at, heard.size)
  proof lull_model.only_marks_matter(captured, offset + at, captured.size)
  lull = lull.after_bits(buffer, at, first_unscanned(buffer), captured)
  reports
}

// Reports the frame from `start` up to `end`, in a buffer that begins at `offset` in the capture.
// One that's too long needn't all be there.
inline fn read_frame(
  buffer: Bits,
  offset: Int,
  start: Int,
  end: Size,
  closer: frame.Closer,
  gauge: Gauge,
  digest: Digest,
  policy: Policy,
  limit: PayloadSize?,
  heard: ProofOnly<List<Bool>>,
) -> Report {
  require start <= end <= buffer.size
  proved require 0 <= offset <= heard.size and buffer.list() == heard[offset..]
  proved require can_be_read(start, offset, gauge, digest, limit, heard)
    and gauge.end <= offset + end
  spec span = Span { offset: offset + start, wire: heard[offset + start..offset + end], closer }
  claim describes(result, span, policy.accepts_damaged, limit)

  // A frame that was too long can't have become shorter.
  proof if start < 0 {
    stuffing.padding_adds_up(span.wire, gauge.end - span.offset)
    prove span.wire[..gauge.end - span.offset] == heard[span.offset..gauge.end]
  }

  frame_offset = add_or_panic(offset, start)
  if limit is some(largest) {
    whole = gauge.measured(buffer, offset, start, end, heard)
    if not frame.fits(whole.data_size, largest) {
      last = digest.continued(buffer, start, gauge.end - offset, end, proof_only(span.wire))
      first_byte = last.first_byte(policy, proof_only(unstuffed(span.wire)))
      return frame.too_long(frame_offset, whole.end, whole.data_size, first_byte, closer)
    }
  }

  frame.read(buffer, start, end, frame_offset, closer, policy)
}

// Whether enough is known to report the frame that starts at `start` in the buffer. Either it's all
// there, or the gauge has found it too long, and it and the digest can go on with it.
spec fn can_be_read(
  start: Int,
  offset: Int,
  gauge: Gauge,
  digest: Digest,
  limit: Int?,
  heard: [Bool],
) -> Bool {
  gauge.is_right(heard, offset + start)
    and (start >= 0
      or limit is some(largest)
        and gauge.data_size / 8 > largest + 2
        and offset + look_back <= gauge.end
        and digest.is_of(unstuffed(heard[offset + start..gauge.end])))
}

// Whether a place in a buffer that begins at `offset` is the same as a place in the capture.
spec fn is_start(in_buffer: Int?, offset: Int, in_capture: Int?) -> Bool {
  if in_buffer is some(start) { in_capture == offset + start } else { in_capture is none }
}
