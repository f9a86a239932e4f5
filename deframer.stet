// Recovers flag-delimited, bit-stuffed frames from a stream of bits.

pub module

must be proved

// The bits come from a noisy cable, so no input may crash the package.
must only panic explicitly
must terminate

import ./bits
import ./bounds { byte_slack, most_held_after_cut, most_held_with }
import ./count_model { Counts, no_counts }
import ./digest { Digest }
import ./frame { Span, add_or_panic, is_too_long }
import ./lull { Lull, lull_at }
import ./lull_model { counted_before, counted_last, counted_lulls, counted_so_far }
import ./model { describe_all, ended, ended_before, frames, idled, needed_bits, unfinished }
import ./open_frame { OpenFrame, is_open_at }
import ./policy { Policy }
import ./scanner { is_mark, mark_size, next_mark, partial_mark_size }
import ./stuffing
import ./window { Window }

// The marked call is the only way to damaged bytes. Whatever an importer can call, a frame's bytes
// are only recovered by `frame.read` or into a Digest. Both withhold damaged ones unless their
// policy accepts them, and only the marked call makes such a policy. These claims don't see into a
// constant, so test/marked_policy.sh checks that none holds one.
claim never uses stuffing.unstuff except [frame.read, Digest.of, Digest.continued]
claim never uses Policy.accepting except [accepting_damaged]

// However a Policy is made, only these calls can use it, and their own claims say what they allow.
claim never uses fresh except [Deframer.new, accepting_damaged]
claim never uses frame.read except [Deframer.push, Deframer.cut_short]
claim never uses Digest.first_byte except [Deframer.push, Deframer.cut_short]

pub type StrayCount = frame.StrayCount
pub type PayloadSize = frame.PayloadSize

pub type Bits = bits.Bits
pub type NotABit = bits.NotABit
pub type Report = frame.Report
pub type Ending = frame.Ending
pub type Contents = frame.Contents
pub type TooLong = frame.TooLong
pub type FirstByte = frame.FirstByte

// Returns a frame as it goes on the wire: a flag, the stuffed payload and check, and another flag.
pub fn encode(payload: [u8]) -> Bits {
  claim result.list() == frame.flag_bits() + frame.body_of(payload) + frame.flag_bits()

  frame.encode(payload)
}

// The reports of a whole capture, and the counts that a Deframer has once it has finished it.
pub data Deframed {
  reports: List<Report>,
  dropped_count: Int,
  spoiled_count: Int,
  skipped_count: Int,
  too_long_count: Int,
}

internal spec fn Deframed.counts(self) -> Counts {
  Counts {
    dropped: @dropped_count,
    spoiled: @spoiled_count,
    skipped: @skipped_count,
    too_long: @too_long_count,
  }
}

// Reports each frame of a whole capture, in order, and counts what was lost.
pub fn deframe(capture: Bits, largest_payload: PayloadSize? = none) -> Deframed {
  claim describe_all(result.reports, frames(capture.list()), false, largest_payload)
  claim result.counts() == no_counts().plus(result.reports, counted_lulls(capture.list()).size)

  var link = Deframer.new(largest_payload)
  var reports = link.push(capture)
  reports.append(link.finish())
  Deframed {
    reports,
    dropped_count: link.dropped_count,
    spoiled_count: link.spoiled_count,
    skipped_count: link.skipped_count,
    too_long_count: link.too_long_count,
  }
}

// Deframes a capture that arrives in chunks.
pub type Deframer {
  pub readonly accepts_damaged: Bool,
  // Its limit, if it has one. A frame with more whole bytes than this and a check is too long.
  pub readonly largest_payload: PayloadSize?,
  // How many frames it has dropped because they failed their check, in all its captures.
  pub readonly dropped_count: Int,
  // How many of its reports had no payload, for any reason, in all its captures.
  pub readonly spoiled_count: Int,
  // How many lulls had a zero in them, in all its captures. A lull lasts from seven ones up to the
  // next flag, so what arrives in one is in no report.
  pub readonly skipped_count: Int,
  // How many frames were too long, in all its captures. Each is also counted as spoiled.
  pub readonly too_long_count: Int,
  // These two are copies of `window.blanked` and `window.captured`, under the names that importers'
  // claims use. Only the proofs keep them.
  pub readonly heard: ProofOnly<List<Bool>>,
  pub readonly captured: ProofOnly<List<Bool>>,
  policy: Policy,
  // It has all of the open frame, unless that's too long.
  internal readonly window: Window,
  // The frame and the lull that are open at the first bit that hasn't been scanned.
  open: OpenFrame?,
  lull: Lull,
}
  claim @heard == @window.blanked and @captured == @window.captured
  claim is_open_at(@open, @window, @window.scan_end(), @largest_payload)
  claim @lull == lull_at(@window.captured, @window.scan_end())
  claim @window.bits.size <= needed_bits(@window.blanked) + byte_slack
  claim if @largest_payload is some(largest) { @window.bits.size <= most_held_with(largest) }
  claim @accepts_damaged == @policy.accepts_damaged
  claim every method { @accepts_damaged == old @accepts_damaged }
  claim every method { @largest_payload == old @largest_payload }

internal spec fn Deframer.counts(self) -> Counts {
  Counts {
    dropped: @dropped_count,
    spoiled: @spoiled_count,
    skipped: @skipped_count,
    too_long: @too_long_count,
  }
}

// Returns a deframer that drops the bytes of each frame that fails its check.
pub fn Deframer.new(largest_payload: PayloadSize? = none) -> Deframer {
  claim not result.accepts_damaged and result.window.blanked == [] and result.window.captured == []
  claim result.largest_payload == largest_payload and result.counts() == no_counts()

  fresh(Policy.dropping(), largest_payload)
}

// Returns a deframer for diagnosing a link. Where another would report `:dropped`, this one reports
// `:damaged`, with the bytes. It does the same for a first byte that would be `:withheld`.
pub restricted fn accepting_damaged(largest_payload: PayloadSize? = none) -> Deframer {
  weakens "Frames that fail their check are returned, so their bytes may not be what was sent."
  claim result.accepts_damaged and result.window.blanked == [] and result.window.captured == []
  claim result.largest_payload == largest_payload and result.counts() == no_counts()

  fresh(Policy.accepting(), largest_payload)
}

fn fresh(policy: Policy, largest_payload: PayloadSize?) -> Deframer {
  Deframer {
    accepts_damaged: policy.accepts_damaged,
    largest_payload,
    dropped_count: 0,
    spoiled_count: 0,
    skipped_count: 0,
    too_long_count: 0,
    heard: proof_only([]),
    captured: proof_only([]),
    policy,
    window: Window.new(),
    open: none,
    lull: :absent,
  }
}

// Adds the next bits of the capture, and reports each frame that ends in them.
pub fn Deframer.push(edit self, chunk: Bits) -> List<Report> {
  claim @window.blanked == old @window.blanked + chunk.list()
    and @window.captured == old @window.captured + chunk.list()
  claim ended(old @window.blanked).is_prefix_of(ended(@window.blanked))
  claim describe_all(
    result,
    ended(@window.blanked)[ended(old @window.blanked).size..],
    @accepts_damaged,
    @largest_payload,
  )
  claim @counts() == (old self).counts()
    .plus(result, counted_so_far(@window.captured).size - counted_so_far(old @window.captured).size)
  claim @held_bits() <= (old self).held_bits() + chunk.size

  proof model.only_marks_matter(@window.blanked, @window.scan_end(), @window.blanked.size)
  proof model.later_bits_change_nothing(@window.blanked, chunk.list(), @window.scan_end())
  proof lull_model.only_marks_matter(@window.captured, @window.scan_end(), @window.captured.size)
  proof lull_model.later_bits_change_nothing(
    @window.captured,
    chunk.list(),
    @window.captured.size - partial_mark_size,
  )

  from = @window.first_unscanned()
  @window.extend(chunk)
  (@heard, @captured) = (@window.blanked, @window.captured)
  if @window.offset == 0 and from == 0 { @lull = Lull.at_start(@window) }
  reports = read_frames(
    @window,
    from,
    edit @open,
    edit @lull,
    edit @skipped_count,
    @policy,
    @largest_payload,
  )
  trim(edit @window, edit @open, @largest_payload)

  // With a limit, a big chunk mustn't leave a big buffer behind.
  if @largest_payload is some(largest) and chunk.size / 8 > largest { @window.shrink_to_fit() }

  @count_losses(reports)
  reports
}

// Gives up on the frame that's arriving, if there is one, and reports it as cut short. The capture
// goes on, so the rest of that frame is skipped, and the frames after it come as they would have.
pub fn Deframer.cut_short(edit self) -> List<Report> {
  claim @window.blanked
    == if result.is_empty() {
      old @window.blanked
    } else {
      idled(old @window.blanked, old @window.blanked.size - partial_mark_size)
    }

  claim describe_all(result, unfinished(old @window.blanked), @accepts_damaged, @largest_payload)
  claim @counts() == (old self).counts().plus(result, 0)
    and @window.captured == old @window.captured
  claim @held_bits() <= most_held_after_cut

  proof model.only_marks_matter(@window.blanked, @window.scan_end(), @window.blanked.size)
  edit open = @open else return []
  if open.is_idle_if_cut(@window) { return [] }
  reports: List<Report> = [open.close(@window, @window.bits.size, :cut, @policy, @largest_payload)]

  @window.cut()
  (@open, @heard) = (none, @window.blanked)

  @count_losses(reports)
  reports
}

// Ends the capture, and reports the frame that this cuts short, if there is one. The next `push`
// begins a new capture, whose offsets start at 0.
pub fn Deframer.finish(edit self) -> List<Report> {
  claim @window.blanked == [] and @window.captured == [] and @held_bits() == 0
  claim describe_all(result, unfinished(old @window.blanked), @accepts_damaged, @largest_payload)
  claim @counts() == (old self).counts().plus(result, counted_last(old @window.captured).size)

  reports = @cut_short()
  if @lull.counts_at_end(@window) { @skipped_count = add_or_panic(@skipped_count, 1) }

  (@window, @open, @lull) = (Window.new(), none, :absent)
  (@heard, @captured) = (@window.blanked, @window.captured)
  reports
}

// Returns whether `cut_short` would now report a frame as too long. It looks at no more than twelve
// bits, so it can be asked after every push.
pub fn Deframer.is_overflowing(self) -> Bool {
  claim result == unfinished(@window.blanked).any(span => is_too_long(span, @largest_payload))

  proof model.long_frames_are_unfinished(@window.blanked)
  proof model.only_marks_matter(@window.blanked, @window.scan_end(), @window.blanked.size)
  @largest_payload is some(largest)
    and @open is some(open)
    and open.is_overflowing(@window, largest)
}

// Returns how many bits it's holding. With no limit, that grows for as long as a frame stays open,
// as it does on a line that's stuck at zero.
pub fn Deframer.held_bits(self) -> Size {
  // It counts all that's in the buffer.
  claim @window.bits.bytes.size == (result + 7) / 8

  // That's only the bits that are still needed, and the rest of the byte that they start in.
  claim result <= needed_bits(@window.blanked) + byte_slack

  // It has all of those, unless the open frame is too long.
  claim needed_bits(@window.blanked) <= result
    or unfinished(@window.blanked).any(span => is_too_long(span, @largest_payload))
  claim if @largest_payload is some(largest) { result <= most_held_with(largest) }

  proof model.long_frames_are_unfinished(@window.blanked)
  proof model.only_marks_matter(@window.blanked, @window.scan_end(), @window.blanked.size)
  proof if @open is some(open) {
    stuffing.padding_adds_up(@window.blanked[open.offset..], open.measured_to - open.offset)
  }

  @window.bits.size
}

fn Deframer.count_losses(edit self, reports: [Report]) {
  // Most pushes lose nothing, and one pass shows that.
  spoiled = reports.count(report => report.payload() is none)
  if spoiled == 0 { return }

  @dropped_count =
    add_or_panic(@dropped_count, reports.count(report => report.contents is :dropped))
  @spoiled_count = add_or_panic(@spoiled_count, spoiled)
  @too_long_count =
    add_or_panic(@too_long_count, reports.count(report => report.contents is :too_long(_)))
}

// Reports the frames that are ended by the window's marks from `from` on. It moves `open` and
// `lull` on past those marks, and counts the lulls that they end.
inline fn read_frames(
  window: Window,
  from: Size,
  edit open: OpenFrame?,
  edit lull: Lull,
  edit skipped_count: Int,
  policy: Policy,
  limit: PayloadSize?,
) -> List<Report> {
  require from <= window.first_unscanned()
  spec offset = window.offset
  spec blanked = window.blanked
  spec captured = window.captured
  proved require is_open_at(open, window, offset + from, limit)
    and lull == lull_at(captured, offset + from)
  spec earlier = ended_before(blanked, offset + from)
  spec skipped_earlier = old skipped_count - counted_before(captured, offset + from).size
  claim is_open_at(open, window, window.scan_end(), limit)
  claim earlier.is_prefix_of(ended(blanked))
    and describe_all(result, ended(blanked)[earlier.size..], policy.accepts_damaged, limit)
  claim lull == lull_at(captured, window.scan_end())
  claim skipped_count == skipped_earlier + counted_so_far(captured).size

  var reports = List<Report>(), at = from
  spec var found: List<Span> = []
  while next_mark(window.bits, at) is some(mark) {
    invariant from <= at <= window.first_unscanned()
      and is_open_at(open, window, offset + at, limit)
    invariant ended_before(blanked, offset + at) == earlier + found
      and describe_all(reports, found, policy.accepts_damaged, limit)

    // The lull keeps up with the scan, so each is counted at the flag that ends it.
    invariant lull == lull_at(captured, offset + at)
    invariant skipped_count == skipped_earlier + counted_before(captured, offset + at).size
    decreases window.bits.size - at

    proof model.only_marks_matter(blanked, offset + at, offset + mark)
    proof lull_model.only_marks_matter(captured, offset + at, offset + mark)
    spec found = found + model.ended_by(blanked, offset + mark)

    is_abort = window.bits.at(mark + (mark_size - 1))  // Its last bit says which it is.
    end = if is_abort { mark + 1 } else { mark }
    if edit open is some(ending) and not ending.is_idle_up_to_mark(window, end) {
      closer: frame.Closer = if is_abort { :abort } else { :flag }
      reports.push(ending.close(window, end, closer, policy, limit))
    }

    lull = lull.after_bits(window, at, mark)

    // Each branch sets `open` for itself, since one assignment of either value is much slower.
    if is_abort {
      open = none
      lull = lull.after_abort()
    } else {
      if lull is :has_zero { skipped_count = add_or_panic(skipped_count, 1) }
      open = OpenFrame.at(window, mark + mark_size)
      lull = :absent
    }

    at = mark + 1
  }

  proof model.only_marks_matter(blanked, offset + at, window.scan_end())
  proof model.only_marks_matter(blanked, offset + at, blanked.size)
  proof lull_model.only_marks_matter(captured, offset + at, captured.size)
  lull = lull.after_bits(window, at, window.first_unscanned())
  reports
}

// Lets go of the bits that neither the scan nor the open frame needs any more.
inline fn trim(edit window: Window, edit open: OpenFrame?, limit: PayloadSize?) {
  proved require is_open_at(open, window, window.scan_end(), limit)
  claim is_open_at(open, window, window.scan_end(), limit)
  claim window.blanked == old window.blanked and window.captured == old window.captured
  claim window.bits.size <= min(old window.bits.size, needed_bits(window.blanked) + byte_slack)
  claim if limit is some(largest) { window.bits.size <= most_held_with(largest) }

  proof model.only_marks_matter(window.blanked, window.scan_end(), window.blanked.size)
  var needed = window.first_unscanned()
  if edit open is some(arriving) { needed = min(needed, arriving.keep_up(window, limit)) }
  window.drop_before(needed)
}
