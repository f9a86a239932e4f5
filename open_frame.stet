// The frame that a flag has opened, and that nothing has ended yet. Its bits stay in the window for
// as long as it fits the limit. After that it's summed up as it goes by, so they needn't be kept.

import ./check { check_size }
import ./digest { Digest }
import ./frame { Closer, PayloadSize, Report, Span, describes }
import ./model { unfinished }
import ./policy { Policy }
import ./stuffing { count_padding, look_back, unstuffed }
import ./window { BitCount, Window }

pub type OpenFrame {
  // Where it starts in the capture.
  pub readonly offset: BitCount,
  // How far into the capture it has been measured. With no limit, it never is.
  pub readonly measured_to: BitCount,
  // How many bits it has up to there, once its padding is out.
  data_size: BitCount,
  // Its digest up to there, if that much of it is too long.
  digest: Digest?,
}

// A frame's size in bits once its padding is out, and whether that's over the limit.
data Measure { data_size: BitCount, is_too_long: Bool }

// Returns the frame that starts at a place in the window.
pub fn OpenFrame.at(window: Window, start: Size) -> OpenFrame {
  proved require start <= window.bits.size

  offset = window.offset + start
  OpenFrame { offset, measured_to: offset, data_size: 0, digest: none }
}

// Whether enough is known to report it. Either it's all in the window, or it has a digest, and the
// window has what's needed to go on with that. If that's so with any limit, it's so with a limit
// of 0.
pub spec fn OpenFrame.can_be_read(self, window: Window, limit: Int?) -> Bool {
  if not (@offset <= @measured_to <= window.blanked.size) { return false }
  data = unstuffed(window.blanked[@offset..@measured_to])
  @data_size == data.size
    and if @digest is some(digest) {
      limit is some(largest)
        and @data_size / 8 > largest + 2
        and window.offset + look_back <= @measured_to
        and digest.is_of(data)
    } else {
      window.offset <= @offset
    }
}

// Whether it's the frame that model.stet says is open, or none is, once the scan has reached the
// offset `at`.
pub spec fn is_open_at(open: OpenFrame?, window: Window, at: Int, limit: Int?) -> Bool {
  start = model.open_frame(window.blanked, at)
  some(arriving) = open else return start is none
  start == arriving.offset
    and arriving.can_be_read(window, limit)
    and arriving.measured_to <= max(arriving.offset, at)
}

// Whether there's no frame for a mark to end at `end`, because the bits since the flag are only a
// few idle ones, if there are any. Six would have made another mark.
pub inline fn OpenFrame.is_idle_up_to_mark(self, window: Window, end: Size) -> Bool {
  require end <= window.bits.size

  start = @offset - window.offset
  is_all_held = @offset >= window.offset
  end <= start or is_all_held and end - start <= 5 and window.bits.last_zero(start, end) is none
}

// Whether there's no frame to report if the caller gives up now, because the bits since the flag
// could be idle ones and the start of the next. No mark starts in them, so that's whenever they
// have no more than one zero.
pub fn OpenFrame.is_idle_if_cut(self, window: Window) -> Bool {
  proved require model.open_frame(window.blanked, window.blanked.size) == @offset
  proved require @can_be_read(window, 0)
  claim result == (unfinished(window.blanked) == [])

  proof model.long_frames_are_unfinished(window.blanked)
  if @digest is not none { return false }
  start = @offset - window.offset
  zero = window.bits.last_zero(start, window.bits.size) else return true
  window.bits.last_zero(start, zero) is none
}

// Whether it would be too long if it ended with the window. Only the bits that haven't been
// measured yet are looked at.
pub fn OpenFrame.is_overflowing(self, window: Window, limit: PayloadSize) -> Bool {
  proved require @can_be_read(window, limit)
  claim result == (unstuffed(window.blanked[@offset..]).size / 8 > limit + 2)

  @measure(window, window.bits.size, limit).is_too_long
}

// Keeps up with the scan, and returns the place of the first bit that it still needs.
pub inline fn OpenFrame.keep_up(edit self, window: Window, limit: PayloadSize?) -> Size {
  proved require @can_be_read(window, limit) and @measured_to <= max(@offset, window.scan_end())
  claim @offset == old @offset
  claim @can_be_read(window, limit) and @measured_to <= max(@offset, window.scan_end())

  scanned = window.first_unscanned()
  if limit is some(largest) and @offset < window.offset + scanned {
    @advance(window, scanned, largest)
    proof stuffing.padding_is_rare(window.blanked[@offset..@measured_to])
  }

  if @digest is none { @offset - window.offset } else { scanned - look_back }
}

// Ends the frame at a place in the window, and reports it.
pub inline fn OpenFrame.close(
  edit self,
  window: Window,
  end: Size,
  closer: Closer,
  policy: Policy,
  limit: PayloadSize?,
) -> Report {
  proved require end <= window.bits.size
  proved require @can_be_read(window, limit) and @measured_to <= window.offset + end
  spec span = Span {
    offset: old @offset,
    wire: window.blanked[old @offset..window.offset + end],
    closer,
  }

  claim describes(result, span, policy.accepts_damaged, limit)

  if limit is some(largest) {
    @advance(window, end, largest)
    if @digest is some(digest) {
      first_byte = digest.first_byte(policy, proof_only(unstuffed(span.wire)))
      return frame.too_long(@offset, @measured_to, @data_size, first_byte, closer)
    }
  }

  frame.read(window.bits, @offset - window.offset, end, @offset, closer, policy)
}

// Measures the frame up to a place in the window, and digests that much if it's too long.
inline fn OpenFrame.advance(edit self, window: Window, to: Size, limit: PayloadSize) {
  proved require to <= window.bits.size
  proved require @can_be_read(window, limit) and @measured_to <= window.offset + to
  claim @offset == old @offset and @measured_to == window.offset + to
  claim @can_be_read(window, limit) and (@digest is not none) == (@data_size / 8 > limit + 2)

  spec wire = window.blanked[@offset..window.offset + to]
  measure = @measure(window, to, limit)
  if @digest is some(digest) {
    @digest = digest.continued(window.bits, @measured_to - window.offset, to, proof_only(wire))
  } else if measure.is_too_long {
    @digest = Digest.of(window.bits, @offset - window.offset, to)
  }

  (@measured_to, @data_size) = (window.offset + to, measure.data_size)
}

// Measures the frame up to a place in the window, without going over what's measured already.
inline fn OpenFrame.measure(self, window: Window, to: Size, limit: PayloadSize) -> Measure {
  proved require to <= window.bits.size
  proved require @can_be_read(window, limit) and @measured_to <= window.offset + to
  spec wire = window.blanked[@offset..window.offset + to]
  claim result.data_size == unstuffed(wire).size and result.data_size >= @data_size
  claim result.is_too_long == (result.data_size / 8 > limit + 2)

  proof stuffing.padding_adds_up(wire, @measured_to - @offset)

  // It looks back for the ones that padding follows, but not into the opening flag.
  from = @measured_to - window.offset
  padding = count_padding(window.bits, max(@offset - window.offset, from - look_back), to)
  data_size = @data_size + (to - from - padding)
  Measure { data_size, is_too_long: data_size / 8 - check_size > limit }
}
