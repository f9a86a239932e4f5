// Measures the open frame as it arrives. Once it's too long, its size and its digest are all that
// its report needs, so its bits needn't be kept.

import ./stuffing { count_padding, unstuffed }
import ./window { Window }

// The open frame has `data_size` bits up to `end` in the capture, once its padding is out. This
// says nothing of a frame that starts there or later, so the scan needn't reset it at each flag.
pub data Gauge { end: Int = 0, data_size: Int = 0 }

// Whether a bit is padding depends on this many bits before it.
pub const look_back = 5

// Whether it's right about a frame that starts at `start` in the stream.
pub spec fn Gauge.is_right(self, stream: [Bool], start: Int) -> Bool {
  0 <= start
    and 0 <= @end <= stream.size
    and if start < @end { @data_size == unstuffed(stream[start..@end]).size }
}

// Measures the frame from `start` up to `to`, in the window.
// It doesn't go over what has been measured already.
pub fn Gauge.measured(self, window: Window, start: Int, to: Size) -> Gauge {
  require start <= to <= window.bits.size
  spec stream = window.blanked
  proved require @is_right(stream, window.offset + start) and @end <= window.offset + to
  proved require start >= 0 or window.offset + look_back <= @end
  claim result.end == window.offset + to
  claim result.data_size == unstuffed(stream[window.offset + start..window.offset + to]).size

  (from, known) = if start < @end - window.offset {
    (@end - window.offset, @data_size)
  } else {
    (start, 0)
  }

  spec wire = stream[window.offset + start..window.offset + to]
  proof stuffing.padding_adds_up(wire, from - start)
  padding = count_padding(window.bits, max(start, from - look_back), to)
  Gauge { end: window.offset + to, data_size: known + (to - from - padding) }
}
