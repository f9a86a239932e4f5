// Measures the open frame as it arrives. Once it's too long, its size is all that will be reported,
// so its bits needn't be kept.

import ./bits { Bits }
import ./frame { counted_on }
import ./stuffing { count_padding }

// The open frame has `data_size` bits up to `end` in the capture, once its padding is out. This
// says nothing of a frame that starts there or later, so the scan needn't reset it at each flag.
pub data Gauge { end: Int = 0, data_size: Int = 0 }

// Whether a bit is padding depends on this many bits before it.
pub const look_back = 5

// Measures the frame from `start` up to `to`, in a buffer that begins at `offset` in the capture.
// It doesn't go over what has been measured already.
pub fn Gauge.measured(self, buffer: Bits, offset: Int, start: Int, to: Size) -> Gauge {
  (from, known) = if start < @end - offset { (@end - offset, @data_size) } else { (start, 0) }
  padding = count_padding(buffer, max(start, from - look_back), to)
  Gauge { end: counted_on(offset, to), data_size: known + (to - from - padding) }
}
