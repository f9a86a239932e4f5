// Measures the frame that's arriving. Once it's too long, its size is all that will be reported, so
// its bits needn't be kept.

import ./bits { Bits }
import ./frame { PayloadSize, counted_on, fits }
import ./stuffing { count_padding, unstuffed }

// The frame starts at `offset` in the capture. It has been measured up to `end`, and has
// `data_size` bits up to there once its padding is out.
pub data Arriving { offset: Int, end: Int, data_size: Int }

// Whether a bit is padding depends on this many bits before it.
const run_size = 5

pub fn Arriving.at(offset: Int) -> Arriving { Arriving { offset, end: offset, data_size: 0 } }

// Measures on, up to `to` in a buffer that starts at `buffer_offset` in the capture.
pub fn Arriving.measured_to(self, buffer: Bits, buffer_offset: Int, to: Size) -> Arriving {
  end = counted_on(buffer_offset, to)
  padding = count_padding(buffer, max(@offset, @end - run_size) - buffer_offset, to)
  Arriving { offset: @offset, end, data_size: @data_size + (end - @end - padding) }
}

// Where the bits start that have to be kept, to read the frame or else just to go on measuring it.
pub fn Arriving.first_needed(self, limit: PayloadSize?) -> Int {
  if limit is some(largest) and not fits(@data_size, largest) { @end - run_size } else { @offset }
}
