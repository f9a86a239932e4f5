import ./bits { Bits }
import ./helpers { flag, hey, too_long, zeros }

// A window that has these bits, and the frame that their first flag opens.
fn opened(text: Str) -> (Window, OpenFrame) {
  var window = Window.new()
  window.extend(Bits.parse(text))
  open = OpenFrame.at(window, flag.size)
  (window, open)
}

test "a frame needs all its bits while it fits, and only the last few once it's too long" {
  (window, fresh) = opened(flag + zeros(100))
  (limit, needed) = each<(PayloadSize?, Size)>((none, 8), (9, 8), (8, 96))
  var open = fresh
  expect open.keep_up(window, limit) == needed
}

test "a frame that's too long is reported without the bits that it let go of" {
  (whole, fresh) = opened(hey[..48])
  var window = whole, open = fresh
  window.drop_before(open.keep_up(window, 0))
  expect window.offset == 32
  expect open.close(window, window.bits.size, :cut, Policy.dropping(), 0)
    == too_long(8, 48, :cut_short, 5, :checked('H'))
}
