// Proves that cutting a frame short takes that one frame out of a capture, and changes no other.
// Only proofs use this.

import ./frame { Span }
import ./model { ended, ended_before, ended_by, frames, idled, open_frame, unfinished }
import ./scanner { is_mark }

// Returns the frame that's cut short after `so_far`, as it would have been once `rest` had come.
pub spec fn uncut(so_far: [Bool], rest: [Bool]) -> Span {
  frames(so_far + rest).get(ended(so_far).size) else Span { offset: 0, wire: [], closer: :cut }
}

pub proof fn only_one_frame_is_cut(so_far: [Bool], rest: [Bool]) {
  require unfinished(so_far).size > 0

  spec kept = idled(so_far, so_far.size - 7)
  spec part = unfinished(so_far)[0]
  spec whole = uncut(so_far, rest)
  claim frames(so_far + rest) == ended(so_far) + [whole] + frames(kept + rest) and ended(kept) == []
  claim whole.offset == part.offset and part.wire.size <= whole.wire.size + 7

  (stream, cut) = (so_far + rest, so_far.size - 7)
  model.only_marks_matter(so_far, cut, so_far.size)
  model.later_bits_change_nothing(so_far, rest, cut)
  model.only_marks_matter(kept, 0, kept.size)
  prove kept + rest == idled(stream, cut)

  mark = first_mark(stream, cut)
  model.only_marks_matter(stream, cut, mark)
  model.only_marks_matter(idled(stream, cut), 0, mark)
  if mark < stream.size {
    frames_agree_after_mark(stream, cut, mark, stream.size)
    prove ended_by(stream, mark).size == 1

    // The next mark would have ended the frame, and nothing differs after it.
    prove frames(stream) == ended(so_far) + ended_by(stream, mark) + frames(idled(stream, cut))
  } else {
    // No mark comes, so it would have been the last frame.
    prove frames(stream) == ended(so_far) + unfinished(stream)
  }
}

// Where the first mark starts from `from` on, or the end of the stream if none does.
spec fn first_mark(stream: [Bool], from: Int) -> Int {
  decreases stream.size - from
  claim min(from, stream.size) <= result <= stream.size
  claim result == stream.size or is_mark(stream, result)
  claim every at in from..result { not is_mark(stream, at) }

  if from >= stream.size { return stream.size }
  if is_mark(stream, from) { from } else { first_mark(stream, from + 1) }
}

// A mark decides which frame is open, whatever came before it.
proof fn frames_agree_after_mark(stream: [Bool], cut: Int, mark: Int, at: Int) {
  require 0 <= cut <= mark < at, is_mark(stream, mark)

  spec skipped = idled(stream, cut)

  require ended_before(skipped, mark) == [] and open_frame(skipped, mark) is none

  claim open_frame(skipped, at) == open_frame(stream, at)
  claim if open_frame(stream, at) is some(start) { start >= cut }
  claim ended_before(stream, at) == ended_before(stream, mark + 1) + ended_before(skipped, at)

  if at > mark + 1 { frames_agree_after_mark(stream, cut, mark, at - 1) }
}
