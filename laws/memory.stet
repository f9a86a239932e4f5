// The laws that README.md lists under "Memory".

import ../bits { Bits }
import ../cutting
import ../deframer { Deframer, PayloadSize, Report }
import ../frame { Span, describes }
import ../model { ended, frames, unfinished }
import ./calls { Call, joined, make, new_deframer }

// Returns how many bits a deframer with a limit holds after any calls.
pub fn held_after(calls: [Call], accepts_damaged: Bool, limit: PayloadSize) -> Size {
  claim result <= 10 * limit + 64

  var link = new_deframer(accepts_damaged, limit)
  for call in calls { _ = make(edit link, call) }

  link.held_bits()
}

// Deframes a capture with no limit, and cuts a frame short when over `max_held` bits are
// held.
pub fn cut_when_full(chunks: [Bits], max_held: Size) -> List<Report> {
  // Each frame is reported once, at its offset, and only one that's over `max_held` is cut short.
  claim account_for_all(result, frames(joined(chunks)), max_held)

  var link = Deframer.new(), reports = List<Report>()
  spec var past: List<Span> = []  // The frames up to the last one that was cut short.
  for i, chunk in chunks {
    invariant frames(joined(chunks)) == past + frames(link.window.blanked + joined(chunks[i..]))
    invariant account_for_all(reports, past + ended(link.window.blanked), max_held)

    spec rest = joined(chunks[i + 1..])
    prove link.window.blanked + joined(chunks[i..]) == link.window.blanked + chunk.list() + rest
    reports.append(link.push(chunk))
    if link.held_bits() > max_held {
      proof if unfinished(link.window.blanked).size > 0 {
        cutting.only_one_frame_is_cut(link.window.blanked, rest)
      }

      spec past = if unfinished(link.window.blanked).size > 0 {
        past + ended(link.window.blanked) + [cutting.uncut(link.window.blanked, rest)]
      } else {
        past
      }

      reports.append(link.cut_short())
    }
  }

  reports.append(link.finish())
  reports
}

// Bounds memory as `cut_when_full` does, and returns the most bits that were ever held.
pub fn most_held(chunks: [Bits], max_held: Size, largest_chunk: Size) -> Size {
  require every chunk in chunks { chunk.size <= largest_chunk }
  claim result <= max(max_held, 19) + largest_chunk

  var link = Deframer.new(), most: Size = 0
  for chunk in chunks {
    invariant link.held_bits() <= max(max_held, 19) and most <= max(max_held, 19) + largest_chunk

    _ = link.push(chunk)
    most = max(most, link.held_bits())
    if link.held_bits() > max_held { _ = link.cut_short() }
  }

  most
}

// The rest of this file is what those laws need.

// Whether there's a report for each span, in order, and no other. It has to be the right report,
// unless the span and its two flags come to more than `max_held` bits.
spec fn account_for_all(reports: [Report], spans: [Span], max_held: Int) -> Bool {
  reports.size == spans.size and every i in 0..spans.size {
    describes(reports[i], spans[i], false, none)
      or spans[i].wire.size + 16 > max_held
        and reports[i].offset == spans[i].offset
        and reports[i].ending is :cut_short
  }
}
