// The calls that several laws make.

import ../bits { Bits }
import ../deframer { Deframed, Deframer, PayloadSize, Report }
import ../lull_model { counted_lulls, counted_so_far }
import ../model { describe_all, ended, frames }

// Starts a deframer, by the marked call or not.
pub fn new_deframer(accepts_damaged: Bool, limit: PayloadSize?) -> Deframer {
  claim result.accepts_damaged == accepts_damaged and result.largest_payload == limit

  if accepts_damaged { deframer.accepting_damaged(limit) } else { Deframer.new(limit) }
}

// Pushes each chunk in turn, and then ends the capture.
pub fn deframe_chunks(take link: Deframer, chunks: [Bits]) -> Deframed {
  proved require link.window.blanked == [] and link.window.captured == []
  claim describe_all(
    result.reports,
    frames(joined(chunks)),
    old link.accepts_damaged,
    old link.largest_payload,
  )
  claim result.counts()
    == (old link).counts().plus(result.reports, counted_lulls(joined(chunks)).size)

  var reports = List<Report>()
  for i, chunk in chunks {
    invariant link.window.blanked == joined(chunks[..i])
      and link.accepts_damaged == old link.accepts_damaged
    invariant describe_all(
      reports,
      ended(link.window.blanked),
      link.accepts_damaged,
      link.largest_payload,
    )
    invariant link.window.captured == link.window.blanked
      and link.largest_payload == old link.largest_payload
    invariant link.counts()
      == (old link).counts().plus(reports, counted_so_far(link.window.captured).size)

    reports.append(link.push(chunk))
  }

  finished(link, reports)
}

// Ends the capture, and returns all its reports with the deframer's counts.
pub fn finished(take link: Deframer, take reports: List<Report>) -> Deframed {
  reports.append(link.finish())
  Deframed {
    reports,
    dropped_count: link.dropped_count,
    spoiled_count: link.spoiled_count,
    skipped_count: link.skipped_count,
    too_long_count: link.too_long_count,
  }
}

pub spec fn joined(chunks: [Bits]) -> List<Bool> { chunks.flat_map(chunk => chunk.list()) }

pub type Call = push(Bits) | cut_short | finish

pub fn make(edit link: Deframer, call: Call) -> List<Report> {
  match call {
    :push(chunk) => link.push(chunk)
    :cut_short => link.cut_short()
    :finish => link.finish()
  }
}
