// The laws that README.md lists under "Counts".

import ../bits { Bits }
import ../count_model { no_counts }
import ../deframer { Deframed, PayloadSize, Report, encode }
import ../frame { body_of }
import ../idling { is_idle_from }
import ../losses { is_in_lulls, is_owed }
import ../lull_model { counted_lulls, counted_so_far }
import ../model
import ./calls { deframe_chunks, finished, joined, new_deframer }
import ./framing { body_has_a_zero, body_reads_back, is_intact, one_more_frame }

// Returns the `skipped_count` of a capture, if `cut_short` is called after the chunks that `cuts`
// lists.
pub fn skipped_with_cuts(
  chunks: [Bits],
  cuts: [Int],
  accepts_damaged: Bool,
  limit: PayloadSize? = none,
) -> Int {
  // It depends only on the capture's bits.
  claim result == counted_lulls(joined(chunks)).size

  var link = new_deframer(accepts_damaged, limit)
  for i, chunk in chunks {
    invariant link.window.captured == joined(chunks[..i])

    // A push counts the lulls that it ends, and a cut changes neither side of this.
    invariant link.skipped_count == counted_so_far(link.window.captured).size

    _ = link.push(chunk)
    if cuts.has(i) { _ = link.cut_short() }
  }

  _ = link.finish()
  link.skipped_count
}

// A payload, and how many idle ones come after its frame.
pub data Sent { payload: List<u8>, idle: Size }

// Deframes a line that starts with `idle` ones and damages nothing.
pub fn clean_line(
  idle: Size,
  sent: [Sent],
  accepts_damaged: Bool,
  limit: PayloadSize? = none,
) -> Deframed {
  require if limit is some(largest) {
    every one in sent { one.payload.size <= largest }
  }

  // Each payload comes, nothing else is reported, and no loss is counted.
  claim deliver_all(result.reports, sent) and result.counts() == no_counts()

  var link = new_deframer(accepts_damaged, limit)
  var reports = link.push(ones(idle))
  spec var gap = 0  // Where the last ones began.
  proof model.only_marks_matter(link.window.blanked, 0, link.window.blanked.size)
  proof lull_model.only_marks_matter(link.window.blanked, 0, link.window.blanked.size)
  for i, one in sent {
    invariant link.window.captured == link.window.blanked and is_idle_from(link.window.blanked, gap)
    invariant link.largest_payload == limit and link.accepts_damaged == accepts_damaged
    invariant deliver_all(reports, sent[..i]) and link.counts() == no_counts()

    var chunk = encode(one.payload)
    chunk.extend(ones(one.idle))
    spec before = link.window.blanked
    spec body = body_of(one.payload)
    proof body_has_a_zero(one.payload)
    proof one_more_frame(before + chunk.list(), before, gap, body, chunk.list()[body.size + 16..])
    more = link.push(chunk)
    proof body_reads_back(more[0], before.size + 8, one.payload, accepts_damaged, limit)
    spec gap = before.size + body.size + 16
    reports.append(more)
  }

  proof idling.stopping_loses_nothing(link.window.blanked, gap)
  finished(link, reports)
}

// Deframes any chunks, and returns the reports and the counts.
pub fn with_counts(chunks: [Bits], accepts_damaged: Bool, limit: PayloadSize? = none) -> Deframed {
  spec stream = joined(chunks)

  // Nothing goes missing silently.
  claim result.skipped_count == counted_lulls(stream).size
  claim every at in 0..stream.size {
    if is_owed(stream, at) {
      is_in_reports(at, result.reports) or is_in_lulls(at, counted_lulls(stream))
    }
  }

  // If both counts stay at 0, all those zeros were in frames that gave their payloads.
  claim if result.spoiled_count == 0 and result.skipped_count == 0 {
    (every report in result.reports { report.payload() is not none })
      and every at in 0..stream.size {
        if is_owed(stream, at) { is_in_reports(at, result.reports) }
      }
  }

  link = new_deframer(accepts_damaged, limit)
  whole = deframe_chunks(link, chunks)
  prove every at in 0..stream.size {
    if is_owed(stream, at) {
      is_in_reports(at, whole.reports) or is_in_lulls(at, counted_lulls(stream))
    }
  } by {
    if is_owed(stream, at) { losses.no_zero_is_lost(stream, at) }
  }

  whole
}

// The rest of this file is what those laws need.

fn ones(count: Size) -> Bits {
  claim result.size == count and every i in 0..count { result.list()[i] }

  var bits = Bits.new()
  for _ in 0..count { bits.push(true) }
  bits
}

spec fn deliver_all(reports: [Report], sent: [Sent]) -> Bool {
  reports.size == sent.size
    and every i in 0..sent.size { is_intact(reports[i], reports[i].offset, sent[i].payload) }
}

spec fn is_in_reports(at: Int, reports: [Report]) -> Bool {
  any report in reports { report.offset <= at < report.end }
}
