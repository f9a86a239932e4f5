// Says what the four counts should be. `Deframer` is proved to count just this. None of this is
// compiled.

import ./frame { Report }

pub spec data Counts { dropped: Int, spoiled: Int, skipped: Int, too_long: Int }

pub spec fn no_counts() -> Counts { Counts { dropped: 0, spoiled: 0, skipped: 0, too_long: 0 } }

// Adds what these reports count for, and this many lulls in which something was skipped.
pub spec fn Counts.plus(self, reports: [Report], lulls: Int) -> Counts {
  Counts {
    dropped: @dropped + reports.count(report => report.contents is :dropped),
    spoiled: @spoiled + reports.count(report => report.payload() is none),
    skipped: @skipped + lulls,
    too_long: @too_long + reports.count(report => report.contents is :too_long(_)),
  }
}
